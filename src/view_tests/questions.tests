// The questions that Q and R ask before they throw anything away.
import ../app { App, StageIndex }
import ./player {
  Moves, Player, after_keys, after_moves, down, left, partway_through, refused_at_the_sill, right,
  up,
}

const quit_question = "Quit, and lose everything?"
const restart_question = "Start this crypt again?"

// Every key but Y and Ctrl-C that does something on some screen, and a few that don't.
const stray_keys: List<Text> = ["q", "r", "Q", "R", "\x1b", "\r", "p", "u", "w", "f", "a", "d", "s"]
  + [left, right, up, down]
  + ["n", " ", "\t", "\x7f", "\x19", "\x1a", "\x0c", "\x1bOP"]

fn moves_kept(take app: App) -> Int {
  var count = 0
  loop {
    app.take_back()
    if app.feedback.taken_back is some(:time) | none { return count }
    if app.feedback.taken_back is some(:move(_)) { count += 1 }
  }
}

test "a stray Q stops the water and loses nothing, and a second one and Y quit" {
  var player = Player(0)
  _ = player.press("\rdq")
  player.wait(20)
  expect player.app.game.ticks == 0 and not player.session.has_quit()
  _ = player.press("\r\r")
  expect player.app.game.keeper == 1 and player.app.mode == :playing
  _ = player.press("qqy")
  expect player.session.has_quit()
}

test "with a star to lose, Alt-Q asks before quitting, and only Y means yes" {
  var player = after_keys(0, [right, up, left])
  player.paddle_out()
  screen = player.press_with_alt("q")
  expect not player.session.has_quit() and screen.contains(quit_question)

  menu = player.press("q")
  expect not menu.contains(quit_question) and menu.contains("3 of 3 ★")
  expect player.press("q{down}") == menu and player.app.highlighted == 0
  expect not player.session.has_quit()

  _ = player.press("q" + each("y", "Y"))
  expect player.session.has_quit()
}

test "with nothing to lose, Q in the menu quits at once" {
  var player = Player.facing(App())
  _ = player.press(each("", down, "\rq", "\r\rrq"))
  expect not player.session.has_quit()
  _ = player.press("q")
  expect player.session.has_quit()
}

test "a best score of 0 is something to lose" {
  var player = after_keys(0, [right, up, "d", "d", right, right, "d"])
  while player.app.game.ending is none { _ = player.play([right]) }
  expect player.app.best[0] == 0 and player.press("qq").contains(quit_question)
}

test "with a move to lose, R pauses and asks, and a second R keeps the attempt and its star" {
  var player = after_keys(0, [right, up, "r"])
  expect player.screen().contains(restart_question)
  player.wait(200)
  expect not player.press("r").contains(restart_question) and player.is_paused_at(15)
  expect player.press("\r").gauge_row == "Your empty barrel draws [█······] 1 hand. Plugged."

  _ = player.press(left)
  player.paddle_out()
  expect player.screen().contains("You earn a star!")
}

test "R and Y start the crypt again, and so does R alone with no move made or after the end" {
  var player = after_keys(0, [right, up, "r", "r"])
  expect player.press("r" + each("y", "Y")).contains("Enter begin") and player.app == Player(0).app

  _ = player.play(["\r", "", "a"])  // That paddle is refused, so it isn't a move.
  expect player.press("r").contains("Enter begin") and player.app == Player(0).app

  _ = player.press("\r{down}")
  player.run_to_the_end()
  expect player.app.game.ending == :drowned
  expect player.press("r").contains("Enter begin") and player.app == Player(0).app
}

test "R stops a hurry or a wait to ask, as P would" {
  key = each("f", "w")
  var player = refused_at_the_sill(), pauser = refused_at_the_sill()
  _ = (player.press(key), pauser.press(key))
  player.wait(10)
  pauser.wait(10)
  expect player.press("r").contains(restart_question)
  player.wait(60)
  expect player.press("n") == pauser.press("p") and player.app == pauser.app
}

test "after R and a no during a wait, its move isn't made, and U takes back the move before it" {
  var player = refused_at_the_sill()
  _ = player.press("w")
  player.wait(10)
  expect player.press("r").contains(restart_question)
  _ = player.press("n")
  ticks = player.app.game.ticks
  expect 35 < ticks < 205 and player.is_paused_at(ticks) and player.app.game.keeper == 3

  screen = player.press("u")
  expect screen.message_row == "Took back a paddle to the right."
  expect screen.header.contains("18 hands to go") and player.is_paused_at(30)
}

test "each question fits 80 by 24, and says that Y means yes" {
  (keys, question) = each(("qq", quit_question), ("r", restart_question))
  var player = partway_through()
  screen = player.press(keys)
  expect screen.contains(question) and screen.contains("Y means yes. Any other key means no.")
  expect not screen.contains("…") and not screen.contains("Enter")
}

test "any other key means no, and does nothing else, even with Alt" {
  (place, asking_key) = each(("q", "q"), ("q{down}", "q"), ("p", "r"), ("u", "r"))
  var player = partway_through()
  (screen, was) = (player.press(place), player.app)
  for key in stray_keys {
    expect player.press(asking_key).contains("Y means yes")
    player.wait(2)
    _ = player.press(key)
    player.wait(1)
    expect player.screen() == screen and player.app == was and not player.session.has_quit()
  }

  for key in ["q", "r", "u", "p", "y", "\r"] {
    expect player.press(asking_key).contains("Y means yes")
    expect player.press_with_alt(key) == screen and player.app == was
    expect not player.session.has_quit()
  }
}

test "a Y still means yes just after a no that had Alt" {
  var player = partway_through()
  player.session.send_keys("r\x1bury", uses_alt: false)
  expect player.screen().contains("Enter begin")
}

test "without a Y, no keys end the program or drop moves that the screen didn't warn of" (
  stage_index: StageIndex,
  moves: Moves,
  slips: [u8; 10],
) {
  var player = after_moves(stage_index, moves)
  for choice in slips {
    key = stray_keys[choice % stray_keys.size]
    if key == "u" or (key == "\r" and player.screen().contains("Enter drops")) { continue }

    was = player.app
    _ = player.press(key)
    if was.is_under_way() { expect not player.session.has_quit() }
    expect moves_kept(player.app) >= moves_kept(was)
    if player.session.has_quit() { return }
  }
}
