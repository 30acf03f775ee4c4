// U. What it does to scores and stars is in scores.tests.
import ../crypts { stages }
import ../game { Game }
import ./player { Player, after_keys, down, left, refused_at_the_sill, right, up }

test "after drowning, U goes back to before the slip, then to the start, and then no further" {
  var player = after_keys(0, ["", down])
  player.run_to_the_end()
  expect player.app.game.ending == :drowned and player.app.game.ticks == 109

  screen = player.press("u")
  expect screen.gauge_row == "Your cider barrel draws [██·····] 2 hands. Plugged."
  expect screen.message_row == "Took back pulling the stopper."
  expect player.is_paused_at(10) and player.app.game.breath == 60

  expect player.press("u").contains("Took back the time since the start.")
  expect player.is_paused_at(0) and player.app.game == Game(stages[0].crypt)
  expect player.press("u").contains("Nothing to take back.") and player.is_paused_at(0)
  expect player.press("q").marked() == ["The Buttery"] and player.app.best[0] is none
}

test "U takes back each kind of move and says which, and passes over those that were refused" {
  var player = after_keys(0, ["a", right, "d", up, up, down, down, "d", "a", left, left])
  expect player.app.refusal() is not none
  cases = [
    ("a hop to the left", 50),
    ("a paddle to the left", 45),
    ("a paddle to the right", 40),
    ("plugging the stopper", 35),
    ("pulling the stopper", 30),
    ("cutting the rope", 20),
    ("a hop to the right", 10),
    ("the time since the start", 0),
  ]
  for (words, ticks) in cases {
    expect player.press("u").message_row == "Took back {words}." and player.is_paused_at(ticks)
  }

  expect not player.press("\r").contains("Took back")
  expect player.press("p").contains("Hop to the roped barrel")
}

test "U takes back each S that wasn't refused, and the plug that forgot a goal" {
  var player = after_keys(2, [right, "s", "s", "s", down])
  cases = [
    ("5 hands. Filling to 6 hands.", "plugging the stopper", 25),
    ("4 hands. Filling to 5 hands.", "letting in a hand", 15),
    ("4 hands. Plugged.", "letting in a hand", 10),
  ]
  for (gauge, words, ticks) in cases {
    expect player.press("u").message_row == "Took back {words}." and player.is_paused_at(ticks)
    expect player.screen().gauge_row.ends_with(gauge)
  }
}

test "with nothing to take back, U only says so, before an attempt is begun or just after" {
  var player = Player(0)
  before = player.press(each("", "\r", "\rf", "\ra", "\r{left}", "\r{up}", "\rp"))
  was = player.app
  screen = player.press("u")
  expect screen.contains("Nothing to take back.")
  expect player.app.game == was.game and player.app.motion == was.motion
  expect player.app.mode == was.mode and player.app.refusal() == was.refusal()
  expect player.app.has_begun == was.has_begun
  if was.mode != :paused { expect screen.contains(before.message_row) }
  if not was.has_begun {
    expect screen.header == before.header and screen.picture == before.picture
    expect screen.gauge_row == before.gauge_row and screen.message_row == before.message_row
  }

  player.wait(61)
  expect player.screen().contains("Nothing to take back.") == (was.mode == :paused)
}

test "in play, it says that there's nothing to take back until three seconds into the attempt" {
  var player = after_keys(0, []), frames = each(0, 1)  // Both are before the first tick.
  player.wait(frames)
  _ = player.press("u")
  player.wait(60 - frames)
  expect player.screen().says("Nothing to take back.")
  player.wait(1)
  expect player.screen().says_nothing()
}

test "after U, the screen shows that he was short of breath" {
  var player = after_keys(0, [right])
  while player.app.game.breath > 30 { player.app.next_frame() }
  _ = player.play([up, "", "", "", ""])
  expect player.app.game.breath == 60
  screen = player.press("u")
  expect screen.gauge_row == "Your empty barrel draws [█······] 1 hand. Plugged. Roped down."
  expect screen.message_row == "Breath ooooo Took back cutting the rope."
}

test "after U, the picture is at once as it would have come to rest, wherever he had looked" {
  var player = Player(4)
  _ = player.press("\r{right}{up}{left}d")  // No figure has had a frame to move in.
  _ = player.press("ap" + each("", right.repeat(12)) + "u")
  (game, motion) = (player.app.game, player.app.motion)
  expect game.keeper == 1 and motion.keeper.x == 7 and motion.keeper.y == game.feet()
  expect motion.barrels.first_items(2).map(spot => spot.x) == [7, 14]
  expect player.app.focus == 21
}

test "the same keys after U give the same game, whichever frame the move was made in" {
  var player = after_keys(0, [right, up])
  player.wait(each(0, 1))
  _ = player.press("d")
  player.wait(3)
  game = player.app.game

  player.wait(each(0, 1))
  _ = player.press("u\rd")
  player.wait(3)
  expect player.app.game == game
}

test "U takes back W's move to when W was pressed, and then goes on back, through the menu" {
  var player = refused_at_the_sill()
  pressed_at = player.app.game
  _ = player.wait_for_the_way()
  screen = player.press("u")
  expect screen.contains("Red mark: 18 hands to go") and not screen.contains("deeper")
  expect player.is_paused_at(35) and player.app.game == pressed_at
  expect player.app.game.places.first_items(2) == [:bay(3), :bay(4)]

  _ = player.press("q{down}{up}\ru")
  expect player.is_paused_at(30) and player.app.game.keeper == 2
  expect player.app.game.places.first_items(2) == [:bay(2), :bay(3)]
}

test "U during a wait takes back just the wait, and a second U takes back the move before it" {
  var player = refused_at_the_sill()
  pressed_at = player.app.game
  _ = player.press("w")
  player.wait(each(0, 10))
  screen = player.press("u")
  expect screen.message_row == "Took back the wait." and screen.contains("18 hands to go")
  expect player.is_paused_at(35) and player.app.game == pressed_at
  expect player.app.game.places.first_items(2) == [:bay(3), :bay(4)]

  expect player.press("u").message_row == "Took back a paddle to the right."
  expect player.is_paused_at(30) and player.app.game.keeper == 2
  expect player.app.game.places.first_items(2) == [:bay(2), :bay(3)]
}

test "an attempt keeps its moves through the menu, where U does nothing" {
  var player = after_keys(0, [right, up])
  menu = player.press("q")
  was = player.app
  expect player.press("u") == menu and player.app == was
  expect player.press("{down}{up}\ru").contains("Took back cutting") and player.is_paused_at(10)
}

test "an attempt's moves go when it's restarted or dropped, or left after it's over" {
  (is_over, keys) = each(
    (false, "ry"),
    (false, "q{down}\r"),
    (false, "q{down}\rq{up}\r"),
    (true, "r"),
    (true, "\r"),
    (true, "q\r"),
  )
  var player = after_keys(0, [right, up])
  if is_over { player.paddle_out() }
  expect player.press(keys + "u").contains("Nothing to take back.  Enter begin")
}
