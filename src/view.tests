import ./game { Game, Refusal, Snag }
import ./view_tests/player {
  Moves, Player, Screen, after_keys, after_moves, expect_to_fit, partway_through, down, key_for,
  left, refused_at_the_arch, refused_at_the_sill, right, up,
}

test "the water waits for Enter, ticks ten times a second, and stops for P" {
  var player = Player(0)
  expect player.screen().contains("Hop to the roped barrel")
  player.wait(20)
  expect player.app.game.ticks == 0

  _ = player.press("\r")
  player.wait(20)
  expect player.press("pd").contains("Enter resume")
  player.wait(20)
  expect player.app.game.ticks == 10 and player.app.game.keeper == 0
}

test "F hurries the water until the keeper acts" {
  var player = Player(0)
  expect player.press("\rF").contains("Time hurries")
  player.wait(20)
  _ = player.press("d")
  player.wait(20)
  expect player.app.game.ticks == 50
}

test "the arrows look around while it's paused" {
  var player = Player(4)
  before = player.screen()
  expect player.press(right.repeat(4)) != before and player.app.game.keeper == 0
  expect player.press(left.repeat(4)) == before
}

test "the first press of an arrow moves the picture, from either end of the crypt" {
  var player = Player(4)
  left_end = player.screen()
  expect player.press(right) != left_end
  right_end = player.press(right.repeat(12))
  expect player.press(left) != right_end
}

test "an arrow moves the picture unless that end is in view, at any width" (
  number: app.StageNumber,
  extra_columns: u8,
  looks: [Bool; 12],
) {
  var player = Player(number), far_looker = Player(number)
  size = (80 + extra_columns % 120, 24)
  player.session.resize(size)
  far_looker.session.resize(size)
  right_end = far_looker.press(right.repeat(12))
  left_end = far_looker.press(left.repeat(12))

  var before = player.screen()
  for is_right in looks {
    after = player.press(if is_right { right } else { left })
    expect (after == before) == (before == if is_right { right_end } else { left_end })
    before = after
  }
}

test "the keys hop, cut, paddle and pull the stopper" {
  var player = Player(0)
  expect player.press("\r{right}")
    .contains("Your empty barrel draws [█······] 1 hand. Plugged. Roped")
  expect player.press("{up}dDa{down}").contains("STOPPER OUT") and player.app.game.keeper == 3
  expect player.press("ry").contains("Enter begin") and player.app.game.keeper == 0
}

test "any keys can be pressed, on a screen of any size" (columns: u8, rows: u8, choices: List<u8>) {
  var player = Player(columns % stages.size)
  player.session.resize((columns % 100, rows % 30))
  for choice in choices.first_items(40) {
    events = player.session.active_events()
    player.session.send_event(events[choice % events.size])
    _ = player.frame()
    player.run_for(choice / 4)
    expect player.app.total_score() <= 22
  }
}

test "a hurry stops when his head goes under" {
  var player = Player(0)
  _ = player.press("\r{right}f")
  while not player.app.game.is_under_water() {
    expect player.app.mode == :hurrying
    player.app.next_frame()
  }

  expect player.app.mode == :playing and player.app.game.breath >= full_breath - 2
}

test "no briefing or menu is cut short at 80 by 24" {
  var player = Player(each(0..stages.size))
  expect not player.screen().contains("…") and not player.press("q").contains("…")
}

test "a capital A paddles to the left" {
  var player = refused_at_the_sill()
  expect player.app.game.keeper == 3
  _ = player.press(each("a", "A"))
  expect player.app.game.keeper == 2 and player.app.game.places[0] == :bay(2)
}

test "every letter does the same with Caps Lock on, on every screen" {
  // He has paddled to where he can go either way. Then he plays on, hurries, pauses, opens the
  // menu, looks at another crypt, is asked either question, or is shut in.
  (keys, frames) =
    each(("", 0), ("f", 0), ("p", 0), ("q", 0), ("q{down}", 0), ("qq", 0), ("r", 0), ("f", 900))
  var start = Player(0)
  _ = start.press("\r{right}{up}{left}d{keys}")
  start.run_for(frames)
  expect (start.app.game.ending is not none) == (frames > 0)

  for letter in "abcdefghijklmnopqrstuvwxyz".chars {
    var small = Player.facing(start.app)
    var capital = Player.facing(start.app)
    expect capital.press("{letter.upper_ascii()}") == small.press("{letter}")
    expect capital.app == small.app and capital.session.has_quit() == small.session.has_quit()
  }
}

// The results are a recording. Only a change to the rules or the pace may alter them.
test "the same keys at the same moments give the same game, with or without looks at the menu" {
  detour = each("", "q{down}{down}{up}{up}\r\r")
  var player = Player(3)
  _ = player.press("\r")
  for key in [left, up, "d", "d", down, down, "f", "d", "f", "d", right, "a", "f", "d"] {
    _ = player.press(detour + key)
    player.run_for(21)
  }

  game = player.app.game
  expect game.ticks == 243 and game.keeper == 3
  expect game.flood.chambers.map(chamber => Int(chamber.water)) == [540, 419, 0]
  expect game.barrels.map(barrel => Int(barrel.water)) == [10, 0, 0, 0, 0, 0]
  expect game.places == [:bay(1), :bay(3), :bay(4), :bay(5), :bay(8), :bay(14)]
}

test "every kind of screen fits 80 by 24, with a picture of the same height, and names its keys" {
  (keys, help) = each(
    ("", "Enter begin (or P)  ←→ look around  U take back  R restart  Q menu"),
    ("u", "Nothing to take back.  Enter begin (or P)  ←→ look around  R restart  Q menu"),
    ("\r", "←→ hop  A D paddle  ↓ stopper  S fill  ↑ cut  F hurry  W wait  U back  P pause"),
    (
      "\r{left}u",
      "Waiting won't help.  ←→ hop AD paddle ↓ pull S fill ↑ cut F hurry U back P pause",
    ),
    ("\rdu", "Paused.  Enter resume (or P)  ←→ look around  U take back  R restart  Q menu"),
    ("\r{right}{up}dddw", "S fill  ↑ cut  F hurry  W wait  U back  P pause"),
  )
  var player = Player(0)
  _ = player.press(keys)
  expect player.screen().help_row.ends_with(help)
  expect_to_fit(player.app)
}

test "the closing lines fit, and name their keys" {
  (keys, next) = each((down, "try again"), ("{right}{up}{left}", "go on"))
  var player = after_keys(0, [keys])
  player.paddle_out()
  expect player.screen().help_row == "Enter {next}  U take back  R restart  Q menu"
  expect_to_fit(player.app)
}

test "The Low Arch's briefing tells of S, and leaves the picture its height" {
  var player = Player(1)
  screen = player.screen()
  expect screen.gauge_row
    == "Light barrels ride too high for this arch. Press S to let a hand of water into"
  expect screen.message_row
    == "yours, and it plugs itself. The water holds still while the far chamber fills."
  expect_to_fit(player.app)
}
