import ./barrel { Barrel, Cargo }
import ./crypt { Crypt, Room }
import ./flood { Height }
import ./game { Game, Refusal, Snag }
import ./view_tests/player {
  Moves, Player, Screen, after_keys, after_moves, expect_to_fit, partway_through, down, key_for,
  left, refused_at_the_arch, refused_at_the_sill, right, up,
}

test "the water waits for Enter, ticks ten times a second, and stops for P" {
  var player = Player(0)
  expect player.screen().contains("Hop to the roped barrel")
  player.wait(20)
  expect player.app.game.ticks == 0

  _ = player.press("\r")
  player.wait(20)
  expect player.press("pd").contains("Enter resume")
  player.wait(20)
  expect player.app.game.ticks == 10 and player.app.game.keeper == 0
}

test "F hurries the water until the keeper acts" {
  var player = Player(0)
  expect player.press("\rF").contains("Time hurries")
  player.wait(20)
  _ = player.press("d")
  player.wait(20)
  expect player.app.game.ticks == 50
}

test "the arrows look around while it's paused" {
  var player = Player(4)
  before = player.screen()
  expect player.press(right.repeat(4)) != before and player.app.game.keeper == 0
  expect player.press(left.repeat(4)) == before
}

test "the first press of an arrow moves the picture, from either end of the crypt" {
  var player = Player(4)
  left_end = player.screen()
  expect player.press(right) != left_end
  right_end = player.press(right.repeat(12))
  expect player.press(left) != right_end
}

test "an arrow moves the picture unless that end is in view, at any width" (
  number: app.StageNumber,
  extra_columns: u8,
  looks: [Bool; 12],
) {
  var player = Player(number), far_looker = Player(number)
  size = (80 + extra_columns % 120, 24)
  player.session.resize(size)
  far_looker.session.resize(size)
  right_end = far_looker.press(right.repeat(12))
  left_end = far_looker.press(left.repeat(12))

  var before = player.screen()
  for is_right in looks {
    after = player.press(if is_right { right } else { left })
    expect (after == before) == (before == if is_right { right_end } else { left_end })
    before = after
  }
}

test "the keys hop, cut, paddle and pull the stopper" {
  var player = Player(0)
  expect player.press("\r{right}")
    .contains("Your empty barrel draws [█······] 1 hand. Plugged. Roped")
  expect player.press("{up}dDa{down}").contains("STOPPER OUT") and player.app.game.keeper == 3
  expect player.press("ry").contains("Enter begin") and player.app.game.keeper == 0
}

test "any keys can be pressed, on a screen of any size" (columns: u8, rows: u8, choices: List<u8>) {
  var player = Player(columns % stages.size)
  player.session.resize((columns % 100, rows % 30))
  for choice in choices.first_items(40) {
    events = player.session.active_events()
    player.session.send_event(events[choice % events.size])
    _ = player.frame()
    player.run_for(choice / 4)
    expect player.app.total_score() <= 22
  }
}

test "a hurry stops when his head goes under" {
  var player = Player(0)
  _ = player.press("\r{right}f")
  while not player.app.game.is_under_water() {
    expect player.app.mode == :hurrying
    player.app.next_frame()
  }

  expect player.app.mode == :playing and player.app.game.breath >= full_breath - 2
}

test "the header counts down by the water in the last chamber" {
  var player = Player(0)  // The first chamber starts at 7 hands, the last at 4, and the mark is 22.
  _ = player.press("\r")
  player.wait(100)
  expect player.screen().contains("Red mark: 18 hands to go")
}

test "the gauge shows the water that his barrel has taken on" {
  var player = Player(1)
  _ = player.press("\r{down}")
  player.wait(32)
  expect player.press(down).contains("Your empty barrel draws [███····] 3 hands. Plugged.")
}

test "an open barrel that's roped says so in full, at 80 columns" {
  var player = Player(0)
  _ = player.press("\r{right}{down}")
  player.wait(20)
  expect player.screen().contains("at 7. Roped down.")
}

test "the line about his barrel fits in 80 columns, whatever the barrel" {
  bays: List<Barrel?> = [Barrel(each(Cargo.all), rope: each(none, Height(20)))]
  rooms: List<Room> = [Room { floor: 0, level: 20, bays }]
  var game = Game(Crypt { rooms, doorways: [], spring: 0, mark: 30, landing: 30, start: 0 })
  game.act(:stopper)
  while game.barrel_in(game.keeper) is not none {
    var filling = copy game
    _ = filling.act(:fill) catch _ {}
    expect underfoot(filling).char_count() <= 80
    for _ in ["open", "plugged"] {
      expect underfoot(game).char_count() <= 80
      game.act(:stopper)
    }

    game.tick()
  }
}

test "no briefing or menu is cut short at 80 by 24" {
  var player = Player(each(0..stages.size))
  expect not player.screen().contains("…") and not player.press("q").contains("…")
}

test "the gauge counts up to its last warning, and then he's standing on stone" {
  var player = refused_at_the_sill(), lines = List<Text>()
  _ = player.press(down)
  for _ in 0..90 {
    lines.push(player.screen().gauge_row)
    player.wait(1)
  }

  lines.dedup()
  gauges = ["[██·····] 2", "[███····] 3", "[████···] 4", "[█████··] 5", "[██████·] 6"]
  expect lines
    == gauges[..].map(gauge => "Your cider barrel draws {gauge} hands. STOPPER OUT! Sinks at 7.")
      + ["You're standing on stone."]
}

test "the gauge shows what any barrel draws, at every unit until it sinks" {
  (cargo, draft) = each((Cargo.empty, 1), (Cargo.cider, 2), (Cargo.ale, 3), (Cargo.wine, 4))
  bays: List<Barrel?> = [Barrel(cargo, rope: each(none, Height(12))), none]
  rooms: List<Room> = [Room { floor: 0, level: each(Height(10), Height(20)), bays }]
  var game = Game(Crypt { rooms, doorways: [], spring: 0, mark: 30, landing: 30, start: 0 })
  game.act(:stopper)
  for units in 0..8 * (7 - draft) {
    drawn = draft + units / 8
    gauge = "draws [{"█".repeat(drawn)}{"·".repeat(7 - drawn)}] {drawn} hand"
    for stopper in ["STOPPER OUT", "Plugged"] {
      expect underfoot(game).contains(gauge) and underfoot(game).contains(stopper)
      game.act(:stopper)
    }

    game.tick()
  }

  expect underfoot(game) == "You're standing on stone."
}

test "the breath gauge has a bubble for each 6 ticks that he has left, down to the last" {
  var player = Player(2)
  _ = player.press("\r{down}")
  while player.app.game.ending is none {
    breath = player.app.game.breath
    expect player.screen().message_row
      == if breath == 60 { "" } else { "Breath {"o".repeat((breath + 5) / 6)}" }
    player.wait(2)
  }

  expect player.app.game.ending == :drowned
}

test "the header counts every hand down to the red mark" {
  var player = Player(0), last_count = 19  // The last chamber starts at 4, and the mark is 22.
  _ = player.press("\rf")
  while player.app.game.ending is none {
    player.app.next_frame()
    count = 22 - player.app.game.flood.chambers[1].level()
    if count == last_count { continue }
    expect count == last_count - 1 and player.screen().contains("Red mark: {count} hand")
    last_count = count
  }

  expect last_count == 0
}

test "a capital A paddles to the left" {
  var player = refused_at_the_sill()
  expect player.app.game.keeper == 3
  _ = player.press(each("a", "A"))
  expect player.app.game.keeper == 2 and player.app.game.places[0] == :bay(2)
}

test "every letter does the same with Caps Lock on, on every screen" {
  // He has paddled to where he can go either way. Then he plays on, hurries, pauses, opens the
  // menu, looks at another crypt, is asked either question, or is shut in.
  (keys, frames) =
    each(("", 0), ("f", 0), ("p", 0), ("q", 0), ("q{down}", 0), ("qq", 0), ("r", 0), ("f", 900))
  var start = Player(0)
  _ = start.press("\r{right}{up}{left}d{keys}")
  start.run_for(frames)
  expect (start.app.game.ending is not none) == (frames > 0)

  for letter in "abcdefghijklmnopqrstuvwxyz".chars {
    var small = Player.facing(start.app)
    var capital = Player.facing(start.app)
    expect capital.press("{letter.upper_ascii()}") == small.press("{letter}")
    expect capital.app == small.app and capital.session.has_quit() == small.session.has_quit()
  }
}

// The results are a recording. Only a change to the rules or the pace may alter them.
test "the same keys at the same moments give the same game, with or without looks at the menu" {
  detour = each("", "q{down}{down}{up}{up}\r\r")
  var player = Player(3)
  _ = player.press("\r")
  for key in [left, up, "d", "d", down, down, "f", "d", "f", "d", right, "a", "f", "d"] {
    _ = player.press(detour + key)
    player.run_for(21)
  }

  game = player.app.game
  expect game.ticks == 243 and game.keeper == 3
  expect game.flood.chambers.map(chamber => Int(chamber.water)) == [540, 419, 0]
  expect game.barrels.map(barrel => Int(barrel.water)) == [10, 0, 0, 0, 0, 0]
  expect game.places == [:bay(1), :bay(3), :bay(4), :bay(5), :bay(8), :bay(14)]
}

test "every kind of screen fits 80 by 24, with a picture of the same height, and names its keys" {
  (keys, help) = each(
    ("", "Enter begin (or P)  ←→ look around  U take back  R restart  Q menu"),
    ("u", "Nothing to take back.  Enter begin (or P)  ←→ look around  R restart  Q menu"),
    ("\r", "←→ hop  A D paddle  ↓ stopper  S fill  ↑ cut  F hurry  W wait  U back  P pause"),
    (
      "\r{left}u",
      "Waiting won't help.  ←→ hop AD paddle ↓ pull S fill ↑ cut F hurry U back P pause",
    ),
    ("\rdu", "Paused.  Enter resume (or P)  ←→ look around  U take back  R restart  Q menu"),
    ("\r{right}{up}dddw", "S fill  ↑ cut  F hurry  W wait  U back  P pause"),
  )
  var player = Player(0)
  _ = player.press(keys)
  expect player.screen().help_row.ends_with(help)
  expect_to_fit(player.app)
}

test "the closing lines fit, and name their keys" {
  (keys, next) = each((down, "try again"), ("{right}{up}{left}", "go on"))
  var player = after_keys(0, [keys])
  player.paddle_out()
  expect player.screen().help_row == "Enter {next}  U take back  R restart  Q menu"
  expect_to_fit(player.app)
}

test "S lets in one hand, and the stopper goes back by itself" {
  var player = after_keys(1, [each("s", "S")])
  for ticks in [5, 12] {
    expect player.screen_at(ticks).gauge_row
      == "Your empty barrel draws [█······] 1 hand. Filling to 2 hands."
  }

  for ticks in [13, 100] {
    expect player.screen_at(ticks).gauge_row
      == "Your empty barrel draws [██·····] 2 hands. Plugged."
  }
}

test "a second S raises the number by one" {
  var player = after_keys(1, ["s", "s"])
  expect player.screen().gauge_row.ends_with("1 hand. Filling to 3 hands.")
  expect player.screen_at(13).gauge_row.ends_with("2 hands. Filling to 3 hands.")
  expect player.screen_at(20).gauge_row.ends_with("2 hands. Filling to 3 hands.")
  expect player.screen_at(21).gauge_row.ends_with("3 hands. Plugged.")
}

test "each barrel has its own number, and plugs itself wherever he is" {
  var player = after_keys(1, ["s", right, "s", left])
  expect player.screen_at(20).gauge_row.ends_with("2 hands. Plugged.")
    and player.app.game.keeper == 0
  _ = player.play(["", right])
  expect player.screen_at(30).gauge_row.ends_with("2 hands. Plugged.")
    and player.app.game.keeper == 1
}

test "S works on a barrel that's already open" {
  var player = after_keys(0, [down, "", "s"])
  expect player.screen_at(15).gauge_row
    == "Your cider barrel draws [███····] 3 hands. Filling to 4 hands."
  expect player.screen_at(20).gauge_row.ends_with("3 hands. Filling to 4 hands.")
  expect player.screen_at(21).gauge_row.ends_with("4 hands. Plugged.")
}

test "plugging a barrel that's set to fill forgets its number" {
  var player = after_keys(0, ["s", down])
  expect player.screen().gauge_row.ends_with("2 hands. Plugged.")
  expect player.play([down]).contains("2 hands. STOPPER OUT! Sinks at 7.")
  expect player.screen_at(49).gauge_row.ends_with("6 hands. STOPPER OUT! Sinks at 7.")
  expect player.screen_at(50).gauge_row == "You're standing on stone."
  expect player.app.game.places[0] == :sunk(0)
}

test "an S that would sink the barrel is refused, and it fills to the number that it had" {
  var player = after_keys(2, [right, "s", "s", ""])
  was = player.app.game
  expect player.press("s").message_row == "Another hand would sink this barrel."
  expect player.app.game == was and player.screen().help_row.starts_with("←→ hop")
  expect player.screen().gauge_row.ends_with("Filling to 6 hands.")
  expect player.screen_at(25).gauge_row.ends_with("5 hands. Filling to 6 hands.")
  expect player.screen_at(26).gauge_row == "Your wine barrel draws [██████·] 6 hands. Plugged."
}

test "S is refused on stone, and waits for water in a dry chamber" {
  var player = after_keys(0, [right, up, "d", "d", right, "s"])
  screen = player.screen()
  expect screen.gauge_row == "You're standing on stone."
  expect screen.message_row == "You're not on a barrel."
  _ = player.play([right, "s"])
  expect player.screen_at(80).gauge_row
    == "Your ale barrel draws [███····] 3 hands. Filling to 4 hands."
  expect player.screen_at(97).gauge_row.ends_with("3 hands. Filling to 4 hands.")
  expect player.screen_at(98).gauge_row.ends_with("4 hands. Plugged.")
}

test "S does nothing before an attempt, in a pause, in the menu or after the end" {
  (keys, frames) = each(("", 0), ("\rp", 0), ("\rq", 0), ("\rf", 900))
  var player = Player(0)
  _ = player.press(keys)
  player.run_for(frames)
  (screen, was) = (player.screen(), player.app)
  expect player.press("s") == screen and player.app == was
}

test "a hurry or a wait doesn't carry a barrel past its number" {
  var player = after_keys(0, [right, up, left, "d", "d", "d", "s"])
  if each(false, true) {
    expect player.press("d").contains("W waits")
    _ = player.wait_for_the_way()
  } else {
    _ = player.press("f")
    player.wait(20)
  }

  expect player.app.game.barrels[0].water == 8 and player.screen().gauge_row.ends_with("Plugged.")
}

test "The Low Arch's briefing tells of S, and leaves the picture its height" {
  var player = Player(1)
  screen = player.screen()
  expect screen.gauge_row
    == "Light barrels ride too high for this arch. Press S to let a hand of water into"
  expect screen.message_row
    == "yours, and it plugs itself. The water holds still while the far chamber fills."
  expect_to_fit(player.app)
}

test "one S is enough for a barrel that rides 1 hand too high, and the forecast sees it coming" {
  var player = refused_at_the_arch()
  expect player.screen().contains("Your barrel rides 1 hand too high for the arch.")
  expect player.press("sd").help_row
    == "W waits 1 s  ←→ hop AD paddle ↓ plug S fill ↑ cut F hurry U back P pause"
  expect_to_fit(player.app)

  _ = player.wait_for_the_way()
  expect player.app.game.keeper == 4
  expect player.screen_at(28).gauge_row.ends_with("2 hands. Plugged.")
}
