// How fast time runs, in play, in a pause and in a hurry.
import ../game { full_breath }
import ./player { Player, down, left, right, up }

test "the water waits for Enter, ticks ten times a second, and stops for P" {
  var player = Player(0)
  expect player.screen().contains("Hop to the roped barrel")
  player.wait(20)
  expect player.app.game.ticks == 0

  _ = player.press("\r")
  player.wait(20)
  expect player.press("pd").contains("Enter resume")
  player.wait(20)
  expect player.app.game.ticks == 10 and player.app.game.keeper == 0
}

test "F hurries the water until the keeper acts" {
  var player = Player(0)
  expect player.press("\rF").contains("Time hurries")
  player.wait(20)
  _ = player.press("d")
  player.wait(20)
  expect player.app.game.ticks == 50
}

test "a hurry stops when his head goes under" {
  var player = Player(0)
  _ = player.press("\r{right}f")
  while not player.app.game.is_under_water() {
    expect player.app.mode == :hurrying
    player.app.next_frame()
  }

  expect player.app.mode == :playing and player.app.game.breath >= full_breath - 2
}

// The results are a recording. Only a change to the rules or the pace may alter them.
test "the same keys at the same moments give the same game, with or without looks at the menu" {
  detour = each("", "q{down}{down}{up}{up}\r\r")
  var player = Player(3)
  _ = player.press("\r")
  for key in [left, up, "d", "d", down, down, "f", "d", "f", "d", right, "a", "f", "d"] {
    _ = player.press(detour + key)
    player.run_for(21)
  }

  game = player.app.game
  expect game.ticks == 243 and game.keeper == 3
  expect game.flood.chambers.map(chamber => Int(chamber.water)) == [540, 419, 0]
  expect game.barrels.map(barrel => Int(barrel.water)) == [10, 0, 0, 0, 0, 0]
  expect game.places == [:bay(1), :bay(3), :bay(4), :bay(5), :bay(8), :bay(14)]
}
