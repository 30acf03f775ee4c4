// S, which sets a barrel to fill and then plug itself.
import ./player { Player, after_keys, down, expect_to_fit, left, refused_at_the_arch, right, up }

test "S lets in one hand, and the stopper goes back by itself" {
  var player = after_keys(1, [each("s", "S")])
  for ticks in [5, 12] {
    expect player.screen_at(ticks).gauge_row
      == "Your empty barrel draws [█······] 1 hand. Filling to 2 hands."
  }

  for ticks in [13, 100] {
    expect player.screen_at(ticks).gauge_row
      == "Your empty barrel draws [██·····] 2 hands. Plugged."
  }
}

test "a second S raises the goal by one" {
  var player = after_keys(1, ["s", "s"])
  expect player.screen().gauge_row.ends_with("1 hand. Filling to 3 hands.")
  expect player.screen_at(13).gauge_row.ends_with("2 hands. Filling to 3 hands.")
  expect player.screen_at(20).gauge_row.ends_with("2 hands. Filling to 3 hands.")
  expect player.screen_at(21).gauge_row.ends_with("3 hands. Plugged.")
}

test "each barrel has its own goal, and plugs itself wherever he is" {
  var player = after_keys(1, ["s", right, "s", left])
  expect player.screen_at(20).gauge_row.ends_with("2 hands. Plugged.")
    and player.app.game.keeper == 0
  _ = player.play(["", right])
  expect player.screen_at(30).gauge_row.ends_with("2 hands. Plugged.")
    and player.app.game.keeper == 1
}

test "S works on a barrel that's already open" {
  var player = after_keys(0, [down, "", "s"])
  expect player.screen_at(15).gauge_row
    == "Your cider barrel draws [███····] 3 hands. Filling to 4 hands."
  expect player.screen_at(20).gauge_row.ends_with("3 hands. Filling to 4 hands.")
  expect player.screen_at(21).gauge_row.ends_with("4 hands. Plugged.")
}

test "plugging a barrel that's set to fill forgets its goal" {
  var player = after_keys(0, ["s", down])
  expect player.screen().gauge_row.ends_with("2 hands. Plugged.")
  expect player.play([down]).contains("2 hands. STOPPER OUT! Sinks at 7.")
  expect player.screen_at(49).gauge_row.ends_with("6 hands. STOPPER OUT! Sinks at 7.")
  expect player.screen_at(50).gauge_row == "You're standing on stone."
  expect player.app.game.places[0] == :sunk(0)
}

test "an S that would sink the barrel is refused, and it fills to the goal that it had" {
  var player = after_keys(2, [right, "s", "s", ""])
  was = player.app.game
  expect player.press("s").message_row == "Another hand would sink this barrel."
  expect player.app.game == was and player.screen().help_row.starts_with("←→ hop")
  expect player.screen().gauge_row.ends_with("Filling to 6 hands.")
  expect player.screen_at(25).gauge_row.ends_with("5 hands. Filling to 6 hands.")
  expect player.screen_at(26).gauge_row == "Your wine barrel draws [██████·] 6 hands. Plugged."
}

test "five presses of S fill an empty barrel to 6 hands, and a sixth is refused" {
  var player = after_keys(1, ["s", "s", "s", "s", "s"])
  expect player.screen_at(25).gauge_row
    == "Your empty barrel draws [███····] 3 hands. Filling to 6 hands."
  expect player.play(["s"]).message_row == "Another hand would sink this barrel."
  expect player.app.game.ticks == 30
  expect player.screen_at(44).gauge_row
    == "Your empty barrel draws [█████··] 5 hands. Filling to 6 hands."
  expect player.screen_at(45).gauge_row == "Your empty barrel draws [██████·] 6 hands. Plugged."
}

test "S is refused on stone, and waits for water in a dry chamber" {
  var player = after_keys(0, [right, up, "d", "d", right, "s"])
  screen = player.screen()
  expect screen.gauge_row == "You're standing on stone."
  expect screen.message_row == "You're not on a barrel."
  _ = player.play([right, "s"])
  expect player.screen_at(80).gauge_row
    == "Your ale barrel draws [███····] 3 hands. Filling to 4 hands."
  expect player.screen_at(97).gauge_row.ends_with("3 hands. Filling to 4 hands.")
  expect player.screen_at(98).gauge_row.ends_with("4 hands. Plugged.")
}

test "S does nothing before an attempt, in a pause, in the menu or after the end" {
  (keys, frames) = each(("", 0), ("\rp", 0), ("\rq", 0), ("\rf", 900))
  var player = Player(0)
  _ = player.press(keys)
  player.run_for(frames)
  (screen, was) = (player.screen(), player.app)
  expect player.press("s") == screen and player.app == was
}

test "a hurry or a wait doesn't carry a barrel past its goal" {
  var player = after_keys(0, [right, up, left, "d", "d", "d", "s"])
  if each(false, true) {
    expect player.press("d").contains("W waits")
    _ = player.wait_for_the_way()
  } else {
    _ = player.press("f")
    player.wait(20)
  }

  expect player.app.game.barrels[0].water == 8 and player.screen().gauge_row.ends_with("Plugged.")
}

test "one S is enough for a barrel that rides 1 hand too high, and the forecast sees it coming" {
  var player = refused_at_the_arch()
  expect player.screen().contains("Your barrel rides 1 hand too high for the arch.")
  expect player.press("sd").help_row
    == "W waits 1 s  ←→ hop AD paddle ↓ plug S fill ↑ cut F hurry U back P pause"
  expect_to_fit(player.app)

  _ = player.wait_for_the_way()
  expect player.app.game.keeper == 4
  expect player.screen_at(28).gauge_row.ends_with("2 hands. Plugged.")
}
