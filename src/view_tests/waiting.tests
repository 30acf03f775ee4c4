// Forecasts, and W. Taking back a wait is in taking_back.tests.
import ../words { forecast_text }
import ./player {
  Player, after_keys, down, left, refused_at_the_arch, refused_at_the_sill, right, up,
}

// At 3 seconds, he has been refused one with the cider barrel open behind him.
fn refused_with_a_barrel_open() -> Player { after_keys(0, [down, right, up, "d", "d", "d"]) }

test "a refused paddle has a forecast, which counts down for as long as the refusal shows" {
  var player = refused_at_the_sill()
  expect player.screen().contains("The empty barrel ahead needs the water 3 hands deeper.")
  for frame in 0..=60 {
    expect player.screen().help_row.starts_with("W waits {17 - frame / 20} s  ")
    player.wait(1)
  }

  expect player.screen().message == "" and player.screen().help_row.starts_with("←→ hop")
}

test "the forecast says when the move has become allowed" {
  var player = refused_at_the_sill()
  player.run_to(204)
  expect player.press("d").contains("W waits 1 s")
  player.wait(2)
  expect player.screen().help_row.starts_with("W goes now  ") and player.app.game.keeper == 3
  _ = player.press("w")
  expect player.app.game.keeper == 4 and player.app.game.ticks == 205
}

test "waiting won't help at an arch that he's already too high for" {
  var player = refused_at_the_arch()
  expect player.screen().contains("Your barrel rides 1 hand too high for the arch.")
  expect player.screen().help_row
    == "Waiting won't help.  ←→ hop AD paddle ↓ pull S fill ↑ cut F hurry U back P pause"
  was = player.app
  _ = player.press("w")
  expect player.app == was and player.press("{down}d").contains("↓ plug")
}

test "waiting isn't safe until the barrel that's open has sunk" {
  var player = refused_with_a_barrel_open()
  while player.app.game.places[0] is not :sunk(_) {
    was = player.app
    expect player.press("w").contains("Waiting isn't safe.  ")
    expect player.app.game == was.game and player.app.mode == was.mode
    player.wait(1)
  }

  expect player.app.game.ticks == 45 and player.screen().help_row.starts_with("W waits 26 s  ")
  expect player.press("d").contains("W waits 26 s")
}

test "a refused hop has a forecast, but a refused cut has none, and nor has a pause" {
  var player = after_keys(0, [left])
  expect player.screen().help_row.starts_with("Waiting won't help.")
  expect not player.press("p").contains("Waiting") and player.press("\r").contains("Waiting")
  expect player.press(up).contains("isn't roped") and player.screen().help_row.starts_with("←→ hop")
}

test "any forecast is given in full, in whole seconds rounded up" {
  for ticks in 1..=1800 {
    text = forecast_text(:safe(ticks))
    expect text == "W waits {(ticks + 9) / 10} s" and text.size <= "Waiting won't help.".size
  }
}

test "W makes the move at the first tick that allows it, and then play is at the ordinary pace" {
  var player = refused_at_the_sill()
  _ = player.press(each("", "f"))
  expect player.wait_for_the_way() == 205
  expect player.app.game.places[1] == :bay(5) and player.app.game.bays[5].is_doorway
  expect player.screen().contains("Red mark: 11 hands to go")
  player.wait(21)
  expect player.app.game.ticks == 215
}

test "the water is seen to rise during a wait, and W and Enter do nothing to it" {
  var player = refused_at_the_sill(), headers = List<Text>()
  _ = player.press("w")
  while player.app.mode is :waiting(_) {
    was = player.app
    headers.push_unique(player.press("w\r").header)
    expect player.app == was
    player.wait(1)
  }

  expect headers.size >= 6 and player.app.game.ticks == 205
}

test "a wait is over in two seconds even if the terminal has taken no frames" {
  var player = refused_at_the_sill(), steady = refused_at_the_sill()
  _ = steady.wait_for_the_way()
  _ = player.press("w")
  player.session.advance(1.9s)
  expect not player.screen().contains("waiting") and player.app.game == steady.app.game
}

test "P stops a wait, and its move is then never made" {
  var player = refused_at_the_sill()
  _ = player.press("w")
  player.wait(10)
  _ = player.press("p")
  ticks = player.app.game.ticks
  expect 35 < ticks < 205 and player.is_paused_at(ticks)

  _ = player.press("\r")
  player.run_for(400)
  expect player.app.game.ticks == ticks + 200 and player.app.game.keeper == 3
}

test "any other key but U stops a wait, and does just what it would if he had waited by hand" {
  key = each(left, right, up, down, "s", "a", "d", "f", "p", "r", "q")
  var player = refused_at_the_sill(), by_hand = refused_at_the_sill()
  _ = player.press("w")
  player.wait(10)
  by_hand.run_to(player.app.game.ticks)
  _ = player.press(key)
  _ = by_hand.press(key)
  expect player.app.mode == by_hand.app.mode and player.app.refusal() == by_hand.app.refusal()

  player.wait(50)
  by_hand.wait(50)
  expect player.app.game == by_hand.app.game
}

test "W still waits for a paddle whose refusal has gone, but only once" {
  var player = refused_at_the_sill()
  _ = player.press(each("", "p\r", "q\r\r", "rn\r"))
  expect player.screen_at(80).says_nothing()
  expect player.wait_for_the_way() == 205 and player.app.game.places[1] == :bay(5)
  expect player.screen().contains("11 hands to go")
  expect player.press("w").message_row == "Nothing to wait for."
  expect player.press("u").contains("18 hands to go") and player.is_paused_at(80)
  expect player.screen().message == "Took back a paddle to the right."
}

test "a late W makes the move at once if it's allowed by then" {
  var player = refused_at_the_sill()
  expect player.screen_at(210).says_nothing()
  _ = player.press("w")
  expect player.app.game.keeper == 4 and player.app.game.ticks == 210
}

test "a late W that can't wait shows the refusal and the forecast for three seconds" {
  var player = refused_at_the_arch()
  expect player.screen_at(60).says_nothing()
  game = player.app.game
  _ = player.press("w")
  expect player.screen()
    .says("Your barrel rides 2 hands too high for the arch.", "Waiting won't help.")
  expect player.app.game == game and player.app.mode == :playing
  expect player.screen_at(90).forecast == "Waiting won't help."
    and player.screen_at(91).says_nothing()
}

test "with no move to wait for, W says so for three seconds, at the ordinary pace" {
  to_the_sill = "{right}{up}{left}dddd"
  var player = after_keys(0, [each("", "{to_the_sill}a", "{to_the_sill}u\r", "{to_the_sill}wp\r")])
  game = player.app.game
  expect player.press("w").message_row == "Nothing to wait for." and player.app.game == game
  player.wait(60)
  expect player.screen().says("Nothing to wait for.") and player.app.game.ticks == game.ticks + 30
  player.wait(1)
  expect player.screen().says_nothing()
}

test "with no move to wait for, W leaves a hurry and another refusal as they were" {
  (keys, words) = each(
    ("f", "Time hurries by…"),
    ("a{up}", "This barrel isn't roped."),
    ("sssss", "Another hand would sink this barrel."),
  )
  var player = after_keys(0, [keys])
  expect player.press("w").message_row == "Nothing to wait for. {words}"
  expect "Breath oooooooooo {player.screen().message}".char_count() <= 80
}
