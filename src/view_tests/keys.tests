// That the keys ask for the right moves, with Caps Lock on or off, and that none does any harm.
import ../crypts { stages }
import ./player { Player, down, left, refused_at_the_sill, right, up }

test "the keys hop, cut, paddle and pull the stopper" {
  var player = Player(0)
  expect player.press("\r{right}")
    .contains("Your empty barrel draws [█······] 1 hand. Plugged. Roped")
  expect player.press("{up}dDa{down}").contains("STOPPER OUT") and player.app.game.keeper == 3
  expect player.press("ry").contains("Enter begin") and player.app.game.keeper == 0
}

test "a capital A paddles to the left" {
  var player = refused_at_the_sill()
  expect player.app.game.keeper == 3
  _ = player.press(each("a", "A"))
  expect player.app.game.keeper == 2 and player.app.game.places[0] == :bay(2)
}

test "every letter does the same with Caps Lock on, on every screen" {
  // He has paddled to where he can go either way. Then he plays on, hurries, pauses, opens the
  // menu, looks at another crypt, is asked either question, or is shut in.
  (keys, frames) =
    each(("", 0), ("f", 0), ("p", 0), ("q", 0), ("q{down}", 0), ("qq", 0), ("r", 0), ("f", 900))
  var start = Player(0)
  _ = start.press("\r{right}{up}{left}d{keys}")
  start.run_for(frames)
  expect (start.app.game.ending is not none) == (frames > 0)

  for letter in "abcdefghijklmnopqrstuvwxyz".chars {
    var small = Player.facing(start.app)
    var capital = Player.facing(start.app)
    expect capital.press("{letter.upper_ascii()}") == small.press("{letter}")
    expect capital.app == small.app and capital.session.has_quit() == small.session.has_quit()
  }
}

test "any keys can be pressed, on a screen of any size" (columns: u8, rows: u8, choices: List<u8>) {
  var player = Player(columns % stages.size)
  player.session.resize((columns % 100, rows % 30))
  for choice in choices.first_items(40) {
    events = player.session.active_events()
    player.session.send_event(events[choice % events.size])
    _ = player.frame()
    player.run_for(choice / 4)
    expect player.app.total_score() <= 22
  }
}
