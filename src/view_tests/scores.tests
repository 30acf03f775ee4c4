// How an attempt ends, and its score and its star.
import ../app { App }
import ../crypts { stages }
import ../keys { action_keys }
import ../walkthroughs { follow, walkthroughs }
import ./player { Player, after_keys, down, left, refused_at_the_sill, right, up }

// Shoves a barrel up the stairs of the first crypt, and stays behind on another.
fn with_one_barrel_out() -> Player {
  var player = Player(0)
  _ = player.press("\r{right}{up}")
  while player.app.game.barrels_out() == 0 {
    _ = player.press("df")
    player.run_for(20)
  }

  player
}

// Plays The Buttery with three waits, until he's on the last barrel with the other two out.
fn Player.wait_to_the_stairs(edit self) {
  _ = @play([right, up, left, "d", "d", "d", "d"])
  expect @wait_for_the_way() == 205
  _ = @play(["d"])
  expect @wait_for_the_way() == 325
  _ = @play(["d", "d"])
  expect @wait_for_the_way() == 485
  _ = @play(["d"])
}

test "after an escape, Enter goes on to the next crypt" {
  var player = Player(0)
  _ = player.press("\r{right}{up}{left}")
  player.paddle_out()
  expect player.screen().contains("Score: 3 barrels.")
  expect player.press("\r").contains("2. The Low Arch")
}

test "after drowning, Enter tries the same crypt again" {
  var player = Player(2)
  _ = player.press("\r{down}")
  player.wait(100)
  expect player.screen().contains("Breath ooo")
  expect player.press("d").contains("o You're not on a barrel.")
  player.wait(120)
  expect player.screen().contains("Your breath gives out")
  expect player.press("\r").contains("3. The Well") and player.app.game.ending is none
}

test "a lost attempt scores nothing, on the screen or in the menu, whatever is done afterward" {
  (keys, ending) = each((down, "Your breath gives out"), ("f", "they bar the door"))
  var player = with_one_barrel_out()
  _ = player.press("p\r{keys}")
  player.run_to_the_end()
  screen = player.screen()
  expect screen.contains(ending) and screen.contains("Barrels out: 1 (par 3)")
  expect screen.contains("Score: 0 barrels. Par is 3.")

  for (_, action) in action_keys { player.app.act(action) }
  expect player.app.best.all(best => best is none)
  expect player.press("q").contains("Barrels brought out: 0 of 22")
}

test "taking back an escape keeps its score, and a better one after U counts" {
  var player = after_keys(0, [right, up])
  player.paddle_out()
  expect player.press("u").contains("Paused.") and player.app.best[0] == 2
  expect player.press("q").marked() == ["The Buttery"]

  _ = player.press("\r")
  while player.app.game.ticks > 0 { _ = player.press("u") }
  _ = player.press("\r{right}{up}{left}")
  player.paddle_out()
  expect player.app.best[0] == 3
}

test "an escape with par earns a star, which neither U nor a worse attempt takes away" {
  var player = Player(0)
  _ = player.press(each("", "u", "\ru", "\rdur", "\rduq{down}\rq{up}\r"))
  if player.app.mode == :paused { _ = player.press("\r") }
  _ = player.press("{right}{up}{left}")
  player.paddle_out()
  expect player.screen().contains("Score: 3 barrels. Par is 3. You earn a star!")

  _ = player.press("u\r")
  player.paddle_out()
  expect player.screen().message_row == "Score: 3 barrels. Par is 3."
  _ = player.press("r\r{right}{up}")
  player.paddle_out()
  expect player.screen().message_row == "Score: 2 barrels. Par is 3."
  expect player.press("q{down}").starred() == ["The Buttery"]
}

test "an escape under par earns no star, and nor does one after anything was taken back" {
  (slip, last_hop, score) = each(
    ("", "", 2),
    ("u\r", left, 3),
    ("du\r", left, 3),
    ("duu\r", left, 3),
    ("duq{down}{up}\r\r", left, 3),
  )
  var player = after_keys(0, [slip])
  _ = player.press("{right}{up}{last_hop}")
  player.paddle_out()
  expect player.screen().message_row == "Score: {score} barrels. Par is 3."
  expect player.press("q").starred() == [] and player.app.best[0] == score
}

test "an attempt in which a wait was taken back earns no star" {
  var player = refused_at_the_sill()
  _ = player.press("wu\r")
  player.paddle_out()
  expect player.screen().message_row == "Score: 3 barrels. Par is 3."
}

test "an escape with W earns a star, which stays when it's taken back for a worse one" {
  var player = after_keys(0, [])
  player.wait_to_the_stairs()
  expect player.play(["d"]).contains("Score: 3 barrels. Par is 3. You earn a star!")

  screen = player.press("u")
  expect screen.contains("Paused.") and screen.contains("Barrels out: 2")
  expect player.app.game.barrel_in(player.app.game.keeper) == 0
  expect player.play(["\r", right]).contains("Score: 2 barrels.")
  expect player.press("q").contains("3 of 3 ★")
}

test "par with U's help earns no star, and playing the crypt again does" {
  var player = after_keys(0, [])
  player.wait_to_the_stairs()
  expect player.play([right]).contains("Score: 2 barrels.")
  screen = player.play(["u", "\r", "d"])
  expect screen.contains("Score: 3 barrels.") and not screen.contains("star!")

  menu = player.press("rq")
  expect menu.contains("3 of 3") and menu.starred() == []
  _ = player.press("\r\r")
  player.wait_to_the_stairs()
  expect player.play(["d"]).contains("You earn a star!")
  expect player.press("q").starred() == ["The Buttery"]
}

test "The Low Arch's star can be earned with S, and no other key for a stopper" {
  var player = after_keys(1, ["d", right, "s", left, "s", "s", "", ""])
  while player.app.game.ending is none { _ = player.play(["d"]) }
  expect player.screen().contains("Score: 3 barrels. Par is 3. You earn a star!")
}

test "the whole game can be won from the keyboard, at two keys a second" {
  var player = Player(0)
  for stage_index, walkthrough in walkthroughs {
    _ = player.press("\r")
    follow(edit player, walkthrough)

    par = stages[stage_index].par
    expect player.screen().contains("Score: {par} barrels. Par is {par}.")
    _ = player.press("\r")
  }

  expect player.screen().contains("Barrels brought out: 22 of 22")
  expect player.app.best == [3, 3, 3, 6, 7] and player.screen().starred().size == 5
}

test "README.md's example wins The Buttery's star, at two keys a second or at one" {
  gap = each(10, 20)
  var player = Player.facing(App())
  for key in "\r \r {right} {up} {left} d d d d w d w d d w d d".split(' ') {
    player.wait(gap)
    if key == "w" { _ = player.wait_for_the_way() } else { _ = player.press(key) }
  }

  expect player.screen().gauge_row == "You climb into the lamplight, dripping."
  expect player.screen().message_row == "Score: 3 barrels. Par is 3. You earn a star! ★"
}
