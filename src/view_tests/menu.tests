// The menu: what it shows, and that it leaves an attempt as it was.
import extra/term_ui as ui
import ../app { StageIndex }
import ../crypts { stages }
import ../game { Game }
import ./player { Moves, Player, Screen, after_moves, down, left, partway_through, right, up }

// The header, and the strip of the picture that's to the left of the menu.
fn behind_the_menu(screen: Screen) -> (Text, List<List<Char>>) {
  (screen.header, screen.picture.map(line => copy line.pad_end(80).char_list()[..9]))
}

test "looking through the menu and coming back resumes the attempt" {
  var player = partway_through()
  flood = player.app.game.flood
  _ = player.press("q{down}")
  player.wait(200)
  screen = player.press(each(up, down.repeat(4)) + "\r")
  expect screen.contains("1. The Buttery") and screen.contains("Paused.  Enter resume")

  game = player.app.game
  expect game.barrel_in(game.keeper) == 1 and game.barrels[1].rope is none
  expect game.flood == flood and game.ticks == 30
}

test "the menu marks an attempt, and says that Enter on another crypt drops it" {
  var player = partway_through()
  on_it = player.press("q")
  expect on_it.marked() == ["The Buttery"]
  expect on_it.contains("Enter resumes your attempt at The Buttery.")

  off_it = player.press(down)
  expect off_it.marked() == ["The Buttery"]
  expect off_it.contains("Enter drops your attempt at The Buttery.")

  expect player.press("\rq").marked() == []
  expect player.press("{up}\r").contains("Enter begin") and player.app == Player(0).app
  expect player.app.best[0] is none
}

test "an attempt that's over isn't marked or resumed, and its score is kept" {
  var player = Player(0)
  _ = player.press("\r{right}{up}{left}")
  player.paddle_out()
  screen = player.press("q")
  expect screen.marked() == [] and not screen.contains("your attempt")
  expect player.press("{down}{up}\r").contains("Enter begin")
  expect player.app.game == Game(stages[0].crypt) and player.press("q").contains("3 of 3")
}

test "an attempt is under way once it's begun, even before a tick, and until it's restarted" {
  var player = Player(0)
  expect player.press("{right}q").marked() == []
  expect player.press("\r" + each("\r", "p") + "q").marked() == ["The Buttery"]
  expect player.press("{down}{up}\r").contains("Enter resume")
  expect player.press("rq").marked() == []
}

test "after any look through the menu, his own crypt is as he left it, and any other is new" (
  stage_index: StageIndex,
  moves: Moves,
  looks: [Bool; 6],
) {
  var player = after_moves(stage_index, moves)
  if player.app.mode != :paused { _ = player.press("p") }
  left_as = player.app
  screen = player.screen()

  var highlighted: Int = stage_index
  _ = player.press("q")
  for is_down in looks {
    _ = player.press(if is_down { down } else { up })
    highlighted = (highlighted + if is_down { 1 } else { 4 }) % 5
    player.wait(1)
  }

  if highlighted == stage_index {
    expect player.press("\r") == screen and player.app == left_as
  } else {
    expect player.press("\r").contains("Enter begin") and player.app == Player(highlighted).app
  }
}

test "the header and the picture behind the menu show the highlighted crypt" {
  (stage_index, steps) = (each(0..stages.size), each(1..stages.size))
  var player = Player(stage_index), idler = Player((stage_index + steps) % stages.size)
  _ = player.press("\rd")
  player.wait(4)
  playing = player.screen()
  expect behind_the_menu(player.press("q")) == behind_the_menu(playing)
  expect behind_the_menu(player.press(down.repeat(steps))) == behind_the_menu(idler.press("q"))
}

test "the menu is whole at 80 by 24 with an attempt under way, and highlights one crypt" {
  (stage_index, steps) = (each(0..stages.size), each(0..stages.size))
  var player = Player(stage_index)
  screen = player.press("\rq" + down.repeat(steps))
  expect not screen.contains("…") and screen.contains("Q quit")
  expect screen.marked() == [stages[stage_index].name]

  verb = if steps == 0 { "resumes" } else { "drops" }
  expect screen.contains("Enter {verb} your attempt at {stages[stage_index].name}.")
  highlight = ui.highlighted_text(player.frame())
  for other, stage in stages {
    expect highlight.contains(stage.name) == (other == (stage_index + steps) % stages.size)
  }
}

test "the menu keeps the best score in each crypt, and a worse attempt doesn't change it" {
  var player = Player(0)
  _ = player.press("\r{right}{up}")
  player.paddle_out()
  expect player.press("q").contains("Barrels brought out: 2 of 22")

  _ = player.press("\r\r{right}{up}{left}")
  player.paddle_out()
  _ = player.press("r\r{right}{up}")
  player.paddle_out()
  expect player.app.game.score() == 2 and player.press("q").contains("3 of 3")
  expect player.app.best == [3, none, none, none, none]
}

test "the menu shows a best score beside its own crypt only" {
  var player = Player(0)
  _ = player.press("\r{right}{up}{left}")
  player.paddle_out()
  lines = player.press("q{down}").text.lines().map(line => line.words().list().join(" "))
  expect lines.any(line => line.contains("1. The Buttery 3 of 3"))
  expect lines.any(line => line.contains("2. The Low Arch -"))
}
