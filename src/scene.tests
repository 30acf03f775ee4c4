import extra/tui { Frame }
import ./crypts { stages }

fn plain_lines(game: Game, focus: Int, columns: Int, rows: Int) -> List<Text> {
  var frame = Frame((columns, rows))
  paint(game, Motion(game), focus, columns, rows * 2).show(edit frame, has_colors: false)
  frame.text().lines().map(line => Text(line))
}

test "the keeper, the barrels, the water and the arch are drawn at their heights" {
  var game = Game(stages[1].crypt)
  for _ in 0..100 { game.tick() }
  expect plain_lines(game, 0, 64, 20)[9..16] == [
    `## ~  ██▄                        #######`,
    `## ~  ███▀▄                      #######`,
    `## ~  █▀█   ▄████▄         ▄▄▄▄  """""""`,
    `## ~ ▄████▄ ██████        ██████`,
    `## ~_██████ ██████        ██████                             ___`,
    `##~~~██████~~▀▀▀▀~~~~~~~~~▀████▀~~~~~~~~~~~~~~~~~~~~~~~~~~~~~###`,
    `##~~~~▀▀▀▀~~~~~~~~~~~~~~~~~~~~~~~~~~~~~~~~~~~~~~~~~~~~~~~~~~~###`,
  ]
}

test "the window stops at the ends of the crypt, and centers one that's narrower" {
  expect window_start(0, 40, -5, 95) == -5
  expect window_start(50, 40, -5, 95) == 30
  expect window_start(94, 40, -5, 95) == 55
  expect window_start(0, 120, -5, 95) == -15
}

test "any crypt can be painted in a window of any size" (columns: u8, rows: u8, focus: i16) {
  game = Game(stages[columns % stages.size].crypt)
  expect plain_lines(game, focus, columns, rows % 64).size <= rows
}
