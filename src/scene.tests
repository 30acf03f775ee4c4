import extra/tui { Frame }
import ./crypt { Crypt, Room }
import ./crypts { stages }
import ./flood

fn plain_lines(game: Game, focus: Int, columns: Int, rows: Int) -> List<Text> {
  var frame = Frame((columns, rows))
  paint(game, Motion(game), focus, columns, rows * 2).show(edit frame, has_colors: false)
  frame.text().lines().map(line => Text(line))
}

test "the keeper, the barrels, the water and the arch are drawn at their heights" {
  var game = Game(stages[1].crypt)
  for _ in 0..100 { game.tick() }
  expect plain_lines(game, 0, 64, 20)[9..16] == [
    `## ~  ██▄                        #######`,
    `## ~  ███▀▄                      #######`,
    `## ~  █▀█   ▄████▄         ▄▄▄▄  """""""`,
    `## ~ ▄████▄ ██████        ██████`,
    `## ~_██████ ██████        ██████                             ___`,
    `##~~~██████~~▀▀▀▀~~~~~~~~~▀████▀~~~~~~~~~~~~~~~~~~~~~~~~~~~~~###`,
    `##~~~~▀▀▀▀~~~~~~~~~~~~~~~~~~~~~~~~~~~~~~~~~~~~~~~~~~~~~~~~~~~###`,
  ]
}

test "the window stops at the ends of the crypt, and centers one that's narrower" {
  expect window_start(0, 40, -5, 95) == -5
  expect window_start(50, 40, -5, 95) == 30
  expect window_start(94, 40, -5, 95) == 55
  expect window_start(0, 120, -5, 95) == -15
}

test "any crypt can be painted in a window of any size" (columns: u8, rows: u8, focus: i16) {
  game = Game(stages[columns % stages.size].crypt)
  expect plain_lines(game, focus, columns, rows % 64).size <= rows
}

// Lets the figures catch up with the game, and paints its left end, from floor to roof.
fn settled_frame(game: Game, edit motion: Motion) -> Frame {
  for _ in 0..15 { motion.advance(game) }
  var frame = Frame((40, 20))
  paint(game, motion, 0, 40, 40).show(edit frame, has_colors: false)
  frame
}

// The heights in one column at which a pixel is drawn as a figure, from the bottom.
fn figure_heights(frame: Frame, x: Int) -> List<Int> {
  lines = frame.text().lines().map(line => line.char_list())
  var heights = List<Int>()
  for row, line in reverse lines {
    glyph = line.get(x - left_edge) else continue
    if glyph is '█' | '▄' { heights.push(38 - 2 * row) }
    if glyph is '█' | '▀' { heights.push(39 - 2 * row) }
  }

  heights
}

// Two barrels in a room that's wide enough for its level to stay at 15, or just under.
fn two_barrels(cargo: Cargo, rope: flood.Height?) -> Game {
  bays: List<Barrel?> = [Barrel(cargo, rope), Barrel(cargo), none, none, none]
  rooms: List<Room> = [Room { floor: 1, level: 15, bays }]
  Game(Crypt { rooms, doorways: [], spring: 0, mark: 38, landing: 28, start: 0 })
}

test "a barrel is drawn lower as it fills, and the keeper on it, and it bobs up when he's off it" {
  (cargo, draft) = each((Cargo.empty, 1), (Cargo.wine, 4))
  units = each(0, 7, 8, 16)
  var game = two_barrels(cargo, each(none, flood.Height(20))), motion = Motion(game)
  game.act(:stopper)
  for _ in 0..units { game.tick() }
  game.act(:stopper)

  // The room's level drops by a hand as soon as any water is taken from it.
  base = 15 - units.sign() - draft - units / 8

  // This column goes through the barrel's 7 pixels and the keeper's 6.
  ridden = figure_heights(settled_frame(game, edit motion), 2)
  expect ridden.first() == base - 2 and ridden.last() == base - 2 + 12

  game.act(:hop(:right))
  expect figure_heights(settled_frame(game, edit motion), 2) == List.filled_by(7, i => base + i)
}
