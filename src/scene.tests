import random
import extra/tui { Color, Frame }
import ./app { App }
import ./crypt { Crypt, Doorway, Room }
import ./crypts { stages }
import ./flood
import ./game { Action, hop_height }
import ./walkthroughs { Walker, follow, walkthroughs }

fn plain_lines(game: Game, focus: Int, columns: Int, rows: Int) -> List<Text> {
  var frame = Frame((columns, rows))
  paint(game, Motion(game), focus, columns, rows * 2).show(edit frame, has_colors: false)
  frame.text().lines().map(line => Text(line))
}

test "the keeper, the barrels, the water and the arch are drawn at their heights" {
  var game = Game(stages[1].crypt)
  for _ in 0..100 { game.tick() }
  expect plain_lines(game, 0, 64, 20)[9..16] == [
    `## ~  ██▄                        #######`,
    `## ~  ███▀▄                      #######`,
    `## ~  █▀█   ▄████▄         ▄▄▄▄  """""""`,
    `## ~ ▄████▄ ██████        ██████`,
    `## ~_██████ ██████        ██████                             ___`,
    `##~~~██████~~▀▀▀▀~~~~~~~~~▀████▀~~~~~~~~~~~~~~~~~~~~~~~~~~~~~###`,
    `##~~~~▀▀▀▀~~~~~~~~~~~~~~~~~~~~~~~~~~~~~~~~~~~~~~~~~~~~~~~~~~~###`,
  ]
}

test "the window stops at the ends of the crypt, and centers one that's narrower" {
  expect window_start(0, 40, -5, 95) == -5
  expect window_start(50, 40, -5, 95) == 30
  expect window_start(94, 40, -5, 95) == 55
  expect window_start(0, 120, -5, 95) == -15
}

test "any crypt can be painted in a window of any size" (columns: u8, rows: u8, focus: i16) {
  game = Game(stages[columns % stages.size].crypt)
  expect plain_lines(game, focus, columns, rows % 64).size <= rows
}

// Lets the figures catch up with the game, and paints its left end, from floor to roof.
fn settled_frame(game: Game, edit motion: Motion) -> Frame {
  for _ in 0..15 { motion.advance(game) }
  var frame = Frame((40, 20))
  paint(game, motion, 0, 40, 40).show(edit frame, has_colors: false)
  frame
}

// The heights in one column at which a pixel is drawn as a figure, from the bottom.
fn figure_heights(frame: Frame, x: Int) -> List<Int> {
  lines = frame.text().lines().map(line => line.char_list())
  var heights = List<Int>()
  for row, line in reverse lines {
    glyph = line.get(x - left_edge) else continue
    if glyph is '█' | '▄' { heights.push(38 - 2 * row) }
    if glyph is '█' | '▀' { heights.push(39 - 2 * row) }
  }

  heights
}

// Two barrels in a room that's wide enough for its level to stay at 15, or just under.
fn two_barrels(cargo: Cargo, rope: flood.Height?) -> Game {
  bays: List<Barrel?> = [Barrel(cargo, rope), Barrel(cargo), none, none, none]
  rooms: List<Room> = [Room { floor: 1, level: 15, bays }]
  Game(Crypt { rooms, doorways: [], spring: 0, mark: 38, landing: 28, start: 0 })
}

test "a barrel is drawn lower as it fills, and the keeper on it, and it bobs up when he's off it" {
  (cargo, draft) = each((Cargo.empty, 1), (Cargo.wine, 4))
  units = each(0, 7, 8, 16)
  var game = two_barrels(cargo, each(none, flood.Height(20))), motion = Motion(game)
  game.act(:stopper)
  for _ in 0..units { game.tick() }
  game.act(:stopper)

  // The room's level drops by a hand as soon as any water is taken from it.
  base = 15 - units.sign() - draft - units / 8

  // This column goes through the barrel's 7 pixels and the keeper's 6.
  ridden = figure_heights(settled_frame(game, edit motion), 2)
  expect ridden.first() == base - 2 and ridden.last() == base - 2 + 12

  game.act(:hop(:right))
  expect figure_heights(settled_frame(game, edit motion), 2) == List.filled_by(7, i => base + i)
}

// The left end of a crypt, in the rows from one even height down to another.
fn lines_between(game: Game, high: Int, low: Int) -> List<Text> {
  plain_lines(game, 0, 40, 20)[(40 - high) / 2..(40 - low) / 2].map(line => line)
}

// A pool with a barrel in it, and a wall with another room beyond it.
fn walled(doorway: Doorway, far_level: flood.Height) -> Game {
  rooms: List<Room> = [
    Room { floor: 2, level: 10, bays: [Barrel(:wine)] },
    Room { floor: 2, level: far_level, bays: [none, none, none] },
  ]
  Game(Crypt { rooms, doorways: [doorway], spring: 0, mark: 14, landing: 28, start: 0 })
}

test "each chamber is drawn at its own level, with the red mark in the last" {
  expect lines_between(walled(Doorway { sill: 12, arch: 30 }, 4), 14, 2) == [
    `## ~  ███ ▀         ▀  ▀  ▀  ▀  ▀  ▀  ▀`,
    `## ~_ █▄█▄  #######`,
    `##~~~██████~#######`,
    `##~~~██████~#######`,
    `##~~~▀████▀~#######`,
    `##~~~~~~~~~~#######~~~~~~~~~~~~~~~~~~~~~`,
  ]
}

test "water is drawn pouring over a sill, or out of a grate, that it has reached" {
  expect lines_between(walled(Doorway { sill: 10, arch: 30 }, 4), 12, 6)
    == [`## ~_ █▄█▄  ________`, `##~~~██████~#######~`, `##~~~██████~#######~`]

  expect lines_between(walled(Doorway { sill: 12, arch: 30, grate: 8 }, 4), 12, 6)
    == [`## ~_ █▄█▄  #######`, `##~~~██████~"""""""_`, `##~~~██████~#######~`]
}

test "he's drawn crouching under an arch" {
  var game = walled(Doorway { sill: 2, arch: 14 }, 10)
  game.act(:paddle(:right))
  expect lines_between(game, 16, 8) == [
    `## ~        #######`,
    `## ~         ▄███▄  ▀  ▀  ▀  ▀  ▀  ▀  ▀`,
    `## ~_       ▀███▄`,
    `##~~~~~~~~~~██████~~~~~~~~~~~~~~~~~~~~~~`,
  ]
}

test "a hop under an arch is drawn flat, so that he clears it" {
  var game = walled(Doorway { sill: 11, arch: 14 }, 10), motion = Motion(game)
  game.act(:hop(:right))
  for _ in 0..6 {
    motion.advance(game)
    var frame = Frame((40, 20))
    paint(game, motion, 0, 40, 40).show(edit frame, has_colors: false)
    for x in 7..14 { expect figure_heights(frame, x).all(y => 11 <= y < 14) }
  }
}

test "a barrel that has sunk is drawn in pieces on the floor" {
  var game = two_barrels(:wine, none)
  for action in [Action.stopper, :hop(:right)] { game.act(action) }
  for _ in 0..24 { game.tick() }
  expect lines_between(game, 6, 0) == [
    `##~~~~~~~~~~~~~~~~~~~~~~~~~~~~~~~~~~~~~~`,
    `##~~~▄~~▄~~~~~~~~~~~~~~~~~~~~~~~~~~~~~~~`,
    `##===▀▀=▀▀▀=============================`,
  ]
}

test "the water is drawn at its level all along every crypt" {
  var game = Game(stages[each(0..stages.size)].crypt)
  for _ in 0..each(0, 150) { game.tick() }
  lines = plain_lines(game, 0, 240, 20).map(line => line.char_list())
  left = window_start(0, 240, left_edge, right_edge(game))
  for bay, stone in game.bays {
    // No figure is drawn in a bay's last column. A stream may run through a doorway, and one hand
    // of water may share its cell with the floor.
    level = game.berth(bay).level
    if stone.is_doorway or level < stone.floor + 2 { continue }
    glyphs = lines.map(line => line.get(7 * bay + 6 - left) else ' ')
    top_row = glyphs.find_where(glyph => glyph is '~' | '_') else panic("it's drawn dry")
    expect 40 - 2 * top_row - Int(glyphs[top_row] == '_') == level
  }
}

// The stone of the bays and the stairs. A grate is a hole in it.
fn is_stone(game: Game, x: Int, y: Int) -> Bool {
  if x >= 7 * game.bays.size { return y < stairs_height(game, x) or y >= 39 }
  bay = game.bays[x / 7]
  is_grate = bay.is_doorway and game.flood.walls[bay.chamber].grate == y
  not is_grate and (y < bay.floor or y >= bay.roof)
}

// A picture from floor to roof in plain characters, by row from the top and then by column.
fn glyphs_of(picture: Picture) -> List<List<Char>> {
  var frame = Frame((picture.width, 20))
  picture.show(edit frame, has_colors: false)
  frame.text().lines().map(line => line.pad_end(picture.width).char_list())
}

// Whether a glyph shows a figure in its half that's at height y.
fn shows_a_figure(glyph: Char, y: Int) -> Bool {
  glyph == '█' or glyph == if y % 2 == 0 { '▄' } else { '▀' }
}

// The pixels that the keeper would cover if there were nothing else in the picture.
fn keeper_pixels(game: Game, motion: Motion) -> List<Spot> {
  var picture = Picture(motion.keeper.x, 0, 6, 40, (_, _) => Pixel { color: earth, matter: :air })
  paint_keeper(edit picture, game, motion)
  var pixels = List<Spot>()
  glyphs = glyphs_of(picture)
  for y in 0..glyphs.size * 2 {
    height = 39 - y
    for column, glyph in glyphs[y / 2] {
      if shows_a_figure(glyph, height) { pixels.push(Spot { x: picture.left + column, y: height }) }
    }
  }

  pixels
}

fn drawn_height(game: Game, motion: Motion) -> Int {
  pixels = keeper_pixels(game, motion)
  pixels[0].y - pixels[pixels.size - 1].y + 1
}

// Paints an 80-column frame, with a rim around the barrel that's `stuck`. Expects all of the stone
// in it to show as stone, and all of the keeper to be seen.
fn check_frame(game: Game, motion: Motion, focus: Int, stuck: Size?) {
  var picture = paint(game, motion, focus, 80, 40)
  if stuck is some(barrel_index) { point_out(edit picture, motion.barrels[barrel_index]) }
  glyphs = glyphs_of(picture)

  var covered = List<Spot>()
  for x in max(picture.left, 0)..min(picture.left + 80, right_edge(game)) {
    for y in 0..40 {
      if not is_stone(game, x, y) { continue }

      // A cell that's half stone shows the figure in its other half, if there's one.
      stone_glyphs = if y % 2 == 0 { ['#', '=', '▀'] } else { ['#', '"', '▄'] }
      if not stone_glyphs.has(glyphs[(39 - y) / 2][x - picture.left]) {
        covered.push(Spot { x, y })
      }
    }
  }

  expect covered == []
  for pixel in keeper_pixels(game, motion) {
    expect shows_a_figure(glyphs[(39 - pixel.y) / 2][pixel.x - picture.left], pixel.y)
  }
}

fn App.check(self) {
  stuck = if @refusal() is some(:stuck(barrel_index, _)) { barrel_index } else { none }
  check_frame(@game, @motion, @focus, stuck)
  check_holes_and_sprays(@game, @motion)
}

test "he stays crouched, and out of the stone, until he's clear of The Well's arch" {
  var app = App(2)
  app.act(:stopper)
  while app.game.barrels[0].draft(is_ridden: false) < 5 { app.next_frame() }
  for action in [Action.stopper, :paddle(:right), :paddle(:right), :paddle(:right)] {
    app.act(action)
    for _ in 0..10 { app.next_frame() }
  }

  // The arch is in bay 7, and the wine barrel is in bay 8.
  expect app.game.keeper == 7
  app.act(:hop(:right))
  for _ in 0..10 {
    app.check()
    if app.motion.keeper.x < 8 * 7 { expect drawn_height(app.game, app.motion) < 6 }
    app.next_frame()
  }

  expect drawn_height(app.game, app.motion) == 6 and app.game.barrel_in(8) == 1
  expect app.motion.keeper == Spot { x: 8 * 7, y: app.game.top(8) }
}

// Plays with every frame checked.
type Watched { app: App }

Watched is Walker {
  fn attempt(self) -> read Game { @app.game }

  fn step(edit self) {
    @app.next_frame()
    @app.check()
  }

  fn try_next(edit self, action: Action) -> Bool {
    for _ in 0..10 { @step() }
    @app.act(action)
    @app.check()
    @app.refusal() is none
  }
}

test "every frame of a walkthrough shows all of the stone, and all of the keeper" {
  set_time_limit(120s)
  stage_index = each(0..stages.size)
  var watched = Watched { app: App(stage_index) }
  watched.app.toggle_pause()
  follow(edit watched, walkthroughs[stage_index])
  for _ in 0..30 { watched.step() }

  edit app = watched.app
  expect app.game.score() == stages[stage_index].par and app.motion.keeper == door(app.game)

  // So does the picture after each U, all the way back to the start, wherever he had looked.
  while app.game.ticks > 0 {
    app.look(:right, right_edge(app.game))
    app.take_back()
    app.check()
    expect app.motion.keeper == Spot { x: 7 * app.game.keeper, y: app.game.feet() }
  }
}

fn any_barrel(edit rng: random.Rng) -> Barrel {
  Barrel(Cargo.all[rng.below(4)], rope: if rng.below(5) == 0 { rng.below(6) } else { none })
}

// Two small rooms at any levels, with a sill and an arch that are likely to be a tight fit.
fn any_crypt(edit rng: random.Rng) -> Crypt {
  level = 6 + rng.below(14)
  far_level = if rng.below(2) == 0 { level } else { 2 + rng.below(20) }
  rooms: List<Room> = [
    Room { floor: 2, level, bays: [any_barrel(edit rng), any_barrel(edit rng)] },
    Room { floor: 1, level: far_level, bays: [any_barrel(edit rng), none] },
  ]

  sill = max(level + 4 - rng.below(16), 2)
  arch = max(level + 2 + rng.below(10), sill + 3)
  doorway = Doorway { sill, arch, grate: if sill > 4 { sill - 2 } else { none } }
  landing = far_level + 2 + rng.below(6)
  Crypt { rooms, doorways: [doorway], spring: rng.below(3), mark: 28, landing, start: rng.below(2) }
}

// Whether any column of a figure is in the doorway of `any_crypt`, which is bay 2.
fn is_under_the_arch(spot: Spot) -> Bool { spot.x + 5 >= 14 and spot.x < 21 }

test "at any pace, no stone is covered, and he's seen whole and crouches right through an arch" (
  seed: u32,
) {
  set_time_limit(120s)
  actions = [Action.hop(:right), :paddle(:right), :hop(:left), :paddle(:left), :stopper, :cut_rope]
  var rng = random.new(seed), game = Game(any_crypt(edit rng))
  var motion = Motion(game)
  for _ in 0..16 {
    // The earlier actions are the likelier, so that he tends to get through.
    game.act(actions[min(rng.below(6), rng.below(6))]) catch _ { continue }
    check_frame(game, motion, 0, stuck: none)

    for _ in 0..rng.below(6) {
      last_height = drawn_height(game, motion)
      game.tick()
      motion.advance(game)
      check_frame(game, motion, 0, stuck: rng.below(3))

      // On his way in he's already as low as he'll have to be, and on his way out he's no taller.
      if is_under_the_arch(motion.keeper) {
        height = drawn_height(game, motion)
        expect height <= if game.keeper == 2 { game.head() - game.feet() } else { last_height }
      }
    }
  }
}

// Returns how tall he's drawn in each frame that has part of him in the doorway in bay 1.
fn heights_in_doorway(take game: Game, action: Action) -> List<Int> {
  var motion = Motion(game), heights = List<Int>()
  game.act(action)
  for _ in 0..12 {
    motion.advance(game)
    check_frame(game, motion, 0, stuck: none)
    if 7 - 5 <= motion.keeper.x < 14 { heights.push(drawn_height(game, motion)) }
  }

  heights
}

// Two rooms of one bay, with water at 15 and a barrel in each. He's on the one on the left.
fn two_cells(near: Barrel, doorway: Doorway, far: Barrel) -> Game {
  rooms = [near, far][..].map(barrel => Room { floor: 1, level: 15, bays: [barrel] })
  Game(Crypt { rooms, doorways: [doorway], spring: 0, mark: 30, landing: 23, start: 0 })
}

test "he ducks under an arch that he hops to from above it, or from far below" {
  high = two_cells(Barrel(:empty), Doorway { sill: 13, arch: 17 }, Barrel(:empty))
  expect heights_in_doorway(high, :hop(:right)).first_items(4) == [3, 3, 3, 4]

  low = two_cells(Barrel(:ale, rope: 1), Doorway { sill: 13, arch: 16 }, Barrel(:empty))
  expect heights_in_doorway(low, :hop(:right)) == List.filled(12, 3)
}

test "he doesn't sink through the sill, or stand up, as he dives from under an arch" {
  var game = two_cells(Barrel(:wine), Doorway { sill: 14, arch: 18 }, Barrel(:ale, rope: 0))
  game.act(:hop(:right))
  expect heights_in_doorway(game, :hop(:right)) == [4, 4, 4]
}

test "he's seen whole as he hops up to the landing" {
  var game = two_cells(Barrel(:empty), Doorway { sill: 2, arch: 30 }, Barrel(:empty))
  game.act(:hop(:right))
  expect game.landing - game.feet() == hop_height
  expect heights_in_doorway(game, :hop(:right)) == []
}

test "he stays on top of a barrel that he paddles off a sill into a dry room" {
  var game = walled(Doorway { sill: 4, arch: 16 }, 2)
  game.act(:paddle(:right))
  var motion = Motion(game)
  game.act(:paddle(:right))
  for _ in 0..12 {
    motion.advance(game)
    expect motion.keeper == Spot { ..motion.barrels[0], y: motion.barrels[0].y + 7 }
  }

  expect motion.barrels[0] == Spot { x: 14, y: 2 }
}

test "an arch hides the spray of an open barrel that's under it" {
  var game = walled(Doorway { sill: 2, arch: 14 }, 10)
  for action in [Action.paddle(:right), :stopper] { game.act(action) }
  var motion = Motion(game)
  for _ in 0..8 {
    motion.advance(game)
    check_frame(game, motion, 0, stuck: none)
  }
}

// The colors of a picture from floor to roof, by height and then by column.
fn colors_of(picture: Picture) -> List<List<Color>> {
  var frame = Frame((picture.width, 20)), colors = List<List<Color>>()
  picture.show(edit frame, has_colors: true)
  for row in reverse frame.runs() {
    styles = row.flat_map(run => List.filled(run.text.char_count(), run.style))
    colors.push(styles.map(style => style.background))
    colors.push(styles.map(style => style.color))
  }

  colors
}

// Whether a pixel is behind the stone or the keeper, or may be part of another barrel, its rope or
// its spray. Barrels only overlap while one is on the move or has sunk.
fn may_be_hidden(game: Game, motion: Motion, barrel_index: Size, pixel: Spot) -> Bool {
  if is_stone(game, pixel.x, pixel.y) or keeper_pixels(game, motion).has(pixel) { return true }
  for other, spot in motion.barrels {
    is_over_it = spot.x <= pixel.x < spot.x + 6 and pixel.y < spot.y + 11
    if other != barrel_index and is_over_it { return true }
  }

  false
}

// Expects each barrel that hasn't sunk or gone out to have its hole and spray exactly if its
// stopper is out. The hole is a gap at the right of its top. The spray is one drop, which climbs
// through the four pixels above its right edge.
fn check_holes_and_sprays(game: Game, motion: Motion) {
  high_water = game.flood.chambers.map(chamber => chamber.level()).max() else panic("no chamber")
  for barrel_index, spot in motion.barrels {
    if game.places[barrel_index] is not :bay(_) { continue }
    is_open = game.barrels[barrel_index].stopper is :out | :filling_to(_)
    picture = paint(game, motion, spot.x + 5, 2, 40)
    (glyphs, colors) = (glyphs_of(picture), colors_of(picture))

    // Water tints what it covers, so there it's just the shapes that are compared.
    hole = Spot { x: spot.x + 4, y: spot.y + 6 }
    if not may_be_hidden(game, motion, barrel_index, hole) {
      expect shows_a_figure(glyphs[(39 - hole.y) / 2][0], hole.y) != is_open
      if hole.y > high_water {
        expect (colors[hole.y][0] == :rgb(0x17, 0x13, 0x0f)) == is_open
      }
    }

    for rise in 0..4 {
      y = spot.y + 7 + rise
      if may_be_hidden(game, motion, barrel_index, Spot { x: spot.x + 5, y }) { continue }
      has_the_drop = is_open and rise == motion.frame / 2 % 4
      if y > high_water {
        expect (colors[y][1] == :rgb(0xa8, 0xdc, 0xf0)) == has_the_drop
      }

      // The red mark is behind the spray, and is a figure too.
      if has_the_drop or y != game.mark - 1 {
        expect shows_a_figure(glyphs[(39 - y) / 2][1], y) == has_the_drop
      }
    }
  }
}

test "in any crypt, a barrel has its hole and spray exactly while its stopper is out" (seed: u32) {
  set_time_limit(120s)
  actions = [
    Action.fill,
    :stopper,
    :hop(:right),
    :paddle(:right),
    :hop(:left),
    :paddle(:left),
    :cut_rope,
  ]
  var rng = random.new(seed)
  crypt = if rng.below(2) == 0 { any_crypt(edit rng) } else { stages[rng.below(stages.size)].crypt }
  var game = Game(crypt), motion = Motion(game)
  for _ in 0..24 {
    game.act(actions[min(rng.below(7), rng.below(7))]) catch _ {}
    check_holes_and_sprays(game, motion)

    // This goes on after the attempt is over, as the picture does.
    for _ in 0..rng.below(8) {
      game.tick()
      motion.advance(game)
      check_holes_and_sprays(game, motion)
    }
  }
}
