// Paints a game: the masonry, then the barrels and the keeper, and then the water over them.
import ./barrel { Barrel, Cargo, barrel_height, units_per_hand }
import ./crypt { vault }
import ./game { Game }
import ./motion { Motion, Spot, bay_width, door, stairs_height, stairs_x }
import ./picture { Picture, Pixel, Rgb, rgb }

// The spring falls in a gutter to the left of the first bay.
const gutter_x = -3
const spring_height = 31
const door_width = 6
const door_height = 8
const niche_width = 13

const earth = rgb(0x17130f)
const deep_water = rgb(0x0f3a6b)
const shallow_water = rgb(0x2a7cb8)
const foam = rgb(0xa8dcf0)
const lamplight = rgb(0xffc860)
const mark_red = rgb(0xe01c1c)
const hemp = rgb(0xe0cc90)

const barrel_sprite = [".lwwd.", "hhhhhh", "lwwwwd", "lwwwwd", "lwwwwd", "hhhhhh", ".lwwd."]
const rim_sprite = [".xxxx.", "x....x", "x....x", "x....x", "x....x", "x....x", ".xxxx."]
const skull_sprite = [".xxx.", "xxxxx", "x.x.x", "xx.xx", ".xxx."]
const wreck_sprite = ["d..h..", "wh.wdw"]

// The keeper facing right, by how many hands he has room for.
table keeper_sprite(height: Int) -> List<Str> {
  6    => [".cc...", ".cff..", ".sssf.", ".saa.L", ".aaa..", ".b.b.."]
  5    => [".cc...", ".cff..", ".sssf.", ".aaa.L", ".b.b.."]
  4    => ["..cc..", ".scff.", ".aaafL", ".b.b.."]
  else => ["..ccf.", ".sssfL", "baab.."]
}

table keeper_color(letter: u8) -> Rgb? {
  'c'  => rgb(0xd82020)
  'f'  => rgb(0xf4c49c)
  's'  => rgb(0xf0ece0)
  'a'  => rgb(0x48a058)
  'b'  => rgb(0x9c8468)
  'L'  => rgb(0xfff080)
  else => none
}

table wood(cargo: Cargo) -> Rgb {
  :empty => rgb(0xe4cc9c)
  :cider => rgb(0xd89c38)
  :ale   => rgb(0xa05c28)
  :wine  => rgb(0x983050)
}

// The pixels that are worth looking at are from `left_edge` up to `right_edge`.
pub const left_edge = gutter_x - 2
pub fn right_edge(game: Game) -> Int { door(game).x + door_width + 1 }

// Paints a window on the crypt. It's centered on `focus`, as far as the crypt's ends allow.
pub fn paint(game: Game, motion: Motion, focus: Int, width: Size, height: Size) -> Picture {
  left = window_start(focus, width, left_edge, right_edge(game))
  bottom = window_start(motion.keeper.y, height, 0, vault + 1)
  var picture = Picture(left, bottom, width, height, (x, y) => backdrop(game, motion.keeper, x, y))
  paint_mark(edit picture, game)
  for barrel_index in 0..game.barrels.size {
    paint_barrel(edit picture, game, motion, barrel_index)
  }

  paint_keeper(edit picture, game, motion)
  paint_water(edit picture, game, motion.frame)
  paint_falls(edit picture, game, motion.frame)
  picture
}

// The column that's in the middle of what `paint` shows.
pub fn window_middle(game: Game, focus: Int, width: Size) -> Int {
  window_start(focus, width, left_edge, right_edge(game)) + width / 2
}

fn window_start(focus: Int, size: Int, low: Int, high: Int) -> Int {
  if size >= high - low { return low - (size - (high - low)) / 2 }
  (focus - size / 2).clamp(low, high - size)
}

// The bay that a column of pixels belongs to, if any.
fn bay_at(game: Game, x: Int) -> Size? {
  if gutter_x <= x < stairs_x(game) { max(x, 0) / bay_width } else { none }
}

// Whether a pixel is in a bay or on the stairs, between the floor and the roof.
fn is_interior(game: Game, x: Int, y: Int) -> Bool {
  if bay_at(game, x) is some(bay) { return game.bays[bay].floor <= y < game.bays[bay].roof }
  stairs_x(game) <= x < door(game).x + door_width and stairs_height(game, x) <= y < vault
}

// Stone can't be painted over, so it leaves holes for the spring's spout and the grates.
fn is_hole(game: Game, x: Int, y: Int) -> Bool {
  bay = bay_at(game, x) else return (x, y) == (gutter_x - 1, spring_height)
  stone = game.bays[bay]
  stone.is_doorway and game.flood.walls[stone.chamber].grate == y
}

fn backdrop(game: Game, keeper: Spot, x: Int, y: Int) -> Pixel {
  if not (left_edge <= x < right_edge(game) and 0 <= y <= vault) {
    return Pixel { color: earth, matter: :air }
  }

  // The lantern lights what's near the keeper.
  (across, up) = (x - keeper.x - 3, y - keeper.y - 3)
  glow = if game.ending == :drowned { 0 } else { max(18 - (across * across + up * up).isqrt(), 0) }
  if not is_interior(game, x, y) {
    if is_hole(game, x, y) { return Pixel { color: earth, matter: :air } }
    is_edge = is_interior(game, x, y + 1) or is_interior(game, x, y - 1)
    stone = if is_edge { rgb(0xa8a294) } else { masonry(x, y) }
    return Pixel { color: stone.mixed(lamplight, glow), matter: :stone }
  }

  doorway = door(game)
  if x >= doorway.x and y < doorway.y + door_height {
    is_shut = game.ending == :barred_in
    return Pixel { color: if is_shut { rgb(0x54341c) } else { lamplight }, matter: :air }
  }

  Pixel { color: far_wall(x, y).mixed(lamplight, glow), matter: :air }
}

// Blocks in staggered courses, each of its own shade.
fn masonry(x: Int, y: Int) -> Rgb {
  course = y / 3
  along = x + 3 * course
  if y % 3 == 0 or along.floor_mod(6) == 0 { return rgb(0x4c4844) }
  shade = (along.floor_div(6) * 37 + course * course * 59).floor_mod(101)
  rgb(0x5c5852).mixed(rgb(0x7c766c), shade)
}

// A row of tall niches with round heads, and a skull in every third.
fn far_wall(x: Int, y: Int) -> Rgb {
  (niche, across) = (x.floor_div(niche_width), x.floor_mod(niche_width))
  if niche.floor_mod(3) == 1 and 4 <= across < 9 and 26 <= y < 31 {
    if skull_sprite[30 - y][across - 4] == 'x' { return rgb(0x3c3a38) }
  }

  (out, up) = (across - 6, max(y - 30, 0))
  if y >= 12 and out * out + up * up < 22 { rgb(0x0e0e12) } else { rgb(0x1c1c22) }
}

fn paint_mark(edit picture: Picture, game: Game) {
  for x in 0..stairs_x(game) {
    is_last_room = game.bays[x / bay_width].chamber == game.flood.walls.size
    if is_last_room and x % 3 == 0 { picture.put(x, game.mark - 1, mark_red, :thing) }
  }
}

fn paint_barrel(edit picture: Picture, game: Game, motion: Motion, barrel_index: Size) {
  barrel = game.barrels[barrel_index]
  spot = motion.barrels[barrel_index]
  if spot == door(game) { return }
  if game.places[barrel_index] is :sunk(bay) and spot.y == game.bays[bay].floor {
    picture.stamp(spot.x, spot.y, wreck_sprite, letter => barrel_color(barrel, letter))
    return
  }

  picture.stamp(spot.x, spot.y, barrel_sprite, letter => barrel_color(barrel, letter))

  // The water in it shows as a stripe, with a pixel for each hand that it has been sunk.
  for y in spot.y..spot.y + barrel.water / units_per_hand {
    for x in spot.x + 2..spot.x + 4 { picture.put(x, y + 1, rgb(0x48b8f8), :thing) }
  }

  if barrel.is_unplugged() {
    picture.put(spot.x + 4, spot.y + barrel_height - 1, earth, :air)
    picture.put(spot.x + 5, spot.y + barrel_height + motion.frame / 2 % 4, foam, :thing)
  }

  // A rope runs over the barrel and down to the floor.
  if barrel.rope is not none {
    for y in game.bays[spot.x / bay_width].floor..spot.y + barrel_height {
      picture.put(spot.x + 1, y, if y % 2 == 0 { hemp } else { rgb(0x403018) }, :thing)
    }
  }
}

fn barrel_color(barrel: Barrel, letter: u8) -> Rgb? {
  match letter {
    'w' => wood(barrel.cargo)
    'l' => wood(barrel.cargo).mixed(rgb(0xffffff), 20)
    'd' => wood(barrel.cargo).mixed(earth, 30)
    'h' => wood(barrel.cargo).mixed(rgb(0x383840), 65)
    else => none
  }
}

// Puts a red rim around a barrel, to show that it's the one that's stuck.
pub fn point_out(edit picture: Picture, spot: Spot) {
  picture.stamp(spot.x, spot.y, rim_sprite, letter => if letter == 'x' { mark_red } else { none })
}

fn paint_keeper(edit picture: Picture, game: Game, motion: Motion) {
  spot = motion.keeper
  leap = min(motion.leap(game), game.bays[game.keeper].roof - game.head())
  picture.stamp(
    spot.x,
    spot.y + leap,
    keeper_sprite(motion.stature),
    is_mirrored: motion.faces_left,
    keeper_color,
  )
}

fn paint_water(edit picture: Picture, game: Game, frame: Size) {
  for x in picture.left..picture.left + picture.width {
    bay = bay_at(game, x) else continue
    berth = game.berth(bay)
    for y in berth.floor..min(berth.level, berth.roof) {
      depth = berth.level - 1 - y
      ripple = if (x - frame / 3).floor_mod(7) < 2 { 70 } else { 35 }
      color = if depth == 0 {
        shallow_water.mixed(foam, ripple)
      } else {
        shallow_water.mixed(deep_water, min(depth * 8, 100))
      }

      picture.soak(x, y, color)
    }
  }
}

// The spring, and the water that's pouring over each sill or out of each grate.
fn paint_falls(edit picture: Picture, game: Game, frame: Size) {
  picture.put(gutter_x - 1, spring_height, foam, :water)
  picture.put(gutter_x, spring_height, foam, :water)
  paint_fall(edit picture, gutter_x + 1, game.berth(0).level, spring_height, frame)

  for bay, stone in game.bays {
    if not stone.is_doorway { continue }
    (near, far) = (game.berth(bay).level, game.berth(bay + 1).level)
    wall = game.flood.walls[stone.chamber]
    for lip in [wall.sill, wall.grate].filter_map(height => height) {
      is_pouring = near >= lip and far < near
      for x in bay * bay_width..(bay + 1) * bay_width {
        if lip != wall.sill {
          picture.put(x, lip, if near > lip { deep_water } else { earth }, :air)
        }

        if is_pouring and far < lip { picture.soak(x, lip, stream_color(x - frame)) }
      }

      if is_pouring and far < lip {
        paint_fall(edit picture, (bay + 1) * bay_width, far, lip, frame)
      }
    }
  }
}

fn paint_fall(edit picture: Picture, x: Int, level: Int, top: Int, frame: Size) {
  for y in level..=top { picture.soak(x, y, stream_color(y + frame)) }
  picture.soak(x + if frame / 2 % 2 == 0 { 1 } else { -1 }, level, foam)
}

fn stream_color(phase: Int) -> Rgb {
  if phase.floor_mod(4) == 0 { foam } else { shallow_water }
}
