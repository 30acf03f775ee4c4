// Where things are drawn. An action takes effect at once, and the picture catches up over a few
// frames. Nothing here affects the game.
import ./barrel { barrel_height, crouch_height }
import ./crypt { Bay, vault }
import ./game { Game, keeper_height }

// These are in pixels, from the left edge of the first bay.
pub const bay_width = 7
const landing_width = 5
const step_width = 2
const step_count = 4
pub const door_offset = landing_width + step_width * step_count

const figure_width = 6

// The bottom left corner of a figure.
pub data Spot { x: Int, y: Int }

// `stature` is how many hands tall the keeper is drawn.
pub type Motion {
  pub readonly keeper: Spot,
  pub readonly stature: Int,
  pub readonly barrels: List<Spot>,
  pub readonly faces_left: Bool = false,
  pub readonly frame: Size = 0,
}

pub fn Motion.new(game: Game) -> Motion {
  barrels = List.filled_by(game.barrels.size, barrel_index => barrel_spot(game, barrel_index))
  Motion { keeper: keeper_spot(game), stature: resting_stature(game), barrels }
}

// The same frame, with every figure already where the game has it.
pub fn Motion.at_rest(self, game: Game) -> Motion {
  Motion { ..Motion(game), faces_left: @faces_left, frame: @frame }
}

pub fn Motion.advance(edit self, game: Game) {
  @frame += 1
  for barrel_index in 0..@barrels.size {
    @barrels[barrel_index] =
      approach(game, @barrels[barrel_index], barrel_spot(game, barrel_index), barrel_height)
  }

  goal = keeper_spot(game)
  next = approach(game, @keeper, goal, crouch_height)
  if next.x != @keeper.x { @faces_left = next.x < @keeper.x }
  @keeper = next

  // He ducks as low as he has to, and doesn't straighten up partway through a doorway.
  fit = min(resting_stature(game), roof_over(game, next.x) - next.y)
  @stature = if is_passing_a_doorway(game, next.x, goal) { min(@stature, fit) } else { fit }
}

// How far above his spot the keeper is drawn, so that a hop is an arc and paddling isn't.
pub fn Motion.leap(self, game: Game) -> Int {
  if game.barrel_in(game.keeper) is some(barrel_index) and @barrels[barrel_index].x == @keeper.x {
    return 0
  }

  if game.ending is not none { return 0 }
  arc = min((@keeper.x - game.keeper * bay_width).abs(), 2)
  min(arc, roof_over(game, @keeper.x) - @keeper.y - @stature)
}

pub fn stairs_x(game: Game) -> Int { game.bays.size * bay_width }

// The height of the stairs at x, which is at or past `stairs_x`.
pub fn stairs_height(game: Game, x: Int) -> Int {
  game.landing
    + ((x - stairs_x(game) - landing_width).floor_div(step_width) + 1).clamp(0, step_count)
}

pub fn door(game: Game) -> Spot {
  Spot { x: stairs_x(game) + door_offset, y: game.landing + step_count }
}

fn keeper_spot(game: Game) -> Spot {
  if game.ending == :escaped { return door(game) }
  Spot { x: game.keeper * bay_width, y: game.feet() }
}

fn resting_stature(game: Game) -> Int {
  if game.ending == :escaped { keeper_height } else { game.head() - game.feet() }
}

fn barrel_spot(game: Game, barrel_index: Size) -> Spot {
  // A barrel's spot is at the height that it floats at now.
  claim if game.places[barrel_index] is :bay(bay) {
    result.x == bay * bay_width
      and result.y == game.barrels[barrel_index].base(game.berth(bay), bay == game.whereabouts())
  }

  match game.places[barrel_index] {
    :bay(bay) => Spot { x: bay * bay_width, y: game.top(bay) - barrel_height }
    :sunk(bay) => Spot { x: bay * bay_width, y: game.bays[bay].floor }
    :out => door(game)
  }
}

// Moves a figure that needs `height` hands of room. Whatever is leaving goes to the landing first,
// and then up the stairs.
fn approach(game: Game, from: Spot, to: Spot, height: Int) -> Spot {
  if from == to { return to }
  foot = Spot { x: stairs_x(game), y: game.landing }
  if from.x >= foot.x {
    return Spot { x: from.x + 1, y: stairs_height(game, from.x + 4) }
  }

  goal = if to.x > foot.x { foot } else { to }
  x = from.x + stride(goal.x - from.x)

  // It goes through a doorway on the level, which keeps the keeper on top of his barrel.
  var y = if is_passing_a_doorway(game, x, goal) {
    from.y
  } else {
    from.y + stride(goal.y - from.y)
  }

  // It's steered under an arch, and over a sill, a floor or the landing.
  for bay in bays_across(game, x) { y = max(min(y, bay.roof - height), bay.floor) }
  if x + figure_width > foot.x { y = max(y, foot.y) }
  Spot { x, y }
}

// The bays that any part of a figure at x is in. On the stairs there are none.
fn bays_across(game: Game, x: Int) -> [Bay] {
  end = min((x + figure_width).ceil_div(bay_width), game.bays.size)
  game.bays[min(x / bay_width, end)..end]
}

fn roof_over(game: Game, x: Int) -> Int {
  bays_across(game, x).min_by(bay => bay.roof)?.roof else vault
}

fn is_passing_a_doorway(game: Game, x: Int, goal: Spot) -> Bool {
  x != goal.x and bays_across(game, x).any(bay => bay.is_doorway)
}

// Covers a third of a distance, and at least one pixel.
fn stride(distance: Int) -> Int { distance.sign() * distance.abs().ceil_div(3) }
