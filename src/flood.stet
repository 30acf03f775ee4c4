// The water: a row of chambers, the walls between them, and a spring that pours into the first.
// Heights are in hands above the crypt's lowest point, and water is in whole units.

pub type Height = Int where 0 <= it <= 40

// How many units of water raise a chamber's level by one hand.
pub type Area = Int where 1 <= it <= 1000

// The most units that pass in one tick.
const sill_flow = 12
const grate_flow = 1

pub data Chamber { floor: Height, area: Area, water: Size = 0 }

// Water crosses a wall over its sill, or through its grate if it has one.
pub data Wall { sill: Height, grate: Height? = none }

// Wall i stands between chambers i and i + 1.
pub type Flood {
  pub readonly chambers: List<Chamber>,
  pub readonly walls: List<Wall>,
  pub readonly spring: Size,  // units in each tick
} where chambers.size == walls.size + 1
  // Nothing changes but the water.
  claim every method {
    @spring == old @spring and @walls == old @walls and every i, was in old @chambers {
      @chambers[i].floor == was.floor and @chambers[i].area == was.area
    }
  }

pub fn Flood.new(take chambers: List<Chamber>, take walls: List<Wall>, spring: Size) -> Flood {
  require chambers.size == walls.size + 1

  Flood { chambers, walls, spring }
}

pub spec fn Flood.total(self) -> Int { @chambers.sum(chamber => chamber.water) }

// The height of the surface, or of the floor if the chamber is dry.
pub fn Chamber.level(self) -> Size {
  claim reaches(self, result) and not reaches(self, result + 1)

  @floor + @water / @area
}

// Whether the chamber's surface is as high as `height`.
pub spec fn reaches(chamber: Chamber, height: Int) -> Bool {
  chamber.water >= (height - chamber.floor) * chamber.area
}

spec fn reaches_a_gap(chamber: Chamber, wall: Wall) -> Bool {
  reaches(chamber, wall.sill) or (wall.grate is some(grate) and reaches(chamber, grate))
}

// Chamber i gained water, beyond the spring's in the first, only if a neighbor's surface was up to
// a gap in the wall between them.
pub spec fn is_fed_through_a_gap(before: Flood, after: [Chamber], i: Int) -> Bool {
  require 0 <= i < after.size and after.size == before.chambers.size

  after[i].water <= before.chambers[i].water + (if i == 0 { before.spring } else { 0 })
    or (i > 0 and reaches_a_gap(after[i - 1], before.walls[i - 1]))
    or (i < before.walls.size and reaches_a_gap(before.chambers[i + 1], before.walls[i]))
}

// All the water that's to the left of wall i.
spec fn water_behind(chambers: [Chamber], i: Int) -> Int {
  require -1 <= i < chambers.size

  chambers[..i + 1].sum(chamber => chamber.water)
}

// Water got from one side of wall i to the other only if the chamber that it left by was up to a
// gap in that wall. So none skips a wall on its way to a chamber further on.
spec fn is_crossed_at_a_gap(before: Flood, after: [Chamber], i: Int) -> Bool {
  require 0 <= i < before.walls.size and after.size == before.chambers.size

  crossed = water_behind(before.chambers, i) + before.spring - water_behind(after, i)
  (crossed <= 0 or reaches_a_gap(after[i], before.walls[i]))
    and (crossed >= 0 or reaches_a_gap(before.chambers[i + 1], before.walls[i]))
}

// Pours in one tick's water, and lets it run through each wall in turn.
pub fn Flood.tick(edit self) {
  claim @total() == (old self).total() + @spring
  claim every i in 0..@chambers.size { is_fed_through_a_gap(old self, @chambers, i) }
  claim every i in 0..@walls.size { is_crossed_at_a_gap(old self, @chambers, i) }

  @chambers[0].water += @spring
  for i in 0..@walls.size {
    invariant every later in i + 1..@chambers.size { @chambers[later] == (old @chambers)[later] }
    invariant @chambers[i].water <= (old @chambers)[i].water + (if i == 0 { @spring } else { 0 })
      or (i > 0 and reaches_a_gap(@chambers[i - 1], @walls[i - 1]))

    invariant water_behind(@chambers, i) == water_behind(old @chambers, i) + @spring
    invariant every done in 0..i { is_fed_through_a_gap(old self, @chambers, done) }
    invariant every done in 0..i { is_crossed_at_a_gap(old self, @chambers, done) }

    units = crossing(@chambers[i], @chambers[i + 1], @walls[i])
    @chambers[i].water -= units
    @chambers[i + 1].water += units
  }
}

// Takes one unit out of a chamber, for a barrel to hold.
pub fn Flood.draw_unit(edit self, chamber: Size) {
  require chamber < @chambers.size
  proved require @chambers[chamber].water > 0  // No barrel ever drinks from a dry chamber.
  claim @total() == (old self).total() - 1
  claim every i, each in @chambers { each.water == (old @chambers)[i].water - Int(i == chamber) }

  @chambers[chamber].water -= 1
}

// Returns the units that cross a wall in one tick, which are negative if they run to the left.
fn crossing(left: Chamber, right: Chamber, wall: Wall) -> Int {
  claim if result > 0 { result <= left.water }
  claim if result < 0 { -result <= right.water and reaches_a_gap(right, wall) }

  // Water never runs uphill: the chamber that gives it ends no lower than the one that gets it.
  claim if result > 0 { stays_above(left, right, result) }
  claim if result < 0 { stays_above(right, left, -result) }

  outflow(left, right, wall) - outflow(right, left, wall)
}

spec fn stays_above(from: Chamber, to: Chamber, units: Int) -> Bool {
  (from.floor * from.area + from.water - units) * to.area
    >= (to.floor * to.area + to.water + units) * from.area
}

fn outflow(from: Chamber, to: Chamber, wall: Wall) -> Int {
  over_sill = min(from.water_above(wall.sill), sill_flow)
  through_grate = if wall.grate is some(grate) {
    min(from.water_above(grate), grate_flow)
  } else {
    0
  }

  min(max(over_sill, through_grate), units_to_level(from, to))
}

fn Chamber.water_above(self, height: Height) -> Int {
  max(@water - max(height - @floor, 0) * @area, 0)
}

// Returns how many units would bring the two surfaces level, or 0 if `from` isn't the higher.
fn units_to_level(from: Chamber, to: Chamber) -> Int {
  difference =
    (from.floor * from.area + from.water) * to.area - (to.floor * to.area + to.water) * from.area
  max(difference, 0) / (from.area + to.area)
}
