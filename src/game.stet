// One attempt at a crypt: where the keeper and the barrels are, and what time and his actions do to
// them. It knows nothing of the screen or the clock.
part rules

import ./barrel {
  Barrel, Berth, Stopper, barrel_height, crouch_height, headroom, height_with, keeper_dip,
  stopper_at,
}
import ./crypt { Bay, Crypt }
import ./flood { Chamber, Flood, Height, Wall, is_fed_through_a_gap }

// These are in hands.
pub const keeper_height = 6
pub const hop_height = 4
const wading_depth = 3

pub const full_breath = 60  // ticks

// A barrel that has sunk lies in pieces on the floor, and is in nobody's way.
pub type Place = bay(Size) | sunk(Size) | out
pub type Ending = escaped | drowned | barred_in
pub type Action = hop(Side) | paddle(Side) | stopper | fill | cut_rope

pub table Side | step: Int {
  left         | -1
  right        | 1
}

// Why an action did nothing. A number is how many hands it missed by.
pub type Refusal =
  | over
  | no_barrel
  | no_rope
  | would_sink
  | no_footing
  | no_headroom
  | out_of_reach(Int)
  | stuck(barrel: Size, Snag)

// What stops a barrel from moving on.
pub type Snag = rope | end_wall | too_shallow(Int) | too_tall(Int) | below_landing(Int)

// `places[i]` is where `barrels[i]` is. The keeper stands on the barrel in his bay, or on its floor
// if there's none. Once he has escaped, `keeper` is the bay that he left.
pub type Game {
  pub readonly bays: List<Bay>,
  pub readonly mark: Height,
  pub readonly landing: Height,
  pub readonly flood: Flood,
  pub readonly barrels: List<Barrel>,
  pub readonly places: List<Place>,
  pub readonly keeper: Size,
  pub readonly breath: Size = full_breath,
  pub readonly ticks: Size = 0,
  pub readonly ending: Ending? = none,
  starting_water: Int,
} where places.size == barrels.size and keeper < bays.size
  // Every unit of water is in a chamber or a barrel, wherever that barrel has got to.
  claim @flood.total() + @barrels.sum(each => each.water)
    == @starting_water + @ticks * @flood.spring
  claim every method { @starting_water == old @starting_water }

  // Water moves only into a barrel from the chamber around it, or as a tick of the flood moves it.
  claim every method {
    left = left_by_the_barrels(old self, @barrels)
    @flood == if @ticks == old @ticks { left } else { after_a_tick(left) }
  }

  // By the levels that the player sees, a chamber fills only from a neighbor that's up to a gap.
  claim every pub method {
    @flood.chambers.size == (old @flood).chambers.size and every i in 0..@flood.chambers.size {
      is_fed_through_a_gap(old @flood, @flood.chambers, i)
    }
  }

  // The water meets the same floors and sills as the barrels and the keeper do.
  claim every bay in @bays { is_part_of(bay, @flood.chambers, @flood.walls) }

  // No two barrels are in one bay.
  claim every i, place in @places {
    every j in 0..i { place is not :bay(_) or place != @places[j] }
  }

  // Each barrel has room between the floor and the roof of its bay, and so has the keeper.
  claim every place in @places {
    if place is :bay(bay) {
      bay < @bays.size and has_room(@bays[bay], height_with(bay == @keeper))
    }
  }

  claim has_room(@bays[@keeper], 3)

  // A barrel has sunk exactly if it draws its whole height.
  claim every i, place in @places { (place is :sunk(_)) == (@barrels[i].hands_drawn() >= 7) }

  // Once an attempt is over, nothing can change it or its score.
  claim every pub method {
    if old @ending is not none { identical(self, old self) }
  }

  // The stone, the stairs and the mark never move.
  claim every method {
    @bays == old @bays and @mark == old @mark and @landing == old @landing
  }

  // No barrel ever gets lighter, and a plugged one gets no heavier.
  claim every method {
    @barrels.size == (old @barrels).size
      and every i, was in old @barrels { could_become(was, @barrels[i]) }
  }

  // A barrel that's set to fill never comes to draw more than its goal, and never sinks.
  claim every method {
    every i, was in old @barrels {
      if was.stopper is :filling_to(hands) {
        @barrels[i].hands_drawn() <= hands and @places[i] is not :sunk(_)
      }
    }
  }

  // A barrel stays where it is, sinks there, or takes one step that the stone allows.
  claim every method {
    every i, was in old @places {
      @places[i] == was or (old self).has_a_clear_way(i, @places[i])
    }
  }

  // The keeper stays where he is, makes a hop that's allowed, or goes with the barrel under him.
  // That includes getting out.
  claim every method {
    (from, to) = ((old self).whereabouts(), @whereabouts())
    to == from or (old self).can_hop_to(to) or (old self).is_carried_to(to, @places)
  }

  // No barrel passes through another, so those that are in bays stay in the same order.
  claim every method { keeps_order(old @places, @places) }

pub fn Game.new(crypt: Crypt) -> Game {
  require crypt.bays().get(crypt.start) is some(bay) and bay.floor + crouch_height <= bay.roof

  claim result.bays == crypt.bays() and result.flood == crypt.flood()
  claim result.mark == crypt.mark and result.landing == crypt.landing
  claim result.keeper == crypt.start and result.ending is none
  claim result.ticks == 0 and result.breath == 60

  // It has the crypt's barrels, each in its own bay, and no others.
  claim is_stocked_from(crypt.stock(), result.barrels, result.places)

  var barrels = List<Barrel>(), places = List<Place>()
  stock = crypt.stock()
  for bay, stocked in stock {
    if stocked is some(barrel) {
      barrels.push(barrel)
      places.push(:bay(bay))
    }
  }

  flood = crypt.flood()
  starting_water = flood.chambers.sum(each => each.water) + barrels.sum(each => each.water)
  Game {
    bays: crypt.bays(),
    mark: crypt.mark,
    landing: crypt.landing,
    flood,
    barrels,
    places,
    keeper: crypt.start,
    starting_water,
  }
}

pub fn Game.berth(self, bay: Size) -> Berth {
  claim result.floor == @bays[bay].floor and result.roof == @bays[bay].roof
  claim result.level == @flood.chambers[@bays[bay].chamber].level()

  // Nothing floats on water that isn't there.
  claim if @flood.chambers[@bays[bay].chamber].water == 0 { result.level <= result.floor }

  stone = @bays[bay]
  Berth { floor: stone.floor, roof: stone.roof, level: @flood.chambers[stone.chamber].level() }
}

// Returns the index of the barrel that's in a bay.
pub fn Game.barrel_in(self, bay: Size) -> Size? {
  claim if result is some(barrel_index) {
    @places[barrel_index] == :bay(bay)
  } else {
    not @has_a_barrel_in(bay)
  }

  @places.find(:bay(bay))
}

// The height of what there is to stand on in a bay.
pub fn Game.top(self, bay: Size) -> Int {
  claim if not @places.has(:bay(bay)) { result == @bays[bay].floor }
  claim every i, place in @places {
    if place == :bay(bay) {
      result == @barrels[i].base(@berth(bay), bay == @whereabouts()) + 7
    }
  }

  // Neither a barrel nor the keeper, who needs 3 hands to crouch in, is ever in the stone.
  claim if @places.has(:bay(bay)) { @bays[bay].floor + 7 <= result <= @bays[bay].roof }
  claim if bay == @whereabouts() { @bays[bay].floor <= result <= @bays[bay].roof - 3 }

  barrel_index = @barrel_in(bay) else return @bays[bay].floor
  @barrels[barrel_index].top(@berth(bay), is_ridden: bay == @keeper and @ending != :escaped)
}

pub fn Game.feet(self) -> Int { @top(@keeper) }

// He crouches under a low roof.
pub fn Game.head(self) -> Int { min(@feet() + keeper_height, @bays[@keeper].roof) }

pub fn Game.is_under_water(self) -> Bool { @berth(@keeper).level >= @head() }

// The water's level at the foot of the stairs.
pub fn Game.last_level(self) -> Int { @berth(@bays.size - 1).level }

pub fn Game.barrels_out(self) -> Int { @places.count(place => place == :out) }

pub fn Game.score(self) -> Int {
  claim result == if @ending == :escaped { @places.count(place => place is :out) } else { 0 }

  if @ending == :escaped { @barrels_out() } else { 0 }
}

pub fn Game.tick(edit self) {
  claim @keeper == old @keeper and has_only_soaked(old self, self)
  claim if old @ending is none {
    @ticks == old @ticks + 1 and @breath == @breath_after(old @breath) and @has_the_right_ending()
  }

  claim if old @ending is none {
    every i in 0..@barrels.size { has_drunk_if_it_could(old self, self, i) }
  }

  if @ending is not none { return }

  // The barrels drink first, so that only the water that they leave runs over a sill.
  @fill_open_barrels()
  @flood.tick()
  @ticks += 1
  @breath = if @is_under_water() { @breath - 1 } else { min(@breath + 2, full_breath) }
  if @breath == 0 { @ending = :drowned } else if @last_level() >= @mark { @ending = :barred_in }
}

fn Game.fill_open_barrels(edit self) {
  claim has_only_soaked(old self, self)
  claim every i in 0..@barrels.size { has_drunk_if_it_could(old self, self, i) }

  for barrel_index in 0..@barrels.size {
    invariant every done in 0..barrel_index { has_drunk_if_it_could(old self, self, done) }
    invariant every i, was in old @flood.chambers {
      @flood.chambers[i].water + drunk_from(i, old self, @barrels) == was.water
    }

    :bay(bay) = @places[barrel_index] else continue
    if @barrels[barrel_index].drink(@berth(bay)) {
      @flood.draw_unit(@bays[bay].chamber)
      if @barrels[barrel_index].is_too_heavy_to_float() { @places[barrel_index] = :sunk(bay) }
    }
  }
}

pub fn Game.act(edit self, action: Action) {
  claim succeeds == (old self).allows(action)
  claim if succeeds { has_done(old self, self, action) } else { identical(self, old self) }
  claim if fails :stuck(barrel_index, _) { @places.get(barrel_index) is some(:bay(_)) }
  claim if fails Refusal(refusal) { @is_refusal_true(action, refusal) }

  // An action takes no time, and can't lose the attempt.
  claim @ticks == old @ticks and @breath == old @breath
  claim @ending == old @ending or @ending == :escaped

  if @ending is not none { fail Refusal.over }
  match action {
    :hop(side) => @hop(side)
    :paddle(side) => @paddle(side)
    :stopper => @barrels[@barrel_underfoot()].toggle_stopper()
    :fill => if not @barrels[@barrel_underfoot()].let_in_a_hand() { fail Refusal.would_sink }
    :cut_rope => {
      barrel_index = @barrel_underfoot()
      if @barrels[barrel_index].rope is none { fail Refusal.no_rope }
      @barrels[barrel_index].cut_rope()
    }
  }
}

fn Game.barrel_underfoot(self) -> Size { @barrel_in(@keeper) else fail Refusal.no_barrel }

// Hops to the next bay, or over it if there's nothing there to stand on.
fn Game.hop(edit self, side: Side) {
  proved require @ending is none
  claim if fails { identical(self, old self) }
  claim succeeds == (old self).can_hop(side)
  claim if succeeds { has_hopped(old self, self, side) }
  claim if fails Refusal(refusal) { @is_refusal_true(:hop(side), refusal) }

  var target = @keeper + side.step
  if 0 <= target < @bays.size and not @has_footing(target) {
    @check_headroom(target, max(@feet(), @bays[target].floor))
    @check_reach(@bays[target].floor)
    target += side.step
  }

  if target == @bays.size {
    @check_reach(@landing)
    @ending = :escaped
    return
  }

  if target < 0 or not @has_footing(target) { fail Refusal.no_footing }
  @check_headroom(target, @feet_on_landing(target))
  @check_reach(@top(target))
  @keeper = target
}

// He'll dive for a barrel at any depth, but only step on a sill that he can wade.
fn Game.has_footing(self, bay: Size) -> Bool {
  @barrel_in(bay) is not none
    or (@bays[bay].is_doorway and @berth(bay).level <= @bays[bay].floor + wading_depth)
}

// A barrel dips under him, but only as far as the floor, and stone doesn't dip at all.
fn Game.feet_on_landing(self, bay: Size) -> Int {
  floor = @bays[bay].floor
  if @barrel_in(bay) is none { floor } else { max(@top(bay) - keeper_dip, floor + barrel_height) }
}

fn Game.check_headroom(self, bay: Size, feet: Int) {
  if feet + crouch_height > @bays[bay].roof { fail Refusal.no_headroom }
}

fn Game.check_reach(self, height: Int) {
  shortfall = height - @feet() - hop_height
  if shortfall > 0 { fail Refusal.out_of_reach(shortfall) }
}

// Moves the keeper's barrel one bay, with the unbroken line of barrels ahead of it. Either they all
// move or none does. One that's moved past the last bay is hauled up the stairs.
fn Game.paddle(edit self, side: Side) {
  proved require @ending is none
  claim if fails { identical(self, old self) }
  claim succeeds == (old self).can_paddle(side)
  claim if succeeds { has_paddled(old self, self, side) }
  claim if fails Refusal(refusal) { @is_refusal_true(:paddle(side), refusal) }

  _ = @barrel_underfoot()
  front = @front_of_line(side)
  (first, last) = (min(@keeper, front), max(@keeper, front))
  prove not @has_a_barrel_in(front + direction(side))
  prove every place in @places {
    if place is :bay(bay) { @is_in_line(bay, side) == (first <= bay <= last) }
  }

  for barrel_index, place in @places {
    invariant every done in 0..barrel_index {
      if @places[done] is :bay(bay) and first <= bay <= last { @can_shift(done, bay, side) }
    }

    if place is :bay(bay)
        and first <= bay <= last
        and @snag(barrel_index, bay, side) is some(snag) {
      fail Refusal.stuck(barrel_index, snag)
    }
  }

  @places = @places.map(place => match place {
    :bay(bay) if first <= bay <= last => @place_at(bay + side.step)
    else => place
  })

  if @keeper + side.step == @bays.size { @ending = :escaped } else { @keeper += side.step }
}

// Returns the bay of the last barrel in the unbroken line that starts at the keeper.
fn Game.front_of_line(self, side: Side) -> Size {
  claim if side is :right { result >= @keeper } else { result <= @keeper }
  claim every place in @places {
    if place is :bay(bay) { bay != result + side.step }
  }

  claim every bay in min(@keeper, result)..=max(@keeper, result) {
    bay == @keeper or @has_a_barrel_in(bay)
  }

  var front = @keeper
  while front + side.step >= 0 and @barrel_in(front + side.step) is not none { front += side.step }
  front
}

fn Game.place_at(self, bay: Size) -> Place {
  if bay == @bays.size { :out } else { :bay(bay) }
}

// Returns what would stop the barrel in `bay` from moving to the next bay, apart from other
// barrels.
fn Game.snag(self, barrel_index: Size, bay: Size, side: Side) -> Snag? {
  proved require barrel_index < @places.size and @places[barrel_index] == :bay(bay)
  claim (result is none) == @can_shift(barrel_index, bay, side)
  claim if result is some(snag) { @misses_by(barrel_index, bay, side, snag) }

  barrel = @barrels[barrel_index]
  berth = @berth(bay)
  is_ridden = bay == @keeper
  target = bay + side.step
  if barrel.rope is not none { return :rope }
  if target < 0 { return :end_wall }

  // The keeper steps off his own barrel to haul it up.
  if target == @bays.size {
    shortfall = @landing - barrel.top(berth, is_ridden: false)
    return if shortfall > 0 { :below_landing(shortfall) } else { none }
  }

  base = barrel.base(berth, is_ridden)
  excess = base + headroom(is_ridden) - @bays[target].roof
  lack = @bays[target].floor - min(base, berth.level - barrel.draft(is_ridden))
  if lack > 0 { :too_shallow(lack) } else if excess > 0 { :too_tall(excess) } else { none }
}
