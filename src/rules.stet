// The terms that the game's claims are written in. None of this is built. It spells out the numbers
// in NOTES.md and README.md, so that a slip in one of the code's constants breaks a proof.
part of game

spec fn could_become(was: Barrel, now: Barrel) -> Bool {
  now.cargo == was.cargo
    and (now.water == was.water or (was.stopper != :plugged and now.water > was.water))
}

fn after_a_tick(take flood: Flood) -> Flood {
  flood.tick()
  flood
}

// How much the barrels that were in a chamber, or in the doorway on its right, have gained since.
spec fn drunk_from(chamber: Int, before: Game, barrels: [Barrel]) -> Int {
  require barrels.size == before.barrels.size

  range_list(0, barrels.size).sum(i => {
    is_there = before.places[i] is :bay(bay) and before.bays.get(bay)?.chamber == chamber
    if is_there { barrels[i].water - before.barrels[i].water } else { 0 }
  })
}

// The flood, less what the barrels have drunk from each chamber. They can't have drunk more than it
// had, or Game's total would be off.
spec fn left_by_the_barrels(before: Game, barrels: [Barrel]) -> Flood {
  require barrels.size == before.barrels.size

  chambers = range_list(0, before.flood.chambers.size).map(i => {
    was = before.flood.chambers[i]
    Chamber { ..was, water: Size.of(was.water - drunk_from(i, before, barrels)) else 0 }
  })

  Flood(chambers, before.flood.walls, before.flood.spring)
}

spec fn is_part_of(bay: Bay, chambers: [Chamber], walls: [Wall]) -> Bool {
  bay.chamber < chambers.size
    and bay.floor >= chambers[bay.chamber].floor
    and if bay.is_doorway {
      bay.chamber < walls.size and bay.floor == walls[bay.chamber].sill
    } else {
      bay.floor == chambers[bay.chamber].floor
    }
}

spec fn has_room(bay: Bay, height: Int) -> Bool { bay.floor + height <= bay.roof }

spec fn keeps_order(before: [Place], after: [Place]) -> Bool {
  require before.size == after.size

  every i in 0..before.size {
    every j in 0..before.size {
      if is_left_of(before[i], before[j]) { not is_left_of(after[j], after[i]) }
    }
  }
}

spec fn is_left_of(place: Place, other: Place) -> Bool {
  place is :bay(bay) and other is :bay(other_bay) and bay < other_bay
}

// Whether a barrel, as it floats now, could get to `place` without passing through stone.
spec fn Game.has_a_clear_way(self, barrel_index: Int, place: Place) -> Bool {
  require 0 <= barrel_index < @places.size

  :bay(from) = @places[barrel_index] else return false
  if place == :sunk(from) { return true }

  barrel = @barrels[barrel_index]
  base = barrel.base(@berth(from), from == @keeper)
  barrel.rope is none and match place {
    :bay(to) => (to == from + 1 or to == from - 1)
      and to < @bays.size
      and base >= @bays[to].floor
      and base + height_with(from == @keeper) <= @bays[to].roof
    :out => from == @bays.size - 1 and barrel.base(@berth(from), false) + 7 >= @landing
    :sunk(_) => false
  }
}

spec fn is_stocked_from(stock: [Barrel?], barrels: [Barrel], places: [Place]) -> Bool {
  places.size == barrels.size
    and places.size == stock.count(stocked => stocked is not none)
    and every i, place in places {
      place is :bay(bay) and bay < stock.size and stock[bay] == barrels[i]
    }
}

// The keeper's bay, or one past the last if he has got out by the stairs.
pub spec fn Game.whereabouts(self) -> Int {
  if @ending == :escaped { @bays.size } else { @keeper }
}

spec fn direction(side: Side) -> Int {
  if side is :right { 1 } else { -1 }
}

spec fn Game.has_a_barrel_in(self, bay: Int) -> Bool {
  any place in @places { place is :bay(its_bay) and its_bay == bay }
}

// There's a barrel, at any depth, or a sill that's under 3 hands of water or less.
spec fn Game.can_stand_in(self, bay: Int) -> Bool {
  require 0 <= bay < @bays.size

  @has_a_barrel_in(bay) or (@bays[bay].is_doorway and @berth(bay).level - @bays[bay].floor <= 3)
}

spec fn Game.is_in_reach(self, height: Int) -> Bool { height <= @top(@keeper) + 4 }

// He needs 3 hands to crouch in. He can count on a barrel to dip by 2, unless the floor stops it.
spec fn Game.can_land_in(self, bay: Int) -> Bool {
  if bay == @bays.size { return @is_in_reach(@landing) }

  0 <= bay < @bays.size
    and @can_stand_in(bay)
    and @is_in_reach(@top(bay))
    and if @has_a_barrel_in(bay) {
      @top(bay) - 2 + 3 <= @bays[bay].roof and has_room(@bays[bay], 10)
    } else {
      has_room(@bays[bay], 3)
    }
}

// He only leaps over a bay with nothing to stand on, and has to clear both its floor and its roof.
spec fn Game.can_leap_over(self, bay: Int) -> Bool {
  0 <= bay < @bays.size
    and not @can_stand_in(bay)
    and @is_in_reach(@bays[bay].floor)
    and @top(@keeper) + 3 <= @bays[bay].roof
    and has_room(@bays[bay], 3)
}

spec fn Game.can_hop_to(self, bay: Int) -> Bool {
  @can_land_in(bay) and match bay - @keeper {
    -1 | 1 => true
    -2 => @can_leap_over(bay + 1)
    2 => @can_leap_over(bay - 1)
    else => false
  }
}

spec fn Game.can_hop(self, side: Side) -> Bool {
  @can_hop_to(@keeper + direction(side)) or @can_hop_to(@keeper + 2 * direction(side))
}

// He has gone to that side, and nothing else has changed.
spec fn has_hopped(before: Game, after: Game, side: Side) -> Bool {
  (after.whereabouts() - before.keeper) * direction(side) > 0
    and before.can_hop_to(after.whereabouts())
    and after.places == before.places
    and after.barrels == before.barrels
}

// Whether the barrel that he's on is in `bay` once the barrels are at `places`.
spec fn Game.is_carried_to(self, bay: Int, places: [Place]) -> Bool {
  require places.size == @places.size

  any i in 0..places.size { @places[i] == :bay(@keeper) and @is_at(places[i], bay) }
}

spec fn Game.is_at(self, place: Place, bay: Int) -> Bool {
  if bay == @bays.size { place is :out } else { place is :bay(its_bay) and its_bay == bay }
}

// Whether `bay` is in the unbroken line of barrels that starts under him and runs to that side.
spec fn Game.is_in_line(self, bay: Int, side: Side) -> Bool {
  (bay - @keeper) * direction(side) >= 0
    and every between in min(@keeper, bay)..=max(@keeper, bay) { @has_a_barrel_in(between) }
}

// Whether the barrel in bay `from` is free to move on. It can't be dragged along the floor.
spec fn Game.can_shift(self, barrel_index: Int, from: Int, side: Side) -> Bool {
  require 0 <= barrel_index < @places.size and 0 <= from < @bays.size

  to = from + direction(side)
  if to == @bays.size { return @has_a_clear_way(barrel_index, :out) }

  to >= 0
    and @has_a_clear_way(barrel_index, :bay(to))
    and @barrels[barrel_index].floating_base(@berth(from).level, from == @keeper) >= @bays[to].floor
}

spec fn Game.can_paddle(self, side: Side) -> Bool {
  @has_a_barrel_in(@keeper) and every i, place in @places {
    if place is :bay(bay) and @is_in_line(bay, side) { @can_shift(i, bay, side) }
  }
}

// He and the whole line have moved by one bay, and the other barrels are where they were.
spec fn has_paddled(before: Game, after: Game, side: Side) -> Bool {
  after.whereabouts() == before.keeper + direction(side)
    and after.barrels == before.barrels
    and every i, was in before.places {
      if was is :bay(bay) and before.is_in_line(bay, side) {
        before.is_at(after.places[i], bay + direction(side))
      } else {
        after.places[i] == was
      }
    }
}

pub spec fn Game.allows(self, action: Action) -> Bool {
  @ending is none and match action {
    :hop(side) => @can_hop(side)
    :paddle(side) => @can_paddle(side)
    :stopper => @has_a_barrel_in(@keeper)
    :fill => any i in 0..@places.size { @places[i] == :bay(@keeper) and next_goal(@barrels[i]) < 7 }
    :cut_rope => any i in 0..@places.size {
      @places[i] == :bay(@keeper) and @barrels[i].rope is not none
    }
  }
}

// Whether what a refusal says about a barrel is so, and one that gives a number gives the hands by
// which that action really missed.
pub spec fn Game.is_refusal_true(self, action: Action, refusal: Refusal) -> Bool {
  match refusal {
    :over | :no_footing | :no_headroom => true
    :no_barrel => not @has_a_barrel_in(@keeper)
    :no_rope => any i in 0..@places.size {
      @places[i] == :bay(@keeper) and @barrels[i].rope is none
    }
    :would_sink => any i in 0..@places.size {
      @places[i] == :bay(@keeper) and next_goal(@barrels[i]) >= 7
    }
    :out_of_reach(hands) =>
      action is :hop(side) and hands > 0 and hands == @height_in_the_way(side) - (@top(@keeper) + 4)
    :stuck(barrel_index, snag) => action is :paddle(side)
      and @places.get(barrel_index) is some(:bay(bay))
      and @is_in_line(bay, side)
      and @misses_by(barrel_index, bay, side, snag)
  }
}

// The first thing that a hop has to get up to: a sill that's too high to leap, or where he'd land.
spec fn Game.height_in_the_way(self, side: Side) -> Int {
  next = @keeper + direction(side)
  is_leapt = 0 <= next < @bays.size and not @can_stand_in(next) and @is_in_reach(@bays[next].floor)
  bay = if is_leapt { next + direction(side) } else { next }
  if 0 <= bay < @bays.size { @top(bay) } else { @landing }
}

// Whether a snag is what stops the barrel in bay `from`, and by just that many hands.
spec fn Game.misses_by(self, barrel_index: Int, from: Int, side: Side, snag: Snag) -> Bool {
  require 0 <= barrel_index < @places.size and 0 <= from < @bays.size

  (barrel, berth, is_ridden) = (@barrels[barrel_index], @berth(from), from == @keeper)
  to = from + direction(side)
  match snag {
    :rope => barrel.rope is not none
    :end_wall => to < 0
    :too_shallow(hands) => 0 <= to < @bays.size
      and hands > 0
      and min(barrel.floating_base(berth.level, is_ridden), barrel.base(berth, is_ridden)) + hands
        == @bays[to].floor
    :too_tall(hands) => 0 <= to < @bays.size
      and hands > 0
      and barrel.base(berth, is_ridden) + height_with(is_ridden) - hands == @bays[to].roof
    :below_landing(hands) =>
      to == @bays.size and hands > 0 and barrel.base(berth, false) + 7 + hands == @landing
  }
}

spec fn has_done(before: Game, after: Game, action: Action) -> Bool {
  match action {
    :hop(side) => has_hopped(before, after, side)
    :paddle(side) => has_paddled(before, after, side)
    :stopper | :fill | :cut_rope => has_tended(before, after, action)
  }
}

// Nothing has moved, and all that has changed is the stopper or the rope of the barrel under him.
spec fn has_tended(before: Game, after: Game, action: Action) -> Bool {
  after.whereabouts() == before.keeper
    and after.places == before.places
    and every i, was in before.barrels {
      now = after.barrels[i]
      is_his = before.places[i] == :bay(before.keeper)
      now.water == was.water
        and now.stopper == if is_his { stopper_after(action, was) } else { was.stopper }
        and now.rope == if is_his and action is :cut_rope { none } else { was.rope }
    }
}

spec fn stopper_after(action: Action, was: Barrel) -> Stopper {
  match action {
    :stopper => if was.stopper is :plugged { :out } else { :plugged }
    :fill => :filling_to(next_goal(was))
    else => was.stopper
  }
}

// One more than it's already set to fill to, or else one more than its gauge shows.
spec fn next_goal(barrel: Barrel) -> Int {
  1 + if barrel.stopper is :filling_to(hands) { hands } else { barrel.hands_drawn() }
}

// Time moves no barrel, pulls no stopper and cuts no rope. A barrel that's in a bay may gain one
// unit, and sink there or plug itself.
spec fn has_only_soaked(before: Game, after: Game) -> Bool {
  after.barrels.size == before.barrels.size and every i, was in before.barrels {
    (now, place) = (after.barrels[i], after.places[i])
    now.rope == was.rope
      and now.stopper == stopper_at(now.hands_drawn(), was.stopper)
      and if before.places[i] is :bay(bay) {
        now.water <= was.water + 1 and (place == :bay(bay) or place == :sunk(bay))
      } else {
        now.water == was.water and place == before.places[i]
      }
  }
}

// An open barrel has gained a unit, unless the water around it is no higher than the water in it.
spec fn has_drunk_if_it_could(before: Game, after: Game, barrel_index: Int) -> Bool {
  require 0 <= barrel_index < before.barrels.size and after.barrels.size == before.barrels.size

  :bay(bay) = before.places[barrel_index] else return true
  (was, stone) = (before.barrels[barrel_index], before.bays[bay])
  chamber = left_by_the_barrels(before, after.barrels).chambers[stone.chamber]
  was.stopper is :plugged
    or after.barrels[barrel_index].water == was.water + 1
    or not flood.reaches(chamber, stone.floor + was.water / 8 + 1)
}

// He's 6 hands tall, unless he's crouching under a roof. He has 60 ticks of breath, and gets it
// back twice as fast as he loses it.
spec fn Game.breath_after(self, breath: Int) -> Int {
  level = @berth(@keeper).level
  is_under = level >= @top(@keeper) + 6 or level >= @bays[@keeper].roof
  if is_under { breath - 1 } else { min(breath + 2, 60) }
}

spec fn Game.has_the_right_ending(self) -> Bool {
  if @breath == 0 { return @ending == :drowned }
  if @berth(@bays.size - 1).level >= @mark { @ending == :barred_in } else { @ending is none }
}
