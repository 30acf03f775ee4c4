// The terms that the game's claims are written in. None of this is built. It spells out the numbers
// in NOTES.md and README.md, so that a slip in one of the code's constants breaks a proof.
part of game

spec fn could_become(was: Barrel, now: Barrel) -> Bool {
  now.cargo == was.cargo and (now.water == was.water or (was.is_open and now.water > was.water))
}

fn after_a_tick(take flood: Flood) -> Flood {
  flood.tick()
  flood
}

// How much the barrels that were in a chamber, or in the doorway on its right, have gained since.
spec fn drunk_from(chamber: Int, before: Game, barrels: [Barrel]) -> Int {
  require barrels.size == before.barrels.size

  range_list(0, barrels.size).sum(i => {
    is_there = before.places[i] is :bay(bay) and before.bays.get(bay)?.chamber == chamber
    if is_there { barrels[i].water - before.barrels[i].water } else { 0 }
  })
}

spec fn is_part_of(bay: Bay, chambers: [Chamber], walls: [Wall]) -> Bool {
  bay.chamber < chambers.size
    and if bay.is_doorway {
      bay.chamber < walls.size and bay.floor == walls[bay.chamber].sill
    } else {
      bay.floor == chambers[bay.chamber].floor
    }
}

spec fn has_room(bay: Bay, height: Int) -> Bool { bay.floor + height <= bay.roof }

spec fn keeps_order(before: [Place], after: [Place]) -> Bool {
  require before.size == after.size

  every i in 0..before.size {
    every j in 0..before.size {
      if is_left_of(before[i], before[j]) { not is_left_of(after[j], after[i]) }
    }
  }
}

spec fn is_left_of(place: Place, other: Place) -> Bool {
  place is :bay(bay) and other is :bay(other_bay) and bay < other_bay
}

// Whether a barrel, as it floats now, could get to `place` without passing through stone.
spec fn Game.has_a_clear_way(self, number: Int, place: Place) -> Bool {
  require 0 <= number < @places.size

  :bay(from) = @places[number] else return false
  if place == :sunk(from) { return true }

  barrel = @barrels[number]
  base = barrel.base(@berth(from), from == @keeper)
  barrel.rope is none and match place {
    :bay(to) => (to == from + 1 or to == from - 1)
      and to < @bays.size
      and base >= @bays[to].floor
      and base + height_with(from == @keeper) <= @bays[to].roof
    :out => from == @bays.size - 1 and barrel.base(@berth(from), false) + 7 >= @landing
    :sunk(_) => false
  }
}

spec fn is_stocked_from(stock: [Barrel?], barrels: [Barrel], places: [Place]) -> Bool {
  places.size == barrels.size
    and places.size == stock.count(stocked => stocked is not none)
    and every i, place in places {
      place is :bay(bay) and bay < stock.size and stock[bay] == barrels[i]
    }
}
