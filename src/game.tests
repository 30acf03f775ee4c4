import sim
import tasks
import ./barrel { Cargo }
import ./crypt { Doorway, Room, pool }

fn loose(cargo: Cargo) -> Barrel? { Barrel(cargo) }
fn roped(cargo: Cargo, length: Height) -> Barrel? { Barrel(cargo, rope: length) }

// Two pools, with a doorway between them.
fn two_pools(take left: List<Barrel?>, doorway: Doorway, take right: List<Barrel?>) -> Crypt {
  Crypt { ..pool([none]), rooms: pool(left).rooms + pool(right).rooms, doorways: [doorway] }
}

fn Game.wait(edit self, ticks: Int) {
  for _ in 0..ticks { @tick() }
}

test "a barrel takes its water from the chamber, until it's plugged" {
  var game = Game(pool([loose(:empty), none, none]))
  game.act(:stopper)
  game.wait(16)
  game.act(:stopper)
  game.wait(50)
  expect game.barrels[0].water == 16 and game.flood.chambers[0].water == 450 - 16
  expect game.last_level() == 14 and game.feet() == 16
}

test "a barrel that's left open sinks with its water, and the keeper drowns" {
  var game = Game(pool([loose(:wine), none]))
  game.act(:stopper)
  game.wait(24)
  expect game.places == [:sunk(0)] and game.feet() == 0 and game.is_under_water()
  expect game.act(:stopper) fails :no_barrel

  game.wait(full_breath)
  expect game.ending == :drowned and game.barrels[0].water == 24
  expect game.act(:stopper) fails :over
}

test "cutting a rope lifts the keeper, and he gets his breath back" {
  var game = Game(pool([roped(:empty, 1)]))
  game.wait(10)
  expect game.feet() == 8 and game.breath == full_breath - 10

  game.act(:cut_rope)
  game.wait(5)
  expect game.feet() == 19 and game.breath == full_breath
  expect game.act(:cut_rope) fails :no_rope
}

test "the door is barred when the water gets to the mark, and then time stops" {
  var game = Game(Crypt { ..pool([loose(:ale)]), spring: 1 })
  game.wait(99)
  expect game.ending is none

  game.wait(50)
  expect game.ending == :barred_in and game.ticks == 100
}

test "a doorway is a bay between two rooms" {
  rooms: List<Room> = [
    Room { floor: 2, level: 5, bays: [loose(:ale)] },
    Room { floor: 1, level: 1, bays: [none, loose(:wine)] },
  ]
  game = Game(Crypt { ..pool([none]), rooms, doorways: [Doorway { sill: 9, arch: 22 }] })
  expect game.places == [:bay(0), :bay(3)]
  expect game.berth(1) == Berth { floor: 9, roof: 22, level: 5 }
  expect game.berth(2) == Berth { floor: 1, roof: crypt.vault, level: 1 }
}

test "the barrel that he hops to dips, and the one that he leaves bobs back" {
  var game = Game(pool([loose(:cider), loose(:empty)]))
  expect (game.top(0), game.top(1)) == (18, 21)
  game.act(:hop(:right))
  expect (game.top(0), game.top(1)) == (20, 19)
}

test "he hops over one bay of open water, but not two, and not into the end wall" {
  var game = Game(pool([loose(:ale), none, loose(:ale), none, none, loose(:ale)]))
  expect game.act(:hop(:left)) fails :no_footing
  game.act(:hop(:right))
  expect game.keeper == 2
  expect game.act(:hop(:right)) fails :no_footing
}

test "a light barrel is out of reach from a heavy one" {
  var game = Game(pool([loose(:wine), loose(:empty)]))
  expect game.act(:hop(:right)) fails :out_of_reach(1)
}

test "he can stand on a sill until the water is over his waist" {
  for (sill, bay) in [(21, 0), (20, 1), (12, 1), (11, 2)] {
    var game = Game(two_pools([loose(:wine)], Doorway { sill, arch: 35 }, [loose(:wine)]))
    _ = game.act(:hop(:right)) catch _ {}
    expect game.keeper == bay
  }
}

test "he can't leap through an arch that's lower than he can crouch" {
  var game = Game(two_pools([loose(:empty)], Doorway { sill: 2, arch: 21 }, [loose(:empty)]))
  expect game.act(:hop(:right)) fails :no_headroom
}

test "he escapes once a barrel lifts him within reach of the stairs" {
  var game = Game(Crypt { ..pool([loose(:empty)]), spring: 1 })
  expect game.act(:hop(:right)) fails :out_of_reach(5)
  game.wait(50)
  game.act(:hop(:right))
  expect game.ending == :escaped
}

test "paddling shoves the line of barrels ahead, and leaves the rest" {
  bays: List<Barrel?> = [loose(:ale), loose(:ale), loose(:wine), none, none, loose(:ale)]
  var game = Game(Crypt { ..pool(bays), start: 1 })
  game.act(:paddle(:right))
  expect game.places == [:bay(0), :bay(2), :bay(3), :bay(5)] and game.keeper == 2

  game.act(:paddle(:left))
  expect game.places == [:bay(0), :bay(1), :bay(3), :bay(5)]
  expect game.act(:paddle(:left)) fails :stuck(0, :end_wall)
}

test "a roped barrel holds up the whole line" {
  var game = Game(pool([loose(:ale), roped(:empty, 20), none]))
  expect game.act(:paddle(:right)) fails :stuck(1, :rope)
}

test "a barrel needs enough water to carry it over a sill, and more if it's ridden" {
  var game = Game(two_pools([loose(:ale), loose(:ale)], Doorway { sill: 12, arch: 35 }, [none]))
  game.act(:paddle(:right))
  expect game.act(:paddle(:right)) fails :stuck(0, :too_shallow(2))
}

test "a barrel that's too tall for an arch passes once it has taken on water" {
  left: List<Barrel?> = [loose(:empty), none, none, none]
  var game = Game(two_pools(left, Doorway { sill: 2, arch: 20 }, [none]))
  for _ in 0..3 { game.act(:paddle(:right)) }
  expect game.act(:paddle(:right)) fails :stuck(0, :too_tall(2))

  game.act(:stopper)
  game.wait(8)  // The barrel settles by one hand, and so does the water.
  game.act(:stopper)
  game.act(:paddle(:right))
  expect game.keeper == 4 and game.head() == 20
}

test "a barrel that has sunk is in nobody's way" {
  var game = Game(Crypt { ..pool([loose(:ale), loose(:wine), none]), start: 1 })
  game.act(:stopper)
  game.act(:hop(:left))
  game.wait(24)
  game.act(:paddle(:right))
  expect game.places == [:bay(1), :sunk(1)]
}

test "barrels are hauled up when they're level with the landing, and the last takes the keeper" {
  var game = Game(Crypt { ..pool([loose(:cider), loose(:empty)]), spring: 2, landing: 21 })
  game.act(:paddle(:right))
  expect game.barrels_out() == 1 and game.score() == 0
  expect game.act(:paddle(:right)) fails :stuck(0, :below_landing(1))

  game.wait(10)
  game.act(:paddle(:right))
  expect game.ending == :escaped and game.score() == 2
}

test "barrels score nothing without the keeper" {
  var game = Game(Crypt { ..pool([loose(:cider), loose(:empty)]), spring: 2, landing: 21 })
  game.act(:paddle(:right))
  game.wait(100)
  expect game.ending == :barred_in and game.barrels_out() == 1 and game.score() == 0
}

test "a barrel takes its water from its own side of a wall" {
  crypt = two_pools([loose(:ale)], Doorway { sill: 20, arch: 35 }, [loose(:ale)])
  (start, waters) = each((0, [145, 150]), (2, [150, 145]))
  var game = Game(Crypt { ..crypt, start })
  game.act(:stopper)
  game.wait(5)
  expect game.flood.chambers.map(chamber => Int(chamber.water)) == waters
}

test "he can't stand on a sill without room to crouch" {
  for (arch, bay) in [(21, 0), (22, 0), (23, 1)] {
    var game = Game(two_pools([loose(:wine)], Doorway { sill: 20, arch }, [loose(:wine)]))
    _ = game.act(:hop(:right)) catch refusal { expect refusal == :no_headroom }
    expect game.keeper == bay
  }
}

test "he can't hop on to a barrel that's aground under a low arch" {
  for (arch, bay) in [(22, 1), (23, 1), (24, 2)] {
    bays: List<Barrel?> = [loose(:empty), loose(:empty)]
    var game = Game(two_pools(bays, Doorway { sill: 14, arch }, [none]))
    game.act(:paddle(:right))
    _ = game.act(:hop(:right)) catch refusal { expect refusal == :no_headroom }
    expect game.keeper == bay
  }
}

test "he can't leap through a gap that's too small to crouch in, even from below its sill" {
  (arch, bay) = each((13, 0), (14, 2))
  var game = Game(two_pools([roped(:ale, 1)], Doorway { sill: 11, arch }, [roped(:ale, 1)]))
  _ = game.act(:hop(:right)) catch refusal { expect refusal == :no_headroom }
  expect game.keeper == bay
}

test "he hops on to a barrel under an arch only if its dip leaves him room" {
  (arch, bay) = each((20, 2), (21, 3))
  left: List<Barrel?> = [none, loose(:empty), loose(:cider)]
  var game = Game(Crypt { ..two_pools(left, Doorway { sill: 2, arch }, [none]), start: 1 })
  game.act(:paddle(:right))
  _ = game.act(:hop(:right)) catch refusal { expect refusal == :no_headroom }
  expect game.keeper == bay
}

test "barrels that are open at once fill at the same rate, whoever is on them" {
  var game = Game(pool([loose(:ale), loose(:ale), loose(:ale)]))
  for action in [Action.stopper, :hop(:right), :hop(:right), :stopper] { game.act(action) }
  game.wait(10)
  expect game.barrels.map(barrel => Int(barrel.water)) == [10, 0, 10]
}

test "an open barrel in a doorway drinks from the chamber on its left" {
  var game = Game(two_pools([loose(:empty)], Doorway { sill: 2, arch: 35 }, [none]))
  game.act(:paddle(:right))
  game.act(:stopper)
  game.tick()
  expect game.flood.chambers.map(chamber => Int(chamber.water)) == [149, 150]
}

test "an open barrel goes on filling after another has sunk" {
  var game = Game(pool([loose(:wine), loose(:ale)]))
  for action in [Action.stopper, :hop(:right), :stopper] { game.act(action) }
  game.wait(30)
  expect game.places == [:sunk(0), :bay(1)]
  expect game.barrels.map(barrel => Int(barrel.water)) == [24, 30]
}

test "the barrel that he hops to the stairs from bobs back" {
  var game = Game(Crypt { ..pool([loose(:empty)]), landing: 23 })
  expect game.top(0) == 19
  game.act(:hop(:right))
  expect game.ending == :escaped and game.top(0) == 21
}

test "a plan is refused if a sill is below the floor on either side of it" {
  sim.allow_panics(1)
  floors = each([10, 0], [0, 10])
  sill: Height = each(9, 10)
  rooms = floors[..].map(floor => Room { floor, level: 14, bays: [loose(:empty)] })
  doorway = Doorway { sill, arch: 35 }
  is_accepted = tasks.isolated(() => {
    Crypt { ..pool([none]), rooms, doorways: [doorway] }.bays().size == 3
  }) catch _ {
    false
  }

  expect is_accepted == (sill == 10)
}
