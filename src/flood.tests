fn dry(floor: Height) -> Chamber { Chamber { floor, area: 10 } }

fn waters_after(ticks: Int, take flood: Flood) -> List<Int> {
  for _ in 0..ticks { flood.tick() }
  flood.chambers.map(chamber => Int(chamber.water))
}

test "chambers fill and spill in turn" {
  flood = Flood([dry(0), dry(0), dry(0)], [Wall { sill: 4 }, Wall { sill: 6 }], 2)
  expect waters_after(20, flood) == [40, 0, 0]
  expect waters_after(21, flood) == [40, 2, 0]
  expect waters_after(40, flood) == [40, 40, 0]
  expect waters_after(50, flood) == [50, 50, 0]
  expect waters_after(60, flood) == [60, 60, 0]

  // The first chamber keeps a little head, which drives the flow.
  expect waters_after(80, flood) == [62, 60, 38]
}

test "a grate lets a trickle through below the sill" {
  flood = Flood([dry(0), dry(0)], [Wall { sill: 20, grate: 2 }], 4)
  expect waters_after(5, flood) == [20, 0]
  expect waters_after(15, flood) == [50, 10]
}

test "water runs back too, and stops at the sill" {
  flood = Flood([dry(0), Chamber { floor: 0, area: 10, water: 70 }], [Wall { sill: 5 }], 0)
  expect waters_after(100, flood) == [20, 50]
}

test "joined chambers settle at one level, whatever their floors and sizes" {
  var flood = Flood([Chamber { floor: 4, area: 30, water: 300 }, dry(2)], [Wall { sill: 5 }], 0)
  for _ in 0..100 { flood.tick() }
  expect flood.chambers.map(chamber => chamber.level()) == [11, 11]
}

test "water doesn't climb to a floor that's above it" {
  expect waters_after(10, Flood([dry(0), dry(9)], [Wall { sill: 1 }], 5)) == [50, 0]
}

test "water runs back through a grate too, and stops at it" {
  full = Chamber { floor: 0, area: 10, water: 70 }
  flood = Flood([dry(0), full], [Wall { sill: 20, grate: 6 }], 0)
  expect waters_after(4, flood) == [4, 66]
  expect waters_after(100, flood) == [10, 60]
}

test "none gets back into the first chamber from below its sill" {
  full = Chamber { floor: 0, area: 10, water: 50 }
  expect waters_after(100, Flood([dry(0), full], [Wall { sill: 5 }], 0)) == [0, 50]
}

test "a sill passes no more than twelve units in a tick" {
  full = Chamber { floor: 0, area: 10, water: 300 }
  expect waters_after(2, Flood([full, dry(0)], [Wall { sill: 1, grate: 0 }], 0)) == [276, 24]
}
