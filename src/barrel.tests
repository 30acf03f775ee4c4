const deep = Berth { floor: 0, roof: 40, level: 20 }

fn after_drinking(ticks: Int, take barrel: Barrel, berth: Berth) -> Barrel {
  barrel.toggle_stopper()
  for _ in 0..ticks { _ = barrel.drink(berth) }
  barrel.toggle_stopper()
  barrel
}

test "barrels float at different heights, and dip under the keeper" {
  expect Cargo.all.map(cargo => Barrel(cargo).top(deep, false)) == [26, 25, 24, 23]
  expect Cargo.all.map(cargo => Barrel(cargo).top(deep, true)) == [24, 23, 22, 21]
}

test "a barrel settles while its stopper is out, and stays there once it's plugged" {
  var barrel = after_drinking(16, Barrel(:empty), deep)
  expect barrel.top(deep, false) == 24
  expect not barrel.drink(deep) and barrel.water == 16
}

test "a barrel that's aground fills no higher than the water around it" {
  expect after_drinking(99, Barrel(:wine), Berth { floor: 5, roof: 40, level: 7 }).water == 16
  expect after_drinking(99, Barrel(:wine), Berth { floor: 5, roof: 40, level: 5 }).water == 0
}

test "a barrel stops floating when its top goes under" {
  expect not after_drinking(23, Barrel(:wine), deep).is_too_heavy_to_float()
  expect after_drinking(24, Barrel(:wine), deep).is_too_heavy_to_float()
}

test "a rope holds a barrel down until it's cut" {
  var barrel = Barrel(:empty, rope: 3)
  expect barrel.base(deep, false) == 3
  barrel.cut_rope()
  expect barrel.base(deep, false) == 19
}

test "the floor holds a barrel up, and an arch holds it down" {
  expect Barrel(:ale).base(Berth { ..deep, level: 1 }, false) == 0
  expect Barrel(:ale).top(Berth { ..deep, roof: 15 }, false) == 15
  expect Barrel(:ale).top(Berth { ..deep, roof: 15 }, true) == 12
}

test "a slack rope changes nothing, and a taut one keeps the barrel from dipping" {
  for (length, base, ridden_base) in [(25, 19, 17), (19, 19, 17), (18, 18, 17), (9, 9, 9)] {
    barrel = Barrel(:empty, rope: Height(length))
    expect (barrel.base(deep, false), barrel.base(deep, true)) == (base, ridden_base)
  }
}
