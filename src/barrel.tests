const deep = Berth { floor: 0, roof: 40, level: 20 }

fn after_drinking(ticks: Int, take barrel: Barrel, berth: Berth) -> Barrel {
  barrel.toggle_stopper()
  for _ in 0..ticks { _ = barrel.drink(berth) }
  barrel.toggle_stopper()
  barrel
}

test "barrels float at different heights, and dip under the keeper" {
  expect Cargo.all.map(cargo => Barrel(cargo).top(deep, false)) == [26, 25, 24, 23]
  expect Cargo.all.map(cargo => Barrel(cargo).top(deep, true)) == [24, 23, 22, 21]
}

test "a barrel settles while its stopper is out, and stays there once it's plugged" {
  var barrel = after_drinking(16, Barrel(:empty), deep)
  expect barrel.top(deep, false) == 24
  expect not barrel.drink(deep) and barrel.water == 16
}

test "a barrel that's aground fills no higher than the water around it" {
  expect after_drinking(99, Barrel(:wine), Berth { floor: 5, roof: 40, level: 7 }).water == 16
  expect after_drinking(99, Barrel(:wine), Berth { floor: 5, roof: 40, level: 5 }).water == 0
}

test "a barrel stops floating when its top goes under" {
  expect not after_drinking(23, Barrel(:wine), deep).is_too_heavy_to_float()
  expect after_drinking(24, Barrel(:wine), deep).is_too_heavy_to_float()
}

test "a rope holds a barrel down until it's cut" {
  var barrel = Barrel(:empty, rope: 3)
  expect barrel.base(deep, false) == 3
  barrel.cut_rope()
  expect barrel.base(deep, false) == 19
}

test "the floor holds a barrel up, and an arch holds it down" {
  expect Barrel(:ale).base(Berth { ..deep, level: 1 }, false) == 0
  expect Barrel(:ale).top(Berth { ..deep, roof: 15 }, false) == 15
  expect Barrel(:ale).top(Berth { ..deep, roof: 15 }, true) == 12
}

test "a slack rope changes nothing, and a taut one keeps the barrel from dipping" {
  for (length, base, ridden_base) in [(25, 19, 17), (19, 19, 17), (18, 18, 17), (9, 9, 9)] {
    barrel = Barrel(:empty, rope: Height(length))
    expect (barrel.base(deep, false), barrel.base(deep, true)) == (base, ridden_base)
  }
}

test "a barrel that's set to fill plugs itself with the unit that brings it to its goal" {
  (cargo, draft) = each((Cargo.empty, 1), (Cargo.cider, 2), (Cargo.ale, 3), (Cargo.wine, 4))
  (head_start, hands) = (each(0, 1, 7), each(1..=6 - draft))
  var barrel = after_drinking(head_start, Barrel(cargo), deep)
  for _ in 0..hands { expect barrel.let_in_a_hand() }
  for _ in head_start..8 * hands {
    expect barrel.stopper == :filling_to(draft + hands)
    expect barrel.drink(deep)
  }

  expect barrel.stopper == :plugged and barrel.draft(is_ridden: false) == draft + hands
  expect not barrel.drink(deep)
}

test "a barrel that's set to fill stays open where the water is too shallow" {
  var barrel = Barrel(:empty)
  for _ in 0..2 { expect barrel.let_in_a_hand() }
  for _ in 0..99 { _ = barrel.drink(Berth { ..deep, level: 1 }) }
  expect barrel.water == 8 and barrel.stopper == :filling_to(3)

  for _ in 0..99 { _ = barrel.drink(Berth { ..deep, level: 2 }) }
  expect barrel.water == 16 and barrel.stopper == :plugged
}

test "no barrel can be set to fill to 7, whether it's plugged, open or already set to fill" {
  var plugged = after_drinking(each(16, 23), Barrel(:wine), deep), filling = Barrel(:wine)
  var open = copy plugged
  open.toggle_stopper()
  for _ in 0..2 { expect filling.let_in_a_hand() }

  for was in [plugged, open, filling] {
    var barrel = copy was
    expect not barrel.let_in_a_hand()
    expect barrel == was
  }
}
