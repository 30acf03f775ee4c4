import ./game { Action, Game }
import ./walkthroughs { walkthroughs }

// The player looks at the screen twice a second.
const ticks_per_key = 5

fn Game.pause(edit self) {
  for _ in 0..ticks_per_key { @tick() }
}

// Presses a key until it works.
fn Game.insist(edit self, action: Action) {
  while @ending is none {
    @pause()
    @act(action) catch _ { continue }
    return
  }
}

fn Game.fill_to(edit self, draft: Int) {
  number = @barrel_in(@keeper) else return
  @insist(:stopper)
  while @ending is none and @barrels[number].draft(is_ridden: false) < draft { @tick() }
  @insist(:stopper)
}

fn play(crypt: Crypt, keys: Str) -> Game {
  var game = Game(crypt)
  for key in keys.chars {
    match key {
      '<' => game.insist(:hop(:left))
      '>' => game.insist(:hop(:right))
      'a' => game.insist(:paddle(:left))
      'd' => game.insist(:paddle(:right))
      '^' => game.insist(:cut_rope)
      else => game.fill_to(key.to_digit(10) else panic("that's not a key"))
    }
  }

  game
}

test "every crypt can be escaped with its par, at two keys a second" {
  number = each(0..stages.size)
  game = play(stages[number].crypt, walkthroughs[number])
  expect game.ending == :escaped and game.score() == stages[number].par
}

test "the two crypts that teach the stopper can't be won the same way without it" {
  number = each(1, 2)
  keys = walkthroughs[number].replace("2", "").replace("3", "").replace("5", "")
  expect play(stages[number].crypt, keys).ending != :escaped
}

test "a keeper who does nothing is shut in or drowned within three minutes" {
  var game = Game(stages[each(0..stages.size)].crypt)
  for _ in 0..1800 { game.tick() }
  expect game.ending is some(:barred_in | :drowned)
}

fn water_in(game: Game) -> Int {
  game.flood.chambers.sum(chamber => chamber.water) + game.barrels.sum(barrel => barrel.water)
}

test "whatever he does, nothing is in the stone and all the water is there" (
  moves: List<(Action, u8)>,
) {
  crypt = stages[each(0..stages.size)].crypt
  var game = Game(crypt)
  water = water_in(game)
  for (action, ticks) in moves {
    _ = game.act(action) catch _ {}
    for _ in 0..ticks % 32 { game.tick() }

    expect water_in(game) == water + game.ticks * crypt.spring
    expect game.bays[game.keeper].floor <= game.feet() <= game.head() - 3
    for bay, stone in game.bays { expect stone.floor <= game.top(bay) <= stone.roof }
  }
}

test "every doorway has room for a barrel with the keeper on it" {
  for stage in stages {
    for doorway in stage.crypt.doorways {
      expect doorway.arch - doorway.sill >= barrel.headroom(is_ridden: true)
    }
  }
}

test "each grate lets water through before any goes over its sill" {
  // The Narrow Door's water starts a hand above its grate, and the Ossuary's has to rise to it.
  (number, wall, level) = each((3, 0, 6), (4, 2, 10))
  crypt = stages[number].crypt
  var flood = crypt.flood()
  water = flood.chambers[wall + 1].water
  while flood.chambers[wall + 1].water == water { flood.tick() }
  expect flood.chambers[wall].level() == level and level < crypt.doorways[wall].sill
}

test "a chamber that's spilling stays up to its sill while a barrel fills from it" {
  var game = Game(stages[0].crypt)  // The sill is at 10, and the spring pours 2 units a tick.
  while game.flood.chambers[1].water == 0 { game.tick() }

  game.act(:stopper)
  for _ in 0..30 {
    spilled = game.flood.chambers[1].water
    game.tick()
    expect game.berth(0).level == 10
    expect game.flood.chambers[1].water == spilled + 1
  }
}
