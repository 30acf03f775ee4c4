import random
import ./barrel { Stopper }
import ./game { Action, Game }
import ./walkthroughs { Walker, follow, walkthroughs }

// The player looks at the screen twice a second.
const ticks_per_key = 5

// Plays by the rules alone.
type BareGame { game: Game }

BareGame is Walker {
  fn attempt(self) -> read Game { @game }
  fn step(edit self) { @game.tick() }

  fn try_next(edit self, action: Action) -> Bool {
    for _ in 0..ticks_per_key { @game.tick() }
    @game.act(action) catch _ { return false }
    true
  }
}

fn play(crypt: Crypt, walkthrough: Str) -> Game {
  var bare = BareGame { game: Game(crypt) }
  follow(edit bare, walkthrough)
  bare.game
}

test "every crypt can be escaped with its par, at two keys a second" {
  stage_index = each(0..stages.size)
  game = play(stages[stage_index].crypt, walkthroughs[stage_index])
  expect game.ending == :escaped and game.score() == stages[stage_index].par
}

test "the two crypts that teach the stopper can't be won the same way without it" {
  stage_index = each(1, 2)
  keys = walkthroughs[stage_index].replace("2", "").replace("3", "").replace("5", "")
  expect play(stages[stage_index].crypt, keys).ending != :escaped
}

test "a keeper who does nothing is shut in or drowned within three minutes" {
  var game = Game(stages[each(0..stages.size)].crypt)
  for _ in 0..1800 { game.tick() }
  expect game.ending is some(:barred_in | :drowned)
}

fn water_in(game: Game) -> Int {
  game.flood.chambers.sum(chamber => chamber.water) + game.barrels.sum(barrel => barrel.water)
}

test "whatever he does, nothing is in the stone and all the water is there" (
  moves: List<(Action, u8)>,
) {
  crypt = stages[each(0..stages.size)].crypt
  var game = Game(crypt)
  water = water_in(game)
  for (action, ticks) in moves {
    _ = game.act(action) catch _ {}
    for _ in 0..ticks % 32 { game.tick() }

    expect water_in(game) == water + game.ticks * crypt.spring
    expect game.bays[game.keeper].floor <= game.feet() <= game.head() - 3
    for bay, stone in game.bays { expect stone.floor <= game.top(bay) <= stone.roof }
  }
}

test "every doorway has room for a barrel with the keeper on it" {
  for stage in stages {
    for doorway in stage.crypt.doorways {
      expect doorway.arch - doorway.sill >= barrel.headroom(is_ridden: true)
    }
  }
}

test "each grate lets water through before any goes over its sill" {
  // The Narrow Door's water starts a hand above its grate, and the Ossuary's has to rise to it.
  (stage_index, wall, level) = each((3, 0, 6), (4, 2, 10))
  crypt = stages[stage_index].crypt
  var flood = crypt.flood()
  water = flood.chambers[wall + 1].water
  while flood.chambers[wall + 1].water == water { flood.tick() }
  expect flood.chambers[wall].level() == level and level < crypt.doorways[wall].sill
}

test "a chamber that's spilling stays up to its sill while a barrel fills from it" {
  var game = Game(stages[0].crypt)  // The sill is at 10, and the spring pours 2 units a tick.
  while game.flood.chambers[1].water == 0 { game.tick() }

  game.act(:stopper)
  for _ in 0..30 {
    spilled = game.flood.chambers[1].water
    game.tick()
    expect game.berth(0).level == 10
    expect game.flood.chambers[1].water == spilled + 1
  }
}

// A plain model of one barrel's stopper. `goal` is 0 unless it's set to fill.
data PlainBarrel { draft: Int, units: Int = 0, is_unplugged: Bool = false, goal: Int = 0 }

fn PlainBarrel.gauge(self) -> Int { @draft + @units / 8 }

fn PlainBarrel.stopper(self) -> Stopper {
  if @goal > 0 { :filling_to(@goal) } else if @is_unplugged { :out } else { :plugged }
}

fn press_beside(edit game: Game, edit models: List<PlainBarrel>, action: Action) {
  his = game.barrel_in(game.keeper)
  var is_refused = false
  game.act(action) catch _ { is_refused = true }
  edit model = models[his else return]
  if action == :stopper {
    model = PlainBarrel { ..model, is_unplugged: not model.is_unplugged, goal: 0 }
  } else if action == :fill {
    goal = max(model.goal, model.gauge()) + 1
    expect is_refused == (goal == 7)
    if goal < 7 { model = PlainBarrel { ..model, is_unplugged: true, goal } }
  }
}

// The model knows nothing of the flood, so the game tells it when an open barrel has gained a unit.
fn tick_beside(edit game: Game, edit models: List<PlainBarrel>) {
  game.tick()
  for at, barrel in game.barrels {
    edit model = models[at]
    if model.is_unplugged and barrel.water > model.units { model.units += 1 }
    if model.gauge() == model.goal {
      model = PlainBarrel { ..model, is_unplugged: false, goal: 0 }
    }

    expect barrel.water == model.units and barrel.stopper == model.stopper()
  }
}

test "stoppers agree with a plain model, and with S alone no barrel ever sinks" (seed: u32) {
  actions = [Action.fill, :hop(:right), :hop(:left), :paddle(:right), :cut_rope, :stopper]
  var rng = random.new(seed), game = Game(stages[rng.below(stages.size)].crypt)
  var models = game.barrels.map(barrel => PlainBarrel { draft: barrel.cargo.draft })
  is_s_alone = rng.below(2) == 0
  for _ in 0..60 {
    if game.ending is not none { break }
    press_beside(edit game, edit models, actions[rng.below(if is_s_alone { 5 } else { 6 })])
    for _ in 0..rng.below(10) { tick_beside(edit game, edit models) }
    if is_s_alone { expect game.places.all(place => place is not :sunk(_)) }
  }
}
