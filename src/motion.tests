import ./crypts { stages }
import ./game { Action, Side }

fn Motion.settle(edit self, game: Game) {
  for _ in 0..40 { @advance(game) }
}

test "a hop is an arc that ends on the barrel" {
  var game = Game(stages[0].crypt), motion = Motion(game)
  game.act(:hop(:right))
  motion.advance(game)
  expect 0 < motion.keeper.x < 2 * bay_width and motion.leap(game) == 2

  motion.settle(game)
  expect motion.keeper == Spot { x: 2 * bay_width, y: game.feet() } and motion.leap(game) == 0
}

test "the keeper stays on a barrel that he paddles" {
  var game = Game(stages[0].crypt), motion = Motion(game)
  game.act(:paddle(:right))
  for _ in 0..10 {
    motion.advance(game)
    expect motion.keeper.x == motion.barrels[0].x and motion.leap(game) == 0
  }
}

test "a barrel that's brought out goes up the stairs with him, and they stop at the door" {
  var game = Game(stages[0].crypt), motion = Motion(game)
  for action in [Action.hop(:right), :cut_rope] { game.act(action) }
  while game.ending is none {
    game.tick()
    _ = game.act(:paddle(:right)) catch _ {}
  }

  motion.settle(game)
  expect motion.keeper == door(game) and motion.barrels[1] == door(game)
}

test "he faces the way that he last went" {
  var game = Game(stages[0].crypt), motion = Motion(game)
  for side in [Side.right, :left] {
    game.act(:paddle(side))
    motion.settle(game)
    expect motion.faces_left == (side == :left)
  }
}

test "whatever he does, every figure comes to rest where the game has it" (
  moves: List<(Action, u8)>,
) {
  var game = Game(stages[each(0..stages.size)].crypt), motion = Motion(game)
  for (action, ticks) in moves.first_items(12) {
    _ = game.act(action) catch _ {}
    for _ in 0..ticks % 32 { game.tick() }
    motion.settle(game)

    if game.ending != :escaped {
      expect motion.keeper == Spot { x: 7 * game.keeper, y: game.feet() }
    }

    for barrel_index, place in game.places {
      expect motion.barrels[barrel_index] == match place {
        :bay(bay) => Spot { x: 7 * bay, y: game.top(bay) - 7 }
        :sunk(bay) => Spot { x: 7 * bay, y: game.bays[bay].floor }
        :out => door(game)
      }
    }
  }
}
