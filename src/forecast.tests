import ./barrel { Barrel }
import ./crypt { Crypt, Doorway, Room, pool }
import ./flood { Height }

// A pool whose water takes 10 ticks to rise by a hand.
fn rising(crypt: Crypt, landing: Height, mark: Height = 30) -> Game {
  Game(Crypt { ..crypt, spring: crypt.bays().size, mark, landing })
}

test "it counts the ticks to the first that allows the move, down to none" {
  var game = rising(pool([Barrel(:empty)]), landing: 25)
  for ticks in reverse 0..=20 {
    expect forecast_for(game, :hop(:right)) == :safe(ticks)
    game.tick()
  }
}

test "waiting won't help if the way opens only in the tick that loses the attempt" {
  (mark, forecast) = each((17, Forecast.hopeless), (18, Forecast.safe(20)))
  expect forecast_for(rising(pool([Barrel(:empty)]), landing: 25, mark), :hop(:right)) == forecast
}

test "it takes in every barrel of the line, and not just the one that the refusal names" {
  rooms: List<Room> = [
    Room { floor: 0, level: 15, bays: [Barrel(:empty), Barrel(:empty)] },
    Room { floor: 0, level: 0, bays: [Barrel(:wine)] },
  ]
  doorways: List<Doorway> = [Doorway { sill: 14, arch: 35 }]
  var game = Game(Crypt { rooms, doorways, spring: 3, mark: 30, landing: 23, start: 0 })
  game.act(:paddle(:right))
  expect game.act(:paddle(:right)) fails :stuck(0, :too_shallow(2))

  // His own barrel clears the sill with the water at 17 hands, but the wine barrel needs 20.
  :safe(ticks) = forecast_for(game, :paddle(:right)) else panic("it's safe")
  for _ in 0..ticks - 1 { game.tick() }
  expect game.act(:paddle(:right)) fails :stuck(2, :below_landing(1))
  game.tick()
  game.act(:paddle(:right))
}

test "it isn't safe if a barrel would sink, even in the tick that opens the way" {
  // The roped barrel is in his way until it sinks, in the 48th tick.
  var game = rising(pool([Barrel(:empty), Barrel(:empty, rope: 20)]), landing: 30)
  for action in [Action.hop(:right), :stopper, :hop(:left)] { game.act(action) }
  for _ in 0..48 {
    expect forecast_for(game, :paddle(:right)) == :unsafe
    game.tick()
  }

  expect forecast_for(game, :paddle(:right)) == :safe(0)
}

test "it isn't safe if his head would go under, and won't help if he'd drown first" {
  // He waits under an arch at 22 hands. The barrel ahead needs the water 6 below the landing.
  (landing, forecast) =
    each((27, Forecast.safe(60)), (28, Forecast.unsafe), (34, Forecast.hopeless))
  rooms: List<Room> = [
    Room { floor: 0, level: 15, bays: [Barrel(:empty)] },
    Room { floor: 0, level: 15, bays: [Barrel(:empty)] },
  ]
  doorways: List<Doorway> = [Doorway { sill: 2, arch: 22 }]
  var game = Game(Crypt { rooms, doorways, spring: 2, mark: 38, landing, start: 0 })
  game.act(:paddle(:right))
  expect forecast_for(game, :paddle(:right)) == forecast
}
