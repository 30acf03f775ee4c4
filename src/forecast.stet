// What would become of a refused move if no key were pressed. It's found by running time on in a
// copy of the game, so it follows the same rules as play does.
import ./game { Action, Game }

// A move that's `safe` is allowed after that many ticks, and no sooner. One that's `unsafe` would
// be allowed only after his head had gone under or a barrel had sunk.
pub type Forecast = safe(ticks: Size) | unsafe | hopeless

pub fn forecast_for(game: Game, action: Action) -> Forecast {
  require game.flood.spring > 0  // In still water the attempt might never end, and nor would this.

  var future = copy game, is_safe = true
  while future.ending is none {
    ticks = future.ticks - game.ticks
    future.act(action) catch _ {
      sunk = barrels_sunk(future)
      future.tick()
      if future.is_under_water() or barrels_sunk(future) > sunk { is_safe = false }
      continue
    }

    return if is_safe { :safe(ticks) } else { :unsafe }
  }

  :hopeless
}

fn barrels_sunk(game: Game) -> Int { game.places.count(place => place is :sunk(_)) }
