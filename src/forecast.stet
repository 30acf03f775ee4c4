// What would become of a refused move if no key were pressed. It's found by running time on in a
// copy of the game, so it follows the same rules as play does.
import ./game { Action, Game }

// A move that's `safe` is allowed after that many ticks, and no sooner. One that's `unsafe` would
// be allowed only after his head had gone under or a barrel had sunk.
pub type Forecast = safe(ticks: Size) | unsafe | hopeless

fn after_a_tick(take game: Game) -> Game {
  game.tick()
  game
}

// The game after that many ticks with no key pressed.
pub spec fn after_ticks(game: Game, ticks: Int) -> Game {
  if ticks <= 0 { game } else { after_a_tick(after_ticks(game, ticks - 1)) }
}

// For that many ticks the attempt goes on, and the move is refused.
spec fn is_refused_for(game: Game, action: Action, ticks: Int) -> Bool {
  every sooner in 0..ticks {
    after_ticks(game, sooner).ending is none and not after_ticks(game, sooner).allows(action)
  }
}

spec fn first_allows(game: Game, action: Action, ticks: Int) -> Bool {
  is_refused_for(game, action, ticks) and after_ticks(game, ticks).allows(action)
}

// After every one of those ticks his head is above water, and each barrel is still where it was.
spec fn is_harmless(game: Game, ticks: Int) -> Bool {
  every tick in 1..=ticks {
    not after_ticks(game, tick).is_under_water() and after_ticks(game, tick).places == game.places
  }
}

pub spec fn is_safe_in(game: Game, action: Action, ticks: Int) -> Bool {
  first_allows(game, action, ticks) and is_harmless(game, ticks)
}

pub fn forecast_for(game: Game, action: Action) -> Forecast {
  require game.flood.spring > 0  // In still water the attempt might never end, and nor would this.
  claim match result {
    :safe(ticks) => is_safe_in(game, action, ticks)
    :unsafe => any ticks: Size {
      first_allows(game, action, ticks) and not is_harmless(game, ticks)
    }
    :hopeless => every ticks: Size { not after_ticks(game, ticks).allows(action) }
  }

  var future = copy game, is_safe = true
  while future.ending is none {
    invariant future.ticks >= game.ticks and future == after_ticks(game, future.ticks - game.ticks)
    invariant is_refused_for(game, action, future.ticks - game.ticks)
    invariant is_safe == is_harmless(game, future.ticks - game.ticks)

    ticks = future.ticks - game.ticks
    future.act(action) catch _ {
      // Time changes a barrel's place only by sinking it.
      future.tick()
      if future.is_under_water() or future.places != game.places { is_safe = false }
      continue
    }

    return if is_safe { :safe(ticks) } else { :unsafe }
  }

  :hopeless
}
