// How the game's state is put into words. view.stet decides where they go.
import ./app { Question, ticks_per_second }
import ./barrel { barrel_height }
import ./feedback { Feedback }
import ./forecast { Forecast }
import ./game { Ending, Game, Refusal, Snag }

pub const premise =
  "The water is rising, and the cellar keeper can't swim. Get him to the stairs with "
    + "as many barrels as you can. A barrel that takes on water can duck under an arch, but it will "
    + "never float as high again."

pub table question_text(question: Question) -> Str {
  :quit    => "Quit, and lose everything?"
  :restart => "Start this crypt again?"
}

pub table ending_text(ending: Ending) -> Str {
  :escaped   => "You climb into the lamplight, dripping."
  :drowned   => "Your breath gives out, and the lantern with it."
  :barred_in => "The water is at the red mark. Upstairs, they bar the door."
}

pub fn hands(count: Int) -> Text { count.with_noun("hand", "hands") }

// The gauge has a block for each hand of the barrel that its weight puts under water.
pub fn underfoot(game: Game) -> Text {
  barrel_index = game.barrel_in(game.keeper) else return "You're standing on stone."
  barrel = game.barrels[barrel_index]
  draft = barrel.draft(is_ridden: false)
  gauge = "█".repeat(draft) + "·".repeat(barrel_height - draft)
  stopper = match barrel.stopper {
    :plugged => "Plugged."
    :out => "STOPPER OUT! Sinks at {barrel_height}."
    :filling_to(goal) => "Filling to {hands(goal)}."
  }

  rope = if barrel.rope is none { "" } else { " Roped down." }
  "Your {barrel.cargo.name} barrel draws [{gauge}] {hands(draft)}. {stopper}{rope}"
}

pub fn is_his_barrel_unplugged(game: Game) -> Bool {
  game.barrel_in(game.keeper) is some(barrel_index) and game.barrels[barrel_index].is_unplugged()
}

// U's answer, for as long as it shows. `game` is the moment that was gone back to.
pub fn taken_back_text(game: Game, feedback: Feedback) -> Text? {
  if feedback.nothing_to_take_back is not none { return "Nothing to take back." }
  match try feedback.taken_back {
    :wait => "Took back the wait."
    :time => "Took back the time since the start."
    :move(:hop(side)) => "Took back a hop to the {side.name}."
    :move(:paddle(side)) => "Took back a paddle to the {side.name}."
    :move(:fill) => "Took back letting in a hand."
    :move(:cut_rope) => "Took back cutting the rope."
    :move(:stopper) if is_his_barrel_unplugged(game) => "Took back plugging the stopper."
    :move(:stopper) => "Took back pulling the stopper."
  }
}

pub fn forecast_text(forecast: Forecast) -> Text {
  match forecast {
    :safe(0) => "W goes now"
    :safe(ticks) => "W waits {ticks.ceil_div(ticks_per_second)} s"
    :unsafe => "Waiting isn't safe."
    :hopeless => "Waiting won't help."
  }
}

pub fn explanation(game: Game, refusal: Refusal) -> Text {
  match refusal {
    :over => "It's over."
    :no_barrel => "You're not on a barrel."
    :no_rope => "This barrel isn't roped."
    :would_sink => "Another hand would sink this barrel."
    :no_footing => "There's nothing to land on, and you can't swim."
    :no_headroom => "There's no room for you under that arch."
    :out_of_reach(lack) => "That's {hands(lack)} too high to hop to."
    :stuck(barrel_index, snag) => {
      cargo = game.barrels[barrel_index].cargo.name
      is_his = game.barrel_in(game.keeper) == barrel_index
      "{if is_his { "Your barrel" } else { "The {cargo} barrel ahead" }} {snag_text(snag)}."
    }
  }
}

fn snag_text(snag: Snag) -> Text {
  match snag {
    :rope => "is roped down"
    :end_wall => "is against the wall"
    :too_shallow(lack) => "needs the water {hands(lack)} deeper"
    :too_tall(excess) => "rides {hands(excess)} too high for the arch"
    :below_landing(lack) => "floats {hands(lack)} too low for the stairs"
  }
}
