// The state of the whole program, and what the player can do to it. It knows nothing of the screen.
part app_rules

import ./crypts { Stage, stages }
import ./feedback { Feedback, Message, TakenBack }
import ./forecast { Forecast, after_ticks, forecast_for, is_safe_in }
import ./game { Action, Game, Refusal, Side }
import ./motion { Motion, bay_width }

// The game ticks at every other frame, or four times as often in a hurry.
pub const frame_time = 50ms
pub const ticks_per_second = 10

// A wait is spread over this many ticks' worth of real time at most.
const steps_per_wait = 15

const look_step = 2 * bay_width

// The keeper is drawn left of center, since most of what matters is ahead of him.
const lookahead = 2 * bay_width

pub type Mode = menu | paused | playing | hurrying | waiting(Wait)
pub type StageIndex = Int where 0 <= it < stages.size

// A move, and the moment that taking it back returns to. That has its `motion`, since the frame
// decides when the next tick comes. The App is copied at every event, so the earlier moves are a
// shared chain and not a list.
pub type Move { action: Action, game: Game, motion: Motion, earlier: Frozen<Move>? }
  claim if @earlier is some(move) { move.game.ending is none }

// `move` has the moment when W was pressed, and is to be made `ticks` after it.
pub data Wait { move: Move, ticks: Size }

fn Wait.ticks_left(self, game: Game) -> Int { @move.game.ticks + @ticks - game.ticks }

// What's asked before a key throws something away.
pub type Question = quit | restart

// `game` is in crypt `stage_index`. That's also the `highlighted` one, unless the menu has moved
// away from an attempt that's under way.
// `focus` is the column of pixels that the screen is centered on, as far as the crypt's ends allow.
// `best` has the best score in each crypt that the keeper has got out of, and `stars` says which
// crypts have earned one.
pub type App {
  pub readonly stage_index: StageIndex,
  pub readonly highlighted: StageIndex,
  pub readonly game: Game,
  pub readonly motion: Motion,
  pub readonly focus: Int,
  pub readonly best: List<Int?>,
  pub readonly stars: List<Bool>,
  pub readonly mode: Mode = :menu,
  pub readonly has_begun: Bool = false,
  pub readonly feedback: Feedback = Feedback {},
  pub readonly question: Question? = none,
  has_gone_back: Bool = false,
  last_move: Frozen<Move>? = none,
} where best.size == stages.size and stars.size == stages.size
  // An escape is never left out of the best scores.
  claim if @game.ending == :escaped { @best[@stage_index] is some(best) and best >= @game.score() }

  // A best score changes only to a higher one, which he has just escaped that crypt with.
  claim every method {
    every stage_index, was in old @best {
      @best[stage_index] == was
        or (stage_index == @stage_index and is_a_record(@game, was, @best[stage_index]))
    }
  }

  // An escape that's worth a star is never left without one.
  claim if is_worth_a_star(@game, @stage_index, @has_gone_back) { @stars[@stage_index] }

  // No star is lost, and one is gained only by such an escape from that crypt.
  claim every method {
    every stage_index, had in old @stars {
      @stars[stage_index] == had
        or (not had
          and stage_index == @stage_index
          and is_worth_a_star(@game, stage_index, @has_gone_back))
    }
  }

  // An attempt goes forward, or back to a moment that it had, or makes way for a new one. No move
  // is lost or made up, and only going back counts against a star.
  claim every pub method {
    goes_on_from(old self, self) or goes_back_from(old self, self) or @is_new()
  }

  // There's always something left to play at a moment that he can go back to.
  claim if @last_move is some(move) { move.game.ending is none }

  // Nothing that opens the menu or stays in it changes an attempt that's under way, its moves, a
  // best score or a star.
  claim every pub method {
    if @mode == :menu {
      @best == old @best
        and @stars == old @stars
        and if (old self).is_under_way() {
          @is_under_way()
            and @stage_index == old @stage_index
            and identical(@game, old @game)
            and @last_move == old @last_move
        }
    }
  }

  // During a wait, nothing but time has passed since W was pressed, and no more than was forecast.
  claim if @mode is :waiting(wait) {
    waited = @game.ticks - wait.move.game.ticks
    is_safe_in(wait.move.game, wait.move.action, wait.ticks)
      and wait.move.game.ending is none
      and 0 <= waited <= wait.ticks
      and @game == after_ticks(wait.move.game, waited)
      and @last_move == wait.move.earlier
      and @feedback.refusal is none
      and @feedback.refused_action is none
  }

pub fn App.new(stage_index: StageIndex = 0) -> App {
  claim every best in result.best { best is none }
  claim every has_star in result.stars { not has_star }

  game = Game(stages[stage_index].crypt)
  motion = Motion(game)
  App {
    stage_index,
    highlighted: stage_index,
    focus: motion.keeper.x + lookahead,
    game,
    motion,
    best: List.filled(stages.size, none),
    stars: List.filled(stages.size, false),
  }
}

pub fn App.stage(self) -> read Stage { stages[@stage_index] }

pub fn App.total_score(self) -> Int { @best.sum(score => score else 0) }

pub fn App.is_under_way(self) -> Bool { @has_begun and @game.ending is none }

pub fn App.earns_a_star(self) -> Bool {
  claim result == is_worth_a_star(@game, @stage_index, @has_gone_back)

  deserves_a_star(@game, @stage(), @has_gone_back)
}

// This doesn't take the App, whose claims don't hold between an escape and the award of its star.
fn deserves_a_star(game: Game, stage: Stage, has_gone_back: Bool) -> Bool {
  not has_gone_back and game.ending == :escaped and game.score() >= stage.par
}

// Why the move whose refusal is showing would be refused now.
pub fn App.refusal(self) -> Refusal? {
  claim match result {
    some(refusal) => @feedback.move_to_explain() is some(action)
      and not @game.allows(action)
      and @game.is_refusal_true(action, refusal)
    none => if @feedback.move_to_explain() is some(action) { @game.allows(action) }
  }

  // A barrel that's pointed out as stuck is still there to be seen.
  claim if result is some(:stuck(barrel_index, _)) {
    @game.places.get(barrel_index) is some(:bay(_))
  }

  refusal_of(@game, try @feedback.move_to_explain())
}

fn refusal_of(take game: Game, action: Action) -> Refusal? {
  game.act(action) catch refusal { return refusal }
  none
}

pub fn App.is_way_open(self) -> Bool {
  claim result == (@feedback.move_to_explain() is some(action) and @game.allows(action))

  @feedback.move_to_explain() is not none and @refusal() is none
}

fn barrel_named(game: Game, refusal: Refusal?) -> Size? {
  match try refusal {
    :stuck(barrel_index, _) => barrel_index
    :no_rope | :would_sink => game.barrel_in(game.keeper)
    :over | :no_barrel | :no_footing | :no_headroom | :out_of_reach(_) => none
  }
}

pub fn App.forecast(self) -> Forecast? {
  if @feedback.refusal is none {
    none
  } else {
    forecast_for(@game, try @feedback.move_to_wait_for())
  }
}

fn App.enter(edit self, stage_index: StageIndex, mode: Mode) {
  proved require mode is :menu | :paused

  self = App { ..App(stage_index), best: @best, stars: @stars, mode }
}

pub fn App.restart(edit self) { @enter(@stage_index, :paused) }

// Asks first if that would throw a move away.
pub fn App.ask_to_restart(edit self) {
  claim if (old self).is_under_way() and old @last_move is not none {
    identical(self, App { ..old self, mode: :paused, question: :restart })
  } else {
    @is_new() and @question is none
  }

  if not @is_under_way() or @last_move is none { return @restart() }
  @mode = :paused
  @question = :restart
}

// Asks if there's anything to lose, and returns whether it did.
pub fn App.ask_to_quit(edit self) -> Bool {
  claim if result {
    identical(self, App { ..old self, question: :quit })
  } else {
    not @is_under_way()
      and (every best in @best { best is none })
      and every has_star in @stars { not has_star }
  }

  has_something_to_lose = @is_under_way() or @best.any(best => best is not none) or @stars.has(true)
  if has_something_to_lose { @question = :quit }
  has_something_to_lose
}

pub fn App.answer_no(edit self) {
  claim identical(self, App { ..old self, question: none })

  @question = none
}

pub fn App.open_menu(edit self) {
  if @game.ending is none { @mode = :menu } else { @enter(@stage_index, :menu) }
}

// An attempt that's under way is kept until another crypt is opened here.
pub fn App.close_menu(edit self) {
  claim @stage_index == old @highlighted and @mode == :paused and @best == old @best
  claim if @stage_index == old @stage_index {
    identical(self, App { ..old self, mode: :paused })
  } else {
    @game.ticks == 0 and not @has_begun
  }

  if @highlighted == @stage_index { @mode = :paused } else { @enter(@highlighted, :paused) }
}

pub fn App.select(edit self, step: Int) {
  claim if (old self).is_under_way() {
    identical(self, App { ..old self, highlighted: @highlighted })
  }

  @highlighted = (@highlighted + step).floor_mod(stages.size)
  if not @is_under_way() { @enter(@highlighted, :menu) }
}

// After an attempt, goes on to the next crypt if he got out, or else tries this one again.
pub fn App.carry_on(edit self) {
  if @game.ending != :escaped { return @restart() }
  if StageIndex.of(@stage_index + 1) is some(next) { @enter(next, :paused) } else { @open_menu() }
}

// An attempt starts out paused, so this is also how it's begun.
pub fn App.toggle_pause(edit self) {
  @has_begun = true
  @feedback.forget_taking_back()
  @mode = if @mode == :paused { :playing } else { :paused }
}

pub fn App.toggle_hurry(edit self) {
  @mode = if @mode == :hurrying { :playing } else { :hurrying }
}

// `middle` is the column that's in the middle of the screen, which isn't `focus` near either end.
pub fn App.look(edit self, side: Side, middle: Int) { @focus = middle + side.step * look_step }

// Any action ends a hurry, even one that's refused.
pub fn App.act(edit self, action: Action) {
  claim @game == after_doing(old @game, action) and @mode == :playing
  claim if (old @game).allows(action) {
    @last_move is some(move)
      and move.value == (old self).move_from_here(action)
      and @feedback.refused_action is none
  } else {
    @last_move == old @last_move and @feedback.move_to_explain() == action
  }

  @make_and_score(@move_from_here(action)) catch _ { @show_refusal(action) }
}

fn App.move_from_here(self, action: Action) -> Move {
  Move { action, game: @game, motion: @motion, earlier: @last_move }
}

// Makes a move, keeps it for U, and records the score and any star if it got him out. Fails if it's
// refused.
fn App.make_and_score(edit self, take move: Move) {
  proved require if @game.ending is none { move.game.ending is none }
  claim if (old @game).allows(move.action) {
    @feedback.refused_action is none and @feedback.refusal is none
  }

  @mode = :playing
  @feedback = Feedback {}
  @game.act(move.action)

  @last_move = Frozen.of(move)
  if @game.ending == :escaped {
    @best[@stage_index] = max(@game.score(), @best[@stage_index] else 0)
  }

  if deserves_a_star(@game, stages[@stage_index], @has_gone_back) { @stars[@stage_index] = true }
}

fn App.show_refusal(edit self, action: Action) {
  proved require @mode is not :waiting(_)

  @feedback.show_refusal(action, barrel_named(@game, refusal_of(@game, action)), @motion.frame)
}

pub fn App.begin_wait(edit self) {
  claim if old @mode is :waiting(_) {
    identical(self, old self)
  } else if (old @feedback).move_to_wait_for() is some(action) {
    match forecast_for(old @game, action) {
      :safe(0) => has_made_a_move(old self, self) and @last_move?.action == action
      :safe(ticks) => @game == old @game
        and @mode == :waiting(Wait { move: (old self).move_from_here(action), ticks })
      else => has_only_explained_again(old self, self, action)
    }
  } else {
    has_only_found_no_wait(old self, self)
  }

  if @mode is :waiting(_) { return }
  action = @feedback.move_to_wait_for() else {
    @feedback.nothing_to_wait_for = Message { since: @motion.frame }
    return
  }

  match forecast_for(@game, action) {
    :safe(0) => @act(action)
    :safe(ticks) => {
      // The move is refused now, and not because it's over. Saying so spares the prover a long
      // search.
      prove after_ticks(@game, 0).ending is none
      @feedback = Feedback {}
      @mode = :waiting(Wait { move: @move_from_here(action), ticks })
    }
    :unsafe | :hopeless => @show_refusal(action)
  }
}

pub fn App.finish_wait(edit self) {
  claim if old @mode is :waiting(wait) { @has_seen_out(wait) } else { identical(self, old self) }

  while @mode is :waiting(_) {
    invariant if old @mode is :waiting(wait) {
      @mode == old @mode or @has_seen_out(wait)
    } else {
      identical(self, old self)
    }

    invariant @game.ticks >= (old @game).ticks and @has_gone_back == old @has_gone_back

    @next_frame()
  }
}

pub fn App.take_back(edit self) {
  claim @best == old @best and @stars == old @stars and @stage_index == old @stage_index
  claim if old @mode is :waiting(_) or old @last_move is not none or old @game.ticks > 0 {
    goes_back_from(old self, self)
  } else {
    has_only_found_no_way_back(old self, self)
  }

  if copy @mode is :waiting(wait) {
    @go_back(wait.move.game, wait.move.motion, :wait)
  } else if copy @last_move is some(move) {
    @go_back(move.game, move.motion, :move(move.action))
    @last_move = move.earlier
  } else {
    start = App(@stage_index)
    if @game.ticks > 0 { return @go_back(start.game, start.motion, :time) }

    // No time has gone, so this counts from the start, even if a frame has been drawn since.
    @feedback.taken_back = none
    @feedback.nothing_to_take_back = Message { since: start.motion.frame }
  }
}

fn App.go_back(edit self, game: Game, motion: Motion, taken_back: TakenBack) {
  proved require game.ending is none

  @motion = motion.at_rest(game)
  @focus = @motion.keeper.x + lookahead
  @game = game
  @feedback = Feedback { taken_back }
  @has_gone_back = true
  @has_begun = true
  @mode = :paused
}

// A wait ticks in the same frames as play does, so it ends in step with one that was made by hand.
// It's never slower than a hurry.
fn App.ticks_due(self) -> Int {
  claim if @mode is :waiting(wait) { 0 <= result <= wait.ticks_left(@game) }

  match @mode {
    :menu | :paused => 0
    :playing => @motion.frame % 2
    :hurrying => 2
    :waiting(wait) => {
      step = max(wait.ticks.ceil_div(steps_per_wait), 4)
      @motion.frame % 2 * min(step, wait.ticks_left(@game))
    }
  }
}

pub fn App.next_frame(edit self) {
  claim @stage_index == old @stage_index and @highlighted == old @highlighted
  claim @has_begun == old @has_begun and @has_gone_back == old @has_gone_back
  claim @game.ticks >= (old @game).ticks

  // However long he takes, W is still for the same move.
  claim @feedback.refused_action == old @feedback.refused_action

  // A wait goes on until it makes its move, and nothing else here makes one.
  claim if old @mode is :waiting(wait) {
    (@mode == old @mode and wait.ticks_left(@game) > 0) or @has_seen_out(wait)
  } else {
    @last_move == old @last_move and @mode is not :waiting(_)
  }

  if @mode is :menu | :paused { return }

  last_named = barrel_named(@game, @refusal())
  for done in 0..@ticks_due() {
    invariant if @mode is :waiting(wait) {
      waited = (old @game).ticks - wait.move.game.ticks + done
      @game.ticks == (old @game).ticks + done and @game == after_ticks(wait.move.game, waited)
    }

    @game.tick()
  }

  if @mode == :hurrying and @game.is_under_water() { @mode = :playing }

  @motion.advance(@game)
  @focus += (@motion.keeper.x + lookahead - @focus) / 4
  @feedback.expire(@motion.frame, @game, last_named)
  if @mode is :waiting(wait) and wait.ticks_left(@game) == 0 {
    // The forecast has come true, so this move is never refused.
    prove @game.allows(wait.move.action)
    @make_and_score(wait.move) catch _ {}
  }
}
