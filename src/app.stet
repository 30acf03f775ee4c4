// The state of the whole program, and what the player can do to it. It knows nothing of the screen.
import ./crypts { Stage, stages }
import ./game { Action, Game, Refusal, Side }
import ./motion { Motion, bay_width }

// The game ticks at every other frame, or four times as often in a hurry.
pub const frame_time = 50ms

const notice_frames = 60
const look_step = 2 * bay_width

// The keeper is drawn left of center, since most of what matters is ahead of him.
const lookahead = 2 * bay_width

pub type Mode = paused | playing | hurrying
pub type StageNumber = Int where 0 <= it < stages.size

// `focus` is the column of pixels that the screen is centered on.
pub type App {
  pub readonly number: StageNumber,
  pub readonly game: Game,
  pub readonly motion: Motion,
  pub readonly focus: Int,
  pub readonly mode: Mode = :paused,
  pub readonly refusal: Refusal? = none,
  refused_at: Size = 0,
}

pub fn App.new(number: StageNumber = 0) -> App {
  game = Game(stages[number].crypt)
  motion = Motion(game)
  App { number, focus: motion.keeper.x + lookahead, game, motion }
}

pub fn App.stage(self) -> read Stage { stages[@number] }

pub fn App.restart(edit self) { self = App(@number) }

// After an attempt, goes on to the next crypt if he got out, or else tries this one again.
pub fn App.carry_on(edit self) {
  self = App(if @game.ending == :escaped { (@number + 1) % stages.size } else { @number })
}

pub fn App.toggle_pause(edit self) {
  @mode = if @mode == :paused { :playing } else { :paused }
}

pub fn App.toggle_hurry(edit self) {
  @mode = if @mode == :hurrying { :playing } else { :hurrying }
}

pub fn App.look(edit self, side: Side) {
  @focus = (@focus + side.step * look_step).clamp(2 * look_step, motion.stairs_x(@game))
}

// Any action ends a hurry, even one that's refused.
pub fn App.act(edit self, action: Action) {
  @mode = :playing
  @refusal = none
  @game.act(action) catch refusal {
    @refusal = refusal
    @refused_at = @motion.frame
  }
}

pub fn App.next_frame(edit self) {
  if @mode == :paused { return }

  ticks = if @mode == :hurrying { 2 } else { @motion.frame % 2 }
  for _ in 0..ticks { @game.tick() }
  if @game.is_under_water() { @mode = :playing }

  @motion.advance(@game)
  @focus += (@motion.keeper.x + lookahead - @focus) / 4
  if @motion.frame - @refused_at > notice_frames { @refusal = none }
}
