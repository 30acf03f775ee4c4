// What came of the last keys: the messages that they left on the screen, and the move that W is
// for. All three of the timed messages can show at once. Asking for a move, beginning a wait or
// going back starts again from an empty Feedback.
import ./game { Action, Game }

// Three seconds of play.
const message_frames = 60

// A message that's showing, and the frame that its three seconds are counted from.
pub data Message { since: Size }

// What U went back to before: a wait, a move, or all the time since the start.
pub type TakenBack = wait | move(Action) | time

pub data Feedback {
  // The last move that he asked for, if it was refused. It outlasts its message, since W is still
  // for it.
  refused_action: Action? = none,

  // The barrel that its refusal named when it was shown.
  first_named: Size? = none,

  // This isn't timed, since U pauses the game. It shows until play resumes.
  taken_back: TakenBack? = none,

  refusal: Message? = none,
  nothing_to_wait_for: Message? = none,
  nothing_to_take_back: Message? = none,
}

// The refused move, for as long as its refusal shows. The words aren't kept, but worked out afresh
// each time, so they're never out of date.
pub fn Feedback.move_to_explain(self) -> Action? {
  if @refusal is none { none } else { @refused_action }
}

// The refused move if it's a hop or a paddle, however long ago its refusal went.
pub fn Feedback.move_to_wait_for(self) -> Action? {
  action = try @refused_action
  if action is :hop(_) | :paddle(_) { action } else { none }
}

pub fn Feedback.show_refusal(edit self, action: Action, named: Size?, frame: Size) {
  @refused_action = action
  @first_named = named
  @refusal = Message { since: frame }
}

pub fn Feedback.forget_taking_back(edit self) {
  @taken_back = none
  @nothing_to_take_back = none
}

// Drops each message that has had its time, and the refusal if a barrel that it spoke of has sunk.
// `last_named` is the one that it named in the frame before this.
pub fn Feedback.expire(edit self, frame: Size, game: Game, last_named: Size?) {
  drop_if_old(edit @refusal, frame)
  drop_if_old(edit @nothing_to_wait_for, frame)
  drop_if_old(edit @nothing_to_take_back, frame)
  if has_sunk(game, @first_named) or has_sunk(game, last_named) { @refusal = none }
}

fn drop_if_old(edit message: Message?, frame: Size) {
  if message is some(shown) and frame - shown.since > message_frames { message = none }
}

fn has_sunk(game: Game, barrel_index: Size?) -> Bool {
  barrel_index is some(index) and game.places[index] is :sunk(_)
}
