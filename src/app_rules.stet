// The terms that App's claims about scores, stars, moves, waits and messages are written in.
part of app

spec fn is_a_record(game: Game, was: Int?, now: Int?) -> Bool {
  brought_out = game.places.count(place => place is :out)
  game.ending == :escaped
    and now is some(score)
    and score == brought_out
    and if was is some(beaten) { score > beaten } else { true }
}

spec fn is_worth_a_star(game: Game, stage_index: StageIndex, has_gone_back: Bool) -> Bool {
  game.ending == :escaped
    and game.places.count(place => place is :out) >= stages[stage_index].par
    and not has_gone_back
}

spec fn App.is_new(self) -> Bool {
  @game == App(@stage_index).game and @last_move is none and not @has_begun and not @has_gone_back
}

spec fn goes_on_from(before: App, after: App) -> Bool {
  after.stage_index == before.stage_index
    and after.has_gone_back == before.has_gone_back
    and after.game.ticks >= before.game.ticks
    and (after.last_move == before.last_move or has_made_a_move(before, after))
}

// There's one more move. It keeps the moment just before it, or the one that its wait began at.
spec fn has_made_a_move(before: App, after: App) -> Bool {
  if before.mode is :waiting(wait) and after.has_seen_out(wait) { return true }

  after.last_move is some(move)
    and move.earlier == before.last_move
    and move.game == before.game
    and move.motion == before.motion
    and after.game == after_doing(before.game, move.action)
}

// The game is just what waiting by hand and then pressing the key would have made it.
spec fn App.has_seen_out(self, wait: Wait) -> Bool {
  @game == after_doing(after_ticks(wait.move.game, wait.ticks), wait.move.action)
    and @last_move is some(move)
    and move.value == wait.move
    and @mode == :playing
    and @feedback.refusal is none
}

fn after_doing(take game: Game, action: Action) -> Game {
  _ = game.act(action) catch _ {}
  game
}

// It's paused just before the last thing that he did, with every move from before that. That's the
// wait that he's in, or else his last move. If there's neither, it's at the start.
spec fn goes_back_from(before: App, after: App) -> Bool {
  after.stage_index == before.stage_index
    and after.mode == :paused
    and after.is_under_way()
    and after.feedback.refusal is none
    and after.feedback.refused_action is none
    and after.has_gone_back
    and if before.mode is :waiting(wait) {
      after.game == wait.move.game
        and after.motion.frame == wait.move.motion.frame
        and after.last_move == before.last_move
    } else if before.last_move is some(move) {
      after.game == move.game
        and after.motion.frame == move.motion.frame
        and after.last_move == move.earlier
    } else {
      after.game == App(after.stage_index).game
        and after.motion.frame == 0
        and after.last_move is none
    }
}

// The refusal of the move that W is for is showing, and nothing else has changed.
spec fn has_only_explained_again(before: App, after: App, action: Action) -> Bool {
  Feedback { refusal, first_named, .. } = after.feedback
  after.feedback.move_to_explain() == action
    and has_only_said(before, after, Feedback { ..before.feedback, refusal, first_named })
}

spec fn has_only_found_no_wait(before: App, after: App) -> Bool {
  nothing_to_wait_for = Message { since: before.motion.frame }
  has_only_said(before, after, Feedback { ..before.feedback, nothing_to_wait_for })
}

spec fn has_only_found_no_way_back(before: App, after: App) -> Bool {
  nothing_to_take_back = Message { since: 0 }
  has_only_said(before, after, Feedback {
    ..before.feedback,
    taken_back: none,
    nothing_to_take_back,
  })
}

spec fn has_only_said(before: App, after: App, feedback: Feedback) -> Bool {
  identical(after, App { ..before, feedback })
}
