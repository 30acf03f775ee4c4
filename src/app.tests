// Plays at random beside a plain model of U, W and the stars, which shares only Game with the App.
import random

fn is_allowed(take game: Game, action: Action) -> Bool {
  game.act(action) catch _ { return false }
  true
}

fn wrecks(game: Game) -> Int { game.places.count(place => place is :sunk(_)) }

// Lists every moment from now until the attempt is lost, and then looks through them.
fn plain_forecast(take game: Game, action: Action) -> Forecast {
  var moments = List<Game>()
  while game.ending is none {
    moments.push(game)
    game.tick()
  }

  first = moments.find_where(moment => is_allowed(moment, action)) else return :hopeless
  is_safe = moments[1..first + 1].all(moment => {
    not moment.is_under_water() and wrecks(moment) == wrecks(moments[0])
  })

  if is_safe { :safe(first) } else { :unsafe }
}

// `past` has the game and its frame from just before each move.
type Model {
  past: List<(Game, Int)> = [],
  refused: Action? = none,
  is_clean: Bool = true,
  best: Int? = none,
  has_star: Bool = false,
}

fn Model.act(edit self, edit app: App, action: Action) {
  @refused = none
  if is_allowed(app.game, action) {
    @past.push((app.game, app.motion.frame))
  } else if action is :hop(_) | :paddle(_) {
    @refused = action
  }

  app.act(action)
}

fn Model.forecast(self, app: App) -> Forecast? { plain_forecast(app.game, try @refused) }

fn Model.wait(edit self, edit app: App) {
  var by_hand = copy app, frames = 0
  app.begin_wait()
  if @forecast(by_hand) is not some(:safe(_)) {
    if @refused is none {
      by_hand.feedback.nothing_to_wait_for = Message { since: app.motion.frame }
    } else {
      by_hand.feedback.refusal = app.feedback.refusal
      by_hand.feedback.first_named = app.feedback.first_named
    }

    expect app == by_hand
    expect app.forecast() == @forecast(app)
    return
  }

  action = @refused.take() else panic("a forecast is about a move")
  @past.push((by_hand.game, by_hand.motion.frame))
  if by_hand.mode == :hurrying { by_hand.toggle_hurry() }
  while not is_allowed(by_hand.game, action) { by_hand.next_frame() }
  by_hand.act(action)

  while app.mode is :waiting(_) {
    app.next_frame()
    frames += 1
  }

  expect app.game == by_hand.game and app.mode == :playing and app.feedback.refusal is none
  expect app.motion.frame % 2 == by_hand.motion.frame % 2 and frames <= 30
}

fn Model.take_back(edit self, edit app: App) {
  if @past.is_empty() and app.game.ticks == 0 { return app.take_back() }

  (game, frame) = @past.pop() else (Game(app.stage().crypt), 0)
  app.take_back()
  expect app.game == game and app.motion.frame == frame
  expect app.mode == :paused and app.is_under_way() and app.feedback.refusal is none
  @is_clean = false
  @refused = none
  app.toggle_pause()
}

// Presses W, and then U after some frames, whether or not the wait has ended by then.
fn Model.wait_and_take_back(edit self, edit app: App, frames: Int) {
  if @forecast(app) is not some(:safe(_)) { return }

  @past.push((app.game, app.motion.frame))
  app.begin_wait()
  for _ in 0..frames { app.next_frame() }
  @check(app)  // W's move may have been an escape, which counts.
  @take_back(edit app)
}

fn Model.check(edit self, app: App) {
  if app.game.ending == :escaped {
    @best = max(@best else 0, app.game.barrels_out())
    if @is_clean and app.game.barrels_out() >= app.stage().par { @has_star = true }
  }

  expect app.best[app.stage_index] == @best and app.stars[app.stage_index] == @has_star
  expect app.forecast() == if app.feedback.refusal is none { none } else { @forecast(app) }
}

test "U, W, the forecast, the best score and the star agree with a plain model" (seed: u32) {
  set_time_limit(120s)
  actions = [
    Action.paddle(:right),
    :cut_rope,
    :hop(:right),
    :hop(:left),
    :paddle(:left),
    :fill,
    :stopper,
  ]
  var rng = random.new(seed), model = Model {}
  (has_a_head_start, takes_back) = (rng.below(2) == 0, rng.below(2) == 0)
  var app = App(if has_a_head_start { 0 } else { rng.below(stages.size) })
  app.toggle_pause()

  // Random moves almost never make par, so half of the runs begin near The Buttery's stairs.
  if has_a_head_start {
    for action in [Action.hop(:right), :cut_rope, :hop(:left)] { model.act(edit app, action) }
    while app.game.barrels_out() < 2 {
      model.act(edit app, :paddle(:right))
      if takes_back and rng.below(8) == 0 { model.wait_and_take_back(edit app, rng.below(40)) }
      model.wait(edit app)
    }
  }

  for _ in 0..80 {
    if app.game.ending is not none and takes_back {
      model.take_back(edit app)
    } else if app.game.ending is not none {
      app.restart()
      app.toggle_pause()
      model = Model { best: model.best, has_star: model.has_star }
    } else {
      match rng.below(12) {
        0 if takes_back => model.take_back(edit app)
        1 => app.toggle_hurry()
        2..=3 => for _ in 0..rng.below(40) { app.next_frame() }
        4 if takes_back => model.wait_and_take_back(edit app, rng.below(40))
        4..=6 => model.wait(edit app)

        // The earlier actions are the likelier, so that he tends to get somewhere.
        else => model.act(edit app, actions[min(rng.below(7), rng.below(7))])
      }
    }

    model.check(app)
  }
}

test "there's no limit to how many moves can be taken back" {
  var app = App(0)
  for _ in 0..10_001 { app.act(:stopper) }
  for _ in 0..10_001 {
    app.take_back()
    expect app.feedback.taken_back == :move(:stopper)
  }

  app.take_back()
  expect app.feedback == Feedback { nothing_to_take_back: Message { since: 0 } }
    and app.game == Game(stages[0].crypt)
}
