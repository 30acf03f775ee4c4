// Plays at random beside a plain model of refusals and of W's answers.
import random
import ../app { App }
import ../crypts { stages }
import ../forecast { forecast_for }
import ../game { Action, Game, Refusal }
import ../walkthroughs { follow, walkthroughs }
import ../words { explanation }
import ./player { Player, Screen, key_for }

fn try_out(take game: Game, action: Action) -> Refusal? {
  game.act(action) catch refusal { return refusal }
  none
}

// The barrel that the words of that move's refusal would be about.
fn spoken_of(game: Game, action: Action) -> Size? {
  refusal = try try_out(game, action)
  if refusal is :stuck(barrel_index, _) { return barrel_index }
  is_his = explanation(game, refusal).lower_ascii().contains("this barrel")
  if is_his { game.barrel_in(game.keeper) } else { none }
}

// A plain model of what the screen says about a refused move, which it tries again at every frame,
// and of W's answers. `idle_frames` is how much longer it says that there's nothing to wait for.
type Watcher {
  refused: Action? = none,
  frames_left: Int = 0,
  first_barrel: Size? = none,
  idle_frames: Int = 0,
}

fn Watcher.act(edit self, edit player: Player, action: Action) {
  game = player.app.game
  self = if try_out(game, action) is none {
    Watcher {}
  } else {
    Watcher { refused: action, frames_left: 61, first_barrel: spoken_of(game, action) }
  }

  _ = player.press(key_for(action))
}

// W always answers: with the move, with why it can't be waited for, or that there's none.
fn Watcher.wait(edit self, edit player: Player) {
  var game = copy player.app.game, mode = player.app.mode
  match @refused {
    some(action) if action is :hop(_) | :paddle(_) => {
      if forecast_for(game, action) is :safe(ticks) {
        for _ in 0..ticks { game.tick() }
        game.act(action)
        (self, mode) = (Watcher {}, :playing)
      } else {
        (@frames_left, @first_barrel) = (61, spoken_of(game, action))
      }
    }
    else => @idle_frames = 61
  }

  _ = player.wait_for_the_way()
  expect player.app.game == game and player.app.mode == mode
}

fn Watcher.take_back(edit self, edit player: Player) {
  if player.app.game.ticks == 0 { return }
  _ = player.press("u\r")
  self = Watcher {}
}

fn Watcher.next_frame(edit self, edit app: App) {
  barrel = if @refused is some(action) { spoken_of(app.game, action) } else { none }
  app.next_frame()
  @frames_left -= 1
  @idle_frames -= 1
  for named in [@first_barrel, barrel] {
    if named is some(barrel_index) and app.game.places[barrel_index] is :sunk(_) {
      @frames_left = 0
    }
  }
}

fn Watcher.check(self, edit player: Player) {
  game = player.app.game
  if game.ending is not none { return }

  Screen { message: said, forecast, .. } = player.screen()
  var words = ""
  if @refused is some(action) and @frames_left > 0 {
    words = "The way is open."
    if try_out(game, action) is some(refusal) { words = explanation(game, refusal) }
  }

  idle = if @idle_frames > 0 { "Nothing to wait for." } else { "" }
  expect said.trim_suffix("Time hurries by…").trim() == "{idle} {words}".trim()
  expect (forecast != "") == (words != "" and @refused is some(:hop(_) | :paddle(_)))
  expect (forecast == "W goes now") == (words == "The way is open.")
}

test "whatever the screen says about a refused move is true, and W always answers" (seed: u32) {
  set_time_limit(120s)
  actions = [
    Action.paddle(:right),
    :stopper,
    :hop(:right),
    :cut_rope,
    :fill,
    :hop(:left),
    :paddle(:left),
  ]
  var rng = random.new(seed), watcher = Watcher {}
  stage_index = rng.below(stages.size)
  var player = Player(stage_index)
  player.session.resize((80, 4))  // It's quicker with no picture.
  _ = player.press("\r")
  follow(
    edit player,
    walkthroughs[stage_index].first_bytes(rng.below(walkthroughs[stage_index].size)),
  )

  for _ in 0..28 {
    if player.app.game.ending is not none { return }
    match rng.below(14) {
      0 => _ = player.press("f")
      1 => _ = player.press("p\r")
      2 => watcher.take_back(edit player)
      3..=5 => watcher.wait(edit player)
      else => watcher.act(edit player, actions[min(rng.below(7), rng.below(7))])
    }

    watcher.check(edit player)
    for _ in 0..min(rng.below(90), rng.below(90)) {
      watcher.next_frame(edit player.app)
      watcher.check(edit player)
    }
  }
}
