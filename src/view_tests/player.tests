// A player at the keyboard, for the tests in this folder. A Session runs the view with no terminal.
import extra/term_ui as ui
import extra/tui
import ../app { App, StageIndex, frame_time }
import ../crypts { stages }
import ../game { Action, Game }
import ../view { show }
import ../walkthroughs { Walker }

pub const left = "\x1b[D"
pub const right = "\x1b[C"
pub const up = "\x1b[A"
pub const down = "\x1b[B"

pub table key_for(action: Action) -> Str {
  :hop(:left)     => left
  :hop(:right)    => right
  :paddle(:left)  => "a"
  :paddle(:right) => "d"
  :stopper        => down
  :fill           => "s"
  :cut_rope       => up
}

// What the player sees. There's a header, the picture, and three rows of text, which are named for
// what they hold in play. `message` is the middle one without the breath gauge, and `forecast` is
// whatever comes before the keys in the last.
pub data Screen {
  text: Text,
  header: Text,
  picture: List<Text>,
  gauge_row: Text,
  message_row: Text,
  help_row: Text,
  message: Text,
  forecast: Text,
}

fn Screen.new(frame: tui.Frame) -> Screen {
  text = frame.text()
  var rows = text.lines().map(line => Text(line))
  rows.grow_to(frame.rows, "")
  [header, .., gauge_row, message_row, help_row] = rows else panic("the screen has too few rows")
  message: Text = if message_row.strip_prefix("Breath ") is some(rest) {
    rest.cut(' ').1 else ""
  } else {
    message_row
  }

  Screen {
    text,
    header,
    picture: rows[1..rows.size - 3],
    gauge_row,
    message_row,
    help_row,
    message,
    forecast: help_row.cut_text("←→").0.trim(),
  }
}

pub fn Screen.contains(self, words: Str) -> Bool { @text.contains(words) }

pub fn Screen.says(self, message: Str, forecast: Str = "") -> Bool {
  @message == message and @forecast == forecast
}

pub fn Screen.says_nothing(self) -> Bool { @says("") }

// The crypts that the menu marks as having an attempt under way.
pub fn Screen.marked(self) -> List<Text> { @crypts_beside("under way") }

pub fn Screen.starred(self) -> List<Text> { @crypts_beside("★") }

fn Screen.crypts_beside(self, mark: Str) -> List<Text> {
  lines = @text.lines().filter(line => line.contains(mark))
  stages.map(stage => stage.name).filter(name => lines.any(line => line.contains(name)))
}

pub data Player { app: App, session: ui.Session, has_colors: Bool = false }

// Sits down to a game at whatever point it has got to, on a screen of 80 by 24.
pub fn Player.facing(take app: App) -> Player { Player { app, session: ui.Session((80, 24)) } }

// Chooses a crypt from the menu.
pub fn Player.new(stage_index: StageIndex) -> Player {
  var player = Player.facing(App())
  _ = player.press(down.repeat(stage_index) + "\r")
  player
}

pub fn Player.frame(edit self) -> tui.Frame {
  has_colors = @has_colors
  edit shown = @app
  @session.render((edit provider) => with ui.View = edit provider { show(edit shown, has_colors) })
}

pub fn Player.screen(edit self) -> Screen { Screen(@frame()) }

// Returns the screen after the keys.
pub fn Player.press(edit self, keys: Str) -> Screen {
  @session.send_keys(keys)
  @screen()
}

// The terminal sends Esc and then the key, and main reads those as two keys.
pub fn Player.press_with_alt(edit self, key: Str) -> Screen {
  @session.send_keys("\x1b{key}", uses_alt: false)
  @screen()
}

// Lets time pass on the terminal's own clock, and draws every frame.
pub fn Player.wait(edit self, frames: Int) {
  for _ in 0..frames {
    @session.advance(frame_time)
    _ = @frame()
  }
}

// This and the next two run the game on without drawing it, which is much quicker.
pub fn Player.run_for(edit self, frames: Int) {
  for _ in 0..frames { @app.next_frame() }
}

// `ticks` is in tenths of a second since the attempt was begun.
pub fn Player.run_to(edit self, ticks: Int) {
  while @app.game.ticks < ticks and @app.game.ending is none { @app.next_frame() }
  expect @app.game.ticks == ticks
}

pub fn Player.run_to_the_end(edit self) {
  while @app.game.ending is none { @app.next_frame() }
}

pub fn Player.screen_at(edit self, ticks: Int) -> Screen {
  @run_to(ticks)
  @screen()
}

// Presses each key half a second after the one before. Returns the screen after the last.
pub fn Player.play(edit self, keys: [Str]) -> Screen {
  for key in keys {
    @run_for(10)
    _ = @press(key)
  }

  @screen()
}

pub Player is Walker {
  fn attempt(self) -> read Game { @app.game }
  fn step(edit self) { @run_for(1) }

  fn try_next(edit self, action: Action) -> Bool {
    @run_for(500 / frame_time.ms())
    _ = @press(key_for(action))
    @app.refusal() is none
  }
}

// Paddles to the right until the attempt is over.
pub fn Player.paddle_out(edit self) {
  while @app.game.ending is none {
    _ = @press("ddf")
    @run_for(20)
  }
}

// Presses W, and lets the wait finish, which has to take under two seconds. Returns the tick that
// it ended at.
pub fn Player.wait_for_the_way(edit self) -> Int {
  _ = @press("w")
  for _ in 0..39 {
    if not @screen().contains("You're waiting") { return @app.game.ticks }
    @wait(1)
  }

  panic("he's still waiting")
}

pub fn Player.is_paused_at(edit self, ticks: Int) -> Bool {
  @wait(4)
  @app.game.ticks == ticks and @screen().contains("Paused.  Enter resume")
}

// Begins a crypt, and plays the keys.
pub fn after_keys(stage_index: StageIndex, keys: [Str]) -> Player {
  var player = Player(stage_index)
  _ = player.press("\r")
  _ = player.play(keys)
  player
}

// At 3.5 seconds into The Buttery, he has just been refused a paddle over the sill.
pub fn refused_at_the_sill() -> Player {
  player = after_keys(0, [right, up, left, "d", "d", "d", "d"])
  expect player.app.game.berth(0).level == 8
  player
}

// At 2 seconds into The Low Arch, he has just been refused a paddle under it.
pub fn refused_at_the_arch() -> Player { after_keys(1, ["d", "d", "d", "d"]) }

// Three seconds into The Buttery, on the empty barrel with its rope cut.
pub fn partway_through() -> Player {
  var player = Player(0)
  _ = player.press("\r{right}{up}")
  player.wait(60)
  player
}

// Each is a key, and then a number of frames to wait.
pub type Moves = List<(u8, u8)> where it.size <= 8

// Begins a crypt, and makes the moves. They're over too soon for the attempt to be lost.
pub fn after_moves(stage_index: StageIndex, moves: Moves) -> Player {
  keys = [left, right, up, down, "s", "a", "d", "f", "p"]
  var player = Player(stage_index)
  _ = player.press("\r")
  for (choice, frames) in moves {
    _ = player.press(keys[choice % keys.size])
    player.run_for(frames % 4)
  }

  player
}

// Expects 20 rows of picture between the header and three whole rows of text.
pub fn expect_to_fit(app: App) {
  has_colors = each(false, true)
  var player = Player { ..Player.facing(app), has_colors }
  text = player.screen().text
  lines = text.lines()
  expect lines.size == 24 and not text.replace("hurries by…", "").contains("…")
  if has_colors { expect lines.count(line => line == "▀".repeat(80)) == 20 }
}
