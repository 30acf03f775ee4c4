// A player at the keyboard, for the tests in this folder. A Session runs the view with no terminal.
import extra/term_ui as ui
import extra/tui
import ../app { App, StageNumber, frame_time }
import ../view { show }

pub const left = "\x1b[D"
pub const right = "\x1b[C"
pub const up = "\x1b[A"
pub const down = "\x1b[B"

pub data Player { app: App, session: ui.Session }

// Chooses a crypt from the menu.
pub fn Player.new(number: StageNumber) -> Player {
  var player = Player { app: App(), session: ui.Session((80, 24)) }
  _ = player.press(down.repeat(number) + "\r")
  player
}

pub fn Player.frame(edit self) -> tui.Frame {
  edit shown = @app
  @session.render((edit provider) => with ui.View = edit provider { show(edit shown, false) })
}

pub fn Player.screen(edit self) -> Text { @frame().text() }

// Returns the screen after the keys.
pub fn Player.press(edit self, keys: Str) -> Text {
  @session.send_keys(keys)
  @screen()
}

// The terminal sends Esc and then the key, and main reads those as two keys.
pub fn Player.press_with_alt(edit self, key: Str) -> Text {
  @session.send_keys("\x1b{key}", uses_alt: false)
  @screen()
}

// Presses each key half a second after the one before. Returns the screen after the last.
pub fn Player.play(edit self, keys: [Str]) -> Text {
  for key in keys {
    for _ in 0..10 { @app.next_frame() }
    _ = @press(key)
  }

  @screen()
}

pub fn Player.wait(edit self, frames: Int) {
  for _ in 0..frames {
    @session.advance(frame_time)
    _ = @screen()
  }
}

// Paddles to the right until the attempt is over.
pub fn Player.paddle_out(edit self) {
  while @app.game.ending is none {
    _ = @press("ddf")
    for _ in 0..20 { @app.next_frame() }
  }
}

// Presses W, and lets the wait finish, which has to take under two seconds. Returns the tick that
// it ended at.
pub fn Player.wait_for_the_way(edit self) -> Int {
  _ = @press("w")
  for _ in 0..39 {
    if not @screen().contains("You're waiting") { return @app.game.ticks }
    @wait(1)
  }

  panic("he's still waiting")
}

pub fn Player.is_paused_at(edit self, ticks: Int) -> Bool {
  @wait(4)
  @app.game.ticks == ticks and @screen().contains("Paused.  Enter resume")
}

// Begins a crypt, and plays the keys.
pub fn after_keys(number: StageNumber, keys: [Str]) -> Player {
  var player = Player(number)
  _ = player.press("\r")
  _ = player.play(keys)
  player
}
