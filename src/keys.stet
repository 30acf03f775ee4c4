// What each key does on each screen, and the help that names them. view.stet calls a screen's
// function as it draws that screen. While a dialog is open, only shortcuts that are read inside it
// count.
import bytes { encode_to, try_decode }
import extra/term_ui as ui
import extra/tui { Key }
import ./app { App, Question }
import ./game { Action }
import ./scene { window_middle }

// A key that comes this soon after an Esc was pressed with Alt.
const alt_gap = 20ms

// A letter does the same with Caps Lock on, so this tries both a key and its capital.
fn any_spelling(key: Key, matches: fn(Key) -> Bool) -> Bool {
  matches(key) or (key is :char(letter) and matches(:char(letter.upper_ascii())))
}

fn is_pressed(key: Key) -> Bool { any_spelling(key, spelling => ui.is_pressed(spelling)) }

pub const menu_help = "↑↓ choose  Enter play  Q quit"

pub fn in_menu(edit app: App) {
  if is_pressed(:up) { app.select(-1) }
  if is_pressed(:down) { app.select(1) }
  if is_pressed(:enter) { app.close_menu() }
  if is_pressed(:char('q')) and not app.ask_to_quit() { ui.quit() }
}

// These work in play, in a pause and after the end.
pub fn in_any_attempt(edit app: App) {
  if is_pressed(:char('u')) { app.take_back() }
  if is_pressed(:char('r')) { app.ask_to_restart() }
  if is_pressed(:char('q')) or is_pressed(:escape) { app.open_menu() }
}

pub const action_keys: List<(Key, Action)> = [
  (:left, :hop(:left)),
  (:right, :hop(:right)),
  (:char('a'), :paddle(:left)),
  (:char('d'), :paddle(:right)),
  (:down, :stopper),
  (:char('s'), :fill),
  (:up, :cut_rope),
]

// Beside a forecast, which names W itself, there's only room for shorter words.
pub fn play_help(is_beside_a_forecast: Bool, is_unplugged: Bool) -> Text {
  (gap, paddle, stopper, wait) = if is_beside_a_forecast {
    (" ", "AD", if is_unplugged { "plug" } else { "pull" }, "")
  } else {
    ("  ", "A D", "stopper", "W wait  ")
  }

  "←→ hop{gap}{paddle} paddle{gap}↓ {stopper}{gap}S fill{gap}↑ cut{gap}"
    + "F hurry{gap}{wait}U back{gap}P pause"
}

pub fn in_play(edit app: App) {
  for (key, action) in action_keys {
    if is_pressed(key) { app.act(action) }
  }

  if is_pressed(:char('f')) { app.toggle_hurry() }
  if is_pressed(:char('w')) { app.begin_wait() }
  if is_pressed(:char('p')) { app.toggle_pause() }
}

pub fn pause_help(has_begun: Bool, names_u: Bool = true) -> Text {
  verb = if has_begun { "resume" } else { "begin" }
  take_back = if names_u { "U take back  " } else { "" }
  "Enter {verb} (or P)  ←→ look around  {take_back}R restart  Q menu"
}

pub fn in_pause(edit app: App, columns: Size) {
  if is_pressed(:enter) or is_pressed(:char('p')) { app.toggle_pause() }
  middle = window_middle(app.game, app.focus, columns)
  if is_pressed(:left) { app.look(:left, middle) }
  if is_pressed(:right) { app.look(:right, middle) }
}

pub fn ending_help(is_out: Bool) -> Text {
  next = if is_out { "go on" } else { "try again" }
  "Enter {next}  U take back  R restart  Q menu"
}

pub fn after_ending(edit app: App) {
  if is_pressed(:enter) { app.carry_on() }
}

pub const question_help = "Y means yes. Any other key means no."

pub fn at_question(edit app: App, question: Question) {
  is_yes = yes_or_no() else return
  if not is_yes { return app.answer_no() }
  match question {
    :quit => ui.quit()
    :restart => app.restart()
  }
}

// Takes every key but Ctrl-C. Returns true for Y, false for any other, and none until there's an
// answer.
//
// Alt and a key arrive as Esc and that key. So an Esc is only an answer after a moment, and a key
// that comes in that time is taken with it, instead of going on to do its usual job.
fn yes_or_no() -> Bool? {
  var is_yes: Bool? = none
  ui.with_state("answer", "", false, try_decode<Bool>, encode_to<Bool>, (edit is_after_escape) => {
    ui.intercept_keys(event => {
      match event {
        :key(:char('c'), :ctrl) => return false
        :key(:escape, _) if not is_after_escape => is_after_escape = true
        :key(key, :plain) if not is_after_escape =>
          is_yes = any_spelling(:char('y'), yes => key == yes)
        :key(_, _) => is_yes = false
        else => return false
      }

      true
    })

    if is_after_escape and ui.after("alt", alt_gap) { is_yes = false }
    if is_yes is not none { is_after_escape = false }
  })

  is_yes
}
