// What the screen shows, and what each key does.
import bytes { encode_to, try_decode }
import extra/term_ui as ui
import extra/tui { Key, Style }
import ./app { App, Question, frame_time }
import ./crypts { stages }
import ./game { Action, Ending, full_breath }
import ./scene
import ./words {
  ending_text, explanation, forecast_text, hands, is_his_stopper_out, premise, question_text,
  taken_back_text, underfoot,
}

const title_style = Style { color: :yellow, bold: true }
const alarm_style = Style { color: :red, bold: true }
const help_style = Style { dim: true }

// A slow terminal skips frames, so a wait that has taken this long is finished at once.
const longest_wait = 1.7s

// A key that comes this soon after an Esc was pressed with Alt.
const alt_gap = 20ms

pub const action_keys: List<(Key, Action)> = [
  (:left, :hop(:left)),
  (:right, :hop(:right)),
  (:char('a'), :paddle(:left)),
  (:char('A'), :paddle(:left)),
  (:char('d'), :paddle(:right)),
  (:char('D'), :paddle(:right)),
  (:down, :stopper),
  (:char('s'), :fill),
  (:char('S'), :fill),
  (:up, :cut_rope),
]

pub fn show(edit app: App, has_colors: Bool) {
  if app.highlighted == app.number {
    show_crypt(app, has_colors)
  } else {
    show_crypt(App(app.highlighted), has_colors)
  }

  if app.question is some(question) { return ask(edit app, question) }
  if app.mode == :menu { return menu(edit app) }

  if app.game.ending is some(ending) {
    after_attempt(edit app, ending)
  } else if app.mode == :paused {
    ui.with_size(height: :fit, (columns, _) => pause(edit app, columns))
  } else {
    play(edit app)
  }

  if is_typed('u') { app.take_back() }
  if is_typed('r') { app.ask_to_restart() }
  if is_typed('q') or ui.is_pressed(:escape) { app.open_menu() }
  if ui.every("frame", frame_time) { app.next_frame() }
}

fn is_typed(letter: Char) -> Bool {
  ui.is_pressed(:char(letter)) or ui.is_pressed(:char(letter.upper_ascii()))
}

fn show_crypt(app: App, has_colors: Bool) {
  header(app)
  ui.canvas((edit frame) => {
    var picture = scene.paint(app.game, app.motion, app.focus, frame.columns, frame.rows * 2)
    if app.refusal() is some(:stuck(number, _)) and app.motion.frame / 5 % 2 == 0 {
      scene.point_out(edit picture, app.motion.barrels[number])
    }

    picture.show(edit frame, has_colors)
  })
}

fn header(app: App) {
  ui.row(gap: 3, () => {
    ui.label("{app.number + 1}. {app.stage().name}", style: title_style)
    ui.spacer()
    hands_left = app.game.mark - app.game.last_level()
    ui.label(
      "Red mark: {hands(hands_left)} to go",
      style: if hands_left <= 2 { alarm_style } else { Style {} },
    )
    ui.label("Barrels out: {app.game.barrels_out()} (par {app.stage().par})")
  })
}

// A box over the picture, which stays where it is during play.
fn dialog(name: Str, children: fn()) {
  ui.column(height: :fixed(3), () => {})
  ui.dialog(name, "Barrels in the Crypt", width: :fixed(62), gap: 1, children)
}

fn ask(edit app: App, question: Question) {
  dialog("question", () => {
    ui.label(question_text(question), style: alarm_style, align: :center)
    ui.label("Y means yes. Any other key means no.", align: :center)
  })

  // Alt and a key arrive as Esc and that key. So the question stays for a moment after an Esc, and
  // takes that key too, which would otherwise go on to do its usual job.
  ui.with_state("answer", "", false, try_decode<Bool>, encode_to<Bool>, (edit is_after_escape) => {
    ui.intercept_keys(event => {
      match event {
        :key(:char('c'), :ctrl) => return false
        :key(:escape, _) if not is_after_escape => is_after_escape = true
        :key(:char('y' | 'Y'), :plain) if not is_after_escape => match question {
          :quit => ui.quit()
          :restart => app.restart()
        }
        :key(_, _) => app.answer_no()
        else => return false
      }

      true
    })

    if is_after_escape and ui.after("alt", alt_gap) { app.answer_no() }
    if app.question is none { is_after_escape = false }
  })
}

fn menu(edit app: App) {
  dialog("menu", () => {
    ui.text(premise)
    ui.column(() => {
      for number, stage in stages {
        result = if app.best[number] is some(score) { "{score} of {stage.par}" } else { "-" }
        star = if app.stars[number] { "★" } else { " " }
        line = " {number + 1}. {stage.name.pad_end(20)} {result.pad_start(7)} {star} "
        style = Style { reverse: number == app.highlighted }
        ui.label(line + attempt_mark(app, number), style, align: :center)
      }
    })

    ui.label(
      "Barrels brought out: {app.total_score()} of {stages.sum(stage => stage.par)}",
      style: title_style,
      align: :center,
    )
    if app.is_under_way() { fate_of_attempt(app) }
    ui.label("↑↓ choose  Enter play  Q quit", style: help_style, align: :center)

    if ui.is_pressed(:up) { app.select(-1) }
    if ui.is_pressed(:down) { app.select(1) }
    if ui.is_pressed(:enter) { app.close_menu() }
    if is_typed('q') and not app.ask_to_quit() { ui.quit() }
  })
}

// The other crypts get spaces of the same width, which keeps the list lined up.
fn attempt_mark(app: App, number: Size) -> Text {
  if not app.is_under_way() { return "" }
  mark = " under way "
  if number == app.number { mark } else { " ".repeat(mark.size) }
}

fn fate_of_attempt(app: App) {
  (verb, style) = if app.highlighted == app.number {
    ("resumes", Style {})
  } else {
    ("drops", alarm_style)
  }

  ui.label("Enter {verb} your attempt at {app.stage().name}.", style, align: :center)
}

fn pause(edit app: App, columns: Size) {
  if app.has_begun and taken_back_text(app.game, app.feedback) is not none {
    status(app)
  } else {
    ui.text(app.stage().briefing)
  }

  ui.label(pause_help(app), style: title_style)

  if ui.is_pressed(:enter) or is_typed('p') { app.toggle_pause() }
  middle = scene.window_middle(app.game, app.focus, columns)
  if ui.is_pressed(:left) { app.look(:left, middle) }
  if ui.is_pressed(:right) { app.look(:right, middle) }
}

// Until an attempt is begun, U leaves the briefing where it is, and answers in this row.
fn pause_help(app: App) -> Text {
  verb = if app.has_begun { "resume" } else { "begin" }
  keys = "Enter {verb} (or P)  ←→ look around"
  if not app.has_begun and taken_back_text(app.game, app.feedback) is some(answer) {
    "{answer}  {keys}  R restart  Q menu"
  } else {
    "Paused.  {keys}  U take back  R restart  Q menu"
  }
}

// Two rows: his barrel, and then his breath and what came of the last key.
fn status(app: App) {
  ui.label(underfoot(app.game))
  ui.row(height: :fixed(1), gap: 1, () => {
    if app.game.breath < full_breath {
      ui.label("Breath {"o".repeat(app.game.breath.ceil_div(6))}", style: alarm_style)
    }

    if taken_back_text(app.game, app.feedback) is some(answer) {
      ui.label(answer, style: title_style)
    }

    if app.feedback.nothing_to_wait_for is not none {
      ui.label("Nothing to wait for.", style: title_style)
    }

    if app.refusal() is some(refusal) {
      ui.label(explanation(app.game, refusal), style: title_style)
    } else if app.is_way_open() {
      ui.label("The way is open.", style: title_style)
    } else if app.mode == :hurrying {
      ui.label("Time hurries by…")
    } else if app.mode is :waiting(_) {
      ui.label("You're waiting for the way to open.")
    }
  })
}

fn play(edit app: App) {
  status(app)
  play_help(app)

  for (key, action) in action_keys {
    if ui.is_pressed(key) { app.act(action) }
  }

  if is_typed('f') { app.toggle_hurry() }
  if is_typed('w') { app.begin_wait() }
  if is_typed('p') { app.toggle_pause() }
  if app.mode is :waiting(_) and ui.after("wait", longest_wait) { app.finish_wait() }
}

// The two rows above can be full, so a forecast shares this one with shorter names for the keys.
fn play_help(app: App) {
  ui.row(gap: 2, () => {
    if app.forecast() is some(forecast) {
      stopper = if is_his_stopper_out(app.game) { "plug" } else { "pull" }
      ui.label(forecast_text(forecast), style: title_style)
      ui.label("←→ hop AD paddle ↓ {stopper} S fill ↑ cut F hurry U back P pause", help_style)
    } else {
      ui.label(
        "←→ hop  A D paddle  ↓ stopper  S fill  ↑ cut  F hurry  W wait  U back  P pause",
        style: help_style,
      )
    }
  })
}

fn after_attempt(edit app: App, ending: Ending) {
  is_out = ending == :escaped
  ui.label(ending_text(ending), style: if is_out { title_style } else { alarm_style })
  score = app.game.score().with_noun("barrel", "barrels")
  star = if app.earns_a_star() { " You earn a star! ★" } else { "" }
  ui.label("Score: {score}. Par is {app.stage().par}.{star}")
  next = if is_out { "go on" } else { "try again" }
  ui.label("Enter {next}  U take back  R restart  Q menu", style: help_style)

  if ui.is_pressed(:enter) { app.carry_on() }
}
