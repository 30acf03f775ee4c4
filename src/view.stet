// How each screen is laid out.
import extra/term_ui as ui
import extra/tui { Style }
import ./app { App, Question, frame_time }
import ./crypts { stages }
import ./game { Ending, full_breath }
import ./keys
import ./scene
import ./words {
  ending_text, explanation, forecast_text, hands, is_his_barrel_unplugged, premise, question_text,
  taken_back_text, underfoot,
}

const title_style = Style { color: :yellow, bold: true }
const alarm_style = Style { color: :red, bold: true }
const help_style = Style { dim: true }

// Below the picture there are this many rows of text, in play, in a pause and after the end.
const text_rows = 3

// A slow terminal skips frames, so a wait that has taken this long is finished at once.
const longest_wait = 1.7s

pub fn show(edit app: App, has_colors: Bool) {
  if app.highlighted == app.stage_index {
    show_crypt(app, has_colors)
  } else {
    show_crypt(App(app.highlighted), has_colors)
  }

  if app.question is some(question) { return ask(edit app, question) }
  if app.mode == :menu { return menu(edit app) }

  if app.game.ending is some(ending) {
    after_attempt(edit app, ending)
  } else if app.mode == :paused {
    ui.with_size(height: :fit, (columns, _) => pause(edit app, columns))
  } else {
    play(edit app)
  }

  keys.in_any_attempt(edit app)
  if ui.every("frame", frame_time) { app.next_frame() }
}

fn show_crypt(app: App, has_colors: Bool) {
  header(app)
  ui.canvas((edit frame) => {
    var picture = scene.paint(app.game, app.motion, app.focus, frame.columns, frame.rows * 2)
    if app.refusal() is some(:stuck(barrel_index, _)) and app.motion.frame / 5 % 2 == 0 {
      scene.point_out(edit picture, app.motion.barrels[barrel_index])
    }

    picture.show(edit frame, has_colors)
  })
}

fn header(app: App) {
  ui.row(gap: 3, () => {
    ui.label("{app.stage_index + 1}. {app.stage().name}", style: title_style)
    ui.spacer()
    hands_left = app.game.mark - app.game.last_level()
    ui.label(
      "Red mark: {hands(hands_left)} to go",
      style: if hands_left <= 2 { alarm_style } else { Style {} },
    )
    ui.label("Barrels out: {app.game.barrels_out()} (par {app.stage().par})")
  })
}

// A box over the picture.
fn dialog(name: Str, children: fn()) {
  // The picture fills whatever room is left, so without these blank rows it would grow and shift.
  ui.column(height: :fixed(text_rows), () => {})
  ui.dialog(name, "Barrels in the Crypt", width: :fixed(62), gap: 1, children)
}

fn ask(edit app: App, question: Question) {
  dialog("question", () => {
    ui.label(question_text(question), style: alarm_style, align: :center)
    ui.label(keys.question_help, align: :center)
  })

  keys.at_question(edit app, question)
}

fn menu(edit app: App) {
  dialog("menu", () => {
    ui.text(premise)
    ui.column(() => {
      for stage_index, stage in stages {
        result = if app.best[stage_index] is some(score) { "{score} of {stage.par}" } else { "-" }
        star = if app.stars[stage_index] { "★" } else { " " }
        line = " {stage_index + 1}. {stage.name.pad_end(20)} {result.pad_start(7)} {star} "
        style = Style { reverse: stage_index == app.highlighted }
        ui.label(line + attempt_mark(app, stage_index), style, align: :center)
      }
    })

    ui.label(
      "Barrels brought out: {app.total_score()} of {stages.sum(stage => stage.par)}",
      style: title_style,
      align: :center,
    )
    if app.is_under_way() { fate_of_attempt(app) }
    ui.label(keys.menu_help, style: help_style, align: :center)
    keys.in_menu(edit app)
  })
}

// The other crypts get spaces of the same width, which keeps the list lined up.
fn attempt_mark(app: App, stage_index: Size) -> Text {
  if not app.is_under_way() { return "" }
  mark = " under way "
  if stage_index == app.stage_index { mark } else { " ".repeat(mark.size) }
}

fn fate_of_attempt(app: App) {
  (verb, style) = if app.highlighted == app.stage_index {
    ("resumes", Style {})
  } else {
    ("drops", alarm_style)
  }

  ui.label("Enter {verb} your attempt at {app.stage().name}.", style, align: :center)
}

// U's answer comes with the gauges, in place of the briefing. But until an attempt is begun the
// briefing stays, so the answer takes its room from the last row.
fn pause(edit app: App, columns: Size) {
  answer = taken_back_text(app.game, app.feedback)
  if answer is not none and app.has_begun { status(app) } else { ui.text(app.stage().briefing) }

  (lead, names_u) = if answer is some(said) and not app.has_begun {
    (said, false)
  } else {
    ("Paused.", true)
  }

  ui.label("{lead}  {keys.pause_help(app.has_begun, names_u)}", style: title_style)
  keys.in_pause(edit app, columns)
}

// Two rows: his barrel, and then his breath and what came of the last key.
fn status(app: App) {
  ui.label(underfoot(app.game))
  ui.row(height: :fixed(1), gap: 1, () => {
    if app.game.breath < full_breath {
      ui.label("Breath {"o".repeat(app.game.breath.ceil_div(6))}", style: alarm_style)
    }

    if taken_back_text(app.game, app.feedback) is some(answer) {
      ui.label(answer, style: title_style)
    }

    if app.feedback.nothing_to_wait_for is not none {
      ui.label("Nothing to wait for.", style: title_style)
    }

    if app.refusal() is some(refusal) {
      ui.label(explanation(app.game, refusal), style: title_style)
    } else if app.is_way_open() {
      ui.label("The way is open.", style: title_style)
    } else if app.mode == :hurrying {
      ui.label("Time hurries by…")
    } else if app.mode is :waiting(_) {
      ui.label("You're waiting for the way to open.")
    }
  })
}

fn play(edit app: App) {
  status(app)

  // The two rows above can be full, so a forecast shares the help's.
  ui.row(gap: 2, () => {
    forecast = app.forecast()
    if forecast is some(shown) { ui.label(forecast_text(shown), style: title_style) }
    ui.label(
      keys.play_help(forecast is not none, is_his_barrel_unplugged(app.game)),
      style: help_style,
    )
  })

  keys.in_play(edit app)
  if app.mode is :waiting(_) and ui.after("wait", longest_wait) { app.finish_wait() }
}

fn after_attempt(edit app: App, ending: Ending) {
  is_out = ending == :escaped
  ui.label(ending_text(ending), style: if is_out { title_style } else { alarm_style })
  score = app.game.score().with_noun("barrel", "barrels")
  star = if app.earns_a_star() { " You earn a star! ★" } else { "" }
  ui.label("Score: {score}. Par is {app.stage().par}.{star}")
  ui.label(keys.ending_help(is_out), style: help_style)
  keys.after_ending(edit app)
}
