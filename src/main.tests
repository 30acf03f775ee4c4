// These tests run the real main on a fake terminal. Time is simulated, so waiting takes no time.
import sockets { FakeSignals }
import system { FakeEnv, FakeLog, FakeStdin, FakeStdout }
import unix { FakeTerminal }
import extra/tui

with Env = FakeEnv.new(),
  Log = FakeLog.new(),
  Signals = FakeSignals.new(),
  Stdin = FakeStdin { input: [], stays_open: true },
  Stdout, Console = FakeStdout.new(),
  Terminal = FakeTerminal.new()

test "q quits from the menu, and the terminal is put back" {
  // If the q were lost, the program would rightly keep running.
  run_as_written()
  Stdin.after(1s, "\r")
  Stdin.after(2s, "qq")
  expect main() == 0 and Terminal.mode is :normal
  expect Stdout.out.contains("The Buttery")
}

test "Ctrl-C isn't a success" {
  run_as_written()
  Stdin.after(1s, "\x03")
  expect main() == 130
}

test "Alt-Q only asks, and Ctrl-C doesn't, even while a question shows" {
  run_as_written()
  (key, asks) = each(("", false), ("\x1bq", true))
  Stdin.after(1s, "\r\r")
  Stdin.after(2s, "d{key}")
  Stdin.after(3s, "\x03")
  expect main() == 130 and Stdout.out.contains("everything?") == asks
}

test "the terminal is put back after SIGTERM" {
  run_as_written()  // If the signal were lost, the program would rightly keep running.
  Signals.after(1s, :term)
  _ = main()
  expect Terminal.mode is :normal and Signals.exit_signal == :term
}

test "it says so if there's no terminal" {
  Terminal.attached = false
  expect main() == 1 and Log.lines.any(line => line.contains("can't use the terminal"))
}

// Opens The Buttery, and returns the cells of its picture as they were just before the program
// ended.
fn picture_with(vars: [(Str, Str)]) -> List<tui.Run> {
  run_as_written()
  for (name, value) in vars { Env.vars[name] = value }
  Stdin.after(1s, "\r")
  Stdin.after(2s, "\x03")
  _ = main()

  var screen = tui.Pane.new(80, 24, 0)
  _ = screen.push(Stdout.out.cut_bytes("\x1b[?1049l").0)
  screen.frame(0).runs()[1..21].flat_map(row => row)
}

test "the picture is in color on a terminal with full color or 256 colors" {
  is_full_color = each(true, false)
  runs = picture_with([
    ("TERM", "xterm-256color"),
    ("COLORTERM", if is_full_color { "truecolor" } else { "" }),
  ])
  expect runs.map(run => run.text).join("") == "▀".repeat(80 * 20)
  for color in runs.flat_map(run => [run.style.color, run.style.background]) {
    expect if is_full_color { color is :rgb(_, _, _) } else { color is :numbered(_) }
  }
}

test "the picture is in plain characters on one with 16 colors, or with NO_COLOR set" {
  runs = if each(false, true) {
    picture_with([
      ("TERM", "xterm-256color"),
      ("COLORTERM", each("truecolor", "")),
      ("NO_COLOR", "1"),
    ])
  } else {
    picture_with([("TERM", "xterm")])
  }

  // This is the left wall, and the water beside it.
  expect runs.any(run => run.text.starts_with("##~~~"))
  expect runs.all(run => run.style == tui.Style {})
}
