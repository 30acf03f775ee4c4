// Types into the built program, PROGRAM, on a terminal of its own, and checks what it draws.
//
// Keep this to starting, one long attempt and quitting. Test whole screens with a ui.Session.
import exec
import net
import settings
import tasks
import extra/tui

// Plays the program's output on `screen`, which is a terminal emulator, until that shows `text`.
fn wait_for(terminal: net.Conn, edit screen: tui.Pane, text: Str) {
  while not screen.frame(0).text().contains(text) {
    output = tasks.limit_waits(10s, () => terminal.next()) catch _ { none }
    _ = screen.push(output else panic("it didn't show {text}, but {screen.frame(0).text()}"))
  }
}

fn main() {
  program = settings.program("PROGRAM") else panic("PROGRAM isn't set")
  options = exec.Start {
    input: :terminal,
    output: :terminal,
    rows: 24,
    columns: 80,
    input_permit: exec.any_input(),
  }

  :started(child) = exec.start(program, options) else panic("it didn't start")
  terminal = Exec.stream(child, :input) else panic("it has no terminal")
  var screen = tui.Pane.new(80, 24, 0)
  wait_for(terminal, edit screen, "Barrels in the Crypt")
  terminal.add("\r\r\x1b[C".bytes)
  wait_for(terminal, edit screen, "Roped down")

  // About as many moves as a held key makes in a whole attempt, and then all the way back.
  terminal.add(("\x1b[A" + "da".repeat(1500) + "p").bytes)
  wait_for(terminal, edit screen, "Enter resume")
  terminal.add("u".repeat(3001).bytes)
  wait_for(terminal, edit screen, "Took back cutting the rope.")
  terminal.add("uuu".bytes)
  wait_for(terminal, edit screen, "Nothing to take back.")
  terminal.add("\rs".bytes)
  wait_for(terminal, edit screen, "Filling to 3 hands.")
  wait_for(terminal, edit screen, "3 hands. Plugged.")
  terminal.add("\x1bq".bytes)  // Alt-Q
  wait_for(terminal, edit screen, "Quit, and lose everything?")
  terminal.add("y".bytes)

  // Read to the end, since it can't end while the terminal's buffer is full.
  while tasks.limit_waits(10s, () => terminal.next()) is not none {}
  if not exec.wait_for_end(child) is :exited(0) { panic("it didn't end cleanly") }
}
