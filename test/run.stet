// Types into the built program, PROGRAM, on a terminal of its own, and checks what it draws.
import exec
import net
import settings
import tasks
import extra/tui

// Plays the program's output on `screen`, which is a terminal emulator, until that shows `text`.
fn wait_for(terminal: net.Conn, edit screen: tui.Pane, text: Str) {
  while not screen.frame(0).text().contains(text) {
    output = tasks.limit_waits(10s, () => terminal.next()) catch _ { none }
    _ = screen.push(output else panic("it didn't show {text}, but {screen.frame(0).text()}"))
  }
}

fn main() {
  program = settings.program("PROGRAM") else panic("PROGRAM isn't set")
  options = exec.Start {
    input: :terminal,
    output: :terminal,
    rows: 24,
    columns: 80,
    settings: [
      exec.EnvVar { name: "TERM", value: "xterm-256color" },
      exec.EnvVar { name: "COLORTERM", value: "truecolor" },
      exec.EnvVar { name: "NO_COLOR", value: "" },
    ],
    input_permit: exec.any_input(),
  }

  :started(child) = exec.start(program, options) else panic("it didn't start")
  terminal = Exec.stream(child, :input) else panic("it has no terminal")
  var screen = tui.Pane.new(80, 24, 0)
  wait_for(terminal, edit screen, "Space takes off")
  terminal.add(" a".bytes)
  wait_for(terminal, edit screen, "dozing, view 1s old")

  // A painting soon fills the terminal's buffer, so reading nothing stalls it.
  _ = tasks.sleep(2s)
  wait_for(terminal, edit screen, "The terminal fell behind")
  wait_for(terminal, edit screen, "Enter flies on")

  // Q does nothing on this pause, so it takes Enter and an ordinary pause to give up.
  terminal.add("q\rqq".bytes)
  wait_for(terminal, edit screen, "You gave up")
  wait_for(terminal, edit screen, "Q quit")
  terminal.add("q".bytes)
  wait_for(terminal, edit screen, "Q again quits")
  terminal.add("q".bytes)

  // Read to the end, since it can't end while the terminal's buffer is full.
  while tasks.limit_waits(10s, () => terminal.next()) is not none {}
  if not exec.wait_for_end(child) is :exited(0) { panic("it didn't end cleanly") }
}
