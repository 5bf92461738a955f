// Types into the built program, PROGRAM, on a terminal of its own, and checks what it draws.
//
// Keep this to what needs the real clock or the real speed. Test whole screens with a ui.Session.
import exec
import net
import settings
import tasks
import extra/tui

// Plays the program's output on `screen`, which is a terminal emulator, until that shows `text`.
fn wait_for(terminal: net.Conn, edit screen: tui.Pane, text: Str) {
  while not screen.frame(0).text().contains(text) {
    output = tasks.limit_waits(10s, () => terminal.next()) catch _ { none }
    _ = screen.push(output else panic("it didn't show {text}, but {screen.frame(0).text()}"))
  }
}

fn main() {
  program = settings.program("PROGRAM") else panic("PROGRAM isn't set")
  options = exec.Start {
    input: :terminal,
    output: :terminal,
    rows: 24,
    columns: 80,
    input_permit: exec.any_input(),
  }

  // To pass arguments, write "{program} ARG" in place of `program`.
  :started(child) = exec.start(program, options) else panic("it didn't start")
  terminal = Exec.stream(child, :input) else panic("it has no terminal")
  var screen = tui.Pane.new(80, 24, 0)
  wait_for(terminal, edit screen, "It doesn't exist yet")

  // The flight has to end by itself, on the real clock.
  terminal.add("\re b \r".bytes)
  wait_for(terminal, edit screen, "Choose which seeds to sow")
  terminal.add("a\rt".bytes)
  wait_for(terminal, edit screen, "Ember brought the parents of #13 together")

  // A very long game still keeps up with the keys. The Escs close whatever is open.
  for season in 3..=1000 {
    terminal.add("\x1b\x1b\r\rabc\r".bytes)
    wait_for(terminal, edit screen, "Season {season}")

    // Its second half is played with a ribbon.
    if season == 500 {
      terminal.add("\x1b\x1ba\trr".bytes)
      wait_for(terminal, edit screen, "Jade's ribbon")
    }
  }

  terminal.add("\x1b\x1b".bytes)
  wait_for(terminal, edit screen, "Jade's ribbon")

  // A flight next door ends by itself too.
  terminal.add("\x1b\x1bnsy\r".bytes)
  wait_for(terminal, edit screen, "Commission 1 is met")

  terminal.add("v".bytes)
  wait_for(terminal, edit screen, "Recorded visits")
  terminal.add("qy".bytes)

  // Read to the end, since it can't end while the terminal's buffer is full.
  while tasks.limit_waits(10s, () => terminal.next()) is not none {}
  if not exec.wait_for_end(child) is :exited(0) { panic("it didn't end cleanly") }
}
