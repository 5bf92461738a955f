// Meets all 999 commissions by hand in the built program, PROGRAM, and then sows what they earned.
//
// It takes a minute or two: stet build && PROGRAM=tmp/main stet run slow/commissions.stet
import exec
import net
import settings
import tasks
import extra/tui
import /src/commissions { Commission }
import /src/garden { Cell }

// Types the keys, and plays the output on `screen` until that shows `text`.
fn press(terminal: net.Conn, edit screen: tui.Pane, keys: Str, text: Str) {
  terminal.add(keys.bytes)
  while not screen.frame(0).text().contains(text) {
    output = tasks.limit_waits(10s, () => terminal.next()) catch _ { none }
    _ = screen.push(output else panic("it didn't show {text}, but {screen.frame(0).text()}"))
  }
}

fn arrows(from: Cell, to: Cell) -> Text {
  (columns, rows) = (to.column - from.column, to.row - from.row)
  (if columns < 0 { "\x1b[D" } else { "\x1b[C" }).repeat(columns.abs())
    + (if rows < 0 { "\x1b[A" } else { "\x1b[B" }).repeat(rows.abs())
}

// From a pot, Tab goes to each perch and feeder in turn.
fn keys_to_answer(commission: Commission) -> Text {
  var keys = ""
  for index, thing in garden.fixtures() {
    (from, to) = (commission.start.cell_of(thing), commission.answer.cell_of(thing))
    if from != to { keys.add("a{"\t".repeat(index + 1)} {arrows(from, to)} ") }
  }

  keys
}

fn main() {
  program = settings.program("PROGRAM") else panic("PROGRAM isn't set")
  options = exec.Start {
    input: :terminal,
    output: :terminal,
    rows: 24,
    columns: 80,
    input_permit: exec.any_input(),
  }

  :started(child) = exec.start(program, options) else panic("it didn't start")
  terminal = Exec.stream(child, :input) else panic("it has no terminal")
  var screen = tui.Pane.new(80, 24, 0)
  press(terminal, edit screen, "", "It doesn't exist yet")

  for number in 1..=commissions.count {
    start = Clock.monotonic()
    press(terminal, edit screen, "\rn", "moves used")
    if Clock.monotonic() - start > 1s { panic("commission {number} took over a second to open") }

    keys = "{keys_to_answer(Commission.new(number))}\r\r"
    press(terminal, edit screen, keys, "Commission {number} is met")
  }

  // The records and the tin are now as full as commissions can make them.
  start = Clock.monotonic()
  press(terminal, edit screen, "\rn", "No commissions are left.")
  press(terminal, edit screen, "v", "№999")
  press(terminal, edit screen, "\r\r\r", "This pod is commission 1's.")
  press(terminal, edit screen, "a{"\x1b[B".repeat(100)}", "This pod is commission 38's.")
  press(terminal, edit screen, "\r", "seeds that you earned?")
  press(terminal, edit screen, "yat", "commission 1's")
  Console.print("The last 110 keys took {Clock.monotonic() - start}.")
  terminal.add("qy".bytes)

  // Read to the end, since it can't end while the terminal's buffer is full.
  while tasks.limit_waits(10s, () => terminal.next()) is not none {}
  if not exec.wait_for_end(child) is :exited(0) { panic("it didn't end cleanly") }
}
