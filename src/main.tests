// These tests run the real main on a fake terminal. Time is simulated, so waiting takes no time.
import sockets { FakeSignals }
import system { FakeEnv, FakeLog, FakeStdin, FakeStdout }
import unix { FakeTerminal }
import extra/tui
import ./garden { Cell }
import ./player { Player, down }
import ./reading { words_of }
import ./xterm

with Env = FakeEnv.new(),
  Log = FakeLog.new(),
  Signals = FakeSignals.new(),
  Stdin = FakeStdin { input: [], stays_open: true },
  Stdout, Console = FakeStdout.new(),
  Terminal = FakeTerminal.new()

test "q and y quit, and the terminal is put back" {
  // If a key were lost, the program would rightly keep running.
  run_as_written()
  Stdin.after(2s, "qy")
  expect main() == 0 and Terminal.mode is :normal
  expect Stdout.out.contains("how it works")
}

test "Ctrl-C isn't a success" {
  run_as_written()
  Stdin.after(1s, "\x03")
  expect main() == 130
}

test "the terminal is put back after SIGTERM" {
  run_as_written()  // If the signal were lost, the program would rightly keep running.
  Signals.after(1s, :term)
  _ = main()
  expect Terminal.mode is :normal and Signals.exit_signal == :term
}

test "it says so if there's no terminal" {
  Terminal.attached = false
  expect main() == 1 and Log.lines.any(line => line.contains("can't use the terminal"))
}

// These keys breed three lilacs, and end with their children in bloom in most of the pots.
const two_seasons: Text = "e b \r\racd\r\r\r\rabc{down}def{down}ghi{down}jkl\r"

fn flowers_grown(arguments: List<Text>) -> Text { words_after(two_seasons, arguments) }

// Runs the program, and returns the words on its last screen.
fn words_after(keys: Str, arguments: List<Text>) -> Text {
  Env.arguments = arguments
  words_of(frame_after(keys).text())
}

fn frame_after(keys: Str) -> tui.Frame {
  start = Stdout.out.size
  Stdin.after(1s, "\r{keys}")
  Stdin.after(2s, "\x03")
  expect main() == 130

  var screen = tui.Pane.new(80, 24, 0)
  output = Stdout.out
  leave_full_screen = "\x1b[?1049l"
  _ = screen.push(output[start..].cut_bytes(leave_full_screen).0)
  screen.frame(0)
}

test "--seed plays the game that has that number" {
  run_as_written()
  seed = each(0, 1, 2, 3, -7, Int.max_value())
  var player = Player.new(seed)
  expect flowers_grown(["--seed", "{seed}"]) == words_of(player.press(two_seasons))
}

test "without --seed, each run grows other flowers" {
  run_as_written()
  expect Set.of(List.filled_by(6, _ => flowers_grown([]))).size == 6
}

test "--commission makes that one the first, and it's the same in every game" {
  run_as_written()
  number = each(1, 10, 999)
  screen = words_after("n", ["--commission", "{number}", "--seed", "1"])
  expect screen.starts_with("Commission {number} ")
  expect screen == words_after("n", ["--commission", "{number}", "--seed", "2"])
}

test "--commission refuses any value but 1 to 999" {
  Env.arguments = ["--commission", each("0", "1000", "x", "-1", "", "1.5")]
  expect main() == 2 and Log.lines.any(line => line.contains("--commission"))
}

// These keys swap pots E and B, give perch 1 to Jade and point at pot A. Ember then takes perch 2.
const two_patches = "e b \trra"

test "in 16 colors, the garden and the selected rows can be read" {
  run_as_written()
  Env.vars["TERM"] = "xterm"
  (keys, mark) = each(("", "◂"), ("\r\r", "▸"), ("t", "▸"), ("\r\rv", "▸"))
  screen = frame_after("{two_patches}{keys}")
  expect screen.text().contains(mark)
  expect xterm.hard_to_read(screen) == ""
}

test "in 256 colors, Ember's patch, Jade's and the grass all look different" {
  run_as_written()
  Env.vars["TERM"] = "xterm-256color"
  rows = xterm.looks(frame_after(two_patches))
  grounds = [(0, 4), (12, 4), (6, 4), (7, 4)].map(((column, row)) => {
    xterm.looks_in(rows, Cell { column, row })[0].background
  })

  expect Set.of(grounds).size == 4
}

test "in 16 colors, marks show the cursor, Ember's patch and the reach of a perch" {
  run_as_written()
  Env.vars["TERM"] = "xterm"
  screen = frame_after("\t\t\t")
  lines = screen.text().lines()
  expect lines[14].contains("▐━┳━▌") and lines[15].contains("┃3◂")

  looks = xterm.looks(screen)
  embers = looks[19][1].color  // His name begins his line of the forecast.
  marks = looks.flat_map(row => row.filter(look => look.char == '+')).map(look => look.color)
  expect marks.size == 36 and marks.count(color => color == embers) == 25
  expect marks.count(color => color == tui.Color.white) == 11

  feeder = frame_after("\t\t\t\t").text()
  expect feeder.contains("Feeder") and feeder.contains("Nectar 12, 10, 8")
}
