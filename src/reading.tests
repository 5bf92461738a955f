// Reads the parts of a screen. This has its own numbers for where they are, so that a test notices
// if one moves.
import extra/tui { Frame }
import ./birds { Bird }
import ./garden { Cell }
import ./records { PlantId, Records }
import ./sheet { Sheet }

// Puts a sheet in a window of just its size.
pub fn frame_of(page: Sheet) -> Frame {
  var frame = Frame.new((80, 24))
  page.show(edit frame)
  frame
}

// Returns some of a line's columns.
pub fn columns_of(line: Str, from: Size, to: Size) -> Text {
  line.pad_end(to).char_list()[from..to].map(char => "{char}").join("")
}

// Returns the text with single spaces between its words.
pub fn words_of(text: Str) -> Text { text.words().list().join(" ") }

// Returns the first line on the screen that has this text, with single spaces between its words.
pub fn line_with(screen: Str, text: Str) -> Text {
  line = screen.lines().first_where(line => line.contains(text)) else panic("no {text} in {screen}")
  words_of(line)
}

// The 18 lines beside the lawn.
pub fn sidebar_of(screen: Str) -> List<Text> {
  screen.lines()[1..19].map(line => columns_of(line, 56, 80).trim_end())
}

// The forecast's line for each bird, in pecking order.
pub fn bird_lines(screen: Str) -> List<Text> { screen.lines()[19..22].map(line => "{line}") }

// One bird's line, with single spaces between its words.
pub fn line_of(screen: Str, bird: Bird) -> Text { words_of(bird_lines(screen)[Int(bird)]) }

// The line above the keys.
pub fn message_of(screen: Str) -> Text { screen.lines()[22].trim() }

// The keys, or the question that covers them.
pub fn footer_of(screen: Str) -> Text { screen.lines()[23].trim() }

// The column and row at which a cell of the lawn begins. It's four columns by two rows.
pub fn corner_of(cell: Cell) -> (Int, Int) { (1 + cell.column * 4, 2 + cell.row * 2) }

// The two rows of what stands in a cell, without the column that's kept for marks.
pub fn drawn_in(screen: Str, cell: Cell) -> List<Text> {
  (x, y) = corner_of(cell)
  screen.lines()[y..y + 2].map(line => columns_of(line, x, x + 3))
}

// The words that a screen should have for a plant's flower.
pub fn flower(records: Records, plant: PlantId) -> Text {
  kind = records.plants[plant].genome.kind()
  "{"═".repeat(kind.tube)}✿ {kind.name()}"
}
