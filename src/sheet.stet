// An 80 by 24 sheet of characters that every screen is painted on. Unlike a tui.Frame, it lets text
// be written over a background that was painted earlier.
import colors { ColorSupport }
import extra/tui { Color, Frame, Style }

pub const columns = 80
pub const rows = 24

// The last row lists the keys, and the one above it has a line of advice, a warning or a request.
const keys_row = rows - 1
pub const message_row = keys_row - 1

pub const paper = Color.rgb(17, 23, 20)
pub const bar = Color.rgb(34, 46, 39)
const highlight = Color.rgb(62, 78, 64)
pub const ink = Color.rgb(228, 226, 212)
pub const faint = Color.rgb(150, 164, 150)
pub const gold = Color.rgb(250, 208, 96)

data Mark { char: Char = ' ', color: Color = ink, background: Color = paper }

// `palette` is the terminal's, which shows each color as the nearest that it has.
pub type Sheet {
  pub readonly palette: ColorSupport,
  marks: List<Mark>,
  pen_column: Int = 0,
  pen_row: Int = 0,
} where marks.size == columns * rows

pub fn Sheet.new(palette: ColorSupport = :true_color) -> Sheet {
  Sheet { palette, marks: List.filled(columns * rows, Mark {}) }
}

// Of 16 colors, only black is dark enough to go behind every color of text. So there, only a
// picture's pixels keep their background, and a tint that means something needs a mark as well.
pub fn Sheet.shows_tints(self) -> Bool { @palette is not :ansi16 }

fn index_of(column: Int, row: Int) -> Int? {
  if 0 <= column < columns and 0 <= row < rows { row * columns + column } else { none }
}

pub fn Sheet.fill(edit self, left: Int, top: Int, width: Int, height: Int, background: Color) {
  for row in top..top + height {
    for column in left..left + width {
      if index_of(column, row) is some(index) { @marks[index].background = background }
    }
  }
}

// Says where the next `add` begins.
pub fn Sheet.move_pen(edit self, column: Int, row: Int) {
  @pen_column = column
  @pen_row = row
}

// Whatever falls off the sheet is left out.
pub fn Sheet.write(edit self, column: Int, row: Int, text: Str, color: Color = ink) {
  @move_pen(column, row)
  @add(text, color)
}

// Carries on from the end of the last text.
pub fn Sheet.add(edit self, text: Str, color: Color = ink) {
  for char in text.chars {
    if index_of(@pen_column, @pen_row) is some(index) {
      @marks[index] = Mark { ..@marks[index], char, color }
    }

    @pen_column += 1
  }
}

// Removes a row's text from this column on, and leaves its background.
pub fn Sheet.erase_row(edit self, row: Int, from_column: Int = 0) {
  @write(from_column, row, " ".repeat(columns - from_column))
}

// Paints the upper and lower halves of a character.
pub fn Sheet.pixels(edit self, column: Int, row: Int, upper: Color?, lower: Color?) {
  match (upper, lower) {
    (some(above), some(below)) => {
      @fill(column, row, 1, 1, below)
      @write(column, row, if above == below { "█" } else { "▀" }, above)
    }
    (some(above), none) => @write(column, row, "▀", above)
    (none, some(below)) => @write(column, row, "▄", below)
    (none, none) => {}
  }
}

// The bit for each dot of a braille character, by row and then by column.
const braille_bits: [[u32; 2]; 4] = [[1, 8], [2, 16], [4, 32], [64, 128]]
const blank_braille: u32 = 0x2800

// Adds one dot, in a grid that has two across and four down for each character.
pub fn Sheet.dot(edit self, x: Int, y: Int, color: Color) {
  index = index_of(x.floor_div(2), y.floor_div(4)) else return
  code = u32(Int(@marks[index].char))
  dots = if (code & ~0xff) == blank_braille { code } else { blank_braille }
  char = Char.of(dots | braille_bits[y.floor_mod(4)][x.floor_mod(2)]) else panic("it's braille")
  @marks[index] = Mark { ..@marks[index], char, color }
}

pub fn Sheet.centered(edit self, column: Int, row: Int, text: Str, color: Color = ink) {
  @write(column - text.char_count() / 2, row, text, color)
}

// Writes each line of the text on a row of its own.
pub fn Sheet.lines(edit self, column: Int, top: Int, text: Str, color: Color = ink) {
  for index, line in text.lines() { @write(column, top + index, line, color) }
}

pub fn Sheet.heading(edit self, title: Str, season: Int) {
  @fill(0, 0, columns, 1, bar)
  @write(1, 0, title, gold)
  label = "Season {season}"
  @write(columns - 1 - label.size, 0, label)
}

// Picks out the row of a list that's selected. Where tints don't show, the mark alone does that.
pub fn Sheet.select_row(edit self, row: Int, width: Int) {
  @fill(0, row, width, 1, highlight)
  @write(0, row, "▸", gold)
}

// Starts the line above the keys, which `add` can carry on.
pub fn Sheet.message(edit self, text: Str, color: Color = ink) {
  @write(1, message_row, text, color)
}

// Fills the last row with keys and what they do.
pub fn Sheet.keys(edit self, keys: [(Str, Str)]) {
  @fill(0, keys_row, columns, 1, bar)
  @move_pen(1, keys_row)
  @add_keys(keys)
}

// Replaces the last row's keys with a question, and the keys that answer it.
pub fn Sheet.ask(edit self, question: Str, answers: [(Str, Str)]) {
  @fill(0, keys_row, columns, 1, bar)
  @erase_row(keys_row)
  @write(1, keys_row, question, gold)
  @add("   ", faint)
  @add_keys(answers)
}

fn Sheet.add_keys(edit self, keys: [(Str, Str)]) {
  for (key, action) in keys {
    @add(key, gold)
    @add(" {action}  ", faint)
  }
}

// Puts the sheet in the middle of the terminal.
pub fn Sheet.show(self, edit frame: Frame) {
  blank = " ".repeat(frame.columns)
  for row in 0..frame.rows { frame.put(0, row, blank, Style { background: paper }) }

  left = (frame.columns - columns) / 2
  top = (frame.rows - rows) / 2
  for index, mark in @marks {
    background = if @shows_tints() or mark.char is '▀' | '█' | '▄' {
      mark.background
    } else {
      paper
    }

    style = Style { color: mark.color, background }
    frame.put(left + index % columns, top + index / columns, "{mark.char}", style)
  }
}

// Scrolls a list of `count` items so that the selected one is as near the middle as it can be.
pub fn first_in_view(selected: Size, count: Size, visible: Size) -> Size {
  claim if selected < count and visible > 0 { result <= selected < result + visible }

  max(min(selected - visible / 2, count - visible), 0)
}
