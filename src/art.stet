// How flowers and birds look.
import colors { ColorSupport }
import extra/tui { Color }
import ./birds { Bird }
import ./garden { Pot }
import ./genes { Kind }
import ./sheet { Sheet }

table petal_of(color: genes.Color) -> Color {
  :white   => :rgb(244, 242, 232)
  :pink    => :rgb(255, 166, 176)
  :scarlet => :rgb(250, 62, 52)
  :sky     => :rgb(160, 218, 255)
  :lilac   => :rgb(210, 184, 240)
  :magenta => :rgb(244, 72, 176)
  :blue    => :rgb(44, 142, 255)
  :indigo  => :rgb(112, 108, 246)
  :violet  => :rgb(182, 72, 255)
}

pub fn petal(kind: Kind) -> Color { petal_of(kind.color()) }

// A flower from the side, three columns wide.
pub fn glyph(kind: Kind) -> Str {
  match kind.length() {
    :short => " ✿ "
    :medium => " ═✿"
    :long => "══✿"
  }
}

pub table plumage(bird: Bird) -> Color {
  :ember  => :rgb(255, 150, 60)
  :jade   => :rgb(70, 226, 150)
  :needle => :rgb(232, 226, 130)
}

// The ground in a bird's patch. Of 256 colors, one gray is the nearest to all three, and the teal
// and the olive that might stand in are too light to go behind a blue flower.
pub table turf(bird: Bird, palette: ColorSupport) -> Color {
  :ember  | :ansi256 => :numbered(52)  // maroon
  :jade   | :ansi256 => :numbered(17)  // navy
  :needle | :ansi256 => :numbered(53)  // plum
  :ember  | _        => :rgb(62, 46, 26)
  :jade   | _        => :rgb(22, 66, 56)
  :needle | _        => :rgb(58, 62, 34)
}

// Pictures are rows of pixels, two to a character. A dot is see-through.
table portrait(length: genes.Length) -> [Str; 12] {
  :short  => [
    "...........",
    "...........",
    "...........",
    "...........",
    "...........",
    "...y.y.y...",
    ".P.PPPPP.P.",
    "..PPPPPPP..",
    "...pPPPp...",
    ".GG.gGg....",
    "..GGGg.GGG.",
    ".....gGG...",
  ]
  :medium => [
    "...........",
    "...........",
    "...........",
    "...y.y.y...",
    ".P.PPPPP.P.",
    ".PPPPPPPPP.",
    "..pPPPPPp..",
    "...PPPPp...",
    "....PPp....",
    ".GG.gGg....",
    "..GGGg.GGG.",
    ".....gGG...",
  ]
  :long   => [
    "...y.y.y...",
    ".P.PPPPP.P.",
    ".PPPPPPPPP.",
    "..pPPPPPp..",
    "...PPPPp...",
    "....PPp....",
    "....PPp....",
    "....PPp....",
    "....PPp....",
    ".GG.gGg....",
    "..GGGg.GGG.",
    ".....gGG...",
  ]
}

fn shade(color: Color) -> Color {
  :rgb(red, green, blue) = color else return color
  :rgb(red / 4 * 3, green / 4 * 3, blue / 4 * 3)
}

fn paint_of(pixel: u8, petals: Color, feathers: Color) -> Color? {
  match pixel {
    'P' => petals
    'p' => shade(petals)
    'y' => sheet.gold
    'G' => Color.rgb(84, 168, 88)
    'g' => Color.rgb(50, 118, 62)
    'B' => feathers
    'b' => shade(feathers)
    'W' => Color.rgb(176, 190, 196)
    'w' => Color.rgb(104, 120, 128)
    'C' => Color.rgb(232, 228, 208)
    'R' => Color.rgb(232, 56, 104)
    'K' => sheet.paper
    'k' => sheet.faint
    else => none
  }
}

fn paint_picture(
  edit page: Sheet,
  left: Int,
  top: Int,
  picture: [Str],
  petals: Color,
  feathers: Color = sheet.ink,
) {
  for row in 0..picture.size / 2 {
    for column, upper in picture[row * 2].bytes {
      lower = picture[row * 2 + 1][column]
      page.pixels(
        left + column,
        top + row,
        paint_of(upper, petals, feathers),
        paint_of(lower, petals, feathers),
      )
    }
  }
}

pub fn paint_portrait(edit page: Sheet, left: Int, top: Int, kind: Kind) {
  paint_picture(edit page, left, top, portrait(kind.length()), petal(kind))
}

// A hummingbird at the long violet flower.
const meeting: [Str; 28] = [
  "...........www....................................................",
  "...........wwww...................................................",
  "...........wwww......................P............................",
  ".WWWW.......wwww.....................PP...........................",
  ".WWWWWW.....wwww......................PP..........................",
  ".WWWWWWWW....wwww.....................PPP.........................",
  "..WWWWWWWWW..wwww....BBBBB.........y..PPPPP.......................",
  "...WWWWWWWWW..wwww..BBBBBBB.........yypPPPPPPPPPP........GG.......",
  "....WWWWWWWWWWwwww..BBBBKBB...........pPPPPPPPPPPPPPPPPPGGGG......",
  ".....WWWWWWWWWWwwwwBBBBBBBBkkkkkkkkkkkpPPPPPPPPPPPPPPPPPGGGGg.....",
  ".......WWWWWWWWWwBBBBBBBRRR...........pPPPPPPPPpppppppppGGGGg.....",
  "........WWWWWWbbbBBBBBBRRR..........yypPPPppppppp........GG.g...GG",
  "..........WWWWbbbbBBBBR............y..PPPpp.................g..GGG",
  "............WWbbbbbBBCR...............PPp....................g.GG.",
  ".............BWbbbbBCCC...............Pp.....................gGG..",
  ".............BBBbbbCCC...............pp......................GGG..",
  "............BBBBBBCCCC...............p.......................GG...",
  "............BBBBBBCCC...............................GGG......g....",
  "............BBBBBCCC................................GGGGG....g....",
  "...........BBBBBCCC..................................GGGGGG..g....",
  "..........bBBBBBCC.....................................GGGGG.g....",
  ".........bbbBBBB.........................................GGG.g....",
  "........bbbbbb...............................................g....",
  ".......bbbbbb......................................GGGG......g....",
  "......bbbbbb........................................GGGGG....g....",
  ".....bbb.bbb..........................................GGGGG.g.....",
  "....b....bb.............................................GGGGg.....",
  "............................................................g.....",
]

pub fn paint_meeting(edit page: Sheet, bird: Bird) {
  paint_picture(edit page, 7, 1, meeting, petal(genes.wish), plumage(bird))
}

// A clay pot with its letter on it, three columns wide.
pub fn paint_pot(edit page: Sheet, left: Int, row: Int, pot: Pot) {
  clay = Color.rgb(176, 100, 62)
  page.write(left, row, "▝ ▘", clay)
  page.fill(left + 1, row, 1, 1, clay)
  page.write(left + 1, row, "{garden.pot_letter(pot)}", :rgb(255, 244, 226))
}

// Adds the flower's glyph and its name.
pub fn add_flower(edit page: Sheet, kind: Kind) {
  page.add("{glyph(kind)} {kind.name()}", petal(kind))
}

// Shows the two copies of each gene, on three rows. A strong copy is filled in.
pub fn paint_genes(edit page: Sheet, left: Int, top: Int, kind: Kind) {
  doses = [
    ("red  ", kind.red, petal_of(:scarlet)),
    ("blue ", kind.blue, petal_of(:blue)),
    ("tube ", kind.tube, sheet.ink),
  ]
  for row, (gene, dose, color) in doses {
    page.write(left, top + row, gene, sheet.faint)
    page.add("● ".repeat(dose) + "○ ".repeat(2 - dose), color)
  }
}
