// How flowers and birds look.
import extra/tui { Color }
import ./birds { Bird }
import ./genes { Kind }

table petal_of(color: genes.Color) -> Color {
  :white   => :rgb(244, 242, 232)
  :pink    => :rgb(255, 166, 176)
  :scarlet => :rgb(250, 62, 52)
  :sky     => :rgb(160, 218, 255)
  :lilac   => :rgb(210, 184, 240)
  :magenta => :rgb(244, 72, 176)
  :blue    => :rgb(44, 142, 255)
  :indigo  => :rgb(112, 108, 246)
  :violet  => :rgb(182, 72, 255)
}

pub fn petal(kind: Kind) -> Color { petal_of(kind.color()) }

// A flower from the side, three columns wide.
pub fn glyph(kind: Kind) -> Str {
  match kind.length() {
    :short => " ✿ "
    :medium => " ═✿"
    :long => "══✿"
  }
}

pub table plumage(bird: Bird) -> Color {
  :ember  => :rgb(255, 150, 60)
  :jade   => :rgb(70, 226, 150)
  :needle => :rgb(232, 226, 130)
}

// The ground in a bird's patch.
pub table turf(bird: Bird) -> Color {
  :ember  => :rgb(62, 46, 26)
  :jade   => :rgb(22, 66, 56)
  :needle => :rgb(58, 62, 34)
}
