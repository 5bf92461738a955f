// How flowers and birds look.
import extra/tui { Color }
import ./genes { Kind }

table petal_of(color: genes.Color) -> Color {
  :white   => :rgb(244, 242, 232)
  :pink    => :rgb(255, 166, 176)
  :scarlet => :rgb(250, 62, 52)
  :sky     => :rgb(160, 218, 255)
  :lilac   => :rgb(210, 184, 240)
  :magenta => :rgb(244, 72, 176)
  :blue    => :rgb(44, 142, 255)
  :indigo  => :rgb(112, 108, 246)
  :violet  => :rgb(182, 72, 255)
}

pub fn petal(kind: Kind) -> Color { petal_of(kind.color()) }

// A flower from the side, three columns wide.
pub fn glyph(kind: Kind) -> Str {
  match kind.length() {
    :short => " ✿ "
    :medium => " ═✿"
    :long => "══✿"
  }
}
