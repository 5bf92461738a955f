// Plays the game through its real view, with no terminal.
import extra/term_ui as ui
import ./app { App }
import ./view

pub const up = "\x1b[A"
pub const down = "\x1b[B"
pub const right = "\x1b[C"
pub const left = "\x1b[D"
pub const escape = "\x1b"

pub data Player { app: App, session: ui.Session }

// Starts in the garden, just past the welcome.
pub fn Player.new(seed: Int = 1) -> Player {
  var player = Player { app: App.new(seed), session: ui.Session.new((80, 24)) }
  _ = player.press("\r")
  player
}

// Types the keys, and returns the text on the screen.
pub fn Player.press(edit self, keys: Str) -> Text {
  @session.send_keys(keys, uses_alt: false)
  @session.render((edit provider) => with ui.View = edit provider { view.show(edit @app) }).text()
}

// Plays a first season. Ember crosses C with E, whose seeds go in A and B, and L gets a cutting.
pub fn Player.in_bloom() -> Player {
  var player = Player.new()
  _ = player.press("e b \r\rab{down.repeat(20)}l\r")
  player
}

// Returns the first line on the screen that has this text, with single spaces between its words.
pub fn line_with(screen: Str, text: Str) -> Text {
  line = screen.lines().first_where(line => line.contains(text)) else panic("no {text} in {screen}")
  line.words().list().join(" ")
}
