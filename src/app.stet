// Which screen is showing, and the keys that lead from one to another.
import extra/tui { Key }
import ./arranging { Arranging }
import ./game { Game }
import ./sheet { Sheet }

pub type App {
  pub readonly game: Game,
  pub readonly has_quit: Bool = false,
  arranging: Arranging = Arranging.new(),
}

pub fn App.new(seed: Int) -> App { App { game: Game.new(seed) } }

pub fn App.press(edit self, key: Key) {
  if key is :char('q') { @has_quit = true } else { @arranging.press(edit @game, key) }
}

pub fn App.draw(self) -> Sheet {
  var page = Sheet.new()
  @arranging.draw(@game, edit page)
  page
}
