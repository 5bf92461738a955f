// The screen on which the gardener moves pots, perches and feeders.
import extra/tui { Key }
import ./advice
import ./birds { Hour }
import ./forecast
import ./game { Game }
import ./garden { Cell, Garden, Pot, Thing }
import ./lawn
import ./rounds
import ./sheet { Sheet }
import ./sidebar

pub type Arranging {
  pub readonly cursor: Cell = Cell { column: 1, row: 1 },
  // The game's garden only changes when this is put down.
  pub readonly carried: Thing? = none,
  // The round whose forecast is showing.
  hour: Hour = :morning,
}

pub fn Arranging.new() -> Arranging { Arranging {} }

// The garden as it would be if the gardener put down what they're carrying.
pub fn Arranging.preview(self, game: Game) -> Garden {
  var layout = copy game.layout
  if @carried is some(thing) { layout.move(thing, @cursor) }
  layout
}

pub fn Arranging.pointed_pot(self, game: Game) -> Pot? {
  if @preview(game).thing_at(@cursor) is some(:pot(pot)) { pot } else { none }
}

pub fn Arranging.press(edit self, edit game: Game, key: Key) {
  proved require not game.has_flown

  match key {
    :left => @step(-1, 0)
    :right => @step(1, 0)
    :up => @step(0, -1)
    :down => @step(0, 1)
    :tab => @cursor = game.layout.cell_of(next_fixture(game.layout.thing_at(@cursor)))
    :escape => if @carried.take() is some(thing) { @cursor = game.layout.cell_of(thing) }
    :char(' ') | :enter if @carried is some(thing) => {
      game.move(thing, @cursor)
      @carried = none
    }
    :char(' ') => @carried = game.layout.thing_at(@cursor)
    :char('1') => @hour = :morning
    :char('2') => @hour = :noon
    :char('3') => @hour = :evening
    :char(letter) if garden.pot_named(letter) is some(pot) =>
      @cursor = game.layout.cell_of(:pot(pot))
    else => {}
  }
}

fn Arranging.step(edit self, columns: Int, rows: Int) {
  if @cursor.offset(columns, rows) is some(cell) { @cursor = cell }
}

// Goes around the perches and the feeders.
fn next_fixture(current: Thing?) -> Thing {
  fixtures = garden.fixtures()
  position = fixtures.find_where(thing => thing == current) else return fixtures[0]
  fixtures[(position + 1) % fixtures.size]
}

pub fn Arranging.draw(self, game: Game, edit page: Sheet) {
  layout = @preview(game)
  blooms = game.blooms()
  day = rounds.plan_day(layout, blooms)
  pointed_at = layout.thing_at(@cursor)

  page.heading("Bred by Hummingbirds", game.season)
  forecast.paint_hours(edit page, @hour)
  lawn.paint_ground(edit page)
  if pointed_at is some(:perch(_)) { lawn.paint_reach(edit page, @cursor) }
  lawn.paint_round(edit page, day[Int(@hour)])
  lawn.paint_cursor(edit page, @cursor, @carried is not none)
  lawn.paint_things(edit page, layout, blooms)
  forecast.paint_birds(edit page, layout, blooms, day, @hour)

  page.write(1, 22, advice.for_garden(blooms, day, @pointed_pot(game)), sheet.gold)
  sidebar.paint_thing(edit page, game, layout, pointed_at, @hour)
  sidebar.paint_seeds(edit page, blooms, rounds.crosses(day), pointed_at)

  if @carried is none {
    page.keys([
      ("←↑↓→ A-L Tab", "point"),
      ("Space", "lift"),
      ("1-3", "hour"),
      ("Enter", "fly"),
      ("t", "tree"),
      ("?", "help"),
    ])
  } else {
    page.keys([("←↑↓→ A-L Tab", "carry"), ("Space", "put down, or swap"), ("Esc", "put back")])
  }
}
