// The screen on which the gardener moves pots, perches and feeders, and ties ribbons.
import extra/tui { Key }
import ./advice
import ./birds { Hour }
import ./forecast
import ./game { Game }
import ./garden { Cell, Garden, Perch, Pot, Thing, pot_count }
import ./genes { Kind }
import ./lawn
import ./rounds { Round }
import ./sheet { Sheet }
import ./sidebar

pub type Arranging {
  pub readonly cursor: Cell = Cell { column: 1, row: 1 },
  // The game's garden only changes when this is put down.
  pub readonly carried: Thing? = none,
  // The round whose forecast is showing.
  hour: Hour = :morning,
}

pub fn Arranging.new() -> Arranging { Arranging {} }

// The garden as it would be if the gardener put down what they're carrying.
pub fn Arranging.preview(self, game: Game) -> Garden {
  var layout = copy game.layout
  if @carried is some(thing) { layout.move(thing, @cursor) }
  layout
}

pub fn Arranging.pointed_pot(self, game: Game) -> Pot? {
  if @preview(game).thing_at(@cursor) is some(:pot(pot)) { pot } else { none }
}

// Returns the perch whose ribbon `r` would change.
fn Arranging.perch_to_tie(self, game: Game) -> Perch? {
  if @carried is none and game.layout.thing_at(@cursor) is some(:perch(perch)) {
    perch
  } else {
    none
  }
}

pub fn Arranging.press(edit self, edit game: Game, key: Key) {
  proved require not game.has_flown

  if @dropped_by(key) is some(thing) {
    game.move(thing, @cursor)
    @let_go()
  } else if key is :char('r') and @perch_to_tie(game) is some(perch) {
    game.change_ribbon(perch)
  } else {
    @point_or_lift(game.layout, key)
  }
}

// Returns the thing that this key would put down at the cursor.
pub fn Arranging.dropped_by(self, key: Key) -> Thing? {
  if key is :char(' ') | :enter { @carried } else { none }
}

pub fn Arranging.let_go(edit self) { @carried = none }

// Takes the keys that don't put anything down.
pub fn Arranging.point_or_lift(edit self, layout: Garden, key: Key) {
  match key {
    :left => @step(-1, 0)
    :right => @step(1, 0)
    :up => @step(0, -1)
    :down => @step(0, 1)
    :tab => @cursor = layout.cell_of(next_fixture(layout.thing_at(@cursor)))
    :escape => if @carried.take() is some(thing) { @cursor = layout.cell_of(thing) }
    :char(' ') => @carried = layout.thing_at(@cursor)
    :char('1') => @hour = :morning
    :char('2') => @hour = :noon
    :char('3') => @hour = :evening
    :char(letter) if garden.pot_named(letter) is some(pot) => @cursor = layout.cell_of(:pot(pot))
    else => {}
  }
}

fn Arranging.step(edit self, columns: Int, rows: Int) {
  if @cursor.offset(columns, rows) is some(cell) { @cursor = cell }
}

// Goes around the perches and the feeders.
fn next_fixture(current: Thing?) -> Thing {
  fixtures = garden.fixtures()
  position = fixtures.find_where(thing => thing == current) else return fixtures[0]
  fixtures[(position + 1) % fixtures.size]
}

pub fn Arranging.draw(self, game: Game, edit page: Sheet) {
  layout = @preview(game)
  blooms = game.blooms()
  pot = @pointed_pot(game)

  page.heading("Bred by Hummingbirds", game.season)
  day = rounds.plan_day(layout, blooms)
  @paint_garden(edit page, layout, blooms, day)
  if pot is some(pointed) { sidebar.paint_origin(edit page, game, pointed) }
  if @perch_to_tie(game) is some(perch) { sidebar.paint_ribbon_key(edit page, layout, perch) }
  page.message(advice.for_garden(blooms, day, pot), sheet.gold)
  @paint_keys(edit page, [("t", "tree"), ("n", "neighbor")])
}

// Paints what's the same at home and next door: the lawn, the forecast and the sidebar.
pub fn Arranging.paint_garden(
  self,
  edit page: Sheet,
  layout: Garden,
  blooms: [Kind; pot_count],
  day: [Round],
) {
  pointed_at = layout.thing_at(@cursor)
  forecast.paint_hours(edit page, @hour)
  lawn.paint_ground(edit page)
  pointed_perch = if pointed_at is some(:perch(_)) { @cursor } else { none }
  lawn.paint_round(edit page, day[Int(@hour)], pointed_perch)
  lawn.paint_cursor(edit page, @cursor, @carried is not none)
  lawn.paint_things(edit page, layout, blooms)
  forecast.paint_birds(edit page, layout, blooms, day, @hour)

  sidebar.paint_thing(edit page, layout, blooms, pointed_at, @hour)
  sidebar.paint_seeds(edit page, blooms, rounds.crosses(day), pointed_at)
}

// `own_keys` are those that only work in this garden.
pub fn Arranging.paint_keys(self, edit page: Sheet, own_keys: [(Str, Str)]) {
  if @carried is none {
    var keys: List<(Str, Str)> = [
      ("←↑↓→ A-L Tab", "point"),
      ("Space", "lift"),
      ("1-3", "hour"),
      ("Enter", "fly"),
    ]
    keys.extend(own_keys)
    keys.push(("?", "help"))
    page.keys(keys)
  } else {
    page.keys([("←↑↓→ A-L Tab", "carry"), ("Space", "put down, or swap"), ("Esc", "put back")])
  }
}
