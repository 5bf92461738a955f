// Plays the game through its real view, with no terminal.
import colors { ColorSupport }
import random { Rng }
import extra/term_ui as ui
import extra/tui { Key }
import ./app { App }
import ./commissions { Commission, Number }
import ./garden { Cell, pot_count, pot_letter }
import ./view
import ./xterm

pub const up = "\x1b[A"
pub const down = "\x1b[B"
pub const right = "\x1b[C"
pub const left = "\x1b[D"
pub const escape = "\x1b"
pub const shift_tab = "\x1b[Z"

// In the starting garden, this moves perch 2 two cells left and two down.
pub const first_answer: Text = "h\t\t {left}{left}{down}{down} "

// In the starting garden, this swaps pots I and B, and ties Jade's ribbon to perch 1.
pub const perch_for_jade: Text = "i b \trr"

pub data Player { app: App, session: ui.Session }

// Starts in the garden, just past the welcome.
pub fn Player.new(seed: Int = 1, first_commission: Number = 1) -> Player {
  var player = Player { app: App.new(seed, first_commission), session: ui.Session.new((80, 24)) }
  _ = player.press("\r")
  player
}

// Types the keys, and returns the text on the screen.
pub fn Player.press(edit self, keys: Str) -> Text {
  @session.send_keys(keys, uses_alt: false)
  @session
    .render((edit provider) => with ui.View = edit provider { view.show(edit @app, :true_color) })
    .text()
}

// Returns the screen of a terminal that has these colors.
pub fn Player.seen_in(self, palette: ColorSupport) -> tui.Frame { xterm.show(@app.draw(palette)) }

// Types the keys in a new game, and returns the text on the screen.
pub fn screen_after(keys: Str) -> Text {
  var player = Player.new()
  player.press(keys)
}

// Plays a first season. Ember crosses C with E, whose seeds go in A and B, and L gets a cutting.
pub fn Player.in_bloom() -> Player {
  var player = Player.new()
  _ = player.press("e b \r\rab{down.repeat(20)}l\r")
  player
}

// Plays up to four seasons at random, and stops in the garden.
pub fn Player.in_drawn_season(seed: Int, edit rng: Rng) -> Player {
  var player = Player.new(seed)
  for _ in 0..rng.below(5) { player.play_season(edit rng) }
  player
}

// Meets commission 1, and comes home.
pub fn Player.with_first_earnings(seed: Int = 1) -> Player {
  var player = Player.new(seed)
  _ = player.press("n{first_answer}\r\r\r")
  player
}

// This is much quicker than `press`, as it draws nothing.
pub fn Player.press_unseen(edit self, key: Key, times: Int = 1) {
  for _ in 0..times { @app.press(key) }
}

fn any_pot(edit rng: Rng) -> Key { :char(pot_letter(rng.below(pot_count))) }

// Makes a few moves at random. Each lifts a pot, a perch or a feeder, and puts it on or by a pot.
pub fn Player.rearrange(edit self, edit rng: Rng) {
  for _ in 0..rng.below(6) {
    @press_unseen(any_pot(edit rng))
    if rng.below(2) == 0 { @press_unseen(:tab, 1 + rng.below(5)) }
    @press_unseen(:char(' '))
    @press_unseen(any_pot(edit rng))
    nudge = [Key.up, :down, :left, :right][rng.below(4)]
    @press_unseen(nudge, rng.below(2))
    @press_unseen(:char(' '))
  }
}

// Half of the time, presses `r` a few times on each perch. The cursor ends on the last.
pub fn Player.maybe_tie_ribbons(edit self, edit rng: Rng) {
  if rng.below(2) == 0 { return }
  @press_unseen(:char('a'))
  for _ in 0..garden.perch_count {
    @press_unseen(:tab)
    @press_unseen(:char('r'), rng.below(4))
  }
}

// Lifts what's in one cell, and puts it down in another.
pub fn Player.carry(edit self, from: Cell, to: Cell) {
  for cell in [from, to] {
    @press_unseen(:left, garden.width)
    @press_unseen(:up, garden.height)
    @press_unseen(:right, cell.column)
    @press_unseen(:down, cell.row)
    @press_unseen(:char(' '))
  }
}

// Goes next door, and makes the moves of the commission's answer by hand.
pub fn Player.solve_next(edit self) {
  commission = Commission.new(@app.game.next_commission else panic("none are left"))
  @press_unseen(:char('n'))
  for thing in garden.fixtures() {
    @carry(commission.start.cell_of(thing), commission.answer.cell_of(thing))
  }
}

// Meets the next commission, and comes home.
pub fn Player.meet_next(edit self) {
  @solve_next()
  @press_unseen(:enter, 3)
}

// Presses Enter, and agrees to throw away any earned seeds that are unsown.
pub fn Player.finish_sowing(edit self) {
  is_asked = @app.game.unsown_earnings() > 0
  @press_unseen(:enter)
  if is_asked { @press_unseen(:char('y')) }
}

// Plays a season at random, from the garden and back to it.
pub fn Player.play_season(edit self, edit rng: Rng) {
  @play_until_bloom(edit rng)
  @press_unseen(:enter)
}

pub fn Player.play_until_bloom(edit self, edit rng: Rng) {
  season = @app.game.season
  @rearrange(edit rng)
  @press_unseen(:enter, 2)
  for letter in rng.sample("abcdefghijkl".char_list(), 8) {
    @press_unseen(:char(letter))
    @press_unseen(:down, rng.below(4))
  }

  @finish_sowing()
  expect @app.game.season == season + 1
  if @app.game.wish_season == season + 1 { @press_unseen(:escape) }
}
