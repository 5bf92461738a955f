// The screen on which the gardener works at a neighbor's commission, and watches the birds try it.
import extra/tui { Key }
import ./arranging { Arranging }
import ./art
import ./attempts { Attempt, Refusal }
import ./commissions { Commission }
import ./flying { Flying }
import ./game { Game }
import ./lawn
import ./pods { Pod }
import ./sheet { Sheet, faint, gold }
import ./sidebar
import ./tin { Earned }

type Notice = cant_lift | cant_drop(Refusal) | missing(List<Pod>)

pub type NextDoor {
  pub readonly attempt: Attempt,
  // This has a cursor and an hour of its own, so that those at home stay as they were.
  arranging: Arranging = Arranging.new(),
  // This shows until the next key that arranges the garden or starts a flight.
  notice: Notice? = none,
  // This is none while the gardener is arranging.
  flight: Flying? = none,
}

// What a key leads to. `land` skips to the end of the flight.
pub type Next = stay | ask_about_answer | go_home | land

pub fn NextDoor.new(take commission: Commission) -> NextDoor {
  NextDoor { attempt: Attempt.new(commission) }
}

pub fn NextDoor.is_flying(self) -> Bool { @flight is not none }

pub fn NextDoor.press(edit self, key: Key) -> Next {
  is_carrying = @arranging.carried is not none
  match key {
    :escape if @is_flying() => @flight = none
    :enter | :char(' ') if @is_flying() => return :land
    _ if @is_flying() => {}
    :escape if not is_carrying => return :go_home
    :enter if not is_carrying => {
      @notice = none  // Or it would be back if the flight were called off.
      @flight = Flying.new()
    }
    :char('s') => return :ask_about_answer
    else => @arrange(key)
  }

  :stay
}

fn NextDoor.arrange(edit self, key: Key) {
  @notice = none
  if @arranging.dropped_by(key) is some(thing) {
    match @attempt.move(thing, @arranging.cursor) {
      some(refusal) => @notice = :cant_drop(refusal)
      none => @arranging.let_go()
    }
  } else if key is :char(' ') and @attempt.layout.thing_at(@arranging.cursor) is some(:pot(_)) {
    @notice = :cant_lift
  } else {
    @arranging.point_or_lift(@attempt.layout, key)
  }
}

// Moves a flight on by one tick, and returns true when it's time to land.
pub fn NextDoor.advance(edit self) -> Bool {
  edit flight = @flight else return false
  flight.advance(@attempt.day())
}

// Ends the flight, which only now counts. Returns none if it missed a pod, and otherwise what the
// commission has earned, which is nothing if its answer was shown.
pub fn NextDoor.land(edit self, edit game: Game) -> List<Earned>? {
  proved require not game.has_flown and game.next_commission == @attempt.commission.number

  @flight = none
  match game.fly_next_door(@attempt) {
    :missing(pods) => {
      @notice = :missing(pods)
      none
    }
    :earned(pods) => pods
    :met_with_answer => []
  }
}

// Arranges an answer, in return for what the commission would have earned.
pub fn NextDoor.show_answer(edit self, edit game: Game) {
  claim game.has_seen_answer and @attempt.missing().is_empty()

  game.see_answer()
  @attempt.arrange_answer()
  @arranging.let_go()
  @notice = none
}

// The attempt as it would be after a drop. One that would be refused leaves it as it is.
fn NextDoor.preview(self) -> Attempt {
  var attempt = copy @attempt
  if @arranging.carried is some(thing) { _ = attempt.move(thing, @arranging.cursor) }
  attempt
}

pub fn NextDoor.draw(self, game: Game, edit page: Sheet) {
  match @flight {
    some(flight) => @draw_flight(flight, game, edit page)
    none => @draw_arrangement(game, edit page)
  }
}

fn NextDoor.draw_arrangement(self, game: Game, edit page: Sheet) {
  attempt = @preview()
  commission = attempt.commission

  page.heading("Commission {commission.number}", game.season)
  if game.has_seen_answer { page.write(54, 0, "Earns nothing", faint) }
  @arranging.paint_garden(edit page, attempt.layout, commission.blooms, attempt.day())
  lawn.paint_starting_cells(edit page, attempt.layout, commission.start)
  paint_request(edit page, attempt)
  if @notice is some(notice) { sidebar.paint_notice(edit page, notice.text(commission)) }
  @arranging.paint_keys(edit page, [("s", "answer"), ("Esc", "home")])
}

fn NextDoor.draw_flight(self, flight: Flying, game: Game, edit page: Sheet) {
  commission = @attempt.commission
  flight.paint_garden(edit page, @attempt.layout, commission.blooms, game.season, commission.start)
  paint_request(edit page, @attempt)
  page.keys([flying.skip_key, ("Esc", "call off the flight, and record nothing")])
}

fn paint_request(edit page: Sheet, attempt: Attempt) {
  missing = attempt.missing()
  page.move_pen(1, sheet.message_row)
  for pod in attempt.commission.request {
    if missing.has(pod) { page.add("☐", faint) } else { page.add("✓", gold) }
    page.add(" {pod.name()}  ", art.plumage(pod.bird))
  }

  allowed = commissions.size_of(attempt.commission.number)
  page.write(62, sheet.message_row, "{attempt.moves_used()} of {allowed} moves used", gold)
}

fn Notice.text(self, commission: Commission) -> Text {
  match self {
    :cant_lift => "Pots can't be lifted.\n\nMove the perches and\nfeeders instead."
    :cant_drop(:pots_stay) => "Pots can't be displaced.\n\nIt's still lifted."
    :cant_drop(:too_many_moves(moves)) => """
      That would use {moves} moves,
      and you may use {commissions.size_of(commission.number)}.

      It's still lifted.
      """
    :missing(pods) => "Not met. Missing:\n\n{pods.map(pod => pod.name()).join("\n")}"
  }
}
