// The screen on which the gardener works at a neighbor's commission.
import extra/tui { Key }
import ./arranging { Arranging }
import ./art
import ./attempts { Attempt, Refusal }
import ./commissions { Commission }
import ./flying { Flying }
import ./game { Game }
import ./lawn
import ./pods { Pod }
import ./sheet { Sheet, faint, gold }
import ./sidebar

type Notice = cant_lift | cant_drop(Refusal) | missing(List<Pod>)

pub type NextDoor {
  pub readonly attempt: Attempt,
  // This has a cursor and an hour of its own, so that those at home stay as they were.
  arranging: Arranging = Arranging.new(),
  // This shows until the next key.
  notice: Notice? = none,
}

pub fn NextDoor.new(take commission: Commission) -> NextDoor {
  NextDoor { attempt: Attempt.new(commission) }
}

pub fn NextDoor.is_carrying(self) -> Bool { @arranging.carried is not none }

pub fn NextDoor.press(edit self, key: Key) {
  @notice = none
  if @arranging.dropped_by(key) is some(thing) {
    match @attempt.move(thing, @arranging.cursor) {
      some(refusal) => @notice = :cant_drop(refusal)
      none => @arranging.let_go()
    }
  } else if key is :char(' ') and @attempt.layout.thing_at(@arranging.cursor) is some(:pot(_)) {
    @notice = :cant_lift
  } else {
    @arranging.point_or_lift(@attempt.layout, key)
  }
}

// Arranges an answer, in return for what the commission would have earned.
pub fn NextDoor.show_answer(edit self, edit game: Game) {
  claim game.has_seen_answer and @attempt.missing().is_empty()

  game.see_answer()
  @attempt.arrange_answer()
  @arranging.let_go()
  @notice = none
}

// Returns the screen that follows a flight which set no seed in these pods.
pub fn NextDoor.after_missing(self, take pods: List<Pod>) -> NextDoor {
  NextDoor { ..self, notice: :missing(pods) }
}

pub fn NextDoor.clear_notice(edit self) { @notice = none }

// The attempt as it would be after a drop. One that would be refused leaves it as it is.
fn NextDoor.preview(self) -> Attempt {
  var attempt = copy @attempt
  if @arranging.carried is some(thing) { _ = attempt.move(thing, @arranging.cursor) }
  attempt
}

pub fn NextDoor.draw(self, game: Game, edit page: Sheet) {
  attempt = @preview()
  commission = attempt.commission

  page.heading("Commission {commission.number}", game.season)
  if game.has_seen_answer { page.write(54, 0, "Earns nothing", faint) }
  @arranging.paint_garden(edit page, attempt.layout, commission.blooms, attempt.day())
  lawn.paint_starting_cells(edit page, attempt.layout, commission.start)
  paint_request(edit page, attempt)
  if @notice is some(notice) { sidebar.paint_notice(edit page, notice.text(commission)) }
  @arranging.paint_keys(edit page, [("s", "answer"), ("Esc", "home")])
}

pub fn NextDoor.draw_flight(self, flying: Flying, game: Game, edit page: Sheet) {
  commission = @attempt.commission
  flying.draw(@attempt.layout, commission.blooms, game.season, edit page, commission.start)
  paint_request(edit page, @attempt)
}

fn paint_request(edit page: Sheet, attempt: Attempt) {
  missing = attempt.missing()
  page.write(1, 22, "")
  for pod in attempt.commission.request {
    if missing.has(pod) { page.add("☐", faint) } else { page.add("✓", gold) }
    page.add(" {pod.name()}  ", art.plumage(pod.bird))
  }

  allowed = commissions.size_of(attempt.commission.number)
  page.write(62, 22, "{attempt.moves_used()} of {allowed} moves used", gold)
}

fn Notice.text(self, commission: Commission) -> Text {
  match self {
    :cant_lift => "Pots can't be lifted.\n\nMove the perches and\nfeeders instead."
    :cant_drop(:pots_stay) => "Pots can't be displaced.\n\nIt's still lifted."
    :cant_drop(:too_many_moves(moves)) => """
      That would use {moves} moves,
      and you may use {commissions.size_of(commission.number)}.

      It's still lifted.
      """
    :missing(pods) => "Not met. Missing:\n\n{pods.map(pod => pod.name()).join("\n")}"
  }
}
