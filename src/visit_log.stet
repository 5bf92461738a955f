// Every visit that a bird has made to a flower, and the seed that it set.
import extra/tui { Key }
import ./art
import ./game { Game }
import ./records { Records, VisitId }
import ./sheet { Sheet, faint, gold }

const visible_rows = 20

pub data VisitLog { selected: VisitId }

pub fn VisitLog.at_latest(records: Records) -> VisitLog {
  VisitLog { selected: last_visit(records) }
}

fn last_visit(records: Records) -> VisitId { max(records.visits.size - 1, 0) }

pub fn VisitLog.press(edit self, records: Records, key: Key) {
  target = match key {
    :up => @selected - 1
    :down => @selected + 1
    :page_up => @selected - visible_rows
    :page_down => @selected + visible_rows
    :home => 0
    :end => last_visit(records)
    else => return
  }

  @selected = target.clamp(0, last_visit(records))
}

pub fn VisitLog.draw(self, game: Game, edit page: Sheet) {
  records = game.records
  page.heading("Recorded visits", game.season)
  page.write(1, 1, " Visit Season Hour    Bird   Flower", gold)
  page.write(55, 1, "Seed's father", gold)
  if records.visits.is_empty() { page.write(2, 3, "The birds haven't flown yet.", faint) }

  first = sheet.first_in_view(@selected, records.visits.size, visible_rows)
  for index, visit in records.visits[first..].first_items(visible_rows) {
    (id, row) = (first + index, 2 + index)
    if id == @selected { page.select_row(row, sheet.columns) }

    page.write(1, row, "{id + 1}".pad_start(6) + "{visit.season}".pad_start(7), faint)
    page.write(15, row, visit.hour.name, faint)
    page.write(23, row, visit.bird.title, art.plumage(visit.bird))
    page.write(30, row, "#{visit.plant + 1}".pad_end(5))
    art.add_flower(edit page, records.kind_of(visit.plant))
    commission = records.plants[visit.plant].commission
    if records.seeds.last_where(seed => seed.delivery == id) is some(seed) {
      page.write(55, row, "#{seed.father + 1}")

      // The shorter words leave room for a commission's number.
      page.add(
        ", {if commission is none { "from visit" } else { "visit" }} {seed.pickup + 1}",
        faint,
      )
    }

    if commission is some(number) {
      page.write(70, 1, "Commission", gold)
      page.write(76, row, "№{number}".pad_start(4), gold)
    }
  }

  page.keys([("↑↓ PgUp PgDn Home End", "scroll"), ("Esc", "close")])
}
