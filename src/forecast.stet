// Says in words what each bird will do in a round, and why.
import ./art
import ./birds { Bird, Hour }
import ./garden { Garden, Source, pot_count }
import ./genes { Kind }
import ./patches { Patch }
import ./rounds { Flight, PerchGuards, Round }
import ./sheet { Sheet, faint, gold }

// The birds' lines are below the garden.
const top = 19

// Lists the hours in the heading, with the one that's showing picked out.
pub fn paint_hours(edit page: Sheet, showing: Hour) {
  page.move_pen(28, 0)
  for hour in Hour.all {
    if hour == showing { page.add("[{hour.name}]", gold) } else { page.add(" {hour.name} ", faint) }
  }
}

pub fn paint_birds(
  edit page: Sheet,
  layout: Garden,
  blooms: [Kind; pot_count],
  day: [Round],
  hour: Hour,
) {
  round = day[Int(hour)]
  for index, bird in Bird.all {
    row = top + index
    flight = round.flight_of(bird)
    page.write(1, row, bird.title.pad_end(7), art.plumage(bird))
    for each_round in day {
      page.add(if each_round.flight_of(bird).patch is none { "○" } else { "■" }, art.plumage(bird))
    }

    page.write(12, row, if flight.patch is none { "circuit " } else { "defends " })
    paint_stops(edit page, flight)

    page.move_pen(37, row)
    if flight.patch is some(patch) {
      paint_sums(edit page, patch, bird, hour)
    } else if round.best_offer(layout, blooms, bird) is some(patch) {
      paint_sums(edit page, patch, bird, hour)
    } else if round.first_perch_with_nectar(layout, blooms, bird) is some(guarded) {
      paint_guards(edit page, guarded)
    } else if layout.has_ribbon_of(bird) {
      page.add("nothing to drink near its ribbon's perch", faint)
    } else {
      page.add("nothing to drink near a free perch", faint)
    }
  }
}

// A crowded patch has more stops than there's room for.
const max_stops_shown = 8

fn paint_stops(edit page: Sheet, flight: Flight) {
  if flight.stops.is_empty() { page.add("finds nothing", faint) }
  for index, stop in flight.stops.first_items(max_stops_shown) {
    if index > 0 { page.add("→", faint) }
    page.add(label(stop))
  }

  if flight.stops.size > max_stops_shown { page.add("…", faint) }
}

fn label(stop: Source) -> Text {
  if stop.thing is :pot(pot) { "{garden.pot_letter(pot)}" } else { "╩" }
}

fn paint_sums(edit page: Sheet, patch: Patch, bird: Bird, hour: Hour) {
  page.add("perch {patch.perch + 1} ", faint)
  if patch.surplus(bird, hour) >= 0 {
    page.add("pays: nectar {patch.nectar(bird, hour)} ≥ chasing {patch.cost(bird)}")
  } else {
    page.add("won't pay: nectar {patch.nectar(bird, hour)} < chasing {patch.cost(bird)}", faint)
  }
}

// This is for a bird that has no offer, so all of the nectar is guarded.
fn paint_guards(edit page: Sheet, guarded: PerchGuards) {
  names = guarded.guards.map(bird => bird.title).join(" and ")
  verb = if guarded.guards.size == 1 { "guards" } else { "guard" }
  page.add("{names} {verb} what's near perch {guarded.perch + 1}", faint)
}
