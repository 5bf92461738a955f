// A line of advice, for when the garden isn't doing what the gardener would want.
import ./garden { Pot, pot_count, pot_letter }
import ./genes { Kind, Wild }
import ./rounds { Round }

// Returns the most pressing advice, or an empty text if there's none.
pub fn for_garden(blooms: [Kind; pot_count], day: [Round], pointed_at: Pot?) -> Text {
  crosses = rounds.crosses(day)
  if pointed_at is some(pot)
      and not crosses.any(cross => cross.mother == pot or cross.father == pot) {
    return why_barren(pot, day)
  }

  if Wild.all.first_where(wild => not blooms.any(kind => kind.has_gene_of(wild))) is some(lost) {
    return "A gene has died out here. To get it back, sow a wild {lost.kind.name()}."
  }

  if crosses.is_empty() {
    return "No bird visits two flowers, so there will be no seeds."
  }

  if not blooms.has(genes.wish)
      and crosses.all(cross => is_dead_end(blooms[cross.mother], blooms[cross.father])) {
    return "These seeds would be just like their parents. Bring unlike flowers together."
  }

  ""
}

fn is_dead_end(mother: Kind, father: Kind) -> Bool {
  mother == father and mother.red != 1 and mother.blue != 1 and mother.tube != 1
}

fn why_barren(pot: Pot, day: [Round]) -> Text {
  letter = pot_letter(pot)
  flights = day.flat_map(round => round.flights)
  if flights.first_where(flight => flight.stops.any(stop => stop.thing == :pot(pot)))
      is some(flight) {
    return "{flight.bird.title} visits {letter}, but no other flower, so there's no cross."
  }

  for flight in flights {
    if flight.patch is some(patch) and patch.sources.any(source => source.thing == :pot(pot)) {
      return "{flight.bird.title} can't drink from {letter}, but chases off the birds that could."
    }
  }

  "No bird comes to {letter}. Move it into a patch or beside a circuit."
}
