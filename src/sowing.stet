// The screen on which the gardener chooses which seeds to sow, and in which pots.
import extra/tui { Key }
import ./art
import ./game { Game }
import ./garden { Pot, pot_count, pot_letter }
import ./genes { Kind }
import ./pods { Pod }
import ./sheet { Sheet, faint, gold }
import ./tin { Earned, Packet }

type Warning = empty_pod | nothing_sown

pub type Sowing {
  // A position in the game's packets, which keep their order until the season ends.
  selected: Size = 0,
  warning: Warning? = none,
}

pub fn Sowing.new() -> Sowing { Sowing {} }

// What a key leads to. A commission can't be met again, so its seeds aren't thrown away unasked.
pub type Next = sow_on | ask_about_earnings | finish

pub fn Sowing.press(edit self, edit game: Game, key: Key) -> Next {
  proved require game.has_flown

  packets = game.packets()
  warned = @warning.take()
  match key {
    :up => @selected = max(@selected - 1, 0)
    :down => @selected = min(@selected + 1, packets.size - 1)
    :char(letter) if garden.pot_named(letter) is some(pot) => {
      if game.sown_in(pot) == packets[@selected] {
        game.unsow(pot)
      } else if not game.sow(pot, packets[@selected]) {
        @warning = :empty_pod
      }
    }
    :enter if game.unsown_earnings() > 0 => return :ask_about_earnings
    // Enter also leads to this screen, so one press too many mustn't waste the day's seeds.
    :enter if game.has_sown() or warned == :nothing_sown => return :finish
    :enter => @warning = :nothing_sown
    else => {}
  }

  :sow_on
}

const list_top = 3
const list_rows = 12
const pots_left = 54
const odds_top = 16

pub fn Sowing.draw(self, game: Game, edit page: Sheet) {
  packets = game.packets()
  page.heading("Choose which seeds to sow", game.season)

  page.write(1, list_top - 1, "Seeds  Parents", gold)
  page.write(46, list_top - 1, "Bird", gold)
  first = sheet.first_in_view(@selected, packets.size, list_rows)
  for index, packet in packets[first..].first_items(list_rows) {
    paint_packet(edit page, list_top + index, game, packet, first + index == @selected)
  }

  below = packets.size - first - list_rows
  if below > 0 { page.write(8, list_top + list_rows, "↓ {below} more", faint) }

  page.write(pots_left, list_top - 1, "Pots", gold)
  for pot in 0..pot_count { paint_pot(edit page, list_top + pot, game, pot) }

  paint_odds(edit page, game.odds(packets[@selected]))
  if packets[@selected] is :earned(earned) {
    page.write(26, odds_top, "This pod is commission {earned.commission}'s.", faint)
  }

  match @warning {
    some(:empty_pod) =>
      page.message("That pod is empty. A pot's letter takes its seed back out.", gold)
    some(:nothing_sown) =>
      page.message("Nothing is sown. Press Enter again to throw all these seeds away.", gold)
    none => page.message(
      "A seed replaces its pot's plant. Unsown seeds don't keep until next season.",
      faint,
    )
  }

  page.keys([
    ("↑↓", "choose"),
    ("A-L", "sow in that pot, or undo"),
    ("Enter", "let them grow"),
    ("?", "help"),
  ])
}

fn paint_packet(edit page: Sheet, row: Int, game: Game, packet: Packet, is_selected: Bool) {
  if is_selected { page.select_row(row, pots_left - 1) }

  if packet is not :cutting(_) {
    left = game.seeds_left(packet) else panic("a pod stays in the tin until the season ends")
    page.write(2, row, "{left}", if left == 0 { faint } else { sheet.ink })
  }

  match packet {
    :pod(Pod { first, second, bird }) => {
      page.write(4, row, "{pot_letter(first)}")
      art.add_flower(edit page, game.bloom(first))
      page.write(24, row, "×", faint)
      page.write(26, row, "{pot_letter(second)}")
      art.add_flower(edit page, game.bloom(second))
      page.write(46, row, bird.title, art.plumage(bird))
    }
    // The flowers' glyphs make way for the commission's number.
    :earned(Earned { commission, pod, parents }) => {
      (first, second) = (game.records.kind_of(parents.0), game.records.kind_of(parents.1))
      page.write(4, row, "№{commission}", gold)
      page.write(9, row, "{pot_letter(pod.first)} ")
      page.add(first.name(), art.petal(first))
      page.add(" × ", faint)
      page.add("{pot_letter(pod.second)} ")
      page.add(second.name(), art.petal(second))
      page.write(46, row, pod.bird.title, art.plumage(pod.bird))
    }
    :cutting(wild) => {
      page.write(2, row, "∞  ", faint)
      art.add_flower(edit page, wild.kind)
      page.write(26, row, "a cutting from the wild", faint)
    }
  }
}

fn paint_pot(edit page: Sheet, row: Int, game: Game, pot: Pot) {
  page.write(pots_left, row, "{pot_letter(pot)}", gold)
  match game.sown_in(pot) {
    none => art.add_flower(edit page, game.bloom(pot))
    some(packet) => {
      page.fill(pots_left, row, sheet.columns, 1, sheet.bar)
      page.add(" ↳  ", gold)
      match packet {
        :pod(pod) => page.add("seed of {pot_letter(pod.first)} × {pot_letter(pod.second)}")
        :earned(Earned { commission, pod, .. }) =>
          page.add("seed of №{commission} {pot_letter(pod.first)} × {pot_letter(pod.second)}")
        :cutting(wild) => page.add("wild {wild.kind.name()}")
      }
    }
  }
}

// A grid with a column for each color and a row for each length.
fn paint_odds(edit page: Sheet, odds: Map<Kind, Int>) {
  page.write(1, odds_top, "What it may grow into", gold)
  for kind in genes.all_kinds() {
    column = 8 + Int(kind.color()) * 8
    row = odds_top + 2 + kind.tube
    page.write(column, odds_top + 1, kind.color().name.pad_start(7), art.petal(kind))
    page.write(1, row, kind.length().name, faint)
    is_wish = kind == genes.wish
    if odds.get(kind) is some(ways) {
      percent = (ways * 100 + genes.toss_count / 2) / genes.toss_count
      page.write(
        column,
        row,
        "{if is_wish { "★ " } else { "" }}{percent}%".pad_start(7),
        art.petal(kind),
      )
    } else if is_wish {
      page.write(column + 6, row, "☆", gold)
    } else {
      page.write(column + 6, row, "·", faint)
    }
  }
}
