// The day's flight, acted out. Skipping it changes nothing. At home the seeds are already set when
// it starts, but next door not until it ends, so there it can be called off.
import ./art
import ./birds { Bird, Hour }
import ./forecast
import ./game { Game }
import ./garden { Garden, Pot, pot_count }
import ./genes { Kind }
import ./lawn { Point }
import ./patches
import ./rounds { Flight, Round }
import ./sheet { Sheet, faint, gold }
import ./sidebar

pub const tick_length = 50ms
pub const skip_key: (Str, Str) = ("Enter", "skip to the seeds")

const dots_per_tick = 3
const ticks_per_sip = 6

type Act = flying | sipping | chasing

// What a bird is doing in one tick. `stops_made` includes the one that it's sipping from.
data Pose { at: Point, faces_right: Bool, act: Act, stops_made: Size }

pub type Flying { hour: Hour = :morning, tick: Size = 0 }

pub fn Flying.new() -> Flying { Flying {} }

// Returns true when the day is over.
pub fn Flying.advance(edit self, day: [Round]) -> Bool {
  @tick += 1
  if day[Int(@hour)].flights.any(flight => @tick < poses(flight).size) { return false }

  @hour = Hour.all.get(Int(@hour) + 1) else return true
  @tick = 0
  false
}

// Lists a flight's poses, one for each tick. A defender ends by seeing off an intruder.
fn poses(flight: Flight) -> List<Pose> {
  base = lawn.base_of(flight)
  var all: List<Pose> = [Pose { at: base, faces_right: true, act: :flying, stops_made: 0 }]
  for index, stop in flight.stops {
    fly_to(edit all, lawn.point_at(stop.cell), :flying)
    all.grow_by(ticks_per_sip, Pose { ..all[all.size - 1], act: :sipping, stops_made: index + 1 })
  }

  if flight.patch is some(patch) { fly_to(edit all, lawn.point_at(boundary(patch)), :chasing) }
  fly_to(edit all, base, :flying)
  all
}

fn fly_to(edit all: List<Pose>, to: Point, act: Act) {
  from = all[all.size - 1]
  ticks = from.at.distance(to).ceil_div(dots_per_tick)
  for tick in 1..=ticks {
    all.push(Pose {
      ..from,
      at: from.at.toward(to, tick, ticks),
      faces_right: to.x >= from.at.x,
      act,
    })
  }
}

// A cell just outside the patch, toward the middle of the garden.
fn boundary(patch: patches.Patch) -> garden.Cell {
  outward = if patch.center.column < garden.width / 2 { 1 } else { -1 }
  patch.center.offset(outward * (patches.reach + 1), 0)
    else panic("the garden is wider than two patches")
}

// A bird that's finished waits at its base for the others.
fn Flying.pose(self, flight: Flight) -> Pose {
  all = poses(flight)
  all[min(@tick, all.size - 1)]
}

// The day's rounds, with only the stops that have been made by now.
fn Flying.so_far(self, day: [Round]) -> List<Round> {
  var done = copy day[..Int(@hour) + 1]
  for edit flight in done[Int(@hour)].flights { flight.stops.truncate(@pose(flight).stops_made) }
  done
}

// The pot whose pollen a bird has on it after these rounds.
fn pollen_on(bird: Bird, done: [Round]) -> Pot? {
  stops = done.flat_map(round => round.flight_of(bird).stops)
  stops.filter_map(stop => if stop.thing is :pot(pot) { pot } else { none }).last()
}

// Draws a flight at home.
pub fn Flying.draw(self, game: Game, edit page: Sheet) {
  @paint_garden(edit page, game.layout, game.blooms(), game.season)
  page.keys([skip_key])
}

// Paints all but the keys. If there's a `start`, the cells that things have left there are marked.
pub fn Flying.paint_garden(
  self,
  edit page: Sheet,
  layout: Garden,
  blooms: [Kind; pot_count],
  season: Int,
  start: Garden? = none,
) {
  day = rounds.plan_day(layout, blooms)
  done = @so_far(day)

  lawn.paint_ground(edit page)
  lawn.paint_round(edit page, done[Int(@hour)])
  lawn.paint_things(edit page, layout, blooms)
  if start is some(began) { lawn.paint_starting_cells(edit page, layout, began) }
  forecast.paint_birds(edit page, layout, blooms, day, @hour)
  sidebar.paint_seeds(edit page, blooms, rounds.crosses(done), none)

  for index, bird in Bird.all {
    pollen = pollen_on(bird, done)
    @paint_bird(
      edit page,
      bird,
      @pose(day[Int(@hour)].flight_of(bird)),
      pollen.map(pot => blooms[pot]),
    )
    page.write(sidebar.left, 1 + index * 3, bird.title, art.plumage(bird))
    page.add(if pollen is none { " has no pollen" } else { " has pollen from" }, faint)
    if pollen is some(pot) {
      page.write(sidebar.left, 2 + index * 3, "{garden.pot_letter(pot)}")
      art.add_flower(edit page, blooms[pot])
    }
  }

  // This comes last, to cover the wings of a bird that's in the top hedge.
  page.erase_row(0)
  page.heading("The birds are out", season)
  forecast.paint_hours(edit page, @hour)
}

// The tip of the bill is just short of the pose's point, and has the color of the pollen on it.
fn Flying.paint_bird(self, edit page: Sheet, bird: Bird, pose: Pose, pollen: Kind?) {
  (column, row) = (pose.at.x / 2, pose.at.y / 4)
  back = if pose.faces_right { -1 } else { 1 }
  plumage = art.plumage(bird)

  page.write(column + back, row, "─", pollen.map(kind => art.petal(kind)) else faint)
  page.write(column + 2 * back, row, "●", plumage)
  page.write(column + 3 * back, row, if pose.faces_right { "▶" } else { "◀" }, plumage)
  wing = if @tick % 2 == 0 { `\/` } else { "▁▁" }
  page.write(min(column + 2 * back, column + 3 * back), row - 1, wing, plumage)

  match pose.act {
    :flying => {}
    :sipping => page.write(column, row - 1, ["·", "✦", "✧"][@tick / 2 % 3], gold)
    :chasing => page.write(column - 2 * back, row, if @tick % 2 == 0 { "v" } else { "^" })
  }
}
