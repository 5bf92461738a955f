// Which screen is showing, and the keys that lead from one to another.
import colors { ColorSupport }
import extra/tui { Key }
import ./arranging { Arranging }
import ./blooming { Blooming }
import ./commissions { Commission, Number }
import ./flying { Flying }
import ./game { Game, is_home_untouched }
import ./genes
import ./next_door { NextDoor }
import ./pages
import ./questions { Question }
import ./records { PlantId }
import ./sheet { Sheet }
import ./sidebar
import ./sowing { Sowing }
import ./tin { Earned }
import ./tree { Tree }
import ./visit_log { VisitLog }

// The parts of a season, in order. A trip next door begins and ends while arranging.
type Stage = arranging | next_door(NextDoor) | flying(Flying) | sowing(Sowing) | blooming(Blooming)

// Something to read, which covers the stage until it's closed.
type Overlay =
  | tree(Tree)
  | visits(VisitLog)
  | album
  | wish_granted
  | commission_met(Number, List<Earned>)
  | welcome
  | help

pub type App {
  pub readonly game: Game,
  pub readonly has_quit: Bool = false,
  stage: Stage = :arranging,
  // The last is on top.
  overlays: List<Overlay> = [:welcome],
  question: Question? = none,
  // The notice that no commissions are left. Unlike a question, it doesn't use up the next key.
  shows_none_left: Bool = false,
  // This outlives its stage, so that the cursor stays where it was from season to season.
  arranging: Arranging = Arranging.new(),
}
  // The screen and the game agree on which part of the season it is.
  claim @game.has_flown == (@stage is :flying(_) | :sowing(_))
  // They also agree on which commission is open.
  claim if @stage is :next_door(trip) { @game.next_commission == trip.attempt.commission.number }
  claim every method { keeps_home(old self, self) }

pub fn App.new(seed: Int, first_commission: Number = 1) -> App {
  claim identical(result.game, Game.new(seed, first_commission))

  App { game: Game.new(seed, first_commission) }
}

spec fn App.is_away(self) -> Bool { @stage is :next_door(_) }

// Nothing changes at home on the way next door, while there or on the way back.
spec fn keeps_home(before: App, after: App) -> Bool {
  if before.is_away() or after.is_away() {
    is_home_untouched(before.game, after.game) and before.arranging == after.arranging
  }
}

// The season has ended with an earned seed unsown.
spec fn wastes_earnings(before: Game, after: Game) -> Bool {
  after.season != before.season and any earned: Earned {
    before.seeds_left(:earned(earned)) is some(left) and left > 0
  }
}

pub fn App.press(edit self, key: Key) {
  claim if wastes_earnings(old @game, @game) {
    old @question == :waste_earnings and key is :char('y' | 'Y')
  }

  // Esc only ever backs out, so nothing is met, earned or recorded by it.
  claim if key is :escape { identical(@game, old @game) }

  @shows_none_left = false
  match @question.take() {
    some(question) => if questions.is_yes(key) { @agree_to(question) }
    none => @press_command(key)
  }
}

// Takes a key with Ctrl or Shift, which is never a command or a yes.
pub fn App.press_modified(edit self) {
  claim identical(@game, old @game)

  if @question is some(question) and not questions.outlasts_modified_keys(question) {
    @question = none
  }
}

fn App.agree_to(edit self, question: Question) {
  match question {
    :quit => @has_quit = true
    :show_answer => if edit @stage is :next_door(trip) { trip.show_answer(edit @game) }
    :waste_earnings => if @stage is :sowing(_) { @turn_season() }
  }
}

fn App.press_command(edit self, key: Key) {
  match key {
    :char('q') => @question = :quit
    :char('?') => @open(:help)
    :char('t') => if @tree_key() is :opens(plant) { @open(:tree(Tree.new(plant))) }
    :char('v') => @open(:visits(@visit_log()))
    :char('w') => @open(:album)
    _ if @overlays.is_empty() => @press_in_stage(key)
    :escape | :enter => _ = @overlays.pop()
    else => match edit @overlays[@overlays.size - 1] {
      :tree(tree) => tree.press(@game.records, key)
      :visits(log) => log.press(@game.records, key)
      :album | :wish_granted | :commission_met(_, _) | :welcome | :help => {}
    }
  }
}

// Closes any other overlay of the same sort, so that they can't pile up.
fn App.open(edit self, take overlay: Overlay) {
  @overlays.retain(other => other.name != overlay.name)
  @overlays.push(overlay)
}

// From a family tree, the log opens at the visit that set the selected plant's seed.
fn App.visit_log(self) -> VisitLog {
  records = @game.records
  if @overlays.last() is some(:tree(tree))
      and records.origin_of(tree.selected_plant(records)) is some(seed) {
    return VisitLog { selected: seed.delivery }
  }

  VisitLog.at_latest(records)
}

// What `t` would do. The help leaves it out where it's unused, but not just for want of a pot.
type TreeKey = opens(PlantId) | needs_a_pot | unused

fn App.tree_key(self) -> TreeKey {
  if @overlays.last() is some(:wish_granted) and @game.records.first_of(genes.wish) is some(wish) {
    return :opens(wish)
  }

  pot = match @stage {
    :arranging => @arranging.pointed_pot(@game) else return :needs_a_pot
    :blooming(blooming) => blooming.selected
    :next_door(_) | :flying(_) | :sowing(_) => return :unused
  }

  :opens(@game.pots[pot])
}

fn App.press_in_stage(edit self, key: Key) {
  match edit @stage {
    :arranging if key is :enter and @arranging.carried is none => {
      @game.fly()
      @stage = :flying(Flying.new())
    }
    :arranging if key is :char('n') and @arranging.carried is none => @go_next_door()
    :arranging => @arranging.press(edit @game, key)
    :next_door(trip) => match trip.press(key) {
      :stay => {}
      :ask_about_answer => @question = :show_answer
      :go_home => @stage = :arranging
      :land => @land()
    }
    :flying(_) => if key is :enter | :char(' ') | :escape { @land() }
    :sowing(sowing) => match sowing.press(edit @game, key) {
      :sow_on => {}
      :ask_about_earnings => @question = :waste_earnings
      :finish => @turn_season()
    }
    :blooming(_) if key is :enter | :escape => @stage = :arranging
    :blooming(blooming) => blooming.press(key)
  }
}

fn App.turn_season(edit self) {
  proved require @stage is :sowing(_)

  first_new = @game.records.plants.size
  @game.next_season()
  @stage = :blooming(Blooming.new(@game, first_new))
  if @game.wish_season == @game.season { @open(:wish_granted) }
}

fn App.go_next_door(edit self) {
  proved require @stage is :arranging

  match @game.next_commission {
    some(number) => @stage = :next_door(NextDoor.new(Commission.new(number)))
    none => @shows_none_left = true
  }
}

// Goes on from a flight that has ended or been skipped.
fn App.land(edit self) {
  match edit @stage {
    :flying(_) => @stage = :sowing(Sowing.new())
    :next_door(trip) => if trip.land(edit @game) is some(earned) {
      number = trip.attempt.commission.number
      @stage = :arranging
      @open(:commission_met(number, earned))
    }
    :arranging | :sowing(_) | :blooming(_) => {}
  }
}

pub fn App.is_animating(self) -> Bool {
  @overlays.is_empty() and match @stage {
    :flying(_) => true
    :next_door(trip) => trip.is_flying()
    :arranging | :sowing(_) | :blooming(_) => false
  }
}

pub fn App.tick(edit self) {
  claim not wastes_earnings(old @game, @game)

  has_ended = match edit @stage {
    :flying(flying) => flying.advance(@game.day())
    :next_door(trip) => trip.advance()
    :arranging | :sowing(_) | :blooming(_) => false
  }

  if has_ended { @land() }
}

pub fn App.draw(self, palette: ColorSupport = :true_color) -> Sheet {
  var page = Sheet.new(palette)
  match @overlays.last() {
    some(:tree(tree)) => tree.draw(@game, edit page)
    some(:visits(log)) => log.draw(@game, edit page)
    some(:album) => pages.album(@game, edit page)
    some(:wish_granted) => pages.wish_granted(@game, edit page)
    some(:commission_met(number, earned)) => pages.commission_met(@game, number, earned, edit page)
    some(:welcome) => pages.welcome(@game, edit page)
    some(:help) => pages.help(@game, @tree_key() is not :unused, edit page)
    none => @draw_stage(edit page)
  }

  if @shows_none_left { sidebar.paint_notice(edit page, "No commissions are left.") }
  if @question is some(question) { question.draw(@game, edit page) }
  page
}

fn App.draw_stage(self, edit page: Sheet) {
  match @stage {
    :arranging => @arranging.draw(@game, edit page)
    :next_door(trip) => trip.draw(@game, edit page)
    :flying(flying) => flying.draw(@game, edit page)
    :sowing(sowing) => sowing.draw(@game, edit page)
    :blooming(blooming) => blooming.draw(@game, edit page)
  }
}
