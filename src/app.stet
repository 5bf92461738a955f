// Which screen is showing, and the keys that lead from one to another.
import extra/tui { Key }
import ./arranging { Arranging }
import ./blooming { Blooming }
import ./flying { Flying }
import ./game { Game }
import ./garden { Pot }
import ./sheet { Sheet }
import ./sowing { Sowing }
import ./tree { Tree }
import ./visit_log { VisitLog }

// The parts of a season, in order.
type Stage = arranging | flying(Flying) | sowing(Sowing) | blooming(Blooming)

// Something to read, which covers the stage until it's closed.
type Overlay = tree(Tree) | visits(VisitLog)

pub type App {
  pub readonly game: Game,
  pub readonly has_quit: Bool = false,
  stage: Stage = :arranging,
  overlay: Overlay? = none,
  // This outlives its stage, so that the cursor stays where it was from season to season.
  arranging: Arranging = Arranging.new(),
}

pub fn App.new(seed: Int) -> App { App { game: Game.new(seed) } }

pub fn App.press(edit self, key: Key) {
  match key {
    :char('q') => @has_quit = true
    :char('v') => @overlay = :visits(@open_visit_log())
    _ if @overlay is not none => @press_in_overlay(key)
    :char('t') => if @pointed_pot() is some(pot) { @overlay = :tree(Tree.new(@game.pots[pot])) }
    else => @press_in_stage(key)
  }
}

// From a family tree, the log opens at the visit that set the selected plant's seed.
fn App.open_visit_log(self) -> VisitLog {
  records = @game.records
  if @overlay is some(:tree(tree))
      and records.origin_of(tree.selected_plant(records)) is some(seed) {
    return VisitLog { selected: seed.delivery }
  }

  VisitLog.at_latest(records)
}

fn App.pointed_pot(self) -> Pot? {
  match @stage {
    :arranging => @arranging.pointed_pot(@game)
    :blooming(blooming) => blooming.selected
    :flying(_) | :sowing(_) => none
  }
}

fn App.press_in_overlay(edit self, key: Key) {
  match edit @overlay {
    _ if key is :escape | :enter => @overlay = none
    some(:tree(tree)) => tree.press(@game.records, key)
    some(:visits(log)) => log.press(@game.records, key)
    none => {}
  }
}

fn App.press_in_stage(edit self, key: Key) {
  match edit @stage {
    :arranging if key is :enter and @arranging.carried is none => {
      @game.fly()
      @stage = :flying(Flying.new())
    }
    :arranging => @arranging.press(edit @game, key)
    :flying(_) => if key is :enter | :char(' ') | :escape { @stage = :sowing(Sowing.new()) }
    :sowing(sowing) => if sowing.press(edit @game, key) {
      first_new = @game.records.plants.size
      @game.next_season()
      @stage = :blooming(Blooming.new(@game, first_new))
    }
    :blooming(_) if key is :enter | :escape => @stage = :arranging
    :blooming(blooming) => blooming.press(key)
  }
}

pub fn App.is_animating(self) -> Bool { @stage is :flying(_) and @overlay is none }

pub fn App.tick(edit self) {
  if edit @stage is :flying(flying) and flying.advance(@game) { @stage = :sowing(Sowing.new()) }
}

pub fn App.draw(self) -> Sheet {
  var page = Sheet.new()
  match @overlay {
    some(:tree(tree)) => tree.draw(@game, edit page)
    some(:visits(log)) => log.draw(@game, edit page)
    none => @draw_stage(edit page)
  }

  page
}

fn App.draw_stage(self, edit page: Sheet) {
  match @stage {
    :arranging => @arranging.draw(@game, edit page)
    :flying(flying) => flying.draw(@game, edit page)
    :sowing(sowing) => sowing.draw(@game, edit page)
    :blooming(blooming) => blooming.draw(@game, edit page)
  }
}
