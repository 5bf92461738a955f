import colors { ColorSupport }
import random
import extra/tui
import ./arranging { Arranging }
import ./plain_birds { Scene, draw_scene }
import ./xterm { Look }

// What a cell of the lawn should be seen to be. `reach` is what a patch at the perch under the
// cursor would cover.
type Ground = cursor | patch(Bird) | reach | grass

fn ground_of(scene: Scene, cursor: Cell, cell: Cell) -> Ground {
  if cell == cursor { return :cursor }
  for outing in scene.outings() {
    if outing.perch is some(perch) and scene.layout.cell_of(:perch(perch)).steps_to(cell) <= 2 {
      return :patch(outing.bird)
    }
  }

  is_on_perch = scene.layout.thing_at(cursor) is some(:perch(_))
  if is_on_perch and cursor.steps_to(cell) <= 2 { :reach } else { :grass }
}

fn garden_looks(palette: ColorSupport, scene: Scene, arranging: Arranging) -> List<List<Look>> {
  var page = Sheet.new(palette)
  day = rounds.plan_day(scene.layout, scene.blooms)
  arranging.paint_garden(edit page, scene.layout, scene.blooms, day)
  xterm.looks(xterm.show(page))
}

test "in any garden, the cursor, each bird's patch and the grass all look different" {
  palette = each(ColorSupport.ansi16, :ansi256, :true_color)
  var rng = random.new(1), meanings = Map<List<Look>, Ground>()
  for _ in 0..100 {
    scene = Scene { ..draw_scene(edit rng), hour: :morning }
    var arranging = Arranging.new()
    for _ in 0..rng.below(4) {
      arranging.point_or_lift(scene.layout, [tui.Key.tab, :tab, :right, :char('a')][rng.below(4)])
    }

    rows = garden_looks(palette, scene, arranging)
    for cell in garden.all_cells() {
      looks = xterm.looks_in(rows, cell)
      ground = ground_of(scene, arranging.cursor, cell)
      expect looks.any(look => look.char == '◂') == (ground is :cursor)

      // Whatever else is in it, no cell looks like one that's on other ground.
      expect meanings.get_or_insert(looks, ground) == ground
    }
  }

  expect Set.of(meanings.values()).size == 6
}
