import ./birds { Bird }
import ./player { Player, down, escape, line_with }
import ./records { Visit }

test "a seedling's tree names its parents, its bird and the two visits" {
  var player = Player.in_bloom()
  screen = player.press("at")
  expect line_with(screen, "#13 ").starts_with("Family tree of plant #13")
  expect line_with(screen, "▸").starts_with("▸ ✿ short lilac #13 bred by Ember")
  expect line_with(screen, "mother").starts_with("├─ mother ✿ short blue #5 wild")
  expect line_with(screen, "father").starts_with("└─ father ✿ short scarlet #3 wild")
  expect screen.contains("Ember brought the parents of #13 together in season 1.")
  expect line_with(screen, "took") == "Visit 21, evening: took pollen from #3 ✿ short scarlet"
  expect line_with(screen, "it to") == "Visit 22, evening: brought it to #5 ✿ short blue"
  expect player.press(down).contains("Plant #5 came from the wild")
  expect player.press(escape).contains("In bloom")
}

test "a tree opens from the garden too, but only on a pot" {
  var player = Player.in_bloom()
  expect player.press("\rbt").contains("Family tree of plant #14")
  expect not player.press("{escape}\tt").contains("Family tree")
}

// Each plant after the first two is the child of the two before it.
fn dynasty(size: Int) -> Records {
  var records = Records.new()
  _ = records.add_wild(:scarlet)
  _ = records.add_wild(:blue)
  for child in 2..size {
    for plant in [child - 2, child - 1] {
      records.add_visit(Visit { season: child, hour: :noon, bird: Bird.jade, plant }, 0)
    }

    _ = records.grow(records.seeds.size - 1)
  }

  records
}

test "a tall tree shows four generations, and can be climbed to its wild ancestors and back" {
  records = dynasty(40)
  var tree = Tree.new(39)
  expect tree.twigs(records).size == 15
  expect tree.twigs(records).count(twig => twig.has_hidden_parents) == 8

  for _ in 0..50 {
    tree.press(records, :down)
    tree.press(records, :right)
  }

  expect tree.root == 1 and tree.twigs(records).size == 1
  for _ in 0..50 { tree.press(records, :left) }
  expect tree.root == 39
}
