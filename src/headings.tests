// Examples of how headings and scenes merge. In these texts, "#s" is a heading with the title "s".
import ./testing/circle { Circle, after, ann, before, bo, cy, either_way, one_first }
import ./intents { Intent }

test "a heading goes above the phrase's paragraph, and phrases never match it" {
  var circle = Circle("AB|CD")
  circle.act(ann, :divide("A", "D"))
  circle.act(ann, :divide("s", "A"))
  expect circle.merged() == "#s|AB|#A|CD"
  expect circle.act(ann, :erase("s")) fails :not_found("s")
}

test "a new title has to be free, and a scene can't be divided directly under its heading" {
  var circle = Circle("#s|A|B|C")
  expect circle.act(ann, :divide("s", "B")) fails :title_taken("s")
  circle.act(ann, :erase("A"))
  expect circle.act(ann, :divide("t", "B")) fails :under_heading
}

test "neither a join nor a move's paragraphs can cross a heading" {
  var circle = Circle("A|#s|B|C|#t")
  expect circle.act(ann, :join(each("A", "C"))) fails :across_heading
  expect circle.act(ann, :move("A", "B", after("C"))) fails :across_heading
  expect circle.act(ann, :move("B", "A", after("C"))) fails :across_heading
}

test "moving a paragraph just across a heading is a real move" {
  var circle = Circle("#s|A|B|#t|C")
  circle.act(ann, :move("B", "B", before("C")))
  expect circle.text(ann) == "#s|A|#t|B|C"
  circle.act(ann, :move("B", "C", after("A")))
  expect circle.text(ann) == "#s|A|B|C|#t"
}

test "a heading parts a join, and comes after all the pieces of a paragraph that's been split" {
  divide: List<Intent> = [:divide("s", "C")]
  expect either_way("AB|C", divide, [:split(before("B"))]) == "A|B|#s|C"
  expect either_way("AB|C", divide, [:join("A")]) == "AB|#s|C"
  expect one_first("AB|C", divide, [:join("A")]).rulings() == [(bo, :apart)]
  expect one_first("AB|C", [:join("A")], divide).rulings() == [(ann, :apart)]
}

test "a title that's taken by its turn gets the lowest free number" {
  var circle = Circle("#s (3)|A|B|C")
  circle.act(ann, :divide("s", "C"))
  circle.act(bo, :divide("s", "B"))
  circle.act(cy, :divide("s", "B"))
  expect circle.merged() == "#s (3)|A|#s (4)|#s (2)|B|#s|C"
}

test "a paragraph can be written or moved to the end of a scene, even an empty one" {
  var circle = Circle("A|B|#st|C|#u|#v")
  circle.act(ann, :write_in("X", "st"))
  circle.act(ann, :move_in("A", "B", "u"))
  circle.act(ann, :write("Y", none))
  expect circle.merged() == "#st|C|X|#u|A|B|#v|Y"
  expect circle.act(ann, :move_in("X", "X", "st")) fails :goes_nowhere

  title = each("s", "St", "st ")
  expect circle.act(ann, :write_in("Z", title)) fails :unknown_title(_)
}

test "a writer adds scenes and moves them, below the untitled one" {
  var circle = Circle("A")
  circle.act(ann, :add_scene("s"))
  circle.act(ann, :write("B", none))
  circle.act(ann, :add_scene("t"))
  circle.act(ann, :add_scene("u"))
  circle.act(ann, :move_scene("u", :before, "s"))
  expect circle.text(ann) == "A|#u|#s|B|#t"
  circle.act(ann, :move_scene("s", :after, "t"))
  expect circle.merged() == "A|#u|#t|#s|B"

  expect circle.act(ann, :add_scene("s")) fails :title_taken("s")
  expect circle.act(ann, :move_scene("t", :before, each("t", "s"))) fails :scene_goes_nowhere
  expect circle.act(ann, :move_scene("t", :after, each("t", "u"))) fails :scene_goes_nowhere
}

test "a paragraph that's put anywhere in a scene goes with it" {
  (spot, scene) = each((before("B"), "X|B|C"), (after("B"), "B|X|C"), (after("C"), "B|C|X"))
  moving: List<Intent> = [:move_scene("t", :before, "s")]
  expect either_way("#s|A|#t|B|C|#u", moving, [:write("X", spot)]) == "#t|{scene}|#s|A|#u"
  text = each("#s|A|X|#t|B|C|#u", "#s|A|#t|B|C|#u|X")
  expect either_way(text, moving, [:move("X", "X", spot)]) == "#t|{scene}|#s|A|#u"
}

test "a scene move overlaps no paragraph move, and parts no join" {
  moving: List<Intent> = [:move_scene("s", :after, "t")]
  editing: List<Intent> = [:join("A"), :move_in("C", "C", "t")]
  expect either_way("#s|A|B|C|#t", moving, editing) == "#t|C|#s|AB"
}

test "a scene move takes the pieces divided from it, and a scene that's been moved between those" {
  text = "#s|A|B|#t|C|#u"
  moving: List<Intent> = [:move_scene("s", :after, "u")]
  expect either_way(text, moving, [:divide("n", "B")]) == "#t|C|#u|#s|A|#n|B"
  expect either_way(text, moving, [:divide("n", "B"), :move_scene("t", :before, "n")])
    == "#u|#s|A|#t|C|#n|B"
}

test "a gap between scenes is below the pieces of the upper one, even if that's untitled" {
  top = each("", "#s|")
  dividing: List<Intent> = [:divide("n", "B")]
  expect either_way("{top}A|B|#t|#u", dividing, [:move_scene("u", :before, "t")])
    == "{top}A|#n|B|#u|#t"
  expect either_way("{top}A|B", dividing, [:add_scene("t")]) == "{top}A|#n|B|#t"
}

test "a gap between scenes stays with the side that nobody has moved" {
  expect either_way(
    "#s|#t|#u|#v",
    [:move_scene("t", :before, "s")],
    [:move_scene("v", :after, "t")],
  ) == "#t|#s|#v|#u"
}

test "of two moves of one scene, or of it and a piece of it, the earlier stands" {
  whole: List<Intent> = [:move_scene("t", :before, "s")]
  piece: List<Intent> = [:divide("n", "B"), :move_scene("n", :after, "u")]
  for (by_ann, by_bo, text) in [
    (whole, piece, "#t|A|#n|B|#s|#u"),
    (piece, whole, "#s|#t|A|#u|#n|B"),
    (whole, whole, "#t|A|B|#s|#u"),
  ] {
    var circle = one_first("#s|#t|A|B|#u", by_ann, by_bo)
    expect circle.merged() == text
    expect circle.rulings() is [(loser, :overlaps(_))] and loser == bo
  }
}

test "a heading among paragraphs that move goes with them, and divides the scene where they land" {
  var circle = Circle("#s|A|B|C|#t|D|E|#u")
  (divider, mover) = each((ann, bo), (bo, ann))
  circle.act(divider, :divide("n", "B"))
  circle.act(mover, :move("A", "B", after("D")))

  var unmoved = copy circle
  unmoved.act(divider, :write("X", after("E")))
  expect unmoved.merged() == "#s|C|#t|D|A|#n|B|E|X|#u"

  (title, text) = each(("s", "#t|D|A|#n|B|E|#u|#s|C"), ("t", "#s|C|#u|#t|D|A|#n|B|E"))
  circle.act(cy, :move_scene(title, :after, "u"))
  expect circle.merged() == text
}
