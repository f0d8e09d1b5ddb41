// Examples of how headings and scenes merge. In these texts, "#s" is a heading with the title "s".
import ./circle { Circle, after, ann, before, bo, cy, either_way, one_first }
import ./intents { Intent }

test "a heading goes above the phrase's paragraph, and phrases never match it" {
  var circle = Circle("AB|CD")
  circle.act(ann, :divide("A", "D"))
  circle.act(ann, :divide("s", "A"))
  expect circle.merged() == "#s|AB|#A|CD"
  expect circle.act(ann, :erase("s")) fails :not_found("s")
}

test "a new title has to be free, and a scene can't be divided directly under its heading" {
  var circle = Circle("#s|A|B|C")
  expect circle.act(ann, :divide("s", "B")) fails :title_taken("s")
  circle.act(ann, :erase("A"))
  expect circle.act(ann, :divide("t", "B")) fails :under_heading
}

test "neither a join nor a move's paragraphs can cross a heading" {
  var circle = Circle("A|#s|B|C|#t")
  expect circle.act(ann, :join(each("A", "C"))) fails :across_heading
  expect circle.act(ann, :move("A", "B", after("C"))) fails :across_heading
  expect circle.act(ann, :move("B", "A", after("C"))) fails :across_heading
}

test "moving a paragraph just across a heading is a real move" {
  var circle = Circle("#s|A|B|#t|C")
  circle.act(ann, :move("B", "B", before("C")))
  expect circle.text(ann) == "#s|A|#t|B|C"
  circle.act(ann, :move("B", "C", after("A")))
  expect circle.text(ann) == "#s|A|B|C|#t"
}

test "a heading parts a join, and comes after all the pieces of a paragraph that's been split" {
  divide: List<Intent> = [:divide("s", "C")]
  expect either_way("AB|C", divide, [:split(before("B"))]) == "A|B|#s|C"
  expect either_way("AB|C", divide, [:join("A")]) == "AB|#s|C"
  expect one_first("AB|C", divide, [:join("A")]).rulings() == [(bo, :apart)]
  expect one_first("AB|C", [:join("A")], divide).rulings() == [(ann, :apart)]
}

test "a title that's taken by its turn gets the lowest free number" {
  var circle = Circle("#s (3)|A|B|C")
  circle.act(ann, :divide("s", "C"))
  circle.act(bo, :divide("s", "B"))
  circle.act(cy, :divide("s", "B"))
  expect circle.merged() == "#s (3)|A|#s (4)|#s (2)|B|#s|C"
}

test "a scene's top and end stay put when the paragraph beside them is moved" {
  away: List<Intent> = [:move("B", "B", after("C"))]
  write: List<Intent> = [:write("X", each(before("B"), after("B")))]
  expect either_way("A|#s|B|#t|C", away, write) == "A|#s|X|#t|C|B"
  expect either_way("B|#t|C", away, write) == "X|#t|C|B"
}

test "the end of a scene that's been divided is the end of its last piece" {
  by_ann: List<Intent> = [:divide("n", "B"), :move("C", "C", after("D"))]
  top = each("", "#s|")
  expect either_way("{top}A|B|C|#t|D", by_ann, [:write("X", after("C"))]) == "{top}A|#n|B|X|#t|D|C"
}

test "a paragraph can be written or moved to the end of a scene, even an empty one" {
  var circle = Circle("A|B|#st|C|#u|#v")
  circle.act(ann, :write_in("X", "st"))
  circle.act(ann, :move_in("A", "B", "u"))
  circle.act(ann, :write("Y", none))
  expect circle.merged() == "#st|C|X|#u|A|B|#v|Y"
  expect circle.act(ann, :move_in("X", "X", "st")) fails :goes_nowhere

  title = each("s", "St", "st ")
  expect circle.act(ann, :write_in("Z", title)) fails :unknown_title(_)
}

test "my text stays in its scene if the paragraph beside it never arrived there" {
  by_bo: List<Intent> = [
    :move_in("A", "B", "t"),
    each(Intent.write_in("X", "t"), Intent.write("X", after("B"))),
  ]
  expect one_first("#s|A|B|#t|C|#u", [:move_in("A", "A", "u")], by_bo).merged()
    == "#s|B|#t|C|X|#u|A"
}

test "a gap goes to another scene with the paragraphs on both of its sides" {
  writing: List<Intent> = [
    :write("X", after("A")),
    :write("Y", after("X")),
    :write("W", after("A")),
  ]
  expect either_way("#s|A|B|#t|C", [:move_in("A", "B", "t")], writing) == "#s|#t|C|A|W|X|Y|B"
}
