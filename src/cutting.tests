// Examples of cutting a scene. In these texts, "#s" is a heading with the title "s".
import ./testing/circle { Circle, after, ann, before, bo, cy, either_way, one_first }
import ./intents { Intent }

const story = "#s|A|#t|B|C|#u|D|#v"
const cutting: List<Intent> = [:cut_scene("t")]

test "a cut removes a scene, even an empty one or the only one with a title" {
  for (text, left) in [
    (story, "#s|A|#u|D|#v"),
    ("#s|#t|#u", "#s|#u"),
    ("A|#t|B", "A"),
    ("#t", ""),
  ] {
    expect either_way(text, cutting, []) == left
  }
}

test "a writer goes on as if the scene weren't there" {
  var circle = one_first(story, cutting, [])
  expect circle.act(ann, :cut_scene("t")) fails :unknown_title("t")
  expect circle.act(ann, :erase("B")) fails :not_found("B")
  expect circle.act(ann, :move_scene("u", :after, "s")) fails :scene_goes_nowhere

  circle.act(ann, :cut_scene("v"))
  expect circle.act(ann, :join("D")) fails :nothing_to_join
  circle.act(ann, :write("X", none))
  circle.act(ann, :add_scene("t"))
  expect circle.merged() == "#s|A|#u|D|X|#t"
}

test "a scene is cut once, wherever it went, and one that's moved beside it lands where it stood" {
  (intent, text) = each(
    (Intent.cut_scene("t"), "#s|A|#u|D|#v"),
    (Intent.move_scene("t", :after, "u"), "#s|A|#u|D|#v"),
    (Intent.move_scene("v", :before, "t"), "#s|A|#v|#u|D"),
    (Intent.move_scene("v", :after, "t"), "#s|A|#v|#u|D"),
  )
  expect either_way(story, cutting, [intent]) == text
  expect one_first(story, cutting, [intent]).rulings().is_empty()
  expect one_first(story, [intent], cutting).rulings().is_empty()
}

test "two moves of a scene still overlap if it's cut" {
  var circle = one_first(story, cutting, [:move_scene("t", :after, "u")])
  circle.act(cy, :move_scene("t", :before, "s"))
  expect circle.rulings() is [(_, :overlaps(_))]
}

test "a cut erases the text that I saw, even if a cowriter moves it out or divides it off" {
  expect either_way(story, cutting, [:move_in("B", "B", "u")]) == "#s|A|#u|D|#v"
  expect either_way(story, cutting, [:divide("n", "C")]) == "#s|A|#n|#u|D|#v"
}

test "what a cowriter puts in the scene meanwhile is left where the scene went" {
  adding = each(
    Intent.insert("X", after("B")),
    Intent.replace("C", "X"),
    Intent.write("X", before("B")),
    Intent.write_in("X", "t"),
  )
  expect either_way(story, cutting, [adding]) == "#s|A|X|#u|D|#v"
  expect either_way(story, cutting, [adding, :move_scene("t", :after, "u")]) == "#s|A|#u|D|X|#v"
  expect either_way(story, cutting, [adding, :move_scene("s", :after, "u")]) == "X|#u|D|#s|A|#v"
  expect either_way(story, cutting, [:move_in("D", "D", "t")]) == "#s|A|D|#u|#v"
}

test "what I write at the end after a cut doesn't go with a move of the cut scene" {
  writing = cutting + [:write("X", none)]
  expect either_way("#s|A|#t|B", writing, [:move_scene("t", :before, "s")]) == "#s|A|X"
}

test "a scene that I add or move to where one was cut goes below its leftovers and its pieces" {
  (by_bo, left) = each(
    (Intent.write_in("X", "t"), "X"),
    (Intent.insert("X", after("B")), "X"),
    (Intent.divide("n", "C"), "#n"),
  )
  expect either_way(story, cutting + [:move_scene("v", :after, "s")], [by_bo])
    == "#s|A|{left}|#v|#u|D"
  expect either_way("A|#t|B|C", cutting + [:add_scene("t")], [by_bo]) == "A|{left}|#t"
}

test "my new scene doesn't follow a move of the cut one, nor take its leftovers" {
  adding = cutting + [:add_scene("w")]
  by_bo: List<Intent> = [:write_in("X", "t"), :move_scene("t", :before, "s")]
  expect either_way("#s|A|#t|B", adding, by_bo) == "X|#s|A|#w"

  to_end: List<Intent> = [:divide("n", "C"), :write_in("X", "t"), :move_scene("t", :after, "v")]
  expect either_way(story, adding, to_end) == "#s|A|#n|#u|D|#v|X|#w"
}

// Ann and Bo see "#s|A|X|Y|#u|D|#v", while Cy still has the whole story.
fn with_leftovers() -> Circle {
  var circle = one_first(story, cutting, [:insert("X", after("B")), :write_in("Y", "t")])
  circle.send(ann, bo)
  circle.send(bo, ann)
  circle
}

test "leftovers that I use are the scene above's, even if the cut scene is moved afterwards" {
  (intent, text) = each(
    (Intent.move_scene("s", :after, "u"), "#u|D|#s|A|X|Y|#v"),
    (Intent.join("A"), "#s|AX|Y|#u|D|#v"),
    (Intent.move("A", "X", before("D")), "#s|Y|#u|A|X|D|#v"),
    (Intent.move_in("D", "D", "s"), "#s|A|X|Y|D|#u|#v"),
    (Intent.write_in("Z", "s"), "#s|A|X|Y|Z|#u|D|#v"),
    (Intent.divide("n", "X"), "#s|A|#n|X|Y|#u|D|#v"),
    (Intent.cut_scene("s"), "#u|D|#v"),
  )
  var circle = with_leftovers()
  circle.act(ann, intent)
  expect circle.text(ann) == text

  circle.idle(cy, 3)
  circle.act(cy, :move_scene("t", :after, "v"))
  expect circle.merged() == text
  expect circle.rulings().is_empty()
}

test "what I write after leftovers goes with the scene above, whichever edit is earlier" {
  var circle = with_leftovers()
  circle.act(ann, :write_in("Z", "s"))
  circle.idle(cy, each(0, 3))
  circle.act(cy, :move_scene("s", :after, "v"))
  expect circle.merged() == "#u|D|#v|#s|A|X|Y|Z"
}

test "an earlier scene move still parts leftovers from a join, and takes those of its own scene" {
  (intent, moving, text) = each(
    (Intent.join("A"), Intent.move_scene("s", :after, "v"), "X|Y|#u|D|#v|#s|A"),
    (Intent.write("Z", after("X")), Intent.move_scene("t", :after, "v"), "#s|A|#u|D|#v|X|Z|Y"),
    (Intent.write("Z", after("X")), Intent.move_scene("v", :after, "s"), "#s|A|#v|X|Z|Y|#u|D"),
  )
  var circle = with_leftovers()
  circle.act(ann, intent)
  circle.act(cy, moving)
  expect circle.merged() == text
  expect circle.rulings().size == Int(intent is :join(_))
}

test "a cowriter's later paragraphs stay with the leftovers that my move has taken" {
  by_bo: List<Intent> = [:write_in("X", "t"), :write_in("Y", "t"), :write_in("Z", "t")]
  var circle = one_first(story, [], by_bo)
  circle.act(ann, :cut_scene("t"))
  circle.act(ann, :move_scene("s", :after, "u"))
  expect circle.merged() == "#u|D|#s|A|X|Y|Z|#v"
}

test "my move of the scene above neither takes the cut one's place along nor overlaps it" {
  moving = cutting + [:move_scene("s", :after, "u")]
  expect either_way(story, moving, [:move_scene("v", :after, "t")]) == "#v|#u|D|#s|A"
  expect one_first(story, moving, [:move_scene("t", :after, "v")]).rulings().is_empty()
  expect one_first(story, [:move_scene("t", :after, "v")], moving).rulings().is_empty()
}

test "what I write before a leftover is above it, though the paragraph above has dropped below it" {
  var circle = one_first("A|#t|B", cutting, [:write("X", before("B"))])
  circle.idle(cy, 3)
  circle.act(cy, :write("Y", before("B")))
  circle.send(ann, cy)
  circle.send(bo, cy)
  expect circle.text(cy) == "A|Y|X"
  circle.act(cy, :write("Z", before("X")))

  // This adopts the "X" before the "Y" is written, which then lands just above the "B".
  circle.send(bo, ann)
  circle.act(ann, :write("W", after("A")))
  expect circle.merged() == "A|W|Z|X|Y"
}

test "what I write after a leftover follows it into a piece of the cut scene, whatever has moved" {
  moving = each(
    Intent.move_scene("n", :after, "v"),
    Intent.move_scene("v", :before, "s"),
    Intent.move_scene("s", :after, "v"),
    Intent.move_in("D", "D", "v"),
  )
  var circle = one_first(story, cutting, [:write("X", after("C"))])
  circle.act(cy, :divide("n", "C"))
  circle.act(cy, moving)
  circle.send(ann, bo)
  circle.act(bo, :write("Y", after("X")))
  expect circle.merged().contains("#n|X|Y")
}

test "my new scene is below the cut one's place, though its leftovers only come later" {
  by_bo: List<Intent> = [:move_scene("r", :after, "s"), :erase("A"), :insert("X", after("B"))]
  var circle = one_first("#r|#s|A|#t|B", [], by_bo)
  circle.act(ann, :cut_scene("t"))
  circle.act(ann, :add_scene("w"))
  expect circle.merged() == "#s|#r|X|#w"
}
