// What cowriters have meanwhile put in a scene that's cut, and what lands in and beside that. In
// these texts, "#s" is a heading with the title "s".
import random
import ../edits { Side }
import ../intents { Intent, Spot }
import ../testing/circle { Circle, after, ann, before, bo, cy, either_way, one_first }
import ../testing/scripts { expect_copies, played }

const story = "#s|A|#t|B|C|#u|D|#v"
const cutting: List<Intent> = [:cut_scene("t")]

test "what a cowriter puts in the scene meanwhile is left where the scene went" {
  adding = each(
    Intent.insert("X", after("B")),
    Intent.replace("C", "X"),
    Intent.write("X", before("B")),
    Intent.write_in("X", "t"),
  )
  expect either_way(story, cutting, [adding]) == "#s|A|X|#u|D|#v"
  expect either_way(story, cutting, [adding, :move_scene("t", :after, "u")]) == "#s|A|#u|D|X|#v"
  expect either_way(story, cutting, [adding, :move_scene("s", :after, "u")]) == "X|#u|D|#s|A|#v"
  expect either_way(story, cutting, [:move_in("D", "D", "t")]) == "#s|A|D|#u|#v"
}

// Ann and Bo see "#s|A|X|Y|#u|D|#v", while Cy still has the whole story.
fn with_leftovers() -> Circle {
  var circle = one_first(story, cutting, [:insert("X", after("B")), :write_in("Y", "t")])
  circle.send(ann, bo)
  circle.send(bo, ann)
  circle
}

test "leftovers that I use are the scene above's, even if the cut scene is moved afterwards" {
  (intent, text) = each(
    (Intent.move_scene("s", :after, "u"), "#u|D|#s|A|X|Y|#v"),
    (Intent.join("A"), "#s|AX|Y|#u|D|#v"),
    (Intent.move("A", "X", before("D")), "#s|Y|#u|A|X|D|#v"),
    (Intent.move_in("D", "D", "s"), "#s|A|X|Y|D|#u|#v"),
    (Intent.write_in("Z", "s"), "#s|A|X|Y|Z|#u|D|#v"),
    (Intent.divide("n", "X"), "#s|A|#n|X|Y|#u|D|#v"),
    (Intent.cut_scene("s"), "#u|D|#v"),
  )
  var circle = with_leftovers()
  circle.act(ann, intent)
  expect circle.text(ann) == text

  circle.idle(cy, 3)
  circle.act(cy, :move_scene("t", :after, "v"))
  expect circle.merged() == text
  expect circle.rulings().is_empty()
}

test "what I write after leftovers goes with the scene above, whichever edit is earlier" {
  var circle = with_leftovers()
  circle.act(ann, :write_in("Z", "s"))
  circle.idle(cy, each(0, 3))
  circle.act(cy, :move_scene("s", :after, "v"))
  expect circle.merged() == "#u|D|#v|#s|A|X|Y|Z"
}

test "an earlier scene move still parts leftovers from a join, and takes those of its own scene" {
  (intent, moving, text) = each(
    (Intent.join("A"), Intent.move_scene("s", :after, "v"), "X|Y|#u|D|#v|#s|A"),
    (Intent.write("Z", after("X")), Intent.move_scene("t", :after, "v"), "#s|A|#u|D|#v|X|Z|Y"),
    (Intent.write("Z", after("X")), Intent.move_scene("v", :after, "s"), "#s|A|#v|X|Z|Y|#u|D"),
  )
  var circle = with_leftovers()
  circle.act(ann, intent)
  circle.act(cy, moving)
  expect circle.merged() == text
  expect circle.rulings().size == Int(intent is :join(_))
}

test "a cowriter's later paragraphs stay with the leftovers that my move has taken" {
  by_bo: List<Intent> = [:write_in("X", "t"), :write_in("Y", "t"), :write_in("Z", "t")]
  var circle = one_first(story, [], by_bo)
  circle.act(ann, :cut_scene("t"))
  circle.act(ann, :move_scene("s", :after, "u"))
  expect circle.merged() == "#u|D|#s|A|X|Y|Z|#v"
}

test "what I write before a leftover is above it, though the paragraph above has dropped below it" {
  var circle = one_first("A|#t|B", cutting, [:write("X", before("B"))])
  circle.idle(cy, 3)
  circle.act(cy, :write("Y", before("B")))
  circle.send(ann, cy)
  circle.send(bo, cy)
  expect circle.text(cy) == "A|Y|X"
  circle.act(cy, :write("Z", before("X")))

  // This adopts the "X" before the "Y" is written, which then lands just above the "B".
  circle.send(bo, ann)
  circle.act(ann, :write("W", after("A")))
  expect circle.merged() == "A|W|Z|X|Y"
}

test "what I write after a leftover follows it into a piece of the cut scene, whatever has moved" {
  moving = each(
    Intent.move_scene("n", :after, "v"),
    Intent.move_scene("v", :before, "s"),
    Intent.move_scene("s", :after, "v"),
    Intent.move_in("D", "D", "v"),
  )
  var circle = one_first(story, cutting, [:write("X", after("C"))])
  circle.act(cy, :divide("n", "C"))
  circle.act(cy, moving)
  circle.send(ann, bo)
  circle.act(bo, :write("Y", after("X")))
  expect circle.merged().contains("#n|X|Y")
}

test "a paragraph written before a leftover stays with it when its scene has moved" {
  text = """
    writers Ann Bo
    scene "Storm"
    > The storm came.
    scene "Pier"
    > They had parted.
    scene "Dawn"
    > Morning came.
    Bo goes offline
    Ann cuts scene "Pier"
    Ann moves scene "Storm" after scene "Dawn"
    Bo writes "Second, he waved." before "They had"
    Bo writes "First, he came." before "Second"
    """
  page = [
    "-- Dawn --", "Morning came.", "-- Storm --", "The storm came.", "First, he came.",
    "Second, he waved.",
  ]
  expect_copies(text, page, [], "9 sent, 1 dropped, 2 repeated. Crashes: 1. Ticks: 29.")
}

test "a paragraph written before a leftover is directly above it" {
  text = """
    writers Ann Bo Cy
    scene "Storm"
    > The storm came.
    scene "Pier"
    > They had parted.
    Ann goes offline
    Bo writes "Second, he waved." before "They had"
    sync
    Bo goes offline
    Ann cuts scene "Pier"
    Ann goes online
    sync
    Ann writes "Thunder." before "Second"
    Bo types " twice" after "waved"
    Bo writes "First, he came." before "Second"
    """
  page = "  The storm came.\n\n  Thunder.\n\n  First, he came.\n\n  Second, he waved twice.\n\n"
  expect played(text).ends_with("-- Storm --\n\n{page}The copies agree. Overruled edits: 0.\n")
}

test "a paragraph written after a leftover follows it into a scene divided from the cut one" {
  text = """
    writers Ann Bo Cy
    scene "Storm"
    > The storm came.
    scene "Pier"
    > They had parted.
    > He waved.
    Ann goes offline
    Ann begins scene "Farewell" before "He waved"
    Bo cuts scene "Pier"
    Cy writes "Will you write?" after "He waved"
    sync
    Cy writes "I will, she said." after "Will you write?"
    """
  page = [
    "-- Storm --", "The storm came.", "-- Farewell --", "Will you write?", "I will, she said.",
  ]
  expect_copies(text, page, [], "22 sent, 2 dropped, 2 repeated. Crashes: 1. Ticks: 37.")
}

test "a paragraph written between leftovers takes them to its scene, which has moved" {
  text = """
    writers Ann Bo Cy
    scene "Storm"
    > The storm came.
    scene "Pier"
    > They had parted.
    scene "Dawn"
    > Morning came.
    Cy goes offline
    Ann cuts scene "Pier"
    Bo writes "Gulls cried." in scene "Pier"
    Bo writes "Nets dried." in scene "Pier"
    sync
    Cy moves scene "Storm" after scene "Dawn"
    Ann writes "Rain fell." after "Gulls"
    """
  page = [
    "-- Dawn --", "Morning came.", "-- Storm --", "The storm came.", "Gulls cried.", "Rain fell.",
    "Nets dried.",
  ]
  expect_copies(text, page, [], "32 sent, 5 dropped, 2 repeated. Crashes: 2. Ticks: 44.")
}

test "a paragraph moved after a leftover takes it to its scene, which has moved" {
  text = """
    writers Ann Bo Cy
    scene "Storm"
    > The storm came.
    scene "Pier"
    > They had parted.
    scene "Dawn"
    > Morning came.
    > Wind rose.
    Cy goes offline
    Ann cuts scene "Pier"
    Bo writes "Gulls cried." in scene "Pier"
    sync
    Cy moves scene "Storm" after scene "Dawn"
    Ann moves "Wind" after "Gulls"
    """
  page = [
    "-- Dawn --", "Morning came.", "-- Storm --", "The storm came.", "Gulls cried.", "Wind rose.",
  ]
  expect_copies(text, page, [], "22 sent, 1 dropped, 2 repeated. Crashes: 0. Ticks: 27.")
}

test "what I put among leftovers goes with my scene, whether a move of that is earlier or later" (
  seed: Int,
) {
  var rng = random.new(seed), early = Circle("a|#q|#r|b|#s|c|#t|d|#u|e|#v|f|#w|g")
  for (title, texts) in [("r", "Q"), ("t", "XY"), ("u", "Z")] {
    for char in texts.chars { early.act(bo, :write_in("{char}", title)) }
    early.act(ann, :cut_scene(title))
  }

  if rng.below(2) == 0 { early.act(ann, :erase("c")) }
  early.send(bo, ann)

  // An edit that uses the leftovers may come first, though it puts nothing among them.
  if rng.below(2) == 0 { early.act(ann, :join("X")) }
  for turn in 0..rng.between(1, 3) {
    spot = Spot { side: Side.all[rng.below(2)], phrase: ["X", "Y", "Z"][rng.below(3)] }
    early.act(
      ann,
      if turn == 0 and rng.below(2) == 0 { :move("g", "g", spot) } else { :write("{turn}", spot) },
    )
  }

  var late = copy early
  late.idle(cy, 12)
  moving = each(Intent.move_scene("s", :after, "v"), Intent.move_scene("s", :before, "q"))
  early.act(cy, moving)
  late.act(cy, moving)
  expect early.merged() == late.merged()
  expect early.rulings().is_empty()
}

test "a scene that I add or move to where one was cut goes below its leftovers and its pieces" {
  (by_bo, left) = each(
    (Intent.write_in("X", "t"), "X"),
    (Intent.insert("X", after("B")), "X"),
    (Intent.divide("n", "C"), "#n"),
  )
  expect either_way(story, cutting + [:move_scene("v", :after, "s")], [by_bo])
    == "#s|A|{left}|#v|#u|D"
  expect either_way("A|#t|B|C", cutting + [:add_scene("t")], [by_bo]) == "A|{left}|#t"
}

test "my new scene doesn't follow a move of the cut one, nor take its leftovers" {
  adding = cutting + [:add_scene("w")]
  by_bo: List<Intent> = [:write_in("X", "t"), :move_scene("t", :before, "s")]
  expect either_way("#s|A|#t|B", adding, by_bo) == "X|#s|A|#w"

  to_end: List<Intent> = [:divide("n", "C"), :write_in("X", "t"), :move_scene("t", :after, "v")]
  expect either_way(story, adding, to_end) == "#s|A|#n|#u|D|#v|X|#w"
}

test "my new scene is below the cut one's place, though its leftovers only come later" {
  by_bo: List<Intent> = [:move_scene("r", :after, "s"), :erase("A"), :insert("X", after("B"))]
  var circle = one_first("#r|#s|A|#t|B", [], by_bo)
  circle.act(ann, :cut_scene("t"))
  circle.act(ann, :add_scene("w"))
  expect circle.merged() == "#s|#r|X|#w"
}

test "a scene added where the last was cut is below what a cowriter has divided from that" {
  text = """
    writers Bo Ann
    > One.
    scene "Pier"
    > Two.
    > Three.
    Ann cuts scene "Pier"
    Ann types " Go." after "One."
    Ann begins scene "End"
    Bo begins scene "Storm" before "One"
    Bo begins scene "Boat" before "Three"
    Bo moves scene "Storm" before scene "Boat"
    """
  page = ["-- Storm --", "One. Go.", "-- Boat --", "-- End --"]
  expect_copies(text, page, [], "9 sent, 1 dropped, 0 repeated. Crashes: 1. Ticks: 13.")
}

test "a scene that I add after cutting the last is below all that's left of that" (seed: Int) {
  text = each("a|b|#t|c|d|e", "a|#r|#s|b|#t|c|d|e")
  var rng = random.new(seed), circle = Circle(text), remains = List<Text>()
  for turn in 0..rng.between(1, 6) {
    titles = circle.view(bo).titles()
    letter = "{Char(u8('a' + rng.below(5)))}"
    intent: Intent = match rng.below(5) {
      0 | 1 => :divide(letter.upper_ascii(), letter)
      2 => :insert("{turn}", after(letter))
      else => :move_scene(
        titles[rng.below(titles.size)],
        Side.all[rng.below(2)],
        titles[rng.below(titles.size)],
      )
    }

    circle.act(bo, intent) catch _ { continue }
    if letter >= "c" and intent is :divide(new, _) | :insert(new, _) { remains.push(new) }
  }

  circle.act(ann, :cut_scene("t"))

  circle.idle(ann, rng.below(6))
  circle.act(ann, :add_scene("z"))
  above = circle.merged().cut('z').0
  expect remains.all(each => above.contains(each))
}
