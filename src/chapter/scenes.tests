// Beginning scenes, and their headings and titles. In these texts, "#s" is a heading with the title
// "s".
import random
import ../edits { EditId }
import ../improvise
import ../intents { Intent }
import ../script { Mistake }
import ../testing/circle { Circle, after, ann, before, bo, contents, cy, either_way, one_first }
import ../testing/history { History, Length, few_scenes }
import ../testing/scripts { expect_copies, played }
import ../view { View }

test "a heading goes above the phrase's paragraph, and phrases never match it" {
  var circle = Circle("AB|CD")
  circle.act(ann, :divide("A", "D"))
  circle.act(ann, :divide("s", "A"))
  expect circle.merged() == "#s|AB|#A|CD"
  expect circle.act(ann, :erase("s")) fails :not_found("s")
}

test "a new title has to be free, and a scene can't be divided directly under its heading" {
  var circle = Circle("#s|A|B|C")
  expect circle.act(ann, :divide("s", "B")) fails :title_taken("s")
  circle.act(ann, :erase("A"))
  expect circle.act(ann, :divide("t", "B")) fails :under_heading
}

test "neither a join nor a move's paragraphs can cross a heading" {
  var circle = Circle("A|#s|B|C|#t")
  expect circle.act(ann, :join(each("A", "C"))) fails :across_heading
  expect circle.act(ann, :move("A", "B", after("C"))) fails :across_heading
  expect circle.act(ann, :move("B", "A", after("C"))) fails :across_heading
}

test "moving a paragraph just across a heading is a real move" {
  var circle = Circle("#s|A|B|#t|C")
  circle.act(ann, :move("B", "B", before("C")))
  expect circle.text(ann) == "#s|A|#t|B|C"
  circle.act(ann, :move("B", "C", after("A")))
  expect circle.text(ann) == "#s|A|B|C|#t"
}

test "a heading parts a join, and comes after all the pieces of a paragraph that's been split" {
  divide: List<Intent> = [:divide("s", "C")]
  expect either_way("AB|C", divide, [:split(before("B"))]) == "A|B|#s|C"
  expect either_way("AB|C", divide, [:join("A")]) == "AB|#s|C"
  expect one_first("AB|C", divide, [:join("A")]).rulings() == [(bo, :apart)]
  expect one_first("AB|C", [:join("A")], divide).rulings() == [(ann, :apart)]
}

test "a title that's taken by its turn gets the lowest free number" {
  var circle = Circle("#s (3)|A|B|C")
  circle.act(ann, :divide("s", "C"))
  circle.act(bo, :divide("s", "B"))
  circle.act(cy, :divide("s", "B"))
  expect circle.merged() == "#s (3)|A|#s (4)|#s (2)|B|#s|C"
}

test "a paragraph can be written or moved to the end of a scene, even an empty one" {
  var circle = Circle("A|B|#st|C|#u|#v")
  circle.act(ann, :write_in("X", "st"))
  circle.act(ann, :move_in("A", "B", "u"))
  circle.act(ann, :write("Y", none))
  expect circle.merged() == "#st|C|X|#u|A|B|#v|Y"
  expect circle.act(ann, :move_in("X", "X", "st")) fails :goes_nowhere

  title = each("s", "St", "st ")
  expect circle.act(ann, :write_in("Z", title)) fails :unknown_title(_)
}

test "a heading among paragraphs that move goes with them, and divides the scene where they land" {
  var circle = Circle("#s|A|B|C|#t|D|E|#u")
  (divider, mover) = each((ann, bo), (bo, ann))
  circle.act(divider, :divide("n", "B"))
  circle.act(mover, :move("A", "B", after("D")))

  var unmoved = copy circle
  unmoved.act(divider, :write("X", after("E")))
  expect unmoved.merged() == "#s|C|#t|D|A|#n|B|E|X|#u"

  (title, text) = each(("s", "#t|D|A|#n|B|E|#u|#s|C"), ("t", "#s|C|#u|#t|D|A|#n|B|E"))
  circle.act(cy, :move_scene(title, :after, "u"))
  expect circle.merged() == text
}

test "the second of two headings with one title is numbered, and can be moved by that name" {
  text = """
    writers Ann Bo
    > Rain fell.
    > Tom waited.
    > Morning came.
    Ann begins scene "Later" before "Morning"
    Bo begins scene "Later" before "Tom"
    sync
    Ann moves scene "Later (2)" after scene "Later"
    """
  page = ["Rain fell.", "-- Later --", "Morning came.", "-- Later (2) --", "Tom waited."]
  expect_copies(text, page, [], "10 sent, 1 dropped, 2 repeated. Crashes: 0. Ticks: 17.")
}

test "a join across a heading is a mistake" {
  text = """
    writers Ann Bo
    scene "Storm"
    > Rain fell.
    scene "Pier"
    > Tom waited.
    Ann joins "Rain"
    """
  expect played(text) fails Mistake {
    line: 6,
    message: "that would reach across a heading in Ann's copy",
  }
}

test "a writer can only name a scene that has reached their copy" {
  text = """
    writers Ann Bo
    scene "Storm"
    > Rain fell.
    Ann begins scene "Dawn"
    Bo moves scene "Dawn" before scene "Storm"
    """
  expect played(text) fails Mistake { line: 5, message: `Bo's copy has no scene "Dawn"` }
}

test "every heading is there once, with its own title and no join, in the outline's order" (
  seed: Int,
  edits: Length,
) {
  var headings = Set<EditId>()
  for turn in History.random(seed, edits, few_scenes).turns {
    if turn.change.action is :divide(_, _) | :add_scene(_, _) { _ = headings.add(turn.change.id) }
    expect contents(View.of(turn.after)).size == headings.size + 1

    passages = turn.after.passages
    ids = passages.filter(passage => passage.title is not none).map(passage => passage.id())
    expect Set.of(ids) == headings
    expect turn.after.outline[1..].map(scene => scene.id()) == ids
    for at, passage in passages {
      if passage.joined_by.is_empty() { continue }
      expect passage.title is none and passages[at - 1].title is none
    }
  }
}

test "edits to scenes are improvised, but only on a copy that has a heading" {
  text = each("a|b", few_scenes)
  var rng = random.new(1), circle = Circle(text)
  view = circle.view(ann)
  actions = List.filled_by(500, _ => improvise.random_action(view, edit rng))
  expect actions.any(action => action is :divide(_, _)) == (text == few_scenes)
  expect actions.any(action => action is :add_scene(_, _)) == (text == few_scenes)
  expect actions.any(action => action is :move_scene(_, _)) == (text == few_scenes)
}
