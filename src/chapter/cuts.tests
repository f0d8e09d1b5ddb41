// Cutting a scene. In these texts, "#s" is a heading with the title "s".
import random
import ../edits { EditId, LetterId }
import ../improvise
import ../intents { Intent }
import ../network { Faults }
import ../script { Mistake }
import ../testing/circle { Circle, after, ann, before, bo, contents, cy, either_way, one_first }
import ../testing/cut_sessions { history_with_cuts, many_scenes, session_with_cuts }
import ../testing/history { Length, letters_shown }
import ../testing/scripts { expect_copies, played }
import ../view { View }

const story = "#s|A|#t|B|C|#u|D|#v"
const cutting: List<Intent> = [:cut_scene("t")]

test "a cut removes a scene, even an empty one or the only one with a title" {
  for (text, left) in [
    (story, "#s|A|#u|D|#v"),
    ("#s|#t|#u", "#s|#u"),
    ("A|#t|B", "A"),
    ("#t", ""),
  ] {
    expect either_way(text, cutting, []) == left
  }
}

test "a writer goes on as if the scene weren't there" {
  var circle = one_first(story, cutting, [])
  expect circle.act(ann, :cut_scene("t")) fails :unknown_title("t")
  expect circle.act(ann, :erase("B")) fails :not_found("B")
  expect circle.act(ann, :move_scene("u", :after, "s")) fails :scene_goes_nowhere

  circle.act(ann, :cut_scene("v"))
  expect circle.act(ann, :join("D")) fails :nothing_to_join
  circle.act(ann, :write("X", none))
  circle.act(ann, :add_scene("t"))
  expect circle.merged() == "#s|A|#u|D|X|#t"
}

test "a scene is cut once, wherever it went, and one that's moved beside it lands where it stood" {
  (intent, text) = each(
    (Intent.cut_scene("t"), "#s|A|#u|D|#v"),
    (Intent.move_scene("t", :after, "u"), "#s|A|#u|D|#v"),
    (Intent.move_scene("v", :before, "t"), "#s|A|#v|#u|D"),
    (Intent.move_scene("v", :after, "t"), "#s|A|#v|#u|D"),
  )
  expect either_way(story, cutting, [intent]) == text
  expect one_first(story, cutting, [intent]).rulings().is_empty()
  expect one_first(story, [intent], cutting).rulings().is_empty()
}

test "two moves of a scene still overlap if it's cut" {
  var circle = one_first(story, cutting, [:move_scene("t", :after, "u")])
  circle.act(cy, :move_scene("t", :before, "s"))
  expect circle.rulings() is [(_, :overlaps(_))]
}

test "a cut erases the text that I saw, even if a cowriter moves it out or divides it off" {
  expect either_way(story, cutting, [:move_in("B", "B", "u")]) == "#s|A|#u|D|#v"
  expect either_way(story, cutting, [:divide("n", "C")]) == "#s|A|#n|#u|D|#v"
}

test "what I write at the end after a cut doesn't go with a move of the cut scene" {
  writing = cutting + [:write("X", none)]
  expect either_way("#s|A|#t|B", writing, [:move_scene("t", :before, "s")]) == "#s|A|X"
}

test "my move of the scene above neither takes the cut one's place along nor overlaps it" {
  moving = cutting + [:move_scene("s", :after, "u")]
  expect either_way(story, moving, [:move_scene("v", :after, "t")]) == "#v|#u|D|#s|A"
  expect one_first(story, moving, [:move_scene("t", :after, "v")]).rulings().is_empty()
  expect one_first(story, [:move_scene("t", :after, "v")], moving).rulings().is_empty()
}

test "a scene is cut while a cowriter edits its neighbors" {
  text = """
    writers Ann Bo
    scene "Storm"
    > The storm came at dusk.
    scene "Pier"
    > They had parted in June.
    > "Will you write?"
    scene "Dawn"
    > Morning came.
    Bo goes offline
    Ann cuts scene "Pier"
    Bo replaces "dusk" with "noon"
    Bo writes "Gulls cried." before "Morning"
    """
  page = ["-- Storm --", "The storm came at noon.", "-- Dawn --", "Gulls cried.", "Morning came."]
  expect_copies(text, page, [], "5 sent, 0 dropped, 2 repeated. Crashes: 0. Ticks: 13.")
}

test "a cut scene's title is free, and the last scene is the last that remains" {
  text = """
    writers Ann Bo
    scene "Storm"
    > The storm came at dusk.
    scene "Pier"
    > They had parted in June.
    > "Will you write?"
    Ann cuts scene "Pier"
    sync
    Bo writes "The lamp went out."
    Bo begins scene "Pier"
    Bo writes "She waited alone." in scene "Pier"
    Bo moves scene "Pier" before scene "Storm"
    """
  page = [
    "-- Pier --",
    "She waited alone.",
    "-- Storm --",
    "The storm came at dusk.",
    "The lamp went out.",
  ]
  expect_copies(text, page, [], "8 sent, 2 dropped, 1 repeated. Crashes: 0. Ticks: 12.")
}

test "an empty scene can be cut, and other titles stay as they are" {
  text = """
    writers Ann Bo
    scene "Pier"
    > They had parted in June.
    > "Will you write?"
    Ann begins scene "Promise" before "Will"
    Bo begins scene "Promise" before "Will"
    sync
    Ann begins scene "Coda"
    Bo begins scene "Coda"
    Bo writes "He never did." in scene "Coda"
    sync
    Bo cuts scene "Promise (2)"
    Ann cuts scene "Coda"
    """
  page = [
    "-- Pier --",
    "They had parted in June.",
    "-- Promise --",
    `"Will you write?"`,
    "-- Coda (2) --",
    "He never did.",
  ]
  expect_copies(text, page, [], "20 sent, 3 dropped, 1 repeated. Crashes: 0. Ticks: 32.")
}

test "a scene that's cut twice and moved is just cut" {
  text = """
    writers Ann Bo Cy
    scene "Storm"
    > The storm came at dusk.
    scene "Pier"
    > They had parted in June.
    > "Will you write?"
    scene "Dawn"
    > Morning came.
    Ann cuts scene "Pier"
    Bo moves scene "Pier" before scene "Storm"
    Cy cuts scene "Pier"
    """
  page = ["-- Storm --", "The storm came at dusk.", "-- Dawn --", "Morning came."]
  expect_copies(text, page, [], "15 sent, 1 dropped, 3 repeated. Crashes: 0. Ticks: 12.")
}

test "a scene lands where the cut one stood, and an overruled move stays reported" {
  text = """
    writers Ann Bo
    scene "Pier"
    > They had parted in June.
    > "Will you write?"
    scene "Storm"
    > The storm came at dusk.
    scene "Night"
    > Nobody slept.
    scene "Dawn"
    > Morning came.
    Ann moves scene "Pier" after scene "Storm"
    Bo moves scene "Pier" after scene "Dawn"
    sync
    Ann cuts scene "Pier"
    Bo moves scene "Dawn" after scene "Pier"
    """
  page = [
    "-- Storm --",
    "The storm came at dusk.",
    "-- Dawn --",
    "Morning came.",
    "-- Night --",
    "Nobody slept.",
  ]
  move = "Bo's move of scene [Pier] (line 12), "
    + "because it overlaps Ann's move of scene [Pier] (line 11)."
  expect_copies(text, page, [move], "12 sent, 1 dropped, 2 repeated. Crashes: 0. Ticks: 19.")
}

test "a cut scene's title is unknown" {
  text = """
    writers Ann Bo
    scene "Storm"
    > The storm came at dusk.
    scene "Pier"
    > They had parted in June.
    > "Will you write?"
    Ann cuts scene "Pier"
    sync
    Bo cuts scene "Pier"
    """
  expect played(text) fails Mistake { line: 9, message: `Bo's copy has no scene "Pier"` }
}

test "the scenes on either side of a cut one are neighbors" {
  text = """
    writers Ann Bo
    scene "Storm"
    > The storm came at dusk.
    scene "Pier"
    > They had parted in June.
    > "Will you write?"
    scene "Dawn"
    > Morning came.
    Ann cuts scene "Pier"
    Ann moves scene "Dawn" after scene "Storm"
    """
  expect played(text) fails Mistake {
    line: 10,
    message: "that's where the scene already is in Ann's copy",
  }
}

test "cut text stays cut through crashes and repeated messages" {
  text = """
    writers Ann Bo
    > For Mira.
    scene "Pier"
    > They had parted in June.
    > "Will you write?"
    Bo splits before "in June"
    Bo joins "June"
    sync
    Ann cuts scene "Pier"
    Ann crashes
    sync
    Bo crashes
    Bo writes "And for June."
    Bo types ", always" after "June"
    """
  page = ["For Mira.", "And for June, always."]
  faults = Faults { drop: 40, repeat: 60, crash: 20 }
  expect_copies(
    text,
    page,
    [],
    "19 sent, 6 dropped, 9 repeated. Crashes: 3. Ticks: 52.",
    faults,
    seed: 3,
  )
}

test "cut text never comes back, whatever the faults" (faults: Faults, seed: Int) {
  text = """
    writers Ann Bo Cy
    > Dusk.
    scene "Pier"
    > They parted.
    Ann cuts scene "Pier"
    Bo moves "parted" before "Dusk"
    Cy splits before "parted"

    """
  output = played(text + "Ann crashes\nshow\nwait 5\nshow\n".repeat(5), faults, seed)
  for section in output.split_text("== ")[1..] {
    (title, page) = section.cut_text("The copies agree.").0.cut('\n')
    if title.starts_with("Ann") or not title.contains("at line") { expect page == "  Dusk.\n\n" }
  }
}

test "on my own copy, a cut removes that scene and changes no other" (seed: Int, edits: Length) {
  _ = session_with_cuts(seed, edits, (was, intent, now) => {
    :cut_scene(title) = intent else return
    others = "|{was}".split_text("|#").filter(scene => scene.cut('|').0 != title)
    expect now == others.join("|#").trim_prefix("|")
  })
}

test "on my own copy, an edit does what it would if nothing had ever been cut" (
  seed: Int,
  edits: Length,
) {
  _ = session_with_cuts(seed, edits, (was, intent, now) => {
    var fresh = Circle(was)
    fresh.act(ann, intent) catch _ { panic("it wasn't a mistake on the writer's copy") }
    expect now == fresh.text(ann)
  })
}

test "just the letters and headings that a writer saw go are gone, for good" (
  seed: Int,
  edits: Length,
) {
  var letters = Set<LetterId>(), headings = Set<EditId>()
  for turn in history_with_cuts(seed, edits).turns {
    var own = copy turn.saw
    own.apply(turn.change)
    (was, now) = (Set.of(letters_shown(turn.saw)), Set.of(letters_shown(own)))
    letters = letters.union(now.difference(was)).difference(was.difference(now))
    expect Set.of(letters_shown(turn.after)) == letters

    if turn.change.action is :divide(_, _) | :add_scene(_, _) { _ = headings.add(turn.change.id) }
    if turn.change.action is :cut_scene(heading, _) { _ = headings.swap_remove(heading) }
    view = View.of(turn.after)
    shown = view.paragraphs.filter(paragraph => paragraph.is_heading())
    expect Set.of(shown.map(heading => view.id_at(heading.first))) == headings
    expect contents(view).size == headings.size + 1
  }
}

test "cut headings stay in the outline's order, and out of joins" (seed: Int, edits: Length) {
  for turn in history_with_cuts(seed, edits).turns {
    passages = turn.after.passages
    ids = passages.filter(passage => passage.title is not none).map(passage => passage.id())
    expect turn.after.outline[1..].map(scene => scene.id()) == ids
    for at, passage in passages {
      if passage.joined_by.is_empty() { continue }
      expect passage.title is none and passages[at - 1].title is none
    }
  }
}

test "adding or moving a scene changes no scene's text, if its writer has seen the cuts" (
  seed: Int,
  edits: Length,
) {
  var cuts = List<EditId>()
  for turn in history_with_cuts(seed, edits).turns {
    if turn.change.action is :cut_scene(_, _) { cuts.push(turn.change.id) }
    if turn.change.action is :add_scene(_, _) | :move_scene(_, _)
        and cuts.all(cut => turn.change.seen.has(cut)) {
      now = contents(View.of(turn.after))
      expect contents(View.of(turn.before)).all((title, texts) => now[title] == texts)
    }
  }
}

test "a cut merges the same whether it's before or after all of the cowriters' edits" (
  seed: Int,
  edits: Length,
) {
  var rng = random.new(seed), early = Circle(many_scenes)
  for _ in 0..edits {
    (writer, other) = if rng.below(2) == 0 { (bo, cy) } else { (cy, bo) }
    early.make(writer, improvise.random_action(early.view(writer), edit rng))
    if rng.below(4) == 0 { early.send(writer, other) }
  }

  var late = copy early
  late.idle(ann, edits)
  intent = Intent.cut_scene(each("s", "t", "w"))
  early.act(ann, intent)
  late.act(ann, intent)
  expect early.merged() == late.merged()
  expect early.rulings() == late.rulings()
}

// Returns the merged text, and the writer of each edit that's overruled.
fn improvised(start: Circle, seed: Int, edits: Length) -> (Text, List<Size>) {
  var circle = start.after_turns(seed, edits, (edit circle, writer, edit rng) => {
    circle.make(writer, improvise.random_action(circle.view(writer), edit rng))
  })

  (circle.merged(), circle.rulings().map(((writer, _)) => writer))
}

test "once everyone has a cut, edits merge as if the scene had never been there" (
  seed: Int,
  edits: Length,
) {
  var cut = Circle(many_scenes)
  for title in ["s", "v"] { cut.act(ann, :cut_scene(title)) }
  cut.sync()
  expect improvised(cut, seed, edits) == improvised(Circle("ab|#t|#u|fg|h|#w|l"), seed, edits)
}
