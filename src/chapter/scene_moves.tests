// Moving scenes, and adding them at the end. In these texts, "#s" is a heading with the title "s".
import random
import ../edits { Action, Side }
import ../improvise
import ../intents { Intent, Spot }
import ../testing/circle { Circle, after, ann, before, bo, contents, either_way, one_first }
import ../testing/history { History, Length, few_scenes }
import ../testing/scripts { expect_copies }
import ../view { View }

test "a writer adds scenes and moves them, below the untitled one" {
  var circle = Circle("A")
  circle.act(ann, :add_scene("s"))
  circle.act(ann, :write("B", none))
  circle.act(ann, :add_scene("t"))
  circle.act(ann, :add_scene("u"))
  circle.act(ann, :move_scene("u", :before, "s"))
  expect circle.text(ann) == "A|#u|#s|B|#t"
  circle.act(ann, :move_scene("s", :after, "t"))
  expect circle.merged() == "A|#u|#t|#s|B"

  expect circle.act(ann, :add_scene("s")) fails :title_taken("s")
  expect circle.act(ann, :move_scene("t", :before, each("t", "s"))) fails :scene_goes_nowhere
  expect circle.act(ann, :move_scene("t", :after, each("t", "u"))) fails :scene_goes_nowhere
}

test "a paragraph that's put anywhere in a scene goes with it" {
  (spot, scene) = each((before("B"), "X|B|C"), (after("B"), "B|X|C"), (after("C"), "B|C|X"))
  moving: List<Intent> = [:move_scene("t", :before, "s")]
  expect either_way("#s|A|#t|B|C|#u", moving, [:write("X", spot)]) == "#t|{scene}|#s|A|#u"
  text = each("#s|A|X|#t|B|C|#u", "#s|A|#t|B|C|#u|X")
  expect either_way(text, moving, [:move("X", "X", spot)]) == "#t|{scene}|#s|A|#u"
}

test "a scene move overlaps no paragraph move, and parts no join" {
  moving: List<Intent> = [:move_scene("s", :after, "t")]
  editing: List<Intent> = [:join("A"), :move_in("C", "C", "t")]
  expect either_way("#s|A|B|C|#t", moving, editing) == "#t|C|#s|AB"
}

test "a scene move takes the pieces divided from it, and a scene that's been moved between those" {
  text = "#s|A|B|#t|C|#u"
  moving: List<Intent> = [:move_scene("s", :after, "u")]
  expect either_way(text, moving, [:divide("n", "B")]) == "#t|C|#u|#s|A|#n|B"
  expect either_way(text, moving, [:divide("n", "B"), :move_scene("t", :before, "n")])
    == "#u|#s|A|#t|C|#n|B"
}

test "a gap between scenes is below the pieces of the upper one, even if that's untitled" {
  top = each("", "#s|")
  dividing: List<Intent> = [:divide("n", "B")]
  expect either_way("{top}A|B|#t|#u", dividing, [:move_scene("u", :before, "t")])
    == "{top}A|#n|B|#u|#t"
  expect either_way("{top}A|B", dividing, [:add_scene("t")]) == "{top}A|#n|B|#t"
}

test "a gap between scenes stays with the side that nobody has moved" {
  expect either_way(
    "#s|#t|#u|#v",
    [:move_scene("t", :before, "s")],
    [:move_scene("v", :after, "t")],
  ) == "#t|#s|#v|#u"
}

test "of two moves of one scene, or of it and a piece of it, the earlier stands" {
  whole: List<Intent> = [:move_scene("t", :before, "s")]
  piece: List<Intent> = [:divide("n", "B"), :move_scene("n", :after, "u")]
  for (by_ann, by_bo, text) in [
    (whole, piece, "#t|A|#n|B|#s|#u"),
    (piece, whole, "#s|#t|A|#u|#n|B"),
    (whole, whole, "#t|A|B|#s|#u"),
  ] {
    var circle = one_first("#s|#t|A|B|#u", by_ann, by_bo)
    expect circle.merged() == text
    expect circle.rulings() is [(loser, :overlaps(_))] and loser == bo
  }
}

test "lines added at a scene's top and end go with it" {
  text = """
    writers Ann Bo
    scene "Storm"
    > The storm came at dusk.
    scene "Pier"
    > They had parted on the Pier.
    > "Will you write?"
    scene "Dawn"
    > Morning came.
    Bo goes offline
    Ann moves scene "Pier" before scene "Storm"
    Bo writes "\\"Every day,\\" he lied." after "write?"
    Bo writes "It was June." before "Pier"
    Bo replaces "parted" with "kissed"
    """
  page = [
    "-- Pier --",
    "It was June.",
    "They had kissed on the Pier.",
    "\"Will you write?\"",
    "\"Every day,\" he lied.",
    "-- Storm --",
    "The storm came at dusk.",
    "-- Dawn --",
    "Morning came.",
  ]
  expect_copies(text, page, [], "9 sent, 1 dropped, 2 repeated. Crashes: 1. Ticks: 29.")
}

test "a paragraph moved into a moving scene goes with it, and one moved out stays out" {
  text = """
    writers Ann Bo Cy
    > For Mira.
    scene "Storm"
    > Rain fell.
    > Gulls cried.
    scene "Pier"
    > Tom waited.
    > The lamp went out.
    scene "Dawn"
    > Morning came.
    Ann moves "Gulls" in scene "Pier"
    Bo moves "lamp" before "Morning"
    Cy moves scene "Pier" before scene "Storm"
    """
  page = [
    "For Mira.", "-- Pier --", "Tom waited.", "Gulls cried.", "-- Storm --", "Rain fell.",
    "-- Dawn --", "The lamp went out.", "Morning came.",
  ]
  expect_copies(text, page, [], "15 sent, 1 dropped, 3 repeated. Crashes: 0. Ticks: 12.")
}

test "a scene's end travels with it, though its last paragraph has crossed a heading" {
  text = """
    writers Ann Bo Cy
    scene "Storm"
    > Rain fell.
    > A knock came.
    scene "Pier"
    > Tom waited.
    scene "Dawn"
    > Morning came.
    Ann moves "knock" before "Tom"
    Bo moves scene "Storm" after scene "Pier"
    Cy writes "Wind rose." after "knock"
    """
  page = [
    "-- Pier --", "A knock came.", "Tom waited.", "-- Storm --", "Rain fell.", "Wind rose.",
    "-- Dawn --", "Morning came.",
  ]
  expect_copies(text, page, [], "15 sent, 1 dropped, 3 repeated. Crashes: 0. Ticks: 12.")
}

test "a scene move overrules the move of a piece, whose heading parts a join" {
  text = """
    writers Ann Bo Cy
    scene "Storm"
    > Rain fell.
    > A knock came.
    scene "Pier"
    > Tom waited.
    scene "Dawn"
    > Morning came.
    Ann begins scene "Visitor" before "knock"
    Ann moves scene "Visitor" after scene "Pier"
    Bo moves scene "Storm" after scene "Dawn"
    Cy joins "Rain"
    """
  page = [
    "-- Pier --", "Tom waited.", "-- Dawn --", "Morning came.", "-- Storm --", "Rain fell.",
    "-- Visitor --", "A knock came.",
  ]
  join = "Cy's join of [Rain fell.] and [A knock came.] (line 12), "
    + "because another edit keeps the two apart."
  move = "Ann's move of scene [Visitor] (line 10), "
    + "because it overlaps Bo's move of scene [Storm] (line 11)."
  expect_copies(text, page, [join, move], "20 sent, 2 dropped, 3 repeated. Crashes: 1. Ticks: 21.")
}

test "new scenes go after the last, though a cowriter has moved that one" {
  text = """
    writers Ann Bo
    scene "Storm"
    > Rain fell.
    scene "Pier"
    > Tom waited.
    Ann moves scene "Pier" before scene "Storm"
    Bo writes "The ferry left."
    Bo begins scene "Dawn"
    Bo writes "Morning came." in scene "Dawn"
    Bo begins scene "Epilogue"
    """
  page = [
    "-- Pier --", "Tom waited.", "The ferry left.", "-- Storm --", "Rain fell.", "-- Dawn --",
    "Morning came.", "-- Epilogue --",
  ]
  expect_copies(text, page, [], "10 sent, 2 dropped, 0 repeated. Crashes: 1. Ticks: 21.")
}

test "a scene move changes nothing that any scene holds" (seed: Int, edits: Length) {
  for turn in History.random(seed, edits, few_scenes).turns {
    if turn.change.action is :move_scene(_, _) {
      expect contents(View.of(turn.after)) == contents(View.of(turn.before))
    }
  }
}

fn draw(view: View, is_scene_move: Bool, edit rng: random.Rng) -> Action {
  loop {
    action = improvise.random_action(view, edit rng)
    if (action is :move_scene(_, _)) == is_scene_move { return action }
  }
}

test "each scene holds just what I put there, however a cowriter moves scenes meanwhile" (
  seed: Int,
  edits: Length,
) {
  var start = Circle(few_scenes), expected = contents(start.view(bo))
  var circle = start.after_turns(seed, edits, (edit circle, writer, edit rng) => {
    expect contents(circle.view(bo)) == expected
    circle.make(writer, draw(circle.view(writer), writer != bo, edit rng))
    if writer == bo { expected = contents(circle.view(bo)) }
  })

  expect contents(circle.view(bo)) == expected
  _ = circle.merged()
  expect contents(circle.view(bo)) == expected
}

// Spells each scene as one paragraph. In the next test, each of a scene's paragraphs is one letter,
// and its title is the first of those, if it has any.
fn as_paragraphs(view: View) -> Text {
  contents(view)
    .map((title, letters) => if letters.is_empty() { copy title } else { letters.join("") })
    .join("|")
}

// Returns an edit to scenes, and the edit that does the same to the paragraphs that spell them.
// Each letter is only divided by one writer, since two splits at one spot are made once.
fn twin_intents(text: Str, writer: Size, new: Str, edit rng: random.Rng) -> (Intent, Intent)? {
  scenes = text.split('|').list()
  titles = scenes[1..].map(scene => "{scene.char_list()[0]}")
  match rng.below(6) {
    0 => (:add_scene(new), :write(new, none))
    1 | 2 => {
      letter = try rng.choice((try rng.choice(scenes)).char_list()[1..])
      if Int(letter) % 3 != writer { return none }
      (:divide("{letter}", "{letter}"), :split(before("{letter}")))
    }
    else => {
      from = rng.below(titles.size)
      beside = rng.below(titles.size)
      side = Side.all[rng.below(2)]
      if from <= beside + Int(side) <= from + 1 { return none }
      spot = Spot { side, phrase: titles[beside] }
      (:move_scene(titles[from], side, titles[beside]), :move(titles[from], titles[from], spot))
    }
  }
}

fn losers(edit circle: Circle) -> List<(Size, Bool)> {
  circle.rulings().map(((writer, reason)) => (writer, reason is :overlaps(_)))
}

test "scenes merge just as the paragraphs that spell them do" (seed: Int, edits: Length) {
  var rng = random.new(seed)
  var scenes = Circle("a|b|c|#d|d|e|f|g|#h|h|i|j|k|#l|l|m"), paragraphs = Circle("abc|defg|hijk|lm")
  for _ in 0..edits {
    writer = rng.below(3)
    new = scenes.fresh_text()
    (intent, twin) = twin_intents(paragraphs.text(writer), writer, new, edit rng) else continue
    scenes.act(writer, intent)
    paragraphs.act(writer, twin)
    if rng.below(3) == 0 {
      (from, to) = (rng.below(3), rng.below(3))
      scenes.send(from, to)
      paragraphs.send(from, to)
    }
  }

  expect losers(edit scenes) == losers(edit paragraphs)
  expect as_paragraphs(scenes.view(ann)) == paragraphs.text(ann)
}
