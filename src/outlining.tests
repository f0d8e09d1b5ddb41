// Random sessions in chapters that have scenes, checked against rules 9 to 11 of NOTES.md.
import random
import ./testing/circle { Circle, ann, before, bo, contents }
import ./edits { Action, EditId, Side }
import ./testing/history { History, Length, few_scenes }
import ./improvise
import ./intents { Intent, Spot }
import ./view { View }

test "every heading is there once, with its own title and no join, in the outline's order" (
  seed: Int,
  edits: Length,
) {
  var headings = Set<EditId>()
  for turn in History.random(seed, edits, few_scenes).turns {
    if turn.change.action is :divide(_, _) | :add_scene(_, _) { _ = headings.add(turn.change.id) }
    expect contents(View.of(turn.after)).size == headings.size + 1

    passages = turn.after.passages
    ids = passages.filter(passage => passage.title is not none).map(passage => passage.id())
    expect Set.of(ids) == headings
    expect turn.after.outline[1..].map(scene => scene.id()) == ids
    for at, passage in passages {
      if passage.joined_by.is_empty() { continue }
      expect passage.title is none and passages[at - 1].title is none
    }
  }
}

test "a scene move changes nothing that any scene holds" (seed: Int, edits: Length) {
  for turn in History.random(seed, edits, few_scenes).turns {
    if turn.change.action is :move_scene(_, _) {
      expect contents(View.of(turn.after)) == contents(View.of(turn.before))
    }
  }
}

fn draw(view: View, is_scene_move: Bool, edit rng: random.Rng) -> Action {
  loop {
    action = improvise.random_action(view, edit rng)
    if (action is :move_scene(_, _)) == is_scene_move { return action }
  }
}

test "each scene holds just what I put there, however a cowriter moves scenes meanwhile" (
  seed: Int,
  edits: Length,
) {
  var start = Circle(few_scenes), expected = contents(start.view(bo))
  var circle = start.after_turns(seed, edits, (edit circle, writer, edit rng) => {
    expect contents(circle.view(bo)) == expected
    circle.make(writer, draw(circle.view(writer), writer != bo, edit rng))
    if writer == bo { expected = contents(circle.view(bo)) }
  })

  expect contents(circle.view(bo)) == expected
  _ = circle.merged()
  expect contents(circle.view(bo)) == expected
}

// Spells each scene as one paragraph. In the next test, each of a scene's paragraphs is one letter,
// and its title is the first of those, if it has any.
fn as_paragraphs(view: View) -> Text {
  contents(view)
    .map((title, letters) => if letters.is_empty() { copy title } else { letters.join("") })
    .join("|")
}

// Returns an edit to scenes, and the edit that does the same to the paragraphs that spell them.
// Each letter is only divided by one writer, since two splits at one spot are made once.
fn twin_intents(text: Str, writer: Size, new: Str, edit rng: random.Rng) -> (Intent, Intent)? {
  scenes = text.split('|').list()
  titles = scenes[1..].map(scene => "{scene.char_list()[0]}")
  match rng.below(6) {
    0 => (:add_scene(new), :write(new, none))
    1 | 2 => {
      letter = try rng.choice((try rng.choice(scenes)).char_list()[1..])
      if Int(letter) % 3 != writer { return none }
      (:divide("{letter}", "{letter}"), :split(before("{letter}")))
    }
    else => {
      from = rng.below(titles.size)
      beside = rng.below(titles.size)
      side = Side.all[rng.below(2)]
      if from <= beside + Int(side) <= from + 1 { return none }
      spot = Spot { side, phrase: titles[beside] }
      (:move_scene(titles[from], side, titles[beside]), :move(titles[from], titles[from], spot))
    }
  }
}

test "scenes merge just as the paragraphs that spell them do" (seed: Int, edits: Length) {
  var rng = random.new(seed)
  var scenes = Circle("a|b|c|#d|d|e|f|g|#h|h|i|j|k|#l|l|m"), paragraphs = Circle("abc|defg|hijk|lm")
  for _ in 0..edits {
    writer = rng.below(3)
    new = scenes.fresh_text()
    (intent, twin) = twin_intents(paragraphs.text(writer), writer, new, edit rng) else continue
    scenes.act(writer, intent)
    paragraphs.act(writer, twin)
    if rng.below(3) == 0 {
      (from, to) = (rng.below(3), rng.below(3))
      scenes.send(from, to)
      paragraphs.send(from, to)
    }
  }

  expect losers(edit scenes) == losers(edit paragraphs)
  expect as_paragraphs(scenes.view(ann)) == paragraphs.text(ann)
}

fn losers(edit circle: Circle) -> List<(Size, Bool)> {
  circle.rulings().map(((writer, reason)) => (writer, reason is :overlaps(_)))
}

test "edits to scenes are improvised, but only on a copy that has a heading" {
  text = each("a|b", few_scenes)
  var rng = random.new(1), circle = Circle(text)
  view = circle.view(ann)
  actions = List.filled_by(500, _ => improvise.random_action(view, edit rng))
  expect actions.any(action => action is :divide(_, _)) == (text == few_scenes)
  expect actions.any(action => action is :add_scene(_, _)) == (text == few_scenes)
  expect actions.any(action => action is :move_scene(_, _)) == (text == few_scenes)
}
