// Random sessions in which scenes are cut, checked against the rules in NOTES.md.
import random
import ./testing/circle { Circle, after, ann, before, bo, contents, cy }
import ./edits { EditId, LetterId, Side }
import ./testing/history { Length, letters_shown }
import ./improvise
import ./intents { Intent, Spot }
import ./testing/cut_sessions { history_with_cuts, many_scenes, session_with_cuts }
import ./view { View }

test "on my own copy, a cut removes that scene and changes no other" (seed: Int, edits: Length) {
  _ = session_with_cuts(seed, edits, (was, intent, now) => {
    :cut_scene(title) = intent else return
    others = "|{was}".split_text("|#").filter(scene => scene.cut('|').0 != title)
    expect now == others.join("|#").trim_prefix("|")
  })
}

test "on my own copy, an edit does what it would if nothing had ever been cut" (
  seed: Int,
  edits: Length,
) {
  _ = session_with_cuts(seed, edits, (was, intent, now) => {
    var fresh = Circle(was)
    fresh.act(ann, intent) catch _ { panic("it wasn't a mistake on the writer's copy") }
    expect now == fresh.text(ann)
  })
}

test "just the letters and headings that a writer saw go are gone, for good" (
  seed: Int,
  edits: Length,
) {
  var letters = Set<LetterId>(), headings = Set<EditId>()
  for turn in history_with_cuts(seed, edits).turns {
    var own = copy turn.saw
    own.apply(turn.change)
    (was, now) = (Set.of(letters_shown(turn.saw)), Set.of(letters_shown(own)))
    letters = letters.union(now.difference(was)).difference(was.difference(now))
    expect Set.of(letters_shown(turn.after)) == letters

    if turn.change.action is :divide(_, _) | :add_scene(_, _) { _ = headings.add(turn.change.id) }
    if turn.change.action is :cut_scene(heading, _) { _ = headings.swap_remove(heading) }
    view = View.of(turn.after)
    shown = view.paragraphs.filter(paragraph => paragraph.is_heading())
    expect Set.of(shown.map(heading => view.id_at(heading.first))) == headings
    expect contents(view).size == headings.size + 1
  }
}

test "cut headings stay in the outline's order, and out of joins" (seed: Int, edits: Length) {
  for turn in history_with_cuts(seed, edits).turns {
    passages = turn.after.passages
    ids = passages.filter(passage => passage.title is not none).map(passage => passage.id())
    expect turn.after.outline[1..].map(scene => scene.id()) == ids
    for at, passage in passages {
      if passage.joined_by.is_empty() { continue }
      expect passage.title is none and passages[at - 1].title is none
    }
  }
}

test "adding or moving a scene changes no scene's text, if its writer has seen the cuts" (
  seed: Int,
  edits: Length,
) {
  var cuts = List<EditId>()
  for turn in history_with_cuts(seed, edits).turns {
    if turn.change.action is :cut_scene(_, _) { cuts.push(turn.change.id) }
    if turn.change.action is :add_scene(_, _) | :move_scene(_, _)
        and cuts.all(cut => turn.change.seen.has(cut)) {
      now = contents(View.of(turn.after))
      expect contents(View.of(turn.before)).all((title, texts) => now[title] == texts)
    }
  }
}

test "a cut merges the same whether it's before or after all of the cowriters' edits" (
  seed: Int,
  edits: Length,
) {
  var rng = random.new(seed), early = Circle(many_scenes)
  for _ in 0..edits {
    (writer, other) = if rng.below(2) == 0 { (bo, cy) } else { (cy, bo) }
    early.make(writer, improvise.random_action(early.view(writer), edit rng))
    if rng.below(4) == 0 { early.send(writer, other) }
  }

  var late = copy early
  late.idle(ann, edits)
  cutting = Intent.cut_scene(each("s", "t", "w"))
  early.act(ann, cutting)
  late.act(ann, cutting)
  expect early.merged() == late.merged()
  expect early.rulings() == late.rulings()
}

test "once everyone has a cut, edits merge as if the scene had never been there" (
  seed: Int,
  edits: Length,
) {
  var cut = Circle(many_scenes)
  for title in ["s", "v"] { cut.act(ann, :cut_scene(title)) }
  cut.sync()
  expect improvised(cut, seed, edits) == improvised(Circle("ab|#t|#u|fg|h|#w|l"), seed, edits)
}

// Returns the merged text, and the writer of each edit that's overruled.
fn improvised(start: Circle, seed: Int, edits: Length) -> (Text, List<Size>) {
  var circle = start.after_turns(seed, edits, (edit circle, writer, edit rng) => {
    circle.make(writer, improvise.random_action(circle.view(writer), edit rng))
  })

  (circle.merged(), circle.rulings().map(((writer, _)) => writer))
}

test "what I put among leftovers goes with my scene, whether a move of that is earlier or later" (
  seed: Int,
) {
  var rng = random.new(seed), early = Circle("a|#q|#r|b|#s|c|#t|d|#u|e|#v|f|#w|g")
  for (title, texts) in [("r", "Q"), ("t", "XY"), ("u", "Z")] {
    for char in texts.chars { early.act(bo, :write_in("{char}", title)) }
    early.act(ann, :cut_scene(title))
  }

  if rng.below(2) == 0 { early.act(ann, :erase("c")) }
  early.send(bo, ann)

  // An edit that uses the leftovers may come first, though it puts nothing among them.
  if rng.below(2) == 0 { early.act(ann, :join("X")) }
  for turn in 0..rng.between(1, 3) {
    spot = Spot { side: Side.all[rng.below(2)], phrase: ["X", "Y", "Z"][rng.below(3)] }
    early.act(
      ann,
      if turn == 0 and rng.below(2) == 0 { :move("g", "g", spot) } else { :write("{turn}", spot) },
    )
  }

  var late = copy early
  late.idle(cy, 12)
  moving = each(Intent.move_scene("s", :after, "v"), Intent.move_scene("s", :before, "q"))
  early.act(cy, moving)
  late.act(cy, moving)
  expect early.merged() == late.merged()
  expect early.rulings().is_empty()
}

test "a scene that I add after cutting the last is below all that's left of that" (seed: Int) {
  text = each("a|b|#t|c|d|e", "a|#r|#s|b|#t|c|d|e")
  var rng = random.new(seed), circle = Circle(text), remains = List<Text>()
  for turn in 0..rng.between(1, 6) {
    titles = circle.view(bo).titles()
    letter = "{Char(u8('a' + rng.below(5)))}"
    intent: Intent = match rng.below(5) {
      0 | 1 => :divide(letter.upper_ascii(), letter)
      2 => :insert("{turn}", after(letter))
      else => :move_scene(
        titles[rng.below(titles.size)],
        Side.all[rng.below(2)],
        titles[rng.below(titles.size)],
      )
    }

    circle.act(bo, intent) catch _ { continue }
    if letter >= "c" and intent is :divide(new, _) | :insert(new, _) { remains.push(new) }
  }

  circle.act(ann, :cut_scene("t"))

  circle.idle(ann, rng.below(6))
  circle.act(ann, :add_scene("z"))
  above = circle.merged().cut('z').0
  expect remains.all(each => above.contains(each))
}
