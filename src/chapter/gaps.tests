// Where paragraphs land when cowriters have changed the sides of their gap. leftovers.tests has
// examples of gaps in and beside a cut scene.
import random
import ../edits { Destination, Selection, Side }
import ../improvise
import ../intents { Intent, Spot }
import ../testing/circle { Circle, after, ann, before, bo, contents, either_way, one_first }
import ../testing/cut_sessions { intent_with_cuts }
import ../testing/history { History, Length, Page, few_scenes }
import ../testing/move_model { span, taken_unseen, with_typing }
import ../testing/scripts { expect_copies }
import ../view { View }

test "a move to the end stays at the end when the last paragraph is moved" {
  expect either_way("A|B|C|D", [:move("B", "B", after("D"))], [:move("D", "D", before("A"))])
    == "D|A|C|B"
}

test "if both sides of a gap are moved, it goes with the upper one" {
  apart: List<Intent> = [:move("B", "B", after("D")), :move("C", "C", before("A"))]
  expect one_first("A|B|C|D|E|F", apart, [:move("F", "F", after("B"))]).merged() == "C|A|D|B|F|E"
}

test "an answer follows its question when the paragraphs on both sides of it are moved" {
  text = """
    writers Ann Bo Cy
    > Dusk fell.
    > Who is there?
    > Rain came.
    > Tom waited.
    > Morning came.
    Ann moves "Who" after "Morning"
    Bo moves "Rain" before "Dusk"
    Cy writes "Only me." after "Who"
    """
  page = ["Rain came.", "Dusk fell.", "Tom waited.", "Morning came.", "Who is there?", "Only me."]
  expect_copies(text, page, [], "15 sent, 1 dropped, 3 repeated. Crashes: 0. Ticks: 12.")
}

test "a scene's top and end stay put when the paragraph beside them is moved" {
  away: List<Intent> = [:move("B", "B", after("C"))]
  write: List<Intent> = [:write("X", each(before("B"), after("B")))]
  expect either_way("A|#s|B|#t|C", away, write) == "A|#s|X|#t|C|B"
  expect either_way("B|#t|C", away, write) == "X|#t|C|B"
}

test "the end of a scene that's been divided is the end of its last piece" {
  by_ann: List<Intent> = [:divide("n", "B"), :move("C", "C", after("D"))]
  top = each("", "#s|")
  expect either_way("{top}A|B|C|#t|D", by_ann, [:write("X", after("C"))]) == "{top}A|#n|B|X|#t|D|C"
}

test "my text stays in its scene if the paragraph beside it never arrived there" {
  by_bo: List<Intent> = [
    :move_in("A", "B", "t"),
    each(Intent.write_in("X", "t"), Intent.write("X", after("B"))),
  ]
  expect one_first("#s|A|B|#t|C|#u", [:move_in("A", "A", "u")], by_bo).merged()
    == "#s|B|#t|C|X|#u|A"
}

test "a gap goes to another scene with the paragraphs on both of its sides" {
  writing: List<Intent> = [
    :write("X", after("A")),
    :write("Y", after("X")),
    :write("W", after("A")),
  ]
  expect either_way("#s|A|B|#t|C", [:move_in("A", "B", "t")], writing) == "#s|#t|C|A|W|X|Y|B"
}

test "a scene's end doesn't follow my paragraph when a cowriter's move carries that out" {
  by_bo: List<Intent> = [:write("N", after("A")), :erase("B"), :write_in("X", "s")]
  expect one_first("#s|A|B|#t", [:move_in("A", "B", "t")], by_bo).merged() == "#s|X|#t|A|N"
}

test "a move lands in its gap, which stays with the side that nobody has moved" (
  seed: Int,
  edits: Length,
) {
  history = History.random(seed, edits)
  for turn in history.undisputed_turns() {
    :move(Selection { passages, .. }, Destination { gap, .. }) = turn.change.action else continue
    if history.ruling_on(turn) is not none { continue }
    now = Page.of(turn.after).letters()
    (start, end) = span(Page.of(turn.after), with_typing(history, turn, passages))
    some(above) = gap.above else {
      expect start == 0
      continue
    }

    taken = taken_unseen(history, turn)
    upper = with_typing(history, turn, [above])
    if upper.last_where(letter => not taken.has(letter)) is some(last) {
      expect now.get(start - 1) == last
    } else if gap.below is some(below) {
      lower = with_typing(history, turn, [below])
      if not lower.any(letter => taken.has(letter)) {
        expect now.get(end) == lower[0]
      } else if lower.all(letter => taken.has(letter)) {
        expect start > 0 and upper.has(now[start - 1])
      }
    } else {
      expect end == now.size
    }
  }
}

test "a paragraph that I write at a scene's end is in it, whichever moves are overruled" (
  seed: Int,
  edits: Length,
) {
  var circle = Circle(few_scenes).after_turns(seed, edits, (edit circle, writer, edit rng) => {
    action = improvise.random_action(circle.view(writer), edit rng)
    if action is :move(_, _) | :move_scene(_, _) { circle.make(writer, action) }
  }, send_one_in: none)

  // This puts Bo's paragraph last.
  circle.idle(bo, edits)
  title = each("s", "t", "u")
  circle.act(bo, :write_in("X", title))
  circle.sync()
  expect contents(circle.view(bo))[title].has("X")
}

// Returns an edit that moves nothing. Most are of the kinds that make or use leftovers.
fn unmoving_intent(view: View, new: Str, side: Side, edit rng: random.Rng) -> Intent? {
  if rng.below(2) == 0 {
    letter = try rng.choice(view.texts().join("").char_list())
    return :write(new, Spot { side, phrase: "{letter}" })
  }

  intent = try intent_with_cuts(view, new, edit rng)
  if intent is :move(_, _, _) | :move_in(_, _, _) | :move_scene(_, _, _) { none } else { intent }
}

// Each paragraph that's written beside another has to end up on that side of it.
fn expect_sides_kept(seed: Int, edits: Length, usual_side: Side) {
  var pairs = List<(Text, Text)>()
  var circle = Circle("a|#s|b|c|#t|d|e").after_turns(
    seed,
    edits,
    (edit circle, writer, edit rng) => {
      new = circle.fresh_text()
      intent = unmoving_intent(circle.view(writer), new, usual_side, edit rng) else return
      circle.act(writer, intent) catch _ { return }
      if intent is :write(text, some(Spot { side, phrase })) and side == usual_side {
        pairs.push(if side is :before { (text, phrase) } else { (phrase, text) })
      }
    },
    send_one_in: 2,
  )

  // This has the erased letters too.
  _ = circle.merged()
  chars = circle.copies[ann].chapter().passages
    .flat_map(passage => passage.letters.map(letter => "{letter.char}"))
  for (upper, lower) in pairs {
    expect chars.find(upper) is some(at) and chars[at..].has(lower)
  }
}

test "a paragraph that I write before another is above it, if nobody moves anything" (
  seed: Int,
  edits: Length,
) {
  expect_sides_kept(seed, edits, :before)
}

test "a paragraph that I write after another is below it, if nobody moves anything" (
  seed: Int,
  edits: Length,
) {
  expect_sides_kept(seed, edits, :after)
}
