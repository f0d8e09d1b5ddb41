// What a move that stands takes along. gaps.tests has where it lands.
import random
import ../edits { LetterId, Selection }
import ../intents { Intent }
import ../testing/circle { Circle, after, ann, before, bo, either_way, one_first }
import ../testing/history { History, Length, Page, letters_shown }
import ../testing/move_model { displaced, names, span, with_typing }
import ../testing/scripts { expect_copies }

test "a writer moves one paragraph or several, up or down" {
  var circle = Circle("A|B|C|D")
  circle.act(ann, :move("A", "A", after("D")))
  expect circle.text(ann) == "B|C|D|A"
  circle.act(ann, :move("D", "A", before("B")))
  circle.act(ann, :move("D", "A", after("B")))
  expect circle.merged() == "B|D|A|C"
  expect circle.rulings().is_empty()
}

test "a move takes every piece of a paragraph that a cowriter splits" {
  splits: List<Intent> = [:split(before("D")), :split(before("C"))]
  expect either_way("A|BCD|E", [:move("B", "B", after("E"))], splits) == "A|E|B|C|D"
}

test "a moved tail takes the pieces that a cowriter splits from it" {
  moving: List<Intent> = [:split(before("B")), :move("B", "B", after("E"))]
  expect either_way("ABC|E", moving, [:split(before("C"))]) == "A|E|B|C"
  expect either_way("ABC|E", moving, [:split(before("B"))]) == "A|E|BC"
}

test "a paragraph that's written or moved into a selection goes with it, and one at its edge stays" {
  moving: List<Intent> = [:move("B", "C", before("A"))]
  expect either_way("A|B|C|D|E", moving, [:write("X", after("B"))]) == "B|X|C|A|D|E"
  expect either_way("A|B|C|D|E", moving, [:move("E", "E", after("B"))]) == "B|E|C|A|D"
  expect either_way("A|B|C|D|E", moving, [:write("X", after("C"))]) == "B|C|A|X|D|E"
  expect either_way("A|B|C|D|E", moving, [:move("E", "E", after("C"))]) == "B|C|A|E|D"
}

test "a selection that's moved into mine goes with mine, even if I've added a paragraph to it" {
  by_bo: List<Intent> = [:write("N", after("D")), :move("A", "B", after("C"))]
  whole: List<Intent> = [:move("D", "E", after("A"))]
  one_by_one: List<Intent> = [:move("D", "D", after("A")), :move("E", "E", after("D"))]
  expect one_first("A|B|C|D|E", each(whole, one_by_one), by_bo).merged() == "C|A|D|N|E|B"
  expect one_first("A|B|C|D|E", by_bo, whole).merged() == "C|A|D|N|E|B"

  // Here the new paragraph comes first, and Ann's move carries it.
  var circle = Circle("A|B|C|D|E")
  circle.act(ann, :write("N", after("D")))
  circle.act(bo, :move("D", "E", after("A")))
  circle.act(ann, :move("A", "B", after("C")))
  expect circle.merged() == "C|A|D|N|E|B"
}

test "a move that builds on an overruled one takes only the passages that it names" {
  by_bo: List<Intent> = [:move("D", "E", after("A")), :move("A", "D", after("F"))]
  var circle = one_first("A|B|C|D|E|F", [:move("E", "E", before("A"))], by_bo)
  expect circle.merged() == "E|B|C|F|A|D"
}

test "a move that builds on an overruled one leaves a piece of another paragraph behind" {
  by_ann: List<Intent> = [:split(before("C")), :move("B", "B", after("E"))]
  by_bo: List<Intent> = [:move("B", "B", before("A")), :move("A", "D", after("E"))]
  expect one_first("A|BC|D|E", by_ann, by_bo).merged() == "C|E|A|D|B"
}

test "a selection that has come apart but is still in order moves" {
  text = """
    writers Ann Bo
    > A knock came.
    > The lamp went out.
    > Who is it?
    > Rain fell.
    > Morning.
    Ann moves "lamp" before "knock"
    Bo moves "lamp" after "Morning"
    Bo moves "knock" through "Who is" after "Rain"
    """
  page = ["The lamp went out.", "Rain fell.", "A knock came.", "Who is it?", "Morning."]
  overlap = "Bo's move of [The lamp went out.] (line 8), "
    + "because it overlaps Ann's move of [The lamp went out.] (line 7)."
  expect_copies(text, page, [overlap], "10 sent, 3 dropped, 1 repeated. Crashes: 0. Ticks: 22.")
}

test "a move gathers its selection and the newcomers in it, and all the rest keeps its order" (
  seed: Int,
  edits: Length,
) {
  history = if each(true, false) {
    History.random(seed, edits)
  } else {
    History.rearranging(seed, edits)
  }

  for turn in history.undisputed_turns() {
    :move(Selection { passages, .. }, _) = turn.change.action else continue
    if history.ruling_on(turn) is not none { continue }
    was = Page.of(turn.before).letters()
    now = Page.of(turn.after).letters()
    selection = with_typing(history, turn, passages)
    newcomers = displaced(history, turn)

    // Only a letter that the writer knew of, and that no unseen move has put there, parts a
    // selection.
    stretches = was.split_where(letter => not selection.has(letter) and not newcomers.has(letter))

    var carried = List<LetterId>()
    for stretch in stretches {
      first = stretch.find_where(letter => selection.has(letter)) else continue
      last = stretch.find_last_where(letter => selection.has(letter)) else continue
      carried.extend(stretch[first..last + 1])
    }

    (start, end) = span(Page.of(turn.after), selection)
    expect now[start..end] == carried
    expect now[..start] + now[end..] == was.filter(letter => not carried.has(letter))
  }
}

test "a move that stands takes all the text that its writer chose, in the order that they saw" (
  seed: Int,
  edits: Length,
) {
  history = History.of_each_kind(seed, edits)
  unsure = history.contested()
  for turn in history.turns {
    :move(Selection { passages, .. }, _) = turn.change.action else continue
    if history.ruling_on(turn) is not none { continue }
    chosen = turn.chosen_in(passages)
    delivered = turn.after.passages
      .filter(each => each.moved_by == turn.change.id or each.brought_by.has(turn.change.id))
      .flat_map(passage => passage.letters.map(letter => letter.id))

    shown = letters_shown(turn.after)
    expect chosen.all(letter => delivered.has(letter) or not shown.has(letter))

    // Splits may reorder the words that were typed at one spot.
    ordered = chosen.filter(letter => delivered.has(letter) and not unsure.has(letter.typed_by))
    expect delivered.filter(letter => ordered.has(letter)) == ordered
  }
}

// A writer moves some paragraphs or writes one, but leaves "A" and "B" alone. Only Ann puts
// anything between those two.
fn rearrange(edit circle: Circle, writer: Size, edit rng: random.Rng) {
  view = circle.view(writer)
  texts = view.texts()
  first = rng.below(texts.size - 1)
  last = first + rng.below(2)
  to = if writer == ann and rng.below(2) == 0 {
    texts.find("B") else panic("nobody erases")
  } else {
    rng.below(texts.size + 1)
  }

  if writer != ann and texts.get(to) == "B" { return }
  if first <= to <= last + 1 or texts[first..last + 1].any(text => text is "A" | "B") {
    circle.make(writer, view.write(to, "x"))
  } else {
    circle.make(writer, view.move(first, last, to))
  }
}

test "whatever has come between my selection's paragraphs goes with it" (seed: Int) {
  var rng = random.new(seed), circle = Circle("c|A|B|d|e|f|g")
  for _ in 0..10 { rearrange(edit circle, rng.below(2), edit rng) }

  // This puts Bo's move last.
  circle.idle(bo, 10)
  var unmoved = copy circle
  text = unmoved.merged()
  selection = text[text.find('A') else panic("lost")..(text.find('B') else panic("lost")) + 1]

  view = circle.view(bo)
  first = view.texts().find("A") else panic("nobody erases")
  if first == 0 { return }
  circle.make(bo, view.move(first, first + 1, 0))
  expect circle.merged().starts_with(selection)
}

test "a move glues no paragraphs together, and only breaks one where it parts its letters" (
  seed: Int,
  edits: Length,
) {
  history = History.random(seed, edits)
  for turn in history.undisputed_turns() {
    if turn.change.action is not :move(_, _) { continue }
    was = Page.of(turn.before)
    now = Page.of(turn.after)
    if history.ruling_on(turn) is not none {
      expect now == was
      continue
    }

    for at, letter in now.letters() {
      was_after = was.letters().get(was.position(letter) - 1)
      is_parted = now.letters().get(at - 1) != was_after
      expect now.openings().has(letter) == (was.openings().has(letter) or is_parted)
    }
  }
}
