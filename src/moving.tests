// Random sessions, checked for what a move takes and where it lands among other people's edits.
import random
import ./testing/circle { Circle, ann, bo }
import ./edits { Destination, LetterId, Selection }
import ./testing/history { History, Length, Page, letters_shown }
import ./testing/move_model { displaced, names, span, taken_unseen, with_typing }

test "a move gathers its selection and the newcomers in it, and all the rest keeps its order" (
  seed: Int,
  edits: Length,
) {
  history = if each(true, false) {
    History.random(seed, edits)
  } else {
    History.rearranging(seed, edits)
  }

  for turn in history.undisputed_turns() {
    :move(Selection { passages, .. }, _) = turn.change.action else continue
    if history.ruling_on(turn) is not none { continue }
    was = Page.of(turn.before).letters()
    now = Page.of(turn.after).letters()
    selection = with_typing(history, turn, passages)
    newcomers = displaced(history, turn)

    // Only a letter that the writer knew of, and that no unseen move has put there, parts a
    // selection.
    stretches = was.split_where(letter => not selection.has(letter) and not newcomers.has(letter))

    var carried = List<LetterId>()
    for stretch in stretches {
      first = stretch.find_where(letter => selection.has(letter)) else continue
      last = stretch.find_last_where(letter => selection.has(letter)) else continue
      carried.extend(stretch[first..last + 1])
    }

    (start, end) = span(Page.of(turn.after), selection)
    expect now[start..end] == carried
    expect now[..start] + now[end..] == was.filter(letter => not carried.has(letter))
  }
}

test "a move that stands takes all the text that its writer chose, in the order that they saw" (
  seed: Int,
  edits: Length,
) {
  history = History.of_each_kind(seed, edits)
  unsure = history.contested()
  for turn in history.turns {
    :move(Selection { passages, .. }, _) = turn.change.action else continue
    if history.ruling_on(turn) is not none { continue }
    chosen = turn.chosen_in(passages)
    delivered = turn.after.passages
      .filter(each => each.moved_by == turn.change.id or each.brought_by.has(turn.change.id))
      .flat_map(passage => passage.letters.map(letter => letter.id))

    shown = letters_shown(turn.after)
    expect chosen.all(letter => delivered.has(letter) or not shown.has(letter))

    // Splits may reorder the words that were typed at one spot.
    ordered = chosen.filter(letter => delivered.has(letter) and not unsure.has(letter.typed_by))
    expect delivered.filter(letter => ordered.has(letter)) == ordered
  }
}

// A writer moves some paragraphs or writes one, but leaves "A" and "B" alone. Only Ann puts
// anything between those two.
fn rearrange(edit circle: Circle, writer: Size, edit rng: random.Rng) {
  view = circle.view(writer)
  texts = view.texts()
  first = rng.below(texts.size - 1)
  last = first + rng.below(2)
  to = if writer == ann and rng.below(2) == 0 {
    texts.find("B") else panic("nobody erases")
  } else {
    rng.below(texts.size + 1)
  }

  if writer != ann and texts.get(to) == "B" { return }
  if first <= to <= last + 1 or texts[first..last + 1].any(text => text is "A" | "B") {
    circle.make(writer, view.write(to, "x"))
  } else {
    circle.make(writer, view.move(first, last, to))
  }
}

test "whatever has come between my selection's paragraphs goes with it" (seed: Int) {
  var rng = random.new(seed), circle = Circle("c|A|B|d|e|f|g")
  for _ in 0..10 { rearrange(edit circle, rng.below(2), edit rng) }

  // This puts Bo's move last.
  circle.idle(bo, 10)
  var unmoved = copy circle
  text = unmoved.merged()
  selection = text[text.find('A') else panic("lost")..(text.find('B') else panic("lost")) + 1]

  view = circle.view(bo)
  first = view.texts().find("A") else panic("nobody erases")
  if first == 0 { return }
  circle.make(bo, view.move(first, first + 1, 0))
  expect circle.merged().starts_with(selection)
}

test "a move lands in its gap, which stays with the side that nobody has moved" (
  seed: Int,
  edits: Length,
) {
  history = History.random(seed, edits)
  for turn in history.undisputed_turns() {
    :move(Selection { passages, .. }, Destination { gap, .. }) = turn.change.action else continue
    if history.ruling_on(turn) is not none { continue }
    now = Page.of(turn.after).letters()
    (start, end) = span(Page.of(turn.after), with_typing(history, turn, passages))
    some(above) = gap.above else {
      expect start == 0
      continue
    }

    taken = taken_unseen(history, turn)
    upper = with_typing(history, turn, [above])
    if upper.last_where(letter => not taken.has(letter)) is some(last) {
      expect now.get(start - 1) == last
    } else if gap.below is some(below) {
      lower = with_typing(history, turn, [below])
      if not lower.any(letter => taken.has(letter)) {
        expect now.get(end) == lower[0]
      } else if lower.all(letter => taken.has(letter)) {
        expect start > 0 and upper.has(now[start - 1])
      }
    } else {
      expect end == now.size
    }
  }
}

test "a move glues no paragraphs together, and only breaks one where it parts its letters" (
  seed: Int,
  edits: Length,
) {
  history = History.random(seed, edits)
  for turn in history.undisputed_turns() {
    if turn.change.action is not :move(_, _) { continue }
    was = Page.of(turn.before)
    now = Page.of(turn.after)
    if history.ruling_on(turn) is not none {
      expect now == was
      continue
    }

    for at, letter in now.letters() {
      was_after = was.letters().get(was.position(letter) - 1)
      is_parted = now.letters().get(at - 1) != was_after
      expect now.openings().has(letter) == (was.openings().has(letter) or is_parted)
    }
  }
}

test "a move is only overruled if it overlaps the winner, has its gap inside it, or is reordered" (
  seed: Int,
  edits: Length,
) {
  history = History.random(seed, edits)
  for turn in history.undisputed_turns() {
    :move(Selection { passages, .. }, Destination { gap, .. }) = turn.change.action else continue
    ruling = history.ruling_on(turn) else continue
    selection = with_typing(history, turn, passages)
    taken = taken_unseen(history, turn)
    if ruling.reason is :overlaps(id) {
      winner = history.turns.first_where(other => other.change.id == id) else panic("no such edit")
      expect selection.any(letter => taken.has(letter) and names(history, winner, letter))
    } else if ruling.reason is :rearranged {
      chosen = turn.chosen_in(passages)
      expect selection.filter(letter => chosen.has(letter)) != chosen
      expect not taken.is_empty()
    } else {
      expect ruling.reason is :inside_itself
      was = Page.of(turn.before)
      (start, end) = span(was, selection)
      upper = with_typing(history, turn, [gap.above else panic("the top is inside no selection")])
      newcomers = displaced(history, turn)
      expect upper.all(letter => newcomers.has(letter))
      expect upper.any(letter => start < was.position(letter) < end)
    }
  }
}
