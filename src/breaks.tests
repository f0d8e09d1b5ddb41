// Random sessions, checked for what splits and joins do among other people's edits.
import random
import ./chapter { Chapter }
import ./testing/circle { Circle, ann, before, bo }
import ./edits { Break, Edit, EditId, LetterId, Side }
import ./testing/history { History, Length, Page, Turn, letters_shown }
import ./view { Cursor }

test "a split breaks one paragraph, and unseen words go with the letter that they were typed at" (
  seed: Int,
  edits: Length,
) {
  history = History.random(seed, edits)
  unsure = history.contested()
  var is_disputed = false
  for turn in history.turns {
    (previous, first) = turn.parted_letters() else continue
    was = Page.of(turn.before)
    opening = history.opening_of(turn, first, turn.change.id)
    at = was.paragraph_of(opening)
    whole = was.paragraphs[at]
    tail = whole.filter(letter => is_in_tail(history, turn, whole, opening, letter))
    head = whole.filter(letter => not tail.has(letter))

    var expected = copy was.paragraphs
    if not head.is_empty() { expected.replace_range(at, at + 1, [head, tail]) }

    // Contested words are only left out once an earlier split has parted some of them.
    left_out = if is_disputed { copy unsure } else { Set<EditId>() }
    expect Page.of(turn.after).without(left_out) == Page { paragraphs: expected }.without(left_out)
    if unsure.has(previous.typed_by) or unsure.has(first.typed_by) { is_disputed = true }
  }
}

// Whether a split before `first` should put this letter in the second paragraph.
fn is_in_tail(
  history: History,
  split: Turn,
  paragraph: [LetterId],
  first: LetterId,
  letter: LetterId,
) -> Bool {
  if not split.has_seen(letter)
      and history.anchor(letter) is some(anchor)
      and paragraph.has(anchor) {
    return is_in_tail(history, split, paragraph, first, anchor)
  }

  paragraph.find_where(each => each == letter or each == first) == paragraph.find(first)
}

// Ann types and splits at random, while Bo splits once. His split comes after this many of her
// edits.
fn after_splits(seed: Int, bos_turn: Int) -> Text {
  var rng = random.new(seed), circle = Circle("ab")
  for turn in 0..6 {
    view = circle.view(ann)
    paragraph = rng.below(view.paragraphs.size)
    cursor = Cursor { paragraph, letter: rng.below(view.paragraphs[paragraph].letters.size) }
    if cursor.letter > 0 and rng.below(2) == 0 {
      circle.make(ann, view.split(cursor))
    } else {
      circle.make(ann, view.insert(Side.all[rng.below(2)], cursor, "{turn}."))
    }
  }

  circle.idle(bo, bos_turn - 1)
  circle.act(bo, :split(before("b")))
  circle.merged()
}

test "a split falls in the same place, wherever it comes among a cowriter's edits" (seed: Int) {
  expect after_splits(seed, each(2..=6)) == after_splits(seed, 1)
}

test "a split stands, and only a join can close its break" (seed: Int, edits: Length) {
  history = History.random(seed, edits)
  unsure = history.contested()
  for at, split in history.turns {
    :split(Break { letter: first, .. }) = split.change.action else continue
    for turn in history.turns[at..] {
      page = Page.of(turn.after)
      opening = page.paragraphs[page.paragraph_of(first)].first_where(letter => {
        letter == first or (split.has_seen(letter) and not unsure.has(letter.typed_by))
      })

      if opening != first {
        expect turn.change.action is :join(_)
        break
      }
    }
  }
}

// Returns each join that stands, with the page that it leaves if no overruled edit is made.
fn standing_joins(history: History) -> List<(Edit, Page)> {
  var chapter = Chapter(), joins = List<(Edit, Page)>()
  for turn in history.turns {
    if history.ruling_on(turn) is not none { continue }
    chapter.apply(turn.change)
    if turn.change.action is :join(_) { joins.push((turn.change, Page.of(chapter))) }
  }

  joins
}

test "a split is reported just if the first standing join to close its break hadn't seen it" (
  seed: Int,
  edits: Length,
) {
  history = History.of_each_kind(seed, edits)
  unsure = history.contested()
  joins = standing_joins(history)
  rulings = history.chapter.rulings()
  for split in history.turns {
    :split(Break { letter: first, .. }) = split.change.action else continue

    // Splits can disagree about where a break among contested words is.
    if unsure.any(
      id => history.root(LetterId { typed_by: id, index: 0 }, split.change.seen) == first
    ) or unsure.has(first.typed_by) {
      continue
    }

    closer = joins.first_where(((join, page)) => {
      split.change.id.is_before(join.id)
        and not page.openings().has(history.opening_of(split, first, join.id))
    })

    reasons = rulings.filter(ruling => ruling.id == split.change.id).map(ruling => ruling.reason)
    if closer is some((join, _)) and not join.seen.has(split.change.id) {
      expect reasons == [:closed_by(join.id)]
    } else {
      expect reasons.is_empty()
    }
  }
}

// The letters that a join's writer saw meet: the last of the upper paragraph, any erased ones
// between the two, and the first of the lower.
fn joined_letters(join: Turn) -> List<LetterId>? {
  :join(passages) = join.change.action else return none
  letters = join.letters_in(passages)
  start = join.letters_in(passages.first_items(1)).size - 1
  end = letters.size - join.letters_in(passages.last_items(1)).size + 1
  copy letters[start..end]
}

// Whether a letter is one of those, or was meanwhile typed onto one that is.
fn is_among_joined(history: History, join: Turn, letter: LetterId) -> Bool {
  history.root(letter, join.change.seen) is some(root)
    and joined_letters(join) is some(joined)
    and joined.has(root)
}

// Whether a break is that of an unseen split, whose writer saw only erased letters between it and
// the join.
fn is_split_beside(history: History, join: Turn, opening: LetterId) -> Bool {
  joined = joined_letters(join) else return false
  history.turns.any(split => {
    (_, first) = split.parted_letters() else return false
    saw = Page.of(split.saw)
    shown = letters_shown(split.saw)
    split.is_concurrent_with(join)
      and history.root(opening, split.change.seen) == first
      and joined[1..].any(letter => {
        root = history.root(letter, split.change.seen) else return false
        (one, other) = (saw.position(root), saw.position(first))
        not saw.letters()[min(one, other)..max(one, other)].any(each => shown.has(each))
      })
  })
}

test "a join moves no letter, and only closes breaks that its writer chose" (
  seed: Int,
  edits: Length,
) {
  history = History.random(seed, edits)
  unsure = history.contested()
  for join in history.turns {
    if join.change.action is not :join(_) { continue }
    was = Page.of(join.before)
    now = Page.of(join.after)
    expect now.letters() == was.letters()
    expect now.openings().all(letter => was.openings().has(letter))

    for lower in was.openings().filter(letter => not now.openings().has(letter)) {
      if is_split_beside(history, join, lower) { continue }
      upper = was.letters()[was.position(lower) - 1]
      expect [upper, lower].all(
        letter => is_among_joined(history, join, letter) or unsure.has(letter.typed_by)
      )
    }
  }
}

// Whether a split parts a join's two sides without overruling it. Either its writer had seen the
// join, or it parts words that the joiner never saw, or the erased text between the two sides.
fn reopens(history: History, split: Turn, join: Turn, joined: [LetterId]) -> Bool {
  (previous, first) = split.parted_letters() else return false
  if join.change.seen.has(split.change.id) { return false }
  if split.change.seen.has(join.change.id) and joined[1..].has(first) { return true }
  joined[1..joined.size - 1].has(first) or [previous, first].any(letter => {
    not join.has_seen(letter) and is_among_joined(history, join, letter)
  })
}

test "a join stands or is reported, unless somebody splits there again" (seed: Int, edits: Length) {
  history = History.random(seed, edits)
  page = Page.of(history.chapter)
  unsure = history.contested()
  for join in history.turns {
    joined = joined_letters(join) else continue
    if history.ruling_on(join) is not none { continue }
    if joined.any(letter => unsure.has(letter.typed_by)) { continue }
    if history.turns.any(turn => reopens(history, turn, join, joined)) { continue }

    paragraph =
      page.paragraphs[page.paragraph_of(joined[0])].filter(letter => join.has_seen(letter))
    start = paragraph.find(joined[0]) else panic("its writer saw those letters")
    expect paragraph[start..].starts_with(joined)
  }
}

test "a join is only overruled if its writer had missed a move, a paragraph or a split" (
  seed: Int,
  edits: Length,
) {
  history = History.random(seed, edits)
  for join in history.turns {
    if join.change.action is not :join(_) or history.ruling_on(join) is none { continue }
    expect history.chapter.overruled.count(ruling => ruling.id == join.change.id) == 1
    expect history.turns.any(turn => {
      turn.is_concurrent_with(join)
        and turn.change.action is :move(_, _) | :write(_, _, _) | :split(_)
    })
  }
}
