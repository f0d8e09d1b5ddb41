// Where a split falls among cowriters' typing. split_meets_join.tests has splits at a join's place.
import random
import ../edits { Break, EditId, LetterId, Side }
import ../intents { Intent }
import ../testing/circle { Circle, after, ann, before, bo, cy, either_way }
import ../testing/history { History, Length, Page, Turn }
import ../testing/scripts { expect_copies }
import ../view { Cursor }

test "the same split or join by two writers is made once" {
  expect either_way("Go.Run.", [:split(before("Run"))], [:split(after("Go."))]) == "Go.|Run."
  expect either_way("Go.|Run.", [:join("Go")], [:join("Go")]) == "Go.Run."
}

test "words stay with their letter when a cowriter types at the same spot and splits there" {
  at_end: List<Intent> = [:insert("Run.", after("Go")), :split(before("Run"))]
  expect either_way("Go", at_end, [:insert("!", after("Go"))]) == "Go!|Run."

  at_start: List<Intent> = [:insert("Run.", before("Go")), :split(before("Go"))]
  expect either_way("Go", at_start, [:insert("So ", before("Go"))]) == "Run.|So Go"
}

test "two splits that disagree about words typed at one spot lose none of them" {
  var circle = Circle("ab|c")
  circle.act(ann, :insert("X", after("a")))
  circle.act(bo, :insert("YZ", after("a")))
  circle.send(ann, cy)
  circle.send(bo, cy)
  circle.act(bo, :split(before("Z")))
  circle.act(cy, :split(before("X")))
  expect circle.text(bo) == "aY|Zb|c"
  expect circle.text(cy) == "aYZ|Xb|c"
  expect circle.merged() == "aY|X|Zb|c"
}

test "a split falls above the words typed before its letter, even if they've been split off it" {
  typing: List<Intent> = [:insert("XY", before("b")), :split(before("Y"))]
  expect either_way("ab", typing, [:split(before("b"))]) == "a|X|Yb"
}

test "a writer who undoes a join gets the paragraph that they saw, though a cowriter split it too" {
  var circle = Circle("A|B|C")
  circle.act(ann, :join("A"))
  circle.sync()
  circle.act(ann, :insert("X", before("B")))
  circle.act(ann, :split(before("B")))
  circle.act(bo, :insert("!", after("C")))
  circle.act(bo, :split(before("B")))

  var writing = copy circle
  writing.act(bo, :write("N", after("B")))
  circle.act(bo, :move("B", "B", after("C")))
  expect circle.merged() == "A|C!|X|B"
  expect circle.rulings().is_empty()
  expect writing.merged() == "A|X|B|N|C!"
}

test "a split falls above all the words that a cowriter has typed before its letter" {
  text = """
    writers Ann Bo
    > Tom waited. The door opened.
    Ann types "Rain fell. Wind rose. " before "The door"
    Ann splits before "Wind"
    Bo types " all night" after "waited"
    Bo types " slowly" after "opened"
    Bo splits before "The door"
    """
  page = ["Tom waited all night. ", "Rain fell. ", "Wind rose. The door opened slowly."]
  expect_copies(text, page, [], "10 sent, 1 dropped, 0 repeated. Crashes: 1. Ticks: 18.")
}

test "a split breaks one paragraph, and unseen words go with the letter that they were typed at" (
  seed: Int,
  edits: Length,
) {
  history = History.random(seed, edits)
  unsure = history.contested()
  var is_disputed = false
  for turn in history.turns {
    (previous, first) = turn.parted_letters() else continue
    was = Page.of(turn.before)
    opening = history.opening_of(turn, first, turn.change.id)
    at = was.paragraph_of(opening)
    whole = was.paragraphs[at]
    tail = whole.filter(letter => is_in_tail(history, turn, whole, opening, letter))
    head = whole.filter(letter => not tail.has(letter))

    var expected = copy was.paragraphs
    if not head.is_empty() { expected.replace_range(at, at + 1, [head, tail]) }

    // Contested words are only left out once an earlier split has parted some of them.
    left_out = if is_disputed { copy unsure } else { Set<EditId>() }
    expect Page.of(turn.after).without(left_out) == Page { paragraphs: expected }.without(left_out)
    if unsure.has(previous.typed_by) or unsure.has(first.typed_by) { is_disputed = true }
  }
}

// Whether a split before `first` should put this letter in the second paragraph.
fn is_in_tail(
  history: History,
  split: Turn,
  paragraph: [LetterId],
  first: LetterId,
  letter: LetterId,
) -> Bool {
  if not split.has_seen(letter)
      and history.anchor(letter) is some(anchor)
      and paragraph.has(anchor) {
    return is_in_tail(history, split, paragraph, first, anchor)
  }

  paragraph.find_where(each => each == letter or each == first) == paragraph.find(first)
}

// Ann types and splits at random, while Bo splits once. His split comes after this many of her
// edits.
fn after_splits(seed: Int, bos_turn: Int) -> Text {
  var rng = random.new(seed), circle = Circle("ab")
  for turn in 0..6 {
    view = circle.view(ann)
    paragraph = rng.below(view.paragraphs.size)
    cursor = Cursor { paragraph, letter: rng.below(view.paragraphs[paragraph].letters.size) }
    if cursor.letter > 0 and rng.below(2) == 0 {
      circle.make(ann, view.split(cursor))
    } else {
      circle.make(ann, view.insert(Side.all[rng.below(2)], cursor, "{turn}."))
    }
  }

  circle.idle(bo, bos_turn - 1)
  circle.act(bo, :split(before("b")))
  circle.merged()
}

test "a split falls in the same place, wherever it comes among a cowriter's edits" (seed: Int) {
  expect after_splits(seed, each(2..=6)) == after_splits(seed, 1)
}

test "a split stands, and only a join can close its break" (seed: Int, edits: Length) {
  history = History.random(seed, edits)
  unsure = history.contested()
  for at, split in history.turns {
    :split(Break { letter: first, .. }) = split.change.action else continue
    for turn in history.turns[at..] {
      page = Page.of(turn.after)
      opening = page.paragraphs[page.paragraph_of(first)].first_where(letter => {
        letter == first or (split.has_seen(letter) and not unsure.has(letter.typed_by))
      })

      if opening != first {
        expect turn.change.action is :join(_)
        break
      }
    }
  }
}
