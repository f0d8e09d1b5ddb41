// When a join stands, and when a cowriter's paragraph, heading or move overrules it.
import ../edits { LetterId }
import ../intents { Intent }
import ../testing/circle { Circle, after, ann, before, bo, cy, either_way, one_first }
import ../testing/history { History, Length, Page, Turn, letters_shown }
import ../testing/scripts { expect_copies }

test "splits and joins undo each other" {
  var circle = Circle("One.Two.|Three.")
  circle.act(ann, :split(before("Two")))
  expect circle.text(ann) == "One.|Two.|Three."
  circle.act(ann, :join("Two"))
  circle.act(ann, :join("One"))
  expect circle.text(ann) == "One.Two.Three."
  circle.act(ann, :split(after("Two.")))
  expect circle.merged() == "One.Two.|Three."
}

test "a join reaches across a paragraph that was erased" {
  var circle = Circle("One.|Two.|Three.")
  circle.act(ann, :erase("Two."))
  circle.act(ann, :join("One"))
  expect circle.merged() == "One.Three."
}

test "a join or a new paragraph comes after all the pieces of a paragraph that's been split" {
  expect either_way("AB|C", [:split(before("B"))], [:join("A")]) == "A|BC"
  expect either_way("AB|C", [:split(before("B"))], [:write("X", after("A"))]) == "A|B|X|C"
}

test "a new paragraph between two that a cowriter joins overrules the join" {
  join: List<Intent> = [:join("A")]
  write: List<Intent> = [:write("X", after("A"))]
  var circle = if each(true, false) {
    one_first("A|B", join, write)
  } else {
    one_first("A|B", write, join)
  }

  expect circle.merged() == "A|X|B"
  expect circle.rulings() is [(_, :apart)]
}

test "a join holds if both paragraphs move, and is overruled if only one does" {
  join: List<Intent> = [:join("B")]
  expect either_way("A|B|C|D", join, [:move("B", "C", after("D"))]) == "A|D|BC"
  expect either_way("A|B|C|D", join, [:move("C", "C", after("D"))]) == "A|B|D|C"
  expect either_way("A|B|C|D", join, [:move("B", "B", after("D"))]) == "A|C|D|B"
  expect either_way("A|B|C|D", join, [:move("D", "D", after("B"))]) == "A|B|D|C"
  expect one_first("A|B|C|D", join, [:move("C", "C", after("D"))]).rulings() == [(ann, :apart)]
}

test "a join holds if a move leaves its two sides next to each other" {
  swap_and_join: List<Intent> = [:move("B", "B", after("C")), :join("A")]
  var circle = one_first("A|B|C", swap_and_join, [:move("C", "C", after("A"))])
  expect circle.merged() == "AC|B"
  expect circle.rulings().is_empty()
}

test "a join across an erased paragraph is overruled as a whole" {
  join: List<Intent> = [:erase("B"), :join("A")]
  rewrite: List<Intent> = [:replace("B", "X"), :move("C", "C", after("D"))]
  expect one_first("A|B|C|D", join, rewrite).rulings() == [(ann, :apart)]
  expect either_way("A|B|C|D", join, rewrite) == "A|X|D|C"
}

test "a join is overruled if the end of its upper paragraph is split off and moved away" {
  join: List<Intent> = [:join("A")]
  moving: List<Intent> = [:split(before("B")), :move("B", "B", after("C"))]
  for (by_ann, by_bo, joiner) in [(join, moving, ann), (moving, join, bo)] {
    var circle = one_first("AB|C", by_ann, by_bo)
    expect circle.merged() == "A|C|B"
    expect circle.rulings() == [(joiner, :apart)]
  }
}

test "when two writers made the same join, both hear that it's overruled" {
  var circle = one_first("A|B|C", [:join("A")], [:join("A")])
  circle.act(cy, :insert("!", after("C")))
  circle.act(cy, :move("B", "B", after("C")))
  expect circle.merged() == "A|C!|B"
  expect circle.rulings() == [(ann, :apart), (bo, :apart)]
}

test "a new paragraph that parts two joins overrules both" {
  text = """
    writers Ann Bo
    > One.
    > Two.
    > Three.
    Ann joins "One"
    Ann erases "Two."
    Ann joins "One"
    Bo writes "New." after "One"
    """
  page = ["One.", "New.", "Three."]
  first = "Ann's join of [One.] and [Two.] (line 5), " + "because another edit keeps the two apart."
  second =
    "Ann's join of [One.] and [Three.] (line 7), " + "because another edit keeps the two apart."
  expect_copies(
    text,
    page,
    [first, second],
    "10 sent, 2 dropped, 1 repeated. Crashes: 1. Ticks: 28.",
  )
}

// The letters that a join's writer saw meet: the last of the upper paragraph, any erased ones
// between the two, and the first of the lower.
fn joined_letters(join: Turn) -> List<LetterId>? {
  :join(passages) = join.change.action else return none
  letters = join.letters_in(passages)
  start = join.letters_in(passages.first_items(1)).size - 1
  end = letters.size - join.letters_in(passages.last_items(1)).size + 1
  copy letters[start..end]
}

// Whether a letter is one of those, or was meanwhile typed onto one that is.
fn is_among_joined(history: History, join: Turn, letter: LetterId) -> Bool {
  history.root(letter, join.change.seen) is some(root)
    and joined_letters(join) is some(joined)
    and joined.has(root)
}

// Whether a break is that of an unseen split, whose writer saw only erased letters between it and
// the join.
fn is_split_beside(history: History, join: Turn, opening: LetterId) -> Bool {
  joined = joined_letters(join) else return false
  history.turns.any(split => {
    (_, first) = split.parted_letters() else return false
    saw = Page.of(split.saw)
    shown = letters_shown(split.saw)
    split.is_concurrent_with(join)
      and history.root(opening, split.change.seen) == first
      and joined[1..].any(letter => {
        root = history.root(letter, split.change.seen) else return false
        (one, other) = (saw.position(root), saw.position(first))
        not saw.letters()[min(one, other)..max(one, other)].any(each => shown.has(each))
      })
  })
}

test "a join moves no letter, and only closes breaks that its writer chose" (
  seed: Int,
  edits: Length,
) {
  history = History.random(seed, edits)
  unsure = history.contested()
  for join in history.turns {
    if join.change.action is not :join(_) { continue }
    was = Page.of(join.before)
    now = Page.of(join.after)
    expect now.letters() == was.letters()
    expect now.openings().all(letter => was.openings().has(letter))

    for lower in was.openings().filter(letter => not now.openings().has(letter)) {
      if is_split_beside(history, join, lower) { continue }
      upper = was.letters()[was.position(lower) - 1]
      expect [upper, lower].all(
        letter => is_among_joined(history, join, letter) or unsure.has(letter.typed_by)
      )
    }
  }
}

// Whether a split parts a join's two sides without overruling it. Either its writer had seen the
// join, or it parts words that the joiner never saw, or the erased text between the two sides.
fn reopens(history: History, split: Turn, join: Turn, joined: [LetterId]) -> Bool {
  (previous, first) = split.parted_letters() else return false
  if join.change.seen.has(split.change.id) { return false }
  if split.change.seen.has(join.change.id) and joined[1..].has(first) { return true }
  joined[1..joined.size - 1].has(first) or [previous, first].any(letter => {
    not join.has_seen(letter) and is_among_joined(history, join, letter)
  })
}

test "a join stands or is reported, unless somebody splits there again" (seed: Int, edits: Length) {
  history = History.random(seed, edits)
  page = Page.of(history.chapter)
  unsure = history.contested()
  for join in history.turns {
    joined = joined_letters(join) else continue
    if history.ruling_on(join) is not none { continue }
    if joined.any(letter => unsure.has(letter.typed_by)) { continue }
    if history.turns.any(turn => reopens(history, turn, join, joined)) { continue }

    paragraph =
      page.paragraphs[page.paragraph_of(joined[0])].filter(letter => join.has_seen(letter))
    start = paragraph.find(joined[0]) else panic("its writer saw those letters")
    expect paragraph[start..].starts_with(joined)
  }
}

test "a join is only overruled if its writer had missed a move, a paragraph or a split" (
  seed: Int,
  edits: Length,
) {
  history = History.random(seed, edits)
  for join in history.turns {
    if join.change.action is not :join(_) or history.ruling_on(join) is none { continue }
    expect history.chapter.overruled.count(ruling => ruling.id == join.change.id) == 1
    expect history.turns.any(turn => {
      turn.is_concurrent_with(join)
        and turn.change.action is :move(_, _) | :write(_, _, _) | :split(_)
    })
  }
}
