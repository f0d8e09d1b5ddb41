// When a move is overruled: it overlaps another, would land inside itself, or finds its text
// rearranged.
import ../edits { Destination, LetterId, Selection }
import ../intents { Intent }
import ../testing/circle { Circle, after, ann, before, bo, cy, one_first }
import ../testing/history { History, Length, Page, Turn }
import ../testing/move_model { displaced, names, span, taken_unseen, with_typing }
import ../testing/scripts { expect_copies }

test "of two overlapping moves the earlier stands, and the later is overruled whole" {
  down: List<Intent> = [:move("B", "C", after("E"))]
  up: List<Intent> = [:move("C", "D", before("A"))]
  for (by_ann, by_bo, text) in [(down, up, "A|D|E|B|C"), (up, down, "C|D|A|B|E")] {
    var circle = one_first("A|B|C|D|E", by_ann, by_bo)
    expect circle.merged() == text
    expect circle.rulings() is [(loser, :overlaps(winner))] and loser == bo and winner.writer == ann
  }
}

test "moving a paragraph overlaps with moving a piece of it" {
  whole: List<Intent> = [:move("B", "B", before("A"))]
  piece: List<Intent> = [:split(before("C")), :move("C", "C", after("D"))]
  for (by_ann, by_bo, text) in [(whole, piece, "B|C|A|D"), (piece, whole, "A|B|D|C")] {
    var circle = one_first("A|BC|D", by_ann, by_bo)
    expect circle.merged() == text
    expect circle.rulings() is [(loser, :overlaps(_))] and loser == bo
  }
}

test "a writer who has seen a move can move the same passage again" {
  var circle = Circle("A|B|C")
  circle.act(ann, :move("A", "A", after("C")))
  circle.sync()
  circle.act(bo, :move("A", "A", after("B")))
  expect circle.merged() == "B|A|C"
  expect circle.rulings().is_empty()
}

test "a move that was overruled stands again if the move that beat it is overruled" {
  var circle = Circle("A|B|C|D")
  circle.act(ann, :move("A", "A", after("D")))
  circle.act(bo, :move("A", "B", after("C")))
  circle.act(cy, :move("B", "B", after("C")))
  circle.send(bo, cy)
  expect circle.text(cy) == "C|A|B|D"
  expect circle.merged() == "C|B|D|A"
  expect circle.rulings() is [(loser, :overlaps(_))] and loser == bo
}

test "two selections that are each moved into the other don't swallow each other" {
  var circle = one_first("A|B|C|D", [:move("A", "B", after("C"))], [:move("C", "D", after("A"))])
  expect circle.merged() == "C|A|B|D"
  expect circle.rulings() == [(bo, :inside_itself)]
}

test "a move into a selection that has been moved into its own is reported" {
  text = """
    writers Ann Bo
    > The storm reached the island at dusk.
    > Mira climbed the stairs.
    > Tom waited.
    > Morning came.
    Ann moves "Tom" through "Morning" after "storm"
    Bo moves "storm" through "Mira" after "Tom"
    """
  page = [
    "The storm reached the island at dusk.",
    "Tom waited.",
    "Morning came.",
    "Mira climbed the stairs.",
  ]
  ruling = "Bo's move of [The storm reached the islan…] through [Mira climbed the stairs.] "
    + "(line 7), because another move put its destination inside it."
  expect_copies(text, page, [ruling], "6 sent, 1 dropped, 1 repeated. Crashes: 0. Ticks: 15.")
}

// Ann's move overrules Bo's, so that "A" is above "C" though Bo sees "C|A|B|D|E".
fn with_paragraphs_swapped(by_bo: [Intent]) -> Circle {
  swap = Intent.move("A", "B", after("C"))
  one_first("A|B|C|D|E", [:move("B", "B", after("E"))], [swap] + by_bo)
}

test "a move is overruled if the joined parts of its paragraph have changed places" {
  var circle = with_paragraphs_swapped([:join("C"), :move("C", "C", after("D"))])
  expect circle.merged() == "A|C|D|E|B"
  expect circle.rulings() is [(_, :overlaps(_)), (_, :apart), (_, :rearranged)]
}

test "a move that's out of order gives the older reasons first" {
  var circle = with_paragraphs_swapped([:move("C", "B", after("D"))])
  expect circle.rulings() is [(_, :overlaps(_)), (_, :overlaps(_))]

  by_bo: List<Intent> = [:move("A", "B", after("C")), :move("C", "A", after("D"))]
  circle =
    one_first("A|B|C|D|E|F", [:move("B", "B", after("F")), :move("D", "E", after("A"))], by_bo)
  expect circle.rulings() is [(_, :overlaps(_)), (_, :inside_itself)]
}

test "a move that's out of order parts no join, and beats no other move" {
  var circle = with_paragraphs_swapped([:move("C", "A", after("D"))])
  circle.act(cy, :join("D"))
  circle.idle(cy, 2)
  circle.act(cy, :move("C", "C", before("A")))
  expect circle.merged() == "C|A|DE|B"
  expect circle.rulings() is [(_, :overlaps(_)), (_, :rearranged)]
}

test "the order of a paragraph that a mover had seen erased doesn't matter" {
  by_bo: List<Intent> = [:move("A", "B", after("C")), :erase("A"), :move("B", "B", before("C"))]
  var circle =
    one_first("A|B|C|D|E|F", [:move("B", "B", after("F"))], by_bo + [:move("C", "D", after("E"))])
  expect circle.merged() == "E|C|D|F|B"
}

test "the order that a split gives words typed at one spot overrules no move" {
  var circle = Circle("ab|c")
  circle.act(ann, :insert("X", after("a")))
  circle.act(bo, :insert("YZ", after("a")))
  circle.send(ann, cy)
  circle.send(bo, cy)
  circle.act(bo, :split(before("Z")))
  expect circle.text(cy) == "aYZXb|c"

  is_split = each(false, true)
  if is_split { circle.act(cy, :split(before("X"))) }
  circle.act(cy, :move("a", "b", after("c")))
  expect circle.merged() == if is_split { "c|aY|X|Zb" } else { "c|aYX|Zb" }
  expect circle.rulings().is_empty()
}

test "a move that would deliver its selection backwards is overruled" {
  text = """
    writers Ann Bo
    > Who is it?
    > The lamp went out.
    > A knock came.
    > Rain fell.
    > Morning.
    Ann moves "lamp" after "Morning"
    Bo moves "Who is" through "lamp" after "knock"
    Bo moves "knock" through "Who is" after "Rain"
    """
  page = ["Who is it?", "A knock came.", "Rain fell.", "Morning.", "The lamp went out."]
  overlap = "Bo's move of [Who is it?] through [The lamp went out.] (line 8), "
    + "because it overlaps Ann's move of [The lamp went out.] (line 7)."
  backwards = "Bo's move of [A knock came.] through [Who is it?] (line 9), "
    + "because other edits have rearranged its text."
  traffic = "10 sent, 3 dropped, 1 repeated. Crashes: 0. Ticks: 22."
  expect_copies(text, page, [overlap, backwards], traffic)
}

test "a move that would leave some of its text behind is overruled" {
  text = """
    writers Ann Bo Cy
    > Tom waited. The door opened.
    > Morning came.
    Ann goes offline
    Ann types "He coughed. " after "waited. "
    Bo types "Rain fell. Wind rose. " after "waited. "
    sync
    Bo goes offline
    Ann goes online
    sync
    Bo splits before "Wind"
    Cy splits before "Wind"
    Cy splits before "He coughed"
    Cy moves "door" after "Morning"
    """
  page = ["Tom waited. Rain fell. ", "He coughed. ", "Wind rose. The door opened.", "Morning came."]
  ruling = "Cy's move of [He coughed. The door opened.] (line 14), "
    + "because other edits have rearranged its text."
  expect_copies(text, page, [ruling], "21 sent, 1 dropped, 2 repeated. Crashes: 1. Ticks: 28.")
}

fn moved_letters(turn: Turn) -> List<LetterId> {
  if turn.change.action is :move(Selection { passages, .. }, _) {
    turn.letters_in(passages)
  } else {
    []
  }
}

test "overlapping moves never both stand, and a move only loses to one that does" (
  seed: Int,
  edits: Length,
) {
  history = History.random(seed, edits)
  moves = history.turns.filter(turn => turn.change.action is :move(_, _))
  standing = moves.filter(turn => history.ruling_on(turn) is none)
  unsure = history.contested()
  for one in standing {
    for other in standing {
      if one.is_concurrent_with(other) {
        taken = moved_letters(other)
        expect not moved_letters(one)
          .any(letter => taken.has(letter) and not unsure.has(letter.typed_by))
      }
    }
  }

  undisputed = history.undisputed_turns().map(turn => turn.change.id)
  for loser in moves {
    ruling = history.ruling_on(loser) else continue

    // Two splits among words typed at one spot can rearrange a selection with no other move's help.
    if ruling.reason is :rearranged and not undisputed.has(loser.change.id) { continue }
    rivals = standing.filter(one => one.is_concurrent_with(loser))
    expect not rivals.is_empty()
    if ruling.reason is :overlaps(winner) { expect rivals.any(one => one.change.id == winner) }
  }
}

test "a move is only overruled if it overlaps the winner, has its gap inside it, or is reordered" (
  seed: Int,
  edits: Length,
) {
  history = History.random(seed, edits)
  for turn in history.undisputed_turns() {
    :move(Selection { passages, .. }, Destination { gap, .. }) = turn.change.action else continue
    ruling = history.ruling_on(turn) else continue
    selection = with_typing(history, turn, passages)
    taken = taken_unseen(history, turn)
    if ruling.reason is :overlaps(id) {
      winner = history.turns.first_where(other => other.change.id == id) else panic("no such edit")
      expect selection.any(letter => taken.has(letter) and names(history, winner, letter))
    } else if ruling.reason is :rearranged {
      chosen = turn.chosen_in(passages)
      expect selection.filter(letter => chosen.has(letter)) != chosen
      expect not taken.is_empty()
    } else {
      expect ruling.reason is :inside_itself
      was = Page.of(turn.before)
      (start, end) = span(was, selection)
      upper = with_typing(history, turn, [gap.above else panic("the top is inside no selection")])
      newcomers = displaced(history, turn)
      expect upper.all(letter => newcomers.has(letter))
      expect upper.any(letter => start < was.position(letter) < end)
    }
  }
}
