import ./testing/circle { Circle, after, ann, before, bo, cy, either_way, one_first }
import ./testing/history { History, Length }
import ./intents { Intent }

test "a writer moves one paragraph or several, up or down" {
  var circle = Circle("A|B|C|D")
  circle.act(ann, :move("A", "A", after("D")))
  expect circle.text(ann) == "B|C|D|A"
  circle.act(ann, :move("D", "A", before("B")))
  circle.act(ann, :move("D", "A", after("B")))
  expect circle.merged() == "B|D|A|C"
  expect circle.rulings().is_empty()
}

test "a move takes every piece of a paragraph that a cowriter splits" {
  splits: List<Intent> = [:split(before("D")), :split(before("C"))]
  expect either_way("A|BCD|E", [:move("B", "B", after("E"))], splits) == "A|E|B|C|D"
}

test "a moved tail takes the pieces that a cowriter splits from it" {
  moving: List<Intent> = [:split(before("B")), :move("B", "B", after("E"))]
  expect either_way("ABC|E", moving, [:split(before("C"))]) == "A|E|B|C"
  expect either_way("ABC|E", moving, [:split(before("B"))]) == "A|E|BC"
}

test "a paragraph that's written or moved into a selection goes with it, and one at its edge stays" {
  moving: List<Intent> = [:move("B", "C", before("A"))]
  expect either_way("A|B|C|D|E", moving, [:write("X", after("B"))]) == "B|X|C|A|D|E"
  expect either_way("A|B|C|D|E", moving, [:move("E", "E", after("B"))]) == "B|E|C|A|D"
  expect either_way("A|B|C|D|E", moving, [:write("X", after("C"))]) == "B|C|A|X|D|E"
  expect either_way("A|B|C|D|E", moving, [:move("E", "E", after("C"))]) == "B|C|A|E|D"
}

test "a selection that's moved into mine goes with mine, even if I've added a paragraph to it" {
  by_bo: List<Intent> = [:write("N", after("D")), :move("A", "B", after("C"))]
  whole: List<Intent> = [:move("D", "E", after("A"))]
  one_by_one: List<Intent> = [:move("D", "D", after("A")), :move("E", "E", after("D"))]
  expect one_first("A|B|C|D|E", each(whole, one_by_one), by_bo).merged() == "C|A|D|N|E|B"
  expect one_first("A|B|C|D|E", by_bo, whole).merged() == "C|A|D|N|E|B"

  // Here the new paragraph comes first, and Ann's move carries it.
  var circle = Circle("A|B|C|D|E")
  circle.act(ann, :write("N", after("D")))
  circle.act(bo, :move("D", "E", after("A")))
  circle.act(ann, :move("A", "B", after("C")))
  expect circle.merged() == "C|A|D|N|E|B"
}

test "a move to the end stays at the end when the last paragraph is moved" {
  expect either_way("A|B|C|D", [:move("B", "B", after("D"))], [:move("D", "D", before("A"))])
    == "D|A|C|B"
}

test "of two overlapping moves the earlier stands, and the later is overruled whole" {
  down: List<Intent> = [:move("B", "C", after("E"))]
  up: List<Intent> = [:move("C", "D", before("A"))]
  for (by_ann, by_bo, text) in [(down, up, "A|D|E|B|C"), (up, down, "C|D|A|B|E")] {
    var circle = one_first("A|B|C|D|E", by_ann, by_bo)
    expect circle.merged() == text
    expect circle.rulings() is [(loser, :overlaps(winner))] and loser == bo and winner.writer == ann
  }
}

test "moving a paragraph overlaps with moving a piece of it" {
  whole: List<Intent> = [:move("B", "B", before("A"))]
  piece: List<Intent> = [:split(before("C")), :move("C", "C", after("D"))]
  for (by_ann, by_bo, text) in [(whole, piece, "B|C|A|D"), (piece, whole, "A|B|D|C")] {
    var circle = one_first("A|BC|D", by_ann, by_bo)
    expect circle.merged() == text
    expect circle.rulings() is [(loser, :overlaps(_))] and loser == bo
  }
}

test "a writer who has seen a move can move the same passage again" {
  var circle = Circle("A|B|C")
  circle.act(ann, :move("A", "A", after("C")))
  circle.sync()
  circle.act(bo, :move("A", "A", after("B")))
  expect circle.merged() == "B|A|C"
  expect circle.rulings().is_empty()
}

test "a move that was overruled stands again if the move that beat it is overruled" {
  var circle = Circle("A|B|C|D")
  circle.act(ann, :move("A", "A", after("D")))
  circle.act(bo, :move("A", "B", after("C")))
  circle.act(cy, :move("B", "B", after("C")))
  circle.send(bo, cy)
  expect circle.text(cy) == "C|A|B|D"
  expect circle.merged() == "C|B|D|A"
  expect circle.rulings() is [(loser, :overlaps(_))] and loser == bo
}

test "two selections that are each moved into the other don't swallow each other" {
  var circle = one_first("A|B|C|D", [:move("A", "B", after("C"))], [:move("C", "D", after("A"))])
  expect circle.merged() == "C|A|B|D"
  expect circle.rulings() == [(bo, :inside_itself)]
}

test "a move that builds on an overruled one takes only the passages that it names" {
  by_bo: List<Intent> = [:move("D", "E", after("A")), :move("A", "D", after("F"))]
  var circle = one_first("A|B|C|D|E|F", [:move("E", "E", before("A"))], by_bo)
  expect circle.merged() == "E|B|C|F|A|D"
}

test "a move that builds on an overruled one leaves a piece of another paragraph behind" {
  by_ann: List<Intent> = [:split(before("C")), :move("B", "B", after("E"))]
  by_bo: List<Intent> = [:move("B", "B", before("A")), :move("A", "D", after("E"))]
  expect one_first("A|BC|D|E", by_ann, by_bo).merged() == "C|E|A|D|B"
}

// Ann's move overrules Bo's, so that "A" is above "C" though Bo sees "C|A|B|D|E".
fn with_paragraphs_swapped(by_bo: [Intent]) -> Circle {
  swap = Intent.move("A", "B", after("C"))
  one_first("A|B|C|D|E", [:move("B", "B", after("E"))], [swap] + by_bo)
}

test "a move is overruled if the joined parts of its paragraph have changed places" {
  var circle = with_paragraphs_swapped([:join("C"), :move("C", "C", after("D"))])
  expect circle.merged() == "A|C|D|E|B"
  expect circle.rulings() is [(_, :overlaps(_)), (_, :apart), (_, :rearranged)]
}

test "a move that's out of order gives the older reasons first" {
  var circle = with_paragraphs_swapped([:move("C", "B", after("D"))])
  expect circle.rulings() is [(_, :overlaps(_)), (_, :overlaps(_))]

  by_bo: List<Intent> = [:move("A", "B", after("C")), :move("C", "A", after("D"))]
  circle =
    one_first("A|B|C|D|E|F", [:move("B", "B", after("F")), :move("D", "E", after("A"))], by_bo)
  expect circle.rulings() is [(_, :overlaps(_)), (_, :inside_itself)]
}

test "a move that's out of order parts no join, and beats no other move" {
  var circle = with_paragraphs_swapped([:move("C", "A", after("D"))])
  circle.act(cy, :join("D"))
  circle.idle(cy, 2)
  circle.act(cy, :move("C", "C", before("A")))
  expect circle.merged() == "C|A|DE|B"
  expect circle.rulings() is [(_, :overlaps(_)), (_, :rearranged)]
}

test "the order of a paragraph that a mover had seen erased doesn't matter" {
  by_bo: List<Intent> = [:move("A", "B", after("C")), :erase("A"), :move("B", "B", before("C"))]
  var circle =
    one_first("A|B|C|D|E|F", [:move("B", "B", after("F"))], by_bo + [:move("C", "D", after("E"))])
  expect circle.merged() == "E|C|D|F|B"
}

test "the order that a split gives words typed at one spot overrules no move" {
  var circle = Circle("ab|c")
  circle.act(ann, :insert("X", after("a")))
  circle.act(bo, :insert("YZ", after("a")))
  circle.send(ann, cy)
  circle.send(bo, cy)
  circle.act(bo, :split(before("Z")))
  expect circle.text(cy) == "aYZXb|c"

  is_split = each(false, true)
  if is_split { circle.act(cy, :split(before("X"))) }
  circle.act(cy, :move("a", "b", after("c")))
  expect circle.merged() == if is_split { "c|aY|X|Zb" } else { "c|aYX|Zb" }
  expect circle.rulings().is_empty()
}

test "if both sides of a gap are moved, it goes with the upper one" {
  apart: List<Intent> = [:move("B", "B", after("D")), :move("C", "C", before("A"))]
  expect one_first("A|B|C|D|E|F", apart, [:move("F", "F", after("B"))]).merged() == "C|A|D|B|F|E"
}

test "a passage's name stands for the letters that a writer saw in it" (seed: Int, edits: Length) {
  for turn in History.random(seed, edits).undisputed_turns() {
    for passage in turn.saw.passages {
      pieces = turn.before.find_pieces(passage.id(), turn.change.seen)
      letters = pieces.flat_map(at => turn.before.passages[at].letters.map(letter => letter.id))
      expect Set.of(letters.filter(letter => turn.has_seen(letter)))
        == Set.of(turn.letters_in([passage.id()]))
    }
  }
}
