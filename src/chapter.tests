import ./testing/circle { Circle, after, ann, before, bo, cy, either_way, one_first }
import ./testing/history { History, Length }
import ./intents { Intent }

test "two writers' words at one spot aren't interleaved" {
  expect one_first(
    "Hi.",
    [:insert(" An", after("Hi")), :insert("n", after("An"))],
    [:insert(" B", after("Hi")), :insert("o", after("B"))],
  ).merged() == "Hi Bo Ann."
}

test "words typed in text that a cowriter erases are kept" {
  expect either_way("Go.|Run far.", [:erase("Run far.")], [:insert("so ", before("far"))])
    == "Go.|so "
}

test "words typed beside a phrase that a cowriter replaces stay on that side of the new text" {
  typing: List<Intent> = [:insert(" softly", after("said")), :insert("then ", before("said"))]
  expect either_way("She said.", [:replace("said", "whispered")], typing)
    == "She then whispered softly."
}

test "words typed before a letter stay above its replacement, even if that's split or replaced" {
  typing: List<Intent> = [:insert(" home", before(".")), :insert(" So", after("."))]
  split: List<Intent> = [:replace(".", "! Night fell;"), :split(before("Night"))]
  expect either_way("She ran.", split, typing) == "She ran home! |Night fell; So"

  twice: List<Intent> = [:replace(".", "!"), :replace("!", "?!"), :split(before("!"))]
  expect either_way("She ran.", twice, typing) == "She ran home?|! So"
}

test "two replacements of a letter are both kept in the order of edits, below the words before it" {
  var circle = Circle("I ran")
  writers = each([ann, bo, cy], [bo, ann, cy], [bo, cy, ann])
  circle.act(writers[0], :insert("Then ", before("I")))
  circle.act(writers[1], :replace("I", "We"))
  circle.act(writers[2], :replace("I", "She"))
  expect circle.merged()
    == if writers[1] < writers[2] { "Then WeShe ran" } else { "Then SheWe ran" }

  expect one_first("ab", [:replace("b", "X")], [:replace("ab", "Y")]).merged() == "XY"
  expect one_first("ab", [:replace("ab", "X")], [:replace("b", "Y")]).merged() == "XY"
}

test "two writers can erase the same letters" {
  expect either_way("abcdef", [:erase("bcd")], [:erase("cde")]) == "af"
}

test "splits and joins undo each other" {
  var circle = Circle("One.Two.|Three.")
  circle.act(ann, :split(before("Two")))
  expect circle.text(ann) == "One.|Two.|Three."
  circle.act(ann, :join("Two"))
  circle.act(ann, :join("One"))
  expect circle.text(ann) == "One.Two.Three."
  circle.act(ann, :split(after("Two.")))
  expect circle.merged() == "One.Two.|Three."
}

test "a join reaches across a paragraph that was erased" {
  var circle = Circle("One.|Two.|Three.")
  circle.act(ann, :erase("Two."))
  circle.act(ann, :join("One"))
  expect circle.merged() == "One.Three."
}

test "words typed where a cowriter splits stay on the side that they were typed on" {
  typing: List<Intent> = [
    :insert("!", after("Go.")),
    :insert("now ", before("Run")),
    :insert("And ", before("now")),
  ]
  expect either_way("Go.Run.", [:split(before("Run"))], typing) == "Go.!|And now Run."
}

test "words typed where a cowriter joins are kept in order" {
  typing: List<Intent> = [:insert("!", after("Go.")), :insert("So ", before("Run"))]
  expect either_way("Go.|Run.", [:join("Go")], typing) == "Go.!So Run."
}

test "the same split or join by two writers is made once" {
  expect either_way("Go.Run.", [:split(before("Run"))], [:split(after("Go."))]) == "Go.|Run."
  expect either_way("Go.|Run.", [:join("Go")], [:join("Go")]) == "Go.Run."
}

test "a join or a new paragraph comes after all the pieces of a paragraph that's been split" {
  expect either_way("AB|C", [:split(before("B"))], [:join("A")]) == "A|BC"
  expect either_way("AB|C", [:split(before("B"))], [:write("X", after("A"))]) == "A|B|X|C"
}

test "a new paragraph between two that a cowriter joins overrules the join" {
  join: List<Intent> = [:join("A")]
  write: List<Intent> = [:write("X", after("A"))]
  var circle = if each(true, false) {
    one_first("A|B", join, write)
  } else {
    one_first("A|B", write, join)
  }

  expect circle.merged() == "A|X|B"
  expect circle.rulings() is [(_, :apart)]
}

test "a writer moves one paragraph or several, up or down" {
  var circle = Circle("A|B|C|D")
  circle.act(ann, :move("A", "A", after("D")))
  expect circle.text(ann) == "B|C|D|A"
  circle.act(ann, :move("D", "A", before("B")))
  circle.act(ann, :move("D", "A", after("B")))
  expect circle.merged() == "B|D|A|C"
  expect circle.rulings().is_empty()
}

test "typing anywhere in a paragraph follows it when it's moved" {
  typing: List<Intent> = [
    :insert("<", before("Run")),
    :replace("far", "home"),
    :insert(">", after("!")),
  ]
  expect either_way("A|Run far!|C", [:move("Run", "Run", after("C"))], typing) == "A|C|<Run home!>"
}

test "typing at the edge of a neighbor stays behind" {
  typing: List<Intent> = [:insert(">", after("A")), :insert("<", before("C"))]
  expect either_way("A|B|C", [:move("B", "B", after("C"))], typing) == "A>|<C|B"
}

test "typing follows a sentence that's split off, moved and joined to another paragraph" {
  rearranging: List<Intent> = [
    :split(before("Run")),
    :move("Run", "Run", before("A")),
    :join("Run"),
  ]
  typing: List<Intent> = [:insert("So ", before("Run")), :insert(" far", after("Run"))]
  expect either_way("A|Go.Run.", rearranging, typing) == "So Run far.A|Go."
}

test "a move takes every piece of a paragraph that a cowriter splits" {
  splits: List<Intent> = [:split(before("D")), :split(before("C"))]
  expect either_way("A|BCD|E", [:move("B", "B", after("E"))], splits) == "A|E|B|C|D"
}

test "a moved tail takes the pieces that a cowriter splits from it" {
  moving: List<Intent> = [:split(before("B")), :move("B", "B", after("E"))]
  expect either_way("ABC|E", moving, [:split(before("C"))]) == "A|E|B|C"
  expect either_way("ABC|E", moving, [:split(before("B"))]) == "A|E|BC"
}

test "a paragraph that's written or moved into a selection goes with it, and one at its edge stays" {
  moving: List<Intent> = [:move("B", "C", before("A"))]
  expect either_way("A|B|C|D|E", moving, [:write("X", after("B"))]) == "B|X|C|A|D|E"
  expect either_way("A|B|C|D|E", moving, [:move("E", "E", after("B"))]) == "B|E|C|A|D"
  expect either_way("A|B|C|D|E", moving, [:write("X", after("C"))]) == "B|C|A|X|D|E"
  expect either_way("A|B|C|D|E", moving, [:move("E", "E", after("C"))]) == "B|C|A|E|D"
}

test "a selection that's moved into mine goes with mine, even if I've added a paragraph to it" {
  by_bo: List<Intent> = [:write("N", after("D")), :move("A", "B", after("C"))]
  whole: List<Intent> = [:move("D", "E", after("A"))]
  one_by_one: List<Intent> = [:move("D", "D", after("A")), :move("E", "E", after("D"))]
  expect one_first("A|B|C|D|E", each(whole, one_by_one), by_bo).merged() == "C|A|D|N|E|B"
  expect one_first("A|B|C|D|E", by_bo, whole).merged() == "C|A|D|N|E|B"

  // Here the new paragraph comes first, and Ann's move carries it.
  var circle = Circle("A|B|C|D|E")
  circle.act(ann, :write("N", after("D")))
  circle.act(bo, :move("D", "E", after("A")))
  circle.act(ann, :move("A", "B", after("C")))
  expect circle.merged() == "C|A|D|N|E|B"
}

test "a move to the end stays at the end when the last paragraph is moved" {
  expect either_way("A|B|C|D", [:move("B", "B", after("D"))], [:move("D", "D", before("A"))])
    == "D|A|C|B"
}

test "of two overlapping moves the earlier stands, and the later is overruled whole" {
  down: List<Intent> = [:move("B", "C", after("E"))]
  up: List<Intent> = [:move("C", "D", before("A"))]
  for (by_ann, by_bo, text) in [(down, up, "A|D|E|B|C"), (up, down, "C|D|A|B|E")] {
    var circle = one_first("A|B|C|D|E", by_ann, by_bo)
    expect circle.merged() == text
    expect circle.rulings() is [(loser, :overlaps(winner))] and loser == bo and winner.writer == ann
  }
}

test "moving a paragraph overlaps with moving a piece of it" {
  whole: List<Intent> = [:move("B", "B", before("A"))]
  piece: List<Intent> = [:split(before("C")), :move("C", "C", after("D"))]
  for (by_ann, by_bo, text) in [(whole, piece, "B|C|A|D"), (piece, whole, "A|B|D|C")] {
    var circle = one_first("A|BC|D", by_ann, by_bo)
    expect circle.merged() == text
    expect circle.rulings() is [(loser, :overlaps(_))] and loser == bo
  }
}

test "a writer who has seen a move can move the same passage again" {
  var circle = Circle("A|B|C")
  circle.act(ann, :move("A", "A", after("C")))
  circle.sync()
  circle.act(bo, :move("A", "A", after("B")))
  expect circle.merged() == "B|A|C"
  expect circle.rulings().is_empty()
}

test "a move that was overruled stands again if the move that beat it is overruled" {
  var circle = Circle("A|B|C|D")
  circle.act(ann, :move("A", "A", after("D")))
  circle.act(bo, :move("A", "B", after("C")))
  circle.act(cy, :move("B", "B", after("C")))
  circle.send(bo, cy)
  expect circle.text(cy) == "C|A|B|D"
  expect circle.merged() == "C|B|D|A"
  expect circle.rulings() is [(loser, :overlaps(_))] and loser == bo
}

test "two selections that are each moved into the other don't swallow each other" {
  var circle = one_first("A|B|C|D", [:move("A", "B", after("C"))], [:move("C", "D", after("A"))])
  expect circle.merged() == "C|A|B|D"
  expect circle.rulings() == [(bo, :inside_itself)]
}

test "a move that builds on an overruled one takes only the passages that it names" {
  by_bo: List<Intent> = [:move("D", "E", after("A")), :move("A", "D", after("F"))]
  var circle = one_first("A|B|C|D|E|F", [:move("E", "E", before("A"))], by_bo)
  expect circle.merged() == "E|B|C|F|A|D"
}

test "a move that builds on an overruled one leaves a piece of another paragraph behind" {
  by_ann: List<Intent> = [:split(before("C")), :move("B", "B", after("E"))]
  by_bo: List<Intent> = [:move("B", "B", before("A")), :move("A", "D", after("E"))]
  expect one_first("A|BC|D|E", by_ann, by_bo).merged() == "C|E|A|D|B"
}

// Ann's move overrules Bo's, so that "A" is above "C" though Bo sees "C|A|B|D|E".
fn with_paragraphs_swapped(by_bo: [Intent]) -> Circle {
  swap = Intent.move("A", "B", after("C"))
  one_first("A|B|C|D|E", [:move("B", "B", after("E"))], [swap] + by_bo)
}

test "a move is overruled if the joined parts of its paragraph have changed places" {
  var circle = with_paragraphs_swapped([:join("C"), :move("C", "C", after("D"))])
  expect circle.merged() == "A|C|D|E|B"
  expect circle.rulings() is [(_, :overlaps(_)), (_, :apart), (_, :rearranged)]
}

test "a move that's out of order gives the older reasons first" {
  var circle = with_paragraphs_swapped([:move("C", "B", after("D"))])
  expect circle.rulings() is [(_, :overlaps(_)), (_, :overlaps(_))]

  by_bo: List<Intent> = [:move("A", "B", after("C")), :move("C", "A", after("D"))]
  circle =
    one_first("A|B|C|D|E|F", [:move("B", "B", after("F")), :move("D", "E", after("A"))], by_bo)
  expect circle.rulings() is [(_, :overlaps(_)), (_, :inside_itself)]
}

test "a move that's out of order parts no join, and beats no other move" {
  var circle = with_paragraphs_swapped([:move("C", "A", after("D"))])
  circle.act(cy, :join("D"))
  circle.idle(cy, 2)
  circle.act(cy, :move("C", "C", before("A")))
  expect circle.merged() == "C|A|DE|B"
  expect circle.rulings() is [(_, :overlaps(_)), (_, :rearranged)]
}

test "the order of a paragraph that a mover had seen erased doesn't matter" {
  by_bo: List<Intent> = [:move("A", "B", after("C")), :erase("A"), :move("B", "B", before("C"))]
  var circle =
    one_first("A|B|C|D|E|F", [:move("B", "B", after("F"))], by_bo + [:move("C", "D", after("E"))])
  expect circle.merged() == "E|C|D|F|B"
}

test "the order that a split gives words typed at one spot overrules no move" {
  var circle = Circle("ab|c")
  circle.act(ann, :insert("X", after("a")))
  circle.act(bo, :insert("YZ", after("a")))
  circle.send(ann, cy)
  circle.send(bo, cy)
  circle.act(bo, :split(before("Z")))
  expect circle.text(cy) == "aYZXb|c"

  is_split = each(false, true)
  if is_split { circle.act(cy, :split(before("X"))) }
  circle.act(cy, :move("a", "b", after("c")))
  expect circle.merged() == if is_split { "c|aY|X|Zb" } else { "c|aYX|Zb" }
  expect circle.rulings().is_empty()
}

test "a join holds if both paragraphs move, and is overruled if only one does" {
  join: List<Intent> = [:join("B")]
  expect either_way("A|B|C|D", join, [:move("B", "C", after("D"))]) == "A|D|BC"
  expect either_way("A|B|C|D", join, [:move("C", "C", after("D"))]) == "A|B|D|C"
  expect either_way("A|B|C|D", join, [:move("B", "B", after("D"))]) == "A|C|D|B"
  expect either_way("A|B|C|D", join, [:move("D", "D", after("B"))]) == "A|B|D|C"
  expect one_first("A|B|C|D", join, [:move("C", "C", after("D"))]).rulings() == [(ann, :apart)]
}

test "a join holds if a move leaves its two sides next to each other" {
  swap_and_join: List<Intent> = [:move("B", "B", after("C")), :join("A")]
  var circle = one_first("A|B|C", swap_and_join, [:move("C", "C", after("A"))])
  expect circle.merged() == "AC|B"
  expect circle.rulings().is_empty()
}

test "a join across an erased paragraph is overruled as a whole" {
  join: List<Intent> = [:erase("B"), :join("A")]
  rewrite: List<Intent> = [:replace("B", "X"), :move("C", "C", after("D"))]
  expect one_first("A|B|C|D", join, rewrite).rulings() == [(ann, :apart)]
  expect either_way("A|B|C|D", join, rewrite) == "A|X|D|C"
}

test "a join is overruled if the end of its upper paragraph is split off and moved away" {
  join: List<Intent> = [:join("A")]
  moving: List<Intent> = [:split(before("B")), :move("B", "B", after("C"))]
  for (by_ann, by_bo, joiner) in [(join, moving, ann), (moving, join, bo)] {
    var circle = one_first("AB|C", by_ann, by_bo)
    expect circle.merged() == "A|C|B"
    expect circle.rulings() == [(joiner, :apart)]
  }
}

test "when two writers made the same join, both hear that it's overruled" {
  var circle = one_first("A|B|C", [:join("A")], [:join("A")])
  circle.act(cy, :insert("!", after("C")))
  circle.act(cy, :move("B", "B", after("C")))
  expect circle.merged() == "A|C!|B"
  expect circle.rulings() == [(ann, :apart), (bo, :apart)]
}

test "of a join and a split at one spot the later wins, and the one that loses is reported" {
  join: List<Intent> = [:split(before("B")), :join("A")]
  split: List<Intent> = [:split(before("B"))]
  var circle = one_first("AB", join, split)
  expect circle.merged() == "A|B"
  expect circle.rulings() == [(ann, :apart)]

  circle = one_first("AB", split, join)
  expect circle.merged() == "AB"
  expect circle.rulings() is [(splitter, :closed_by(id))] and splitter == ann and id.writer == bo
}

test "a split isn't reported if the first join to close it had seen it" {
  var circle = Circle("AB")
  circle.act(ann, :split(before("B")))
  circle.act(ann, :join("A"))
  circle.act(bo, :split(before("B")))
  circle.act(bo, :join("A"))
  expect circle.merged() == "AB"
  expect circle.rulings() is [(splitter, :closed_by(id))] and splitter == bo and id.writer == ann
}

test "a closed split is still reported once somebody splits there again" {
  var circle = one_first("AB", [:split(before("B"))], [:split(before("B")), :join("A")])
  circle.sync()
  circle.act(cy, :split(before("B")))
  expect circle.merged() == "A|B"
  expect circle.rulings() is [(splitter, :closed_by(_))] and splitter == ann
}

test "words stay with their letter when a cowriter types at the same spot and splits there" {
  at_end: List<Intent> = [:insert("Run.", after("Go")), :split(before("Run"))]
  expect either_way("Go", at_end, [:insert("!", after("Go"))]) == "Go!|Run."

  at_start: List<Intent> = [:insert("Run.", before("Go")), :split(before("Go"))]
  expect either_way("Go", at_start, [:insert("So ", before("Go"))]) == "Run.|So Go"
}

test "two splits that disagree about words typed at one spot lose none of them" {
  var circle = Circle("ab|c")
  circle.act(ann, :insert("X", after("a")))
  circle.act(bo, :insert("YZ", after("a")))
  circle.send(ann, cy)
  circle.send(bo, cy)
  circle.act(bo, :split(before("Z")))
  circle.act(cy, :split(before("X")))
  expect circle.text(bo) == "aY|Zb|c"
  expect circle.text(cy) == "aYZ|Xb|c"
  expect circle.merged() == "aY|X|Zb|c"
}

test "a split falls above the words typed before its letter, even if they've been split off it" {
  typing: List<Intent> = [:insert("XY", before("b")), :split(before("Y"))]
  expect either_way("ab", typing, [:split(before("b"))]) == "a|X|Yb"
}

test "a writer who undoes a join gets the paragraph that they saw, though a cowriter split it too" {
  var circle = Circle("A|B|C")
  circle.act(ann, :join("A"))
  circle.sync()
  circle.act(ann, :insert("X", before("B")))
  circle.act(ann, :split(before("B")))
  circle.act(bo, :insert("!", after("C")))
  circle.act(bo, :split(before("B")))

  var writing = copy circle
  writing.act(bo, :write("N", after("B")))
  circle.act(bo, :move("B", "B", after("C")))
  expect circle.merged() == "A|C!|X|B"
  expect circle.rulings().is_empty()
  expect writing.merged() == "A|X|B|N|C!"
}

test "if both sides of a gap are moved, it goes with the upper one" {
  apart: List<Intent> = [:move("B", "B", after("D")), :move("C", "C", before("A"))]
  expect one_first("A|B|C|D|E|F", apart, [:move("F", "F", after("B"))]).merged() == "C|A|D|B|F|E"
}

test "a passage's name stands for the letters that a writer saw in it" (seed: Int, edits: Length) {
  for turn in History.random(seed, edits).undisputed_turns() {
    for passage in turn.saw.passages {
      pieces = turn.before.find_pieces(passage.id(), turn.change.seen)
      letters = pieces.flat_map(at => turn.before.passages[at].letters.map(letter => letter.id))
      expect Set.of(letters.filter(letter => turn.has_seen(letter)))
        == Set.of(turn.letters_in([passage.id()]))
    }
  }
}
