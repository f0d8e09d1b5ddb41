import ./circle { Circle, after, ann, before, either_way, one_first }
import ./intents { Intent }

test "two writers' words at one spot aren't interleaved" {
  expect one_first(
    "Hi.",
    [:insert(" An", after("Hi")), :insert("n", after("An"))],
    [:insert(" B", after("Hi")), :insert("o", after("B"))],
  ).merged() == "Hi Bo Ann."
}

test "words typed in text that a cowriter erases are kept" {
  expect either_way("Go.|Run far.", [:erase("Run far.")], [:insert("so ", before("far"))])
    == "Go.|so "
}

test "two writers can erase the same letters" {
  expect either_way("abcdef", [:erase("bcd")], [:erase("cde")]) == "af"
}

test "splits and joins undo each other" {
  var circle = Circle("One.Two.|Three.")
  circle.act(ann, :split(before("Two")))
  expect circle.text(ann) == "One.|Two.|Three."
  circle.act(ann, :join("Two"))
  circle.act(ann, :join("One"))
  expect circle.text(ann) == "One.Two.Three."
  circle.act(ann, :split(after("Two.")))
  expect circle.merged() == "One.Two.|Three."
}

test "a join reaches across a paragraph that was erased" {
  var circle = Circle("One.|Two.|Three.")
  circle.act(ann, :erase("Two."))
  circle.act(ann, :join("One"))
  expect circle.merged() == "One.Three."
}

test "words typed where a cowriter splits stay on the side that they were typed on" {
  typing: List<Intent> = [
    :insert("!", after("Go.")),
    :insert("now ", before("Run")),
    :insert("And ", before("now")),
  ]
  expect either_way("Go.Run.", [:split(before("Run"))], typing) == "Go.!|And now Run."
}

test "words typed where a cowriter joins are kept in order" {
  typing: List<Intent> = [:insert("!", after("Go.")), :insert("So ", before("Run"))]
  expect either_way("Go.|Run.", [:join("Go")], typing) == "Go.!So Run."
}

test "the same split or join by two writers is made once" {
  expect either_way("Go.Run.", [:split(before("Run"))], [:split(after("Go."))]) == "Go.|Run."
  expect either_way("Go.|Run.", [:join("Go")], [:join("Go")]) == "Go.Run."
}

test "a join or a new paragraph comes after all the pieces of a paragraph that's been split" {
  expect either_way("AB|C", [:split(before("B"))], [:join("A")]) == "A|BC"
  expect either_way("AB|C", [:split(before("B"))], [:write("X", after("A"))]) == "A|B|X|C"
}

test "a new paragraph between two that a cowriter joins overrules the join" {
  join: List<Intent> = [:join("A")]
  write: List<Intent> = [:write("X", after("A"))]
  var circle = if each(true, false) {
    one_first("A|B", join, write)
  } else {
    one_first("A|B", write, join)
  }

  expect circle.merged() == "A|X|B"
  expect circle.copies[ann].chapter().overruled.map(ruling => ruling.reason) == [:apart]
}
