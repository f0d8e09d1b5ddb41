// Typing and erasing, and how typed words follow their passage.
import ../edits { Break, LetterId }
import ../intents { Intent }
import ../testing/circle { after, before, either_way, one_first }
import ../testing/history { History, Length, Page, Turn }

test "two writers' words at one spot aren't interleaved" {
  expect one_first(
    "Hi.",
    [:insert(" An", after("Hi")), :insert("n", after("An"))],
    [:insert(" B", after("Hi")), :insert("o", after("B"))],
  ).merged() == "Hi Bo Ann."
}

test "words typed in text that a cowriter erases are kept" {
  expect either_way("Go.|Run far.", [:erase("Run far.")], [:insert("so ", before("far"))])
    == "Go.|so "
}

test "two writers can erase the same letters" {
  expect either_way("abcdef", [:erase("bcd")], [:erase("cde")]) == "af"
}

test "words typed where a cowriter splits stay on the side that they were typed on" {
  typing: List<Intent> = [
    :insert("!", after("Go.")),
    :insert("now ", before("Run")),
    :insert("And ", before("now")),
  ]
  expect either_way("Go.Run.", [:split(before("Run"))], typing) == "Go.!|And now Run."
}

test "words typed where a cowriter joins are kept in order" {
  typing: List<Intent> = [:insert("!", after("Go.")), :insert("So ", before("Run"))]
  expect either_way("Go.|Run.", [:join("Go")], typing) == "Go.!So Run."
}

test "typing anywhere in a paragraph follows it when it's moved" {
  typing: List<Intent> = [
    :insert("<", before("Run")),
    :replace("far", "home"),
    :insert(">", after("!")),
  ]
  expect either_way("A|Run far!|C", [:move("Run", "Run", after("C"))], typing) == "A|C|<Run home!>"
}

test "typing at the edge of a neighbor stays behind" {
  typing: List<Intent> = [:insert(">", after("A")), :insert("<", before("C"))]
  expect either_way("A|B|C", [:move("B", "B", after("C"))], typing) == "A>|<C|B"
}

test "typing follows a sentence that's split off, moved and joined to another paragraph" {
  rearranging: List<Intent> = [
    :split(before("Run")),
    :move("Run", "Run", before("A")),
    :join("Run"),
  ]
  typing: List<Intent> = [:insert("So ", before("Run")), :insert(" far", after("Run"))]
  expect either_way("A|Go.Run.", rearranging, typing) == "So Run far.A|Go."
}

// Whether the writer saw both letters, and put a paragraph break between them on purpose.
fn splits_between(turn: Turn, left: LetterId, right: LetterId) -> Bool {
  :split(Break { letter: first, .. }) = turn.change.action else return false
  saw = Page.of(turn.saw)
  turn.has_seen(left)
    and turn.has_seen(right)
    and saw.position(left) < saw.position(first) <= saw.position(right)
}

test "typed words stay beside the letter that they were typed at" (seed: Int, edits: Length) {
  history = History.random(seed, edits)
  page = Page.of(history.chapter)
  for turn in history.turns {
    :insert(place, text) = turn.change.action else continue
    (left, right) = if place.side is :after {
      (place.letter, LetterId { typed_by: turn.change.id, index: 0 })
    } else {
      (LetterId { typed_by: turn.change.id, index: text.size - 1 }, place.letter)
    }

    if history.turns.any(other => splits_between(other, left, right)) { continue }
    expect page.paragraph_of(left) == page.paragraph_of(right)
    expect page.position(left) < page.position(right)
    between = page.letters()[page.position(left) + 1..page.position(right)]
    expect not between.any(letter => turn.has_seen(letter))
  }
}
