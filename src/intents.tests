import ./circle { Circle, after, ann, before, either_way }

test "a phrase has to be in the chapter exactly once" {
  var circle = Circle("Ha ha ha.|The end.")
  expect circle.act(ann, :erase("Ho")) fails :not_found("Ho")
  expect circle.act(ann, :erase(".The")) fails :not_found(".The")
  expect circle.act(ann, :erase(".")) fails :ambiguous(".")
  expect circle.act(ann, :erase("a ha")) fails :ambiguous("a ha")  // The two overlap.
}

test "each intent lands beside its phrase" {
  var circle = Circle("Zoë ran.")
  circle.act(ann, :write("Dusk.", before("ran")))
  circle.act(ann, :write("Rain.", after("Dusk")))
  circle.act(ann, :replace("ran", "fled"))
  circle.act(ann, :insert(" Li", after("Zoë")))
  circle.act(ann, :insert("Then ", before("Zoë")))
  expect circle.text(ann) == "Dusk.|Rain.|Then Zoë Li fled."
}

// A single letter has no inside, so words typed before one are left out (see NOTES.md).
test "a replacement takes its phrase's place among all that a cowriter types outside it" {
  text = "abcd"
  start = each(0..4)
  end = each(start + 1..=4)
  at = each(0..4)
  side = each(Side.all)
  spot = if side is :before { at } else { at + 1 }
  if start < spot < end or (side is :before and at == start and end == start + 1) { return }

  var head = copy text[..start], tail = copy text[end..]
  if spot <= start { head.insert(spot, "+") } else { tail.insert(spot - end, "+") }

  typing = Intent.insert("+", Spot { side, phrase: text[at..at + 1] })
  expect either_way(text, [:replace(text[start..end], "XY")], [typing]) == "{head}XY{tail}"
}

test "a split needs text on both sides, and a join needs a next paragraph" {
  var circle = Circle("One.|Two.")
  expect circle.act(ann, :split(before("Two"))) fails :nothing_to_split
  expect circle.act(ann, :split(after("One."))) fails :nothing_to_split
  expect circle.act(ann, :join("Two")) fails :nothing_to_join
}

test "a move names its paragraphs in order, and a destination outside them" {
  var circle = Circle("A|B|C|D")
  expect circle.act(ann, :move("C", "B", after("D"))) fails :backwards
  spot = each(after("A"), before("B"), after("B"), after("C"), before("D"))
  expect circle.act(ann, :move("B", "C", spot)) fails :goes_nowhere
}
