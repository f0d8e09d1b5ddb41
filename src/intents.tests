import ./circle { Circle, after, ann, before }

test "a phrase has to be in the chapter exactly once" {
  var circle = Circle("Ha ha ha.|The end.")
  expect circle.act(ann, :erase("Ho")) fails :not_found("Ho")
  expect circle.act(ann, :erase(".The")) fails :not_found(".The")
  expect circle.act(ann, :erase(".")) fails :ambiguous(".")
  expect circle.act(ann, :erase("a ha")) fails :ambiguous("a ha")  // The two overlap.
}

test "each intent lands beside its phrase" {
  var circle = Circle("Zoë ran.")
  circle.act(ann, :write("Dusk.", before("ran")))
  circle.act(ann, :write("Rain.", after("Dusk")))
  circle.act(ann, :replace("ran", "fled"))
  circle.act(ann, :insert(" Li", after("Zoë")))
  circle.act(ann, :insert("Then ", before("Zoë")))
  expect circle.text(ann) == "Dusk.|Rain.|Then Zoë Li fled."
}

test "a split needs text on both sides, and a join needs a next paragraph" {
  var circle = Circle("One.|Two.")
  expect circle.act(ann, :split(before("Two"))) fails :nothing_to_split
  expect circle.act(ann, :split(after("One."))) fails :nothing_to_split
  expect circle.act(ann, :join("Two")) fails :nothing_to_join
}

test "a move names its paragraphs in order, and a destination outside them" {
  var circle = Circle("A|B|C|D")
  expect circle.act(ann, :move("C", "B", after("D"))) fails :backwards
  spot = each(after("A"), before("B"), after("B"), after("C"), before("D"))
  expect circle.act(ann, :move("B", "C", spot)) fails :goes_nowhere
}
