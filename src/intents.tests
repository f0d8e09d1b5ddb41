import random
import ./testing/circle { Circle, after, ann, before }
import ./improvise

test "a phrase has to be in the chapter exactly once" {
  var circle = Circle("Ha ha ha.|The end.")
  expect circle.act(ann, :erase("Ho")) fails :not_found("Ho")
  expect circle.act(ann, :erase(".The")) fails :not_found(".The")
  expect circle.act(ann, :erase(".")) fails :ambiguous(".")
  expect circle.act(ann, :erase("a ha")) fails :ambiguous("a ha")  // The two overlap.
}

test "each intent lands beside its phrase" {
  var circle = Circle("Zoë ran.")
  circle.act(ann, :write("Dusk.", before("ran")))
  circle.act(ann, :write("Rain.", after("Dusk")))
  circle.act(ann, :replace("ran", "fled"))
  circle.act(ann, :insert(" Li", after("Zoë")))
  circle.act(ann, :insert("Then ", before("Zoë")))
  expect circle.text(ann) == "Dusk.|Rain.|Then Zoë Li fled."
}

test "a split needs text on both sides, and a join needs a next paragraph" {
  var circle = Circle("One.|Two.")
  expect circle.act(ann, :split(before("Two"))) fails :nothing_to_split
  expect circle.act(ann, :split(after("One."))) fails :nothing_to_split
  expect circle.act(ann, :join("Two")) fails :nothing_to_join
}

test "a move names its paragraphs in order, and a destination outside them" {
  var circle = Circle("A|B|C|D")
  expect circle.act(ann, :move("C", "B", after("D"))) fails :backwards
  spot = each(after("A"), before("B"), after("B"), after("C"), before("D"))
  expect circle.act(ann, :move("B", "C", spot)) fails :goes_nowhere
}

// Each of these is one character to a reader, and has code points that others have too.
const characters: List<Text> = [
  "e",
  "e\u{301}",
  "e\u{301}\u{323}",
  " ",
  " \u{301}",
  "\u{1f1eb}\u{1f1f7}",
  "\u{1f1f7}\u{1f1eb}",
  "\u{1f469}",
  "\u{1f469}\u{200d}\u{1f4bb}",
  "\u{1f4bb}",
]

fn random_characters(count: Int, edit rng: random.Rng) -> List<Text> {
  List.filled_by(count, _ => copy characters[rng.below(characters.size)])
}

test "a phrase matches just where the paragraph has its whole characters" (seed: Int) {
  var rng = random.new(seed)
  text = random_characters(rng.between(1, 6), edit rng)
  phrase = random_characters(rng.between(1, 2), edit rng)
  starts = List.filled_by(text.size, at => at).filter(at => text[at..].starts_with(phrase))
  replacing = Intent.replace(phrase.join(""), "X")
  var circle = Circle(text.join(""))
  match starts {
    [] => expect circle.act(ann, replacing) fails :not_found(_)
    [at] => {
      circle.act(ann, replacing)
      expect circle.text(ann) == "{text[..at].join("")}X{text[at + phrase.size..].join("")}"
    }
    else => expect circle.act(ann, replacing) fails :ambiguous(_)
  }
}

test "an improvised edit never takes a character apart" (seed: Int) {
  var rng = random.new(seed), circle = Circle("a \u{301}b c \u{301}d")
  circle.make(ann, improvise.random_action(circle.view(ann), edit rng))
  text = circle.text(ann)
  expect text.count("\u{301}") == text.count(" \u{301}")
  expect not text.contains("a |") and not text.contains("c |")
}
