import random
import ./testing/circle { Circle, after, ann, before, either_way, fresh_letter }
import ./testing/history { Length }
import ./improvise

test "a phrase has to be in the chapter exactly once" {
  var circle = Circle("Ha ha ha.|The end.")
  expect circle.act(ann, :erase("Ho")) fails :not_found("Ho")
  expect circle.act(ann, :erase(".The")) fails :not_found(".The")
  expect circle.act(ann, :erase(".")) fails :ambiguous(".")
  expect circle.act(ann, :erase("a ha")) fails :ambiguous("a ha")  // The two overlap.
}

test "each intent lands beside its phrase" {
  var circle = Circle("Zoë ran.")
  circle.act(ann, :write("Dusk.", before("ran")))
  circle.act(ann, :write("Rain.", after("Dusk")))
  circle.act(ann, :replace("ran", "fled"))
  circle.act(ann, :insert(" Li", after("Zoë")))
  circle.act(ann, :insert("Then ", before("Zoë")))
  expect circle.text(ann) == "Dusk.|Rain.|Then Zoë Li fled."
}

test "a replacement takes its phrase's place among all that a cowriter types outside it" {
  text = "abcd"
  start = each(0..4)
  end = each(start + 1..=4)
  at = each(0..4)
  side = each(Side.all)
  spot = if side is :before { at } else { at + 1 }
  if start < spot < end { return }

  var head = copy text[..start], tail = copy text[end..]
  if spot <= start { head.insert(spot, "+") } else { tail.insert(spot - end, "+") }

  typing = Intent.insert("+", Spot { side, phrase: text[at..at + 1] })
  expect either_way(text, [:replace(text[start..end], "XY")], [typing]) == "{head}XY{tail}"
}

// Each letter of the next test is a different character, which says where it belongs.
type Zone = above | phrase | below

type Alphabet { zones: Map<Char, Zone> = Map() }

fn Alphabet.word(edit self, zone: Zone, size: Int) -> Text {
  var word = ""
  for _ in 0..size {
    char = fresh_letter(@zones.size)
    @zones[char] = zone
    word.push_char(char)
  }

  word
}

// Replaces some of the phrase, or types outside it, or splits or joins. Only Ann replaces, since
// words typed beside one replacement have no right order with another.
fn random_intent(
  text: Str,
  writer: Size,
  edit alphabet: Alphabet,
  edit rng: random.Rng,
) -> Intent? {
  chars = text.char_list()
  zones = chars.map(char => alphabet.zones.get(char))
  first = try zones.find(:phrase)
  last = try zones.find_last_where(zone => zone == :phrase)
  at = rng.between(max(first - 2, 0), min(last + 2, chars.size - 1))
  zone = try zones[at]
  letter = "{chars[at]}"
  size = rng.between(1, 2)
  match rng.below(6) {
    0 => if at > 0 and chars[at - 1] != '|' { :split(before(letter)) } else { none }
    1 => if chars[at..].has('|') { :join(letter) } else { none }
    _ if zone is not :phrase => {
      :insert(alphabet.word(zone, size), Spot { side: Side.all[rng.below(2)], phrase: letter })
    }
    _ if writer == ann => {
      is_pair = zones.get(at + 1) == :phrase and rng.below(3) == 0
      :replace(if is_pair { "{letter}{chars[at + 1]}" } else { letter }, alphabet.word(zone, size))
    }
    2 => :insert(alphabet.word(:below, size), after("{chars[last]}"))
    else => :insert(alphabet.word(:above, size), before("{chars[first]}"))
  }
}

test "a phrase's replacements stay between the words typed on either side, through any splits" (
  seed: Int,
  edits: Length,
) {
  var sizes = random.stream(seed, 1), alphabet = Alphabet {}
  text = Zone.all.map(zone => alphabet.word(zone, sizes.between(1, 2))).join("")
  var circle = Circle(text).after_turns(seed, edits, (edit circle, writer, edit rng) => {
    intent = random_intent(circle.text(writer), writer, edit alphabet, edit rng) else return
    circle.act(writer, intent)
  })

  zones = circle.merged().char_list().filter_map(char => alphabet.zones.get(char))
  expect zones.map(zone => Int(zone)).is_sorted()
}

test "a split needs text on both sides, and a join needs a next paragraph" {
  var circle = Circle("One.|Two.")
  expect circle.act(ann, :split(before("Two"))) fails :nothing_to_split
  expect circle.act(ann, :split(after("One."))) fails :nothing_to_split
  expect circle.act(ann, :join("Two")) fails :nothing_to_join
}

test "a move names its paragraphs in order, and a destination outside them" {
  var circle = Circle("A|B|C|D")
  expect circle.act(ann, :move("C", "B", after("D"))) fails :backwards
  spot = each(after("A"), before("B"), after("B"), after("C"), before("D"))
  expect circle.act(ann, :move("B", "C", spot)) fails :goes_nowhere
}

// Each of these is one character to a reader, and has code points that others have too.
const characters: List<Text> = [
  "e",
  "e\u{301}",
  "e\u{301}\u{323}",
  " ",
  " \u{301}",
  "\u{1f1eb}\u{1f1f7}",
  "\u{1f1f7}\u{1f1eb}",
  "\u{1f469}",
  "\u{1f469}\u{200d}\u{1f4bb}",
  "\u{1f4bb}",
]

fn random_characters(count: Int, edit rng: random.Rng) -> List<Text> {
  List.filled_by(count, _ => copy characters[rng.below(characters.size)])
}

test "a phrase matches just where the paragraph has its whole characters" (seed: Int) {
  var rng = random.new(seed)
  text = random_characters(rng.between(1, 6), edit rng)
  phrase = random_characters(rng.between(1, 2), edit rng)
  starts = List.filled_by(text.size, at => at).filter(at => text[at..].starts_with(phrase))
  replacing = Intent.replace(phrase.join(""), "X")
  var circle = Circle(text.join(""))
  match starts {
    [] => expect circle.act(ann, replacing) fails :not_found(_)
    [at] => {
      circle.act(ann, replacing)
      expect circle.text(ann) == "{text[..at].join("")}X{text[at + phrase.size..].join("")}"
    }
    else => expect circle.act(ann, replacing) fails :ambiguous(_)
  }
}

test "an improvised edit never takes a character apart" (seed: Int) {
  var rng = random.new(seed), circle = Circle("a \u{301}b c \u{301}d")
  circle.make(ann, improvise.random_action(circle.view(ann), edit rng))
  text = circle.text(ann)
  expect text.count("\u{301}") == text.count(" \u{301}")
  expect not text.contains("a |") and not text.contains("c |")
}
