// A split at a replacement's start, checked against the same split made before the replacement.
import random
import ./testing/circle { Circle, after, ann, before, bo, cy, either_way, one_first }
import ./edits { Side }
import ./testing/history { Length }
import ./intents { Intent, Spot }

const story = "ab|cdefgh|ij"

// Returns some edits that a writer can make one after another, mostly near the phrase. Each letter
// that they type is a different character.
fn random_intents(edit rng: random.Rng) -> List<Intent> {
  var circle = Circle(story), intents = List<Intent>()
  for turn in 0..rng.between(1, 6) {
    letters = circle.view(ann).texts().join("").char_list().map(char => "{char}")
    letter = letters[rng.between(2, letters.size - 1)]
    spot = Spot { side: Side.all[rng.below(2)], phrase: letter }
    new = "{turn}{Char(u8('p' + turn))}"
    intent: Intent = match rng.below(8) {
      0 | 1 | 2 => :insert(new, spot)
      3 | 4 => :split(spot)
      5 => :join(letter)
      6 => :replace(letter, new)
      else => :move(letter, letter, before("a"))
    }

    circle.act(ann, intent) catch _ { continue }
    intents.push(intent)
  }

  intents
}

// Returns the edits that leave "XY" or "Z" in a phrase's place, and that text's first letter.
fn rewording(phrase: Str) -> (List<Intent>, Text) {
  first: List<Intent> = [:replace(phrase, "XY")]
  each((first, "X"), (first + [:replace("X", "Z")], "Z"), (first + [:replace("XY", "Z")], "Z"))
}

test "a split at a replacement's start merges as a split before its phrase does" (seed: Int) {
  var rng = random.new(seed)
  other = random_intents(edit rng)
  phrase = each("e", "ef", "efgh")
  (replacing, start) = rewording(phrase)
  moving: List<Intent> = if rng.below(2) == 0 { [:move(start, start, after("j"))] } else { [] }
  late = replacing + [:split(before(start))] + moving
  early = [Intent.split(before(phrase))] + replacing + moving

  is_first = each(true, false)
  var one = if is_first { one_first(story, late, other) } else { one_first(story, other, late) }
  var twin = if is_first { one_first(story, early, other) } else { one_first(story, other, early) }
  expect one.merged() == twin.merged()
  expect one.rulings().map(((writer, _)) => writer) == twin.rulings().map(((writer, _)) => writer)
}

test "words typed beside a phrase follow it when it's replaced, split off and moved" {
  phrase = each("e", "ef", "efg")
  (replacing, start) = rewording(phrase)
  typing: List<Intent> = [:insert("<", before(phrase)), :insert(">", after(phrase))]
  moving: List<Intent> = [:split(before(start)), :move(start, start, after("j"))]
  text = either_way(story, replacing + moving, typing)
  expect text.starts_with("ab|cd|ij|<{start}") and text.ends_with(">{"efgh"[phrase.size..]}")

  // It's the same if one cowriter replaces the phrase, and another does the rest.
  var circle = one_first(story, replacing, typing)
  circle.send(ann, cy)
  for intent in moving { circle.act(cy, intent) }
  expect circle.merged() == text
}

test "words typed before a phrase follow it, though the splitter has typed before its replacement" {
  phrase = each("e", "ef", "efg")
  (replacing, start) = rewording(phrase)
  first = each("W", start)
  by_ann = replacing
    + [:insert("W", before(start)), :split(before(first)), :move(first, first, after("j"))]
  typing: List<Intent> = [:insert("<", before(phrase))]
  var circle = each(one_first(story, by_ann, typing), one_first(story, typing, by_ann))
  expect circle.merged().starts_with(if first == "W" { "ab|cd|ij|" } else { "ab|cdW|ij|<" })
}

test "splits on both sides of words typed before a replacement make those a paragraph" {
  typing: List<Intent> = [:replace(each("e", "ef", "efg"), "X"), :insert("W", before("X"))]
  by_ann = typing + [:split(before("X"))]
  expect either_way(story, by_ann, [:split(before("e"))]).starts_with("ab|cd|W|X")

  var circle = one_first(story, typing, [])
  circle.send(ann, bo)
  writers = each([ann, bo], [bo, ann])
  circle.act(writers[0], :split(before("W")))
  circle.act(writers[1], :split(before("X")))
  expect circle.merged().starts_with("ab|cd|W|X")
}

test "a split inside a replacement leaves the words typed before its phrase above it" {
  by_ann: List<Intent> = [:replace("ef", "X"), :replace("X", "YZ"), :split(before("Z"))]
  expect either_way(story, by_ann, [:insert("<", before("e"))]) == "ab|cd<Y|Zgh|ij"
}

test "a split between two replacements stays below the words typed after the upper one" {
  var circle = one_first("abcd", [:replace("b", "X")], [:replace("bc", "Y")])
  circle.sync()
  circle.act(ann, :insert("12", after("X")))
  circle.act(ann, :split(before("2")))
  circle.idle(bo, each(0, 2))
  circle.act(bo, :split(before("Y")))
  expect circle.merged() == "aX1|2|Yd"
}

test "among replaced and erased letters, an edit does on my own copy what it would on a fresh one" (
  seed: Int,
  edits: Length,
) {
  var circle = Circle(story).after_turns(seed, edits, (edit circle, writer, edit rng) => {
    paragraph = (rng.choice(circle.view(writer).texts()) else return).char_list()
    at = rng.below(paragraph.size)
    phrase = paragraph[at..].first_items(rng.between(1, 3)).map(char => "{char}").join("")
    new = circle.fresh_text(rng.between(1, 2))
    intent: Intent = match rng.below(10) {
      0 | 1 | 2 => :replace(phrase, new)
      3 | 4 => :insert(new, Spot { side: Side.all[rng.below(2)], phrase })
      5 | 6 | 7 => :split(before(phrase))
      8 => :join(phrase)
      else => :erase(phrase)
    }

    var fresh = Circle(circle.text(writer))
    fresh.act(ann, intent) catch _ { return }
    rulings = circle.copies[writer].chapter().rulings()
    circle.act(writer, intent)
    expect circle.text(writer) == fresh.text(ann)
    expect circle.copies[writer].chapter().rulings() == rulings
  })

  _ = circle.merged()
  expect circle.copies[ann].chapter().passages.all(passage => not passage.letters.is_empty())
}
