// Replacing a phrase among cowriters' typing, and splitting at or inside a replacement.
import random
import ../edits { Side }
import ../intents { Intent, Spot }
import ../network { Faults }
import ../script
import ../session { play }
import ../testing/circle { Circle, after, ann, before, bo, cy, either_way, fresh_letter, one_first }
import ../testing/history { Length }
import ../testing/scripts { expect_copies, played }

test "words typed beside a phrase that a cowriter replaces stay on that side of the new text" {
  typing: List<Intent> = [:insert(" softly", after("said")), :insert("then ", before("said"))]
  expect either_way("She said.", [:replace("said", "whispered")], typing)
    == "She then whispered softly."
}

test "words typed before a letter stay above its replacement, even if that's split or replaced" {
  typing: List<Intent> = [:insert(" home", before(".")), :insert(" So", after("."))]
  split: List<Intent> = [:replace(".", "! Night fell;"), :split(before("Night"))]
  expect either_way("She ran.", split, typing) == "She ran home! |Night fell; So"

  twice: List<Intent> = [:replace(".", "!"), :replace("!", "?!"), :split(before("!"))]
  expect either_way("She ran.", twice, typing) == "She ran home?|! So"
}

test "two replacements of a letter are both kept in the order of edits, below the words before it" {
  var circle = Circle("I ran")
  writers = each([ann, bo, cy], [bo, ann, cy], [bo, cy, ann])
  circle.act(writers[0], :insert("Then ", before("I")))
  circle.act(writers[1], :replace("I", "We"))
  circle.act(writers[2], :replace("I", "She"))
  expect circle.merged()
    == if writers[1] < writers[2] { "Then WeShe ran" } else { "Then SheWe ran" }

  expect one_first("ab", [:replace("b", "X")], [:replace("ab", "Y")]).merged() == "XY"
  expect one_first("ab", [:replace("ab", "X")], [:replace("b", "Y")]).merged() == "XY"
}

test "words typed before a one-letter phrase come before its replacement" {
  text = """
    writers Ann Bo
    > I ran for the door.
    Ann replaces "I" with "We"
    Bo types "Then " before "I ran"
    """
  page = ["Then We ran for the door."]
  expect_copies(text, page, [], "6 sent, 1 dropped, 1 repeated. Crashes: 0. Ticks: 15.")
}

test "a replaced period stays between the words typed on either side, as its paragraph moves" {
  text = """
    writers Ann Bo Cy
    > She ran.
    > Night fell
    Ann replaces "." with "!"
    Bo types " home" before "."
    Cy types " Nobody saw" after "."
    Cy moves "She" after "Night"
    """
  page = ["Night fell", "She ran home! Nobody saw"]
  expect_copies(text, page, [], "22 sent, 3 dropped, 2 repeated. Crashes: 1. Ticks: 20.")
}

test "a replacement takes its phrase's place among all that a cowriter types outside it" {
  text = "abcd"
  start = each(0..4)
  end = each(start + 1..=4)
  at = each(0..4)
  side = each(Side.all)
  spot = if side is :before { at } else { at + 1 }
  if start < spot < end { return }

  var head = copy text[..start], tail = copy text[end..]
  if spot <= start { head.insert(spot, "+") } else { tail.insert(spot - end, "+") }

  typing = Intent.insert("+", Spot { side, phrase: text[at..at + 1] })
  expect either_way(text, [:replace(text[start..end], "XY")], [typing]) == "{head}XY{tail}"
}

// Each letter of the next test is a different character, which says where it belongs.
type Zone = above | phrase | below

type Alphabet { zones: Map<Char, Zone> = Map() }

fn Alphabet.word(edit self, zone: Zone, size: Int) -> Text {
  var word = ""
  for _ in 0..size {
    char = fresh_letter(@zones.size)
    @zones[char] = zone
    word.push_char(char)
  }

  word
}

// Replaces some of the phrase, or types outside it, or splits or joins. Only Ann replaces, since
// words typed beside one replacement have no right order with another.
fn zoned_intent(text: Str, writer: Size, edit alphabet: Alphabet, edit rng: random.Rng) -> Intent? {
  chars = text.char_list()
  zones = chars.map(char => alphabet.zones.get(char))
  first = try zones.find(:phrase)
  last = try zones.find_last_where(zone => zone == :phrase)
  at = rng.between(max(first - 2, 0), min(last + 2, chars.size - 1))
  zone = try zones[at]
  letter = "{chars[at]}"
  size = rng.between(1, 2)
  match rng.below(6) {
    0 => if at > 0 and chars[at - 1] != '|' { :split(before(letter)) } else { none }
    1 => if chars[at..].has('|') { :join(letter) } else { none }
    _ if zone is not :phrase => {
      :insert(alphabet.word(zone, size), Spot { side: Side.all[rng.below(2)], phrase: letter })
    }
    _ if writer == ann => {
      is_pair = zones.get(at + 1) == :phrase and rng.below(3) == 0
      :replace(if is_pair { "{letter}{chars[at + 1]}" } else { letter }, alphabet.word(zone, size))
    }
    2 => :insert(alphabet.word(:below, size), after("{chars[last]}"))
    else => :insert(alphabet.word(:above, size), before("{chars[first]}"))
  }
}

test "a phrase's replacements stay between the words typed on either side, through any splits" (
  seed: Int,
  edits: Length,
) {
  var sizes = random.stream(seed, 1), alphabet = Alphabet {}
  text = Zone.all.map(zone => alphabet.word(zone, sizes.between(1, 2))).join("")
  var circle = Circle(text).after_turns(seed, edits, (edit circle, writer, edit rng) => {
    intent = zoned_intent(circle.text(writer), writer, edit alphabet, edit rng) else return
    circle.act(writer, intent)
  })

  zones = circle.merged().char_list().filter_map(char => alphabet.zones.get(char))
  expect zones.map(zone => Int(zone)).is_sorted()
}

test "a cowriter gets a replacement whole, in one message" {
  text = """
    writers Ann Bo
    > "Run," she said.
    Ann replaces "said" with "whispered"
    wait 4
    show
    """
  var output = ""
  play(script.parse(text), Faults { drop: 20, repeat: 20, crash: 5 }, 1, edit output)
  titles = ["Ann's copy at line 5", "Bo's copy at line 5", "Ann's copy", "Bo's copy"]
  expect output
    == titles.map(title => "== {title} ==\n  \"Run,\" she whispered.\n\n").join("")
      + "The copies agree. Overruled edits: 0.\n"
      + "Messages: 1 sent, 0 dropped, 0 repeated. Crashes: 0. Ticks: 4.\n"
}

test "every copy is always a page that the writer had, whatever the faults" (
  faults: Faults,
  seed: Int,
) {
  steps = [
    (`replaces "said" with "whispered"`, "I whispered no."),
    (`replaces "I" with "We"`, "We whispered no."),
    (`types " way" after "no"`, "We whispered no way."),
    (`replaces "ed no way" with " on"`, "We whisper on."),
    (`erases " on"`, "We whisper."),
  ]
  pages = ["  I said no.\n\n"] + steps.map(((_, page)) => "  {page}\n\n")
  var text = "writers Ann Bo Cy\n> I said no.\n"
  for (step, _) in steps { text.add("Ann {step}\n" + "wait 1\nshow\n".repeat(4)) }

  for section in played(text, faults, seed).cut_text("The copies agree.").0.split_text("== ")[1..] {
    expect section.cut('\n').1 is some(page) and pages.has(page)
  }
}

test "words typed before a phrase follow it when it's replaced, split off and moved" {
  text = """
    writers Ann Bo
    > Tom waited. She opened the door.
    > Rain fell.
    Bo goes offline
    Ann replaces "She" with "Mary"
    Ann splits before "Mary"
    Ann moves "Mary" after "Rain"
    Bo types "At last, " before "She opened"
    """
  page = ["Tom waited. ", "Rain fell.", "At last, Mary opened the door."]
  expect_copies(text, page, [], "9 sent, 1 dropped, 2 repeated. Crashes: 1. Ticks: 29.")
}

test "words typed before two phrases follow each when it's replaced, split off and moved" {
  text = """
    writers Ann Bo
    > Tom waited. She opened the door.
    > Night fell. I lit the lamp.
    > Rain came.
    Ann replaces "She" with "Mary"
    Ann types "young " before "Mary"
    Ann splits before "young"
    Ann moves "young" after "Rain"
    Ann replaces "I" with "we"
    Ann splits before "we"
    Ann moves "lamp" before "Tom"
    Bo types "At last " before "She opened"
    Bo types "Then " before "I lit"
    """
  page = [
    "Then we lit the lamp.",
    "Tom waited. ",
    "Night fell. ",
    "Rain came.",
    "At last young Mary opened the door.",
  ]
  expect_copies(text, page, [], "11 sent, 1 dropped, 2 repeated. Crashes: 1. Ticks: 9.")
}

test "two writers who split between two sentences can each move one, though one is reworded" {
  text = """
    writers Ann Bo
    > Tom waited. She opened the door.
    > Rain fell.
    Ann replaces "She" with "Mary"
    Ann splits before "Mary"
    Ann moves "Tom" after "Rain"
    Bo splits before "She"
    Bo moves "She" after "Rain"
    """
  expect played(text).ends_with("""
      Rain fell.

      Tom waited.{" "}

      Mary opened the door.

    The copies agree. Overruled edits: 0.

    """)
}

const story = "ab|cdefgh|ij"

// Returns some edits that a writer can make one after another, mostly near the phrase. Each letter
// that they type is a different character.
fn random_intents(edit rng: random.Rng) -> List<Intent> {
  var circle = Circle(story), intents = List<Intent>()
  for turn in 0..rng.between(1, 6) {
    letters = circle.view(ann).texts().join("").char_list().map(char => "{char}")
    letter = letters[rng.between(2, letters.size - 1)]
    spot = Spot { side: Side.all[rng.below(2)], phrase: letter }
    new = "{turn}{Char(u8('p' + turn))}"
    intent: Intent = match rng.below(8) {
      0 | 1 | 2 => :insert(new, spot)
      3 | 4 => :split(spot)
      5 => :join(letter)
      6 => :replace(letter, new)
      else => :move(letter, letter, before("a"))
    }

    circle.act(ann, intent) catch _ { continue }
    intents.push(intent)
  }

  intents
}

// Returns the edits that leave "XY" or "Z" in a phrase's place, and that text's first letter.
fn rewording(phrase: Str) -> (List<Intent>, Text) {
  first: List<Intent> = [:replace(phrase, "XY")]
  each((first, "X"), (first + [:replace("X", "Z")], "Z"), (first + [:replace("XY", "Z")], "Z"))
}

test "a split at a replacement's start merges as a split before its phrase does" (seed: Int) {
  var rng = random.new(seed)
  other = random_intents(edit rng)
  phrase = each("e", "ef", "efgh")
  (replacing, start) = rewording(phrase)
  moving: List<Intent> = if rng.below(2) == 0 { [:move(start, start, after("j"))] } else { [] }
  late = replacing + [:split(before(start))] + moving
  early = [Intent.split(before(phrase))] + replacing + moving

  is_first = each(true, false)
  var one = if is_first { one_first(story, late, other) } else { one_first(story, other, late) }
  var twin = if is_first { one_first(story, early, other) } else { one_first(story, other, early) }
  expect one.merged() == twin.merged()
  expect one.rulings().map(((writer, _)) => writer) == twin.rulings().map(((writer, _)) => writer)
}

test "words typed beside a phrase follow it when it's replaced, split off and moved" {
  phrase = each("e", "ef", "efg")
  (replacing, start) = rewording(phrase)
  typing: List<Intent> = [:insert("<", before(phrase)), :insert(">", after(phrase))]
  moving: List<Intent> = [:split(before(start)), :move(start, start, after("j"))]
  text = either_way(story, replacing + moving, typing)
  expect text.starts_with("ab|cd|ij|<{start}") and text.ends_with(">{"efgh"[phrase.size..]}")

  // It's the same if one cowriter replaces the phrase, and another does the rest.
  var circle = one_first(story, replacing, typing)
  circle.send(ann, cy)
  for intent in moving { circle.act(cy, intent) }
  expect circle.merged() == text
}

test "words typed before a phrase follow it, though the splitter has typed before its replacement" {
  phrase = each("e", "ef", "efg")
  (replacing, start) = rewording(phrase)
  first = each("W", start)
  by_ann = replacing
    + [:insert("W", before(start)), :split(before(first)), :move(first, first, after("j"))]
  typing: List<Intent> = [:insert("<", before(phrase))]
  var circle = each(one_first(story, by_ann, typing), one_first(story, typing, by_ann))
  expect circle.merged().starts_with(if first == "W" { "ab|cd|ij|" } else { "ab|cdW|ij|<" })
}

test "splits on both sides of words typed before a replacement make those a paragraph" {
  typing: List<Intent> = [:replace(each("e", "ef", "efg"), "X"), :insert("W", before("X"))]
  by_ann = typing + [:split(before("X"))]
  expect either_way(story, by_ann, [:split(before("e"))]).starts_with("ab|cd|W|X")

  var circle = one_first(story, typing, [])
  circle.send(ann, bo)
  writers = each([ann, bo], [bo, ann])
  circle.act(writers[0], :split(before("W")))
  circle.act(writers[1], :split(before("X")))
  expect circle.merged().starts_with("ab|cd|W|X")
}

test "a split inside a replacement leaves the words typed before its phrase above it" {
  by_ann: List<Intent> = [:replace("ef", "X"), :replace("X", "YZ"), :split(before("Z"))]
  expect either_way(story, by_ann, [:insert("<", before("e"))]) == "ab|cd<Y|Zgh|ij"
}

test "a split between two replacements stays below the words typed after the upper one" {
  var circle = one_first("abcd", [:replace("b", "X")], [:replace("bc", "Y")])
  circle.sync()
  circle.act(ann, :insert("12", after("X")))
  circle.act(ann, :split(before("2")))
  circle.idle(bo, each(0, 2))
  circle.act(bo, :split(before("Y")))
  expect circle.merged() == "aX1|2|Yd"
}

test "among replaced and erased letters, an edit does on my own copy what it would on a fresh one" (
  seed: Int,
  edits: Length,
) {
  var circle = Circle(story).after_turns(seed, edits, (edit circle, writer, edit rng) => {
    paragraph = (rng.choice(circle.view(writer).texts()) else return).char_list()
    at = rng.below(paragraph.size)
    phrase = paragraph[at..].first_items(rng.between(1, 3)).map(char => "{char}").join("")
    new = circle.fresh_text(rng.between(1, 2))
    intent: Intent = match rng.below(10) {
      0 | 1 | 2 => :replace(phrase, new)
      3 | 4 => :insert(new, Spot { side: Side.all[rng.below(2)], phrase })
      5 | 6 | 7 => :split(before(phrase))
      8 => :join(phrase)
      else => :erase(phrase)
    }

    var fresh = Circle(circle.text(writer))
    fresh.act(ann, intent) catch _ { return }
    rulings = circle.copies[writer].chapter().rulings()
    circle.act(writer, intent)
    expect circle.text(writer) == fresh.text(ann)
    expect circle.copies[writer].chapter().rulings() == rulings
  })

  _ = circle.merged()
  expect circle.copies[ann].chapter().passages.all(passage => not passage.letters.is_empty())
}
