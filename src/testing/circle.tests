// Helpers for tests in which writers edit their own replicas, with no network between them.
import random { Rng }
import ../chapter { Reason }
import ../edits { Action }
import ../intents { Intent, Spot, Words }
import ../replica { Replica }
import ../view { View }

pub const ann = 0
pub const bo = 1
pub const cy = 2

pub fn before(phrase: Words) -> Spot { Spot { side: :before, phrase } }
pub fn after(phrase: Words) -> Spot { Spot { side: :after, phrase } }

pub data Circle { copies: List<Replica>, fresh_letters: Int = 0 }

// Returns three writers who share this text, in which "|" is a paragraph break and "#" begins a
// heading.
pub fn Circle.new(text: Str) -> Circle {
  var circle = Circle { copies: List.filled(3, Replica(3)) }
  if text.is_empty() { return circle }
  for paragraph in text.split('|') {
    writing = Intent.write(paragraph, none).action(circle.view(ann))
    :write(destination, _, _) = writing else panic("that writes a paragraph")
    title = paragraph.strip_prefix("#")
    circle.make(ann, if title is some(it) { :divide(destination.gap, it) } else { writing })
  }

  circle.sync()
  circle
}

pub fn Circle.view(edit self, writer: Size) -> View { View.of(@copies[writer].chapter()) }

pub fn Circle.text(edit self, writer: Size) -> Text {
  @view(writer).paragraphs
    .map(paragraph => if paragraph.title is some(title) { "#{title}" } else { paragraph.text() })
    .join("|")
}

// Returns each scene's paragraphs by its title. The untitled scene's is "".
pub fn contents(view: View) -> Map<Text, List<Text>> {
  var scenes = Map<Text, List<Text>>(), title = ""
  scenes[title] = []
  for paragraph in view.paragraphs {
    if paragraph.title is some(next) {
      expect not scenes.has(next) and paragraph.letters.is_empty()
      title = next
      scenes[title] = []
    } else {
      scenes[title].push(paragraph.text())
    }
  }

  scenes
}

pub fn Circle.make(edit self, writer: Size, action: Action) {
  expect @copies[writer].add(@copies[writer].next_edit(writer, action)) == :added
}

pub fn Circle.act(edit self, writer: Size, intent: Intent) {
  @make(writer, intent.action(@view(writer)))
}

// Makes edits that change nothing, so that the writer's next one is later in the order of edits.
pub fn Circle.idle(edit self, writer: Size, edits: Int) {
  for _ in 0..edits { @make(writer, :erase([])) }
}

pub fn Circle.send(edit self, from: Size, to: Size) {
  for change in @copies[from].edits_missing_from(@copies[to].version) {
    expect @copies[to].add(change) == :added
  }
}

pub fn Circle.sync(edit self) {
  for from in 0..3 {
    for to in 0..3 { @send(from, to) }
  }
}

// Brings every copy up to date, and returns the text that they all have.
pub fn Circle.merged(edit self) -> Text {
  @sync()
  text = @text(ann)
  expect @text(bo) == text
  expect @text(cy) == text
  text
}

// Two writers edit a text at once. This tries both orders of their edits, and returns the text that
// both make.
pub fn either_way(text: Str, one: [Intent], other: [Intent]) -> Text {
  merged = one_first(text, one, other).merged()
  expect one_first(text, other, one).merged() == merged
  merged
}

// Ann and Bo edit a text at once, and all of Ann's edits come before Bo's in the order of edits.
pub fn one_first(text: Str, by_ann: [Intent], by_bo: [Intent]) -> Circle {
  var circle = Circle(text)
  for intent in by_ann { circle.act(ann, intent) }
  circle.idle(bo, by_ann.size)
  for intent in by_bo { circle.act(bo, intent) }
  circle
}

// Returns the writer of each edit that's overruled once the copies are merged, and why.
pub fn Circle.rulings(edit self) -> List<(Size, Reason)> {
  @sync()
  rulings = @copies[ann].chapter().rulings()
  expect @copies[bo].chapter().rulings() == rulings
  rulings.map(ruling => (ruling.id.writer, ruling.reason))
}

// Returns a different letter for each number, and none that a test spells out.
pub fn fresh_letter(number: Int) -> Char {
  Char.of(u32(0x4e00 + number)) else panic("those are all characters")
}

// Returns letters that this circle hasn't had yet, so that each can be quoted as a phrase.
pub fn Circle.fresh_text(edit self, size: Int = 1) -> Text {
  var text = ""
  for _ in 0..size {
    text.push_char(fresh_letter(@fresh_letters))
    @fresh_letters += 1
  }

  text
}

// One time in `one_in`, some writer passes their edits to another.
pub fn Circle.perhaps_send(edit self, one_in: Int, edit rng: Rng) {
  if rng.below(one_in) == 0 { @send(rng.below(3), rng.below(3)) }
}

// Returns the circle after random writers have each had a turn. If one makes an edit, then edits
// are perhaps sent, or never if `send_one_in` is none.
pub fn Circle.after_turns<E>(
  self,
  seed: Int,
  turns: Int,
  take_turn: fn(edit Circle, Size, edit Rng) fails E,
  send_one_in: Int? = 3,
) -> Circle {
  var circle = copy self, rng = random.new(seed)
  for _ in 0..turns {
    writer = rng.below(3)
    edits = circle.copies[writer].log.size
    take_turn(edit circle, writer, edit rng)
    if circle.copies[writer].log.size > edits and send_one_in is some(one_in) {
      circle.perhaps_send(one_in, edit rng)
    }
  }

  circle
}
