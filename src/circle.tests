// Helpers for tests in which writers edit their own replicas, with no network between them.
import ./chapter { Reason }
import ./edits { Action }
import ./intents { Intent, Spot, Words }
import ./replica { Replica }
import ./view { View }

pub const ann = 0
pub const bo = 1
pub const cy = 2

pub fn before(phrase: Words) -> Spot { Spot { side: :before, phrase } }
pub fn after(phrase: Words) -> Spot { Spot { side: :after, phrase } }

pub data Circle { copies: List<Replica> }

// Returns three writers who share this text, in which "|" is a paragraph break and "#" begins a
// heading.
pub fn Circle.new(text: Str) -> Circle {
  var circle = Circle { copies: List.filled(3, Replica(3)) }
  if text.is_empty() { return circle }
  for paragraph in text.split('|') {
    writing = Intent.write(paragraph, none).action(circle.view(ann))
    :write(destination, _, _) = writing else panic("that writes a paragraph")
    title = paragraph.strip_prefix("#")
    circle.make(ann, if title is some(it) { :divide(destination.gap, it) } else { writing })
  }

  circle.sync()
  circle
}

pub fn Circle.view(edit self, writer: Size) -> View { View.of(@copies[writer].chapter()) }

pub fn Circle.text(edit self, writer: Size) -> Text {
  @view(writer).paragraphs
    .map(paragraph => if paragraph.title is some(title) { "#{title}" } else { paragraph.text() })
    .join("|")
}

pub fn Circle.make(edit self, writer: Size, action: Action) {
  expect @copies[writer].add(@copies[writer].next_edit(writer, action)) == :added
}

pub fn Circle.act(edit self, writer: Size, intent: Intent) {
  @make(writer, intent.action(@view(writer)))
}

pub fn Circle.send(edit self, from: Size, to: Size) {
  for change in @copies[from].edits_missing_from(@copies[to].version) {
    expect @copies[to].add(change) == :added
  }
}

pub fn Circle.sync(edit self) {
  for from in 0..3 {
    for to in 0..3 { @send(from, to) }
  }
}

// Brings every copy up to date, and returns the text that they all have.
pub fn Circle.merged(edit self) -> Text {
  @sync()
  text = @text(ann)
  expect @text(bo) == text
  expect @text(cy) == text
  text
}

// Two writers edit a text at once. This tries both orders of their edits, and returns the text that
// both make.
pub fn either_way(text: Str, one: [Intent], other: [Intent]) -> Text {
  merged = one_first(text, one, other).merged()
  expect one_first(text, other, one).merged() == merged
  merged
}

// Ann and Bo edit a text at once, and all of Ann's edits come before Bo's in the order of edits.
pub fn one_first(text: Str, by_ann: [Intent], by_bo: [Intent]) -> Circle {
  var circle = Circle(text)
  for intent in by_ann { circle.act(ann, intent) }

  // These change nothing but Bo's clock.
  while circle.copies[bo].log.size < circle.copies[ann].log.size {
    _ = circle.copies[bo].add(circle.copies[bo].next_edit(bo, :erase([])))
  }

  for intent in by_bo { circle.act(bo, intent) }
  circle
}

// Returns the writer of each edit that's overruled once the copies are merged, and why.
pub fn Circle.rulings(edit self) -> List<(Size, Reason)> {
  @sync()
  rulings = @copies[ann].chapter().rulings()
  expect @copies[bo].chapter().rulings() == rulings
  rulings.map(ruling => (ruling.id.writer, ruling.reason))
}
