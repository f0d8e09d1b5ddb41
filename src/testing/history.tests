// Helpers for tests that check a random session edit by edit. They describe a chapter by its
// letters and paragraph breaks, so that the checks needn't know of passages.
import random
import ../chapter { Chapter, Overruled }
import ./circle { Circle, after }
import ../edits { Action, Break, Edit, EditId, LetterId, PassageId, Place, Version }
import ../improvise
import ../view { Cursor, View }

// A chapter's paragraphs. They include the erased letters, so that a check can always find a
// letter. A join that's been parted at one of its breaks still hides its others here, so that each
// edit changes only the breaks that it touches.
pub data Page { paragraphs: List<List<LetterId>> }

pub fn Page.of(chapter: Chapter) -> Page {
  var paragraphs = List<List<LetterId>>()
  for passage in chapter.passages {
    if passage.joined_by.is_empty() { paragraphs.push([]) }
    paragraphs[paragraphs.size - 1].append(passage.letters.map(letter => letter.id))
  }

  Page { paragraphs }
}

pub fn Page.letters(self) -> List<LetterId> { @paragraphs.flat_map(paragraph => copy paragraph) }

// Leaves out the letters that these edits typed.
pub fn Page.without(self, edits: Set<EditId>) -> Page {
  paragraphs = @paragraphs.map(letters => letters.filter(letter => not edits.has(letter.typed_by)))
  Page { paragraphs: paragraphs.filter(letters => not letters.is_empty()) }
}

// Returns each paragraph's first letter.
pub fn Page.openings(self) -> List<LetterId> { @paragraphs.map(paragraph => paragraph[0]) }

pub fn Page.position(self, letter: LetterId) -> Int {
  @letters().find(letter) else panic("a letter has been lost")
}

pub fn Page.paragraph_of(self, letter: LetterId) -> Int {
  @paragraphs.find_where(paragraph => paragraph.has(letter)) else panic("a letter has been lost")
}

pub fn letters_shown(chapter: Chapter) -> List<LetterId> {
  View.of(chapter).paragraphs.flat_map(paragraph => paragraph.letters.map(letter => letter.id))
}

// An edit, with the chapter that its writer saw and the one that it met once all were merged.
pub data Turn { change: Edit, saw: Chapter, before: Chapter, after: Chapter }

pub fn Turn.has_seen(self, letter: LetterId) -> Bool { @change.seen.has(letter.typed_by) }

// Returns the letters that the writer saw in these passages.
pub fn Turn.letters_in(self, passages: [PassageId]) -> List<LetterId> {
  @saw.passages
    .filter(passage => passages.has(passage.id()))
    .flat_map(passage => passage.letters.map(letter => letter.id))
}

// Returns those of them that the writer saw on the page.
pub fn Turn.chosen_in(self, passages: [PassageId]) -> List<LetterId> {
  shown = letters_shown(@saw)
  @letters_in(passages).filter(letter => shown.has(letter))
}

// Returns the two letters that the writer saw this edit part, if it's a split.
pub fn Turn.parted_letters(self) -> (LetterId, LetterId)? {
  :split(Break { letter: first, .. }) = @change.action else return none
  saw = Page.of(@saw)
  (saw.letters()[saw.position(first) - 1], first)
}

pub fn Turn.is_concurrent_with(self, other: Turn) -> Bool {
  @change.id != other.change.id
    and not @change.seen.has(other.change.id)
    and not other.change.seen.has(@change.id)
}

// `turns` is in the order of edits, and `chapter` is what every copy ends with.
pub data History { turns: List<Turn>, chapter: Chapter }

pub type Length = Int where 2 <= it <= 60

// A chapter with an untitled scene, an empty one and two others.
pub const few_scenes = "a b|#s|c d|e|f|#t|#u|g h|i|j"

// Three writers edit a very short chapter, so that their edits collide, and now and then one passes
// its edits to another. At the end their copies are merged, and have to agree.
pub fn History.random(seed: Int, edits: Length, text: Str = "a b|c d e|f|g h") -> History {
  session = Circle(text).after_turns(seed, edits, (edit circle, writer, edit rng) => {
    circle.make(writer, random_action(circle.view(writer), edit rng))
  })

  History.of(session)
}

// As `History.random`, but the writers only move and write paragraphs, and have more room.
pub fn History.rearranging(seed: Int, edits: Length) -> History {
  session = Circle("a|b|c|d|e|f|g|h|i")
    .after_turns(seed, edits, (edit circle, writer, edit rng) => {
      view = circle.view(writer)
      first = rng.below(view.paragraphs.size - 1)
      last = first + rng.below(2)
      to = rng.below(view.paragraphs.size + 1)
      is_move = rng.below(3) > 0 and not (first <= to <= last + 1)
      circle.make(writer, if is_move { view.move(first, last, to) } else { view.write(to, "x") })
    })

  History.of(session)
}

// As `History.random`, but the writers keep typing at one spot, splitting and moving, so that their
// splits disagree about the order of those words.
pub fn History.crowded(seed: Int, edits: Length) -> History {
  var rng = random.new(seed), circle = Circle("ab|c")
  for writer in 0..3 { circle.act(writer, :insert("xyz", after("a"))) }
  for _ in 0..edits {
    circle.perhaps_send(2, edit rng)
    writer = rng.below(3)
    view = circle.view(writer)
    first = rng.below(view.paragraphs.size)
    last = rng.between(first, view.paragraphs.size - 1)
    to = rng.below(view.paragraphs.size + 1)
    letter = rng.below(view.paragraphs[first].letters.size)
    if letter > 0 and rng.below(3) > 0 {
      circle.make(writer, view.split(Cursor { paragraph: first, letter }))
    } else if not (first <= to <= last + 1) {
      circle.make(writer, view.move(first, last, to))
    }
  }

  History.of(circle)
}

// As `History.random`, but the writers mostly split and join, and have few places to do it.
pub fn History.rejoining(seed: Int, edits: Length) -> History {
  session = Circle("abc|d").after_turns(seed, edits, (edit circle, writer, edit rng) => {
    view = circle.view(writer)
    paragraph = rng.below(view.paragraphs.size)
    cursor = Cursor { paragraph, letter: rng.below(view.paragraphs[paragraph].letters.size) }
    circle.make(writer, match rng.below(12) {
      0 if paragraph > 0 => view.move(paragraph, paragraph, 0)
      1 => view.insert(:before, cursor, "x")
      _ if cursor.letter > 0 => view.split(cursor)
      _ if paragraph < view.paragraphs.size - 1 => view.join(paragraph)
      else => return
    })
  })

  History.of(session)
}

pub fn History.of_each_kind(seed: Int, edits: Length) -> History {
  match each(0..4) {
    0 => History.random(seed, edits)
    1 => History.rearranging(seed, edits)
    2 => History.crowded(seed, edits)
    else => History.rejoining(seed, edits)
  }
}

// An improvised edit respects words, so this adds some that type or split at any letter.
fn random_action(view: View, edit rng: random.Rng) -> Action {
  if not view.paragraphs.is_empty() and rng.below(3) == 0 {
    paragraph = rng.below(view.paragraphs.size)
    if view.paragraphs[paragraph].is_heading() { return improvise.random_action(view, edit rng) }
    cursor = Cursor { paragraph, letter: rng.below(view.paragraphs[paragraph].letters.size) }
    if cursor.letter > 0 and rng.below(2) == 0 { return view.split(cursor) }
    return view.insert(if rng.below(2) == 0 { :before } else { :after }, cursor, "xy")
  }

  improvise.random_action(view, edit rng)
}

pub fn History.of(take circle: Circle) -> History {
  _ = circle.merged()
  _ = circle.rulings()

  log = copy circle.copies[0].log
  var turns = List<Turn>(), chapter = Chapter()
  for change in log {
    var saw = Chapter()
    for earlier in log {
      if change.seen.has(earlier.id) { saw.apply(earlier) }
    }

    before = copy chapter
    chapter.apply(change)
    turns.push(Turn { change, saw, before, after: chapter })
  }

  expect circle.copies[0].chapter() == chapter
  History { turns, chapter }
}

pub fn History.ruling_on(self, turn: Turn) -> Overruled? {
  @chapter.overruled.first_where(ruling => ruling.id == turn.change.id)
}

// Returns the letter that this one was typed at, unless it came with a new paragraph.
pub fn History.anchor(self, letter: LetterId) -> LetterId? {
  turn = try @turns.first_where(each => each.change.id == letter.typed_by)
  if turn.change.action is :insert(place, _) { place.letter } else { none }
}

// Returns the letter that this one clings to, among those in `seen`. That may be the letter itself.
// It's none for a letter of a paragraph that's new.
pub fn History.root(self, letter: LetterId, seen: Version) -> LetterId? {
  if seen.has(letter.typed_by) { letter } else { @root(try @anchor(letter), seen) }
}

// Returns the first letter of the words that were typed just before this one, by the edit `now`,
// without the splitter's knowledge. If there are none, it's the letter itself.
pub fn History.opening_of(self, split: Turn, letter: LetterId, now: EditId) -> LetterId {
  var opening = letter
  for Turn { change, .. } in reverse @turns {
    if change.action is :insert(place, _)
        and place == Place { side: :before, letter }
        and change.id.is_before(now) {
      if split.change.seen.has(change.id) { break }
      opening = LetterId { typed_by: change.id, index: 0 }
    }
  }

  if opening == letter { letter } else { @opening_of(split, opening, now) }
}

// Returns the edits that typed at the very same spot as another at the same time, and those that
// typed onto them. Two splits can disagree about which passage has their letters (see README.md).
pub fn History.contested(self) -> Set<EditId> {
  var ids = Set<EditId>()
  for turn in @turns {
    :insert(place, _) = turn.change.action else continue
    has_rival = @turns.any(other => {
      other.change.action is :insert(spot, _) and spot == place and turn.is_concurrent_with(other)
    })

    if has_rival or ids.has(place.letter.typed_by) { _ = ids.add(turn.change.id) }
  }

  ids
}

// Returns the turns up to where a second split falls among contested words, after which their
// letters needn't be in the passage of the one that they cling to.
pub fn History.undisputed_turns(self) -> List<Turn> {
  unsure = @contested()
  var is_disputed = false
  for at, turn in @turns {
    (previous, first) = turn.parted_letters() else continue
    if not unsure.has(previous.typed_by) and not unsure.has(first.typed_by) { continue }
    if is_disputed { return copy @turns[..at] }
    is_disputed = true
  }

  @turns
}
