// Makes up edits, for sessions that are busier than anyone would script.
import random { Rng }
import ./chapter { free_title }
import ./edits { Action }
import ./view { Cursor, View, offers }

const words: List<Text> = [
  "softly", "again", "moonlit", "at last", "never", "dear", "perhaps", "silver", "almost", "still",
]

const sentences: List<Text> = [
  "Somewhere, a door closed.",
  "Nobody spoke for a while.",
  "The candle had burned low.",
  "It was a long way home.",
]

const titles: List<Text> = ["Harbor", "The Letter", "Midnight", "Low Tide", "Homecoming"]

table Kind   | weight: F64 | needs_heading: Bool {
  insert     | 6           | false
  erase      | 2           | false
  write      | 1           | false
  split      | 2           | false
  join       | 2           | false
  move       | 4           | false
  divide     | 1           | true
  add_scene  | 0.25        | true
  move_scene | 2           | true
}

pub fn random_action(view: View, edit rng: Rng) -> Action {
  claim offers(view, result)

  has_heading = not view.titles().is_empty()
  kinds = Kind.all.filter(kind => has_heading or not kind.needs_heading)

  // This ends, since a new paragraph can always be written.
  loop {
    index = rng.weighted(kinds.map(kind => kind.weight)) else panic("the weights are positive")
    if attempt(kinds[index], view, edit rng) is some(action) { return action }
  }
}

// Returns none if the chapter has no room for this kind of edit at the spot that's drawn.
fn attempt(kind: Kind, view: View, edit rng: Rng) -> Action? {
  claim if result is some(action) { offers(view, action) }

  count = view.paragraphs.size
  if count == 0 and kind is not :write { return none }

  match kind {
    :write => view.write(rng.below(count + 1), try rng.choice(sentences))
    :insert => {
      (first, size) = try random_word(view, edit rng)
      word = try rng.choice(words)
      if rng.below(2) == 0 {
        view.insert(:before, first, "{word} ")
      } else {
        view.insert(:after, Cursor { ..first, letter: first.letter + size - 1 }, " {word}")
      }
    }
    :erase => {
      (first, size) = try random_word(view, edit rng)
      has_space = first.letter + size < view.paragraphs[first.paragraph].letters.size
      view.erase(first, if has_space { size + 1 } else { size })
    }
    :split => {
      (first, _) = try random_word(view, edit rng)
      if first.letter > 0 { view.split(first) } else { none }
    }
    :join => {
      if count == 1 { return none }
      upper = rng.below(count - 1)
      if view.has_heading(upper, upper + 1) { none } else { view.join(upper) }
    }
    :move => {
      first = rng.below(count)
      last = first + rng.below(min(3, count - first))
      to = rng.below(count + 1)
      if first <= to <= last + 1 or view.has_heading(first, last) { return none }
      view.move(first, last, to)
    }
    :divide => {
      paragraph = rng.below(count)
      if not view.can_divide(paragraph) { return none }
      view.divide(paragraph, free_title(view.titles(), try rng.choice(titles)))
    }
    :add_scene => view.add_scene(free_title(view.titles(), try rng.choice(titles)))
    :move_scene => {
      heading = try random_heading(view, edit rng)
      other = try random_heading(view, edit rng)
      to = if rng.below(2) == 0 { other } else { view.scene_end(other) }
      if view.is_scene_at(heading, to) { none } else { view.move_scene(heading, to) }
    }
  }
}

fn random_heading(view: View, edit rng: Rng) -> Int? {
  view.find_heading(try rng.choice(view.titles()))
}

// Returns where some word begins, and its number of letters. It's none if a heading is drawn.
fn random_word(view: View, edit rng: Rng) -> (Cursor, Int)? {
  paragraph = rng.below(view.paragraphs.size)
  prose = try view.prose(paragraph)
  edges = prose.character_edges()
  is_space = List.filled_by(
    prose.letters.size,
    at => prose.letters[at].char == ' ' and edges[at] and edges[at + 1],
  )
  var start = rng.below(is_space.size), end = start + 1
  while start > 0 and not is_space[start - 1] { start -= 1 }
  while end < is_space.size and not is_space[end] { end += 1 }
  (Cursor { paragraph, letter: start }, end - start)
}
