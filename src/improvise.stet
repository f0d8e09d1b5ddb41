// Makes up edits, for sessions that are busier than anyone would script.
import random { Rng }
import ./edits { Action }
import ./view { Cursor, View, offers }

const words: List<Text> = [
  "softly", "again", "moonlit", "at last", "never", "dear", "perhaps", "silver", "almost", "still",
]

const sentences: List<Text> = [
  "Somewhere, a door closed.",
  "Nobody spoke for a while.",
  "The candle had burned low.",
  "It was a long way home.",
]

table Kind | weight: F64 {
  insert   | 6
  erase    | 2
  write    | 1
  split    | 2
  join     | 2
  move     | 4
}

pub fn random_action(view: View, edit rng: Rng) -> Action {
  claim offers(view, result)

  // This ends, since a new paragraph can always be written.
  loop {
    index = rng.weighted(Kind.all.map(kind => kind.weight)) else panic("the weights are positive")
    if attempt(Kind.all[index], view, edit rng) is some(action) { return action }
  }
}

// Returns none if the chapter has no room for this kind of edit at the spot that's drawn.
fn attempt(kind: Kind, view: View, edit rng: Rng) -> Action? {
  claim if result is some(action) { offers(view, action) }

  count = view.paragraphs.size
  if count == 0 and kind is not :write { return none }

  match kind {
    :write => view.write(rng.below(count + 1), try rng.choice(sentences))
    :insert => {
      (first, size) = random_word(view, edit rng)
      word = try rng.choice(words)
      if rng.below(2) == 0 {
        view.insert(:before, first, "{word} ")
      } else {
        view.insert(:after, Cursor { ..first, letter: first.letter + size - 1 }, " {word}")
      }
    }
    :erase => {
      (first, size) = random_word(view, edit rng)
      has_space = first.letter + size < view.paragraphs[first.paragraph].letters.size
      view.erase(first, if has_space { size + 1 } else { size })
    }
    :split => {
      (first, _) = random_word(view, edit rng)
      if first.letter > 0 { view.split(first) } else { none }
    }
    :join => if count > 1 { view.join(rng.below(count - 1)) } else { none }
    :move => {
      first = rng.below(count)
      last = first + rng.below(min(3, count - first))
      to = rng.below(count + 1)
      if first <= to <= last + 1 { none } else { view.move(first, last, to) }
    }
  }
}

// Returns where some word begins, and its number of letters.
fn random_word(view: View, edit rng: Rng) -> (Cursor, Int) {
  paragraph = rng.below(view.paragraphs.size)
  letters = view.paragraphs[paragraph].letters
  var start = rng.below(letters.size), end = start + 1
  while start > 0 and letters[start - 1].char != ' ' { start -= 1 }
  while end < letters.size and letters[end].char != ' ' { end += 1 }
  (Cursor { paragraph, letter: start }, end - start)
}
