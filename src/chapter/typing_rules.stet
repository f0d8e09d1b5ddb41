// What typing, erasing and replacing have to do. Like rules.stet, this is only for claims.
part of chapter

// Only the letters differ, so no paragraph break does.
pub spec fn differs_only_in_letters(before: Passage, after: Passage) -> Bool {
  after == Passage { ..before, letters: after.letters }
}

// Every passage is where it was, with the same names, breaks and marks.
pub spec fn keeps_layout(before: [Passage], after: [Passage]) -> Bool {
  after.size == before.size
    and every at, passage in before { differs_only_in_letters(passage, after[at]) }
}

// The letters in the runs are marked as erased, and every letter stays in its place.
pub spec fn is_erased_in(before: [Letter], after: [Letter], runs: [Run]) -> Bool {
  after.size == before.size and every index, letter in before {
    after[index] == Letter { ..letter, is_erased: letter.is_erased or is_in_runs(runs, letter.id) }
  }
}

pub spec fn is_erasure(before: [Passage], after: [Passage], runs: [Run]) -> Bool {
  keeps_layout(before, after)
    and every at, passage in before { is_erased_in(passage.letters, after[at].letters, runs) }
}

// What a replacement's text is typed into: the passages, once its phrase has been erased.
pub spec fn with_erased(passages: [Passage], runs: [Run]) -> [Passage] {
  passages.map(passage => Passage {
    ..passage,
    letters: passage.letters.map(letter => Letter {
      ..letter,
      is_erased: letter.is_erased or is_in_runs(runs, letter.id),
    }),
  })
}

// These are the letters of one edit's text, in order.
pub spec fn spells(letters: [Letter], id: EditId, text: [Char], place: Place?) -> Bool {
  letters.size == text.size and every index, letter in letters {
    letter.id.typed_by == id
      and letter.id.index == index
      and letter.char == text[index]
      and letter.typed_at == place?.letter
      and letter.purpose == (place?.purpose else Purpose.adds)
      and not letter.is_erased
  }
}

// There are `count` more letters at `start`.
pub spec fn is_added(before: [Letter], after: [Letter], start: Int, count: Int) -> Bool {
  0 <= start <= before.size <= after.size == before.size + count
    and after[..start] == before[..start]
    and after[start + count..] == before[start..]
}

// The text is at its place, with this edit's ids. No other letter moves, and no break changes.
pub spec fn is_inserted(
  before: [Passage],
  after: [Passage],
  id: EditId,
  seen: Version,
  place: Place,
  text: [Char],
) -> Bool {
  (at, start) = place_of_typing(before, place, seen)
  keeps_layout(before, after)
    and 0 <= at < before.size
    and (every other in 0..before.size { other == at or after[other] == before[other] })
    and is_added(before[at].letters, after[at].letters, start, text.size)
    and spells(after[at].letters[start..start + text.size], id, text, place)
}

// Where typed text goes: right beside its letter, except that words which are added before a letter
// go above all that cowriters have meanwhile typed to replace it.
pub spec fn place_of_typing(passages: [Passage], place: Place, seen: Version) -> (Int, Int) {
  (at, index) = position_of_letter(passages, place.letter)
  match (place.side, place.purpose) {
    (:after, _) => (at, index + 1)
    (:before, :adds) => place_of_cut(passages, place.letter, [], seen, :replacements)
    (:before, _) => (at, index)
  }
}

// The text has been put right beside the letter that it was typed at, or else before a replacement
// of that letter. All the other letters are where they were.
pub spec fn is_typed_at(
  before: [Passage],
  after: [Passage],
  seen: Version,
  place: Place,
  text: [Char],
) -> Bool {
  after.size == before.size and any at, passage in before {
    (every other in 0..before.size { other == at or after[other] == before[other] })
      and any index, letter in passage.letters {
        start = if place.side is :after { index + 1 } else { index }
        letters = after[at].letters
        (letter.id == place.letter
            or (place.side is :before and stands_in(before, letter, place.letter, seen)))
          and letters.size == passage.letters.size + text.size
          and letters[..start] == passage.letters[..start]
          and letters[start + text.size..] == passage.letters[start..]
          and every offset, char in text { letters[start + offset].char == char }
      }
  }
}

// The letter is part of what a cowriter has meanwhile typed to replace `anchor`.
pub spec fn stands_in(
  passages: [Passage],
  letter: Letter,
  anchor: LetterId,
  seen: Version,
) -> Bool {
  letter.purpose is :replaces_letter and clings_to(passages, letter.id, anchor, seen)
}

// The letter is `root`, or was typed onto it without this writer's knowledge, directly or through
// other such words.
pub spec fn clings_to(passages: [Passage], id: LetterId, root: LetterId, seen: Version) -> Bool {
  decreases id.typed_by.time + (1 << 63)

  id == root
    or (not is_seen(id.typed_by, seen) and any passage in passages {
      any letter in passage.letters {
        letter.id == id
          and letter.typed_at is some(anchor)
          and anchor.typed_by.time < id.typed_by.time
          and clings_to(passages, anchor, root, seen)
      }
    })
}

pub spec fn clings_at(
  passages: [Passage],
  id: LetterId,
  first: LetterId,
  twins: [LetterId],
  seen: Version,
) -> Bool {
  clings_to(passages, id, first, seen) or any root in twins { clings_to(passages, id, root, seen) }
}

proof fn clings_through(
  passages: [Passage],
  at: Int,
  index: Int,
  anchor: LetterId,
  first: LetterId,
  twins: [LetterId],
  seen: Version,
) {
  require 0 <= at < passages.size,
    0 <= index < passages[at].letters.size,
    is_orderly(passages[at].letters)

  spec letter = passages[at].letters[index]

  require letter.typed_at == anchor, not is_seen(letter.id.typed_by, seen)
  require clings_at(passages, anchor, first, twins, seen)

  claim clings_at(passages, letter.id, first, twins, seen)
}

// A letter, with the position of its passage and its position in that.
pub spec data Found { at: Int, index: Int, letter: Letter }

// The letters just above this position that are new to this writer, nearest first. They run on
// through the passages that this one was split from, of which there are at most `hops`.
pub spec fn unseen_above(
  passages: [Passage],
  seen: Version,
  at: Int,
  index: Int,
  hops: Int,
) -> [Found] {
  decreases (hops, index)

  passage = passages.get(at) else return []
  if index > 0 {
    letter = passage.letters.get(index - 1) else return []
    if is_seen(letter.id.typed_by, seen) { return [] }
    return [Found { at, index: index - 1, letter }]
      + unseen_above(passages, seen, at, index - 1, hops)
  }

  name = passage.names.first() else return []
  head = passages.find_where(each => each.rest == name) else return []
  if hops <= 0 {
    []
  } else {
    unseen_above(passages, seen, head, passages[head].letters.size, hops - 1)
  }
}

// Those of the letters above `first` that a cut passes, and that were typed at it, at one of its
// twins or at a nearer one of those.
pub spec fn clinging_among(
  above: [Found],
  first: LetterId,
  twins: [LetterId],
  passing: Passing,
) -> [Found] {
  farthest = above.last() else return []
  nearer = clinging_among(above[..above.size - 1], first, twins, passing)
  clings = (passing is :words or farthest.letter.purpose is :replaces_letter)
    and farthest.letter.typed_at is some(anchor)
    and (anchor == first or twins.has(anchor) or nearer.any(found => found.letter.id == anchor))
  if clings { nearer + [farthest] } else { nearer }
}

pub spec fn can_cut_before(letter: Letter, first: LetterId, passing: Passing) -> Bool {
  letter.id == first or passing is :words or letter.purpose is :replaces_letter
}

// The one place where a cut before `first` falls: above all the new words that cling to it.
pub spec fn place_of_cut(
  passages: [Passage],
  first: LetterId,
  twins: [LetterId],
  seen: Version,
  passing: Passing,
) -> (Int, Int) {
  (at, index) = position_of_letter(passages, first)
  above = unseen_above(passages, seen, at, index, passages.size - 1)
  top = clinging_among(above, first, twins, passing).last() else return (at, index)
  (top.at, top.index)
}
