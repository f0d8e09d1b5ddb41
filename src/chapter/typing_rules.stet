// What typing, erasing and replacing have to do. Like rules.stet, this is only for claims.
part of chapter

// Only the letters differ, so no paragraph break does.
pub spec fn differs_only_in_letters(before: Passage, after: Passage) -> Bool {
  after == Passage { ..before, letters: after.letters }
}

// Every passage is where it was, with the same names, breaks and marks.
pub spec fn keeps_layout(before: [Passage], after: [Passage]) -> Bool {
  after.size == before.size
    and every at, passage in before { differs_only_in_letters(passage, after[at]) }
}

// The letters in the runs are marked as erased, and every letter stays in its place.
pub spec fn is_erased_in(before: [Letter], after: [Letter], runs: [Run]) -> Bool {
  after.size == before.size and every index, letter in before {
    after[index] == Letter { ..letter, is_erased: letter.is_erased or is_in_runs(runs, letter.id) }
  }
}

pub spec fn is_erasure(before: [Passage], after: [Passage], runs: [Run]) -> Bool {
  keeps_layout(before, after)
    and every at, passage in before { is_erased_in(passage.letters, after[at].letters, runs) }
}

// What a replacement's text is typed into: the passages, once its phrase has been erased.
pub spec fn with_erased(passages: [Passage], runs: [Run]) -> [Passage] {
  passages.map(passage => Passage {
    ..passage,
    letters: passage.letters.map(letter => Letter {
      ..letter,
      is_erased: letter.is_erased or is_in_runs(runs, letter.id),
    }),
  })
}

// These are the letters of one edit's text, in order.
pub spec fn spells(letters: [Letter], id: EditId, text: [Char], place: Place?) -> Bool {
  letters.size == text.size and every index, letter in letters {
    letter.id.typed_by == id
      and letter.id.index == index
      and letter.char == text[index]
      and letter.typed_at == place?.letter
      and letter.purpose == (if place is some(it) { purpose_of(it) } else { Purpose.adds })
      and not letter.is_erased
  }
}

// There are `count` more letters at `start`.
pub spec fn is_added(before: [Letter], after: [Letter], start: Int, count: Int) -> Bool {
  0 <= start <= before.size <= after.size == before.size + count
    and after[..start] == before[..start]
    and after[start + count..] == before[start..]
}

// The text is at its place, with this edit's ids. No other letter moves, and no break changes.
pub spec fn is_inserted(
  before: [Passage],
  after: [Passage],
  id: EditId,
  seen: Version,
  place: Place,
  text: [Char],
) -> Bool {
  (at, start) = position_of_typing(before, place, seen)
  keeps_layout(before, after)
    and 0 <= at < before.size
    and (every other in 0..before.size { other == at or after[other] == before[other] })
    and is_added(before[at].letters, after[at].letters, start, text.size)
    and spells(after[at].letters[start..start + text.size], id, text, place)
}

// Where typed text goes: right beside its letter, except that words which are added before a letter
// go above all that cowriters have meanwhile typed to replace it.
pub spec fn position_of_typing(passages: [Passage], place: Place, seen: Version) -> (Int, Int) {
  (at, index) = position_of_letter(passages, place.letter)
  match (place.side, purpose_of(place)) {
    (:after, _) => (at, index + 1)
    (:before, :adds) => {
      replacing = unseen_above(passages, seen, at, index, passages.size - 1)
        .filter(found => found.letter.purpose is :replaces_letter)
      top = clinging_among(replacing, [place.letter]).last() else return (at, index)
      (top.at, top.index)
    }
    (:before, _) => (at, index)
  }
}

// Text at this position is right beside its letter, or else before a replacement of that letter.
spec fn can_type_at(passages: [Passage], place: Place, seen: Version, at: Int, start: Int) -> Bool {
  passages.get(at) is some(passage)
    and passage.letters.get(if place.side is :after { start - 1 } else { start }) is some(letter)
    and (letter.id == place.letter
      or (place.side is :before and stands_in(passages, letter, place.letter, seen)))
}

// The text has been put right beside the letter that it was typed at, or else before a replacement
// of that letter. All the other letters are where they were.
pub spec fn is_typed_at(
  before: [Passage],
  after: [Passage],
  seen: Version,
  place: Place,
  text: [Char],
) -> Bool {
  after.size == before.size and any at, passage in before {
    (every other in 0..before.size { other == at or after[other] == before[other] })
      and any index, letter in passage.letters {
        start = if place.side is :after { index + 1 } else { index }
        letters = after[at].letters
        (letter.id == place.letter
            or (place.side is :before and stands_in(before, letter, place.letter, seen)))
          and letters.size == passage.letters.size + text.size
          and letters[..start] == passage.letters[..start]
          and letters[start + text.size..] == passage.letters[start..]
          and every offset, char in text { letters[start + offset].char == char }
      }
  }
}

// The letter is part of what a cowriter has meanwhile typed to replace `anchor`.
pub spec fn stands_in(
  passages: [Passage],
  letter: Letter,
  anchor: LetterId,
  seen: Version,
) -> Bool {
  letter.purpose is :replaces_letter and clings_to(passages, letter.id, anchor, seen)
}

// The letter is `root`, or was typed onto it without this writer's knowledge, directly or through
// other such words.
pub spec fn clings_to(passages: [Passage], id: LetterId, root: LetterId, seen: Version) -> Bool {
  decreases id.typed_by.time + (1 << 63)

  id == root
    or (not is_seen(id.typed_by, seen) and any passage in passages {
      any letter in passage.letters {
        letter.id == id
          and letter.typed_at is some(anchor)
          and anchor.typed_by.time < id.typed_by.time
          and clings_to(passages, anchor, root, seen)
      }
    })
}

// The letter is at its position, and is new to this writer.
spec fn is_unseen_at(passages: [Passage], found: Found, seen: Version) -> Bool {
  passages.get(found.at) is some(passage)
    and passage.letters.get(found.index) == found.letter
    and not is_seen(found.letter.id.typed_by, seen)
}

// The letters just above this position that are new to this writer, nearest first. They run on
// through the passages that this one was split from, of which there are at most `hops`.
pub spec fn unseen_above(
  passages: [Passage],
  seen: Version,
  at: Int,
  index: Int,
  hops: Int,
) -> [Found] {
  decreases (hops, index)

  // A proof's list has no limit on its size, and a position in a Found does. No run comes near it.
  if passages.size > Size.max_items() { return [] }

  passage = passages.get(at) else return []
  if index > 0 {
    letter = passage.letters.get(index - 1) else return []
    if is_seen(letter.id.typed_by, seen) { return [] }
    return [Found { at, index: index - 1, letter }]
      + unseen_above(passages, seen, at, index - 1, hops)
  }

  name = passage.names.first() else return []
  head = passages.find_where(each => each.rest == name) else return []
  if hops <= 0 {
    []
  } else {
    unseen_above(passages, seen, head, passages[head].letters.size, hops - 1)
  }
}

// None of the text that this writer saw lies between this position and `first`.
pub spec fn is_just_above(
  passages: [Passage],
  first: LetterId,
  seen: Version,
  at: Int,
  index: Int,
) -> Bool {
  any hops in 0..passages.size { leads_to(passages, first, seen, at, index, hops) }
}

// The text from this position up to `first` is all new to this writer. It may run on through this
// many pieces that were split off its end.
pub spec fn leads_to(
  passages: [Passage],
  first: LetterId,
  seen: Version,
  at: Int,
  index: Int,
  hops: Int,
) -> Bool {
  decreases hops

  passage = passages.get(at) else return false
  if not (0 <= index <= passage.letters.size) { return false }
  if hops <= 0 {
    return any end, letter in passage.letters {
      letter.id == first and index <= end and are_unseen(passage.letters, index, end, seen)
    }
  }

  rest = passage.rest else return false
  are_unseen(passage.letters, index, passage.letters.size, seen) and any next, piece in passages {
    piece.names.has(rest) and leads_to(passages, first, seen, next, 0, hops - 1)
  }
}

pub spec fn are_unseen(letters: [Letter], start: Int, end: Int, seen: Version) -> Bool {
  every index, letter in letters {
    if start <= index < end { not is_seen(letter.id.typed_by, seen) }
  }
}

// Those of these letters, nearest first, that were typed at a root or at a nearer one of those.
pub spec fn clinging_among(above: [Found], roots: [LetterId]) -> [Found] {
  farthest = above.last() else return []
  nearer = clinging_among(above[..above.size - 1], roots)
  clings = farthest.letter.typed_at is some(anchor)
    and (roots.has(anchor) or nearer.any(found => found.letter.id == anchor))
  if clings { nearer + [farthest] } else { nearer }
}

proof fn clinging_is_real(passages: [Passage], above: [Found], roots: [LetterId], seen: Version) {
  require are_orderly(passages), every found in above { is_unseen_at(passages, found, seen) }
  decreases above.size
  claim every found in clinging_among(above, roots) {
    above.has(found) and any root in roots { clings_to(passages, found.letter.id, root, seen) }
  }

  if above.size > 0 {
    clinging_is_real(passages, above[..above.size - 1], roots, seen)
  }
}
