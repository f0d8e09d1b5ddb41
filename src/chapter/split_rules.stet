// What a split has to do. Like rules.stet, this is only for claims.
part of chapter

// A split makes its break, and overrules the joins that its writer hadn't seen at the same place.
pub spec fn is_split(
  before: Chapter,
  after: Chapter,
  id: EditId,
  seen: Version,
  new_break: Break,
) -> Bool {
  near = joins_at(before.passages, new_break, seen)
  is_broken(before, after.passages, id, seen, new_break)
    and reports(before.overruled, after.overruled, joins_reopened(before, seen, new_break) + near)
}

pub spec fn is_broken(
  before: Chapter,
  after: [Passage],
  id: EditId,
  seen: Version,
  new_break: Break,
) -> Bool {
  (at, index) = position_of_split(before, new_break, seen)
  falls_at(before.passages, new_break.letter, twins_of(before, new_break), seen, at, index)
    and is_split_at(before.passages, after, id, seen, at, index, new_break.pulled)
}

// The one place where a split falls: above all the new words that cling to its letter or its twins.
pub spec fn position_of_split(chapter: Chapter, new_break: Break, seen: Version) -> (Int, Int) {
  (at, index) = position_of_letter(chapter.passages, new_break.letter)
  above = unseen_above(chapter.passages, seen, at, index, chapter.passages.size - 1)
  top = clinging_among(above, [new_break.letter] + twins_of(chapter, new_break)).last()
    else return (at, index)
  (top.at, top.index)
}

// The letters that are at the same spot as a break's: those that the text below it has replaced,
// and the first of any text that has replaced a phrase which begins there.
pub spec fn twins_of(chapter: Chapter, new_break: Break) -> [LetterId] {
  new_break.pulled
    + chapter.replacements
      .filter(each => each.phrase_start == new_break.letter and each.purpose is :replaces_phrase)
      .map(each => LetterId { typed_by: each.id, index: 0 })
}

// A split before `first` that falls here is at that letter, or at new words that cling to it or to
// one of its twins. None of the text that its writer saw lies between the two.
pub spec fn falls_at(
  passages: [Passage],
  first: LetterId,
  twins: [LetterId],
  seen: Version,
  at: Int,
  index: Int,
) -> Bool {
  passages.get(at) is some(passage)
    and passage.letters.get(index) is some(letter)
    and ([first] + twins).any(root => clings_to(passages, letter.id, root, seen))
    and is_just_above(passages, first, seen, at, index)
}

pub spec fn is_split_at(
  before: [Passage],
  after: [Passage],
  id: EditId,
  seen: Version,
  at: Int,
  index: Int,
  pulled: [LetterId],
) -> Bool {
  whole = before.get(at) else return false
  if leaves_no_head(whole, index, pulled, seen) {
    is_reopened(before, after, id, at)
  } else {
    is_split_in_two(before, after, id, seen, at, index, pulled)
  }
}

pub spec fn leaves_no_head(whole: Passage, index: Int, pulled: [LetterId], seen: Version) -> Bool {
  whole.letters.all(letter => goes_below(whole.letters, index, pulled, seen, letter.id))
}

// The split is just where a passage begins, and shows the break there.
pub spec fn is_reopened(before: [Passage], after: [Passage], id: EditId, at: Int) -> Bool {
  whole = before.get(at) else return false
  reopened = after.get(at) else return false
  after == before.with_item_at(at, reopened)
    and reopened == Passage { ..whole, names: reopened.names, joined_by: [] }
    and reopened.names == whole.names + [id]
}

// One passage has become two paragraphs, each with its letters in their old order. The second is
// handed the mark of any move that took the whole.
pub spec fn is_split_in_two(
  before: [Passage],
  after: [Passage],
  id: EditId,
  seen: Version,
  at: Int,
  index: Int,
  pulled: [LetterId],
) -> Bool {
  whole = before.get(at) else return false
  head =
    whole.letters.filter(letter => not goes_below(whole.letters, index, pulled, seen, letter.id))
  tail = whole.letters.filter(letter => goes_below(whole.letters, index, pulled, seen, letter.id))
  after.size == before.size + 1
    and (every other, passage in before {
      other == at or after[if other < at { other } else { other + 1 }] == passage
    })
    and after[at] == Passage { ..whole, letters: after[at].letters, rest: id }
    and after[at].letters == head
    and after[at + 1] == Passage {
      ..whole,
      names: [id],
      letters: after[at + 1].letters,
      joined_by: [],
      title: none,
      cut_by: [],
    }
    and after[at + 1].letters == tail
}

// Whether a split before `letters[index]` puts a letter in the second paragraph. One that the
// writer hadn't seen goes with the letter that it clings to, if that's in the same passage, but it
// never passes that letter's replacement. Any other stays on the side that it's on, unless the
// split has `pulled` it down.
pub spec fn goes_below(
  letters: [Letter],
  index: Int,
  pulled: [LetterId],
  seen: Version,
  id: LetterId,
) -> Bool {
  decreases id.typed_by.time + (1 << 63)

  at = letters.find_where(letter => letter.id == id) else return false
  is_below = at >= index or pulled.has(id)
  anchor = letters[at].typed_at else return is_below
  clings = not is_seen(id.typed_by, seen)
    and anchor.typed_by.time < id.typed_by.time
    and letters.any(letter => letter.id == anchor)
  is_held = not is_below
    and letters[at + 1..].any(letter => letter.id == anchor)
    and letters[at].purpose is :adds
    and is_replaced_above(letters, index, pulled, seen, anchor)
  if clings and not is_held { goes_below(letters, index, pulled, seen, anchor) } else { is_below }
}

// The writer had seen a replacement of just this letter, and it begins above `letters[index]`, or
// else a replacement of one of its own letters does.
pub spec fn is_replaced_above(
  letters: [Letter],
  index: Int,
  pulled: [LetterId],
  seen: Version,
  id: LetterId,
) -> Bool {
  decreases letters.size

  any at, letter in letters {
    letter.typed_at == id
      and letter.purpose is :replaces_letter
      and is_seen(letter.id.typed_by, seen)
      and ((at < index and not pulled.has(letter.id))
        or is_replaced_above(letters[..at], index, pulled, seen, letter.id))
  }
}

pub spec fn joins_reopened(chapter: Chapter, seen: Version, new_break: Break) -> [EditId] {
  (at, index) = position_of_split(chapter, new_break, seen)
  whole = chapter.passages.get(at) else return []
  if leaves_no_head(whole, index, new_break.pulled, seen) {
    joins_unseen(chapter.passages, at, seen)
  } else {
    []
  }
}

pub spec fn joins_at(passages: [Passage], new_break: Break, seen: Version) -> [EditId] {
  seams_at(passages, new_break).flat_map(seam => joins_unseen(passages, seam, seen))
}

pub spec fn joins_unseen(passages: [Passage], at: Int, seen: Version) -> [EditId] {
  passage = passages.get(at) else return []
  passage.joined_by.filter(join => not is_seen(join, seen))
}

// The breaks and joins that only erased letters part from this break, on its writer's copy.
pub spec fn seams_at(passages: [Passage], new_break: Break) -> [Int] {
  top = passages.find_where(passage => holds(passage, new_break.above)) else return []
  below = passages[top + 1..]
  count = below.find_where(passage => not starts_among(passage, new_break.erased)) else below.size
  range_list(top + 1, top + 1 + count)
}

pub spec fn starts_among(passage: Passage, ids: [LetterId]) -> Bool {
  passage.letters.size > 0 and any id in ids {
    id == passage.letters[0].id or id == passage.letters[0].typed_at
  }
}
