// What each edit has to do to a chapter, exactly. These are only for claims, and share no function
// with the code that they judge.
part of chapter

pub spec fn shows(letter: Letter, id: LetterId, char: Char) -> Bool {
  letter.id == id and letter.char == char and not letter.is_erased
}

// How many times the passages have this character, with this id, and not erased.
pub spec fn times_shown(passages: [Passage], id: LetterId, char: Char) -> Int {
  passages.sum(passage => passage.letters.count(letter => shows(letter, id, char)))
}

proof fn reordering_shows_the_same(before: [Passage], after: [Passage]) {
  require is_permutation(after, before)
  claim every id: LetterId, char: Char {
    times_shown(after, id, char) == times_shown(before, id, char)
  }
}

pub spec fn times_typed(typed_by: EditId, text: [Char], id: LetterId, char: Char) -> Int {
  Int(id.typed_by == typed_by and 0 <= id.index < text.size and text[id.index] == char)
}

pub spec fn is_in_runs(runs: [Run], id: LetterId) -> Bool {
  any run in runs {
    run.typed_by == id.typed_by and run.from <= id.index < run.to
  }
}

// What `times_shown` has to be after an edit, given what it was before.
pub spec fn times_after(change: Edit, before: Int, id: LetterId, char: Char) -> Int {
  match change.action {
    :write(_, text) => before + times_typed(change.id, text, id, char)
    :insert(place, text) => times_typed(change.id, text, id, char)
      + if is_in_runs(place.replaced, id) { 0 } else { before }
    :erase(runs) | :cut_scene(_, runs) => if is_in_runs(runs, id) { 0 } else { before }
    :split(_) | :join(_) | :move(_, _) | :divide(_, _) | :add_scene(_, _) | :move_scene(_, _) =>
      before
  }
}

// The letter is part of what a cowriter has meanwhile typed to replace `anchor`.
pub spec fn stands_in(
  passages: [Passage],
  letter: Letter,
  anchor: LetterId,
  seen: Version,
) -> Bool {
  letter.purpose is :replaces_letter and clings_to(passages, letter.id, anchor, seen)
}

// The text has been put right beside the letter that it was typed at, or else before a replacement
// of that letter. All the other letters are where they were.
pub spec fn is_typed_at(
  before: [Passage],
  after: [Passage],
  seen: Version,
  place: Place,
  text: [Char],
) -> Bool {
  after.size == before.size and any at, passage in before {
    (every other in 0..before.size { other == at or after[other] == before[other] })
      and any index, letter in passage.letters {
        start = if place.side is :after { index + 1 } else { index }
        letters = after[at].letters
        (letter.id == place.letter
            or (place.side is :before and stands_in(before, letter, place.letter, seen)))
          and letters.size == passage.letters.size + text.size
          and letters[..start] == passage.letters[..start]
          and letters[start + text.size..] == passage.letters[start..]
          and every offset, char in text { letters[start + offset].char == char }
      }
  }
}

// Every passage still has the same letters in the same order, wherever it now is.
pub spec fn keeps_passages_whole(before: [Passage], after: [Passage]) -> Bool {
  is_permutation(after.map(passage => passage.letters), before.map(passage => passage.letters))
}

// Only the letters differ, so no paragraph break does.
pub spec fn differs_only_in_letters(before: Passage, after: Passage) -> Bool {
  after == Passage { ..before, letters: after.letters }
}

// Every passage is where it was, with the same names, breaks and marks.
pub spec fn keeps_layout(before: [Passage], after: [Passage]) -> Bool {
  after.size == before.size
    and every at, passage in before { differs_only_in_letters(passage, after[at]) }
}

// The letters in the runs are marked as erased, and every letter stays in its place.
pub spec fn is_erased_in(before: [Letter], after: [Letter], runs: [Run]) -> Bool {
  after.size == before.size and every index, letter in before {
    after[index] == Letter { ..letter, is_erased: letter.is_erased or is_in_runs(runs, letter.id) }
  }
}

pub spec fn is_erasure(before: [Passage], after: [Passage], runs: [Run]) -> Bool {
  keeps_layout(before, after)
    and every at, passage in before { is_erased_in(passage.letters, after[at].letters, runs) }
}

// What a replacement's text is typed into: the passages, once its phrase has been erased.
pub spec fn with_erased(passages: [Passage], runs: [Run]) -> [Passage] {
  passages.map(passage => Passage {
    ..passage,
    letters: passage.letters.map(letter => Letter {
      ..letter,
      is_erased: letter.is_erased or is_in_runs(runs, letter.id),
    }),
  })
}

// These are the letters of one edit's text, in order.
pub spec fn spells(letters: [Letter], id: EditId, text: [Char], place: Place?) -> Bool {
  letters.size == text.size and every index, letter in letters {
    letter.id.typed_by == id
      and letter.id.index == index
      and letter.char == text[index]
      and letter.typed_at == place?.letter
      and letter.purpose == (place?.purpose else Purpose.adds)
      and not letter.is_erased
  }
}

// Where typed text goes: right beside its letter, except that words which are added before a letter
// go above all that cowriters have meanwhile typed to replace it.
pub spec fn place_of_typing(passages: [Passage], place: Place, seen: Version) -> (Int, Int) {
  (at, index) = position_of_letter(passages, place.letter)
  match (place.side, place.purpose) {
    (:after, _) => (at, index + 1)
    (:before, :adds) => place_of_cut(passages, place.letter, [], seen, :replacements)
    (:before, _) => (at, index)
  }
}

// The text is at its place, with this edit's ids. No other letter moves, and no break changes.
pub spec fn is_inserted(
  before: [Passage],
  after: [Passage],
  id: EditId,
  seen: Version,
  place: Place,
  text: [Char],
) -> Bool {
  (at, start) = place_of_typing(before, place, seen)
  keeps_layout(before, after)
    and 0 <= at < before.size
    and (every other in 0..before.size { other == at or after[other] == before[other] })
    and is_added(before[at].letters, after[at].letters, start, text.size)
    and spells(after[at].letters[start..start + text.size], id, text, place)
}

// There are `count` more letters at `start`.
pub spec fn is_added(before: [Letter], after: [Letter], start: Int, count: Int) -> Bool {
  0 <= start <= before.size <= after.size == before.size + count
    and after[..start] == before[..start]
    and after[start + count..] == before[start..]
}

// A move that this writer hadn't seen has taken the passage.
pub spec fn is_taken(passage: Passage, seen: Version) -> Bool {
  passage.moved_by is some(move) and not is_seen(move, seen)
}

pub spec fn is_taken_at(passages: [Passage], at: Int, seen: Version) -> Bool {
  passages.get(at) is some(passage) and is_taken(passage, seen)
}

// The position of the passage that has this name, or -1 if there's none.
pub spec fn position_of(passages: [Passage], name: PassageId) -> Int {
  passages.find_where(passage => passage.names.has(name)) else -1
}

// The position of the text that was split off a passage's end, if this writer hadn't seen the
// split.
pub spec fn next_piece(passages: [Passage], at: Int, seen: Version) -> Int? {
  passage = try passages.get(at)
  rest = try passage.rest
  next = position_of(passages, rest)
  piece = try passages.get(next)
  if piece.names.any(name => is_seen(name, seen)) { none } else { next }
}

pub spec fn pieces_from(passages: [Passage], at: Int, seen: Version, limit: Int) -> [Int] {
  decreases limit
  claim result.size > 0 and result[0] == at

  if limit <= 0 { return [at] }
  next = next_piece(passages, at, seen) else return [at]
  [at] + pieces_from(passages, next, seen, limit - 1)
}

// The positions of what a writer saw as one passage, in the order of its text.
pub spec fn pieces_of(passages: [Passage], name: PassageId, seen: Version) -> [Int] {
  pieces_from(passages, position_of(passages, name), seen, passages.size)
}

pub spec fn last_piece(passages: [Passage], name: PassageId, seen: Version) -> Int {
  pieces = pieces_of(passages, name, seen)
  pieces[pieces.size - 1]
}

// The last piece of a gap's upper side that no unseen move has taken, unless that has strayed.
pub spec fn upper_side(chapter: Chapter, gap: Gap, seen: Version) -> Int? {
  above = try gap.above
  pieces = pieces_of(chapter.passages, above, seen)
  index = try pieces.find_last_where(at => not is_taken_at(chapter.passages, at, seen))
  if strays(chapter, pieces[index], gap, seen) { none } else { pieces[index] }
}

// The lower side of a gap at the top of a vacated scene, unless an unseen move has taken that.
pub spec fn top_leftover(chapter: Chapter, gap: Gap, seen: Version) -> Int? {
  below = position_of(chapter.passages, try gap.below)
  is_kept = was_vacated(chapter, gap.scene) and not is_taken_at(chapter.passages, below, seen)
  if is_kept { below } else { none }
}

// The position of the passage that's now just below a gap. The gap stays at its scene's top, or
// under its upper side. Failing that, it stays over its lower side or at its scene's end, and if
// the lower side has been taken too, it goes with the upper one.
pub spec fn position_followed(chapter: Chapter, gap: Gap, seen: Version) -> Int {
  passages = chapter.passages
  above = gap.above else return (top_leftover(chapter, gap, seen) else top_of(passages, gap.scene))
  if upper_side(chapter, gap, seen) is some(at) { return at + 1 }

  lower = gap.below else return end_of(chapter, gap.scene, seen)
  below = position_of(passages, lower)
  if is_taken_at(passages, below, seen) { last_piece(passages, above, seen) + 1 } else { below }
}

pub spec fn nobody_has_moved(chapter: Chapter, seen: Version) -> Bool {
  (every passage in chapter.passages { not is_taken(passage, seen) })
    and every scene in chapter.outline { not is_taken(scene, seen) }
}

// That position, except that what's written before a paragraph stays above it if nobody has moved
// anything.
pub spec fn position_below(chapter: Chapter, gap: Gap, seen: Version) -> Int {
  followed = position_followed(chapter, gap, seen)
  lower = gap.below else return followed
  is_held = gap.side is :before and nobody_has_moved(chapter, seen)
  if is_held { min(followed, position_of(chapter.passages, lower)) } else { followed }
}

// What's put at this position is above the passage that it was written before, or else right below
// all the pieces of the one that it was written after.
pub spec fn is_on_its_side(passages: [Passage], gap: Gap, seen: Version, to: Int) -> Bool {
  match (gap.side, gap.above, gap.below) {
    (:before, _, some(lower)) => to <= position_of(passages, lower)
    (:after, some(upper), _) => to == last_piece(passages, upper, seen) + 1
    else => true
  }
}

// The moves that this writer hadn't seen, and that have brought the passage to where it is.
pub spec fn moves_unseen(passage: Passage, seen: Version) -> [EditId] {
  named = if passage.moved_by is some(move) and not is_seen(move, seen) { [move] } else { [] }
  passage.brought_by.filter(move => not is_seen(move, seen)) + named
}

// Those moves, for the side that a gap stays with. The top and the end have none.
pub spec fn moves_of_gap(chapter: Chapter, gap: Gap, seen: Version) -> [EditId] {
  passages = chapter.passages
  if gap.above is none {
    at = top_leftover(chapter, gap, seen) else return []
    lower = passages.get(at) else return []
    return as_stored(moves_unseen(lower, seen))
  }

  to = position_followed(chapter, gap, seen)
  stays_below = upper_side(chapter, gap, seen) is none
    and not (gap.below is some(lower) and is_taken_at(passages, position_of(passages, lower), seen))
  if stays_below and gap.below is none { return [] }
  side = passages.get(if stays_below { to } else { to - 1 }) else return []
  as_stored(moves_unseen(side, seen))
}

pub spec fn is_listed(chapter: Chapter, id: EditId) -> Bool {
  any ruling in chapter.overruled { ruling.id == id }
}

// The list of overruled edits has gained these joins, and has changed in no other way.
pub spec fn reports(before: [Overruled], after: [Overruled], joins: [EditId]) -> Bool {
  before.is_prefix_of(after)
    and (every join in joins { after.has(Overruled { id: join, reason: :apart }) })
    and every at in before.size..after.size {
      after[at].reason is :apart and joins.has(after[at].id)
    }
}

proof fn reports_add_up(
  first: [Overruled],
  second: [Overruled],
  third: [Overruled],
  some_joins: [EditId],
  more: [EditId],
) {
  require reports(first, second, some_joins), reports(second, third, more)
  claim reports(first, third, some_joins + more)
}

// The text is a paragraph of its own in the gap, or else a heading is there. All else is as it was,
// except that it parts any join that it lands in.
pub spec fn is_written(
  before: Chapter,
  after: Chapter,
  id: EditId,
  seen: Version,
  gap: Gap,
  text: [Char],
  is_heading: Bool,
) -> Bool {
  to = position_below(before, gap, seen)
  if not (0 <= to <= before.passages.size == after.passages.size - 1) { return false }

  new = after.passages[to]
  spells(new.letters, id, text, none)
    and new == Passage {
      names: [id],
      letters: new.letters,
      written_by: id,
      brought_by: new.brought_by,
      title: new.title,
    }
    and (new.title is not none) == is_heading
    and new.brought_by == moves_of_gap(before, gap, seen)
    and (every at, passage in before.passages {
      after.passages[if at < to { at } else { at + 1 }]
        == if at == to { Passage { ..passage, joined_by: [] } } else { passage }
    })
    and reports(before.overruled, after.overruled, before.passages.get(to)?.joined_by else [])
}

// The lower passage is right below the last piece of the upper one.
pub spec fn meets(passages: [Passage], upper: PassageId, lower: PassageId, seen: Version) -> Bool {
  position_of(passages, lower) == last_piece(passages, upper, seen) + 1
}

pub spec fn can_join(passages: [Passage], names: [PassageId], seen: Version) -> Bool {
  every index in 1..names.size { meets(passages, names[index - 1], names[index], seen) }
}

// Nothing has changed, except that this edit is listed as overruled.
pub spec fn is_overruled(before: Chapter, after: Chapter, id: EditId, reason: Reason) -> Bool {
  after.passages == before.passages
    and after.overruled == before.overruled + [Overruled { id, reason }]
}

pub spec fn starts_among(passage: Passage, ids: [LetterId]) -> Bool {
  passage.letters.size > 0 and any id in ids {
    id == passage.letters[0].id or id == passage.letters[0].typed_at
  }
}

// The breaks and joins that only erased letters part from this break, on its writer's copy.
pub spec fn seams_at(passages: [Passage], place: Break) -> [Int] {
  top = passages.find_where(passage => holds(passage, place.above)) else return []
  below = passages[top + 1..]
  count = below.find_where(passage => not starts_among(passage, place.erased)) else below.size
  range_list(top + 1, top + 1 + count)
}

// The breaks of the splits that this writer hadn't seen, and that are at the same place as a seam.
pub spec fn splits_at(chapter: Chapter, seams: [Int], seen: Version) -> [Int] {
  chapter.wide_splits.filter(split => not is_seen(split.id, seen)).flat_map(split => {
    near = seams_at(chapter.passages, split.place)
    near.filter(at => {
      near.any(other => seams.has(other))
        and not seams.has(at)
        and chapter.passages.get(at) is some(passage)
        and passage.names.has(split.id)
    })
  })
}

// A join's seams are above each passage that it names but the first, and at those splits.
pub spec fn seams_of(chapter: Chapter, names: [PassageId], seen: Version) -> [Int] {
  named = range_list(1, names.size).map(index => position_of(chapter.passages, names[index]))
  named + splits_at(chapter, named, seen)
}

// The join hides the break at each of its seams. It changes nothing else.
pub spec fn hides_breaks(before: [Passage], after: [Passage], id: EditId, seams: [Int]) -> Bool {
  after.size == before.size and every at, passage in before {
    after[at] == Passage { ..passage, joined_by: after[at].joined_by } and every join: EditId {
      after[at].joined_by.has(join)
        == (passage.joined_by.has(join) or (seams.has(at) and join == id))
    }
  }
}

// A join stands if all its passages still meet, and otherwise it's overruled as a whole.
pub spec fn is_joined(
  before: Chapter,
  after: Chapter,
  id: EditId,
  seen: Version,
  names: [PassageId],
) -> Bool {
  if can_join(before.passages, names, seen) {
    hides_breaks(before.passages, after.passages, id, seams_of(before, names, seen))
      and after.overruled == before.overruled
  } else {
    is_overruled(before, after, id, :apart)
  }
}

// Each of a passage's names is a split's, unless it's that of the edit that wrote its paragraph.
pub spec fn closings_at(passage: Passage, join: EditId, seen: Version) -> [Closing] {
  passage.names
    .filter(name => name != passage.written_by)
    .map(split => Closing { split, join, was_seen: is_seen(split, seen) })
}

// A join that stands at its turn closes every split that made one of the breaks that it hides.
pub spec fn closings_by(
  chapter: Chapter,
  id: EditId,
  seen: Version,
  names: [PassageId],
) -> [Closing] {
  if not can_join(chapter.passages, names, seen) { return [] }
  seams_of(chapter, names, seen).flat_map(at => if chapter.passages.get(at) is some(passage) {
    closings_at(passage, id, seen)
  } else {
    []
  })
}

pub spec fn is_standing_for(chapter: Chapter, closing: Closing, split: EditId) -> Bool {
  closing.split == split and not is_listed(chapter, closing.join)
}

// The ruling names a split and the first standing join to close it, which hadn't seen it.
pub spec fn is_closed_unseen(chapter: Chapter, ruling: Overruled) -> Bool {
  at = chapter.closings.find_where(each => is_standing_for(chapter, each, ruling.id))
    else return false
  not chapter.closings[at].was_seen and ruling.reason == :closed_by(chapter.closings[at].join)
}

// No letter is there twice, and each is newer than the one that it clings to.
pub spec fn is_orderly(letters: [Letter]) -> Bool {
  (every index, letter in letters {
    every earlier in 0..index { letters[earlier].id != letter.id }
  })
    and every letter in letters {
      if letter.typed_at is some(anchor) { anchor.typed_by.time < letter.id.typed_by.time }
    }
}

// The writer had seen a replacement of just this letter, and it begins above `letters[index]`, or
// else a replacement of one of its own letters does.
pub spec fn is_replaced_above(
  letters: [Letter],
  index: Int,
  pulled: [LetterId],
  seen: Version,
  id: LetterId,
) -> Bool {
  decreases letters.size

  any at, letter in letters {
    letter.typed_at == id
      and letter.purpose is :replaces_letter
      and is_seen(letter.id.typed_by, seen)
      and ((at < index and not pulled.has(letter.id))
        or is_replaced_above(letters[..at], index, pulled, seen, letter.id))
  }
}

// Whether a split before `letters[index]` puts a letter in the second paragraph. One that the
// writer hadn't seen goes with the letter that it clings to, if that's in the same passage, but it
// never passes that letter's replacement. Any other stays on the side that it's on, unless the
// split has `pulled` it down.
pub spec fn goes_below(
  letters: [Letter],
  index: Int,
  pulled: [LetterId],
  seen: Version,
  id: LetterId,
) -> Bool {
  decreases id.typed_by.time + (1 << 63)

  at = letters.find_where(letter => letter.id == id) else return false
  is_below = at >= index or pulled.has(id)
  anchor = letters[at].typed_at else return is_below
  clings = not is_seen(id.typed_by, seen)
    and anchor.typed_by.time < id.typed_by.time
    and letters.any(letter => letter.id == anchor)
  is_held = not is_below
    and letters[at + 1..].any(letter => letter.id == anchor)
    and letters[at].purpose is :adds
    and is_replaced_above(letters, index, pulled, seen, anchor)
  if clings and not is_held { goes_below(letters, index, pulled, seen, anchor) } else { is_below }
}

// One passage has become two paragraphs, each with its letters in their old order. The second is
// handed the mark of any move that took the whole.
pub spec fn is_cut(
  before: [Passage],
  after: [Passage],
  id: EditId,
  seen: Version,
  at: Int,
  index: Int,
  pulled: [LetterId],
) -> Bool {
  whole = before.get(at) else return false
  head =
    whole.letters.filter(letter => not goes_below(whole.letters, index, pulled, seen, letter.id))
  tail = whole.letters.filter(letter => goes_below(whole.letters, index, pulled, seen, letter.id))
  after.size == before.size + 1
    and (every other, passage in before {
      other == at or after[if other < at { other } else { other + 1 }] == passage
    })
    and after[at] == Passage { ..whole, letters: after[at].letters, rest: id }
    and after[at].letters == head
    and after[at + 1] == Passage {
      ..whole,
      names: [id],
      letters: after[at + 1].letters,
      joined_by: [],
      title: none,
      cut_by: [],
    }
    and after[at + 1].letters == tail
}

// The split is just where a passage begins, and shows the break there.
pub spec fn is_reopened(before: [Passage], after: [Passage], id: EditId, at: Int) -> Bool {
  whole = before.get(at) else return false
  reopened = after.get(at) else return false
  after == before.with_item_at(at, reopened)
    and reopened == Passage { ..whole, names: reopened.names, joined_by: [] }
    and reopened.names == whole.names + [id]
}

pub spec fn leaves_no_head(whole: Passage, index: Int, pulled: [LetterId], seen: Version) -> Bool {
  whole.letters.all(letter => goes_below(whole.letters, index, pulled, seen, letter.id))
}

pub spec fn is_split_at(
  before: [Passage],
  after: [Passage],
  id: EditId,
  seen: Version,
  at: Int,
  index: Int,
  pulled: [LetterId],
) -> Bool {
  whole = before.get(at) else return false
  if leaves_no_head(whole, index, pulled, seen) {
    is_reopened(before, after, id, at)
  } else {
    is_cut(before, after, id, seen, at, index, pulled)
  }
}

// The letter is `root`, or was typed onto it without this writer's knowledge, directly or through
// other such words.
pub spec fn clings_to(passages: [Passage], id: LetterId, root: LetterId, seen: Version) -> Bool {
  decreases id.typed_by.time + (1 << 63)

  id == root
    or (not is_seen(id.typed_by, seen) and any passage in passages {
      any letter in passage.letters {
        letter.id == id
          and letter.typed_at is some(anchor)
          and anchor.typed_by.time < id.typed_by.time
          and clings_to(passages, anchor, root, seen)
      }
    })
}

pub spec fn clings_at(
  passages: [Passage],
  id: LetterId,
  first: LetterId,
  twins: [LetterId],
  seen: Version,
) -> Bool {
  clings_to(passages, id, first, seen) or any root in twins { clings_to(passages, id, root, seen) }
}

proof fn clings_through(
  passages: [Passage],
  at: Int,
  index: Int,
  anchor: LetterId,
  first: LetterId,
  twins: [LetterId],
  seen: Version,
) {
  require 0 <= at < passages.size,
    0 <= index < passages[at].letters.size,
    is_orderly(passages[at].letters)

  spec letter = passages[at].letters[index]

  require letter.typed_at == anchor, not is_seen(letter.id.typed_by, seen)
  require clings_at(passages, anchor, first, twins, seen)

  claim clings_at(passages, letter.id, first, twins, seen)
}

pub spec fn are_unseen(letters: [Letter], start: Int, end: Int, seen: Version) -> Bool {
  every index, letter in letters {
    if start <= index < end { not is_seen(letter.id.typed_by, seen) }
  }
}

// The text from this position up to `first` is all new to this writer. It may run on through this
// many pieces that were split off its end.
pub spec fn leads_to(
  passages: [Passage],
  first: LetterId,
  seen: Version,
  at: Int,
  index: Int,
  hops: Int,
) -> Bool {
  decreases hops

  passage = passages.get(at) else return false
  if not (0 <= index <= passage.letters.size) { return false }
  if hops <= 0 {
    return any end, letter in passage.letters {
      letter.id == first and index <= end and are_unseen(passage.letters, index, end, seen)
    }
  }

  rest = passage.rest else return false
  are_unseen(passage.letters, index, passage.letters.size, seen) and any next, piece in passages {
    piece.names.has(rest) and leads_to(passages, first, seen, next, 0, hops - 1)
  }
}

// A split before `first` that falls here is at that letter, or at new words that cling to it or to
// one of its twins. None of the text that its writer saw lies between the two.
pub spec fn falls_at(
  passages: [Passage],
  first: LetterId,
  twins: [LetterId],
  seen: Version,
  at: Int,
  index: Int,
) -> Bool {
  passages.get(at) is some(passage)
    and passage.letters.get(index) is some(letter)
    and clings_at(passages, letter.id, first, twins, seen)
    and any hops in 0..passages.size { leads_to(passages, first, seen, at, index, hops) }
}

// A letter, with the position of its passage and its position in that.
pub spec data Found { at: Int, index: Int, letter: Letter }

// The letters just above this position that are new to this writer, nearest first. They run on
// through the passages that this one was split from, of which there are at most `hops`.
pub spec fn unseen_above(
  passages: [Passage],
  seen: Version,
  at: Int,
  index: Int,
  hops: Int,
) -> [Found] {
  decreases (hops, index)

  passage = passages.get(at) else return []
  if index > 0 {
    letter = passage.letters.get(index - 1) else return []
    if is_seen(letter.id.typed_by, seen) { return [] }
    return [Found { at, index: index - 1, letter }]
      + unseen_above(passages, seen, at, index - 1, hops)
  }

  name = passage.names.first() else return []
  head = passages.find_where(each => each.rest == name) else return []
  if hops <= 0 {
    []
  } else {
    unseen_above(passages, seen, head, passages[head].letters.size, hops - 1)
  }
}

pub spec fn can_cut_before(letter: Letter, first: LetterId, passing: Passing) -> Bool {
  letter.id == first or passing is :words or letter.purpose is :replaces_letter
}

// Those of the letters above `first` that a cut passes, and that were typed at it, at one of its
// twins or at a nearer one of those.
pub spec fn clinging_among(
  above: [Found],
  first: LetterId,
  twins: [LetterId],
  passing: Passing,
) -> [Found] {
  farthest = above.last() else return []
  nearer = clinging_among(above[..above.size - 1], first, twins, passing)
  clings = (passing is :words or farthest.letter.purpose is :replaces_letter)
    and farthest.letter.typed_at is some(anchor)
    and (anchor == first or twins.has(anchor) or nearer.any(found => found.letter.id == anchor))
  if clings { nearer + [farthest] } else { nearer }
}

pub spec fn position_of_letter(passages: [Passage], id: LetterId) -> (Int, Int) {
  at = passages.find_where(passage => holds(passage, id)) else return (-1, -1)
  (at, passages[at].letters.find_where(letter => letter.id == id) else -1)
}

// The one place where a cut before `first` falls: above all the new words that cling to it.
pub spec fn place_of_cut(
  passages: [Passage],
  first: LetterId,
  twins: [LetterId],
  seen: Version,
  passing: Passing,
) -> (Int, Int) {
  (at, index) = position_of_letter(passages, first)
  above = unseen_above(passages, seen, at, index, passages.size - 1)
  top = clinging_among(above, first, twins, passing).last() else return (at, index)
  (top.at, top.index)
}

// The letters that are at the same spot as a break's: those that the text below it has replaced,
// and the first of any text that has replaced a phrase which begins there.
pub spec fn twins_of(chapter: Chapter, place: Break) -> [LetterId] {
  place.replaced
    + chapter.replacements
      .filter(each => each.start == place.letter and each.purpose is :replaces_phrase)
      .map(each => LetterId { typed_by: each.id, index: 0 })
}

pub spec fn place_of_split(chapter: Chapter, place: Break, seen: Version) -> (Int, Int) {
  place_of_cut(chapter.passages, place.letter, twins_of(chapter, place), seen, :words)
}

pub spec fn is_broken(
  before: [Passage],
  after: [Passage],
  id: EditId,
  seen: Version,
  place: Break,
  twins: [LetterId],
) -> Bool {
  (at, index) = place_of_cut(before, place.letter, twins, seen, :words)
  falls_at(before, place.letter, twins, seen, at, index)
    and is_split_at(before, after, id, seen, at, index, place.replaced)
}

pub spec fn joins_unseen(passages: [Passage], at: Int, seen: Version) -> [EditId] {
  passage = passages.get(at) else return []
  passage.joined_by.filter(join => not is_seen(join, seen))
}

pub spec fn joins_at(passages: [Passage], place: Break, seen: Version) -> [EditId] {
  seams_at(passages, place).flat_map(seam => joins_unseen(passages, seam, seen))
}

pub spec fn joins_reopened(chapter: Chapter, seen: Version, place: Break) -> [EditId] {
  (at, index) = place_of_split(chapter, place, seen)
  whole = chapter.passages.get(at) else return []
  if leaves_no_head(whole, index, place.replaced, seen) {
    joins_unseen(chapter.passages, at, seen)
  } else {
    []
  }
}

// A split makes its break, and overrules the joins that its writer hadn't seen at the same place.
pub spec fn is_split(
  before: Chapter,
  after: Chapter,
  id: EditId,
  seen: Version,
  place: Break,
) -> Bool {
  near = joins_at(before.passages, place, seen)
  is_broken(before.passages, after.passages, id, seen, place, twins_of(before, place))
    and reports(before.overruled, after.overruled, joins_reopened(before, seen, place) + near)
}

pub spec fn are_orderly(passages: [Passage]) -> Bool {
  every passage in passages { is_orderly(passage.letters) }
}

pub spec fn is_applied(before: Chapter, after: Chapter, change: Edit) -> Bool {
  Edit { id, seen, action } = change
  closings = if action is :join(names) { closings_by(before, id, seen, names) } else { [] }
  after.closings == before.closings + closings
    and is_outlined(before, after, change)
    and match action {
      :write(gap, text) => is_written(before, after, id, seen, gap, text, is_heading: false)
      :insert(place, text) => {
        erased = with_erased(before.passages, place.replaced)
        is_erasure(before.passages, erased, place.replaced)
          and is_inserted(erased, after.passages, id, seen, place, text)
          and is_typed_at(erased, after.passages, seen, place, text)
          and after.overruled == before.overruled
      }
      :erase(runs) =>
        is_erasure(before.passages, after.passages, runs) and after.overruled == before.overruled
      :split(place) => is_split(before, after, id, seen, place)
      :join(names) => is_joined(before, after, id, seen, names)
      :move(selection, gap) => is_moved(before, after, id, seen, selection, gap)
        and keeps_passages_whole(before.passages, after.passages)
      :divide(gap, title) => is_written(before, after, id, seen, gap, [], is_heading: true)
        and has_free_title(
          before.passages,
          after.passages[position_below(before, gap, seen)],
          title,
        )
      :add_scene(_, title) => is_scene_added(before, after, id, title)
      :move_scene(_, _) => is_permutation(after.passages, before.passages)
        and before.overruled.is_prefix_of(after.overruled)
      :cut_scene(heading, runs) => is_scene_cut(before.passages, after.passages, id, heading, runs)
        and after.overruled == before.overruled
    }
}

pub spec fn holds(passage: Passage, id: LetterId) -> Bool {
  any letter in passage.letters { letter.id == id }
}

pub spec fn has_letter(passages: [Passage], id: LetterId) -> Bool {
  any passage in passages { holds(passage, id) }
}

pub spec fn has_passage(passages: [Passage], name: PassageId) -> Bool {
  any passage in passages { passage.names.has(name) }
}

pub spec fn has_passages(passages: [Passage], names: [PassageId]) -> Bool {
  every name in names { has_passage(passages, name) }
}

pub spec fn has_sides(passages: [Passage], gap: Gap) -> Bool {
  has_scene(passages, gap.scene)
    and (if gap.above is some(above) { has_passage(passages, above) } else { true })
    and if gap.below is some(below) { has_passage(passages, below) } else { true }
}

// Whatever was split off a passage's end is in the chapter.
pub spec fn is_linked(passages: [Passage]) -> Bool {
  every passage in passages {
    if passage.rest is some(rest) { has_passage(passages, rest) }
  }
}

// The chapter is in good order, and has every letter and passage that the action needs.
pub spec fn can_apply(passages: [Passage], action: Action) -> Bool {
  are_orderly(passages)
    and is_linked(passages)
    and (every letter: LetterId {
      if needs_letter(action, letter) { has_letter(passages, letter) }
    })
    and every name: PassageId {
      if needs_passage(action, name) { has_passage(passages, name) }
    }
}
