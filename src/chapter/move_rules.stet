// What a move has to do to a chapter, exactly. Like rules.stet, this is only for claims.
part of chapter

// For each passage, whether it's one that a move names, or a piece of one.
pub spec fn named_by(passages: [Passage], names: [PassageId], seen: Version) -> [Bool] {
  range_list(0, passages.size).map(at => names.any(name => pieces_of(passages, name, seen).has(at)))
}

// The passages at `first` and `last` are both named, and any others between them are newcomers.
pub spec fn is_stretch(
  passages: [Passage],
  named: [Bool],
  seen: Version,
  first: Int,
  last: Int,
) -> Bool {
  0 <= first <= last < named.size == passages.size
    and named[first]
    and named[last]
    and every at in first..last { named[at] or is_newcomer(passages[at], seen) }
}

pub spec fn is_carried(passages: [Passage], named: [Bool], seen: Version, at: Int) -> Bool {
  any first in 0..at + 1 {
    any last in at..passages.size { is_stretch(passages, named, seen, first, last) }
  }
}

// For each passage, whether a move takes it along.
pub spec fn carried_by(passages: [Passage], named: [Bool], seen: Version) -> [Bool] {
  range_list(0, passages.size).map(at => is_carried(passages, named, seen, at))
}

// Whether a move leaves a passage above the selection (0), in it (1) or below it (2).
pub spec fn section_of(carried: [Bool], to: Int, at: Int) -> Int {
  if carried.get(at) == true { 1 } else if at < to { 0 } else { 2 }
}

pub spec fn ends_up_above(carried: [Bool], to: Int, one: Int, other: Int) -> Bool {
  upper = section_of(carried, to, one)
  lower = section_of(carried, to, other)
  upper < lower or (upper == lower and one < other)
}

// A move parts a passage from the one above if it swaps them, or puts another between them.
pub spec fn is_parted(carried: [Bool], to: Int, at: Int) -> Bool {
  at > 0
    and (ends_up_above(carried, to, at, at - 1) or any other in 0..carried.size {
      ends_up_above(carried, to, at - 1, other) and ends_up_above(carried, to, other, at)
    })
}

// What a move makes of each passage: it marks those that it takes, and unjoins those that it parts.
pub spec fn marked(
  passages: [Passage],
  id: EditId,
  named: [Bool],
  carried: [Bool],
  to: Int,
  gap_moves: [EditId],
) -> [Passage] {
  range_list(0, passages.size).map(at => Passage {
    ..passages[at],
    moved_by: if named.get(at) == true { id } else { passages[at].moved_by },
    brought_by: if named.get(at) == true {
      gap_moves
    } else if carried.get(at) == true {
      earlier = passages[at].brought_by
      as_stored(earlier.filter(move => not gap_moves.has(move)) + gap_moves + [id])
    } else {
      passages[at].brought_by
    },
    joined_by: if is_parted(carried, to, at) { [] } else { passages[at].joined_by },
  })
}

pub spec fn parted_joins(passages: [Passage], carried: [Bool], to: Int) -> [EditId] {
  range_list(0, passages.size)
    .flat_map(at => if is_parted(carried, to, at) { passages[at].joined_by } else { [] })
}

// The passages from `start` up to `end` that are carried, or else those that aren't, in order.
pub spec fn those(
  passages: [Passage],
  carried: [Bool],
  is_carried: Bool,
  start: Int,
  end: Int,
) -> [Passage] {
  range_list(0, passages.size)
    .filter(at => start <= at < end and carried.get(at) == is_carried)
    .map(at => passages[at])
}

// The carried passages are together in the gap above position `to`. They keep their order, and so
// do all the others.
pub spec fn rearranged(passages: [Passage], carried: [Bool], to: Int) -> [Passage] {
  those(passages, carried, false, 0, to)
    + those(passages, carried, true, 0, passages.size)
    + those(passages, carried, false, to, passages.size)
}

// An unseen move has already taken a passage that this one names.
pub spec fn overlaps(passages: [Passage], named: [Bool], seen: Version) -> Bool {
  any at, is_named in named { is_named and is_taken_at(passages, at, seen) }
}

pub spec fn is_inside(carried: [Bool], to: Int) -> Bool {
  carried.get(to - 1) == true and carried.get(to) == true
}

// The letters of the carried passages, in order, from this position on.
pub spec fn letters_carried(
  passages: [Passage],
  carried: [Bool],
  at: Int,
  index: Int,
) -> [LetterId] {
  decreases passages.size - at

  passage = passages.get(at) else return []
  rest = letters_carried(passages, carried, at + 1, 0)
  if carried.get(at) == true and 0 <= index < passage.letters.size {
    passage.letters[index..].map(letter => letter.id) + rest
  } else {
    rest
  }
}

pub spec fn is_subsequence(some_ids: [LetterId], all_ids: [LetterId]) -> Bool {
  decreases all_ids.size

  wanted = some_ids.first() else return true
  next = all_ids.first() else return false
  is_subsequence(if wanted == next { some_ids[1..] } else { some_ids }, all_ids[1..])
}

pub spec fn has_any_of(passages: [Passage], at: Int, chosen: [Run]) -> Bool {
  passages.get(at) is some(passage) and passage.letters.any(letter => is_in_runs(chosen, letter.id))
}

// The pieces that have chosen text are each below all the earlier ones. A piece that has two of the
// selection's names counts at the first.
pub spec fn are_in_order(passages: [Passage], pieces: [Int], chosen: [Run]) -> Bool {
  every index, at in pieces {
    if has_any_of(passages, at, chosen) and not pieces[..index].has(at) {
      every earlier in pieces[..index] { earlier < at or not has_any_of(passages, earlier, chosen) }
    }
  }
}

pub spec fn leaves_out(passages: [Passage], pieces: [Int], chosen: [Run]) -> Bool {
  any at, passage in passages {
    not pieces.has(at)
      and passage.letters.any(letter => not letter.is_erased and is_in_runs(chosen, letter.id))
  }
}

// The move carries the letters that its writer chose just as they saw them. Or else its pieces have
// all of those that aren't erased, and are in the order that its writer saw.
pub spec fn is_intact(
  passages: [Passage],
  selection: Selection,
  carried: [Bool],
  seen: Version,
) -> Bool {
  pieces = selection.passages.flat_map(name => pieces_of(passages, name, seen))
  is_subsequence(ids_in(selection.letters), letters_carried(passages, carried, 0, 0))
    or (not leaves_out(passages, pieces, selection.letters)
      and are_in_order(passages, pieces, selection.letters))
}

// A move is overruled if it overlaps an unseen move, would land inside itself, or wouldn't deliver
// its selection intact. Otherwise it stands.
pub spec fn is_moved(
  before: Chapter,
  after: Chapter,
  id: EditId,
  seen: Version,
  selection: Selection,
  landing: Landing,
) -> Bool {
  passages = before.passages
  named = named_by(passages, selection.passages, seen)
  carried = carried_by(passages, named, seen)
  to = landing.to
  if overlaps(passages, named, seen) {
    any at, passage in passages {
      named[at]
        and is_taken(passage, seen)
        and passage.moved_by is some(winner)
        and is_overruled(before, after, id, :overlaps(winner))
    }
  } else if is_inside(carried, to) {
    is_overruled(before, after, id, :inside_itself)
  } else if not is_intact(passages, selection, carried, seen) {
    is_overruled(before, after, id, :rearranged)
  } else {
    settled = marked(passages, id, named, carried, to, landing.moves)
    after.passages == rearranged(settled, carried, to)
      and is_permutation(after.passages, settled)
      and reports(before.overruled, after.overruled, parted_joins(passages, carried, to))
  }
}

// A move changes nothing in a passage but the marks of moves, and the joins that it parts.
pub spec fn differs_only_in_marks(was: Passage, now: Passage) -> Bool {
  now == Passage {
    ..was,
    moved_by: now.moved_by,
    brought_by: now.brought_by,
    joined_by: now.joined_by,
  } and (now.joined_by == was.joined_by or now.joined_by.size == 0)
}

pub spec fn can_move(
  passages: [Passage],
  seen: Version,
  selection: Selection,
  landing: Landing,
) -> Bool {
  named = named_by(passages, selection.passages, seen)
  carried = carried_by(passages, named, seen)
  not overlaps(passages, named, seen)
    and not is_inside(carried, landing.to)
    and is_intact(passages, selection, carried, seen)
}

// The passages as a move that stands leaves them, but still in their old order.
pub spec fn settled_by(
  passages: [Passage],
  id: EditId,
  seen: Version,
  selection: Selection,
  landing: Landing,
) -> [Passage] {
  opaque

  claim result.size == passages.size
  claim every at, was in passages {
    differs_only_in_marks(was, result[at])
      and result[at].moved_by
        == if named_by(passages, selection.passages, seen)[at] { id } else { was.moved_by }
  }

  named = named_by(passages, selection.passages, seen)
  marked(passages, id, named, carried_by(passages, named, seen), landing.to, landing.moves)
}

pub spec fn was_joined_by(passages: [Passage], join: EditId) -> Bool {
  any passage in passages { passage.joined_by.has(join) }
}

// Nothing new is overruled but joins that were there.
pub spec fn only_parts(before: Chapter, after: Chapter) -> Bool {
  every ruling in after.overruled {
    before.overruled.has(ruling)
      or (ruling.reason is :apart and was_joined_by(before.passages, ruling.id))
  }
}

// All that other lemmas need of `is_moved`: a move is either overruled, or marks and reorders.
pub proof fn unpack_move(
  before: Chapter,
  after: Chapter,
  id: EditId,
  seen: Version,
  selection: Selection,
  landing: Landing,
) {
  require is_moved(before, after, id, seen, selection, landing)
  claim if can_move(before.passages, seen, selection, landing) {
    is_permutation(after.passages, settled_by(before.passages, id, seen, selection, landing))
      and only_parts(before, after)
  } else {
    after.passages == before.passages and is_listed(after, id)
  }

  claim every now in after.passages { before.passages.any(was => differs_only_in_marks(was, now)) }
  claim every was in before.passages { after.passages.any(now => differs_only_in_marks(was, now)) }

  if can_move(before.passages, seen, selection, landing) {
    carried = carried_by(before.passages, named_by(before.passages, selection.passages, seen), seen)
    settled = settled_by(before.passages, id, seen, selection, landing)
    prove every join in parted_joins(before.passages, carried, landing.to) {
      was_joined_by(before.passages, join)
    }

    prove is_permutation(after.passages, settled)
    prove every now in after.passages { settled.has(now) }
  }
}

// Every passage still has the same letters in the same order, wherever it now is.
pub spec fn keeps_passages_whole(before: [Passage], after: [Passage]) -> Bool {
  is_permutation(after.map(passage => passage.letters), before.map(passage => passage.letters))
}

// Some letter that the writer chose isn't erased, and wouldn't go with the move.
pub spec fn leaves_behind(passages: [Passage], selection: Selection, seen: Version) -> Bool {
  carried = carried_by(passages, named_by(passages, selection.passages, seen), seen)
  any id in ids_in(selection.letters) {
    not letters_carried(passages, carried, 0, 0).has(id) and any passage in passages {
      passage.letters.any(letter => letter.id == id and not letter.is_erased)
    }
  }
}

proof fn subsequence_has_all(some_ids: [LetterId], all_ids: [LetterId]) {
  require is_subsequence(some_ids, all_ids)
  decreases all_ids.size
  claim every id in some_ids { all_ids.has(id) }

  if some_ids.size > 0 {
    subsequence_has_all(
      if some_ids[0] == all_ids[0] { some_ids[1..] } else { some_ids },
      all_ids[1..],
    )
  }
}

proof fn carried_has_all(passages: [Passage], carried: [Bool], from: Int, at: Int) {
  require 0 <= from <= at < passages.size, carried.get(at) == true
  decreases at - from
  claim every letter in passages[at].letters {
    letters_carried(passages, carried, from, 0).has(letter.id)
  }

  if from < at { carried_has_all(passages, carried, from + 1, at) }
}

proof fn intact_leaves_nothing(passages: [Passage], selection: Selection, seen: Version) {
  require is_intact(
    passages,
    selection,
    carried_by(passages, named_by(passages, selection.passages, seen), seen),
    seen,
  )
  claim not leaves_behind(passages, selection, seen)

  delivered = letters_carried(
    passages,
    carried_by(passages, named_by(passages, selection.passages, seen), seen),
    0,
    0,
  )
  if is_subsequence(ids_in(selection.letters), delivered) {
    subsequence_has_all(ids_in(selection.letters), delivered)
  } else {
    named = named_by(passages, selection.passages, seen)
    pieces = selection.passages.flat_map(name => pieces_of(passages, name, seen))
    prove every at, passage in passages {
      if pieces.has(at) {
        every letter in passage.letters { delivered.has(letter.id) }
      }
    } by {
      if pieces.has(at) {
        carried_has_all(passages, carried_by(passages, named, seen), 0, at)
      }
    }
  }
}
