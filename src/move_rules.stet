// What a move has to do to a chapter, exactly. Like rules.stet, this is only for claims.
part of chapter

// For each passage, whether it's one that a move names, or a piece of one.
pub spec fn named_by(passages: [Passage], names: [PassageId], seen: Version) -> [Bool] {
  range_list(0, passages.size).map(at => names.any(name => pieces_of(passages, name, seen).has(at)))
}

// A cowriter has written this passage or brought it here, without this writer's knowledge.
pub spec fn is_newcomer(passage: Passage, seen: Version) -> Bool {
  not is_seen(passage.written_by, seen) or moves_unseen(passage, seen).size > 0
}

// The passages at `first` and `last` are both named, and any others between them are newcomers.
pub spec fn is_stretch(
  passages: [Passage],
  named: [Bool],
  seen: Version,
  first: Int,
  last: Int,
) -> Bool {
  0 <= first <= last < named.size == passages.size
    and named[first]
    and named[last]
    and every at in first..last { named[at] or is_newcomer(passages[at], seen) }
}

pub spec fn is_carried(passages: [Passage], named: [Bool], seen: Version, at: Int) -> Bool {
  any first in 0..at + 1 {
    any last in at..passages.size { is_stretch(passages, named, seen, first, last) }
  }
}

// For each passage, whether a move takes it along.
pub spec fn carried_by(passages: [Passage], named: [Bool], seen: Version) -> [Bool] {
  range_list(0, passages.size).map(at => is_carried(passages, named, seen, at))
}

// Whether a move leaves a passage above the scene (0), in it (1) or below it (2).
pub spec fn section_of(carried: [Bool], to: Int, at: Int) -> Int {
  if carried.get(at) == true { 1 } else if at < to { 0 } else { 2 }
}

pub spec fn ends_up_above(carried: [Bool], to: Int, one: Int, other: Int) -> Bool {
  upper = section_of(carried, to, one)
  lower = section_of(carried, to, other)
  upper < lower or (upper == lower and one < other)
}

// A move parts a passage from the one above if it swaps them, or puts another between them.
pub spec fn is_parted(carried: [Bool], to: Int, at: Int) -> Bool {
  at > 0
    and (ends_up_above(carried, to, at, at - 1) or any other in 0..carried.size {
      ends_up_above(carried, to, at - 1, other) and ends_up_above(carried, to, other, at)
    })
}

// A proof's list has no limit on its size, and a passage's does. No run comes near it.
pub spec fn as_stored(moves: [EditId]) -> [EditId] { moves.first_items(Size.max_items()) }

// What a move makes of each passage: it marks those that it takes, and unjoins those that it parts.
pub spec fn marked(
  passages: [Passage],
  id: EditId,
  named: [Bool],
  carried: [Bool],
  to: Int,
  gap_moves: [EditId],
) -> [Passage] {
  range_list(0, passages.size).map(at => Passage {
    ..passages[at],
    moved_by: if named.get(at) == true { id } else { passages[at].moved_by },
    brought_by: if named.get(at) == true {
      gap_moves
    } else if carried.get(at) == true {
      earlier = passages[at].brought_by
      as_stored(earlier.filter(move => not gap_moves.has(move)) + gap_moves + [id])
    } else {
      passages[at].brought_by
    },
    joined_by: if is_parted(carried, to, at) { [] } else { passages[at].joined_by },
  })
}

pub spec fn parted_joins(passages: [Passage], carried: [Bool], to: Int) -> [EditId] {
  range_list(0, passages.size)
    .flat_map(at => if is_parted(carried, to, at) { passages[at].joined_by } else { [] })
}

// The passages from `start` up to `end` that are carried, or else those that aren't, in order.
pub spec fn those(
  passages: [Passage],
  carried: [Bool],
  is_carried: Bool,
  start: Int,
  end: Int,
) -> [Passage] {
  range_list(0, passages.size)
    .filter(at => start <= at < end and carried.get(at) == is_carried)
    .map(at => passages[at])
}

// The carried passages are together in the gap above position `to`. They keep their order, and so
// do all the others.
pub spec fn rearranged(passages: [Passage], carried: [Bool], to: Int) -> [Passage] {
  those(passages, carried, false, 0, to)
    + those(passages, carried, true, 0, passages.size)
    + those(passages, carried, false, to, passages.size)
}

// An unseen move has already taken a passage that this one names.
pub spec fn overlaps(passages: [Passage], named: [Bool], seen: Version) -> Bool {
  any at, is_named in named { is_named and is_taken_at(passages, at, seen) }
}

pub spec fn is_inside(carried: [Bool], to: Int) -> Bool {
  carried.get(to - 1) == true and carried.get(to) == true
}

// A move is overruled if it overlaps an unseen move or would land inside itself. Otherwise it
// stands.
pub spec fn is_moved(
  before: Chapter,
  after: Chapter,
  id: EditId,
  seen: Version,
  names: [PassageId],
  gap: Gap,
) -> Bool {
  passages = before.passages
  named = named_by(passages, names, seen)
  carried = carried_by(passages, named, seen)
  to = position_below(passages, gap, seen)
  if overlaps(passages, named, seen) {
    any at, passage in passages {
      named[at]
        and is_taken(passage, seen)
        and passage.moved_by is some(winner)
        and is_overruled(before, after, id, :overlaps(winner))
    }
  } else if is_inside(carried, to) {
    is_overruled(before, after, id, :inside_itself)
  } else {
    settled = marked(passages, id, named, carried, to, moves_of_gap(passages, gap, seen))
    after.passages == rearranged(settled, carried, to)
      and is_permutation(after.passages, settled)
      and reports(before.overruled, after.overruled, parted_joins(passages, carried, to))
  }
}
