// What a join has to do, and which splits it closes. Like rules.stet, this is only for claims.
part of chapter

// A join stands if all its passages still meet, and otherwise it's overruled as a whole.
pub spec fn is_joined(
  before: Chapter,
  after: Chapter,
  id: EditId,
  seen: Version,
  names: [PassageId],
) -> Bool {
  if can_join(before.passages, names, seen) {
    hides_breaks(before.passages, after.passages, id, seams_of(before, names, seen))
      and after.overruled == before.overruled
  } else {
    is_overruled(before, after, id, :apart)
  }
}

pub spec fn can_join(passages: [Passage], names: [PassageId], seen: Version) -> Bool {
  every index in 1..names.size { meets(passages, names[index - 1], names[index], seen) }
}

// The lower passage is right below the last piece of the upper one.
pub spec fn meets(passages: [Passage], upper: PassageId, lower: PassageId, seen: Version) -> Bool {
  position_of(passages, lower) == last_piece(passages, upper, seen) + 1
}

// The join hides the break at each of its seams. It changes nothing else.
pub spec fn hides_breaks(before: [Passage], after: [Passage], id: EditId, seams: [Int]) -> Bool {
  after.size == before.size and every at, passage in before {
    after[at] == Passage { ..passage, joined_by: after[at].joined_by } and every join: EditId {
      after[at].joined_by.has(join)
        == (passage.joined_by.has(join) or (seams.has(at) and join == id))
    }
  }
}

// A join's seams are above each passage that it names but the first, and at those splits.
pub spec fn seams_of(chapter: Chapter, names: [PassageId], seen: Version) -> [Int] {
  named = range_list(1, names.size).map(index => position_of(chapter.passages, names[index]))
  named + splits_at(chapter, named, seen)
}

// The breaks of the splits that this writer hadn't seen, and that are at the same place as a seam.
pub spec fn splits_at(chapter: Chapter, seams: [Int], seen: Version) -> [Int] {
  chapter.wide_splits.filter(split => not is_seen(split.id, seen)).flat_map(split => {
    near = seams_at(chapter.passages, split.new_break)
    near.filter(at => {
      near.any(other => seams.has(other))
        and not seams.has(at)
        and chapter.passages.get(at) is some(passage)
        and passage.names.has(split.id)
    })
  })
}

// A join that stands at its turn closes every split that made one of the breaks that it hides.
pub spec fn closings_by(
  chapter: Chapter,
  id: EditId,
  seen: Version,
  names: [PassageId],
) -> [Closing] {
  if not can_join(chapter.passages, names, seen) { return [] }
  seams_of(chapter, names, seen).flat_map(at => if chapter.passages.get(at) is some(passage) {
    closings_at(passage, id, seen)
  } else {
    []
  })
}

// Each of a passage's names is a split's, unless it's that of the edit that wrote its paragraph.
pub spec fn closings_at(passage: Passage, join: EditId, seen: Version) -> [Closing] {
  passage.names
    .filter(name => name != passage.written_by)
    .map(split => Closing { split, join, was_seen: is_seen(split, seen) })
}

pub spec fn is_standing_for(chapter: Chapter, closing: Closing, split: EditId) -> Bool {
  closing.split == split and not is_listed(chapter, closing.join)
}

// The ruling names a split and the first standing join to close it, which hadn't seen it.
pub spec fn is_closed_unseen(chapter: Chapter, ruling: Overruled) -> Bool {
  at = chapter.closings.find_where(each => is_standing_for(chapter, each, ruling.id))
    else return false
  not chapter.closings[at].was_seen and ruling.reason == :closed_by(chapter.closings[at].join)
}

// The list of overruled edits has gained these joins, and has changed in no other way.
pub spec fn reports(before: [Overruled], after: [Overruled], joins: [EditId]) -> Bool {
  before.is_prefix_of(after)
    and (every join in joins { after.has(Overruled { id: join, reason: :apart }) })
    and every at in before.size..after.size {
      after[at].reason is :apart and joins.has(after[at].id)
    }
}

proof fn reports_add_up(
  first: [Overruled],
  second: [Overruled],
  third: [Overruled],
  some_joins: [EditId],
  more: [EditId],
) {
  require reports(first, second, some_joins), reports(second, third, more)
  claim reports(first, third, some_joins + more)
}
