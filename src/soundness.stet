// Proves that a chapter has just the letters and passages that its edits made, so that an edit
// which builds on those edits finds all that it names.
import ./causality { begins, builds_on, is_causal, types }
import ./chapter {
  Chapter, Landing, Letter, Passage, are_orderly, can_apply, goes_below, has_passage, holds,
  is_added, is_applied, is_erasure, is_inserted, is_linked, is_orderly, is_scene_added, is_split_at,
  is_split_in_two, is_written, landing_of, paragraph_landing, position_of_split, position_of_typing,
  spells, unpack_move, with_erased,
}
import ./edits { Edit, EditId, LetterId, PassageId, Place, Run }
import ./replica { is_in_order, met_at, replayed, turn_has_two_steps }

// How many passages have this letter, even if it's erased.
pub spec fn holders(passages: [Passage], letter: LetterId) -> Int {
  passages.count(passage => holds(passage, letter))
}

pub spec fn is_made_by(passages: [Passage], log: [Edit]) -> Bool {
  are_orderly(passages)
    and is_linked(passages)
    and (every letter: LetterId {
      holders(passages, letter) == Int(log.any(change => types(change, letter)))
    })
    and every name: PassageId {
      has_passage(passages, name) == log.any(change => begins(change, name))
    }
}

// The chapter has gained just the letters and the passage that this edit makes.
spec fn grows_by(before: [Passage], after: [Passage], change: Edit) -> Bool {
  are_orderly(after)
    and is_linked(after)
    and (every letter: LetterId {
      holders(after, letter) == holders(before, letter) + Int(types(change, letter))
    })
    and every name: PassageId {
      has_passage(after, name) == (has_passage(before, name) or begins(change, name))
    }
}

// The edit can be applied, has typed none of the chapter's letters, and is newer than any it types
// at.
pub spec fn is_next(before: [Passage], change: Edit) -> Bool {
  can_apply(before, change.action)
    and (every passage in before {
      every letter in passage.letters { letter.id.typed_by != change.id }
    })
    and if change.action is :insert(place, _) {
      place.letter.typed_by.time < change.id.time
    } else {
      true
    }
}

// Leaving out the passage at `at`, the others hold the letter just as those before did.
proof fn holders_around(before: [Passage], after: [Passage], at: Int, letter: LetterId) {
  require 0 <= at < after.size == before.size + 1
  require every other, passage in before {
    holds(after[if other < at { other } else { other + 1 }], letter) == holds(passage, letter)
  }

  claim holders(after, letter) == holders(before, letter) + Int(holds(after[at], letter))
}

proof fn spelled_ids(letters: [Letter], id: EditId, text: [Char], place: Place?, wanted: LetterId) {
  require spells(letters, id, text, place)
  claim letters.any(letter => letter.id == wanted)
    == (wanted.typed_by == id and 0 <= wanted.index < text.size)

  if 0 <= wanted.index < text.size { prove letters[wanted.index].id.index == wanted.index }
}

proof fn write_grows(
  before: Chapter,
  after: Chapter,
  change: Edit,
  landing: Landing,
  text: [Char],
) {
  require is_next(before.passages, change)
  require is_written(before, after, change.id, landing, text, change.action is :divide(_, _))
  require (change.action is :write(_, _, written) and written == text)
    or (change.action is :divide(_, _) and text.size == 0)
  claim grows_by(before.passages, after.passages, change)

  to = landing.to
  prove every at, passage in after.passages {
    at == to
      or (before.passages.get(if at < to { at } else { at - 1 }) is some(was)
        and passage == Passage { ..was, joined_by: passage.joined_by })
  }

  prove every letter: LetterId {
    holders(after.passages, letter) == holders(before.passages, letter) + Int(types(change, letter))
  } by {
    spelled_ids(after.passages[to].letters, change.id, text, none, letter)
    holders_around(before.passages, after.passages, to, letter)
  }
}

proof fn typing_adds(
  before: Passage,
  after: Passage,
  change: Edit,
  place: Place,
  text: [Char],
  start: Int,
) {
  require is_added(before.letters, after.letters, start, text.size)
  require spells(after.letters[start..start + text.size], change.id, text, place)
  require change.action is :insert(_, typed) and typed == text
  claim every letter: LetterId {
    holds(after, letter) == (holds(before, letter) or types(change, letter))
  }

  prove every letter: LetterId {
    after.letters[start..start + text.size].any(each => each.id == letter) == types(change, letter)
  } by {
    spelled_ids(after.letters[start..start + text.size], change.id, text, place, letter)
  }
}

// Erasing a replaced phrase changes nothing that the typing needs.
proof fn erasing_keeps_next(before: [Passage], after: [Passage], runs: [Run], change: Edit) {
  require is_next(before, change), is_erasure(before, after, runs)
  claim is_next(after, change)
  claim every letter: LetterId { holders(after, letter) == holders(before, letter) }
  claim every name: PassageId { has_passage(after, name) == has_passage(before, name) }
}

proof fn insert_grows(
  before: [Passage],
  after: [Passage],
  change: Edit,
  place: Place,
  text: [Char],
) {
  require is_next(before, change), is_inserted(before, after, change.id, change.seen, place, text)
  require change.action is :insert(spot, typed) and spot == place and typed == text
  claim grows_by(before, after, change)

  (at, start) = position_of_typing(before, place, change.seen)
  typing_adds(before[at], after[at], change, place, text, start)
}

proof fn erase_grows(before: Chapter, after: Chapter, change: Edit) {
  require is_next(before.passages, change),
    is_applied(before, after, change),
    change.action is :erase(_) | :cut_scene(_, _)
  claim grows_by(before.passages, after.passages, change)
}

proof fn filter_keeps_order(letters: [Letter], keep: fn(Letter) -> Bool) {
  require is_orderly(letters)
  claim is_orderly(letters.filter(keep))

  if letters.size > 0 { filter_keeps_order(letters[..letters.size - 1], keep) }
}

proof fn splitting_in_two_grows(
  before: [Passage],
  after: [Passage],
  change: Edit,
  at: Int,
  index: Int,
  pulled: [LetterId],
) {
  require are_orderly(before), is_linked(before), change.action is :split(_)
  require is_split_in_two(before, after, change.id, change.seen, at, index, pulled)
  claim grows_by(before, after, change)

  letters = before[at].letters
  filter_keeps_order(
    letters,
    letter => not goes_below(letters, index, pulled, change.seen, letter.id),
  )
  prove after == before[..at] + [after[at], after[at + 1]] + before[at + 1..]

  prove every letter: LetterId {
    Int(holds(after[at], letter)) + Int(holds(after[at + 1], letter))
      == Int(holds(before[at], letter))
  }
}

proof fn split_grows(
  before: Chapter,
  after: Chapter,
  change: Edit,
  at: Int,
  index: Int,
  pulled: [LetterId],
) {
  require is_next(before.passages, change), change.action is :split(_)
  require is_split_at(before.passages, after.passages, change.id, change.seen, at, index, pulled)
  claim grows_by(before.passages, after.passages, change)

  if is_split_in_two(before.passages, after.passages, change.id, change.seen, at, index, pulled) {
    splitting_in_two_grows(before.passages, after.passages, change, at, index, pulled)
  }
}

proof fn join_grows(before: Chapter, after: Chapter, change: Edit) {
  require is_next(before.passages, change),
    is_applied(before, after, change),
    change.action is :join(_)
  claim grows_by(before.passages, after.passages, change)
}

proof fn reordering_grows(before: [Passage], after: [Passage], change: Edit) {
  require are_orderly(before), is_linked(before), change.action is :move_scene(_, _)
  require is_permutation(after, before)
  claim grows_by(before, after, change)
}

proof fn new_scene_grows(before: Chapter, after: Chapter, change: Edit, title: Text) {
  require are_orderly(before.passages),
    is_linked(before.passages),
    change.action is :add_scene(_, _)
  require is_scene_added(before, after, change.id, title)
  claim grows_by(before.passages, after.passages, change)

  prove every heading in after.passages {
    if heading.letters.size == 0 and is_permutation(after.passages, before.passages + [heading]) {
      every letter: LetterId {
        holders(after.passages, letter) == holders(before.passages, letter)
      }
    }
  }
}

proof fn edit_grows(before: Chapter, after: Chapter, change: Edit) {
  require is_next(before.passages, change), is_applied(before, after, change)
  claim grows_by(before.passages, after.passages, change)

  match change.action {
    :write(destination, side, text) => write_grows(
      before,
      after,
      change,
      paragraph_landing(before, destination.gap, side, change.seen),
      text,
    )
    :divide(gap, _) => write_grows(before, after, change, landing_of(before, gap, change.seen), [])
    :insert(place, text) => {
      erased = with_erased(before.passages, place.replaced)
      erasing_keeps_next(before.passages, erased, place.replaced, change)
      insert_grows(erased, after.passages, change, place, text)
    }
    :erase(_) | :cut_scene(_, _) => erase_grows(before, after, change)
    :split(new_break) => {
      (at, index) = position_of_split(before, new_break, change.seen)
      split_grows(before, after, change, at, index, new_break.pulled)
    }
    :add_scene(_, title) => new_scene_grows(before, after, change, title)
    :move_scene(_, _) => reordering_grows(before.passages, after.passages, change)
    :join(_) => join_grows(before, after, change)
    :move(selection, destination) => {
      landing = landing_of(before, destination.gap, change.seen)
      unpack_move(before, after, change.id, change.seen, selection, landing)
    }
  }
}

// An edit that builds on a log, and is newer than all of it, can be applied to the log's chapter.
proof fn next_applies(chapter: Chapter, log: [Edit], change: Edit) {
  require is_made_by(chapter.passages, log), builds_on(log, change)
  require every other in log { other.id != change.id }
  claim is_next(chapter.passages, change)
}

proof fn reordering_keeps_makers(before: [Passage], after: [Passage], log: [Edit]) {
  require is_made_by(before, log), is_permutation(after, before)
  claim is_made_by(after, log)
}

// Each edit of a log finds every letter and passage that it needs.
pub proof fn replay_is_sound(log: [Edit], size: Int) {
  require is_in_order(log), is_causal(log), 0 <= size <= log.size
  decreases size
  claim if replayed(log[..size]) is some(chapter) {
    is_made_by(chapter.passages, log[..size])
      and (size == log.size or is_next(chapter.passages, log[size]))
  }

  claim if met_at(log, size) is some(met) {
    is_made_by(met.passages, log[..size]) and is_next(met.passages, log[size])
  }

  if size > 0 { turn_has_two_steps(log, size - 1) }
  if replayed(log[..size]) is some(chapter) {
    if size > 0 and met_at(log, size - 1) is some(before) {
      replay_is_sound(log, size - 1)
      edit_grows(before, chapter, log[size - 1])
    }

    if size < log.size { next_applies(chapter, log[..size], log[size]) }
    if met_at(log, size) is some(met) {
      reordering_keeps_makers(chapter.passages, met.passages, log[..size])
      next_applies(met, log[..size], log[size])
    }
  }
}
