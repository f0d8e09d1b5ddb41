// Rule 8 of NOTES.md, proved for a whole log of edits: no join removes my break without my knowing.
import ./causality { is_causal }
import ./chapter {
  Chapter, Closing, Overruled, Passage, can_join, closings_at, closings_by, is_applied,
  is_closed_unseen, is_listed, is_standing_for, landing_of, position_added, position_of_split,
  seams_of, unpack_move,
}
import ./edits { Edit, EditId, PassageId, is_seen }
import ./replica { is_in_order, met_at, replayed, turn_has_two_steps }

// A join that stands hides the break which this split made.
pub spec fn is_hidden(chapter: Chapter, split: EditId) -> Bool {
  any passage in chapter.passages {
    passage.names.has(split) and any join in passage.joined_by { not is_listed(chapter, join) }
  }
}

// A join that stands has closed the split's break, and its writer had seen the split.
pub spec fn is_undone(chapter: Chapter, log: [Edit], split: EditId) -> Bool {
  any closing in chapter.closings {
    is_standing_for(chapter, closing, split)
      and any change in log { change.id == closing.join and is_seen(split, change.seen) }
  }
}

// If a split's break is gone, then it's reported, unless a writer who had seen it closed it.
pub proof fn lost_splits_are_reported(log: [Edit], at: Int, chapter: Chapter) {
  require is_in_order(log), is_causal(log), replayed(log) == chapter
  require 0 <= at < log.size, log[at].action is :split(_), is_hidden(chapter, log[at].id)
  claim chapter.rulings().any(ruling => ruling.id == log[at].id)
    or is_undone(chapter, log, log[at].id)

  split = log[at].id
  replay_is_recorded(log, log.size)
  prove every passage in chapter.passages { passage.written_by != split }
  prove chapter.closings.any(each => is_standing_for(chapter, each, split))
  if chapter.closings.find_where(each => is_standing_for(chapter, each, split)) is some(first)
      and not chapter.closings[first].was_seen {
    ruling = Overruled { id: split, reason: :closed_by(chapter.closings[first].join) }
    prove is_closed_unseen(chapter, ruling)
    prove chapter.rulings().has(ruling)
  }
}

// The edit adds a paragraph or a heading.
spec fn writes(change: Edit) -> Bool {
  change.action is :write(_, _, _) | :divide(_, _) | :add_scene(_, _)
}

// Each join above the passage is listed as closing each split there.
spec fn has_closings(passage: Passage, closings: [Closing], log: [Edit]) -> Bool {
  log.any(change => change.id == passage.written_by and writes(change))
    and every join in passage.joined_by {
      every name in passage.names {
        name == passage.written_by or closings.any(each => each.split == name and each.join == join)
      }
    }
}

spec fn is_recorded(chapter: Chapter, log: [Edit]) -> Bool {
  (every passage in chapter.passages { has_closings(passage, chapter.closings, log) })
    and every closing in chapter.closings {
      any change in log {
        change.id == closing.join and closing.was_seen == is_seen(closing.split, change.seen)
      }
    }
}

// The passage is as it was for closings, or else nothing joins it to the one above.
spec fn has_no_new_joins(was: Passage, now: Passage) -> Bool {
  now.written_by == was.written_by
    and (now.joined_by.size == 0 or (now.joined_by == was.joined_by and now.names == was.names))
}

proof fn others_join_nothing(before: Chapter, after: Chapter, change: Edit) {
  require is_applied(before, after, change), change.action is not :join(_)
  claim every now in after.passages {
    (any was in before.passages { has_no_new_joins(was, now) })
      or (writes(change) and now.written_by == change.id and now.joined_by.size == 0)
  }

  match change.action {
    :move(selection, destination) => {
      landing = landing_of(before, destination.gap, change.seen)
      unpack_move(before, after, change.id, change.seen, selection, landing)
    }
    :write(_, _, _) | :divide(_, _) => {
      to = position_added(before, change)
      prove every at, now in after.passages {
        at == to or has_no_new_joins(before.passages[if at < to { at } else { at - 1 }], now)
      }
    }
    :split(new_break) => {
      (split_at, _) = position_of_split(before, new_break, change.seen)
      added = after.passages.size - before.passages.size
      prove every at, now in after.passages {
        has_no_new_joins(before.passages[if at <= split_at { at } else { at - added }], now)
      }
    }
    :insert(_, _)
      | :erase(_)
      | :join(_)
      | :add_scene(_, _)
      | :move_scene(_, _)
      | :cut_scene(_, _) => {}
  }
}

proof fn seam_is_closed(chapter: Chapter, change: Edit, names: [PassageId], at: Int) {
  require can_join(chapter.passages, names, change.seen), 0 <= at < chapter.passages.size
  require seams_of(chapter, names, change.seen).has(at)
  claim every name in chapter.passages[at].names {
    name == chapter.passages[at].written_by
      or closings_by(chapter, change.id, change.seen, names)
        .any(each => each.split == name and each.join == change.id)
  }

  prove every closing in closings_at(chapter.passages[at], change.id, change.seen) {
    closings_by(chapter, change.id, change.seen, names).has(closing)
  }
}

proof fn edit_is_recorded(before: Chapter, after: Chapter, log: [Edit], change: Edit) {
  require is_recorded(before, log), is_applied(before, after, change)
  claim is_recorded(after, log + [change])

  if change.action is :join(names) {
    added = closings_by(before, change.id, change.seen, names)
    prove every closing in added {
      closing.join == change.id and closing.was_seen == is_seen(closing.split, change.seen)
    }

    prove every at, passage in after.passages {
      has_closings(passage, after.closings, log + [change])
    } by {
      if can_join(before.passages, names, change.seen)
          and seams_of(before, names, change.seen).has(at) {
        seam_is_closed(before, change, names, at)
      }
    }
  } else {
    others_join_nothing(before, after, change)
  }
}

proof fn replay_is_recorded(log: [Edit], size: Int) {
  require 0 <= size <= log.size
  decreases size
  claim if replayed(log[..size]) is some(chapter) { is_recorded(chapter, log[..size]) }

  if size > 0 { turn_has_two_steps(log, size - 1) }
  if size > 0 and replayed(log[..size]) is some(after) and met_at(log, size - 1) is some(before) {
    replay_is_recorded(log, size - 1)
    edit_is_recorded(before, after, log[..size - 1], log[size - 1])
  }
}
