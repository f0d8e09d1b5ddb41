// Rule 4 of NOTES.md, proved for a whole log of edits: of two overlapping moves, one is overruled.
import ./causality { is_causal }
import ./chapter {
  Chapter, Landing, Passage, can_move, holds, is_applied, is_listed, is_moved, is_outlined,
  is_taken, landing_of, named_by, only_parts, outline_name, position_added, position_of_split,
  scene_landing, settled_by, unpack_move, was_joined_by,
}
import ./edits { Edit, EditId, LetterId, SceneGap, Selection, Version, is_seen, is_within }
import ./replica { is_in_order, met_at, replayed, turn_has_two_steps }
import ./soundness { holders, is_next, replay_is_sound }

// The move names the passage that has this letter, or one that the passage is a piece of.
pub spec fn takes(passages: [Passage], change: Edit, letter: LetterId) -> Bool {
  change.action is :move(selection, _) and any at, passage in passages {
    named_by(passages, selection.passages, change.seen)[at] and holds(passage, letter)
  }
}

// If two moves take the same letter, and the later one's writer hadn't seen the earlier, then one
// of them is listed as overruled. That's so whatever other edits come between and after them.
pub proof fn overlapping_moves_never_both_stand(
  log: [Edit],
  first: Int,
  second: Int,
  letter: LetterId,
) {
  require is_in_order(log), is_causal(log), 0 <= first < second < log.size
  require not is_seen(log[first].id, log[second].seen)
  require met_at(log, first) is some(chapter) and takes(chapter.passages, log[first], letter)
  require met_at(log, second) is some(chapter) and takes(chapter.passages, log[second], letter)
  claim if replayed(log) is some(last) {
    is_listed(last, log[first].id) or is_listed(last, log[second].id)
  }

  mark_lasts(log, first, second, letter, second)
  replay_is_sound(log, second)
  if replayed(log) is not none {
    turn_has_two_steps(log, second)
    stays_listed(log, second + 1, log.size)
    if met_at(log, second) is some(before)
        and replayed(log[..second + 1]) is some(after)
        and is_marked(before.passages, letter, log[second].seen) {
      mark_overrules(before, after, log[second], letter)
    }
  }
}

// A move that isn't in `seen` has taken the passage that has this letter.
spec fn is_marked(passages: [Passage], letter: LetterId, seen: Version) -> Bool {
  any passage in passages { holds(passage, letter) and is_taken(passage, seen) }
}

proof fn stays_listed(log: [Edit], early: Int, late: Int) {
  require 0 <= early <= late <= log.size
  decreases late
  claim if replayed(log[..late]) is some(after) {
    replayed(log[..early]) is some(before) and before.overruled.is_prefix_of(after.overruled)
  }

  if late > 0 { turn_has_two_steps(log, late - 1) }
  if early < late
      and replayed(log[..late]) is some(after)
      and met_at(log, late - 1) is some(before) {
    stays_listed(log, early, late - 1)
  }
}

proof fn mark_lasts(log: [Edit], first: Int, second: Int, letter: LetterId, size: Int) {
  require is_in_order(log), is_causal(log), 0 <= first < size <= second < log.size
  require not is_seen(log[first].id, log[second].seen)
  require met_at(log, first) is some(chapter) and takes(chapter.passages, log[first], letter)
  decreases size
  claim if replayed(log[..size]) is some(after) {
    is_listed(after, log[first].id) or is_marked(after.passages, letter, log[second].seen)
  }

  turn_has_two_steps(log, size - 1)
  if replayed(log[..size]) is some(after) and met_at(log, size - 1) is some(before) {
    if size == first + 1 {
      move_marks(before, after, log[first], letter, log[second].seen)
    } else {
      mark_lasts(log, first, second, letter, size - 1)
      replay_is_sound(log, size - 1)
      if is_marked(before.passages, letter, log[second].seen) {
        edit_keeps_mark(before, after, log[size - 1], letter, log[second].seen)
      }
    }
  }
}

proof fn move_marks(
  before: Chapter,
  after: Chapter,
  change: Edit,
  letter: LetterId,
  seen: Version,
) {
  require is_applied(before, after, change), takes(before.passages, change, letter)
  require not is_seen(change.id, seen)
  claim is_listed(after, change.id) or is_marked(after.passages, letter, seen)

  prove every at, passage in before.passages {
    if change.action is :move(selection, _)
        and named_by(before.passages, selection.passages, change.seen)[at] {
      is_listed(after, change.id) or any moved in after.passages {
        moved.letters == passage.letters and moved.moved_by == change.id
      }
    }
  } by {
    move_keeps(before, after, change, at)
  }
}

// Where a move leaves the passage that was at this position.
proof fn move_keeps(before: Chapter, after: Chapter, change: Edit, at: Int) {
  require is_applied(before, after, change), 0 <= at < before.passages.size
  claim if change.action is :move(selection, _) {
    passage = before.passages[at]
    is_named = named_by(before.passages, selection.passages, change.seen)[at]
    (is_listed(after, change.id) and after.passages == before.passages)
      or (not (is_named and is_taken(passage, change.seen)) and any moved in after.passages {
        moved.letters == passage.letters
          and moved.moved_by == if is_named { change.id } else { passage.moved_by }
      })
  }

  if change.action is :move(selection, destination) {
    landing = landing_of(before, destination.gap, change.seen)
    unpack_move(before, after, change.id, change.seen, selection, landing)
  }
}

proof fn mark_overrules(before: Chapter, after: Chapter, change: Edit, letter: LetterId) {
  require is_applied(before, after, change), takes(before.passages, change, letter)
  require is_marked(before.passages, letter, change.seen), holders(before.passages, letter) <= 1
  claim is_listed(after, change.id)
}

// Each letter of `passage` is in some passage afterwards that has the same mark, unless this edit
// is a move that had seen that mark and leaves its own.
spec fn hands_on(passage: Passage, after: [Passage], change: Edit, letter: LetterId) -> Bool {
  any heir in after {
    holds(heir, letter)
      and (heir.moved_by == passage.moved_by
        or (heir.moved_by == change.id and not is_taken(passage, change.seen)))
  }
}

proof fn edit_hands_on(before: Chapter, after: Chapter, change: Edit, at: Int, letter: LetterId) {
  require is_next(before.passages, change), is_applied(before, after, change)
  require 0 <= at < before.passages.size, holds(before.passages[at], letter)
  claim hands_on(before.passages[at], after.passages, change, letter)

  if change.action is :move(_, _) { move_keeps(before, after, change, at) }
}

proof fn edit_keeps_mark(
  before: Chapter,
  after: Chapter,
  change: Edit,
  letter: LetterId,
  seen: Version,
) {
  require is_next(before.passages, change), is_applied(before, after, change)
  require is_marked(before.passages, letter, seen)
  require not is_seen(change.id, seen) or is_within(change.seen, seen)
  claim is_marked(after.passages, letter, seen)

  prove every at, passage in before.passages {
    if holds(passage, letter) { hands_on(passage, after.passages, change, letter) }
  } by {
    edit_hands_on(before, after, change, at, letter)
  }
}

// Each edit's id is only used for what that edit is, and a move that has left its mark stands.
spec fn is_accounted(chapter: Chapter, log: [Edit]) -> Bool {
  (every ruling in chapter.overruled {
    log.any(change => change.id == ruling.id)
      and if ruling.reason is :overlaps(winner) { stands(chapter, log, winner) } else { true }
  })
    and (every passage in chapter.passages { has_real_marks(passage, chapter, log) })
    and every scene in chapter.outline { has_real_marks(scene, chapter, log) }
}

spec fn has_real_marks(passage: Passage, chapter: Chapter, log: [Edit]) -> Bool {
  (every join in passage.joined_by { is_join(log, join) })
    and if passage.moved_by is some(move) { stands(chapter, log, move) } else { true }
}

spec fn is_join(log: [Edit], id: EditId) -> Bool {
  any change in log { change.id == id and change.action is :join(_) }
}

pub spec fn is_move(change: Edit) -> Bool { change.action is :move(_, _) | :move_scene(_, _) }

// It's one of the log's moves, and isn't listed as overruled.
pub spec fn stands(chapter: Chapter, log: [Edit], id: EditId) -> Bool {
  log.any(change => change.id == id and is_move(change)) and not is_listed(chapter, id)
}

// A move that's said to overlap another has lost to one that stands.
pub proof fn winners_stand(log: [Edit]) {
  require is_in_order(log), is_causal(log)
  claim if replayed(log) is some(chapter) {
    every ruling in chapter.overruled {
      if ruling.reason is :overlaps(winner) { stands(chapter, log, winner) }
    }
  }

  replay_is_accounted(log, log.size)
}

spec fn was_moved_by(chapter: Chapter, move: EditId) -> Bool {
  chapter.passages.any(passage => passage.moved_by == move)
    or chapter.outline.any(scene => scene.moved_by == move)
}

// The only marks that an edit adds are its own.
spec fn inherits(passage: Passage, before: Chapter, after: Chapter, change: Edit) -> Bool {
  (every join in passage.joined_by {
    was_joined_by(before.passages, join) or (join == change.id and change.action is :join(_))
  })
    and if passage.moved_by is some(move) {
      was_moved_by(before, move)
        or (move == change.id and is_move(change) and only_parts(before, after))
    } else {
      true
    }
}

// An edit either overrules joins that were there, or is itself overruled.
spec fn rules_fairly(before: Chapter, after: Chapter, change: Edit) -> Bool {
  only_parts(before, after) or every ruling in after.overruled {
    before.overruled.has(ruling)
      or (ruling.id == change.id
        and if ruling.reason is :overlaps(winner) { was_moved_by(before, winner) } else { true })
  }
}

spec fn leaves_own_marks(before: Chapter, after: Chapter, change: Edit) -> Bool {
  rules_fairly(before, after, change)
    and every passage in after.passages { inherits(passage, before, after, change) }
}

proof fn move_leaves_own_marks(
  before: Chapter,
  after: Chapter,
  change: Edit,
  selection: Selection,
  landing: Landing,
) {
  require is_move(change), is_moved(before, after, change.id, change.seen, selection, landing)
  claim leaves_own_marks(before, after, change)

  unpack_move(before, after, change.id, change.seen, selection, landing)
  if can_move(before.passages, change.seen, selection, landing) {
    settled = settled_by(before.passages, change.id, change.seen, selection, landing)
    prove every at, passage in settled { inherits(passage, before, after, change) }
  }
}

proof fn edit_leaves_own_marks(before: Chapter, after: Chapter, change: Edit) {
  require is_next(before.passages, change), is_applied(before, after, change)
  claim leaves_own_marks(before, after, change)

  match change.action {
    :move(selection, destination) => {
      landing = landing_of(before, destination.gap, change.seen)
      move_leaves_own_marks(before, after, change, selection, landing)
    }
    :move_scene(_, _) => outline_inherits(before, after, change)
    :write(_, _, _) | :divide(_, _) => {
      to = position_added(before, change)
      prove every at, passage in after.passages {
        at == to
          or (before.passages.get(if at < to { at } else { at - 1 }) is some(was)
            and passage.moved_by == was.moved_by
            and (passage.joined_by == was.joined_by or passage.joined_by.size == 0))
      }
    }
    :split(new_break) => {
      (split_at, _) = position_of_split(before, new_break, change.seen)
      prove only_parts(before, after)
      prove every at, heir in after.passages {
        before.passages.get(
          if at <= split_at or after.passages.size == before.passages.size { at } else { at - 1 }
        ) is some(was)
          and heir.moved_by == was.moved_by
          and (heir.joined_by == was.joined_by or heir.joined_by.size == 0)
      }
    }
    :insert(_, _) | :erase(_) | :join(_) | :add_scene(_, _) | :cut_scene(_, _) => {}
  }
}

proof fn outline_inherits(before: Chapter, after: Chapter, change: Edit) {
  require is_outlined(before, after, change)
  claim every scene in after.outline { inherits(scene, before, after, change) }
  claim if change.action is :move_scene(_, _) { rules_fairly(before, after, change) }

  match change.action {
    :move_scene(heading, gap) => {
      selection = Selection { passages: [outline_name(before, heading)], letters: [] }
      move_leaves_own_marks(
        before.in_outline(),
        after.in_outline(),
        change,
        selection,
        scene_landing(before, gap, change.seen),
      )
    }
    :add_scene(last, _) => {
      to = scene_landing(before, SceneGap { above: last, below: none }, change.seen).to
      prove every at, scene in after.outline {
        scene.moved_by
          == if at == to {
            none
          } else {
            before.outline[if at < to { at } else { at - 1 }].moved_by
          }
      }
    }
    else => {}
  }
}

proof fn edit_is_accounted(before: Chapter, after: Chapter, log: [Edit], change: Edit) {
  require is_accounted(before, log), leaves_own_marks(before, after, change)
  require every scene in after.outline { inherits(scene, before, after, change) }
  require every one in log {
    one.id != change.id and every other in log { other == one or other.id != one.id }
  }

  claim is_accounted(after, log + [change])
}

proof fn replay_is_accounted(log: [Edit], size: Int) {
  require is_in_order(log), is_causal(log), 0 <= size <= log.size
  decreases size
  claim if replayed(log[..size]) is some(chapter) { is_accounted(chapter, log[..size]) }

  if size > 0 { turn_has_two_steps(log, size - 1) }
  if size > 0 and replayed(log[..size]) is some(after) and met_at(log, size - 1) is some(before) {
    replay_is_accounted(log, size - 1)
    replay_is_sound(log, size - 1)
    edit_leaves_own_marks(before, after, log[size - 1])
    outline_inherits(before, after, log[size - 1])
    edit_is_accounted(before, after, log[..size - 1], log[size - 1])
  }
}
