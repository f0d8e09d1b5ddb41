// What it means for edits to build on one another. This is only for claims.
import ./edits { Action, Edit, Gap, LetterId, PassageId, Version, is_seen, is_within }

pub spec fn types(change: Edit, letter: LetterId) -> Bool {
  match change.action {
    :write(_, _, text) | :insert(_, text) =>
      letter.typed_by == change.id and 0 <= letter.index < text.size
    :erase(_)
      | :split(_)
      | :join(_)
      | :move(_, _)
      | :divide(_, _)
      | :add_scene(_, _)
      | :move_scene(_, _)
      | :cut_scene(_, _) => false
  }
}

pub spec fn begins(change: Edit, passage: PassageId) -> Bool {
  passage == change.id
    and change.action is :write(_, _, _) | :split(_) | :divide(_, _) | :add_scene(_, _)
}

// Whether an action has to find this letter. An erasure skips any that it doesn't find.
pub spec fn needs_letter(action: Action, letter: LetterId) -> Bool {
  match action {
    :insert(place, _) => place.letter == letter
    :split(new_break) => new_break.letter == letter
    :write(_, _, _)
      | :erase(_)
      | :join(_)
      | :move(_, _)
      | :divide(_, _)
      | :add_scene(_, _)
      | :move_scene(_, _)
      | :cut_scene(_, _) => false
  }
}

pub spec fn borders(gap: Gap, passage: PassageId) -> Bool {
  gap.above == passage or gap.below == passage or gap.scene == passage
}

pub spec fn needs_passage(action: Action, passage: PassageId) -> Bool {
  match action {
    :write(destination, _, _) => borders(destination.gap, passage)
    :divide(gap, _) => borders(gap, passage)
    :join(passages) => passages.has(passage)
    :move(selection, destination) =>
      selection.passages.has(passage) or borders(destination.gap, passage)
    :add_scene(last, _) => last == passage
    :move_scene(heading, gap) => heading == passage or gap.above == passage or gap.below == passage
    :cut_scene(heading, _) => heading == passage
    :insert(_, _) | :erase(_) | :split(_) => false
  }
}

// Every letter and passage that an action needs was made by one of these edits.
pub spec fn is_backed(log: [Edit], action: Action) -> Bool {
  (every letter: LetterId {
    if needs_letter(action, letter) { log.any(maker => types(maker, letter)) }
  })
    and every passage: PassageId {
      if needs_passage(action, passage) { log.any(maker => begins(maker, passage)) }
    }
}

// Every letter and passage that an edit needs was made by one of these edits that its writer had
// seen. Its writer had also seen all that those had, and its time is later than theirs.
pub spec fn builds_on(log: [Edit], change: Edit) -> Bool {
  (every time in change.seen.times { time < change.id.time })
    and (every letter: LetterId {
      if needs_letter(change.action, letter) {
        any maker in log { types(maker, letter) and is_seen(maker.id, change.seen) }
      }
    })
    and (every passage: PassageId {
      if needs_passage(change.action, passage) {
        any maker in log { begins(maker, passage) and is_seen(maker.id, change.seen) }
      }
    })
    and every other in log {
      if is_seen(other.id, change.seen) { is_within(other.seen, change.seen) }
    }
}

pub spec fn is_causal(log: [Edit]) -> Bool {
  every change in log { builds_on(log, change) }
}

// The log has an edit by this writer that's at least as late as this time.
pub spec fn reaches(log: [Edit], writer: Int, time: Int) -> Bool {
  any change in log { change.id.writer == writer and time <= change.id.time }
}

pub spec fn reaches_all(log: [Edit], version: Version) -> Bool {
  every writer, time in version.times { time <= 0 or reaches(log, writer, time) }
}

pub spec fn is_for_circle(change: Edit, writers: Int) -> Bool {
  change.id.writer < writers and change.id.time > 0 and change.seen.times.size == writers
}

// The edit is new to the log, which has all that its writer had seen.
pub spec fn can_follow(log: [Edit], change: Edit) -> Bool {
  not reaches(log, change.id.writer, change.id.time) and reaches_all(log, change.seen)
}

// These edits can be added to the log one after another.
pub spec fn all_follow(log: [Edit], changes: [Edit]) -> Bool {
  every at, change in changes { can_follow(log + changes[..at], change) }
}

// All that each edit's writer had seen is in the log, or comes earlier among these edits.
pub spec fn are_ready(log: [Edit], changes: [Edit]) -> Bool {
  every at, change in changes { reaches_all(log + changes[..at], change.seen) }
}

pub spec fn is_subset(some_edits: [Edit], all_edits: [Edit]) -> Bool {
  every change in some_edits { all_edits.has(change) }
}

pub spec fn are_same_edits(one: [Edit], other: [Edit]) -> Bool {
  is_subset(one, other) and is_subset(other, one)
}

// These are the edits on a disk: each was saved after all that its writer had seen, and only once.
pub spec fn is_saved_in_turn(disk: [Edit], writers: Int) -> Bool {
  all_follow([], disk) and every change in disk { is_for_circle(change, writers) }
}

// Each of the version's times is that of one of these edits.
pub spec fn is_real(edits: [Edit], version: Version) -> Bool {
  every writer, time in version.times {
    time <= 0 or any change in edits { change.id.writer == writer and change.id.time == time }
  }
}

pub spec fn comes_after(later: Edit, earlier: Edit) -> Bool {
  earlier.id.time < later.id.time and is_seen(earlier.id, later.seen)
}

// These are all the edits that a circle has made. Each writer had seen all their own earlier ones,
// so no two share an id.
pub spec fn is_history(edits: [Edit], writers: Int) -> Bool {
  every one in edits {
    is_for_circle(one, writers)
      and is_real(edits, one.seen)
      and (every time in one.seen.times { time < one.id.time })
      and every other in edits {
        one.id.writer != other.id.writer
          or one == other
          or comes_after(one, other)
          or comes_after(other, one)
      }
  }
}
