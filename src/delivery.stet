// Lemmas for rule 5 of NOTES.md, about the edits on a disk and all those that the circle has made.
import ./causality {
  all_follow, are_same_edits, can_follow, is_for_circle, is_history, is_real, is_saved_in_turn,
  is_subset, reaches,
}
import ./edits { Edit, is_seen }

// A disk that has some edit of a writer's has all their earlier ones too.
pub proof fn has_no_gaps(history: [Edit], disk: [Edit], writers: Int) {
  require is_history(history, writers), is_saved_in_turn(disk, writers), is_subset(disk, history)
  decreases disk.size
  claim every change in history {
    if reaches(disk, change.id.writer, change.id.time) { disk.has(change) }
  }

  if disk.size > 0 { has_no_gaps(history, disk[..disk.size - 1], writers) }
}

// A disk is still in order after any number of the edits that its node has gained are saved.
pub proof fn prefix_is_saved_in_turn(
  disk: [Edit],
  log: [Edit],
  gained: [Edit],
  kept: Int,
  writers: Int,
) {
  require is_saved_in_turn(disk, writers), are_same_edits(log, disk), all_follow(log, gained)
  require 0 <= kept <= gained.size, every change in gained { is_for_circle(change, writers) }
  claim is_saved_in_turn(disk + gained[..kept], writers)

  prove every at, change in gained { can_follow(disk + gained[..at], change) }
}

// A writer whose disk has all their own edits can't reuse an id.
pub proof fn act_extends_history(
  history: [Edit],
  disk: [Edit],
  log: [Edit],
  made: Edit,
  writers: Int,
) {
  require is_history(history, writers), is_saved_in_turn(disk, writers), is_subset(disk, history)
  require are_same_edits(log, disk),
    every change in history { change.id.writer != made.id.writer or disk.has(change) }
  require is_for_circle(made, writers), can_follow(log, made), is_real(log, made.seen)
  require every time in made.seen.times { time < made.id.time }
  require every change in log { is_seen(change.id, made.seen) }
  claim is_history(history + [made], writers) and is_saved_in_turn(disk + [made], writers)

  prefix_is_saved_in_turn(disk, log, [made], 1, writers)
}
