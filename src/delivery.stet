// Lemmas for rule 5 of NOTES.md, about the edits on a disk and all those that the circle has made.
import ./causality {
  all_follow, are_ready, are_same_edits, builds_on, can_follow, is_backed, is_causal, is_for_circle,
  is_history, is_real, is_saved_in_turn, is_subset, reaches, reaches_all,
}
import ./edits { Edit, Version, is_seen, is_within }
import ./node { Message, Node, circle_size }
import ./replica { is_in_order }

// If one announcement and its reply get through, the node that announced has every edit of the
// other's, or a later one by the same writer. By `has_no_gaps`, it then has the edit itself.
pub fn one_exchange_catches_up(
  edit behind: Node,
  edit ahead: Node,
  history: ProofOnly<List<Edit>>,
  disk: ProofOnly<List<Edit>>,
) {
  proved require is_history(history, circle_size(ahead)), circle_size(behind) == circle_size(ahead)
  proved require is_saved_in_turn(disk, circle_size(ahead)),
    is_subset(disk, history),
    are_same_edits(ahead.replica.log, disk)
  claim every change in old ahead.replica.log {
    reaches(behind.replica.log, change.id.writer, change.id.time)
  }

  proof reply_is_ready(history, disk, ahead.replica.log, behind.replica.log, behind.replica.version)
  announcement = Message { from: behind.writer, to: ahead.writer, body: :have(behind.version()) }
  if ahead.receive(announcement).send is [reply] { _ = behind.receive(reply) }
}

proof fn reply_is_ready(
  history: [Edit],
  disk: [Edit],
  log: [Edit],
  behind: [Edit],
  version: Version,
) {
  require is_history(history, version.times.size),
    is_saved_in_turn(disk, version.times.size),
    is_subset(disk, history)
  require are_same_edits(log, disk), is_in_order(log), is_real(behind, version)
  claim are_ready(behind, log.filter(change => not is_seen(change.id, version)))

  has_no_gaps(history, disk, version.times.size)
  missing = log.filter(change => not is_seen(change.id, version))
  prove is_in_order(missing)
  prove every change in log { is_real(log, change.seen) }
  prove every at, change in missing {
    every earlier in missing {
      if earlier.id.time < change.id.time { missing[..at].has(earlier) }
    }
  }

  prove every at, change in missing { reaches_all(behind + missing[..at], change.seen) }
}

// A disk that has some edit of a writer's has all their earlier ones too.
pub proof fn has_no_gaps(history: [Edit], disk: [Edit], writers: Int) {
  require is_history(history, writers), is_saved_in_turn(disk, writers), is_subset(disk, history)
  decreases disk.size
  claim every change in history {
    if reaches(disk, change.id.writer, change.id.time) { disk.has(change) }
  }

  if disk.size > 0 { has_no_gaps(history, disk[..disk.size - 1], writers) }
}

// A disk is still in order after any number of the edits that its node has gained are saved.
pub proof fn prefix_is_saved_in_turn(
  disk: [Edit],
  log: [Edit],
  gained: [Edit],
  kept: Int,
  writers: Int,
) {
  require is_saved_in_turn(disk, writers), are_same_edits(log, disk), all_follow(log, gained)
  require 0 <= kept <= gained.size, every change in gained { is_for_circle(change, writers) }
  claim is_saved_in_turn(disk + gained[..kept], writers)
}

// A writer whose disk has all their own edits can't reuse an id.
pub proof fn act_extends_history(
  history: [Edit],
  disk: [Edit],
  log: [Edit],
  made: Edit,
  writers: Int,
) {
  require is_history(history, writers), is_saved_in_turn(disk, writers), is_subset(disk, history)
  require are_same_edits(log, disk),
    every change in history { change.id.writer != made.id.writer or disk.has(change) }
  require is_for_circle(made, writers), can_follow(log, made), is_real(log, made.seen)
  require every time in made.seen.times { time < made.id.time }
  require every change in log { is_seen(change.id, made.seen) }
  claim is_history(history + [made], writers) and is_saved_in_turn(disk + [made], writers)
}

// An edit that needs only what's on its writer's disk builds on the circle's edits.
pub proof fn act_keeps_causal(history: [Edit], disk: [Edit], made: Edit, writers: Int) {
  require is_history(history + [made], writers), is_history(history, writers), is_causal(history)
  require is_saved_in_turn(disk, writers), is_subset(disk, history), is_backed(disk, made.action)
  require every change in history {
    change.id.writer != made.id.writer or change.id.time < made.id.time
  }

  require is_real(disk, made.seen), every time in made.seen.times { time >= 0 }
  require every change in disk { is_seen(change.id, made.seen) }
  claim is_causal(history + [made])

  has_no_gaps(history, disk, writers)
  prove every change in history { not is_seen(made.id, change.seen) }
  prove every change in disk { is_within(change.seen, made.seen) }
  prove builds_on(history + [made], made)
  prove every change in history { builds_on(history + [made], change) }
}

// A node's log has all that its edits build on.
pub proof fn log_is_causal(history: [Edit], disk: [Edit], log: [Edit], writers: Int) {
  require is_history(history, writers), is_causal(history)
  require is_saved_in_turn(disk, writers), is_subset(disk, history), are_same_edits(log, disk)
  claim is_causal(log)

  has_no_gaps(history, disk, writers)
  prove every change in disk {
    every maker in history {
      if is_seen(maker.id, change.seen) { disk.has(maker) }
    }
  }
}
