// Rule 11 of NOTES.md, proved for a whole log of edits: no heading is lost or doubled, and no two
// share a title.
import ./chapter {
  Chapter, Passage, is_applied, is_scene_added, landing_of, position_added, position_of_split,
  settled_by, times_titled, title_of, unpack_move,
}
import ./edits { Edit, EditId }
import ./replica { met_at, replayed, turn_has_two_steps }

pub spec fn adds_heading(change: Edit, id: EditId) -> Bool {
  change.id == id and change.action is :divide(_, _) | :add_scene(_, _)
}

pub spec fn times_headed(passages: [Passage], id: EditId) -> Int {
  passages.count(passage => passage.title is not none and passage.written_by == id)
}

pub proof fn headings_are_kept(log: [Edit], id: EditId, title: Text) {
  decreases log.size
  claim if replayed(log) is some(chapter) {
    times_headed(chapter.passages, id) == log.count(change => adds_heading(change, id))
      and times_titled(chapter.passages, title) <= 1
  }

  if log.last() is some(change)
      and replayed(log) is some(after)
      and replayed(log[..log.size - 1]) is some(before)
      and met_at(log, log.size - 1) is some(met) {
    headings_are_kept(log[..log.size - 1], id, title)
    reordered_headings(met.passages, before.passages, id, title)
    edit_keeps_headings(met, after, change, id, title)
  }
}

proof fn same_headings(one: [Passage], other: [Passage], id: EditId, title: Text) {
  require one.size == other.size,
    every at, passage in one {
      other[at].title == passage.title
        and other[at].cut_by == passage.cut_by
        and other[at].written_by == passage.written_by
    }

  claim times_headed(one, id) == times_headed(other, id)
  claim times_titled(one, title) == times_titled(other, title)
}

proof fn edit_keeps_headings(
  before: Chapter,
  after: Chapter,
  change: Edit,
  id: EditId,
  title: Text,
) {
  require is_applied(before, after, change), times_titled(before.passages, title) <= 1
  claim times_headed(after.passages, id)
    == times_headed(before.passages, id) + Int(adds_heading(change, id))
  claim times_titled(after.passages, title) <= 1

  match change.action {
    :write(_, _, _) | :divide(_, _) => {
      to = position_added(before, change)
      same_headings(before.passages, after.passages.without(to), id, title)
    }
    :split(new_break) => {
      (split_at, _) = position_of_split(before, new_break, change.seen)
      is_new = after.passages.size > before.passages.size
      same_headings(
        before.passages,
        if is_new { after.passages.without(split_at + 1) } else { after.passages },
        id,
        title,
      )
    }
    :move(selection, destination) => {
      landing = landing_of(before, destination.gap, change.seen)
      unpack_move(before, after, change.id, change.seen, selection, landing)
      settled = settled_by(before.passages, change.id, change.seen, selection, landing)
      same_headings(before.passages, settled, id, title)
    }
    :insert(_, _) | :erase(_) | :join(_) =>
      same_headings(before.passages, after.passages, id, title)
    :add_scene(_, wanted) => scene_adds_heading(before, after, change, wanted, id, title)
    :cut_scene(_, _) => {}
    :move_scene(_, _) => reordered_headings(after.passages, before.passages, id, title)
  }
}

proof fn reordered_headings(one: [Passage], other: [Passage], id: EditId, title: Text) {
  require is_permutation(one, other)
  claim times_headed(one, id) == times_headed(other, id)
  claim times_titled(one, title) == times_titled(other, title)
}

proof fn scene_adds_heading(
  before: Chapter,
  after: Chapter,
  change: Edit,
  wanted: Text,
  id: EditId,
  title: Text,
) {
  require is_scene_added(before, after, change.id, wanted),
    times_titled(before.passages, title) <= 1
  claim times_headed(after.passages, id) == times_headed(before.passages, id) + Int(change.id == id)
  claim times_titled(after.passages, title) <= 1

  prove every heading in after.passages {
    if is_permutation(after.passages, before.passages + [heading]) {
      times_headed(after.passages, id)
          == times_headed(before.passages, id)
            + Int(heading.title is not none and heading.written_by == id)
        and times_titled(after.passages, title)
          == times_titled(before.passages, title) + Int(title_of(heading) == title)
    }
  } by {
    reordered_headings(after.passages, before.passages + [heading], id, title)
  }
}

pub spec fn cuts(change: Edit, heading: Passage) -> Bool {
  change.action is :cut_scene(name, _) and heading.names.has(name)
}

// Each cut that hides this heading is one of the log's, and names it.
pub spec fn has_real_cuts(heading: Passage, log: [Edit]) -> Bool {
  every cut in heading.cut_by {
    log.any(change => change.id == cut and cuts(change, heading))
  }
}

// A heading only leaves the page if somebody cuts its scene.
pub proof fn only_cuts_hide_headings(log: [Edit], size: Int) {
  require 0 <= size <= log.size
  decreases size
  claim if replayed(log[..size]) is some(chapter) {
    every passage in chapter.passages { has_real_cuts(passage, log) }
  }

  if size > 0 {
    turn_has_two_steps(log, size - 1)
    only_cuts_hide_headings(log, size - 1)
    if replayed(log[..size]) is some(after) and met_at(log, size - 1) is some(met) {
      edit_hides_no_other(met, after, log, log[size - 1])
    }
  }
}

proof fn edit_hides_no_other(before: Chapter, after: Chapter, log: [Edit], change: Edit) {
  require is_applied(before, after, change), log.has(change)
  require every passage in before.passages { has_real_cuts(passage, log) }
  claim every passage in after.passages { has_real_cuts(passage, log) }

  match change.action {
    :move(selection, destination) => {
      landing = landing_of(before, destination.gap, change.seen)
      unpack_move(before, after, change.id, change.seen, selection, landing)
    }
    :write(_, _, _) | :divide(_, _) => {
      to = position_added(before, change)
      prove every at, now in after.passages {
        at == to
          or now == Passage {
            ..before.passages[if at < to { at } else { at - 1 }],
            joined_by: now.joined_by,
          }
      }
    }
    :split(new_break) => {
      (split_at, _) = position_of_split(before, new_break, change.seen)
      added = after.passages.size - before.passages.size
      prove every at, now in after.passages {
        was = before.passages[if at <= split_at { at } else { at - added }]
        now.cut_by.size == 0 or (now.cut_by == was.cut_by and was.names.is_prefix_of(now.names))
      }
    }
    else => {}
  }
}
