// Rule 11 of NOTES.md, proved for a whole log of edits: no heading is lost or doubled, and no two
// share a title.
import ./chapter {
  Chapter, Passage, carried_by, is_applied, is_moved, is_scene_added, marked, moves_of_gap,
  named_by, place_of_cut, position_below, times_titled,
}
import ./edits { Edit, EditId, Gap, Selection }
import ./replica { replayed }

pub spec fn adds_heading(change: Edit, id: EditId) -> Bool {
  change.id == id and change.action is :divide(_, _) | :add_scene(_, _)
}

pub spec fn times_headed(passages: [Passage], id: EditId) -> Int {
  passages.count(passage => passage.title is not none and passage.written_by == id)
}

pub proof fn headings_are_kept(log: [Edit], id: EditId, title: Text) {
  decreases log.size
  claim if replayed(log) is some(chapter) {
    times_headed(chapter.passages, id) == log.count(change => adds_heading(change, id))
      and times_titled(chapter.passages, title) <= 1
  }

  if log.last() is some(change)
      and replayed(log) is some(after)
      and replayed(log[..log.size - 1]) is some(before) {
    headings_are_kept(log[..log.size - 1], id, title)
    edit_keeps_headings(before, after, change, id, title)
  }
}

proof fn same_headings(one: [Passage], other: [Passage], id: EditId, title: Text) {
  require one.size == other.size,
    every at, passage in one {
      other[at].title == passage.title and other[at].written_by == passage.written_by
    }

  claim times_headed(one, id) == times_headed(other, id)
  claim times_titled(one, title) == times_titled(other, title)
}

proof fn edit_keeps_headings(
  before: Chapter,
  after: Chapter,
  change: Edit,
  id: EditId,
  title: Text,
) {
  require is_applied(before, after, change), times_titled(before.passages, title) <= 1
  claim times_headed(after.passages, id)
    == times_headed(before.passages, id) + Int(adds_heading(change, id))
  claim times_titled(after.passages, title) <= 1

  match change.action {
    :write(gap, _) | :divide(gap, _) => {
      to = position_below(before, gap, change.seen)
      same_headings(before.passages, after.passages.without(to), id, title)
    }
    :split(first) => {
      (cut, _) = place_of_cut(before.passages, first, change.seen, :words)
      is_new = after.passages.size > before.passages.size
      same_headings(
        before.passages,
        if is_new { after.passages.without(cut + 1) } else { after.passages },
        id,
        title,
      )
    }
    :move(selection, gap) => move_keeps_headings(before, after, change, selection, gap, id, title)
    :insert(_, _) | :erase(_) | :join(_) =>
      same_headings(before.passages, after.passages, id, title)
    :add_scene(_, wanted) => scene_adds_heading(before, after, change, wanted, id, title)
    :cut_scene(_, _) => {}
    :move_scene(_, _) => reordered_headings(after.passages, before.passages, id, title)
  }
}

proof fn move_keeps_headings(
  before: Chapter,
  after: Chapter,
  change: Edit,
  selection: Selection,
  gap: Gap,
  id: EditId,
  title: Text,
) {
  require is_moved(before, after, change.id, change.seen, selection, gap)
  claim times_headed(after.passages, id) == times_headed(before.passages, id)
  claim times_titled(after.passages, title) == times_titled(before.passages, title)

  if after.passages != before.passages {
    named = named_by(before.passages, selection.passages, change.seen)
    carried = carried_by(before.passages, named, change.seen)
    to = position_below(before, gap, change.seen)
    moves = moves_of_gap(before, gap, change.seen)
    settled = marked(before.passages, change.id, named, carried, to, moves)
    same_headings(before.passages, settled, id, title)
  }
}

proof fn reordered_headings(one: [Passage], other: [Passage], id: EditId, title: Text) {
  require is_permutation(one, other)
  claim times_headed(one, id) == times_headed(other, id)
  claim times_titled(one, title) == times_titled(other, title)
}

proof fn scene_adds_heading(
  before: Chapter,
  after: Chapter,
  change: Edit,
  wanted: Text,
  id: EditId,
  title: Text,
) {
  require is_scene_added(before, after, change.id, wanted),
    times_titled(before.passages, title) <= 1
  claim times_headed(after.passages, id) == times_headed(before.passages, id) + Int(change.id == id)
  claim times_titled(after.passages, title) <= 1

  prove every heading in after.passages {
    if is_permutation(after.passages, before.passages + [heading]) {
      times_headed(after.passages, id)
          == times_headed(before.passages, id)
            + Int(heading.title is not none and heading.written_by == id)
        and times_titled(after.passages, title)
          == times_titled(before.passages, title) + Int(heading.title == title)
    }
  } by {
    reordered_headings(after.passages, before.passages + [heading], id, title)
  }
}
