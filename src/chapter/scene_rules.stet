// What edits have to do to headings and scenes. Like rules.stet, this is only for claims.
part of chapter

// The position in the outline of the scene that has the passage at this position.
pub spec fn scene_number(passages: [Passage], at: Int) -> Int {
  if 0 <= at < passages.size {
    passages[..at + 1].count(passage => passage.title is not none)
  } else {
    0
  }
}

pub spec fn top_of(passages: [Passage], scene: SceneId) -> Int {
  if scene is some(heading) { position_of(passages, heading) + 1 } else { 0 }
}

pub spec fn number_of(passages: [Passage], scene: SceneId) -> Int {
  scene_number(passages, top_of(passages, scene) - 1)
}

pub spec fn has_scene(passages: [Passage], scene: SceneId) -> Bool {
  if scene is some(heading) { has_passage(passages, heading) } else { true }
}

pub spec fn outline_name(chapter: Chapter, scene: SceneId) -> PassageId {
  entry = chapter.outline.get(number_of(chapter.passages, scene)) else return untitled
  entry.names.first() else untitled
}

pub spec fn heading_positions(passages: [Passage]) -> [Int] {
  range_list(0, passages.size).filter(at => passages[at].title is not none)
}

// The position just past the last piece of what a writer saw as one scene.
pub spec fn end_of(chapter: Chapter, scene: SceneId, seen: Version) -> Int {
  opaque

  last = last_piece(chapter.outline, outline_name(chapter, scene), seen)
  heading_positions(chapter.passages).get(last) else chapter.passages.size
}

// A move of paragraphs that this writer hadn't seen has put this scene's heading where it is.
pub spec fn was_displaced(passages: [Passage], number: Int, seen: Version) -> Bool {
  heading_positions(passages).get(number - 1) is some(at)
    and passages.get(at) is some(heading)
    and moves_unseen(heading, seen).size > 0
}

pub spec fn was_vacated(chapter: Chapter, scene: SceneId) -> Bool {
  any vacancy in chapter.vacated { vacancy.heading == scene }
}

pub spec fn lies_in(chapter: Chapter, at: Int, scene: SceneId, seen: Version) -> Bool {
  opaque

  own = scene_number(chapter.passages, at)
  pieces_of(chapter.outline, outline_name(chapter, scene), seen).has(own)
    or was_vacated(chapter, scene)
    or was_divided_from_cut(chapter, own, seen)
    or was_displaced(chapter.passages, own, seen)
    or was_displaced(chapter.passages, number_of(chapter.passages, scene), seen)
}

// The gap's upper side is outside its scene, and its lower side is the end or is still in place.
pub spec fn strays(chapter: Chapter, above: Int, gap: Gap, seen: Version) -> Bool {
  opaque

  if lies_in(chapter, above, gap.scene, seen) or nobody_has_moved(chapter, seen) { return false }
  lower = gap.below else return true
  below = position_of(chapter.passages, lower)
  not is_taken_at(chapter.passages, below, seen) and lies_in(chapter, below, gap.scene, seen)
}

// The title that a passage has on the page.
pub spec fn title_of(passage: Passage) -> Text? {
  if passage.cut_by.size == 0 { passage.title } else { none }
}

pub spec fn times_titled(passages: [Passage], title: Text) -> Int {
  passages.count(passage => title_of(passage) == title)
}

// The heading's title is new, and is the one that its writer wanted unless that's taken.
pub spec fn has_free_title(passages: [Passage], heading: Passage, wanted: Text) -> Bool {
  heading.title is some(title)
    and times_titled(passages, title) == 0
    and (title == wanted or times_titled(passages, wanted) > 0)
}

// Each scene's passages, beginning with the untitled scene's.
pub spec fn scenes_in(passages: [Passage]) -> [[Passage]] {
  claim result.size > 0

  last = passages.last() else return [[]]
  scenes = scenes_in(passages[..passages.size - 1])
  if last.title is not none { return scenes + [[last]] }
  scenes[..scenes.size - 1] + [scenes[scenes.size - 1] + [last]]
}

// Only the order of scenes differs. Each holds just what it did, and the untitled one is on top.
pub spec fn keeps_scenes(before: [Passage], after: [Passage]) -> Bool {
  opaque

  is_permutation(scenes_in(after), scenes_in(before))
    and scenes_in(after)[0] == scenes_in(before)[0]
}

pub spec fn is_gone_for(heading: Passage, seen: Version) -> Bool {
  heading.cut_by.any(cut => is_seen(cut, seen))
}

// At most the order of passages has changed, and no scene is vacated that this writer hadn't seen
// cut.
pub spec fn only_reorders(before: Chapter, after: Chapter, seen: Version) -> Bool {
  is_permutation(after.passages, before.passages)
    and after.overruled == before.overruled
    and after.closings == before.closings
    and after.outline == before.outline
    and every vacancy in after.vacated {
      before.vacated.has(vacancy)
        or before.passages.any(
          heading => heading.names.has(vacancy.heading) and is_gone_for(heading, seen)
        )
    }
}

// Nothing has changed place but headings that this writer had seen cut.
pub spec fn shifts_only_cuts(before: Chapter, after: Chapter, seen: Version) -> Bool {
  only_reorders(before, after, seen)
    and after.passages.filter(passage => not is_gone_for(passage, seen))
      == before.passages.filter(passage => not is_gone_for(passage, seen))
}

pub spec fn has_moved_scene(chapter: Chapter, seen: Version) -> Bool {
  any scene in chapter.outline { moves_unseen(scene, seen).size > 0 }
}

// Adopting leftovers only shifts those headings, unless the edit puts paragraphs in a scene that
// has leftovers, and a scene has meanwhile been moved.
pub spec fn only_adopts(before: Chapter, after: Chapter, change: Edit) -> Bool {
  may_fetch = change.action is :write(gap, _) | :move(_, gap)
    and gap.cut_scenes.size > 0
    and has_moved_scene(before, change.seen)
  only_reorders(before, after, change.seen)
    and (may_fetch or shifts_only_cuts(before, after, change.seen))
}

// This writer had seen a cut of the scene at this position in the outline.
pub spec fn was_seen_cut(passages: [Passage], number: Int, seen: Version) -> Bool {
  heading_positions(passages).get(number - 1) is some(at)
    and passages.get(at) is some(heading)
    and is_gone_for(heading, seen)
}

pub spec fn has_cut_piece(chapter: Chapter, cut: Int, piece: Int, seen: Version) -> Bool {
  was_seen_cut(chapter.passages, cut, seen)
    and chapter.outline.get(cut) is some(scene)
    and scene.names.first() is some(name)
    and pieces_of(chapter.outline, name, seen).has(piece)
}

// The scene at this position is new to this writer, and is a piece of such a scene.
pub spec fn was_divided_from_cut(chapter: Chapter, number: Int, seen: Version) -> Bool {
  number >= 1
    and chapter.outline.get(number) is some(scene)
    and scene.names.first() is some(name)
    and not is_seen(name, seen)
    and any cut in 1..chapter.outline.size { has_cut_piece(chapter, cut, number, seen) }
}

pub spec fn was_cut_missed(chapter: Chapter, heading: Passage, seen: Version) -> Bool {
  any placing in chapter.placings {
    not is_seen(placing.id, seen) and not is_gone_for(heading, placing.seen)
  }
}

// The end of a run of such scenes, and of their unseen pieces. `last` is its end so far. The run
// goes on beyond a newcomer to a piece, or to a scene whose cut was missed, but ends at the scene
// `below`.
pub spec fn last_cut_from(
  chapter: Chapter,
  at: Int,
  below: PassageId?,
  last: PassageId?,
  is_beyond: Bool,
  seen: Version,
) -> PassageId? {
  decreases chapter.outline.size - at

  scene = chapter.outline.get(at) else return last
  id = scene.names.first() else return last
  is_cut = was_seen_cut(chapter.passages, at, seen)
  is_missed = heading_positions(chapter.passages).get(at - 1) is some(top)
    and chapter.passages.get(top) is some(heading)
    and was_cut_missed(chapter, heading, seen)
  if id == below {
    last
  } else if was_divided_from_cut(chapter, at, seen) or (is_cut and (not is_beyond or is_missed)) {
    last_cut_from(chapter, at + 1, below, id, false, seen)
  } else if is_cut or is_newcomer(scene, seen) {
    last_cut_from(chapter, at + 1, below, last, true, seen)
  } else {
    last
  }
}

// The gap between the two scenes, or else directly under the run of cut scenes that lies in it.
pub spec fn outline_gap(chapter: Chapter, gap: SceneGap, seen: Version) -> Gap {
  named = Gap {
    above: outline_name(chapter, gap.above),
    below: if gap.below is none { none } else { outline_name(chapter, gap.below) },
  }

  to = position_below(chapter.in_outline(), named, seen)
  last = last_cut_from(chapter, to, named.below, none, false, seen) else return named
  Gap { above: none, below: none, scene: last }
}

// The chapter has one more heading, and no other passage has changed.
pub spec fn is_scene_added(before: Chapter, after: Chapter, id: EditId, wanted: Text) -> Bool {
  after.overruled == before.overruled and any heading in after.passages {
    heading == Passage { names: [id], letters: [], written_by: id, title: heading.title }
      and has_free_title(before.passages, heading, wanted)
      and is_permutation(after.passages, before.passages + [heading])
      and keeps_scenes(before.passages + [heading], after.passages)
  }
}

// The heading is marked as cut, and the letters in the runs as erased. Nothing else has changed.
pub spec fn is_scene_cut(
  before: [Passage],
  after: [Passage],
  id: EditId,
  heading: PassageId,
  runs: [Run],
) -> Bool {
  after.size == before.size and every at, passage in before {
    cuts = if at == position_of(before, heading) { [id] } else { [] }
    after[at] == Passage { ..passage, letters: after[at].letters, cut_by: after[at].cut_by }
      and after[at].cut_by == passage.cut_by + cuts
      and is_erased_in(passage.letters, after[at].letters, runs)
  }
}

// Every mark of a move in the outline was there before.
pub spec fn adds_no_marks(before: [Passage], after: [Passage]) -> Bool {
  every scene in after { before.any(was => was.moved_by == scene.moved_by) }
}

// In the outline, adding a scene is writing a paragraph, and moving one is moving a paragraph.
pub spec fn is_outlined(before: Chapter, after: Chapter, change: Edit) -> Bool {
  opaque

  Edit { id, seen, action } = change
  match action {
    :add_scene(last, _) => {
      gap = outline_gap(before, SceneGap { above: last, below: none }, seen)
      is_written(before.in_outline(), after.in_outline(), id, seen, gap, [], is_heading: false)
    }
    :move_scene(heading, gap) => {
      selection = Selection { passages: [outline_name(before, heading)], letters: [] }
      is_moved(
        before.in_outline(),
        after.in_outline(),
        id,
        seen,
        selection,
        outline_gap(before, gap, seen),
      )
    }
    :divide(_, _) | :move(_, _) => adds_no_marks(before.outline, after.outline)
    :write(_, _) | :insert(_, _) | :erase(_) | :split(_) | :join(_) | :cut_scene(_, _) =>
      after.outline == before.outline
  }
}

// Each scene has one name, its pieces are there, and nothing joins two scenes.
pub spec fn is_outline(outline: [Passage]) -> Bool {
  is_linked(outline)
    and every scene in outline { scene.names.size == 1 and scene.joined_by.size == 0 }
}

// The passages are one scene: only the first can be a heading, and it is unless the scene's
// untitled.
spec fn is_scene(passages: [Passage], is_titled: Bool) -> Bool {
  (passages.size > 0 or not is_titled)
    and every at, passage in passages { (passage.title is not none) == (is_titled and at == 0) }
}

spec fn are_scenes(scenes: [List<Passage>]) -> Bool {
  scenes.size > 0 and every at, scene in scenes { is_scene(scene, at > 0) }
}

proof fn scene_reads_back(above: [Passage], scene: [Passage], is_titled: Bool) {
  require is_scene(scene, is_titled), is_titled or above.size == 0
  decreases scene.size
  claim scenes_in(above + scene) == if is_titled { scenes_in(above) + [scene] } else { [scene] }

  if scene.size > Int(is_titled) { scene_reads_back(above, scene[..scene.size - 1], is_titled) }
}

proof fn scenes_read_back(scenes: [List<Passage>]) {
  require are_scenes(scenes)
  decreases scenes.size
  claim scenes_in(scenes.flat_map(scene => scene)) == scenes

  above = scenes[..scenes.size - 1]
  if above.size > 0 { scenes_read_back(above) }
  scene_reads_back(above.flat_map(scene => scene), scenes[above.size], above.size > 0)
}

proof fn reordering_keeps_passages(before: [List<Passage>], after: [List<Passage>]) {
  require is_permutation(after, before)
  decreases before.size
  claim is_permutation(after.flat_map(scene => scene), before.flat_map(scene => scene))

  if before.last() is some(last) and after.find_where(scene => scene == last) is some(at) {
    above = after[..at]
    below = after[at + 1..]
    reordering_keeps_passages(before[..before.size - 1], above + below)
  }
}

proof fn move_keeps_outline(
  before: Chapter,
  after: Chapter,
  id: EditId,
  seen: Version,
  selection: Selection,
  gap: Gap,
) {
  require is_outline(before.passages), is_moved(before, after, id, seen, selection, gap)
  claim is_outline(after.passages)

  if after.passages != before.passages {
    named = named_by(before.passages, selection.passages, seen)
    carried = carried_by(before.passages, named, seen)
    to = position_below(before, gap, seen)
    settled = marked(before.passages, id, named, carried, to, moves_of_gap(before, gap, seen))
    prove is_permutation(after.passages, settled)
    prove every at, scene in before.passages {
      settled[at].names == scene.names and settled[at].rest == scene.rest
    }

    prove is_outline(settled)
  }
}

proof fn write_keeps_outline(before: Chapter, after: Chapter, id: EditId, seen: Version, gap: Gap) {
  require is_outline(before.passages),
    is_written(before, after, id, seen, gap, [], is_heading: false)
  claim is_outline(after.passages)

  to = position_below(before, gap, seen)
  prove every at, scene in after.passages {
    at == to or scene == before.passages[if at < to { at } else { at - 1 }]
  }
}

proof fn sinking_keeps_others(passages: [Passage], from: Int, to: Int, seen: Version) {
  require 0 <= from <= to < passages.size, is_gone_for(passages[from], seen)

  spec others = passages.without(from)
  claim (others[..to] + [passages[from]] + others[to..]).filter(
    passage => not is_gone_for(passage, seen)
  ) == passages.filter(passage => not is_gone_for(passage, seen))

  prove others.filter(passage => not is_gone_for(passage, seen))
    == passages.filter(passage => not is_gone_for(passage, seen))
}
