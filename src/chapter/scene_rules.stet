// What edits have to do to headings and scenes. Like rules.stet, this is only for claims.
part of chapter

// The position in the outline of the scene that has the passage at this position.
pub spec fn scene_number(passages: [Passage], at: Int) -> Int {
  if 0 <= at < passages.size {
    passages[..at + 1].count(passage => passage.title is not none)
  } else {
    0
  }
}

pub spec fn top_of(passages: [Passage], scene: SceneId) -> Int {
  if scene is some(heading) { position_of(passages, heading) + 1 } else { 0 }
}

pub spec fn number_of(passages: [Passage], scene: SceneId) -> Int {
  scene_number(passages, top_of(passages, scene) - 1)
}

pub spec fn has_scene(passages: [Passage], scene: SceneId) -> Bool {
  if scene is some(heading) { has_passage(passages, heading) } else { true }
}

pub spec fn outline_name(chapter: Chapter, scene: SceneId) -> PassageId {
  entry = chapter.outline.get(number_of(chapter.passages, scene)) else return untitled
  entry.names.first() else untitled
}

pub spec fn heading_positions(passages: [Passage]) -> [Int] {
  range_list(0, passages.size).filter(at => passages[at].title is not none)
}

// The position just past the last piece of what a writer saw as one scene.
pub spec fn end_of(chapter: Chapter, scene: SceneId, seen: Version) -> Int {
  opaque

  claim 0 <= result <= chapter.passages.size

  last = last_piece(chapter.outline, outline_name(chapter, scene), seen)
  heading_positions(chapter.passages).get(last) else chapter.passages.size
}

pub spec fn times_titled(passages: [Passage], title: Text) -> Int {
  passages.count(passage => title_of(passage) == title)
}

// The heading's title is new, and is the one that its writer wanted unless that's taken.
pub spec fn has_free_title(passages: [Passage], heading: Passage, wanted: Text) -> Bool {
  heading.title is some(title)
    and times_titled(passages, title) == 0
    and (title == wanted or times_titled(passages, wanted) > 0)
}

// Each scene's passages, beginning with the untitled scene's.
pub spec fn scenes_in(passages: [Passage]) -> [[Passage]] {
  claim result.size > 0

  last = passages.last() else return [[]]
  scenes = scenes_in(passages[..passages.size - 1])
  if last.title is not none { return scenes + [[last]] }
  scenes[..scenes.size - 1] + [scenes[scenes.size - 1] + [last]]
}

// Only the order of scenes differs. Each holds just what it did, and the untitled one is on top.
pub spec fn keeps_scenes(before: [Passage], after: [Passage]) -> Bool {
  opaque

  is_permutation(scenes_in(after), scenes_in(before))
    and scenes_in(after)[0] == scenes_in(before)[0]
}

// The chapter has one more heading, and no other passage has changed.
pub spec fn is_scene_added(before: Chapter, after: Chapter, id: EditId, wanted: Text) -> Bool {
  after.overruled == before.overruled and any heading in after.passages {
    heading == Passage { names: [id], letters: [], written_by: id, title: heading.title }
      and has_free_title(before.passages, heading, wanted)
      and is_permutation(after.passages, before.passages + [heading])
      and keeps_scenes(before.passages + [heading], after.passages)
  }
}

// Every mark of a move in the outline was there before.
pub spec fn adds_no_marks(before: [Passage], after: [Passage]) -> Bool {
  every scene in after { before.any(was => was.moved_by == scene.moved_by) }
}

// In the outline, adding a scene is writing a paragraph, and moving one is moving a paragraph.
pub spec fn is_outlined(before: Chapter, after: Chapter, change: Edit) -> Bool {
  opaque

  Edit { id, seen, action } = change
  match action {
    :add_scene(last, _) => {
      landing = scene_landing(before, SceneGap { above: last, below: none }, seen)
      is_written(before.in_outline(), after.in_outline(), id, landing, [], is_heading: false)
    }
    :move_scene(heading, gap) => {
      selection = Selection { passages: [outline_name(before, heading)], letters: [] }
      is_moved(
        before.in_outline(),
        after.in_outline(),
        id,
        seen,
        selection,
        scene_landing(before, gap, seen),
      )
    }
    :divide(_, _) | :move(_, _) => adds_no_marks(before.outline, after.outline)
    :write(_, _, _) | :insert(_, _) | :erase(_) | :split(_) | :join(_) | :cut_scene(_, _) =>
      after.outline == before.outline
  }
}

// Each scene has one name, its pieces are there, and nothing joins two scenes.
pub spec fn is_outline(outline: [Passage]) -> Bool {
  is_linked(outline)
    and every scene in outline { scene.names.size == 1 and scene.joined_by.size == 0 }
}

// The passages are one scene: only the first can be a heading, and it is unless the scene's
// untitled.
spec fn is_scene(passages: [Passage], is_titled: Bool) -> Bool {
  (passages.size > 0 or not is_titled)
    and every at, passage in passages { (passage.title is not none) == (is_titled and at == 0) }
}

spec fn are_scenes(scenes: [List<Passage>]) -> Bool {
  scenes.size > 0 and every at, scene in scenes { is_scene(scene, at > 0) }
}

proof fn scene_reads_back(above: [Passage], scene: [Passage], is_titled: Bool) {
  require is_scene(scene, is_titled), is_titled or above.size == 0
  decreases scene.size
  claim scenes_in(above + scene) == if is_titled { scenes_in(above) + [scene] } else { [scene] }

  if scene.size > Int(is_titled) { scene_reads_back(above, scene[..scene.size - 1], is_titled) }
}

proof fn scenes_read_back(scenes: [List<Passage>]) {
  require are_scenes(scenes)
  decreases scenes.size
  claim scenes_in(scenes.flat_map(scene => scene)) == scenes

  above = scenes[..scenes.size - 1]
  if above.size > 0 { scenes_read_back(above) }
  scene_reads_back(above.flat_map(scene => scene), scenes[above.size], above.size > 0)
}

proof fn reordering_keeps_passages(before: [List<Passage>], after: [List<Passage>]) {
  require is_permutation(after, before)
  decreases before.size
  claim is_permutation(after.flat_map(scene => scene), before.flat_map(scene => scene))

  if before.last() is some(last) and after.find_where(scene => scene == last) is some(at) {
    above = after[..at]
    below = after[at + 1..]
    reordering_keeps_passages(before[..before.size - 1], above + below)
  }
}

proof fn move_keeps_outline(
  before: Chapter,
  after: Chapter,
  id: EditId,
  seen: Version,
  selection: Selection,
  landing: Landing,
) {
  require is_outline(before.passages), is_moved(before, after, id, seen, selection, landing)
  claim is_outline(after.passages)

  unpack_move(before, after, id, seen, selection, landing)
}

proof fn write_keeps_outline(before: Chapter, after: Chapter, id: EditId, landing: Landing) {
  require is_outline(before.passages), is_written(before, after, id, landing, [], is_heading: false)
  claim is_outline(after.passages)

  to = landing.to
  prove every at, scene in after.passages {
    at == to or scene == before.passages[if at < to { at } else { at - 1 }]
  }
}
