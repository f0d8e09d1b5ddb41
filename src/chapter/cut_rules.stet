// What a cut has to do, and what adopting its leftovers may. Like rules.stet, this is only for
// claims.
part of chapter

// The heading is marked as cut, and the letters in the runs as erased. Nothing else has changed.
pub spec fn is_scene_cut(
  before: [Passage],
  after: [Passage],
  id: EditId,
  heading: PassageId,
  runs: [Run],
) -> Bool {
  after.size == before.size and every at, passage in before {
    cuts = if at == position_of(before, heading) { [id] } else { [] }
    after[at] == Passage { ..passage, letters: after[at].letters, cut_by: after[at].cut_by }
      and after[at].cut_by == passage.cut_by + cuts
      and is_erased_in(passage.letters, after[at].letters, runs)
  }
}

// The title that a passage has on the page.
pub spec fn title_of(passage: Passage) -> Text? {
  if passage.cut_by.size == 0 { passage.title } else { none }
}

pub spec fn was_cut_for(heading: Passage, seen: Version) -> Bool {
  heading.cut_by.any(cut => is_seen(cut, seen))
}

// This writer had seen a cut of the scene at this position in the outline.
pub spec fn was_seen_cut(passages: [Passage], number: Int, seen: Version) -> Bool {
  heading_positions(passages).get(number - 1) is some(at)
    and passages.get(at) is some(heading)
    and was_cut_for(heading, seen)
}

pub spec fn has_cut_piece(chapter: Chapter, cut: Int, piece: Int, seen: Version) -> Bool {
  was_seen_cut(chapter.passages, cut, seen)
    and chapter.outline.get(cut) is some(scene)
    and scene.names.first() is some(name)
    and pieces_of(chapter.outline, name, seen).has(piece)
}

// The scene at this position is new to this writer, and is a piece of such a scene.
pub spec fn was_divided_from_cut(chapter: Chapter, number: Int, seen: Version) -> Bool {
  number >= 1
    and chapter.outline.get(number) is some(scene)
    and scene.names.first() is some(name)
    and not is_seen(name, seen)
    and any cut in 1..chapter.outline.size { has_cut_piece(chapter, cut, number, seen) }
}

pub spec fn was_vacated(chapter: Chapter, scene: SceneId) -> Bool {
  any vacancy in chapter.vacated { vacancy.heading == scene }
}

// Adopting leftovers only shifts those headings, unless the edit puts paragraphs in a scene that
// has leftovers, and a scene has meanwhile been moved.
pub spec fn only_adopts(before: Chapter, after: Chapter, change: Edit) -> Bool {
  may_fetch = change.action is :write(destination, _, _) | :move(_, destination)
    and destination.cut_scenes.size > 0
    and has_moved_scene(before, change.seen)
  only_reorders(before, after, change.seen)
    and (may_fetch or shifts_only_cuts(before, after, change.seen))
}

// At most the order of passages has changed, and no scene is vacated that this writer hadn't seen
// cut.
pub spec fn only_reorders(before: Chapter, after: Chapter, seen: Version) -> Bool {
  is_permutation(after.passages, before.passages)
    and after.overruled == before.overruled
    and after.closings == before.closings
    and after.outline == before.outline
    and every vacancy in after.vacated {
      before.vacated.has(vacancy)
        or before.passages.any(
          heading => heading.names.has(vacancy.heading) and was_cut_for(heading, seen)
        )
    }
}

// Nothing has changed place but headings that this writer had seen cut.
pub spec fn shifts_only_cuts(before: Chapter, after: Chapter, seen: Version) -> Bool {
  only_reorders(before, after, seen)
    and after.passages.filter(passage => not was_cut_for(passage, seen))
      == before.passages.filter(passage => not was_cut_for(passage, seen))
}

pub spec fn has_moved_scene(chapter: Chapter, seen: Version) -> Bool {
  any scene in chapter.outline { moves_unseen(scene, seen).size > 0 }
}

proof fn sinking_keeps_others(passages: [Passage], from: Int, to: Int, seen: Version) {
  require 0 <= from <= to < passages.size, was_cut_for(passages[from], seen)

  spec others = passages.without(from)
  claim (others[..to] + [passages[from]] + others[to..]).filter(
    passage => not was_cut_for(passage, seen)
  ) == passages.filter(passage => not was_cut_for(passage, seen))

  prove others.filter(passage => not was_cut_for(passage, seen))
    == passages.filter(passage => not was_cut_for(passage, seen))
}
