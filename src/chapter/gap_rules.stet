// Where a gap is, and what writing there has to do. Like rules.stet, this is only for claims.
part of chapter

pub spec fn landing_of(chapter: Chapter, gap: Gap, seen: Version) -> Landing {
  Landing { to: position_below(chapter, gap, seen), moves: moves_of_gap(chapter, gap, seen) }
}

// The position of the passage that's now just below a gap. The gap stays at its scene's top, or
// under its upper side. Failing that, it stays over its lower side or at its scene's end, and if
// the lower side has been taken too, it goes with the upper one.
pub spec fn position_below(chapter: Chapter, gap: Gap, seen: Version) -> Int {
  claim -1 <= result <= chapter.passages.size

  passages = chapter.passages
  above = gap.above else return (top_leftover(chapter, gap, seen) else top_of(passages, gap.scene))
  if upper_side(chapter, gap, seen) is some(at) { return at + 1 }

  lower = gap.below else return end_of(chapter, gap.scene, seen)
  below = position_of(passages, lower)
  if is_taken_at(passages, below, seen) { last_piece(passages, above, seen) + 1 } else { below }
}

// The last piece of a gap's upper side that no unseen move has taken, unless that has strayed.
pub spec fn upper_side(chapter: Chapter, gap: Gap, seen: Version) -> Int? {
  above = try gap.above
  pieces = pieces_of(chapter.passages, above, seen)
  index = try pieces.find_last_where(at => not is_taken_at(chapter.passages, at, seen))
  if strays(chapter, pieces[index], gap, seen) { none } else { pieces[index] }
}

// The lower side of a gap at the top of a vacated scene, unless an unseen move has taken that.
pub spec fn top_leftover(chapter: Chapter, gap: Gap, seen: Version) -> Int? {
  below = position_of(chapter.passages, try gap.below)
  is_kept = was_vacated(chapter, gap.scene) and not is_taken_at(chapter.passages, below, seen)
  if is_kept { below } else { none }
}

// The gap's upper side is outside its scene, and its lower side is the end or is still in place.
pub spec fn strays(chapter: Chapter, above: Int, gap: Gap, seen: Version) -> Bool {
  opaque

  if not is_astray(chapter, above, gap.scene, seen) or nobody_has_moved(chapter, seen) {
    return false
  }

  lower = gap.below else return true
  below = position_of(chapter.passages, lower)
  not is_taken_at(chapter.passages, below, seen) and not is_astray(chapter, below, gap.scene, seen)
}

// The passage is outside the scene, and nothing that has happened to the headings explains that.
pub spec fn is_astray(chapter: Chapter, at: Int, scene: SceneId, seen: Version) -> Bool {
  opaque

  own = scene_number(chapter.passages, at)
  not (pieces_of(chapter.outline, outline_name(chapter, scene), seen).has(own)
    or was_vacated(chapter, scene)
    or was_divided_from_cut(chapter, own, seen)
    or was_displaced(chapter.passages, own, seen)
    or was_displaced(chapter.passages, number_of(chapter.passages, scene), seen))
}

// A move of paragraphs that this writer hadn't seen has put this scene's heading where it is.
pub spec fn was_displaced(passages: [Passage], number: Int, seen: Version) -> Bool {
  heading_positions(passages).get(number - 1) is some(at)
    and passages.get(at) is some(heading)
    and moves_unseen(heading, seen).size > 0
}

pub spec fn nobody_has_moved(chapter: Chapter, seen: Version) -> Bool {
  (every passage in chapter.passages { not is_taken(passage, seen) })
    and every scene in chapter.outline { not is_taken(scene, seen) }
}

// Those moves, for the side that a gap stays with. The top and the end have none.
pub spec fn moves_of_gap(chapter: Chapter, gap: Gap, seen: Version) -> [EditId] {
  claim result.size <= Size.max_items()

  passages = chapter.passages
  if gap.above is none {
    at = top_leftover(chapter, gap, seen) else return []
    lower = passages.get(at) else return []
    return as_stored(moves_unseen(lower, seen))
  }

  to = position_below(chapter, gap, seen)
  stays_below = upper_side(chapter, gap, seen) is none
    and not (gap.below is some(lower) and is_taken_at(passages, position_of(passages, lower), seen))
  if stays_below and gap.below is none { return [] }
  side = passages.get(if stays_below { to } else { to - 1 }) else return []
  as_stored(moves_unseen(side, seen))
}

// A new paragraph lands in its gap, except that one that's written before another stays above that
// if nobody has moved anything.
pub spec fn paragraph_landing(chapter: Chapter, gap: Gap, side: Side, seen: Version) -> Landing {
  landing = landing_of(chapter, gap, seen)
  lower = gap.below else return landing
  is_held = side is :before and nobody_has_moved(chapter, seen)
  if is_held {
    Landing { ..landing, to: min(landing.to, position_of(chapter.passages, lower)) }
  } else {
    landing
  }
}

// What's put at this position is above the passage that it was written before, or else right below
// all the pieces of the one that it was written after.
pub spec fn is_on_its_side(
  passages: [Passage],
  gap: Gap,
  side: Side,
  seen: Version,
  to: Int,
) -> Bool {
  match (side, gap.above, gap.below) {
    (:before, _, some(lower)) => to <= position_of(passages, lower)
    (:after, some(upper), _) => to == last_piece(passages, upper, seen) + 1
    else => true
  }
}

// The gap between the two scenes, or else directly under the run of cut scenes that lies in it.
pub spec fn scene_landing(chapter: Chapter, gap: SceneGap, seen: Version) -> Landing {
  named = Gap {
    above: outline_name(chapter, gap.above),
    below: if gap.below is none { none } else { outline_name(chapter, gap.below) },
  }

  landing = landing_of(chapter.in_outline(), named, seen)
  to = end_of_cut_scenes(chapter, landing.to, named.below, landing.to, seen)
  if to == landing.to { landing } else { Landing { to, moves: [] } }
}

// The end of a run of scenes that this writer had seen cut, and of their unseen pieces. `end` is
// its end so far. The run goes on beyond a newcomer to a piece, or to a scene whose cut was missed,
// but stops at the scene `below`.
pub spec fn end_of_cut_scenes(
  chapter: Chapter,
  at: Int,
  below: PassageId?,
  end: Int,
  seen: Version,
) -> Int {
  decreases chapter.outline.size - at
  claim result == end or 0 < result <= chapter.outline.size

  scene = chapter.outline.get(at) else return end
  id = scene.names.first() else return end
  is_cut = was_seen_cut(chapter.passages, at, seen)
  is_missed = heading_positions(chapter.passages).get(at - 1) is some(top)
    and chapter.passages.get(top) is some(heading)
    and was_cut_missed(chapter, heading, seen)
  if id == below {
    end
  } else if was_divided_from_cut(chapter, at, seen) or (is_cut and (at == end or is_missed)) {
    end_of_cut_scenes(chapter, at + 1, below, at + 1, seen)
  } else if is_cut or is_newcomer(scene, seen) {
    end_of_cut_scenes(chapter, at + 1, below, end, seen)
  } else {
    end
  }
}

pub spec fn was_cut_missed(chapter: Chapter, heading: Passage, seen: Version) -> Bool {
  any placing in chapter.placings {
    not is_seen(placing.id, seen) and not was_cut_for(heading, placing.seen)
  }
}

// The text is a paragraph of its own in the gap, or else a heading is there. All else is as it was,
// except that it parts any join that it lands in.
pub spec fn is_written(
  before: Chapter,
  after: Chapter,
  id: EditId,
  landing: Landing,
  text: [Char],
  is_heading: Bool,
) -> Bool {
  to = landing.to
  if not (0 <= to <= before.passages.size == after.passages.size - 1) { return false }

  new = after.passages[to]
  spells(new.letters, id, text, none)
    and new == Passage {
      names: [id],
      letters: new.letters,
      written_by: id,
      brought_by: new.brought_by,
      title: new.title,
    }
    and (new.title is not none) == is_heading
    and new.brought_by == landing.moves
    and (every at, passage in before.passages {
      after.passages[if at < to { at } else { at + 1 }]
        == if at == to { Passage { ..passage, joined_by: [] } } else { passage }
    })
    and reports(before.overruled, after.overruled, before.passages.get(to)?.joined_by else [])
}
