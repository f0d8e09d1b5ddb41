// Where a new paragraph, a move or a heading lands, and writing a paragraph there.
//
// A gap stays under its upper side. If a cowriter has moved that away, it stays over its lower
// side, and if both have been moved, it goes with the upper one. A scene's top and end stay with
// the scene. There are four exceptions, which have the names that NOTES.md gives them: a vacated
// top and a stray upper side for any gap, swapped sides for a new paragraph's, and cut scenes for a
// scene's.
part of chapter

// Where a gap is by an edit's turn: the position of the passage that's just below it, and the
// unseen moves that have brought it there.
pub data Landing { to: Int, moves: List<EditId> }

fn Chapter.find_landing(self, gap: Gap, seen: Version) -> Landing {
  proved require is_linked(@passages) and has_sides(@passages, gap)
  claim result == landing_of(self, gap, seen) and 0 <= result.to <= @passages.size

  above = gap.above else {
    // A vacated top: the heading has sunk below its leftovers, so the top isn't under it any more.
    if @is_vacated(gap.scene) and @find_lower_side(gap, seen) is some(lower) {
      return @landing_over(lower, seen)
    }

    return Landing { to: @find_top(gap.scene), moves: [] }
  }

  pieces = @find_pieces(above, seen)
  if pieces.last_where(at => @passages[at].unseen_move(seen) is none) is some(upper) {
    // A stray upper side: it's in another scene, as when this writer's own move of it was
    // overruled. To keep their text in the scene that they chose, it counts as moved away. That
    // takes some unseen move, and a lower side or an end that's still in the scene.
    is_stray = @has_left(upper, gap.scene, seen)
      and not @is_unmoved(seen)
      and (gap.below is none
        or (@find_lower_side(gap, seen) is some(lower) and not @has_left(lower, gap.scene, seen)))
    if not is_stray { return @landing_under(upper, seen) }
  }

  if gap.below is none { return Landing { to: @find_end(gap.scene, seen), moves: [] } }
  if @find_lower_side(gap, seen) is some(lower) { return @landing_over(lower, seen) }
  @landing_under(pieces[pieces.size - 1], seen)
}

// Returns where a paragraph lands that's written after a gap's upper side, or before its lower one.
fn Chapter.find_paragraph_landing(self, gap: Gap, side: Side, seen: Version) -> Landing {
  proved require is_linked(@passages) and has_sides(@passages, gap)
  claim result == paragraph_landing(self, gap, side, seen) and 0 <= result.to <= @passages.size
  claim if nobody_has_moved(self, seen) { is_on_its_side(@passages, gap, side, seen, result.to) }

  landing = @find_landing(gap, seen)

  // Swapped sides: even with no move, the upper side can be below the lower one, since paragraphs
  // that were written at once are put in another order if leftovers are adopted first. What was
  // written before the lower side has to stay above it.
  if side is :before and gap.below is some(below) and @is_unmoved(seen) {
    return Landing { ..landing, to: min(landing.to, @find_passage(below)) }
  }

  landing
}

// Returns where a scene lands in the outline.
fn Chapter.find_scene_landing(self, gap: SceneGap, seen: Version) -> Landing {
  proved require has_scene(@passages, gap.above) and has_scene(@passages, gap.below)
  claim result == scene_landing(self, gap, seen) and 0 <= result.to <= @outline.size

  below = gap.below.map(heading => @name_in_outline(heading))
  landing = @in_outline().find_landing(Gap { above: @name_in_outline(gap.above), below }, seen)

  // Cut scenes: this writer takes their leftovers for the end of the scene above, so the gap slides
  // below any that lie in it. It's then there whoever has moved them.
  to = @skip_cut_scenes(landing.to, below, seen)
  if to == landing.to { landing } else { Landing { to, moves: [] } }
}

// Returns the position of a gap's lower side, unless it has none or an unseen move has taken that.
fn Chapter.find_lower_side(self, gap: Gap, seen: Version) -> Int? {
  proved require has_sides(@passages, gap)

  at = @find_passage(try gap.below)
  if @passages[at].unseen_move(seen) is none { at } else { none }
}

fn Chapter.landing_over(self, at: Int, seen: Version) -> Landing {
  Landing { to: at, moves: @passages[at].unseen_moves(seen) }
}

fn Chapter.landing_under(self, at: Int, seen: Version) -> Landing {
  Landing { to: at + 1, moves: @passages[at].unseen_moves(seen) }
}

// Whether a passage is outside a scene and its pieces because the passage itself has gone. It may
// instead be outside because of what has happened to the headings, and then a gap stays with it.
fn Chapter.has_left(self, at: Int, scene: SceneId, seen: Version) -> Bool {
  proved require has_scene(@passages, scene)
  claim result == is_astray(self, at, scene, seen)

  own = @scene_at(at)
  if @find_scene_pieces(scene, seen).has(own) { return false }

  // The scene's heading has sunk below its leftovers.
  if @is_vacated(scene) { return false }

  // A cowriter has put a heading among leftovers that this writer takes for the scene's.
  if @is_piece_of_cut(own, seen) { return false }

  // A cowriter's move of paragraphs has carried either heading to where it is.
  not @is_displaced(own, seen) and not @is_displaced(@find_scene(scene), seen)
}

fn Chapter.is_displaced(self, scene: Int, seen: Version) -> Bool {
  claim result == was_displaced(@passages, scene, seen)

  @find_headings().get(scene - 1) is some(at) and not @passages[at].unseen_moves(seen).is_empty()
}

// Whether no cowriter has moved a paragraph or a scene without this writer's knowledge.
fn Chapter.is_unmoved(self, seen: Version) -> Bool {
  claim result == nobody_has_moved(self, seen)

  @passages.all(passage => passage.unseen_move(seen) is none)
    and @outline.all(scene => scene.unseen_move(seen) is none)
}

// Returns the position in the outline past the scenes from `from` on that a writer has seen cut,
// and those that cowriters have meanwhile divided from them. It stops at the scene `below`.
//
// Cowriters may have put other scenes among those. Say that Ann cuts Pier, the last scene, and adds
// End, while Bo moves Storm just above Pier:
//
//     Dawn, (Ann's gap), Storm, Pier
//
// End then skips Storm too, to get below what's left of Pier. That's only if some cowriter has
// missed the cut, as Bo has, since no other would mean to put a scene above a cut one.
fn Chapter.skip_cut_scenes(self, from: Int, below: PassageId?, seen: Version) -> Int {
  proved require 0 <= from <= @outline.size
  claim result == end_of_cut_scenes(self, from, below, from, seen)

  headings = @find_headings()
  var end = from
  for at in from..@outline.size {
    invariant end_of_cut_scenes(self, from, below, from, seen)
      == end_of_cut_scenes(self, at, below, end, seen)

    scene = @outline[at]
    if scene.id() == below { break }
    heading = @passages[headings[at - 1]]
    is_cut = heading.is_cut_for(seen)
    if @is_piece_of_cut(at, seen) or (is_cut and (at == end or @is_cut_missed(heading, seen))) {
      end = at + 1
    } else if not is_cut and not scene.is_new_to(seen) {
      break
    }
  }

  end
}

// Whether a cowriter has meanwhile added or moved a scene without knowing that this one was cut.
fn Chapter.is_cut_missed(self, heading: Passage, seen: Version) -> Bool {
  claim result == was_cut_missed(self, heading, seen)

  @placings.any(placing => not seen.has(placing.id) and not heading.is_cut_for(placing.seen))
}

fn Chapter.write(edit self, id: EditId, landing: Landing, text: [Char]) {
  proved require 0 <= landing.to <= @passages.size
  claim is_written(old self, self, id, landing, text, is_heading: false)
  claim shows_also(old @passages, @passages, id, text)

  if landing.to < @passages.size { @pull_apart(landing.to) }
  @passages.insert(landing.to, Passage {
    names: [id],
    letters: new_letters(id, text),
    written_by: id,
    brought_by: landing.moves,
  })
}
