// Where a new paragraph, a move or a heading lands, and writing a paragraph there.
part of chapter

// Returns the position of the passage that's just below the gap, and the unseen moves that have
// brought the gap there.
fn Chapter.find_gap(self, gap: Gap, seen: Version) -> (Int, List<EditId>) {
  proved require is_linked(@passages) and has_sides(@passages, gap)
  claim result.0 == position_below(self, gap, seen) and 0 <= result.0 <= @passages.size
  claim result.1 == moves_of_gap(self, gap, seen)

  (at, moves) = @follow_gap(gap, seen)

  // Even with no move, the two sides can have changed places, since paragraphs that were written at
  // once are put in another order if leftovers are adopted first.
  if gap.side is :before and gap.below is some(lower) and @is_unmoved(seen) {
    return (min(at, @find_passage(lower)), moves)
  }

  (at, moves)
}

// If a cowriter has moved one side of the gap away, the gap stays with the other. If both sides
// have moved, it goes with the upper one.
fn Chapter.follow_gap(self, gap: Gap, seen: Version) -> (Int, List<EditId>) {
  proved require is_linked(@passages) and has_sides(@passages, gap)
  claim result.0 == position_followed(self, gap, seen) and 0 <= result.0 <= @passages.size
  claim result.1 == moves_of_gap(self, gap, seen)

  pieces = @find_pieces(gap.above else return @find_top_gap(gap, seen), seen)
  if pieces.last_where(at => @passages[at].unseen_move(seen) is none) is some(at)
      and not @has_strayed(at, gap, seen) {
    return (at + 1, @passages[at].unseen_moves(seen))
  }

  below = @find_passage(gap.below else return (@find_end(gap.scene, seen), []))
  if @passages[below].unseen_move(seen) is none {
    return (below, @passages[below].unseen_moves(seen))
  }

  above = pieces[pieces.size - 1]
  (above + 1, @passages[above].unseen_moves(seen))
}

// The top of a scene is under its heading, unless that has sunk below the scene's leftovers.
fn Chapter.find_top_gap(self, gap: Gap, seen: Version) -> (Int, List<EditId>) {
  proved require has_sides(@passages, gap) and gap.above is none
  claim result.0 == position_followed(self, gap, seen) and 0 <= result.0 <= @passages.size
  claim result.1 == moves_of_gap(self, gap, seen)

  if @is_vacated(gap.scene) and gap.below is some(lower) {
    below = @find_passage(lower)
    if @passages[below].unseen_move(seen) is none {
      return (below, @passages[below].unseen_moves(seen))
    }
  }

  (@find_top(gap.scene), [])
}

// Whether the upper side of a gap is outside the gap's scene, as when my own move of it was
// overruled, while the lower side is still in place. Only a move can make it stray.
fn Chapter.has_strayed(self, above: Int, gap: Gap, seen: Version) -> Bool {
  proved require has_sides(@passages, gap)
  claim result == strays(self, above, gap, seen)

  if @is_in_scene(above, gap.scene, seen) or @is_unmoved(seen) { return false }
  below = @find_passage(gap.below else return true)
  @passages[below].unseen_move(seen) is none and @is_in_scene(below, gap.scene, seen)
}

// Whether a passage is in this scene or a piece of it. It also counts as there if a cowriter's move
// of paragraphs has displaced either heading, or the scene has been vacated, since then it needn't
// be the passage that has gone. And it does in a piece of a scene that this writer has seen cut,
// whose leftovers they take for this one's.
fn Chapter.is_in_scene(self, at: Int, scene: SceneId, seen: Version) -> Bool {
  proved require has_scene(@passages, scene)
  claim result == lies_in(self, at, scene, seen)

  own = @scene_at(at)
  if @find_scene_pieces(scene, seen).has(own) { return true }
  if @is_vacated(scene) or @is_piece_of_cut(own, seen) { return true }
  @is_displaced(own, seen) or @is_displaced(@find_scene(scene), seen)
}

fn Chapter.is_displaced(self, scene: Int, seen: Version) -> Bool {
  claim result == was_displaced(@passages, scene, seen)

  @find_headings().get(scene - 1) is some(at) and not @passages[at].unseen_moves(seen).is_empty()
}

// Whether no cowriter has moved a paragraph or a scene without this writer's knowledge.
fn Chapter.is_unmoved(self, seen: Version) -> Bool {
  claim result == nobody_has_moved(self, seen)

  @passages.all(passage => passage.unseen_move(seen) is none)
    and @outline.all(scene => scene.unseen_move(seen) is none)
}

// A gap slides below the cut scenes that lie in it, whose leftovers end the scene above.
fn Chapter.gap_in_outline(self, gap: SceneGap, seen: Version) -> Gap {
  proved require has_scene(@passages, gap.above) and has_scene(@passages, gap.below)
  claim result == outline_gap(self, gap, seen) and has_sides(@outline, result)

  named = Gap {
    above: @name_in_outline(gap.above),
    below: gap.below.map(below => @name_in_outline(below)),
  }

  (to, _) = @in_outline().find_gap(named, seen)
  last = @last_cut_scene(to, named.below, seen) else return named

  // A gap with no sides is directly under its `scene`, whoever has moved that.
  Gap { above: none, below: none, scene: last }
}

// Returns the last of the scenes from this position in the outline on that a writer has seen cut,
// or that cowriters have meanwhile divided from those. It looks past the scenes that cowriters have
// meanwhile put among them, as only one who hadn't seen the cut would mean to.
fn Chapter.last_cut_scene(self, from: Int, below: PassageId?, seen: Version) -> PassageId? {
  claim result == last_cut_from(self, from, below, none, false, seen)
  claim has_scene(@outline, result)

  headings = @find_headings()
  var last: PassageId? = none, is_beyond = false
  for at in from..@outline.size {
    invariant last_cut_from(self, from, below, none, false, seen)
      == last_cut_from(self, at, below, last, is_beyond, seen)

    scene = @outline[at]
    if scene.id() == below { break }
    heading = @passages[headings[at - 1]]
    is_cut = heading.is_cut_for(seen)
    if @is_piece_of_cut(at, seen) or (is_cut and (not is_beyond or @is_cut_missed(heading, seen))) {
      last = scene.id()
      is_beyond = false
    } else if is_cut or not seen.has(scene.written_by) or not scene.unseen_moves(seen).is_empty() {
      is_beyond = true
    } else {
      break
    }
  }

  last
}

// Whether a cowriter has meanwhile added or moved a scene without knowing that this one was cut.
fn Chapter.is_cut_missed(self, heading: Passage, seen: Version) -> Bool {
  claim result == was_cut_missed(self, heading, seen)

  @placings.any(placing => not seen.has(placing.id) and not heading.is_cut_for(placing.seen))
}

fn Chapter.write(edit self, id: EditId, seen: Version, gap: Gap, text: [Char]) {
  proved require is_linked(@passages) and has_sides(@passages, gap)
  claim is_written(old self, self, id, seen, gap, text, is_heading: false)
  claim if nobody_has_moved(old self, seen) {
    is_on_its_side(old @passages, gap, seen, position_below(old self, gap, seen))
  }

  claim every letter: LetterId, char: Char {
    times_shown(@passages, letter, char)
      == times_shown(old @passages, letter, char) + times_typed(id, text, letter, char)
  }

  (at, brought_by) = @find_gap(gap, seen)
  if at < @passages.size { @pull_apart(at) }
  @passages.insert(at, Passage {
    names: [id],
    letters: new_letters(id, text),
    written_by: id,
    brought_by,
  })
}
