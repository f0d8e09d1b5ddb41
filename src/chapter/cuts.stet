// Cutting a scene. Its heading is only hidden, so the scene is still there for the edits of
// cowriters who haven't seen the cut. What they put in it are its leftovers, which show as the end
// of the scene above.
part of chapter

// An edit has made these leftovers of a cut scene part of the scene above.
pub data Vacancy { heading: PassageId, since: EditId, leftovers: List<PassageId> }

pub fn Passage.is_cut(self) -> Bool { not @cut_by.is_empty() }

pub fn Passage.shown_title(self) -> Text? {
  claim result == title_of(self)

  if @is_cut() { none } else { @title }
}

// Whether a writer has seen this heading's scene cut.
fn Passage.is_cut_for(self, seen: Version) -> Bool { @cut_by.any(cut => seen.has(cut)) }

fn Chapter.is_vacated(self, scene: SceneId) -> Bool {
  claim result == was_vacated(self, scene)

  @vacated.any(vacancy => vacancy.heading == scene)
}

fn Chapter.cut_scene(edit self, id: EditId, heading: PassageId, runs: [Run]) {
  proved require has_passage(@passages, heading)
  claim is_scene_cut(old @passages, @passages, id, heading, runs)
  claim shows_all_but(old @passages, @passages, runs)

  at = @find_passage(heading)
  @passages[at].cut_by.push(id)
  @erase(runs)
}

// Whether cowriters have meanwhile divided the scene at this position in the outline from one that
// this writer has seen cut.
fn Chapter.is_piece_of_cut(self, scene: Int, seen: Version) -> Bool {
  claim result == was_divided_from_cut(self, scene, seen)

  if scene < 1 or seen.has(@outline[scene].id()) { return false }
  scenes = @in_outline()
  headings = @find_headings()
  for at in 1..@outline.size {
    if @passages[headings[at - 1]].is_cut_for(seen)
        and scenes.find_pieces(@outline[at].id(), seen).has(scene) {
      return true
    }
  }

  false
}

// Whether an action joins or moves this passage, or puts something beside it.
fn Passage.is_used_by(self, action: Action) -> Bool {
  @names.any(name => match action {
    :write(destination, _, _) => destination.gap.has_side(name)
    :divide(gap, _) => gap.has_side(name)
    :join(passages) => passages.has(name)
    :move(selection, destination) => selection.passages.has(name) or destination.gap.has_side(name)
    :insert(_, _)
      | :erase(_)
      | :split(_)
      | :add_scene(_, _)
      | :move_scene(_, _)
      | :cut_scene(_, _) => false
  })
}

// For each passage, whether it matters to this edit which scene that's in.
fn Chapter.find_used(self, change: Edit) -> List<Bool> {
  proved require can_apply(@passages, change.action)

  Edit { seen, action, .. } = change
  :move_scene(heading, _) = action else return @passages.map(passage => passage.is_used_by(action))

  pieces = @find_scene_pieces(heading, seen)
  var used = List<Bool>(), scene = 0, is_moving = false
  for passage in @passages {
    if passage.title is not none {
      scene += 1
      if not passage.is_cut_for(seen) { is_moving = pieces[0] <= scene <= pieces[pieces.size - 1] }
    }

    used.push(is_moving and passage.letters.any(letter => not letter.is_erased))
  }

  used
}

// A writer who has seen a cut takes its leftovers for part of the scene above. If their edit uses
// those, this makes it so.
fn Chapter.adopt_leftovers(edit self, change: Edit) {
  proved require can_apply(@passages, change.action)
  claim only_adopts(old self, self, change)

  if not @passages.any(passage => passage.is_cut_for(change.seen)) { return }

  @sink_headings(change)
  if change.action is :write(destination, _, _) | :move(_, destination)
      and not destination.cut_scenes.is_empty() {
    if destination.gap.above is some(above) { @fetch_leftovers(above, destination, change.seen) }
    if destination.gap.below is some(below) { @fetch_leftovers(below, destination, change.seen) }
  }
}

// Sinks the hidden headings below the leftovers that an edit uses.
fn Chapter.sink_headings(edit self, change: Edit) {
  proved require can_apply(@passages, change.action)
  claim shifts_only_cuts(old self, self, change.seen)

  used = @find_used(change)
  var end = @passages.size, is_used = false
  for at in reverse 0..used.size {
    invariant shifts_only_cuts(old self, self, change.seen) and at <= end <= @passages.size

    if @passages[at].title is none {
      is_used = is_used or used[at]
    } else if is_used and @passages[at].is_cut_for(change.seen) {
      proof sinking_keeps_others(@passages, at, end - 1, change.seen)
      heading = @passages.remove(at)
      end -= 1
      leftovers = @passages[at..end].map(passage => passage.id())
      @vacated.push(Vacancy { heading: heading.id(), since: change.id, leftovers })
      @passages.insert(end, heading)
    } else {
      end = at
      is_used = false
    }
  }
}

// Whether a passage was left in one of these cut scenes, and no move of paragraphs has taken it
// since.
fn Chapter.is_left_from(self, passage: Passage, scenes: [PassageId]) -> Bool {
  @vacated.any(vacancy => {
    scenes.has(vacancy.heading)
      and vacancy.leftovers.has(passage.id())
      and passage.brought_by.all(move => move.is_before(vacancy.since))
      and not (passage.moved_by is some(move) and not move.is_before(vacancy.since))
  })
}

// If an unseen move has taken a gap's scene away from the leftovers on this side of the gap, they
// follow it to its end, as they would have if that move were later. Any that somebody has joined to
// the paragraph above them stay with that.
fn Chapter.fetch_leftovers(
  edit self,
  leftover: PassageId,
  destination: Destination,
  seen: Version,
) {
  proved require has_passage(@passages, leftover) and has_scene(@passages, destination.gap.scene)
  claim is_permutation(@passages, old @passages)
  claim self == Chapter { ..old self, passages: @passages }
  claim has_moved_scene(old self, seen) or @passages == old @passages

  at = @find_passage(leftover)
  pieces = @find_scene_pieces(destination.gap.scene, seen)
  if pieces.has(@scene_at(at)) { return }
  if @outline[pieces[pieces.size - 1]].unseen_moves(seen).is_empty() { return }

  top = (@passages[..at].find_last_where(passage => passage.title is not none) else -1) + 1
  first = @passages[top..at + 1].find_where(passage => {
    passage.joined_by.is_empty() and @is_left_from(passage, destination.cut_scenes)
  }) else return

  end = at
    + (@passages[at..].find_where(passage => passage.title is not none) else @passages.size - at)
  carried = List.filled_by(@passages.size, index => top + first <= index < end)
  to = @find_end(destination.gap.scene, seen)
  @passages = gathered(@passages.take(), carried, to)
}

// The chapter that an edit's action meets. This is only for claims.
pub fn met_by(chapter: Chapter, change: Edit) -> Chapter? {
  proved require can_apply(chapter.passages, change.action)

  var met = copy chapter
  met.adopt_leftovers(change)
  met
}
