// Cutting a scene. Its heading is only hidden, so the scene is still there for the edits of
// cowriters who haven't seen the cut.
part of chapter

pub fn Passage.shown_title(self) -> Text? {
  claim result == title_of(self)

  if @cut_by.is_empty() { @title } else { none }
}

// Whether a writer has seen this heading's scene cut.
fn Passage.is_cut_for(self, seen: Version) -> Bool { @cut_by.any(cut => seen.has(cut)) }

fn Chapter.cut_scene(edit self, id: EditId, heading: PassageId, runs: [Run]) {
  proved require has_passage(@passages, heading)
  claim is_scene_cut(old @passages, @passages, id, heading, runs)
  claim every letter: LetterId, char: Char {
    times_shown(@passages, letter, char)
      == if is_in_runs(runs, letter) { 0 } else { times_shown(old @passages, letter, char) }
  }

  at = @find_passage(heading)
  @passages[at].cut_by.push(id)
  @erase(runs)
}

// Returns the last of the scenes from this position in the outline on that a writer has seen cut,
// or that cowriters have meanwhile divided from those.
fn Chapter.last_cut_scene(self, from: Int, seen: Version) -> PassageId? {
  claim result == last_cut_from(self, from, none, seen)
  claim has_scene(@outline, result)

  headings = @find_headings()
  var last: PassageId? = none
  for at in from..@outline.size {
    invariant has_scene(@outline, last)
    invariant last_cut_from(self, from, none, seen) == last_cut_from(self, at, last, seen)

    id = @outline[at].id()
    is_piece = last is not none and @outline[at - 1].rest == id and not seen.has(id)
    if not is_piece and not @passages[headings[at - 1]].is_cut_for(seen) { break }
    last = id
  }

  last
}
