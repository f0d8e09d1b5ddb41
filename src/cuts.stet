// Cutting a scene. Its heading is only hidden, so the scene is still there for the edits of
// cowriters who haven't seen the cut.
part of chapter

pub fn Passage.shown_title(self) -> Text? {
  claim result == title_of(self)

  if @cut_by.is_empty() { @title } else { none }
}

fn Chapter.cut_scene(edit self, id: EditId, heading: PassageId, runs: [Run]) {
  proved require has_passage(@passages, heading)
  claim is_scene_cut(old @passages, @passages, id, heading, runs)
  claim every letter: LetterId, char: Char {
    times_shown(@passages, letter, char)
      == if is_in_runs(runs, letter) { 0 } else { times_shown(old @passages, letter, char) }
  }

  at = @find_passage(heading)
  @passages[at].cut_by.push(id)
  @erase(runs)
}
