// Headings and scenes. A heading is a passage with a title and no letters, and its scene runs down
// to the next one.
//
// Among themselves, scenes merge as paragraphs do. So the chapter keeps an outline, in which each
// scene is one passage, and the rules for paragraphs are applied to that.
part of chapter

// The untitled scene's name in the outline. Every writer counts as having seen time 0.
const untitled = EditId { time: 0, writer: 0 }

// Returns a chapter whose paragraphs stand for this one's scenes.
pub fn Chapter.in_outline(self) -> Chapter { Chapter { passages: @outline } }

// Returns the wanted title, or if that's taken, the same with the lowest free number from 2.
pub fn free_title(taken: [Text], wanted: Str) -> Text {
  var title = copy wanted, number = 1
  while taken.has(title) {
    number += 1
    title = "{wanted} ({number})"
  }

  title
}

fn Chapter.new_heading(self, id: EditId, wanted: Str) -> Passage {
  title = free_title(@passages.filter_map(passage => passage.title), wanted)
  Passage { names: [id], letters: [], written_by: id, title }
}

// Returns the position in the outline of the scene that a passage is in.
fn Chapter.scene_at(self, at: Int) -> Int {
  @passages[..at + 1].count(passage => passage.title is not none)
}

fn Chapter.find_scene(self, scene: SceneId) -> Int { @scene_at(@find_passage(scene else return 0)) }

fn Chapter.name_in_outline(self, scene: SceneId) -> PassageId { @outline[@find_scene(scene)].id() }

// Returns the positions in the outline of what a writer saw as one scene, in the order of its text.
fn Chapter.find_scene_pieces(self, scene: SceneId, seen: Version) -> List<Int> {
  @in_outline().find_pieces(@name_in_outline(scene), seen)
}

// Returns the positions of the headings.
fn Chapter.find_headings(self) -> List<Int> {
  var headings = List<Int>()
  for at, passage in @passages {
    if passage.title is not none { headings.push(at) }
  }

  headings
}

// These two return the position of the passage that's just below a scene's top, or its end.
fn Chapter.find_top(self, scene: SceneId) -> Int { @find_passage(scene else return 0) + 1 }

fn Chapter.find_end(self, scene: SceneId, seen: Version) -> Int {
  pieces = @find_scene_pieces(scene, seen)
  @find_headings().get(pieces[pieces.size - 1]) else @passages.size
}

// Whether a passage is in this scene or a piece of it. It also counts as there if a cowriter's move
// of paragraphs has displaced either heading, since then it needn't be the passage that has gone.
fn Chapter.is_in_scene(self, at: Int, scene: SceneId, seen: Version) -> Bool {
  own = @scene_at(at)
  if @find_scene_pieces(scene, seen).has(own) { return true }
  @is_displaced(own, seen) or @is_displaced(@find_scene(scene), seen)
}

fn Chapter.is_displaced(self, scene: Int, seen: Version) -> Bool {
  @find_headings().get(scene - 1) is some(at) and not @passages[at].unseen_moves(seen).is_empty()
}

// Whether the upper side of a gap is outside the gap's scene, as when my own move of it was
// overruled, while the lower side is still in place.
fn Chapter.has_strayed(self, above: Int, gap: Gap, seen: Version) -> Bool {
  if @is_in_scene(above, gap.scene, seen) { return false }
  below = @find_passage(gap.below else return true)
  @passages[below].unseen_move(seen) is none and @is_in_scene(below, gap.scene, seen)
}

// Records that a new scene was cut from the end of this one, as a split does for a paragraph.
fn add_piece(edit outline: List<Passage>, at: Int, id: EditId) {
  piece = Passage { ..outline[at], names: [id] }
  outline[at].rest = id
  outline.insert(at + 1, piece)
}

fn Chapter.divide(edit self, id: EditId, seen: Version, gap: Gap, title: Str) {
  (at, brought_by) = @find_gap(gap, seen)
  heading = Passage { ..@new_heading(id, title), brought_by }
  add_piece(edit @outline, @scene_at(at - 1), id)
  if at < @passages.size { @pull_apart(at) }
  @passages.insert(at, heading)
}

// Takes a scene out of the outline, and out of the pieces of the one that it was cut from.
fn remove_piece(edit outline: List<Passage>, id: PassageId) {
  at = outline.find_where(scene => scene.id() == id) else panic("every heading is in the outline")
  piece = outline.remove(at)
  for edit scene in outline {
    if scene.rest == id { scene.rest = piece.rest }
  }
}

// Returns the outline after a move of paragraphs, which carries any heading that a cowriter has put
// among them. That now divides the scene where they landed, as it would if it had come later.
fn Chapter.redivided(self, move: EditId) -> List<Passage> {
  var outline = copy @outline
  carried = @find_headings().filter(at => @passages[at].brought_by.has(move))
  for at in carried { remove_piece(edit outline, @passages[at].id()) }
  for at in carried {
    add_piece(edit outline, @scene_at(at - 1), @passages[at].id())
  }

  outline
}

fn Chapter.gap_in_outline(self, gap: SceneGap) -> Gap {
  Gap { above: @name_in_outline(gap.above), below: gap.below.map(below => @name_in_outline(below)) }
}

// Returns each scene's passages, beginning with the untitled scene's.
fn by_scene(take passages: List<Passage>) -> List<List<Passage>> {
  var scenes: List<List<Passage>> = [[]]
  for passage in take passages {
    if passage.title is none {
      scenes[scenes.size - 1].push(passage)
    } else {
      scenes.push([passage])
    }
  }

  scenes
}

// Puts the scenes in the outline's order, each with all that it holds.
fn arranged(take passages: List<Passage>, outline: [Passage]) -> List<Passage> {
  var ranks = Map<PassageId, Int>()
  for rank, scene in outline { ranks[scene.id()] = rank }

  var scenes = by_scene(passages), in_order = List<Passage>()
  scenes[1..].sort_by_int(scene => ranks[scene[0].id()])
  for scene in take scenes { in_order.append(scene) }
  in_order
}

fn Chapter.add_scene(edit self, id: EditId, seen: Version, last: SceneId, title: Str) {
  var scenes = @in_outline()
  scenes.write(id, seen, @gap_in_outline(SceneGap { above: last, below: none }), [])
  @outline = scenes.passages
  @passages.push(@new_heading(id, title))
  @passages = arranged(@passages.take(), @outline)
}

// This leaves no mark on the scene's paragraphs, so the edits that name those never notice it.
fn Chapter.move_scene(edit self, id: EditId, seen: Version, heading: PassageId, gap: SceneGap) {
  var scenes = @in_outline()
  selection = Selection { passages: [@name_in_outline(heading)], letters: [] }
  scenes.move(id, seen, selection, @gap_in_outline(gap))
  @overruled.append(scenes.overruled)
  @outline = scenes.passages
  @passages = arranged(@passages.take(), @outline)
}
