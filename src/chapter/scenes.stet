// Headings and scenes. A heading is a passage with a title and no letters, and its scene runs down
// to the next one.
//
// Among themselves, scenes merge as paragraphs do. So the chapter keeps an outline, in which each
// scene is one passage, and the rules for paragraphs are applied to that.
part of chapter

// The untitled scene's name in the outline. Every writer counts as having seen time 0.
const untitled = EditId { time: 0, writer: 0 }

// An edit that added or moved a scene, and what its writer had seen.
pub data Placing { id: EditId, seen: Version }

// Returns a chapter whose paragraphs stand for this one's scenes.
pub fn Chapter.in_outline(self) -> Chapter { Chapter { passages: @outline, overruled: @overruled } }

// Returns the wanted title, or if that's taken, the same with the lowest free number from 2.
pub fn free_title(taken: [Text], wanted: Str) -> Text {
  claim not taken.has(result) and (result == wanted or taken.has(wanted))

  var title = copy wanted, number = 1
  while taken.has(title) {
    number += 1
    title = "{wanted} ({number})"
  }

  title
}

fn Chapter.new_heading(self, id: EditId, wanted: Text) -> Passage {
  claim has_free_title(@passages, result, wanted)
  claim result == Passage { names: [id], letters: [], written_by: id, title: result.title }

  title = free_title(@passages.filter_map(passage => passage.shown_title()), wanted)
  Passage { names: [id], letters: [], written_by: id, title }
}

// Returns the position in the outline of the scene that a passage is in.
fn Chapter.scene_at(self, at: Int) -> Int {
  claim result == scene_number(@passages, at)

  @passages[..at + 1].count(passage => passage.title is not none)
}

fn Chapter.find_scene(self, scene: SceneId) -> Int {
  proved require has_scene(@passages, scene)
  claim result == number_of(@passages, scene)

  @scene_at(@find_passage(scene else return 0))
}

fn Chapter.name_in_outline(self, scene: SceneId) -> PassageId {
  proved require has_scene(@passages, scene)
  claim result == outline_name(self, scene) and has_passage(@outline, result)

  @outline[@find_scene(scene)].id()
}

// Returns the positions in the outline of what a writer saw as one scene, in the order of its text.
fn Chapter.find_scene_pieces(self, scene: SceneId, seen: Version) -> List<Int> {
  proved require has_scene(@passages, scene)
  claim result == pieces_of(@outline, outline_name(self, scene), seen)

  @in_outline().find_pieces(@name_in_outline(scene), seen)
}

// Returns the positions of the headings.
fn Chapter.find_headings(self) -> List<Int> {
  claim result == heading_positions(@passages)

  var headings = List<Int>()
  for at, passage in @passages {
    invariant headings == range_list(0, at).filter(i => @passages[i].title is not none)

    if passage.title is not none { headings.push(at) }
  }

  headings
}

// These two return the position of the passage that's just below a scene's top, or its end.
fn Chapter.find_top(self, scene: SceneId) -> Int {
  proved require has_scene(@passages, scene)
  claim result == top_of(@passages, scene) and 0 <= result <= @passages.size

  @find_passage(scene else return 0) + 1
}

fn Chapter.find_end(self, scene: SceneId, seen: Version) -> Int {
  proved require has_scene(@passages, scene)
  claim result == end_of(self, scene, seen) and 0 <= result <= @passages.size

  pieces = @find_scene_pieces(scene, seen)
  @find_headings().get(pieces[pieces.size - 1]) else @passages.size
}

// Records that a new scene was divided from the end of this one, as a split does for a paragraph.
fn add_piece(edit outline: List<Passage>, at: Int, id: EditId) {
  proved require is_outline(outline)
  claim is_outline(outline) and adds_no_marks(old outline, outline)

  piece = Passage { ..outline[at], names: [id] }
  outline[at].rest = id
  outline.insert(at + 1, piece)
}

fn Chapter.divide(edit self, id: EditId, seen: Version, gap: Gap, title: Text) {
  proved require is_linked(@passages) and has_sides(@passages, gap)
  claim is_written(old self, self, id, landing_of(old self, gap, seen), [], is_heading: true)
  claim has_free_title(old @passages, @passages[position_below(old self, gap, seen)], title)
  claim adds_no_marks(old @outline, @outline)
  claim shows_the_same(old @passages, @passages)

  Landing { to: at, moves } = @find_landing(gap, seen)
  heading = Passage { ..@new_heading(id, title), brought_by: moves }
  add_piece(edit @outline, @scene_at(at - 1), id)
  if at < @passages.size { @pull_apart(at) }
  @passages.insert(at, heading)
}

// Takes a scene out of the outline, and out of the pieces of the one that it was divided from.
fn remove_piece(edit outline: List<Passage>, id: PassageId) {
  proved require is_outline(outline)
  claim is_outline(outline) and adds_no_marks(old outline, outline)

  at = outline.find_where(scene => scene.id() == id) else panic("every heading is in the outline")
  piece = outline.remove(at)
  if piece.rest == id { panic("a scene's pieces don't go round in a circle") }
  for edit scene in outline {
    if scene.rest == id { scene.rest = piece.rest }
  }
}

// Returns the outline after a move of paragraphs, which carries any heading that a cowriter has put
// among them. That now divides the scene where they landed, as it would if it had come later.
fn Chapter.redivided(self, move: EditId) -> List<Passage> {
  claim is_outline(result) and adds_no_marks(@outline, result)

  var outline = copy @outline
  carried = @find_headings().filter(at => @passages[at].brought_by.has(move))
  for at in carried { remove_piece(edit outline, @passages[at].id()) }
  for at in carried {
    add_piece(edit outline, @scene_at(at - 1), @passages[at].id())
  }

  outline
}

// Returns each scene's passages, beginning with the untitled scene's.
fn by_scene(take passages: List<Passage>) -> List<List<Passage>> {
  claim are_scenes(result) and result.flat_map(scene => scene) == old passages

  var scenes: List<List<Passage>> = [[]]
  for at, passage in take passages {
    invariant are_scenes(scenes) and scenes.flat_map(scene => scene) == (old passages)[..at]

    if passage.title is none {
      scenes[scenes.size - 1].push(passage)
    } else {
      scenes.push([passage])
    }
  }

  scenes
}

// Puts the scenes in the outline's order, each with all that it holds.
fn arranged(take passages: List<Passage>, outline: [Passage]) -> List<Passage> {
  claim is_permutation(result, old passages) and keeps_scenes(old passages, result)

  var ranks = Map<PassageId, Int>()
  for rank, scene in outline { ranks[scene.id()] = rank }

  var scenes = by_scene(passages), in_order = List<Passage>()
  spec unsorted = scenes
  scenes[1..].sort_by_int(scene => ranks[scene[0].id()])
  prove scenes[0] == unsorted[0] and is_permutation(scenes, unsorted)
  prove every scene in scenes[1..] { is_scene(scene, true) }
  proof scenes_read_back(unsorted)
  proof scenes_read_back(scenes)
  proof reordering_keeps_passages(unsorted, scenes)
  for scene in take scenes { in_order.append(scene) }
  in_order
}

fn Chapter.add_scene(edit self, id: EditId, seen: Version, last: SceneId, title: Text) {
  proved require has_scene(@passages, last)
  claim is_scene_added(old self, self, id, title)
  claim is_outlined(old self, self, Edit { id, seen, action: :add_scene(last, title) })
  claim shows_the_same(old @passages, @passages)

  var scenes = @in_outline()
  landing = @find_scene_landing(SceneGap { above: last, below: none }, seen)
  scenes.write(id, landing, [])
  proof write_keeps_outline(@in_outline(), scenes, id, landing)
  @outline = scenes.passages
  @placings.push(Placing { id, seen })
  @passages.push(@new_heading(id, title))
  @passages = arranged(@passages.take(), @outline)
}

// This leaves no mark on the scene's paragraphs, so the edits that name those never notice it.
fn Chapter.move_scene(edit self, id: EditId, seen: Version, heading: PassageId, gap: SceneGap) {
  proved require has_passage(@passages, heading),
    has_scene(@passages, gap.above),
    has_scene(@passages, gap.below)
  claim is_permutation(@passages, old @passages) and keeps_scenes(old @passages, @passages)
  claim (old @overruled).is_prefix_of(@overruled)
  claim is_outlined(old self, self, Edit { id, seen, action: :move_scene(heading, gap) })

  var scenes = @in_outline()
  selection = Selection { passages: [@name_in_outline(heading)], letters: [] }
  landing = @find_scene_landing(gap, seen)
  scenes.move(id, seen, selection, landing)
  proof move_keeps_outline(@in_outline(), scenes, id, seen, selection, landing)
  @overruled = scenes.overruled
  @outline = scenes.passages
  @placings.push(Placing { id, seen })
  @passages = arranged(@passages.take(), @outline)
}
