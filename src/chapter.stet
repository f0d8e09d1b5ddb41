// What each edit does to a chapter. Every copy applies the same edits in the same order, but an
// edit may meet a chapter that its writer never saw, so each rule says what happens then.
//
// This file has the chapter itself. Each kind of edit is in a part, beside the rules that it's
// proved to follow.
part chapter/rules
part chapter/typing, chapter/replacements, chapter/typing_rules
part chapter/gaps, chapter/gap_rules
part chapter/splits, chapter/split_rules
part chapter/joins, chapter/join_rules
part chapter/moves, chapter/move_rules
part chapter/scenes, chapter/scene_rules
part chapter/cuts, chapter/cut_rules

import ./causality { needs_letter, needs_passage }
import ./edits {
  Action, Break, Destination, Edit, EditId, Gap, LetterId, PassageId, Place, Purpose, Run, SceneGap,
  SceneId, Selection, Side, Version, ids_in, is_seen, purpose_of,
}

pub data Letter {
  id: LetterId,
  char: Char,
  is_erased: Bool = false,     // An erased letter stays, since a cowriter may be typing beside it.
  typed_at: LetterId? = none,  // the letter that it clings to, unless it came with a new paragraph
  purpose: Purpose = :adds,    // that of the edit that typed it
}

fn Letter.is_in(self, runs: [Run]) -> Bool { runs.any(run => run.has(@id)) }

// A paragraph is one passage, or several that were joined. A join only hides the break between two
// passages, so each is still there for the edits that name it.
pub data Passage {
  names: List<PassageId>,  // It gains a name whenever someone splits exactly where it begins.
  letters: List<Letter>,
  written_by: EditId,            // the edit that wrote the paragraph that it is, or was split from
  rest: PassageId? = none,       // the passage that has the text that was split off this one's end
  joined_by: List<EditId> = [],  // the edits that join it to the passage above
  moved_by: EditId? = none,      // the latest move that named it
  // other moves since, which carried it or the gap that it was put in
  brought_by: List<EditId> = [],
  title: Text? = none,        // Only a heading has one.
  cut_by: List<EditId> = [],  // the edits that have cut this heading's scene
}

pub fn Passage.id(self) -> PassageId { @names[0] }

fn Passage.is_known_to(self, seen: Version) -> Bool { @names.any(name => seen.has(name)) }

// Returns the move that took this passage elsewhere without a writer's knowledge, if there's one.
fn Passage.unseen_move(self, seen: Version) -> EditId? {
  id = try @moved_by
  if seen.has(id) { none } else { id }
}

// Returns all the moves that have brought this passage here without a writer's knowledge.
fn Passage.unseen_moves(self, seen: Version) -> List<EditId> {
  claim result == moves_unseen(self, seen)

  var moves = @brought_by.filter(id => not seen.has(id))
  if @unseen_move(seen) is some(id) { moves.push(id) }
  moves
}

// Whether a cowriter has written this passage or brought it here, without a writer's knowledge.
fn Passage.is_new_to(self, seen: Version) -> Bool {
  claim result == is_newcomer(self, seen)

  not seen.has(@written_by)
    or @unseen_move(seen) is not none
    or @brought_by.any(id => not seen.has(id))
}

// Why an edit was overruled.
pub type Reason =
  | overlaps(EditId)   // This other move had already taken some of the same text.
  | inside_itself      // Other moves had put the destination inside the text that was to move.
  | rearranged         // The move would have left some of its text behind, or changed its order.
  | apart              // The passages of a join were no longer next to each other.
  | closed_by(EditId)  // This join closed a split's break, and its writer hadn't seen the split.

pub data Overruled { id: EditId, reason: Reason }

pub type Chapter {
  pub readonly passages: List<Passage> = [],

  // The scenes in order, as one passage each, so that they can merge as paragraphs do.
  pub readonly outline: List<Passage> = [
    Passage { names: [untitled], letters: [], written_by: untitled },
  ],

  // The moves and joins that were overruled, and the splits that joins have closed, in the order of
  // those joins. `rulings` makes the report from both.
  pub readonly overruled: List<Overruled> = [],
  pub readonly closings: List<Closing> = [],

  // The rest is what a later edit has to know of earlier ones, and can't tell from the passages.

  // Erased letters don't say which phrase they were in. A split at a replacement's start has to
  // find where that began.
  pub readonly replacements: List<Replacement> = [],

  // A join has to close a split that only erased letters parted it from. What counts is the letters
  // that were erased on the splitter's copy, and not those that are now.
  pub readonly wide_splits: List<WideSplit> = [],

  // A scene that's put where one was cut has to know whether the cowriters who have put other
  // scenes there had seen that cut.
  pub readonly placings: List<Placing> = [],

  // Once leftovers are the scene above's, nothing else says which cut scene they were left in.
  pub readonly vacated: List<Vacancy> = [],
}
  claim is_outline(@outline)

pub fn Chapter.new() -> Chapter { Chapter {} }

fn Chapter.stands(self, id: EditId) -> Bool { not @overruled.any(ruling => ruling.id == id) }

// Returns all that a copy reports: the overruled moves and joins, and then the splits that were
// closed unseen. Those aren't kept in a list, since a later edit may overrule the join.
pub fn Chapter.rulings(self) -> List<Overruled> {
  claim @overruled.is_prefix_of(result)
  claim every ruling: Overruled {
    result[@overruled.size..].has(ruling) == is_closed_unseen(self, ruling)
  }

  claim every at in @overruled.size + 1..result.size { result[at - 1].id.is_before(result[at].id) }

  var closed = Set<EditId>(), lost = List<Overruled>()
  for done, closing in @closings {
    invariant every split: EditId {
      closed.has(split) == @closings[..done].any(each => is_standing_for(self, each, split))
    }

    invariant every ruling: Overruled {
      lost.has(ruling) == (closed.has(ruling.id) and is_closed_unseen(self, ruling))
    }

    invariant every at, ruling in lost {
      every earlier in 0..at { lost[earlier].id != ruling.id }
    }

    Closing { split, join, was_seen } = closing
    if not @stands(join) or closed.has(split) { continue }
    _ = closed.add(split)
    if not was_seen { lost.push(Overruled { id: split, reason: :closed_by(join) }) }
  }

  @overruled + lost.sorted_by(ruling => (ruling.id.time, ruling.id.writer))
}

pub fn Chapter.apply(edit self, change: Edit) {
  proved require can_apply(@passages, change.action)

  // No character is duplicated or lost: typing adds each once, and only erasing or a cut removes
  // it.
  claim every letter: LetterId, char: Char {
    times_shown(@passages, letter, char)
      == times_after(change, times_shown(old @passages, letter, char), letter, char)
  }

  // Once the edit has adopted any leftovers that it uses, it does just what `carry_out` claims.
  claim can_apply((old self).passages, change.action)
    and met_by(old self, change) is some(met)
    and only_adopts(old self, met, change)
    and is_applied(met, self, change)
    and (change.action is not :move_scene(_, _) or keeps_scenes(met.passages, @passages))

  spec before = @passages
  @adopt_leftovers(change)
  proof reordering_shows_the_same(before, @passages)
  @carry_out(change)
}

fn Chapter.carry_out(edit self, change: Edit) {
  proved require can_apply(@passages, change.action)
  claim every letter: LetterId, char: Char {
    times_shown(@passages, letter, char)
      == times_after(change, times_shown(old @passages, letter, char), letter, char)
  }

  // Moving a scene changes only the order of scenes, and never what any of them holds.
  claim if change.action is :move_scene(_, _) { keeps_scenes(old @passages, @passages) }

  // Each kind of edit does just what its rules say.
  claim is_applied(old self, self, change)

  Edit { id, seen, action } = change
  match action {
    :write(destination, side, text) =>
      @write(id, @find_paragraph_landing(destination.gap, side, seen), text)
    :insert(place, text) => {
      @erase_replaced(id, place)
      @insert(id, seen, place, text)
    }
    :erase(runs) => @erase(runs)
    :split(new_break) => @split(id, seen, new_break)
    :join(passages) => @join(id, seen, passages)
    :move(selection, destination) => {
      @move(id, seen, selection, @find_landing(destination.gap, seen))
      @outline = @redivided(id)
    }
    :divide(gap, title) => @divide(id, seen, gap, title)
    :add_scene(last, title) => @add_scene(id, seen, last, title)
    :move_scene(heading, gap) => @move_scene(id, seen, heading, gap)
    :cut_scene(heading, runs) => @cut_scene(id, heading, runs)
  }
}

fn Chapter.find_passage(self, id: PassageId) -> Int {
  proved require has_passage(@passages, id)
  claim never panics
  claim result == position_of(@passages, id) and 0 <= result < @passages.size

  @passages.find_where(passage => passage.names.has(id))
    else panic("an edit names a passage that the chapter doesn't have")
}

// Returns the position of the letter's passage, and the letter's position in it.
fn Chapter.find_letter(self, id: LetterId) -> (Int, Int) {
  proved require has_letter(@passages, id)
  claim never panics
  claim 0 <= result.0 < @passages.size and 0 <= result.1 < @passages[result.0].letters.size
  claim @passages[result.0].letters[result.1].id == id
  claim result == position_of_letter(@passages, id)

  for at, passage in @passages {
    if passage.letters.find_where(letter => letter.id == id) is some(index) { return (at, index) }
  }

  panic("an edit names a letter that the chapter doesn't have")
}

// Returns the positions of what a writer saw as one passage, in the order of its text. There are
// several if cowriters have split it meanwhile.
fn Chapter.find_pieces(self, id: PassageId, seen: Version) -> List<Int> {
  proved require is_linked(@passages) and has_passage(@passages, id)
  claim result == pieces_of(@passages, id, seen)
  claim every at in result { 0 <= at < @passages.size }

  var at = @find_passage(id), pieces: List<Int> = [at]
  while @passages[at].rest is some(rest) {
    invariant 0 < pieces.size <= @passages.size and pieces[pieces.size - 1] == at
    invariant pieces_of(@passages, id, seen)
      == pieces[..pieces.size - 1]
        + pieces_from(@passages, at, seen, @passages.size - pieces.size + 1)

    at = @find_passage(rest)
    if @passages[at].is_known_to(seen) { break }
    if pieces.size == @passages.size { panic("a passage's pieces don't go round in a circle") }
    pieces.push(at)
  }

  pieces
}
