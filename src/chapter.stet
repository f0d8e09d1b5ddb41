// What each edit does to a chapter. Every copy applies the same edits in the same order, but an
// edit may meet a chapter that its writer never saw, so each rule says what happens then.
part moves, scenes, cuts, rules, move_rules, scene_rules

import ./causality { needs_letter, needs_passage }
import ./edits {
  Action, Break, Edit, EditId, Gap, LetterId, PassageId, Place, Purpose, Run, SceneGap, SceneId,
  Selection, Version, ids_in, is_seen,
}

pub data Letter {
  id: LetterId,
  char: Char,
  is_erased: Bool = false,     // An erased letter stays, since a cowriter may be typing beside it.
  typed_at: LetterId? = none,  // the letter that it clings to, unless it came with a new paragraph
  purpose: Purpose = :adds,
}

fn Letter.is_in(self, runs: [Run]) -> Bool { runs.any(run => run.has(@id)) }

// A paragraph is one passage, or several that were joined. A join only hides the break between two
// passages, so each is still there for the edits that name it.
pub data Passage {
  names: List<PassageId>,  // It gains a name whenever someone splits exactly where it begins.
  letters: List<Letter>,
  written_by: EditId,            // the edit that wrote the paragraph that it is, or was split from
  rest: PassageId? = none,       // the passage that has the text that was split off this one's end
  joined_by: List<EditId> = [],  // the edits that join it to the passage above
  moved_by: EditId? = none,      // the latest move that named it
  // other moves since, which carried it or the gap that it was put in
  brought_by: List<EditId> = [],
  title: Text? = none,        // Only a heading has one.
  cut_by: List<EditId> = [],  // the edits that have cut this heading's scene
}

pub fn Passage.id(self) -> PassageId { @names[0] }

fn Passage.is_known_to(self, seen: Version) -> Bool { @names.any(name => seen.has(name)) }

// Returns the move that took this passage elsewhere without a writer's knowledge, if there's one.
fn Passage.unseen_move(self, seen: Version) -> EditId? {
  id = try @moved_by
  if seen.has(id) { none } else { id }
}

// Returns all the moves that have brought this passage here without a writer's knowledge.
fn Passage.unseen_moves(self, seen: Version) -> List<EditId> {
  claim result == moves_unseen(self, seen)

  var moves = @brought_by.filter(id => not seen.has(id))
  if @unseen_move(seen) is some(id) { moves.push(id) }
  moves
}

// Returns a closing for each split that has made the break above this passage.
fn Passage.closings_by(self, join: EditId, seen: Version) -> List<Closing> {
  claim result == closings_at(self, join, seen)

  @names
    .filter(name => name != @written_by)
    .map(split => Closing { split, join, was_seen: seen.has(split) })
}

// Why an edit was overruled.
pub type Reason =
  | overlaps(EditId)   // This other move had already taken some of the same text.
  | inside_itself      // Other moves had put the destination inside the text that was to move.
  | rearranged         // The move would have left some of its text behind, or changed its order.
  | apart              // The passages of a join were no longer next to each other.
  | closed_by(EditId)  // This join closed a split's break, and its writer hadn't seen the split.

pub data Overruled { id: EditId, reason: Reason }

// A join hid the break that a split had made, or would have if another join hadn't already.
pub data Closing { split: EditId, join: EditId, was_seen: Bool }

// An edit that replaced a phrase, and that phrase's first letter.
pub data Replacement { id: EditId, start: LetterId, purpose: Purpose }

pub fn Replacement.opening(self) -> LetterId { LetterId { typed_by: @id, index: 0 } }

// A split that its writer made among erased letters.
pub data WideSplit { id: EditId, place: Break }

// An edit has made these leftovers of a cut scene part of the scene above.
pub data Vacancy { heading: PassageId, since: EditId, leftovers: List<PassageId> }

// An edit that added or moved a scene, and what its writer had seen.
pub data Placing { id: EditId, seen: Version }

pub type Chapter {
  pub readonly passages: List<Passage> = [],
  pub readonly overruled: List<Overruled> = [],  // only moves and joins: see `rulings`
  pub readonly closings: List<Closing> = [],     // in the order of their joins
  pub readonly replacements: List<Replacement> = [],
  pub readonly wide_splits: List<WideSplit> = [],
  // one passage for each scene, in order
  pub readonly outline: List<Passage> = [
    Passage { names: [untitled], letters: [], written_by: untitled },
  ],
  pub readonly placings: List<Placing> = [],
  pub readonly vacated: List<Vacancy> = [],
}
  claim is_outline(@outline)

pub fn Chapter.new() -> Chapter { Chapter {} }

// A join across erased text hides several breaks. If it's overruled at one, it hides none.
pub fn Chapter.is_joined_above(self, passage: Passage) -> Bool {
  passage.joined_by.any(join => @stands(join))
}

fn Chapter.stands(self, id: EditId) -> Bool { not @overruled.any(ruling => ruling.id == id) }

// Returns all that a copy reports: the overruled moves and joins, and then the splits that were
// closed unseen. Those aren't kept in a list, since a later edit may overrule the join.
pub fn Chapter.rulings(self) -> List<Overruled> {
  claim @overruled.is_prefix_of(result)
  claim every ruling: Overruled {
    result[@overruled.size..].has(ruling) == is_closed_unseen(self, ruling)
  }

  claim every at in @overruled.size + 1..result.size { result[at - 1].id.is_before(result[at].id) }

  var closed = Set<EditId>(), lost = List<Overruled>()
  for done, closing in @closings {
    invariant every split: EditId {
      closed.has(split) == @closings[..done].any(each => is_standing_for(self, each, split))
    }

    invariant every ruling: Overruled {
      lost.has(ruling) == (closed.has(ruling.id) and is_closed_unseen(self, ruling))
    }

    invariant every at, ruling in lost {
      every earlier in 0..at { lost[earlier].id != ruling.id }
    }

    Closing { split, join, was_seen } = closing
    if not @stands(join) or closed.has(split) { continue }
    _ = closed.add(split)
    if not was_seen { lost.push(Overruled { id: split, reason: :closed_by(join) }) }
  }

  @overruled + lost.sorted_by(ruling => (ruling.id.time, ruling.id.writer))
}

pub spec fn shows(letter: Letter, id: LetterId, char: Char) -> Bool {
  letter.id == id and letter.char == char and not letter.is_erased
}

// How many times the passages have this character, with this id, and not erased.
pub spec fn times_shown(passages: [Passage], id: LetterId, char: Char) -> Int {
  passages.sum(passage => passage.letters.count(letter => shows(letter, id, char)))
}

proof fn reordering_shows_the_same(before: [Passage], after: [Passage]) {
  require is_permutation(after, before)
  claim every id: LetterId, char: Char {
    times_shown(after, id, char) == times_shown(before, id, char)
  }
}

pub spec fn times_typed(typed_by: EditId, text: [Char], id: LetterId, char: Char) -> Int {
  Int(id.typed_by == typed_by and 0 <= id.index < text.size and text[id.index] == char)
}

pub spec fn is_in_runs(runs: [Run], id: LetterId) -> Bool {
  any run in runs {
    run.typed_by == id.typed_by and run.from <= id.index < run.to
  }
}

// What `times_shown` has to be after an edit, given what it was before.
pub spec fn times_after(change: Edit, before: Int, id: LetterId, char: Char) -> Int {
  match change.action {
    :write(_, text) => before + times_typed(change.id, text, id, char)
    :insert(place, text) => times_typed(change.id, text, id, char)
      + if is_in_runs(place.replaced, id) { 0 } else { before }
    :erase(runs) | :cut_scene(_, runs) => if is_in_runs(runs, id) { 0 } else { before }
    :split(_) | :join(_) | :move(_, _) | :divide(_, _) | :add_scene(_, _) | :move_scene(_, _) =>
      before
  }
}

// The letter is part of what a cowriter has meanwhile typed to replace `anchor`.
pub spec fn stands_in(
  passages: [Passage],
  letter: Letter,
  anchor: LetterId,
  seen: Version,
) -> Bool {
  letter.purpose is :replaces_letter and clings_to(passages, letter.id, anchor, seen)
}

// The text has been put right beside the letter that it was typed at, or else before a replacement
// of that letter. All the other letters are where they were.
pub spec fn is_typed_at(
  before: [Passage],
  after: [Passage],
  seen: Version,
  place: Place,
  text: [Char],
) -> Bool {
  after.size == before.size and any at, passage in before {
    (every other in 0..before.size { other == at or after[other] == before[other] })
      and any index, letter in passage.letters {
        start = if place.side is :after { index + 1 } else { index }
        letters = after[at].letters
        (letter.id == place.letter
            or (place.side is :before and stands_in(before, letter, place.letter, seen)))
          and letters.size == passage.letters.size + text.size
          and letters[..start] == passage.letters[..start]
          and letters[start + text.size..] == passage.letters[start..]
          and every offset, char in text { letters[start + offset].char == char }
      }
  }
}

// Every passage still has the same letters in the same order, wherever it now is.
pub spec fn keeps_passages_whole(before: [Passage], after: [Passage]) -> Bool {
  is_permutation(after.map(passage => passage.letters), before.map(passage => passage.letters))
}

pub fn Chapter.apply(edit self, change: Edit) {
  proved require can_apply(@passages, change.action)

  // No character is duplicated or lost: typing adds each once, and only erasing or a cut removes
  // it.
  claim every letter: LetterId, char: Char {
    times_shown(@passages, letter, char)
      == times_after(change, times_shown(old @passages, letter, char), letter, char)
  }

  // Once the edit has adopted any leftovers that it uses, it does just what `carry_out` claims.
  claim can_apply((old self).passages, change.action)
    and met_by(old self, change) is some(met)
    and only_adopts(old self, met, change)
    and is_applied(met, self, change)
    and (change.action is not :move_scene(_, _) or keeps_scenes(met.passages, @passages))

  spec before = @passages
  @adopt_leftovers(change)
  proof reordering_shows_the_same(before, @passages)
  @carry_out(change)
}

fn Chapter.carry_out(edit self, change: Edit) {
  proved require can_apply(@passages, change.action)
  claim every letter: LetterId, char: Char {
    times_shown(@passages, letter, char)
      == times_after(change, times_shown(old @passages, letter, char), letter, char)
  }

  // Between them, these make typed words follow their passage, whichever edit comes first.
  claim if change.action is :insert(place, text) {
    is_typed_at(with_erased(old @passages, place.replaced), @passages, change.seen, place, text)
  }

  claim if change.action is :move(_, _) { keeps_passages_whole(old @passages, @passages) }

  // Moving a scene changes only the order of scenes, and never what any of them holds.
  claim if change.action is :move_scene(_, _) { keeps_scenes(old @passages, @passages) }

  // Each kind of edit does just what rules.stet, move_rules.stet or scene_rules.stet says.
  claim is_applied(old self, self, change)

  Edit { id, seen, action } = change
  match action {
    :write(gap, text) => @write(id, seen, gap, text)
    :insert(place, text) => {
      if place.replaced.first() is some(run) {
        start = LetterId { typed_by: run.typed_by, index: run.from }
        @replacements.push(Replacement { id, start, purpose: place.purpose })
        @erase(place.replaced)
      }

      @insert(id, seen, place, text)
    }
    :erase(runs) => @erase(runs)
    :split(before) => @split(id, seen, before)
    :join(passages) => @join(id, seen, passages)
    :move(selection, gap) => {
      @move(id, seen, selection, gap)
      @outline = @redivided(id)
    }
    :divide(gap, title) => @divide(id, seen, gap, title)
    :add_scene(last, title) => @add_scene(id, seen, last, title)
    :move_scene(heading, gap) => @move_scene(id, seen, heading, gap)
    :cut_scene(heading, runs) => @cut_scene(id, heading, runs)
  }
}

fn new_letters(typed_by: EditId, text: [Char], place: Place? = none) -> List<Letter> {
  claim spells(result, typed_by, text, place)
  claim every id: LetterId, char: Char {
    result.count(letter => shows(letter, id, char)) == times_typed(typed_by, text, id, char)
  }

  typed_at = place?.letter
  purpose = place?.purpose else Purpose.adds
  List.filled_by(text.size, index => {
    Letter { id: LetterId { typed_by, index }, char: text[index], typed_at, purpose }
  })
}

fn Chapter.find_passage(self, id: PassageId) -> Int {
  proved require has_passage(@passages, id)
  claim never panics
  claim result == position_of(@passages, id) and 0 <= result < @passages.size

  @passages.find_where(passage => passage.names.has(id))
    else panic("an edit names a passage that the chapter doesn't have")
}

// Returns the position of the letter's passage, and the letter's position in it.
fn Chapter.find_letter(self, id: LetterId) -> (Int, Int) {
  proved require has_letter(@passages, id)
  claim never panics
  claim 0 <= result.0 < @passages.size and 0 <= result.1 < @passages[result.0].letters.size
  claim @passages[result.0].letters[result.1].id == id
  claim result == position_of_letter(@passages, id)

  for at, passage in @passages {
    if passage.letters.find_where(letter => letter.id == id) is some(index) { return (at, index) }
  }

  panic("an edit names a letter that the chapter doesn't have")
}

// Returns the positions of what a writer saw as one passage, in the order of its text. There are
// several if cowriters have split it meanwhile.
fn Chapter.find_pieces(self, id: PassageId, seen: Version) -> List<Int> {
  proved require is_linked(@passages) and has_passage(@passages, id)
  claim result == pieces_of(@passages, id, seen)
  claim every at in result { 0 <= at < @passages.size }

  var at = @find_passage(id), pieces: List<Int> = [at]
  while @passages[at].rest is some(rest) {
    invariant 0 < pieces.size <= @passages.size and pieces[pieces.size - 1] == at
    invariant pieces_of(@passages, id, seen)
      == pieces[..pieces.size - 1]
        + pieces_from(@passages, at, seen, @passages.size - pieces.size + 1)

    at = @find_passage(rest)
    if @passages[at].is_known_to(seen) { break }
    if pieces.size == @passages.size { panic("a passage's pieces don't go round in a circle") }
    pieces.push(at)
  }

  pieces
}

// Whether no cowriter has moved a paragraph or a scene without this writer's knowledge.
fn Chapter.is_unmoved(self, seen: Version) -> Bool {
  claim result == nobody_has_moved(self, seen)

  @passages.all(passage => passage.unseen_move(seen) is none)
    and @outline.all(scene => scene.unseen_move(seen) is none)
}

// Returns the position of the passage that's just below the gap, and the unseen moves that have
// brought the gap there.
fn Chapter.find_gap(self, gap: Gap, seen: Version) -> (Int, List<EditId>) {
  proved require is_linked(@passages) and has_sides(@passages, gap)
  claim result.0 == position_below(self, gap, seen) and 0 <= result.0 <= @passages.size
  claim result.1 == moves_of_gap(self, gap, seen)

  (at, moves) = @follow_gap(gap, seen)

  // Even with no move, the two sides can have changed places, since paragraphs that were written at
  // once are put in another order if leftovers are adopted first.
  if gap.side is :before and gap.below is some(lower) and @is_unmoved(seen) {
    return (min(at, @find_passage(lower)), moves)
  }

  (at, moves)
}

// If a cowriter has moved one side of the gap away, the gap stays with the other. If both sides
// have moved, it goes with the upper one.
fn Chapter.follow_gap(self, gap: Gap, seen: Version) -> (Int, List<EditId>) {
  proved require is_linked(@passages) and has_sides(@passages, gap)
  claim result.0 == position_followed(self, gap, seen) and 0 <= result.0 <= @passages.size
  claim result.1 == moves_of_gap(self, gap, seen)

  pieces = @find_pieces(gap.above else return @find_top_gap(gap, seen), seen)
  if pieces.last_where(at => @passages[at].unseen_move(seen) is none) is some(at)
      and not @has_strayed(at, gap, seen) {
    return (at + 1, @passages[at].unseen_moves(seen))
  }

  below = @find_passage(gap.below else return (@find_end(gap.scene, seen), []))
  if @passages[below].unseen_move(seen) is none {
    return (below, @passages[below].unseen_moves(seen))
  }

  above = pieces[pieces.size - 1]
  (above + 1, @passages[above].unseen_moves(seen))
}

// The top of a scene is under its heading, unless that has sunk below the scene's leftovers.
fn Chapter.find_top_gap(self, gap: Gap, seen: Version) -> (Int, List<EditId>) {
  proved require has_sides(@passages, gap) and gap.above is none
  claim result.0 == position_followed(self, gap, seen) and 0 <= result.0 <= @passages.size
  claim result.1 == moves_of_gap(self, gap, seen)

  if @is_vacated(gap.scene) and gap.below is some(lower) {
    below = @find_passage(lower)
    if @passages[below].unseen_move(seen) is none {
      return (below, @passages[below].unseen_moves(seen))
    }
  }

  (@find_top(gap.scene), [])
}

// Parts a passage from the one above it, which overrules the joins between them.
fn Chapter.pull_apart(edit self, at: Int) {
  claim 0 <= at < @passages.size
  claim @passages
    == (old @passages).with_item_at(at, Passage { ..(old @passages)[at], joined_by: [] })
  claim reports(old @overruled, @overruled, (old @passages)[at].joined_by)
  claim every letter: LetterId, char: Char {
    times_shown(@passages, letter, char) == times_shown(old @passages, letter, char)
  }

  joins = @passages[at].joined_by.take()
  @overrule_joins(joins)
}

fn Chapter.overrule_joins(edit self, joins: [EditId]) {
  claim reports(old @overruled, @overruled, joins)

  for id in joins { @overruled.push_unique(Overruled { id, reason: :apart }) }
}

fn Chapter.write(edit self, id: EditId, seen: Version, gap: Gap, text: [Char]) {
  proved require is_linked(@passages) and has_sides(@passages, gap)
  claim is_written(old self, self, id, seen, gap, text, is_heading: false)
  claim if nobody_has_moved(old self, seen) {
    is_on_its_side(old @passages, gap, seen, position_below(old self, gap, seen))
  }

  claim every letter: LetterId, char: Char {
    times_shown(@passages, letter, char)
      == times_shown(old @passages, letter, char) + times_typed(id, text, letter, char)
  }

  (at, brought_by) = @find_gap(gap, seen)
  if at < @passages.size { @pull_apart(at) }
  @passages.insert(at, Passage {
    names: [id],
    letters: new_letters(id, text),
    written_by: id,
    brought_by,
  })
}

// Returns where typed text goes, as `find_letter` does. A replacement of one letter has taken that
// letter's place, so words that are typed before the letter go above it.
fn Chapter.find_spot(self, place: Place, seen: Version) -> (Int, Int) {
  proved require are_orderly(@passages) and has_letter(@passages, place.letter)
  claim result == place_of_typing(@passages, place, seen)

  if place.side is :before and place.purpose is :adds {
    return @find_cut(place.letter, [], seen, :replacements)
  }

  (at, index) = @find_letter(place.letter)
  (at, if place.side is :after { index + 1 } else { index })
}

fn Chapter.insert(edit self, id: EditId, seen: Version, place: Place, text: [Char]) {
  proved require are_orderly(@passages) and has_letter(@passages, place.letter)
  claim is_typed_at(old @passages, @passages, seen, place, text)
  claim is_inserted(old @passages, @passages, id, seen, place, text)
  claim every letter: LetterId, char: Char {
    times_shown(@passages, letter, char)
      == times_shown(old @passages, letter, char) + times_typed(id, text, letter, char)
  }

  (at, start) = @find_spot(place, seen)
  @passages[at].letters.replace_range(start, start, new_letters(id, text, place))
}

fn Chapter.erase(edit self, runs: [Run]) {
  claim is_erasure(old @passages, @passages, runs)
  claim every letter: LetterId, char: Char {
    times_shown(@passages, letter, char)
      == if is_in_runs(runs, letter) { 0 } else { times_shown(old @passages, letter, char) }
  }

  for at in 0..@passages.size { erase_letters(edit @passages[at].letters, runs) }
}

fn erase_letters(edit letters: [Letter], runs: [Run]) {
  claim is_erased_in(old letters, letters, runs)
  claim every id: LetterId, char: Char {
    letters.count(letter => shows(letter, id, char))
      == if is_in_runs(runs, id) {
        0
      } else {
        (old letters).count(letter => shows(letter, id, char))
      }
  }

  for edit letter in letters {
    if letter.is_in(runs) { letter.is_erased = true }
  }
}

// What a cut goes above: any words, or only what replaces single letters.
pub type Passing = words | replacements

// Returns where the text is cut before this letter, as `find_letter` does. That's above what
// cowriters have meanwhile typed onto the letter, even if they've split that off it. Otherwise
// copies could disagree about which text has a split's name. Words that were typed onto one of its
// `twins` count as typed onto it.
fn Chapter.find_cut(
  self,
  first: LetterId,
  twins: [LetterId],
  seen: Version,
  passing: Passing,
) -> (Int, Int) {
  proved require are_orderly(@passages) and has_letter(@passages, first)
  claim result == place_of_cut(@passages, first, twins, seen, passing)
  claim falls_at(@passages, first, twins, seen, result.0, result.1)
  claim can_cut_before(@passages[result.0].letters[result.1], first, passing)

  var cut = @find_letter(first), at = cut.0, index = cut.1, hops = 0
  var clinging = Set.of([first] + twins)
  spec start = cut
  spec above = unseen_above(@passages, seen, at, index, @passages.size - 1)
  spec var passed: [Found] = []
  loop {
    invariant above == passed + unseen_above(@passages, seen, at, index, @passages.size - 1 - hops)
    invariant cut
      == if clinging_among(passed, first, twins, passing).last() is some(top) {
        (top.at, top.index)
      } else {
        start
      }

    invariant every id: LetterId {
      clinging.has(id)
        == (id == first
          or twins.has(id)
          or clinging_among(passed, first, twins, passing).any(found => found.letter.id == id))
    }

    invariant falls_at(@passages, first, twins, seen, cut.0, cut.1)
    invariant can_cut_before(@passages[cut.0].letters[cut.1], first, passing)
    invariant 0 <= hops < @passages.size and leads_to(@passages, first, seen, at, index, hops)
    invariant every id in clinging { clings_at(@passages, id, first, twins, seen) }

    if index == 0 {
      at = @passages.find_where(passage => passage.rest == @passages[at].id()) else return cut
      index = @passages[at].letters.size
      hops += 1
      if hops == @passages.size { panic("a passage's pieces don't go round in a circle") }
      continue
    }

    index -= 1
    letter = @passages[at].letters[index]
    if seen.has(letter.id.typed_by) { return cut }
    spec passed = passed + [Found { at, index, letter }]
    if passing is :replacements and letter.purpose is not :replaces_letter { continue }
    if letter.typed_at is some(anchor) and clinging.has(anchor) {
      proof clings_through(@passages, at, index, anchor, first, twins, seen)
      prove leads_to(@passages, first, seen, at, index, hops)
      prove falls_at(@passages, first, twins, seen, at, index)
      _ = clinging.add(letter.id)
      cut = (at, index)
    }
  }
}

// Returns the letters whose replacement, as a writer saw it, begins above `letters[index]`.
fn find_replaced(
  letters: [Letter],
  index: Int,
  pulled: [LetterId],
  seen: Version,
) -> Set<LetterId> {
  claim every id: LetterId {
    result.has(id) == is_replaced_above(letters, index, pulled, seen, id)
  }

  var replaced = Set<LetterId>()
  for at, letter in letters {
    invariant every id: LetterId {
      replaced.has(id) == is_replaced_above(letters[..at], index, pulled, seen, id)
    }

    if letter.purpose is :replaces_letter
        and letter.typed_at is some(anchor)
        and seen.has(letter.id.typed_by)
        and ((at < index and not pulled.has(letter.id)) or replaced.has(letter.id)) {
      _ = replaced.add(anchor)
    }
  }

  replaced
}

fn is_above(letters: [Letter], upper: LetterId, lower: LetterId) -> Bool {
  at = letters.find_where(letter => letter.id == upper) else return false
  letters[at + 1..].any(letter => letter.id == lower)
}

// Returns the letters that a split before `letters[index]` puts in the second paragraph, which
// include any that it has `pulled` there. Words that cowriters have typed meanwhile go with the
// letter that they cling to, on whichever side they are, except that they stay above that letter's
// replacement.
fn find_tail(letters: [Letter], index: Int, pulled: [LetterId], seen: Version) -> Set<LetterId> {
  proved require is_orderly(letters)
  claim every letter in letters {
    result.has(letter.id) == goes_below(letters, index, pulled, seen, letter.id)
  }

  var is_in_tail = Map<LetterId, Bool>()
  for at, letter in letters {
    invariant every id: LetterId {
      is_in_tail.has(id) == letters[..at].any(each => each.id == id)
    }

    invariant every i in 0..at {
      is_in_tail.get(letters[i].id) == (i >= index or pulled.has(letters[i].id))
    }

    is_in_tail[letter.id] = at >= index or pulled.has(letter.id)
  }

  replaced = find_replaced(letters, index, pulled, seen)

  // A letter is newer than the one that it clings to, so that one's side is decided first.
  unseen = letters
    .filter(letter => not seen.has(letter.id.typed_by))
    .sorted_by(letter => letter.id.typed_by.time)
  prove every letter in unseen {
    letters.has(letter) and not is_seen(letter.id.typed_by, seen)
  }

  prove every letter in letters { is_seen(letter.id.typed_by, seen) or unseen.has(letter) }
  for done, letter in unseen {
    invariant every id: LetterId { is_in_tail.has(id) == letters.any(each => each.id == id) }
    invariant every i, each in letters {
      is_in_tail.get(each.id)
        == if unseen[..done].has(each) {
          goes_below(letters, index, pulled, seen, each.id)
        } else {
          i >= index or pulled.has(each.id)
        }
    }

    if letter.typed_at is some(anchor) and is_in_tail.get(anchor) is some(side) {
      if letter.purpose is :adds
          and replaced.has(anchor)
          and not is_in_tail[letter.id]
          and is_above(letters, letter.id, anchor) {
        continue
      }

      prove every each in letters {
        if each.id == anchor { is_seen(anchor.typed_by, seen) or unseen[..done].has(each) }
      }

      prove side == goes_below(letters, index, pulled, seen, anchor)
      prove side == goes_below(letters, index, pulled, seen, letter.id)
      is_in_tail[letter.id] = side
    }
  }

  Set.of(is_in_tail.filter_map((id, is_in) => if is_in { id } else { none }))
}

// Returns the positions of the passages that begin among a break's erased letters, and still follow
// the text above it.
fn Chapter.find_seams_at(self, place: Break) -> List<Int> {
  claim result == seams_at(@passages, place)
  claim every at in result { 0 <= at < @passages.size }

  if place.erased.is_empty() { return [] }
  top = @passages.find_where(passage => passage.letters.any(letter => letter.id == place.above))
    else return []
  below = @passages[top + 1..]
  count = below.find_where(passage => not passage.begins_among(place.erased)) else below.size
  List.filled_by(count, index => top + 1 + index)
}

fn Passage.begins_among(self, letters: [LetterId]) -> Bool {
  claim result == starts_among(self, letters)

  first = @letters.first() else return false
  letters.has(first.id) or (first.typed_at is some(anchor) and letters.has(anchor))
}

fn Chapter.find_joins_at(self, place: Break, seen: Version) -> List<EditId> {
  claim result == joins_at(@passages, place, seen)

  var joins = List<EditId>()
  seams = @find_seams_at(place)
  for done, at in seams {
    invariant joins == seams[..done].flat_map(seam => joins_unseen(@passages, seam, seen))

    joins.append(@passages[at].joined_by.filter(join => not seen.has(join)))
  }

  joins
}

// A split overrules the joins at its place that its writer hadn't seen.
fn Chapter.split(edit self, id: EditId, seen: Version, before: Break) {
  proved require are_orderly(@passages) and has_letter(@passages, before.letter)
  claim is_split(old self, self, id, seen, before)
  claim every letter: LetterId, char: Char {
    times_shown(@passages, letter, char) == times_shown(old @passages, letter, char)
  }

  joins = @find_joins_at(before, seen)
  spec reopened = joins_reopened(self, seen, before)
  spec earlier = @overruled
  @make_break(id, seen, before)
  spec between = @overruled
  @overrule_joins(joins)
  proof reports_add_up(earlier, between, @overruled, reopened, joins)

  if not before.erased.is_empty() { @wide_splits.push(WideSplit { id, place: before }) }
}

fn Chapter.make_break(edit self, id: EditId, seen: Version, before: Break) {
  proved require are_orderly(@passages) and has_letter(@passages, before.letter)
  claim is_broken(old @passages, @passages, id, seen, before, twins_of(old self, before))
  claim reports(old @overruled, @overruled, joins_reopened(old self, seen, before))
  claim every letter: LetterId, char: Char {
    times_shown(@passages, letter, char) == times_shown(old @passages, letter, char)
  }

  // A phrase and the replacement inside it begin at the same spot.
  openings = @replacements
    .filter(each => each.start == before.letter and each.purpose is :replaces_phrase)
    .map(each => each.opening())
  twins = before.replaced + openings
  prove twins == twins_of(self, before)
  (at, index) = @find_cut(before.letter, twins, seen, :words)
  edit head = @passages[at]
  in_tail = find_tail(head.letters, index, before.replaced, seen)

  // This undoes a join, or else a cowriter has made the same split. Only a join that its writer
  // hadn't seen counts as overruled.
  if head.letters.all(each => in_tail.has(each.id)) {
    head.names.push(id)
    head.joined_by.retain(join => not seen.has(join))
    @pull_apart(at)
    prove is_split_at(old @passages, @passages, id, seen, at, index, before.replaced)
    return
  }

  letters = head.letters.filter(each => in_tail.has(each.id))
  tail = Passage {
    names: [id],
    letters,
    written_by: head.written_by,
    rest: head.rest,
    moved_by: head.moved_by,
    brought_by: head.brought_by,
  }

  head.letters.retain(each => not in_tail.has(each.id))
  head.rest = id
  @passages.insert(at + 1, tail)
  prove is_split_at(old @passages, @passages, id, seen, at, index, before.replaced)
}

// Returns the positions of the breaks that unseen splits have made at the same place as these
// seams.
fn Chapter.find_splits_at(self, seams: [Int], seen: Version) -> List<Int> {
  claim result == splits_at(self, seams, seen)
  claim every at in result { 0 <= at < @passages.size }

  @wide_splits.filter(split => not seen.has(split.id)).flat_map(split => {
    near = @find_seams_at(split.place)
    is_met = near.any(at => seams.has(at))
    near.filter(at => is_met and not seams.has(at) and @passages[at].names.has(split.id))
  })
}

fn Chapter.join(edit self, id: EditId, seen: Version, passages: [PassageId]) {
  proved require is_linked(@passages) and has_passages(@passages, passages)
  claim is_joined(old self, self, id, seen, passages)
  claim @closings == old @closings + closings_by(old self, id, seen, passages)
  claim every letter: LetterId, char: Char {
    times_shown(@passages, letter, char) == times_shown(old @passages, letter, char)
  }

  var seams = List<Int>()
  for index in 1..passages.size {
    invariant every done in 1..index {
      meets(@passages, passages[done - 1], passages[done], seen)
        and seams[done - 1] == position_of(@passages, passages[done])
    }

    below = @find_passage(passages[index])
    if @find_pieces(passages[index - 1], seen).last() != below - 1 {
      @overruled.push(Overruled { id, reason: :apart })
      return
    }

    seams.push(below)
  }

  seams.append(@find_splits_at(seams, seen))
  closings = seams.flat_map(seam => @passages[seam].closings_by(id, seen))
  @closings.append(closings)

  for done, seam in seams {
    invariant @passages.size == (old @passages).size and every at, passage in old @passages {
      @passages[at] == Passage { ..passage, joined_by: @passages[at].joined_by }
        and every join: EditId {
          @passages[at].joined_by.has(join)
            == (passage.joined_by.has(join) or (seams[..done].has(at) and join == id))
        }
    }

    @passages[seam].joined_by.push(id)
  }
}
