// What each edit has to do to a chapter, exactly. `is_applied` names the rule for each kind of
// edit, which is in that kind's own file of rules, and the rest are the terms that those share.
// These are only for claims, and share no function with the code that they judge.
part of chapter

pub spec fn is_applied(before: Chapter, after: Chapter, change: Edit) -> Bool {
  Edit { id, seen, action } = change
  closings = if action is :join(names) { closings_by(before, id, seen, names) } else { [] }
  after.closings == before.closings + closings
    and is_outlined(before, after, change)
    and match action {
      :write(destination, side, text) => {
        landing = paragraph_landing(before, destination.gap, side, seen)
        is_written(before, after, id, landing, text, is_heading: false)
      }
      :insert(place, text) => {
        erased = with_erased(before.passages, place.replaced)
        is_erasure(before.passages, erased, place.replaced)
          and is_inserted(erased, after.passages, id, seen, place, text)
          and is_typed_at(erased, after.passages, seen, place, text)
          and after.overruled == before.overruled
      }
      :erase(runs) =>
        is_erasure(before.passages, after.passages, runs) and after.overruled == before.overruled
      :split(new_break) => is_split(before, after, id, seen, new_break)
      :join(names) => is_joined(before, after, id, seen, names)
      :move(selection, destination) => {
        landing = landing_of(before, destination.gap, seen)
        is_moved(before, after, id, seen, selection, landing)
          and keeps_passages_whole(before.passages, after.passages)
      }
      :divide(gap, title) => {
        landing = landing_of(before, gap, seen)
        is_written(before, after, id, landing, [], is_heading: true)
          and has_free_title(before.passages, after.passages[landing.to], title)
      }
      :add_scene(_, title) => is_scene_added(before, after, id, title)
      :move_scene(_, _) => is_permutation(after.passages, before.passages)
        and before.overruled.is_prefix_of(after.overruled)
      :cut_scene(heading, runs) => is_scene_cut(before.passages, after.passages, id, heading, runs)
        and after.overruled == before.overruled
    }
}

// Where an edit that writes a paragraph or divides a scene puts its passage.
pub spec fn position_added(chapter: Chapter, change: Edit) -> Int {
  match change.action {
    :write(destination, side, _) =>
      paragraph_landing(chapter, destination.gap, side, change.seen).to
    :divide(gap, _) => landing_of(chapter, gap, change.seen).to
    else => -1
  }
}

// The chapter is in good order, and has every letter and passage that the action needs.
pub spec fn can_apply(passages: [Passage], action: Action) -> Bool {
  are_orderly(passages)
    and is_linked(passages)
    and (every letter: LetterId {
      if needs_letter(action, letter) { has_letter(passages, letter) }
    })
    and every name: PassageId {
      if needs_passage(action, name) { has_passage(passages, name) }
    }
}

pub spec fn are_orderly(passages: [Passage]) -> Bool {
  every passage in passages { is_orderly(passage.letters) }
}

// No letter is there twice, and each is newer than the one that it clings to.
pub spec fn is_orderly(letters: [Letter]) -> Bool {
  (every index, letter in letters {
    every earlier in 0..index { letters[earlier].id != letter.id }
  })
    and every letter in letters {
      if letter.typed_at is some(anchor) { anchor.typed_by.time < letter.id.typed_by.time }
    }
}

// Whatever was split off a passage's end is in the chapter.
pub spec fn is_linked(passages: [Passage]) -> Bool {
  every passage in passages {
    if passage.rest is some(rest) { has_passage(passages, rest) }
  }
}

pub spec fn holds(passage: Passage, id: LetterId) -> Bool {
  any letter in passage.letters { letter.id == id }
}

pub spec fn has_letter(passages: [Passage], id: LetterId) -> Bool {
  any passage in passages { holds(passage, id) }
}

pub spec fn has_passage(passages: [Passage], name: PassageId) -> Bool {
  any passage in passages { passage.names.has(name) }
}

pub spec fn has_passages(passages: [Passage], names: [PassageId]) -> Bool {
  every name in names { has_passage(passages, name) }
}

pub spec fn has_sides(passages: [Passage], gap: Gap) -> Bool {
  has_scene(passages, gap.scene)
    and (if gap.above is some(above) { has_passage(passages, above) } else { true })
    and if gap.below is some(below) { has_passage(passages, below) } else { true }
}

pub spec fn shows(letter: Letter, id: LetterId, char: Char) -> Bool {
  letter.id == id and letter.char == char and not letter.is_erased
}

// How many times the passages have this character, with this id, and not erased.
pub spec fn times_shown(passages: [Passage], id: LetterId, char: Char) -> Int {
  passages.sum(passage => passage.letters.count(letter => shows(letter, id, char)))
}

pub spec fn times_typed(typed_by: EditId, text: [Char], id: LetterId, char: Char) -> Int {
  Int(id.typed_by == typed_by and 0 <= id.index < text.size and text[id.index] == char)
}

pub spec fn is_in_runs(runs: [Run], id: LetterId) -> Bool {
  any run in runs {
    run.typed_by == id.typed_by and run.from <= id.index < run.to
  }
}

pub spec fn shows_the_same(before: [Passage], after: [Passage]) -> Bool {
  every id: LetterId, char: Char {
    times_shown(after, id, char) == times_shown(before, id, char)
  }
}

// Each letter of this edit's text shows once more.
pub spec fn shows_also(
  before: [Passage],
  after: [Passage],
  typed_by: EditId,
  text: [Char],
) -> Bool {
  every id: LetterId, char: Char {
    times_shown(after, id, char)
      == times_shown(before, id, char) + times_typed(typed_by, text, id, char)
  }
}

pub spec fn shows_all_but(before: [Passage], after: [Passage], runs: [Run]) -> Bool {
  every id: LetterId, char: Char {
    times_shown(after, id, char)
      == if is_in_runs(runs, id) { 0 } else { times_shown(before, id, char) }
  }
}

proof fn reordering_shows_the_same(before: [Passage], after: [Passage]) {
  require is_permutation(after, before)
  claim shows_the_same(before, after)
}

// What `times_shown` has to be after an edit, if it was `times` before.
pub spec fn times_after(change: Edit, times: Int, id: LetterId, char: Char) -> Int {
  match change.action {
    :write(_, _, text) => times + times_typed(change.id, text, id, char)
    :insert(place, text) => times_typed(change.id, text, id, char)
      + if is_in_runs(place.replaced, id) { 0 } else { times }
    :erase(runs) | :cut_scene(_, runs) => if is_in_runs(runs, id) { 0 } else { times }
    :split(_) | :join(_) | :move(_, _) | :divide(_, _) | :add_scene(_, _) | :move_scene(_, _) =>
      times
  }
}

// The position of the passage that has this name, or -1 if there's none.
pub spec fn position_of(passages: [Passage], name: PassageId) -> Int {
  passages.find_where(passage => passage.names.has(name)) else -1
}

pub spec fn position_of_letter(passages: [Passage], id: LetterId) -> (Int, Int) {
  at = passages.find_where(passage => holds(passage, id)) else return (-1, -1)
  (at, passages[at].letters.find_where(letter => letter.id == id) else -1)
}

// The position of the text that was split off a passage's end, if this writer hadn't seen the
// split.
pub spec fn next_piece(passages: [Passage], at: Int, seen: Version) -> Int? {
  passage = try passages.get(at)
  rest = try passage.rest
  next = position_of(passages, rest)
  piece = try passages.get(next)
  if piece.names.any(name => is_seen(name, seen)) { none } else { next }
}

pub spec fn pieces_from(passages: [Passage], at: Int, seen: Version, limit: Int) -> [Int] {
  decreases limit
  claim result.size > 0 and result[0] == at
  claim every piece in result { piece == at or 0 <= piece < passages.size }

  if limit <= 0 { return [at] }
  next = next_piece(passages, at, seen) else return [at]
  [at] + pieces_from(passages, next, seen, limit - 1)
}

// The positions of what a writer saw as one passage, in the order of its text.
pub spec fn pieces_of(passages: [Passage], name: PassageId, seen: Version) -> [Int] {
  pieces_from(passages, position_of(passages, name), seen, passages.size)
}

pub spec fn last_piece(passages: [Passage], name: PassageId, seen: Version) -> Int {
  pieces = pieces_of(passages, name, seen)
  pieces[pieces.size - 1]
}

// A move that this writer hadn't seen has taken the passage.
pub spec fn is_taken(passage: Passage, seen: Version) -> Bool {
  passage.moved_by is some(move) and not is_seen(move, seen)
}

pub spec fn is_taken_at(passages: [Passage], at: Int, seen: Version) -> Bool {
  passages.get(at) is some(passage) and is_taken(passage, seen)
}

// The moves that this writer hadn't seen, and that have brought the passage to where it is.
pub spec fn moves_unseen(passage: Passage, seen: Version) -> [EditId] {
  named = if passage.moved_by is some(move) and not is_seen(move, seen) { [move] } else { [] }
  passage.brought_by.filter(move => not is_seen(move, seen)) + named
}

// A cowriter has written this passage or brought it here, without this writer's knowledge.
pub spec fn is_newcomer(passage: Passage, seen: Version) -> Bool {
  not is_seen(passage.written_by, seen) or moves_unseen(passage, seen).size > 0
}

// A proof's list has no limit on its size, and a passage's does. No run comes near it.
pub spec fn as_stored(moves: [EditId]) -> [EditId] { moves.first_items(Size.max_items()) }

pub spec fn is_listed(chapter: Chapter, id: EditId) -> Bool {
  any ruling in chapter.overruled { ruling.id == id }
}

// Nothing has changed, except that this edit is listed as overruled.
pub spec fn is_overruled(before: Chapter, after: Chapter, id: EditId, reason: Reason) -> Bool {
  after.passages == before.passages
    and after.overruled == before.overruled + [Overruled { id, reason }]
}
