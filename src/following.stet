// Rule 1 of NOTES.md, proved for a whole log of edits: typed words follow their passage.
import ./causality { is_causal, types }
import ./chapter {
  Chapter, Letter, Passage, goes_below, holds, is_applied, is_orderly, is_replaced_above,
  landing_of, position_added, position_of_split, position_of_typing, stands_in, unpack_move,
  with_erased,
}
import ./edits { Edit, LetterId, Version, is_seen }
import ./replica { is_in_order, met_at, replayed, turn_has_two_steps }
import ./soundness { is_next, replay_is_sound }

// The passage has both the typed letter and the one that it was typed at.
pub spec fn has_both(passage: Passage, typed: LetterId, anchor: LetterId) -> Bool {
  holds(passage, anchor)
    and any letter in passage.letters { letter.id == typed and letter.typed_at == anchor }
}

pub spec fn are_together(passages: [Passage], typed: LetterId, anchor: LetterId) -> Bool {
  any passage in passages { has_both(passage, typed, anchor) }
}

// The edit is a split whose writer had seen the typed letter. It falls between the two letters, or
// takes just one of them down as part of a replaced phrase.
pub spec fn splits_between(
  passages: [Passage],
  change: Edit,
  typed: LetterId,
  anchor: LetterId,
) -> Bool {
  :split(new_break) = change.action else return false
  is_between = any passage in passages {
    any index, letter in passage.letters {
      above = passage.letters[..index]
      letter.id == new_break.letter
        and has_both(passage, typed, anchor)
        and above.any(each => each.id == typed) != above.any(each => each.id == anchor)
    }
  }

  is_seen(typed.typed_by, change.seen)
    and (is_between or new_break.pulled.has(typed) != new_break.pulled.has(anchor))
}

// The edit is a split that parts the anchor from the start of its replacement.
pub spec fn splits_replacement(chapter: Chapter, change: Edit, anchor: LetterId) -> Bool {
  :split(new_break) = change.action else return false
  (at, index) = position_of_split(chapter, new_break, change.seen)
  chapter.passages.get(at) is some(passage)
    and is_replaced_above(passage.letters, index, new_break.pulled, change.seen, anchor)
    and goes_below(passage.letters, index, new_break.pulled, change.seen, anchor)
}

// The edit types the letter, after a split has already done that.
pub spec fn meets_split_replacement(
  passages: [Passage],
  change: Edit,
  typed: LetterId,
  anchor: LetterId,
) -> Bool {
  :insert(place, _) = change.action else return false
  met = with_erased(passages, place.replaced)
  types(change, typed) and any passage in met {
    not holds(passage, anchor)
      and any letter in passage.letters { stands_in(met, letter, anchor, change.seen) }
  }
}

pub spec fn is_never_split(log: [Edit], typed: LetterId, anchor: LetterId) -> Bool {
  every at, change in log {
    not (met_at(log, at) is some(chapter)
      and splits_between(chapter.passages, change, typed, anchor))
  }
}

pub spec fn keeps_replacement(log: [Edit], typed: LetterId, anchor: LetterId) -> Bool {
  every at, change in log {
    not (met_at(log, at) is some(chapter)
      and (splits_replacement(chapter, change, anchor)
        or meets_split_replacement(chapter.passages, change, typed, anchor)))
  }
}

pub spec fn types_after(change: Edit) -> Bool {
  change.action is :insert(place, _) and place.side is :after
}

// Each letter that an edit types ends up in the same passage as the letter that it was typed at,
// whatever is moved, joined or split, unless a writer who had seen it splits between the two,
// or it was typed before that letter and a split parts that letter from its replacement.
pub proof fn typing_follows_its_passage(log: [Edit], at: Int, typed: LetterId, anchor: LetterId) {
  require is_in_order(log), is_causal(log), 0 <= at < log.size
  require log[at].action is :insert(place, _) and place.letter == anchor, types(log[at], typed)
  require is_never_split(log, typed, anchor)
  require types_after(log[at]) or keeps_replacement(log, typed, anchor)
  claim if replayed(log) is some(chapter) { are_together(chapter.passages, typed, anchor) }

  if types_after(log[at]) {
    stays_after(log, at, typed, anchor, log.size)
  } else {
    stay_together(log, at, typed, anchor, log.size)
  }
}

proof fn stay_together(log: [Edit], at: Int, typed: LetterId, anchor: LetterId, size: Int) {
  require is_in_order(log), is_causal(log), 0 <= at < size <= log.size
  require log[at].action is :insert(place, _) and place.letter == anchor, types(log[at], typed)
  require is_never_split(log, typed, anchor), keeps_replacement(log, typed, anchor)
  decreases size
  claim if replayed(log[..size]) is some(chapter) { are_together(chapter.passages, typed, anchor) }

  turn_has_two_steps(log, size - 1)
  if replayed(log[..size]) is some(after) and met_at(log, size - 1) is some(before) {
    if size == at + 1 {
      typing_lands(before, after, log[at], typed, anchor)
    } else {
      stay_together(log, at, typed, anchor, size - 1)
      replay_is_sound(log, size - 1)
      prove every index, passage in before.passages {
        if has_both(passage, typed, anchor) { are_together(after.passages, typed, anchor) }
      } by {
        edit_keeps_together(before, after, log[size - 1], index, typed, anchor)
      }
    }
  }
}

proof fn typing_lands(
  before: Chapter,
  after: Chapter,
  change: Edit,
  typed: LetterId,
  anchor: LetterId,
) {
  require is_applied(before, after, change), types(change, typed)
  require change.action is :insert(place, _) and place.letter == anchor
  require not meets_split_replacement(before.passages, change, typed, anchor)
  claim are_together(after.passages, typed, anchor)

  if change.action is :insert(place, text) {
    erased = with_erased(before.passages, place.replaced)
    (at, start) = position_of_typing(erased, place, change.seen)
    prove holds(erased[at], anchor)
    prove after.passages[at].letters[start..start + text.size][typed.index].id == typed
  }
}

proof fn edit_keeps_together(
  before: Chapter,
  after: Chapter,
  change: Edit,
  at: Int,
  typed: LetterId,
  anchor: LetterId,
) {
  require is_next(before.passages, change), is_applied(before, after, change)
  require 0 <= at < before.passages.size, has_both(before.passages[at], typed, anchor)
  require not splits_between(before.passages, change, typed, anchor)
  require not splits_replacement(before, change, anchor)
  require not is_seen(typed.typed_by, change.seen) or is_seen(anchor.typed_by, change.seen)
  claim are_together(after.passages, typed, anchor)

  match change.action {
    :move(selection, destination) => {
      landing = landing_of(before, destination.gap, change.seen)
      unpack_move(before, after, change.id, change.seen, selection, landing)
    }
    :split(new_break) => {
      (split_at, index) = position_of_split(before, new_break, change.seen)
      if split_at == at {
        prove goes_below(before.passages[at].letters, index, new_break.pulled, change.seen, typed)
          == goes_below(before.passages[at].letters, index, new_break.pulled, change.seen, anchor)
      }
    }
    :insert(place, _) => {
      erased = with_erased(before.passages, place.replaced)
      prove has_both(erased[at], typed, anchor)
    }
    :write(_, _, _)
      | :erase(_)
      | :join(_)
      | :divide(_, _)
      | :add_scene(_, _)
      | :move_scene(_, _)
      | :cut_scene(_, _) => {}
  }
}

// The typed letter is below the one that it was typed at, so no replacement can hold it back.
spec fn trails(letters: [Letter], typed: LetterId, anchor: LetterId) -> Bool {
  any index, letter in letters {
    letter.id == typed
      and letter.typed_at == anchor
      and any earlier in 0..index { letters[earlier].id == anchor }
  }
}

spec fn is_trailing(passages: [Passage], typed: LetterId, anchor: LetterId) -> Bool {
  any passage in passages { trails(passage.letters, typed, anchor) }
}

proof fn stays_after(log: [Edit], at: Int, typed: LetterId, anchor: LetterId, size: Int) {
  require is_in_order(log), is_causal(log), 0 <= at < size <= log.size
  require log[at].action is :insert(place, _) and place.letter == anchor, types(log[at], typed)
  require is_never_split(log, typed, anchor), types_after(log[at])
  decreases size
  claim if replayed(log[..size]) is some(chapter) { is_trailing(chapter.passages, typed, anchor) }

  turn_has_two_steps(log, size - 1)
  if replayed(log[..size]) is some(after) and met_at(log, size - 1) is some(before) {
    replay_is_sound(log, size - 1)
    if size == at + 1 {
      typing_lands_after(before, after, log[at], typed, anchor)
    } else {
      stays_after(log, at, typed, anchor, size - 1)
      replay_knows_anchors(log, size - 1, size - 1)
      prove every index, passage in before.passages {
        if trails(passage.letters, typed, anchor) { is_trailing(after.passages, typed, anchor) }
      } by {
        edit_keeps_trailing(before, after, log[size - 1], index, typed, anchor)
      }
    }
  }
}

proof fn typing_lands_after(
  before: Chapter,
  after: Chapter,
  change: Edit,
  typed: LetterId,
  anchor: LetterId,
) {
  require is_next(before.passages, change), is_applied(before, after, change), types(change, typed)
  require change.action is :insert(place, _) and place.letter == anchor, types_after(change)
  claim is_trailing(after.passages, typed, anchor)

  if change.action is :insert(place, text) {
    erased = with_erased(before.passages, place.replaced)
    (at, start) = position_of_typing(erased, place, change.seen)
    letters = after.passages[at].letters
    prove letters[start + typed.index].id == typed
  }
}

proof fn filter_keeps_trailing(
  letters: [Letter],
  keep: fn(Letter) -> Bool,
  typed: LetterId,
  anchor: LetterId,
) {
  require trails(letters, typed, anchor)
  require every letter in letters {
    if letter.id == typed or letter.id == anchor { keep(letter) }
  }

  claim trails(letters.filter(keep), typed, anchor)

  above = letters[..letters.size - 1]
  if trails(above, typed, anchor) { filter_keeps_trailing(above, keep, typed, anchor) }
}

proof fn edit_keeps_trailing(
  before: Chapter,
  after: Chapter,
  change: Edit,
  at: Int,
  typed: LetterId,
  anchor: LetterId,
) {
  require is_next(before.passages, change), is_applied(before, after, change)
  require 0 <= at < before.passages.size, trails(before.passages[at].letters, typed, anchor)
  require not splits_between(before.passages, change, typed, anchor)
  require knows_anchors(before.passages[at], change.seen)
  claim is_trailing(after.passages, typed, anchor)

  letters = before.passages[at].letters
  match change.action {
    :move(_, _) => prove after.passages.map(passage => passage.letters).has(letters)
    :split(new_break) => {
      (split_at, index) = position_of_split(before, new_break, change.seen)
      if split_at == at {
        split_keeps_side(letters, index, new_break.pulled, change.seen, typed, anchor)
        if goes_below(letters, index, new_break.pulled, change.seen, anchor) {
          filter_keeps_trailing(
            letters,
            letter => goes_below(letters, index, new_break.pulled, change.seen, letter.id),
            typed,
            anchor,
          )
        } else {
          filter_keeps_trailing(
            letters,
            letter => not goes_below(letters, index, new_break.pulled, change.seen, letter.id),
            typed,
            anchor,
          )
        }
      }
    }
    :erase(_) | :join(_) | :cut_scene(_, _) =>
      prove trails(after.passages[at].letters, typed, anchor)
    :write(_, _, _) | :insert(_, _) | :divide(_, _) | :add_scene(_, _) | :move_scene(_, _) => {}
  }
}

proof fn split_keeps_side(
  letters: [Letter],
  index: Int,
  pulled: [LetterId],
  seen: Version,
  typed: LetterId,
  anchor: LetterId,
) {
  require is_orderly(letters), trails(letters, typed, anchor)
  require not is_replaced_above(letters, index, pulled, seen, anchor)
    or is_seen(anchor.typed_by, seen)
  claim is_seen(typed.typed_by, seen)
    or goes_below(letters, index, pulled, seen, typed)
      == goes_below(letters, index, pulled, seen, anchor)
}

// A writer who has seen a letter has also seen the one that it was typed at.
spec fn knows_anchors(passage: Passage, seen: Version) -> Bool {
  every letter in passage.letters {
    if letter.typed_at is some(anchor) and is_seen(letter.id.typed_by, seen) {
      is_seen(anchor.typed_by, seen)
    }
  }
}

proof fn edit_knows_anchors(before: Chapter, after: Chapter, change: Edit, seen: Version) {
  require is_applied(before, after, change),
    every passage in before.passages { knows_anchors(passage, seen) }
  require not (change.action is :insert(place, _)
    and is_seen(change.id, seen)
    and not is_seen(place.letter.typed_by, seen))
  claim every passage in after.passages { knows_anchors(passage, seen) }

  match change.action {
    :write(_, _, _) | :divide(_, _) => {
      to = position_added(before, change)
      prove every at, passage in after.passages {
        at == to or passage.letters == before.passages[if at < to { at } else { at - 1 }].letters
      }
    }
    :split(new_break) => {
      (split_at, _) = position_of_split(before, new_break, change.seen)
      added = after.passages.size - before.passages.size
      prove every at, passage in after.passages {
        every letter in passage.letters {
          before.passages[if at <= split_at { at } else { at - added }].letters.has(letter)
        }
      }
    }
    :move(_, _) => prove every passage in after.passages {
      before.passages.map(each => each.letters).has(passage.letters)
    }
    :insert(_, _)
      | :erase(_)
      | :join(_)
      | :add_scene(_, _)
      | :move_scene(_, _)
      | :cut_scene(_, _) => {}
  }
}

proof fn replay_knows_anchors(log: [Edit], at: Int, size: Int) {
  require is_causal(log), 0 <= size <= at < log.size
  decreases size
  claim if replayed(log[..size]) is some(chapter) {
    every passage in chapter.passages { knows_anchors(passage, log[at].seen) }
  }

  if size > 0 { turn_has_two_steps(log, size - 1) }
  if size > 0 and replayed(log[..size]) is some(after) and met_at(log, size - 1) is some(before) {
    replay_knows_anchors(log, at, size - 1)
    edit_knows_anchors(before, after, log[size - 1], log[at].seen)
  }
}
