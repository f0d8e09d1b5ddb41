// What a move takes and where its gap is, worked out from a history's edits and pages alone.
import ../edits { Gap, LetterId, PassageId, Selection }
import ./history { History, Page, Turn }

// Returns what the writer saw in these passages and all that has been typed there since, in the
// order that the edit meets them.
pub fn with_typing(history: History, turn: Turn, passages: [PassageId]) -> List<LetterId> {
  seen = turn.letters_in(passages)
  Page.of(turn.before).letters().filter(letter => {
    history.root(letter, turn.change.seen) is some(root) and seen.has(root)
  })
}

// Whether a move names a letter, or one that the letter was typed onto.
pub fn names(history: History, move: Turn, letter: LetterId) -> Bool {
  move.change.action is :move(Selection { passages, .. }, _)
    and history.root(letter, move.change.seen) is some(root)
    and move.letters_in(passages).has(root)
}

// Returns the letters that earlier moves have taken elsewhere without this writer's knowledge.
pub fn taken_unseen(history: History, turn: Turn) -> List<LetterId> {
  rivals = history.turns.filter(other => {
    other.change.id.is_before(turn.change.id)
      and other.is_concurrent_with(turn)
      and history.ruling_on(other) is none
  })

  Page.of(turn.before)
    .letters()
    .filter(letter => rivals.any(rival => names(history, rival, letter)))
}

// Returns where the first of these letters is on the page, and one past the last.
pub fn span(page: Page, letters: [LetterId]) -> (Int, Int) {
  positions = letters.map(letter => page.position(letter)).sorted()
  (positions[0], positions[positions.size - 1] + 1)
}

// Returns the letters that are where they are because of a move that this writer hadn't seen. It
// took them along, or else it took the side of a gap that they were put in afterwards.
pub fn displaced(history: History, turn: Turn) -> Set<LetterId> {
  var letters = Set<LetterId>()
  for other in history.turns {
    if other.change.id == turn.change.id { break }
    if history.ruling_on(other) is not none { continue }
    page = Page.of(other.after)
    typed = page.letters().filter(letter => letter.typed_by == other.change.id)
    (named, gap) = match other.change.action {
      :move(Selection { passages, .. }, destination) =>
        (with_typing(history, other, passages), destination.gap)
      :write(destination, _, _) => (typed, destination.gap)
      :insert(place, _) => {
        if letters.has(place.letter) { letters.extend(typed) }
        continue
      }
      :erase(_)
        | :split(_)
        | :join(_)
        | :divide(_, _)
        | :add_scene(_, _)
        | :move_scene(_, _)
        | :cut_scene(_, _) => continue
    }

    (start, end) = span(page, named)
    follows = side_kept(history, other, gap) is some(side) and letters.has(side)
    letters.retain(letter => not named.has(letter))
    if follows or not turn.change.seen.has(other.change.id) {
      letters.extend(page.letters()[start..end])
    }
  }

  letters
}

// Returns a letter on the side that a gap stays with, unless that's the top or the end.
fn side_kept(history: History, turn: Turn, gap: Gap) -> LetterId? {
  taken = taken_unseen(history, turn)
  upper = with_typing(history, turn, [try gap.above])
  if upper.last_where(letter => not taken.has(letter)) is some(last) { return last }

  lower = turn.letters_in([try gap.below])[0]
  if taken.has(lower) { turn.letters_in([try gap.above]).last() } else { lower }
}
