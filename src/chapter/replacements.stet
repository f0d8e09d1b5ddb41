// Replacing a phrase, and what a split has to do about the letters that were replaced.
part of chapter

// An edit that replaced a phrase, and that phrase's first letter.
pub data Replacement { id: EditId, phrase_start: LetterId, purpose: Purpose }

pub fn Replacement.first_letter(self) -> LetterId { LetterId { typed_by: @id, index: 0 } }

// Returns the erased letters that have to go below a break before `letters[at]`, since their
// replacement does. Only words that were typed before that may lie between them and the break.
fn find_pulled(letters: [Letter], at: Int, replacements: [Replacement]) -> List<LetterId> {
  positions = Map.of_pairs(List.filled_by(letters.size, index => (letters[index].id, index)))
  var pulled = List<LetterId>()
  for replacement in reverse replacements {
    opening = positions.get(replacement.first_letter()) else continue
    start = positions.get(replacement.phrase_start) else continue
    if opening < at and not pulled.has(replacement.first_letter()) { continue }

    // A single letter lies below its replacement, and the words typed before it lie above.
    if at <= opening < start { pulled.push(replacement.phrase_start) }
    if opening < start or at <= start { continue }

    above = letters[start..at].filter(letter => not pulled.has(letter.id))
    ties = above.map(letter => (letter, tie_to(replacement.id, letter.id, letters, positions)))
    if ties.all(((letter, tie)) => tie is :added or (tie is :apart and letter.is_erased)) {
      pulled.extend(ties.filter_map(((letter, tie)) => if tie is :apart {
        letter.id
      } else {
        none
      }))
    }
  }

  pulled
}

// A letter may be part of an edit's text or of what has replaced that, or be added to those.
type Tie = part | added | apart

fn tie_to(text: EditId, letter: LetterId, letters: [Letter], positions: Map<LetterId, Int>) -> Tie {
  var id = letter, tie = Tie.part
  while id.typed_by != text {
    at = positions.get(id) else return :apart
    if letters[at].purpose is :adds { tie = :added }
    id = letters[at].typed_at else return :apart
  }

  tie
}

// Returns the other letters that are at the same spot as a break's, since a phrase and its
// replacement begin at one spot.
fn Chapter.find_twins(self, new_break: Break) -> List<LetterId> {
  claim result == twins_of(self, new_break)

  new_break.pulled
    + @replacements
      .filter(each => each.phrase_start == new_break.letter and each.purpose is :replaces_phrase)
      .map(each => each.first_letter())
}

// Returns the letters whose replacement, as a writer saw it, begins above `letters[index]`.
fn find_replaced(
  letters: [Letter],
  index: Int,
  pulled: [LetterId],
  seen: Version,
) -> Set<LetterId> {
  claim every id: LetterId {
    result.has(id) == is_replaced_above(letters, index, pulled, seen, id)
  }

  var replaced = Set<LetterId>()
  for at, letter in letters {
    invariant every id: LetterId {
      replaced.has(id) == is_replaced_above(letters[..at], index, pulled, seen, id)
    }

    if letter.purpose is :replaces_letter
        and letter.typed_at is some(anchor)
        and seen.has(letter.id.typed_by)
        and ((at < index and not pulled.has(letter.id)) or replaced.has(letter.id)) {
      _ = replaced.add(anchor)
    }
  }

  replaced
}
