// Where a writer's split falls among the erased letters, which their page doesn't show. Cowriters
// may still be editing those, so it matters which side they go to.
import ./chapter { Chapter, Letter, Replacement, has_letter }
import ./edits { Break, EditId, LetterId }

// Returns the break that a writer makes before a letter of the paragraph whose passages are from
// `first` to `last`.
pub fn break_before(chapter: Chapter, first: Int, last: Int, shown: LetterId) -> Break {
  claim has_letter(chapter.passages, result.letter)

  letters = chapter.passages[first..last + 1].flat_map(passage => copy passage.letters)
  end = letters.find_where(letter => letter.id == shown) else panic("the paragraph has that letter")
  above = letters[..end].find_last_where(letter => not letter.is_erased)
    else panic("a split has text above it")

  // A replacement is typed inside its phrase, so a split at its start is made before the phrase.
  var at = end
  for index in reverse above + 1..end {
    if letters[at].purpose is :adds { break }
    if chapter.replacements.any(replacement => {
      replacement.start == letters[index].id
        and letters[at..].any(letter => letter.id.typed_by == replacement.id)
    }) {
      at = index
    }
  }

  replaced = find_pulled(letters, at, chapter.replacements)
  erased = if at > above + 1 { letters[above + 1..at + 1].map(letter => letter.id) } else { [] }

  // If there's a join among the erased letters, the split undoes the nearest.
  seams = chapter.passages[first..last + 1].map(passage => passage.letters[0].id)
  seam = erased.last_where(id => seams.has(id) and not replaced.has(id))
  Break { letter: seam else letters[at].id, above: letters[above].id, erased, replaced }
}

// Returns the erased letters that have to go below a break before `letters[at]`, since their
// replacement does. Only words that were typed before that may lie between them and the break.
fn find_pulled(letters: [Letter], at: Int, replacements: [Replacement]) -> List<LetterId> {
  positions = Map.of_pairs(List.filled_by(letters.size, index => (letters[index].id, index)))
  var pulled = List<LetterId>()
  for replacement in reverse replacements {
    opening = positions.get(replacement.opening()) else continue
    start = positions.get(replacement.start) else continue
    if opening < at and not pulled.has(replacement.opening()) { continue }

    // A single letter lies below its replacement, and the words typed before it lie above.
    if at <= opening < start { pulled.push(replacement.start) }
    if opening < start or at <= start { continue }

    above = letters[start..at].filter(letter => not pulled.has(letter.id))
    ties = above.map(letter => (letter, tie_to(replacement.id, letter.id, letters, positions)))
    if ties.all(((letter, tie)) => tie is :added or (tie is :apart and letter.is_erased)) {
      pulled.extend(ties.filter_map(((letter, tie)) => if tie is :apart {
        letter.id
      } else {
        none
      }))
    }
  }

  pulled
}

// A letter may be part of an edit's text or of what has replaced that, or be added to those.
type Tie = part | added | apart

fn tie_to(text: EditId, letter: LetterId, letters: [Letter], positions: Map<LetterId, Int>) -> Tie {
  var id = letter, tie = Tie.part
  while id.typed_by != text {
    at = positions.get(id) else return :apart
    if letters[at].purpose is :adds { tie = :added }
    id = letters[at].typed_at else return :apart
  }

  tie
}
