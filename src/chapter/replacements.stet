// Replacing a phrase, and what a split has to do about the letters that were replaced.
//
// The new text is typed just before the phrase's last letter, and the phrase is erased. So the text
// is inside the phrase, unless that has only one letter. With erased letters in brackets:
//
//     "She" replaced with "Mary"    [Sh]Mary[e]
//     "I" replaced with "We"        We[I]
//
// A cowriter's words before the phrase cling to the S or the I. A split at the start of the new
// text has to take those letters down with it, or the words would be left in the paragraph above.
part of chapter

// An edit that replaced a phrase, and that phrase's first letter.
pub data Replacement { id: EditId, phrase_start: LetterId, purpose: Purpose }

fn Replacement.first_letter(self) -> LetterId { LetterId { typed_by: @id, index: 0 } }

// Erases the phrase that an edit's text replaces, if there is one, and records where it began.
fn Chapter.erase_replaced(edit self, id: EditId, place: Place) {
  claim is_erasure(old @passages, @passages, place.replaced)
  claim @passages == with_erased(old @passages, place.replaced)
  claim shows_all_but(old @passages, @passages, place.replaced)

  run = place.replaced.first() else return
  phrase_start = LetterId { typed_by: run.typed_by, index: run.from }
  @replacements.push(Replacement { id, phrase_start, purpose: place.purpose() })
  @erase(place.replaced)
}

// Returns where a split before `letters[shown]` is made, where `letters[above]` is the last letter
// that shows above it. At a replacement's start, that's before the phrase, and before any older
// phrase that this one had itself replaced.
//
//     waited. [Sh]|Mary[e]    is split as    waited. |[Sh]Mary[e]
fn find_phrase_start(
  letters: [Letter],
  above: Int,
  shown: Int,
  replacements: [Replacement],
) -> Int {
  var at = shown
  for index in reverse above + 1..shown {
    if letters[at].purpose is :adds { break }
    begins_phrase = replacements.any(replacement => {
      replacement.phrase_start == letters[index].id
        and letters[at..].any(letter => letter.id.typed_by == replacement.id)
    })

    if begins_phrase { at = index }
  }

  at
}

// Returns the erased letters that a break before `letters[at]` pulls down, with the words that
// cowriters have typed at them, since their replacement is below it. There are two ways that this
// is needed:
//
//     Night fell. |We[I]    The I is below already, but words typed before it go above "We".
//     [Sh]young |Mary[e]    Words were typed before "Mary", so the break can't be made above the S.
fn find_pulled(letters: [Letter], at: Int, replacements: [Replacement]) -> List<LetterId> {
  positions = Map.of_pairs(List.filled_by(letters.size, index => (letters[index].id, index)))
  var pulled = List<LetterId>()

  // The newest comes first, since a phrase that's pulled may have replaced an older one.
  for replacement in reverse replacements {
    text_start = positions.get(replacement.first_letter()) else continue
    phrase_start = positions.get(replacement.phrase_start) else continue
    if at <= text_start < phrase_start {
      pulled.push(replacement.phrase_start)
    } else if phrase_start < min(at, text_start)
        and (at <= text_start or pulled.has(replacement.first_letter())) {
      between = letters[phrase_start..at].filter(letter => not pulled.has(letter.id))
      pulled.append(phrase_among(between, replacement.id, letters, positions))
    }
  }

  pulled
}

// Returns what there is of a phrase among the letters between its start and a break. That's nothing
// unless the break is at the replacement's start, with only added words in the way.
//
//     [Sh]young |Mary[e]    The S and the h are pulled, and "young " stays.
//     [Sh]Mar|y[M][e]       "She" became "M" and then "Mary". The break is inside that, so none is.
fn phrase_among(
  between: [Letter],
  replacement: EditId,
  letters: [Letter],
  positions: Map<LetterId, Int>,
) -> List<LetterId> {
  var phrase = List<LetterId>()
  for letter in between {
    match tie_to(replacement, letter.id, letters, positions) {
      :added => {}
      :unrelated if letter.is_erased => phrase.push(letter.id)
      :unrelated | :part => return []
    }
  }

  phrase
}

// How a letter is related to an edit's text. The examples are for "Mary" in `[Sh]young Mary[e]`.
type Tie =
  | part       // It's in the text, as the M is, or in what has replaced that.
  | added      // It was typed onto those to add to them, as "young " was.
  | unrelated  // It doesn't cling to the text at all, as the S doesn't.

// Follows the letters that this one clings to, until they lead to the text or out of the paragraph.
fn tie_to(text: EditId, letter: LetterId, letters: [Letter], positions: Map<LetterId, Int>) -> Tie {
  var id = letter, tie = Tie.part
  while id.typed_by != text {
    at = positions.get(id) else return :unrelated
    if letters[at].purpose is :adds { tie = :added }
    id = letters[at].typed_at else return :unrelated
  }

  tie
}

// Returns the other letters that are at the same spot as a break's, since a phrase and its
// replacement begin at one spot.
fn Chapter.find_twins(self, new_break: Break) -> List<LetterId> {
  claim result == twins_of(self, new_break)

  new_break.pulled
    + @replacements
      .filter(each => each.phrase_start == new_break.letter and each.purpose is :replaces_phrase)
      .map(each => each.first_letter())
}

// Returns the letters whose replacement, as a writer saw it, begins above `letters[index]`. In
// `W|e[I]` that's the I. It goes below, but words that were typed before it stay above the W.
fn find_replaced(
  letters: [Letter],
  index: Int,
  pulled: [LetterId],
  seen: Version,
) -> Set<LetterId> {
  claim every id: LetterId {
    result.has(id) == is_replaced_above(letters, index, pulled, seen, id)
  }

  var replaced = Set<LetterId>()
  for at, letter in letters {
    invariant every id: LetterId {
      replaced.has(id) == is_replaced_above(letters[..at], index, pulled, seen, id)
    }

    if letter.purpose is :replaces_letter
        and letter.typed_at is some(anchor)
        and seen.has(letter.id.typed_by)
        and ((at < index and not pulled.has(letter.id)) or replaced.has(letter.id)) {
      _ = replaced.add(anchor)
    }
  }

  replaced
}
