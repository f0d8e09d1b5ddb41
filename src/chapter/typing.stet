// Typing and erasing. Typed text clings to a letter, and an erased letter is only marked, so
// neither changes a paragraph break.
part of chapter

fn new_letters(typed_by: EditId, text: [Char], place: Place? = none) -> List<Letter> {
  claim spells(result, typed_by, text, place)
  claim every id: LetterId, char: Char {
    result.count(letter => shows(letter, id, char)) == times_typed(typed_by, text, id, char)
  }

  typed_at = place?.letter
  purpose = place.map(it => it.purpose()) else Purpose.adds
  List.filled_by(text.size, index => {
    Letter { id: LetterId { typed_by, index }, char: text[index], typed_at, purpose }
  })
}

fn Chapter.insert(edit self, id: EditId, seen: Version, place: Place, text: [Char]) {
  proved require are_orderly(@passages) and has_letter(@passages, place.letter)
  claim is_typed_at(old @passages, @passages, seen, place, text)
  claim is_inserted(old @passages, @passages, id, seen, place, text)
  claim shows_also(old @passages, @passages, id, text)

  (at, start) = @find_place(place, seen)
  @passages[at].letters.replace_range(start, start, new_letters(id, text, place))
}

// Returns where typed text goes, as `find_letter` does. A replacement of one letter has taken that
// letter's place, so words that are typed before the letter go above it.
fn Chapter.find_place(self, place: Place, seen: Version) -> (Int, Int) {
  proved require are_orderly(@passages) and has_letter(@passages, place.letter)
  claim result == position_of_typing(@passages, place, seen)
  claim can_type_at(@passages, place, seen, result.0, result.1)

  (at, index) = @find_letter(place.letter)
  if place.side is :after { return (at, index + 1) }
  if place.purpose() is not :adds { return (at, index) }

  replacing =
    @find_unseen_above(at, index, seen).filter(found => found.letter.purpose is :replaces_letter)
  proof clinging_is_real(@passages, replacing, [place.letter], seen)
  top = farthest_clinging(replacing, [place.letter]) else return (at, index)
  (top.at, top.index)
}

// A letter, with the position of its passage and its position in that.
pub data Found { at: Int, index: Int, letter: Letter }

// Returns the letters that cowriters have meanwhile typed just above this one, nearest first, even
// if they've split those off it.
fn Chapter.find_unseen_above(self, start: Int, start_index: Int, seen: Version) -> List<Found> {
  proved require 0 <= start < @passages.size and 0 <= start_index < @passages[start].letters.size

  spec first = @passages[start].letters[start_index].id
  claim result == unseen_above(@passages, seen, start, start_index, @passages.size - 1)
  claim every found in result {
    is_unseen_at(@passages, found, seen)
      and is_just_above(@passages, first, seen, found.at, found.index)
  }

  var unseen = List<Found>(), at = start, index = start_index, hops = 0
  loop {
    invariant 0 <= hops < @passages.size and leads_to(@passages, first, seen, at, index, hops)
    invariant unseen_above(@passages, seen, start, start_index, @passages.size - 1)
      == unseen + unseen_above(@passages, seen, at, index, @passages.size - 1 - hops)

    if index == 0 {
      at = @passages.find_where(passage => passage.rest == @passages[at].id()) else return unseen
      index = @passages[at].letters.size
      hops += 1
      if hops == @passages.size { panic("a passage's pieces don't go round in a circle") }
      continue
    }

    index -= 1
    letter = @passages[at].letters[index]
    if seen.has(letter.id.typed_by) { return unseen }
    prove leads_to(@passages, first, seen, at, index, hops)
    unseen.push(Found { at, index, letter })
  }
}

// Returns the farthest of these letters that was typed at one of the roots, or at a nearer one of
// those.
fn farthest_clinging(above: [Found], roots: [LetterId]) -> Found? {
  claim result == clinging_among(above, roots).last()

  var clinging = Set.of(roots), farthest: Found? = none
  for done, found in above {
    invariant every id: LetterId {
      clinging.has(id)
        == (roots.has(id) or clinging_among(above[..done], roots).any(each => each.letter.id == id))
    }

    if found.letter.typed_at is some(anchor) and clinging.has(anchor) {
      _ = clinging.add(found.letter.id)
      farthest = found
    }
  }

  farthest
}

fn Chapter.erase(edit self, runs: [Run]) {
  claim is_erasure(old @passages, @passages, runs)
  claim shows_all_but(old @passages, @passages, runs)

  for at in 0..@passages.size { erase_letters(edit @passages[at].letters, runs) }
}

fn erase_letters(edit letters: [Letter], runs: [Run]) {
  claim is_erased_in(old letters, letters, runs)
  claim every id: LetterId, char: Char {
    letters.count(letter => shows(letter, id, char))
      == if is_in_runs(runs, id) {
        0
      } else {
        (old letters).count(letter => shows(letter, id, char))
      }
  }

  for edit letter in letters {
    if letter.is_in(runs) { letter.is_erased = true }
  }
}
