// Typing and erasing. Typed text clings to a letter, and an erased letter is only marked, so
// neither changes a paragraph break.
part of chapter

fn new_letters(typed_by: EditId, text: [Char], place: Place? = none) -> List<Letter> {
  claim spells(result, typed_by, text, place)
  claim every id: LetterId, char: Char {
    result.count(letter => shows(letter, id, char)) == times_typed(typed_by, text, id, char)
  }

  typed_at = place?.letter
  purpose = place?.purpose else Purpose.adds
  List.filled_by(text.size, index => {
    Letter { id: LetterId { typed_by, index }, char: text[index], typed_at, purpose }
  })
}

fn Chapter.insert(edit self, id: EditId, seen: Version, place: Place, text: [Char]) {
  proved require are_orderly(@passages) and has_letter(@passages, place.letter)
  claim is_typed_at(old @passages, @passages, seen, place, text)
  claim is_inserted(old @passages, @passages, id, seen, place, text)
  claim every letter: LetterId, char: Char {
    times_shown(@passages, letter, char)
      == times_shown(old @passages, letter, char) + times_typed(id, text, letter, char)
  }

  (at, start) = @find_spot(place, seen)
  @passages[at].letters.replace_range(start, start, new_letters(id, text, place))
}

// Returns where typed text goes, as `find_letter` does. A replacement of one letter has taken that
// letter's place, so words that are typed before the letter go above it.
fn Chapter.find_spot(self, place: Place, seen: Version) -> (Int, Int) {
  proved require are_orderly(@passages) and has_letter(@passages, place.letter)
  claim result == place_of_typing(@passages, place, seen)

  if place.side is :before and place.purpose is :adds {
    return @find_cut(place.letter, [], seen, :replacements)
  }

  (at, index) = @find_letter(place.letter)
  (at, if place.side is :after { index + 1 } else { index })
}

// What a cut goes above: any words, or only what replaces single letters.
pub type Passing = words | replacements

// Returns where the text is cut before this letter, as `find_letter` does. That's above what
// cowriters have meanwhile typed onto the letter, even if they've split that off it. Otherwise
// copies could disagree about which text has a split's name. Words that were typed onto one of its
// `twins` count as typed onto it.
fn Chapter.find_cut(
  self,
  first: LetterId,
  twins: [LetterId],
  seen: Version,
  passing: Passing,
) -> (Int, Int) {
  proved require are_orderly(@passages) and has_letter(@passages, first)
  claim result == place_of_cut(@passages, first, twins, seen, passing)
  claim falls_at(@passages, first, twins, seen, result.0, result.1)
  claim can_cut_before(@passages[result.0].letters[result.1], first, passing)

  var cut = @find_letter(first), at = cut.0, index = cut.1, hops = 0
  var clinging = Set.of([first] + twins)
  spec start = cut
  spec above = unseen_above(@passages, seen, at, index, @passages.size - 1)
  spec var passed: [Found] = []
  loop {
    invariant above == passed + unseen_above(@passages, seen, at, index, @passages.size - 1 - hops)
    invariant cut
      == if clinging_among(passed, first, twins, passing).last() is some(top) {
        (top.at, top.index)
      } else {
        start
      }

    invariant every id: LetterId {
      clinging.has(id)
        == (id == first
          or twins.has(id)
          or clinging_among(passed, first, twins, passing).any(found => found.letter.id == id))
    }

    invariant falls_at(@passages, first, twins, seen, cut.0, cut.1)
    invariant can_cut_before(@passages[cut.0].letters[cut.1], first, passing)
    invariant 0 <= hops < @passages.size and leads_to(@passages, first, seen, at, index, hops)
    invariant every id in clinging { clings_at(@passages, id, first, twins, seen) }

    if index == 0 {
      at = @passages.find_where(passage => passage.rest == @passages[at].id()) else return cut
      index = @passages[at].letters.size
      hops += 1
      if hops == @passages.size { panic("a passage's pieces don't go round in a circle") }
      continue
    }

    index -= 1
    letter = @passages[at].letters[index]
    if seen.has(letter.id.typed_by) { return cut }
    spec passed = passed + [Found { at, index, letter }]
    if passing is :replacements and letter.purpose is not :replaces_letter { continue }
    if letter.typed_at is some(anchor) and clinging.has(anchor) {
      proof clings_through(@passages, at, index, anchor, first, twins, seen)
      prove leads_to(@passages, first, seen, at, index, hops)
      prove falls_at(@passages, first, twins, seen, at, index)
      _ = clinging.add(letter.id)
      cut = (at, index)
    }
  }
}

fn Chapter.erase(edit self, runs: [Run]) {
  claim is_erasure(old @passages, @passages, runs)
  claim every letter: LetterId, char: Char {
    times_shown(@passages, letter, char)
      == if is_in_runs(runs, letter) { 0 } else { times_shown(old @passages, letter, char) }
  }

  for at in 0..@passages.size { erase_letters(edit @passages[at].letters, runs) }
}

fn erase_letters(edit letters: [Letter], runs: [Run]) {
  claim is_erased_in(old letters, letters, runs)
  claim every id: LetterId, char: Char {
    letters.count(letter => shows(letter, id, char))
      == if is_in_runs(runs, id) {
        0
      } else {
        (old letters).count(letter => shows(letter, id, char))
      }
  }

  for edit letter in letters {
    if letter.is_in(runs) { letter.is_erased = true }
  }
}
