// Splitting a paragraph. The writer's copy says where the break falls among the erased letters,
// which their page doesn't show. Cowriters may still be editing those, so it matters which side
// they go to. Each copy then makes that break among whatever has been typed there meanwhile.
part of chapter

// A split that its writer made among erased letters.
pub data WideSplit { id: EditId, new_break: Break }

// Returns the break that a writer makes before a letter of the paragraph whose passages are from
// `first` to `last`. Say that they've erased "Then ", and split before the M:
//
//     waited.[Then ]Mary
//
// The period is `above` the break, and its `erased` letters are "Then M". Its `letter` is the M, or
// the T if a join is there, so that the split gives back the paragraph that was joined.
// replacements.stet has examples of letters that are `pulled`.
pub fn break_before(chapter: Chapter, first: Int, last: Int, shown: LetterId) -> Break {
  claim has_letter(chapter.passages, result.letter)

  letters = chapter.passages[first..last + 1].flat_map(passage => copy passage.letters)
  below =
    letters.find_where(letter => letter.id == shown) else panic("the paragraph has that letter")
  above = letters[..below].find_last_where(letter => not letter.is_erased)
    else panic("a split has text above it")

  at = find_phrase_start(letters, above, below, chapter.replacements)
  pulled = find_pulled(letters, at, chapter.replacements)
  erased = if at > above + 1 { letters[above + 1..at + 1].map(letter => letter.id) } else { [] }

  // If there are several joins among the erased letters, the split undoes the nearest.
  passage_starts = chapter.passages[first..last + 1].map(passage => passage.letters[0].id)
  joined = erased.last_where(id => passage_starts.has(id) and not pulled.has(id))
  Break { letter: joined else letters[at].id, above: letters[above].id, erased, pulled }
}

// A split overrules the joins at its place that its writer hadn't seen.
fn Chapter.split(edit self, id: EditId, seen: Version, new_break: Break) {
  proved require are_orderly(@passages) and has_letter(@passages, new_break.letter)
  claim is_split(old self, self, id, seen, new_break)
  claim shows_the_same(old @passages, @passages)

  joins = @find_joins_at(new_break, seen)
  spec reopened = joins_reopened(self, seen, new_break)
  spec earlier = @overruled
  @make_break(id, seen, new_break)
  spec between = @overruled
  @overrule_joins(joins)
  proof reports_add_up(earlier, between, @overruled, reopened, joins)

  if not new_break.erased.is_empty() { @wide_splits.push(WideSplit { id, new_break }) }
}

// Returns where a split falls, as `find_letter` does. That's above what cowriters have meanwhile
// typed onto its letter or a twin of that, even if they've split it off. Otherwise copies could
// disagree about which text has the split's name.
fn Chapter.find_split(self, new_break: Break, seen: Version) -> (Int, Int) {
  proved require are_orderly(@passages) and has_letter(@passages, new_break.letter)
  claim result == position_of_split(self, new_break, seen)
  claim falls_at(@passages, new_break.letter, twins_of(self, new_break), seen, result.0, result.1)

  (at, index) = @find_letter(new_break.letter)
  prove leads_to(@passages, new_break.letter, seen, at, index, 0)
  unseen = @find_unseen_above(at, index, seen)
  roots = [new_break.letter] + @find_twins(new_break)
  proof clinging_is_real(@passages, unseen, roots, seen)
  top = farthest_clinging(unseen, roots) else return (at, index)
  (top.at, top.index)
}

fn Chapter.make_break(edit self, id: EditId, seen: Version, new_break: Break) {
  proved require are_orderly(@passages) and has_letter(@passages, new_break.letter)
  claim is_broken(old self, @passages, id, seen, new_break)
  claim reports(old @overruled, @overruled, joins_reopened(old self, seen, new_break))
  claim shows_the_same(old @passages, @passages)

  (at, index) = @find_split(new_break, seen)
  edit head = @passages[at]
  in_tail = find_tail(head.letters, index, new_break.pulled, seen)

  // This undoes a join, or else a cowriter has made the same split. Only a join that its writer
  // hadn't seen counts as overruled.
  if head.letters.all(each => in_tail.has(each.id)) {
    head.names.push(id)
    head.joined_by.retain(join => not seen.has(join))
    @pull_apart(at)
    prove is_split_at(old @passages, @passages, id, seen, at, index, new_break.pulled)
    return
  }

  letters = head.letters.filter(each => in_tail.has(each.id))
  tail = Passage {
    names: [id],
    letters,
    written_by: head.written_by,
    rest: head.rest,
    moved_by: head.moved_by,
    brought_by: head.brought_by,
  }

  head.letters.retain(each => not in_tail.has(each.id))
  head.rest = id
  @passages.insert(at + 1, tail)
  prove is_split_at(old @passages, @passages, id, seen, at, index, new_break.pulled)
}

// Returns the letters that a split before `letters[index]` puts in the second paragraph, which
// include any that it has `pulled` there. Words that cowriters have typed meanwhile go with the
// letter that they cling to, on whichever side they are, except that they stay above that letter's
// replacement.
fn find_tail(letters: [Letter], index: Int, pulled: [LetterId], seen: Version) -> Set<LetterId> {
  proved require is_orderly(letters)
  claim every letter in letters {
    result.has(letter.id) == goes_below(letters, index, pulled, seen, letter.id)
  }

  var is_in_tail = Map<LetterId, Bool>()
  for at, letter in letters {
    invariant every id: LetterId {
      is_in_tail.has(id) == letters[..at].any(each => each.id == id)
    }

    invariant every i in 0..at {
      is_in_tail.get(letters[i].id) == (i >= index or pulled.has(letters[i].id))
    }

    is_in_tail[letter.id] = at >= index or pulled.has(letter.id)
  }

  replaced = find_replaced(letters, index, pulled, seen)

  // A letter is newer than the one that it clings to, so that one's side is decided first.
  unseen = letters
    .filter(letter => not seen.has(letter.id.typed_by))
    .sorted_by(letter => letter.id.typed_by.time)
  prove every letter in unseen {
    letters.has(letter) and not is_seen(letter.id.typed_by, seen)
  }

  prove every letter in letters { is_seen(letter.id.typed_by, seen) or unseen.has(letter) }
  for done, letter in unseen {
    invariant every id: LetterId { is_in_tail.has(id) == letters.any(each => each.id == id) }
    invariant every i, each in letters {
      is_in_tail.get(each.id)
        == if unseen[..done].has(each) {
          goes_below(letters, index, pulled, seen, each.id)
        } else {
          i >= index or pulled.has(each.id)
        }
    }

    if letter.typed_at is some(anchor) and is_in_tail.get(anchor) is some(side) {
      if letter.purpose is :adds
          and replaced.has(anchor)
          and not is_in_tail[letter.id]
          and is_above(letters, letter.id, anchor) {
        continue
      }

      prove every each in letters {
        if each.id == anchor { is_seen(anchor.typed_by, seen) or unseen[..done].has(each) }
      }

      prove side == goes_below(letters, index, pulled, seen, anchor)
      prove side == goes_below(letters, index, pulled, seen, letter.id)
      is_in_tail[letter.id] = side
    }
  }

  Set.of(is_in_tail.filter_map((id, is_in) => if is_in { id } else { none }))
}

fn is_above(letters: [Letter], upper: LetterId, lower: LetterId) -> Bool {
  at = letters.find_where(letter => letter.id == upper) else return false
  letters[at + 1..].any(letter => letter.id == lower)
}

fn Chapter.find_joins_at(self, new_break: Break, seen: Version) -> List<EditId> {
  claim result == joins_at(@passages, new_break, seen)

  var joins = List<EditId>()
  seams = @find_seams_at(new_break)
  for done, at in seams {
    invariant joins == seams[..done].flat_map(seam => joins_unseen(@passages, seam, seen))

    joins.append(@passages[at].joined_by.filter(join => not seen.has(join)))
  }

  joins
}

// Returns the positions of the passages that begin among a break's erased letters, and still follow
// the text above it.
fn Chapter.find_seams_at(self, new_break: Break) -> List<Int> {
  claim result == seams_at(@passages, new_break)
  claim every at in result { 0 <= at < @passages.size }

  if new_break.erased.is_empty() { return [] }
  top = @passages.find_where(passage => passage.letters.any(letter => letter.id == new_break.above))
    else return []
  below = @passages[top + 1..]
  count = below.find_where(passage => not passage.begins_among(new_break.erased)) else below.size
  List.filled_by(count, index => top + 1 + index)
}

fn Passage.begins_among(self, letters: [LetterId]) -> Bool {
  claim result == starts_among(self, letters)

  first = @letters.first() else return false
  letters.has(first.id) or (first.typed_at is some(anchor) and letters.has(anchor))
}
