// How moves are settled. A move only reorders whole passages, and never touches their letters.
part of chapter

// Adds the passages that cowriters have meanwhile written or moved into the middle of a selection.
// Any others that lie between its passages are there because the selection has come apart, and
// stay.
fn Chapter.with_newcomers(self, named: [Bool], seen: Version) -> List<Bool> {
  proved require named.size == @passages.size
  claim result.size == named.size
  claim every at in 0..named.size { result[at] == is_carried(@passages, named, seen, at) }

  var carried = copy named, last_named: Int? = none
  for at, passage in @passages {
    invariant every i in 0..named.size {
      if named[i] { carried[i] }
    }

    invariant every last in 0..at {
      every first in 0..last + 1 {
        every i in first..last {
          if is_stretch(@passages, named, seen, first, last) { carried[i] }
        }
      }
    }

    invariant if last_named is some(last) {
      0 <= last < at
        and named[last]
        and every i in last + 1..at { not named[i] and is_newcomer(@passages[i], seen) }
    } else {
      every first in 0..at {
        if named[first] {
          any i in first..at { not named[i] and not is_newcomer(@passages[i], seen) }
        }
      }
    }

    if named[at] {
      if last_named is some(last) { carried[last..at].fill(true) }
      last_named = at
    } else if not passage.is_new_to(seen) {
      last_named = none
    }
  }

  carried
}

// Whether the carried passages have all these letters, in this order.
fn Chapter.carries_in_order(self, carried: [Bool], chosen: [Run]) -> Bool {
  proved require carried.size == @passages.size
  claim result == is_subsequence(ids_in(chosen), letters_carried(@passages, carried, 0, 0))

  // The next letter to look at is this one, if there is one.
  var at = 0, index = 0
  for done, run in chosen {
    invariant 0 <= at <= @passages.size and 0 <= index
    invariant is_subsequence(ids_in(chosen), letters_carried(@passages, carried, 0, 0))
      == is_subsequence(ids_in(chosen[done..]), letters_carried(@passages, carried, at, index))

    var left = run
    while left.from < left.to {
      invariant 0 <= at <= @passages.size and 0 <= index
      invariant is_subsequence(ids_in(chosen), letters_carried(@passages, carried, 0, 0))
        == is_subsequence(
          ids_in([left]) + ids_in(chosen[done + 1..]),
          letters_carried(@passages, carried, at, index),
        )

      passage = @passages.get(at) else return false
      if carried[at] and passage.letters.get(index) is some(letter) {
        if letter.id == LetterId { typed_by: left.typed_by, index: left.from } { left.from += 1 }
        index += 1
      } else {
        at += 1
        index = 0
      }
    }
  }

  true
}

// Whether a selection's pieces have all of its text that still shows, and are in the writer's
// order. The letters in them may not be, if splits have reordered words that were typed at one
// spot.
fn Chapter.has_pieces_in_order(self, pieces: [Int], chosen: [Run]) -> Bool {
  claim result
    == (not leaves_out(@passages, pieces, chosen) and are_in_order(@passages, pieces, chosen))

  for at, passage in @passages {
    if pieces.has(at) { continue }
    if passage.letters.any(letter => not letter.is_erased and letter.is_in(chosen)) { return false }
  }

  var lowest = -1
  for index, at in pieces {
    invariant every earlier in pieces[..index] {
      earlier <= lowest or not has_any_of(@passages, earlier, chosen)
    }

    invariant lowest == -1
      or (pieces[..index].has(lowest) and has_any_of(@passages, lowest, chosen))

    if pieces[..index].has(at) or not @passages[at].letters.any(letter => letter.is_in(chosen)) {
      continue
    }

    if at < lowest { return false }
    lowest = at
  }

  true
}

fn Chapter.move(edit self, id: EditId, seen: Version, selection: Selection, landing: Landing) {
  proved require is_linked(@passages),
    has_passages(@passages, selection.passages),
    0 <= landing.to <= @passages.size
  claim is_moved(old self, self, id, seen, selection, landing)
  claim keeps_passages_whole(old @passages, @passages)

  // A move that isn't reported takes all the text that its writer chose, unless that's been erased.
  claim is_listed(self, id) or not leaves_behind(old @passages, selection, seen)

  claim shows_the_same(old @passages, @passages)

  var named = List.filled(@passages.size, false)
  pieces = @find_all_pieces(selection.passages, seen)
  for done, at in pieces {
    invariant every i in 0..named.size { named[i] == pieces[..done].has(i) }
    invariant every i in 0..named.size { not (named[i] and is_taken(@passages[i], seen)) }

    if @passages[at].unseen_move(seen) is some(winner) {
      @overruled.push(Overruled { id, reason: :overlaps(winner) })
      return
    }

    named[at] = true
  }

  prove named == named_by(@passages, selection.passages, seen)
  carried = @with_newcomers(named, seen)
  prove carried == carried_by(@passages, named, seen)
  to = landing.to
  if 0 < to < carried.size and carried[to - 1] and carried[to] {
    @overruled.push(Overruled { id, reason: :inside_itself })
    return
  }

  if not @carries_in_order(carried, selection.letters)
      and not @has_pieces_in_order(pieces, selection.letters) {
    @overruled.push(Overruled { id, reason: :rearranged })
    return
  }

  proof intact_leaves_nothing(@passages, selection, seen)
  @mark(id, named, carried, to, landing.moves)
  spec settled = @passages
  @passages = gathered(@passages.take(), carried, to)

  // The passages are only reordered, and so are their lists of letters.
  proof permutation_map(@passages, settled, passage => passage.letters)
}

fn Chapter.find_all_pieces(self, passages: [PassageId], seen: Version) -> List<Int> {
  proved require is_linked(@passages) and has_passages(@passages, passages)
  claim result == passages.flat_map(name => pieces_of(@passages, name, seen))
  claim every at in result { 0 <= at < @passages.size }
  claim every at in 0..@passages.size { result.has(at) == named_by(@passages, passages, seen)[at] }

  var pieces = List<Int>()
  for passage in passages { pieces.append(@find_pieces(passage, seen)) }
  pieces
}

// Marks the passages that a move takes, and overrules the joins that it's about to part.
fn Chapter.mark(
  edit self,
  id: EditId,
  named: [Bool],
  carried: [Bool],
  to: Int,
  gap_moves: [EditId],
) {
  proved require named.size == @passages.size, 0 <= to <= carried.size == @passages.size
  claim @passages == marked(old @passages, id, named, carried, to, gap_moves)
  claim reports(old @overruled, @overruled, parted_joins(old @passages, carried, to))
  claim @passages.map(passage => passage.letters) == (old @passages).map(passage => passage.letters)
  claim shows_the_same(old @passages, @passages)

  for at in 0..@passages.size {
    invariant every i in at..named.size { @passages[i] == (old @passages)[i] }
    invariant reports(
      old @overruled,
      @overruled,
      range_list(0, at)
        .flat_map(i => if is_parted(carried, to, i) { (old @passages)[i].joined_by } else { [] }),
    )

    if named[at] {
      @passages[at].moved_by = id
      @passages[at].brought_by = copy gap_moves
    } else if carried[at] {
      earlier = @passages[at].brought_by.filter(move => not gap_moves.has(move))
      @passages[at].brought_by = earlier + gap_moves + [id]
    }

    if at > 0 and parts(carried, to, at) { @pull_apart(at) }
  }
}

// Whether a move parts a passage from the one above. A selection that lands where it already is
// keeps its neighbors.
fn parts(carried: [Bool], to: Int, at: Int) -> Bool {
  proved require 0 <= to <= carried.size, 0 < at < carried.size
  claim result == is_parted(carried, to, at)

  match (carried[at - 1], carried[at]) {
    (true, true) => false
    (false, false) => at == to and carried.has(true)
    (false, true) => to < at or carried[..at].has(true) or carried[at..to].has(false)
    (true, false) => to > at or carried[at..].has(true) or carried[to..at].has(false)
  }
}

// Brings the carried passages together, just above the one that's at position `to`.
fn gathered(take passages: List<Passage>, carried: [Bool], to: Int) -> List<Passage> {
  claim result == rearranged(old passages, carried, to)
  claim is_permutation(result, old passages)

  var above = List<Passage>(), moved = List<Passage>(), below = List<Passage>()
  for at, passage in take passages {
    invariant is_permutation(above + moved + below, (old passages)[..at])
    invariant above == range_list(0, at)
      .filter(i => 0 <= i < to and carried.get(i) == false)
      .map(i => (old passages)[i])
    invariant moved
      == range_list(0, at)
        .filter(i => 0 <= i < (old passages).size and carried.get(i) == true)
        .map(i => (old passages)[i])
    invariant below
      == range_list(0, at)
        .filter(i => to <= i < (old passages).size and carried.get(i) == false)
        .map(i => (old passages)[i])

    if carried[at] {
      moved.push(passage)
    } else if at < to {
      above.push(passage)
    } else {
      below.push(passage)
    }
  }

  above + moved + below
}
