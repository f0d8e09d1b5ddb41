// How moves are settled. A move only reorders whole passages, and never touches their letters.
part of chapter

// Adds the passages that cowriters have meanwhile written or moved into the middle of a scene. Any
// others that lie between its passages are there because an earlier move was overruled, and stay.
fn Chapter.with_newcomers(self, named: [Bool], seen: Version) -> List<Bool> {
  var carried = copy named, last_named: Int? = none
  for at, passage in @passages {
    if named[at] {
      if last_named is some(last) { carried[last..at].fill(true) }
      last_named = at
    } else if seen.has(passage.written_by) and passage.unseen_move(seen) is none {
      last_named = none
    }
  }

  carried
}

fn Chapter.move(edit self, id: EditId, seen: Version, passages: [PassageId], gap: Gap) {
  claim keeps_passages_whole(old @passages, @passages)

  // A move that names a passage which an unseen move has taken changes nothing, and is reported.
  claim if any name in passages {
    (old @passages)[(old self).find_passage(name)].unseen_move(seen) is not none
  } {
    @passages == old @passages
      and @overruled.size == (old @overruled).size + 1
      and @overruled.last() is some(ruling)
      and ruling.id == id
      and ruling.reason is :overlaps(_)
  }

  claim every letter: LetterId, char: Char {
    times_shown(@passages, letter, char) == times_shown(old @passages, letter, char)
  }

  var named = List.filled(@passages.size, false)
  for at in passages.flat_map(passage => @find_pieces(passage, seen)) {
    if @passages[at].unseen_move(seen) is some(winner) {
      @overruled.push(Overruled { id, reason: :overlaps(winner) })
      return
    }

    named[at] = true
  }

  carried = @with_newcomers(named, seen)
  to = @find_gap(gap, seen)
  if 0 < to < carried.size and carried[to - 1] and carried[to] {
    @overruled.push(Overruled { id, reason: :inside_itself })
    return
  }

  for at in 0..@passages.size {
    invariant @passages.map(passage => passage.letters)
      == (old @passages).map(passage => passage.letters)

    if named[at] { @passages[at].moved_by = id }
    if at == to or (at > 0 and carried[at - 1] != carried[at]) { @pull_apart(at) }
  }

  @passages = gathered(@passages.take(), carried, to)
}

// Brings the carried passages together, just above the one that's at position `to`.
fn gathered(take passages: List<Passage>, carried: [Bool], to: Int) -> List<Passage> {
  claim is_permutation(result, old passages)

  var above = List<Passage>(), moved = List<Passage>(), below = List<Passage>()
  for at, passage in take passages {
    if carried[at] {
      moved.push(passage)
    } else if at < to {
      above.push(passage)
    } else {
      below.push(passage)
    }
  }

  above + moved + below
}
