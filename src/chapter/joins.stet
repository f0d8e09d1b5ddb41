// Joining paragraphs. A join only hides the breaks between passages, so it's simple to overrule.
// A *seam* is the position of a passage whose break is hidden, or is about to be.
part of chapter

// A join hid the break that a split had made, or would have if another join hadn't already.
pub data Closing { split: EditId, join: EditId, was_seen: Bool }

fn Chapter.join(edit self, id: EditId, seen: Version, passages: [PassageId]) {
  proved require is_linked(@passages) and has_passages(@passages, passages)
  claim is_joined(old self, self, id, seen, passages)
  claim @closings == old @closings + closings_by(old self, id, seen, passages)
  claim shows_the_same(old @passages, @passages)

  var seams = List<Int>()
  for index in 1..passages.size {
    invariant every done in 1..index {
      meets(@passages, passages[done - 1], passages[done], seen)
        and seams[done - 1] == position_of(@passages, passages[done])
    }

    below = @find_passage(passages[index])
    if @find_pieces(passages[index - 1], seen).last() != below - 1 {
      @overruled.push(Overruled { id, reason: :apart })
      return
    }

    seams.push(below)
  }

  seams.append(@find_splits_at(seams, seen))
  closings = seams.flat_map(seam => @passages[seam].closings_by(id, seen))
  @closings.append(closings)

  for done, seam in seams {
    invariant @passages.size == (old @passages).size and every at, passage in old @passages {
      @passages[at] == Passage { ..passage, joined_by: @passages[at].joined_by }
        and every join: EditId {
          @passages[at].joined_by.has(join)
            == (passage.joined_by.has(join) or (seams[..done].has(at) and join == id))
        }
    }

    @passages[seam].joined_by.push(id)
  }
}

// Returns the positions of the breaks that unseen splits have made at the same place as these
// seams.
fn Chapter.find_splits_at(self, seams: [Int], seen: Version) -> List<Int> {
  claim result == splits_at(self, seams, seen)
  claim every at in result { 0 <= at < @passages.size }

  @wide_splits.filter(split => not seen.has(split.id)).flat_map(split => {
    near = @find_seams_at(split.new_break)
    is_met = near.any(at => seams.has(at))
    near.filter(at => is_met and not seams.has(at) and @passages[at].names.has(split.id))
  })
}

// Returns a closing for each split that has made the break above this passage.
fn Passage.closings_by(self, join: EditId, seen: Version) -> List<Closing> {
  claim result == closings_at(self, join, seen)

  @names
    .filter(name => name != @written_by)
    .map(split => Closing { split, join, was_seen: seen.has(split) })
}

// A join across erased text hides several breaks. If it's overruled at one, it hides none.
pub fn Chapter.is_joined_above(self, passage: Passage) -> Bool {
  passage.joined_by.any(join => @stands(join))
}

// Parts a passage from the one above it, which overrules the joins between them.
fn Chapter.pull_apart(edit self, at: Int) {
  claim 0 <= at < @passages.size
  claim @passages
    == (old @passages).with_item_at(at, Passage { ..(old @passages)[at], joined_by: [] })
  claim reports(old @overruled, @overruled, (old @passages)[at].joined_by)
  claim shows_the_same(old @passages, @passages)

  joins = @passages[at].joined_by.take()
  @overrule_joins(joins)
}

fn Chapter.overrule_joins(edit self, joins: [EditId]) {
  claim reports(old @overruled, @overruled, joins)

  for id in joins { @overruled.push_unique(Overruled { id, reason: :apart }) }
}
