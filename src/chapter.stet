// What each edit does to a chapter. Every copy applies the same edits in the same order, but an
// edit may meet a chapter that its writer never saw, so each rule says what happens then.
import ./edits { Edit, EditId, Gap, LetterId, PassageId, Place, Run }

// An erased letter stays where it was, since a cowriter may be typing beside it.
pub data Letter { id: LetterId, char: Char, is_erased: Bool = false }

pub data Passage { id: PassageId, letters: List<Letter> }

pub type Chapter { pub readonly passages: List<Passage> = [] }

pub fn Chapter.new() -> Chapter { Chapter {} }

// The chapter must already have every edit that this one's writer had seen.
pub fn Chapter.apply(edit self, change: Edit) {
  match change.action {
    :write(gap, text) => @write(change.id, gap, text)
    :insert(place, text) => @insert(change.id, place, text)
    :erase(runs) => @erase(runs)
  }
}

fn new_letters(typed_by: EditId, text: [Char]) -> List<Letter> {
  List.filled_by(text.size, index => Letter { id: LetterId { typed_by, index }, char: text[index] })
}

fn Chapter.find_passage(self, id: PassageId) -> Int {
  @passages.find_where(passage => passage.id == id)
    else panic("an edit names a passage that the chapter doesn't have")
}

// Returns the position of the letter's passage, and the letter's position in it.
fn Chapter.find_letter(self, id: LetterId) -> (Int, Int) {
  for at, passage in @passages {
    if passage.letters.find_where(letter => letter.id == id) is some(index) { return (at, index) }
  }

  panic("an edit names a letter that the chapter doesn't have")
}

// Returns the position of the passage that's just below the gap.
fn Chapter.find_gap(self, gap: Gap) -> Int {
  above = gap.above else return 0
  @find_passage(above) + 1
}

fn Chapter.write(edit self, id: EditId, gap: Gap, text: [Char]) {
  @passages.insert(@find_gap(gap), Passage { id, letters: new_letters(id, text) })
}

fn Chapter.insert(edit self, id: EditId, place: Place, text: [Char]) {
  (at, index) = @find_letter(place.letter)
  start = if place.side is :after { index + 1 } else { index }
  @passages[at].letters.replace_range(start, start, new_letters(id, text))
}

fn Chapter.erase(edit self, runs: [Run]) {
  for edit passage in @passages {
    for edit letter in passage.letters {
      if runs.any(run => run.has(letter.id)) { letter.is_erased = true }
    }
  }
}
