// A chapter as its writer sees it: paragraphs of text. This turns what a writer does at some
// position on the page into an action that names ids.
import ./chapter { Chapter }
import ./edits { Action, Gap, LetterId, PassageId, Place, Run, Side }

pub data VisibleLetter { id: LetterId, char: Char }

pub data Paragraph { passage: PassageId, letters: List<VisibleLetter> }

pub fn Paragraph.text(self) -> Text {
  var text = ""
  for letter in @letters { text.push_char(letter.char) }
  text
}

// A paragraph whose letters have all been erased isn't shown.
pub data View { paragraphs: List<Paragraph> }

pub fn View.of(chapter: Chapter) -> View {
  var paragraphs = List<Paragraph>()
  for passage in chapter.passages {
    letters = passage.letters
      .filter(letter => not letter.is_erased)
      .map(letter => VisibleLetter { id: letter.id, char: letter.char })
    if not letters.is_empty() { paragraphs.push(Paragraph { passage: passage.id, letters }) }
  }

  View { paragraphs }
}

pub fn View.texts(self) -> List<Text> { @paragraphs.map(paragraph => paragraph.text()) }

// The position of one letter on the page.
pub data Cursor { paragraph: Int, letter: Int }

// Returns the gap just above a paragraph. One past the last paragraph is the end of the chapter.
fn View.gap_above(self, paragraph: Int) -> Gap {
  require 0 <= paragraph <= @paragraphs.size

  Gap { above: @paragraphs.get(paragraph - 1)?.passage, below: @paragraphs.get(paragraph)?.passage }
}

// Adds a new paragraph, which will be at this position.
pub fn View.write(self, paragraph: Int, text: Str) -> Action {
  require not text.is_empty()

  :write(@gap_above(paragraph), text.char_list())
}

pub fn View.insert(self, side: Side, cursor: Cursor, text: Str) -> Action {
  letter = @paragraphs[cursor.paragraph].letters[cursor.letter].id
  :insert(Place { side, letter }, text.char_list())
}

pub fn View.erase(self, first: Cursor, count: Size) -> Action {
  var runs = List<Run>()
  for letter in @paragraphs[first.paragraph].letters[first.letter..first.letter + count] {
    LetterId { typed_by, index } = letter.id
    if edit runs.last() is some(run) and run.typed_by == typed_by and run.to == index {
      run.to += 1
    } else {
      runs.push(Run { typed_by, from: index, to: index + 1 })
    }
  }

  :erase(runs)
}
