// A chapter as its writer sees it: paragraphs of text. This turns what a writer does at some
// position on the page into an action that names ids.
import unicode
import ./causality { needs_letter, needs_passage }
import ./chapter {
  Chapter, Passage, break_before, has_letter, has_passage, is_listed, times_shown, times_titled,
  title_of,
}
import ./edits {
  Action, Destination, Gap, LetterId, PassageId, Place, Run, SceneGap, SceneId, Selection, Side,
  ids_in,
}

pub data VisibleLetter { id: LetterId, char: Char }

// `first` and `last` are the positions of the paragraph's passages in the chapter. A heading is
// listed as a paragraph with a title and no letters, so the gaps above and below it are different.
pub data Paragraph { first: Int, last: Int, letters: List<VisibleLetter>, title: Text? }

pub fn Paragraph.is_heading(self) -> Bool { @title is not none }

pub fn Paragraph.text(self) -> Text {
  claim utf8_chars(result) == @letters.map(letter => Int(letter.char))

  var text = ""
  for letter in @letters { text.push_char(letter.char) }
  text
}

// For each position among the letters, and for their end, whether it's at the edge of a character
// as a reader sees it. A letter is one code point, so an accent can be a letter of its own.
pub fn Paragraph.character_edges(self) -> List<Bool> {
  var edges: List<Bool> = [true]
  for character in unicode.graphemes(@text()) {
    edges.grow_by(character.char_count() - 1, false)
    edges.push(true)
  }

  edges
}

// The chapter has what the page doesn't show: the passages, the erased letters and the cut
// headings.
pub data View { paragraphs: List<Paragraph>, chapter: Chapter }

pub spec fn times_on_page(paragraphs: [Paragraph], id: LetterId, char: Char) -> Int {
  paragraphs.sum(
    paragraph => paragraph.letters.count(letter => letter.id == id and letter.char == char)
  )
}

// The passages' letters that aren't erased, in order.
pub spec fn visible_in(passages: [Passage]) -> [VisibleLetter] {
  passages.flat_map(passage => {
    passage.letters
      .filter(letter => not letter.is_erased)
      .map(letter => VisibleLetter { id: letter.id, char: letter.char })
  })
}

proof fn visible_letters_exist(passages: [Passage], paragraphs: [Paragraph]) {
  require paragraphs.flat_map(paragraph => paragraph.letters) == visible_in(passages)
  claim every paragraph in paragraphs {
    every letter in paragraph.letters { has_letter(passages, letter.id) }
  }
}

// There's a paragraph break above this position, or it's the top or the end. Only a join that
// stands can hide one, and never beside a heading.
pub spec fn is_break(chapter: Chapter, at: Int) -> Bool {
  passage = chapter.passages.get(at) else return true
  at == 0
    or passage.title is not none
    or chapter.passages[at - 1].title is not none
    or every join in passage.joined_by { is_listed(chapter, join) }
}

// The paragraph begins at a break and has no other, and it shows just its passages' letters.
pub spec fn is_unbroken(paragraph: Paragraph, chapter: Chapter) -> Bool {
  0 <= paragraph.first <= paragraph.last < chapter.passages.size
    and is_break(chapter, paragraph.first)
    and paragraph.title == title_of(chapter.passages[paragraph.first])
    and (every at in paragraph.first + 1..paragraph.last + 1 { not is_break(chapter, at) })
    and paragraph.letters == visible_in(chapter.passages[paragraph.first..paragraph.last + 1])
}

pub spec fn is_on_page(view: View, id: LetterId) -> Bool {
  any paragraph in view.paragraphs {
    any letter in paragraph.letters { letter.id == id }
  }
}

pub spec fn knows(view: View, id: LetterId) -> Bool {
  is_on_page(view, id) or has_letter(view.chapter.passages, id)
}

pub spec fn has_id(view: View, id: PassageId) -> Bool {
  any passage in view.chapter.passages { passage.names.first() == id }
}

// The view has every letter and passage that the action needs.
pub spec fn offers(view: View, action: Action) -> Bool {
  (every id: LetterId {
    if needs_letter(action, id) { knows(view, id) }
  })
    and every id: PassageId {
      if needs_passage(action, id) { has_id(view, id) }
    }
}

pub fn View.of(take chapter: Chapter) -> View {
  // The page has exactly the letters of the chapter that aren't erased.
  claim every id: LetterId, char: Char {
    times_on_page(result.paragraphs, id, char) == times_shown(old chapter.passages, id, char)
  }

  // It also has exactly the chapter's headings.
  claim every title: Text {
    result.paragraphs.count(paragraph => paragraph.title == title)
      == times_titled(old chapter.passages, title)
  }

  // The letters are in the chapter's order, and each paragraph runs from one break to the next.
  claim result.paragraphs.flat_map(paragraph => paragraph.letters)
    == visible_in(old chapter.passages)
  claim every paragraph in result.paragraphs {
    is_unbroken(paragraph, old chapter)
      and is_break(old chapter, paragraph.last + 1)
      and (paragraph.letters.size > 0 or paragraph.title is not none)
  }

  claim every id: LetterId {
    if knows(result, id) { has_letter(old chapter.passages, id) }
  }

  claim every id: PassageId {
    if has_id(result, id) { has_passage(old chapter.passages, id) }
  }

  var paragraphs = List<Paragraph>()
  for at, passage in chapter.passages {
    invariant paragraphs.flat_map(paragraph => paragraph.letters)
      == visible_in(chapter.passages[..at])
    invariant (paragraphs.last()?.last else -1) == at - 1
    invariant every index, paragraph in paragraphs {
      is_unbroken(paragraph, chapter)
        and (index == paragraphs.size - 1 or is_break(chapter, paragraph.last + 1))
    }

    invariant every id: LetterId, char: Char {
      times_on_page(paragraphs, id, char) == times_shown(chapter.passages[..at], id, char)
    }

    invariant every title: Text {
      paragraphs.count(paragraph => paragraph.title == title)
        == times_titled(chapter.passages[..at], title)
    }

    letters = passage.letters.filter_map(letter => {
      if letter.is_erased { none } else { VisibleLetter { id: letter.id, char: letter.char } }
    })

    prove letters == visible_in([passage])
    if chapter.is_joined_above(passage)
        and passage.title is none
        and edit paragraphs.last() is some(paragraph)
        and chapter.passages[at - 1].title is none {
      paragraph.last = at
      paragraph.letters.append(letters)
    } else {
      paragraphs.push(Paragraph { first: at, last: at, letters, title: passage.shown_title() })
    }
  }

  proof filter_flat_map(
    paragraphs,
    paragraph => paragraph.is_heading() or not paragraph.letters.is_empty(),
    paragraph => paragraph.letters,
  )

  // A paragraph whose letters have all been erased isn't shown, and nor is a heading that's cut.
  paragraphs.retain(paragraph => paragraph.is_heading() or not paragraph.letters.is_empty())

  proof visible_letters_exist(chapter.passages, paragraphs)

  View { paragraphs, chapter }
}

// Returns the id of the passage at this position in the chapter.
pub fn View.id_at(self, at: Int) -> PassageId { @chapter.passages[at].id() }

// Returns the passages from `first` to `last`, without any cut heading that lies among them.
fn View.span(self, first: Int, last: Int) -> List<PassageId> {
  @chapter.passages[first..last + 1].filter_map(passage => if passage.is_cut() {
    none
  } else {
    passage.id()
  })
}

pub fn View.texts(self) -> List<Text> { @paragraphs.map(paragraph => paragraph.text()) }

pub fn View.titles(self) -> List<Text> { @paragraphs.filter_map(paragraph => paragraph.title) }

// Returns the position of the heading that has this title.
pub fn View.find_heading(self, title: Str) -> Int? {
  @paragraphs.find_where(paragraph => paragraph.title == title)
}

// Whether any of the paragraphs from `first` to `last` is a heading.
pub fn View.has_heading(self, first: Int, last: Int) -> Bool {
  @paragraphs[first..last + 1].any(paragraph => paragraph.is_heading())
}

// Returns the position of the paragraph that a passage is part of.
pub fn View.paragraph_of(self, passage: PassageId) -> Int {
  @paragraphs.find_where(paragraph => {
    @chapter.passages[paragraph.first..paragraph.last + 1].any(each => each.id() == passage)
  }) else panic("that passage isn't on the page")
}

// Returns the text from a letter, which may be erased, to the end of its paragraph.
pub fn View.text_from(self, id: LetterId) -> Text {
  for paragraph in @paragraphs {
    var text: Text? = none
    for passage in @chapter.passages[paragraph.first..paragraph.last + 1] {
      for letter in passage.letters {
        if letter.id == id { text = "" }
        if edit text is some(begun) and not letter.is_erased { begun.push_char(letter.char) }
      }
    }

    if text is some(found) { return found }
  }

  panic("that letter isn't in a paragraph of the page")
}

// The position of one letter on the page.
pub data Cursor { paragraph: Int, letter: Int }

// Returns the position just past the last paragraph of this heading's scene.
pub fn View.scene_end(self, heading: Int) -> Int {
  below = @paragraphs[heading + 1..]
  heading + 1 + (below.find_where(paragraph => paragraph.is_heading()) else below.size)
}

// Returns the scene that the gap above a paragraph is in.
fn View.scene_above(self, paragraph: Int) -> SceneId {
  heading = try @paragraphs[..paragraph].last_where(each => each.is_heading())
  @id_at(heading.first)
}

// Returns the paragraph at this position, unless there's a heading or nothing there.
pub fn View.prose(self, at: Int) -> read Paragraph? {
  paragraph = try @paragraphs.get(at)
  if paragraph.is_heading() { none } else { paragraph }
}

// Returns the gap just above a paragraph. One past the last paragraph is the end of the chapter.
fn View.gap_above(self, paragraph: Int) -> Gap {
  require 0 <= paragraph <= @paragraphs.size

  Gap {
    above: @prose(paragraph - 1).map(above => @id_at(above.last)),
    below: @prose(paragraph).map(below => @id_at(below.first)),
    scene: @scene_above(paragraph),
  }
}

fn View.destination_above(self, paragraph: Int) -> Destination {
  gap = @gap_above(paragraph)

  // The passages of the gap's scene lie between two headings that show.
  top = @paragraphs[..paragraph].last_where(each => each.is_heading())?.first else 0
  end = @paragraphs[paragraph..].first_where(each => each.is_heading())?.first
    else @chapter.passages.size
  cut_scenes = @chapter.passages[top..end].filter(each => each.is_cut()).map(each => each.id())
  Destination { gap, cut_scenes }
}

// Adds a new paragraph, which will be at this position.
pub fn View.write(self, paragraph: Int, text: Str, side: Side = :after) -> Action {
  require not text.is_empty()
  claim offers(self, result)

  :write(@destination_above(paragraph), side, text.char_list())
}

pub fn View.insert(self, side: Side, cursor: Cursor, text: Str) -> Action {
  claim offers(self, result)

  letter = @paragraphs[cursor.paragraph].letters[cursor.letter].id
  :insert(Place { side, letter }, text.char_list())
}

pub fn View.replace(self, first: Cursor, count: Size, text: Str) -> Action {
  claim offers(self, result)

  // One action has all of the new text, and all of the old.
  claim result is :insert(place, typed)
    and typed == text.char_list()
    and ids_in(place.replaced)
      == @paragraphs[first.paragraph].letters[first.letter..first.letter + count].map(
        letter => letter.id
      )

  phrase = @paragraphs[first.paragraph].letters[first.letter..first.letter + count]
  letter = phrase[count - 1].id
  :insert(Place { side: :before, letter, replaced: runs_of(phrase) }, text.char_list())
}

fn runs_of(letters: [VisibleLetter]) -> List<Run> {
  claim ids_in(result) == letters.map(letter => letter.id)

  var runs = List<Run>()
  for done, letter in letters {
    invariant every run in runs { run.from < run.to }
    invariant ids_in(runs) == letters[..done].map(each => each.id)

    LetterId { typed_by, index } = letter.id
    if edit runs.last() is some(run) and run.typed_by == typed_by and run.to == index {
      run.to += 1
    } else {
      runs.push(Run { typed_by, from: index, to: index + 1 })
    }
  }

  runs
}

pub fn View.erase(self, first: Cursor, count: Size) -> Action {
  claim offers(self, result)

  :erase(runs_of(@paragraphs[first.paragraph].letters[first.letter..first.letter + count]))
}

// Starts a new paragraph at this letter, which mustn't be the first of its own.
pub fn View.split(self, cursor: Cursor) -> Action {
  require cursor.letter > 0
  claim offers(self, result)

  paragraph = @paragraphs[cursor.paragraph]
  shown = paragraph.letters[cursor.letter].id
  :split(break_before(@chapter, paragraph.first, paragraph.last, shown))
}

fn has_text(passage: Passage) -> Bool { passage.letters.any(letter => not letter.is_erased) }

// Joins a paragraph to the next one. It names all the erased passages between the two letters that
// meet, even those that are already joined, since an edit that parts any of them parts the letters.
pub fn View.join(self, paragraph: Int) -> Action {
  require not @has_heading(paragraph, paragraph + 1)
  claim offers(self, result)

  upper = @chapter.passages[..@paragraphs[paragraph].last + 1].find_last_where(has_text)
    else panic("a paragraph that's shown has text")
  lower = @chapter.passages[upper + 1..].find_where(has_text) else panic("so has the next one")
  :join(@span(upper, upper + 1 + lower))
}

// Moves the paragraphs from `first` to `last` into the gap above paragraph `to`.
pub fn View.move(self, first: Int, last: Int, to: Int) -> Action {
  require first <= last, to < first or last + 1 < to, not @has_heading(first, last)
  claim offers(self, result)
  claim result is :move(selection, _)
    and ids_in(selection.letters)
      == @paragraphs[first..last + 1]
        .flat_map(paragraph => paragraph.letters)
        .map(letter => letter.id)

  selection = Selection {
    passages: @span(@paragraphs[first].first, @paragraphs[last].last),
    letters: runs_of(@paragraphs[first..last + 1].flat_map(paragraph => paragraph.letters)),
  }

  :move(selection, @destination_above(to))
}

// Whether a heading can go above this paragraph, which it can't right beside another.
pub fn View.can_divide(self, paragraph: Int) -> Bool {
  not @has_heading(max(paragraph - 1, 0), paragraph)
}

// Begins a new scene at this paragraph.
pub fn View.divide(self, paragraph: Int, title: Str) -> Action {
  require @can_divide(paragraph), not @titles().has(title)
  claim offers(self, result)

  :divide(@gap_above(paragraph), title)
}

pub fn View.add_scene(self, title: Str) -> Action {
  require not @titles().has(title)
  claim offers(self, result)

  :add_scene(@scene_above(@paragraphs.size), title)
}

// Whether a scene is already just above position `to`, or begins there.
pub fn View.is_scene_at(self, heading: Int, to: Int) -> Bool {
  heading <= to <= @scene_end(heading)
}

// Moves a heading's scene above the heading at `to`, or to the end of the chapter.
pub fn View.move_scene(self, heading: Int, to: Int) -> Action {
  require @paragraphs[heading].is_heading(), @prose(to) is none, not @is_scene_at(heading, to)
  claim offers(self, result)

  below = @paragraphs.get(to).map(next => @id_at(next.first))
  :move_scene(@id_at(@paragraphs[heading].first), SceneGap { above: @scene_above(to), below })
}

// The first heading below this one is at `end`, or else the page ends there.
pub spec fn ends_scene(paragraphs: [Paragraph], heading: Int, end: Int) -> Bool {
  every at, paragraph in paragraphs {
    if heading < at <= end { (paragraph.title is not none) == (at == end) }
  }
}

// Removes a heading, and erases the paragraphs down to the next one.
pub fn View.cut_scene(self, heading: Int) -> Action {
  require @paragraphs[heading].is_heading()
  claim offers(self, result)
  claim result is :cut_scene(name, runs)
    and name == @id_at(@paragraphs[heading].first)
    and every end in heading + 1..@paragraphs.size + 1 {
      if ends_scene(@paragraphs, heading, end) {
        ids_in(runs) == @paragraphs[heading + 1..end]
          .flat_map(paragraph => paragraph.letters)
          .map(letter => letter.id)
      }
    }

  letters = @paragraphs[heading + 1..@scene_end(heading)].flat_map(paragraph => paragraph.letters)
  :cut_scene(@id_at(@paragraphs[heading].first), runs_of(letters))
}
