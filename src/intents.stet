// What a writer means to do, with each position given by quoting a phrase from their own copy.
import ./edits { Action, Side }
import ./view { Cursor, View, offers }

pub type Words = Text where not it.is_empty()

pub data Spot { side: Side, phrase: Words }

pub type Intent =
  | write(Words, Spot?)  // a new paragraph, beside the phrase's paragraph or else at the end
  | insert(Words, Spot)
  | erase(Words)
  | replace(Words, Words)
  | split(Spot)
  | join(Words)                    // the phrase's paragraph and the next one
  | move(Words, Words, Spot)       // the paragraphs from the first phrase's to the second's
  | write_in(Words, title: Words)  // these two go to the end of a scene
  | move_in(Words, Words, title: Words)
  | divide(title: Words, Words)  // a heading above the phrase's paragraph
  | add_scene(title: Words)
  | move_scene(title: Words, Side, other: Words)
  | cut_scene(title: Words)

pub type Refusal =
  | not_found(Text)
  | ambiguous(Text)
  | nothing_to_split
  | nothing_to_join
  | backwards
  | goes_nowhere
  | unknown_title(Text)
  | title_taken(Text)
  | across_heading
  | under_heading
  | scene_goes_nowhere

// A phrase's first letter and its number of letters.
data Match { first: Cursor, count: Size }

fn Match.edge(self, side: Side) -> Cursor {
  if side is :before { @first } else { Cursor { ..@first, letter: @first.letter + @count - 1 } }
}

// A phrase has to be in the chapter exactly once, inside one paragraph, as whole characters.
fn find(view: View, phrase: Words) -> Match {
  wanted = phrase.char_list()
  var found: Cursor? = none
  for paragraph, shown in view.paragraphs {
    chars = shown.letters.map(letter => letter.char)
    var edges = List<Bool>()
    for letter in 0..chars.size {
      if not chars[letter..].starts_with(wanted) { continue }
      if edges.is_empty() { edges = shown.character_edges() }
      if not edges[letter] or not edges[letter + wanted.size] { continue }
      if found is not none { fail Refusal.ambiguous(phrase) }
      found = Cursor { paragraph, letter }
    }
  }

  first = found else fail Refusal.not_found(phrase)
  Match { first, count: wanted.size }
}

// Returns the position of the paragraph just below the gap that a spot names.
fn find_gap(view: View, spot: Spot) -> Int {
  paragraph = find(view, spot.phrase).first.paragraph
  if spot.side is :before { paragraph } else { paragraph + 1 }
}

fn find_heading(view: View, title: Words) -> Int {
  view.find_heading(title) else fail Refusal.unknown_title(title)
}

fn find_end(view: View, title: Words) -> Int { view.scene_end(find_heading(view, title)) }

fn split(view: View, spot: Spot) -> Action {
  Match { first, count } = find(view, spot.phrase)
  letter = if spot.side is :before { first.letter } else { first.letter + count }
  if not (0 < letter < view.paragraphs[first.paragraph].letters.size) {
    fail Refusal.nothing_to_split
  }

  view.split(Cursor { ..first, letter })
}

fn join(view: View, phrase: Words) -> Action {
  paragraph = find(view, phrase).first.paragraph
  if paragraph == view.paragraphs.size - 1 { fail Refusal.nothing_to_join }
  if view.has_heading(paragraph, paragraph + 1) { fail Refusal.across_heading }
  view.join(paragraph)
}

// Returns the positions of the first and last paragraphs to move.
fn find_span(view: View, opening: Words, closing: Words) -> (Int, Int) {
  first = find(view, opening).first.paragraph
  last = find(view, closing).first.paragraph
  if view.has_heading(min(first, last), max(first, last)) { fail Refusal.across_heading }
  if last < first { fail Refusal.backwards }
  (first, last)
}

fn move(view: View, span: (Int, Int), to: Int) -> Action {
  (first, last) = span
  if first <= to <= last + 1 { fail Refusal.goes_nowhere }
  view.move(first, last, to)
}

fn check_is_free(view: View, title: Words) {
  if view.titles().has(title) { fail Refusal.title_taken(title) }
}

fn divide(view: View, title: Words, phrase: Words) -> Action {
  check_is_free(view, title)
  paragraph = find(view, phrase).first.paragraph
  if not view.can_divide(paragraph) { fail Refusal.under_heading }
  view.divide(paragraph, title)
}

fn move_scene(view: View, title: Words, side: Side, other: Words) -> Action {
  heading = find_heading(view, title)
  to = if side is :before { find_heading(view, other) } else { find_end(view, other) }
  if view.is_scene_at(heading, to) { fail Refusal.scene_goes_nowhere }
  view.move_scene(heading, to)
}

// An intent is one action, so a cowriter's copy has all of it or none.
pub fn Intent.action(self, view: View) -> Action {
  claim if succeeds { offers(view, result) }

  match self {
    :write(text, some(spot)) => view.write(find_gap(view, spot), text, spot.side)
    :write(text, none) => view.write(view.paragraphs.size, text)
    :insert(text, spot) => view.insert(spot.side, find(view, spot.phrase).edge(spot.side), text)
    :erase(phrase) => {
      found = find(view, phrase)
      view.erase(found.first, found.count)
    }
    :replace(phrase, text) => {
      found = find(view, phrase)
      view.replace(found.first, found.count, text)
    }
    :split(spot) => split(view, spot)
    :join(phrase) => join(view, phrase)
    :move(opening, closing, spot) =>
      move(view, find_span(view, opening, closing), find_gap(view, spot))
    :write_in(text, title) => view.write(find_end(view, title), text)
    :move_in(opening, closing, title) =>
      move(view, find_span(view, opening, closing), find_end(view, title))
    :divide(title, phrase) => divide(view, title, phrase)
    :add_scene(title) => {
      check_is_free(view, title)
      view.add_scene(title)
    }
    :move_scene(title, side, other) => move_scene(view, title, side, other)
    :cut_scene(title) => view.cut_scene(find_heading(view, title))
  }
}
