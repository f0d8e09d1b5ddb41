// Random sessions, checked for what holds whatever the kind of edit. The tests of each kind are in
// chapter/, by subject.
import random
import ./testing/circle { Circle }
import ./testing/history { History, Length, Turn }
import ./view { Cursor, View }

test "every letter that's typed and not erased is there exactly once" (seed: Int, edits: Length) {
  history = History.random(seed, edits)
  var expected = Map<LetterId, Char>()
  for Turn { change, .. } in history.turns {
    match change.action {
      :write(_, _, text) | :insert(_, text) => for index, char in text {
        expected[LetterId { typed_by: change.id, index }] = char
      }
      :erase(runs) | :cut_scene(_, runs) => for run in runs {
        for index in run.from..run.to {
          _ = expected.swap_remove(LetterId { typed_by: run.typed_by, index })
        }
      }
      :split(_)
        | :join(_)
        | :move(_, _)
        | :divide(_, _)
        | :add_scene(_, _)
        | :move_scene(_, _) => {}
    }
  }

  shown = View.of(history.chapter).paragraphs.flat_map(paragraph => paragraph.letters)
  expect shown.size == expected.size
  expect Map.of(shown, letter => (letter.id, letter.char)) == expected
}

test "an edit that's overruled leaves no trace on the page" (seed: Int, edits: Length) {
  history = History.random(seed, edits)
  var without = Chapter()
  for turn in history.turns {
    if history.ruling_on(turn) is none { without.apply(turn.change) }
  }

  expect View.of(history.chapter).paragraphs == View.of(without).paragraphs
  expect history.chapter.passages.map(passage => (passage.id(), passage.is_cut()))
    == without.passages.map(passage => (passage.id(), passage.is_cut()))
}

// Does a random edit on a plain list of paragraphs, and returns the same edit as an action.
fn plain_edit(edit page: List<Text>, view: View, edit rng: random.Rng) -> Action? {
  kind = rng.below(7)
  if kind == 0 or page.is_empty() {
    at = rng.below(page.size + 1)
    page.insert(at, "new")
    return view.write(at, "new")
  }

  paragraph = rng.below(page.size)
  text = page[paragraph]
  letter = rng.below(text.size)
  cursor = Cursor { paragraph, letter }
  match kind {
    1 => {
      page[paragraph].insert(letter, "<<")
      view.insert(:before, cursor, "<<")
    }
    2 => {
      page[paragraph].insert(letter + 1, ">>")
      view.insert(:after, cursor, ">>")
    }
    3 => {
      count = rng.between(1, text.size - letter)
      page[paragraph] = "{text[..letter]}{text[letter + count..]}"
      page.retain(left => not left.is_empty())
      view.erase(cursor, count)
    }
    4 => {
      if letter == 0 { return none }
      page.replace_range(paragraph, paragraph + 1, ["{text[..letter]}", "{text[letter..]}"])
      view.split(cursor)
    }
    5 => {
      page[paragraph] = text + try page.get(paragraph + 1)
      page.remove(paragraph + 1)
      view.join(paragraph)
    }
    else => {
      end = rng.between(paragraph + 1, page.size)
      to = rng.below(page.size + 1)
      if paragraph <= to <= end { return none }
      if to < paragraph {
        page[to..end].rotate_right(end - paragraph)
      } else {
        page[paragraph..to].rotate_left(end - paragraph)
      }

      view.move(paragraph, end - 1, to)
    }
  }
}

test "on a writer's own copy, an edit does just what a plain editor would" (
  seed: Int,
  edits: Length,
) {
  var circle = Circle("ab|cde|f|gh").after_turns(seed, edits, (edit circle, writer, edit rng) => {
    view = circle.view(writer)
    var page = view.texts()
    action = plain_edit(edit page, view, edit rng) else return
    overruled = circle.copies[writer].chapter().overruled
    circle.make(writer, action)
    expect circle.view(writer).texts() == page
    expect circle.copies[writer].chapter().overruled == overruled
  })

  _ = circle.merged()
}

test "a passage's name stands for the letters that a writer saw in it" (seed: Int, edits: Length) {
  for turn in History.random(seed, edits).undisputed_turns() {
    for passage in turn.saw.passages {
      pieces = turn.before.find_pieces(passage.id(), turn.change.seen)
      letters = pieces.flat_map(at => turn.before.passages[at].letters.map(letter => letter.id))
      expect Set.of(letters.filter(letter => turn.has_seen(letter)))
        == Set.of(turn.letters_in([passage.id()]))
    }
  }
}
