// Random sessions, checked against the rules in NOTES.md. The checks work from the edits and from
// what each writer saw, and know nothing of passages.
import random
import ./chapter { Overruled }
import ./circle { Circle }
import ./edits { Action, Edit, EditId, LetterId }
import ./improvise
import ./view { Cursor, View }

// An edit, and the letters that its writer saw it move.
data Made { change: Edit, moved: List<LetterId> }

data Outcome { made: List<Made>, view: View, overruled: List<Overruled> }

fn letter_ids(view: View) -> List<LetterId> {
  view.paragraphs.flat_map(paragraph => paragraph.letters.map(letter => letter.id))
}

fn moved_letters(view: View, change: Edit) -> List<LetterId> {
  :move(passages, _) = change.action else return []
  moved = view.paragraphs.filter(paragraph => passages.has(view.passages[paragraph.first]))
  letter_ids(View { ..view, paragraphs: moved })
}

// Three writers edit a very short chapter, so that their edits collide, and now and then one passes
// its edits to another. At the end their copies are merged, and have to agree.
fn random_session(seed: Int, edits: Int) -> Outcome {
  var rng = random.new(seed), circle = Circle("a b|c d e|f|g h")
  var made = circle.copies[0].log.map(change => Made { change, moved: [] })
  for _ in 0..edits {
    writer = rng.below(3)
    view = circle.view(writer)
    change = circle.copies[writer].next_edit(writer, improvise.random_action(view, edit rng))
    expect circle.copies[writer].add(change) == :added
    made.push(Made { change, moved: moved_letters(view, change) })
    if rng.below(3) == 0 { circle.send(rng.below(3), rng.below(3)) }
  }

  _ = circle.merged()
  _ = circle.rulings()
  Outcome { made, view: circle.view(0), overruled: circle.copies[0].chapter().overruled }
}

type Length = Int where 2 <= it <= 60

test "every letter that's typed and not erased is there exactly once" (seed: Int, edits: Length) {
  Outcome { made, view, .. } = random_session(seed, edits)
  var expected = Map<LetterId, Char>()
  for Made { change, .. } in made {
    match change.action {
      :write(_, text) | :insert(_, text) => for index, char in text {
        expected[LetterId { typed_by: change.id, index }] = char
      }
      :erase(runs) => for run in runs {
        for index in run.from..run.to {
          _ = expected.swap_remove(LetterId { typed_by: run.typed_by, index })
        }
      }
      :split(_) | :join(_) | :move(_, _) => {}
    }
  }

  shown = view.paragraphs.flat_map(paragraph => paragraph.letters)
  expect shown.size == expected.size
  expect Map.of(shown, letter => (letter.id, letter.char)) == expected
}

fn locate(view: View, id: LetterId) -> Cursor? {
  for paragraph, shown in view.paragraphs {
    if shown.letters.find_where(letter => letter.id == id) is some(letter) {
      return Cursor { paragraph, letter }
    }
  }

  none
}

test "typed words stay beside the letter that they were typed at" (seed: Int, edits: Length) {
  Outcome { made, view, .. } = random_session(seed, edits)
  for Made { change, .. } in made {
    :insert(place, text) = change.action else continue

    // Someone who saw the words may have parted them from that letter on purpose.
    if made.any(other => other.change.action is :split(_) and other.change.seen.has(change.id)) {
      continue
    }

    index = if place.side is :after { 0 } else { text.size - 1 }
    typed = locate(view, LetterId { typed_by: change.id, index }) else continue
    anchor = locate(view, place.letter) else continue
    expect typed.paragraph == anchor.paragraph

    (left, right) = if place.side is :after { (anchor, typed) } else { (typed, anchor) }
    expect left.letter < right.letter
    between = view.paragraphs[left.paragraph].letters[left.letter + 1..right.letter]
    expect not between.any(letter => change.seen.has(letter.id.typed_by))
  }
}

fn are_concurrent(one: Edit, other: Edit) -> Bool {
  one.id != other.id and not one.seen.has(other.id) and not other.seen.has(one.id)
}

// Returns the edits that typed at the very same spot as another at the same time, and those that
// typed onto them. Two splits can disagree about which passage has their letters (see NOTES.md).
fn contested(made: [Made]) -> Set<EditId> {
  var ids = Set<EditId>()
  for Made { change, .. } in made {
    :insert(place, _) = change.action else continue
    has_rival = made.any(other => {
      other.change.action is :insert(spot, _)
        and spot == place
        and are_concurrent(change, other.change)
    })

    if has_rival or ids.has(place.letter.typed_by) { _ = ids.add(change.id) }
  }

  ids
}

test "overlapping moves never both stand, and a move only loses to one that does" (
  seed: Int,
  edits: Length,
) {
  Outcome { made, overruled, .. } = random_session(seed, edits)
  moves = made.filter(one => one.change.action is :move(_, _))
  standing = moves.filter(one => not overruled.any(ruling => ruling.id == one.change.id))
  unsure = contested(made)
  for one in standing {
    for other in standing {
      if are_concurrent(one.change, other.change) {
        expect not one.moved.any(
          letter => other.moved.has(letter) and not unsure.has(letter.typed_by)
        )
      }
    }
  }

  for ruling in overruled {
    loser = moves.first_where(one => one.change.id == ruling.id) else continue
    rivals = standing.filter(one => are_concurrent(one.change, loser.change))
    expect not rivals.is_empty()
    if ruling.reason is :overlaps(winner) { expect rivals.any(one => one.change.id == winner) }
  }
}

// Does a random edit on a plain list of paragraphs, and returns the same edit as an action.
fn plain_edit(edit page: List<Text>, view: View, edit rng: random.Rng) -> Action? {
  kind = rng.below(7)
  if kind == 0 or page.is_empty() {
    at = rng.below(page.size + 1)
    page.insert(at, "new")
    return view.write(at, "new")
  }

  paragraph = rng.below(page.size)
  text = page[paragraph]
  letter = rng.below(text.size)
  cursor = Cursor { paragraph, letter }
  match kind {
    1 => {
      page[paragraph].insert(letter, "<<")
      view.insert(:before, cursor, "<<")
    }
    2 => {
      page[paragraph].insert(letter + 1, ">>")
      view.insert(:after, cursor, ">>")
    }
    3 => {
      count = rng.between(1, text.size - letter)
      page[paragraph] = "{text[..letter]}{text[letter + count..]}"
      page.retain(left => not left.is_empty())
      view.erase(cursor, count)
    }
    4 => {
      if letter == 0 { return none }
      page.replace_range(paragraph, paragraph + 1, ["{text[..letter]}", "{text[letter..]}"])
      view.split(cursor)
    }
    5 => {
      page[paragraph] = text + try page.get(paragraph + 1)
      page.remove(paragraph + 1)
      view.join(paragraph)
    }
    else => {
      end = rng.between(paragraph + 1, page.size)
      to = rng.below(page.size + 1)
      if paragraph <= to <= end { return none }
      if to < paragraph {
        page[to..end].rotate_right(end - paragraph)
      } else {
        page[paragraph..to].rotate_left(end - paragraph)
      }

      view.move(paragraph, end - 1, to)
    }
  }
}

test "on a writer's own copy, an edit does just what a plain editor would" (
  seed: Int,
  edits: Length,
) {
  var rng = random.new(seed), circle = Circle("ab|cde|f|gh")
  for _ in 0..edits {
    writer = rng.below(3)
    view = circle.view(writer)
    var page = view.texts()
    action = plain_edit(edit page, view, edit rng) else continue
    overruled = circle.copies[writer].chapter().overruled
    expect circle.copies[writer].add(circle.copies[writer].next_edit(writer, action)) == :added
    expect circle.view(writer).texts() == page
    expect circle.copies[writer].chapter().overruled == overruled
    if rng.below(3) == 0 { circle.send(rng.below(3), rng.below(3)) }
  }

  _ = circle.merged()
}
