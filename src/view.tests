import ./edits { Edit, EditId, Version }

// Applies an action as the next edit of a writer who works alone.
fn Chapter.act(edit self, time: Int, action: Action) {
  @apply(Edit { id: EditId { time, writer: 0 }, seen: Version { times: [time - 1] }, action })
}

test "a writer adds paragraphs, types and erases" {
  var chapter = Chapter()
  chapter.act(1, View.of(chapter).write(0, "Rain fell."))
  chapter.act(2, View.of(chapter).write(1, "Zoë ran."))
  chapter.act(3, View.of(chapter).write(0, "Dusk."))
  expect View.of(chapter).texts() == ["Dusk.", "Rain fell.", "Zoë ran."]

  chapter.act(4, View.of(chapter).insert(:after, Cursor { paragraph: 2, letter: 2 }, " Li"))
  chapter.act(5, View.of(chapter).insert(:before, Cursor { paragraph: 1, letter: 0 }, "Cold "))
  expect View.of(chapter).texts() == ["Dusk.", "Cold Rain fell.", "Zoë Li ran."]

  chapter.act(6, View.of(chapter).erase(Cursor { paragraph: 2, letter: 2 }, 8))
  expect View.of(chapter).texts() == ["Dusk.", "Cold Rain fell.", "Zo."]
}

test "a paragraph that's erased whole isn't shown" {
  var chapter = Chapter()
  chapter.act(1, View.of(chapter).write(0, "Dusk."))
  chapter.act(2, View.of(chapter).erase(Cursor { paragraph: 0, letter: 0 }, 5))
  expect View.of(chapter).texts().is_empty()
}
