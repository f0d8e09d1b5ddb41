import ./testing/circle { after, before }

fn event_of(line: Str) -> Event { parse("writers Ann Zoë\n{line}").steps[0].event }

fn mistake_in(text: Str) -> Text {
  _ = parse(text) catch mistake { return "{mistake.line}: {mistake.message}" }
  "none"
}

test "a script has writers, an opening and steps, among comments and blank lines" {
  expect parse("\u{feff}# Hi\r\nwriters Ann  Bo\r\n> One. \n>\n>Two.\n\n  sync") == Script {
    names: ["Ann", "Bo"],
    opening: [:paragraph("One."), :paragraph("Two.")],
    steps: [Step { line: 7, event: :sync }],
  }
}

test "the opening can have headings, each with its own title" {
  opening = "writers Ann\n> s\nscene \"s\"\n"
  expect parse(opening).opening == [:paragraph("s"), :heading("s")]
  expect mistake_in(opening + `scene "s"`) == `4: the opening text already has a scene "s"`
  expect mistake_in(opening + `scene "t" "u"`) == "4: expected the end of the line"
  expect mistake_in(opening + "sync\nscene \"t\"") == "5: the opening text has to come first"
  expect mistake_in("writers scene") == "1: a writer can't be named scene"
}

test "each kind of step is read" {
  expect event_of(`Ann writes "a"`) == :edits(0, :write("a", none))
  expect event_of(`Ann writes "a" before "b"`) == :edits(0, :write("a", before("b")))
  expect event_of(`Zoë types " \"é\" \\" after "b"`) == :edits(1, :insert(` "é" \`, after("b")))
  expect event_of(`Ann erases "a"`) == :edits(0, :erase("a"))
  expect event_of(`Ann replaces "a" with "b"`) == :edits(0, :replace("a", "b"))
  expect event_of(`Ann splits after "a"`) == :edits(0, :split(after("a")))
  expect event_of(`Ann joins "a"`) == :edits(0, :join("a"))
  expect event_of(`Ann moves "a" after "c"`) == :edits(0, :move("a", "a", after("c")))
  expect event_of(`Ann moves "a" through "b" before "c"`) == :edits(0, :move("a", "b", before("c")))
  expect event_of(`Ann writes "a" in scene "s"`) == :edits(0, :write_in("a", "s"))
  expect event_of(`Ann moves "a" through "b" in scene "s"`) == :edits(0, :move_in("a", "b", "s"))
  expect event_of(`Ann begins scene "s" before "a"`) == :edits(0, :divide("s", "a"))
  expect event_of(`Ann begins scene "s"`) == :edits(0, :add_scene("s"))
  expect event_of(`Ann moves scene "s" after scene "t"`) == :edits(0, :move_scene("s", :after, "t"))
  expect event_of(`Ann cuts scene "s"`) == :edits(0, :cut_scene("s"))
  expect event_of("Zoë goes offline") == :goes_offline(1)
  expect event_of("Zoë goes online") == :goes_online(1)
  expect event_of("Ann crashes") == :crashes(0)
  expect event_of("wait 12") == :wait(12)
  expect event_of("improvise 3") == :improvise(3)
  expect event_of("show") == :show
}

test "a script has to begin with its writers" {
  expect mistake_in(each("", "sync", "writers", "> One.")) == "1: {needs_writers}"
  expect mistake_in("writers Ann Ann") == "1: two writers are named Ann"
  expect mistake_in("writers sync") == "1: a writer can't be named sync"
  expect mistake_in("writers Ann\nsync\n> One.") == "3: the opening text has to come first"
}

test "a bad line is refused with its number" {
  for (line, message) in [
    ("writers Bo", "the writers have already been named"),
    ("Bo crashes", "no writer is named Bo"),
    ("Ann goes away", "expected offline or online"),
    ("Ann crashes twice", "expected the end of the line"),
    ("wait -1", "expected a count"),
    ("wait 99999999999999999999", "expected a count"),
    (`Ann erases a`, "expected some text in double quotes"),
    (`Ann erases ""`, "expected some text between the quotes"),
    (`Ann erases "a`, "expected a closing quote"),
    (`Ann erases "\n"`, "expected a quote or a backslash after the backslash"),
    (`Ann replaces "a" "b"`, "expected with"),
    (`Ann types "a"`, "expected before or after"),
    (`Ann moves scene "s" after "a"`, "expected scene"),
    (`Ann begins "s"`, "expected scene"),
    (`Ann begins scene "s" after "a"`, "expected before"),
    (`Ann cuts "s"`, "expected scene"),
    (`Ann cuts scene "s" after "a"`, "expected the end of the line"),
    ("> a\u{1b}[2J", "this line has a control character"),
  ] {
    expect mistake_in("writers Ann\n{line}") == "2: {message}"
  }
}

test "any line is either read or refused" (line: Text) {
  _ = mistake_in("writers Ann\n{each("", "Ann ", "Ann moves \"")}{line}")
}
