import ./script
import ./testing/scripts { expect_copies, played }

test "a script without waits has one outcome, whatever the faults" (faults: Faults, seed: Int) {
  text = """
    writers Ann Bo
    > Dusk.
    > Run, she said.
    > Dawn.
    Bo goes offline
    Ann moves "Run" through "Dawn" before "Dusk"
    Bo replaces "said" with "whispered"
    Bo moves "Run" after "Dawn"
    Bo crashes
    sync
    show
    """
  ruling = `Overruled: Bo's move of [Run, she whispered.] (line 8), because it overlaps `
    + `Ann's move of [Run, she said.] through [Dawn.] (line 6).`
  merged = "  Run, she whispered.\n\n  Dawn.\n\n  Dusk.\n\n{ruling}\n\n"
  expect played(text, faults, seed)
    == "== Ann's copy at line 11 ==\n  Run, she said.\n\n  Dawn.\n\n  Dusk.\n\n"
      + "== Bo's copy at line 11, offline ==\n  Dusk.\n\n  Dawn.\n\n  Run, she whispered.\n\n"
      + "== Ann's copy ==\n{merged}== Bo's copy ==\n{merged}"
      + "The copies agree. Overruled edits: 1.\n"
}

test "each reason for overruling is explained" {
  opening = "writers Ann Bo\n> A\n> B\n> C\n> D\n"
  expect played("{opening}Ann joins \"A\"\nBo moves \"B\" after \"D\"").contains(
    `Overruled: Ann's join of [A] and [B] (line 6), because another edit keeps the two apart.`
  )

  cycle = "Ann moves \"A\" through \"B\" after \"C\"\nBo moves \"C\" through \"D\" after \"A\""
  expect played(opening + cycle).contains(
    `Bo's move of [C] through [D] (line 7), because another move put its destination inside it.`
  )
}

test "lines added at a scene's top and end go with it" {
  text = """
    writers Ann Bo
    scene "Storm"
    > The storm came at dusk.
    scene "Pier"
    > They had parted on the Pier.
    > "Will you write?"
    scene "Dawn"
    > Morning came.
    Bo goes offline
    Ann moves scene "Pier" before scene "Storm"
    Bo writes "\\"Every day,\\" he lied." after "write?"
    Bo writes "It was June." before "Pier"
    Bo replaces "parted" with "kissed"
    """
  page = [
    "-- Pier --",
    "It was June.",
    "They had kissed on the Pier.",
    "\"Will you write?\"",
    "\"Every day,\" he lied.",
    "-- Storm --",
    "The storm came at dusk.",
    "-- Dawn --",
    "Morning came.",
  ]
  expect_copies(text, page, [], "9 sent, 1 dropped, 2 repeated. Crashes: 1. Ticks: 29.")
}

test "a paragraph moved into a moving scene goes with it, and one moved out stays out" {
  text = """
    writers Ann Bo Cy
    > For Mira.
    scene "Storm"
    > Rain fell.
    > Gulls cried.
    scene "Pier"
    > Tom waited.
    > The lamp went out.
    scene "Dawn"
    > Morning came.
    Ann moves "Gulls" in scene "Pier"
    Bo moves "lamp" before "Morning"
    Cy moves scene "Pier" before scene "Storm"
    """
  page = [
    "For Mira.", "-- Pier --", "Tom waited.", "Gulls cried.", "-- Storm --", "Rain fell.",
    "-- Dawn --", "The lamp went out.", "Morning came.",
  ]
  expect_copies(text, page, [], "15 sent, 1 dropped, 3 repeated. Crashes: 0. Ticks: 12.")
}

test "a scene's end travels with it, though its last paragraph has crossed a heading" {
  text = """
    writers Ann Bo Cy
    scene "Storm"
    > Rain fell.
    > A knock came.
    scene "Pier"
    > Tom waited.
    scene "Dawn"
    > Morning came.
    Ann moves "knock" before "Tom"
    Bo moves scene "Storm" after scene "Pier"
    Cy writes "Wind rose." after "knock"
    """
  page = [
    "-- Pier --", "A knock came.", "Tom waited.", "-- Storm --", "Rain fell.", "Wind rose.",
    "-- Dawn --", "Morning came.",
  ]
  expect_copies(text, page, [], "15 sent, 1 dropped, 3 repeated. Crashes: 0. Ticks: 12.")
}

test "a scene move overrules the move of a piece, whose heading parts a join" {
  text = """
    writers Ann Bo Cy
    scene "Storm"
    > Rain fell.
    > A knock came.
    scene "Pier"
    > Tom waited.
    scene "Dawn"
    > Morning came.
    Ann begins scene "Visitor" before "knock"
    Ann moves scene "Visitor" after scene "Pier"
    Bo moves scene "Storm" after scene "Dawn"
    Cy joins "Rain"
    """
  page = [
    "-- Pier --", "Tom waited.", "-- Dawn --", "Morning came.", "-- Storm --", "Rain fell.",
    "-- Visitor --", "A knock came.",
  ]
  join = "Cy's join of [Rain fell.] and [A knock came.] (line 12), "
    + "because another edit keeps the two apart."
  move = "Ann's move of scene [Visitor] (line 10), "
    + "because it overlaps Bo's move of scene [Storm] (line 11)."
  expect_copies(text, page, [join, move], "20 sent, 2 dropped, 3 repeated. Crashes: 1. Ticks: 21.")
}

test "new scenes go after the last, though a cowriter has moved that one" {
  text = """
    writers Ann Bo
    scene "Storm"
    > Rain fell.
    scene "Pier"
    > Tom waited.
    Ann moves scene "Pier" before scene "Storm"
    Bo writes "The ferry left."
    Bo begins scene "Dawn"
    Bo writes "Morning came." in scene "Dawn"
    Bo begins scene "Epilogue"
    """
  page = [
    "-- Pier --", "Tom waited.", "The ferry left.", "-- Storm --", "Rain fell.", "-- Dawn --",
    "Morning came.", "-- Epilogue --",
  ]
  expect_copies(text, page, [], "10 sent, 2 dropped, 0 repeated. Crashes: 1. Ticks: 21.")
}

test "the second of two headings with one title is numbered, and can be moved by that name" {
  text = """
    writers Ann Bo
    > Rain fell.
    > Tom waited.
    > Morning came.
    Ann begins scene "Later" before "Morning"
    Bo begins scene "Later" before "Tom"
    sync
    Ann moves scene "Later (2)" after scene "Later"
    """
  page = ["Rain fell.", "-- Later --", "Morning came.", "-- Later (2) --", "Tom waited."]
  expect_copies(text, page, [], "10 sent, 1 dropped, 2 repeated. Crashes: 0. Ticks: 17.")
}

test "a join across a heading is a mistake" {
  text = """
    writers Ann Bo
    scene "Storm"
    > Rain fell.
    scene "Pier"
    > Tom waited.
    Ann joins "Rain"
    """
  expect played(text) fails Mistake {
    line: 6,
    message: "that would reach across a heading in Ann's copy",
  }
}

test "a writer can only name a scene that has reached their copy" {
  text = """
    writers Ann Bo
    scene "Storm"
    > Rain fell.
    Ann begins scene "Dawn"
    Bo moves scene "Dawn" before scene "Storm"
    """
  expect played(text) fails Mistake { line: 5, message: `Bo's copy has no scene "Dawn"` }
}

test "a scene move is reported by the title that its writer saw, shortened if it's long" {
  text = """
    writers Ann Bo
    scene "The night that the storm reached the island"
    > One.
    > Two.
    scene "Dawn"
    Ann begins scene "Later"
    Ann moves scene "The night that the storm reached the island" after scene "Dawn"
    Bo begins scene "Later" before "Two"
    Bo moves scene "Later" after scene "Dawn"
    """
  expect played(text).ends_with("""
    -- Later (2) --

      Two.

    -- Later --

    Overruled: Bo's move of scene [Later] (line 9), because it overlaps Ann's move of scene [The night that the storm re…] (line 7).

    The copies agree. Overruled edits: 1.

    """)
}

test "each mistake about scenes is explained" {
  opening = "writers Ann\n> A\nscene \"s\"\n> B\n> C\n"
  for (step, message) in [
    (`Ann begins scene "s"`, `Ann's copy already has a scene "s"`),
    (`Ann writes "x" in scene "t"`, `Ann's copy has no scene "t"`),
    (
      `Ann begins scene "t" before "B"`,
      "that paragraph is already directly under a heading in Ann's copy",
    ),
    (`Ann moves "A" through "B" after "C"`, "that would reach across a heading in Ann's copy"),
    (`Ann moves scene "s" after scene "s"`, "that's where the scene already is in Ann's copy"),
  ] {
    said = played(opening + step) catch mistake { mistake.message }
    expect said == message
  }
}

test "a heading prints unindented, even if its scene is empty" {
  expect played("writers Ann\n> A\nscene \"s\"\nscene \"t\"\n> B\n> C\nscene \"u\"").starts_with(
    "== Ann's copy ==\n  A\n\n-- s --\n\n-- t --\n\n  B\n\n  C\n\n-- u --\n\nThe copies agree."
  )
}

test "a scene is cut while a cowriter edits its neighbors" {
  text = """
    writers Ann Bo
    scene "Storm"
    > The storm came at dusk.
    scene "Pier"
    > They had parted in June.
    > "Will you write?"
    scene "Dawn"
    > Morning came.
    Bo goes offline
    Ann cuts scene "Pier"
    Bo replaces "dusk" with "noon"
    Bo writes "Gulls cried." before "Morning"
    """
  page = ["-- Storm --", "The storm came at noon.", "-- Dawn --", "Gulls cried.", "Morning came."]
  expect_copies(text, page, [], "5 sent, 0 dropped, 2 repeated. Crashes: 0. Ticks: 13.")
}

test "a cut scene's title is free, and the last scene is the last that remains" {
  text = """
    writers Ann Bo
    scene "Storm"
    > The storm came at dusk.
    scene "Pier"
    > They had parted in June.
    > "Will you write?"
    Ann cuts scene "Pier"
    sync
    Bo writes "The lamp went out."
    Bo begins scene "Pier"
    Bo writes "She waited alone." in scene "Pier"
    Bo moves scene "Pier" before scene "Storm"
    """
  page = [
    "-- Pier --",
    "She waited alone.",
    "-- Storm --",
    "The storm came at dusk.",
    "The lamp went out.",
  ]
  expect_copies(text, page, [], "8 sent, 2 dropped, 1 repeated. Crashes: 0. Ticks: 12.")
}

test "an empty scene can be cut, and other titles stay as they are" {
  text = """
    writers Ann Bo
    scene "Pier"
    > They had parted in June.
    > "Will you write?"
    Ann begins scene "Promise" before "Will"
    Bo begins scene "Promise" before "Will"
    sync
    Ann begins scene "Coda"
    Bo begins scene "Coda"
    Bo writes "He never did." in scene "Coda"
    sync
    Bo cuts scene "Promise (2)"
    Ann cuts scene "Coda"
    """
  page = [
    "-- Pier --",
    "They had parted in June.",
    "-- Promise --",
    `"Will you write?"`,
    "-- Coda (2) --",
    "He never did.",
  ]
  expect_copies(text, page, [], "20 sent, 3 dropped, 1 repeated. Crashes: 0. Ticks: 32.")
}

test "a scene that's cut twice and moved is just cut" {
  text = """
    writers Ann Bo Cy
    scene "Storm"
    > The storm came at dusk.
    scene "Pier"
    > They had parted in June.
    > "Will you write?"
    scene "Dawn"
    > Morning came.
    Ann cuts scene "Pier"
    Bo moves scene "Pier" before scene "Storm"
    Cy cuts scene "Pier"
    """
  page = ["-- Storm --", "The storm came at dusk.", "-- Dawn --", "Morning came."]
  expect_copies(text, page, [], "15 sent, 1 dropped, 3 repeated. Crashes: 0. Ticks: 12.")
}

test "a scene lands where the cut one stood, and an overruled move stays reported" {
  text = """
    writers Ann Bo
    scene "Pier"
    > They had parted in June.
    > "Will you write?"
    scene "Storm"
    > The storm came at dusk.
    scene "Night"
    > Nobody slept.
    scene "Dawn"
    > Morning came.
    Ann moves scene "Pier" after scene "Storm"
    Bo moves scene "Pier" after scene "Dawn"
    sync
    Ann cuts scene "Pier"
    Bo moves scene "Dawn" after scene "Pier"
    """
  page = [
    "-- Storm --",
    "The storm came at dusk.",
    "-- Dawn --",
    "Morning came.",
    "-- Night --",
    "Nobody slept.",
  ]
  move = "Bo's move of scene [Pier] (line 12), "
    + "because it overlaps Ann's move of scene [Pier] (line 11)."
  expect_copies(text, page, [move], "12 sent, 1 dropped, 2 repeated. Crashes: 0. Ticks: 19.")
}

test "cut text stays cut through crashes and repeated messages" {
  text = """
    writers Ann Bo
    > For Mira.
    scene "Pier"
    > They had parted in June.
    > "Will you write?"
    Bo splits before "in June"
    Bo joins "June"
    sync
    Ann cuts scene "Pier"
    Ann crashes
    sync
    Bo crashes
    Bo writes "And for June."
    Bo types ", always" after "June"
    """
  page = ["For Mira.", "And for June, always."]
  faults = Faults { drop: 40, repeat: 60, crash: 20 }
  expect_copies(
    text,
    page,
    [],
    "19 sent, 6 dropped, 9 repeated. Crashes: 3. Ticks: 52.",
    faults,
    seed: 3,
  )
}

test "a cut scene's title is unknown" {
  text = """
    writers Ann Bo
    scene "Storm"
    > The storm came at dusk.
    scene "Pier"
    > They had parted in June.
    > "Will you write?"
    Ann cuts scene "Pier"
    sync
    Bo cuts scene "Pier"
    """
  expect played(text) fails Mistake { line: 9, message: `Bo's copy has no scene "Pier"` }
}

test "the scenes on either side of a cut one are neighbors" {
  text = """
    writers Ann Bo
    scene "Storm"
    > The storm came at dusk.
    scene "Pier"
    > They had parted in June.
    > "Will you write?"
    scene "Dawn"
    > Morning came.
    Ann cuts scene "Pier"
    Ann moves scene "Dawn" after scene "Storm"
    """
  expect played(text) fails Mistake {
    line: 10,
    message: "that's where the scene already is in Ann's copy",
  }
}

test "a chapter can start empty" {
  expect played("writers Ann") == "== Ann's copy ==\n\nThe copies agree. Overruled edits: 0.\n"
  expect played("writers Ann\nAnn writes \"Hi.\"").starts_with("== Ann's copy ==\n  Hi.\n\n")
}

test "a writer can only quote what has reached their copy" {
  typing = "writers Ann Bo\nAnn writes \"Hi.\"\n"
  expect played("{typing}Bo erases \"Hi\"") fails Mistake {
    line: 3,
    message: "no paragraph of Bo's copy has \"Hi\"",
  }

  expect played("{typing}sync\nBo erases \"Hi\"").starts_with("== Ann's copy ==\n  .\n\n")
  expect played("{typing}wait 500\nBo erases \"Hi\"").starts_with("== Ann's copy ==\n  .\n\n")
}

test "writers who all edit at once, through faults and time offline, end with one text" (
  faults: Faults,
  seed: Int,
) {
  text = """
    writers Ann Bo Cy
    > It was late.
    > The rain fell.
    improvise 10
    Bo goes offline
    improvise 15
    Bo goes online
    Cy goes offline
    improvise 15
    """
  output = played(text, faults, seed).cut_text("The copies agree.").0
  copies = output.split_text("== ")[1..].map(section => section.cut('\n').1)
  expect copies.size == 3
  expect copies[1] == copies[0] and copies[2] == copies[0]
}

test "cut text never comes back, whatever the faults" (faults: Faults, seed: Int) {
  text = """
    writers Ann Bo Cy
    > Dusk.
    scene "Pier"
    > They parted.
    Ann cuts scene "Pier"
    Bo moves "parted" before "Dusk"
    Cy splits before "parted"

    """
  output = played(text + "Ann crashes\nshow\nwait 5\nshow\n".repeat(5), faults, seed)
  for section in output.split_text("== ")[1..] {
    (title, page) = section.cut_text("The copies agree.").0.cut('\n')
    if title.starts_with("Ann") or not title.contains("at line") { expect page == "  Dusk.\n\n" }
  }
}

test "a paragraph written before a leftover stays with it when its scene has moved" {
  text = """
    writers Ann Bo
    scene "Storm"
    > The storm came.
    scene "Pier"
    > They had parted.
    scene "Dawn"
    > Morning came.
    Bo goes offline
    Ann cuts scene "Pier"
    Ann moves scene "Storm" after scene "Dawn"
    Bo writes "Second, he waved." before "They had"
    Bo writes "First, he came." before "Second"
    """
  page = [
    "-- Dawn --", "Morning came.", "-- Storm --", "The storm came.", "First, he came.",
    "Second, he waved.",
  ]
  expect_copies(text, page, [], "9 sent, 1 dropped, 2 repeated. Crashes: 1. Ticks: 29.")
}

test "a paragraph written before a leftover is directly above it" {
  text = """
    writers Ann Bo Cy
    scene "Storm"
    > The storm came.
    scene "Pier"
    > They had parted.
    Ann goes offline
    Bo writes "Second, he waved." before "They had"
    sync
    Bo goes offline
    Ann cuts scene "Pier"
    Ann goes online
    sync
    Ann writes "Thunder." before "Second"
    Bo types " twice" after "waved"
    Bo writes "First, he came." before "Second"
    """
  page = "  The storm came.\n\n  Thunder.\n\n  First, he came.\n\n  Second, he waved twice.\n\n"
  expect played(text).ends_with("-- Storm --\n\n{page}The copies agree. Overruled edits: 0.\n")
}

test "a paragraph written after a leftover follows it into a scene divided from the cut one" {
  text = """
    writers Ann Bo Cy
    scene "Storm"
    > The storm came.
    scene "Pier"
    > They had parted.
    > He waved.
    Ann goes offline
    Ann begins scene "Farewell" before "He waved"
    Bo cuts scene "Pier"
    Cy writes "Will you write?" after "He waved"
    sync
    Cy writes "I will, she said." after "Will you write?"
    """
  page = [
    "-- Storm --", "The storm came.", "-- Farewell --", "Will you write?", "I will, she said.",
  ]
  expect_copies(text, page, [], "22 sent, 2 dropped, 2 repeated. Crashes: 1. Ticks: 37.")
}

test "a paragraph written between leftovers takes them to its scene, which has moved" {
  text = """
    writers Ann Bo Cy
    scene "Storm"
    > The storm came.
    scene "Pier"
    > They had parted.
    scene "Dawn"
    > Morning came.
    Cy goes offline
    Ann cuts scene "Pier"
    Bo writes "Gulls cried." in scene "Pier"
    Bo writes "Nets dried." in scene "Pier"
    sync
    Cy moves scene "Storm" after scene "Dawn"
    Ann writes "Rain fell." after "Gulls"
    """
  page = [
    "-- Dawn --", "Morning came.", "-- Storm --", "The storm came.", "Gulls cried.", "Rain fell.",
    "Nets dried.",
  ]
  expect_copies(text, page, [], "32 sent, 5 dropped, 2 repeated. Crashes: 2. Ticks: 44.")
}

test "a scene added where the last was cut is below what a cowriter has divided from that" {
  text = """
    writers Bo Ann
    > One.
    scene "Pier"
    > Two.
    > Three.
    Ann cuts scene "Pier"
    Ann types " Go." after "One."
    Ann begins scene "End"
    Bo begins scene "Storm" before "One"
    Bo begins scene "Boat" before "Three"
    Bo moves scene "Storm" before scene "Boat"
    """
  page = ["-- Storm --", "One. Go.", "-- Boat --", "-- End --"]
  expect_copies(text, page, [], "9 sent, 1 dropped, 0 repeated. Crashes: 1. Ticks: 13.")
}

test "a phrase doesn't match a letter without its accent" {
  text = "writers Ann\n> The {each("cafe\u{301}", "caf\u{e9}")} shut.\nAnn splits after \"cafe\""
  expect played(text) fails Mistake { line: 3, message: `no paragraph of Ann's copy has "cafe"` }
}

test "a paragraph moved after a leftover takes it to its scene, which has moved" {
  text = """
    writers Ann Bo Cy
    scene "Storm"
    > The storm came.
    scene "Pier"
    > They had parted.
    scene "Dawn"
    > Morning came.
    > Wind rose.
    Cy goes offline
    Ann cuts scene "Pier"
    Bo writes "Gulls cried." in scene "Pier"
    sync
    Cy moves scene "Storm" after scene "Dawn"
    Ann moves "Wind" after "Gulls"
    """
  page = [
    "-- Dawn --", "Morning came.", "-- Storm --", "The storm came.", "Gulls cried.", "Wind rose.",
  ]
  expect_copies(text, page, [], "22 sent, 1 dropped, 2 repeated. Crashes: 0. Ticks: 27.")
}
