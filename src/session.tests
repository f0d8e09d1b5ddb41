// What a session prints, and how it explains mistakes.
import ./testing/scripts { played }

test "a script without waits has one outcome, whatever the faults" (faults: Faults, seed: Int) {
  text = """
    writers Ann Bo
    > Dusk.
    > Run, she said.
    > Dawn.
    Bo goes offline
    Ann moves "Run" through "Dawn" before "Dusk"
    Bo replaces "said" with "whispered"
    Bo moves "Run" after "Dawn"
    Bo crashes
    sync
    show
    """
  ruling = `Overruled: Bo's move of [Run, she whispered.] (line 8), because it overlaps `
    + `Ann's move of [Run, she said.] through [Dawn.] (line 6).`
  merged = "  Run, she whispered.\n\n  Dawn.\n\n  Dusk.\n\n{ruling}\n\n"
  expect played(text, faults, seed)
    == "== Ann's copy at line 11 ==\n  Run, she said.\n\n  Dawn.\n\n  Dusk.\n\n"
      + "== Bo's copy at line 11, offline ==\n  Dusk.\n\n  Dawn.\n\n  Run, she whispered.\n\n"
      + "== Ann's copy ==\n{merged}== Bo's copy ==\n{merged}"
      + "The copies agree. Overruled edits: 1.\n"
}

test "each reason for overruling is explained" {
  opening = "writers Ann Bo\n> A\n> B\n> C\n> D\n"
  expect played("{opening}Ann joins \"A\"\nBo moves \"B\" after \"D\"").contains(
    `Overruled: Ann's join of [A] and [B] (line 6), because another edit keeps the two apart.`
  )

  cycle = "Ann moves \"A\" through \"B\" after \"C\"\nBo moves \"C\" through \"D\" after \"A\""
  expect played(opening + cycle).contains(
    `Bo's move of [C] through [D] (line 7), because another move put its destination inside it.`
  )
}

test "a scene move is reported by the title that its writer saw, shortened if it's long" {
  text = """
    writers Ann Bo
    scene "The night that the storm reached the island"
    > One.
    > Two.
    scene "Dawn"
    Ann begins scene "Later"
    Ann moves scene "The night that the storm reached the island" after scene "Dawn"
    Bo begins scene "Later" before "Two"
    Bo moves scene "Later" after scene "Dawn"
    """
  expect played(text).ends_with("""
    -- Later (2) --

      Two.

    -- Later --

    Overruled: Bo's move of scene [Later] (line 9), because it overlaps Ann's move of scene [The night that the storm re…] (line 7).

    The copies agree. Overruled edits: 1.

    """)
}

test "each mistake about scenes is explained" {
  opening = "writers Ann\n> A\nscene \"s\"\n> B\n> C\n"
  for (step, message) in [
    (`Ann begins scene "s"`, `Ann's copy already has a scene "s"`),
    (`Ann writes "x" in scene "t"`, `Ann's copy has no scene "t"`),
    (
      `Ann begins scene "t" before "B"`,
      "that paragraph is already directly under a heading in Ann's copy",
    ),
    (`Ann moves "A" through "B" after "C"`, "that would reach across a heading in Ann's copy"),
    (`Ann moves scene "s" after scene "s"`, "that's where the scene already is in Ann's copy"),
  ] {
    said = played(opening + step) catch mistake { mistake.message }
    expect said == message
  }
}

test "a heading prints unindented, even if its scene is empty" {
  expect played("writers Ann\n> A\nscene \"s\"\nscene \"t\"\n> B\n> C\nscene \"u\"").starts_with(
    "== Ann's copy ==\n  A\n\n-- s --\n\n-- t --\n\n  B\n\n  C\n\n-- u --\n\nThe copies agree."
  )
}

test "a chapter can start empty" {
  expect played("writers Ann") == "== Ann's copy ==\n\nThe copies agree. Overruled edits: 0.\n"
  expect played("writers Ann\nAnn writes \"Hi.\"").starts_with("== Ann's copy ==\n  Hi.\n\n")
}

test "a writer can only quote what has reached their copy" {
  typing = "writers Ann Bo\nAnn writes \"Hi.\"\n"
  expect played("{typing}Bo erases \"Hi\"") fails Mistake {
    line: 3,
    message: "no paragraph of Bo's copy has \"Hi\"",
  }

  expect played("{typing}sync\nBo erases \"Hi\"").starts_with("== Ann's copy ==\n  .\n\n")
  expect played("{typing}wait 500\nBo erases \"Hi\"").starts_with("== Ann's copy ==\n  .\n\n")
}

test "writers who all edit at once, through faults and time offline, end with one text" (
  faults: Faults,
  seed: Int,
) {
  text = """
    writers Ann Bo Cy
    > It was late.
    > The rain fell.
    improvise 10
    Bo goes offline
    improvise 15
    Bo goes online
    Cy goes offline
    improvise 15
    """
  output = played(text, faults, seed).cut_text("The copies agree.").0
  copies = output.split_text("== ")[1..].map(section => section.cut('\n').1)
  expect copies.size == 3
  expect copies[1] == copies[0] and copies[2] == copies[0]
}

test "a phrase doesn't match a letter without its accent" {
  text = "writers Ann\n> The {each("cafe\u{301}", "caf\u{e9}")} shut.\nAnn splits after \"cafe\""
  expect played(text) fails Mistake { line: 3, message: `no paragraph of Ann's copy has "cafe"` }
}
