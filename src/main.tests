// These tests run the real main on a simulated machine.
import server/scenarios { CommandResult, run_command, start_command }

const lighthouse: [u8] = embed "../examples/lighthouse.txt"
const train: [u8] = embed "../examples/train.txt"
const scenes: [u8] = embed "../examples/scenes.txt"

fn with_tool(check: fn()) {
  scenarios.run(main, autostart: false, () => {
    scenarios.write_file("story", lighthouse)
    check()
  })
}

const merged = """
    Mira climbed the lighthouse stairs, two at a time.

    "You came back," whispered Tom.

    The storm reached the island at dusk.

    Years before, they had parted on the pier. Neither had waved.

  Overruled: Bo's move of
  """

test "the example in README.md prints what it shows" with scenarios {
  with_tool(() => {
    scenarios.write_file("story", train)
    page = "  \"Run,\" she whispered.\n\n  The storm came at dusk.\n\n  The lamp went out.\n\n"
      + "Overruled: Bo's move of [\"Run,\" she whispered.] (line 10), "
      + "because it overlaps Ann's move of [\"Run,\" she said.] (line 8).\n\n"
    expect run_command("story") == CommandResult {
      exit_code: 0,
      stdout: "== Ann's copy ==\n{page}== Bo's copy ==\n{page}"
        + "The copies agree. Overruled edits: 1.\n"
        + "Messages: 5 sent, 0 dropped, 2 repeated. Crashes: 0. Ticks: 13.\n",
    }
  })
}

test "the example's dialogue follows its scene, and the overlapping move is reported"
    with scenarios {
  with_tool(() => {
    run = run_command("story {each("", "--seed 7", "--drop 90 --repeat 90 --crash 90")}")
    expect run.exit_code == 0
    expect run.stdout.count(merged) == 3
    expect run.stdout.contains("The copies agree. Overruled edits: 1.\n")
  })
}

test "the example's scene moves with its new piece and its closing line" with scenarios {
  with_tool(() => {
    scenarios.write_file("story", scenes)
    run = run_command("story")
    expect run.exit_code == 0
    expect run.stdout.count("For Mira.\n\n-- Pier --\n") == 3
    expect run.stdout.count("on the pier.\n\n-- The Promise --\n") == 3
    expect run.stdout.count("he lied.\n\n-- Storm --\n") == 3
    expect run.stdout.count("Overruled: Cy's move of scene [Pier]") == 3
  })
}

test "the options choose the faults, and a seed repeats a run" with scenarios {
  with_tool(() => {
    expect run_command("story --seed 2") == run_command("story --seed 2")
    expect run_command("story --seed 2") != run_command("story --seed 3")
    expect run_command("story --drop 0 --repeat 0 --crash 0").stdout
      .contains(" sent, 0 dropped, 0 repeated. Crashes: 1.")
    expect run_command("story --drop 100").exit_code == 2
  })
}

test "a mistake exits with 1, after what was shown before it" with scenarios {
  with_tool(() => {
    expect run_command("", input: "writers Ann\n> Hi.\nshow\nAnn erases \"Ho\"") == CommandResult {
      exit_code: 1,
      stdout: "== Ann's copy at line 3 ==\n  Hi.\n\n",
      stderr: "scenes: line 4: no paragraph of Ann's copy has \"Ho\"\n",
    }

    expect run_command("", input: "writers Ann\nshow\nwait")
      == CommandResult { exit_code: 1, stderr: "scenes: line 3: expected a count\n" }
  })
}

test "a script in a file shows the copies apart, and then merged" with scenarios {
  with_tool(() => {
    scenarios.write_file(
      "story.txt",
      """
        # Bo polishes the dialogue on a train.
        writers Ann Bo

        > The storm came at dusk.
        > "Run," she said.

        Bo goes offline
        Ann moves "Run" before "storm"
        Bo replaces "\\"Run,\\"" with "\\"Hide,\\""
        sync
        show
        """,
    )
    storm = "  The storm came at dusk.\n\n"
    (run, hide) = ("  \"Run,\" she said.\n\n", "  \"Hide,\" she said.\n\n")
    expect run_command("story.txt") == CommandResult {
      exit_code: 0,
      stdout: "== Ann's copy at line 11 ==\n{run}{storm}"
        + "== Bo's copy at line 11, offline ==\n{storm}{hide}"
        + "== Ann's copy ==\n{hide}{storm}== Bo's copy ==\n{hide}{storm}"
        + "The copies agree. Overruled edits: 0.\n"
        + "Messages: 12 sent, 5 dropped, 0 repeated. Crashes: 0. Ticks: 38.\n",
    }
  })
}

test "a phrase doesn't match part of an emoji, and one that's there twice is a mistake"
    with scenarios {
  with_tool(() => {
    input = """
      writers Ann
      > Mira \u{1f469}\u{200d}\u{1f4bb} wrote to \u{1f469} and wrote again.
      Ann replaces "\u{1f469}" with "Sue"
      show
      Ann erases "wrote"
      """
    expect run_command("", input: input) == CommandResult {
      exit_code: 1,
      stdout: "== Ann's copy at line 4 ==\n"
        + "  Mira \u{1f469}\u{200d}\u{1f4bb} wrote to Sue and wrote again.\n\n",
      stderr: "scenes: line 5: Ann's copy has \"wrote\" more than once, so quote more of it\n",
    }
  })
}

test "a fault that would always happen is refused" with scenarios {
  with_tool(() => {
    run = run_command("--drop 100", input: "writers Ann Bo\n> Dusk fell.\n")
    expect run.exit_code == 2 and run.stdout.is_empty() and run.stderr.contains("drop")
  })
}

test "a script that can't be read exits with 2" with scenarios {
  with_tool(() => {
    expect run_command("x")
      == CommandResult { exit_code: 2, stderr: "scenes: \"x\": no such file or folder\n" }
    scenarios.write_file("bad", [u8(0xff)])
    expect run_command("bad")
      == CommandResult { exit_code: 2, stderr: "scenes: the script isn't UTF-8\n" }
  })
}

test "a reader that goes away ends the tool with 141" with scenarios {
  with_tool(() => {
    process = start_command("story")
    process.close_output()
    expect process.wait_for_exit(1m) == 141
  })
}
