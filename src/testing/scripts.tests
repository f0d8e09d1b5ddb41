// Helpers for tests that play a script on the simulated network.
import ../network { Faults }
import ../script
import ../session { play }

const stormy = Faults { drop: 40, repeat: 40, crash: 30 }

// Returns the output without its last line, which counts the faults.
pub fn played(text: Str, faults: Faults = stormy, seed: Int = 1) -> Text {
  var output = ""
  play(script.parse(text), faults, seed, edit output)
  output.cut_text("Messages: ").0
}

// Plays a script, by default with the command's own options, and expects this on every writer's
// copy.
pub fn expect_copies(
  text: Str,
  page: [Str],
  rulings: [Str],
  traffic: Str,
  faults: Faults = Faults { drop: 20, repeat: 20, crash: 5 },
  seed: Int = 1,
) {
  var body =
    page.map(line => if line.starts_with("-- ") { "{line}\n\n" } else { "  {line}\n\n" }).join("")
  if not rulings.is_empty() {
    body.add(rulings.map(ruling => "Overruled: {ruling}\n").join("") + "\n")
  }

  story = script.parse(text)
  var output = ""
  play(story, faults, seed, edit output)
  expect output
    == story.names.map(name => "== {name}'s copy ==\n{body}").join("")
      + "The copies agree. Overruled edits: {rulings.size}.\nMessages: {traffic}\n"
}
