// scenes [SCRIPT] [--seed N] [--drop N] [--repeat N] [--crash N]
//
// This is the only module that reads or prints anything.
import cli
import io
import system
import ./network { Faults, Percent }
import ./script
import ./session

// Plays a script in which several writers edit one chapter over an unreliable network. Then it
// prints each writer's copy, and the moves that were overruled. With no SCRIPT, it reads standard
// input.
data Options {
  script: cli.File?,
  seed: Int = 1,         // the same seed gives the same run
  drop: Percent = 20,    // percent of messages that are lost
  repeat: Percent = 20,  // percent of messages that arrive twice
  crash: Percent = 5,    // percent of saves in which the device crashes
}

Options is cli.Cli { script as "SCRIPT" }

fn report_error(exit_code: u8, message: Str) -> u8 {
  io.report(exit_code, "scenes: {system.unquoted_line(message)}")
}

// Returns the mistake that stopped the script, if there was one.
fn play(text: Str, options: Options, edit output: Text) -> script.Mistake? {
  faults = Faults { drop: options.drop, repeat: options.repeat, crash: options.crash }
  session.play(script.parse(text), faults, options.seed, edit output) catch mistake {
    return mistake
  }

  none
}

fn main() -> u8 {
  options = cli.read<Options>("scenes") catch e { return cli.report(e) }
  bytes = io.reader_or_stdin(options.script?.path()).read_all() catch e {
    return report_error(2, "{e}")
  }

  text = bytes.utf8() else return report_error(2, "the script isn't UTF-8")

  var output = ""
  mistake = play(text, options, edit output)
  io.with_stdout(add => add(output)) catch e {
    return report_error(3, "the output is incomplete: {e.text()}")
  }

  if mistake is some(it) { report_error(1, "line {it.line}: {it.message}") } else { 0 }
}
