// The command line. This is the only module that reads or prints anything.
import cli
import io
import system
import ./crews { Conditions }
import ./network { Delay, Faults, Loss, Percent }
import ./playing
import ./scripts
import ./simulating { Plan }

// Merges technicians' records of telephone wiring over a simulated, unreliable network.
data Options {
  seed: Int = 1,          // decides every fault and random choice
  loss: Loss = 20,        // the chance that a message is lost
  repeats: Percent = 10,  // the chance that a message arrives twice
  delay: Delay = 4,       // the longest that a message takes
  crashes: Percent = 2,   // the chance of a crash in each tick online, or each save in simulate
  command: Command,
}

type Command =
  | run(script: cli.FileOrDash)  // play a script of jobs, observations, orders, syncs and crashes
  | simulate(Plan)               // make up a day's work, and check the merge against the real wires

Options is cli.Cli {
  loss as "--loss PERCENT"
  repeats as "--repeats PERCENT"
  delay as "--delay TICKS"
  crashes as "--crashes PERCENT"
  command as "COMMAND"
}

fn Options.conditions(self) -> Conditions {
  faults = Faults { loss: @loss, repeats: @repeats, max_delay: @delay }
  Conditions { seed: @seed, faults, crashes: @crashes }
}

fn complain(exit_code: u8, message: Str) -> u8 {
  io.report(exit_code, "wirepairs: {system.unquoted_line(message)}")
}

fn print(output: Str) -> u8 {
  io.with_stdout(add => add(output)) catch e { return complain(3, "output was lost: {e}") }
  0
}

fn run(path: Path?, conditions: Conditions) -> u8 {
  contents = io.reader_or_stdin(path).read_all() catch e { return complain(2, "{e}") }
  text = contents.utf8() else return complain(2, "the script isn't UTF-8")
  script = scripts.parse(text.trim_prefix("\u{feff}")) catch e {
    return complain(2, "line {e.line_number}: {e.message}")
  }

  print(playing.play(script, conditions))
}

fn simulate_day(plan: Plan, conditions: Conditions) -> u8 {
  outcome = simulating.simulate_day(plan, conditions)
  exit_code = print(outcome.story)
  if outcome.is_sound { exit_code } else { complain(1, "a check failed, which is a bug") }
}

fn main() -> u8 {
  options = cli.read<Options>("wirepairs") catch e { return cli.report(e) }
  match options.command {
    :run(script) => run(script.path(), options.conditions())
    :simulate(plan) => simulate_day(plan, options.conditions())
  }
}
