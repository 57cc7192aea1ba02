// Runs the real main on a simulated machine. The tests here are of the command line and the
// example. Those in stories/ use the same helpers, and have a file for each group of rules.
import server/scenarios { CommandResult, run_command }

const example: [u8] = embed "../examples/claimed-twice.txt"
const example_story: [u8] = embed "../test/claimed-twice.out"

pub fn with_tool(scene: fn()) { scenarios.run(main, autostart: false, files: [], scene) }

// All that a successful run prints.
pub fn output(arguments: Str, input: Str) -> Text {
  result = run_command(arguments, input: input)
  expect result.exit_code == 0 and result.stderr == ""
  result.stdout
}

// The same, without its `Network:` line.
pub fn story(arguments: Str, input: Str) -> Text {
  output(arguments, input).cut_text("Network: ").0
}

// What a run gives for a bad script or option.
pub fn refusal(message: Str) -> CommandResult {
  CommandResult { exit_code: 2, stderr: "wirepairs: {message}\n" }
}

test "the example tells the same story whatever the network does" (seed: Int) with scenarios {
  with_tool(() => {
    for faults in [
      "",
      "--loss 0 --repeats 0 --delay 1 --crashes 0",
      "--loss 70 --repeats 60 --delay 9 --crashes 30",
    ] {
      expect story("run - --seed={seed} {faults}", example.utf8_lossy()).bytes == example_story
    }
  })
}

test "the example is played if its lines end with CR alone" with scenarios {
  with_tool(() => {
    expect story("run -", example.utf8_lossy().replace("\n", "\r")).bytes == example_story
  })
}

test "bad input is refused before anything is played" with scenarios {
  with_tool(() => {
    script = """
      technicians ann bob cy
      exchange 0101 0102
      pairs elm/1 elm/2
      houses mill forge
      show ann
      show di

      """

    expect run_command("run -", input: script) == refusal("line 6: there's no technician named di")
    expect run_command("run -", input: "technicians ann\npairs elm/1\nshow ann\npairs elm/2\n")
      == refusal("line 4: the district has to be described before anything happens in it")
    expect run_command("run x") == refusal("\"x\": no such file or folder")
    for arguments in ["run - --loss 100", "--loss 100 simulate"] {
      expect run_command(arguments) == refusal("--loss: has to be from 0 to 99 (see --help)")
    }

    for delay in [0, Int.max_value()] {
      expect run_command("simulate --delay {delay}")
        == refusal("--delay: has to be from 1 to 100 (see --help)")
    }
  })
}
