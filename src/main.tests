// These tests run the real main on a simulated machine.
import server/scenarios { CommandResult, run_command }

const example: [u8] = embed "../examples/claimed-twice.txt"
const example_story: [u8] = embed "../test/claimed-twice.out"

fn with_tool(scene: fn()) { scenarios.run(main, autostart: false, files: [], scene) }

// All that a successful run prints, apart from its count of messages.
fn story(arguments: Str, input: Str) -> Text {
  result = run_command(arguments, input: input)
  expect result.exit_code == 0 and result.stderr == ""
  result.stdout.cut_text("Network: ").0
}

test "the example tells the same story whatever the network does" (seed: Int) with scenarios {
  with_tool(() => {
    for faults in [
      "",
      "--loss 0 --repeats 0 --delay 1 --crashes 0",
      "--loss 70 --repeats 60 --delay 9 --crashes 30",
    ] {
      expect story("run - --seed={seed} {faults}", example.utf8_lossy()).bytes == example_story
    }
  })
}

test "the example is played if its lines end with CR alone" with scenarios {
  with_tool(() => {
    expect story("run -", example.utf8_lossy().replace("\n", "\r")).bytes == example_story
  })
}

const street = """
  technicians ann bob cy
  exchange 0101 0102
  pairs elm/1 elm/2
  houses mill forge

  """

test "a job that turns up after a ruling reopens the dispute" with scenarios {
  with_tool(() => {
    script = """
      job bob connect 0102 elm/1 forge
      observe ann elm/1 from nothing to nothing
      job ann connect 0101 elm/1 mill
      crash during job cy connect 0101 elm/2
      job cy disconnect 0101 elm/2
      sync bob ann
      show bob
      """

    expect story("run -", street + script) == """
      bob#1: connect 0102 elm/1 forge
      ann#1: observe elm/1 from nothing to nothing
      ann#2: connect 0101 elm/1 mill
      cy crashes while saving, and none of it is recorded
      cy's job is refused: it can't disconnect 0101 elm/2, as they aren't connected
      in sync: bob, ann

      What bob sees
      Lines:
        uncertain  0101? > (open)
        uncertain  0102? > (open)
      Set aside:
        ann#1  observe elm/1 from nothing to nothing
               clashes with bob#1; puts no line in doubt
        bob#1  connect 0102 elm/1 forge
               clashes with ann#1; puts 0102 in doubt
        ann#2  connect 0101 elm/1 mill
               clashes with bob#1; puts 0101 in doubt
      Inspect:
        0101   because of ann#2
        0102   because of bob#1
        elm/1  because of ann#1, bob#1, ann#2
        mill   because of ann#2
        forge  because of bob#1
      Spare:
        elm/2


      """
  })
}

fn refusal(message: Str) -> CommandResult {
  CommandResult { exit_code: 2, stderr: "wirepairs: {message}\n" }
}

test "bad input is refused before anything is played" with scenarios {
  with_tool(() => {
    expect run_command("run -", input: street + "show ann\nshow di\n")
      == refusal("line 6: there's no technician named di")
    expect run_command("run x") == refusal("\"x\": no such file or folder")
    expect run_command("run - --loss 100") == refusal("--loss: has to be from 0 to 99 (see --help)")
    for delay in [0, Int.max_value()] {
      expect run_command("simulate --delay {delay}")
        == refusal("--delay: has to be from 1 to 100 (see --help)")
    }
  })
}

test "a terminal can't be named (open) or >" with scenarios {
  with_tool(() => {
    start = "technicians ann\nexchange 0101\n"
    open_house = "pairs elm/1\nhouses (open)\nwired 0101 elm/1 (open)\nshow ann\n"
    expect run_command("run -", input: start + open_house)
      == refusal("line 4: \"(open)\" can't be a name")
    expect run_command("run -", input: start + "pairs elm/1 > oak/1\nhouses mill\nshow ann\n")
      == refusal("line 3: \">\" can't be a name")
  })
}

test "a simulated day passes its checks, and an inspection leaves nothing in doubt" (seed: Int)
    with scenarios {
  with_tool(() => {
    told = story("simulate --seed={seed} --lines 7 --visits 25 --crashes 10 --inspect", "")
    expect told.count("\nChecked: ") == 2

    (_, some(inspected)) =
      told.cut_text("After the inspection") else panic("there was an inspection")
    expect inspected.contains("Inspect: none") and not inspected.contains("uncertain")
  })
}

test "a seed repeats its day, and one technician alone never clashes" with scenarios {
  with_tool(() => {
    expect run_command("simulate --seed 5") == run_command("simulate --seed 5")
    expect story("simulate --seed 5", "") != story("simulate --seed 6", "")
    expect story("simulate --offline 100", "").contains("clashes with")
    expect story("simulate --technicians 1 --visits 50", "").contains("Set aside: none")
  })
}
