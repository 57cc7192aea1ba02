// What a device keeps when it crashes.
import server/scenarios
import ../main { output, story, with_tool }

test "a crash keeps all of an order or none, and doesn't get it past a refusal" with scenarios {
  with_tool(() => {
    script = """
      technicians ann
      exchange 0101 0102 0103
      pairs elm/1 elm/2 elm/3 elm/4
      houses mill forge inn
      wired 0101 elm/1 mill
      wired 0102 elm/2 forge
      serves 0101 mill
      serves 0102 forge
      crash during order ann 0103 to mill
      crash during job ann disconnect elm/1 mill
      crash during order ann 0103 to inn
      show ann
      """

    var kept = 0
    for seed in 0..40 {
      told = story("run - --seed {seed}", script)
      expect told.lines()[..4] == [
        "ann's order is refused: mill is ordered for 0101",
        "ann crashes and restarts",
        "ann's job is refused: it would cut 0101 off from mill",
        "ann crashes and restarts",
      ]

      if told.contains("all of it is recorded\nann#1: order 0103 to inn\n") {
        expect told.contains("Troubles:\n  cut off  0103  should reach inn, stops at 0103\n")
        kept += 1
      } else {
        expect told.contains("none of it is recorded") and told.contains("Troubles: none")
      }
    }

    expect 0 < kept < 40
  })
}

test "synced work outlives crashes, and is passed on over a harsh network" with scenarios {
  with_tool(() => {
    script = """
      technicians ann bob cy
      exchange 0101
      pairs elm/1
      houses mill
      job ann connect 0101 elm/1 mill
      sync ann bob
      show cy
      crash bob
      sync cy bob
      crash cy
      show cy

      """

    faults = "--seed 3 --loss 70 --repeats 50 --delay 9 --crashes 30"
    expect output("{faults} run -", script) == """
      ann#1: connect 0101 elm/1 mill
      in sync: ann, bob

      What cy sees
      Lines:
        certain  0101 > (open)
      Set aside: none
      Inspect: none
      Spare:
        elm/1

      bob crashes and restarts
      in sync: cy, bob
      cy crashes and restarts

      What cy sees
      Lines:
        certain  0101 > elm/1 > mill
      Set aside: none
      Inspect: none
      Spare: none

      Network: 48 messages, 33 lost, 8 repeated; 118 crashes

      """
  })
}

test "a crash during a job is told as a refusal, a loss or a record" with scenarios {
  with_tool(() => {
    script = """
      technicians ann
      exchange 0101 0102
      pairs elm/1 elm/2 elm/3
      houses mill inn
      wired 0101 elm/1 mill
      serves 0101 mill
      crash during job ann disconnect elm/1 mill
      crash during job ann disconnect 0101 elm/1 mill, connect 0101 elm/2 mill
      crash during job ann connect 0102 elm/3 inn
      order ann 0102 to inn
      show ann

      """

    expect output("--seed 158 run -", script) == """
      ann's job is refused: it would cut 0101 off from mill
      ann crashes and restarts
      ann crashes while saving, and none of it is recorded
      ann crashes while saving, but all of it is recorded
      ann#1: connect 0102 elm/3 inn
      ann#2: order 0102 to inn

      What ann sees
      Lines:
        certain  0101 > elm/1 > mill
        certain  0102 > elm/3 > inn
      Troubles: none
      Set aside: none
      Inspect: none
      Spare:
        elm/2

      Network: 0 messages, 0 lost, 0 repeated; 3 crashes

      """
  })
}
