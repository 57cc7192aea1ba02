// What a device keeps when it crashes.
import server/scenarios
import ../main { story, with_tool }

test "a crash keeps all of an order or none, and doesn't get it past a refusal" with scenarios {
  with_tool(() => {
    script = """
      technicians ann
      exchange 0101 0102 0103
      pairs elm/1 elm/2 elm/3 elm/4
      houses mill forge inn
      wired 0101 elm/1 mill
      wired 0102 elm/2 forge
      serves 0101 mill
      serves 0102 forge
      crash during order ann 0103 to mill
      crash during job ann disconnect elm/1 mill
      crash during order ann 0103 to inn
      show ann
      """

    var kept = 0
    for seed in 0..40 {
      told = story("run - --seed {seed}", script)
      expect told.lines()[..4] == [
        "ann's order is refused: mill is ordered for 0101",
        "ann crashes and restarts",
        "ann's job is refused: it would cut 0101 off from mill",
        "ann crashes and restarts",
      ]

      if told.contains("all of it is recorded\nann#1: order 0103 to inn\n") {
        expect told.contains("Troubles:\n  cut off  0103  should reach inn, stops at 0103\n")
        kept += 1
      } else {
        expect told.contains("none of it is recorded") and told.contains("Troubles: none")
      }
    }

    expect 0 < kept < 40
  })
}
