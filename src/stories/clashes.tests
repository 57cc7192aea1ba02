// Records that clash, and the rulings on them.
import server/scenarios
import ../main { story, with_tool }

test "a job that turns up after a ruling reopens the dispute" with scenarios {
  with_tool(() => {
    script = """
      technicians ann bob cy
      exchange 0101 0102
      pairs elm/1 elm/2
      houses mill forge
      job bob connect 0102 elm/1 forge
      observe ann elm/1 from nothing to nothing
      job ann connect 0101 elm/1 mill
      crash during job cy connect 0101 elm/2
      job cy disconnect 0101 elm/2
      sync bob ann
      show bob
      """

    expect story("run -", script) == """
      bob#1: connect 0102 elm/1 forge
      ann#1: observe elm/1 from nothing to nothing
      ann#2: connect 0101 elm/1 mill
      cy crashes while saving, and none of it is recorded
      cy's job is refused: it can't disconnect 0101 elm/2, as they aren't connected
      in sync: bob, ann

      What bob sees
      Lines:
        uncertain  0101? > (open)
        uncertain  0102? > (open)
      Set aside:
        ann#1  observe elm/1 from nothing to nothing
               clashes with bob#1; puts no line in doubt
        bob#1  connect 0102 elm/1 forge
               clashes with ann#1; puts 0102 in doubt
        ann#2  connect 0101 elm/1 mill
               clashes with bob#1; puts 0101 in doubt
      Inspect:
        0101   because of ann#2
        0102   because of bob#1
        elm/1  because of ann#1, bob#1, ann#2
        mill   because of ann#2
        forge  because of bob#1
      Spare:
        elm/2


      """
  })
}
