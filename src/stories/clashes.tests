// Records that clash, and the rulings on them.
import server/scenarios
import ../main { output, story, with_tool }

test "a job that turns up after a ruling reopens the dispute" with scenarios {
  with_tool(() => {
    script = """
      technicians ann bob cy
      exchange 0101 0102
      pairs elm/1 elm/2
      houses mill forge
      job bob connect 0102 elm/1 forge
      observe ann elm/1 from nothing to nothing
      job ann connect 0101 elm/1 mill
      crash during job cy connect 0101 elm/2
      job cy disconnect 0101 elm/2
      sync bob ann
      show bob
      """

    expect story("run -", script) == """
      bob#1: connect 0102 elm/1 forge
      ann#1: observe elm/1 from nothing to nothing
      ann#2: connect 0101 elm/1 mill
      cy crashes while saving, and none of it is recorded
      cy's job is refused: it can't disconnect 0101 elm/2, as they aren't connected
      in sync: bob, ann

      What bob sees
      Lines:
        uncertain  0101? > (open)
        uncertain  0102? > (open)
      Set aside:
        ann#1  observe elm/1 from nothing to nothing
               clashes with bob#1; puts no line in doubt
        bob#1  connect 0102 elm/1 forge
               clashes with ann#1; puts 0102 in doubt
        ann#2  connect 0101 elm/1 mill
               clashes with bob#1; puts 0101 in doubt
      Inspect:
        0101   because of ann#2
        0102   because of bob#1
        elm/1  because of ann#1, bob#1, ann#2
        mill   because of ann#2
        forge  because of bob#1
      Spare:
        elm/2


      """
  })
}

test "two claims on a pair are set aside, and so is a job built on one" with scenarios {
  with_tool(() => {
    script = """
      technicians ann bob
      exchange 0101 0102 0103
      pairs elm/1 elm/2 oak/1 oak/2
      houses mill inn
      job ann connect 0101 elm/1 oak/1
      job ann connect oak/1 mill
      job ann connect 0103 elm/2 inn
      job bob connect 0102 elm/1
      sync
      show bob

      """

    scenarios.write_file("day.txt", script)
    expect output("run day.txt", "") == """
      ann#1: connect 0101 elm/1 oak/1
      ann#2: connect oak/1 mill
      ann#3: connect 0103 elm/2 inn
      bob#1: connect 0102 elm/1
      in sync: ann, bob

      What bob sees
      Lines:
        uncertain  0101? > (open)
        uncertain  0102? > (open)
        certain    0103 > elm/2 > inn
      Set aside:
        ann#1  connect 0101 elm/1 oak/1
               clashes with bob#1; puts 0101 in doubt
        bob#1  connect 0102 elm/1
               clashes with ann#1; puts 0102 in doubt
        ann#2  connect oak/1 mill
               uses oak/1, which ann#1 left in dispute; puts no line in doubt
      Inspect:
        0101   because of ann#1
        0102   because of bob#1
        elm/1  because of ann#1, bob#1
        oak/1  because of ann#1, ann#2
        mill   because of ann#2
      Spare:
        oak/2

      Network: 12 messages, 3 lost, 0 repeated; 2 crashes

      """
  })
}

test "a job comes back if the observation that set it aside then clashes" with scenarios {
  with_tool(() => {
    script = """
      technicians ann bob cy
      exchange 0101
      pairs elm/1 elm/2 oak/1
      houses mill
      wired 0101 elm/1 mill
      observe ann 0101 from nothing to nothing
      job bob disconnect elm/1 mill, connect elm/1 oak/1 mill
      observe cy 0101 from nothing to elm/2
      sync ann bob
      show bob
      sync
      show bob

      """

    expect output("run -", script) == """
      ann#1: observe 0101 from nothing to nothing
      bob#1: disconnect elm/1 mill, connect elm/1 oak/1 mill
      cy#1: observe 0101 from nothing to elm/2
      in sync: ann, bob

      What bob sees
      Lines:
        certain  0101 > (open)
      Set aside:
        bob#1  disconnect elm/1 mill, connect elm/1 oak/1 mill
               uses elm/1, which ann#1 left in dispute; puts no line in doubt
      Inspect:
        elm/1  because of ann#1, bob#1
        oak/1  because of bob#1
        mill   because of bob#1
      Spare:
        elm/2

      in sync: ann, bob, cy

      What bob sees
      Lines:
        uncertain  0101? > elm/1 > oak/1 > mill
      Set aside:
        ann#1  observe 0101 from nothing to nothing
               clashes with cy#1; puts 0101 in doubt
        cy#1   observe 0101 from nothing to elm/2
               clashes with ann#1; puts 0101 in doubt
      Inspect:
        0101   because of ann#1, cy#1
        elm/2  because of cy#1
      Spare: none

      Network: 32 messages, 6 lost, 2 repeated; 3 crashes

      """
  })
}
