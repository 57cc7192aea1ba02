// The runs that a report lists as spare once cleared.
import server/scenarios
import ../main { story, with_tool }

const district = """
  technicians ann bob
  exchange 0101 0102
  pairs elm/1 elm/2 elm/3 oak/1 oak/2 oak/3
  houses mill forge

  """

test "pairs that lose their number are spare once cleared, and then spare" with scenarios {
  with_tool(() => {
    script = """
      wired 0101 elm/1 oak/1 mill
      show ann
      job ann disconnect 0101 elm/1
      show ann
      job ann disconnect elm/1 oak/1 mill
      show ann
      """

    expect story("run -", district + script) == """

      What ann sees
      Lines:
        certain  0101 > elm/1 > oak/1 > mill
        certain  0102 > (open)
      Set aside: none
      Inspect: none
      Spare:
        elm/2 elm/3 oak/2 oak/3

      ann#1: disconnect 0101 elm/1

      What ann sees
      Lines:
        certain  0101 > (open)
        certain  0102 > (open)
      Set aside: none
      Inspect: none
      Spare:
        elm/2 elm/3 oak/2 oak/3
      Spare once cleared:
        elm/1 > oak/1 > mill

      ann#2: disconnect elm/1 oak/1 mill

      What ann sees
      Lines:
        certain  0101 > (open)
        certain  0102 > (open)
      Set aside: none
      Inspect: none
      Spare:
        elm/1 elm/2 elm/3 oak/1 oak/2 oak/3


      """
  })
}

test "dead runs are sorted by their first pairs, and an open line isn't one" with scenarios {
  with_tool(() => {
    script = """
      wired oak/3 forge
      wired oak/1 elm/1
      wired elm/3 oak/2 mill
      wired 0101 elm/2
      show bob
      """

    expect story("run -", district + script) == """

      What bob sees
      Lines:
        certain  0101 > elm/2 > (open)
        certain  0102 > (open)
      Set aside: none
      Inspect: none
      Spare: none
      Spare once cleared:
        elm/3 > oak/2 > mill
        oak/1 > elm/1
        oak/3 > forge


      """
  })
}

test "a ring is offered from its first pair, until it's broken" with scenarios {
  with_tool(() => {
    script = """
      wired oak/2 elm/2 oak/1 oak/2
      wired elm/3 mill
      wired elm/1 oak/3
      show ann
      job ann disconnect elm/2 oak/1
      show ann
      """

    expect story("run -", district + script) == """

      What ann sees
      Lines:
        certain  0101 > (open)
        certain  0102 > (open)
      Set aside: none
      Inspect: none
      Spare: none
      Spare once cleared:
        elm/1 > oak/3
        elm/2 > oak/1 > oak/2 > elm/2
        elm/3 > mill

      ann#1: disconnect elm/2 oak/1

      What ann sees
      Lines:
        certain  0101 > (open)
        certain  0102 > (open)
      Set aside: none
      Inspect: none
      Spare: none
      Spare once cleared:
        elm/1 > oak/3
        elm/3 > mill
        oak/1 > oak/2 > elm/2


      """
  })
}

test "a dead run is offered whatever is on order, and a line never is" with scenarios {
  with_tool(() => {
    script = """
      wired 0101 elm/1 oak/1 mill
      wired elm/2 oak/2 forge
      serves 0101 mill
      serves 0102 forge
      order ann 0101 to nothing
      show ann
      job ann connect 0102 elm/2
      show ann
      """

    expect story("run -", district + script) == """
      ann#1: order 0101 to nothing

      What ann sees
      Lines:
        certain  0101 > elm/1 > oak/1 > mill
        certain  0102 > (open)
      Troubles:
        unordered  0101  reaches mill
        cut off    0102  should reach forge, stops at 0102
      Set aside: none
      Inspect: none
      Spare:
        elm/3 oak/3
      Spare once cleared:
        elm/2 > oak/2 > forge

      ann#2: connect 0102 elm/2

      What ann sees
      Lines:
        certain  0101 > elm/1 > oak/1 > mill
        certain  0102 > elm/2 > oak/2 > forge
      Troubles:
        unordered  0101  reaches mill
      Set aside: none
      Inspect: none
      Spare:
        elm/3 oak/3


      """
  })
}

test "dead runs follow each technician's own records" with scenarios {
  with_tool(() => {
    script = """
      wired 0101 elm/1 oak/1 mill
      job ann disconnect 0101 elm/1, disconnect oak/1 mill, connect 0101 elm/2 oak/2 mill
      show bob
      sync
      show bob
      """

    expect story("--crashes 0 run -", district + script) == """
      ann#1: disconnect 0101 elm/1, disconnect oak/1 mill, connect 0101 elm/2 oak/2 mill

      What bob sees
      Lines:
        certain  0101 > elm/1 > oak/1 > mill
        certain  0102 > (open)
      Set aside: none
      Inspect: none
      Spare:
        elm/2 elm/3 oak/2 oak/3

      in sync: ann, bob

      What bob sees
      Lines:
        certain  0101 > elm/2 > oak/2 > mill
        certain  0102 > (open)
      Set aside: none
      Inspect: none
      Spare:
        elm/3 oak/3
      Spare once cleared:
        elm/1 > oak/1


      """
  })
}

test "one pair and a house are a dead run" with scenarios {
  with_tool(() => {
    script = """
      technicians ann
      exchange 0101
      pairs elm/1 oak/1
      houses mill
      wired elm/1 oak/1 mill
      show ann
      job ann disconnect elm/1 oak/1
      show ann
      """

    expect story("run -", script) == """

      What ann sees
      Lines:
        certain  0101 > (open)
      Set aside: none
      Inspect: none
      Spare: none
      Spare once cleared:
        elm/1 > oak/1 > mill

      ann#1: disconnect elm/1 oak/1

      What ann sees
      Lines:
        certain  0101 > (open)
      Set aside: none
      Inspect: none
      Spare:
        elm/1
      Spare once cleared:
        oak/1 > mill


      """
  })
}

test "a dead run that two numbers claimed isn't offered until it's seen to be dead" with scenarios {
  with_tool(() => {
    clash = district + """
      wired elm/1 oak/1 mill
      job ann connect 0101 elm/1
      job bob connect 0102 elm/1
      sync

      """

    expect not story("run -", clash + "show ann").contains("Spare once cleared")
    expect story("run -", clash + "observe ann elm/1 from nothing to oak/1\nshow ann")
      .ends_with("Spare once cleared:\n  elm/1 > oak/1 > mill\n\n")
  })
}
