// Observations that find a wire which nobody recorded.
import server/scenarios
import ../main { story, with_tool }

const district = """
  exchange 0101
  pairs elm/1 oak/1 oak/2
  houses mill inn

  """

test "a wire that's found on a spare pair has it inspected, and no job may use it" with scenarios {
  with_tool(() => {
    script = """
      technicians ann bob
      observe ann 0101 from nothing to elm/1
      sync
      job bob connect elm/1 inn
      show bob
      """

    expect story("run -", district + script) == """
      ann#1: observe 0101 from nothing to elm/1
      in sync: ann, bob
      bob's job is refused: it uses elm/1, which ann#1 left in dispute

      What bob sees
      Lines:
        uncertain  0101 > elm/1? > (open)
      Set aside: none
      Inspect:
        elm/1  because of ann#1
      Spare:
        oak/1 oak/2


      """
  })
}

test "an unrecorded line is followed a pair at a time, until it reaches a house" with scenarios {
  with_tool(() => {
    script = """
      technicians ann
      observe ann 0101 from nothing to elm/1
      observe ann elm/1 from 0101 to oak/1
      show ann
      observe ann mill from oak/1 to nothing
      show ann
      """

    expect story("run -", district + script) == """
      ann#1: observe 0101 from nothing to elm/1
      ann#2: observe elm/1 from 0101 to oak/1

      What ann sees
      Lines:
        uncertain  0101 > elm/1 > oak/1? > (open)
      Set aside: none
      Inspect:
        oak/1  because of ann#2
      Spare:
        oak/2

      ann#3: observe mill from oak/1 to nothing

      What ann sees
      Lines:
        certain  0101 > elm/1 > oak/1 > mill
      Set aside: none
      Inspect: none
      Spare:
        oak/2


      """
  })
}

test "wires are followed both ways, and seeing them again settles nothing" with scenarios {
  with_tool(() => {
    script = """
      technicians ann
      observe ann oak/1 from elm/1 to oak/2
      observe ann oak/1 from elm/1 to oak/2
      show ann
      observe ann oak/2 from oak/1 to nothing
      show ann
      """

    expect story("run -", district + script) == """
      ann#1: observe oak/1 from elm/1 to oak/2
      ann#2: observe oak/1 from elm/1 to oak/2

      What ann sees
      Lines:
        certain  0101 > (open)
      Set aside: none
      Inspect:
        elm/1  because of ann#1
        oak/2  because of ann#1
      Spare: none

      ann#3: observe oak/2 from oak/1 to nothing

      What ann sees
      Lines:
        certain  0101 > (open)
      Set aside: none
      Inspect:
        elm/1  because of ann#1
      Spare: none


      """
  })
}

test "a wire to a connected pair raises no doubt, and nor does a ring of two" with scenarios {
  with_tool(() => {
    script = """
      technicians ann
      wired elm/1 mill
      observe ann 0101 from nothing to elm/1
      observe ann oak/1 from oak/2 to oak/2
      show ann
      """

    expect story("run -", district + script) == """
      ann#1: observe 0101 from nothing to elm/1
      ann#2: observe oak/1 from oak/2 to oak/2

      What ann sees
      Lines:
        certain  0101 > elm/1 > mill
      Set aside: none
      Inspect: none
      Spare: none
      Spare once cleared:
        oak/1 > oak/2 > oak/1


      """
  })
}

test "a pair's other side is settled by somebody who hadn't heard of the doubt" with scenarios {
  with_tool(() => {
    script = """
      technicians ann bob
      observe ann 0101 from nothing to elm/1
      observe bob elm/1 from 0101 to mill
      sync
      show ann
      """

    expect story("run -", district + script) == """
      ann#1: observe 0101 from nothing to elm/1
      bob#1: observe elm/1 from 0101 to mill
      in sync: ann, bob

      What ann sees
      Lines:
        certain  0101 > elm/1 > mill
      Set aside: none
      Inspect: none
      Spare:
        oak/1 oak/2


      """
  })
}

test "a ruling that settles a clash can leave the pair's other side in doubt" with scenarios {
  with_tool(() => {
    script = """
      technicians ann bob
      observe ann 0101 from nothing to elm/1
      observe bob 0101 from nothing to nothing
      sync
      observe bob 0101 from nothing to elm/1
      show bob
      """

    expect story("run -", district + script) == """
      ann#1: observe 0101 from nothing to elm/1
      bob#1: observe 0101 from nothing to nothing
      in sync: ann, bob
      bob#2: observe 0101 from nothing to elm/1

      What bob sees
      Lines:
        uncertain  0101 > elm/1? > (open)
      Set aside:
        ann#1  observe 0101 from nothing to elm/1
               clashes with bob#1; settled by inspection
        bob#1  observe 0101 from nothing to nothing
               clashes with ann#1; settled by inspection
      Inspect:
        elm/1  because of bob#2
      Spare:
        oak/1 oak/2


      """
  })
}
