// Orders, contests between them, and the troubles that a report lists.
import server/scenarios { run_command }
import ../main { refusal, story, with_tool }

test "each kind of wrong line is listed, until it's mended or its order is changed" with scenarios {
  with_tool(() => {
    script = """
      technicians ann
      exchange 0101 0102 0103 0104 0105 0106
      pairs elm/1 elm/2 elm/3 elm/4 elm/5
      houses mill forge inn farm school
      wired 0101 elm/1 mill
      wired 0102 elm/2
      wired 0103 elm/3 forge
      wired 0105 elm/4 school
      serves 0104 farm
      serves 0103 inn
      serves 0102 forge
      serves 0101 mill
      show ann
      job ann disconnect elm/3 forge, connect elm/2 forge, connect elm/3 inn
      order ann 0104 to nothing
      order ann 0105 to school
      crash ann
      show ann
      """

    expect story("run -", script) == """

      What ann sees
      Lines:
        certain  0101 > elm/1 > mill
        certain  0102 > elm/2 > (open)
        certain  0103 > elm/3 > forge
        certain  0104 > (open)
        certain  0105 > elm/4 > school
        certain  0106 > (open)
      Troubles:
        cut off    0102  should reach forge, stops at elm/2
        crossed    0103  should reach inn, reaches forge
        cut off    0104  should reach farm, stops at 0104
        unordered  0105  reaches school
      Set aside: none
      Inspect: none
      Spare:
        elm/5

      ann#1: disconnect elm/3 forge, connect elm/2 forge, connect elm/3 inn
      ann#2: order 0104 to nothing
      ann#3: order 0105 to school
      ann crashes and restarts

      What ann sees
      Lines:
        certain  0101 > elm/1 > mill
        certain  0102 > elm/2 > forge
        certain  0103 > elm/3 > inn
        certain  0104 > (open)
        certain  0105 > elm/4 > school
        certain  0106 > (open)
      Troubles: none
      Set aside: none
      Inspect: none
      Spare:
        elm/5


      """
  })
}

test "a line that a clash has cut is unsure, and then cut off once it's inspected" with scenarios {
  with_tool(() => {
    script = """
      technicians ann bob
      exchange 0101 0102 0103
      pairs elm/1 elm/2 elm/3 elm/4
      houses mill forge inn
      wired 0101 elm/1 mill
      wired 0102 elm/2 forge
      serves 0101 mill
      serves 0102 forge
      job ann disconnect 0101 elm/1 mill, connect 0101 elm/3 mill
      job bob connect 0103 elm/3 inn
      sync
      order bob 0103 to inn
      show bob
      observe bob elm/3 from 0103 to inn
      observe bob elm/1 from nothing to nothing
      observe bob 0101 from nothing to nothing
      observe bob mill from nothing to nothing
      show bob
      """

    expect story("--crashes 0 run -", script) == """
      ann#1: disconnect 0101 elm/1 mill, connect 0101 elm/3 mill
      bob#1: connect 0103 elm/3 inn
      in sync: ann, bob
      bob#2: order 0103 to inn

      What bob sees
      Lines:
        uncertain  0101? > elm/1? > mill?
        certain    0102 > elm/2 > forge
        uncertain  0103? > (open)
      Troubles:
        unsure  0101  should reach mill
        unsure  0103  should reach inn
      Set aside:
        ann#1  disconnect 0101 elm/1 mill, connect 0101 elm/3 mill
               clashes with bob#1; puts 0101 in doubt
        bob#1  connect 0103 elm/3 inn
               clashes with ann#1; puts 0103 in doubt
      Inspect:
        0101   because of ann#1
        0103   because of bob#1
        elm/1  because of ann#1
        elm/3  because of ann#1, bob#1
        mill   because of ann#1
        inn    because of bob#1
      Spare:
        elm/4

      bob#3: observe elm/3 from 0103 to inn
      bob#4: observe elm/1 from nothing to nothing
      bob#5: observe 0101 from nothing to nothing
      bob#6: observe mill from nothing to nothing

      What bob sees
      Lines:
        certain  0101 > (open)
        certain  0102 > elm/2 > forge
        certain  0103 > elm/3 > inn
      Troubles:
        cut off  0101  should reach mill, stops at 0101
      Set aside:
        ann#1  disconnect 0101 elm/1 mill, connect 0101 elm/3 mill
               clashes with bob#1; settled by inspection
        bob#1  connect 0103 elm/3 inn
               clashes with ann#1; settled by inspection
      Inspect: none
      Spare:
        elm/1 elm/4


      """
  })
}

test "orders that disagree are contested, until somebody who had both orders again" with scenarios {
  with_tool(() => {
    script = """
      technicians ann bob
      exchange 0101 0102 0103
      pairs elm/1 elm/2 elm/3 elm/4
      houses mill forge inn
      wired 0101 elm/1 mill
      wired 0102 elm/2 forge
      serves 0101 mill
      serves 0102 forge
      order ann 0103 to inn
      order ann 0101 to mill
      order bob 0101 to nothing
      order bob 0103 to inn
      sync
      show ann
      order bob 0103 to mill
      job bob disconnect elm/1 mill
      order bob 0101 to mill
      show bob
      """

    expect story("--crashes 0 run -", script) == """
      ann#1: order 0103 to inn
      ann#2: order 0101 to mill
      bob#1: order 0101 to nothing
      bob#2: order 0103 to inn
      in sync: ann, bob

      What ann sees
      Lines:
        certain  0101 > elm/1 > mill
        certain  0102 > elm/2 > forge
        certain  0103 > (open)
      Troubles:
        contested  0101  nothing by bob#1, mill by ann#2
        cut off    0103  should reach inn, stops at 0103
      Set aside: none
      Inspect: none
      Spare:
        elm/3 elm/4

      bob's order is refused: mill is ordered for 0101
      bob's job is refused: it would cut 0101 off from mill
      bob#3: order 0101 to mill

      What bob sees
      Lines:
        certain  0101 > elm/1 > mill
        certain  0102 > elm/2 > forge
        certain  0103 > (open)
      Troubles:
        cut off  0103  should reach inn, stops at 0103
      Set aside: none
      Inspect: none
      Spare:
        elm/3 elm/4


      """
  })
}

test "a house that's ordered for two numbers goes to neither, and can't be ordered again"
    with scenarios {
  with_tool(() => {
    script = """
      technicians ann bob
      exchange 0101 0102 0103
      pairs elm/1
      houses mill inn
      wired 0101 elm/1 mill
      order ann 0101 to mill
      show bob
      order bob 0102 to mill
      sync
      order bob 0103 to mill
      order ann 0101 to mill
      show ann
      order ann 0102 to inn
      show ann
      """

    expect story("--crashes 0 run -", script) == """
      ann#1: order 0101 to mill

      What bob sees
      Lines:
        certain  0101 > elm/1 > mill
        certain  0102 > (open)
        certain  0103 > (open)
      Set aside: none
      Inspect: none
      Spare: none

      bob#1: order 0102 to mill
      in sync: ann, bob
      bob's order is refused: mill is ordered for 0101
      ann's order is refused: mill is ordered for 0102

      What ann sees
      Lines:
        certain  0101 > elm/1 > mill
        certain  0102 > (open)
        certain  0103 > (open)
      Troubles:
        contested  0101  mill by ann#1
        contested  0102  mill by bob#1
      Set aside: none
      Inspect: none
      Spare: none

      ann#2: order 0102 to inn

      What ann sees
      Lines:
        certain  0101 > elm/1 > mill
        certain  0102 > (open)
        certain  0103 > (open)
      Troubles:
        cut off  0102  should reach inn, stops at 0102
      Set aside: none
      Inspect: none
      Spare: none


      """
  })
}

test "an order has to name a house, and no house is in two serves lines" with scenarios {
  with_tool(() => {
    start = """
      technicians ann
      exchange 0101 0102 0103
      pairs elm/1 elm/2 elm/3 elm/4
      houses mill forge inn
      wired 0101 elm/1 mill
      wired 0102 elm/2 forge

      """

    expect run_command("run -", input: start + "show ann\norder ann 0103 to elm/3\n")
      == refusal("line 8: elm/3 isn't a house")
    expect run_command("run -", input: start + "serves 0101 mill\nserves 0103 mill\nshow ann\n")
      == refusal("line 8: mill is already served by 0101")
  })
}
