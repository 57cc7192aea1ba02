// The jobs that a device refuses because they would cut a customer off.
import server/scenarios
import ../main { output, story, with_tool }

test "a job that would cut a customer off is refused, but a move or an observation isn't"
    with scenarios {
  with_tool(() => {
    script = """
      technicians ann
      exchange 0101 0102 0103
      pairs elm/1 elm/2 elm/3 elm/4
      houses mill forge inn
      wired 0101 elm/1 mill
      wired 0102 elm/2 forge
      serves 0101 mill
      serves 0102 forge
      job ann disconnect elm/2 forge, disconnect elm/1 mill, connect elm/2 mill, connect elm/1 forge
      job ann disconnect elm/1 mill, connect elm/3 forge
      job ann disconnect 0101 elm/1 mill, connect 0101 elm/3 mill
      job ann disconnect 0102 elm/2 forge
      order ann 0102 to nothing
      job ann disconnect 0102 elm/2 forge
      observe ann mill from nothing to nothing
      show ann
      """

    expect story("run -", script) == """
      ann's job is refused: it would cut 0101 off from mill
      ann's job is refused: it can't connect elm/3 forge, as one of those sides is in use
      ann#1: disconnect 0101 elm/1 mill, connect 0101 elm/3 mill
      ann's job is refused: it would cut 0102 off from forge
      ann#2: order 0102 to nothing
      ann#3: disconnect 0102 elm/2 forge
      ann#4: observe mill from nothing to nothing

      What ann sees
      Lines:
        uncertain  0101 > elm/3? > (open)
        certain    0102 > (open)
        certain    0103 > (open)
      Troubles:
        unsure  0101  should reach mill
      Set aside: none
      Inspect:
        elm/3  because of ann#4
      Spare:
        elm/1 elm/2 elm/4


      """
  })
}

test "an uncertain line is protected, and a job that hadn't heard of an order is accepted"
    with scenarios {
  with_tool(() => {
    script = """
      technicians ann bob
      exchange 0101 0102
      pairs elm/1 elm/2 oak/1
      houses mill forge
      wired 0101 elm/1 oak/1 mill
      wired 0102 elm/2 forge
      serves 0101 mill
      order ann 0102 to forge
      job bob disconnect elm/2 forge
      observe ann 0101 from nothing to elm/1
      observe bob 0101 from nothing to nothing
      sync
      job ann disconnect oak/1 mill
      show ann
      """

    expect story("--crashes 0 run -", script) == """
      ann#1: order 0102 to forge
      bob#1: disconnect elm/2 forge
      ann#2: observe 0101 from nothing to elm/1
      bob#2: observe 0101 from nothing to nothing
      in sync: ann, bob
      ann's job is refused: it would cut 0101 off from mill

      What ann sees
      Lines:
        uncertain  0101? > elm/1? > oak/1 > mill
        certain    0102 > elm/2 > (open)
      Troubles:
        unsure   0101  should reach mill
        cut off  0102  should reach forge, stops at elm/2
      Set aside:
        ann#2  observe 0101 from nothing to elm/1
               clashes with bob#2; puts 0101 in doubt
        bob#2  observe 0101 from nothing to nothing
               clashes with ann#2; puts 0101 in doubt
      Inspect:
        0101   because of ann#2, bob#2
        elm/1  because of ann#2
      Spare: none


      """
  })
}

test "a line is protected while its house is ordered for another number too" with scenarios {
  with_tool(() => {
    script = """
      technicians ann bob cy
      exchange 0101 0102
      pairs elm/1 elm/2 elm/3
      houses mill inn forge
      wired 0101 elm/1 mill
      order ann 0101 to mill
      order bob 0102 to mill
      sync
      job cy disconnect 0101 elm/1
      job cy disconnect 0101 elm/1, connect 0102 elm/1
      job cy disconnect 0101 elm/1 mill, connect 0101 elm/2 mill
      show cy
      """

    expect story("--crashes 0 run -", script) == """
      ann#1: order 0101 to mill
      bob#1: order 0102 to mill
      in sync: ann, bob, cy
      cy's job is refused: it would cut 0101 off from mill
      cy's job is refused: it would cut 0101 off from mill
      cy#1: disconnect 0101 elm/1 mill, connect 0101 elm/2 mill

      What cy sees
      Lines:
        certain  0101 > elm/2 > mill
        certain  0102 > (open)
      Troubles:
        contested  0101  mill by ann#1
        contested  0102  mill by bob#1
      Set aside: none
      Inspect: none
      Spare:
        elm/1 elm/3


      """
  })
}

test "a line is protected by any of its orders, until that one is replaced" with scenarios {
  with_tool(() => {
    script = """
      technicians ann bob cy
      exchange 0101 0102
      pairs elm/1 elm/2 elm/3
      houses mill inn forge
      wired 0101 elm/1 mill
      order ann 0101 to inn
      order bob 0101 to mill
      sync
      job cy disconnect elm/1 mill, connect elm/1 inn
      order cy 0101 to inn
      job cy disconnect elm/1 mill, connect elm/1 inn
      show cy
      """

    expect story("--crashes 0 run -", script) == """
      ann#1: order 0101 to inn
      bob#1: order 0101 to mill
      in sync: ann, bob, cy
      cy's job is refused: it would cut 0101 off from mill
      cy#1: order 0101 to inn
      cy#2: disconnect elm/1 mill, connect elm/1 inn

      What cy sees
      Lines:
        certain  0101 > elm/1 > inn
        certain  0102 > (open)
      Troubles: none
      Set aside: none
      Inspect: none
      Spare:
        elm/2 elm/3


      """
  })
}

test "a contested line isn't protected at a house that none of its orders names" with scenarios {
  with_tool(() => {
    script = """
      technicians ann bob cy
      exchange 0101 0102
      pairs elm/1 elm/2 elm/3
      houses mill inn forge
      wired 0101 elm/1 forge
      serves 0101 forge
      order ann 0101 to mill
      order bob 0101 to inn
      sync
      order cy 0102 to forge
      job cy disconnect 0101 elm/1, connect 0102 elm/1
      show cy
      """

    expect story("--crashes 0 run -", script) == """
      ann#1: order 0101 to mill
      bob#1: order 0101 to inn
      in sync: ann, bob, cy
      cy#1: order 0102 to forge
      cy#2: disconnect 0101 elm/1, connect 0102 elm/1

      What cy sees
      Lines:
        certain  0101 > (open)
        certain  0102 > elm/1 > forge
      Troubles:
        contested  0101  mill by ann#1, inn by bob#1
      Set aside: none
      Inspect: none
      Spare:
        elm/2 elm/3


      """
  })
}

test "two served lines may trade pairs in one job" with scenarios {
  with_tool(() => {
    script = """
      technicians ann
      exchange 0101 0102
      pairs elm/1 elm/2 oak/1 oak/2 oak/3 oak/4 oak/5 oak/6 oak/7 oak/8 oak/9
      houses mill inn
      wired 0101 elm/1 mill
      wired 0102 elm/2 inn
      serves 0101 mill
      serves 0102 inn
      job ann disconnect 0101 elm/1 mill, connect 0101 oak/1 mill, disconnect 0102 elm/1
      job ann disconnect 0101 elm/1,disconnect elm/1 mill, disconnect 0102 elm/2 inn, connect 0101 elm/2 mill, connect 0102 elm/1 inn
      show ann

      """

    expect output("run -", script.replace("\n", "\r\n")) == """
      ann's job is refused: it can't disconnect 0102 elm/1, as they aren't connected
      ann#1: disconnect 0101 elm/1 mill, disconnect 0102 elm/2 inn, connect 0101 elm/2 mill, connect 0102 elm/1 inn

      What ann sees
      Lines:
        certain  0101 > elm/2 > mill
        certain  0102 > elm/1 > inn
      Troubles: none
      Set aside: none
      Inspect: none
      Spare:
        oak/1 oak/2 oak/3 oak/4 oak/5 oak/6 oak/7 oak/8
        oak/9

      Network: 0 messages, 0 lost, 0 repeated; 0 crashes

      """
  })
}
