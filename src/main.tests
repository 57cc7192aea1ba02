// These tests run the real main on a simulated machine.
import server/scenarios { CommandResult, run_command }

const example: [u8] = embed "../examples/claimed-twice.txt"
const example_story: [u8] = embed "../test/claimed-twice.out"

fn with_tool(scene: fn()) { scenarios.run(main, autostart: false, files: [], scene) }

// All that a successful run prints, apart from its count of messages.
fn story(arguments: Str, input: Str) -> Text {
  result = run_command(arguments, input: input)
  expect result.exit_code == 0 and result.stderr == ""
  result.stdout.cut_text("Network: ").0
}

test "the example tells the same story whatever the network does" (seed: Int) with scenarios {
  with_tool(() => {
    for faults in [
      "",
      "--loss 0 --repeats 0 --delay 1 --crashes 0",
      "--loss 70 --repeats 60 --delay 9 --crashes 30",
    ] {
      expect story("run - --seed={seed} {faults}", example.utf8_lossy()).bytes == example_story
    }
  })
}

test "the example is played if its lines end with CR alone" with scenarios {
  with_tool(() => {
    expect story("run -", example.utf8_lossy().replace("\n", "\r")).bytes == example_story
  })
}

const street = """
  technicians ann bob cy
  exchange 0101 0102
  pairs elm/1 elm/2
  houses mill forge

  """

test "a job that turns up after a ruling reopens the dispute" with scenarios {
  with_tool(() => {
    script = """
      job bob connect 0102 elm/1 forge
      observe ann elm/1 from nothing to nothing
      job ann connect 0101 elm/1 mill
      crash during job cy connect 0101 elm/2
      job cy disconnect 0101 elm/2
      sync bob ann
      show bob
      """

    expect story("run -", street + script) == """
      bob#1: connect 0102 elm/1 forge
      ann#1: observe elm/1 from nothing to nothing
      ann#2: connect 0101 elm/1 mill
      cy crashes while saving, and none of it is recorded
      cy's job is refused: it can't disconnect 0101 elm/2, as they aren't connected
      in sync: bob, ann

      What bob sees
      Lines:
        uncertain  0101? > (open)
        uncertain  0102? > (open)
      Set aside:
        ann#1  observe elm/1 from nothing to nothing
               clashes with bob#1; puts no line in doubt
        bob#1  connect 0102 elm/1 forge
               clashes with ann#1; puts 0102 in doubt
        ann#2  connect 0101 elm/1 mill
               clashes with bob#1; puts 0101 in doubt
      Inspect:
        0101   because of ann#2
        0102   because of bob#1
        elm/1  because of ann#1, bob#1, ann#2
        mill   because of ann#2
        forge  because of bob#1
      Spare:
        elm/2


      """
  })
}

const village = """
  exchange 0101
  pairs elm/1 oak/1 oak/2
  houses mill inn

  """

test "a wire that's found on a spare pair has it inspected, and no job may use it" with scenarios {
  with_tool(() => {
    script = """
      technicians ann bob
      observe ann 0101 from nothing to elm/1
      sync
      job bob connect elm/1 inn
      show bob
      """

    expect story("run -", village + script) == """
      ann#1: observe 0101 from nothing to elm/1
      in sync: ann, bob
      bob's job is refused: it uses elm/1, which ann#1 left in dispute

      What bob sees
      Lines:
        uncertain  0101 > elm/1? > (open)
      Set aside: none
      Inspect:
        elm/1  because of ann#1
      Spare:
        oak/1 oak/2


      """
  })
}

test "an unrecorded line is followed a pair at a time, until it reaches a house" with scenarios {
  with_tool(() => {
    script = """
      technicians ann
      observe ann 0101 from nothing to elm/1
      observe ann elm/1 from 0101 to oak/1
      show ann
      observe ann mill from oak/1 to nothing
      show ann
      """

    expect story("run -", village + script) == """
      ann#1: observe 0101 from nothing to elm/1
      ann#2: observe elm/1 from 0101 to oak/1

      What ann sees
      Lines:
        uncertain  0101 > elm/1 > oak/1? > (open)
      Set aside: none
      Inspect:
        oak/1  because of ann#2
      Spare:
        oak/2

      ann#3: observe mill from oak/1 to nothing

      What ann sees
      Lines:
        certain  0101 > elm/1 > oak/1 > mill
      Set aside: none
      Inspect: none
      Spare:
        oak/2


      """
  })
}

test "wires are followed both ways, and seeing them again settles nothing" with scenarios {
  with_tool(() => {
    script = """
      technicians ann
      observe ann oak/1 from elm/1 to oak/2
      observe ann oak/1 from elm/1 to oak/2
      show ann
      observe ann oak/2 from oak/1 to nothing
      show ann
      """

    expect story("run -", village + script) == """
      ann#1: observe oak/1 from elm/1 to oak/2
      ann#2: observe oak/1 from elm/1 to oak/2

      What ann sees
      Lines:
        certain  0101 > (open)
      Set aside: none
      Inspect:
        elm/1  because of ann#1
        oak/2  because of ann#1
      Spare: none

      ann#3: observe oak/2 from oak/1 to nothing

      What ann sees
      Lines:
        certain  0101 > (open)
      Set aside: none
      Inspect:
        elm/1  because of ann#1
      Spare: none


      """
  })
}

test "a wire to a connected pair raises no doubt, and nor does a ring of two" with scenarios {
  with_tool(() => {
    script = """
      technicians ann
      wired elm/1 mill
      observe ann 0101 from nothing to elm/1
      observe ann oak/1 from oak/2 to oak/2
      show ann
      """

    expect story("run -", village + script) == """
      ann#1: observe 0101 from nothing to elm/1
      ann#2: observe oak/1 from oak/2 to oak/2

      What ann sees
      Lines:
        certain  0101 > elm/1 > mill
      Set aside: none
      Inspect: none
      Spare: none
      Spare once cleared:
        oak/1 > oak/2 > oak/1


      """
  })
}

test "a pair's other side is settled by somebody who hadn't heard of the doubt" with scenarios {
  with_tool(() => {
    script = """
      technicians ann bob
      observe ann 0101 from nothing to elm/1
      observe bob elm/1 from 0101 to mill
      sync
      show ann
      """

    expect story("run -", village + script) == """
      ann#1: observe 0101 from nothing to elm/1
      bob#1: observe elm/1 from 0101 to mill
      in sync: ann, bob

      What ann sees
      Lines:
        certain  0101 > elm/1 > mill
      Set aside: none
      Inspect: none
      Spare:
        oak/1 oak/2


      """
  })
}

test "a ruling that settles a clash can leave the pair's other side in doubt" with scenarios {
  with_tool(() => {
    script = """
      technicians ann bob
      observe ann 0101 from nothing to elm/1
      observe bob 0101 from nothing to nothing
      sync
      observe bob 0101 from nothing to elm/1
      show bob
      """

    expect story("run -", village + script) == """
      ann#1: observe 0101 from nothing to elm/1
      bob#1: observe 0101 from nothing to nothing
      in sync: ann, bob
      bob#2: observe 0101 from nothing to elm/1

      What bob sees
      Lines:
        uncertain  0101 > elm/1? > (open)
      Set aside:
        ann#1  observe 0101 from nothing to elm/1
               clashes with bob#1; settled by inspection
        bob#1  observe 0101 from nothing to nothing
               clashes with ann#1; settled by inspection
      Inspect:
        elm/1  because of bob#2
      Spare:
        oak/1 oak/2


      """
  })
}

test "each kind of wrong line is listed, until it's mended or its order is changed" with scenarios {
  with_tool(() => {
    script = """
      technicians ann
      exchange 0101 0102 0103 0104 0105 0106
      pairs elm/1 elm/2 elm/3 elm/4 elm/5
      houses mill forge inn farm school
      wired 0101 elm/1 mill
      wired 0102 elm/2
      wired 0103 elm/3 forge
      wired 0105 elm/4 school
      serves 0104 farm
      serves 0103 inn
      serves 0102 forge
      serves 0101 mill
      show ann
      job ann disconnect elm/3 forge, connect elm/2 forge, connect elm/3 inn
      order ann 0104 to nothing
      order ann 0105 to school
      crash ann
      show ann
      """

    expect story("run -", script) == """

      What ann sees
      Lines:
        certain  0101 > elm/1 > mill
        certain  0102 > elm/2 > (open)
        certain  0103 > elm/3 > forge
        certain  0104 > (open)
        certain  0105 > elm/4 > school
        certain  0106 > (open)
      Troubles:
        cut off    0102  should reach forge, stops at elm/2
        crossed    0103  should reach inn, reaches forge
        cut off    0104  should reach farm, stops at 0104
        unordered  0105  reaches school
      Set aside: none
      Inspect: none
      Spare:
        elm/5

      ann#1: disconnect elm/3 forge, connect elm/2 forge, connect elm/3 inn
      ann#2: order 0104 to nothing
      ann#3: order 0105 to school
      ann crashes and restarts

      What ann sees
      Lines:
        certain  0101 > elm/1 > mill
        certain  0102 > elm/2 > forge
        certain  0103 > elm/3 > inn
        certain  0104 > (open)
        certain  0105 > elm/4 > school
        certain  0106 > (open)
      Troubles: none
      Set aside: none
      Inspect: none
      Spare:
        elm/5


      """
  })
}

const hamlet = """
  exchange 0101 0102 0103
  pairs elm/1 elm/2 elm/3 elm/4
  houses mill forge inn
  wired 0101 elm/1 mill
  wired 0102 elm/2 forge
  serves 0101 mill
  serves 0102 forge

  """

test "a line that a clash has cut is unsure, and then cut off once it's inspected" with scenarios {
  with_tool(() => {
    script = """
      technicians ann bob
      job ann disconnect 0101 elm/1 mill, connect 0101 elm/3 mill
      job bob connect 0103 elm/3 inn
      sync
      order bob 0103 to inn
      show bob
      observe bob elm/3 from 0103 to inn
      observe bob elm/1 from nothing to nothing
      observe bob 0101 from nothing to nothing
      observe bob mill from nothing to nothing
      show bob
      """

    expect story("--crashes 0 run -", hamlet + script) == """
      ann#1: disconnect 0101 elm/1 mill, connect 0101 elm/3 mill
      bob#1: connect 0103 elm/3 inn
      in sync: ann, bob
      bob#2: order 0103 to inn

      What bob sees
      Lines:
        uncertain  0101? > elm/1? > mill?
        certain    0102 > elm/2 > forge
        uncertain  0103? > (open)
      Troubles:
        unsure  0101  should reach mill
        unsure  0103  should reach inn
      Set aside:
        ann#1  disconnect 0101 elm/1 mill, connect 0101 elm/3 mill
               clashes with bob#1; puts 0101 in doubt
        bob#1  connect 0103 elm/3 inn
               clashes with ann#1; puts 0103 in doubt
      Inspect:
        0101   because of ann#1
        0103   because of bob#1
        elm/1  because of ann#1
        elm/3  because of ann#1, bob#1
        mill   because of ann#1
        inn    because of bob#1
      Spare:
        elm/4

      bob#3: observe elm/3 from 0103 to inn
      bob#4: observe elm/1 from nothing to nothing
      bob#5: observe 0101 from nothing to nothing
      bob#6: observe mill from nothing to nothing

      What bob sees
      Lines:
        certain  0101 > (open)
        certain  0102 > elm/2 > forge
        certain  0103 > elm/3 > inn
      Troubles:
        cut off  0101  should reach mill, stops at 0101
      Set aside:
        ann#1  disconnect 0101 elm/1 mill, connect 0101 elm/3 mill
               clashes with bob#1; settled by inspection
        bob#1  connect 0103 elm/3 inn
               clashes with ann#1; settled by inspection
      Inspect: none
      Spare:
        elm/1 elm/4


      """
  })
}

test "orders that disagree are contested, until somebody who had both orders again" with scenarios {
  with_tool(() => {
    script = """
      technicians ann bob
      order ann 0103 to inn
      order ann 0101 to mill
      order bob 0101 to nothing
      order bob 0103 to inn
      sync
      show ann
      order bob 0103 to mill
      job bob disconnect elm/1 mill
      order bob 0101 to mill
      show bob
      """

    expect story("--crashes 0 run -", hamlet + script) == """
      ann#1: order 0103 to inn
      ann#2: order 0101 to mill
      bob#1: order 0101 to nothing
      bob#2: order 0103 to inn
      in sync: ann, bob

      What ann sees
      Lines:
        certain  0101 > elm/1 > mill
        certain  0102 > elm/2 > forge
        certain  0103 > (open)
      Troubles:
        contested  0101  nothing by bob#1, mill by ann#2
        cut off    0103  should reach inn, stops at 0103
      Set aside: none
      Inspect: none
      Spare:
        elm/3 elm/4

      bob's order is refused: mill is ordered for 0101
      bob's job is refused: it would cut 0101 off from mill
      bob#3: order 0101 to mill

      What bob sees
      Lines:
        certain  0101 > elm/1 > mill
        certain  0102 > elm/2 > forge
        certain  0103 > (open)
      Troubles:
        cut off  0103  should reach inn, stops at 0103
      Set aside: none
      Inspect: none
      Spare:
        elm/3 elm/4


      """
  })
}

test "a house that's ordered for two numbers goes to neither, and can't be ordered again"
    with scenarios {
  with_tool(() => {
    script = """
      technicians ann bob
      exchange 0101 0102 0103
      pairs elm/1
      houses mill inn
      wired 0101 elm/1 mill
      order ann 0101 to mill
      show bob
      order bob 0102 to mill
      sync
      order bob 0103 to mill
      order ann 0101 to mill
      show ann
      order ann 0102 to inn
      show ann
      """

    expect story("--crashes 0 run -", script) == """
      ann#1: order 0101 to mill

      What bob sees
      Lines:
        certain  0101 > elm/1 > mill
        certain  0102 > (open)
        certain  0103 > (open)
      Set aside: none
      Inspect: none
      Spare: none

      bob#1: order 0102 to mill
      in sync: ann, bob
      bob's order is refused: mill is ordered for 0101
      ann's order is refused: mill is ordered for 0102

      What ann sees
      Lines:
        certain  0101 > elm/1 > mill
        certain  0102 > (open)
        certain  0103 > (open)
      Troubles:
        contested  0101  mill by ann#1
        contested  0102  mill by bob#1
      Set aside: none
      Inspect: none
      Spare: none

      ann#2: order 0102 to inn

      What ann sees
      Lines:
        certain  0101 > elm/1 > mill
        certain  0102 > (open)
        certain  0103 > (open)
      Troubles:
        cut off  0102  should reach inn, stops at 0102
      Set aside: none
      Inspect: none
      Spare: none


      """
  })
}

test "a job that would cut a customer off is refused, but a move or an observation isn't"
    with scenarios {
  with_tool(() => {
    script = """
      technicians ann
      job ann disconnect elm/2 forge, disconnect elm/1 mill, connect elm/2 mill, connect elm/1 forge
      job ann disconnect elm/1 mill, connect elm/3 forge
      job ann disconnect 0101 elm/1 mill, connect 0101 elm/3 mill
      job ann disconnect 0102 elm/2 forge
      order ann 0102 to nothing
      job ann disconnect 0102 elm/2 forge
      observe ann mill from nothing to nothing
      show ann
      """

    expect story("run -", hamlet + script) == """
      ann's job is refused: it would cut 0101 off from mill
      ann's job is refused: it can't connect elm/3 forge, as one of those sides is in use
      ann#1: disconnect 0101 elm/1 mill, connect 0101 elm/3 mill
      ann's job is refused: it would cut 0102 off from forge
      ann#2: order 0102 to nothing
      ann#3: disconnect 0102 elm/2 forge
      ann#4: observe mill from nothing to nothing

      What ann sees
      Lines:
        uncertain  0101 > elm/3? > (open)
        certain    0102 > (open)
        certain    0103 > (open)
      Troubles:
        unsure  0101  should reach mill
      Set aside: none
      Inspect:
        elm/3  because of ann#4
      Spare:
        elm/1 elm/2 elm/4


      """
  })
}

test "an uncertain line is protected, and a job that hadn't heard of an order is accepted"
    with scenarios {
  with_tool(() => {
    script = """
      technicians ann bob
      exchange 0101 0102
      pairs elm/1 elm/2 oak/1
      houses mill forge
      wired 0101 elm/1 oak/1 mill
      wired 0102 elm/2 forge
      serves 0101 mill
      order ann 0102 to forge
      job bob disconnect elm/2 forge
      observe ann 0101 from nothing to elm/1
      observe bob 0101 from nothing to nothing
      sync
      job ann disconnect oak/1 mill
      show ann
      """

    expect story("--crashes 0 run -", script) == """
      ann#1: order 0102 to forge
      bob#1: disconnect elm/2 forge
      ann#2: observe 0101 from nothing to elm/1
      bob#2: observe 0101 from nothing to nothing
      in sync: ann, bob
      ann's job is refused: it would cut 0101 off from mill

      What ann sees
      Lines:
        uncertain  0101? > elm/1? > oak/1 > mill
        certain    0102 > elm/2 > (open)
      Troubles:
        unsure   0101  should reach mill
        cut off  0102  should reach forge, stops at elm/2
      Set aside:
        ann#2  observe 0101 from nothing to elm/1
               clashes with bob#2; puts 0101 in doubt
        bob#2  observe 0101 from nothing to nothing
               clashes with ann#2; puts 0101 in doubt
      Inspect:
        0101   because of ann#2, bob#2
        elm/1  because of ann#2
      Spare: none


      """
  })
}

const three_houses = """
  technicians ann bob cy
  exchange 0101 0102
  pairs elm/1 elm/2 elm/3
  houses mill inn forge

  """

test "a line is protected while its house is ordered for another number too" with scenarios {
  with_tool(() => {
    script = """
      wired 0101 elm/1 mill
      order ann 0101 to mill
      order bob 0102 to mill
      sync
      job cy disconnect 0101 elm/1
      job cy disconnect 0101 elm/1, connect 0102 elm/1
      job cy disconnect 0101 elm/1 mill, connect 0101 elm/2 mill
      show cy
      """

    expect story("--crashes 0 run -", three_houses + script) == """
      ann#1: order 0101 to mill
      bob#1: order 0102 to mill
      in sync: ann, bob, cy
      cy's job is refused: it would cut 0101 off from mill
      cy's job is refused: it would cut 0101 off from mill
      cy#1: disconnect 0101 elm/1 mill, connect 0101 elm/2 mill

      What cy sees
      Lines:
        certain  0101 > elm/2 > mill
        certain  0102 > (open)
      Troubles:
        contested  0101  mill by ann#1
        contested  0102  mill by bob#1
      Set aside: none
      Inspect: none
      Spare:
        elm/1 elm/3


      """
  })
}

test "a line is protected by any of its orders, until that one is replaced" with scenarios {
  with_tool(() => {
    script = """
      wired 0101 elm/1 mill
      order ann 0101 to inn
      order bob 0101 to mill
      sync
      job cy disconnect elm/1 mill, connect elm/1 inn
      order cy 0101 to inn
      job cy disconnect elm/1 mill, connect elm/1 inn
      show cy
      """

    expect story("--crashes 0 run -", three_houses + script) == """
      ann#1: order 0101 to inn
      bob#1: order 0101 to mill
      in sync: ann, bob, cy
      cy's job is refused: it would cut 0101 off from mill
      cy#1: order 0101 to inn
      cy#2: disconnect elm/1 mill, connect elm/1 inn

      What cy sees
      Lines:
        certain  0101 > elm/1 > inn
        certain  0102 > (open)
      Troubles: none
      Set aside: none
      Inspect: none
      Spare:
        elm/2 elm/3


      """
  })
}

test "a contested line isn't protected at a house that none of its orders names" with scenarios {
  with_tool(() => {
    script = """
      wired 0101 elm/1 forge
      serves 0101 forge
      order ann 0101 to mill
      order bob 0101 to inn
      sync
      order cy 0102 to forge
      job cy disconnect 0101 elm/1, connect 0102 elm/1
      show cy
      """

    expect story("--crashes 0 run -", three_houses + script) == """
      ann#1: order 0101 to mill
      bob#1: order 0101 to inn
      in sync: ann, bob, cy
      cy#1: order 0102 to forge
      cy#2: disconnect 0101 elm/1, connect 0102 elm/1

      What cy sees
      Lines:
        certain  0101 > (open)
        certain  0102 > elm/1 > forge
      Troubles:
        contested  0101  mill by ann#1, inn by bob#1
      Set aside: none
      Inspect: none
      Spare:
        elm/2 elm/3


      """
  })
}

test "a crash keeps all of an order or none, and doesn't get it past a refusal" with scenarios {
  with_tool(() => {
    script = """
      technicians ann
      crash during order ann 0103 to mill
      crash during job ann disconnect elm/1 mill
      crash during order ann 0103 to inn
      show ann
      """

    var kept = 0
    for seed in 0..40 {
      told = story("run - --seed {seed}", hamlet + script)
      expect told.lines()[..4] == [
        "ann's order is refused: mill is ordered for 0101",
        "ann crashes and restarts",
        "ann's job is refused: it would cut 0101 off from mill",
        "ann crashes and restarts",
      ]

      if told.contains("all of it is recorded\nann#1: order 0103 to inn\n") {
        expect told.contains("Troubles:\n  cut off  0103  should reach inn, stops at 0103\n")
        kept += 1
      } else {
        expect told.contains("none of it is recorded") and told.contains("Troubles: none")
      }
    }

    expect 0 < kept < 40
  })
}

const two_cabinets = """
  technicians ann bob
  exchange 0101 0102
  pairs elm/1 elm/2 elm/3 oak/1 oak/2 oak/3
  houses mill forge

  """

test "pairs that lose their number are spare once cleared, and then spare" with scenarios {
  with_tool(() => {
    script = """
      wired 0101 elm/1 oak/1 mill
      show ann
      job ann disconnect 0101 elm/1
      show ann
      job ann disconnect elm/1 oak/1 mill
      show ann
      """

    expect story("run -", two_cabinets + script) == """

      What ann sees
      Lines:
        certain  0101 > elm/1 > oak/1 > mill
        certain  0102 > (open)
      Set aside: none
      Inspect: none
      Spare:
        elm/2 elm/3 oak/2 oak/3

      ann#1: disconnect 0101 elm/1

      What ann sees
      Lines:
        certain  0101 > (open)
        certain  0102 > (open)
      Set aside: none
      Inspect: none
      Spare:
        elm/2 elm/3 oak/2 oak/3
      Spare once cleared:
        elm/1 > oak/1 > mill

      ann#2: disconnect elm/1 oak/1 mill

      What ann sees
      Lines:
        certain  0101 > (open)
        certain  0102 > (open)
      Set aside: none
      Inspect: none
      Spare:
        elm/1 elm/2 elm/3 oak/1 oak/2 oak/3


      """
  })
}

test "dead runs are in order of their first pairs, and an open line isn't one" with scenarios {
  with_tool(() => {
    script = """
      wired oak/3 forge
      wired oak/1 elm/1
      wired elm/3 oak/2 mill
      wired 0101 elm/2
      show bob
      """

    expect story("run -", two_cabinets + script) == """

      What bob sees
      Lines:
        certain  0101 > elm/2 > (open)
        certain  0102 > (open)
      Set aside: none
      Inspect: none
      Spare: none
      Spare once cleared:
        elm/3 > oak/2 > mill
        oak/1 > elm/1
        oak/3 > forge


      """
  })
}

test "a ring is offered from its first pair, until it's broken" with scenarios {
  with_tool(() => {
    script = """
      wired oak/2 elm/2 oak/1 oak/2
      wired elm/3 mill
      wired elm/1 oak/3
      show ann
      job ann disconnect elm/2 oak/1
      show ann
      """

    expect story("run -", two_cabinets + script) == """

      What ann sees
      Lines:
        certain  0101 > (open)
        certain  0102 > (open)
      Set aside: none
      Inspect: none
      Spare: none
      Spare once cleared:
        elm/1 > oak/3
        elm/2 > oak/1 > oak/2 > elm/2
        elm/3 > mill

      ann#1: disconnect elm/2 oak/1

      What ann sees
      Lines:
        certain  0101 > (open)
        certain  0102 > (open)
      Set aside: none
      Inspect: none
      Spare: none
      Spare once cleared:
        elm/1 > oak/3
        elm/3 > mill
        oak/1 > oak/2 > elm/2


      """
  })
}

test "a dead run is offered whatever is on order, and a line never is" with scenarios {
  with_tool(() => {
    script = """
      wired 0101 elm/1 oak/1 mill
      wired elm/2 oak/2 forge
      serves 0101 mill
      serves 0102 forge
      order ann 0101 to nothing
      show ann
      job ann connect 0102 elm/2
      show ann
      """

    expect story("run -", two_cabinets + script) == """
      ann#1: order 0101 to nothing

      What ann sees
      Lines:
        certain  0101 > elm/1 > oak/1 > mill
        certain  0102 > (open)
      Troubles:
        unordered  0101  reaches mill
        cut off    0102  should reach forge, stops at 0102
      Set aside: none
      Inspect: none
      Spare:
        elm/3 oak/3
      Spare once cleared:
        elm/2 > oak/2 > forge

      ann#2: connect 0102 elm/2

      What ann sees
      Lines:
        certain  0101 > elm/1 > oak/1 > mill
        certain  0102 > elm/2 > oak/2 > forge
      Troubles:
        unordered  0101  reaches mill
      Set aside: none
      Inspect: none
      Spare:
        elm/3 oak/3


      """
  })
}

test "dead runs follow each technician's own records" with scenarios {
  with_tool(() => {
    script = """
      wired 0101 elm/1 oak/1 mill
      job ann disconnect 0101 elm/1, disconnect oak/1 mill, connect 0101 elm/2 oak/2 mill
      show bob
      sync
      show bob
      """

    expect story("--crashes 0 run -", two_cabinets + script) == """
      ann#1: disconnect 0101 elm/1, disconnect oak/1 mill, connect 0101 elm/2 oak/2 mill

      What bob sees
      Lines:
        certain  0101 > elm/1 > oak/1 > mill
        certain  0102 > (open)
      Set aside: none
      Inspect: none
      Spare:
        elm/2 elm/3 oak/2 oak/3

      in sync: ann, bob

      What bob sees
      Lines:
        certain  0101 > elm/2 > oak/2 > mill
        certain  0102 > (open)
      Set aside: none
      Inspect: none
      Spare:
        elm/3 oak/3
      Spare once cleared:
        elm/1 > oak/1


      """
  })
}

test "one pair and a house are a dead run" with scenarios {
  with_tool(() => {
    script = """
      technicians ann
      exchange 0101
      pairs elm/1 oak/1
      houses mill
      wired elm/1 oak/1 mill
      show ann
      job ann disconnect elm/1 oak/1
      show ann
      """

    expect story("run -", script) == """

      What ann sees
      Lines:
        certain  0101 > (open)
      Set aside: none
      Inspect: none
      Spare: none
      Spare once cleared:
        elm/1 > oak/1 > mill

      ann#1: disconnect elm/1 oak/1

      What ann sees
      Lines:
        certain  0101 > (open)
      Set aside: none
      Inspect: none
      Spare:
        elm/1
      Spare once cleared:
        oak/1 > mill


      """
  })
}

test "a dead run that two numbers claimed isn't offered until it's seen to be dead" with scenarios {
  with_tool(() => {
    clash = two_cabinets + """
      wired elm/1 oak/1 mill
      job ann connect 0101 elm/1
      job bob connect 0102 elm/1
      sync

      """

    expect not story("run -", clash + "show ann").contains("Spare once cleared")
    expect story("run -", clash + "observe ann elm/1 from nothing to oak/1\nshow ann")
      .ends_with("Spare once cleared:\n  elm/1 > oak/1 > mill\n\n")
  })
}

fn refusal(message: Str) -> CommandResult {
  CommandResult { exit_code: 2, stderr: "wirepairs: {message}\n" }
}

test "bad input is refused before anything is played" with scenarios {
  with_tool(() => {
    expect run_command("run -", input: street + "show ann\nshow di\n")
      == refusal("line 6: there's no technician named di")
    expect run_command("run x") == refusal("\"x\": no such file or folder")
    expect run_command("run - --loss 100") == refusal("--loss: has to be from 0 to 99 (see --help)")
    for delay in [0, Int.max_value()] {
      expect run_command("simulate --delay {delay}")
        == refusal("--delay: has to be from 1 to 100 (see --help)")
    }
  })
}

test "a terminal can't be named (open) or >" with scenarios {
  with_tool(() => {
    start = "technicians ann\nexchange 0101\n"
    open_house = "pairs elm/1\nhouses (open)\nwired 0101 elm/1 (open)\nshow ann\n"
    expect run_command("run -", input: start + open_house)
      == refusal("line 4: \"(open)\" can't be a name")
    expect run_command("run -", input: start + "pairs elm/1 > oak/1\nhouses mill\nshow ann\n")
      == refusal("line 3: \">\" can't be a name")
  })
}

test "a name can't be listed with a character that can't be seen" with scenarios {
  with_tool(() => {
    claimed_twice = """
      pairs elm/1\u{200b}
      job ann connect 0101 elm/1 mill
      job bob connect 0102 elm/1\u{200b} inn
      sync
      show ann
      """

    expect run_command("run -", input: three_houses + claimed_twice)
      == refusal("line 5: \"elm/1\u{200b}\" can't be a name, as it has U+200B in it")
    expect run_command("run -", input: "technicians ann bob\u{a0}cy\npairs elm/1\nshow ann\n")
      == refusal("line 1: \"bob\u{a0}cy\" can't be a name, as it has U+00A0 in it")
  })
}

test "a name can't be listed in two of Unicode's spellings" with scenarios {
  with_tool(() => {
    script = "pairs cafe\u{301}/1 caf\u{e9}/1\njob ann connect 0101 caf\u{e9}/1 mill\nshow ann\n"
    expect run_command("run -", input: three_houses + script)
      == refusal("line 5: there's already a terminal named caf\u{e9}/1")
  })
}

test "names are printed as listed, and a comment or a byte order mark is no name" with scenarios {
  with_tool(() => {
    script = """
      \u{feff}technicians ann  # pasted\u{a0}from the\u{200b} office's list
      exchange 0101
      pairs cafe\u{301}/1 cafe/1 Cafe/1 caf\u{e9}/2
      houses mill
      job ann connect 0101 cafe\u{301}/1 mill
      show ann
      """

    expect story("run -", script) == """
      ann#1: connect 0101 cafe\u{301}/1 mill

      What ann sees
      Lines:
        certain  0101 > cafe\u{301}/1 > mill
      Set aside: none
      Inspect: none
      Spare:
        cafe/1 Cafe/1 caf\u{e9}/2


      """
  })
}

test "an order has to name a house, and no house is in two serves lines" with scenarios {
  with_tool(() => {
    start = "technicians ann\n" + hamlet.cut_text("serves").0
    expect run_command("run -", input: start + "show ann\norder ann 0103 to elm/3\n")
      == refusal("line 8: elm/3 isn't a house")
    expect run_command("run -", input: start + "serves 0101 mill\nserves 0103 mill\nshow ann\n")
      == refusal("line 8: mill is already served by 0101")
  })
}

test "a simulated day passes its checks, and an inspection leaves nothing in doubt" (seed: Int)
    with scenarios {
  with_tool(() => {
    told = story("simulate --seed={seed} --lines 7 --visits 25 --crashes 10 --inspect", "")
    expect told.count("\nChecked: ") == 2

    (_, some(inspected)) =
      told.cut_text("After the inspection") else panic("there was an inspection")
    expect inspected.contains("Inspect: none") and not inspected.contains("uncertain")
  })
}

test "a seed repeats its day, and one technician alone never clashes" with scenarios {
  with_tool(() => {
    expect run_command("simulate --seed 5") == run_command("simulate --seed 5")
    expect story("simulate --seed 5", "") != story("simulate --seed 6", "")
    expect story("simulate --offline 100", "").contains("clashes with")
    expect story("simulate --technicians 1 --visits 50", "").contains("Set aside: none")
  })
}

test "a simulated day with orders passes its checks, and an inspection leaves nobody unsure" (
  seed: Int,
) with scenarios {
  with_tool(() => {
    told = story("simulate --seed={seed} --lines 7 --visits 40 --crashes 10 --orders --inspect", "")
    expect told.count("\nChecked: ") == 2 and told.count("\nTroubles:") == 2

    (_, some(inspected)) =
      told.cut_text("After the inspection") else panic("there was an inspection")
    expect inspected.contains("Inspect: none") and not inspected.contains("unsure")
  })
}

test "orders are only simulated when they're asked for, and are sometimes contested"
    with scenarios {
  with_tool(() => {
    var contested = 0
    for seed in 1..=20 {
      plain = story("simulate --seed {seed}", "")
      expect not plain.contains("order") and not plain.contains("Troubles")
      if story("simulate --seed {seed} --orders", "").contains("\n  contested ") { contested += 1 }
    }

    expect 0 < contested < 20
  })
}

test "a simulated day's report offers its dead runs" with scenarios {
  with_tool(() => {
    expect story("simulate --seed 7 --orders --inspect", "").contains(
      "\nSpare once cleared:\n  main1/5 > street1/3 > house5\n  street2/1 > house7\nChecked: "
    )
  })
}
