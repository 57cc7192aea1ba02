// Which names a script may list, and how they're printed.
import server/scenarios { run_command }
import ../main { refusal, story, with_tool }

test "a terminal can't be named (open) or >" with scenarios {
  with_tool(() => {
    start = "technicians ann\nexchange 0101\n"
    open_house = "pairs elm/1\nhouses (open)\nwired 0101 elm/1 (open)\nshow ann\n"
    expect run_command("run -", input: start + open_house)
      == refusal("line 4: \"(open)\" can't be a name")
    expect run_command("run -", input: start + "pairs elm/1 > oak/1\nhouses mill\nshow ann\n")
      == refusal("line 3: \">\" can't be a name")
  })
}

test "a name can't be listed with a character that can't be seen" with scenarios {
  with_tool(() => {
    claimed_twice = """
      technicians ann bob cy
      exchange 0101 0102
      pairs elm/1 elm/2 elm/3
      houses mill inn forge
      pairs elm/1\u{200b}
      job ann connect 0101 elm/1 mill
      job bob connect 0102 elm/1\u{200b} inn
      sync
      show ann
      """

    expect run_command("run -", input: claimed_twice)
      == refusal("line 5: \"elm/1\u{200b}\" can't be a name, as it has U+200B in it")
    expect run_command("run -", input: "technicians ann bob\u{a0}cy\npairs elm/1\nshow ann\n")
      == refusal("line 1: \"bob\u{a0}cy\" can't be a name, as it has U+00A0 in it")
  })
}

test "a name can't be listed in two of Unicode's spellings" with scenarios {
  with_tool(() => {
    script = """
      technicians ann bob cy
      exchange 0101 0102
      pairs elm/1 elm/2 elm/3
      houses mill inn forge
      pairs cafe\u{301}/1 caf\u{e9}/1
      job ann connect 0101 caf\u{e9}/1 mill
      show ann

      """

    expect run_command("run -", input: script)
      == refusal("line 5: there's already a terminal named caf\u{e9}/1")
  })
}

test "names are printed as listed, and a comment or a byte order mark is no name" with scenarios {
  with_tool(() => {
    script = """
      \u{feff}technicians ann  # pasted\u{a0}from the\u{200b} office's list
      exchange 0101
      pairs cafe\u{301}/1 cafe/1 Cafe/1 caf\u{e9}/2
      houses mill
      job ann connect 0101 cafe\u{301}/1 mill
      show ann
      """

    expect story("run -", script) == """
      ann#1: connect 0101 cafe\u{301}/1 mill

      What ann sees
      Lines:
        certain  0101 > cafe\u{301}/1 > mill
      Set aside: none
      Inspect: none
      Spare:
        cafe/1 Cafe/1 caf\u{e9}/2


      """
  })
}
