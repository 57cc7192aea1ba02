// The days that `simulate` makes up.
import server/scenarios { run_command }
import ../main { output, story, with_tool }

test "a simulated day passes its checks, and an inspection leaves nothing in doubt" (seed: Int)
    with scenarios {
  with_tool(() => {
    told = story("simulate --seed={seed} --lines 7 --visits 25 --crashes 10 --inspect", "")
    expect told.count("\nChecked: ") == 2

    (_, some(inspected)) =
      told.cut_text("After the inspection") else panic("there was an inspection")
    expect inspected.contains("Inspect: none") and not inspected.contains("uncertain")
  })
}

test "a seed repeats its day, and one technician alone never clashes" with scenarios {
  with_tool(() => {
    expect run_command("simulate --seed 5") == run_command("simulate --seed 5")
    expect story("simulate --seed 5", "") != story("simulate --seed 6", "")
    expect story("simulate --offline 100", "").contains("clashes with")
    expect story("simulate --technicians 1 --visits 50", "").contains("Set aside: none")
  })
}

test "a simulated day with orders passes its checks, and an inspection leaves nobody unsure" (
  seed: Int,
) with scenarios {
  with_tool(() => {
    told = story("simulate --seed={seed} --lines 7 --visits 40 --crashes 10 --orders --inspect", "")
    expect told.count("\nChecked: ") == 2 and told.count("\nTroubles:") == 2

    (_, some(inspected)) =
      told.cut_text("After the inspection") else panic("there was an inspection")
    expect inspected.contains("Inspect: none") and not inspected.contains("unsure")
  })
}

test "orders are only simulated when they're asked for, and are sometimes contested"
    with scenarios {
  with_tool(() => {
    var contested = 0
    for seed in 1..=20 {
      plain = story("simulate --seed {seed}", "")
      expect not plain.contains("order") and not plain.contains("Troubles")
      if story("simulate --seed {seed} --orders", "").contains("\n  contested ") { contested += 1 }
    }

    expect 0 < contested < 20
  })
}

test "a simulated day's report offers its dead runs" with scenarios {
  with_tool(() => {
    expect story("simulate --seed 7 --orders --inspect", "").contains(
      "\nSpare once cleared:\n  main1/5 > street1/3 > house5\n  street2/1 > house7\nChecked: "
    )
  })
}

test "a simulated day tells its work, and reports before and after inspection" with scenarios {
  with_tool(() => {
    plan = "--seed 2 --technicians 2 --lines 3 --visits 4 --offline 100 --orders --inspect"
    expect output("simulate {plan}", "") == """
      ann#1: order 555-0002 to nothing
      bob#1: disconnect 555-0002 main1/2 street1/2, connect 555-0002 main1/3 street1/2
      ann#2: disconnect 555-0002 main1/2 street1/2 house2
      bob#2: order 555-0003 to house3

      At the end of the day, with everybody in sync
      Lines:
        certain    555-0001 > main1/1 > street1/1 > house1
        uncertain  555-0002? > main1/2? > street1/2? > house2?
        certain    555-0003 > (open)
      Troubles:
        cut off  555-0003  should reach house3, stops at 555-0003
      Set aside:
        bob#1  disconnect 555-0002 main1/2 street1/2, connect 555-0002 main1/3 street1/2
               clashes with ann#2; puts 555-0002 in doubt
        ann#2  disconnect 555-0002 main1/2 street1/2 house2
               clashes with bob#1; puts 555-0002 in doubt
      Inspect:
        555-0002   because of bob#1, ann#2
        main1/2    because of bob#1, ann#2
        main1/3    because of bob#1
        street1/2  because of bob#1, ann#2
        house2     because of ann#2
      Spare:
        main1/4 main1/5 street1/3 street1/4 street1/5
      Checked: all agree, no work was lost, and undisputed terminals match the real wires

      ann#3: observe 555-0002 from nothing to nothing
      ann#4: observe main1/2 from nothing to nothing
      ann#5: observe main1/3 from nothing to nothing
      ann#6: observe street1/2 from nothing to nothing
      ann#7: observe house2 from nothing to nothing

      After the inspection, with everybody in sync
      Lines:
        certain  555-0001 > main1/1 > street1/1 > house1
        certain  555-0002 > (open)
        certain  555-0003 > (open)
      Troubles:
        cut off  555-0003  should reach house3, stops at 555-0003
      Set aside:
        bob#1  disconnect 555-0002 main1/2 street1/2, connect 555-0002 main1/3 street1/2
               clashes with ann#2; settled by inspection
        ann#2  disconnect 555-0002 main1/2 street1/2 house2
               clashes with bob#1; settled by inspection
      Inspect: none
      Spare:
        main1/2 main1/3 main1/4 main1/5 street1/2 street1/3 street1/4 street1/5
      Checked: all agree, no work was lost, and undisputed terminals match the real wires

      Network: 27 messages, 2 lost, 4 repeated; 0 crashes

      """
  })
}
