// The days that `simulate` makes up.
import server/scenarios { run_command }
import ../main { story, with_tool }

test "a simulated day passes its checks, and an inspection leaves nothing in doubt" (seed: Int)
    with scenarios {
  with_tool(() => {
    told = story("simulate --seed={seed} --lines 7 --visits 25 --crashes 10 --inspect", "")
    expect told.count("\nChecked: ") == 2

    (_, some(inspected)) =
      told.cut_text("After the inspection") else panic("there was an inspection")
    expect inspected.contains("Inspect: none") and not inspected.contains("uncertain")
  })
}

test "a seed repeats its day, and one technician alone never clashes" with scenarios {
  with_tool(() => {
    expect run_command("simulate --seed 5") == run_command("simulate --seed 5")
    expect story("simulate --seed 5", "") != story("simulate --seed 6", "")
    expect story("simulate --offline 100", "").contains("clashes with")
    expect story("simulate --technicians 1 --visits 50", "").contains("Set aside: none")
  })
}

test "a simulated day with orders passes its checks, and an inspection leaves nobody unsure" (
  seed: Int,
) with scenarios {
  with_tool(() => {
    told = story("simulate --seed={seed} --lines 7 --visits 40 --crashes 10 --orders --inspect", "")
    expect told.count("\nChecked: ") == 2 and told.count("\nTroubles:") == 2

    (_, some(inspected)) =
      told.cut_text("After the inspection") else panic("there was an inspection")
    expect inspected.contains("Inspect: none") and not inspected.contains("unsure")
  })
}

test "orders are only simulated when they're asked for, and are sometimes contested"
    with scenarios {
  with_tool(() => {
    var contested = 0
    for seed in 1..=20 {
      plain = story("simulate --seed {seed}", "")
      expect not plain.contains("order") and not plain.contains("Troubles")
      if story("simulate --seed {seed} --orders", "").contains("\n  contested ") { contested += 1 }
    }

    expect 0 < contested < 20
  })
}

test "a simulated day's report offers its dead runs" with scenarios {
  with_tool(() => {
    expect story("simulate --seed 7 --orders --inspect", "").contains(
      "\nSpare once cleared:\n  main1/5 > street1/3 > house5\n  street2/1 > house7\nChecked: "
    )
  })
}
