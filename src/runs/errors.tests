// Runs of the whole command that end with an error.
import server/scenarios { CommandResult, run_command }
import ../main { expect_run, with_tool }
import ../numbers

test "a mistake on the command line gives no label" with scenarios {
  unknown = "tealabel: no sheet defines \"Mint\"\n"
  expect_run([], "Mint pantry.tea", CommandResult { exit_code: 1, stderr: unknown })
  missing = "tealabel: \"x\": no such file or folder\n"
  expect_run([], "Ginger pantry.tea x", CommandResult { exit_code: 2, stderr: missing })
  no_sign = "tealabel: expected a cutoff {numbers.percent_hint}\n"
  expect_run([], "Ginger pantry.tea --cutoff 0.02", CommandResult { exit_code: 2, stderr: no_sign })
  with_tool(() => {
    no_sheets = run_command("Ginger")
    expect no_sheets.exit_code == 2 and no_sheets.stdout == ""
  })
}

test "a batch that's malformed or 0 is a wrong option" with scenarios {
  stderr = "tealabel: expected a batch of more than 0, such as 5kg: {numbers.weight_hint}\n"
  weight = each("0kg", "5", "5oz", "-5kg", "''")
  arguments = "'Orchard tea' pantry.tea orchard.tea --batch {weight}"
  expect_run([], arguments, CommandResult { exit_code: 2, stderr })
}

test "a batch sheet has the label's errors" with scenarios {
  arguments = each("Mint pantry.tea", "Ginger blends.tea", "Ginger x", "Ginger pantry.tea -c 2")
  with_tool(() => {
    run = run_command("{arguments} --batch 1kg")
    expect run.exit_code != 0 and run == run_command(arguments)
  })
}

test "a mistake on any sheet gives its file and line, and no label" with scenarios {
  (text, stderr) = each(
    ("blend A\n1 g Mint", "a.tea:2: unknown name \"Mint\"\n"),
    ("blend A\n1 g B\nblend B\n1 g A", "a.tea:4: circular recipe: A -> B -> A\n"),
    ("allergens egg", "a.tea:1: `allergens` belongs under an `ingredient` line\n"),
    ("\ningredient Ginger", "a.tea:2: \"Ginger\" is already defined at pantry.tea:9\n"),
  )
  arguments = "'Holiday tea' blends.tea pantry.tea a.tea"
  expect_run([text], arguments, CommandResult { exit_code: 1, stderr })
}

test "of several mistakes, the kind decides which is reported, and then the line" with scenarios {
  circle = "blend A\n1 g A\n"
  unknown = "blend B\n1 g X\n1 g Y\n"
  (text, stderr) = each(
    ("{circle}{unknown}ingredient A\nblend", "a.tea:7: the name is missing\n"),
    ("{circle}{unknown}ingredient A", "a.tea:6: \"A\" is already defined at a.tea:1\n"),
    ("{circle}{unknown}blend C", "a.tea:4: unknown name \"X\"\n"),
    ("{circle}blend C\n{unknown}", "a.tea:3: \"C\" has nothing in it\n"),
  )
  expect_run([text], "A a.tea", CommandResult { exit_code: 1, stderr })
}

test "a name that's defined again comes before an earlier sheet's unknown name" with scenarios {
  gift = "blend Gift\n  1 g Gnger\ningredient Black tea\n"
  stock = "# New stock\ningredient BLACK  TEA\n"
  stderr = "b.tea:2: \"BLACK TEA\" is already defined at a.tea:3\n"
  expect_run([gift, stock], "Gift a.tea b.tea", CommandResult { exit_code: 1, stderr })
}

test "a circle through a dried line stops a batch sheet, even in an unused blend" with scenarios {
  solera = "blend Solera\n  9 g Tea\n  dried 1 g solera\n"
  expected = CommandResult { exit_code: 1, stderr: "b.tea:3: circular recipe: Solera -> Solera\n" }
  expect_run(["ingredient Tea\n", solera], "Tea a.tea b.tea --batch 1kg", expected)
}

test "a sheet can't be given twice" with scenarios {
  stderr = "pantry.tea:3: \"Black tea\" is already defined at pantry.tea:3\n"
  expect_run([], "Ginger pantry.tea pantry.tea", CommandResult { exit_code: 1, stderr })
}

test "an invisible character can't hide that a name is defined twice" with scenarios {
  gift = "blend Gift\n1 g Praline\ningredient Praline"
  pasted = "# Pasted from the supplier\ningredient Praline\u{200b}\nallergens nuts"
  stderr = "b.tea:2: \"Praline\u{200b}\" is already defined at a.tea:3\n"
  expect_run([gift, pasted], "Gift a.tea b.tea", CommandResult { exit_code: 1, stderr })
}

test "a dried line of which nothing is left is a mistake, even in an unused blend" with scenarios {
  text = """
    ingredient Tea
    ingredient Water
      loss 100%
    blend Plain
      1 g Tea
    blend Spray
      5 g Water
    blend Unused
      10 g Tea
      dried 5 g Spray
      dried 5 g Water
    """
  stderr = "a.tea:10: nothing is left of \"Spray\" after drying\n"
  expect_run([text], "Plain a.tea", CommandResult { exit_code: 1, stderr })
}

test "a dried line needs a weight" with scenarios {
  stderr = "a.tea:3: expected {numbers.weight_hint}, then a name\n"
  text = "ingredient Apple\nblend A\n  dried Apple\n"
  expect_run([text], "A a.tea", CommandResult { exit_code: 1, stderr })
}

test "a bad label line is reported, and a good one defines no name" with scenarios {
  assam = "ingredient Assam\n  label Black tea\n"
  (rest, blend, error) = each(
    ("blend Breakfast\n  1 kg Black tea\n", "Breakfast", "a.tea:4: unknown name \"Black tea\""),
    ("", "'Black tea'", "tealabel: no sheet defines \"Black tea\""),
    ("  loss 3%\n  label Tea\n", "Assam", "a.tea:4: this ingredient already has a label name"),
    ("ingredient Mint\n  label\n", "Assam", "a.tea:4: the name is missing"),
    ("  loss 100%\n", "Assam", "a.tea:1: nothing is left of \"Assam\" after drying"),
    (
      "blend Breakfast\n  1 kg Assam\n  label Morning tea\n",
      "Breakfast",
      "a.tea:5: `label` belongs under an `ingredient` line",
    ),
  )
  expect_run([assam + rest], "{blend} a.tea", CommandResult { exit_code: 1, stderr: "{error}\n" })
}

test "the lines under a commented-out heading don't join the definition above" with scenarios {
  almond = "ingredient Tea\n#ingredient Almond lot 7\n  label Almond\n  allergens tree nuts\n"
  old_blend = """
    ingredient Tea
    ingredient Mint
    blend New
      100 g Tea

    # blend Old
    # last made in spring

      100 g Mint
    """
  (text, blend, line, comment) = each((almond, "Tea", 3, 2), (old_blend, "New", 9, 6))
  stderr = "a.tea:{line}: this line belongs to nothing, since the comment at line {comment} "
    + "reads as a commented-out heading\n"
  expect_run([text], "{blend} a.tea", CommandResult { exit_code: 1, stderr })
}

test "a comma inside an allergen gets an error, and not a shuffled label" with scenarios {
  (allergens, message) = each(
    (
      "coconut (no gluten, soy), milk",
      "an allergen has to close its brackets before any comma, as in `nuts (almond and pecan)`",
    ),
    (
      "sulphites over 0,001%, milk",
      "a comma can't stand between digits: write 0.5 or 1000, or put a space after it",
    ),
  )
  expected = CommandResult { exit_code: 1, stderr: "a.tea:2: {message}\n" }
  expect_run(["ingredient Topping\nallergens {allergens}"], "Topping a.tea", expected)
}

test "a comma in any script's brackets or number gets an error too" with scenarios {
  brackets =
    "an allergen has to close its brackets before any comma, as in `nuts (almond and pecan)`"
  digits = "a comma can't stand between digits: write 0.5 or 1000, or put a space after it"
  (lines, error) = each(
    ("allergens tree nuts ［almond, pecan］, milk, soy", "2: {brackets}"),
    ("allergens tree nuts 【almond", "2: {brackets}"),
    ("allergens tree nuts [a) almond, b) pecan], milk", "2: {brackets}"),
    ("allergens nuts 「almond」\n  allergens nuts 「almond, pecan」", "3: {brackets}"),
    ("loss 70%\n  allergens sulphites ０,５ mg", "3: {digits}"),
  )
  expected = CommandResult { exit_code: 1, stderr: "a.tea:{error}\n" }
  expect_run(["ingredient Praline\n  {lines}\n"], "Praline a.tea", expected)
}

test "an allergen can't be sorted in behind another's `may contain` or `no`" with scenarios {
  (certain, qualified) =
    each(("milk", "may contain peanuts, sesame"), ("peanuts", "no gluten, soy"))
  truffle = """
    ingredient Caramel
      allergens {certain}
    ingredient Cocoa
      allergens {qualified}
    blend Truffle
      60 g Cocoa
      40 g Caramel
    """
  stderr = "a.tea:4: an allergen can't begin with `may`, `no`, `trace`, `traces` or `free from`: "
    + "name it first, as in `peanuts (may contain)`\n"
  expect_run([truffle], "Truffle a.tea", CommandResult { exit_code: 1, stderr })
}
