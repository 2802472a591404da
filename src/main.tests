// These tests run the real main on a simulated machine.
import server/scenarios { CommandResult, run_command, write_file }
import ./mistakes { Mistake }
import ./model { Job, Order }

const pantry: [u8] = embed "../examples/pantry.tea"
const blends: [u8] = embed "../examples/blends.tea"
const orchard: [u8] = embed "../examples/orchard.tea"

// The machine starts with the example sheets.
fn with_tool(scene: fn()) {
  scenarios.run(main, autostart: false, () => {
    write_file("pantry.tea", pantry)
    write_file("blends.tea", blends)
    write_file("orchard.tea", orchard)
    scene()
  })
}

// Writes the sheets as a.tea, b.tea and so on, and runs the command once.
fn expect_run(sheets: [Str], arguments: Str, expected: CommandResult) {
  with_tool(() => {
    for number, text in sheets { write_file(model.sheet_names[number], text) }
    expect run_command(arguments) == expected
  })
}

// By hand, 1 kg dries to 533.5 g of tea, 82 of cinnamon, 50 of apple, 39.2 of almond, 30 of ginger
// and 3 of caramel, which is 737.7 g.
test "the example's label" with scenarios {
  stdout = """
    Holiday tea

    Ingredients, by dried weight:
      Black tea      72.3%
      Cinnamon       11.1%
      Apple pieces    6.8%
      Almond flakes   5.3%
      Ginger          4.1%
    Ingredients below 2% are not listed.

    Allergens: MILK, SOY, TREE NUTS

    """
  expect_run([], "'Holiday tea' pantry.tea blends.tea --cutoff 2%", CommandResult { stdout })
  expect_run([], "-c 2% 'holiday TEA' blends.tea pantry.tea", CommandResult { stdout })
}

const orchard_label = """
  Orchard tea

  Ingredients, by dried weight:
    Black tea    59.3%
    Apple        18.3%
    Orange peel  12.2%
    Cinnamon     10.2%

  Allergens: SULPHITES

  """

test "a mix that's weighed from the jar doesn't take its loss again" with scenarios {
  expect_run([], "'Orchard tea' pantry.tea orchard.tea", CommandResult { stdout: orchard_label })
}

test "an ingredient that's weighed both ways is one row of the label" with scenarios {
  winter = """
    ingredient Tea
    ingredient Apple
      loss 80%
    ingredient Dried fig
    ingredient Almond
      loss 50%
      allergens tree nuts

    blend Crunch
      1 kg Apple
      1 g Almond

    blend Base
      dried 100 g Apple
      300 g Apple
      100 g dried fig

    blend Winter
      250 g Base
      220 g Tea
      dried 40.1 g Crunch
    """
  stdout = """
    Winter

    Ingredients, by dried weight:
      Tea        56.4%
      Apple      30.8%
      Dried fig  12.8%
    Ingredients below 2% are not listed.

    Allergens: TREE NUTS

    """
  expect_run([winter], "Winter a.tea --cutoff 2%", CommandResult { stdout })
}

test "a dried line of which nothing is left is a mistake, even in an unused blend" with scenarios {
  text = """
    ingredient Tea
    ingredient Water
      loss 100%
    blend Plain
      1 g Tea
    blend Spray
      5 g Water
    blend Unused
      10 g Tea
      dried 5 g Spray
      dried 5 g Water
    """
  stderr = "a.tea:10: nothing is left of \"Spray\" after drying\n"
  expect_run([text], "Plain a.tea", CommandResult { exit_code: 1, stderr })
}

test "a dried line needs a weight" with scenarios {
  stderr = "a.tea:3: expected {numbers.weight_hint}, then a name\n"
  text = "ingredient Apple\nblend A\n  dried Apple\n"
  expect_run([text], "A a.tea", CommandResult { exit_code: 1, stderr })
}

const stockroom = """
  ingredient Assam TGFOP lot 2291
    label Black tea
    loss 3%
  ingredient Cinnamon
  ingredient Apple cubes 5mm
    loss 85%
    label Apple
  ingredient Peel OR-7
    loss 70%
    label   Orange   peel
    allergens sulphites

  blend Fruit mix
    3 kg Apple cubes 5mm
    1 kg Peel OR-7

  blend Orchard tea
    600 g Assam TGFOP lot 2291
    100 g Cinnamon
    dried 300 g Fruit mix
  """

test "a label shows label names, even from inside a dried mix" with scenarios {
  expect_run([stockroom], "'Orchard tea' a.tea", CommandResult { stdout: orchard_label })
}

test "a raw ingredient's label has its label name as the title" with scenarios {
  stdout = """
    Orange peel

    Ingredients, by dried weight:
      Orange peel  100.0%

    Allergens: SULPHITES

    """
  expect_run([stockroom], "'peel or-7' a.tea", CommandResult { stdout })
}

test "equal weights go by their label names" with scenarios {
  evening = """
    ingredient A-100
      label Rose
    ingredient Mint
    ingredient Z-900
      label chamomile
    ingredient NX-204
      allergens milk
      label Natural caramel flavouring

    blend Evening
      33 g A-100
      33 g Mint
      33 g Z-900
      1 g NX-204
    """
  stdout = """
    Evening

    Ingredients, by dried weight:
      chamomile  33.0%
      Mint       33.0%
      Rose       33.0%
    Ingredients below 2% are not listed.

    Allergens: MILK

    """
  expect_run([evening], "Evening a.tea --cutoff 2%", CommandResult { stdout })
}

test "a batch sheet keeps the sheet's names in its rows" with scenarios {
  stdout = """
    Orchard tea

    To make 5 kg after drying, weigh out:
      Assam TGFOP lot 2291  3054.99 g
      Fruit mix             1527.50 g dried
      Cinnamon               509.17 g

    Allergens: SULPHITES

    """
  expect_run([stockroom], "'Orchard tea' a.tea --batch 5kg", CommandResult { stdout })
}

test "a batch sheet keeps the sheet's name in its title" with scenarios {
  stdout = """
    Peel OR-7

    To make 30 g after drying, weigh out:
      Peel OR-7  100.00 g

    Allergens: SULPHITES

    """
  expect_run([stockroom], "'peel or-7' a.tea --batch 30g", CommandResult { stdout })
}

test "a bad label line is reported, and a good one defines no name" with scenarios {
  assam = "ingredient Assam\n  label Black tea\n"
  (rest, blend, error) = each(
    ("blend Breakfast\n  1 kg Black tea\n", "Breakfast", "a.tea:4: unknown name \"Black tea\""),
    ("", "'Black tea'", "tealabel: no sheet defines \"Black tea\""),
    ("  loss 3%\n  label Tea\n", "Assam", "a.tea:4: this ingredient already has a label name"),
    ("ingredient Mint\n  label\n", "Assam", "a.tea:4: the name is missing"),
    ("  loss 100%\n", "Assam", "a.tea:1: nothing is left of \"Assam\" after drying"),
    (
      "blend Breakfast\n  1 kg Assam\n  label Morning tea\n",
      "Breakfast",
      "a.tea:5: `label` belongs under an `ingredient` line",
    ),
  )
  expect_run([assam + rest], "{blend} a.tea", CommandResult { exit_code: 1, stderr: "{error}\n" })
}

test "a batch sheet says what to weigh out" with scenarios {
  stdout = """
    Orchard tea

    To make 5 kg after drying, weigh out:
      Black tea  3054.99 g
      Fruit mix  1527.50 g dried
      Cinnamon    509.17 g

    Allergens: SULPHITES

    """
  expect_run([], "'Orchard tea' pantry.tea orchard.tea --batch 5kg", CommandResult { stdout })
}

test "a batch sheet merges its rows, and leaves nothing off whatever the cutoff" with scenarios {
  punch = """
    ingredient Tea
    ingredient Apple
      loss 80%
    ingredient Rum
      loss 100%
    ingredient Vanilla
      allergens milk
    ingredient Mint
      loss 50%

    blend Herbs
      1 g Mint

    blend Base
      dried 100 g Apple
      200 g Apple
      dried 100 g Herbs

    blend Punch
      200 g Base
      dried 50 g apple
      dried 50 g Herbs
      100 g Tea
      30 g Rum
      1 mg Vanilla
    """
  stdout = """
    Punch

    To make 1.5 kg after drying, weigh out:
      Apple    468.75 g
      Apple    468.75 g dried
      Herbs    468.75 g dried
      Tea      468.75 g
      Rum      140.63 g
      Vanilla    0.01 g

    Allergens: MILK

    """
  expect_run([punch], "Punch a.tea --batch '1.5 kg' --cutoff 10%", CommandResult { stdout })
}

test "a batch may be of a raw ingredient" with scenarios {
  stdout = """
    Apple

    To make 250 g after drying, weigh out:
      Apple  1666.67 g

    Allergens: none declared

    """
  expect_run([], "apple pantry.tea orchard.tea --batch 250g", CommandResult { stdout })
}

test "a batch that's malformed or 0 is a wrong option" with scenarios {
  stderr = "tealabel: expected a batch of more than 0, such as 5kg: {numbers.weight_hint}\n"
  weight = each("0kg", "5", "5oz", "-5kg", "''")
  arguments = "'Orchard tea' pantry.tea orchard.tea --batch {weight}"
  expect_run([], arguments, CommandResult { exit_code: 2, stderr })
}

test "a batch sheet has the label's errors" with scenarios {
  arguments = each("Mint pantry.tea", "Ginger blends.tea", "Ginger x", "Ginger pantry.tea -c 2")
  with_tool(() => {
    run = run_command("{arguments} --batch 1kg")
    expect run.exit_code != 0 and run == run_command(arguments)
  })
}

test "without a cutoff, everything is listed" with scenarios {
  with_tool(() => {
    label = run_command("'Holiday tea' pantry.tea blends.tea").stdout
    expect label.ends_with("  Caramel flavouring   0.4%\n\nAllergens: MILK, SOY, TREE NUTS\n")
  })
}

test "a raw ingredient is all of its own label" with scenarios {
  stdout = """
    Almond flakes

    Ingredients, by dried weight:
      Almond flakes  100.0%

    Allergens: TREE NUTS

    """
  expect_run([], "'almond flakes' pantry.tea", CommandResult { stdout })
}

test "a cutoff that leaves off every ingredient still leaves the allergens" with scenarios {
  stdout = """
    Holiday tea

    Ingredients, by dried weight:
    Ingredients below 100% are not listed.

    Allergens: MILK, SOY, TREE NUTS

    """
  expect_run([], "'Holiday tea' pantry.tea blends.tea -c 100%", CommandResult { stdout })
}

test "a sheet can't be given twice" with scenarios {
  stderr = "pantry.tea:3: \"Black tea\" is already defined at pantry.tea:3\n"
  expect_run([], "Ginger pantry.tea pantry.tea", CommandResult { exit_code: 1, stderr })
}

test "of several mistakes, the kind decides which is reported, and then the line" with scenarios {
  circle = "blend A\n1 g A\n"
  unknown = "blend B\n1 g X\n1 g Y\n"
  (text, stderr) = each(
    ("{circle}{unknown}ingredient A\nblend", "a.tea:7: the name is missing\n"),
    ("{circle}{unknown}ingredient A", "a.tea:6: \"A\" is already defined at a.tea:1\n"),
    ("{circle}{unknown}blend C", "a.tea:4: unknown name \"X\"\n"),
    ("{circle}blend C\n{unknown}", "a.tea:3: \"C\" has nothing in it\n"),
  )
  expect_run([text], "A a.tea", CommandResult { exit_code: 1, stderr })
}

test "a mistake on any sheet gives its file and line, and no label" with scenarios {
  (text, stderr) = each(
    ("blend A\n1 g Mint", "a.tea:2: unknown name \"Mint\"\n"),
    ("blend A\n1 g B\nblend B\n1 g A", "a.tea:4: circular recipe: A -> B -> A\n"),
    ("allergens egg", "a.tea:1: `allergens` belongs under an `ingredient` line\n"),
    ("\ningredient Ginger", "a.tea:2: \"Ginger\" is already defined at pantry.tea:9\n"),
  )
  arguments = "'Holiday tea' blends.tea pantry.tea a.tea"
  expect_run([text], arguments, CommandResult { exit_code: 1, stderr })
}

test "a comma inside an allergen gets an error, and not a shuffled label" with scenarios {
  (allergens, message) = each(
    (
      "coconut (no gluten, soy), milk",
      "an allergen has to close its brackets before any comma, as in `nuts (almond and pecan)`",
    ),
    (
      "sulphites over 0,001%, milk",
      "a comma can't stand between digits: write 0.5 or 1000, or put a space after it",
    ),
  )
  expected = CommandResult { exit_code: 1, stderr: "a.tea:2: {message}\n" }
  expect_run(["ingredient Topping\nallergens {allergens}"], "Topping a.tea", expected)
}

test "a comma in any script's brackets or number gets an error too" with scenarios {
  brackets =
    "an allergen has to close its brackets before any comma, as in `nuts (almond and pecan)`"
  digits = "a comma can't stand between digits: write 0.5 or 1000, or put a space after it"
  (lines, error) = each(
    ("allergens tree nuts ［almond, pecan］, milk, soy", "2: {brackets}"),
    ("allergens tree nuts 【almond", "2: {brackets}"),
    ("allergens tree nuts [a) almond, b) pecan], milk", "2: {brackets}"),
    ("loss 70%\n  allergens sulphites ０,５ mg", "3: {digits}"),
  )
  expected = CommandResult { exit_code: 1, stderr: "a.tea:{error}\n" }
  expect_run(["ingredient Praline\n  {lines}\n"], "Praline a.tea", expected)
}

test "an allergen can't be sorted in behind another's `may contain` or `no`" with scenarios {
  (certain, qualified) =
    each(("milk", "may contain peanuts, sesame"), ("peanuts", "no gluten, soy"))
  truffle = """
    ingredient Caramel
      allergens {certain}
    ingredient Cocoa
      allergens {qualified}
    blend Truffle
      60 g Cocoa
      40 g Caramel
    """
  stderr = "a.tea:4: an allergen can't begin with `may`, `no`, `trace`, `traces` or `free from`: "
    + "name it first, as in `peanuts (may contain)`\n"
  expect_run([truffle], "Truffle a.tea", CommandResult { exit_code: 1, stderr })
}

test "the lines under a commented-out heading don't join the definition above" with scenarios {
  almond = "ingredient Tea\n#ingredient Almond lot 7\n  label Almond\n  allergens tree nuts\n"
  old_blend = """
    ingredient Tea
    ingredient Mint
    blend New
      100 g Tea

    # blend Old
    # last made in spring

      100 g Mint
    """
  (text, blend, line, comment) = each((almond, "Tea", 3, 2), (old_blend, "New", 9, 6))
  stderr = "a.tea:{line}: this line belongs to nothing, since the comment at line {comment} "
    + "reads as a commented-out heading\n"
  expect_run([text], "{blend} a.tea", CommandResult { exit_code: 1, stderr })
}

test "comments and allergens that only resemble mistakes are fine" with scenarios {
  truffle = """
    ingredient Caramel
    # Ingredient from the new supplier
      allergens milk, noix, yellow no. 5
    #ingredient Almond
    #  allergens tree nuts

    ingredient Cocoa
      allergens peanuts (may contain), sulphites <10 ppm, nuts 【pecan】
    blend Truffle
      60 g Cocoa
    # blended last
      40 g Caramel
    # blend Old
    #  5 g Almond
    """
  stdout = """
    Truffle

    Ingredients, by dried weight:
      Cocoa    60.0%
      Caramel  40.0%

    Allergens: MILK, NOIX, NUTS 【PECAN】, PEANUTS (MAY CONTAIN), SULPHITES <10 PPM, YELLOW NO. 5

    """
  expect_run([truffle], "Truffle a.tea", CommandResult { stdout })
}

test "micrograms don't read as milligrams, and Greek words get their capitals" with scenarios {
  fruit = """
    ingredient Apricot
      allergens sulphites (12 \u{b5}g/g)
    ingredient Peach
      allergens sulphites (12 \u{3bc}g/g), sulphites (12 mg/g), γάλα, μέλι
    blend Fruit
      3 g Apricot
      1 g Peach
    """
  stdout = """
    Fruit

    To make 1 kg after drying, weigh out:
      Apricot  750.00 g
      Peach    250.00 g

    Allergens: SULPHITES (12 MG/G), SULPHITES (12 \u{b5}G/G), ΓΆΛΑ, ΜΈΛΙ

    """
  expect_run([fruit], "Fruit a.tea --batch 1kg", CommandResult { stdout })
}

test "a pasted joiner doesn't get an allergen printed twice" with scenarios {
  fudge = """
    ingredient Cream
      allergens milk\u{200d}, so\u{200d}y
    ingredient Butter
      allergens \u{200c}milk, milk
    ingredient Tofu
      allergens soy
    blend Fudge
      3 g Cream
      1 g Butter
    """
  stdout = """
    Fudge

    Ingredients, by dried weight:
      Cream   75.0%
      Butter  25.0%

    Allergens: MILK, SO\u{200d}Y

    """
  expect_run([fudge], "Fudge a.tea", CommandResult { stdout })
}

test "an invisible character can't hide that a name is defined twice" with scenarios {
  gift = "blend Gift\n1 g Praline\ningredient Praline"
  pasted = "# Pasted from the supplier\ningredient Praline\u{200b}\nallergens nuts"
  stderr = "b.tea:2: \"Praline\u{200b}\" is already defined at a.tea:3\n"
  expect_run([gift, pasted], "Gift a.tea b.tea", CommandResult { exit_code: 1, stderr })
}

test "a mistake on the command line gives no label" with scenarios {
  unknown = "tealabel: no sheet defines \"Mint\"\n"
  expect_run([], "Mint pantry.tea", CommandResult { exit_code: 1, stderr: unknown })
  missing = "tealabel: \"x\": no such file or folder\n"
  expect_run([], "Ginger pantry.tea x", CommandResult { exit_code: 2, stderr: missing })
  no_sign = "tealabel: expected a cutoff {numbers.percent_hint}\n"
  expect_run([], "Ginger pantry.tea --cutoff 0.02", CommandResult { exit_code: 2, stderr: no_sign })
  with_tool(() => {
    no_sheets = run_command("Ginger")
    expect no_sheets.exit_code == 2 and no_sheets.stdout == ""
  })
}

test "a damaged sheet gives a label or an error with its place, and never both" (
  position: u16,
  new_byte: u8?,
) with scenarios {
  var damaged = concat([pantry, blends])
  at = Int(position) * 7 % damaged.size
  if new_byte is some(byte) { damaged[at] = byte } else { _ = damaged.remove(at) }
  with_tool(() => {
    write_file("new.tea", concat(["blend Top\n1 g Holiday tea\n", damaged]))
    run = run_command("Top new.tea")
    if run.exit_code == 0 {
      expect run.stdout.contains("\nAllergens: ") and run.stderr == ""
    } else {
      expect run.exit_code == 1 and run.stdout == "" and run.stderr.starts_with("new.tea:")
    }
  })
}

fn run_job(job: Job, sheets: [List<Text>], order: Order? = none) -> CommandResult {
  for number, lines in sheets {
    write_file(model.sheet_names[number], lines.join(if job.has_crlf { "\r\n" } else { "\n" }))
  }

  run_command("{job.arguments()} {order?.argument() else ""}")
}

test "a label matches the model's" (job: Job) with scenarios {
  expected = if job.error() is some(stderr) {
    CommandResult { exit_code: 1, stderr }
  } else {
    CommandResult { stdout: job.label() }
  }

  with_tool(() => { expect run_job(job, job.sheets()) == expected })
}

test "a batch sheet matches the model's" (job: Job, order: Order) with scenarios {
  expected = if job.error() is some(stderr) {
    CommandResult { exit_code: 1, stderr }
  } else {
    CommandResult { stdout: job.batch_sheet(order) }
  }

  with_tool(() => { expect run_job(job, job.sheets(), order) == expected })
}

test "a batch sheet is the same with or without label lines" (job: Job, order: Order)
    with scenarios {
  bare = job.without_label_lines()
  with_tool(() => {
    (run, bare_run) = (run_job(job, job.sheets(), order), run_job(bare, bare.sheets(), order))
    expect run == bare_run
  })
}

test "a mistake in a drawn recipe gives its own error, at its own line, and no label" (
  job: Job,
  mistake: Mistake,
  order: Order?,
) with scenarios {
  spoiled = mistakes.spoil(job, mistake)
  with_tool(() => {
    run = run_job(job, spoiled.sheets, order)
    expect run.exit_code == 1 and run.stdout == ""
    expect spoiled.right_errors.has(run.stderr)
  })
}
