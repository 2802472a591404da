// Runs of the whole command that print a label.
import server/scenarios { CommandResult, run_command }
import ../main { expect_run, stockroom, with_tool }

// By hand, 1 kg dries to 533.5 g of tea, 82 of cinnamon, 50 of apple, 39.2 of almond, 30 of ginger
// and 3 of caramel, which is 737.7 g.
test "the example's label" with scenarios {
  stdout = """
    Holiday tea

    Ingredients, by dried weight:
      Black tea      72.3%
      Cinnamon       11.1%
      Apple pieces    6.8%
      Almond flakes   5.3%
      Ginger          4.1%
    Ingredients below 2% are not listed.

    Allergens: MILK, SOY, TREE NUTS

    """
  expect_run([], "'Holiday tea' pantry.tea blends.tea --cutoff 2%", CommandResult { stdout })
  expect_run([], "-c 2% 'holiday TEA' blends.tea pantry.tea", CommandResult { stdout })
}

test "without a cutoff, everything is listed" with scenarios {
  with_tool(() => {
    label = run_command("'Holiday tea' pantry.tea blends.tea").stdout
    expect label.ends_with("  Caramel flavouring   0.4%\n\nAllergens: MILK, SOY, TREE NUTS\n")
  })
}

test "a cutoff that leaves off every ingredient still leaves the allergens" with scenarios {
  stdout = """
    Holiday tea

    Ingredients, by dried weight:
    Ingredients below 100% are not listed.

    Allergens: MILK, SOY, TREE NUTS

    """
  expect_run([], "'Holiday tea' pantry.tea blends.tea -c 100%", CommandResult { stdout })
}

test "a raw ingredient is all of its own label" with scenarios {
  stdout = """
    Almond flakes

    Ingredients, by dried weight:
      Almond flakes  100.0%

    Allergens: TREE NUTS

    """
  expect_run([], "'almond flakes' pantry.tea", CommandResult { stdout })
}

const orchard_label = """
  Orchard tea

  Ingredients, by dried weight:
    Black tea    59.3%
    Apple        18.3%
    Orange peel  12.2%
    Cinnamon     10.2%

  Allergens: SULPHITES

  """

test "a mix that's weighed from the jar doesn't take its loss again" with scenarios {
  expect_run([], "'Orchard tea' pantry.tea orchard.tea", CommandResult { stdout: orchard_label })
}

test "an ingredient that's weighed both ways is one row of the label" with scenarios {
  winter = """
    ingredient Tea
    ingredient Apple
      loss 80%
    ingredient Dried fig
    ingredient Almond
      loss 50%
      allergens tree nuts

    blend Crunch
      1 kg Apple
      1 g Almond

    blend Base
      dried 100 g Apple
      300 g Apple
      100 g dried fig

    blend Winter
      250 g Base
      220 g Tea
      dried 40.1 g Crunch
    """
  stdout = """
    Winter

    Ingredients, by dried weight:
      Tea        56.4%
      Apple      30.8%
      Dried fig  12.8%
    Ingredients below 2% are not listed.

    Allergens: TREE NUTS

    """
  expect_run([winter], "Winter a.tea --cutoff 2%", CommandResult { stdout })
}

test "a label shows label names, even from inside a dried mix" with scenarios {
  expect_run([stockroom], "'Orchard tea' a.tea", CommandResult { stdout: orchard_label })
}

test "a raw ingredient's label has its label name as the title" with scenarios {
  stdout = """
    Orange peel

    Ingredients, by dried weight:
      Orange peel  100.0%

    Allergens: SULPHITES

    """
  expect_run([stockroom], "'peel or-7' a.tea", CommandResult { stdout })
}

test "equal weights go by their label names" with scenarios {
  evening = """
    ingredient A-100
      label Rose
    ingredient Mint
    ingredient Z-900
      label chamomile
    ingredient NX-204
      allergens milk
      label Natural caramel flavouring

    blend Evening
      33 g A-100
      33 g Mint
      33 g Z-900
      1 g NX-204
    """
  stdout = """
    Evening

    Ingredients, by dried weight:
      chamomile  33.0%
      Mint       33.0%
      Rose       33.0%
    Ingredients below 2% are not listed.

    Allergens: MILK

    """
  expect_run([evening], "Evening a.tea --cutoff 2%", CommandResult { stdout })
}

test "comments and allergens that only resemble mistakes are fine" with scenarios {
  truffle = """
    ingredient Caramel
    # Ingredient from the new supplier
      allergens milk, noix, yellow no. 5
    #ingredient Almond
    #  allergens tree nuts

    ingredient Cocoa
      allergens peanuts (may contain), sulphites <10 ppm, nuts 【pecan】
    blend Truffle
      60 g Cocoa
    # blended last
      40 g Caramel
    # blend Old
    #  5 g Almond
    """
  stdout = """
    Truffle

    Ingredients, by dried weight:
      Cocoa    60.0%
      Caramel  40.0%

    Allergens: MILK, NOIX, NUTS 【PECAN】, PEANUTS (MAY CONTAIN), SULPHITES <10 PPM, YELLOW NO. 5

    """
  expect_run([truffle], "Truffle a.tea", CommandResult { stdout })
}

test "a pasted joiner doesn't get an allergen printed twice" with scenarios {
  fudge = """
    ingredient Cream
      allergens milk\u{200d}, so\u{200d}y
    ingredient Butter
      allergens \u{200c}milk, milk
    ingredient Tofu
      allergens soy
    blend Fudge
      3 g Cream
      1 g Butter
    """
  stdout = """
    Fudge

    Ingredients, by dried weight:
      Cream   75.0%
      Butter  25.0%

    Allergens: MILK, SO\u{200d}Y

    """
  expect_run([fudge], "Fudge a.tea", CommandResult { stdout })
}

test "two lots reach the cutoff together, across sheets and branches" with scenarios {
  chai = "blend Chai\n  98 g Tea\n  1 g Lot 2\n  4 g Spice\nblend Spice\n  1 kg Lot 1\n"
  lots = """
    ingredient Tea
    ingredient Lot 1
      label Ginger
      loss 75%
    ingredient Lot 2
      label GINGER
      allergens sulphites
    """
  stdout = """
    Chai

    Ingredients, by dried weight:
      Tea     98.0%
      Ginger   2.0%

    Allergens: SULPHITES

    """
  expect_run([chai, lots], "Chai a.tea b.tea --cutoff 2%", CommandResult { stdout })
}

test "a trace is listed and what dries away isn't, on a sheet from Windows" with scenarios {
  gold = """
    \u{feff}ingredient Tea
    ingredient Rose
    ingredient Saffron
    ingredient Rum
      loss 100%
      allergens sulphites
    blend Gold
      1998.5 g Tea
      1.000 g Rose
      500 mg Saffron
      1 kg Rum

    """
  stdout = """
    Gold

    Ingredients, by dried weight:
      Tea      99.9%
      Rose      0.1%
      Saffron  <0.1%

    Allergens: SULPHITES

    """
  expect_run([gold.replace("\n", "\r\n")], "Gold a.tea", CommandResult { stdout })
}

test "the note gives the cutoff without trailing zeros" with scenarios {
  duo = """
    ingredient Tea
    ingredient Almond
      allergens tree nuts
    blend Duo
      1 g Tea
      1 g Almond
    """
  stdout = """
    Duo

    Ingredients, by dried weight:
    Ingredients below 50.5% are not listed.

    Allergens: TREE NUTS

    """
  expect_run([duo], "Duo a.tea -c 50.50%", CommandResult { stdout })
}

test "names that only look alike are different rows" with scenarios {
  garden = """
    ingredient A
      label Lady's mantle
    ingredient B
      label Lady’s mantle
    ingredient İncir
    ingredient incir
    blend Garden
      4 g A
      3 g B
      2 g İncir
      1 g incir
    """
  stdout = """
    Garden

    Ingredients, by dried weight:
      Lady's mantle  40.0%
      Lady’s mantle  30.0%
      İncir          20.0%
      incir          10.0%

    Allergens: none declared

    """
  expect_run([garden], "Garden a.tea", CommandResult { stdout })
}

test "other qualifiers, other commas and quotation marks are ordinary text" with scenarios {
  cocoa = """
    ingredient Cocoa
      allergens sans gluten, *may contain peanuts
      allergens 牛奶，大豆, nuts "almond, hazel"
    """
  stdout = """
    Cocoa

    Ingredients, by dried weight:
      Cocoa  100.0%

    Allergens: *MAY CONTAIN PEANUTS, HAZEL", NUTS "ALMOND, SANS GLUTEN, 牛奶，大豆

    """
  expect_run([cocoa], "Cocoa a.tea", CommandResult { stdout })
}
