// Runs of the whole command that print a batch sheet.
import server/scenarios { CommandResult }
import ../main { expect_run, stockroom }

test "a batch sheet says what to weigh out" with scenarios {
  stdout = """
    Orchard tea

    To make 5 kg after drying, weigh out:
      Black tea  3054.99 g
      Fruit mix  1527.50 g dried
      Cinnamon    509.17 g

    Allergens: SULPHITES

    """
  expect_run([], "'Orchard tea' pantry.tea orchard.tea --batch 5kg", CommandResult { stdout })
}

test "a batch sheet merges its rows, and leaves nothing off whatever the cutoff" with scenarios {
  punch = """
    ingredient Tea
    ingredient Apple
      loss 80%
    ingredient Rum
      loss 100%
    ingredient Vanilla
      allergens milk
    ingredient Mint
      loss 50%

    blend Herbs
      1 g Mint

    blend Base
      dried 100 g Apple
      200 g Apple
      dried 100 g Herbs

    blend Punch
      200 g Base
      dried 50 g apple
      dried 50 g Herbs
      100 g Tea
      30 g Rum
      1 mg Vanilla
    """
  stdout = """
    Punch

    To make 1.5 kg after drying, weigh out:
      Apple    468.75 g
      Apple    468.75 g dried
      Herbs    468.75 g dried
      Tea      468.75 g
      Rum      140.63 g
      Vanilla    0.01 g

    Allergens: MILK

    """
  expect_run([punch], "Punch a.tea --batch '1.5 kg' --cutoff 10%", CommandResult { stdout })
}

test "a batch may be of a raw ingredient" with scenarios {
  stdout = """
    Apple

    To make 250 g after drying, weigh out:
      Apple  1666.67 g

    Allergens: none declared

    """
  expect_run([], "apple pantry.tea orchard.tea --batch 250g", CommandResult { stdout })
}

test "a batch sheet keeps the sheet's names in its rows" with scenarios {
  stdout = """
    Orchard tea

    To make 5 kg after drying, weigh out:
      Assam TGFOP lot 2291  3054.99 g
      Fruit mix             1527.50 g dried
      Cinnamon               509.17 g

    Allergens: SULPHITES

    """
  expect_run([stockroom], "'Orchard tea' a.tea --batch 5kg", CommandResult { stdout })
}

test "a batch sheet keeps the sheet's name in its title" with scenarios {
  stdout = """
    Peel OR-7

    To make 30 g after drying, weigh out:
      Peel OR-7  100.00 g

    Allergens: SULPHITES

    """
  expect_run([stockroom], "'peel or-7' a.tea --batch 30g", CommandResult { stdout })
}

test "micrograms don't read as milligrams, and Greek words get their capitals" with scenarios {
  fruit = """
    ingredient Apricot
      allergens sulphites (12 \u{b5}g/g)
    ingredient Peach
      allergens sulphites (12 \u{3bc}g/g), sulphites (12 mg/g), γάλα, μέλι
    blend Fruit
      3 g Apricot
      1 g Peach
    """
  stdout = """
    Fruit

    To make 1 kg after drying, weigh out:
      Apricot  750.00 g
      Peach    250.00 g

    Allergens: SULPHITES (12 MG/G), SULPHITES (12 \u{b5}G/G), ΓΆΛΑ, ΜΈΛΙ

    """
  expect_run([fruit], "Fruit a.tea --batch 1kg", CommandResult { stdout })
}
