import ./label { Entry }

test "a label has a title, aligned shares and allergens" {
  entries: List<Entry> = [
    Entry { item: 0, name: "Thé vert", share: 1000 },
    Entry { item: 1, name: "玄米", share: 5 },
    Entry { item: 2, name: "Saffron", share: 0 },
  ]
  allergens: List<Text> = ["MILK", "SOY"]
  label = Label { title: "Gift", entries, cutoff: 10_000, is_shortened: true, allergens }
  expect render(label) == """
    Gift

    Ingredients, by dried weight:
      Thé vert  100.0%
      玄米        0.5%
      Saffron    <0.1%
    Ingredients below 0.01% are not listed.

    Allergens: MILK, SOY

    """
}

test "a label says so if it has no allergens, and only mentions a cutoff that left something off" {
  entries: List<Entry> = [Entry { item: 0, name: "Tea", share: 1000 }]
  label = Label { title: "Plain", entries, cutoff: 2_000_000, is_shortened: false, allergens: [] }
  expect render(label)
    == "Plain\n\nIngredients, by dried weight:\n  Tea  100.0%\n\nAllergens: none declared\n"
}

test "a batch sheet lines up its weights, however long they are" {
  all: List<Row> = [
    Row { item: 0, name: "Thé vert", is_dried: false, hundredths: Nat.from_u64(10).pow(22) },
    Row { item: 1, name: "玄米", is_dried: true, hundredths: Nat.from_u64(5) },
  ]
  target = numbers.parse_target("02.0g") else panic("not a weight")
  expect render_batch(Batch { title: "Gift", target, rows: all, allergens: ["MILK", "SOY"] }) == """
    Gift

    To make 02.0 g after drying, weigh out:
      Thé vert  100000000000000000000.00 g
      玄米                          0.05 g dried

    Allergens: MILK, SOY

    """
}
