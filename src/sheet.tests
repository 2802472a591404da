import ./helpers { allergens_of, error_in, joiners, other_invisibles }

fn at(line: Int) -> Place { Place { file: "a.tea", line } }

test "a sheet has ingredients and blends" {
  text = """
    # From the spring list
    ingredient Almond flakes
      loss 2.5%
      allergens tree nuts, Sesame

    blend No. 5
      1.5 g Almond flakes
    ingredient Black tea
    """
  almond = Ingredient { loss: 2_500_000, allergens: ["TREE NUTS", "SESAME"] }
  weight = Nat.from_u64(1_500_000_000)
  portion = Portion { name: "Almond flakes", weight, is_dried: false, place: at(7) }
  expect parse("a.tea", text) == [
    Definition { name: "Almond flakes", place: at(2), body: :ingredient(almond) },
    Definition { name: "No. 5", place: at(6), body: :blend([portion]) },
    Definition { name: "Black tea", place: at(8), body: :ingredient(Ingredient {}) },
  ]
}

test "a label name may stand anywhere under its ingredient, and is spaced like any name" {
  (label, loss, allergens) = ("\tlabel  Nut\u{a0} mix #2 ", "loss 1%", "allergens soy")
  lines = each([label, loss, allergens], [loss, label, allergens], [loss, allergens, label])
  definitions = parse("a.tea", "ingredient A\n{lines.join("\n")}\ningredient label")
  expect definitions.map(definition => definition.name) == ["A", "label"]
  expect definitions.map(definition => definition.body) == [
    :ingredient(Ingredient { label: "Nut mix #2", loss: 1_000_000, allergens: ["SOY"] }),
    :ingredient(Ingredient {}),
  ]
}

test "a malformed or second label line is refused" {
  expect error_in("ingredient A\nlabel{each("", " \t")}") == "a.tea:2: the name is missing"
  expect error_in("ingredient A\nLabel Tea") == "a.tea:2: {line_hint}"
  expect error_in("ingredient A\nlabel Tea\nloss 3%\nlabel {each("Tea", "Mint")}")
    == "a.tea:4: this ingredient already has a label name"
  expect error_in("ingredient A\nlabel Tea\ningredient B\nlabel Tea") is none
}

test "`dried` counts only at the start of a line" {
  definitions = parse("a.tea", "blend A\n dried\t3 g Fig\n3 g dried fig\ndried 3 g dried fig")
  expect definitions[0].body is :blend(portions)
    and portions.map(portion => (portion.is_dried, portion.name))
      == [(true, "Fig"), (false, "dried fig"), (true, "dried fig")]
}

test "a malformed or misplaced dried line is refused" {
  expect error_in("blend A\ndried {each("", "Apple", "5 g", "5g Black tea", "dried 5 g B")}")
    == "a.tea:2: {portion_hint}"
  expect error_in("blend A\ndried 0 g B") == "a.tea:2: a weight has to be more than 0"
  expect error_in("blend A\nDried 5 g B") == "a.tea:2: {line_hint}"
  expect error_in("ingredient A\ndried 5 g B") == "a.tea:2: a weight belongs under a `blend` line"
}

test "line endings, a byte-order mark and extra spaces make no difference" {
  expect parse("a.tea", "\u{feff}ingredient  Black\u{a0}tea \r\n\tloss\t4 %\r\n")
    == parse("a.tea", "ingredient Black tea\nloss 4%")
}

test "no allergen is lost to a second line or a #" {
  expect allergens_of("allergens milk\nloss 1%\nallergens soy") == ["MILK", "SOY"]
  expect allergens_of("allergens yellow #5, milk") == ["YELLOW #5", "MILK"]
}

test "a name that can't be seen is missing" {
  invisible = each(joiners + other_invisibles)
  expect error_in("{each("ingredient", "blend")} {invisible}") == "a.tea:1: the name is missing"
  expect error_in("ingredient A\nlabel {invisible}") == "a.tea:2: the name is missing"
  expect error_in("ingredient A\nallergens milk, {invisible}")
    == "a.tea:2: an allergen's name is missing"
}

test "a line break that isn't LF can't hide an allergen in a comment" {
  expect error_in("ingredient A\n# note\rallergens milk")
    == "a.tea:2: this line has a control character (U+000D)"
  expect error_in("ingredient A\n# note\u{2028}allergens milk")
    == "a.tea:2: this line has a control character (U+2028)"
}

test "a mark that changes the direction of text is refused, since it could disguise a name" {
  (mark, code) = each(("\u{202e}", "202E"), ("\u{2067}", "2067"), ("\u{200f}", "200F"))
  expect error_in("ingredient A\nallergens mi{mark}lk")
    == "a.tea:2: this line has a control character (U+{code})"
}

test "a malformed line is reported with its number" {
  expect error_in("\n{each("ingredient", "blend ")}") == "a.tea:2: the name is missing"
  expect error_in(concat(["\n\nblend Th", [0xe9]])) == "a.tea:3: this line isn't UTF-8 text"
  expect error_in("ingredient A\nalergens milk") == "a.tea:2: {line_hint}"
}

test "a malformed loss is refused" {
  expect error_in("ingredient A\nloss {each("", "0.1", "101%", "-1%", "5% or so")}")
    == "a.tea:2: expected a loss from 0% to 100%, with at most 6 decimals, such as 4.5%"
  expect error_in("ingredient A\nloss 0%\nloss 2%") == "a.tea:3: this ingredient already has a loss"
}

test "a malformed weight is refused" {
  expect error_in("blend A\n{each("5", "5 g", "5g Black tea", "5 Black tea", "1,5 g B")}")
    == "a.tea:2: expected a number with at most 6 decimals, then mg, g or kg, then a name"
  expect error_in("blend A\n0.0 g B") == "a.tea:2: a weight has to be more than 0"
  expect error_in("blend A\n-5 g B") == "a.tea:2: {line_hint}"
}

test "a line under the wrong heading, or under none, is refused" {
  before = each("\n\n", "ingredient A\nblend B\n")
  expect error_in("{before}label Tea") == "a.tea:3: `label` belongs under an `ingredient` line"
  expect error_in("{before}loss 5%") == "a.tea:3: `loss` belongs under an `ingredient` line"
  expect error_in("{before}allergens milk")
    == "a.tea:3: `allergens` belongs under an `ingredient` line"
  expect error_in("{each("\n\n", "blend B\ningredient A\n")}5 g C")
    == "a.tea:3: a weight belongs under a `blend` line"
}

test "no line can stand under a commented-out heading, whatever is above that" {
  above = each("\n", "ingredient A\n", "blend A\n")
  comment = each("#ingredient B", "# blend these well", "\t###  blend", "# #ingredient\tB")
  line = each("label B", "loss 5%", "allergens soy", "5 g C", "dried 5 g C")
  expect error_in("{above}{comment}\n\n# note\n{line}") == "{under_comment(at(5), 2)}"
}

test "other comments end nothing" {
  comment = each("#", "# #", "# Blend B", "# blended", "# ingredients", "# blend: B", "# a blend")
  expect allergens_of("{comment}\nallergens soy") == ["SOY"]
}
