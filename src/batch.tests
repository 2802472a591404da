import ./helpers { book_with_pantry }
import ./sheet

fn batch_of(lines: Str, target: Str) -> Batch {
  (linked, top) = book_with_pantry(lines)
  make(linked, top, numbers.parse_target(target) else panic("not a weight"))
}

// Weights are in hundredths of a gram.
fn Batch.summary(self) -> Text {
  @rows
    .map(row => "{row.name} {row.hundredths}{if row.is_dried { " dried" } else { "" }}")
    .join(", ")
}

test "a plain weight allows for its loss, and a dried one doesn't" {
  expect batch_of("100 g apple\ndried 30 g apple", "1 g").summary() == "apple 200, apple 60 dried"
}

test "a plain line is expanded, and a dried one isn't, at any depth" {
  lines = "4 g Mix\ndried 4 g Mix\nblend Mix\n1 g Tea\ndried 3 g Jar\nblend Jar\n1 g Nut\n1 g Rum"
  batch = batch_of(lines, "8 g")
  expect batch.summary() == "Mix 400 dried, Jar 300 dried, Tea 100"
  expect batch.allergens == ["SULPHITES", "TREE NUTS"]
}

test "weights are rounded up, after they're merged" {
  expect batch_of("1 g Tea\n1 g Mix\n1 g Nut\nblend Mix\n1 g Tea", "1 g").summary()
    == "Tea 67, Nut 34"
}

test "equal weights go by name, and then plain before dried" {
  expect batch_of("dried 1 g Tea\n1 g Tea\ndried 1 g apple\n1 g Nut", "4 g").summary()
    == "apple 100 dried, Nut 100, Tea 100, Tea 100 dried"
}

test "a difference that rounding hides still decides the order" {
  expect batch_of("1000 kg Nut\n1000 kg Tea\n0.000001 mg Tea", "1 mg").summary() == "Tea 1, Nut 1"
}

test "what dries away is still weighed out" {
  expect batch_of("1 g Tea\n9 g Rum", "1 g").summary() == "Rum 900, Tea 100"
}

test "a blend that dries away completely has no batch" {
  expect batch_of("9 g Rum", "1 g") fails sheet.Problem {
    place: sheet.Place { file: "a.tea", line: 1 },
    message: "nothing is left of \"Top\" after drying",
  }
}
