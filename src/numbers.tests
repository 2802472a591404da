test "a weight is the same in any unit" {
  expect parse_weight("1500", "g") == Nat.from_u64(1_500_000_000_000)
  expect parse_weight("1.5", "kg") == parse_weight("1500", "g")
  expect parse_weight("1500000.0", "mg") == parse_weight("1500", "g")
  expect parse_weight("0.000001", "mg") == Nat.from_u64(1)
}

test "a weight has no upper limit" {
  zeros = "0".repeat(6_000)
  expect parse_weight("1{zeros}", "kg") == Nat.from_u64(10).pow(6_012)
}

test "a malformed number is refused" {
  number = each("", ".", "1.", ".5", "-1", "+1", "1,5", "1e3", "1.2.3", "1 0", "0.1234567", "1.é")
  expect parse_weight(number, "g") is none
  expect parse_percent("{number}%") is none
}

test "an unknown unit is refused" { expect parse_weight("1", each("", "oz", "Mg")) is none }

test "a percentage runs from 0% to 100%, and needs its sign" {
  expect parse_percent("0%") == 0
  expect parse_percent("12.5%") == 12_500_000
  expect parse_percent("12.5 %") == 12_500_000
  expect parse_percent("100%") == hundred_percent
  expect parse_percent(each("100.000001%", "99999999999999999999%", "0.5", "5%%")) is none
}

test "a percentage is printed without trailing zeros" {
  text = each("0%", "10%", "100%", "2.5%", "0.000001%")
  expect parse_percent(text).map(percent => percent_text(percent)) == text
}

test "a target's space is optional, and its number is kept as it was typed" {
  expect parse_target(each("01.50kg", "01.50 kg", " 01.50\u{a0}\tkg "))
    == Target { number: "01.50", unit: "kg", nanograms: Nat.from_u64(1_500_000_000_000) }
}

test "a target that's malformed or 0 is refused" {
  expect parse_target(each("", "5", "kg", "5 k g", "5 0g", "5kg kg", "5KG", "5é", "5.kg")) is none
  expect parse_target(each("-5g", "1,5kg", "1e3g", "0.1234567g", "0kg", "0.000 mg")) is none
}
