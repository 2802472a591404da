test "a weight is the same in any unit" {
  expect parse_weight("1500", "g") == Nat.from_u64(1_500_000_000_000)
  expect parse_weight("1.5", "kg") == parse_weight("1500", "g")
  expect parse_weight("1500000.0", "mg") == parse_weight("1500", "g")
  expect parse_weight("0.000001", "mg") == Nat.from_u64(1)
}

test "a weight has no upper limit" {
  zeros = "0".repeat(6_000)
  expect parse_weight("1{zeros}", "kg") == Nat.from_u64(10).pow(6_012)
}

test "a malformed number is refused" {
  number = each("", ".", "1.", ".5", "-1", "+1", "1,5", "1e3", "1.2.3", "1 0", "0.1234567", "1.é")
  expect parse_weight(number, "g") is none
  expect parse_percent("{number}%") is none
}

test "an unknown unit is refused" { expect parse_weight("1", each("", "oz", "Mg")) is none }

test "a percentage runs from 0% to 100%, and needs its sign" {
  expect parse_percent("0%") == 0
  expect parse_percent("12.5%") == 12_500_000
  expect parse_percent("12.5 %") == 12_500_000
  expect parse_percent("100%") == hundred_percent
  expect parse_percent(each("100.000001%", "99999999999999999999%", "0.5", "5%%")) is none
}

test "a percentage is printed without trailing zeros" {
  text = each("0%", "10%", "100%", "2.5%", "0.000001%")
  expect parse_percent(text).map(percent => percent_text(percent)) == text
}
