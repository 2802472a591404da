fn link_sheets(a: Str, b: Str = "") -> Book { link(sheet.parse("a", a) + sheet.parse("b", b)) }

fn error_in(a: Str, b: Str = "") -> Text? {
  _ = link_sheets(a, b) catch problem { return "{problem}" }
  none
}

test "a name may be defined later, or on another sheet" {
  book = link_sheets("blend Gift\n1 g Chai\n2 g Tea\nblend Chai\n1 g Tea", "ingredient Tea")
  expect book.items.map(item => item.name) == ["Tea", "Chai", "Gift"]
  expect book.items[2].contents is :blend(parts) and parts.map(part => part.item) == [1, 0]
}

test "case, spacing and how an accent was typed don't change a name" {
  book = link_sheets("ingredient Thé vert\nblend A\n1 g THE\u{301}   VERT")
  expect book.find(" thé  Vert") == 0
  expect book.find("the vert") is none
}

test "an unknown name is reported where it's used" {
  expect error_in("ingredient Tea", "blend A\n1 g Tea\n1 g Tee") == "b:3: unknown name \"Tee\""
}

test "a name can't be defined twice, since one of the two might lack an allergen" {
  expect error_in("ingredient Nut", "\n{each("ingredient nut", "blend nut\n1 g Nut")}")
    == "b:2: \"nut\" is already defined at a:1"
}

test "a blend can't be empty" {
  expect error_in("\nblend A\ningredient B") == "a:2: \"A\" has nothing in it"
}

test "a circle is reported at the line that closes it" {
  expect error_in("blend A\n1 g a") == "a:2: circular recipe: A -> A"
  expect error_in(
    "blend Top\n1 g A\nblend A\n1 g B\nblend B\n1 g C\ningredient Tea",
    "blend C\n1 g Tea\n1 g A\n1 g Tea",
  ) == "b:3: circular recipe: A -> B -> C -> A"
}

test "two branches that meet aren't a circle" {
  expect error_in("blend A\n1 g B\n1 g C\nblend B\n1 g C\nblend C\n1 g T\ningredient T") is none
}
