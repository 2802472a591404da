import ./helpers { joiners, other_invisibles, with_inserted }

fn link_sheets(a: Str, b: Str = "") -> Book { link(sheet.parse("a", a) + sheet.parse("b", b)) }

fn error_in(a: Str, b: Str = "") -> Text? {
  _ = link_sheets(a, b) catch problem { return "{problem}" }
  none
}

test "a name may be defined later, or on another sheet" {
  book = link_sheets("blend Gift\n1 g Chai\n2 g Tea\nblend Chai\n1 g Tea", "ingredient Tea")
  expect book.items.map(item => item.name) == ["Tea", "Chai", "Gift"]
  expect book.items[2].contents is :blend(parts) and parts.map(part => part.item) == [1, 0]
}

test "case, spacing and how an accent was typed don't change a name" {
  book = link_sheets("ingredient Thé vert\nblend A\n1 g THE\u{301}   VERT")
  expect book.find(" thé  Vert") == 0
  expect book.find("the vert") is none
}

test "an unknown name is reported where it's used" {
  expect error_in("ingredient Tea", "blend A\n1 g Tea\n1 g Tee") == "b:3: unknown name \"Tee\""
}

test "a name can't be defined twice, since one of the two might lack an allergen" {
  expect error_in("ingredient Nut", "\n{each("ingredient nut", "blend nut\n1 g Nut")}")
    == "b:2: \"nut\" is already defined at a:1"
}

test "a blend can't be empty" {
  expect error_in("\nblend A\ningredient B") == "a:2: \"A\" has nothing in it"
}

test "a circle is reported at the line that closes it" {
  expect error_in("blend A\n1 g a") == "a:2: circular recipe: A -> A"
  expect error_in(
    "blend Top\n1 g A\nblend A\n1 g B\nblend B\n1 g C\ningredient Tea",
    "blend C\n1 g Tea\n1 g A\n1 g Tea",
  ) == "b:3: circular recipe: A -> B -> C -> A"
}

test "two branches that meet aren't a circle" {
  expect error_in("blend A\n1 g B\n1 g C\nblend B\n1 g C\nblend C\n1 g T\ningredient T") is none
}

test "names that look the same are the same, wherever they're compared" (place: u8, other: u8) {
  invisible = each(joiners + other_invisibles)
  name = with_inserted("The\u{301} vert", invisible, place)
  twin = with_inserted("Thé  vert", invisible, other)
  expect error_in("ingredient Thé vert", "ingredient {name}")
    == "b:1: \"{name}\" is already defined at a:1"

  book = link_sheets("ingredient {name}\nblend A\n1 g Thé vert\n1 g {twin}")
  expect book.items[0].name == name
  expect book.items[1].parts().map(part => part.item) == [0, 0]
  expect book.find("Thé vert") == 0 and book.find(twin) == 0
}

const liquids =
  "ingredient Water\nloss 100%\ningredient Rum\nloss 100%\ningredient Syrup\nloss 99.999999%"

test "a dried line is a mistake if every ingredient in what it names dries away" {
  expect error_in("blend A\n1 g Syrup\ndried 1 g water", liquids)
    == "a:3: nothing is left of \"Water\" after drying"
  expect error_in("blend A\ndried 1 g B\nblend B\n1 g Rum\n1 g C\nblend C\n1 g Water", liquids)
    == "a:2: nothing is left of \"B\" after drying"
  expect error_in("blend A\ndried 1 g B\nblend B\n1 g Rum\n1 g C\nblend C\n1 mg Syrup", liquids)
    is none
}

test "the first such line is reported, even if what it names has another" {
  expect error_in("blend A\ndried 1 g B\ndried 1 g Rum", "blend B\ndried 1 g Water\n{liquids}")
    == "a:2: nothing is left of \"B\" after drying"
}

test "any other mistake comes before a dried line of which nothing is left" {
  (text, error) = each(
    ("blend B\ndried 1 g B", "b:2: circular recipe: B -> B"),
    ("blend B\ndried 1 g X", "b:2: unknown name \"X\""),
    ("blend B", "b:1: \"B\" has nothing in it"),
    ("ingredient A", "b:1: \"A\" is already defined at a:1"),
  )
  expect error_in("blend A\ndried 1 g Rum\n{liquids}", text) == error
}
