test "tidying keeps all that can be seen, in order" (text: Text, keeps_joiners: Bool) {
  expect seen_in(tidy(text, keeps_joiners)) == seen_in(text)
}

fn seen_in(text: Str) -> List<Char> {
  text.char_list().filter(c => not c.is_space() and not unicode.is_default_ignorable(c))
}

test "tidying leaves single spaces between words, and none around them" {
  text = "\u{200b} tree\u{a0}\u{ad}\t nu\u{ad}ts \u{200d} "
  expect tidy(text, keeps_joiners: false) == "tree nuts"
  expect tidy(text, keeps_joiners: true) == "tree nuts \u{200d}"
}

test "tidying splits words where the library does" (text: Text) {
  kept = text.char_list().filter(c => not unicode.is_default_ignorable(c)).map(c => "{c}").join("")
  expect tidy(text, keeps_joiners: false) == unicode.words(kept).join(" ")
}
