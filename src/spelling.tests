test "tidying keeps all that can be seen, in order" (text: Text, keeps_joiners: Bool) {
  expect seen_in(tidy(text, keeps_joiners)) == seen_in(text)
}

fn seen_in(text: Str) -> List<Char> {
  text.char_list().filter(c => not c.is_space() and not unicode.is_default_ignorable(c))
}
