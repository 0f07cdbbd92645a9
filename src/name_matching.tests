test "names match if they differ only in capitals or spacing, in any script" {
  expect likeness("Jo Ann") == likeness(each("joann", " JO\tANN\n", "Jo\u{a0}Ann", "Jo\u{200b}Ann"))
  expect likeness("Zoë Strauß") == likeness("ZOE\u{308} STRAUSS")
  expect likeness("Οδυσσέας") == likeness("ΟΔΥΣΣΈΑΣ")
  expect likeness("Zoë") != likeness(each("Zoe", "Zoë.", "Zoë (2)"))
}

test "in all of Unicode, only a character that's meant to be seen tells two names apart" {
  set_time_limit(2m)
  ann = likeness("Ann")
  var wrong = List<Int>()
  for code in 0..=0x10ffff {
    c = Char.of(code) else continue
    is_seen = unicode.category(c).label[0] is 'L' | 'M' | 'N' | 'P' | 'S'
      and not unicode.is_default_ignorable(c)
      and c is not ('\u{fffc}' | '\u{2800}')
    if (likeness("An{c}n") != ann) != is_seen { wrong.push(code) }
  }

  expect wrong.size == 0
}
