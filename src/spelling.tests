expect for_matching(" Kauppa") == "kauppa"
expect for_matching("PO\u{308}YTA\u{308}") == "pöytä"
expect for_matching("rei’issä") == "rei'issä"

expect is_word(each("vuonna", "a", "åäöz", "rei'issä", "linja-auton", "a-b'c"))
expect not is_word(each("", "vuo2na", "vuonna.", "vuotena/vuonna", "ensi vuonna", "šakin", "a\nb"))

test "an apostrophe or a hyphen has to have a letter on each side" {
  var typed = List<Char>()
  for _ in 0..each(1..=4) { typed.push(each('ä', '-', '\'', '2')) }
  is_letter = typed.map(char => char == 'ä')
  var expected = true
  for at, char in typed {
    is_between = is_letter.get(at - 1) == true and is_letter.get(at + 1) == true
    if not is_letter[at] and not (char is '-' | '\'' and is_between) { expected = false }
  }

  expect is_word(typed.map(char => "{char}").join("")) == expected
}

// Otherwise a ruling that the program saved would name another form when it's loaded.
test "a typed word is the same when it's typed again" (typed: Text) {
  expect for_matching(for_matching(typed)) == for_matching(typed)
}
