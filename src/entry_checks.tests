import ./fakes { BrokenModule, added_noun }

fn first_fault(own: AddedNoun) -> Text {
  _ = look_up(own.word(), [own]) catch :faulty_addition(why) { return why }
  "valid"
}

test "every entry in the dictionary is valid" {
  for word in OldModule.headwords() { expect look_up(word, []).noun.word == word }
}

test "a word that's only like a headword is unknown" {
  expect look_up(each("", "kaupa", "kaupan", "kirjakauppa", "poyta", "kauppa\0"), []) fails :unknown
}

test "an entry that the old module can't read is faulty"
    with OldModule = BrokenModule { entry: none } {
  expect look_up("kauppa", []) fails :faulty("too few values")
}

test "a word that the old module has can't be added, even if its entry can't be read"
    with OldModule = BrokenModule { entry: none } {
  own = added_noun("kauppa kaupan kauppaa kauppoja 9 B")
  expect check_new_entry(own) fails Fault { why: "the old module already has kauppa" }
}

test "an added entry with every fault is refused for each in turn" {
  var own = AddedNoun { ..added_noun("+vihko a/b c d 42 Z"), meaning: "\n" }
  expect first_fault(own).starts_with("the headword has to be")
  own.headword = "vihko"
  expect first_fault(own) == "two genitives need type 1, 5, 7, 9 or 10, and a gradation letter"
  own.genitive = "a"
  expect first_fault(own) == "the meaning has a control character"
  own.meaning = " "
  expect first_fault(own) == "the rules don't cover type 42"
  own.kotus_type = 9
  expect first_fault(own) == "a stem of type 9 has to end in one of: a"
  own.kotus_type = 1
  expect first_fault(own) == "it has no meaning"
  own.meaning = "notebook"
  expect first_fault(own) == "there's no gradation Z"
  own.gradation = "D"
  expect first_fault(own) == "the rules make the genitive singular vihon, not a"
  own.genitive = "vihon"
  expect first_fault(own) == "the rules make the partitive singular vihkoa, not c"
  own.partitive = "vihkoa"
  expect first_fault(own) == "the rules make the partitive plural vihkoja, not d"
  own.partitive_plural = "vihkoja"
  expect first_fault(own) == "valid"
}
