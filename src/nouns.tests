import ./fakes { BrokenModule }

const shop = Entry { kotus_type: 9, gradation: "B", stem: "kauppa", english: "shop" }

fn fault(entry: Entry) -> Text {
  _ = validate("kauppa", entry) catch :faulty(why) { return why }
  "valid"
}

test "every entry in the dictionary is valid" {
  for word in OldModule.headwords() { expect Noun.find(word).word == word }
}

test "the consonants that alternate are the ones before the last syllable's vowel" {
  expect Noun.find("kauppa").alternation == Alternation { gradation: :pp_p, at: 3 }
  expect Noun.find("pöytä").alternation == Alternation { gradation: :t_d, at: 3 }
  expect Noun.find("soitin").alternation == Alternation { gradation: :tt_t, at: 3 }
  expect Noun.find("koe").alternation == Alternation { gradation: :k_lost, at: 2 }
  expect Noun.find("talo").alternation is none
}

test "a word that's only like a headword is unknown" {
  expect Noun.find(each("", "kaupa", "kaupan", "kirjakauppa", "poyta", "kauppa\0")) fails :unknown
}

test "an entry that the old module can't read is faulty"
    with OldModule = BrokenModule { entry: none } {
  expect Noun.find("kauppa") fails :faulty("too few values")
}

test "each fault in an entry is named" {
  expect fault(shop) == "valid"
  expect fault(Entry { ..shop, kotus_type: 4 }) == "the rules don't cover type 4"
  expect fault(Entry { ..shop, stem: "kAuppa" })
    == "the stem kAuppa isn't all lower-case Finnish letters"
  expect fault(Entry { ..shop, stem: each("", "kauppo") })
    == "a stem of type 9 has to end in one of: a"
  expect fault(Entry { ..shop, english: " " }) == "it has no meaning"
  expect fault(Entry { ..shop, gradation: "Z" }) == "there's no gradation Z"
  expect fault(Entry { ..shop, kotus_type: 12 }) == "the rules don't cover gradation in type 12"
  expect fault(Entry { ..shop, stem: each("a", "ppa", "kaupa", "kauppala") })
    == "the stem has no pp for gradation B"
}
