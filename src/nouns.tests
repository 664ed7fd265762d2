pub fn dictionary_noun(word: Str) -> Noun {
  Noun.of(word, OldModule.lookup(word) else panic("it's a headword"))
}

const shop = Entry { kotus_type: 9, gradation: "B", stem: "kauppa", english: "shop" }

fn fault(entry: Entry) -> Text {
  _ = Noun.of("kauppa", entry) catch e { return e.why }
  "valid"
}

test "the consonants that alternate are the ones before the last syllable's vowel" {
  expect dictionary_noun("kauppa").alternation == Alternation { gradation: :pp_p, at: 3 }
  expect dictionary_noun("pöytä").alternation == Alternation { gradation: :t_d, at: 3 }
  expect dictionary_noun("soitin").alternation == Alternation { gradation: :tt_t, at: 3 }
  expect dictionary_noun("koe").alternation == Alternation { gradation: :k_lost, at: 2 }
  expect dictionary_noun("talo").alternation is none
}

test "each fault in an entry is named" {
  expect fault(shop) == "valid"
  expect fault(Entry { ..shop, kotus_type: 4 }) == "the rules don't cover type 4"
  expect fault(Entry { ..shop, stem: "kAuppa" })
    == "the stem kAuppa isn't all lower-case Finnish letters"
  expect fault(Entry { ..shop, stem: each("", "kauppo") })
    == "a stem of type 9 has to end in one of: a"
  expect fault(Entry { ..shop, english: " " }) == "it has no meaning"
  expect fault(Entry { ..shop, gradation: "Z" }) == "there's no gradation Z"
  expect fault(Entry { ..shop, kotus_type: 12 }) == "the rules don't cover gradation in type 12"
  expect fault(Entry { ..shop, stem: each("a", "ppa", "kaupa", "kauppala") })
    == "the stem has no pp for gradation B"
}
