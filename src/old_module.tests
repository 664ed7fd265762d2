// These tests call the real Python, in its sandbox.
import ./slots { Slot }

test "a noun's entry is looked up" {
  expect OldModule.lookup("kauppa")
    == Entry { kotus_type: 9, gradation: "B", stem: "kauppa", english: "shop" }
  expect OldModule.lookup("käsi")?.stem == "käte"
}

test "an unknown word has no entry and no forms" {
  expect OldModule.lookup("kaupunki") is none
  expect OldModule.inflect("kaupunki", "genitive", false, none) fails glue.LibraryError { .. }
}

test "a noun is inflected, with its variants" {
  expect OldModule.inflect("kauppa", "genitive", false, none) == ["kaupan"]
  expect OldModule.inflect("maa", "genitive", true, none) == ["maiden", "maitten"]
  expect OldModule.inflect("pöytä", "adessive", true, none) == ["pöydillä"]
}

test "every headword has a form in every slot" {
  for word in OldModule.headwords() {
    for slot in Slot.all() {
      expect OldModule.inflect(word, slot.case.name, slot.number is :plural, none).size > 0
    }
  }
}
