import ./fakes { BrokenModule, added_noun }
import ./noun_types { Gradation, NounType }
import ./old_module { Entry }
import ./slots { Case, Number }

test "the two sides differ only where the old module takes a known shortcut" {
  var disputes = List<Text>()
  for word in OldModule.headwords() {
    for cell in Compared.of(word, []).cells {
      disputed = cell.disputed()
      if disputed.size > 0 {
        disputes.push("{word} {cell.slot.name()}: {disputed.join(" ")}")
      }
    }
  }

  expect disputes == [
    "meri partitive singular: merta mertä",
    "omena genitive plural: omenojen",
    "omena partitive plural: omenoja",
    "reikä inessive plural: rei'issä reiissä",
    "reikä elative plural: rei'istä reiistä",
    "reikä adessive plural: rei'illä reiillä",
    "reikä ablative plural: rei'iltä reiiltä",
    "reikä allative plural: rei'ille reiille",
    "reikä translative plural: rei'iksi reiiksi",
    "veri partitive singular: verta vertä",
  ]
}

test "the old module is asked for each of the 22 slots" {
  _ = Compared.of("kauppa", [])
  asked =
    OldModule.inflect.calls.map(call => "{call.args.word} {call.args.case} {call.args.is_plural}")
  expect Set.of(asked).size == 22 and asked.all(each => each.starts_with("kauppa "))
}

test "the order of the forms is no disagreement" {
  OldModule.inflect.answer_next(["maa"])
  OldModule.inflect.answer_next(["maat"])
  OldModule.inflect.answer_next(["maan"])
  OldModule.inflect.answer_next(["maitten", "maiden"])
  expect Compared.of("maa", []).cells.all(cell => cell.disputed().is_empty())
}

test "an entry whose stem doesn't make its headword is refused" {
  OldModule.lookup.answer_next(Entry {
    kotus_type: 9,
    gradation: "",
    stem: "kala",
    english: "shop",
  })

  expect Compared.of("kauppa", []) fails :faulty("its stem and type make the basic form kala")
}

test "a noun that the old module can't inflect is refused"
    with OldModule = BrokenModule {
      entry: Entry { kotus_type: 9, gradation: "B", stem: "kauppa", english: "shop" },
    } {
  expect Compared.of("kauppa", []) fails :faulty(
    "it can't be inflected in the nominative singular: no such case"
  )
}

test "the old module's forms are spelled as the teacher would type them" {
  OldModule.inflect.answer_next(["meri", "Ma\u{308}ri"])
  expect Compared.of("meri", []).cells[0].disputed() == ["märi"]
}

// The claims call `for_matching` as the code does, so they wouldn't notice if it merged two forms.
test "every form of the real old module reaches its cell unchanged" {
  for word in OldModule.headwords() {
    for cell in Compared.of(word, []).cells {
      expect cell.by_old_module
        == OldModule.inflect(word, cell.slot.case.name, cell.slot.number is :plural, none)
    }
  }
}

test "an empty answer from the old module is a dispute" {
  OldModule.inflect.answer_next([])
  expect Compared.of("talo", []).cells[0].disputed() == ["talo"]
}

const town = "kaupunki kaupungin kaupunkia kaupunkeja 5 G"

fn disputes_of(line: Str) -> List<Text> {
  own = added_noun(line)
  Compared.of(own.word(), [own]).cells.flat_map(cell => cell.disputed())
}

test "both sides inflect an added noun of each type alike, from a textbook's forms" {
  for line in [
    town,
    "hattu hatun hattua hattuja 1 C",
    "luku luvun lukua lukuja 1 M",
    "numero numeron numeroa numeroita 2",
    "radio radion radiota radioita 3",
    "banaani banaanin banaania banaaneja 6",
    "lahti lahden lahtea lahtia 7 F",
    "kana kanan kanaa kanoja 9",
    "sukka sukan sukkaa sukkia 10 A",
    "peruna perunan perunaa perunoita 12",
    "tee teen teetä teitä 18",
    "voi voin voita voita 18",
    "vyö vyön vyötä vöitä 19",
    "tuli tulen tulta tulia 24",
    "sieni sienen sientä sieniä 26",
    "susi suden sutta susia 27 F",
    "poljin polkimen poljinta polkimia 33 L",
    "suomalainen suomalaisen suomalaista suomalaisia 38",
    "kerros kerroksen kerrosta kerroksia 39",
    "Tehdas TEHTAAN tehdasta tehtaita 41 f",
    "kone koneen konetta koneita 48",
    "pyyhe pyyhkeen pyyhettä pyyhkeitä 48 D",
  ] {
    expect disputes_of(line).is_empty()
  }
}

test "a rare form fits, and is disputed as usual" {
  expect disputes_of("sikala sikalan sikalaa sikaloja† 11") == ["sikalojen", "sikaloja"]
}

test "the old module takes the weak stem from the genitive" {
  expect disputes_of("vaaka vaa'an vaakaa vaakoja 9 D").first_items(2) == ["vaaoissa", "vaa'oissa"]
}

fn fault(own: AddedNoun) -> Text {
  _ = Compared.of(own.word(), [own]) catch :faulty_addition(why) { return why }
  "valid"
}

test "the first misfit is named, with what the rules make instead" {
  for (line, why) in [
    ("susi suten sutaa sutia 27", "genitive singular suden, not suten"),
    ("nalle nallen nallea nalleja 7", "nominative singular nalli, not nalle"),
    ("kaupunki kaupungin kaupunkea kaupunkia 5", "genitive singular kaupunkin, not kaupungin"),
    ("kone konen konetta koneita 48", "genitive singular koneen, not konen"),
    ("tehdas tehdaan tehdasta tehdaita 41 F", "genitive singular tehtaan, not tehdaan"),
    ("lapsi lapsen lasta lapseja 7", "partitive singular lapsea, not lasta"),
    ("kana kanan kanaa kanoja 10", "partitive plural kania, not kanoja"),
    ("numero numeron numeroa numeroa 2", "partitive plural numeroja or numeroita, not numeroa"),
  ] {
    expect fault(added_noun(line)) == "the rules make the {why}"
  }
}

test "an added noun of type 27 with no gradation is the same on both sides as with F" {
  line = each("susi suden sutta susia 27", "kuu+kausi kuukauden kuukautta kuukausia 27")
  (bare, with_f) = (added_noun(line), added_noun("{line} F"))
  expect Compared.of(bare.word(), [bare]).cells == Compared.of(bare.word(), [with_f]).cells
}

test "F isn't implied in place of another letter, in another type, or in the old module" {
  expect fault(added_noun("susi suden sutta susia 27 C")) == "the stem has no tt for gradation C"
  expect fault(added_noun("lahti lahden lahtea lahtia 7"))
    == "the rules make the genitive singular lahten, not lahden"

  OldModule.lookup.answer_next(Entry {
    kotus_type: 27,
    gradation: "",
    stem: "käte",
    english: "hand",
  })

  expect Compared.of("käsi", []) fails :faulty("its stem and type make the basic form käti")
}

test "an added entry gets the dictionary's checks, and some of its own" {
  own = added_noun(town)
  expect fault(AddedNoun { ..own, kotus_type: 42 }) == "the rules don't cover type 42"
  expect fault(AddedNoun { ..own, kotus_type: 9 }) == "a stem of type 9 has to end in one of: a"
  expect fault(AddedNoun { ..own, gradation: "GG" }) == "there's no gradation GG"
  expect fault(AddedNoun { ..own, gradation: "F" }) == "the stem has no t for gradation F"
  expect fault(AddedNoun { ..own, meaning: each("", " \u{a0}") }) == "it has no meaning"
  expect fault(AddedNoun { ..own, meaning: each("town\n", "a\tb", "\u{1b}[0m", "\u{85}") })
    == "the meaning has a control character"
  expect fault(AddedNoun { ..own, headword: each("", "šakki", "iso kaupunki", "kau'punki", "2") })
    .starts_with("the headword has to be")
  expect fault(added_noun("a an aa iä 10")).starts_with("it can't be inflected")
}

test "the old module's entry wins, even if it's faulty" {
  own = added_noun("kala kalan kalaa kalia 10")
  expect Compared.of("kala", [own]) == Compared.of("kala", [])
  OldModule.lookup.answer_next(Entry {
    kotus_type: 4,
    gradation: "",
    stem: "kala",
    english: "fish",
  })

  expect Compared.of("kala", [own]) fails :faulty("the rules don't cover type 4")
}

test "the old module's dictionary doesn't gain an added noun" {
  before = OldModule.headwords()
  _ = Compared.of("kaupunki", [added_noun(town)])
  expect OldModule.headwords() == before
  expect Compared.of("kaupunki", []) fails :unknown
}

test "on both sides, a compound's forms are its last part's, with the rest before them" {
  set_time_limit(120s)
  (typed, prefix) = each(("Rauta+", "rauta"), ("työ+väen-", "työväen-"), ("a-b+", "a-b"))
  for word in OldModule.headwords() {
    alone = Compared.of(word, [])
    noun = alone.paradigm.noun
    given = [(Case.genitive, Number.singular), (:partitive, :singular), (:partitive, :plural)].map(
      ((case, number)) => prefix + alone.cell(Slot { case, number }).by_rules[0].text
    )
    letter = noun.alternation?.gradation.letter else ""
    own = added_noun("{typed}{word} {given.join(" ")} {noun.kind.kotus} {letter}")
    for at, cell in Compared.of(prefix + word, [own]).cells {
      part = alone.cells[at]
      expect cell.by_rules == part.by_rules.map(form => Form { ..form, text: prefix + form.text })

      // The dictionary has two weak stems for ruoka, and a genitive gives just one.
      from_genitive = part.by_old_module.filter(form => not form.starts_with("ruu"))
      expect cell.by_old_module == from_genitive.map(form => prefix + form)
    }
  }
}

test "a compound's mark has to be between two letters" {
  own = added_noun("rauta+tie rauta+tien rautatietä rautateitä 19")
  expect fault(own) == "valid"
  headword = each("+", "+rautatie", "rautatie+", "rauta++tie", "rauta+-tie", "-tie", "rauta +tie")
  expect fault(AddedNoun { ..own, headword }).starts_with("the headword has to be")
}

test "a compound's forms have to be whole, and its parts marked" {
  expect fault(added_noun("rauta+tie tien tietä teitä 19"))
    == "the rules make the genitive singular rautatien, not tien"
  expect fault(added_noun("rautatie rautatien rautatietä rautateitä 19"))
    == "the rules make the partitive singular rautatieta, not rautatietä"
}

// Returns an entry with the three forms that the rules make for this headword.
fn fitting_entry(headword: Str, kotus_type: Int, gradation: Str) -> AddedNoun {
  blank = added_noun("{headword} x x x {kotus_type} {gradation}")
  paradigm = Paradigm.of(Noun.of_added(blank))
  AddedNoun {
    ..blank,
    genitive: paradigm.forms(Slot { case: :genitive, number: :singular })[0].text,
    partitive: paradigm.forms(Slot { case: :partitive, number: :singular })[0].text,
    partitive_plural: paradigm.forms(Slot { case: :partitive, number: :plural })[0].text,
  }
}

fn cells_of(own: AddedNoun) -> List<Cell> { Compared.of(own.word(), [own]).cells }

test "two genitives give every form that either gives alone, and no other" {
  set_time_limit(120s)
  (kotus_type, vowel) = each((1, "o"), (5, "i"), (7, "i"), (9, "a"), (10, "a"))
  gradation = each(Gradation.all)

  // A lost k has rules of its own after ai, poi and ruo, and may leave an apostrophe.
  start = if gradation is :k_lost { each("vih", "ai", "poi", "pika+ruo", "vaa") } else { "iso-la" }
  headword = "{start}{gradation.strong}{vowel}"
  graded = fitting_entry(headword, kotus_type, gradation.letter)
  plain = fitting_entry(headword, kotus_type, "")
  both = cells_of(AddedNoun { ..graded, genitive: "{graded.genitive}/{plain.genitive}" })
  expect cells_of(AddedNoun { ..graded, genitive: "{plain.genitive}/{graded.genitive}" }) == both

  (with_it, without_it) = (cells_of(graded), cells_of(plain))
  for at, cell in both {
    forms = Set.of(with_it[at].by_rules + without_it[at].by_rules).keys()
    expect cell.by_rules
      == forms.filter(form => not form.is_rare) + forms.filter(form => form.is_rare)
    expect cell.by_old_module
      == Set.of(with_it[at].by_old_module + without_it[at].by_old_module).keys()
    expect cell.disputed()
      .all(form => (with_it[at].disputed() + without_it[at].disputed()).has(form))
  }
}

test "a noun is added whatever vowel its stem has, with any gradation" {
  set_time_limit(120s)
  gradation = Gradation.all.get(each(0..=Gradation.all.size))
  (weak, strong) = ("ke{gradation?.weak else "n"}", "ke{gradation?.strong else "n"}")
  for vowel in "aeiouyäö".chars {
    a = if vowel is 'a' | 'o' | 'u' { "a" } else { "ä" }
    (short, long) = ("{weak}{vowel}", "{strong}{vowel}")
    for line in [
      "{short}n {long}men {short}nt{a} {long}mi{a} 33",
      "{short}s {long}{vowel}n {short}st{a} {long}it{a} 41",
      "{short} {long}{vowel}n {short}tt{a} {long}it{a} 48",
    ] {
      expect disputes_of("{line} {gradation?.letter else ""}").is_empty()
    }

    if vowel == 'i' { continue }  // The rest make a diphthong with i, as in kerroin.
    diphthong = "{short}in {long}imen {short}int{a} {long}imi{a} 33"
    expect disputes_of("{diphthong} {gradation?.letter else ""}").is_empty()
  }
}

test "a noun of type 3 is added whatever vowels it ends in" {
  word = each("oboe", "aaloe", "collie", "kaakao", "duo", "rodeo", "trio")
  expect disputes_of("{word} {word}n {word}ta {word}ita 3").is_empty()
}

fn fronted(text: Str) -> Text { text.replace("a", "ä").replace("o", "ö").replace("u", "y") }

// Type 9 is left out, since Finnish has such nouns only with a.
test "a noun is added whatever vowel harmony it has, and its forms follow that" {
  kind = each(NounType.all)
  word = kind.model
  if kind is :kala or fronted(word) == word { return }
  back = fitting_entry("iso+{word}", kind.kotus, "")
  forms = fronted("{back.headword} {back.genitive} {back.partitive} {back.partitive_plural}")
  expect cells_of(added_noun("{forms} {kind.kotus}")).map(cell => cell.by_rules)
    == cells_of(back)
      .map(cell => cell.by_rules.map(form => Form { ..form, text: fronted(form.text) }))
}
