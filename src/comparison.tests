import ./fakes { BrokenModule }
import ./old_module { Entry }

test "the two sides differ only where the old module takes a known shortcut" {
  var disputes = List<Text>()
  for word in OldModule.headwords() {
    for cell in Compared.of(word).cells {
      disputed = cell.disputed()
      if disputed.size > 0 {
        disputes.push("{word} {cell.slot.name()}: {disputed.join(" ")}")
      }
    }
  }

  expect disputes == [
    "meri partitive singular: merta mertä",
    "omena genitive plural: omenojen",
    "omena partitive plural: omenoja",
    "reikä inessive plural: rei'issä reiissä",
    "reikä elative plural: rei'istä reiistä",
    "reikä adessive plural: rei'illä reiillä",
    "reikä ablative plural: rei'iltä reiiltä",
    "reikä allative plural: rei'ille reiille",
    "reikä translative plural: rei'iksi reiiksi",
    "veri partitive singular: verta vertä",
  ]
}

test "the old module is asked for each of the 22 slots" {
  _ = Compared.of("kauppa")
  asked =
    OldModule.inflect.calls.map(call => "{call.args.word} {call.args.case} {call.args.is_plural}")
  expect Set.of(asked).size == 22 and asked.all(each => each.starts_with("kauppa "))
}

test "the order of the forms is no disagreement" {
  OldModule.inflect.answer_next(["maa"])
  OldModule.inflect.answer_next(["maat"])
  OldModule.inflect.answer_next(["maan"])
  OldModule.inflect.answer_next(["maitten", "maiden"])
  expect Compared.of("maa").cells.all(cell => cell.disputed().is_empty())
}

test "an entry whose stem doesn't make its headword is refused" {
  OldModule.lookup.answer_next(Entry {
    kotus_type: 9,
    gradation: "",
    stem: "kala",
    english: "shop",
  })

  expect Compared.of("kauppa") fails :faulty("its stem and type make the basic form kala")
}

test "a noun that the old module can't inflect is refused"
    with OldModule = BrokenModule {
      entry: Entry { kotus_type: 9, gradation: "B", stem: "kauppa", english: "shop" },
    } {
  expect Compared.of("kauppa") fails :faulty(
    "it can't be inflected in the nominative singular: no such case"
  )
}

test "the old module's forms are spelled as the teacher would type them" {
  OldModule.inflect.answer_next(["meri", "Ma\u{308}ri"])
  expect Compared.of("meri").cells[0].disputed() == ["märi"]
}

// The claims call `normalize` as the code does, so they wouldn't notice if it merged two forms.
test "every form of the real old module reaches its cell unchanged" {
  for word in OldModule.headwords() {
    for cell in Compared.of(word).cells {
      expect cell.by_old_module
        == OldModule.inflect(word, cell.slot.case.name, cell.slot.number is :plural)
    }
  }
}

test "an empty answer from the old module is a dispute" {
  OldModule.inflect.answer_next([])
  expect Compared.of("talo").cells[0].disputed() == ["talo"]
}
