import ./comparison { Compared }
import ./key { tables_of }
import ./rulings { Ruling, Rulings }

fn name(exercise: Exercise) -> Text { "{exercise.noun.word} {exercise.slot.name()}" }

test "each noun gets its share, with no repeats and with its table's answers" {
  tables = tables_of(["kauppa", "meri", "reikä"])
  for seed in 0..20 {
    chosen = choose(tables, Case.all, 5, seed)
    expect chosen.size == 15 and Set.of(chosen.map(each => name(each))).size == 15
    for table in tables {
      own = chosen.filter(each => each.noun == table.noun)
      expect own.size == 5 and own.all(each => table.outcome(each.slot) == :settled(each.answer))
    }
  }
}

test "a disputed slot and the basic form are never asked" {
  asked = choose(tables_of(["meri"]), [:nominative, :partitive], 99, 1).map(each => name(each))
  expect asked.sorted() == ["meri nominative plural", "meri partitive plural"]
}

test "the seed decides the sheet" {
  tables = tables_of(["kauppa", "talo"])
  expect choose(tables, Case.all, 4, 1) == choose(tables, Case.all, 4, 1)
  expect choose(tables, Case.all, 4, 1) != choose(tables, Case.all, 4, 2)
}

test "a change of noun, case, number or order gives another code" {
  all = tables_of(["kauppa", "talo"]).flat_map(table => candidates(table, Case.all))
  var codes: List<Text> = [sheet_code([])]
  for first in all {
    codes.push(sheet_code([first]))
    for second in all { codes.push(sheet_code([first, second])) }
  }

  expect Set.of(codes).size == 1 + 42 + 42 * 42
  expect codes.all(code => code.size == 6 and code.bytes.all(byte => byte is 'A'..='Z' | '0'..='9'))
}

// A later build has to give this code too, or its keys won't match the sheets that are in use.
expect code_of([("talo", Slot { case: :genitive, number: :plural })]) == "VNP04Y"

test "a ruling that leaves the same answers in the key leaves the same sheet" {
  all = ["kauppa", "meri", "omena"].map(word => Compared.of(word, []))
  before = all.map(compared => Table.of(compared, Rulings.from_saved([])))
  var tried = 0
  for compared in all {
    for cell in compared.cells {
      for form in cell.by_rules.map(each => each.text) + ["oma"] {
        for verdict in rulings.Verdict.all {
          ruling = Ruling { noun: compared.paradigm.noun.word, slot: cell.slot, form, verdict }
          after = all.map(each => Table.of(each, Rulings.from_saved([ruling])))
          if asked(after, 99, 0).sorted() != asked(before, 99, 0).sorted() { continue }
          tried += 1
          expect asked(after, 4, tried) == asked(before, 4, tried)
          expect sheet_code(choose(after, Case.all, 4, tried))
            == sheet_code(choose(before, Case.all, 4, tried))
        }
      }
    }
  }

  expect tried > 200
}

fn asked(tables: [Table], per_noun: PerNoun, seed: Int) -> List<Text> {
  choose(tables, Case.all, per_noun, seed).map(each => name(each))
}

// A sentence that called for another case would have a student marked wrong for good Finnish.
test "each sentence calls for the form that's asked" {
  table = tables_of(["talo"])[0]
  filled = candidates(table, Case.all).map(each => {
    (before, after) = sentence(each.slot.case, each.slot.number)
    "{before}{each.answer.text(each.noun)}{after}"
  })

  expect filled.join("\n") == """
    Missä talot ovat?
    Tässä on talon kuva.
    Tässä on talojen kuva.
    Ajattelen usein taloa.
    Ajattelen usein taloja.
    Mikä talossa on parasta?
    Mikä taloissa on parasta?
    Puhumme tänään talosta.
    Puhumme tänään taloista.
    Haluan tutustua taloon.
    Haluan tutustua taloihin.
    Myös talolla on oma tarinansa.
    Myös taloilla on oma tarinansa.
    Se näyttää talolta.
    Ne näyttävät taloilta.
    Mitä talolle tapahtui?
    Mitä taloille tapahtui?
    Pidin sitä talona.
    Pidin niitä taloina.
    Luulin sitä taloksi.
    Luulin niitä taloiksi.
    """
}
