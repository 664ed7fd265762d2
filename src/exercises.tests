import ./comparison { Compared }
import ./rulings { Rulings }

fn tables_of(words: [Text]) -> List<Table> {
  words.map(word => Table.of(Compared.of(word), Rulings { rulings: [] }))
}

fn name(exercise: Exercise) -> Text { "{exercise.noun.word} {exercise.slot.name()}" }

test "each noun gets its share, with no repeats and with its table's answers" {
  tables = tables_of(["kauppa", "meri", "reikä"])
  for seed in 0..20 {
    chosen = choose(tables, Case.all, 5, seed)
    expect chosen.size == 15 and Set.of(chosen.map(each => name(each))).size == 15
    for table in tables {
      own = chosen.filter(each => each.noun == table.noun)
      expect own.size == 5 and own.all(each => table.outcome(each.slot) == :settled(each.answer))
    }
  }
}

test "a disputed slot and the basic form are never asked" {
  asked = choose(tables_of(["meri"]), [:nominative, :partitive], 99, 1).map(each => name(each))
  expect asked.sorted() == ["meri nominative plural", "meri partitive plural"]
}

test "the seed decides the sheet" {
  tables = tables_of(["kauppa", "talo"])
  expect choose(tables, Case.all, 4, 1) == choose(tables, Case.all, 4, 1)
  expect choose(tables, Case.all, 4, 1) != choose(tables, Case.all, 4, 2)
}

// A sentence that called for another case would have a student marked wrong for good Finnish.
test "each sentence calls for the form that's asked" {
  table = tables_of(["talo"])[0]
  filled = candidates(table, Case.all).map(each => {
    (before, after) = sentence(each.slot.case, each.slot.number)
    "{before}{each.answer.text()}{after}"
  })

  expect filled.join("\n") == """
    Missä talot ovat?
    Tässä on talon kuva.
    Tässä on talojen kuva.
    Ajattelen usein taloa.
    Ajattelen usein taloja.
    Mikä talossa on parasta?
    Mikä taloissa on parasta?
    Puhumme tänään talosta.
    Puhumme tänään taloista.
    Haluan tutustua taloon.
    Haluan tutustua taloihin.
    Myös talolla on oma tarinansa.
    Myös taloilla on oma tarinansa.
    Se näyttää talolta.
    Ne näyttävät taloilta.
    Mitä talolle tapahtui?
    Mitä taloille tapahtui?
    Pidin sitä talona.
    Pidin niitä taloina.
    Luulin sitä taloksi.
    Luulin niitä taloiksi.
    """
}
