import sim
import system { FakeDisk }
import ./comparison { Compared }
import ./old_module { Entry, OldModule }
import ./rulings { Rulings }

with Fs, Disk, FileInfo, FileControl = FakeDisk.new()

fn tables_of(words: [Text]) -> List<Table> {
  words.map(word => Table.of(Compared.of(word), Rulings { rulings: [] }))
}

fn items_of(html: Str) -> List<Text> {
  html.lines().filter(line => line.starts_with("<li>")).map(line => "{line}")
}

test "the key is the exercises, in order, with every form in each blank" {
  tables = tables_of(["kauppa", "paperi", "ruoka"])
  chosen = exercises.choose(tables, Case.all, 99, 1)
  questions = items_of(exercises_page(chosen).text())
  answers = items_of(key_page(chosen, tables).text())
  expect questions.size == 63 and answers.size == 63
  for at, exercise in chosen {
    (before, some(rest)) = answers[at].cut_text("<b>") else panic("an answer is in bold")
    (forms, some(after)) = rest.cut_text("</b>") else panic("an answer is in bold")
    expect questions[at] == "{before}<span class='blank'></span>{after}"
    expect forms.replace("†", "") == exercise.answer.forms.map(form => form.text).join(" / ")
  }
}

test "a disputed form is on no page, and the key says what's left out" {
  tables = tables_of(["meri"])
  chosen = exercises.choose(tables, Case.all, 99, 1)
  for html in [tables_page(tables), exercises_page(chosen), key_page(chosen, tables)] {
    expect not html.text().contains("merta") and not html.text().contains("mertä")
  }

  expect tables_page(tables).text().contains(`(ask your teacher)</td><td lang="fi">meriä</td>`)
  expect key_page(chosen, tables).text().contains("<li>meri partitive singular (awaits a ruling)")
}

test "text from the dictionary is escaped" {
  OldModule.lookup.answer_next(Entry {
    kotus_type: 9,
    gradation: "",
    stem: "kala",
    english: "<fish>",
  })

  expect tables_page(tables_of(["kala"])).text().contains("&lt;fish&gt;")
}

test "whatever fails, exercises are never left beside another sheet's key" {
  last_week = tables_of(["kauppa"])
  this_week = tables_of(["järvi"])
  chosen = exercises.choose(this_week, Case.all, 1, 1)
  save("out", last_week, exercises.choose(last_week, Case.all, 1, 1))
  simulate(() => sim.with_crashes(() => {
    save("out", this_week, chosen) catch _ {}
  }))

  if Fs.files.get("out/exercises.html") is some(questions) {
    expect questions.contains("järvi") == Fs.files["out/key.html"].contains("järvi")
  }
}
