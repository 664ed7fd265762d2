// The command `sheets`.
import server/scenarios { CommandResult, check_concurrent, read_file, run_command, write_file }
import ../comparison { Compared }
import ../main { with_tool }
import ../old_module { OldModule }
import ./reading {
  Answers, between, expect_everywhere, old_answers, page, read_key, read_printed_tables,
  read_tables_page,
}
import ./samples { add_month, no_rulings, ocean, rule_on_meri, strike_hampaisiin, write_nouns }

data Sheet { code: Text, exercises: Text, key: Text }

// Writes the sheets, and reads the code that has to be under both titles.
fn write_week(seed: Int) -> Sheet {
  expect run_command("sheets meri järvi joki saari ranta kala silta vesi --seed {seed}").exit_code
    == 0
  exercises_page = page("sheets/exercises.html")
  key_page = page("sheets/key.html")
  code = between(exercises_page, "</h1>\n<p class='code'>Sheet ", "</p>")
  expect code.size == 6 and between(key_page, "</h1>\n<p class='code'>Sheet ", "</p>") == code
  expect key_page.contains("check that this code matches the one on the students' sheet")
  Sheet { code, exercises: between(exercises_page, "<ol>", "</ol>"), key: key_page }
}

// Does to tables.html what the teacher did by hand.
fn crossed_out(html: Str) -> Text {
  sections = html.split_text("<section>").map(section => {
    var text = "{section}"
    for cell in section.split_text(`<td lang="fi">`).list()[1..] {
      answer = cell.cut('<').0
      kept = answer.split_text(" / ").filter(form => not form.ends_with("†"))
      if kept.size > 0 { text = text.replace(">{answer}<", ">{kept.join(" / ")}<") }
    }

    if text.contains("†<") {
      text
    } else {
      text.replace("<p class='note'>† correct, but rare</p>", "")
    }
  })

  sections.join("<section>")
}

test "this week's nouns become tables, exercises and a key" with scenarios {
  with_tool(() => {
    expect run_command("sheets kauppa käsi") == CommandResult {
      stdout: "Wrote tables.html, exercises.html and key.html: 2 nouns, 8 exercises.\n",
    }

    expect page("sheets/tables.html").contains("kädessä")
    expect page("sheets/exercises.html").count("<li>") == 8
    expect page("sheets/key.html").count("<li>") == 8
  })
}

test "the week in README.md runs as it's shown" with scenarios {
  wrote = "Wrote tables.html, exercises.html and key.html:"
  left_out = "Left out: meri partitive singular (awaits a ruling)"
  options = "--case illative --case genitive --per-noun 3 --seed 2 --out sheets/week2"
  with_tool(() => {
    for (command, printed) in [
      ("sheets kauppa käsi meri", "{left_out}\n{wrote} 3 nouns, 12 exercises."),
      ("{rule_on_meri}", "meri partitive singular: the key has merta"),
      ("sheets kauppa käsi meri", "{wrote} 3 nouns, 12 exercises."),
      ("sheets talo {options}", "{wrote} 1 noun, 3 exercises."),
    ] {
      expect run_command(command) == CommandResult { stdout: "{printed}\n" }
    }
  })
}

test "the key has every correct form" with scenarios {
  with_tool(() => {
    expect run_command("sheets paperi --case genitive --out week2").exit_code == 0
    expect page("week2/key.html")
      .contains("Tässä on <b>paperien / papereiden / papereitten</b> kuva.")
  })
}

test "the seed and the cases that are typed decide the exercises" with scenarios {
  with_tool(() => {
    var sheets_made = List<Text>()
    for seed in [1, 2, 1] {
      expect run_command("sheets talo --seed {seed}").exit_code == 0
      sheets_made.push(page("sheets/exercises.html"))
    }

    expect sheets_made[0] != sheets_made[1] and sheets_made[0] == sheets_made[2]

    expect run_command("sheets talo --case essive --case nominative").exit_code == 0
    expect read_key(page("sheets/key.html")).keys().sorted()
      == ["talo essive plural", "talo essive singular", "talo nominative plural"]
  })
}

test "a rare form is marked in the key and the tables" with scenarios {
  with_tool(() => {
    expect run_command("sheets kauppa --case genitive").exit_code == 0
    expect page("sheets/key.html").contains(">kauppojen / kauppain†<")
    expect page("sheets/tables.html").contains(">kauppojen / kauppain†<")
  })
}

test "a disputed form enters the key only after a ruling" with scenarios {
  with_tool(() => {
    expect run_command("sheets meri --case partitive").stdout
      .starts_with("Left out: meri partitive singular (awaits a ruling)\n")
    expect not page("sheets/key.html").contains("mert")

    _ = run_command(rule_on_meri)
    expect run_command("sheets meri --case partitive").stdout.starts_with("Wrote")
    expect page("sheets/key.html").contains("<b>merta</b>")
  })
}

// The teacher made this ruling when one side still gave vuonna.
const vuonna_is_right = `
  {"rulings": [{
    "noun": "vuosi",
    "slot": {"case": "essive", "number": "singular"},
    "form": "vuonna",
    "verdict": "right"
  }]}
  `

test "a form that was ruled right stays in the key when neither side gives it" with scenarios {
  with_tool(() => {
    write_file("rulings.json", vuonna_is_right)
    expect run_command("sheets vuosi --case essive").exit_code == 0
    expect page("sheets/key.html").contains("<b>vuotena / vuonna</b>")
    expect run_command("rule vuosi essive singular --wrong vuonna")
      == CommandResult { stdout: "vuosi essive singular: the key has vuotena\n" }
  })
}

test "an unknown noun gets no sheet" with scenarios {
  with_tool(() => {
    expect run_command("sheets kaappi") == CommandResult {
      exit_code: 1,
      stderr: "nouns: kaappi: unknown noun\nnouns: no sheets were written\n",
    }

    expect read_file("sheets/key.html") is none

    result = run_command("sheets kaappi talo")
    expect result.exit_code == 1 and result.stderr == "nouns: kaappi: unknown noun\n"
    expect page("sheets/tables.html").count("<section>") == 1
  })
}

test "every undisputed answer of every noun is in its place on each page" with scenarios {
  set_time_limit(120s)
  words = OldModule.headwords()
  var expected = old_answers(words)
  for word in words {
    for cell in Compared.of(word, []).cells.filter(each => each.disputed().size > 0) {
      _ = expected.swap_remove("{word} {cell.slot.name()}")
    }
  }

  with_tool(() => expect_everywhere(words.join(" "), expected))
}

test "each pair of rulings on a dispute reaches each page" with scenarios {
  verdicts = [("merta", each("", "right", "wrong")), ("mertä", each("", "right", "wrong"))]
  accepted = verdicts.filter(pair => pair.1 == "right").map(pair => "{pair.0}")
  var expected = old_answers(["meri"])
  _ = expected.swap_remove("meri partitive singular")
  if verdicts.all(pair => pair.1 != "") and accepted.size > 0 {
    expected["meri partitive singular"] = accepted
  }

  with_tool(() => {
    write_file("mine.json", no_rulings)
    for (form, verdict) in verdicts.filter(pair => pair.1 != "") {
      ruling = "rule meri partitive singular --{verdict} {form} --rulings mine.json"
      expect run_command(ruling).exit_code == 0
    }

    expect_everywhere("meri --rulings mine.json", expected)
  })
}

test "a compound is on each page, with rulings of its own" with scenarios {
  var expected = Answers()
  for name, forms in old_answers(["meri"]) {
    expected["valta{name}"] = forms.map(form => "valta{form}")
  }

  with_tool(() => {
    write_nouns([ocean])
    expect run_command(rule_on_meri).exit_code == 0
    _ = expected.swap_remove("valtameri partitive singular")
    expect_everywhere("valtameri", expected)

    expect run_command("rule valtameri partitive singular --wrong valtamerta --right valtamertä")
      == CommandResult { stdout: "valtameri partitive singular: the key has valtamertä\n" }
    expected["valtameri partitive singular"] = ["valtamertä"]
    expect_everywhere("valtameri", expected)
    expect run_command("table meri").stdout.contains("partitive    merta ")
    expect run_command("table valta+meri")
      == CommandResult { exit_code: 1, stderr: "nouns: valta+meri: unknown noun\n" }
  })
}

test "after an answer is freed, the code changes just if the exercises do" with scenarios {
  set_time_limit(120s)
  seeds = List.filled_by(20, at => at + 1)
  with_tool(() => {
    before = seeds.map(seed => write_week(seed))
    expect run_command(rule_on_meri).exit_code == 0
    after = seeds.map(seed => write_week(seed))
    for at, sheet in before {
      expect (sheet.code == after[at].code) == (sheet.exercises == after[at].exercises)
    }

    expect seeds.count(seed => before[seed - 1].code != after[seed - 1].code) == 18
  })
}

test "a corrected key still matches the sheet that was handed out" with scenarios {
  with_tool(() => {
    handed_out = write_week(1)
    [noun, case, number] =
      read_key(handed_out.key).keys()[0].words().list() else panic("it has these")
    expect run_command("rule {noun} {case} {number} --overrule --right oma").exit_code == 0
    expect run_command("rule meri partitive singular --right merta").exit_code == 0
    corrected = write_week(1)
    expect corrected.code == handed_out.code and corrected.exercises == handed_out.exercises
    expect corrected.key.contains(" / oma") and not handed_out.key.contains(" / oma")
  })
}

test "sheets with no rare forms still say what's held back" with scenarios {
  with_tool(() => {
    expect run_command("sheets talo meri --no-rare") == CommandResult {
      stdout: "Left out: meri partitive singular (awaits a ruling)\n"
        + "Wrote tables.html, exercises.html and key.html: 2 nouns, 8 exercises.\n",
    }
  })
}

test "a student who writes a rare form that the tables left out isn't marked wrong" with scenarios {
  with_tool(() => {
    expect run_command("sheets kauppa hammas --case genitive --no-rare").exit_code == 0
    expect page("sheets/tables.html").contains(">hampaiden / hampaitten<")
    expect not page("sheets/tables.html").contains("†")
    expect page("sheets/key.html").contains("<b>hampaiden / hampaitten / hammasten†</b>")
  })
}

test "for every noun, --no-rare changes only the rare forms in the tables" with scenarios {
  set_time_limit(120s)
  words = "{OldModule.headwords().join(" ")} kuukausi kaappi"
  options = each("--per-noun 99", "--seed 7 --case genitive --case illative --per-noun 2")
  with_tool(() => {
    for command in [
      add_month,
      strike_hampaisiin,
      "rule omena partitive plural --right omenoja",
      "rule kala genitive plural --overrule --wrong kalojen --right kalojenkin",
      "rule kissa genitive plural --overrule --wrong kissojen --wrong kissain",
    ] {
      expect run_command(command).exit_code == 0
    }

    unchanged = ["sheets/exercises.html", "sheets/key.html", "rulings.json"]
    result = run_command("sheets {words} {options}")
    (whole_tables, before) = (page("sheets/tables.html"), unchanged.map(path => page(path)))

    expect run_command("sheets {words} {options} --no-rare") == result
    expect unchanged.map(path => page(path)) == before
    tables = page("sheets/tables.html")
    expect tables == crossed_out(whole_tables)
    expect tables.count("†") == 2  // These are in hampaihin† and its table's note.
    expect read_printed_tables(run_command("table {words} --no-rare").stdout)
      == read_tables_page(tables)
  })
}

test "two sheets written at once aren't mixed" with scenarios {
  with_tool(() => check_concurrent("sheets kauppa", "sheets talo"))
}

test "a page never replaces the rulings file" with scenarios {
  file = "sheets/{each("tables", "key", "exercises")}.html"
  with_tool(() => {
    write_file(file, no_rulings)
    expect run_command("{rule_on_meri} --rulings {file}").exit_code == 0
    expect run_command("sheets meri --rulings ./{file}") == CommandResult {
      exit_code: 2,
      stderr: "nouns: can't write the sheets: a page would replace your rulings file\n",
    }

    expect run_command("table meri --rulings {file}").stdout.contains("merta")
  })
}

test "nor does it take the place of one that's still to be made" with scenarios {
  file = "sheets/{each("tables", "key", "exercises")}.html"
  with_tool(() => {
    expect run_command("sheets meri --rulings {file}").exit_code == 2
    expect read_file(file) is none

    // Only the default file gets as far as this check while it's missing.
    expect run_command("sheets meri --out rulings.json") == CommandResult {
      exit_code: 2,
      stderr: "nouns: can't write the sheets: a page would replace your rulings file\n",
    }
  })
}
