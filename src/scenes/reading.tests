// Reads each output as a person would.
import server/scenarios { read_file, run_command }
import ../old_module { OldModule }
import ../slots { Case }

// Returns the rows of `list` or `compare` with one space between words, whatever the columns'
// widths.
pub fn squeezed_rows(printed: Str) -> List<Text> {
  printed.lines().map(line => line.words().list().join(" "))
}

// Returns the rows that `list` prints after the dictionary's.
pub fn added_rows() -> List<Text> {
  rows = squeezed_rows(run_command("list").stdout)
  copy rows[OldModule.headwords().size..]
}

pub fn page(path: Str) -> Text { read_file(path) else panic("the page was written") }

pub fn between(text: Str, start: Str, end: Str) -> Text {
  rest = text.cut_text(start).1 else panic("the page has this part")
  rest.cut_text(end).0
}

// An answer's name is like "talo genitive plural".
pub type Answers = Map<Text, List<Text>>

fn forms_in(printed: Str) -> List<Text> {
  printed.replace("†", "").split_text(" / ").map(form => "{form}").sorted()
}

pub fn read_key(html: Str) -> Answers {
  var answers = Answers()
  for line in html.lines().filter(each => each.contains("<b>")) {
    name = "{between(line, `"hint">`, " (")} {between(line, "), ", "<")}"
    expect answers.put(name, forms_in(between(line, "<b>", "</b>"))) is none
  }

  answers
}

fn add_row(edit answers: Answers, row: Str, cells: [Text]) {
  expect cells.size == 2
  for at, number in ["singular", "plural"] {
    if not cells[at].starts_with("(") { answers["{row} {number}"] = forms_in(cells[at]) }
  }
}

pub fn read_tables_page(html: Str) -> Answers {
  var answers = Answers()
  for section in html.split_text("<section>").list()[1..] {
    word = between(section, `<span lang="fi">`, "<")
    for row in section.split_text("<tr>").list()[2..] {
      cells = row.split_text("<td").list()[1..].map(cell => between(cell, ">", "<"))
      add_row(edit answers, "{word} {between(row, "<th>", " ")}", cells)
    }
  }

  answers
}

pub fn read_printed_tables(text: Str) -> Answers {
  var answers = Answers()
  for table in text.split_text("\n\n") {
    for row in table.lines()[2..13] {
      columns =
        row.split_text("  ").filter(each => not each.is_blank()).map(each => "{each.trim()}")
      add_row(edit answers, "{table.cut(' ').0} {columns[0]}", columns[1..])
    }
  }

  answers
}

pub fn old_answers(words: [Text]) -> Answers {
  var answers = Answers()
  for word in words {
    for case in Case.all {
      answers["{word} {case.name} singular"] =
        OldModule.inflect(word, case.name, false, none).sorted()
      answers["{word} {case.name} plural"] = OldModule.inflect(word, case.name, true, none).sorted()
    }
  }

  answers
}

// Both kinds of table have just these answers. So does the key, apart from the basic forms, and
// its sentences are the exercises.
pub fn expect_everywhere(arguments: Str, take expected: Answers) {
  expect read_printed_tables(run_command("table {arguments}").stdout) == expected
  expect run_command("sheets {arguments} --per-noun 99").exit_code == 0
  expect read_tables_page(page("sheets/tables.html")) == expected

  key_page = page("sheets/key.html")
  expected.retain((name, _) => not name.ends_with("nominative singular"))
  expect read_key(key_page) == expected

  blanked = between(key_page, "<ol>\n", "</ol>")
    .lines()
    .map(
      line => line.replace("<b>{between(line, "<b>", "</b>")}</b>", "<span class='blank'></span>")
    )
  expect between(page("sheets/exercises.html"), "<ol>\n", "\n</ol>") == blanked.join("\n")
}
