// The printable pages: case tables, exercises and the answer key.
import io
import markup
import ./exercises { Exercise, sentence }
import ./key { Outcome, Table }
import ./nouns { Noun }
import ./reports
import ./slots { Case, Slot }

const style: Html = embed "style.html"

fn page(title: Str, body: Html) -> Html {
  """
    <!doctype html>
    <html lang="en">
    <meta charset="utf-8">
    <title>{title}</title>
    {style}
    <h1>{title}</h1>
    {body}
    </html>

    """
}

fn table_cell(noun: Noun, outcome: Outcome) -> Text {
  if outcome is :settled(answer) { answer.text(noun) } else { "(ask your teacher)" }
}

fn table_section(table: Table) -> Html {
  var rows = List<Html>()
  for case in Case.all {
    singular = table_cell(table.noun, table.outcome(Slot { case, number: :singular }))
    plural = table_cell(table.noun, table.outcome(Slot { case, number: :plural }))
    rows.push("""
      <tr><th>{case.name} <span class="hint">{case.meaning}</span></th>
      <td lang="fi">{singular}</td><td lang="fi">{plural}</td></tr>

      """)
  }

  note: Html = if table.has_rare_form() { "<p class='note'>{reports.rare_note}</p>" } else { "" }
  """
    <section>
    <h2><span lang="fi">{table.noun.title()}</span> <small>{table.noun.english}</small></h2>
    <table><thead><tr><th></th><th>singular</th><th>plural</th></tr></thead><tbody>
    {rows}</tbody></table>
    {note}</section>

    """
}

fn tables_page(tables: [Table]) -> Html {
  sections = tables.map(table => table_section(table))
  page("Case tables", "{sections}")
}

fn list_item(exercise: Exercise, in_blank: Html) -> Html {
  (before, after) = sentence(exercise.slot.case, exercise.slot.number)
  hint = "{exercise.noun.title()} ({exercise.noun.english}), {exercise.slot.name()}"
  """
    <li><span lang="fi">{before}{in_blank}{after}</span> <span class="hint">{hint}</span></li>

    """
}

fn code_line(chosen: [Exercise]) -> Html {
  "<p class='code'>Sheet {exercises.sheet_code(chosen)}</p>"
}

fn exercises_page(chosen: [Exercise]) -> Html {
  items = chosen.map(exercise => list_item(exercise, "<span class='blank'></span>"))
  page(
    "Exercises",
    """
      {code_line(chosen)}
      <p>Name: <span class="blank"></span></p>
      <p>Fill in each noun in the form that's named. Where several forms are correct, one is enough.</p>
      <ol>
      {items}</ol>
      """,
  )
}

// Names each slot of these nouns that has no answer.
pub fn held_back(tables: [Table]) -> List<Text> {
  var lines = List<Text>()
  for table in tables {
    for slot, outcome in table.outcomes {
      if outcome is :settled(_) { continue }
      why = reports.outcome_text(table.noun, outcome)
      lines.push("{table.noun.title()} {slot.name()} {why}")
    }
  }

  lines
}

fn key_page(chosen: [Exercise], tables: [Table]) -> Html {
  items =
    chosen.map(exercise => list_item(exercise, "<b>{exercise.answer.text(exercise.noun)}</b>"))
  held: List<Html> = held_back(tables).map(line => "<li>{line}</li>")
  left_out: Html = if held.is_empty() { "" } else { "<h2>Left out</h2><ul>{held}</ul>" }
  page(
    "Answer key",
    """
      {code_line(chosen)}
      <p>Before you mark, check that this code matches the one on the students' sheet.</p>
      <p>Where several forms are listed, accept any of them. ({reports.rare_note})</p>
      <ol>
      {items}</ol>
      {left_out}
      """,
  )
}

// Returns true if saving sheets in the folder would replace this file, or take its place before
// it's made.
pub fn would_replace(folder: Path, file: Path) -> Bool {
  ["tables", "key", "exercises"].any(name => {
    path: Path = "{folder}/{name}.html"
    io.is_same_file(path, file) or io.is_within(path, file)
  })
}

data Pages { tables: Text, key: Text, exercises: Text }

pub fn save(folder: Path, tables: [Table], chosen: [Exercise]) {
  pages = Pages {
    tables: tables_page(tables).text(),
    key: key_page(chosen, tables).text(),
    exercises: exercises_page(chosen).text(),
  }

  save_pages(folder, pages)
}

// The old exercises go first and the new ones come last, so that exercises are never left beside
// another sheet's key, even if the run is cut short.
fn save_pages(folder: Path, pages: Pages) {
  io.make_folders(folder)
  _lock = io.lock("{folder}/")
  io.remove("{folder}/exercises.html")
  io.save("{folder}/tables.html", pages.tables)
  io.save("{folder}/key.html", pages.key)
  io.save("{folder}/exercises.html", pages.exercises)
}
