import sim
import system { FakeDisk }
import ./key { tables_of }
import ./old_module { Entry, OldModule }

with Fs, Disk, FileInfo, FileControl = FakeDisk.new()

fn items_of(html: Str) -> List<Text> {
  html.lines().filter(line => line.starts_with("<li>")).map(line => "{line}")
}

test "the key is the exercises, in order, with every form in each blank" {
  tables = tables_of(["kauppa", "paperi", "ruoka"])
  chosen = exercises.choose(tables, Case.all, 99, 1)
  questions = items_of(exercises_page(chosen).text())
  answers = items_of(key_page(chosen, tables).text())
  expect questions.size == 63 and answers.size == 63
  for at, exercise in chosen {
    (before, some(rest)) = answers[at].cut_text("<b>") else panic("an answer is in bold")
    (forms, some(after)) = rest.cut_text("</b>") else panic("an answer is in bold")
    expect questions[at] == "{before}<span class='blank'></span>{after}"
    expect forms.replace("†", "") == exercise.answer.forms.map(form => form.text).join(" / ")
  }
}

test "a disputed form is on no page, and the key says what's left out" {
  tables = tables_of(["meri"])
  chosen = exercises.choose(tables, Case.all, 99, 1)
  for html in [tables_page(tables), exercises_page(chosen), key_page(chosen, tables)] {
    expect not html.text().contains("merta") and not html.text().contains("mertä")
  }

  expect tables_page(tables).text().contains(`(ask your teacher)</td><td lang="fi">meriä</td>`)
  expect key_page(chosen, tables).text().contains("<li>meri partitive singular (awaits a ruling)")
}

test "a table says what each case means, and explains † only if it has one" {
  shop = tables_page(tables_of(["kauppa"])).text()
  expect shop.contains(`elative <span class="hint">out of</span>`)
  expect shop.contains("† correct, but rare")
  expect not tables_page(tables_of(["talo"])).text().contains("†")
}

test "text from the dictionary is escaped" {
  OldModule.lookup.answer_next(Entry {
    kotus_type: 9,
    gradation: "",
    stem: "kala",
    english: "<fish>",
  })

  expect tables_page(tables_of(["kala"])).text().contains("&lt;fish&gt;")
}

// These pages need no transducers and no Python, so there's time to try every fault.
const last_week = Pages { tables: "old tables", key: "old key", exercises: "old exercises" }
const this_week = Pages { tables: "new tables", key: "new key", exercises: "new exercises" }

fn saved(name: Str) -> Text { Fs.files.get("out/{name}.html")?.utf8_lossy() else "missing" }

fn on_disk() -> Pages {
  Pages { tables: saved("tables"), key: saved("key"), exercises: saved("exercises") }
}

// No page is torn, and any exercises are beside their own key and tables.
fn is_safe_to_print() -> Bool {
  found = on_disk()
  if found.exercises != "missing" { return found == last_week or found == this_week }
  found.tables is "old tables" | "new tables" and found.key is "old key" | "new key"
}

fn try_saving() -> Bool {
  save_pages("out", this_week) catch _ { return false }
  true
}

fn expect_recovery(was_saved: Bool) {
  expect is_safe_to_print()
  expect not was_saved or on_disk() == this_week
  expect try_saving() and on_disk() == this_week
}

test "whatever fails, exercises are never left beside another sheet's key" {
  save_pages("out", last_week)
  was_saved = always(is_safe_to_print, () => simulate(() => sim.with_crashes(try_saving)))
  expect_recovery(was_saved)
}

test "nor are they after a power cut at any point" {
  save_pages("out", last_week)
  most_changes = 24
  cut_after = each(0..=most_changes)
  Disk.power_loss_after = cut_after
  was_saved = try_saving()
  Disk.restart(each(0..10))
  Disk.power_loss_after = -1

  // The cuts run from before the first change to after the last.
  if cut_after == 0 { expect on_disk() == last_week }
  if cut_after == most_changes { expect was_saved }
  expect_recovery(was_saved)
}
