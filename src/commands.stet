// What each command does. Each returns its exit code, or fails with a Stop.
import io
import system
import ./added_nouns { AddedNoun }
import ./command_line { Worksheet }
import ./comparison { Compared }
import ./exercises { Exercise }
import ./grammar
import ./key { Table }
import ./old_module { OldModule }
import ./reports
import ./rulings { Ruling, Rulings }
import ./sheets
import ./slots { Case, Slot }
import ./spelling
import ./teacher_file { Decisions }
import ./verdicts { Verdicts }

// Ends the run with this exit code.
pub data Stop { code: u8, message: Text }

// These are the exit codes, besides 0.
const needs_attention: u8 = 1
const cannot_run: u8 = 2

pub fn warn(message: Str) { Log.line("nouns: {system.unquoted_line(message)}") }

pub fn print(text: Str) {
  io.write_stdout(text) catch e {
    fail Stop { code: cannot_run, message: "output was lost: {e}" }
  }
}

pub fn load(file: Path, must_exist: Bool = false) -> Decisions {
  teacher_file.load(file, must_exist) catch e {
    fail Stop { code: cannot_run, message: "can't read the rulings: {e}" }
  }
}

data Found { nouns: List<Compared>, is_complete: Bool }

// Looks up each word once. Those that can't be used are reported and left out.
fn find_all(words: [Text], added: [AddedNoun]) -> Found {
  // A word is left out only if it was refused, and the result then says so.
  claim result.is_complete == (Compared.of never failed)
  claim every word in words {
    result.nouns.any(each => each.paradigm.noun.word == word) or Compared.of(word, _) failed _
  }

  // Each comparison is passed on as it was made.
  claim every each in result.nouns {
    any Compared.of returned compared { identical(compared, each) }
  }

  claim every each in result.nouns {
    every cell in each.cells { cell.has_old_forms_of(each.paradigm.noun) }
  }

  claim every each in result.nouns { each.paradigm.noun.agrees_with(added) }

  var found = Found { nouns: [], is_complete: true }
  for word in Set.of(words) {
    compared = Compared.of(word, added) catch refusal {
      warn(refusal.message(word))
      found.is_complete = false
      continue
    }

    found.nouns.push(compared)
  }

  found
}

fn find_typed(words: [Text], added: [AddedNoun]) -> Found {
  find_all(words.map(word => spelling.for_matching(word)), added)
}

// Looks up the dictionary's nouns, and then the teacher's.
fn find_every(added: [AddedNoun]) -> Found {
  find_all(OldModule.headwords() + added.map(own => own.word()), added)
}

fn Found.exit_code(self) -> u8 {
  if @is_complete { 0 } else { needs_attention }
}

pub fn list(added: [AddedNoun]) -> u8 {
  found = find_every(added)
  print(reports.vocabulary(found.nouns.map(each => each.paradigm.noun)))
  found.exit_code()
}

pub fn print_tables(words: [Text], no_rare: Bool, decided: Decisions) -> u8 {
  claim before reports.case_table(table) { table.noun.agrees_with(decided.nouns) }

  found = find_typed(words, decided.nouns)
  printed =
    found.nouns.map(each => reports.case_table(Table.of(each, decided.rulings).shown(no_rare)))
  print(printed.join("\n"))
  found.exit_code()
}

fn cannot_write(why: Str) -> Stop {
  Stop { code: cannot_run, message: "can't write the sheets: {why}" }
}

// The exercise's answer is fair, going by what the Python returned for its noun and slot.
pub spec fn is_fair(exercise: Exercise, rulings: Rulings) -> Bool {
  any OldModule.inflect(word, case, is_plural, lent) returned given {
    word == exercise.noun.word
      and lent == exercise.noun.lent_entry()
      and case == exercise.slot.case.name
      and is_plural == (exercise.slot.number == :plural)
      and exercise.answer.is_fair(
        exercise.noun,
        exercise.slot,
        given.map(form => spelling.for_matching(form)),
        rulings,
      )
  }
}

pub fn write_sheets(words: [Text], sheet: Worksheet, decided: Decisions, rulings_file: Path) -> u8 {
  claim before sheets.save(_, _, saved) {
    every exercise in saved { is_fair(exercise, decided.rulings) }
  }

  claim before sheets.save(_, saved, _) {
    every table in saved { table.noun.agrees_with(decided.nouns) }
  }

  found = find_typed(words, decided.nouns)
  if found.nouns.is_empty() {
    fail Stop { code: needs_attention, message: "no sheets were written" }
  }

  tables = found.nouns.map(each => Table.of(each, decided.rulings))
  cases = if sheet.cases.is_empty() { Case.all[..] } else { sheet.cases[..] }
  chosen = exercises.choose(tables, cases, sheet.per_noun, sheet.seed)
  prove every exercise in chosen { is_fair(exercise, decided.rulings) } by {
    prove any each in found.nouns { exercise.is_from(Table.of(each, decided.rulings)) }
    prove every each in found.nouns {
      if exercise.is_from(Table.of(each, decided.rulings)) { is_fair(exercise, decided.rulings) }
    } by {
      exercises.drawn_answers_are_fair(exercise, each, decided.rulings)
    }
  }

  folder: Path = if sheet.out is some(out) { out.path() } else { "sheets" }
  loses_rulings = sheets.would_replace(folder, rulings_file) catch e { fail cannot_write("{e}") }
  if loses_rulings { fail cannot_write("a page would replace your rulings file") }

  // The exercises came from the whole tables, so the key still accepts a rare form.
  shown = tables.map(table => table.shown(sheet.no_rare))
  sheets.save(folder, shown, chosen) catch e { fail cannot_write("{e}") }

  for line in sheets.held_back(tables) { print("Left out: {line}\n") }
  counts =
    "{tables.size.with_noun("noun", "nouns")}, {chosen.size.with_noun("exercise", "exercises")}"
  print("Wrote tables.html, exercises.html and key.html: {counts}.\n")
  found.exit_code()
}

pub fn compare(decided: Decisions) -> u8 {
  // It passes only if every headword was compared, and each disputed form has a ruling.
  claim if succeeds and result == 0 {
    any OldModule.headwords returned words {
      every word in words {
        any Compared.of returned compared {
          compared.paradigm.noun.word == word
            and not key.has_open_dispute(compared, decided.rulings)
        }
      }
    }
  }

  // The same goes for every noun that the teacher added.
  claim if succeeds and result == 0 {
    every own in decided.nouns {
      any Compared.of returned compared {
        compared.paradigm.noun.word == own.word()
          and not key.has_open_dispute(compared, decided.rulings)
      }
    }
  }

  // It asks for attention only over a refused noun or an open dispute.
  claim if succeeds and result != 0 {
    (Compared.of failed _)
      or any Compared.of returned compared { key.has_open_dispute(compared, decided.rulings) }
  }

  found = find_every(decided.nouns)
  print(reports.comparison_report(found.nouns, decided.rulings))
  has_open_dispute = found.nouns.any(each => Table.of(each, decided.rulings).awaits_ruling())
  if has_open_dispute { needs_attention } else { found.exit_code() }
}

fn find_one(typed: Str, added: [AddedNoun]) -> Compared {
  claim if succeeds { result.paradigm.noun.word == spelling.for_matching(typed) }

  word = spelling.for_matching(typed)
  Compared.of(word, added) catch refusal {
    fail Stop { code: needs_attention, message: refusal.message(word) }
  }
}

// A form that fills several slots is explained for each.
pub fn explain(typed: Str, form: Str, decided: Decisions) -> u8 {
  compared = find_one(typed, decided.nouns)
  noun = compared.paradigm.noun
  var explanations = List<Text>()
  for cell in compared.cells.filter(each => each.rules_give(form)) {
    steps =
      grammar.derive(noun, cell.slot, form) else panic("the rules give what their composition does")
    explanations.push(reports.explanation(noun, cell, form, steps, decided.rulings))
  }

  if explanations.is_empty() {
    fail Stop { code: needs_attention, message: "the rules don't make {form} from {noun.word}" }
  }

  print(explanations.join("\n"))
  0
}

// Saves all of the verdicts, or none of them.
pub fn rule(noun: Str, slot: Slot, given: Verdicts, earlier: Decisions, file: Path) -> u8 {
  // It saves each verdict that the teacher gave, and no other.
  claim before teacher_file.save_rulings(path, saved) {
    path == file and every ruling: Ruling {
      saved.has(ruling)
        == (ruling.noun == spelling.for_matching(noun)
          and ruling.slot == slot
          and given.gives(ruling))
    }
  }

  // Nothing is saved unless every one of them is allowed.
  claim before teacher_file.save_rulings(_, saved) {
    any find_one returned compared {
      every ruling in saved {
        verdicts.is_allowed(ruling, compared.cell(slot), earlier.rulings, given.overrule)
      }
    }
  }

  claim if succeeds { teacher_file.save_rulings returned _ }

  compared = find_one(noun, earlier.nouns)
  cell = compared.cell(slot)
  added = given.as_rulings(compared.paradigm.noun.word, slot)
  for ruling in added {
    if verdicts.objection(ruling, added, cell, earlier.rulings, given.overrule) is some(message) {
      fail Stop { code: needs_attention, message }
    }
  }

  teacher_file.save_rulings(file, added) catch e {
    fail Stop { code: cannot_run, message: "can't save the rulings: {e}" }
  }

  print(reports.ruling_result(compared.paradigm.noun, cell, load(file).rulings))
  0
}

pub fn add(own: AddedNoun, decided: Decisions, file: Path) -> u8 {
  // It saves just what was given, and only once that has been compared as a noun of the teacher's.
  claim before teacher_file.save_noun(path, saved) {
    path == file
      and saved == own
      and any Compared.of_new returned compared {
        compared.paradigm.noun.added == own and OldModule.lookup(word: own.word()) returned none
      }
  }

  claim if succeeds { teacher_file.save_noun returned _ }

  compared = Compared.of_new(own) catch fault { fail cannot_add(own, fault.why) }
  did_replace = teacher_file.save_noun(file, own) catch e {
    fail Stop { code: cannot_run, message: "can't save the noun: {e}" }
  }

  done = if did_replace { "Replaced" } else { "Added" }
  table = Table.of(compared, decided.rulings)
  print("{done} {table.noun.title()}.\n{reports.case_table(table)}")
  0
}

// Whatever has a slash is quoted, since the first fault that's found may not name it.
fn cannot_add(own: AddedNoun, why: Str) -> Stop {
  given = [own.headword, own.genitive, own.partitive, own.partitive_plural, own.gradation]
  slashed = given.filter(text => text.has('/'))
  quote = if slashed.is_empty() { "" } else { " (you gave {slashed.join(" and ")})" }
  Stop {
    code: needs_attention,
    message: "can't add {spelling.for_matching(own.headword)}: {why}{quote}",
  }
}

pub fn remove(word: Str, file: Path) -> u8 {
  removed = teacher_file.remove_noun(file, word) catch e {
    fail if e is teacher_file.NotAdded {} {
      Stop { code: needs_attention, message: "{word}: you haven't added this noun" }
    } else {
      Stop { code: cannot_run, message: "can't remove the noun: {e}" }
    }
  }

  print("Removed {removed.for_display(word)}.\n")
  0
}
