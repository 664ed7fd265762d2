// Runs the command that was typed. The claims here are about the whole program.
import cli
import io
import ./command_line { Options }
import ./commands { Stop }
import ./comparison { Compared }
import ./exercises
import ./key { Table }
import ./reports
import ./sheets
import ./slots { Slot }
import ./spelling
import ./teacher_file

// The table comes from comparing its noun, under the rulings that were last read from the file.
spec fn is_current(table: Table) -> Bool {
  last teacher_file.load returned decided
    and ((any Compared.of returned compared { table.is_from(compared, decided.rulings) })
      or any Compared.of_new returned compared { table.is_from(compared, decided.rulings) })
}

// The table shows a current one, and leaves out rare forms just if the command says --no-rare.
spec fn is_shown_as_asked(table: Table, whole: Table) -> Bool {
  is_current(whole) and any cli.read<Options>(_, _, _, _, _) returned options {
    table.shows(whole, options.command.has_no_rare())
  }
}

// Each table that's printed or saved shows what `settle` gives under the teacher's rulings. The
// exercises and their answers come from the whole tables, with or without --no-rare.
claim before reports.case_table(table) {
  any Table.of returned whole { is_shown_as_asked(table, whole) }
}

claim before sheets.save(_, tables, chosen) {
  last exercises.choose(whole, _, _, _) returned drawn
    and chosen == drawn
    and tables.size == whole.size
    and (every at, table in tables { is_shown_as_asked(table, whole[at]) })
    and every exercise in chosen {
      any table in whole { exercise.is_from(table) }
    }
}

// Each noun on the sheets is the old module's, or else is from its entry in the file that was read.
claim before sheets.save(_, tables, _) {
  last teacher_file.load returned decided
    and every table in tables { table.noun.agrees_with(decided.nouns) }
}

// No student is marked by a doubtful or partial answer. This goes back to what the Python returned,
// and doesn't rely on cells, tables or `settle`.
claim before sheets.save(_, _, chosen) {
  last teacher_file.load returned decided
    and every exercise in chosen { commands.is_fair(exercise, decided.rulings) }
}

// Sheets are saved only in a folder that was found not to hold the loaded rulings under a page's
// name.
claim before sheets.save(folder, _, _) {
  any sheets.would_replace(checked, file) returned false {
    checked == folder and last teacher_file.load(file, _) returned _
  }
}

// Nothing else writes a file.
claim never uses files except [
  files.read,
  teacher_file.save_rulings,
  teacher_file.save_noun,
  teacher_file.remove_noun,
  sheets.save,
]

fn run(options: Options) -> u8 {
  // No dispute is settled behind the teacher's back.
  claim if options.command is not :rule(_, _, _, _) { teacher_file.save_rulings never called }

  // What may be ruled on is judged by the file that the rulings are saved in.
  claim before commands.rule(_, _, _, earlier, path) {
    last teacher_file.load(path, _) returned loaded and earlier == loaded
  }

  // A noun is saved only by `add`, and dropped only by a `remove` that names it.
  claim if options.command is not :add(_, _, _, _, _) { teacher_file.save_noun never called }
  claim before teacher_file.remove_noun(_, word) {
    options.command is :remove(typed) and word == spelling.for_matching(typed)
  }

  // No answer is shown or saved without the rulings in the file that she named.
  claim if options.rulings is some(named)
      and options.command is not :rule(_, _, _, _) | :add(_, _, _, _, _) {
    (any io.read(path, _) returned _ { path == named.path() })
      or (fails Stop { code: 2, .. } and commands.print never called and sheets.save never called)
  }

  file = options.rulings_file()
  decided = commands.load(file, options.needs_existing_file())
  match options.command {
    :list => commands.list(decided.nouns)
    :table(words, display) => commands.print_tables(words, display.no_rare, decided)
    :sheets(words, sheet) => commands.write_sheets(words, sheet, decided, file)
    :explain(noun, form) => commands.explain(noun, spelling.for_matching(form), decided)
    :compare => commands.compare(decided)
    :rule(noun, case, number, given) =>
      commands.rule(noun, Slot { case, number }, given, decided, file)
    :add(headword, genitive, partitive, partitive_plural, details) => commands.add(
      details.added_noun(headword, genitive, partitive, partitive_plural),
      decided,
      file,
    )
    :remove(noun) => commands.remove(spelling.for_matching(noun), file)
  }
}

fn main() -> u8 {
  options = cli.read<Options>("nouns") catch e { return cli.report(e) }
  run(options) catch stop {
    commands.warn(stop.message)
    stop.code
  }
}
