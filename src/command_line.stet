// The commands and their options. The comments on these types are the text of --help.
import cli
import ./added_nouns { AddedNoun }
import ./exercises { PerNoun }
import ./slots { Case, Number }
import ./spelling
import ./verdicts { Verdicts }

// Makes Finnish noun tables and practice sheets.
pub data Options {
  rulings: cli.File?,  // where your rulings and nouns are kept (default: rulings.json)
  command: Command,
}

pub type Command =
  | list  // list the nouns in the dictionary, and yours
  | table(nouns: Words, Display)  // print each noun's case table
  | sheets(nouns: Words, Worksheet)  // write case tables, exercises and an answer key
  | explain(noun: Text, form: Text)  // show each change that makes a form
  | compare  // check every form of every noun against the old module
  | rule(noun: Text, case: Case, number: Number, Verdicts)  // rule forms right or wrong
  // add a noun of your own, or replace one
  | add(headword: Text, genitive: Text, partitive: Text, partitive_plural: Text, Details)
  | remove(noun: Text)  // remove a noun that you added

pub data Display {
  no_rare: Bool,  // leave out the rare forms
}

pub data Worksheet {
  out: cli.File?,         // the folder to write in (default: sheets)
  cases: List<Case>,      // ask only for this case
  per_noun: PerNoun = 4,  // exercises for each noun
  seed: Int = 1,          // another number gives other exercises
  no_rare: Bool,          // leave the rare forms out of the tables
}

pub Worksheet is cli.Cli { out as "--out FOLDER", cases as "--case" }

pub data Details {
  kotus_type: Int,       // its Kotus type, such as 5
  gradation: Text = "",  // its Kotus gradation letter, if it has one
  meaning: Text,         // what it means
}

pub Details is cli.Cli {
  kotus_type as "--type NUMBER", gradation as "--gradation LETTER", meaning as "--meaning TEXT"
}

pub type Words = List<Text> where it.size > 0

pub Options is cli.Cli { rulings as "--rulings FILE", command as "COMMAND" }

pub spec fn Command.has_no_rare(self) -> Bool {
  match self {
    :table(_, display) => display.no_rare
    :sheets(_, sheet) => sheet.no_rare
    else => false
  }
}

pub fn Options.rulings_file(self) -> Path {
  if @rulings is some(file) { file.path() } else { "rulings.json" }
}

// A named file that's missing is likely a typing slip, so only `rule` and `add` go on without it.
pub fn Options.needs_existing_file(self) -> Bool {
  @rulings is not none and @command is not :rule(_, _, _, _) | :add(_, _, _, _, _)
}

// Returns the entry that `add` saves for these operands.
pub fn Details.added_noun(
  self,
  headword: Str,
  genitive: Str,
  partitive: Str,
  partitive_plural: Str,
) -> AddedNoun {
  AddedNoun {
    headword: spelling.for_entry(headword),
    genitive: spelling.for_entry(genitive),
    partitive: spelling.for_entry(partitive),
    partitive_plural: spelling.for_entry(partitive_plural),
    kotus_type: @kotus_type,
    gradation: @gradation,
    meaning: @meaning,
  }
}
