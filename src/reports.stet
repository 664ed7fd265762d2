// What the commands print.
import unicode
import ./key { Outcome, Table }
import ./nouns { Noun }
import ./slots { Case, Slot }

pub const rare_note = "† correct, but rare"

// Returns a line such as "type 9, like kala, with gradation B".
pub fn describe(noun: Noun) -> Text {
  var text = "type {noun.kind.kotus}, like {noun.kind.model}"
  if noun.alternation is some(each) { text.add(", with gradation {each.gradation.letter}") }
  text
}

pub fn vocabulary(known: [Noun]) -> Text {
  rows: List<List<Text>> = known.map(noun => [noun.word, noun.english, describe(noun)])
  unicode.format_table(rows, [])
}

pub fn outcome_text(outcome: Outcome) -> Text {
  match outcome {
    :settled(answer) => answer.text()
    :awaits_ruling => "(awaits a ruling)"
    :all_ruled_wrong => "(no accepted form)"
  }
}

pub fn case_table(table: Table) -> Text {
  var rows: List<List<Text>> = [["", "singular", "plural"]]
  for case in Case.all {
    singular = outcome_text(table.outcome(Slot { case, number: :singular }))
    plural = outcome_text(table.outcome(Slot { case, number: :plural }))
    rows.push([case.name, singular, plural])
  }

  var text = "{table.noun.word} ({table.noun.english})\n{unicode.format_table(rows, [])}"
  if table.has_rare_form() { text.add("{rare_note}\n") }
  text
}
