// What the commands print.
import unicode
import ./comparison { Cell, Compared }
import ./grammar { Derivation }
import ./key { Outcome, Table }
import ./noun_types { NounType }
import ./nouns { Alternation, Noun }
import ./rulings { Rulings }
import ./slots { Case, Slot }

pub const rare_note = "† correct, but rare"

// Returns a line such as "type 9, like kala, with gradation B".
fn describe(kind: NounType, alternation: Alternation?) -> Text {
  var text = "type {kind.kotus}, like {kind.model}"
  if alternation is some(each) { text.add(", with gradation {each.gradation.letter}") }
  text
}

pub fn vocabulary(known: [Noun]) -> Text {
  rows: List<List<Text>> = known.map(noun => [
    noun.title(),
    noun.english,
    describe(noun.kind, noun.alternation) + if noun.added is none { "" } else { ", added by you" },
  ])
  unicode.format_table(rows, [])
}

pub fn outcome_text(noun: Noun, outcome: Outcome) -> Text {
  match outcome {
    :settled(answer) => answer.text(noun)
    :awaits_ruling => "(awaits a ruling)"
    :all_ruled_wrong => "(no accepted form)"
  }
}

pub fn case_table(table: Table) -> Text {
  var rows: List<List<Text>> = [["", "singular", "plural"]]
  for case in Case.all {
    singular = outcome_text(table.noun, table.outcome(Slot { case, number: :singular }))
    plural = outcome_text(table.noun, table.outcome(Slot { case, number: :plural }))
    rows.push([case.name, singular, plural])
  }

  var text = "{table.noun.title()} ({table.noun.english})\n{unicode.format_table(rows, [])}"
  if table.has_rare_form() { text.add("{rare_note}\n") }
  text
}

table sides(by_rules: Bool, by_old_module: Bool) -> Str {
  true  | true  => "both sides"
  true  | false => "only the rules"
  false | true  => "only the old module"
  false | false => "neither side"
}

// Returns the disputed forms, and then the others that have a ruling, in the order first ruled on.
fn listed_forms(word: Str, cell: Cell, rulings: Rulings) -> List<Text> {
  claim every form: Text {
    result.has(form)
      == (cell.rules_give(form) != cell.by_old_module.has(form)
        or rulings.verdict(word, cell.slot, form) is not none)
  }

  var forms = cell.disputed()
  for form in rulings.forms(word, cell.slot) { forms.push_unique(form) }
  forms
}

fn comparison_rows(noun: Noun, cell: Cell, rulings: Rulings) -> List<List<Text>> {
  listed_forms(noun.word, cell, rulings).map(form => [
    "{noun.title()} {cell.slot.name()}",
    noun.for_display(form),
    sides(cell.rules_give(form), cell.by_old_module.has(form)),
    match rulings.verdict(noun.word, cell.slot, form) {
      some(verdict) => "ruled {verdict.name}"
      none => "awaits a ruling"
    },
  ])
}

// Lists every form that's disputed or has a ruling, and then the totals.
pub fn comparison_report(all: [Compared], rulings: Rulings) -> Text {
  var rows = List<List<Text>>(), slots = 0, agreed = 0, waiting = 0
  for compared in all {
    noun = compared.paradigm.noun
    for cell in compared.cells {
      listed = comparison_rows(noun, cell, rulings)
      slots += 1
      if listed.is_empty() { agreed += 1 }
      rows.append(listed)
      if key.unruled(noun.word, cell, rulings).size > 0 { waiting += 1 }
    }
  }

  var text = unicode.format_table(rows, [])
  text.add("Compared {slots} answers for {all.size.with_noun("noun", "nouns")}. ")
  text.add(
    "Agreed: {agreed}. Ruled on: {slots - agreed - waiting}. Awaiting a ruling: {waiting}.\n"
  )
  text
}

// Says where one slot stands after a ruling.
pub fn ruling_result(noun: Noun, cell: Cell, rulings: Rulings) -> Text {
  unruled = key.unruled(noun.word, cell, rulings).map(form => noun.for_display(form))
  status = match key.settle(noun.word, cell, rulings) {
    :settled(answer) => "the key has {answer.text(noun)}"
    :awaits_ruling => "still awaits a ruling on {unruled.join(", ")}"
    :all_ruled_wrong => "every form is ruled wrong, so it stays out of the key"
  }

  "{noun.title()} {cell.slot.name()}: {status}\n"
}

pub fn explanation(noun: Noun, cell: Cell, form: Str, steps: Derivation, rulings: Rulings) -> Text {
  described = describe(noun.kind, steps.alternation)
  var rows: List<List<Text>> = [
    ["  {steps.start}", "dictionary", "The stem is {noun.prefix()}{noun.stem}: {described}."],
  ]
  for change in steps.changes {
    rows.push(["  {change.result}", change.stage, change.reason])
  }

  var text = "{noun.title()} → {noun.for_display(form)} ({cell.slot.name()})\n"
  text.add(unicode.format_table(rows, []))
  if rulings.verdict(noun.word, cell.slot, form) == :wrong {
    text.add("You ruled this form wrong, so it isn't in the key.\n")
  } else if key.settle(noun.word, cell, rulings) is :awaits_ruling {
    text.add("The old module disagrees on the {cell.slot.name()}, which awaits your ruling.\n")
  }

  text
}
