// Decides what goes in the answer key.
import ./comparison { Cell, Compared }
import ./grammar { Form, Paradigm }
import ./nouns { Noun }
import ./rulings { Rulings }
import ./slots { Slot }

// Every Answer comes from `settle`, and tables, exercises and the key get their forms from nothing
// else. Only a table may show one with fewer forms, by `without_rare_forms`.
pub type Answer { pub readonly forms: List<Form> }
  claim @forms.size > 0

  // Only rare forms follow a rare one.
  claim every at in 1..@forms.size {
    if @forms[at - 1].is_rare { @forms[at].is_rare }
  }

pub type Outcome = settled(Answer) | awaits_ruling | all_ruled_wrong

spec fn Answer.has(self, text: Str) -> Bool { @forms.any(form => form.text == text) }

// Returns the disputed forms that the teacher hasn't ruled on.
pub fn unruled(word: Str, cell: Cell, rulings: Rulings) -> List<Text> {
  cell.disputed().filter(text => rulings.verdict(word, cell.slot, text) is none)
}

// A form that only one side gives has no ruling.
spec fn lacks_ruling(word: Str, cell: Cell, rulings: Rulings) -> Bool {
  opaque
  any text: Text {
    cell.rules_give(text) != cell.by_old_module.has(text)
      and rulings.verdict(word, cell.slot, text) is none
  }
}

pub fn settle(word: Str, cell: Cell, rulings: Rulings) -> Outcome {
  // Nothing doubtful is in the key: both sides give each form, or the teacher ruled it right. And
  // nothing is there that she ruled wrong.
  claim if result is :settled(answer) {
    every form in answer.forms {
      verdict = rulings.verdict(word, cell.slot, form.text)
      verdict == :right
        or (verdict is none and cell.rules_give(form.text) and cell.by_old_module.has(form.text))
    }
  }

  // No student is marked wrong for a form that either side gives, unless the teacher ruled it
  // wrong.
  claim if result is :settled(answer) {
    every text: Text {
      if cell.rules_give(text) or cell.by_old_module.has(text) {
        answer.has(text) == (rulings.verdict(word, cell.slot, text) != :wrong)
      }
    }
  }

  // Nor for one that she ruled right, whatever the two sides give today.
  claim every text: Text {
    if rulings.verdict(word, cell.slot, text) == :right {
      result is :awaits_ruling or (result is :settled(answer) and answer.has(text))
    }
  }

  // An answer is held back only for a missing ruling, or because no form is left.
  claim (result is :awaits_ruling) == lacks_ruling(word, cell, rulings)
  claim if result is :all_ruled_wrong {
    every text: Text {
      if cell.rules_give(text) or cell.by_old_module.has(text) {
        rulings.verdict(word, cell.slot, text) == :wrong
      }
    }
  }

  if unruled(word, cell, rulings).size > 0 { return :awaits_ruling }

  forms = offered(cell, rulings.forms(word, cell.slot))
    .filter(form => rulings.verdict(word, cell.slot, form.text) != :wrong)
    .sorted_by(form => form.is_rare)
  if forms.is_empty() { :all_ruled_wrong } else { :settled(Answer { forms }) }
}

// Each form that only one side gives has a ruling. A form with a ruling is in the answer just if
// it was ruled right, and any other form just if both sides give it.
pub spec fn Answer.is_fair(
  self,
  noun: Noun,
  slot: Slot,
  old_forms: [Text],
  rulings: Rulings,
) -> Bool {
  opaque
  every text: Text {
    by_rules = Paradigm.of(noun).forms(slot).any(form => form.text == text)
    match rulings.verdict(noun.word, slot, text) {
      some(verdict) => @has(text) == (verdict == :right)
      none => @has(text) == by_rules and @has(text) == old_forms.has(text)
    }
  }
}

// Returns the forms that either side gives, and those that were ruled on, which may be older.
fn offered(cell: Cell, ruled_on: [Text]) -> List<Form> {
  claim every text: Text {
    result.any(form => form.text == text)
      == (cell.rules_give(text) or cell.by_old_module.has(text) or ruled_on.has(text))
  }

  var forms = copy cell.by_rules
  for text in cell.by_old_module + ruled_on {
    if not forms.any(form => form.text == text) { forms.push(Form { text, is_rare: false }) }
  }

  forms
}

// Returns the answer as it's printed, such as "kauppojen / kauppain†".
pub fn Answer.text(self, noun: Noun) -> Text {
  @forms.map(form => noun.for_display(form.text) + if form.is_rare { "†" } else { "" }).join(" / ")
}

// It has just the common forms of the whole answer, in order. With none, it's as it was.
spec fn Outcome.is_common_part_of(self, whole: Outcome) -> Bool {
  if whole is :settled(answer) and answer.forms.any(form => not form.is_rare) {
    self is :settled(part) and part.forms == answer.forms.filter(form => not form.is_rare)
  } else {
    self == whole
  }
}

// An answer that has only rare forms keeps them, since a blank would teach nothing.
fn Outcome.without_rare_forms(self) -> Outcome {
  claim result.is_common_part_of(self)

  :settled(answer) = self else return self
  common = answer.forms.filter(form => not form.is_rare)
  if common.is_empty() { self } else { :settled(Answer { forms: common }) }
}

// A noun's table, with the teacher's rulings applied.
pub type Table { pub readonly noun: Noun, pub readonly outcomes: Map<Slot, Outcome> }
  claim every slot: Slot { @outcomes.has(slot) }

// It's this noun's table, and each slot has what `settle` gives for its cell under these rulings.
pub spec fn Table.is_from(self, compared: Compared, rulings: Rulings) -> Bool {
  @noun == compared.paradigm.noun and every cell in compared.cells {
    @outcomes.get(cell.slot) == settle(@noun.word, cell, rulings)
  }
}

pub spec fn has_open_dispute(compared: Compared, rulings: Rulings) -> Bool {
  any cell in compared.cells { lacks_ruling(compared.paradigm.noun.word, cell, rulings) }
}

pub fn Table.of(compared: Compared, rulings: Rulings) -> Table {
  claim result.is_from(compared, rulings)
  claim result.awaits_ruling() == has_open_dispute(compared, rulings)
  claim every cell in compared.cells {
    if result.outcomes.get(cell.slot) is some(:settled(answer)) {
      answer.is_fair(result.noun, cell.slot, cell.by_old_module, rulings)
    }
  }

  noun = compared.paradigm.noun
  outcomes = Map.of(compared.cells, cell => (cell.slot, settle(noun.word, cell, rulings)))
  prove every cell in compared.cells { outcomes.get(cell.slot) == settle(noun.word, cell, rulings) }
  prove every cell in compared.cells {
    (outcomes.get(cell.slot) is some(:awaits_ruling)) == lacks_ruling(noun.word, cell, rulings)
  }

  // The lemma makes this proof much quicker.
  prove every cell in compared.cells {
    if outcomes.get(cell.slot) is some(:settled(answer)) {
      answer.is_fair(noun, cell.slot, cell.by_old_module, rulings)
    }
  } by {
    if outcomes.get(cell.slot) is some(:settled(answer)) {
      settled_answers_are_fair(noun, cell, rulings, answer)
    }
  }

  Table { noun, outcomes }
}

proof fn settled_answers_are_fair(noun: Noun, cell: Cell, rulings: Rulings, answer: Answer) {
  require cell.by_rules == Paradigm.of(noun).forms(cell.slot)
  require settle(noun.word, cell, rulings) == :settled(answer)
  claim answer.is_fair(noun, cell.slot, cell.by_old_module, rulings)
}

pub fn Table.outcome(self, slot: Slot) -> read Outcome {
  claim @outcomes.get(slot) == result

  @outcomes.get(slot) else panic("every slot has a cell")
}

// It's the whole table, or with `no_rare` the common part of each of its answers.
pub spec fn Table.shows(self, whole: Table, no_rare: Bool) -> Bool {
  @noun == whole.noun and every slot, outcome in whole.outcomes {
    @outcomes.get(slot) is some(shown)
      and if no_rare { shown.is_common_part_of(outcome) } else { shown == outcome }
  }
}

// Returns the table that students are shown.
pub fn Table.shown(self, no_rare: Bool) -> Table {
  claim result.shows(self, no_rare)

  // No answer is left blank, loses a form that isn't rare, or gains a form. The claim above says
  // this only through `is_common_part_of`, which is worded like the code and could share its slip.
  claim every slot: Slot {
    if @outcomes.get(slot) is some(:settled(answer)) {
      result.outcomes.get(slot) is some(:settled(kept))
        and kept.forms.size > 0
        and answer.forms.all(form => form.is_rare or kept.forms.has(form))
        and kept.forms.all(form => answer.forms.has(form))
    }
  }

  if not no_rare { return self }
  outcomes = Map.of(@outcomes.entry_list(), entry => (entry.key, entry.value.without_rare_forms()))
  Table { noun: @noun, outcomes }
}

pub fn Table.has_rare_form(self) -> Bool {
  @outcomes.any(
    (_, outcome) => outcome is :settled(answer) and answer.forms.any(form => form.is_rare)
  )
}

pub fn Table.awaits_ruling(self) -> Bool {
  claim result == any slot: Slot { @outcomes.get(slot) is some(:awaits_ruling) }

  @outcomes.any((_, outcome) => outcome is :awaits_ruling)
}
