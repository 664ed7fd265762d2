// Sets the rules' forms beside the old module's.
import ./added_nouns { AddedNoun }
import ./entry_checks { Refusal }
import ./grammar { Form, Paradigm }
import ./nouns { Fault, Noun }
import ./old_module { OldModule }
import ./slots { Slot }
import ./spelling

// What each side gives for one slot of a noun.
pub data Cell { slot: Slot, by_rules: List<Form>, by_old_module: List<Text> }

pub fn Cell.rules_give(self, text: Str) -> Bool { @by_rules.any(form => form.text == text) }

// Returns the forms that only one side gives.
pub fn Cell.disputed(self) -> List<Text> {
  claim every text: Text {
    result.has(text) == (@rules_give(text) != @by_old_module.has(text))
  }

  @by_rules.map(form => form.text).filter(text => not @by_old_module.has(text))
    + @by_old_module.filter(text => not @rules_give(text))
}

// A noun with all its forms from both sides.
pub type Compared { pub readonly paradigm: Paradigm, pub readonly cells: List<Cell> }
  // Each slot has exactly one cell.
  claim every slot: Slot { @cells.any(cell => cell.slot == slot) }
  claim @cells.all_distinct(cell => cell.slot)

  // The rules' side of a cell is all that the noun's transducer gives for that slot.
  claim @paradigm == Paradigm.of(@paradigm.noun)
  claim every cell in @cells { cell.by_rules == @paradigm.forms(cell.slot) }

  // An added noun is never used unless the rules make all that the teacher gave.
  claim if @paradigm.noun.added is some(own) { entry_checks.fits(@paradigm, own) }

// The old module was asked for this slot of the noun, and its side of the cell is its whole answer.
pub spec fn Cell.has_old_forms_of(self, noun: Noun) -> Bool {
  any OldModule.inflect(asked, case, is_plural, lent) returned given {
    asked == noun.word
      and lent == noun.lent_entry()
      and case == @slot.case.name
      and is_plural == (@slot.number == :plural)
      and @by_old_module == given.map(form => spelling.for_matching(form))
  }
}

pub fn Compared.of(word: Str, added: [AddedNoun]) -> Compared {
  claim if succeeds {
    result.paradigm.noun.word == word
      and result.paradigm.noun.was_looked_up()
      and result.paradigm.noun.agrees_with(added)
  }

  // No dispute is hidden by losing one of the old module's forms, or by adding one to them.
  claim if succeeds {
    every cell in result.cells { cell.has_old_forms_of(result.paradigm.noun) }
  }

  paradigm = entry_checks.look_up(word, added)
  cells = compare_slots(paradigm, Slot.all()) catch fault { fail Refusal.of(paradigm.noun, fault) }
  Compared { paradigm, cells }
}

// Compares a noun that's about to be added. Fails if it can't be.
pub fn Compared.of_new(own: AddedNoun) -> Compared {
  claim if succeeds {
    result.paradigm.noun.added == own and OldModule.lookup(word: own.word()) returned none
  }

  claim if succeeds {
    every cell in result.cells { cell.has_old_forms_of(result.paradigm.noun) }
  }

  paradigm = entry_checks.check_new_entry(own)
  cells = compare_slots(paradigm, Slot.all())
  Compared { paradigm, cells }
}

fn compare_slots(paradigm: Paradigm, slots: [Slot]) -> List<Cell> {
  claim if succeeds {
    result.map(cell => cell.slot) == slots and every cell in result {
      cell.by_rules == paradigm.forms(cell.slot) and cell.has_old_forms_of(paradigm.noun)
    }
  }

  var cells = List<Cell>()
  for slot in slots { cells.push(compare_slot(paradigm, slot)) }

  cells
}

fn compare_slot(paradigm: Paradigm, slot: Slot) -> Cell {
  claim if succeeds {
    result.slot == slot
      and result.by_rules == paradigm.forms(slot)
      and result.has_old_forms_of(paradigm.noun)
  }

  noun = paradigm.noun
  is_plural = slot.number is :plural
  given = OldModule.inflect(noun.word, slot.case.name, is_plural, noun.lent_entry()) catch e {
    fail Fault { why: "it can't be inflected in the {slot.name()}: {e.message}" }
  }

  // The forms are spelled as a typed one would be, or the teacher could never rule on them.
  Cell {
    slot,
    by_rules: paradigm.forms(slot),
    by_old_module: given.map(form => spelling.for_matching(form)),
  }
}

pub fn Compared.cell(self, slot: Slot) -> read Cell {
  @cells.first_where(cell => cell.slot == slot) else panic("every slot has a cell")
}
