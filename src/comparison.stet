// Sets the rules' forms beside the old module's.
import ./added_nouns { AddedNoun }
import ./grammar { Form, Paradigm }
import ./nouns { Noun }
import ./old_module { OldModule }
import ./slots { Slot }
import ./spelling

// What each side gives for one slot of a noun.
pub data Cell { slot: Slot, by_rules: List<Form>, by_old_module: List<Text> }

pub fn Cell.rules_give(self, text: Str) -> Bool { @by_rules.any(form => form.text == text) }

// Returns the forms that only one side gives.
pub fn Cell.disputed(self) -> List<Text> {
  claim every text: Text {
    result.has(text) == (@rules_give(text) != @by_old_module.has(text))
  }

  @by_rules.map(form => form.text).filter(text => not @by_old_module.has(text))
    + @by_old_module.filter(text => not @rules_give(text))
}

// A noun with all its forms from both sides.
pub type Compared { pub readonly paradigm: Paradigm, pub readonly cells: List<Cell> }
  // Each slot has exactly one cell.
  claim every slot: Slot { @cells.any(cell => cell.slot == slot) }
  claim @cells.all_distinct(cell => cell.slot)

  // The rules' side of a cell is all that the noun's transducer gives for that slot.
  claim @paradigm == Paradigm.of(@paradigm.noun)
  claim every cell in @cells { cell.by_rules == @paradigm.forms(cell.slot) }

  // An added noun is never used unless the rules make all that the teacher gave.
  claim if @paradigm.noun.added is some(own) { fits(@paradigm, own) }

spec fn fits(paradigm: Paradigm, own: AddedNoun) -> Bool {
  makes(paradigm, Slot { case: :nominative, number: :singular }, own.headword)
    and fits_genitive(paradigm, own)
    and makes(paradigm, Slot { case: :partitive, number: :singular }, own.partitive)
    and makes(paradigm, Slot { case: :partitive, number: :plural }, own.partitive_plural)
}

// Of two genitives, one is made with the gradation and the other without it.
spec fn fits_genitive(paradigm: Paradigm, own: AddedNoun) -> Bool {
  slot = Slot { case: :genitive, number: :singular }
  if own.genitives() is [only] { return makes(paradigm, slot, only) }
  [one, other] = own.genitives() else return false
  first = spelling.for_matching_without_plus(one)
  second = spelling.for_matching_without_plus(other)
  any graded in paradigm.forms_with(paradigm.noun.alternation, slot) {
    any plain in paradigm.forms_with(none, slot) {
      (graded.text, plain.text) == (first, second) or (graded.text, plain.text) == (second, first)
    }
  }
}

spec fn makes(paradigm: Paradigm, slot: Slot, typed: Str) -> Bool {
  paradigm.forms(slot).any(form => form.text == spelling.for_matching_without_plus(typed))
}

// The old module was asked for this slot of the noun, and its side of the cell is its whole answer.
pub spec fn Cell.has_old_forms_of(self, noun: Noun) -> Bool {
  any OldModule.inflect(asked, case, is_plural, lent) returned given {
    asked == noun.word
      and lent == noun.lent_entry()
      and case == @slot.case.name
      and is_plural == (@slot.number == :plural)
      and @by_old_module == given.map(form => spelling.for_matching(form))
  }
}

pub fn Compared.of(word: Str, added: [AddedNoun] = []) -> Compared {
  claim if succeeds {
    result.paradigm.noun.word == word
      and result.paradigm.noun.was_looked_up()
      and result.paradigm.noun.agrees_with(added)
  }

  // No dispute is hidden by losing one of the old module's forms, or by adding one to them.
  claim if succeeds {
    every cell in result.cells { cell.has_old_forms_of(result.paradigm.noun) }
  }

  paradigm = Paradigm.of(Noun.find(word, added))
  if paradigm.noun.added is some(own) and first_misfit(paradigm, own) is some(why) {
    fail paradigm.noun.refusal(why)
  }

  // Both sides would inflect a wrong stem or type in the same wrong way. This catches one that
  // changes the basic form, but not a type that differs only elsewhere, such as 10 in place of 9.
  basic_forms = paradigm.forms(Slot { case: :nominative, number: :singular }).map(form => form.text)
  if basic_forms != [word] {
    fail paradigm.noun.refusal("its stem and type make the basic form {basic_forms.join(" or ")}")
  }

  cells = compare_slots(paradigm, Slot.all())
  Compared { paradigm, cells }
}

// Names the first of the teacher's forms that the rules don't make, and what they make instead.
fn first_misfit(paradigm: Paradigm, own: AddedNoun) -> Text? {
  claim (result is none) == fits(paradigm, own)

  misfit(paradigm, Slot { case: :nominative, number: :singular }, own.headword)
    else genitive_misfit(paradigm, own)
    else misfit(paradigm, Slot { case: :partitive, number: :singular }, own.partitive)
    else misfit(paradigm, Slot { case: :partitive, number: :plural }, own.partitive_plural)
}

fn misfit(paradigm: Paradigm, slot: Slot, typed: Str) -> Text? {
  claim (result is none) == makes(paradigm, slot, typed)

  given = spelling.for_matching_without_plus(typed)
  made = paradigm.forms(slot).map(form => form.text)
  if made.has(given) { return none }
  "the rules make the {slot.name()} {made.join(" or ")}, not {given}"
}

fn genitive_misfit(paradigm: Paradigm, own: AddedNoun) -> Text? {
  claim (result is none) == fits_genitive(paradigm, own)

  slot = Slot { case: :genitive, number: :singular }
  genitives = own.genitives()
  if genitives is [only] { return misfit(paradigm, slot, only) }

  graded = paradigm.forms_with(paradigm.noun.alternation, slot).map(form => form.text)
  plain = paradigm.forms_with(none, slot).map(form => form.text)
  if genitives is [one, other] {
    first = spelling.for_matching_without_plus(one)
    second = spelling.for_matching_without_plus(other)
    if graded.has(first) and plain.has(second) { return none }
    if graded.has(second) and plain.has(first) { return none }
  }

  both = "{graded.join(" or ")} with the gradation and {plain.join(" or ")} without it"
  "the rules make the {slot.name()} {both}"
}

fn compare_slots(paradigm: Paradigm, slots: [Slot]) -> List<Cell> {
  claim if succeeds {
    result.map(cell => cell.slot) == slots and every cell in result {
      cell.by_rules == paradigm.forms(cell.slot) and cell.has_old_forms_of(paradigm.noun)
    }
  }

  var cells = List<Cell>()
  for slot in slots { cells.push(compare_slot(paradigm, slot)) }

  cells
}

fn compare_slot(paradigm: Paradigm, slot: Slot) -> Cell {
  claim if succeeds {
    result.slot == slot
      and result.by_rules == paradigm.forms(slot)
      and result.has_old_forms_of(paradigm.noun)
  }

  noun = paradigm.noun
  is_plural = slot.number is :plural
  given = OldModule.inflect(noun.word, slot.case.name, is_plural, noun.lent_entry()) catch e {
    fail noun.refusal("it can't be inflected in the {slot.name()}: {e.message}")
  }

  // The forms are spelled as a typed one would be, or the teacher could never rule on them.
  Cell {
    slot,
    by_rules: paradigm.forms(slot),
    by_old_module: given.map(form => spelling.for_matching(form)),
  }
}

pub fn Compared.cell(self, slot: Slot) -> read Cell {
  @cells.first_where(cell => cell.slot == slot) else panic("every slot has a cell")
}
