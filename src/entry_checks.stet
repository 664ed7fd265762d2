// Finds a word's entry and checks it. An entry is refused for its first fault, in the order of
// `check_dictionary_entry` or `check_added_entry`. One that passes can still be refused when it's
// compared, if the old module fails to inflect it.
import ./added_list
import ./added_nouns { AddedNoun }
import ./grammar { Paradigm }
import ./noun_types
import ./nouns { Fault, Noun }
import ./old_module { Entry, OldModule }
import ./slots { Slot }
import ./spelling

pub type Refusal = unknown | faulty(why: Text) | faulty_addition(why: Text)

pub fn Refusal.message(self, word: Str) -> Text {
  match self {
    :unknown => "{word}: unknown noun"
    :faulty(why) => "{word}: faulty entry in the old module: {why}"
    :faulty_addition(why) => "{word}: faulty entry that you added: {why}"
  }
}

// Blames a fault on the entry that the noun came from.
pub fn Refusal.of(noun: Noun, fault: Fault) -> Refusal {
  if noun.added is none { :faulty(fault.why) } else { :faulty_addition(fault.why) }
}

// The old module's entry wins over the teacher's, even if it's faulty.
pub fn look_up(word: Str, added: [AddedNoun]) -> Paradigm {
  // A noun is never guessed at: it's the word that was asked for, as its entry has it.
  claim if succeeds {
    result.noun.word == word and result.noun.was_looked_up() and result.noun.agrees_with(added)
  }

  claim if succeeds { is_checked(result) }
  claim OldModule.lookup.calls.size == 1

  // A word is called unknown exactly when the dictionary lacks it and the teacher hasn't added it.
  claim (fails :unknown)
    == (OldModule.lookup(word: word) returned none and added.all(each => each.word() != word))

  found = OldModule.lookup(word) catch e { fail Refusal.faulty(e.message) }
  if found is some(entry) {
    return check_dictionary_entry(word, entry) catch fault { fail Refusal.faulty(fault.why) }
  }

  own = added_list.entry_for(added, word) else fail Refusal.unknown
  check_added_entry(own) catch fault { fail Refusal.faulty_addition(fault.why) }
}

// Checks an entry that's about to be added, just as it will be checked each time that it's used.
pub fn check_new_entry(own: AddedNoun) -> Paradigm {
  claim if succeeds {
    result.noun.added == own and OldModule.lookup(word: own.word()) returned none
  }

  claim if succeeds { is_checked(result) }

  // An entry that the old module can't read is still its own.
  word = own.word()
  is_taken = (OldModule.lookup(word) is not none) catch _ { true }
  if is_taken { fail Fault { why: "the old module already has {word}" } }
  check_added_entry(own)
}

fn check_dictionary_entry(word: Str, entry: Entry) -> Paradigm {
  claim if succeeds {
    result.noun.word == word and result.noun.is_from(entry) and result.noun.added is none
  }

  claim if succeeds { is_checked(result) }

  noun = Noun.of(word, entry)  // This checks the type, the stem, the meaning and the gradation.
  paradigm = Paradigm.of(noun)
  check_basic_form(paradigm)
  paradigm
}

fn check_added_entry(own: AddedNoun) -> Paradigm {
  claim if succeeds {
    result.noun.word == own.word() and result.noun.is_from(own.entry()) and result.noun.added == own
  }

  claim if succeeds { is_checked(result) }

  check_headword(own)
  check_genitive_count(own)
  if own.meaning.has_controls() { fail Fault { why: "the meaning has a control character" } }
  noun = Noun.of_added(own)  // This checks the type, the stem, the meaning and the gradation.
  paradigm = Paradigm.of(noun)
  if first_misfit(paradigm, own) is some(why) { fail Fault { why } }

  // `first_misfit` found her headword among the basic forms, and would have worded a slip in it
  // like one in her other forms. This asks more, as of any entry: that there's no second one.
  check_basic_form(paradigm)
  paradigm
}

fn check_headword(own: AddedNoun) {
  if own.parts().all(part => spelling.is_letters(part)) { return }
  fail Fault {
    why: "the headword has to be of a to z, å, ä and ö, with + or - only between two letters",
  }
}

fn check_genitive_count(own: AddedNoun) {
  if own.genitives().size == 1 { return }
  if own.kind()?.grading is some(:optional) and not own.gradation.is_empty() { return }
  types = noun_types.with_optional_gradation()
  fail Fault { why: "two genitives need type {types}, and a gradation letter" }
}

// Both sides would inflect a wrong stem or type in the same wrong way. This catches one that
// changes the basic form, but not a type that differs only elsewhere, such as 10 in place of 9.
fn check_basic_form(paradigm: Paradigm) {
  basic_forms = paradigm.forms(Slot { case: :nominative, number: :singular }).map(form => form.text)
  if basic_forms != [paradigm.noun.word] {
    fail Fault { why: "its stem and type make the basic form {basic_forms.join(" or ")}" }
  }
}

// Names the first of the teacher's forms that the rules don't make, and what they make instead.
fn first_misfit(paradigm: Paradigm, own: AddedNoun) -> Text? {
  claim (result is none) == fits(paradigm, own)

  misfit(paradigm, Slot { case: :nominative, number: :singular }, own.headword)
    else genitive_misfit(paradigm, own)
    else misfit(paradigm, Slot { case: :partitive, number: :singular }, own.partitive)
    else misfit(paradigm, Slot { case: :partitive, number: :plural }, own.partitive_plural)
}

fn misfit(paradigm: Paradigm, slot: Slot, typed: Str) -> Text? {
  claim (result is none) == makes(paradigm, slot, typed)

  given = spelling.for_matching_without_plus(typed)
  made = paradigm.forms(slot).map(form => form.text)
  if made.has(given) { return none }
  "the rules make the {slot.name()} {made.join(" or ")}, not {given}"
}

fn genitive_misfit(paradigm: Paradigm, own: AddedNoun) -> Text? {
  claim (result is none) == fits_genitive(paradigm, own)

  slot = Slot { case: :genitive, number: :singular }
  genitives = own.genitives()
  if genitives is [only] { return misfit(paradigm, slot, only) }

  graded = paradigm.forms_with(paradigm.noun.alternation, slot).map(form => form.text)
  plain = paradigm.forms_with(none, slot).map(form => form.text)
  if genitives is [one, other] {
    first = spelling.for_matching_without_plus(one)
    second = spelling.for_matching_without_plus(other)
    if graded.has(first) and plain.has(second) { return none }
    if graded.has(second) and plain.has(first) { return none }
  }

  both = "{graded.join(" or ")} with the gradation and {plain.join(" or ")} without it"
  "the rules make the {slot.name()} {both}"
}

// It's its noun's own paradigm, and makes all that the teacher gave if the noun is hers.
spec fn is_checked(paradigm: Paradigm) -> Bool {
  paradigm == Paradigm.of(paradigm.noun)
    and if paradigm.noun.added is some(own) { fits(paradigm, own) }
}

pub spec fn fits(paradigm: Paradigm, own: AddedNoun) -> Bool {
  makes(paradigm, Slot { case: :nominative, number: :singular }, own.headword)
    and fits_genitive(paradigm, own)
    and makes(paradigm, Slot { case: :partitive, number: :singular }, own.partitive)
    and makes(paradigm, Slot { case: :partitive, number: :plural }, own.partitive_plural)
}

// Of two genitives, one is made with the gradation and the other without it.
spec fn fits_genitive(paradigm: Paradigm, own: AddedNoun) -> Bool {
  slot = Slot { case: :genitive, number: :singular }
  if own.genitives() is [only] { return makes(paradigm, slot, only) }
  [one, other] = own.genitives() else return false
  first = spelling.for_matching_without_plus(one)
  second = spelling.for_matching_without_plus(other)
  any graded in paradigm.forms_with(paradigm.noun.alternation, slot) {
    any plain in paradigm.forms_with(none, slot) {
      (graded.text, plain.text) == (first, second) or (graded.text, plain.text) == (second, first)
    }
  }
}

spec fn makes(paradigm: Paradigm, slot: Slot, typed: Str) -> Bool {
  paradigm.forms(slot).any(form => form.text == spelling.for_matching_without_plus(typed))
}
