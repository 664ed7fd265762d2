// A noun as the rules need it, read from the old module's entry or the teacher's.
import ./added_list
import ./added_nouns { AddedNoun }
import ./noun_types { Gradation, NounType }
import ./old_module { Entry, LentEntry, OldModule }
import ./spelling

// A stem's gradation, and how many of its letters come before the consonants that alternate.
pub data Alternation { gradation: Gradation, at: Size }

// Only this module can make a Noun, so each one comes from a valid entry.
pub type Noun {
  pub readonly word: Text,
  pub readonly english: Text,
  pub readonly kind: NounType,
  pub readonly stem: Text,
  pub readonly alternation: Alternation?,
  pub readonly added: AddedNoun? = none,  // what the teacher gave, if it's one of hers
}

// What's wrong with an entry.
pub data Fault { why: Text }

// The noun has the entry's stem, type, gradation and meaning.
pub spec fn Noun.is_from(self, entry: Entry) -> Bool {
  @stem == entry.stem
    and @kind.kotus == entry.kotus_type
    and @english == entry.english
    and match @alternation {
      some(alternation) => alternation.gradation.letter == entry.gradation
      none => entry.gradation == ""
    }
}

// The old module was asked for the noun's word, and the noun is from the entry that it gave. It's
// one of the teacher's only if there was none.
pub spec fn Noun.was_looked_up(self) -> Bool {
  any OldModule.lookup(word) returned found {
    word == @word and match found {
      some(entry) => @added is none and @is_from(entry)
      none => @added is not none
    }
  }
}

// If it's one of the teacher's nouns, it's from the entry that these have for its word.
pub spec fn Noun.agrees_with(self, added: [AddedNoun]) -> Bool {
  if @added is some(own) {
    own == added_list.entry_for(added, @word) and @is_from(own.entry())
  }
}

// Returns what comes before the stem. Only a compound that the teacher added has anything there.
pub fn Noun.prefix(self) -> Text { @added?.prefix() else "" }

// Returns each way in which the noun is inflected: with its gradation, and then without it if the
// teacher gave a genitive for that too.
pub fn Noun.alternations(self) -> List<Alternation?> {
  is_optional = @added is some(own) and own.genitives().size > 1
  if is_optional { [@alternation, none] } else { [@alternation] }
}

// Returns a form as a reader sees it. Until then a name's forms have small letters, like any other.
pub fn Noun.for_display(self, form: Str) -> Text { @added?.for_display(form) else form }

// Returns the noun's word as a reader sees it.
pub fn Noun.title(self) -> Text { @for_display(@word) }

// Returns none for a noun that the old module has its own entry for.
pub fn Noun.lent_entry(self) -> LentEntry? { @added?.lent_entry() }

// Fails if the entry can't be read as a noun. This is one step of the checks in entry_checks.stet,
// and the commands get their nouns from there.
pub fn Noun.of(word: Str, entry: Entry) -> Noun {
  claim if succeeds {
    result.word == word and result.is_from(entry) and result.added is none
  }

  kind = NounType.from_kotus(entry.kotus_type)
    else fail Fault { why: "the rules don't cover type {entry.kotus_type}" }
  if not entry.stem.chars.all(letter => spelling.letters.chars.has(letter)) {
    fail Fault { why: "the stem {entry.stem} isn't all lower-case Finnish letters" }
  }

  if not kind.stem_ends.words().any(end => entry.stem.ends_with(end)) {
    fail Fault { why: "a stem of type {kind.kotus} has to end in one of: {kind.stem_ends}" }
  }

  if entry.english.is_blank() { fail Fault { why: "it has no meaning" } }

  alternation = find_alternation(entry, kind)
  Noun { word, english: entry.english, kind, stem: entry.stem, alternation }
}

pub fn Noun.of_added(own: AddedNoun) -> Noun {
  claim if succeeds {
    result.word == own.word() and result.is_from(own.entry()) and result.added == own
  }

  Noun { ..Noun.of(own.word(), own.entry()), added: own }
}

fn find_alternation(entry: Entry, kind: NounType) -> Alternation? {
  // The place that's marked has the gradation's strong consonants, and then just the type's tail.
  claim if succeeds and result is some(found) {
    marked = entry.stem.char_list()[found.at..]
    consonants = found.gradation.strong.char_list()
    consonants.is_prefix_of(marked)
      and kind.tail_of(entry.stem) is some(rest)
      and marked.size == consonants.size + rest
  }

  if entry.gradation.is_empty() { return none }
  gradation = Gradation.from_letter(entry.gradation)
    else fail Fault { why: "there's no gradation {entry.gradation}" }
  tail = kind.tail_of(entry.stem)
    else fail Fault { why: "the rules don't cover gradation in type {kind.kotus}" }

  // A word's first letter never alternates.
  stem = entry.stem.char_list()
  strong = gradation.strong.char_list()
  at = stem.size - tail - strong.size
  if at < 1 or stem[at..at + strong.size] != strong {
    fail Fault { why: "the stem has no {gradation.strong} for gradation {gradation.letter}" }
  }

  Alternation { gradation, at }
}
