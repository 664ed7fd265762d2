// A noun that the teacher added, and how her entry is read.
import json { Json }
import ./capitals
import ./noun_types { Gradation, NounType }
import ./old_module { Entry, LentEntry }
import ./spelling
import ./stems

// What she gave for one noun. It may have been edited by hand, so nothing in it is trusted.
pub data AddedNoun {
  headword: Text,
  genitive: Text,
  partitive: Text,
  partitive_plural: Text,
  kotus_type: Int,
  gradation: Text,
  meaning: Text,
}

pub AddedNoun is Json { kotus_type as "type" }

// Returns the word that the noun is known by.
pub fn AddedNoun.word(self) -> Text { spelling.for_matching_without_plus(@headword) }

// Returns what's between the slashes of her genitive, spelled as she gave it. Where the gradation
// is optional she gives two, in either order, as in vihon/vihkon.
pub fn AddedNoun.genitives(self) -> List<Str> {
  claim result.size >= 1

  @genitive.split('/').list()
}

fn AddedNoun.is_name(self) -> Bool {
  [@headword, @partitive, @partitive_plural].all(form => capitals.begins_with_capital(form))
    and @genitives().all(form => capitals.begins_with_capital(form))
}

// Returns a form with the headword's capitals if the noun is a name, and otherwise as it is.
pub fn AddedNoun.for_display(self, form: Str) -> Text {
  if @is_name() { capitals.copied_from(@headword, form) } else { form }
}

// Returns what's between the headword's pluses and hyphens.
pub fn AddedNoun.parts(self) -> List<Text> {
  spelling.for_matching(@headword).replace("+", "-").split('-').map(part => "{part}")
}

// Returns the part that's inflected, such as tie in rauta+tie.
fn AddedNoun.last_part(self) -> Text { @parts().last() else panic("any text has a part") }

// Returns what comes before the last part in every form, such as rauta or linja-.
pub fn AddedNoun.prefix(self) -> Text { @word().trim_suffix(@last_part()) }

pub fn AddedNoun.kind(self) -> NounType? { NounType.from_kotus(@kotus_type) }

// Returns the entry that the old module would have for the last part, which is still to be checked.
pub fn AddedNoun.entry(self) -> Entry {
  // It has the letter that she gave, or F if she gave type 27 none.
  claim if @kotus_type == 27 and @gradation == "" {
    result.gradation == "F"
  } else {
    result.gradation == @gradation.upper_ascii()
  }

  var letter = @gradation.upper_ascii(), stem = @last_part()
  if @kind() is some(kind) {
    if letter.is_empty() and kind.grading is some(:implied(implied)) { letter = implied.letter }
    stem = stems.vowel_stem(stem, kind)
    if Gradation.from_letter(letter) is some(gradation) {
      genitive = spelling.for_matching_without_plus(@genitives()[0])
      stem = stems.strong_stem(stem, kind, gradation, genitive)
    }
  }

  Entry { kotus_type: @kotus_type, gradation: letter, stem, english: @meaning }
}

// Returns what the old module needs in order to inflect the noun. Each of her genitives gives it a
// weak stem, and one without the gradation comes last.
pub fn AddedNoun.lent_entry(self) -> LentEntry {
  prefix = @prefix()
  entry = @entry()
  weak_stems = @genitives()
    .map(form => "{spelling.for_matching_without_plus(form).trim_prefix(prefix).trim_suffix("n")}")
    .sorted_by(stem => stem == entry.stem)
  LentEntry { prefix, entry, weak_stems }
}
