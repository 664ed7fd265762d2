// The nouns that the teacher adds, and how a headword gives its stem.
import json { Json }
import unicode
import ./noun_types { Gradation, NounType }
import ./old_module { Entry, LentEntry }
import ./spelling

// What she gave for one noun. It may have been edited by hand, so nothing in it is trusted.
pub data AddedNoun {
  headword: Text,
  genitive: Text,
  partitive: Text,
  partitive_plural: Text,
  kotus_type: Int,
  gradation: Text,
  meaning: Text,
}

pub AddedNoun is Json { kotus_type as "type" }

// Returns the word that the noun is known by.
pub fn AddedNoun.word(self) -> Text { spelling.for_matching_without_plus(@headword) }

// Returns what's between the slashes of her genitive, spelled as she gave it. Where the gradation
// is optional she gives two, in either order, as in vihon/vihkon.
pub fn AddedNoun.genitives(self) -> List<Str> {
  claim result.size >= 1

  @genitive.split('/').list()
}

// A plus or a space before the first letter isn't part of the word.
fn begins_with_capital(typed: Str) -> Bool {
  typed.chars.first_where(char => unicode.is_letter(char)) is some(first)
    and unicode.is_upper(first)
}

fn AddedNoun.is_name(self) -> Bool {
  [@headword, @partitive, @partitive_plural].all(form => begins_with_capital(form))
    and @genitives().all(form => begins_with_capital(form))
}

// Gives a form the capitals of a name: at its start, and after each hyphen where the headword has
// one. Parts are matched by their order, since a form that she supplied may be spelled otherwise.
pub fn AddedNoun.for_display(self, form: Str) -> Text {
  if not @is_name() { return form }
  has_capital = @headword.split('-').map(part => begins_with_capital(part))
  var parts = List<Text>()
  for at, part in form.split('-').list() {
    parts.push(if has_capital.get(at) == true { capitalized(part) } else { part })
  }

  parts.join("-")
}

// A letter such as ı stays small, since with I the form would read as another, which may be wrong.
fn capitalized(word: Str) -> Text {
  first = word.chars.first() else return word
  capital = unicode.upper_char(first)
  if unicode.lower_char(capital) == first { "{capital}{word[first.utf8_size()..]}" } else { word }
}

// Returns her entry for this word. In a file that was edited to have several, the last one counts.
pub fn entry_for(added: [AddedNoun], word: Str) -> AddedNoun? {
  claim (result is none) == added.all(each => each.word() != word)
  claim if result is some(own) { own.word() == word and added.has(own) }

  added.last_where(each => each.word() == word)
}

// A new word comes last, and an entry that's replaced keeps its place.
pub fn with_entry(added: [AddedNoun], own: AddedNoun) -> List<AddedNoun> {
  // The new entry counts, and every other word has the entry that it had.
  claim every word: Text {
    if entry_for(added, word) returns earlier and entry_for(result, word) returns entry {
      entry == if word == own.word() { own } else { earlier }
    }
  }

  // No other entry is lost or moved.
  claim result.size == added.size + if entry_for(added, own.word()) is none { 1 } else { 0 }
  claim every at, each in added {
    result[at] == if each.word() == own.word() { own } else { each }
  }

  word = own.word()
  if entry_for(added, word) is none { return added + [own] }
  added.map(each => if each.word() == word { own } else { each })
}

pub fn without_entry(added: [AddedNoun], word: Str) -> List<AddedNoun> {
  // The word has no entry, and every other has the one that it had.
  claim every other: Text {
    entry_for(result, other) == if other == word { none } else { entry_for(added, other) }
  }

  added.filter(each => each.word() != word)
}

fn AddedNoun.parts(self) -> List<Text> {
  spelling.for_matching(@headword).replace("+", "-").split('-').map(part => "{part}")
}

// Returns the part that's inflected, such as tie in rauta+tie.
fn AddedNoun.last_part(self) -> Text { @parts().last() else panic("any text has a part") }

// Returns what comes before the last part in every form, such as rauta or linja-.
pub fn AddedNoun.prefix(self) -> Text { @word().trim_suffix(@last_part()) }

// Says what's wrong with what she gave, beyond what every entry is checked for.
pub fn AddedNoun.fault(self) -> Text? {
  if not @parts().all(part => spelling.is_letters(part)) {
    return "the headword has to be of a to z, å, ä and ö, with + or - only between two letters"
  }

  may_have_two = @kind()?.grading is some(:optional) and not @gradation.is_empty()
  if @genitives().size > 1 and not may_have_two {
    return "two genitives need type {noun_types.with_optional_gradation()}, and a gradation letter"
  }

  if @meaning.has_controls() { "the meaning has a control character" } else { none }
}

fn AddedNoun.kind(self) -> NounType? { NounType.from_kotus(@kotus_type) }

// Returns the entry that the old module would have for the last part, which is still to be checked.
pub fn AddedNoun.entry(self) -> Entry {
  // It has the letter that she gave, or F if she gave type 27 none.
  claim if @kotus_type == 27 and @gradation == "" {
    result.gradation == "F"
  } else {
    result.gradation == @gradation.upper_ascii()
  }

  var letter = @gradation.upper_ascii(), stem = @last_part()
  if @kind() is some(kind) {
    if letter.is_empty() and kind.grading is some(:implied(implied)) { letter = implied.letter }
    stem = vowel_stem(stem, kind)
    if Gradation.from_letter(letter) is some(gradation) {
      genitive = spelling.for_matching_without_plus(@genitives()[0])
      stem = strong_stem(stem, kind, gradation, genitive)
    }
  }

  Entry { kotus_type: @kotus_type, gradation: letter, stem, english: @meaning }
}

// Returns what the old module needs in order to inflect the noun. Each of her genitives gives it a
// weak stem, and one without the gradation comes last.
pub fn AddedNoun.lent_entry(self) -> LentEntry {
  prefix = @prefix()
  entry = @entry()
  stems = @genitives()
    .map(form => "{spelling.for_matching_without_plus(form).trim_prefix(prefix).trim_suffix("n")}")
  weak_stems = stems.sorted_by(stem => stem == entry.stem)
  LentEntry { prefix, entry, weak_stems }
}

// The stem comes from the headword, so that a slip in one of her forms is blamed on that form. It's
// only a proposal: the noun is refused unless the rules then make the headword from it.
fn vowel_stem(word: Str, kind: NounType) -> Text {
  match kind {
    :valo | :palvelu | :valtio | :risti | :paperi | :kala | :koira | :omena | :kulkija => word
    :maa | :suo => word
    :ovi | :uni | :pieni => replace_end(word, "i", "e")
    :kasi => replace_end(word, "si", "te")
    :kytkin => replace_end(word, "n", "me")
    :nainen => replace_end(word, "nen", "se")
    :vastaus => replace_end(word, "s", "kse")
    :vieras => lengthened(word.trim_suffix("s"))
    :hame => lengthened(word)
  }
}

// Undoes the weak grade that the headword has in some types.
fn strong_stem(stem: Str, kind: NounType, gradation: Gradation, genitive: Str) -> Text {
  if kind.grading is not some(:inverse) { return stem }

  // A lost k leaves no trace, so only the genitive tells luin (lukimen) from jaoin (jakoimen).
  guide = if gradation is :k_lost { genitive.trim_suffix("n") } else { stem }
  tail = last_letters(stem, kind.tail_of(guide) else panic("these types can have gradation"))
  replace_end(stem, "{gradation.weak}{tail}", "{gradation.strong}{tail}")
}

fn replace_end(word: Str, end: Str, new_end: Str) -> Text {
  if word.strip_suffix(end) is some(start) { "{start}{new_end}" } else { word }
}

fn lengthened(word: Str) -> Text { "{word}{last_letters(word, 1)}" }

fn last_letters(word: Str, count: Size) -> Text {
  word.char_list().last_items(count).map(letter => "{letter}").join("")
}
