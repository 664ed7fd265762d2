// Finds the stem of a noun that the teacher adds. It's only a proposal: the noun is refused unless
// the rules then make the headword from it.
import ./noun_types { Gradation, NounType }

// The stem comes from the headword, so that a slip in one of her forms is blamed on that form.
pub fn vowel_stem(word: Str, kind: NounType) -> Text {
  match kind {
    :valo | :palvelu | :valtio | :risti | :paperi | :kala | :koira | :omena | :kulkija => word
    :maa | :suo => word
    :ovi | :uni | :pieni => replace_end(word, "i", "e")
    :kasi => replace_end(word, "si", "te")
    :kytkin => replace_end(word, "n", "me")
    :nainen => replace_end(word, "nen", "se")
    :vastaus => replace_end(word, "s", "kse")
    :vieras => lengthened(word.trim_suffix("s"))
    :hame => lengthened(word)
  }
}

// Undoes the weak grade that the headword has in some types.
pub fn strong_stem(stem: Str, kind: NounType, gradation: Gradation, genitive: Str) -> Text {
  if kind.grading is not some(:inverse) { return stem }

  // A lost k leaves no trace, so only the genitive tells luin (lukimen) from jaoin (jakoimen).
  guide = if gradation is :k_lost { genitive.trim_suffix("n") } else { stem }
  tail = last_letters(stem, kind.tail_of(guide) else panic("these types can have gradation"))
  replace_end(stem, "{gradation.weak}{tail}", "{gradation.strong}{tail}")
}

fn replace_end(word: Str, end: Str, new_end: Str) -> Text {
  if word.strip_suffix(end) is some(start) { "{start}{new_end}" } else { word }
}

fn lengthened(word: Str) -> Text { "{word}{last_letters(word, 1)}" }

fn last_letters(word: Str, count: Size) -> Text {
  word.char_list().last_items(count).map(letter => "{letter}").join("")
}
