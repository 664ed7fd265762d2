// The spellings that a typed word is given, and what counts as a word. Inside the program, words
// are spelled for matching. A name gets its capitals back only in `Noun.for_display`.
import unicode

pub const letters = "abcdefghijklmnopqrstuvwxyzåäö"

// Returns a word as it's saved in an added noun's entry, with its capitals and pluses. Some
// keyboards type ä as two characters, or curl an apostrophe, and a rare form that's copied from a
// table comes with its mark.
pub fn for_entry(typed: Str) -> Text {
  unicode.nfc(unicode.trim(typed.replace("†", ""))).replace("’", "'")
}

// Returns a word as the dictionary would spell it, in small letters.
pub fn for_matching(typed: Str) -> Text { for_entry(unicode.lower(typed)) }

// In an added noun's entry, a plus only marks where a compound's part begins.
pub fn for_matching_without_plus(typed: Str) -> Text { for_matching(typed.replace("+", "")) }

pub fn is_letters(text: Str) -> Bool {
  not text.is_empty() and text.chars.all(letter => letters.chars.has(letter))
}

// A word is Finnish letters, with an apostrophe or a hyphen only between two of them.
pub fn is_word(text: Str) -> Bool {
  text.replace("'", "-").split('-').all(part => is_letters(part))
}
