// The capitals of a name.
import unicode

// A plus or a space before the first letter isn't part of the word.
pub fn begins_with_capital(typed: Str) -> Bool {
  typed.chars.first_where(char => unicode.is_letter(char)) is some(first)
    and unicode.is_upper(first)
}

// Gives a form the capitals of a name: at its start, and after each hyphen where the headword has
// one. Parts are matched by their order, since a form that she supplied may be spelled otherwise.
pub fn copied_from(headword: Str, form: Str) -> Text {
  has_capital = headword.split('-').map(part => begins_with_capital(part))
  var parts = List<Text>()
  for at, part in form.split('-').list() {
    parts.push(if has_capital.get(at) == true { capitalized(part) } else { part })
  }

  parts.join("-")
}

// A letter such as ı stays small, since with I the form would read as another, which may be wrong.
fn capitalized(word: Str) -> Text {
  first = word.chars.first() else return word
  capital = unicode.upper_char(first)
  if unicode.lower_char(capital) == first { "{capital}{word[first.utf8_size()..]}" } else { word }
}
