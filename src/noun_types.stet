// What each inflection type allows, and the kinds of consonant gradation.

// How gradation works in a type that can have it.
pub type Grading =
  | optional            // A noun may be inflected both with it and without, as in vihon and vihkon.
  | implied(Gradation)  // Every noun has this one, so dictionaries give no letter.
  | inverse             // The headword has the weak grade, as in tehdas and tehtaan.

// The inflection types that the rules cover, with the model words and numbers of the Institute for
// the Languages of Finland (Kotus). `tail` is how many letters of the stem follow the consonants
// that alternate, for a type that can have gradation.
pub table NounType | kotus: Int | model: Str | stem_ends: Str                  | tail: Size? | grading: Grading? {
  valo             | 1          | "valo"     | "o u y ö"                       | 1           | :optional
  palvelu          | 2          | "palvelu"  | "o u y ö"                       | none        | none
  valtio           | 3          | "valtio"   | "ao eo io uo yo eö iö ie oe"    | none        | none
  risti            | 5          | "risti"    | "i"                             | 1           | :optional
  paperi           | 6          | "paperi"   | "i"                             | none        | none
  ovi              | 7          | "ovi"      | "e"                             | 1           | :optional
  kala             | 9          | "kala"     | "a"                             | 1           | :optional
  koira            | 10         | "koira"    | "a ä"                           | 1           | :optional
  omena            | 11         | "omena"    | "a ä"                           | none        | none
  kulkija          | 12         | "kulkija"  | "a ä"                           | none        | none
  maa              | 18         | "maa"      | "aa ee ii uu yy ää ai ei oi äi" | none        | none
  suo              | 19         | "suo"      | "ie uo yö"                      | none        | none
  uni              | 24         | "uni"      | "e"                             | none        | none
  pieni            | 26         | "pieni"    | "e"                             | none        | none
  kasi             | 27         | "käsi"     | "te"                            | 1           | :implied(:t_d)
  kytkin           | 33         | "kytkin"   | "me"                            | 3           | :inverse
  nainen           | 38         | "nainen"   | "se"                            | none        | none
  vastaus          | 39         | "vastaus"  | "kse"                           | none        | none
  vieras           | 41         | "vieras"   | "aa ee ii oo uu yy ää öö"       | 2           | :inverse
  hame             | 48         | "hame"     | "aa ee ii oo uu yy ää öö"       | 2           | :inverse
}

// The two columns agree on which types can have gradation.
claim every kind: NounType { (kind.tail is none) == (kind.grading is none) }

pub fn NounType.from_kotus(number: Int) -> NounType? {
  NounType.all.first_where(kind => kind.kotus == number)
}

// Names the types whose gradation may be optional, as in "1, 5 or 7".
pub fn with_optional_gradation() -> Text {
  kinds = NounType.all.filter(kind => kind.grading is some(:optional))
  numbers = kinds.map(kind => "{kind.kotus}")
  "{numbers[..numbers.size - 1].join(", ")} or {numbers[numbers.size - 1]}"
}

// The tail is one letter longer where it has a diphthong, as kerroin's stem kertoime does.
pub fn NounType.tail_of(self, stem: Str) -> Size? {
  tail = try @tail
  has_diphthong = self is :kytkin and "aeouyäö".chars.any(vowel => stem.ends_with("{vowel}ime"))
  if has_diphthong { tail + 1 } else { tail }
}

// Kotus's kinds of consonant gradation. Only the rules weaken a stem. `weak` is here for finding
// the stem of a headword that has the weak grade.
pub table Gradation | letter: Str | strong: Str | weak: Str {
  kk_k              | "A"         | "kk"        | "k"
  pp_p              | "B"         | "pp"        | "p"
  tt_t              | "C"         | "tt"        | "t"
  k_lost            | "D"         | "k"         | ""
  p_v               | "E"         | "p"         | "v"
  t_d               | "F"         | "t"         | "d"
  nk_ng             | "G"         | "nk"        | "ng"
  mp_mm             | "H"         | "mp"        | "mm"
  lt_ll             | "I"         | "lt"        | "ll"
  nt_nn             | "J"         | "nt"        | "nn"
  rt_rr             | "K"         | "rt"        | "rr"
  k_j               | "L"         | "k"         | "j"
  k_v               | "M"         | "k"         | "v"
}

pub fn Gradation.from_letter(letter: Str) -> Gradation? {
  Gradation.all.first_where(gradation => gradation.letter == letter)
}
