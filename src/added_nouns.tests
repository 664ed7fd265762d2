import ./fakes { added_noun }
import ./old_module { OldModule }

// Returns what the teacher would give for a noun of the dictionary.
fn as_added(word: Str) -> AddedNoun {
  entry = OldModule.lookup(word) else panic("it's a headword")
  AddedNoun {
    headword: word,
    genitive: "",
    partitive: "",
    partitive_plural: "",
    kotus_type: entry.kotus_type,
    gradation: entry.gradation,
    meaning: entry.english,
  }
}

test "each headword of the dictionary gives the stem that the dictionary has" {
  for word in OldModule.headwords() { expect as_added(word).entry() == OldModule.lookup(word) }
}

test "a weak grade in the headword is strong in the stem" {
  for (headword, kotus_type, gradation, stem) in [
    ("rakas", 41, "A", "rakkaa"),
    ("saapas", 41, "B", "saappaa"),
    ("ratas", 41, "C", "rattaa"),
    ("ies", 41, "D", "ikee"),
    ("pyyhin", 33, "D", "pyyhkime"),
    ("tarve", 48, "E", "tarpee"),
    ("ydin", 33, "F", "ytime"),
    ("kuningas", 41, "G", "kuninkaa"),
    ("lammas", 41, "H", "lampaa"),
    ("sivellin", 33, "I", "siveltime"),
    ("liikenne", 48, "J", "liikentee"),
    ("porras", 41, "K", "portaa"),
    ("hylje", 48, "l", "hylkee"),
  ] {
    expect AddedNoun { ..as_added("talo"), headword, kotus_type, gradation }.entry().stem == stem
  }
}

test "the genitive says where a lost k was" {
  expect added_noun("luin lukimen luinta lukimia 33 D").entry().stem == "lukime"
  expect added_noun("jaoin jakoimen jaointa jakoimia 33 D").entry().stem == "jakoime"
}

test "the genitives are whatever is between the slashes" {
  for (genitive, expected) in [("", ""), ("A", "A"), ("a / b", "a | b"), ("a/b/", "a|b|")] {
    expect AddedNoun { ..as_added("talo"), genitive }.genitives().join("|") == expected
  }
}

const name = added_noun("Etelä-Suomi Etelä-Suomen Etelä-Suomea Etelä-Suomia 7")

// A form that the teacher supplies, or edits into her file, needn't look like the headword.
expect name.for_display("eteläsuomessa") == "Eteläsuomessa"
expect name.for_display("ä-šuomi-a") == "Ä-Šuomi-a"
expect name.for_display("-") == "-"
expect name.for_display("ıso-ſuomi") == "ıso-ſuomi"

test "capitals never turn one form into another" (start: Text, end: Text) {
  form = spelling.for_matching("{start}-{end}")
  expect spelling.for_matching(name.for_display(form)) == form
}
