// The command `add`, with a name.
import unicode
import server/scenarios { CommandResult, run_command, write_file }
import ../main { with_tool }
import ./reading { added_rows, page }
import ./samples { no_rulings }

const add_finland = "add Suomi Suomen Suomea Suomia --type 7 --meaning Finland"

// Takes a compound of meri through every command, and returns all that's printed or on a page. It's
// added with `typed` before meri, and later named with `start` there.
fn life_of_sea(typed: Str, start: Str) -> Text {
  forms = "{typed}meri {typed}meren {typed}merta {typed}meriä"
  var seen = ""
  for command in [
    "add {forms} --type 24 --meaning sea",
    "rule {start}meri partitive singular --right {start}merta",
    "rule {start}meri essive singular --overrule --right {start}merna --wrong {start}merenä",
    "add {forms} --type 24 --meaning sea",
    "list",
    "compare",
    "table {start}meri",
    "explain {start}meri {start}merenä",
    "sheets {start}meri talo --per-noun 99",
    "remove {start}meri",
  ] {
    result = run_command(command)
    expect result.stderr == ""
    seen.add("{result.stdout}exit code {result.exit_code}\n")
  }

  for name in ["tables", "exercises", "key"] { seen.add(page("sheets/{name}.html")) }
  seen
}

// An explanation's steps are the only indented lines that have a noun, and keep small letters.
fn with_capitals(seen: Str, shown: Str) -> List<Text> {
  seen.lines().map(line => if line.starts_with("  ") {
    "{line}"
  } else {
    line.replace(unicode.lower(shown), shown)
  })
}

const finland_table = """
  Suomi (Finland)
               singular  plural
  nominative   Suomi     Suomet
  genitive     Suomen    Suomien
  partitive    Suomea    Suomia
  inessive     Suomessa  Suomissa
  elative      Suomesta  Suomista
  illative     Suomeen   Suomiin
  adessive     Suomella  Suomilla
  ablative     Suomelta  Suomilta
  allative     Suomelle  Suomille
  essive       Suomena   Suomina
  translative  Suomeksi  Suomiksi

  """

test "a name keeps its capital" with scenarios {
  with_tool(() => {
    expect run_command(add_finland) == CommandResult { stdout: "Added Suomi.\n{finland_table}" }
    expect run_command("sheets Suomi --case inessive").exit_code == 0
    expect page("sheets/key.html").contains("Mikä <b>Suomessa</b> on parasta?")
    expect run_command("rule suomi inessive singular --overrule --right suomessa")
      == CommandResult { stdout: "Suomi inessive singular: the key has Suomessa\n" }
  })
}

const south_table = """
  Etelä-Suomi (the south)
               singular        plural
  nominative   Etelä-Suomi     Etelä-Suomet
  genitive     Etelä-Suomen    Etelä-Suomien
  partitive    Etelä-Suomea    Etelä-Suomia
  inessive     Etelä-Suomessa  Etelä-Suomissa
  elative      Etelä-Suomesta  Etelä-Suomista
  illative     Etelä-Suomeen   Etelä-Suomiin
  adessive     Etelä-Suomella  Etelä-Suomilla
  ablative     Etelä-Suomelta  Etelä-Suomilta
  allative     Etelä-Suomelle  Etelä-Suomille
  essive       Etelä-Suomena   Etelä-Suomina
  translative  Etelä-Suomeksi  Etelä-Suomiksi

  """

test "a name keeps its capital after a hyphen, until it's removed" with scenarios {
  forms = "Etelä-Suomi Etelä-Suomen Etelä-Suomea Etelä-Suomia"
  with_tool(() => {
    expect run_command("add {forms} --type 7 --meaning 'the south'")
      == CommandResult { stdout: "Added Etelä-Suomi.\n{south_table}" }
    expect run_command("remove ETELÄ-SUOMI") == CommandResult { stdout: "Removed Etelä-Suomi.\n" }
  })
}

test "a name has its capitals wherever it's shown, and differs in nothing else" with scenarios {
  set_time_limit(120s)
  (typed, shown) = each(
    ("Itä+", "Itämer"),
    ("O\u{308}LJY+Jää+", "Öljyjäämer"),
    ("Etelä-Jää+", "Etelä-Jäämer"),
    ("Å+LAND-iso-ÄÄRI-", "Åland-iso-Ääri-mer"),
  )
  small = unicode.lower(typed)
  start = small.replace("+", "")
  with_tool(() => {
    as_common_noun = life_of_sea(small, unicode.upper(start))
    write_file("rulings.json", no_rulings)
    as_name = life_of_sea(typed, start)
    expect as_name.lines().map(line => "{line}") == with_capitals(as_common_noun, shown)
  })
}

test "an entry is a name only if all four of its forms begin with a capital" with scenarios {
  forms = [
    each("Vyö", "vyö"),
    each("Vyön", "vYÖN"),
    each("+Vyötä", "vyötä"),
    each("Vöitä", "vöitä"),
  ]
  expected = if forms == ["Vyö", "Vyön", "+Vyötä", "Vöitä"] { "Vöissä" } else { "vöissä" }
  with_tool(() => {
    added = run_command("add {forms.join(" ")} --type 19 --meaning belt")
    expect added.stdout.contains(" {expected}\n")
  })
}

test "a name and its common noun are one noun, with one set of rulings" with scenarios {
  with_tool(() => {
    expect run_command(add_finland).exit_code == 0
    expect run_command(
      "rule SUOMI essive singular --overrule --right SUOM-NA --wrong Suomena"
    ).stdout == "Suomi essive singular: the key has Suom-na\n"
    as_language = run_command(add_finland.lower_ascii()).stdout
    expect as_language.starts_with("Replaced suomi.\n") and as_language.contains(" suom-na ")
    expect run_command(add_finland).stdout.starts_with("Replaced Suomi.\n")
    expect added_rows() == ["Suomi Finland type 7, like ovi, added by you"]
  })
}
