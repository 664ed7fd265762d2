// These tests run the real main, with the real Python, on a simulated machine.
import unicode
import server/scenarios {
  CommandResult, check_all_or_nothing, check_concurrent, read_file, run_command, write_file,
}
import ./scenes/reading { added_rows, expect_everywhere, page, read_printed_tables }
import ./scenes/samples {
  add_factory, add_month, add_ocean, add_railway, add_town, no_rulings, ocean, rule_on_meri,
  shop_table, town, town_row, write_nouns,
}

// The tests in scenes/ use this too.
pub fn with_tool(scene: fn()) { scenarios.run(main, autostart: false, scene) }

test "damaged rulings stop the run" with scenarios {
  command = each("table kauppa", "list", "remove kaupunki")
  with_tool(() => {
    write_file("rulings.json", "[")
    result = run_command(command)
    expect result.exit_code == 2 and result.stdout == ""
    expect result.stderr.starts_with("nouns: can't read the rulings: ")
  })
}

test "a slip in the name of the rulings file stops the run" with scenarios {
  command = each(
    "list",
    "remove kaupunki",
    "table meri mari",
    "sheets vuosi kauppa",
    "explain kauppa kaupan",
    "compare",
  )
  file = each("rulngs.json", "rulings.json", "week2/rulings.json")
  with_tool(() => {
    expect run_command("--rulings {file} {command}") == CommandResult {
      exit_code: 2,
      stderr: "nouns: can't read the rulings: \"{file}\": no such file or folder\n",
    }

    expect read_file(file) is none and read_file("sheets/tables.html") is none
  })
}

test "a faulty entry of the teacher's is reported, and the others go on" with scenarios {
  stderr = "nouns: kana: faulty entry that you added: the rules make the partitive plural kania, not kanoja\n"
  with_tool(() => {
    write_nouns(["kana kanan kanaa kanoja 10", town])
    expect added_rows() == [town_row]
    expect run_command("table kana kauppa")
      == CommandResult { exit_code: 1, stdout: shop_table, stderr }
    for command in [
      "list",
      "compare",
      "sheets kana kaupunki",
      "explain kana kanan",
      "rule kana genitive singular --overrule --right kanan",
    ] {
      result = run_command(command)
      expect result.exit_code == 1 and result.stderr == stderr
    }
  })
}

test "an entry for a word that the old module has gained is passed over" with scenarios {
  entry = each("kauppa kaupan kauppaa kauppia 10 B", "kaup+pa x x x 99")
  commands = ["list", "compare", "table kauppa"]
  with_tool(() => {
    before = commands.map(command => run_command(command))
    write_nouns([entry])
    expect commands.map(command => run_command(command)) == before
  })
}

const town_table = """
  kaupunki (town)
               singular     plural
  nominative   kaupunki     kaupungit
  genitive     kaupungin    kaupunkien
  partitive    kaupunkia    kaupunkeja
  inessive     kaupungissa  kaupungeissa
  elative      kaupungista  kaupungeista
  illative     kaupunkiin   kaupunkeihin
  adessive     kaupungilla  kaupungeilla
  ablative     kaupungilta  kaupungeilta
  allative     kaupungille  kaupungeille
  essive       kaupunkina   kaupunkeina
  translative  kaupungiksi  kaupungeiksi

  """

const railway_table = """
  rautatie (railway)
               singular     plural
  nominative   rautatie     rautatiet
  genitive     rautatien    rautateiden / rautateitten
  partitive    rautatietä   rautateitä
  inessive     rautatiessä  rautateissä
  elative      rautatiestä  rautateistä
  illative     rautatiehen  rautateihin
  adessive     rautatiellä  rautateillä
  ablative     rautatieltä  rautateiltä
  allative     rautatielle  rautateille
  essive       rautatienä   rautateinä
  translative  rautatieksi  rautateiksi

  """

const ocean_table = """
  valtameri (ocean)
               singular           plural
  nominative   valtameri          valtameret
  genitive     valtameren         valtamerten / valtamerien
  partitive    (awaits a ruling)  valtameriä
  inessive     valtameressä       valtamerissä
  elative      valtamerestä       valtameristä
  illative     valtamereen        valtameriin
  adessive     valtamerellä       valtamerillä
  ablative     valtamereltä       valtameriltä
  allative     valtamerelle       valtamerille
  essive       valtamerenä        valtamerinä
  translative  valtamereksi       valtameriksi

  """

const factory_table = """
  tehdas (factory)
               singular    plural
  nominative   tehdas      tehtaat
  genitive     tehtaan     tehtaiden / tehtaitten / tehdasten†
  partitive    tehdasta    tehtaita
  inessive     tehtaassa   tehtaissa
  elative      tehtaasta   tehtaista
  illative     tehtaaseen  tehtaisiin / tehtaihin†
  adessive     tehtaalla   tehtailla
  ablative     tehtaalta   tehtailta
  allative     tehtaalle   tehtaille
  essive       tehtaana    tehtaina
  translative  tehtaaksi   tehtaiksi
  † correct, but rare

  """

test "a noun is added, and its table is printed" with scenarios {
  with_tool(() => {
    expect run_command(rule_on_meri).exit_code == 0
    for (command, word, table) in [
      (add_town, "kaupunki", town_table),
      (add_railway, "rautatie", railway_table),
      (add_ocean, "valtameri", ocean_table),
      (add_factory, "tehdas", factory_table),
    ] {
      expect run_command(command) == CommandResult { stdout: "Added {word}.\n{table}" }
      expect run_command("table {word}") == CommandResult { stdout: table }
    }
  })
}

const month_table = """
  kuukausi (month)
               singular     plural
  nominative   kuukausi     kuukaudet
  genitive     kuukauden    kuukausien / kuukautten†
  partitive    kuukautta    kuukausia
  inessive     kuukaudessa  kuukausissa
  elative      kuukaudesta  kuukausista
  illative     kuukauteen   kuukausiin
  adessive     kuukaudella  kuukausilla
  ablative     kuukaudelta  kuukausilta
  allative     kuukaudelle  kuukausille
  essive       kuukautena   kuukausina
  translative  kuukaudeksi  kuukausiksi
  † correct, but rare

  """

test "a noun of type 27 is added without its F" with scenarios {
  with_tool(() => {
    expect run_command(add_month) == CommandResult { stdout: "Added kuukausi.\n{month_table}" }
    expect run_command("table kuukausi") == CommandResult { stdout: month_table }
  })
}

test "one that's in the file without its F works as it would with it" with scenarios {
  commands = ["list", "compare", "table susi", "explain susi suden"]
  with_tool(() => {
    write_nouns(["susi suden sutta susia 27 F"])
    with_f = commands.map(command => run_command(command))
    write_nouns(["susi suden sutta susia 27"])
    expect commands.map(command => run_command(command)) == with_f
    expect added_rows() == ["susi a meaning type 27, like käsi, with gradation F, added by you"]
  })
}

test "a noun that's refused saves nothing" with scenarios {
  has_file = each(false, true)
  with_tool(() => {
    if has_file { write_nouns(["kana kanan kanaa kanoja 9"]) }
    saved = read_file("rulings.json")
    for (arguments, message) in [
      (
        "kana kanan kanaa kanoja --type 10 --meaning hen",
        "kana: the rules make the partitive plural kania, not kanoja",
      ),
      ("Kala kalan kalaa kaloja --type 9 --meaning fish", "kala: the old module already has kala"),
      (
        "ka+la kalan kalaa kaloja --type 9 --meaning fish",
        "ka+la: the old module already has kala",
      ),
      (
        "kana+ kanan kanaa kanoja --type 9 --meaning hen",
        "kana+: the headword has to be of a to z, å, ä and ö, with + or - only between two letters",
      ),
      ("kana kanan kanaa kanoja --type 9 --meaning ' '", "kana: it has no meaning"),
      (
        "kana kanan kanaa kanoja --type 9 --meaning 'hen\n'",
        "kana: the meaning has a control character",
      ),
      ("mies miehen miestä miehiä --type 42 --meaning man", "mies: the rules don't cover type 42"),
      ("lapsi lapsen lasta lapsia --type 29 --meaning a", "lapsi: the rules don't cover type 29"),
    ] {
      expect run_command("add {arguments}")
        == CommandResult { exit_code: 1, stderr: "nouns: can't add {message}\n" }
    }

    for options in ["--type 9", "--meaning hen", "--type nine --meaning hen"] {
      expect run_command("add kana kanan kanaa kanoja {options}").exit_code == 2
    }

    expect read_file("rulings.json") == saved
  })
}

test "a replaced noun keeps its place, even if it was faulty" with scenarios {
  with_tool(() => {
    write_nouns([each("rautatie x x x 99", "rauta+tie rautatien rautatietä rautateitä 19"), town])
    expect run_command(add_railway)
      == CommandResult { stdout: "Replaced rautatie.\n{railway_table}" }
    expect added_rows() == ["rautatie railway type 19, like suo, added by you", town_row]
  })
}

test "a meaning is kept as it's typed, and escaped on the pages" with scenarios {
  with_tool(() => {
    expect run_command("add suomi suomen suomea suomia --type 7 --meaning 'Finnish <b>'").stdout
      .starts_with("Added suomi.\nsuomi (Finnish <b>)\n")
    expect run_command("sheets suomi").exit_code == 0
    expect page("sheets/exercises.html").contains("suomi (Finnish &lt;b&gt;)")
  })
}

test "adding makes the file that's named, and leaves a damaged one alone" with scenarios {
  with_tool(() => {
    expect run_command("{add_town} --rulings mine.json").exit_code == 0
    expect run_command("table kaupunki --rulings mine.json").stdout == town_table
    expect read_file("rulings.json") is none

    write_file("rulings.json", "[")
    result = run_command(add_town)
    expect result.exit_code == 2 and result.stdout == "" and read_file("rulings.json") == "["
  })
}

test "a noun that's added during another change loses neither" with scenarios {
  other = each(rule_on_meri, add_railway, add_town.replace("town", "city"))
  commands = each([add_town, other], [other, add_town])
  with_tool(() => check_concurrent(commands[0], commands[1]))
}

test "whatever fails, a noun is added or the file is as it was" with scenarios {
  set_time_limit(120s)
  with_tool(() => {
    expect run_command(rule_on_meri).exit_code == 0 and run_command(add_ocean).exit_code == 0
    check_all_or_nothing(add_town, reads: ["table meri valtameri kaupunki"])
  })
}

test "a compound that's added, replaced or removed changes no other noun" with scenarios {
  // Its last part is another noun, which has another type.
  part = each("kala", "kana")
  word = "iso{part}"
  stem = word.trim_suffix("a")
  others = "table kala kana kaupunki meri valtameri"
  with_tool(() => {
    write_nouns([ocean, "kana kanan kanaa kanoja 9", town])
    before = run_command(others)
    for command in [
      "add iso+{part} {word}n {word}a {stem}ia --type 10 --meaning one",
      "add iso+{part} {word}n {word}a {stem}oita --type 12 --meaning two",
    ] {
      expect run_command(command).exit_code == 0
      expect run_command(others.replace("table", "table {word}")).stdout.ends_with(before.stdout)
    }

    expect run_command("remove {word}").exit_code == 0 and run_command(others) == before
  })
}

test "other commands refuse --no-rare" with scenarios {
  command = each("list", "compare", "explain kauppa kaupan", rule_on_meri, add_town, "remove kana")
  with_tool(() => {
    result = run_command("{command} --no-rare")
    expect result.exit_code == 2 and result.stdout == ""
    expect result.stderr.contains("unknown option") and result.stderr.contains("--no-rare")
    expect read_file("rulings.json") is none
  })
}

const add_finland = "add Suomi Suomen Suomea Suomia --type 7 --meaning Finland"

const finland_table = """
  Suomi (Finland)
               singular  plural
  nominative   Suomi     Suomet
  genitive     Suomen    Suomien
  partitive    Suomea    Suomia
  inessive     Suomessa  Suomissa
  elative      Suomesta  Suomista
  illative     Suomeen   Suomiin
  adessive     Suomella  Suomilla
  ablative     Suomelta  Suomilta
  allative     Suomelle  Suomille
  essive       Suomena   Suomina
  translative  Suomeksi  Suomiksi

  """

test "a name keeps its capital" with scenarios {
  with_tool(() => {
    expect run_command(add_finland) == CommandResult { stdout: "Added Suomi.\n{finland_table}" }
    expect run_command("sheets Suomi --case inessive").exit_code == 0
    expect page("sheets/key.html").contains("Mikä <b>Suomessa</b> on parasta?")
    expect run_command("rule suomi inessive singular --overrule --right suomessa")
      == CommandResult { stdout: "Suomi inessive singular: the key has Suomessa\n" }
  })
}

// Takes a compound of meri through every command, and returns all that's printed or on a page. It's
// added with `typed` before meri, and later named with `start` there.
fn life_of_sea(typed: Str, start: Str) -> Text {
  forms = "{typed}meri {typed}meren {typed}merta {typed}meriä"
  var seen = ""
  for command in [
    "add {forms} --type 24 --meaning sea",
    "rule {start}meri partitive singular --right {start}merta",
    "rule {start}meri essive singular --overrule --right {start}merna --wrong {start}merenä",
    "add {forms} --type 24 --meaning sea",
    "list",
    "compare",
    "table {start}meri",
    "explain {start}meri {start}merenä",
    "sheets {start}meri talo --per-noun 99",
    "remove {start}meri",
  ] {
    result = run_command(command)
    expect result.stderr == ""
    seen.add("{result.stdout}exit code {result.exit_code}\n")
  }

  for name in ["tables", "exercises", "key"] { seen.add(page("sheets/{name}.html")) }
  seen
}

// An explanation's steps are the only indented lines that have a noun, and keep small letters.
fn with_capitals(seen: Str, shown: Str) -> List<Text> {
  seen.lines().map(line => if line.starts_with("  ") {
    "{line}"
  } else {
    line.replace(unicode.lower(shown), shown)
  })
}

test "a name has its capitals wherever it's shown, and differs in nothing else" with scenarios {
  set_time_limit(120s)
  (typed, shown) = each(
    ("Itä+", "Itämer"),
    ("O\u{308}LJY+Jää+", "Öljyjäämer"),
    ("Etelä-Jää+", "Etelä-Jäämer"),
    ("Å+LAND-iso-ÄÄRI-", "Åland-iso-Ääri-mer"),
  )
  small = unicode.lower(typed)
  start = small.replace("+", "")
  with_tool(() => {
    as_common_noun = life_of_sea(small, unicode.upper(start))
    write_file("rulings.json", no_rulings)
    as_name = life_of_sea(typed, start)
    expect as_name.lines().map(line => "{line}") == with_capitals(as_common_noun, shown)
  })
}

test "an entry is a name only if all four of its forms begin with a capital" with scenarios {
  forms = [
    each("Vyö", "vyö"),
    each("Vyön", "vYÖN"),
    each("+Vyötä", "vyötä"),
    each("Vöitä", "vöitä"),
  ]
  expected = if forms == ["Vyö", "Vyön", "+Vyötä", "Vöitä"] { "Vöissä" } else { "vöissä" }
  with_tool(() => {
    added = run_command("add {forms.join(" ")} --type 19 --meaning belt")
    expect added.stdout.contains(" {expected}\n")
  })
}

test "a name and its common noun are one noun, with one set of rulings" with scenarios {
  with_tool(() => {
    expect run_command(add_finland).exit_code == 0
    expect run_command(
      "rule SUOMI essive singular --overrule --right SUOM-NA --wrong Suomena"
    ).stdout == "Suomi essive singular: the key has Suom-na\n"
    as_language = run_command(add_finland.lower_ascii()).stdout
    expect as_language.starts_with("Replaced suomi.\n") and as_language.contains(" suom-na ")
    expect run_command(add_finland).stdout.starts_with("Replaced Suomi.\n")
    expect added_rows() == ["Suomi Finland type 7, like ovi, added by you"]
  })
}

fn add_notebook(genitive: Str) -> CommandResult {
  run_command("add vihko '{genitive}' vihkoa vihkoja --type 1 --gradation D --meaning notebook")
}

const notebook_table = """
  vihko (notebook)
               singular            plural
  nominative   vihko               vihot / vihkot
  genitive     vihon / vihkon      vihkojen
  partitive    vihkoa              vihkoja
  inessive     vihossa / vihkossa  vihoissa / vihkoissa
  elative      vihosta / vihkosta  vihoista / vihkoista
  illative     vihkoon             vihkoihin
  adessive     viholla / vihkolla  vihoilla / vihkoilla
  ablative     viholta / vihkolta  vihoilta / vihkoilta
  allative     viholle / vihkolle  vihoille / vihkoille
  essive       vihkona             vihkoina
  translative  vihoksi / vihkoksi  vihoiksi / vihkoiksi

  """

test "with two genitives, vihko has both sets of forms" with scenarios {
  genitive = each("vihon/vihkon", "vihkon/vihon", "vihon / vihkon")
  with_tool(() => {
    expect add_notebook(genitive) == CommandResult { stdout: "Added vihko.\n{notebook_table}" }
    expect_everywhere("vihko", read_printed_tables(notebook_table))
  })
}

test "with two genitives, a form is explained as it is with its own alone" with scenarios {
  with_tool(() => {
    expect add_notebook("vihon").exit_code == 0
    graded = run_command("explain vihko vihoissa")
    expect run_command("add vihko vihkon vihkoa vihkoja --type 1 --meaning notebook").exit_code == 0
    plain = run_command("explain vihko vihkoissa")
    expect graded.stdout.contains("k is lost") and not plain.stdout.contains("gradation")

    expect add_notebook("vihkon/vihon").exit_code == 0 and plain.exit_code == 0
    expect run_command("explain vihko vihoissa") == graded
    expect run_command("explain vihko vihkoissa") == plain
  })
}

test "with two genitives, a name needs a capital in both" with scenarios {
  (genitive, word) =
    each(("Vihon/Vihkon", "Vihko"), ("Vihon/vihkon", "vihko"), ("vihon/Vihkon", "vihko"))
  with_tool(() => {
    added = run_command("add Vihko {genitive} Vihkoa Vihkoja --type 1 --gradation D --meaning a/b")
    expect added.stdout.starts_with("Added {word}.\n{word} (a/b)\n")
  })
}

test "any other use of the slash is quoted, and saves nothing" with scenarios {
  with_tool(() => {
    expect run_command("add vuoka vuoan/vuuan vuokaa vuokia --type 10 --gradation D --meaning dish")
      == CommandResult {
        exit_code: 1,
        stderr: "nouns: can't add vuoka: the rules make the genitive singular vuoan with the "
          + "gradation and vuokan without it (you gave vuoan/vuuan)\n",
      }

    for arguments in [
      "vihko vihon/vihon vihkoa vihkoja --type 1 --gradation D",
      "vihko Vihkon/Vihkon vihkoa vihkoja --type 1 --gradation D",
      "vihko vihon/ vihkoa vihkoja --type 1 --gradation D",
      "vihko /vihon vihkoa vihkoja --type 1 --gradation D",
      "vihko vihon/vihkon/vihon vihkoa vihkoja --type 1 --gradation D",
      "vihko vihkon/vihkon vihkoa vihkoja --type 1",
      "vihko vihon/vihkon vihkoa vihkoja --type 1 --gradation F",
      "vihko/viho vihon vihkoa vihkoja --type 1 --gradation D",
      "vihko vihon vihkoa/vihkoa vihkoja --type 1 --gradation D",
      "vihko vihon vihkoa vihkoja/vihkoja --type 1 --gradation D",
      "vihko vihon vihkoa vihkoja --type 1 --gradation d/",
      "pika+ruoka pikaruoan/pikaruuan pikaruokaa pikaruokia --type 10 --gradation D",
      "susi suden/suten sutta susia --type 27 --gradation F",
      "tehdas tehtaan/tehtaan tehdasta tehtaita --type 41 --gradation F",
    ] {
      given = arguments.words().first_where(word => word.has('/')) else panic("each has one")
      result = run_command("add {arguments} --meaning it")
      expect result.exit_code == 1 and result.stdout == ""
      expect result.stderr.ends_with(" (you gave {given})\n")
    }

    expect read_file("rulings.json") is none
  })
}

const pear_table = """
  päärynä (pear)
               singular    plural
  nominative   päärynä     päärynät
  genitive     päärynän    (awaits a ruling)
  partitive    päärynää    (awaits a ruling)
  inessive     päärynässä  (awaits a ruling)
  elative      päärynästä  (awaits a ruling)
  illative     päärynään   (awaits a ruling)
  adessive     päärynällä  (awaits a ruling)
  ablative     päärynältä  (awaits a ruling)
  allative     päärynälle  (awaits a ruling)
  essive       päärynänä   (awaits a ruling)
  translative  päärynäksi  (awaits a ruling)

  """

test "päärynä is added, and the old module's plurals await a ruling" with scenarios {
  with_tool(() => {
    expect run_command("add päärynä päärynän päärynää päärynöitä --type 11 --meaning pear")
      == CommandResult { stdout: "Added päärynä.\n{pear_table}" }
    expect run_command(
      "rule päärynä inessive plural --right päärynöissä --wrong päärynoissä"
    ).stdout == "päärynä inessive plural: the key has päärynissä / päärynöissä\n"
  })
}

const factor_table = """
  kerroin (factor)
               singular     plural
  nominative   kerroin      kertoimet
  genitive     kertoimen    kerrointen / kertoimien
  partitive    kerrointa    kertoimia
  inessive     kertoimessa  kertoimissa
  elative      kertoimesta  kertoimista
  illative     kertoimeen   kertoimiin
  adessive     kertoimella  kertoimilla
  ablative     kertoimelta  kertoimilta
  allative     kertoimelle  kertoimille
  essive       kertoimena   kertoimina
  translative  kertoimeksi  kertoimiksi

  """

test "kerroin, oboe, uros and ori are added, with no dispute" with scenarios {
  with_tool(() => {
    factor = "kerroin kertoimen kerrointa kertoimia --type 33 --gradation K --meaning factor"
    expect run_command("add {factor}") == CommandResult { stdout: "Added kerroin.\n{factor_table}" }
    for arguments in [
      "oboe oboen oboeta oboeita --type 3",
      "uros uroon urosta uroita --type 41",
      "ori oriin oritta oriita --type 48",
    ] {
      added = run_command("add {arguments} --meaning it")
      expect added.exit_code == 0 and not added.stdout.contains("awaits")
    }
  })
}
