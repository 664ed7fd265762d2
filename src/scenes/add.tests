// The command `add`. Names and two genitives have files of their own.
import server/scenarios {
  CommandResult, check_all_or_nothing, check_concurrent, read_file, run_command, write_file,
}
import ../main { with_tool }
import ./reading { added_rows, page }
import ./samples {
  add_factory, add_month, add_ocean, add_railway, add_town, ocean, rule_on_meri, town, town_row,
  write_nouns,
}

const town_table = """
  kaupunki (town)
               singular     plural
  nominative   kaupunki     kaupungit
  genitive     kaupungin    kaupunkien
  partitive    kaupunkia    kaupunkeja
  inessive     kaupungissa  kaupungeissa
  elative      kaupungista  kaupungeista
  illative     kaupunkiin   kaupunkeihin
  adessive     kaupungilla  kaupungeilla
  ablative     kaupungilta  kaupungeilta
  allative     kaupungille  kaupungeille
  essive       kaupunkina   kaupunkeina
  translative  kaupungiksi  kaupungeiksi

  """

const railway_table = """
  rautatie (railway)
               singular     plural
  nominative   rautatie     rautatiet
  genitive     rautatien    rautateiden / rautateitten
  partitive    rautatietä   rautateitä
  inessive     rautatiessä  rautateissä
  elative      rautatiestä  rautateistä
  illative     rautatiehen  rautateihin
  adessive     rautatiellä  rautateillä
  ablative     rautatieltä  rautateiltä
  allative     rautatielle  rautateille
  essive       rautatienä   rautateinä
  translative  rautatieksi  rautateiksi

  """

const ocean_table = """
  valtameri (ocean)
               singular           plural
  nominative   valtameri          valtameret
  genitive     valtameren         valtamerten / valtamerien
  partitive    (awaits a ruling)  valtameriä
  inessive     valtameressä       valtamerissä
  elative      valtamerestä       valtameristä
  illative     valtamereen        valtameriin
  adessive     valtamerellä       valtamerillä
  ablative     valtamereltä       valtameriltä
  allative     valtamerelle       valtamerille
  essive       valtamerenä        valtamerinä
  translative  valtamereksi       valtameriksi

  """

const factory_table = """
  tehdas (factory)
               singular    plural
  nominative   tehdas      tehtaat
  genitive     tehtaan     tehtaiden / tehtaitten / tehdasten†
  partitive    tehdasta    tehtaita
  inessive     tehtaassa   tehtaissa
  elative      tehtaasta   tehtaista
  illative     tehtaaseen  tehtaisiin / tehtaihin†
  adessive     tehtaalla   tehtailla
  ablative     tehtaalta   tehtailta
  allative     tehtaalle   tehtaille
  essive       tehtaana    tehtaina
  translative  tehtaaksi   tehtaiksi
  † correct, but rare

  """

test "a noun is added, and its table is printed" with scenarios {
  with_tool(() => {
    expect run_command(rule_on_meri).exit_code == 0
    for (command, word, table) in [
      (add_town, "kaupunki", town_table),
      (add_railway, "rautatie", railway_table),
      (add_ocean, "valtameri", ocean_table),
      (add_factory, "tehdas", factory_table),
    ] {
      expect run_command(command) == CommandResult { stdout: "Added {word}.\n{table}" }
      expect run_command("table {word}") == CommandResult { stdout: table }
    }
  })
}

const month_table = """
  kuukausi (month)
               singular     plural
  nominative   kuukausi     kuukaudet
  genitive     kuukauden    kuukausien / kuukautten†
  partitive    kuukautta    kuukausia
  inessive     kuukaudessa  kuukausissa
  elative      kuukaudesta  kuukausista
  illative     kuukauteen   kuukausiin
  adessive     kuukaudella  kuukausilla
  ablative     kuukaudelta  kuukausilta
  allative     kuukaudelle  kuukausille
  essive       kuukautena   kuukausina
  translative  kuukaudeksi  kuukausiksi
  † correct, but rare

  """

test "a noun of type 27 is added without its F" with scenarios {
  with_tool(() => {
    expect run_command(add_month) == CommandResult { stdout: "Added kuukausi.\n{month_table}" }
    expect run_command("table kuukausi") == CommandResult { stdout: month_table }
  })
}

test "one that's in the file without its F works as it would with it" with scenarios {
  commands = ["list", "compare", "table susi", "explain susi suden"]
  with_tool(() => {
    write_nouns(["susi suden sutta susia 27 F"])
    with_f = commands.map(command => run_command(command))
    write_nouns(["susi suden sutta susia 27"])
    expect commands.map(command => run_command(command)) == with_f
    expect added_rows() == ["susi a meaning type 27, like käsi, with gradation F, added by you"]
  })
}

const pear_table = """
  päärynä (pear)
               singular    plural
  nominative   päärynä     päärynät
  genitive     päärynän    (awaits a ruling)
  partitive    päärynää    (awaits a ruling)
  inessive     päärynässä  (awaits a ruling)
  elative      päärynästä  (awaits a ruling)
  illative     päärynään   (awaits a ruling)
  adessive     päärynällä  (awaits a ruling)
  ablative     päärynältä  (awaits a ruling)
  allative     päärynälle  (awaits a ruling)
  essive       päärynänä   (awaits a ruling)
  translative  päärynäksi  (awaits a ruling)

  """

test "päärynä is added, and the old module's plurals await a ruling" with scenarios {
  with_tool(() => {
    expect run_command("add päärynä päärynän päärynää päärynöitä --type 11 --meaning pear")
      == CommandResult { stdout: "Added päärynä.\n{pear_table}" }
    expect run_command(
      "rule päärynä inessive plural --right päärynöissä --wrong päärynoissä"
    ).stdout == "päärynä inessive plural: the key has päärynissä / päärynöissä\n"
  })
}

const factor_table = """
  kerroin (factor)
               singular     plural
  nominative   kerroin      kertoimet
  genitive     kertoimen    kerrointen / kertoimien
  partitive    kerrointa    kertoimia
  inessive     kertoimessa  kertoimissa
  elative      kertoimesta  kertoimista
  illative     kertoimeen   kertoimiin
  adessive     kertoimella  kertoimilla
  ablative     kertoimelta  kertoimilta
  allative     kertoimelle  kertoimille
  essive       kertoimena   kertoimina
  translative  kertoimeksi  kertoimiksi

  """

test "kerroin, oboe, uros and ori are added, with no dispute" with scenarios {
  with_tool(() => {
    factor = "kerroin kertoimen kerrointa kertoimia --type 33 --gradation K --meaning factor"
    expect run_command("add {factor}") == CommandResult { stdout: "Added kerroin.\n{factor_table}" }
    for arguments in [
      "oboe oboen oboeta oboeita --type 3",
      "uros uroon urosta uroita --type 41",
      "ori oriin oritta oriita --type 48",
    ] {
      added = run_command("add {arguments} --meaning it")
      expect added.exit_code == 0 and not added.stdout.contains("awaits")
    }
  })
}

test "a meaning is kept as it's typed, and escaped on the pages" with scenarios {
  with_tool(() => {
    expect run_command("add suomi suomen suomea suomia --type 7 --meaning 'Finnish <b>'").stdout
      .starts_with("Added suomi.\nsuomi (Finnish <b>)\n")
    expect run_command("sheets suomi").exit_code == 0
    expect page("sheets/exercises.html").contains("suomi (Finnish &lt;b&gt;)")
  })
}

test "a noun that's refused saves nothing" with scenarios {
  has_file = each(false, true)
  with_tool(() => {
    if has_file { write_nouns(["kana kanan kanaa kanoja 9"]) }
    saved = read_file("rulings.json")
    for (arguments, message) in [
      (
        "kana kanan kanaa kanoja --type 10 --meaning hen",
        "kana: the rules make the partitive plural kania, not kanoja",
      ),
      ("Kala kalan kalaa kaloja --type 9 --meaning fish", "kala: the old module already has kala"),
      ("Kala kalan kalaa kalia --type 42 --meaning fish", "kala: the old module already has kala"),
      (
        "ka+la kalan kalaa kaloja --type 9 --meaning fish",
        "ka+la: the old module already has kala",
      ),
      (
        "kana+ kanan kanaa kanoja --type 9 --meaning hen",
        "kana+: the headword has to be of a to z, å, ä and ö, with + or - only between two letters",
      ),
      ("kana kanan kanaa kanoja --type 9 --meaning ' '", "kana: it has no meaning"),
      (
        "kana kanan kanaa kanoja --type 9 --meaning 'hen\n'",
        "kana: the meaning has a control character",
      ),
      ("mies miehen miestä miehiä --type 42 --meaning man", "mies: the rules don't cover type 42"),
      ("lapsi lapsen lasta lapsia --type 29 --meaning a", "lapsi: the rules don't cover type 29"),
    ] {
      expect run_command("add {arguments}")
        == CommandResult { exit_code: 1, stderr: "nouns: can't add {message}\n" }
    }

    for options in ["--type 9", "--meaning hen", "--type nine --meaning hen"] {
      expect run_command("add kana kanan kanaa kanoja {options}").exit_code == 2
    }

    expect read_file("rulings.json") == saved
  })
}

test "a replaced noun keeps its place, even if it was faulty" with scenarios {
  with_tool(() => {
    write_nouns([each("rautatie x x x 99", "rauta+tie rautatien rautatietä rautateitä 19"), town])
    expect run_command(add_railway)
      == CommandResult { stdout: "Replaced rautatie.\n{railway_table}" }
    expect added_rows() == ["rautatie railway type 19, like suo, added by you", town_row]
  })
}

test "a compound that's added, replaced or removed changes no other noun" with scenarios {
  // Its last part is another noun, which has another type.
  part = each("kala", "kana")
  word = "iso{part}"
  stem = word.trim_suffix("a")
  others = "table kala kana kaupunki meri valtameri"
  with_tool(() => {
    write_nouns([ocean, "kana kanan kanaa kanoja 9", town])
    before = run_command(others)
    for command in [
      "add iso+{part} {word}n {word}a {stem}ia --type 10 --meaning one",
      "add iso+{part} {word}n {word}a {stem}oita --type 12 --meaning two",
    ] {
      expect run_command(command).exit_code == 0
      expect run_command(others.replace("table", "table {word}")).stdout.ends_with(before.stdout)
    }

    expect run_command("remove {word}").exit_code == 0 and run_command(others) == before
  })
}

test "adding makes the file that's named, and leaves a damaged one alone" with scenarios {
  with_tool(() => {
    expect run_command("{add_town} --rulings mine.json").exit_code == 0
    expect run_command("table kaupunki --rulings mine.json").stdout == town_table
    expect read_file("rulings.json") is none

    write_file("rulings.json", "[")
    result = run_command(add_town)
    expect result.exit_code == 2 and result.stdout == "" and read_file("rulings.json") == "["
  })
}

test "a noun that's added during another change loses neither" with scenarios {
  other = each(rule_on_meri, add_railway, add_town.replace("town", "city"))
  commands = each([add_town, other], [other, add_town])
  with_tool(() => check_concurrent(commands[0], commands[1]))
}

test "whatever fails, a noun is added or the file is as it was" with scenarios {
  set_time_limit(120s)
  with_tool(() => {
    expect run_command(rule_on_meri).exit_code == 0 and run_command(add_ocean).exit_code == 0
    check_all_or_nothing(add_town, reads: ["table meri valtameri kaupunki"])
  })
}
