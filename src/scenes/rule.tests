// The command `rule`.
import json
import server/scenarios {
  CommandResult, check_all_or_nothing, check_concurrent, read_file, run_command, write_file,
}
import ../main { with_tool }
import ../rulings { Ruling }
import ../slots { Slot }
import ../teacher_file { SavedFile }
import ./reading { expect_everywhere, old_answers, page, read_key, read_printed_tables }
import ./samples { no_rulings, rule_on_meri, strike_kauppain, supply_vuonna }

const overrule_hint = "; add --overrule to rule on it anyway"

// Each is a noun, a form of its essive singular, and a verdict.
fn write_essives(edited: [(Text, Text, rulings.Verdict)]) {
  slot = Slot { case: :essive, number: :singular }
  saved = edited.map(((noun, form, verdict)) => Ruling { noun, slot, form, verdict })
  write_file("rulings.json", json.encode(SavedFile { rulings: saved }))
}

test "a form enters the table once both sides of its dispute are ruled on" with scenarios {
  with_tool(() => {
    expect run_command("rule meri partitive singular --right merta")
      == CommandResult { stdout: "meri partitive singular: still awaits a ruling on mertä\n" }
    expect not run_command("table meri").stdout.contains("merta")
    expect run_command("rule meri partitive singular --wrong mertä")
      == CommandResult { stdout: "meri partitive singular: the key has merta\n" }
    expect run_command("table meri").stdout.contains("merta")
    write_file("other.json", no_rulings)
    expect run_command("table meri --rulings other.json").stdout.contains("(awaits a ruling)")
    expect not run_command("table meri --rulings other.json").stdout.contains("merta")
    expect run_command("rule meri partitive singular --wrong merta").stdout
      == "meri partitive singular: every form is ruled wrong, so it stays out of the key\n"
  })
}

test "a ruling with a slip in it saves nothing" with scenarios {
  with_tool(() => {
    for (arguments, message) in [
      ("{rule_on_meri} --wrong mreta", "mreta isn't disputed in the partitive singular of meri"),
      (
        "rule meri genitive singular --wrong meren",
        "meren isn't disputed in the genitive singular of meri{overrule_hint}",
      ),
      (
        "rule vuosi essive singular --right vuonna",
        "vuonna isn't disputed in the essive singular of vuosi{overrule_hint}",
      ),
      ("{rule_on_meri} --right mer2a", "mer2a isn't disputed in the partitive singular of meri"),
      (
        "rule meri genitive singular --right meren --wrong meren",
        "meren isn't disputed in the genitive singular of meri",
      ),
      ("{rule_on_meri} --wrong Merta", "merta can't be both right and wrong"),
      ("rule mari partitive singular --right marta", "mari: unknown noun"),
    ] {
      expect run_command(arguments) == CommandResult { exit_code: 1, stderr: "nouns: {message}\n" }
    }

    expect run_command("rule meri partitive singular").exit_code == 2
    expect read_file("rulings.json") is none
  })
}

test "a ruling makes the file that's named" with scenarios {
  with_tool(() => {
    expect run_command("{rule_on_meri} --rulings mine.json").exit_code == 0
    expect run_command("list --rulings mine.json").exit_code == 0
    expect run_command("table meri --rulings mine.json").stdout.contains("merta")
  })
}

const overruled_tables = """
  vuosi (year)
               singular          plural
  nominative   vuosi             vuodet
  genitive     vuoden            vuosien / vuotten†
  partitive    vuotta            vuosia
  inessive     vuodessa          vuosissa
  elative      vuodesta          vuosista
  illative     vuoteen           vuosiin
  adessive     vuodella          vuosilla
  ablative     vuodelta          vuosilta
  allative     vuodelle          vuosille
  essive       vuotena / vuonna  vuosina
  translative  vuodeksi          vuosiksi
  † correct, but rare

  kauppa (shop)
               singular  plural
  nominative   kauppa    kaupat
  genitive     kaupan    kauppojen
  partitive    kauppaa   kauppoja
  inessive     kaupassa  kaupoissa
  elative      kaupasta  kaupoista
  illative     kauppaan  kauppoihin
  adessive     kaupalla  kaupoilla
  ablative     kaupalta  kaupoilta
  allative     kaupalle  kaupoille
  essive       kauppana  kauppoina
  translative  kaupaksi  kaupoiksi

  """

test "the teacher overrules both sides, on each page" with scenarios {
  var expected = old_answers(["vuosi", "kauppa"])
  expected["vuosi essive singular"] = ["vuonna", "vuotena"]
  expected["kauppa genitive plural"] = ["kauppojen"]
  with_tool(() => {
    expect run_command(supply_vuonna)
      == CommandResult { stdout: "vuosi essive singular: the key has vuotena / vuonna\n" }
    expect run_command(strike_kauppain)
      == CommandResult { stdout: "kauppa genitive plural: the key has kauppojen\n" }
    expect run_command("table vuosi kauppa") == CommandResult { stdout: overruled_tables }
    expect_everywhere("vuosi kauppa", expected)
    expect run_command("explain vuosi vuonna")
      == CommandResult { exit_code: 1, stderr: "nouns: the rules don't make vuonna from vuosi\n" }
    expect run_command("explain kauppa kauppain").stdout.ends_with("so it isn't in the key.\n")
  })
}

test "an overruling with a slip in it saves nothing" with scenarios {
  with_tool(() => {
    expect run_command(strike_kauppain).exit_code == 0
    saved = read_file("rulings.json")
    for (arguments, message) in [
      (
        "vuosi essive singular --wrong vuotena --right vuo2na",
        `"vuo2na" isn't one word of the letters a to z, å, ä and ö`,
      ),
      ("vuosi essive singular --right †", `"" isn't one word of the letters a to z, å, ä and ö`),
      (
        "kauppa genitive plural --right kauppain --wrong kaupojen",
        "neither side gives kaupojen in the genitive plural of kauppa, and it has no ruling",
      ),
      (
        "kauppa genitive singular --wrong kauppain",
        "neither side gives kauppain in the genitive singular of kauppa, and it has no ruling",
      ),
      (
        "vuosi essive singular --right vuonna --wrong Vuonna",
        "vuonna can't be both right and wrong",
      ),
      ("mari partitive singular --right marta", "mari: unknown noun"),
    ] {
      expect run_command("rule {arguments} --overrule")
        == CommandResult { exit_code: 1, stderr: "nouns: {message}\n" }
    }

    expect run_command("rule vuosi essive singular --overrule").exit_code == 2
    expect read_file("rulings.json") == saved
  })
}

test "an overruling is changed like any other, with or without the option" with scenarios {
  option = each("", " --overrule")
  with_tool(() => {
    expect run_command(supply_vuonna).exit_code == 0 and run_command(strike_kauppain).exit_code == 0
    expect run_command("rule vuosi essive singular --wrong vuonna{option}").stdout
      == "vuosi essive singular: the key has vuotena\n"
    expect run_command("rule kauppa genitive plural --right kauppain{option}").stdout
      == "kauppa genitive plural: the key has kauppojen / kauppain†\n"
  })
}

test "a supplied form follows the common ones, and settles no dispute" with scenarios {
  with_tool(() => {
    expect run_command("rule kauppa genitive plural --overrule --right kaup’pojen†").stdout
      == "kauppa genitive plural: the key has kauppojen / kaup'pojen / kauppain†\n"
    expect run_command("rule meri partitive singular --overrule --right mertaa").stdout
      == "meri partitive singular: still awaits a ruling on merta, mertä\n"
    expect run_command("rule meri partitive singular --wrong merta --right mertä").stdout
      == "meri partitive singular: the key has mertä / mertaa\n"
  })
}

const edited_year_table = """
  vuosi (year)
               singular  plural
  nominative   vuosi     vuodet
  genitive     vuoden    vuosien / vuotten†
  partitive    vuotta    vuosia
  inessive     vuodessa  vuosissa
  elative      vuodesta  vuosista
  illative     vuoteen   vuosiin
  adessive     vuodella  vuosilla
  ablative     vuodelta  vuosilta
  allative     vuodelle  vuosille
  essive       vuonna    vuosina
  translative  vuodeksi  vuosiksi
  † correct, but rare

  """

test "an edited ruling finds its form, and can be changed" with scenarios {
  with_tool(() => {
    write_essives([
      ("vuosi", "vuotena", :right),
      ("Vuosi", "Vuonna", :right),
      ("vuosi", "Vuotena", :wrong),
    ])
    expect run_command("sheets vuosi --case essive").exit_code == 0
    expect read_key(page("sheets/key.html")).get("vuosi essive singular") == ["vuonna"]
    expect run_command("table vuosi") == CommandResult { stdout: edited_year_table }
    expect run_command("rule vuosi essive singular --overrule --wrong Vuonna").stdout
      == "vuosi essive singular: every form is ruled wrong, so it stays out of the key\n"
  })
}

test "an edited ruling counts as a typed one does, however it's spelled" with scenarios {
  set_time_limit(120s)
  noun = each("vyö", " VYO\u{308}")
  (struck, supplied) = each(("vyönä", "vy'önä"), ("VYÖNÄ†", "Vy’önä"), ("vyo\u{308}nä ", " vy'önä"))
  (forms, expected) = each(("vyö vyön vyötä vöitä", "vy'önä"), ("Vyö Vyön Vyötä Vöitä", "Vy'önä"))
  with_tool(() => {
    write_essives([("Vyö", "Vyönä", :right), (noun, struck, :wrong), (noun, supplied, :right)])
    edited = json.decode<SavedFile>(page("rulings.json")).rulings
    expect run_command("add {forms} --type 19 --meaning belt").exit_code == 0
    answers = read_printed_tables(run_command("table vyö").stdout)
    expect answers.get("{forms.cut(' ').0} essive singular") == [expected]
    expect json.decode<SavedFile>(page("rulings.json")).rulings == edited
  })
}

test "two rulings at once are both kept" with scenarios {
  with_tool(() => {
    check_concurrent(
      rule_on_meri,
      "rule veri partitive singular --right verta --wrong vertä",
      reads: ["table meri veri"],
    )
  })
}

test "whatever fails, the rulings are the old ones or the new ones" with scenarios {
  with_tool(() => {
    expect run_command("rule veri partitive singular --right verta --wrong vertä").exit_code == 0
    check_all_or_nothing(rule_on_meri, reads: ["table meri veri"])
  })
}
