// The command `table`.
import server/scenarios { CommandResult, read_file, run_command }
import ../main { with_tool }
import ./samples { add_month, shop_table, strike_hampaisiin }

test "a noun's table is printed once, however it's typed" with scenarios {
  with_tool(() => {
    expect run_command("table kauppa Kauppa") == CommandResult { stdout: shop_table }
  })
}

test "an unknown noun is reported, and the others go on" with scenarios {
  with_tool(() => {
    expect run_command("table kaupunki kauppa kaupan") == CommandResult {
      exit_code: 1,
      stdout: shop_table,
      stderr: "nouns: kaupunki: unknown noun\nnouns: kaupan: unknown noun\n",
    }
  })
}

test "a table shows neither side of a dispute" with scenarios {
  with_tool(() => {
    printed = run_command("table meri").stdout
    expect printed.contains("partitive    (awaits a ruling)  meriä\n")
    expect not printed.contains("merta") and not printed.contains("mertä")
  })
}

const common_tables = """
  kauppa (shop)
               singular  plural
  nominative   kauppa    kaupat
  genitive     kaupan    kauppojen
  partitive    kauppaa   kauppoja
  inessive     kaupassa  kaupoissa
  elative      kaupasta  kaupoista
  illative     kauppaan  kauppoihin
  adessive     kaupalla  kaupoilla
  ablative     kaupalta  kaupoilta
  allative     kaupalle  kaupoille
  essive       kauppana  kauppoina
  translative  kaupaksi  kaupoiksi

  hammas (tooth)
               singular    plural
  nominative   hammas      hampaat
  genitive     hampaan     hampaiden / hampaitten
  partitive    hammasta    hampaita
  inessive     hampaassa   hampaissa
  elative      hampaasta   hampaista
  illative     hampaaseen  hampaisiin
  adessive     hampaalla   hampailla
  ablative     hampaalta   hampailta
  allative     hampaalle   hampaille
  essive       hampaana    hampaina
  translative  hampaaksi   hampaiksi

  """

const tooth_table = """
  hammas (tooth)
               singular    plural
  nominative   hammas      hampaat
  genitive     hampaan     hampaiden / hampaitten / hammasten†
  partitive    hammasta    hampaita
  inessive     hampaassa   hampaissa
  elative      hampaasta   hampaista
  illative     hampaaseen  hampaisiin / hampaihin†
  adessive     hampaalla   hampailla
  ablative     hampaalta   hampailta
  allative     hampaalle   hampaille
  essive       hampaana    hampaina
  translative  hampaaksi   hampaiksi
  † correct, but rare

  """

test "the rare forms are left out of the tables, for that run alone" with scenarios {
  with_tool(() => {
    expect run_command("table kauppa hammas --no-rare") == CommandResult { stdout: common_tables }
    expect read_file("rulings.json") is none
    expect run_command("table hammas") == CommandResult { stdout: tooth_table }
  })
}

const sea_table = """
  meri (sea)
               singular           plural
  nominative   meri               meret
  genitive     meren              merten / merien
  partitive    (awaits a ruling)  meriä
  inessive     meressä            merissä
  elative      merestä            meristä
  illative     mereen             meriin
  adessive     merellä            merillä
  ablative     mereltä            meriltä
  allative     merelle            merille
  essive       merenä             merinä
  translative  mereksi            meriksi

  """

test "a dispute holds its answer back, even if it's over a rare form" with scenarios {
  with_tool(() => {
    expect run_command("table meri --no-rare") == CommandResult { stdout: sea_table }
    expect run_command("table omena --no-rare").stdout.count("(awaits a ruling)") == 2
  })
}

const struck_tooth_table = """
  hammas (tooth)
               singular    plural
  nominative   hammas      hampaat
  genitive     hampaan     hampaiden / hampaitten
  partitive    hammasta    hampaita
  inessive     hampaassa   hampaissa
  elative      hampaasta   hampaista
  illative     hampaaseen  hampaihin†
  adessive     hampaalla   hampailla
  ablative     hampaalta   hampailta
  allative     hampaalle   hampaille
  essive       hampaana    hampaina
  translative  hampaaksi   hampaiksi
  † correct, but rare

  """

test "an answer with only rare forms keeps them, and its table keeps the note" with scenarios {
  with_tool(() => {
    expect run_command(strike_hampaisiin).exit_code == 0
    expect run_command("table hammas --no-rare") == CommandResult { stdout: struck_tooth_table }
  })
}

test "an added noun's rare forms are left out too" with scenarios {
  with_tool(() => {
    expect run_command(add_month).exit_code == 0
    expect run_command("table kuukausi --no-rare").stdout == """
      kuukausi (month)
                   singular     plural
      nominative   kuukausi     kuukaudet
      genitive     kuukauden    kuukausien
      partitive    kuukautta    kuukausia
      inessive     kuukaudessa  kuukausissa
      elative      kuukaudesta  kuukausista
      illative     kuukauteen   kuukausiin
      adessive     kuukaudella  kuukausilla
      ablative     kuukaudelta  kuukausilta
      allative     kuukaudelle  kuukausille
      essive       kuukautena   kuukausina
      translative  kuukaudeksi  kuukausiksi

      """
  })
}
