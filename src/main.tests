// These tests run the real main, with the real Python, on a simulated machine.
import server/scenarios { CommandResult, run_command, write_file }

fn with_tool(scene: fn()) { scenarios.run(main, autostart: false, scene) }

const shop_table = """
  kauppa (shop)
               singular  plural
  nominative   kauppa    kaupat
  genitive     kaupan    kauppojen / kauppain†
  partitive    kauppaa   kauppoja
  inessive     kaupassa  kaupoissa
  elative      kaupasta  kaupoista
  illative     kauppaan  kauppoihin
  adessive     kaupalla  kaupoilla
  ablative     kaupalta  kaupoilta
  allative     kaupalle  kaupoille
  essive       kauppana  kauppoina
  translative  kaupaksi  kaupoiksi
  † correct, but rare

  """

test "a noun's table is printed once, however it's typed" with scenarios {
  with_tool(() => {
    expect run_command("table kauppa Kauppa") == CommandResult { stdout: shop_table }
  })
}

test "an unknown noun is reported, and the others go on" with scenarios {
  with_tool(() => {
    expect run_command("table kaupunki kauppa kaupan") == CommandResult {
      exit_code: 1,
      stdout: shop_table,
      stderr: "nouns: kaupunki: unknown noun\nnouns: kaupan: unknown noun\n",
    }
  })
}

test "a table shows neither side of a dispute" with scenarios {
  with_tool(() => {
    printed = run_command("table meri").stdout
    expect printed.contains("partitive    (awaits a ruling)  meriä\n")
    expect not printed.contains("merta") and not printed.contains("mertä")
  })
}

test "the dictionary is listed" with scenarios {
  with_tool(() => {
    result = run_command("list")
    expect result.exit_code == 0 and result.stdout.lines().size == OldModule.headwords().size
    expect result.stdout.contains("kauppa      shop        type 9, like kala, with gradation B\n")
  })
}

test "damaged rulings stop the run" with scenarios {
  with_tool(() => {
    write_file("rulings.json", "[")
    result = run_command("table kauppa")
    expect result.exit_code == 2 and result.stdout == ""
    expect result.stderr.starts_with("nouns: can't read the rulings: ")
  })
}
