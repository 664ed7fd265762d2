// These tests run the real main, with the real Python, on a simulated machine. They're about what
// several commands share, and each command's own are in scenes/.
import server/scenarios { CommandResult, read_file, run_command, write_file }
import ./scenes/reading { added_rows }
import ./scenes/samples { add_town, rule_on_meri, shop_table, town, town_row, write_nouns }

// The tests in scenes/ use this too.
pub fn with_tool(scene: fn()) { scenarios.run(main, autostart: false, scene) }

test "damaged rulings stop the run" with scenarios {
  command = each(
    "list",
    "table kauppa",
    "sheets kauppa",
    "explain kauppa kaupan",
    "compare",
    rule_on_meri,
    add_town,
    "remove kaupunki",
  )
  damaged = each("[", `{"rulings": [`)
  with_tool(() => {
    write_file("rulings.json", damaged)
    result = run_command(command)
    expect result.exit_code == 2 and result.stdout == ""
    expect result.stderr.starts_with("nouns: can't read the rulings: ")
    expect read_file("rulings.json") == damaged and read_file("sheets/key.html") is none
  })
}

test "a slip in the name of the rulings file stops the run" with scenarios {
  command = each(
    "list",
    "remove kaupunki",
    "table meri mari",
    "sheets vuosi kauppa",
    "explain kauppa kaupan",
    "compare",
  )
  file = each("rulngs.json", "rulings.json", "week2/rulings.json")
  with_tool(() => {
    expect run_command("--rulings {file} {command}") == CommandResult {
      exit_code: 2,
      stderr: "nouns: can't read the rulings: \"{file}\": no such file or folder\n",
    }

    expect read_file(file) is none and read_file("sheets/tables.html") is none
  })
}

test "a faulty entry of the teacher's is reported, and the others go on" with scenarios {
  stderr = "nouns: kana: faulty entry that you added: the rules make the partitive plural kania, not kanoja\n"
  with_tool(() => {
    write_nouns(["kana kanan kanaa kanoja 10", town])
    expect added_rows() == [town_row]
    expect run_command("table kana kauppa")
      == CommandResult { exit_code: 1, stdout: shop_table, stderr }
    for command in [
      "list",
      "compare",
      "table kana",
      "sheets kana kaupunki",
      "explain kana kanan",
      "rule kana genitive singular --overrule --right kanan",
    ] {
      result = run_command(command)
      expect result.exit_code == 1 and result.stderr == stderr
    }
  })
}

test "an entry for a word that the old module has gained is passed over" with scenarios {
  entry = each("kauppa kaupan kauppaa kauppia 10 B", "kaup+pa x x x 99")
  commands = ["list", "compare", "table kauppa"]
  with_tool(() => {
    before = commands.map(command => run_command(command))
    write_nouns([entry])
    expect commands.map(command => run_command(command)) == before
  })
}

test "other commands refuse --no-rare" with scenarios {
  command = each("list", "compare", "explain kauppa kaupan", rule_on_meri, add_town, "remove kana")
  with_tool(() => {
    result = run_command("{command} --no-rare")
    expect result.exit_code == 2 and result.stdout == ""
    expect result.stderr.contains("unknown option") and result.stderr.contains("--no-rare")
    expect read_file("rulings.json") is none
  })
}
