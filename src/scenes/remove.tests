// The command `remove`.
import json
import server/scenarios {
  CommandResult, check_all_or_nothing, check_concurrent, read_file, run_command,
}
import ../fakes { added_noun }
import ../main { with_tool }
import ../teacher_file { SavedFile }
import ./reading { added_rows, page }
import ./samples {
  add_factory, add_ocean, add_railway, add_town, ocean, rule_on_meri, town, write_nouns,
}

const comparison_with_ocean = """
  meri partitive singular       merta       only the rules       ruled right
  meri partitive singular       mertä       only the old module  ruled wrong
  omena genitive plural         omenojen    only the rules       awaits a ruling
  omena partitive plural        omenoja     only the rules       awaits a ruling
  reikä inessive plural         rei'issä    only the rules       awaits a ruling
  reikä inessive plural         reiissä     only the old module  awaits a ruling
  reikä elative plural          rei'istä    only the rules       awaits a ruling
  reikä elative plural          reiistä     only the old module  awaits a ruling
  reikä adessive plural         rei'illä    only the rules       awaits a ruling
  reikä adessive plural         reiillä     only the old module  awaits a ruling
  reikä ablative plural         rei'iltä    only the rules       awaits a ruling
  reikä ablative plural         reiiltä     only the old module  awaits a ruling
  reikä allative plural         rei'ille    only the rules       awaits a ruling
  reikä allative plural         reiille     only the old module  awaits a ruling
  reikä translative plural      rei'iksi    only the rules       awaits a ruling
  reikä translative plural      reiiksi     only the old module  awaits a ruling
  veri partitive singular       verta       only the rules       awaits a ruling
  veri partitive singular       vertä       only the old module  awaits a ruling
  valtameri partitive singular  valtamerta  only the rules       awaits a ruling
  valtameri partitive singular  valtamertä  only the old module  awaits a ruling
  Compared 2178 answers for 99 nouns. Agreed: 2167. Ruled on: 1. Awaiting a ruling: 10.

  """

test "a removed noun is unknown again, and the others go on" with scenarios {
  with_tool(() => {
    for command in [rule_on_meri, add_town, add_railway, add_ocean, add_factory] {
      expect run_command(command).exit_code == 0
    }

    expect run_command("remove Kaupunki") == CommandResult { stdout: "Removed kaupunki.\n" }
    expect run_command("sheets kaupunki rautatie valtameri tehdas meri") == CommandResult {
      exit_code: 1,
      stdout: "Left out: valtameri partitive singular (awaits a ruling)\n"
        + "Wrote tables.html, exercises.html and key.html: 4 nouns, 16 exercises.\n",
      stderr: "nouns: kaupunki: unknown noun\n",
    }

    expect run_command("compare") == CommandResult { exit_code: 1, stdout: comparison_with_ocean }
    expect run_command(add_town).stdout.starts_with("Added")
    expect added_rows().map(row => "{row.cut(' ').0}")
      == ["rautatie", "valtameri", "tehdas", "kaupunki"]
  })
}

test "only a noun that was added can be removed" with scenarios {
  has_file = each(false, true)
  with_tool(() => {
    if has_file { write_nouns([ocean]) }
    saved = read_file("rulings.json")
    for word in ["meri", "kaupunki", "valta+meri"] {
      expect run_command("remove {word}")
        == CommandResult { exit_code: 1, stderr: "nouns: {word}: you haven't added this noun\n" }
    }

    expect read_file("rulings.json") == saved
  })
}

test "an entry that's faulty, doubled or passed over can be removed" with scenarios {
  with_tool(() => {
    write_nouns([
      "Kana x x x 99",
      "++k2 x x x 1",
      town,
      "ka+na x x x 9",
      "kala kalan kalaa kaloja 9",
    ])
    for word in ["kana", "k2", "kala"] {
      expect run_command("remove {word}") == CommandResult { stdout: "Removed {word}.\n" }
    }

    expect json.decode<SavedFile>(page("rulings.json")).nouns == [added_noun(town)]
    expect run_command("table kala").exit_code == 0
  })
}

test "rulings outlast replacing or removing their noun" with scenarios {
  with_tool(() => {
    expect run_command(add_ocean).exit_code == 0
    ruling = "rule valtameri partitive singular --right valtamerta --wrong valtamertä"
    expect run_command(ruling).exit_code == 0
    settled = run_command("table valtameri").stdout
    expect settled.contains("valtamerta")
    expect run_command(add_ocean).stdout == "Replaced valtameri.\n{settled}"
    expect run_command("remove valtameri").exit_code == 0
    expect not run_command("compare").stdout.contains("valtameri")
    expect run_command(add_ocean).stdout == "Added valtameri.\n{settled}"
  })
}

test "a noun that's removed during another change loses nothing else" with scenarios {
  other = each(rule_on_meri, add_railway, add_town, "remove kaupunki", "remove valtameri")
  commands = each(["remove kaupunki", other], [other, "remove kaupunki"])
  with_tool(() => {
    write_nouns([town, ocean])
    check_concurrent(commands[0], commands[1])
  })
}

test "whatever fails, a noun is removed or the file is as it was" with scenarios {
  set_time_limit(120s)
  with_tool(() => {
    for command in [rule_on_meri, add_town, add_ocean] {
      expect run_command(command).exit_code == 0
    }

    check_all_or_nothing("remove kaupunki", reads: ["table meri valtameri kaupunki"])
  })
}
