// The command `list`.
import server/scenarios { run_command }
import ../main { with_tool }
import ../old_module { OldModule }
import ./reading { added_rows, squeezed_rows }
import ./samples { ocean, town, town_row, write_nouns }

test "the dictionary is listed" with scenarios {
  with_tool(() => {
    result = run_command("list")
    expect result.exit_code == 0 and result.stdout.lines().size == OldModule.headwords().size
    expect result.stdout.contains("kauppa      shop        type 9, like kala, with gradation B\n")
  })
}

test "the teacher's nouns are listed and compared last, in the order added" with scenarios {
  with_tool(() => {
    write_nouns([ocean, town])
    expect added_rows() == ["valtameri a meaning type 24, like uni, added by you", town_row]
    lines = squeezed_rows(run_command("compare").stdout)
    expect lines[18..] == [
      "valtameri partitive singular valtamerta only the rules awaits a ruling",
      "valtameri partitive singular valtamertä only the old module awaits a ruling",
      "Compared 2156 answers for 98 nouns. Agreed: 2145. Ruled on: 0. Awaiting a ruling: 11.",
    ]
  })
}

test "of two entries for one word, the last counts" with scenarios {
  with_tool(() => {
    write_nouns(["kaupunki x x x 99", "Kaupunki kaupungin kaupunkia kaupunkeja 5 g"])
    expect added_rows() == [town_row]
  })
}
