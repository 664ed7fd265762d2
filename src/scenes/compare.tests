// The command `compare`.
import server/scenarios { CommandResult, run_command }
import ../main { with_tool }
import ./reading { squeezed_rows }
import ./samples { rule_on_meri, strike_kauppain, supply_vuonna }

test "the comparison lists each disputed form" with scenarios {
  with_tool(() => {
    result = run_command("compare")
    lines = squeezed_rows(result.stdout)
    expect result.exit_code == 1 and lines.size == 19
    expect lines[0] == "meri partitive singular merta only the rules awaits a ruling"
    expect lines[1] == "meri partitive singular mertä only the old module awaits a ruling"
    expect lines[18]
      == "Compared 2112 answers for 96 nouns. Agreed: 2102. Ruled on: 0. Awaiting a ruling: 10."
  })
}

test "the comparison shows each ruling" with scenarios {
  with_tool(() => {
    expect run_command("{rule_on_meri} --rulings mine.json").exit_code == 0
    lines = run_command("compare --rulings mine.json").stdout.lines().map(line => "{line}")
    expect lines[0].ends_with("ruled right") and lines[1].ends_with("ruled wrong")
    expect lines[18].ends_with("Agreed: 2102. Ruled on: 1. Awaiting a ruling: 9.")
  })
}

test "the comparison passes once every dispute is ruled on" with scenarios {
  with_tool(() => {
    for line in run_command("compare").stdout.lines().filter(each => each.contains("only the")) {
      [noun, case, number, form, _, _, side, ..] = line.words().list() else panic("a row has these")
      verdict = if side == "rules" { "right" } else { "wrong" }
      typed = form.replace("'", "’")
      expect run_command("rule {noun} {case} {number} --{verdict} {typed}").exit_code == 0
    }

    result = run_command("compare")
    expect result.exit_code == 0
      and result.stdout.ends_with("Ruled on: 10. Awaiting a ruling: 0.\n")
    expect run_command("table omena").stdout.contains("omenoita / omenia / omenoja†\n")

    // An answer with no form left is no open dispute.
    expect run_command("rule talo genitive singular --overrule --wrong talon").exit_code == 0
    overruled = run_command("compare")
    expect overruled.exit_code == 0
      and overruled.stdout.ends_with("Agreed: 2101. Ruled on: 11. Awaiting a ruling: 0.\n")
  })
}

const overruled_comparison = """
  kauppa genitive plural    kauppain  both sides           ruled wrong
  meri partitive singular   merta     only the rules       awaits a ruling
  meri partitive singular   mertä     only the old module  awaits a ruling
  omena genitive plural     omenojen  only the rules       awaits a ruling
  omena partitive plural    omenoja   only the rules       awaits a ruling
  reikä inessive plural     rei'issä  only the rules       awaits a ruling
  reikä inessive plural     reiissä   only the old module  awaits a ruling
  reikä elative plural      rei'istä  only the rules       awaits a ruling
  reikä elative plural      reiistä   only the old module  awaits a ruling
  reikä adessive plural     rei'illä  only the rules       awaits a ruling
  reikä adessive plural     reiillä   only the old module  awaits a ruling
  reikä ablative plural     rei'iltä  only the rules       awaits a ruling
  reikä ablative plural     reiiltä   only the old module  awaits a ruling
  reikä allative plural     rei'ille  only the rules       awaits a ruling
  reikä allative plural     reiille   only the old module  awaits a ruling
  reikä translative plural  rei'iksi  only the rules       awaits a ruling
  reikä translative plural  reiiksi   only the old module  awaits a ruling
  veri partitive singular   verta     only the rules       awaits a ruling
  veri partitive singular   vertä     only the old module  awaits a ruling
  vuosi essive singular     vuonna    neither side         ruled right
  Compared 2112 answers for 96 nouns. Agreed: 2100. Ruled on: 2. Awaiting a ruling: 10.

  """

test "the comparison lists the forms that were overruled" with scenarios {
  with_tool(() => {
    expect run_command(supply_vuonna).exit_code == 0 and run_command(strike_kauppain).exit_code == 0
    expect run_command("compare") == CommandResult { exit_code: 1, stdout: overruled_comparison }
  })
}

test "they follow the disputed ones, once each, in the order first ruled on" with scenarios {
  with_tool(() => {
    for verdict in ["right omenin", "wrong omenien", "right omenaen", "wrong omenin"] {
      expect run_command("rule omena genitive plural --overrule --{verdict}").exit_code == 0
    }

    lines = squeezed_rows(run_command("compare").stdout)
    expect lines.filter(line => line.starts_with("omena genitive plural")) == [
      "omena genitive plural omenojen only the rules awaits a ruling",
      "omena genitive plural omenin neither side ruled wrong",
      "omena genitive plural omenien both sides ruled wrong",
      "omena genitive plural omenaen neither side ruled right",
    ]

    // The answer has rulings, but its dispute is still open.
    expect lines[21].ends_with("Agreed: 2102. Ruled on: 0. Awaiting a ruling: 10.")
  })
}
