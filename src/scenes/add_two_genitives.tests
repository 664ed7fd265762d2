// The command `add`, with two genitives.
import server/scenarios { CommandResult, read_file, run_command }
import ../main { with_tool }
import ./reading { expect_everywhere, read_printed_tables }

fn add_notebook(genitive: Str) -> CommandResult {
  run_command("add vihko '{genitive}' vihkoa vihkoja --type 1 --gradation D --meaning notebook")
}

const notebook_table = """
  vihko (notebook)
               singular            plural
  nominative   vihko               vihot / vihkot
  genitive     vihon / vihkon      vihkojen
  partitive    vihkoa              vihkoja
  inessive     vihossa / vihkossa  vihoissa / vihkoissa
  elative      vihosta / vihkosta  vihoista / vihkoista
  illative     vihkoon             vihkoihin
  adessive     viholla / vihkolla  vihoilla / vihkoilla
  ablative     viholta / vihkolta  vihoilta / vihkoilta
  allative     viholle / vihkolle  vihoille / vihkoille
  essive       vihkona             vihkoina
  translative  vihoksi / vihkoksi  vihoiksi / vihkoiksi

  """

test "with two genitives, vihko has both sets of forms" with scenarios {
  genitive = each("vihon/vihkon", "vihkon/vihon", "vihon / vihkon")
  with_tool(() => {
    expect add_notebook(genitive) == CommandResult { stdout: "Added vihko.\n{notebook_table}" }
    expect_everywhere("vihko", read_printed_tables(notebook_table))
  })
}

const skin_table = """
  nahka (skin)
               singular            plural
  nominative   nahka               nahat / nahkat
  genitive     nahan / nahkan      nahkojen / nahkain†
  partitive    nahkaa              nahkoja
  inessive     nahassa / nahkassa  nahoissa / nahkoissa
  elative      nahasta / nahkasta  nahoista / nahkoista
  illative     nahkaan             nahkoihin
  adessive     nahalla / nahkalla  nahoilla / nahkoilla
  ablative     nahalta / nahkalta  nahoilta / nahkoilta
  allative     nahalle / nahkalle  nahoille / nahkoille
  essive       nahkana             nahkoina
  translative  nahaksi / nahkaksi  nahoiksi / nahkoiksi
  † correct, but rare

  """

test "with two genitives, a rare form that both give is there once" with scenarios {
  with_tool(() => {
    expect run_command(
      "add nahka 'nahkan / nahan' nahkaa nahkoja --type 9 --gradation D --meaning skin"
    ) == CommandResult { stdout: "Added nahka.\n{skin_table}" }
  })
}

test "with two genitives, a form is explained as it is with its own alone" with scenarios {
  with_tool(() => {
    expect add_notebook("vihon").exit_code == 0
    graded = run_command("explain vihko vihoissa")
    expect run_command("add vihko vihkon vihkoa vihkoja --type 1 --meaning notebook").exit_code == 0
    plain = run_command("explain vihko vihkoissa")
    expect graded.stdout.contains("k is lost") and not plain.stdout.contains("gradation")

    expect add_notebook("vihkon/vihon").exit_code == 0 and plain.exit_code == 0
    expect run_command("explain vihko vihoissa") == graded
    expect run_command("explain vihko vihkoissa") == plain
  })
}

test "with two genitives, a name needs a capital in both" with scenarios {
  (genitive, word) =
    each(("Vihon/Vihkon", "Vihko"), ("Vihon/vihkon", "vihko"), ("vihon/Vihkon", "vihko"))
  with_tool(() => {
    added = run_command("add Vihko {genitive} Vihkoa Vihkoja --type 1 --gradation D --meaning a/b")
    expect added.stdout.starts_with("Added {word}.\n{word} (a/b)\n")
  })
}

test "any other use of the slash is quoted, and saves nothing" with scenarios {
  with_tool(() => {
    expect run_command("add vuoka vuoan/vuuan vuokaa vuokia --type 10 --gradation D --meaning dish")
      == CommandResult {
        exit_code: 1,
        stderr: "nouns: can't add vuoka: the rules make the genitive singular vuoan with the "
          + "gradation and vuokan without it (you gave vuoan/vuuan)\n",
      }

    for arguments in [
      "vihko vihon/vihon vihkoa vihkoja --type 1 --gradation D",
      "vihko Vihkon/Vihkon vihkoa vihkoja --type 1 --gradation D",
      "vihko vihon/ vihkoa vihkoja --type 1 --gradation D",
      "vihko /vihon vihkoa vihkoja --type 1 --gradation D",
      "vihko vihon/vihkon/vihon vihkoa vihkoja --type 1 --gradation D",
      "vihko vihkon/vihkon vihkoa vihkoja --type 1",
      "vihko vihon/vihkon vihkoa vihkoja --type 1 --gradation F",
      "vihko/viho vihon vihkoa vihkoja --type 1 --gradation D",
      "vihko vihon vihkoa/vihkoa vihkoja --type 1 --gradation D",
      "vihko vihon vihkoa vihkoja/vihkoja --type 1 --gradation D",
      "vihko vihon vihkoa vihkoja --type 1 --gradation d/",
      "pika+ruoka pikaruoan/pikaruuan pikaruokaa pikaruokia --type 10 --gradation D",
      "susi suden/suten sutta susia --type 27 --gradation F",
      "tehdas tehtaan/tehtaan tehdasta tehtaita --type 41 --gradation F",
    ] {
      given = arguments.words().first_where(word => word.has('/')) else panic("each has one")
      result = run_command("add {arguments} --meaning it")
      expect result.exit_code == 1 and result.stdout == ""
      expect result.stderr.ends_with(" (you gave {given})\n")
    }

    expect read_file("rulings.json") is none
  })
}
