// The command `explain`.
import server/scenarios { CommandResult, run_command }
import ../main { with_tool }
import ./samples { write_nouns }

const shop_explained = """
  kauppa → kaupan (genitive singular)
    kauppa+singular+genitive  dictionary           The stem is kauppa: type 9, like kala, with gradation B.
    kauppa+n                  endings              The genitive singular ends in -n.
    kaupa+n                   consonant gradation  The syllable is closed, so pp weakens to p.
    kaupan                    spelling             The ending joins the stem.

  """

test "the teacher asks how kauppa becomes kaupan" with scenarios {
  with_tool(() => {
    expect run_command("explain kauppa kaupan") == CommandResult { stdout: shop_explained }
    expect run_command("explain kauppa kauppan")
      == CommandResult { exit_code: 1, stderr: "nouns: the rules don't make kauppan from kauppa\n" }
    expect run_command("explain kaappi kaapin")
      == CommandResult { exit_code: 1, stderr: "nouns: kaappi: unknown noun\n" }
  })
}

test "an explanation that passes through every stage is printed in full" with scenarios {
  with_tool(() => {
    expect run_command("explain pöytä pöydillä").stdout == """
      pöytä → pöydillä (adessive plural)
        pöytä+plural+adessive  dictionary           The stem is pöytä: type 10, like koira, with gradation F.
        pöytä+I+adessive       endings              The plural is marked by I.
        pöytä+IllA             endings              The adessive ends in -llA.
        pöydä+IllA             consonant gradation  The syllable is closed, so t weakens to d.
        pöyd+IllA              plural stems         In this type, a or ä is lost before the plural I.
        pöyd+illA              plural stems         The plural I is i.
        pöyd+illä              vowel harmony        Where no back vowel calls for a, A is ä.
        pöydillä               spelling             The ending joins the stem.

      """
  })
}

const sea_explained = """
  meri → merta (partitive singular)
    mere+singular+partitive  dictionary     The stem is mere: type 24, like uni.
    mere+tA                  endings        After two vowels or a consonant, the partitive ends in -tA.
    mer+tA                   endings        The stem loses its e before -tA and -ten.
    mer+ta                   vowel harmony  Meri and veri take a in the partitive singular, though they have no back vowel.
    merta                    spelling       The ending joins the stem.
  The old module disagrees on the partitive singular, which awaits your ruling.

  """

test "an explanation says when its form isn't in the key" with scenarios {
  with_tool(() => {
    expect run_command("explain meri merta") == CommandResult { stdout: sea_explained }
    _ = run_command("rule meri partitive singular --wrong merta")
    expect run_command("explain meri merta").stdout.ends_with("so it isn't in the key.\n")
  })
}

test "a rare form can be copied from a table, with its mark" with scenarios {
  with_tool(() => {
    expect run_command("explain kauppa kauppain†") == run_command("explain kauppa kauppain")
    expect run_command("rule omena partitive plural --right omenoja†").stdout
      == "omena partitive plural: the key has omenoita / omenia / omenoja†\n"
  })
}

test "a compound is explained as a whole word" with scenarios {
  with_tool(() => {
    write_nouns(["linja-auto linja-auton linja-autoa linja-autoja 1"])
    expect run_command("explain linja-auto linja-autoa").stdout == """
      linja-auto → linja-autoa (partitive singular)
        linja-auto+singular+partitive  dictionary     The stem is linja-auto: type 1, like valo.
        linja-auto+A                   endings        After one vowel, the partitive ends in -A.
        linja-auto+a                   vowel harmony  After a back vowel (a, o or u), A is a.
        linja-autoa                    spelling       The ending joins the stem.

      """
  })
}

test "the illative in -hVn is explained by the noun's type, however long the word" with scenarios {
  with_tool(() => {
    write_nouns(["perjantai perjantain perjantaita perjantaita 18"])
    expect run_command("explain perjantai perjantaihin").stdout == """
      perjantai → perjantaihin (illative singular)
        perjantai+singular+illative  dictionary     The stem is perjantai: type 18, like maa.
        perjantai+hVn                endings        In this type, the illative ends in -hVn.
        perjantai+hin                vowel harmony  V repeats the stem's last vowel.
        perjantaihin                 spelling       The ending joins the stem.

      perjantai → perjantaihin (illative plural)
        perjantai+plural+illative  dictionary    The stem is perjantai: type 18, like maa.
        perjantai+IHin             endings       The illative plural ends in -IHin.
        perjanta+IHin              plural stems  A diphthong loses its i before the plural I.
        perjanta+Ihin              plural stems  After two vowels, H is h.
        perjanta+ihin              plural stems  The plural I is i.
        perjantaihin               spelling      The ending joins the stem.

      """
    expect run_command("explain tie tiehen").stdout.contains("In this type, the illative ends in")
  })
}
