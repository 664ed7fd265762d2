// The expected forms were written by hand, and don't come from the rules or the old module.
import ./slots { Case, Number }

fn forms(word: Str, number: Number, cases: [Case]) -> Text {
  paradigm = Paradigm.of(Noun.find(word))
  cases.map(case => paradigm.forms(Slot { case, number }).join("/")).join(" ")
}

test "kauppa has every case in the singular" {
  expect forms("kauppa", :singular, Case.all)
    == "kauppa kaupan kauppaa kaupassa kaupasta kauppaan kaupalla kaupalta kaupalle kauppana kaupaksi"
}

test "each type and each gradation has its singular" {
  for expected in [
    "talo talon taloa taloon talona",
    "palvelu palvelun palvelua palveluun palveluna",
    "keittiö keittiön keittiötä keittiöön keittiönä",
    "pankki pankin pankkia pankkiin pankkina",
    "paperi paperin paperia paperiin paperina",
    "joki joen jokea jokeen jokena",
    "jälki jäljen jälkeä jälkeen jälkenä",
    "tyttö tytön tyttöä tyttöön tyttönä",
    "leipä leivän leipää leipään leipänä",
    "pöytä pöydän pöytää pöytään pöytänä",
    "sänky sängyn sänkyä sänkyyn sänkynä",
    "kampa kamman kampaa kampaan kampana",
    "silta sillan siltaa siltaan siltana",
    "lintu linnun lintua lintuun lintuna",
    "parta parran partaa partaan partana",
    "puku puvun pukua pukuun pukuna",
    "aika ajan aikaa aikaan aikana",
    "poika pojan poikaa poikaan poikana",
    "ruoka ruoan/ruuan ruokaa ruokaan ruokana",
    "omena omenan omenaa omenaan omenana",
    "tekijä tekijän tekijää tekijään tekijänä",
    "pää pään päätä päähän päänä",
    "tie tien tietä tiehen tienä",
    "uni unen unta uneen unena",
    "meri meren merta mereen merenä",
    "kieli kielen kieltä kieleen kielenä",
    "käsi käden kättä käteen kätenä",
    "soitin soittimen soitinta soittimeen soittimena",
    "nainen naisen naista naiseen naisena",
    "kysymys kysymyksen kysymystä kysymykseen kysymyksenä",
    "hammas hampaan hammasta hampaaseen hampaana",
    "sade sateen sadetta sateeseen sateena",
    "koe kokeen koetta kokeeseen kokeena",
  ] {
    word = expected.cut(' ').0
    expect forms(word, :singular, [:nominative, :genitive, :partitive, :illative, :essive])
      == expected
  }
}
