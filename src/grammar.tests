// The expected forms were written by hand, and don't come from the rules or the old module.
import ./entry_checks
import ./fakes { added_noun }
import ./nouns { dictionary_noun }
import ./old_module { Entry, OldModule }
import ./rewrite { Rewrite }
import ./rewrite_model { rewritten }
import ./slots { Case, Number }
import ./spelling

fn marked(form: Form) -> Text {
  if form.is_rare { "{form.text}†" } else { form.text }
}

// The dictionary has no nouns like these, so they're added.
const unlisted_nouns = """
  päärynä päärynän päärynää päärynöitä 11
  kerroin kertoimen kerrointa kertoimia 33 K
  oboe oboen oboeta oboeita 3
  uros uroon urosta uroita 41
  ruis rukiin ruista rukiita 41 D
  ori oriin oritta oriita 48
  idea idean ideaa ideoita 12
  tee teen teetä teitä 18
  voi voin voita voita 18
  täi täin täitä täitä 18
  pii piin piitä piitä 18
  """

fn find(word: Str) -> Paradigm {
  entry_checks.look_up(word, unlisted_nouns.lines().map(line => added_noun(line)))
}

fn forms(word: Str, number: Number, cases: [Case]) -> Text {
  paradigm = find(word)
  cases
    .map(case => paradigm.forms(Slot { case, number }).map(form => marked(form)).join("/"))
    .join(" ")
}

test "kauppa has every case in the singular" {
  expect forms("kauppa", :singular, Case.all)
    == "kauppa kaupan kauppaa kaupassa kaupasta kauppaan kaupalla kaupalta kaupalle kauppana kaupaksi"
}

test "each type and each gradation has its singular" {
  for expected in [
    "talo talon taloa taloon talona",
    "palvelu palvelun palvelua palveluun palveluna",
    "keittiö keittiön keittiötä keittiöön keittiönä",
    "pankki pankin pankkia pankkiin pankkina",
    "paperi paperin paperia paperiin paperina",
    "joki joen jokea jokeen jokena",
    "jälki jäljen jälkeä jälkeen jälkenä",
    "tyttö tytön tyttöä tyttöön tyttönä",
    "leipä leivän leipää leipään leipänä",
    "pöytä pöydän pöytää pöytään pöytänä",
    "sänky sängyn sänkyä sänkyyn sänkynä",
    "kampa kamman kampaa kampaan kampana",
    "silta sillan siltaa siltaan siltana",
    "lintu linnun lintua lintuun lintuna",
    "parta parran partaa partaan partana",
    "puku puvun pukua pukuun pukuna",
    "aika ajan aikaa aikaan aikana",
    "poika pojan poikaa poikaan poikana",
    "ruoka ruoan/ruuan ruokaa ruokaan ruokana",
    "omena omenan omenaa omenaan omenana",
    "tekijä tekijän tekijää tekijään tekijänä",
    "pää pään päätä päähän päänä",
    "tee teen teetä teehen teenä",
    "voi voin voita voihin voina",
    "tie tien tietä tiehen tienä",
    "uni unen unta uneen unena",
    "meri meren merta mereen merenä",
    "kieli kielen kieltä kieleen kielenä",
    "käsi käden kättä käteen kätenä",
    "soitin soittimen soitinta soittimeen soittimena",
    "nainen naisen naista naiseen naisena",
    "kysymys kysymyksen kysymystä kysymykseen kysymyksenä",
    "hammas hampaan hammasta hampaaseen hampaana",
    "sade sateen sadetta sateeseen sateena",
    "koe kokeen koetta kokeeseen kokeena",
    "kerroin kertoimen kerrointa kertoimeen kertoimena",
    "oboe oboen oboeta oboeen oboena",
    "uros uroon urosta urooseen uroona",
    "ruis rukiin ruista rukiiseen rukiina",
    "ori oriin oritta oriiseen oriina",
  ] {
    word = expected.cut(' ').0
    expect forms(word, :singular, [:nominative, :genitive, :partitive, :illative, :essive])
      == expected
  }
}

test "kauppa has every case in the plural" {
  expect forms("kauppa", :plural, Case.all[..6])
    == "kaupat kauppojen/kauppain† kauppoja kaupoissa kaupoista kauppoihin"
  expect forms("kauppa", :plural, Case.all[6..])
    == "kaupoilla kaupoilta kaupoille kauppoina kaupoiksi"
}

test "each type has its plural, with every variant" {
  for (word, expected) in [
    ("katu", "katujen katuja katuihin kaduissa"),
    ("puhelu", "puhelujen/puheluiden/puheluitten puheluja/puheluita puheluihin puheluissa"),
    ("museo", "museoiden/museoitten museoita museoihin museoissa"),
    ("äiti", "äitien äitejä äiteihin äideissä"),
    ("paperi", "paperien/papereiden/papereitten papereja/papereita papereihin papereissa"),
    ("mäki", "mäkien mäkiä mäkiin mäissä"),
    ("aika", "aikojen/aikain† aikoja aikoihin ajoissa"),
    ("poika", "poikien/poikain† poikia poikiin pojissa"),
    ("reikä", "reikien/reikäin† reikiä reikiin rei'issä"),
    ("ruoka", "ruokien/ruokain† ruokia ruokiin ruoissa/ruuissa"),
    ("tekijä", "tekijöiden/tekijöitten/tekijäin† tekijöitä tekijöihin tekijöissä"),
    ("puu", "puiden/puitten puita puihin puissa"),
    ("tee", "teiden/teitten teitä teihin teissä"),
    ("voi", "voiden/voitten voita voihin voissa"),
    ("täi", "täiden/täitten täitä täihin täissä"),
    ("pii", "piiden/piitten piitä piihin piissä"),
    ("yö", "öiden/öitten öitä öihin öissä"),
    ("tie", "teiden/teitten teitä teihin teissä"),
    ("meri", "merten/merien meriä meriin merissä"),
    ("saari", "saarten/saarien saaria saariin saarissa"),
    ("käsi", "käsien/kätten† käsiä käsiin käsissä"),
    ("soitin", "soitinten/soittimien soittimia soittimiin soittimissa"),
    ("nainen", "naisten/naisien naisia naisiin naisissa"),
    ("jänis", "jänisten/jäniksien jäniksiä jäniksiin jäniksissä"),
    ("opas", "oppaiden/oppaitten/opasten† oppaita oppaisiin/oppaihin† oppaissa"),
    ("liike", "liikkeiden/liikkeitten liikkeitä liikkeisiin/liikkeihin liikkeissä"),
    ("oboe", "oboeiden/oboeitten oboeita oboeihin oboeissa"),
    ("uros", "uroiden/uroitten/urosten† uroita uroisiin/uroihin† uroissa"),
    ("ori", "oriiden/oriitten oriita oriisiin/oriihin oriissa"),
  ] {
    expect forms(word, :plural, [:genitive, :partitive, :illative, :inessive]) == expected
  }
}

test "omena has two plural stems" {
  expect forms("omena", :plural, [:genitive]) == "omenoiden/omenoitten/omenien/omenojen†/omenain†"
  expect forms("omena", :plural, [:partitive, :illative, :inessive])
    == "omenoita/omenia/omenoja† omeniin/omenoihin omenissa/omenoissa"
}

test "every slot of every noun has forms, in plain letters and with no repeats" {
  for word in OldModule.headwords() {
    paradigm = Paradigm.of(dictionary_noun(word))
    for slot in Slot.all() {
      texts = paradigm.forms(slot).map(form => form.text)
      expect texts.size > 0 and Set.of(texts).size == texts.size
      expect texts.all(text => text.chars.all(letter => "'{spelling.letters}".chars.has(letter)))
    }
  }
}

fn steps(word: Str, case: Case, number: Number, form: Str) -> Text? {
  derivation = try derive(dictionary_noun(word), Slot { case, number }, form)
  derivation.changes.map(change => change.result).join(" ")
}

test "a derivation has each change in turn" {
  expect steps("kauppa", :genitive, :singular, "kaupan") == "kauppa+n kaupa+n kaupan"
  expect steps("kauppa", :inessive, :plural, "kaupoissa")
    == "kauppa+I+inessive kauppa+IssA kaupa+IssA kaupo+IssA kaupo+issA kaupo+issa kaupoissa"
  expect steps("käsi", :nominative, :singular, "käsi") == "käte käti käsi"
  expect steps("kauppa", :genitive, :singular, "kauppan") is none
}

test "a derivation follows the variant that was asked for" {
  expect steps("ruoka", :genitive, :singular, "ruoan") == "ruoka+n ruo°a+n ruo°an ruoan"
  expect steps("ruoka", :genitive, :singular, "ruuan") == "ruoka+n ruo°a+n ruu°a+n ruu°an ruuan"
}

test "a compound's derivation has the whole word at every step" {
  noun = Noun.of_added(added_noun("koulu+poika koulupojan koulupoikaa koulupoikia 10 D"))
  genitive = Slot { case: :genitive, number: :singular }
  derivation = derive(noun, genitive, "koulupojan") else panic("the rules make it")
  expect derivation.start == "koulupoika+singular+genitive"
  expect derivation.changes.map(change => change.result)
    == ["koulupoika+n", "koulupoja+n", "koulupojan"]
  expect derive(noun, genitive, "pojan") is none
}

test "the rules in turn reach every form that their composition gives" {
  set_time_limit(120s)
  for word in OldModule.headwords() {
    paradigm = Paradigm.of(dictionary_noun(word))
    for slot in Slot.all() {
      for form in paradigm.forms(slot) {
        last = derive(paradigm.noun, slot, form.text)?.changes.last()?.result
        expect last == marked(form)
      }
    }
  }
}

// What follows is a model of `derive`. It shares only the parsing of each rewrite with the program.
data ModelRule { stage: Text, reason: Text, rewrites: List<Rewrite> = [] }
data ModelGrammar { alphabet: List<Text>, rules: List<ModelRule> }
data ModelPath { symbols: List<u8>, steps: Derivation }

// Each rewrite gets the reason and the stage that are written above it in finnish.rules.
fn ModelGrammar.read() -> ModelGrammar {
  parsed = notation.parse(source)
  var unused = parsed.stages.flat_map(each => each.rules).flat_map(rule => rule.rewrites)
  var rules = List<ModelRule>(), stage = ""
  for line in source.lines() {
    if line.strip_prefix("stage ") is some(name) {
      stage = name
    } else if line.strip_prefix("rule ") is some(reason) {
      rules.push(ModelRule { stage, reason })
    } else if line.contains("->") and not line.trim().starts_with("//") {
      rules[rules.size - 1].rewrites.push(unused.remove(0))
    }
  }

  ModelGrammar { alphabet: parsed.alphabet, rules }
}

fn ModelGrammar.input(self, noun: Noun, slot: Slot) -> List<u8> {
  var spaced = "#"
  for at, letter in noun.stem.char_list() {
    if noun.alternation is some(marked) and marked.at == at {
      spaced.add(" <{marked.gradation.letter}>")
    }

    spaced.add(" {letter}")
  }

  spaced.add(" <{noun.kind.model}> <{slot.number.name}> <{slot.case.name}> #")
  spaced.words().map(name => u8(@alphabet.find(name) else panic("it's declared")))
}

// A reader sees the stem, the ending so far, and the number and case that are still to be spelled.
fn ModelGrammar.visible(self, symbols: [u8], noun: Noun) -> Text {
  var text = symbols.map(each => @alphabet[each]).join("").replace("#", "")
  if noun.alternation is some(marked) { text = text.replace("<{marked.gradation.letter}>", "") }
  spaced = text.replace("<{noun.kind.model}>", " ").replace("<", " ").replace(">", " ")
  spaced.words().list().join("+")
}

// Returns every way through the rules.
fn ModelGrammar.paths(self, noun: Noun, slot: Slot) -> List<ModelPath> {
  input = @input(noun, slot)
  steps = Derivation { alternation: noun.alternation, start: @visible(input, noun), changes: [] }
  var paths: List<ModelPath> = [ModelPath { symbols: input, steps }]
  for rule in @rules { paths = paths.flat_map(path => @extend(path, rule, noun)) }
  paths
}

fn ModelGrammar.extend(self, path: ModelPath, rule: ModelRule, noun: Noun) -> List<ModelPath> {
  var outputs: List<List<u8>> = [path.symbols]
  for each in rule.rewrites {
    outputs = outputs.flat_map(output => rewritten(each, output).keys())
  }

  if outputs == [path.symbols] { return [path] }

  outputs.map(symbols => {
    var steps = copy path.steps
    result = @visible(symbols, noun)
    if result != @visible(path.symbols, noun) {
      steps.changes.push(Change { result, stage: rule.stage, reason: rule.reason })
    }

    ModelPath { symbols, steps }
  })
}

test "every form, and every step of its explanation, is what searching and replacing gives" {
  set_time_limit(120s)
  model = ModelGrammar.read()
  for word in OldModule.headwords() {
    paradigm = Paradigm.of(dictionary_noun(word))
    for slot in Slot.all() {
      expected = model.paths(paradigm.noun, slot)
      made = paradigm.forms(slot)
      expect made.size == expected.size
      for path in expected {
        spelled = model.visible(path.symbols, paradigm.noun)
        expect made.any(form => marked(form) == spelled)
        expect derive(paradigm.noun, slot, spelled.trim_suffix("†")) == path.steps
      }
    }
  }
}

// The model believes finnish.rules about which reason goes with which rewrite. These don't. Each
// has a noun, a word before and after one step, and a part of the reason for that step.
const worked_steps = """
  talo     talo+singular+nominative  talo             nominative singular has no ending
  talo     talo+singular+genitive    talo+n           genitive singular ends in -n
  maa      maa+singular+partitive    maa+tA           partitive ends in -tA
  idea     idea+singular+partitive   idea+A           -A even after two vowels
  talo     talo+singular+partitive   talo+A           partitive ends in -A
  maa      maa+singular+illative     maa+hVn          illative ends in -hVn
  hame     hamee+singular+illative   hamee+seen       illative ends in -seen
  talo     talo+singular+illative    talo+Vn          illative ends in -Vn
  talo     talo+plural+nominative    talo+t           nominative plural ends in -t
  talo     talo+plural+genitive      talo+Ien         ends in -Ien.
  maa      maa+plural+genitive       maa+Iden         ends in -Iden or -Itten.
  paperi   paperi+plural+genitive    paperi+Itten     ends in -Ien, -Iden or -Itten.
  kala     kala+plural+genitive      kala+in†         ends in -Ien, or rarely (†) in -in
  omena    omena+plural+genitive     omena+in†        ends in -Ien, -Iden or -Itten, or rarely
  tekijä   tekijä+plural+genitive    tekijä+in†       ends in -Iden or -Itten, or rarely (†) in -in
  uni      une+plural+genitive       une+ten          ends in -ten or -Ien
  käsi     käte+plural+genitive      käte+ten†        ends in -Ien, or rarely (†) in -ten
  vieras   vieraa+plural+genitive    vieraa+ten†      -Itten, or rarely (†) in -ten
  maa      maa+plural+partitive      maa+ItA          ends in -ItA
  paperi   paperi+plural+partitive   paperi+ItA       ends in -IA or -ItA
  talo     talo+plural+partitive     talo+IA          ends in -IA.
  hame     hamee+plural+illative     hamee+Isiin      ends in -Isiin or -IHin
  vieras   vieraa+plural+illative    vieraa+IHin†     rarely (†) in -IHin
  talo     talo+plural+illative      talo+IHin        ends in -IHin
  talo     talo+plural+essive        talo+I+essive    plural is marked by I
  talo     talo+singular+essive      talo+essive      singular has no marker
  talo     talo+inessive             talo+ssA         inessive ends in -ssA
  talo     talo+elative              talo+stA         elative ends in -stA
  talo     talo+adessive             talo+llA         adessive ends in -llA
  talo     talo+ablative             talo+ltA         ablative ends in -ltA
  talo     talo+allative             talo+lle         allative ends in -lle
  talo     talo+essive               talo+nA          essive ends in -nA
  talo     talo+translative          talo+ksi         translative ends in -ksi
  ovi      ove                       ovi              e becomes i
  nainen   naise                     nainen           -se becomes -nen
  uni      une+tA                    un+tA            loses its e
  avain    avaime                    avain            short stem, in -n
  jänis    jänikse                   jänis            short stem, in -s
  hame     hamee                     hameX            ends in a silent consonant
  käsi     käti                      käsi             t becomes s
  kukka    kukka+n                   kuka+n           kk weakens to k
  kuppi    kuppi+n                   kupi+n           pp weakens to p
  tyttö    tyttö+n                   tytö+n           tt weakens to t
  aika     aika+n                    aja+n            aika and poika weakens to j
  jalka    jalka+n                   jal°a+n          k is lost
  ruoka    ruo°a+n                   ruu°a+n          ruoa- or ruua-
  leipä    leipä+n                   leivä+n          p weakens to v
  katu     katu+n                    kadu+n           t weakens to d
  kenkä    kenkä+n                   kengä+n          nk weakens to ng
  kampa    kampa+n                   kamma+n          mp weakens to mm
  ilta     ilta+n                    illa+n           lt weakens to ll
  ranta    ranta+n                   ranna+n          nt weakens to nn
  parta    parta+n                   parra+n          rt weakens to rr
  jälki    jälke+n                   jälje+n          k weakens to j
  puku     puku+n                    puvu+n           k weakens to v
  tuoli    tuoli+Ien                 tuol+Ien         i is lost
  tuoli    tuoli+IA                  tuole+IA         i becomes e
  ovi      ove+IA                    ov+IA            e is lost
  kala     kala+IA                   kalo+IA          a becomes o (and ä becomes ö)
  koira    koira+IA                  koir+IA          a or ä is lost
  omena    omena+ItA                 omeno+ItA        a becomes o before -Iden, -Itten and -ItA
  omena    omena+IA                  omen+IA          either lost or becomes o
  omena    omeno+IA                  omeno+IA†        -oja are rare
  päärynä  päärynä+ItA               päärynö+ItA      ä becomes ö before -Iden, -Itten and -ItA
  päärynä  päärynä+IA                pääryn+IA        either lost or becomes ö
  päärynä  päärynö+IA                päärynö+IA†      -öjä are rare
  maa      maa+ItA                   ma+ItA           long vowel is shortened
  pii      pii+ItA                   pi+ItA           long vowel is shortened
  voi      voi+ItA                   vo+ItA           diphthong loses its i
  suo      suo+ItA                   so+ItA           first vowel of ie, uo or yö is lost
  talo     talo+IHin                 talo+Ihin        H is h
  ovi      ov+IHin                   ov+Iin           H is left out
  talo     talo+IA                   talo+jA          I is j
  ovi      ov+IA                     ov+iA            I is i
  meri     mer+tA                    mer+ta           Meri and veri take a
  talo     talo+A                    talo+a           A is a
  kynä     kynä+A                    kynä+ä           A is ä
  talo     talo+Vn                   talo+on          V repeats
  hame     hameX+ta                  hamet+ta         doubles a t
  hame     hameX                     hame             isn't written
  talo     talo+n                    talon            joins the stem
  reikä    rei°issä                  rei'issä         apostrophe
  jalka    jal°an                    jalan            leaves no mark
  """

// Returns the reasons that the noun's explanations give for this step.
fn reasons_for(word: Str, before: Str, after: Str) -> Set<Text> {
  paradigm = find(word)
  var reasons = Set<Text>()
  for slot in Slot.all() {
    for form in paradigm.forms(slot) {
      derivation = derive(paradigm.noun, slot, form.text) else panic("each form is explained")
      var so_far = derivation.start
      for change in derivation.changes {
        if so_far == before and change.result == after { reasons.add(change.reason) }
        so_far = change.result
      }
    }
  }

  reasons
}

test "each rule has a worked step, which is given that rule's reason" {
  all_reasons = finnish.stages.flat_map(stage => stage.rules.map(rule => rule.description))
  var unseen = copy all_reasons
  for line in worked_steps.lines() {
    words = line.words().list()
    meant = all_reasons.filter(reason => reason.contains(words[3..].join(" ")))
    expect meant.size == 1
    expect reasons_for(words[0], words[1], words[2]).keys() == meant
    unseen.retain(reason => reason != meant[0])
  }

  // This rule only removes a tag that the reader never sees.
  expect unseen == ["Otherwise the strong grade stays."]
}

fn final_vowels(text: Str) -> List<Char> {
  letters = text.char_list()
  start = (letters.find_last_where(letter => not "aeiouyäöI".chars.has(letter)) else -1) + 1
  copy letters[start..]
}

// Judges what a reason says about the word, before its first comma. A new condition that begins
// like these counts as false until it has a line here.
fn is_true_of(change: Change, form: Str) -> Bool {
  (stem, ending) = change.result.cut('+')
  vowels = final_vowels(if ending?.starts_with("I") == true { "{stem}I" } else { "{stem}" })
  condition = change.reason.cut(',').0
  match condition {
    "In this type" | "In words like käsi" => true
    "After one vowel" => vowels.size == 1
    "After two vowels" => vowels.size >= 2
    "After two vowels or a consonant" =>
      vowels.size >= 2 or final_vowels(form.cut_last('t').0).is_empty()
    "After a long vowel" => final_vowels(stem).last_items(2) is [first, second] and first == second
    "After a back vowel (a" => stem.chars.any(letter => letter is 'a' | 'o' | 'u')
    "Between vowels" => vowels.size >= 1
    else => condition.cut(' ').0 is not "In" | "After" | "Between"
  }
}

test "a reason's condition is true of the word, for long and short stems of each type" {
  set_time_limit(120s)
  var false_reasons = Map<Text, Text>()
  for kind in NounType.all {
    for stem in kind.stem_ends.words().list().flat_map(end => ["ti{end}", "perjant{end}"]) {
      entry = Entry { kotus_type: kind.kotus, gradation: "", stem, english: "it" }
      paradigm = Paradigm.of(Noun.of(stem, entry))
      for slot in Slot.all() {
        for form in paradigm.forms(slot) {
          derivation = derive(paradigm.noun, slot, form.text) else panic("each form is explained")
          for change in derivation.changes {
            if not is_true_of(change, form.text) { false_reasons[change.reason] = form.text }
          }
        }
      }
    }
  }

  expect false_reasons == Map()
}
