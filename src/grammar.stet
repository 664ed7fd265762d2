// Builds the transducers for finnish.rules, and inflects nouns with them.
import ./notation
import ./noun_types { Gradation, NounType }
import ./nouns { Alternation, Noun }
import ./slots { Slot }
import ./transducer { Symbol, Transducer }

const source: Str = embed "finnish.rules"

data Rule { description: Text, transducer: Transducer }

// Its transducer is the composition of its rules. They're kept too, for explanations.
data Stage { name: Text, rules: List<Rule>, transducer: Transducer }

data Grammar { alphabet: List<Text>, stages: List<Stage> }

// This is worked out when the program is built, so a mistake in the notation stops the build.
const finnish: Grammar = compile(source)

fn compose_all(alphabet_size: Size, parts: [Transducer]) -> Transducer {
  var whole = transducer.identity(alphabet_size)
  for part in parts { whole = whole.compose(part) }
  whole
}

fn compile(text: Str) -> Grammar {
  parsed = notation.parse(text) catch e { panic("finnish.rules:{e.line}: {e.message}") }
  size = parsed.alphabet.size
  var stages = List<Stage>()
  for stage in parsed.stages {
    rules = stage.rules.map(rule => Rule {
      description: rule.description,
      transducer: compose_all(size, rule.rewrites.map(each => each.compile(size))),
    })

    composed = compose_all(size, rules.map(rule => rule.transducer))
    stages.push(Stage { name: stage.name, rules, transducer: composed })
  }

  Grammar { alphabet: parsed.alphabet, stages }
}

fn symbol(name: Str) -> Symbol {
  u8(finnish.alphabet.find(name) else panic("finnish.rules declares every letter and tag"))
}

// Returns what the rules start from, such as #kau<B>ppa<kala><singular><genitive>#.
fn input_for(noun: Noun, alternation: Alternation?, slot: Slot) -> List<Symbol> {
  var names: List<Text> = noun.stem.char_list().map(letter => "{letter}")
  if alternation is some(marked) { names.insert(marked.at, "<{marked.gradation.letter}>") }

  names.insert(0, "#")
  names.append(["<{noun.kind.model}>", "<{slot.number.name}>", "<{slot.case.name}>", "#"])
  names.map(name => symbol(name))
}

// A rare form is correct, but dated or unusual.
pub data Form { text: Text, is_rare: Bool }

// The rules never see a compound's prefix, so it can't affect vowel harmony or hide a word's start.
fn form_of(prefix: Str, output: [Symbol]) -> Form {
  names = output.map(each => finnish.alphabet[each])
  last_part = names.filter(name => name is not "#" | "†").join("")
  Form { text: "{prefix}{last_part}", is_rare: names.has("†") }
}

// One transducer that gives all of a noun's forms.
pub type Paradigm { pub readonly noun: Noun, transducer: Transducer }

// The noun is composed with the stages, and not the stages with each other first. For all possible
// stems at once, their composition has over 70,000 states for the singular alone.
pub fn Paradigm.of(take noun: Noun) -> Paradigm {
  claim result.noun == noun

  inputs = noun.alternations().flat_map(each => Slot.all().map(slot => input_for(noun, each, slot)))
  var whole = transducer.accepting(inputs)
  for stage in finnish.stages { whole = whole.compose(stage.transducer) }
  Paradigm { noun, transducer: whole }
}

// Returns the forms for just one of the noun's alternations.
pub fn Paradigm.forms_with(self, alternation: Alternation?, slot: Slot) -> List<Form> {
  prefix = @noun.prefix()
  @transducer.apply(input_for(@noun, alternation, slot)).map(output => form_of(prefix, output))
}

// Returns every form that the rules allow, with the rare ones last.
pub fn Paradigm.forms(self, slot: Slot) -> List<Form> {
  // With two genitives, it has each form of either alternation once, and no other.
  claim every form: Form {
    result.has(form) == @noun.alternations().any(each => @forms_with(each, slot).has(form))
  }

  claim result.all_distinct(form => form)

  forms = @noun.alternations().flat_map(each => @forms_with(each, slot))
  Set.of(forms).keys().sorted_by(form => form.is_rare)
}

// What a word looks like after one rule has changed it.
pub data Change { result: Text, stage: Text, reason: Text }
pub data Derivation { alternation: Alternation?, start: Text, changes: List<Change> }

// Writes a half-made word for a reader, as in kauppa+singular+genitive or kauppa+n.
fn show(symbols: [Symbol]) -> Text {
  var text = ""
  for each in symbols {
    name = finnish.alphabet[each]
    if not name.starts_with("<") {
      if name != "#" { text.add(name) }
    } else if NounType.all.any(kind => name == "<{kind.model}>") {
      text.add("+")
    } else if not Gradation.all.any(gradation => name == "<{gradation.letter}>") {
      text = "{text.trim_suffix("+")}+{name.trim_prefix("<").trim_suffix(">")}"
    }
  }

  text.trim_suffix("+")
}

// A word on its way through the rules.
data Draft { symbols: List<Symbol>, changes: List<Change> }

fn Draft.after(self, stage: Stage, rule: Rule) -> List<Draft> {
  rule.transducer.apply(@symbols).map(symbols => {
    var changes = copy @changes
    if symbols != @symbols and show(symbols) != show(@symbols) {
      changes.push(Change { result: show(symbols), stage: stage.name, reason: rule.description })
    }

    Draft { symbols, changes }
  })
}

// Applies the rules one at a time, and returns the changes that lead to this form. Returns none if
// the rules don't give it in this slot.
pub fn derive(noun: Noun, slot: Slot, form: Str) -> Derivation? {
  for alternation in noun.alternations() {
    if derive_with(noun, alternation, slot, form) is some(derivation) { return derivation }
  }

  none
}

fn derive_with(noun: Noun, alternation: Alternation?, slot: Slot, form: Str) -> Derivation? {
  input = input_for(noun, alternation, slot)
  var drafts: List<Draft> = [Draft { symbols: input, changes: [] }]
  for stage in finnish.stages {
    for rule in stage.rules { drafts = drafts.flat_map(draft => draft.after(stage, rule)) }
  }

  prefix = noun.prefix()
  finished = try drafts.first_where(draft => form_of(prefix, draft.symbols).text == form)
  changes = finished.changes.map(change => Change { ..change, result: "{prefix}{change.result}" })
  Derivation { alternation, start: "{prefix}{show(input)}", changes }
}
