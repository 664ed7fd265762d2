// Builds the transducers for finnish.rules, and inflects nouns with them.
import ./notation
import ./nouns { Noun }
import ./slots { Slot }
import ./transducer { Symbol, Transducer }

const source: Str = embed "finnish.rules"

// Its transducer is the composition of its rules.
data Stage { name: Text, transducer: Transducer }

data Grammar { alphabet: List<Text>, stages: List<Stage> }

// This is worked out when the program is built, so a mistake in the notation stops the build.
const finnish: Grammar = compile(source)

fn compose_all(alphabet_size: Size, parts: [Transducer]) -> Transducer {
  var whole = transducer.identity(alphabet_size)
  for part in parts { whole = whole.compose(part) }
  whole
}

fn compile(text: Str) -> Grammar {
  parsed = notation.parse(text) catch e { panic("finnish.rules:{e.line}: {e.message}") }
  size = parsed.alphabet.size
  var stages = List<Stage>()
  for stage in parsed.stages {
    rules =
      stage.rules.map(rule => compose_all(size, rule.rewrites.map(each => each.compile(size))))
    stages.push(Stage { name: stage.name, transducer: compose_all(size, rules) })
  }

  Grammar { alphabet: parsed.alphabet, stages }
}

fn symbol(name: Str) -> Symbol {
  u8(finnish.alphabet.find(name) else panic("finnish.rules declares every letter and tag"))
}

// Returns what the rules start from, such as #kau<B>ppa<kala><singular><genitive>#.
fn input_for(noun: Noun, slot: Slot) -> List<Symbol> {
  var names: List<Text> = noun.stem.char_list().map(letter => "{letter}")
  if noun.alternation is some(alternation) {
    names.insert(alternation.at, "<{alternation.gradation.letter}>")
  }

  names.insert(0, "#")
  names.append(["<{noun.kind.model}>", "<{slot.number.name}>", "<{slot.case.name}>", "#"])
  names.map(name => symbol(name))
}

// A rare form is correct, but dated or unusual.
pub data Form { text: Text, is_rare: Bool }

fn form_of(output: [Symbol]) -> Form {
  names = output.map(each => finnish.alphabet[each])
  Form { text: names.filter(name => name is not "#" | "†").join(""), is_rare: names.has("†") }
}

// One transducer that gives all of a noun's forms.
pub type Paradigm { pub readonly noun: Noun, transducer: Transducer }

// The noun is composed with the stages, and not the stages with each other first. For all possible
// stems at once, their composition would have hundreds of thousands of states.
pub fn Paradigm.of(take noun: Noun) -> Paradigm {
  var whole = transducer.accepting(Slot.all().map(slot => input_for(noun, slot)))
  for stage in finnish.stages { whole = whole.compose(stage.transducer) }
  Paradigm { noun, transducer: whole }
}

// Returns every form that the rules allow, with the rare ones last.
pub fn Paradigm.forms(self, slot: Slot) -> List<Form> {
  forms = @transducer.apply(input_for(@noun, slot)).map(output => form_of(output))
  forms.sorted_by(form => form.is_rare)
}
