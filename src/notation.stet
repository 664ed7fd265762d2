// Reads the rule notation, which has these kinds of line.
//
//     symbols abc <tag>        declares symbols: single characters, or names in angle brackets
//     let name = PATTERN       names a pattern
//     stage NAME               begins a group of rules
//     rule SENTENCE            begins a rule, and says what it does for a student
//     OLD -> NEW / LEFT _ RIGHT
//
// The last kind is a rewrite of the rule above it. It replaces OLD wherever it stands between LEFT
// and RIGHT, which may be left out. NEW may list several results, as in `a | b`, and 0 is nothing.
//
// A pattern is made of symbols, sets such as [abc], their opposites such as [^abc], and names such
// as {vowel}. After one of those, ? makes it optional and * repeats it. Spaces don't matter.
import scan { Scanner }
import ./rewrite { Item, Rewrite, Target }
import ./transducer { Symbol }

pub data Rule { description: Text, rewrites: List<Rewrite> = [] }
pub data Stage { name: Text, rules: List<Rule> = [] }

// A Symbol is the position of its name in the alphabet.
pub data Rules { alphabet: List<Text> = [], stages: List<Stage> = [] }

pub data NotationError { line: Int, message: Text }

type Mistake { message: Text }
type Reader { rules: Rules = Rules {}, patterns: Map<Text, List<Item>> = Map() }

pub fn parse(source: Str) -> Rules {
  var reader = Reader {}
  for index, line in source.lines() {
    reader.read_line(line.trim()) catch mistake {
      fail NotationError { line: index + 1, message: mistake.message }
    }
  }

  take reader.rules
}

fn Reader.read_line(edit self, line: Str) {
  if line.is_empty() or line.starts_with("//") { return }

  if line.strip_prefix("symbols ") is some(names) {
    @declare(names)
  } else if line.strip_prefix("let ") is some(definition) {
    (name, some(text)) = definition.cut('=') else fail Mistake { message: "expected =" }
    @patterns[name.trim()] = @pattern(text)
  } else if line.strip_prefix("stage ") is some(name) {
    @rules.stages.push(Stage { name })
  } else if line.strip_prefix("rule ") is some(description) {
    edit stage = @rules.stages.last() else fail Mistake { message: "a rule needs a stage above it" }
    stage.rules.push(Rule { description })
  } else {
    parsed = @rewrite(line)
    edit stage = @rules.stages.last()
      else fail Mistake { message: "a rewrite needs a stage above it" }
    edit rule = stage.rules.last() else fail Mistake { message: "a rewrite needs a rule above it" }
    rule.rewrites.push(parsed)
  }
}

fn Reader.declare(edit self, names: Str) {
  // A set's opposite is worked out as it's read, so it would miss a later symbol.
  if not @patterns.is_empty() or not @rules.stages.is_empty() {
    fail Mistake { message: "symbols have to be declared first" }
  }

  var scanner = scan.new(names)
  while scanner.skip_to_token() is not none { @rules.alphabet.push_unique(read_name(edit scanner)) }
  if @rules.alphabet.size > 256 { fail Mistake { message: "there are more than 256 symbols" } }
}

fn Reader.rewrite(self, line: Str) -> Rewrite {
  (old_part, some(rest)) = line.cut_text("->") else fail Mistake { message: "expected ->" }
  (new_part, context) = rest.cut('/')
  (left, some(right)) = (context else "_").cut('_') else fail Mistake { message: "expected _" }

  items = @pattern(old_part)
  if items.any(item => item.repeat is not :once) {
    fail Mistake { message: "what's replaced can't have ? or *" }
  }

  target = Target.of(items.map(item => item.symbols))
    else fail Mistake { message: "there's nothing to replace" }
  var outputs = List<List<Symbol>>()
  for text in new_part.split('|') { outputs.push(@output(text.trim())) }
  Rewrite { target, outputs, left: @pattern(left), right: @pattern(right) }
}

fn Reader.output(self, text: Str) -> List<Symbol> {
  if text.is_empty() { fail Mistake { message: "write 0 for an empty result" } }
  if text == "0" { return [] }

  var scanner = scan.new(text), symbols = List<Symbol>()
  while scanner.skip_to_token() is not none { symbols.push(@symbol(edit scanner)) }
  symbols
}

fn Reader.pattern(self, text: Str) -> List<Item> {
  var scanner = scan.new(text), pattern = List<Item>()
  while scanner.skip_to_token() is not none {
    var items = @items(edit scanner)
    if scanner.peek() is some('?' | '*') {
      symbols = as_set(items)
      items = [
        Item { symbols, repeat: if scanner.next() == '?' { :optional } else { :any_number } },
      ]
    }

    pattern.append(items)
  }

  pattern
}

// Reads a symbol, a set or a name.
fn Reader.items(self, edit scanner: Scanner) -> List<Item> {
  if scanner.eat("\{") {
    name = scanner.eat_until('}')
    if not scanner.eat("}") { fail Mistake { message: "expected }" } }
    return @patterns.get(name) else fail Mistake { message: "no pattern is named {name}" }
  }

  if not scanner.eat("[") { return [Item { symbols: Set.of([@symbol(edit scanner)]) }] }

  is_opposite = scanner.eat("^")
  var symbols = Set<Symbol>()
  while not scanner.eat_token("]") {
    if scanner.peek() is none | some('[') { fail Mistake { message: "expected ]" } }
    symbols.add_all(as_set(@items(edit scanner)))
  }

  if is_opposite {
    symbols = Set.of(List.filled_by(@rules.alphabet.size, at => u8(at))).difference(symbols)
  }

  [Item { symbols }]
}

fn as_set(items: [Item]) -> Set<Symbol> {
  [Item { symbols, repeat: :once }] = items
    else fail Mistake { message: "expected a name for one symbol or set" }
  symbols
}

fn Reader.symbol(self, edit scanner: Scanner) -> Symbol {
  name = read_name(edit scanner)
  at = @rules.alphabet.find(name) else fail Mistake { message: "{name} isn't a declared symbol" }
  u8(at)
}

fn read_name(edit scanner: Scanner) -> Text {
  start = scanner.offset()
  if scanner.next() == '<' {
    _ = scanner.eat_until('>')
    if not scanner.eat(">") { fail Mistake { message: "expected >" } }
  }

  scanner.text_since(start)
}
