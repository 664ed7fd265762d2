import ./rewrite_model { rewritten }

// Generated rewrites use an alphabet of three symbols, so that their patterns often match.
type Small = u8 where it < 3
type Symbols = List<Small> where it.size <= 2
type Choice = List<Small> where 1 <= it.size <= 2
data Part { symbols: Choice, repeat: Repeat }
type Context = List<Part> where it.size <= 3
type Targets = List<Choice> where 1 <= it.size <= 2
type Outputs = List<Symbols> where 1 <= it.size <= 2

fn plain(symbols: [Small]) -> List<u8> { symbols.map(symbol => u8(symbol)) }

fn items(context: [Part]) -> List<Item> {
  context.map(part => Item { symbols: Set.of(plain(part.symbols)), repeat: part.repeat })
}

// Every string of up to four symbols.
fn short_inputs() -> List<List<u8>> {
  var inputs: List<List<u8>> = [[]]
  for at in 0..40 {
    for symbol in 0..3 { inputs.push(inputs[at] + [u8(symbol)]) }
  }

  inputs
}

type Long = List<Small> where it.size <= 9

test "a compiled rewrite does what searching and replacing does" (
  target: Targets,
  outputs: Outputs,
  left: Context,
  right: Context,
  long: Long,
) {
  rewrite = Rewrite {
    target: target.map(choice => Set.of(plain(choice))),
    outputs: outputs.map(output => plain(output)),
    left: items(left),
    right: items(right),
  }

  compiled = rewrite.compile(3)
  for input in short_inputs() + [plain(long)] {
    expect Set.of(compiled.apply(input)) == rewritten(rewrite, input)
  }
}

test "of two targets that overlap, the first is replaced" {
  zero = Set.of([u8(0)])
  compiled = Rewrite { target: [zero, zero], outputs: [[1]], left: [], right: [] }.compile(2)
  expect compiled.apply([0, 0, 0]) == [[1, 0]]
}

test "outputs come in the order in which they're listed" {
  compiled =
    Rewrite { target: [Set.of([u8(0)])], outputs: [[2], [], [1]], left: [], right: [] }.compile(3)
  expect compiled.apply([0]) == [[2], [], [1]]
}
