// With so few states and symbols, generated arcs often join up.
type Small = u8 where it < 3
type Written = List<Small> where it.size <= 2
data Edge { from: Small, input: Small, output: Written, to: Small }
type Edges = List<Edge> where it.size <= 14
data Sketch { edges: Edges, is_final: [Bool; 3] }

fn Sketch.build(self) -> Transducer {
  explore(u8(0), state => {
    var moves = List<Move<u8>>()
    for edge in @edges.filter(each => each.from == state) {
      moves.push(Move { input: edge.input, output: edge.output.map(s => u8(s)), target: edge.to })
    }

    Behavior { moves, is_final: @is_final[state] }
  })
}

// The model: try every edge, one symbol at a time.
fn Sketch.outputs(self, state: u8, input: [u8]) -> Set<List<u8>> {
  var outputs = Set<List<u8>>()
  if input.is_empty() and @is_final[state] { outputs.add([]) }
  for edge in @edges {
    if edge.from != state or input.first() != edge.input { continue }
    for rest in @outputs(edge.to, input[1..]) { outputs.add(edge.output.map(s => u8(s)) + rest) }
  }

  outputs
}

// Every string of up to three symbols.
fn short_inputs() -> List<List<u8>> {
  var inputs: List<List<u8>> = [[]]
  for at in 0..13 {
    for symbol in 0..3 { inputs.push(inputs[at] + [u8(symbol)]) }
  }

  inputs
}

test "a transducer gives the outputs of all its paths, each once" (sketch: Sketch) {
  built = sketch.build()
  for input in short_inputs() {
    expected = sketch.outputs(0, input)
    expect Set.of(built.apply(input)) == expected and built.apply(input).size == expected.size
  }
}

test "a composition is one transducer after the other" (first: Sketch, second: Sketch) {
  composed = first.build().compose(second.build())
  for input in short_inputs() {
    var expected = Set<List<u8>>()
    for between in first.outputs(0, input) { expected.add_all(second.outputs(0, between)) }
    expect Set.of(composed.apply(input)) == expected
  }
}

test "composing with the identity changes nothing" (sketch: Sketch) {
  for input in short_inputs() {
    expect identity(3).compose(sketch.build()).apply(input) == sketch.build().apply(input)
  }
}

test "states that lead nowhere are removed" {
  sketch = Sketch {
    edges: [
      Edge { from: 0, input: 0, output: [1], to: 1 },
      Edge { from: 0, input: 0, output: [2, 2], to: 2 },
    ],
    is_final: [false, false, true],
  }

  expect sketch.build().states.size == 2 and sketch.build().apply([0]) == [[2, 2]]
}

test "an acceptor copies its own strings and no others" (strings: List<Written>) {
  accepted = strings.map(string => string.map(s => u8(s)))
  built = accepting(accepted)
  for input in short_inputs() {
    expected: List<List<u8>> = if accepted.has(input) { [input] } else { [] }
    expect built.apply(input) == expected
  }
}
