// Finite-state transducers, and their composition.
//
// Each arc reads exactly one symbol and writes any number of them. With no arcs that read nothing,
// composition needs no epsilon filter, and an input always has finitely many outputs.

// A position in an alphabet.
pub type Symbol = u8

pub data Arc { input: Symbol, output: List<Symbol>, target: Size }

// The arcs are sorted by their input.
type State { arcs: List<Arc>, is_final: Bool }

// State 0 is the start. Several arcs of a state may read the same symbol.
pub type Transducer { states: List<State> }

// What a state does, for `explore`. A move is an arc whose target has no number yet.
pub data Move<K> { input: Symbol, output: List<Symbol>, target: K }
pub data Behavior<K> { moves: List<Move<K>>, is_final: Bool }

// Builds a transducer from every state that `start` leads to. A state is any value of type K.
pub fn explore<K: Key + Copy + Owned>(start: K, behavior_of: fn(K) -> Behavior<K>) -> Transducer {
  var keys: List<K> = [start], numbers = Map<K, Size>(), states = List<State>()
  numbers[start] = 0
  while states.size < keys.size {
    Behavior { moves, is_final } = behavior_of(keys[states.size])
    var arcs = List<Arc>()
    for move in take moves {
      target = numbers.get_or_insert(move.target, keys.size)
      if target == keys.size { keys.push(move.target) }
      arcs.push(Arc { input: move.input, output: take move.output, target })
    }

    arcs.sort_by(arc => arc.input)
    states.push(State { arcs, is_final })
  }

  Transducer { states }.trimmed()
}

// Copies every string of the first `alphabet_size` symbols.
pub fn identity(alphabet_size: Size) -> Transducer {
  arcs = List.filled_by(alphabet_size, at => Arc { input: u8(at), output: [u8(at)], target: 0 })
  Transducer { states: [State { arcs, is_final: true }] }
}

// Copies these strings, and has no output for any other.
pub fn accepting(strings: [List<Symbol>]) -> Transducer {
  explore(List<Symbol>(), prefix => {
    var next = Set<Symbol>()
    for string in strings {
      if string.starts_with(prefix) and string.get(prefix.size) is some(symbol) { next.add(symbol) }
    }

    moves = next.map(symbol => Move { input: symbol, output: [symbol], target: prefix + [symbol] })
    Behavior { moves, is_final: strings.has(prefix) }
  })
}

// Removes the states from which no final state can be reached, apart from the start.
fn Transducer.trimmed(take self) -> Transducer {
  is_live = @live_states()
  var numbers = List<Size>(), states = List<State>()
  for at, state in take @states {
    numbers.push(states.size)
    if at == 0 or is_live[at] { states.push(state) }
  }

  for edit state in states {
    state.arcs.retain(arc => is_live[arc.target])
    for edit arc in state.arcs { arc.target = numbers[arc.target] }
  }

  Transducer { states }
}

fn Transducer.live_states(self) -> List<Bool> {
  var sources = List.filled(@states.size, List<Size>()), pending = List<Size>()
  for at, state in @states {
    for arc in state.arcs { sources[arc.target].push(at) }
    if state.is_final { pending.push(at) }
  }

  var is_live = List.filled(@states.size, false)
  while pending.pop() is some(at) {
    if is_live[at] { continue }
    is_live[at] = true
    pending.extend(sources[at])
  }

  is_live
}

// Where a path has got to, and what it has written.
data Run { state: Size, output: List<Symbol> }

// Follows every path that reads `input` from the state `from`.
fn Transducer.runs(self, from: Size, input: [Symbol]) -> List<Run> {
  var runs: List<Run> = [Run { state: from, output: [] }]
  for symbol in input {
    var longer = List<Run>()
    for run in runs {
      arcs = @states[run.state].arcs[..]
      for arc in arcs[arcs.partition_point(each => each.input < symbol)..] {
        if arc.input != symbol { break }
        longer.push_unique(Run { state: arc.target, output: run.output + arc.output })
      }
    }

    runs = longer
  }

  runs
}

// Returns each output for this input once, in the order of the arcs.
pub fn Transducer.apply(self, input: [Symbol]) -> List<List<Symbol>> {
  var outputs = List<List<Symbol>>()
  for run in @runs(0, input) {
    if @states[run.state].is_final { outputs.push_unique(run.output) }
  }

  outputs
}

// Returns one transducer that does what `second` does to each output of this one.
pub fn Transducer.compose(self, second: Transducer) -> Transducer {
  start: (Size, Size) = (0, 0)
  explore(start, ((here, there)) => {
    var moves = List<Move<(Size, Size)>>()
    for arc in @states[here].arcs {
      for run in take second.runs(there, arc.output) {
        moves.push(Move {
          input: arc.input,
          output: take run.output,
          target: (arc.target, run.state),
        })
      }
    }

    Behavior { moves, is_final: @states[here].is_final and second.states[there].is_final }
  })
}
