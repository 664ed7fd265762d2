// Compiles a rewrite, such as "pp becomes p before a closed syllable", into a transducer.
import ./transducer { Behavior, Move, Symbol, Transducer }

pub type Repeat = once | optional | any_number

// A part of a pattern, which matches any of its symbols.
pub data Item { symbols: Set<Symbol>, repeat: Repeat = :once }

pub type Target = List<Set<Symbol>> where it.size > 0

// Replaces the target wherever it stands between `left` and `right`, working from left to right.
// Both contexts are matched against the input. Each of `outputs` gives a result of its own.
pub data Rewrite {
  target: Target,
  outputs: List<List<Symbol>>,
  left: List<Item>,
  right: List<Item>,
}

// The places in a pattern that a match may have reached, in order. The pattern's size is its end.
type Places = List<Size>

// Adds the places that are reached by leaving out items that needn't be there.
fn with_skips(pattern: [Item], take places: Places) -> Places {
  for at, item in pattern {
    if item.repeat is not :once and places.has(at) { places.push(at + 1) }
  }

  places.sort()
  places.dedup()
  places
}

fn advance(pattern: [Item], places: Places, symbol: Symbol) -> Places {
  var next = List<Size>()
  for at in places {
    if pattern.get(at) is some(item) and item.symbols.has(symbol) {
      next.push(if item.repeat is :any_number { at } else { at + 1 })
    }
  }

  with_skips(pattern, next)
}

// A transducer can't look ahead. So wherever the target might begin, one path bets that it and the
// right context follow, and another bets that they don't. A path ends when it loses a bet.
data Progress {
  left: Places,
  must_match: List<Places> = [],
  must_not_match: Places = [],
  to_delete: Size = 0,  // how much of a replaced target is still to be read
}

// Returns none if the symbol loses a bet.
fn Progress.after(self, symbol: Symbol, left: [Item], ahead: [Item]) -> Progress? {
  must_not_match = advance(ahead, @must_not_match, symbol)
  if must_not_match.has(ahead.size) { return none }

  var must_match = List<Places>()
  for bet in @must_match {
    places = advance(ahead, bet, symbol)
    if places.is_empty() { return none }
    if not places.has(ahead.size) { must_match.push_unique(places) }
  }

  must_match.sort()
  Progress {
    left: with_skips(left, advance(left, @left, symbol) + [0]),
    must_match,
    must_not_match,
    to_delete: @to_delete,
  }
}

// Returns what may be written for this symbol, each with the bets that it depends on.
fn Rewrite.choices(self, now: Progress, symbol: Symbol) -> List<(List<Symbol>, Progress)> {
  if now.to_delete > 0 {
    return [([], Progress { ..now, to_delete: now.to_delete - 1 })]
  }

  if not now.left.has(@left.size) or not @target[0].has(symbol) { return [([symbol], now)] }

  var replacing = copy now, keeping = copy now
  replacing.must_match.push([0])
  replacing.to_delete = @target.size - 1
  keeping.must_not_match.push(0)

  var choices = @outputs.map(output => (output, replacing))
  choices.push(([symbol], keeping))
  choices
}

pub fn Rewrite.compile(self, alphabet_size: Size) -> Transducer {
  ahead = @target.map(symbols => Item { symbols }) + @right
  transducer.explore(Progress { left: with_skips(@left, [0]) }, now => {
    var moves = List<Move<Progress>>()
    for number in 0..alphabet_size {
      symbol = u8(number)
      for (output, betting) in take @choices(now, symbol) {
        if betting.after(symbol, @left, ahead) is some(target) {
          moves.push(Move { input: symbol, output, target })
        }
      }
    }

    Behavior { moves, is_final: now.must_match.is_empty() }
  })
}
