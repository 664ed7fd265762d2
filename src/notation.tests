const heading = """
  // A comment.
  symbols aä t <end>
  let vowel = [aä]
  let syllable = t \{vowel}
  stage spelling
  rule Something changes.

  """

fn rewrite_of(line: Str) -> Rewrite { parse(heading + line).stages[0].rules[0].rewrites[0] }

fn mistake_in(source: Str) -> Text {
  _ = parse(source) catch e { return "{e.line}: {e.message}" }
  "none"
}

fn set(symbols: [u8]) -> Set<Symbol> { Set.of(symbols) }

test "rules are grouped in stages" {
  rules = parse(heading + "a -> ä\nä -> a\nrule Another.\nstage last")
  expect rules.alphabet == ["a", "ä", "t", "<end>"]
  expect rules.stages.map(stage => stage.name) == ["spelling", "last"]
  expect rules.stages[0].rules.map(rule => rule.description) == ["Something changes.", "Another."]
  expect rules.stages[0].rules[0].rewrites.size == 2
}

test "every part of a rewrite is read" {
  expect rewrite_of(`{syllable} -> tä | 0 / [^{vowel}]* _ {vowel}? <end>`) == Rewrite {
    target: [set([2]), set([0, 1])],
    outputs: [[2, 1], []],
    left: [Item { symbols: set([2, 3]), repeat: :any_number }],
    right: [Item { symbols: set([0, 1]), repeat: :optional }, Item { symbols: set([3]) }],
  }

  expect rewrite_of("a->t") == Rewrite { target: [set([0])], outputs: [[2]], left: [], right: [] }
}

test "a mistake is reported with its line" {
  for (line, message) in [
    ("a", "expected ->"),
    ("a -> t / t", "expected _"),
    ("a -> b", "b isn't a declared symbol"),
    ("a -> t |", "write 0 for an empty result"),
    ("-> t", "there's nothing to replace"),
    ("a* -> t", "what's replaced can't have ? or *"),
    ("[a -> t", "expected ]"),
    ("a -> <end", "expected >"),
    (`{vowel -> t`, "expected }"),
    (`{stop} -> t`, "no pattern is named stop"),
    (`a -> t / {syllable}? _`, "expected a name for one symbol or set"),
    ("let stop", "expected ="),
    ("symbols k", "symbols have to be declared first"),
  ] {
    expect mistake_in(heading + line) == "7: {message}"
  }

  expect mistake_in("rule Early.") == "1: a rule needs a stage above it"
  expect mistake_in("symbols a\nstage one\na -> 0") == "3: a rewrite needs a rule above it"
}

test "any line is either read or refused" (line: Text) { _ = mistake_in(heading + line) }
