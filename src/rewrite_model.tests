// A slow model of a rewrite, which backtracks on the text itself and uses no transducer.
import ./rewrite { Item, Rewrite }

fn matches(pattern: [Item], text: [u8]) -> Bool {
  item = pattern.first() else return text.is_empty()
  if item.repeat is not :once and matches(pattern[1..], text) { return true }
  if text.is_empty() or not item.symbols.has(text[0]) { return false }
  matches(if item.repeat is :any_number { pattern } else { pattern[1..] }, text[1..])
}

fn applies_at(rewrite: Rewrite, text: [u8], at: Int) -> Bool {
  end = at + rewrite.target.size
  if end > text.size { return false }
  for offset, symbols in rewrite.target {
    if not symbols.has(text[at + offset]) { return false }
  }

  var follows_left = false, precedes_right = false
  for from in 0..=at {
    follows_left = follows_left or matches(rewrite.left, text[from..at])
  }

  for to in end..=text.size {
    precedes_right = precedes_right or matches(rewrite.right, text[end..to])
  }

  follows_left and precedes_right
}

pub fn rewritten(rewrite: Rewrite, text: [u8]) -> Set<List<u8>> {
  var results: List<List<u8>> = [[]], at = 0
  while at < text.size {
    if applies_at(rewrite, text, at) {
      results = results.flat_map(result => rewrite.outputs.map(output => result + output))
      at += rewrite.target.size
    } else {
      for edit result in results { result.push(text[at]) }
      at += 1
    }
  }

  Set.of(results)
}
