// Looks up and edits the list of the teacher's entries.
import ./added_nouns { AddedNoun }

// Returns her entry for this word. In a file that was edited to have several, the last one counts.
pub fn entry_for(added: [AddedNoun], word: Str) -> AddedNoun? {
  claim (result is none) == added.all(each => each.word() != word)
  claim if result is some(own) { own.word() == word and added.has(own) }

  added.last_where(each => each.word() == word)
}

// A new word comes last, and an entry that's replaced keeps its place.
pub fn with_entry(added: [AddedNoun], own: AddedNoun) -> List<AddedNoun> {
  // The new entry counts, and every other word has the entry that it had.
  claim every word: Text {
    if entry_for(added, word) returns earlier and entry_for(result, word) returns entry {
      entry == if word == own.word() { own } else { earlier }
    }
  }

  // No other entry is lost or moved.
  claim result.size == added.size + if entry_for(added, own.word()) is none { 1 } else { 0 }
  claim every at, each in added {
    result[at] == if each.word() == own.word() { own } else { each }
  }

  word = own.word()
  if entry_for(added, word) is none { return added + [own] }
  added.map(each => if each.word() == word { own } else { each })
}

pub fn without_entry(added: [AddedNoun], word: Str) -> List<AddedNoun> {
  // The word has no entry, and every other has the one that it had.
  claim every other: Text {
    entry_for(result, other) == if other == word { none } else { entry_for(added, other) }
  }

  added.filter(each => each.word() != word)
}
