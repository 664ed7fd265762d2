// Stand-ins for the teacher, and for the old module with faults that the real one doesn't have.
import glue
import ./added_nouns { AddedNoun }
import ./old_module { Entry, LentEntry, OldModule }

// An old module that has one headword, kauppa, and can't inflect it. With no entry, it can't look
// it up either.
pub data BrokenModule { entry: Entry? }

pub BrokenModule is OldModule {
  fn headwords(self) -> List<Text> { ["kauppa"] }

  fn lookup(self, _word: Str) -> Entry? fails glue.LibraryError {
    entry = @entry else fail glue.LibraryError { message: "too few values" }
    entry
  }

  fn inflect(self, _word: Str, _case: Str, _is_plural: Bool, _lent: LentEntry?) -> List<Text>
      fails glue.LibraryError {
    fail glue.LibraryError { message: "no such case" }
  }
}

// Reads a headword, three forms, a type and any gradation, such as "tee teen teetä teitä 18".
pub fn added_noun(line: Str) -> AddedNoun {
  words = line.words().list()
  AddedNoun {
    headword: words[0],
    genitive: words[1],
    partitive: words[2],
    partitive_plural: words[3],
    kotus_type: words[4].to_int() else panic("a type is a number"),
    gradation: words.get(5) else "",
    meaning: "a meaning",
  }
}
