// Stand-ins for the old module, for faults that the real one doesn't have.
import glue
import ./old_module { Entry, OldModule }

// An old module that has one headword, kauppa, and can't inflect it. With no entry, it can't look
// it up either.
pub data BrokenModule { entry: Entry? }

pub BrokenModule is OldModule {
  fn headwords(self) -> List<Text> { ["kauppa"] }

  fn lookup(self, _word: Str) -> Entry? fails glue.LibraryError {
    entry = @entry else fail glue.LibraryError { message: "too few values" }
    entry
  }

  fn inflect(self, _word: Str, _case: Str, _is_plural: Bool) -> List<Text> fails glue.LibraryError {
    fail glue.LibraryError { message: "no such case" }
  }
}
