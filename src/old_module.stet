// The school's older Python module, legacy/taivutus.py. old_module.py answers the port.
import glue

// A dictionary entry as the old module has it. Nothing in it has been checked.
pub data Entry { kotus_type: Int, gradation: Text, stem: Text, english: Text }

// An entry that stands in for the whole dictionary during one call. It's for what follows the
// prefix, which is inflected as a word by itself.
pub data LentEntry { prefix: Text, entry: Entry, weak_stems: List<Text> }

pub port OldModule {
  headwords() readonly -> List<Text>
  lookup(word: Str) readonly -> Entry? fails glue.LibraryError
  inflect(word: Str, case: Str, is_plural: Bool, lent: LentEntry?) readonly -> List<Text>
    fails glue.LibraryError
}
