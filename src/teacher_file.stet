// The file that keeps the teacher's rulings and the nouns that she added. To her it's the rulings
// file.
import io
import json { Json }
import ./added_list
import ./added_nouns { AddedNoun }
import ./rulings { Ruling, Rulings }
import ./slots { Slot }
import ./spelling

// What the file holds, in the order it was made and spelled as it is there. Saving goes through
// this alone, so it leaves her spelling as it was.
pub data SavedFile { rulings: List<Ruling>, nouns: List<AddedNoun> = [] }

// A file with no added nouns is written as it always was, so an older build can still read it.
pub SavedFile is Json {
  is_saved = true
  omits_defaults = true
}

// What the commands go by.
pub data Decisions { rulings: Rulings, nouns: List<AddedNoun> }

fn SavedFile.record(edit self, ruling: Ruling) {
  // The new ruling counts, and every other form's ruling stays as it was.
  claim every noun: Text, slot: Slot, form: Text {
    is_named = noun == spelling.for_matching(ruling.noun)
      and slot == ruling.slot
      and form == spelling.for_matching(ruling.form)
    rulings.saved_verdict(@rulings, noun, slot, form)
      == if is_named {
        ruling.verdict
      } else {
        rulings.saved_verdict(old @rulings, noun, slot, form)
      }
  }

  @rulings.push(ruling)
}

// A file that's missing has no rulings. One that's damaged is an error, and is never overwritten.
fn decode(contents: [u8]?) -> SavedFile {
  claim if succeeds {
    if contents is some(text) {
      result == json.decode_saved<SavedFile>(text)
    } else {
      result.rulings.is_empty() and result.nouns.is_empty()
    }
  }

  saved = contents else return SavedFile { rulings: [] }
  json.decode_saved<SavedFile>(saved)
}

fn encode(all: SavedFile) -> List<u8> { "{json.pretty(json.encode(all))}\n".into_bytes() }

pub fn load(file: Path, must_exist: Bool = false) -> Decisions {
  // It gives what the file holds. No failure is taken for an empty file, except that a file which
  // needn't exist is missing.
  claim if succeeds {
    (any io.read(path, _) returned contents {
      saved = json.decode_saved<SavedFile>(contents)
      path == file
        and result.rulings == Rulings.from_saved(saved.rulings)
        and result.nouns == saved.nouns
    })
      or (not must_exist
        and io.read(file) failed io.Error { reason: :missing, .. }
        and result.rulings.in_order.is_empty()
        and result.nouns.is_empty())
  }

  contents: List<u8>? = io.read(file) catch e {
    if must_exist or e.reason is not :missing { fail e }
    none
  }

  SavedFile { rulings: saved, nouns } = decode(contents)
  Decisions { rulings: Rulings.from_saved(saved), nouns }
}

// Adds to what the file holds now, even if another run has just changed it.
pub fn save_rulings(file: Path, added: [Ruling]) {
  claim never uses files except [io.update]

  io.update(file, contents => extended(contents, added))
}

fn extended(contents: [u8]?, added: [Ruling]) -> List<u8> {
  // Nothing is lost: the new file holds the old one's nouns, its rulings, and then the added ones.
  // So a file that can't be read is never replaced.
  claim if succeeds {
    any saved: SavedFile {
      json.means_as_saved(result, saved)
        and saved.rulings == decode(contents).rulings + added
        and saved.nouns == decode(contents).nouns
    }
  }

  var all = decode(contents)
  for ruling in added { all.record(ruling) }
  encode(all)
}

// Adds the noun to what the file holds now. Returns true if it replaced an entry.
pub fn save_noun(file: Path, own: AddedNoun) -> Bool {
  claim never uses files except [io.update]

  var did_replace = false
  io.update(file, contents => {
    did_replace = added_list.entry_for(decode(contents).nouns, own.word()) is not none
    with_noun(contents, own)
  })

  did_replace
}

fn with_noun(contents: [u8]?, own: AddedNoun) -> List<u8> {
  // No ruling is lost, and the nouns change in no other way.
  claim if succeeds {
    any saved: SavedFile {
      json.means_as_saved(result, saved)
        and saved.rulings == decode(contents).rulings
        and saved.nouns == added_list.with_entry(decode(contents).nouns, own)
    }
  }

  all = decode(contents)
  encode(SavedFile { ..all, nouns: added_list.with_entry(all.nouns, own) })
}

pub data NotAdded {}

// Drops the noun from what the file holds now. Its rulings stay, and count again if it comes back.
// Returns the entry that it had.
pub fn remove_noun(file: Path, word: Str) -> AddedNoun {
  claim never uses files except [io.update]

  var removed: AddedNoun? = none
  io.update(file, contents => {
    removed = added_list.entry_for(decode(contents).nouns, word)
    without_noun(contents, word)
  })

  removed else panic("without_noun fails if there's no entry")
}

fn without_noun(contents: [u8]?, word: Str) -> List<u8> {
  // No ruling is lost, not even this noun's, and nor is any other noun.
  claim if succeeds {
    any saved: SavedFile {
      json.means_as_saved(result, saved)
        and saved.rulings == decode(contents).rulings
        and saved.nouns == added_list.without_entry(decode(contents).nouns, word)
    }
  }

  all = decode(contents)
  if added_list.entry_for(all.nouns, word) is none { fail NotAdded {} }
  encode(SavedFile { ..all, nouns: added_list.without_entry(all.nouns, word) })
}
