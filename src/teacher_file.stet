// The file that keeps the teacher's rulings and the nouns that she added. To her it's the rulings
// file.
import io
import json { Json }
import ./added_list
import ./added_nouns { AddedNoun }
import ./rulings { Ruling, Rulings }
import ./slots { Slot }
import ./spelling

// What the file holds, in the order it was made and spelled as it is there. Saving goes through
// this alone, so it leaves her spelling as it was.
pub data SavedFile { rulings: List<Ruling>, nouns: List<AddedNoun> = [] }

// A file with no added nouns is written as it always was, so an older build can still read it.
pub SavedFile is Json {
  is_saved = true
  omits_defaults = true
}

// What the commands go by.
pub data Decisions { rulings: Rulings, nouns: List<AddedNoun> }

// A file that's missing has no rulings. One that's damaged is an error, and is never overwritten.
fn decode(contents: [u8]?) -> SavedFile {
  claim if succeeds {
    if contents is some(text) {
      result == json.decode_saved<SavedFile>(text)
    } else {
      result.rulings.is_empty() and result.nouns.is_empty()
    }
  }

  saved = contents else return SavedFile { rulings: [] }
  json.decode_saved<SavedFile>(saved)
}

fn encode(all: SavedFile) -> List<u8> { "{json.pretty(json.encode(all))}\n".into_bytes() }

pub fn load(file: Path, must_exist: Bool = false) -> Decisions {
  // It gives what the file holds. No failure is taken for an empty file, except that a file which
  // needn't exist is missing.
  claim if succeeds {
    (any io.read(path, _) returned contents {
      saved = json.decode_saved<SavedFile>(contents)
      path == file
        and result.rulings == Rulings.from_saved(saved.rulings)
        and result.nouns == saved.nouns
    })
      or (not must_exist
        and io.read(file) failed io.Error { reason: :missing, .. }
        and result.rulings.in_order.is_empty()
        and result.nouns.is_empty())
  }

  contents: List<u8>? = io.read(file) catch e {
    if must_exist or e.reason is not :missing { fail e }
    none
  }

  SavedFile { rulings: saved, nouns } = decode(contents)
  Decisions { rulings: Rulings.from_saved(saved), nouns }
}

pub fn save_rulings(file: Path, added: [Ruling]) {
  claim never uses files except [io.update]

  _ = update(file, :add_rulings(added))
}

// Returns true if it replaced an entry.
pub fn save_noun(file: Path, own: AddedNoun) -> Bool {
  claim never uses files except [io.update]

  update(file, :put_noun(own)) is not none
}

pub data NotAdded {}

// Returns the entry that the noun had. Its rulings stay, and count again if it comes back.
pub fn remove_noun(file: Path, word: Str) -> AddedNoun {
  claim never uses files except [io.update]

  update(file, :drop_noun(word)) else panic("dropping a noun fails if it has no entry")
}

type Change = add_rulings([Ruling]) | put_noun(AddedNoun) | drop_noun(Str)

// Changes what the file holds now, even if another run has just changed it. Returns the entry that
// was replaced or dropped, if any.
fn update(file: Path, change: Change) -> AddedNoun? {
  var displaced: AddedNoun? = none  // `io.update` has no result of its own to carry this.
  io.update(file, contents => {
    rewritten = rewrite(contents, change)
    displaced = rewritten.displaced
    rewritten.contents
  })

  displaced
}

// Nothing is lost. Rulings are only added at the end, and the nouns change only as was asked.
spec fn SavedFile.follows(self, before: SavedFile, change: Change) -> Bool {
  match change {
    :add_rulings(added) => @rulings == before.rulings + added and @nouns == before.nouns
    :put_noun(own) =>
      @rulings == before.rulings and @nouns == added_list.with_entry(before.nouns, own)
    :drop_noun(word) =>
      @rulings == before.rulings and @nouns == added_list.without_entry(before.nouns, word)
  }
}

data Rewritten { contents: List<u8>, displaced: AddedNoun? }

fn rewrite(contents: [u8]?, change: Change) -> Rewritten {
  // The new contents follow from the old, so a file that can't be read is never replaced.
  claim if succeeds {
    any saved: SavedFile {
      json.means_as_saved(result.contents, saved) and saved.follows(decode(contents), change)
    }
  }

  var saved = decode(contents)
  displaced = saved.apply(change)
  Rewritten { contents: encode(saved), displaced }
}

// Returns the entry that was replaced or dropped, if any.
fn SavedFile.apply(edit self, change: Change) -> AddedNoun? {
  claim if succeeds { @follows(old self, change) }

  match change {
    :add_rulings(added) => {
      for ruling in added { @record(ruling) }
      none
    }
    :put_noun(own) => {
      replaced = added_list.entry_for(@nouns, own.word())
      @nouns = added_list.with_entry(@nouns, own)
      replaced
    }
    :drop_noun(word) => {
      dropped = added_list.entry_for(@nouns, word) else fail NotAdded {}
      @nouns = added_list.without_entry(@nouns, word)
      dropped
    }
  }
}

fn SavedFile.record(edit self, ruling: Ruling) {
  // The new ruling counts, and every other form's ruling stays as it was.
  claim every noun: Text, slot: Slot, form: Text {
    is_named = noun == spelling.for_matching(ruling.noun)
      and slot == ruling.slot
      and form == spelling.for_matching(ruling.form)
    rulings.saved_verdict(@rulings, noun, slot, form)
      == if is_named {
        ruling.verdict
      } else {
        rulings.saved_verdict(old @rulings, noun, slot, form)
      }
  }

  @rulings.push(ruling)
}
