// The teacher's rulings on forms, and the file that keeps them with the nouns that she added.
import io
import json { Json }
import ./added_list
import ./added_nouns { AddedNoun }
import ./slots { Slot }
import ./spelling

pub type Verdict = right | wrong

// A ruling is about one exact form, so it never settles a different disagreement that comes later.
pub data Ruling { noun: Text, slot: Slot, form: Text, verdict: Verdict }

// Both lists are in the order they were made. Of several rulings on the same form, the last counts.
pub data Rulings { rulings: List<Ruling>, nouns: List<AddedNoun> = [] }

// A file with no added nouns is written as it always was, so an older build can still read it.
pub Rulings is Json {
  is_saved = true
  omits_defaults = true
}

pub fn Rulings.verdict(self, noun: Str, slot: Slot, form: Str) -> Verdict? {
  // A form has a verdict only if the teacher ruled on just that form.
  claim (result is none)
    == @rulings.all(each => each.noun != noun or each.slot != slot or each.form != form)

  // It's the verdict of her last ruling on that form.
  claim every at, ruling in @rulings {
    if ruling.noun == noun and ruling.slot == slot and ruling.form == form {
      result == ruling.verdict or any later in at + 1..@rulings.size {
        @rulings[later].noun == noun
          and @rulings[later].slot == slot
          and @rulings[later].form == form
      }
    }
  }

  @rulings.last_where(
    each => each.noun == noun and each.slot == slot and each.form == form
  )?.verdict
}

// Returns the forms that have a ruling in this slot of the noun.
pub fn Rulings.forms(self, noun: Str, slot: Slot) -> List<Text> {
  claim every form: Text { result.has(form) == (@verdict(noun, slot, form) is not none) }

  @rulings.filter(each => each.noun == noun and each.slot == slot).map(each => each.form)
}

pub fn Rulings.record(edit self, ruling: Ruling) {
  // The new ruling counts, and every other form's ruling stays as it was.
  claim @verdict(ruling.noun, ruling.slot, ruling.form) == ruling.verdict
  claim every noun: Text, slot: Slot, form: Text {
    if noun != ruling.noun or slot != ruling.slot or form != ruling.form {
      @verdict(noun, slot, form) == (old self).verdict(noun, slot, form)
    }
  }

  @rulings.push(ruling)
}

// A file that's missing has no rulings. One that's damaged is an error, and is never overwritten.
fn decode(contents: [u8]?) -> Rulings {
  claim if succeeds {
    if contents is some(text) {
      result == json.decode_saved<Rulings>(text)
    } else {
      result.rulings.is_empty() and result.nouns.is_empty()
    }
  }

  saved = contents else return Rulings { rulings: [] }
  json.decode_saved<Rulings>(saved)
}

fn encode(all: Rulings) -> List<u8> { "{json.pretty(json.encode(all))}\n".into_bytes() }

// The file may have been edited, so each ruling is read as if it had been typed. Saving doesn't go
// through this, and leaves her spelling in the file.
fn Rulings.as_typed(take self) -> Rulings {
  claim result.follows(old self) and result.nouns == old @nouns

  rulings = @rulings.map(each => Ruling {
    ..each,
    noun: spelling.for_matching(each.noun),
    form: spelling.for_matching(each.form),
  })

  Rulings { ..self, rulings }
}

// Each form has the verdict of the last saved ruling that would name it if it were typed.
spec fn Rulings.follows(self, saved: Rulings) -> Bool {
  every noun: Text, slot: Slot, form: Text {
    @verdict(noun, slot, form)
      == saved.rulings.last_where(
        each => spelling.for_matching(each.noun) == noun
          and each.slot == slot
          and spelling.for_matching(each.form) == form
      )?.verdict
  }
}

pub fn load(file: Path, must_exist: Bool = false) -> Rulings {
  // It gives what the file holds. No failure is taken for having no rulings, except that a file
  // which needn't exist is missing.
  claim if succeeds {
    (any io.read(path, _) returned saved {
      path == file and result == json.decode_saved<Rulings>(saved).as_typed()
    })
      or (not must_exist
        and io.read(file) failed io.Error { reason: :missing, .. }
        and result.rulings.is_empty()
        and result.nouns.is_empty())
  }

  // No ruling misses its form, however the file spells it.
  claim if succeeds {
    (any io.read(path, _) returned saved {
      path == file and result.follows(json.decode_saved<Rulings>(saved))
    }) or io.read(file) failed _
  }

  contents = io.read(file) catch e {
    if e.reason is :missing and not must_exist { return decode(none) }
    fail e
  }

  decode(contents).as_typed()
}

// Adds to what the file holds now, even if another run has just changed it.
pub fn save(file: Path, added: [Ruling]) {
  claim never uses files except [io.update]

  io.update(file, contents => extended(contents, added))
}

fn extended(contents: [u8]?, added: [Ruling]) -> List<u8> {
  // Nothing is lost: the new file holds the old one's nouns, its rulings, and then the added ones.
  // So a file that can't be read is never replaced.
  claim if succeeds {
    any saved: Rulings {
      json.means_as_saved(result, saved)
        and saved.rulings == decode(contents).rulings + added
        and saved.nouns == decode(contents).nouns
    }
  }

  var all = decode(contents)
  for ruling in added { all.record(ruling) }
  encode(all)
}

// Adds the noun to what the file holds now. Returns true if it replaced an entry.
pub fn save_noun(file: Path, own: AddedNoun) -> Bool {
  claim never uses files except [io.update]

  var did_replace = false
  io.update(file, contents => {
    did_replace = added_list.entry_for(decode(contents).nouns, own.word()) is not none
    with_noun(contents, own)
  })

  did_replace
}

fn with_noun(contents: [u8]?, own: AddedNoun) -> List<u8> {
  // No ruling is lost, and the nouns change in no other way.
  claim if succeeds {
    any saved: Rulings {
      json.means_as_saved(result, saved)
        and saved.rulings == decode(contents).rulings
        and saved.nouns == added_list.with_entry(decode(contents).nouns, own)
    }
  }

  all = decode(contents)
  encode(Rulings { ..all, nouns: added_list.with_entry(all.nouns, own) })
}

pub data NotAdded {}

// Drops the noun from what the file holds now. Its rulings stay, and count again if it comes back.
// Returns the entry that it had.
pub fn remove_noun(file: Path, word: Str) -> AddedNoun {
  claim never uses files except [io.update]

  var removed: AddedNoun? = none
  io.update(file, contents => {
    removed = added_list.entry_for(decode(contents).nouns, word)
    without_noun(contents, word)
  })

  removed else panic("without_noun fails if there's no entry")
}

fn without_noun(contents: [u8]?, word: Str) -> List<u8> {
  // No ruling is lost, not even this noun's, and nor is any other noun.
  claim if succeeds {
    any saved: Rulings {
      json.means_as_saved(result, saved)
        and saved.rulings == decode(contents).rulings
        and saved.nouns == added_list.without_entry(decode(contents).nouns, word)
    }
  }

  all = decode(contents)
  if added_list.entry_for(all.nouns, word) is none { fail NotAdded {} }
  encode(Rulings { ..all, nouns: added_list.without_entry(all.nouns, word) })
}
