// The teacher's rulings on disputed forms, and the file that keeps them.
import io
import json { Json }
import ./slots { Slot }

pub type Verdict = right | wrong

// A ruling is about one exact form, so it never settles a different disagreement that comes later.
pub data Ruling { noun: Text, slot: Slot, form: Text, verdict: Verdict }

// These are in the order they were made. Of several on the same form, the last one counts.
pub data Rulings { rulings: List<Ruling> }

pub Rulings is Json { is_saved = true }

pub fn Rulings.verdict(self, noun: Str, slot: Slot, form: Str) -> Verdict? {
  @rulings.last_where(
    each => each.noun == noun and each.slot == slot and each.form == form
  )?.verdict
}

pub fn Rulings.record(edit self, ruling: Ruling) {
  // The new ruling counts, and every other form's ruling stays as it was.
  claim @verdict(ruling.noun, ruling.slot, ruling.form) == ruling.verdict
  claim every noun: Text, slot: Slot, form: Text {
    if noun != ruling.noun or slot != ruling.slot or form != ruling.form {
      @verdict(noun, slot, form) == (old self).verdict(noun, slot, form)
    }
  }

  @rulings.push(ruling)
}

// A file that's missing has no rulings. One that's damaged is an error, and is never overwritten.
fn decode(contents: [u8]?) -> Rulings {
  saved = contents else return Rulings { rulings: [] }
  json.decode_saved<Rulings>(saved)
}

pub fn load(file: Path) -> Rulings {
  contents = io.read(file) catch io.Error { reason: :missing, .. } { return decode(none) }
  decode(contents)
}

// Adds to what the file holds now, even if another run has just changed it.
pub fn save(file: Path, added: [Ruling]) {
  io.update(file, contents => {
    var all = decode(contents)
    for ruling in added { all.record(ruling) }
    "{json.pretty(json.encode(all))}\n".into_bytes()
  })
}
