// The teacher's rulings on forms.
import ./slots { Slot }
import ./spelling

pub type Verdict = right | wrong

// A ruling is about one exact form, so it never settles a different disagreement that comes later.
pub data Ruling { noun: Text, slot: Slot, form: Text, verdict: Verdict }

// The rulings as they count, which is with each noun and form spelled for matching. Of several on
// the same form, the last counts. A plain list of rulings is spelled as it was saved.
pub type Rulings { pub readonly in_order: List<Ruling> }

// The file may have been edited, so each ruling is read as if it had been typed.
pub fn Rulings.from_saved(saved: [Ruling]) -> Rulings {
  // No ruling misses its form, however the file spells it.
  claim every noun: Text, slot: Slot, form: Text {
    result.verdict(noun, slot, form) == saved_verdict(saved, noun, slot, form)
  }

  in_order = saved.map(each => Ruling {
    ..each,
    noun: spelling.for_matching(each.noun),
    form: spelling.for_matching(each.form),
  })

  Rulings { in_order }
}

// The verdict of the last saved ruling that would name this form if it were typed.
pub spec fn saved_verdict(saved: [Ruling], noun: Str, slot: Slot, form: Str) -> Verdict? {
  saved.last_where(
    each => spelling.for_matching(each.noun) == noun
      and each.slot == slot
      and spelling.for_matching(each.form) == form
  )?.verdict
}

pub fn Rulings.verdict(self, noun: Str, slot: Slot, form: Str) -> Verdict? {
  // A form has a verdict only if the teacher ruled on just that form.
  claim (result is none)
    == @in_order.all(each => each.noun != noun or each.slot != slot or each.form != form)

  // It's the verdict of her last ruling on that form.
  claim every at, ruling in @in_order {
    if ruling.noun == noun and ruling.slot == slot and ruling.form == form {
      result == ruling.verdict or any later in at + 1..@in_order.size {
        @in_order[later].noun == noun
          and @in_order[later].slot == slot
          and @in_order[later].form == form
      }
    }
  }

  @in_order.last_where(
    each => each.noun == noun and each.slot == slot and each.form == form
  )?.verdict
}

// Returns the forms that have a ruling in this slot of the noun.
pub fn Rulings.forms(self, noun: Str, slot: Slot) -> List<Text> {
  claim every form: Text { result.has(form) == (@verdict(noun, slot, form) is not none) }

  @in_order.filter(each => each.noun == noun and each.slot == slot).map(each => each.form)
}
