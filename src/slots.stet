// The places in a noun's table.

pub table Case | meaning: Str {
  nominative   | "the subject"
  genitive     | "of"
  partitive    | "some of"
  inessive     | "in"
  elative      | "out of"
  illative     | "into"
  adessive     | "on, at"
  ablative     | "off, from"
  allative     | "onto, to"
  essive       | "as"
  translative  | "becoming"
}

pub type Number = singular | plural

// One cell of a table, such as the genitive plural.
pub data Slot { case: Case, number: Number }

pub fn Slot.name(self) -> Text { "{@case.name} {@number.name}" }

// Every slot, in the order of a table's rows.
pub fn Slot.all() -> List<Slot> {
  claim every slot: Slot { result.has(slot) }
  claim result.all_distinct(slot => slot)

  Case.all.flat_map(case => [Slot { case, number: :singular }, Slot { case, number: :plural }])
}
