// Chooses the fill-in exercises.
import random
import xxh
import ./comparison { Compared }
import ./key { Answer, Table }
import ./nouns { Noun }
import ./rulings { Rulings }
import ./slots { Case, Number, Slot }

// An exercise carries its answer, so a slot that isn't in the key can't be asked.
pub data Exercise { noun: Noun, slot: Slot, answer: Answer }

// The words before and after the blank. Each sentence is grammatical with any noun.
pub table sentence(case: Case, number: Number) -> (Str, Str) {
  :nominative  | :singular => ("Missä ", " on?")
  :nominative  | :plural   => ("Missä ", " ovat?")
  :genitive    | _         => ("Tässä on ", " kuva.")
  :partitive   | _         => ("Ajattelen usein ", ".")
  :inessive    | _         => ("Mikä ", " on parasta?")
  :elative     | _         => ("Puhumme tänään ", ".")
  :illative    | _         => ("Haluan tutustua ", ".")
  :adessive    | _         => ("Myös ", " on oma tarinansa.")
  :ablative    | :singular => ("Se näyttää ", ".")
  :ablative    | :plural   => ("Ne näyttävät ", ".")
  :allative    | _         => ("Mitä ", " tapahtui?")
  :essive      | :singular => ("Pidin sitä ", ".")
  :essive      | :plural   => ("Pidin niitä ", ".")
  :translative | :singular => ("Luulin sitä ", ".")
  :translative | :plural   => ("Luulin niitä ", ".")
}

// The nominative singular isn't asked, since it's printed as the hint.
fn is_asked(slot: Slot, cases: [Case]) -> Bool {
  cases.has(slot.case) and slot != Slot { case: :nominative, number: :singular }
}

// It's about the table's noun, and has the answer that the table has for its slot.
pub spec fn Exercise.is_from(self, table: Table) -> Bool {
  @noun == table.noun and table.outcomes.get(@slot) == :settled(@answer)
}

// The slot has an answer, is in one of the chosen cases, and isn't the hint.
spec fn may_ask(table: Table, slot: Slot, cases: [Case]) -> Bool {
  table.outcomes.get(slot) is some(:settled(_))
    and cases.has(slot.case)
    and (slot.case != :nominative or slot.number == :plural)
}

spec fn possible_count(table: Table, cases: [Case]) -> Int {
  table.outcomes.entry_list().count(entry => may_ask(table, entry.key, cases))
}

fn candidates(table: Table, cases: [Case]) -> List<Exercise> {
  claim every exercise in result {
    exercise.is_from(table) and may_ask(table, exercise.slot, cases)
  }

  // Each slot that may be asked is there, once.
  claim every slot: Slot {
    if may_ask(table, slot, cases) { result.any(exercise => exercise.slot == slot) }
  }

  claim result.all_distinct(exercise => exercise.slot)
  claim result.size == possible_count(table, cases)

  var found = List<Exercise>()
  for slot, outcome in table.outcomes {
    invariant every done: Slot {
      if may_ask(table, done, cases) and not _rest.has(done) {
        found.any(each => each.slot == done)
      }
    }

    if outcome is :settled(answer) and is_asked(slot, cases) {
      found.push(Exercise { noun: table.noun, slot, answer })
    }
  }

  found
}

pub type PerNoun = Int where it >= 1

spec fn share(noun: Noun, tables: [Table], cases: [Case], per_noun: Int) -> Int {
  tables.sum(table => if table.noun == noun {
    min(per_noun, possible_count(table, cases))
  } else {
    0
  })
}

// Picks `per_noun` different exercises for each noun, or all that it has, and shuffles them.
pub fn choose(tables: [Table], cases: [Case], per_noun: PerNoun, seed: Int) -> List<Exercise> {
  // Each may be asked, and has the answer from its noun's table.
  claim every exercise in result {
    any table in tables {
      exercise.is_from(table) and may_ask(table, exercise.slot, cases)
    }
  }

  // Each noun gets its share.
  claim every noun: Noun {
    result.count(exercise => exercise.noun == noun) == share(noun, tables, cases, per_noun)
  }

  // Nothing is asked twice.
  claim if tables.all_distinct(table => table.noun) {
    result.all_distinct(exercise => (exercise.noun, exercise.slot))
  }

  var rng = random.new(seed), chosen = List<Exercise>()
  for at, table in tables {
    invariant every noun: Noun {
      chosen.count(exercise => exercise.noun == noun) == share(noun, tables[..at], cases, per_noun)
    }

    invariant if tables.all_distinct(each => each.noun) {
      chosen.all_distinct(exercise => (exercise.noun, exercise.slot))
    }

    chosen.append(draw(table, cases, per_noun, edit rng))
  }

  rng.shuffle(edit chosen)
  chosen
}

fn draw(table: Table, cases: [Case], per_noun: PerNoun, edit rng: random.Rng) -> List<Exercise> {
  claim every exercise in result {
    exercise.is_from(table) and may_ask(table, exercise.slot, cases)
  }

  claim result.size == min(per_noun, possible_count(table, cases))
  claim result.all_distinct(exercise => exercise.slot)
  claim every noun: Noun {
    result.count(exercise => exercise.noun == noun)
      == if table.noun == noun { result.size } else { 0 }
  }

  possible = candidates(table, cases)
  rng.sample(possible, min(per_noun, possible.size))
}

// It leaves out I, L, O and U, which are easily misread.
const code_symbols = "0123456789ABCDEFGHJKMNPQRSTVWXYZ"

// Returns six capitals or digits that stand for what's asked, in order. The answers play no part,
// so a corrected key still matches the sheets that were handed out.
pub fn sheet_code(chosen: [Exercise]) -> Text {
  code_of(chosen.map(exercise => (exercise.noun.word, exercise.slot)))
}

fn code_of(questions: [(Text, Slot)]) -> Text {
  lines = questions.map(((word, slot)) => "{word} {slot.case.name} {slot.number.name}\n")
  var bits = xxh.xxh64(lines.join("")), code = ""
  for _ in 0..6 {
    code.push_char(Char(code_symbols[Int(bits % 32)]))
    bits /= 32
  }

  code
}

pub proof fn drawn_answers_are_fair(exercise: Exercise, compared: Compared, rulings: Rulings) {
  require exercise.is_from(Table.of(compared, rulings))
  claim exercise.noun == compared.paradigm.noun
  claim any cell in compared.cells {
    cell.slot == exercise.slot
      and exercise.answer.is_fair(exercise.noun, exercise.slot, cell.by_old_module, rulings)
  }
}
