// Chooses the fill-in exercises.
import random
import ./key { Answer, Table }
import ./nouns { Noun }
import ./slots { Case, Number, Slot }

// An exercise carries its answer, so a slot that isn't in the key can't be asked.
pub data Exercise { noun: Noun, slot: Slot, answer: Answer }

// The words before and after the blank. Each sentence is grammatical with any noun.
pub table sentence(case: Case, number: Number) -> (Str, Str) {
  :nominative  | :singular => ("Missä ", " on?")
  :nominative  | :plural   => ("Missä ", " ovat?")
  :genitive    | _         => ("Tässä on ", " kuva.")
  :partitive   | _         => ("Ajattelen usein ", ".")
  :inessive    | _         => ("Mikä ", " on parasta?")
  :elative     | _         => ("Puhumme tänään ", ".")
  :illative    | _         => ("Haluan tutustua ", ".")
  :adessive    | _         => ("Myös ", " on oma tarinansa.")
  :ablative    | :singular => ("Se näyttää ", ".")
  :ablative    | :plural   => ("Ne näyttävät ", ".")
  :allative    | _         => ("Mitä ", " tapahtui?")
  :essive      | :singular => ("Pidin sitä ", ".")
  :essive      | :plural   => ("Pidin niitä ", ".")
  :translative | :singular => ("Luulin sitä ", ".")
  :translative | :plural   => ("Luulin niitä ", ".")
}

// The nominative singular isn't asked, since it's printed as the hint.
fn is_asked(slot: Slot, cases: [Case]) -> Bool {
  cases.has(slot.case) and slot != Slot { case: :nominative, number: :singular }
}

fn candidates(table: Table, cases: [Case]) -> List<Exercise> {
  // Each has the answer that the noun's table has for that slot.
  claim every exercise in result {
    exercise.noun == table.noun and table.outcomes.get(exercise.slot) == :settled(exercise.answer)
  }

  var found = List<Exercise>()
  for slot, outcome in table.outcomes {
    if outcome is :settled(answer) and is_asked(slot, cases) {
      found.push(Exercise { noun: table.noun, slot, answer })
    }
  }

  found
}

pub type PerNoun = Int where it >= 1

// Picks `per_noun` different exercises for each noun, or all that it has, and shuffles them.
pub fn choose(tables: [Table], cases: [Case], per_noun: PerNoun, seed: Int) -> List<Exercise> {
  var rng = random.new(seed), chosen = List<Exercise>()
  for table in tables {
    possible = candidates(table, cases)
    chosen.append(rng.sample(possible, min(per_noun, possible.size)))
  }

  rng.shuffle(edit chosen)
  chosen
}
