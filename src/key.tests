import ./nouns { dictionary_noun }
import ./old_module { OldModule }
import ./rulings { Ruling, Verdict }
import ./spelling

const partitive = Slot { case: :partitive, number: :singular }

// Returns the tables of these nouns of the dictionary, before any ruling.
pub fn tables_of(words: [Text]) -> List<Table> {
  words.map(word => Table.of(Compared.of(word, []), Rulings.from_saved([])))
}

pub fn cell_of(by_rules: [Text], by_old_module: [Text]) -> Cell {
  Cell {
    slot: partitive,
    by_rules: by_rules.map(text => Form { text, is_rare: false }),
    by_old_module: copy by_old_module,
  }
}

fn ruled(verdicts: [(Text, Verdict)]) -> Rulings {
  saved = verdicts.map(((form, verdict)) => Ruling { noun: "meri", slot: partitive, form, verdict })
  Rulings.from_saved(saved)
}

fn shown(outcome: Outcome) -> Text {
  match outcome {
    :settled(answer) => answer.text(dictionary_noun("meri"))
    :awaits_ruling => "awaits"
    :all_ruled_wrong => "none"
  }
}

fn key_for(by_rules: [Text], by_old_module: [Text], verdicts: [(Text, Verdict)]) -> Text {
  shown(settle("meri", cell_of(by_rules, by_old_module), ruled(verdicts)))
}

// Where the two agree, the key has every form.
expect key_for(["a", "b"], ["b", "a"], []) == "a / b"

// Each disputed form needs a ruling, and the undisputed ones wait with it.
expect key_for(["a"], ["b"], []) == "awaits"
expect key_for(["a"], ["b"], [("a", :right)]) == "awaits"
expect key_for(["a", "b"], ["a"], []) == "awaits"
expect key_for(["a"], [], []) == "awaits"

// The teacher may side with either, both or neither.
expect key_for(["a"], ["b"], [("a", :right), ("b", :wrong)]) == "a"
expect key_for(["a"], ["b", "b"], [("a", :wrong), ("b", :right)]) == "b"
expect key_for(["a"], ["b"], [("a", :right), ("b", :right)]) == "a / b"
expect key_for(["a"], ["b"], [("a", :wrong), ("b", :wrong)]) == "none"

// After either side has changed, an earlier ruling settles nothing new, and still counts.
expect key_for(["a"], ["c"], [("a", :right), ("b", :wrong)]) == "awaits"
expect key_for(["a"], ["a"], [("b", :right)]) == "a / b"
expect key_for(["a"], ["a"], [("b", :right), ("b", :right)]) == "a / b"
expect key_for(["a"], ["a"], [("b", :right), ("b", :wrong)]) == "a"
expect key_for(["a", "b"], ["a", "b"], [("b", :wrong)]) == "a"

test "a table holds back just the disputed slot" {
  unsettled = Table.of(Compared.of("meri", []), ruled([]))
  expect Slot.all().filter(slot => unsettled.outcome(slot) is not :settled(_)) == [partitive]

  settled = Table.of(Compared.of("meri", []), ruled([("merta", :right), ("mertä", :wrong)]))
  expect shown(settled.outcome(partitive)) == "merta"
}

test "a rare form is marked" {
  shop = Table.of(Compared.of("kauppa", []), ruled([]))
  expect shown(shop.outcome(Slot { case: :genitive, number: :plural })) == "kauppojen / kauppain†"
}

test "a rare form comes after one that only the old module gives" {
  cell = Cell {
    ..cell_of([], ["a", "b", "c"]),
    by_rules: [Form { text: "a", is_rare: false }, Form { text: "b", is_rare: true }],
  }

  expect shown(settle("meri", cell, ruled([("c", :right)]))) == "a / c / b†"
}

test "every form that's printed is understood when it's typed back" {
  for word in OldModule.headwords() {
    noun = dictionary_noun(word)
    for cell in Compared.of(word, []).cells {
      for form in offered(cell, []) {
        expect spelling.for_matching(Answer { forms: [form] }.text(noun)) == form.text
      }
    }
  }
}

// Each letter of `forms` is a form that both sides give, and x and y are rare.
fn without_rare(forms: Str, verdicts: [(Text, Verdict)]) -> Text {
  by_rules = forms.chars.map(letter => Form { text: "{letter}", is_rare: letter is 'x' | 'y' })
  cell = Cell { slot: partitive, by_rules, by_old_module: by_rules.map(form => form.text) }
  shown(settle("meri", cell, ruled(verdicts)).without_rare_forms())
}

// The common forms stay in their order, with any that the teacher supplied.
expect without_rare("bxay", []) == "b / a"
expect without_rare("ax", [("x", :right), ("c", :right)]) == "a / c"
expect without_rare("ax", [("a", :wrong), ("c", :right)]) == "c"

// No answer is left blank, and one that's out of the key stays out.
expect without_rare("ayx", [("a", :wrong)]) == "y† / x†"
expect without_rare("ax", [("a", :wrong), ("x", :wrong)]) == "none"
