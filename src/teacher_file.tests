import system { FakeDisk }
import ./fakes { added_noun }

with Fs, Disk, FileInfo, FileControl = FakeDisk.new()

const partitive = Slot { case: :partitive, number: :singular }
const merta = Ruling { noun: "meri", slot: partitive, form: "merta", verdict: :right }

test "a ruling is about one form in one slot of one noun" {
  save_rulings("rulings.json", [merta])
  saved = load("rulings.json").rulings
  expect saved.verdict("meri", partitive, "merta") == :right
  expect saved.verdict("meri", partitive, "mertä") is none
  expect saved.verdict("merta", partitive, "merta") is none
  expect saved.verdict("meri", Slot { ..partitive, number: :plural }, "merta") is none
}

test "the teacher can change her mind" {
  save_rulings("rulings.json", [merta])
  save_rulings("rulings.json", [Ruling { ..merta, verdict: :wrong }])
  expect load("rulings.json").rulings.verdict("meri", partitive, "merta") == :wrong
}

test "what's saved is read back" (first: List<Ruling>, second: List<Ruling>) {
  expect load("rulings.json").rulings.in_order.is_empty()
  save_rulings("rulings.json", first)
  save_rulings("rulings.json", second)
  expect decode(io.read("rulings.json")).rulings == first + second
  expect load("rulings.json")
    == Decisions { rulings: Rulings.from_saved(first + second), nouns: [] }
}

// The built program wrote this.
const sample = `
  {
    "rulings": [
      {
        "noun": "reikä",
        "slot": {
          "case": "inessive",
          "number": "plural"
        },
        "form": "rei'issä",
        "verdict": "right"
      }
    ]
  }
  `

test "a real file is read, even after an editor has saved it" {
  io.save("rulings.json", each("{sample}\n", "\u{feff}{sample.replace("\n", "\r\n")}"))
  slot = Slot { case: :inessive, number: :plural }
  earlier = Ruling { noun: "reikä", slot, form: "rei'issä", verdict: :right }
  save_rulings("rulings.json", [merta])
  expect load("rulings.json").rulings.in_order == [earlier, merta]
}

test "a file that's cut short is never taken for one with fewer rulings" {
  io.save("rulings.json", sample.bytes[..each(0..sample.size)])
  expect load("rulings.json") fails json.Error { .. }
}

test "a damaged file is refused and left alone" {
  damaged = each("", `{}`, `{"rulings": [`, `{"rulings": [], "more": 1}`)
  io.save("rulings.json", damaged)
  expect load("rulings.json") fails json.Error { .. }
  expect save_rulings("rulings.json", [merta]) fails json.Error { .. }
  expect io.read_text("rulings.json") == damaged
}

test "a file with no added nouns is written as it was before there were any" {
  slot = Slot { case: :inessive, number: :plural }
  save_rulings("rulings.json", [Ruling { noun: "reikä", slot, form: "rei'issä", verdict: :right }])
  expect io.read_text("rulings.json") == "{sample}\n"
}

const sample_with_noun = `
  {
    "rulings": [],
    "nouns": [
      {
        "headword": "rauta+tie",
        "genitive": "rautatien",
        "partitive": "rautatietä",
        "partitive_plural": "rautateitä",
        "type": 19,
        "gradation": "",
        "meaning": "railway"
      }
    ]
  }
  `

test "an added noun is read, and outlasts a ruling" {
  io.save("rulings.json", sample_with_noun)
  save_rulings("rulings.json", [merta])
  railway = added_noun("rauta+tie rautatien rautatietä rautateitä 19")
  loaded = load("rulings.json")
  expect loaded.rulings.in_order == [merta]
  expect loaded.nouns == [AddedNoun { ..railway, meaning: "railway" }]
}

test "a noun that has lost its shape makes the file damaged" {
  (part, edited) = each(("19", `"19"`), (`"gradation": "",`, ""), ("meaning", "english"))
  io.save("rulings.json", sample_with_noun.replace(part, edited))
  expect load("rulings.json") fails json.Error { .. }
}
