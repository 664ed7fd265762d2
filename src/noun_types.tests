// The claims tie a noun to its entry by these, and the rules know a type by its model word.
test "no two types share a number or a model, and no two gradations share a letter" {
  expect Set.of(NounType.all.map(kind => kind.kotus)).size == NounType.all.size
  expect Set.of(NounType.all.map(kind => "{kind.model}")).size == NounType.all.size
  expect Gradation.all.map(gradation => gradation.letter).join("") == "ABCDEFGHIJKLM"
}

expect with_optional_gradation() == "1, 5, 7, 9 or 10"
