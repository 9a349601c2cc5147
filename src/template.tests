import ./helpers { TinyAlphabet, TinyLength, TinyPiece, TinyPieces, alphabet_of, space_from }

test "a template's space is the one that's written out with that n" (
  before: TinyPieces,
  letters: TinyAlphabet,
  n: TinyLength,
  after: TinyPieces,
) {
  template = Template {
    before: space_from(before),
    alphabet: alphabet_of("[{letters.name}]"),
    after: space_from(after),
  }

  expect template.space(n) == space_from(before + [TinyPiece.random(letters, n)] + after)
  expect template.space(template.longest()).random_characters == 4096
}
