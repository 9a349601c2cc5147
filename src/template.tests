import ./helpers { Cased, TinyAlphabet, TinyLength, TinyPiece, TinyPieces, alphabet_of, space_from }

test "a template's space is the one that's written out with that n" (
  before: TinyPieces,
  letters: TinyAlphabet,
  n: TinyLength,
  after: TinyPieces,
) {
  template = Template {
    before: space_from(before),
    alphabet: alphabet_of("[{letters.name}]"),
    after: space_from(after),
  }

  expect template.space(n) == space_from(before + [TinyPiece.random(letters, n)] + after)
  expect template.space(template.longest()).random_characters == 4096
}

test "a folded template's space is its space, folded" {
  template = Template {
    before: each(Cased.all).space(),
    alphabet: alphabet_of(each("[ab]", "[AB]", "[aA0]")),
    after: each(Cased.all).space(),
  }

  expect template.folded().space(3) == template.space(3).folded()
  expect template.folded().longest() == template.longest()
}
