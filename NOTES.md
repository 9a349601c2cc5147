# Notes

## Open questions about the spec
- **Does `duplicates=prevented` rule out `aB` beside `Ab`?** Here it doesn't, since a pool is described
  the same way with `--ignore-case` and without it. So with the option, a pool whose alphabet has both
  cases of a letter, as base62 does, can clash with itself. If its old index ignored case too, that
  overstates the risk, and saying so would take a new setting.

## Rules that must always hold
1. The true chance of a clash lies between the printed bounds. So do the chance of no clash and the
   expected number of matching pairs.
2. Two pools are treated as able to clash exactly when some identifier fits both, wherever their fixed
   and random characters fall. With `--ignore-case`, it's exactly when an identifier of one can equal
   one of the other, apart from the case of `A` to `Z`. Any other two have exactly zero chance of
   clashing with each other.
3. A length or a pattern is recommended, or gets a `yes`, only when its printed upper bound meets the
   requested risk.
4. A tiny risk isn't rounded to 0, and a near certainty isn't rounded to a sure thing.
5. No work is done for each identifier, so billions take about as long as hundreds.
6. A description that's mistyped or impossible is refused, and never guessed at.
7. How a space is written never changes an answer, and a printed pattern, given back, describes the
   same space.
8. A character that can't be seen never turns a comment into a pool, or lets a repeated name through.
9. The true risk of growth is never above its printed bound.

## Other rules that a user would notice
- A duplicate inside a pool is a clash, unless the pool's duplicates were prevented. So two disjoint
  pools never clash with each other, but each may still clash with itself.
- Growth's risk covers only clashes with a new identifier. Clashes among the existing ones are left
  out, since no format can undo them.
- Growth's bound limits each old pool to its space separately, so two overfull pools in one space count
  as twice that space. Where the pool or the future format has twins, all of the pool's repeats count.
- Where spaces partly overlap, the bounds only have to hold, and may move apart as the spaces fill up.
  At length 8, three identifiers of `digits` beside a full `base58` pool have a true risk of 0.815,
  and the bounds are 0.725 and 1.
- `--ignore-case` changes how identifiers are compared, and not how they're drawn. So in base62 a
  letter is twice as likely as a digit. Where an alphabet has both cases of a letter, the bounds on
  the chances only have to hold, and may move apart as the space fills up.
- `--ignore-case` refuses no description that's accepted without it. If a pool has more identifiers
  than can differ apart from case, a clash is certain.
- A group's rows go from the smallest space to the largest, by their sizes as described. With
  `--ignore-case`, pools whose spaces differ only in case stay together, in the order they were given.
- A recommended length is the number of random characters after `--prefix`, or the value of a
  pattern's `{n}`, and is the shortest whose bound meets the risk. Longer lengths that miss it,
  because existing pools use them, are listed to be avoided.
- n runs from 1 until the pattern has 4096 random characters, so a pattern that has 4096 besides its
  `{n}` is refused.
- A length whose true risk is exactly the requested one is passed over if its upper bound is rounded
  above that. A pattern with no `{n}` then gets a `no`.
- A requested risk with more than ten significant digits is rounded down.
- Input with no pools is refused. To plan a new system, describe a pool with `count=0`.
- Also refused are a repeated pool name, setting or option that takes a value, a comma in a number,
  a count such as `250.000` whose point may mark thousands, an alphabet that lists a character twice
  or has a range such as `A-z`, and a pool too large to have been free of duplicates.
- A pattern is refused beside a prefix, an alphabet or a length, even if that prefix is empty.
- Like a `--prefix`, a `--pattern` that starts with a dash has to be joined to its option by `=`.
- A listed alphabet means what it would in a regular expression, and is printed that way. Any
  punctuation may be escaped. `[^…]`, a class such as `\d` and a bare bracket inside are refused.
- `uuid4` is a name only when it's the whole pattern. In `uuid4[0-9]` it's five fixed characters, and
  so would an alphabet's name be.
- Every space is printed as a pattern in one form: each listing with its number, even if that's 1,
  neighbours with the same alphabet joined, and a backslash on just the fixed characters that need one.
- A prefix, whether a pool's or `--prefix`, can't have spaces, quotes, backticks, or control or
  invisible characters. Beyond ASCII it can only have letters, their accents and digits, so an en
  dash or an emoji is refused. The same goes for a pattern's fixed characters, even after a backslash.
- Prefixes and fixed characters may have letters of any script, and are compared byte for byte. So two
  that only look alike, as with a Cyrillic а or an é that's encoded another way, can't clash.
  `--ignore-case` only changes that for `A` to `Z`.
- Joiners and variation selectors are invisible, so a name can't have one, even as part of an emoji or
  a word. Names are compared byte for byte, so two that only look alike are different.
- Lines end with LF or CR LF. A CR alone between two lines is refused, and so is any other line
  break, such as a form feed or U+2028.
- Counts stop below 2^63, and a space has 1 to 4096 random characters, which keeps each pool's
  arithmetic quick. Names and fixed text have no limit, and a group's rows are padded to the longest.
