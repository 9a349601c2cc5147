# Notes

## Open questions about the spec
- **Does a duplicate inside one pool count as a clash?** Here it does, unless the pool's duplicates
  were prevented. So two disjoint pools never clash with each other, but each may still clash with
  itself.
- **Which risk does a recommended length meet?** Here it's the chance that a future identifier equals
  another future one or an existing one. Clashes among the existing identifiers are left out, since
  no length can undo them.
- **How close do the bounds have to be where spaces partly overlap?** Here they only have to hold.
  At length 8, three identifiers of `digits` beside a full `base58` pool have a true risk of 0.815,
  and the bounds are 0.725 and 1. Closer ones would need a second method for nearly full spaces.
- **Should a prefix be limited to ASCII?** Here it may have letters of any script, and is compared byte
  for byte. So two that only look alike, as with a Cyrillic а or an é that's encoded another way, are
  reported as unable to clash. Allowing only ASCII would end that, but would refuse real prefixes too.

## Rules that must always hold
1. The true chance of a clash lies between the printed bounds. So do the chance of no clash and the
   expected number of matching pairs.
2. Pools that can't produce the same identifier have exactly zero chance of clashing with each other,
   and pools that can are never treated as separate.
3. A length is recommended only when its printed upper bound meets the requested risk.
4. A tiny risk isn't rounded to 0, and a near certainty isn't rounded to a sure thing.
5. No work is done for each identifier, so billions take about as long as hundreds.
6. A description that's mistyped or impossible is refused, and never guessed at.

## Other rules that a user would notice
- A recommended length counts only the random characters, and is the shortest whose bound meets the
  risk. Longer lengths that miss it, because existing pools use them, are listed to be avoided.
- A length whose true risk is exactly the requested one is passed over if its upper bound is rounded
  above that.
- A requested risk with more than ten significant digits is rounded down.
- Input with no pools is refused. To plan a new system, describe a pool with `count=0`.
- Also refused are a repeated pool name, setting or option, a comma in a number, a count such as
  `250.000` whose point may mark thousands, an alphabet that lists a character twice or has a range
  such as `A-z`, and a pool too large to have been free of duplicates.
- A listed alphabet means what it would in a regular expression, and is printed that way. Any
  punctuation may be escaped. `[^…]`, a class such as `\d` and a bare bracket inside are refused.
- A prefix, whether a pool's or `--prefix`, can't have spaces, quotes, backticks, or control or
  invisible characters. Beyond ASCII it can only have letters, their accents and digits, so an en
  dash or an emoji is refused.
- Lines end with LF or CR LF. A CR alone between two lines is refused, and so is any other line
  break, such as a form feed or U+2028.
- The spec gives no limits. Counts stop below 2^63 and lengths at 4096, which keeps each pool's
  arithmetic quick. Names and prefixes have no limit, and a group's rows are padded to the longest.
