# Notes

## Rules that must always hold
1. Every printed bound holds. The true chance of a clash, the chance of no clash and the expected number
   of matching pairs each lie between their bounds, and the true risk of growth is never above its own.
2. Two pools are treated as able to clash exactly when some identifier fits both, wherever their fixed
   and random characters fall. With `--ignore-case`, it's exactly when an identifier of one can equal
   one of the other, apart from the case of `A` to `Z`. Any other two have exactly zero chance of
   clashing with each other.
3. A length or a pattern is recommended, or gets a `yes`, only when its printed upper bound meets the
   requested risk.
4. A tiny risk isn't rounded to 0, and a near certainty isn't rounded to a sure thing.
5. No work is done for each identifier, so billions take about as long as hundreds.
6. A description that's mistyped or impossible is refused, and never guessed at.
7. How a space is written never changes an answer, and a printed pattern, given back, describes the
   same space.
8. A character that can't be seen never turns a comment into a pool, or lets a repeated name through.

## Other rules that a user would notice
### Reading
- Lines end with LF or CR LF. A CR alone between two lines is refused, and so is any other line
  break, such as a form feed or U+2028.
- Input with no pools is refused. To plan a new system, describe a pool with `count=0`.
- A repeated pool name, setting or option that takes a value is refused. So is a pattern beside a prefix,
  an alphabet or a length, even if that prefix is empty.
- A number with a comma is refused, and so is a count such as `250.000`, whose point may mark thousands.
- A pool is refused if it's too large to have had its duplicates prevented. One that's only too large
  once case is ignored is accepted, and a clash is then certain.
- Names are compared byte for byte, so two that only look alike are different. Joiners and variation
  selectors count as invisible, so a name can't have one, even as part of an emoji or a word.
- A prefix, and a pattern's fixed characters even after a backslash, can't have spaces, quotes, backticks,
  or control or invisible characters. Beyond ASCII they can only have letters, their accents and digits,
  so an en dash or an emoji is refused.
- In a listing, any punctuation may be escaped. A character that's listed twice, a range such as `A-z`,
  `[^…]`, a class such as `\d` and a bare bracket are refused.
- `uuid4` is a name only when it's the whole pattern. In `uuid4[0-9]` it's five fixed characters, and
  so would an alphabet's name be.
- A `--prefix` or `--pattern` that starts with a dash has to be joined to its option by `=`.

### Growth
- n is at least 1, so a pattern that has 4096 random characters besides its `{n}` is refused.
- Rounding goes against the format. A requested risk is rounded down to ten significant digits and a
  bound is rounded up, so a format whose true risk is exactly the requested one may not meet it.
- The bound limits each old pool to its space separately, so two overfull pools in one space count as
  twice that space. Where the pool or the future format has twins, all of the pool's repeats count.

### Printing
- A group's rows go from the smallest space to the largest, by their sizes as described. With
  `--ignore-case`, pools whose spaces differ only in case stay together, in the order they were given.
- Names and fixed text can be of any length, and a group's rows are padded to the longest.
- A printed pattern has one form: each listing with its number, even if that's 1, neighbours with the
  same alphabet joined, and a backslash on just the fixed characters that need one.
