# odds
Bounds the chance of duplicate random identifiers when systems merge, and recommends a length for
future ones. It never loops over records, so billions take a few milliseconds.

Build it with `stet build -o tmp/odds`. Describe each pool on a line, as examples/merger.txt does:

    acme-users  count=4e9  prefix=usr_  alphabet=hex  length=20  duplicates=prevented

Then run it. It prints each group of overlapping pools, and ends with:

    $ tmp/odds examples/merger.txt --growth 1e10 --risk 1e-9 --alphabet hex --prefix usr_
    …
    All pools                  at least        at most
      chance of a clash        4.963071359e-6  4.96307136e-6
      chance of no clash       0.9999950369    0.999995037
      expected matching pairs  4.963083675e-6  4.963083676e-6
      of those, between pools  4.963083675e-6  4.963083676e-6

    Growth by 10,000,000,000, at a risk of at most 1e-9
      recommended length     24, as in usr_[0-9a-f]{24}
      chance of a new clash  at most 6.31088724e-10

The options are only needed to plan growth. With no file it reads standard input. A near certainty
shows in the chance of no clash:

    $ echo 'tickets count=1e10 alphabet=hex length=12 duplicates=possible' | tmp/odds
    …
      chance of a clash        0.9999999999        1
      chance of no clash       7.745914895e-77148  7.745914896e-77148

It exits with 1 if no length meets the risk, 2 for bad input, and 3 if its output was lost.

## Describing a pool
| Setting | Meaning |
|-|-|
| `count` | How many were issued, such as `4_000_000` or `2.5e9`. It's below 2^63. |
| `prefix` | The fixed text that each starts with, without quotes. It may be left out. |
| `alphabet` | `binary`, `digits`, `hex` (lower case), `base32`, `crockford`, `base36` (lower case), `base58`, `base62`, `base64url`, or ASCII characters and ranges such as `[0-9A-F_]` |
| `length` | How many random characters follow the prefix, from 1 to 4096 |
| `duplicates` | `prevented` if the pool never repeats itself, as under a unique index, or else `possible` |

A word that starts with `#` begins a comment. Version 4 UUIDs have 122 random bits, so to compare
pools of them with each other, write `alphabet=binary length=122`.

## The model
Each random character is drawn uniformly and independently. Where duplicates were prevented, a repeat
was drawn again. A clash is any two identifiers that are equal byte for byte, whether in one pool or
in two. If your system ignores case, describe every pool in one case.

If every two spaces are equal, nested or disjoint, the bounds differ by about one in the tenth digit.
Spaces can also overlap in part, as hex and base58 do. The bounds then still hold, but move apart as
those spaces fill up.

Future identifiers are taken to be drawn with no check for duplicates. Their risk is the chance that
any of them equals another, new or old.

## What's proved
- Fixed-point addition, subtraction, multiplication, division and changes of precision keep the
  true value between their bounds.
- Rounding to ten decimal digits takes a lower bound down and an upper bound up.
- Two spaces' overlap is counted as zero exactly when no identifier is in both.
- One pool's draws are called certain to clash exactly when the last has no room. A pool that
  prevented duplicates, in a space that nothing else has used, adds exactly no risk.
- A length is recommended only if the upper bound that was worked out for it is at most the risk.

## What's only tested
That the true probability lies between the printed bounds also rests on the probability formulas, the
series and their remainders, the sizes of overlaps, the grouping of pools, and reading and printing.
Those are tested, as are the growth bound and that the length is the shortest whose bound meets the
risk. The tests count every outcome in small spaces, run the series at very low precision, and compare
the built program with exact sums in Python for pools of up to a trillion.

## Speed
100,000 pools take about 2 seconds. Time and memory grow with the number of pairs of different
spaces that overlap: 1,000 spaces of 1,000 characters, all nested, take about 15 seconds and 650 MB.
