# odds
When two systems merge, a random identifier that one issued may equal one that the other did. This
command works out how likely that is. You describe each *pool* of identifiers by how many there are and
what they look like, and it prints a lower and an upper bound on the chance of a duplicate. It can also
recommend a length for future identifiers, or check a format that you've chosen for them. It never
reads the identifiers themselves, so pools of billions take a few milliseconds.

Most of the calculation is proved. Reading your description, printing the answer and some of the
mathematics behind the bounds are only tested. [What's proved](#whats-proved) and
[What's only tested](#whats-only-tested) say which parts are which.

## A first run
Build the program, describe each pool on a line of a file, and run the program on that file. If you name
no file, it reads standard input. These commands run from the top of the project:

    $ stet build -o tmp/odds
    $ cat examples/merger.txt
    # Acme
    acme-users     count=4e9    prefix=usr_  alphabet=hex     length=20  duplicates=prevented
    acme-orders    count=9e9    prefix=ord_  alphabet=base62  length=22  duplicates=possible

    # Globex
    globex-users   count=1.5e9  prefix=usr_e alphabet=hex     length=19  duplicates=prevented

    $ tmp/odds examples/merger.txt
    Group 1
      globex-users  1,500,000,000  usr_e[0-9a-f]{19}  duplicates prevented
      acme-users    4,000,000,000  usr_[0-9a-f]{20}   duplicates prevented

    This group                 at least        at most
      chance of a clash        4.963071359e-6  4.96307136e-6
      chance of no clash       0.9999950369    0.999995037
      expected matching pairs  4.963083675e-6  4.963083676e-6
      of those, between pools  4.963083675e-6  4.963083676e-6

    Group 2
      acme-orders  9,000,000,000  ord_[0-9A-Za-z]{22}  duplicates possible

    This group                 at least         at most
      chance of a clash        1.495677134e-20  1.495677135e-20
      chance of no clash       0.9999999999     1
      expected matching pairs  1.495677134e-20  1.495677135e-20
      of those, between pools  0                0

    Pools in different groups can't clash with each other.

    All pools                  at least        at most
      chance of a clash        4.963071359e-6  4.96307136e-6
      chance of no clash       0.9999950369    0.999995037
      expected matching pairs  4.963083675e-6  4.963083676e-6
      of those, between pools  4.963083675e-6  4.963083676e-6

### Reading the report
A pool's *space* is all the identifiers that it could have issued. A *group* has the pools whose spaces
overlap, either directly or through other pools. Each of its rows gives a pool's name, its count, its
space as a pattern, and whether it was kept from repeating itself. Here the two pools of users are in one
group, because an Acme identifier can start with `usr_e` too. No order can equal a user, so the orders
are in a group of their own.

Each group has a table, and the last table is for all the pools together. If there's just one group, only
the last is printed. In every row, the true value is between *at least* and *at most*.

- **The chance of a clash** is the chance that any two of the identifiers are equal. Here it's about
  4.96e-6, or 1 in 200,000.
- **The chance of no clash** is 1 minus that. It has its own row because it keeps its digits when a clash
  is nearly certain. Ten billion unchecked identifiers of 12 hex digits have a chance of a clash from
  0.9999999999 to 1, and this row shows that they avoid one with a chance of about 7.7e-77148.
- **Expected matching pairs** is how many matching pairs there would be on average. A *matching pair* is two
  issued identifiers that are equal, so three equal identifiers make three pairs. While a clash is unlikely,
  this is close to its chance. Once a clash is likely, this says about how many there are to repair.
- **Of those, between pools** counts only the pairs whose two identifiers come from different pools. The
  rest are repeats inside one pool, which is all that the orders risk here.

The program exits with 0 however likely a clash among the pools is. It exits with 1 if a plan for growth
can't meet its risk, with 2 for bad input, and with 3 if its output was lost.

## Planning growth
To choose a length for future identifiers, say how many more there will be, the highest risk that you
accept, their alphabet and any prefix. The program then adds its advice to the end of the report:

    $ tmp/odds examples/merger.txt --growth 1e10 --risk 1e-9 --alphabet hex --prefix usr_ | tail -n 3
    Growth by 10,000,000,000, at a risk of at most 1e-9
      recommended length     24, as in usr_[0-9a-f]{24}
      chance of a new clash  at most 6.31088724e-10

A *new clash* is one that involves a future identifier. Clashes among the existing ones are left out, since
no format can undo them. The recommended length is the fewest random characters, after the prefix, whose
bound meets the risk. If a longer length misses the risk because existing pools use it, another row lists
it as one to avoid.

## Describing a pool
A line has the pool's name and then its settings, in either of these ways:

    acme-users  count=4e9  prefix=usr_  alphabet=hex  length=20  duplicates=prevented
    eu-orders   count=9e8  pattern=ord_[A-Z]{2}[0-9]{12}-eu      duplicates=prevented

| Setting | Meaning |
|-|-|
| `count` | How many were issued, such as `4_000_000` or `2.5e9`. It's below 2^63. |
| `prefix` | The fixed text that each starts with, without quotes. It may be left out. Like `--prefix`, it can't have any of `\ [ ] { } ( ) ? * ^`, so use a pattern for those |
| `alphabet` | `binary`, `digits`, `hex` (lower case), `base32` and `crockford` (upper case), `base36` (lower case), `base58`, `base62`, `base64url`, or ASCII characters and ranges such as `[0-9A-F_]`. As in a regular expression, write `\[`, `\]`, `\\` and, at the start, `\^` |
| `length` | How many random characters follow the prefix, from 1 to 4096 |
| `pattern` | The whole format, in place of `prefix`, `alphabet` and `length` |
| `duplicates` | `prevented` if the pool never repeats itself, as under a unique index, or else `possible` |

Spaces and tabs separate words, and a word that starts with `#` begins a comment. A pool's name is refused
if it has any other blank, such as the no-break space of pasted text, or a control or invisible character.

The program reads one file, so join several as in `cat acme.txt globex.txt | tmp/odds`. **Each file must end
with a line break,** or a comment at the end of one hides the next one's first pool. A byte order mark is
skipped at the start of any line, so files that have one can be joined too.

## Patterns
A pattern is fixed characters and listings, in any order, as in `ord_[A-Z]{2}[0-9]{12}-eu`.

- A listing is written as a listed alphabet is. It stands for one random character, or for as many as
  the number in braces after it. A pattern has 1 to 4096 random characters in all.
- Fixed characters are those that a prefix may have, and `\ [ ] { } ( ) ? * ^`. Each of those ten, and
  of `| + . $`, needs a backslash before it. Other ASCII punctuation may have one.
- `uuid4` means `[0-9a-f]{8}-[0-9a-f]{4}-4[0-9a-f]{3}-[89ab][0-9a-f]{3}-[0-9a-f]{12}`.
- Anything else, such as `{4,8}`, `\d` or a bare dot, is refused.

Every space is printed as a pattern that can be given back, so `prefix=v1.` prints as `v1\.`. Give it
back as a pattern, since a prefix is taken literally, and one with a backslash is refused.

**Look-alikes differ.** Prefixes and fixed characters may have letters of any script, and are compared
byte for byte. A Cyrillic `а` isn't a Latin `a`, and `é` has two encodings. Pools that differ only in
that way are reported as unable to clash, so copy fixed text from real identifiers.

To plan growth, `--pattern` can replace `--alphabet` and `--prefix`. Put `{n}` after one listing, and
the recommended length and those to avoid are values of n:

    $ tmp/odds examples/merger.txt --growth 1e10 --risk 1e-9 --pattern 'usr_[0-9a-f]{n}-eu' | tail -n 3
    Growth by 10,000,000,000, at a risk of at most 1e-9
      recommended length     24, as in usr_[0-9a-f]{24}-eu
      chance of a new clash  at most 6.31088724e-10

With no `{n}`, it checks a format that's already chosen:

    $ tmp/odds examples/merger.txt --growth 1e10 --risk 1e-9 --pattern 'usr_[0-9a-f]{20}-eu' | tail -n 4
    Growth by 10,000,000,000, at a risk of at most 1e-9
      pattern                usr_[0-9a-f]{20}-eu
      chance of a new clash  at most 4.135817536e-5
      meets that risk        no

## Ignoring case
If the merged records go into an index that ignores case, as MySQL's and SQL Server's do by default,
add `--ignore-case` to any other options. Each of `A` to `Z` then counts as its small letter, in fixed
and random characters alike, for the groups, the chances, the pairs and growth. Other characters are
still compared byte for byte, so `É` and `é` differ. The same file serves with the option and without
it, and spaces are printed as they were described.

    $ echo 'links count=1e6 alphabet=base62 length=8 duplicates=prevented' | tmp/odds --ignore-case
    Upper and lower case count as the same.

    Group 1
      links  1,000,000  [0-9A-Za-z]{8}  duplicates prevented

    All pools                  at least      at most
      chance of a clash        0.25687853    0.2568789239
      chance of no clash       0.7431210761  0.74312147
      expected matching pairs  0.2968960529  0.296896053
      of those, between pools  0             0

An alphabet with both cases of a letter, such as `base58`, `base62` or `base64url`, has *twins*:
identifiers like `aB3` and `Ab3` that differ only in case.

- **`duplicates=prevented` doesn't prevent twins.** It still means that no two identifiers were equal
  byte for byte, so the pool above can clash with itself.
- **Some keys are likelier than others.** In `base62` a letter is drawn twice as often as a digit, so
  it clashes more than `base36` does.
- **The bounds on the chances hold, but move apart as the space fills up.** Above 31^n identifiers of
  n `base62` characters, the chance of no clash has a lower bound of 0, though a clash is only certain
  above 36^n.

## The model
Each random character is drawn uniformly and independently. Where duplicates were prevented, a repeat
was drawn again. A clash is any two identifiers that are equal byte for byte, or with `--ignore-case`
equal apart from case, whether in one pool or in two.

If every two spaces are equal, nested or disjoint, and none has twins, the bounds differ by about one
in the tenth digit. Spaces can also overlap in part, as hex and base58 do. The bounds then still hold,
but move apart as those spaces fill up.

Future identifiers are taken to be drawn with no check for duplicates. Their risk is the chance that
any of them equals another, new or old. Where there are no twins, an old pool that's mostly repeats is
never taken to hold more different identifiers than its space shares with the future format.

## What's proved
The proofs cover the calculation, from pools that have been read to ten-digit figures, in every run that
doesn't panic. Reading the pools, handing them and the options to the calculation, and printing its
answers are only tested.

The proofs about chances compare with the *plain product*: the chance that each identifier in turn misses
those already taken, all multiplied together (src/draws.stet). That this gives the true chance is only
tested.

- **Groups.** Every pool is in one group, and pools in different groups share no identifier. The sizes of
  spaces and overlaps are exact, and no overlap is missed, invented or counted twice.
- **Disjoint pools.** If no two pools can share an identifier, the total of pairs between pools is
  exactly 0. If each also prevented its own duplicates, and has no twins, so is the chance of a clash.
- **Expected pairs.** The expected number of matching pairs is between its bounds, and so is the number
  between pools. That holds for any pools, in each group and in total.
- **Chances.** If every two spaces are equal, nested or disjoint, and none has twins, the chances by the
  plain product are between their bounds. That covers all the series and the rounding. Where spaces
  partly overlap or have twins, some steps are proved, but the final bounds are only tested.
- **Growth's bound.** It's at least the risk by the plain product, with the old pools taking their average
  number of identifiers. Where neither a pool nor the format has twins, the pool counts as no larger than
  its space, and takes no more identifiers than the two share. For a format with twins, the product is
  for a smaller space with none (src/growth.stet). That the true risk is no higher is only tested, and so
  is that the bound is close.
- **A recommended length** has a bound that meets the requested risk. Every longer length, up to 4096
  random characters in all, meets the risk by the same product or is listed to be avoided. A length is
  listed only if its bound misses.
- **No length is skipped once the search starts.** It stops at the first whose bound meets the risk. It
  starts at 1, or just after a length whose bound misses even with no old pools.
- **A chosen format** is judged to meet the risk exactly when its bound does.
- **Ignoring case.** Folding a space to small letters gives each capital's chance to its small letter, and
  changes nothing else. Two folded spaces overlap exactly when an identifier of one can equal one of the
  other, apart from case. A pool has no twins until it's folded.
- **Spelling.** Once they've been read, two descriptions of the same identifiers can't be told apart.
  Filling in an `{n}` gives just the identifiers that it should.
- **Numbers and options.** The text of a count becomes exactly that number, and a risk is never rounded
  up. The growth request has just the count, risk and format that the options were read as.

In the claims, e^x is defined by compound growth, in src/exponential.stet. The multiword integers
come from the `big` library, and the bit sets from `bitset`. Their claims are relied on.

## What's only tested
- **That the plain product is the true chance.** The tests count every outcome in small spaces, and
  compare the built program with exact sums in Python for pools of up to a trillion.
- **That the bounds hold where spaces partly overlap.** That rests on the argument in
  src/crowding.stet, on Markov's and Hoeffding's inequalities, and on how the steps are joined. The
  tests count exactly for three to five spaces that all partly overlap, with up to 400 identifiers
  in a pool, and check the averages in that argument too. For two spaces, one pool may have billions.
- **That the bounds on the chances hold where a group has twins.** That rests on the arguments in
  src/twins.stet and src/crowding.stet, and their rounding isn't proved either. The tests count exactly
  for one to four pools, with up to 300 identifiers in one.
- **That the true risk of growth is no higher than the product with the average** (Jensen's
  inequality, and with twins Chebyshev's), and that no length before the search's start would do.
- **That the calculation is given what was asked for:** every pool, with its own count, and for growth
  the request and all the old pools.
- **That `--ignore-case` folds every pool and the future format,** and that nothing else does. Where
  there are no twins, its answers are compared with those for the same pools retyped in one case.
- **That the bounds are close.** The proofs would allow bounds of 0 and 1, and advice that's too
  cautious. So it's by tests that a tiny risk's lower bound stays above 0, and that a near certainty
  keeps its digits. Where a nearly full space partly overlaps another, or a crowded one has twins,
  the chance of no clash may have a lower bound of 0, even if it's far from 0.
- **That groups are as small as they can be,** and are found quickly.
- **Reading and printing.** That's a pool's description, what's accepted or refused, the text of a
  figure, which figure or answer goes in which row, and the exit code. It's also how a pattern is read,
  and that a printed one reads back as the same space. Patterns, alphabets and line breaks are compared
  with how Python reads them.
- **That the work doesn't grow with the counts,** and that the program finishes without a panic.
  Indexes, overflow and the preconditions of the arithmetic are checked at run time where the
  compiler hasn't ruled them out, and a failure there prints no odds.

## Speed
100,000 pools take about 2 seconds, whether a prefix, a suffix or something between keeps them apart.
But where their widths and prefixes don't, a part of the work grows with the square of their number, even
if none overlap. A million pools, half with a tag first and half with it last, take about 25 seconds. That
part is larger if thousands of alphabets are in use: 100,000 pools with 50,000 different alphabets take
about 8 seconds.

Time and memory also grow with the number of pairs of different spaces that overlap: 1,000 spaces of
1,000 characters, all nested, take about 15 seconds and 650 MB.
`--ignore-case` costs little where there are no twins, and takes about four or five times as long where
every pool has them. A pool of 4096 characters with twins takes about 12 ms.
