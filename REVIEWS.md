# Reviews

## 2027-01-09, after `--ignore-case`
Two bugs were found. No bound was wrong for the pools that the program read.

### What was tried
- 211,000 random sets of one to six pools in small, crowded spaces, with `--ignore-case` and without,
  against exact counts. The true chances were always between the bounds.
- 145,000 chosen formats beside one to three old pools, against the exact risk. No bound was too low.
- 33,000 inputs with counts up to 2^63 - 1, full spaces and growth, each in two orders. None panicked,
  was slow or gave figures that contradict each other.
- Odd counts, risks, listings and options; a link, a pipe, a folder and a full disk; the same file
  twice, joined files and the program's own output; and 100,000 pools in five layouts.

### Bug 1: in joined files, a pool that's commented out is counted
Some Windows editors start a file with a byte order mark. The program accepts such a file alone, but
misreads its first line if it follows another. It takes just one file, so two companies will join theirs.

    L='count=1e9 alphabet=hex length=16 duplicates=prevented'
    printf "acme $L\n" > a.txt
    printf "\357\273\277#retired $L\nglobex prefix=g_ $L\n" > b.txt
    cat a.txt b.txt | tmp/main

- **Right answer:** a chance of 0, as `cat b.txt a.txt` gives, or else a refusal. README.md says that a
  word that starts with `#` begins a comment, and the other two pools are disjoint.
- **What it did:** it listed a pool named `#retired`, gave a chance of a clash of 0.05276693624, and
  exited with 0.

If the second file starts with the mark and `# Globex`, it's refused with "expected count=, … but found
Globex". And a file of the mark and `acme $L`, joined to itself, gives two pools that both show as `acme`
and a chance of 0.0528, though NOTES.md says that a repeated name is refused.

### Bug 2: 100,000 pools that don't overlap take over a minute
One company puts its tenant's number first, and the other puts it last.

    { seq -f %05g 50000 | sed 's/.*/a& count=1e6 pattern=&-[0-9a-f]{20} duplicates=prevented/'
      seq -f %05g 50000 | sed 's/.*/b& count=1e6 pattern=[0-9a-f]{20}-& duplicates=prevented/'
    } > pools.txt
    time tmp/main pools.txt > report.txt

- **Right answer:** the report in a few seconds. README.md says that 100,000 pools take 2 to 4, and
  that time grows with the pairs of spaces that overlap. Here none do.
- **What it did:** it gave the right report after 74 seconds. The halves alone take 0.3 and 0.8, and the
  whole takes 1.4 if the first half has `{21}`. With 10,000 of each it takes 3.5.

### For the owner to decide
These follow README.md and NOTES.md, but could hurt a user. The first three understate a risk.

1. **Should look-alike prefixes get a warning?** Two pools of 1e9 with 12 hex digits, whose prefixes are
   `café_` in its two encodings, get a chance of exactly 0. If their real prefixes are the same, a clash
   is all but certain. So it is for `É_` and `é_` with `--ignore-case`, if the database folds those too.
2. **Should stray punctuation be refused?** `prefix=usr_,` is reported as unable to clash with
   `prefix=usr_`, and `pattern=/usr_[0-9a-f]{12}/` keeps its slashes. `[0-9,a-f]` has 17 characters, so
   1e6 of length 12 get 0.00086, where hex gets 0.0018. Only the printed pattern shows it.
3. **Should `uuid4` be refused inside a longer pattern?** `[0-9]{2}-uuid4` is read as a space of 100. It
   gets a certain clash with itself, and none with the same format written out in full.
4. **Should `duplicates=prevented` be able to rule out twins?** This is NOTES.md's open question. With
   `--ignore-case`, 1e6 of `base62` at length 8 get 0.257, which should be 0 if their old index ignored
   case too.
5. **Should the exit code show a clash among existing pools?** Two pools of 1e9 with 12 hex digits expect
   3,553 matching pairs. With `--growth 1e6 --risk 1e-9 --alphabet hex`, the program exits with 0.
6. **Is growth too cautious beside a pool that's mostly repeats?** Beside `count=1e9 prefix=000000
   alphabet=digits length=6 duplicates=possible`, `--growth 10 --risk 1e-4 --pattern '[0-9]{12}'` gets a
   bound of 0.00996 and a `no`. Only a million identifiers can be taken, so the true risk is about 1e-5.

## 2027-01-09, a second look at the same code
One more bug was found, a small one that's akin to bug 1. The numbers go on from the review above, whose
bugs and questions are still open. Again, no bound was wrong for the pools that the program read.

### What was tried
- 118,000 sets of one to four pools of ten million or more, in the usual alphabets and up to 90% full,
  with twins and partial overlaps. Those are too large to count, so they were compared with a
  saddle-point estimate, allowing 1 part in 10^13. The bounds held, as did 4,800 for growth.
- 39,000 sets of equal, nested or disjoint spaces, from empty to full. The bounds were always as close as
  README.md says, each group got the same figures alone, and the printed rows gave the same report back.
- 34,000 runs without `--ignore-case`, against the build from before it. The output was the same, and six
  large inputs took about as long.
- 2,600 recommendations, against checking each length as a chosen format. They agreed.
- 27 more large layouts, most of 100,000 pools, with suffixes, growth or twins. The slowest took 5 seconds.
- Pipes that stall for two minutes or don't block, a terminal, closed streams, signals while reading,
  300 MB of comments, odd blanks, extreme risks, and misspelt or misplaced options.

### Bug 3: a pool that's commented out is counted if no-break spaces indent it
Text that's pasted from a web page or a mail often has no-break spaces (U+00A0) for its indents.

    L='count=1e9 alphabet=hex length=16 duplicates=prevented'
    printf "acme $L\n\302\240\302\240#retired $L\n" | tmp/main

- **Right answer:** a chance of 0, as plain spaces give, or else a refusal, as such a blank gets in a
  prefix. README.md says that a word that starts with `#` begins a comment.
- **What it did:** it listed a pool named `#retired`, gave a chance of a clash of 0.05276693624, and
  exited with 0.

An ideographic space (U+3000) or a zero-width one (U+200B) does the same. And `acme` with a no-break
space after it isn't refused as a repeat of `acme`, though the two rows show the same name. Unlike bug 1,
this needs no byte order mark and no second file.

### For the owner to decide
These follow README.md and NOTES.md, but could hurt a user. The first two understate a risk.

7. **Should a last line with no line break get a warning?** It's the only sign that a file was cut
   short. With `L` as above and beside `acme $L`, a line that ends in `count=1000000000` gets 0.0528,
   and 5.4e-8 if it's cut to `count=1000`. Also, if one file ends in `acme $L # audited` with no break,
   `cat` puts the next file's `globex $L` in that comment. The chance is then 0, and not 0.0528.
8. **Should a pattern's syntax be refused in a prefix?** `prefix=ord_[A-Z]{2} alphabet=digits length=10`
   is taken literally, so 1e6 of those can't clash with 1e7 of `pattern=ord_[A-Z]{2}[0-9]{10}`. As meant,
   the chance is 0.77. Likewise, the report prints `prefix=v1.` as `v1\.`, and copying that into
   `--prefix` plans for other identifiers, so the old pool's length is no longer listed to be avoided.
9. **Is the memory acceptable when tenants overlap?** README.md says that it grows with the pairs of
   spaces that overlap, and a short file can have many. 3,000 pools like `0001[0-9a-f]{28}` beside 3,000
   like `[0-9a-f]{28}0001` take 15 seconds and 2 GB, and 1,000 of each take 1.6 seconds and 210 MB. At
   that rate, 10,000 of each would need over 20 GB.
