#!/bin/sh
# Runs the built program on the largest counts and lengths, and on a great many pools.
set -eu

expect_line() {
  grep -qE -- "$1" out || { echo "expected '$1', but got: $(tail -n 12 out)"; exit 1; }
}

most=9223372036854775807

# The chance is just under most^2 / 64^4096.
cat > longest <<END
a count=$most alphabet=base64url length=4096 duplicates=prevented
b count=$most alphabet=base62 length=4096 duplicates=prevented
END
"$PROGRAM" longest --growth $most --risk 1e-7000 --alphabet base64url > out
expect_line 'chance of a clash +6.555502927e-7361 +6.555502928e-7361$'
expect_line 'recommended length +3897,'

# Two draws have to find the last two free identifiers of 2^63, which has the chance 2 / 2^126.
cat > fullest <<END
a count=$((most - 1)) alphabet=binary length=63 duplicates=prevented
b count=1 alphabet=binary length=63 duplicates=possible
c count=1 alphabet=binary length=63 duplicates=possible
END
"$PROGRAM" fullest > out
expect_line 'chance of no clash +2.350988701e-38 +2.350988702e-38$'

# Each of 20,000 tenants has a prefix, and an old pool overlaps them all. 20,000 * 1.6e19 / 16^32
# pairs are expected.
{
  seq -f '%05g' 20000 | sed 's/.*/t& count=4e9 prefix=& alphabet=hex length=27 duplicates=prevented/'
  echo 'old count=4e9 alphabet=hex length=32 duplicates=prevented'
} | "$PROGRAM" > out
expect_line 'expected matching pairs +9.403954806e-16 +9.403954807e-16$'
