#!/bin/sh
# Runs the built program on the largest counts and lengths, and on a great many pools.
set -eu

expect_line() {
  grep -qE -- "$1" out || { echo "expected '$1', but got: $(tail -n 12 out)"; exit 1; }
}

most=9223372036854775807

# The chance is just under most^2 / 64^4096.
cat > longest <<END
a count=$most alphabet=base64url length=4096 duplicates=prevented
b count=$most alphabet=base62 length=4096 duplicates=prevented
END
"$PROGRAM" longest --growth $most --risk 1e-7000 --alphabet base64url > out
expect_line 'chance of a clash +6.555502927e-7361 +6.555502928e-7361$'
expect_line 'recommended length +3897,'

# Ignoring case, two characters of base62 match in 114 ways. Nearly all of the risk is then from
# twins in the second pool, and is most^2 / 2 * (114 / 62^2)^4096.
"$PROGRAM" longest --ignore-case --growth $most --risk 1e-6000 --alphabet base64url > out
expect_line 'chance of a clash +2.743469665e-6221 +2.743469666e-6221$'
expect_line 'recommended length +3901,'

# Two draws have to find the last two free identifiers of 2^63, which has the chance 2 / 2^126.
cat > fullest <<END
a count=$((most - 1)) alphabet=binary length=63 duplicates=prevented
b count=1 alphabet=binary length=63 duplicates=possible
c count=1 alphabet=binary length=63 duplicates=possible
END
"$PROGRAM" fullest > out
expect_line 'chance of no clash +2.350988701e-38 +2.350988702e-38$'

# Each of 20,000 tenants has a prefix, and an old pool overlaps them all. 20,000 * 1.6e19 / 16^32
# pairs are expected.
{
  seq -f '%05g' 20000 | sed 's/.*/t& count=4e9 prefix=& alphabet=hex length=27 duplicates=prevented/'
  echo 'old count=4e9 alphabet=hex length=32 duplicates=prevented'
} | "$PROGRAM" > out
expect_line 'expected matching pairs +9.403954806e-16 +9.403954807e-16$'

# The most pieces that a pattern can have. Each place has two characters, of which the pools share
# one, so most^2 / 4^4096 pairs are expected. With the longest n, two draws clash with 1 / 2^4096.
repeated() { seq "$2" | sed "s/.*/$1/" | tr -d '\n'; }
cat > pieces <<END
a count=$most pattern=$(repeated '[ab]-[cd]é' 2048) duplicates=prevented
b count=$most pattern=$(repeated '[ac]-[de]é' 2048) duplicates=prevented
END
"$PROGRAM" pieces --growth 2 --risk 1e-1233 --pattern "$(repeated '[01]x' 4000)[01]{n}" > out
expect_line 'expected matching pairs +7.7992883e-2429 +7.799288301e-2429$'
expect_line 'recommended length +96,'

# The same number of pieces, each with twins. A place has 9 outcomes, of which 5 match within a pool
# and 4 between the two.
cat > twins <<END
a count=$most pattern=$(repeated '[aA0]X[bB0]É' 2048) duplicates=prevented
b count=$most pattern=$(repeated '[aA1]x[bB1]É' 2048) duplicates=possible
END
"$PROGRAM" twins --ignore-case > out
expect_line 'chance of a clash +2.155750773e-1008 +2.155750774e-1008$'
expect_line 'between pools +2.455756315e-1405 +2.455756316e-1405$'

# Each of 10,000 regions has a suffix, and an old pool overlaps them all. 10,000 * 1.6e19 / 16^36
# pairs are expected.
{
  seq -f '%04g' 0 9999 | sed 's/.*/r& count=4e9 pattern=[0-9a-f]{32}& duplicates=prevented/'
  echo 'old count=4e9 alphabet=hex length=36 duplicates=prevented'
} | "$PROGRAM" > out
expect_line 'expected matching pairs +7.174648137e-21 +7.174648138e-21$'

# Each of 50,000 tenants has a pool with its number first and one with it last, and none overlap.
{
  seq -f '%05g' 50000 | sed 's/.*/a& count=1e6 pattern=&-[0-9a-f]{20} duplicates=prevented/'
  seq -f '%05g' 50000 | sed 's/.*/b& count=1e6 pattern=[0-9a-f]{20}-& duplicates=prevented/'
} > tenants
timeout 30 "$PROGRAM" tenants > out || { echo "100,000 pools failed, or took over 30 s"; exit 1; }
expect_line '^Group 100000$'
tail -n 4 out | grep -qE 'chance of a clash +0 +0$'
