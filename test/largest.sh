#!/bin/sh
# Bills the largest runs with the built program: six orders at twelve places, all in one bag.
set -e

scratch=$(mktemp -d)
trap 'rm -rf "$scratch"' EXIT
cd "$scratch"

# Prints a one-way run along a street of $1 places that are $2 seconds apart, paid $3 an hour.
# Order n goes from place n to place n + 6.
street() {
  awk -v places="$1" -v gap="$2" -v per_hour="$3" 'BEGIN {
    printf "{\"courier\":{\"start\":\"p0\",\"bag_capacity\":6,"
    printf "\"rates\":{\"per_hour\":%s}},\"travel\":{\"places\":[", per_hour
    for (p = 0; p < places; p++) printf "%s\"p%d\"", (p ? "," : ""), p
    printf "],\"seconds\":["
    for (from = 0; from < places; from++) {
      printf "%s[", (from ? "," : "")
      for (to = 0; to < places; to++) {
        printf "%s%.0f", (to ? "," : ""), gap * (from < to ? to - from : from - to)
      }
      printf "]"
    }
    printf "]},\"orders\":["
    for (n = 1; n <= 6; n++) {
      printf "%s{\"restaurant\":\"r%d\",", (n > 1 ? "," : ""), n
      printf "\"pickup\":\"p%d\",\"dropoff\":\"p%d\"}", n, n + 6
    }
    print "]}"
  }'
}

expect_line() {
  grep -qE -- "$1" out || { echo "expected '$1' in:"; cat out; exit 1; }
}

# A city's whole table. Each stretch costs 0.60, and is shared by the orders that go that far.
street 1000 60 36 | "$PROGRAM" --routes > out
expect_line "^r1 +1 +4.20 +0.70 +0.70 +3.50$"
expect_line "^r6 +6 +7.20 +2.07 +2.07 +5.13$"
expect_line "^Courier's pay +7.20$"
test "$(grep -c ' p0 > ' out)" = 63

# Rides of over a century, for exactly the largest pay.
street 13 300000000 100000000 | "$PROGRAM" > out
expect_line "^Courier's pay +100000000000000.00$"

code=0
street 13 300000001 100000000 | "$PROGRAM" > out 2>&1 || code=$?
expect_line "pay would be over"
test "$code" = 1
