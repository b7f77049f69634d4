#!/bin/sh
# Checks that deduplicating strings that are mostly different takes at most a tenth more memory
# than a budget of 0 does. Each run is a process, so that it has a peak of its own.
set -e
stet build loads/short_strings.stet -o tmp/short_strings
default_budget=33554432
status=0

# The arguments are the bytes that have to be saved, and then the program's.
check() {
  expected=$1 budget=$2
  shift 2
  without=$(tmp/short_strings 0 "$@")
  with=$(tmp/short_strings "$budget" "$@")
  saved=${with% *} peak=${with#* } plain_peak=${without#* }
  echo "$*: saved $saved of $expected, with a peak of $peak against $plain_peak"
  if [ "$saved" -ne "$expected" ] || [ "$peak" -gt $((plain_peak * 11 / 10)) ]; then status=1; fi
}

check 4799976 $default_budget 2000000 24 10 10000 32
check 19999900 $default_budget 2000000 100 10 10000 32

# Here all of them are examined in one collection, and then in very small ones.
check 4799976 1000000000 2000000 24 10 2000000 32
check 0 $default_budget 2000000 24 2000000 100 1

# These sites are sampled, the first only some of the time.
check 3838200 $default_budget 2000000 100 20 10000 32
check 0 $default_budget 400000 1000 400000 1000 8
exit $status
