#!/bin/sh
# Checks the peak memory of long runs. Each is a process, so that it has a peak of its own.
set -e
stet build loads/long_runs.stet -o tmp/long_runs
status=0

# The arguments are a load, and the megabytes that it has to stay under.
check() {
  peak=$(tmp/long_runs "$1")
  echo "$1: a peak of $peak bytes, against $2 MB"
  if [ "$peak" -ge $(($2 * 1000000)) ]; then status=1; fi
}

check large_mailings 20
check large_mailings_but_one 30
check small_mailings 12
check drafts 300
check cut_down 50
exit $status
