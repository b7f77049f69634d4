#!/bin/sh
# Checks that a site's memory follows the strings that it has now, after mailings of many kinds.
# Each kind is a process, so that it has a peak of its own.
set -e
stet build loads/drawn_mailings.stet -o tmp/drawn_mailings
status=0
for seed in $(seq 32); do tmp/drawn_mailings "$seed" || status=1; done
exit $status
