#!/bin/sh
# Runs two full-size mailings on one collector. The expected reports, work and checksums were
# printed by the collector as it was before it was tuned.
set -e
stet build bench/mailings.stet -o tmp/mailings
tmp/mailings 2 500000 > tmp/mailings.out
diff test/mailings.expected tmp/mailings.out
