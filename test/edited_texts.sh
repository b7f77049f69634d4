#!/bin/sh
# Checks that what a text goes on costing doesn't depend on how it was edited. Each load is a
# process, so that it has a peak of its own.
set -e
stet build loads/edited_texts.stet -o tmp/edited_texts
status=0
tmp/edited_texts messages || status=1
for history in appended cut_from_end cut_in_middle cut_by_a_third set_shorter wandering; do
  for holder in the_copy both copy_of_copy copy_once_old restless; do
    tmp/edited_texts $history $holder || status=1
  done
done
exit $status
