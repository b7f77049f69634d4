// Runs a mailing of the size that the spec speaks of, and reads every string back.

import dedup { Collector, Options }

import ../demo/mailing { Field, field_of, text_of }
import ./support/checks { check }

const customers = 500_000

fn is_edited(customer: Int) -> Bool { customer % 100 == 0 }

fn is_sent(customer: Int) -> Bool { customer % 3 == 0 }

fn main() {
  options = Options {}
  var heap = Collector.new(options)
  emails = mailing.build(edit heap, customers, batch_size: 10_000)
  for customer, email in emails {
    if is_edited(customer) { heap.append(field_of(heap, email, :footer), " ป.ล.") }
    if is_sent(customer) { heap.release(email) }
  }

  for _ in 0..options.min_age {
    check(heap.collect() <= options.budget, "work is within the budget")
  }

  var all_bytes = 0, distinct = Set<Text>()
  for customer, email in emails {
    check(heap.is_alive(email) != is_sent(customer), "just the sent emails are collected")
    if is_sent(customer) { continue }
    for field in Field.all {
      var expected = text_of(field, customer)
      if field == :footer and is_edited(customer) { expected.add(" ป.ล.") }
      check(heap.text(field_of(heap, email, field)) == expected, "a string reads as it was written")
      all_bytes += expected.size
      distinct.add(expected)
    }
  }

  report = heap.report()
  check(report.body_bytes == distinct.keys().sum(text => text.size), "each text has one body")
  check(report.bytes_saved == all_bytes - report.body_bytes, "the saving is real")
  check(report.arena_bytes <= report.body_bytes * 5 / 4, "the arena has given up the duplicates")
  check(report.table_entries <= options.table_capacity, "the table keeps to its size")
  for site in report.sites {
    check(site.duplicates > 0 or site.examined < customers / 25, "unique sites are only sampled")
  }

  Console.print("{report}")
}
