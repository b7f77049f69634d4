// Runs a mailing of the size that the spec speaks of, and reads every string back.

import dedup { Collector, Options }

import ../demo/mailing { Part, part_of, text_of }
import ./support/checks { check }

const customers = 500_000

fn is_edited(customer: Int) -> Bool { customer % 100 == 0 }

fn is_sent(customer: Int) -> Bool { customer % 3 == 0 }

fn main() {
  options = Options {}
  var heap = Collector.new(options)
  messages = mailing.build(edit heap, customers, batch_size: 10_000)
  for customer, message in messages {
    if is_edited(customer) { heap.append(part_of(heap, message, :footer), " ป.ล.") }
    if is_sent(customer) { heap.release(message) }
  }

  for _ in 0..options.min_age {
    check(heap.collect() <= options.budget, "work is within the budget")
  }

  var all_bytes = 0, distinct = Set<Text>()
  for customer, message in messages {
    check(heap.is_alive(message) != is_sent(customer), "just the sent messages are collected")
    if is_sent(customer) { continue }
    for part in Part.all {
      var expected = text_of(part, customer)
      if part == :footer and is_edited(customer) { expected.add(" ป.ล.") }
      check(heap.text(part_of(heap, message, part)) == expected, "a string reads as it was written")
      all_bytes += expected.size
      distinct.add(expected)
    }
  }

  report = heap.report()
  check(report.body_bytes == distinct.keys().sum(text => text.size), "each text has one body")
  check(report.bytes_saved == all_bytes - report.body_bytes, "the saving is real")
  check(report.arena_bytes <= report.body_bytes * 5 / 4, "the arena has given up the duplicates")
  check(report.table_entries <= options.table_capacity, "the table keeps to its size")
  for site in report.sites {
    check(site.duplicates > 0 or site.examined < customers / 25, "unique sites are only sampled")
  }

  Console.print("{report}")
}
