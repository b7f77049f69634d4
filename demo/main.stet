// Builds a mailing, edits one of its emails, sends them all, and reports along the way.

import dedup { Collector }

import ./mailing { field_of }

const customers = 300_000

fn main() {
  var heap = Collector.new()
  emails = mailing.build(edit heap, customers, batch_size: 10_000)

  // The last batches have to come of age too.
  for _ in 0..2 { heap.collect() }
  Console.print("{customers.with_commas()} messages are ready.\n\n{heap.report()}\n")

  first = field_of(heap, emails[0], :greeting)
  twin = emails[1..]
    .map(email => field_of(heap, email, :greeting))
    .first_where(greeting => heap.shares_body(greeting, first))

  if twin is some(second) {
    heap.append(first, " happy birthday!")
    Console.print("Two greetings shared a body, until one was edited:")
    Console.print("  {heap.text(first)}\n  {heap.text(second)}\n")
  }

  for email in emails { heap.release(email) }
  heap.collect()
  report = heap.report()
  Console.print(
    "Once they're sent, {report.arena_bytes} bytes and {report.table_entries} table entries are left."
  )
}
