// Times a mailing. Its arguments are the number of messages and each collection's budget.

import dedup { Collector, Options }

import ../demo/mailing { Part }

fn main() -> u8 {
  numbers = Env.args().map(arg => Size.of(arg.to_int() else -1))
  [some(customers), some(budget)] = numbers else {
    Log.line("usage: bench MESSAGES BUDGET")
    return 2
  }

  var start = Clock.monotonic(), bytes = 0
  for customer in 0..customers {
    bytes += Part.all.sum(part => mailing.text_of(part, customer).size)
  }

  Console.print("formatting {bytes.with_commas()} bytes alone: {lap(edit start)}")

  var heap = Collector.new(Options { budget })
  _ = mailing.build(edit heap, customers, batch_size: 10_000)
  for _ in 0..2 { heap.collect() }
  Console.print("building, with a collection for each 10,000: {lap(edit start)}")

  heap.collect()
  Console.print("one more collection: {lap(edit start)}")
  report = heap.report()
  Console.print("a report: {lap(edit start)}\n{report}")

  work = heap.deduplicate(Size.largest())
  Console.print("the {work.with_commas()} units of work that were left: {lap(edit start)}")
  0
}

fn lap(edit start: MonotonicTime) -> Duration {
  now = Clock.monotonic()
  now - replace(edit start, now)
}
