// Keeps many strings at one site, most of them different, and prints the bytes saved and the peak
// memory. String n is n padded with zeros, except that one in TWIN_EVERY is the same as string 0.

import dedup { Collector, Options }

import ../test/support/checks { usage }

fn main() -> u8 {
  numbers = Env.args().map(arg => Size.of(arg.to_int() else -1))
  [
    some(budget),
    some(count),
    some(size),
    some(twin_every),
    some(batch_size),
    some(sample_every),
  ] = numbers else {
    Log.line("usage: short_strings BUDGET COUNT SIZE TWIN_EVERY BATCH_SIZE SAMPLE_EVERY")
    return 2
  }

  var heap = Collector.new(Options { budget, sample_every: u32(sample_every) })
  site = heap.site("greeting")
  strings = List.filled_by(count, n => {
    string = heap.new_string(site, text_of(n, size, twin_every))
    heap.keep(string)
    if (n + 1) % batch_size == 0 { heap.collect() }
    string
  })

  for _ in 0..3 { heap.collect() }
  for n, string in strings {
    if heap.text(string) != text_of(n, size, twin_every) {
      panic("a string reads as it was written")
    }
  }

  saved = heap.report().bytes_saved
  peak = usage().peak_bytes
  Console.print("{saved} {peak}")
  0
}

fn text_of(n: Int, size: Size, twin_every: Size) -> Text {
  (if n % twin_every == 0 { 0 } else { n }).zero_pad(size)
}
