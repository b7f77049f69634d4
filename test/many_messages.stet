// Builds, edits and reads back 100,000 emails that are each a name before the same footer, and
// checks the saving, the peak memory and the time.

import dedup { Collector, Part }

import ./support/checks { check, usage }

const emails = 100_000
const signature = "\n-- 42"

fn greeting_of(n: Int) -> Text { "เรียน คุณ{n} " }

fn main() {
  var heap = Collector.new()
  (edits, greetings, footers) = (heap.site("edits"), heap.site("greeting"), heap.site("footer"))
  footer = "ก".repeat(400)
  messages = List.filled_by(emails, n => {
    message = heap.new_message(edits, [
      Part { site: greetings, text: greeting_of(n) },
      Part { site: footers, text: footer },
    ])

    heap.keep(message)
    if (n + 1) % 5000 == 0 { heap.collect() }
    message
  })

  for _ in 0..3 { heap.collect() }
  check(heap.report().bytes_saved == 119_998_800, "all the footers share one body")
  check(heap.report().body_bytes == 3_090_090, "just the greetings and one footer are in use")

  for message in messages { heap.append(message, signature) }
  check(heap.report().bytes_saved == 119_998_800, "appending leaves the footers shared")

  var outgoing = ""
  for n, message in messages {
    outgoing.clear()
    heap.read(message, edit outgoing)
    check(outgoing == "{greeting_of(n)}{footer}{signature}", "a message reads as it was written")
  }

  used = usage()
  Console.print("{used.peak_bytes} bytes, {used.time}")
  check(used.peak_bytes < 40_000_000, "the process peaks under 40 MB")
  check(used.time < 1s, "it takes under a second")
}
