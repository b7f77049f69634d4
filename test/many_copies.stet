// Fills in 100,000 copies of a template with 12 KB of text, and checks the saving, the peak memory
// and the time. It then checks that keeping them costs next to no comparing.

import dedup { Collector, Part }

import ./support/checks { check, usage }

const emails = 100_000

fn main() {
  var heap = Collector.new()
  site = heap.site("template")
  template = heap.new_message(heap.site("name"), [
    Part { site, text: "เรียน คุณ" },
    Part { site, text: "NAME" },
    Part { site, text: "ก".repeat(4000) },
  ])

  heap.keep(template)
  var email = template
  for n in 0..emails {
    email = heap.new_copy(template)
    heap.keep(email)
    heap.splice(email, 25, 29, "{n}")
  }

  check(heap.report().bytes_saved == 1_202_500_000, "the copies share the template's text")
  check(heap.report().body_bytes == 500_919, "just the template and the names are in use")

  var opening = ""
  heap.read_range(email, 0, 30, edit opening)
  check(heap.size(email) == 12_030 and opening == "เรียน คุณ99999", "the last copy is filled in")

  for _ in 0..4 { heap.collect() }
  check(heap.report().bytes_saved == 1_202_500_000, "the copies go on sharing")
  check(heap.report().sites[0].examined == 3, "each of the template's parts is examined once")

  used = usage()
  Console.print("{used.peak_bytes} bytes, {used.time}")
  check(used.peak_bytes < 25_000_000, "the process peaks under 25 MB")
  check(used.time < 1s, "it takes under a second")
}
