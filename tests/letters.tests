// What the tests share: ways to make kept objects and look at them, and some letters to start from.

import dedup { Collector, Options, Part, Ref, SiteReport }

pub const footer = "ขอบคุณค่ะ"

// Makes and keeps a message whose own site is "edits". Each part is a site's name and a text.
pub fn kept_message(edit heap: Collector, parts: [(Str, Str)]) -> ignorable Ref {
  sited = parts.map(((name, text)) => Part { site: heap.site(name), text })
  message = heap.new_message(heap.site("edits"), sited)
  heap.keep(message)
  message
}

pub fn kept_string(edit heap: Collector, site: Str, text: Str) -> ignorable Ref {
  string = heap.new_string(heap.site(site), text)
  heap.keep(string)
  string
}

pub fn kept_copy(edit heap: Collector, original: Ref) -> ignorable Ref {
  copied = heap.new_copy(original)
  heap.keep(copied)
  copied
}

pub fn parts_of(heap: Collector, message: Ref) -> List<Text> {
  List.filled_by(heap.part_count(message), index => copy heap.part_text(message, index))
}

pub fn whole_text(heap: Collector, object: Ref) -> Text {
  var buffer = ""
  heap.read(object, edit buffer)
  buffer
}

pub fn site_report(heap: Collector, name: Str) -> SiteReport {
  heap.report().sites.first_where(site => site.name == name) else panic("there's no such site")
}

// Two messages and a plain string, which all share one footer.
pub data Letters { heap: Collector, to_ann: Ref, to_bo: Ref, string: Ref }

pub fn Letters.new() -> Letters {
  var heap = Collector.new(Options { min_age: 1 })
  to_ann = kept_message(edit heap, [("greeting", "Dear Ann, "), ("footer", footer)])
  to_bo = kept_message(edit heap, [("greeting", "Dear Bo, "), ("footer", footer)])
  string = kept_string(edit heap, "footer", footer)
  expect heap.collect() == 159
  Letters { heap, to_ann, to_bo, string }
}
