// Times mailings on one collector, from building the emails to sending them. Its arguments are
// the number of mailings and the emails in each. It prints the answers, and logs the times.

import random

import dedup { Collector, Ref }

import ./template { Template }

const batch_size = 5000
const fields_per_email = 5
const strings_per_edit = 50

// A string is edited at most this many collections after it was made.
const latest_edit = 8

type Times {
  making: Duration = 0s,
  collecting: Duration = 0s,
  reporting: Duration = 0s,
  sending: Duration = 0s,
  freeing: Duration = 0s,
}

fn main() -> u8 {
  numbers = Env.args().map(arg => Size.of(arg.to_int() else -1))
  [some(mailings), some(size)] = numbers else {
    Log.line("usage: mailings MAILINGS EMAILS")
    return 2
  }

  template = Template.new()
  var heap = Collector.new(), times = Times {}
  for mailing in 0..mailings {
    emails = build(edit heap, template, mailing * size, size, edit times)
    var start = Clock.monotonic()
    report = heap.report()
    times.reporting += lap(edit start)
    checksum = send(edit heap, emails, edit times)
    work = report.sites.sum(site => site.work)
    Console.print("{report}\n{work.with_commas()} units of work, checksum {checksum}\n")
  }

  Log.line("making {times.making.ms()} ms, collecting {times.collecting.ms()} ms")
  Log.line("reporting {times.reporting.ms()} ms")
  Log.line("sending {times.sending.ms()} ms, freeing {times.freeing.ms()} ms")
  0
}

fn build(
  edit heap: Collector,
  template: Template,
  first_order: Size,
  size: Size,
  edit times: Times,
) -> List<Ref> {
  greetings = heap.site("greeting")
  subjects = heap.site("subject")
  footers = heap.site("footer")
  order_lines = heap.site("order line")
  links = heap.site("link")

  var emails = List<Ref>(), rng = random.new(u64(first_order)), start = Clock.monotonic()
  for order in first_order..first_order + size {
    texts = template.fill_in(order)
    email = heap.new_record([
      heap.new_string(greetings, texts.greeting),
      heap.new_string(subjects, texts.subject),
      heap.new_string(footers, texts.footer),
      heap.new_string(order_lines, texts.order_line),
      heap.new_string(links, texts.link),
    ])

    heap.keep(email)
    emails.push(email)
    if emails.size % batch_size == 0 {
      times.making += lap(edit start)
      heap.collect()
      times.collecting += lap(edit start)
      edit_some(edit heap, emails.last_items(latest_edit * batch_size), edit rng)
    }
  }

  times.making += lap(edit start)
  emails
}

// Makes one batch's share of the edits. Half of them are personal, and half are all alike.
fn edit_some(edit heap: Collector, emails: [Ref], edit rng: random.Rng) {
  for n in 0..batch_size * fields_per_email / strings_per_edit {
    pick = rng.below(emails.size)
    string = field_of(heap, emails[pick], rng.below(fields_per_email))
    if n % 2 == 0 { heap.append(string, " #{pick}") } else { heap.splice(string, 0, 0, "ด่วน ") }
  }
}

// Returns a checksum of what was sent.
fn send(edit heap: Collector, emails: [Ref], edit times: Times) -> u64 {
  var outgoing = "", checksum: u64 = 0, start = Clock.monotonic()
  for index, email in emails {
    outgoing.clear()
    for field in 0..fields_per_email { outgoing.add(heap.text(field_of(heap, email, field))) }
    checksum = checksum *% 31 +% u64(outgoing.size) +% u64(outgoing[index % outgoing.size])
    heap.release(email)
    if (index + 1) % batch_size == 0 or index + 1 == emails.size {
      times.sending += lap(edit start)
      heap.collect()
      times.freeing += lap(edit start)
    }
  }

  checksum
}

fn field_of(heap: Collector, email: Ref, field: Int) -> Ref {
  heap.field(email, field) else panic("an email has every field")
}

fn lap(edit start: MonotonicTime) -> Duration {
  now = Clock.monotonic()
  now - replace(edit start, now)
}
