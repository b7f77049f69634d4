# Reviews

## 2027-01-07, at ffa9955

I found two bugs, both in which site the report names. I saw no wrong text, lost object or panic.

### What I tried
- README.md's three examples, which print what they say.
- 3,000 random runs of 4,000 steps on strings, messages and copies at three sites, against a model of
  my own. They had tables of 8 to 64 entries, budgets from 0, and texts on both sides of 4 KB. Two
  runs showed bug 1, and all else matched.
- 600 such runs with a large table and no sampling, which all ended with every duplicate shared.
- 2,000 random runs of records, cycles, messages and copies, against tracing.
- Five mailings of 500,000 copies of a template, a chain of 5,000 copies of a 30 MB string, a message
  of 20,000 parts, and 100,000 sites. Each took under a second.

### Bug 1: a copy moves to another site, and takes its savings with it
A string's text is equal to an older string's at another site. It's copied, both of the first two are
released, and other mail goes by. This has the default options:

```stet
import dedup { Collector, Ref }

fn kept(edit heap: Collector, site: Str, text: Str) -> ignorable Ref {
  string = heap.new_string(heap.site(site), text)
  heap.keep(string)
  string
}

fn age(edit heap: Collector) {
  for _ in 0..3 { heap.collect() }
}

fn other_mail(edit heap: Collector, tag: Str) {
  for n in 0..100_000 {
    kept(edit heap, "other", "{tag} {n}")
    if n % 10 == 0 { kept(edit heap, "other", "{tag} {n}") }
  }

  age(edit heap)
}

fn main() {
  var heap = Collector.new()
  a = kept(edit heap, "header", "ขอบคุณค่ะ")
  for n in 0..10_000 { kept(edit heap, "header", "Subject {n}") }
  age(edit heap)
  b = kept(edit heap, "footer", "ขอบคุณค่ะ")
  age(edit heap)
  _ = heap.new_copy(b)
  other_mail(edit heap, "x")

  c = heap.new_copy(b)
  heap.keep(c)
  heap.release(a)
  heap.release(b)
  age(edit heap)
  other_mail(edit heap, "y")

  for _ in 0..1000 { heap.keep(heap.new_copy(c)) }
  Console.print("{heap.report()}")
}
```

**Right:** "footer" has 1,001 strings and saves 27,000 bytes, and "header" has 10,000 and saves none.
The ticket says that a copy has its original's site, and that the report counts its bytes there.

**Seen:** "footer" has no strings. "header" has 11,001, and the 27,000 bytes. `c` is at "footer" until
the second `other_mail`, and at "header" from then on, as is each later copy of it.

### Bug 2: one site's duplicates are credited to another
With the default options:
1. Make and keep 100 different strings of 1,000 bytes at "a", and then the same 100 again. Collect
   three times.
2. Release the first 100, and collect. "a" now has 100 strings, and saves nothing.
3. Make and keep the same 100 texts at "b", and collect three times.

**Right:** "b" saves 100,000 bytes, and "a" still none. NOTES.md says that the credit goes to the site
of the string that gave up its own body, and in step 3 only the strings at "b" did.

**Seen:** "a" saves 100,000 bytes. "b" has 100 duplicates and saves 0. The total is right.

The model in tests/model.tests accepts this, and the note that "one of those that joined it stops
counting as saved" could be stretched to allow it. But that had happened in step 2, before "b" had
any strings.

### For the owner to decide
README.md or NOTES.md names each of these gaps, but they could hurt.
- **A first copy can take as much memory as its text, until a collection.** Make 50,000 different
  strings of 4,000 bytes, and copy every second one. The peak goes from 207 MB to 314 MB, while the
  report says that 100 MB is saved. The ticket says that a copy's text must take no memory of its own
  when it's made. Is it enough that this holds for the later copies?
- **Copies that outlive their originals cost over three times as much.** Two million different
  24-byte strings, each kept only as a copy, peak at 275 MB, against 80 MB without copying.
- **A blank inside a larger part undoes the saving.** With "Dear NAME" and 12 KB of text in one part,
  100,000 filled-in copies peak at 945 MB, with a collection after each 5,000. That's what the ticket
  set out to avoid, and only a comment in README.md's example warns of it for a message.
- **Sharing a short text can raise the peak while the report shows a saving.** A million 24-byte
  texts, each made twice, peak at 95 MB with 24 MB "saved", against 76 MB with a budget of 0.
- **`sample_every: 1` doesn't rescue a long list that's sent twice.** Of 100,000 duplicates it finds
  226, since the table has 16,384 entries. The advice in README.md needs `table_capacity` raised too.
- **A list whose head is stored by `set_field` takes quadratic time.** 300,000 records, with a
  collection after each 100, take 9.6 s.

## 2027-01-07, at dd1b883

The code hasn't changed since the review above, so its two bugs are still open. I looked at long runs,
and at how time and memory grow, and found three more. I saw no wrong text, lost object or panic.
Options are the defaults unless given, and memory is the process's peak.

### What I tried
- 500 mailings on one collector, with the same sites and with new ones. That showed bug 3.
- Small collections in heaps of up to 10 million objects, with and without `set_field` (bug 4).
- Copies of strings that had been edited many times (bug 5).
- Lists of 3,000 to 15,000 texts sent 2 to 20 times, in order and shuffled. From three times on, at
  least 86% of the duplicates were found.
- Messages with parts at four sites, under 10%, 50% and 90% of the budget that they need. Each kept
  that share of the saving.
- Three million random steps on strings, messages and copies, at sites on both sides of number 65,535,
  with 40 keeps each and slots that were reused throughout. Texts, dead `Ref`s and totals were right.
- The largest `min_age`, `budget` and `sample_every`, tables of 8 and 2^26 entries, and two 100 MB
  strings under a budget of 1,000.

### Bug 3: each site holds on to memory after all its strings have gone
Each mailing has a site of its own, as it would to get its own line in the report. It's released in
full before the next one starts:

```stet
var heap = Collector.new()
for mailing in 0..500 {
  site = heap.site("link {mailing}")
  var links = List<Ref>()
  for n in 0..200_000 {
    link = heap.new_string(site, "/unsubscribe/{mailing}/{n}")
    heap.keep(link)
    links.push(link)
    if n % 5000 == 4999 { heap.collect() }
  }

  for link in links { heap.release(link) }
  heap.collect()
}
```

**Right:** about the memory of one mailing, and a little for each site. With the one site "link" for
them all, it's 11 MB. README.md advises a site for each field of a template, and only says that the
slots of objects and bodies aren't given back, which are reused.

**Seen:** 150 MB after 100 mailings and 752 MB after 500, while the report has 0 strings and an
`arena_bytes` of 0. So a program that runs for long grows without limit. With two such fields in each
email, it's 1,593 MB against 26 MB. With `sample_every: 1`, the loop above takes 29 MB.

### Bug 4: after `set_field` stores a record, a collection's time grows with the whole heap
Keep one `new_empty_record(n)` as an outbox. Then n times, make a record of five short strings, put it
in the next field by `set_field`, and collect. There are no cycles, and no email leads to a record.

**Right:** time in proportion to n, as when each email is held by `keep`. README.md says that a
collection visits what has changed, and that a small one is as quick in a large heap. Its exception
for `set_field` covers the unkept records that the new one leads to, and here there are none.

**Seen:** the time is quadratic.

| Emails | By `set_field` | By `keep` |
|-:|-:|-:|
| 500,000 | 3.0 s | 0.4 s |
| 1,000,000 | 10.8 s | 0.5 s |
| 2,000,000 | 42.4 s | 1.2 s |

Unrelated objects slow it too. Replacing the record in a one-field outbox 100,000 times, with a
collection each time, takes 0.03 s beside 100 kept strings, and 3.9 s beside 10 million. It only
matters to a program that collects often.

### Bug 5: a copy of an edited string can take many times the memory of its text
1. Keep one string as a draft. For each n below 30,000, set its text to n, append 100 bytes 90 times,
   and keep a copy of it. Collect after each 100.
2. For each n below 10,000, make a string of n padded with zeros to 100,000 bytes, and remove its
   first 1,000 bytes 99 times. Keep a copy, and not the string. Collect after each 100.

**Right:** about what the same texts take without copying. That's 274 MB in the first, with
`new_string` of the draft's text, and 41 MB in the second, keeping the string itself. The ticket says
that a copy is collected like any other string, and README.md puts a body's extra at about 100 bytes.

**Seen:** 484 MB for 270 MB of text, and 952 MB for 10 MB. `arena_bytes` shows only the text. With
`sample_every: 1` they take 278 MB and 41 MB. NOTES.md says that `arena_bytes` leaves out room that's
reserved for growth, but a copy's body can never grow. This is the least certain of the three, since
nothing says outright that such room is given back.

### For the owner to decide
- **A string that keeps growing can make collections slow, whatever the budget.** Append 100 bytes to
  one kept string 100,000 times, with three collections after each. That takes 54 s, and 46 s with a
  budget of 0, where the work is 0. With two collections after each, it takes 0.03 s. With `min_age`
  1, one collection is enough to show it. NOTES.md says that copying a string to seal or move it isn't
  work, and README.md doesn't warn of this. Appending to a message, with one collection each time, took
  0.07 s.
- **The table forgets texts before it's full.** With 15,000 texts sent ten times, and 16,384 entries,
  12% of the duplicates are missed. README.md only says to raise `table_capacity` once more texts than
  that keep recurring.
