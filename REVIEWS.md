# Reviews

## 2027-01-07, at ffa9955

I found two bugs, both in which site the report names. I saw no wrong text, lost object or panic.

### What I tried
- README.md's three examples, which print what they say.
- 3,000 random runs of 4,000 steps on strings, messages and copies at three sites, against a model of
  my own. They had tables of 8 to 64 entries, budgets from 0, and texts on both sides of 4 KB. Two
  runs showed bug 1, and all else matched.
- 600 such runs with a large table and no sampling, which all ended with every duplicate shared.
- 2,000 random runs of records, cycles, messages and copies, against tracing.
- Five mailings of 500,000 copies of a template, a chain of 5,000 copies of a 30 MB string, a message
  of 20,000 parts, and 100,000 sites. Each took under a second.

### Bug 1: a copy moves to another site, and takes its savings with it
A string's text is equal to an older string's at another site. It's copied, both of the first two are
released, and other mail goes by. This has the default options:

```stet
import dedup { Collector, Ref }

fn kept(edit heap: Collector, site: Str, text: Str) -> ignorable Ref {
  string = heap.new_string(heap.site(site), text)
  heap.keep(string)
  string
}

fn age(edit heap: Collector) {
  for _ in 0..3 { heap.collect() }
}

fn other_mail(edit heap: Collector, tag: Str) {
  for n in 0..100_000 {
    kept(edit heap, "other", "{tag} {n}")
    if n % 10 == 0 { kept(edit heap, "other", "{tag} {n}") }
  }

  age(edit heap)
}

fn main() {
  var heap = Collector.new()
  a = kept(edit heap, "header", "ขอบคุณค่ะ")
  for n in 0..10_000 { kept(edit heap, "header", "Subject {n}") }
  age(edit heap)
  b = kept(edit heap, "footer", "ขอบคุณค่ะ")
  age(edit heap)
  _ = heap.new_copy(b)
  other_mail(edit heap, "x")

  c = heap.new_copy(b)
  heap.keep(c)
  heap.release(a)
  heap.release(b)
  age(edit heap)
  other_mail(edit heap, "y")

  for _ in 0..1000 { heap.keep(heap.new_copy(c)) }
  Console.print("{heap.report()}")
}
```

**Right:** "footer" has 1,001 strings and saves 27,000 bytes, and "header" has 10,000 and saves none.
The ticket says that a copy has its original's site, and that the report counts its bytes there.

**Seen:** "footer" has no strings. "header" has 11,001, and the 27,000 bytes. `c` is at "footer" until
the second `other_mail`, and at "header" from then on, as is each later copy of it.

### Bug 2: one site's duplicates are credited to another
With the default options:
1. Make and keep 100 different strings of 1,000 bytes at "a", and then the same 100 again. Collect
   three times.
2. Release the first 100, and collect. "a" now has 100 strings, and saves nothing.
3. Make and keep the same 100 texts at "b", and collect three times.

**Right:** "b" saves 100,000 bytes, and "a" still none. NOTES.md says that the credit goes to the site
of the string that gave up its own body, and in step 3 only the strings at "b" did.

**Seen:** "a" saves 100,000 bytes. "b" has 100 duplicates and saves 0. The total is right.

The model in tests/model.tests accepts this, and the note that "one of those that joined it stops
counting as saved" could be stretched to allow it. But that had happened in step 2, before "b" had
any strings.

### For the owner to decide
README.md or NOTES.md names each of these gaps, but they could hurt.
- **A first copy can take as much memory as its text, until a collection.** Make 50,000 different
  strings of 4,000 bytes, and copy every second one. The peak goes from 207 MB to 314 MB, while the
  report says that 100 MB is saved. The ticket says that a copy's text must take no memory of its own
  when it's made. Is it enough that this holds for the later copies?
- **Copies that outlive their originals cost over three times as much.** Two million different
  24-byte strings, each kept only as a copy, peak at 275 MB, against 80 MB without copying.
- **A blank inside a larger part undoes the saving.** With "Dear NAME" and 12 KB of text in one part,
  100,000 filled-in copies peak at 945 MB, with a collection after each 5,000. That's what the ticket
  set out to avoid, and only a comment in README.md's example warns of it for a message.
- **Sharing a short text can raise the peak while the report shows a saving.** A million 24-byte
  texts, each made twice, peak at 95 MB with 24 MB "saved", against 76 MB with a budget of 0.
- **`sample_every: 1` doesn't rescue a long list that's sent twice.** Of 100,000 duplicates it finds
  226, since the table has 16,384 entries. The advice in README.md needs `table_capacity` raised too.
- **A list whose head is stored by `set_field` takes quadratic time.** 300,000 records, with a
  collection after each 100, take 9.6 s.
