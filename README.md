# dedup

A garbage collector for strings and the records that hold them. It notices equal strings among the
long-lived ones and points them at one body, spending a fixed budget where duplicates have been
turning up. In the demo's 300,000 emails in Thai and English, 171 MB of text becomes 36 MB.

Add it to a program with `stet add PATH/TO/dedup agency/dedup`, and then:

```stet
import agency/dedup { Collector, Options }

fn main() {
  var heap = Collector.new(Options { min_age: 2 })
  greetings = heap.site("greeting")  // A site names a place that makes strings.

  first = heap.new_string(greetings, "สวัสดีค่ะ")
  second = heap.new_string(greetings, "สวัสดีค่ะ")
  mailing = heap.new_record([first, second])
  heap.keep(mailing)  // A collection frees whatever no kept object leads to.

  for _ in 0..2 { heap.collect() }
  Console.print("{heap.shares_body(first, second)} {first == second}")  // true false
  Console.print("{heap.report()}")  // The greetings save 27 bytes.

  heap.append(second, " คุณมาลี")
  Console.print(heap.text(first))  // This is still สวัสดีค่ะ.
  heap.release(mailing)
}
```

To see the demo, run `stet build demo/main.stet -o tmp/demo && tmp/demo`.

## Calls

| Call | What it does |
|-|-|
| `site(name)`, `new_string(site, text)` | Makes a string, and returns a `Ref` of 8 bytes, which is its identity. |
| `text(s)`, `bytes(s)`, `shares_body(a, b)` | Reads without copying. `bytes` takes constant time. |
| `append`, `set_text`, `splice(s, start, end, text)` | Edits one string. Positions count bytes, and can't be inside a character. |
| `new_record(refs)`, `new_empty_record(n)`, `field`, `set_field`, `field_count` | Holds other objects. Cycles are fine. |
| `keep(ref)`, `release(ref)`, `is_alive(ref)` | Adds and removes a root. Keeps are counted. |
| `collect()` | Frees what can't be reached, and deduplicates within the budget. It only runs when you call it. |
| `deduplicate(budget)` | Does more of the queued work, as when the program is idle. |
| `report()` | Gives each site's bytes saved, work and standing, as fields or as a table. |

A call that's refused fails with a `Problem`, such as `:collected`, and changes nothing. Use a `Ref`
or a `Site` only with the collector that made it, since another can't always tell.

| Option | Default | Meaning |
|-|-|-|
| `min_age` | 3 | The collections that a string has to survive, unedited, before it's compared. |
| `budget` | 32 × 2^20 | One collection's work: 1 for each byte hashed or compared, and 1 for each string taken from a queue. A duplicate costs about twice its size. A larger string is done in pieces. |
| `table_capacity` | 16,384 | The lookup table's entries, of 8 bytes each. Raise it if more texts than that keep recurring. |
| `sample_every` | 32 | A site without duplicates has about one string in this many examined. With 1, all are. |

## How it chooses

A new site has 256 strings examined on trial. It stays `productive` while more than about one in 17
is a duplicate, and otherwise is `sampled`. A duplicate in a sample makes it productive again, and
the strings that were passed over get a second look. When the budget is short, a site that finds
nothing gets a sixteenth of the work of one that always does. So some duplicates can be missed: rare
ones at a sampled site, and those that the table has forgotten.

## Speed and memory

Measured with bench/main.stet, for 300,000 messages of four strings and a collection after each
10,000:

| | Time | Peak memory |
|-|-:|-:|
| With a budget of 0 | 0.37 s | 269 MB |
| With the default budget | 0.32 s | 138 MB |

The budget limits comparing, and not the rest of a collection, which visits every live object: 4 ms
for those 1.5 million. So collect less often as the heap grows. Each object takes 20 bytes, and each
body 24 more. The slots of freed objects are reused, but aren't given back.

## What's proved, and what's tested

**Proved,** for calls that return:
- In the store of bodies, an edit gives exactly the bytes that were asked for, and changes no other
  body, nor one that may be shared. Adding a body changes no other, and compacting keeps every live
  body's bytes. That each string points at the right body is only tested.
- A search calls two bodies equal only if their bytes are identical, whatever their hashes. For a
  search that was paused, this assumes that the part already compared still matches, which is only
  tested.
- The lookup table stays the size that it was made.

**Checked on every call:** a string that's examined is old enough, only a body that can no longer be
edited in place is shared, and the work that's counted never passes the budget.

**Only tested,** with examples, against a plain model and on 500,000 messages: that just the
unreachable objects are freed, strings keep their identity, the table keeps no body alive, young
strings stay out of the table, duplicates are found, all reading is counted as work, sites are learned
and sampled, and the report is right.
