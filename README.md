# dedup

A garbage collector for strings, messages and the records that hold them. It notices equal strings
among the long-lived ones and points them at one body, spending a fixed budget where duplicates have
been turning up. In the demo's 300,000 emails in Thai and English, 171 MB of text becomes 36 MB.

Add it to a program with `stet add PATH/TO/dedup agency/dedup`, and then:

```stet
import agency/dedup { Collector, Options }

fn main() {
  var heap = Collector.new(Options { min_age: 2 })
  greetings = heap.site("greeting")  // A site names a place that makes strings.

  first = heap.new_string(greetings, "สวัสดีค่ะ")
  second = heap.new_string(greetings, "สวัสดีค่ะ")
  mailing = heap.new_record([first, second])
  heap.keep(mailing)  // A collection frees whatever no kept object leads to.

  for _ in 0..2 { heap.collect() }
  Console.print("{heap.shares_body(first, second)} {first == second}")  // true false
  Console.print("{heap.report()}")  // The greetings save 27 bytes.

  heap.append(second, " คุณมาลี")
  Console.print(heap.text(first))  // This is still สวัสดีค่ะ.
  heap.release(mailing)
}
```

To see the demo, run `stet build demo/main.stet -o tmp/demo && tmp/demo`.

## Messages

Emails that each have a name before the same footer are all different, so as strings they share
nothing. A message is one text made of parts, and each part is shared as a string at its site would be.

```stet
import agency/dedup { Collector, Options, Part }

fn main() {
  var heap = Collector.new(Options { min_age: 1 })
  (edits, greetings, footers) = (heap.site("edits"), heap.site("greeting"), heap.site("footer"))

  emails = ["Ann", "Bo"].map(name => heap.new_message(edits, [
    Part { site: greetings, text: "Dear {name}, " },
    Part { site: footers, text: "ขอบคุณค่ะ" },
  ]))

  for email in emails { heap.keep(email) }
  heap.collect()

  heap.splice(emails[0], 5, 8, "มาลี")  // Positions count the bytes of the whole text.
  heap.append(emails[0], " P.S.")
  Console.print("{heap.report().bytes_saved}")  // 27, since the footers are still shared.

  var outgoing = ""
  for email in emails {
    outgoing.clear()
    heap.read(email, edit outgoing)
    Console.print(outgoing)  // Send it here. The first is "Dear มาลี, ขอบคุณค่ะ P.S.".
    heap.release(email)
  }
}
```

An edit removes the parts that its range covers, and cuts one that it starts or ends strictly inside.
What's left on each side of a cut is a new part at the same site, and the new text is a new part at
the message's own site. All the other parts keep their age, their place in the queue and their sharing.

**A part costs 12 bytes** and its text, which is stored as a new string's is. So it's only worth making
a part of a text that's longer than that. A message costs 32 bytes more, and an allocation for its list
of parts, where 4 of each part's 12 bytes are. That list has room for at least four. Edits can
leave it with spare room, but it shrinks as they remove parts.

Parts are never merged, so each `append` adds one, and `set_text` replaces them all with one. `size`,
a read and an edit take time for each of the message's parts, though `append` doesn't. A cut copies
what's left of the part, and the gap that it leaves in a chunk may stay until a collection.

In test/many_messages.stet, 100,000 emails with 123 MB of text are made, edited and read back in
0.1 s, with a peak of 32 MB.

## Copies

When each email starts as the same template, copy it and fill it in. A copy shares its original's text
at once, so it doesn't have to come of age or be compared first.

```stet
import agency/dedup { Collector, Part }

fn main() {
  var heap = Collector.new()
  (names, fixed) = (heap.site("name"), heap.site("template"))
  template = heap.new_message(names, [
    Part { site: fixed, text: "Dear " },
    Part { site: fixed, text: "NAME" },  // Give each blank a part, so that filling it cuts no other.
    Part { site: fixed, text: ", ขอบคุณค่ะ" },
  ])

  heap.keep(template)  // Its copies don't keep it alive.
  emails = ["Ann", "มาลี"].map(name => {
    email = heap.new_copy(template)
    heap.keep(email)
    heap.splice(email, 5, 9, name)
    email
  })

  Console.print("{heap.report().bytes_saved}")  // 68, with no collection.

  var outgoing = ""
  heap.read(emails[1], edit outgoing)
  Console.print(outgoing)  // Dear มาลี, ขอบคุณค่ะ
}
```

A copy costs what a string or a message does, less its text, and takes time for each part. An edit of
a copied string writes all of its text anew, so make a template a message.

A string or a part that's in a chunk moves to a body when it's first copied, which costs about 100
bytes, and the gap that it leaves may stay until a collection. Once its copies have gone, a collection
puts it back, unless the table lists it or it has a twin. A copy that outlives its original keeps the
body, unless it's examined, finds no twin and is then forgotten. The first copy of an edited string
moves its text too, to give back any spare room.

A copy is queued after `min_age` collections, unless the table lists its body by then. One search then
does for all the strings that share the body, and the rest cost 1 each, for as long as the table lists
it or the twin that was found lives.

In test/many_copies.stet, 100,000 copies of a template with 12 KB of text are made and filled in, in
under 0.1 s and with a peak of 11 MB.

## Calls

| Call | What it does |
|-|-|
| `site(name)`, `new_string(site, text)` | Makes a string, and returns a `Ref` of 8 bytes, which is its identity. |
| `text(s)`, `bytes(s)`, `shares_body(a, b)` | Reads a string in constant time, without copying. |
| `new_message(site, parts)` | Makes a message. Empty parts are dropped. |
| `part_count(m)`, `part_text(m, index)` | Reads a message's parts in constant time, without copying. |
| `new_copy(x)` | Makes a string or a message with the same text and sites, which shares the original's bodies. It isn't kept. |
| `size(x)`, `read(x, edit buffer)`, `read_range(x, start, end, edit buffer)` | Gives a string's or a message's size in bytes, or adds its text to the end of a `Text`. |
| `append`, `set_text`, `splice(x, start, end, text)` | Edits one string or message. Positions count bytes, and can't be inside a character. |
| `new_record(refs)`, `new_empty_record(n)`, `field`, `set_field`, `field_count` | Holds other objects. Cycles are fine. |
| `keep(ref)`, `release(ref)`, `is_alive(ref)` | Adds and removes a root. Keeps are counted. |
| `collect()` | Frees what can't be reached, and deduplicates within the budget. It only runs when you call it. |
| `deduplicate(budget)` | Does more of the queued work, as when the program is idle. |
| `report()` | Gives each site's bytes saved, work and standing, as fields or as a table. Each part counts as a string. |

A call that's refused fails with a `Problem`, such as `:collected`, and changes nothing. Using a `Ref`
or a `Site` with a collector that didn't make it is your mistake, and may read or edit the wrong
string, since 8 bytes leave no room to tell.

| Option | Default | Meaning |
|-|-|-|
| `min_age` | 3 | The collections that a string has to survive, unedited, before it's compared. A copy counts as being as old as its original. |
| `budget` | 32 × 2^20 | One collection's work: 1 for each byte hashed or compared, and 1 for each string taken from a queue. A duplicate is counted as about twice its size. A larger string is done in pieces. |
| `table_capacity` | 16,384 | The lookup table's entries, of 11 bytes each. Raise it if more texts than that keep recurring. |
| `sample_every` | 32 | A site without duplicates has about one string in this many examined. With 1, all are. |

## How it chooses

A new site has 256 strings examined on trial. It stays `productive` while more than about one in 17
is a duplicate, and otherwise is `sampled`. A duplicate in a sample makes it productive again, and
the strings that were passed over get a second look. When the budget is short, a site that finds
nothing gets a sixteenth of the work of one that always does.

Within a site, a string that's part way through is finished first. Then come those that came of age
most recently, since they're likely to last longest, and older ones get any work that's left over. So
a steady share of the budget that's needed keeps about that share of the saving.

One huge string holds up the other sites until it's done: 20 MB, with a budget of 100,000, delays them
by 200 collections.

Duplicates can be missed:
- At a sampled site, rare ones are, and so are most of those whose text only comes twice, far apart.
  If you send the same list twice, set `sample_every` to 1.
- So are those whose twin the table has forgotten.
- For as long as the budget stays short, older strings wait, and may die before their turn. The
  report's `waiting` then stays high at a productive site.

## Speed and memory

bench/mailings.stet builds 500,000 records of five strings (560 MB of text), with a collection after
each 5,000 and one string in 50 edited. It then makes a report, and reads and releases them all.
Ten such mailings on one collector take about **4.7 s and 155 MB**, the caller's own work included.
To run it: `stet build bench/mailings.stet -o tmp/mailings && tmp/mailings 10 500000`.

| For one mailing | Time |
|-|-:|
| Formatting and making the emails, and editing | 170 ms |
| 100 collections that deduplicate them | 175 ms |
| The report | 18 ms |
| Reading them back into a buffer, and releasing them | 80 ms |
| 100 collections that free them | 34 ms |

- **A collection visits what has changed,** since each object counts what holds it. The budget
  limits comparing, and not that. There are three exceptions:
  - A record that `set_field` has put in a field might be in a cycle, and so might any that it has
    ever led to. When one of those is new or loses a hold, the next collection visits all the unkept
    records that it leads to. So if you store each new head of a long list by `set_field`, every
    collection visits the whole list. Use `keep` and `release` for that. Other records are
    collected as quickly as if `set_field` had never been called. A kept record that it leads to
    has its fields read once in its life, and the rest of the heap costs nothing.
  - It looks over the objects that are below `min_age`, 64 at a time. That only shows if `min_age`
    is in the thousands.
  - Now and then, once enough has been freed or edited, it visits every slot to compact, or the
    waiting strings to tidy their queues.
- **Each site packs its strings in chunks of 64 KB,** which are freed whole as their strings are
  shared or collected. So give the fields of a template a site each.
- **A site's memory follows the strings that it has now,** and one with none costs under 1 KB and its
  name. So each mailing can have its own sites too. 200 mailings of 200,000 links, each released before
  the next, peak at 12 MB (test/loads/long_runs.stet).
- **Most duplicates aren't hashed.** Their body is guessed from their size and ends, and then
  compared in full. The work is counted as if they had been hashed, which pays for the wrong guesses.

Each object takes 8 bytes, or 12 once its slot has been reused 256 times, and each field takes 4. A
string that's edited, empty or over 4 KB gets a body of its own, which takes 40 bytes and an
allocation. So does one that's made or moved while its site's chunks are full and all 65,535 are in
use. A body may take 4 bytes more once strings have outlived the first to have it. The slots of freed
objects and bodies are reused, but aren't given back.

Edits can leave a string with room for several times its text. That's given back when it comes of
age, when it's copied, and by the time that it has lost three quarters of its bytes.

A string that's examined and has no twin has a body while the table lists it. Soon after the table
forgets it, it goes back to a chunk, if there's room in one. So that extra is bounded: at most 1.25 ×
`table_capacity` strings each cost about 100 bytes and a second copy of their text. Two million
strings of 24 bytes, one in ten a duplicate, take less memory than with a budget of 0
(test/loads/short_strings.stet).

Unless it has been copied, a body that's shared when the table forgets it stays a body for as long as
any string uses it. The report counts text only, so a text of under about 40 bytes that has just one
duplicate saves less than its body costs.

bench/unusual.stet times other loads. Two of them are about half as fast as they'd be with tracing: a
huge cyclic structure whose root keeps moving, and a flood of records that die young.

## What's proved, and what's tested

**Proved** of the Collector's own calls, in any order, so long as they don't panic. Most of the claims
are in dedup.stet, messages.stet and copies.stet. What's said of a string's bytes, age and sharing goes
for a part's too.
- **A string reads back exactly as it was last written.** Making or editing one gives it just the
  bytes that were asked for, and never changes another. Nor does a collection, whatever it frees,
  shares or moves. A refused call changes no text.
- **A message reads back exactly as it was made and edited,** whole, by range or as its parts joined
  together, and its size is right. Making or editing one never changes another message or string, and
  nor does a collection. No part is empty, or is in two messages, and no `Ref` leads to one. A refused
  read leaves the buffer as it was.
- **An edit doesn't disturb the parts that it doesn't cut or cover.** Each stays in the message, keeps
  its age and its body, and is still waiting to be examined if it was.
- **A copy reads exactly as its original did,** and is a new object of the same kind. Copying compares
  nothing, and a refused copy changes nothing.
- **A copy shares its original's bodies at once,** unless it's an empty string. The original and all
  other strings keep their text, their age and any body that they had, and are still waiting if they
  were. The bytes in use stay the same, but they count text only. The process can still grow by the
  text's size at a first copy, until a collection.
- **Strings share a body only when their bytes are identical,** whatever their hashes, and even if
  the comparison was paused while strings were edited, freed or moved. Otherwise no two strings'
  bytes overlap.
- **Each object keeps its identity.** A new `Ref` is unlike every earlier one, and one whose object
  has been collected never leads to another.
- **A collection frees nothing that a root leads to,** and changes no field of a record that's left.
  Each object's count of the roots and fields that hold it is always right.
- **Only strings keep a body alive.** A body or a chunk that no string uses is emptied, even if the
  lookup table still lists it. The table stays the size that you chose.
- **A string below `min_age` is never hashed, compared or read for a guess,** on either side of a
  comparison. A copy counts as being as old as its original, so a new copy of an old string may be
  compared with. Young strings only share a body if they've been copied, or are copies.
- **Looking for duplicates reads no more bytes than the work that's returned** by `collect` or
  `deduplicate`, wrong guesses included, and no other call looks for them. Moving a string's bytes
  isn't counted, and nor is prefetching.

The last two cover the reads that go through core/reading.stet. The compiler checks that a collection
reads strings in none of the other ways that exist today, but a new one would have to be added to the
list in `collect`.

**Nothing is proved about sites or the report:** not that a string, a part or a copy stays at its
site, nor which site a saving goes to. Both are tested, as below.

**Checked on every call,** so that a slip would panic before it could break a rule above:
- The work that's counted never passes the budget, and a guess is paid for before it's read.
- A string that comes from a site's queue is among those that have come of age and are waiting.
- A slot or a body's id is free when it's reused, and a record is only freed once.
- There's a slot for each new message and part, once the call has found that there's room. The same
  goes for a copy.

**Only tested,** with examples, against a plain model and on 500,000 emails:
- Everything that's unreachable is freed, and a root lasts until it's released as often as it was kept.
- A message's parts go when it does, and when an edit covers them. Each new part has just the text and
  the site that it should, and gets the work and the report that a string there would. The parts that
  an edit leaves alone keep their places in the queue.
- A copy has its original's sites, isn't kept, and adds just its bytes to those sites' savings. Its
  original keeps its place in the queue, and one search does for both. The time and the peak memory
  don't grow with the text that's shared.
- Duplicates are found, sites are learned and sampled, and a short budget is divided as above, among
  the sites and within each.
- Strings with no twin cost no more than the extra above, and memory that no string uses goes back
  to the allocator, as the process's peak shows.
- A finished mailing's site gives back its memory, and a copy costs about its text however that was
  edited.
- A compaction closes the gaps, a small collection is as quick in a large heap, with `set_field` or
  without, and `set_field` doesn't slow unrelated records.
- Each site's strings, bytes and bytes saved match the model's, and a string, a part or a copy stays
  at its site. One of the strings that share a body saves nothing, and that only passes to another
  site when a string leaves the body.
- No call panics, and no valid call is refused. It's proved that `keep`, `text`, `bytes` and the calls
  that size or read a message never refuse one, and that `splice` and `new_copy` only do when the
  collector finds itself full. That it only does so at 2^32 - 1 objects or bodies isn't proved. Which
  `Problem` a refusal gives is tested.

tests/plain has a simple tracing collector that hashes every string it examines, and the tests expect
the same answers from both, apart from `arena_bytes`.
