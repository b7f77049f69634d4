# dedup

This package is a garbage collector for Stet programs that hold a great deal of repeated text, such as
the greetings and footers of personalized emails. It notices long-lived strings that are equal, and
has them share their bytes. Each string keeps its own identity, and editing one never changes another.
It does that within a budget that you set, and spends it where duplicates have been turning up. In
the demo's 300,000 emails in Thai and English, 171 MB of text becomes 36 MB.

## Getting started

In your program's folder, run `stet add PATH/TO/dedup agency/dedup`. Then put this in src/main.stet,
and run `stet run src/main.stet`.

```stet
import agency/dedup { Collector, Options }

fn main() {
  var heap = Collector.new(Options { min_age: 2 })
  greetings = heap.site("greeting")  // A site names a place that makes strings.

  first = heap.new_string(greetings, "สวัสดีค่ะ")
  second = heap.new_string(greetings, "สวัสดีค่ะ")
  mailing = heap.new_record([first, second])
  heap.keep(mailing)  // A collection frees whatever no kept object leads to.

  for _ in 0..2 { heap.collect() }  // The strings are compared once they've survived two.
  Console.print("{heap.report()}")

  heap.append(second, " คุณมาลี")  // This leaves the first as it was.
  Console.print("{heap.text(first)} / {heap.text(second)}")
  heap.release(mailing)
}
```

It prints:

```text
site      standing    strings  examined  duplicates  bytes  saved
greeting  productive        2         2           1     54     27
27 bytes saved, 27 in use
สวัสดีค่ะ / สวัสดีค่ะ คุณมาลี
```

To see a whole mailing, run `stet build demo/main.stet -o tmp/demo && tmp/demo` in this folder.

## How it works

A collector holds three kinds of *object*. A *string* is UTF-8 text, a *message* is one text that's
made of parts, and a *record* has fields that refer to other objects. You refer to each by a `Ref`. An
object that you `keep` is a *root*, and `collect` frees every object that no root leads to. Each object
lives in a numbered *slot*, which is reused once it has been freed.

A string goes through these stages:

1. **It's made at a *site*,** which is your name for a place that makes strings, such as one field of
   a template. Each site packs its new strings end to end, in *chunks* of 64 KB.
2. **It comes of age** once it has survived `min_age` collections without an edit. It then waits in
   its site's *queue*.
3. **It's examined** when its turn comes, as far as each collection's budget allows. That means looking
   in the *lookup table* for a *twin*, which is a text with just the same bytes.
4. **If it has no twin, it's listed in the table.** For that it moves to a *body*, which is a block of
   text that several strings can share. If it has a twin, it's a *duplicate*, and gives up its own
   bytes for the twin's body.

The table has a fixed size, and forgets texts that aren't being matched. If nothing has come to share
a forgotten body, its string goes back to a chunk. A string that leaves a chunk leaves a *gap*. A chunk
is freed when its last string has left, and a collection *compacts* those that have many gaps. So give
each field of a template its own site, and then the chunks of its duplicates are freed whole.

### Where the budget goes

Each site has a *standing*. A new site is `on_trial` until it has a duplicate, or 256 of its strings
have been examined. It's `productive` while more than about one in 17 is a duplicate, and then all of
its strings are examined. Otherwise it's `sampled`, and most are passed over. A duplicate in a sample
makes it productive again, and the strings that were passed over get a second look. When the budget
is short, a site that finds nothing gets a sixteenth of the work of one that always finds a twin.

A string that's part way through is finished first. Next in its site come those that came of age most
recently, since they're likely to last longest, and older ones get any work that's left over. So a
steady share of the budget that's needed keeps about that share of the saving.

## Messages

Emails that each have a name before the same footer are all different, so as strings they share
nothing. Make each one a message instead, and each of its parts is shared as a string would be.

```stet
import agency/dedup { Collector, Options, Part }

fn main() {
  var heap = Collector.new(Options { min_age: 1 })
  (edits, greetings, footers) = (heap.site("edits"), heap.site("greeting"), heap.site("footer"))

  emails = ["Ann", "Bo"].map(name => heap.new_message(edits, [
    Part { site: greetings, text: "Dear {name}, " },
    Part { site: footers, text: "ขอบคุณค่ะ" },
  ]))

  for email in emails { heap.keep(email) }
  heap.collect()

  heap.splice(emails[0], 5, 8, "มาลี")  // Positions count the bytes of the whole text.
  heap.append(emails[0], " P.S.")
  Console.print("{heap.report().bytes_saved}")  // 27, since the footers are still shared.

  var outgoing = ""
  for email in emails {
    outgoing.clear()
    heap.read(email, edit outgoing)
    Console.print(outgoing)  // Send it here. The first is "Dear มาลี, ขอบคุณค่ะ P.S.".
    heap.release(email)
  }
}
```

An edit removes the parts that its range covers, and cuts one that it starts or ends strictly inside.
What's left on each side of a cut is a new part at the same site, and the new text is a new part at
the message's own site. All the other parts keep their age, their place in the queue and their sharing.
Parts are never merged, so each `append` adds one, and `set_text` replaces them all with one.

## Copies

When each email starts as the same template, copy it and fill it in. A copy shares its original's text
at once, so it doesn't have to come of age or be compared first.

```stet
import agency/dedup { Collector, Part }

fn main() {
  var heap = Collector.new()
  (names, fixed) = (heap.site("name"), heap.site("template"))
  template = heap.new_message(names, [
    Part { site: fixed, text: "Dear " },
    Part { site: fixed, text: "NAME" },  // Give each blank a part, so that filling it cuts no other.
    Part { site: fixed, text: ", ขอบคุณค่ะ" },
  ])

  heap.keep(template)  // Its copies don't keep it alive.
  emails = ["Ann", "มาลี"].map(name => {
    email = heap.new_copy(template)
    heap.keep(email)
    heap.splice(email, 5, 9, name)
    email
  })

  Console.print("{heap.report().bytes_saved}")  // 68, with no collection.

  var outgoing = ""
  heap.read(emails[1], edit outgoing)
  Console.print(outgoing)  // Dear มาลี, ขอบคุณค่ะ
}
```

Make a template a message, and give each blank a part of its own. An edit of a copied string writes
all of its text anew, and an edit inside a part does the same for that part.

## Calls

| Call | What it does |
|-|-|
| `site(name)`, `new_string(site, text)` | Makes a string, and returns a `Ref` of 8 bytes, which is its identity. |
| `text(s)`, `bytes(s)`, `shares_body(a, b)` | Reads a string in constant time, without copying. |
| `new_message(site, parts)` | Makes a message. Empty parts are dropped. |
| `part_count(m)`, `part_text(m, index)` | Reads a message's parts in constant time, without copying. |
| `new_copy(x)` | Makes a string or a message with the same text and sites, which shares the original's bodies. It isn't kept. |
| `size(x)`, `read(x, edit buffer)`, `read_range(x, start, end, edit buffer)` | Gives a string's or a message's size in bytes, or adds its text to the end of a `Text`. |
| `append`, `set_text`, `splice(x, start, end, text)` | Edits one string or message. Positions count bytes, and can't be inside a character. |
| `new_record(refs)`, `new_empty_record(n)`, `field`, `set_field`, `field_count` | Holds other objects. Cycles are fine. |
| `keep(ref)`, `release(ref)`, `is_alive(ref)` | Adds and removes a root. Keeps are counted. |
| `collect()` | Frees what can't be reached, and deduplicates within the budget. It only runs when you call it. |
| `deduplicate(budget)` | Does more of the queued work, as when the program is idle. |
| `report()` | Gives each site's bytes saved, work and standing, and prints as a table. Each part counts as a string. The counts of records and messages are fields, and aren't printed. |

A call that's refused fails with a `Problem`, such as `:collected`, and changes nothing. The report's
bytes saved are those of text alone, without any bookkeeping. They're what's saved now, so they fall
when a string that shares a body is edited or collected.

`Collector.new` takes these `Options`:

| Option | Default | Meaning |
|-|-|-|
| `min_age` | 3 | The collections that a string has to survive, unedited, before it's compared. A copy counts as being as old as its original. |
| `budget` | 32 × 2^20 | One collection's work: 1 for each byte hashed or compared, and 1 for each string taken from a queue. A duplicate is counted as about twice its size. A larger string is done in pieces. |
| `table_capacity` | 16,384 | The lookup table's entries, of 11 bytes each. Allow about two for each text that keeps recurring. |
| `sample_every` | 32 | A site without duplicates has about one string in this many examined. With 1, all are. |

## Speed and memory

bench/mailings.stet builds 500,000 records of five strings (560 MB of text), with a collection after
each 5,000 and one string in 50 edited. It then makes a report, and reads and releases them all.
Ten such mailings on one collector take about **6.3 s and 160 MB**, the caller's own work included.
To time it, run `stet build bench/mailings.stet -o tmp/mailings && tmp/mailings 10 500000`.

| For one mailing | Time |
|-|-:|
| Formatting and making the emails, and editing | 215 ms |
| 100 collections that deduplicate them | 235 ms |
| The report | 21 ms |
| Reading them back into a buffer, and releasing them | 90 ms |
| 100 collections that free them | 68 ms |

Those are the medians of seven runs on a shared machine, where runs differ by about a tenth.

- **A collection visits what has changed,** since each object counts what holds it. The exceptions are
  among the limits below.
- **Most duplicates aren't hashed.** Their body is guessed from their size and ends, and then
  compared in full. The work is counted as if they had been hashed, which pays for the wrong guesses.
- **Messages and copies are quick.** Making, editing and reading back 100,000 messages with 123 MB of
  text takes about 0.1 s and 32 MB (test/many_messages.stet). Making and filling in 100,000 copies of
  a 12 KB template takes under 0.1 s and 11 MB (test/many_copies.stet).
- **A site's memory follows the strings that it has now,** so each mailing can have its own sites.
  With 200 mailings of 200,000 links, each released before the next, the peak is 12 MB
  (test/long_runs.sh).
- **Strings that have no twin cost little.** Being listed in the table costs one about 100 bytes and
  a second copy of its text, but at most 1.25 × `table_capacity` of them pay that at a time. Two
  million strings of 24 bytes, one in ten a duplicate, take less memory than with a budget of 0
  (test/short_strings.sh).

| What | Its memory, besides the text |
|-|-|
| An object | It takes 8 bytes, or 12 once its slot has been reused 256 times. |
| A record's field | It takes 4 bytes. |
| A part | It takes 12 bytes, so only a longer text is worth making a part of. |
| A message | It takes 32 bytes more, and an allocation for its list of parts, where 4 of each part's 12 bytes are. The list has room for at least four, and shrinks as edits remove parts. |
| A body | It takes 40 bytes and an allocation, and may take 4 more once strings have outlived the first to have it. |
| A copy | It costs what a string or a message does, and has no text of its own. |
| A site with no strings | It takes under 1 KB, and its name. |

A string that's edited, empty or over 4 KB has a body of its own, and keeps it however short it is. So
does one that's made or moved while its site's chunks are full and all 65,535 chunks are in use.

## Limits

### Duplicates that are missed
- **Only identical bytes are shared.** Nothing is normalized, so Thai or accented texts that look the
  same may not be.
- **A sampled site misses rare duplicates,** and most of those whose text only comes twice, far apart.
  If you send the same list twice, set `sample_every` to 1, and see that the table can hold the list.
- **A duplicate is missed if the table has forgotten its twin.** So `sample_every: 1` doesn't rescue a
  list that's longer than the table. When 100,000 texts are sent twice, it finds under 300 of the
  100,000 duplicates, and with a `table_capacity` of 262,144 it finds nearly all.
- **The table forgets before it's full.** When 15,000 texts are sent ten times, the default 16,384
  entries miss 12% of the duplicates, and twice as many miss under 1%. So allow about two entries for
  each text that recurs.
- **While the budget stays short, older strings wait,** and may die before their turn. The report's
  `waiting` then stays high at a productive site.

### Loads that are slow
The budget limits hashing and comparing. It doesn't limit freeing, or moving a string's bytes.
- **A string that keeps growing takes quadratic time, whatever the budget,** if it survives `min_age`
  collections between appends. It's copied each time that it comes of age. 40,000 appends of 100 bytes
  take about 9 s, against 0.01 to 0.02 s with one collection fewer each time. Append to a message
  instead.
- **One huge string holds up the other sites** until it's done, edited or freed. With a budget of
  100,000, a string of 20 MB delays them by 200 collections.
- **A long message is slow to size, read, copy or splice,** since each of those takes time for all of
  its parts. An `append` doesn't.
- **A list whose head is stored by `set_field` takes quadratic time,** so hold the head by `keep` and
  `release`. A record that `set_field` has put in a field might be in a cycle, and so might any that it
  has ever led to. When one of those is new or loses a hold, the next collection visits all the unkept
  records that it leads to, and reads a kept one's fields once in its life. Other records aren't slowed.
- **Two loads are about half as fast as they'd be with a tracing collector.** They're a huge cyclic
  structure whose root keeps moving, and a flood of records that die young. bench/unusual.stet times
  those and some others.
- **Some collections visit more than what has changed.** Once enough has been freed or edited, one
  visits every slot to compact, or the waiting strings to clean their queues. Each also looks over the
  objects that are below `min_age`, 64 at a time, which only shows if `min_age` is in the thousands.

### Memory that isn't saved
- **A blank inside a larger part undoes a copy's saving,** since filling it in copies the rest of the
  part. With a collection after each 5,000, filling in 100,000 copies of 12 KB peaks at over 900 MB,
  against about 10 MB when the blank is a part of its own.
- **A first copy can take as much memory as its text, until a collection.** A string or a part that's
  in a chunk moves to a body, which costs about 100 bytes and leaves a gap, as cutting a part does too.
  Once its copies have gone, a collection puts it back, unless the table lists it or it has a twin.
- **A copy that outlives its original keeps the body,** unless it's examined, finds no twin and is then
  forgotten. Two million such copies of 24 bytes take about 270 MB, against 80 MB uncopied.
- **Sharing a very short text can cost more than it saves.** A body that's shared when the table
  forgets it stays a body while any string uses it, unless it has been copied. So a text of under about
  40 bytes that has just one duplicate takes more memory, though the report shows a saving.
- **Edits can leave a string with room for several times its text.** That's given back when it comes
  of age, when it's first copied, and by the time that it has lost three quarters of its bytes.
- **The slots of freed objects, and the places of freed bodies, are reused but aren't given back.**

### Fixed limits
- A collector holds at most 2^32 - 1 each of objects, bodies, record fields and sites, and then fails
  with `:full`. Each part counts as an object.
- `min_age` is from 1 to 65,535, `table_capacity` is from 8 to 2^32, and `sample_every` is at least 1.
- A `Ref` or a `Site` only works with the collector that made it. With another, it may read or edit
  the wrong string, since 8 bytes leave no room to tell.

## What's proved, and what's tested

**Proved** of the Collector's own calls, in any order, so long as they don't panic. Most of the claims
are in dedup.stet, messages.stet and copies.stet. What's said of a string's bytes, age and sharing goes
for a part's too.
- **A string reads back exactly as it was last written.** Making or editing one gives it just the
  bytes that were asked for, and never changes another. Nor does a collection, whatever it frees,
  shares or moves. A refused call changes no text.
- **A message reads back exactly as it was made and edited,** whole, by range or as its parts joined
  together, and its size is right. Making or editing one never changes another message or string, and
  nor does a collection. No part is empty, or is in two messages, and no `Ref` leads to one. A refused
  read leaves the buffer as it was.
- **An edit doesn't disturb the parts that it doesn't cut or cover.** Each stays in the message, keeps
  its age and its body, and is still waiting to be examined if it was.
- **A copy reads exactly as its original did,** and is a new object of the same kind. Copying compares
  nothing, and a refused copy changes nothing.
- **A copy shares its original's bodies at once,** unless it's an empty string. The original and all
  other strings keep their text, their age and any body that they had, and are still waiting if they
  were. The bytes in use stay the same, but they count text only. The process can still grow by the
  text's size at a first copy, until a collection.
- **Strings share a body only when their bytes are identical,** whatever their hashes, and even if
  the comparison was paused while strings were edited, freed or moved. Otherwise no two strings'
  bytes overlap.
- **Each object keeps its identity.** A new `Ref` is unlike every earlier one, and one whose object
  has been collected never leads to another.
- **A collection frees nothing that a root leads to,** and changes no field of a record that's left.
  Each object's count of the roots and fields that hold it is always right.
- **Only strings keep a body alive.** A body or a chunk that no string uses is emptied, even if the
  lookup table still lists it. The table stays the size that you chose.
- **A string below `min_age` is never hashed, compared or read for a guess,** on either side of a
  comparison. A copy counts as being as old as its original, so a new copy of an old string may be
  compared with. Young strings only share a body if they've been copied, or are copies.
- **Looking for duplicates reads no more bytes than the work that's returned** by `collect` or
  `deduplicate`, wrong guesses included, and no other call looks for them. Moving a string's bytes
  isn't counted, and nor is prefetching.

The last two cover the reads that go through core/reading.stet. The compiler checks that a collection
reads strings in none of the other ways that exist today, but a new one would have to be added to the
list in `collect`.

**Nothing is proved about sites or the report:** not that a string, a part or a copy stays at its
site, nor which site a saving goes to. Both are tested, as below.

**Checked on every call,** so that a slip would panic before it could break a rule above:
- The work that's counted never passes the budget, and a guess is paid for before it's read.
- A string that comes from a site's queue is among those that have come of age and are waiting.
- A slot or a body's id is free when it's reused, and a record is only freed once.
- There's a slot for each new message and part, once the call has found that there's room. The same
  goes for a copy.

**Only tested,** with examples, against a plain model and on 500,000 emails:
- Everything that's unreachable is freed, and a root lasts until it's released as often as it was kept.
- A message's parts go when it does, and when an edit covers them. Each new part has just the text and
  the site that it should, and gets the work and the report that a string there would. The parts that
  an edit leaves alone keep their places in the queue.
- A copy has its original's sites, isn't kept, and adds just its bytes to those sites' savings. Its
  original keeps its place in the queue, and one search does for both. The time and the peak memory
  don't grow with the text that's shared.
- Duplicates are found, sites are learned and sampled, and a short budget is divided as above, among
  the sites and within each.
- Strings with no twin cost no more than the extra above, and memory that no string uses goes back
  to the allocator, as the process's peak shows.
- A finished mailing's site gives back its memory, and a copy costs about its text however that was
  edited.
- A compaction closes the gaps, a small collection is as quick in a large heap, with `set_field` or
  without, and `set_field` doesn't slow unrelated records.
- Each site's strings, bytes and bytes saved match the model's, and a string, a part or a copy stays
  at its site. One of the strings that share a body saves nothing, and that only passes to another
  site when a string leaves the body.
- No call panics, and no valid call is refused. It's proved that `keep`, `text`, `bytes` and the calls
  that size or read a message never refuse one, and that `splice` and `new_copy` only do when the
  collector finds itself full. That it only does so at 2^32 - 1 objects or bodies isn't proved. Which
  `Problem` a refusal gives is tested.

tests/plain has a simple tracing collector that hashes every string it examines, and the tests expect
the same answers from both, apart from `arena_bytes`.

## Working on it

A change has to pass `stet prove --thorough`, and then `stet test --thorough --scripts`. NOTES.md has
the rules that it must keep.

| Where | What's there |
|-|-|
| dedup.stet, messages.stet, copies.stet | These have the public calls and their claims. |
| core/ | This is the collector itself. Start at objects.stet, bodies.stet and sharing.stet. |
| tests/ | These test the public calls, and letters.tests has their shared helpers. |
| test/ | These scripts check time and memory at full size. test/support/ has their shared helpers. |
| loads/ | These are the programs whose peak memory the shell scripts in test/ check. |
| bench/ | These programs time the collector. test/mailings.sh also checks the answers that mailings.stet prints. |
