# Notes

## Rules that must always hold
1. A string or a message that I can still reach reads back exactly as I made and last edited it,
   wherever its bytes are moved. A copy starts with the text that its original had then, and editing
   one object never changes another.
2. Each object keeps its own identity, and a reference to a collected one never leads to another.
3. A collection frees everything that no root leads to, cycles included, and nothing else. A copy
   doesn't keep its original alive.
4. Strings share a body only when their bytes are identical.
5. The lookup table never keeps a body alive, and never outgrows the size that I chose.
6. Strings below the age that I chose are never compared.
7. Comparing never takes more work than my budget, and that work goes where duplicates turn up.
8. Memory follows what I still hold, however many mailings or edits came before. A body that no
   string uses is given back, and strings that were examined and found no twin cost no extra in
   proportion to their number.
9. The bytes that the report calls saved really are saved. It counts each string at its own site, and
   credits a saving to the site whose string gave up its body.
10. Every rule for strings holds for parts. A part has no reference of its own, is never empty and
    is never merged with another, and it goes when its message does.
11. A part that an edit doesn't cut or cover keeps its age, its place in the queue and its sharing.
    So does the original of a copy, since copying isn't an edit, and isn't work.
12. A copy's text takes no memory of its own when it's made, with one exception that I've accepted.
    The first copy of a string that's in a chunk moves it to a body, and the gap that it leaves may
    stay until a collection. The gap counts in `arena_bytes`, and the bytes in use stay the same.
13. A small collection is as quick in a large heap, even after I've stored a record in a field.

## Other rules that a user would notice

### Edits and refusals
- Any edit restarts a string's age and ends its sharing, even one that leaves the same bytes. The
  same goes for a part that an edit starts or ends strictly inside.
- A part that an edit cuts or covers leaves the report and its site's queue at once, and costs no
  more work. Its slot is the next to be reused.
- A message is refused if any of its sites is unknown, even that of an empty part.
- A range that's both out of range and inside a character is refused as out of range.
- A problem's wording says what the object isn't, as in "the object isn't a string", and not what it
  is.
- An edit of a message fails with `:full` unless there's room for three more parts. A copy needs room
  for a body for each string that it makes.

### What's examined, and when
- Empty strings are never queued or shared, since they have no bytes to save.
- A string is examined once for each time that it comes of age. If the table had forgotten its twin
  by then, the two keep separate bodies.
- Strings that came of age together are examined in the order of their slots, which is the order
  that they were made in until slots are reused. A message's parts are made from first to last.
- A string that sampling passed over has had its turn. Second looks wait until the site has no other
  string queued, however old, and start with the last one that was passed over.
- A search ends if its string is edited or freed, and its work then counts as finding nothing.
- A copy is queued once it has survived `min_age` collections itself, unless the table lists its
  body by then. A listed body stays listed even when only new copies are left to use it.
- A queued string whose body was examined for a copy, or for its original, costs 1 and isn't counted
  as examined or as a duplicate. It stays if the table lists that body, and otherwise moves to the
  twin that was found, so a string and its copies move one by one. It's only examined if the table
  has forgotten the body, or the twin has gone.
- The same calls always give the same sharing and the same report.

### The report and memory
- One of the strings that share a body saves nothing, and at first that's the one that had it. Only
  when that one goes, is edited or moves to a twin does another take its place, which may be any of
  those that share the body then.
- When a string or a part gives up a body that it alone used, its site's saving grows by its size, and
  no other site's changes.
- The report's `arena_bytes` counts the gaps that strings have left in chunks, and not room
  that's reserved for growth. Gaps are closed once they pass both an eighth of `arena_bytes` and one
  byte for each object's slot.
- A site's queue gives back its memory at the end of a `collect` or a `deduplicate`. A site with no
  strings keeps its line in the report, its counts and its standing, and can be used again.
