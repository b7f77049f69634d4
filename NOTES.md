# Notes

## Open questions
- **Should a short string that was edited go back to a chunk?** Its copy now has no spare room, but
  like the string, it keeps its body: 40 bytes and an allocation. The copy of one that was never
  edited costs more than that, unless it's examined and goes back. Packing edited strings would change
  `arena_bytes`, so they stay as they are.

## Rules that must always hold
1. A string that I can still reach reads back exactly as I last wrote it, wherever its bytes are
   moved, and a reference to a collected one never leads to another.
2. Strings share a body only when their bytes are identical, and each keeps its own identity.
3. Editing one string never changes another.
4. The lookup table never keeps a body alive, and never outgrows the size that I chose.
5. Strings below the age that I chose are never compared.
6. Comparing never takes more work than my budget, and that work goes where duplicates turn up.
7. The bytes that the report calls saved really are saved, and the memory of a body that no string
   uses is given back.
8. Strings that were examined and found no twin cost no extra in proportion to their number.
9. A collection frees everything that no root leads to, cycles included, and nothing else.
10. A message reads back exactly as I made and edited it, and editing one message or string never
    changes another.
11. An edit leaves each part that it doesn't cut or cover with its age, its place in the queue and
    its sharing.
12. Every rule for strings holds for parts. A part has no reference of its own, is never empty and
    is never merged with another, and it goes when its message does.
13. A copy reads exactly as its original did when it was copied, until I edit the copy.
14. A copy's text takes no memory of its own when it's made.
15. Copying isn't an edit, and isn't work. The original keeps its age, its place in the queue and
    its sharing, and the copy doesn't keep it alive.
16. Memory follows what I still hold, however many mailings or edits came before.
17. The report counts each string at its own site, and credits a saving to the site whose string gave
    up its body.
18. A small collection is as quick in a large heap, even after I've stored a record in a field.

## Other rules that a user would notice
- A string is UTF-8 text. Nothing is normalized, so Thai or accented text that looks the same but
  has other bytes isn't shared.
- Any edit restarts a string's age and ends its sharing, even one that leaves the same bytes. The
  same goes for a part that an edit starts or ends strictly inside.
- A part that an edit cuts or covers leaves the report and its site's queue at once, and costs no
  more work. Its slot is the next to be reused.
- A message is refused if any of its sites is unknown, even that of an empty part.
- A range that's both out of range and inside a character is refused as out of range.
- A problem's wording says what the object isn't, as in "the object isn't a string", and not what it
  is.
- The report's count of messages is only a field. Like the count of records, it isn't in the table.
- Empty strings are never queued or shared, since they have no bytes to save.
- A string is examined once for each time that it comes of age. If the table had forgotten its twin
  by then, the two keep separate bodies.
- A body that's in the table stays there, and is compared with, even when only new copies are left
  to use it, since a copy is as old as its original.
- A copy is queued once it has survived `min_age` collections itself, unless the table lists its
  body by then.
- A queued string whose body was examined for a copy, or for its original, costs 1 and isn't counted
  as examined or as a duplicate. It stays if the table lists that body, and otherwise moves to the
  twin that was found. It's only examined if the table has forgotten the body, or the twin has gone.
- So when a twin is found, a string and its copies move to it one by one, each in its turn.
- Strings that came of age together are examined in the order of their slots, which is the order
  that they were made in until slots are reused. A message's parts are made from first to last.
- A string that sampling passed over has had its turn. Second looks wait until the site has no other
  string queued, however old, and start with the last one that was passed over.
- One string is examined at a time, so one that's larger than the budget holds up the other sites
  until it's done, edited or freed. Work on one that's never finished counts as finding nothing.
- One of the strings that share a body saves nothing, and at first that's the one that had it. Only
  when that one goes, is edited or moves to a twin does another take its place, which may be any of
  those that share the body then.
- Bytes saved count text only, and no bookkeeping. They're what's saved now, so the figure falls when
  a string that shares a body is edited or collected.
- When a string or a part gives up a body that it alone used, its site's saving grows by its size, and
  no other site's changes.
- A duplicate is counted as hashed and compared, even where a good guess saved hashing it. The bytes
  that a call really hashes, compares or reads for a guess, wrong guesses included, are never more
  than its counted work. Copying a string to seal or move it isn't work.
- The report's `arena_bytes` counts the gaps that strings have left in chunks, and not room
  that's reserved for growth. Gaps are closed once they pass both an eighth of `arena_bytes` and one
  byte for each object's slot.
- Copying a string that's in a chunk moves it to a body. The gap that it leaves counts in
  `arena_bytes`, like any other, though the bytes in use stay the same.
- A site's queue gives back its memory at the end of a `collect` or a `deduplicate`. A site with no
  strings keeps its line in the report, its counts and its standing, and can be used again.
- The same calls always give the same sharing and the same report.
- A collector holds at most 2^32 - 1 each of objects, bodies and record fields, and then fails with
  `:full`. Each part counts as an object, and an edit of a message needs room for three more. A copy
  needs room for a body for each string that it makes.
- `min_age` is from 1 to 65,535, and `table_capacity` is at least 8.
