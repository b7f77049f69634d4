# Notes

## Open questions about the spec
- **Does an edited string keep its age?** The spec doesn't say. Here its age starts again at 0, since
  its bytes are new and may well change again.
- **Are "bytes saved" the bytes saved now, or ever?** Here they're the bytes saved now, so the figure
  falls when a string that shares a body is edited or collected.
- **Which site gets the credit when two sites share a body?** Here it's the site of the string that
  gave up its own body.

## Rules that must always hold
1. A string that I can still reach reads back exactly as I last wrote it, and a reference to a
   collected one never leads to another.
2. Strings share a body only when their bytes are identical, and each keeps its own identity.
3. Editing one string never changes another.
4. The lookup table never keeps a body alive, and never outgrows the size that I chose.
5. Strings below the age that I chose are never compared.
6. Comparing never takes more work than my budget, and that work goes where duplicates turn up.
7. The bytes that the report calls saved really are saved.
