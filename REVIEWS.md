# Reviews

## 2027-01-06, after fallbacks were added (d6c2def)
**No bug found.**

### What was tried
All of it was run from a separate program that added the package with `stet add`.
- 300,000 random types, compared with a model written in Python for this review. They had every kind of type
  and rule, `:known` parts under other rules, tags of 1 to 8 bytes, variants of 254 to 258 cases, ties, sizes
  near overflow and several faults at once. Every layout, niche, error message and path agreed.
- 355,000 reads and writes of those types' tags, in both byte orders, at the edges of each range and with tags
  hidden in 9 to 16 bytes. Every case and every byte agreed.
- 500,000 cases numbered in steps of 1, 2^16, 2^32 and 2^44, a million fields of 40 alignments, variants of
  65,536 and 65,537 cases, and 10,000 levels in both kinds of build. Each took under a second.
- README.md's three examples, which print what it says. A function for primitives that keeps state, prints,
  looks in a Map or fails with another call's `layout.Error`. A release under `must only panic explicitly`.
  Forging or editing a `Layout` from outside, which doesn't compile.

### For the owner to decide
These follow from rules that README.md or the ticket gives, so they aren't counted as bugs. But each could hurt
a user, and the first five give no warning. *Optional X* is a variant of none (an empty record) and some (X).
The worst is first.

1. **A kind that isn't listed can read as "no message".** Take an optional message whose header is kind u8,
   whose one case is ping = 1, and which has no fallback. With `hide_tags`, store some with kind 2. It reads
   back as none, and with kind 3 as no case. Both read as some without `hide_tags`, or with a fallback. Should a
   message offer its unlisted numbers only if it asks to?
2. **A placeholder loses the data around it.** With `hide_tags`, an optional record of id u32 and a variant
   with no cases always reads as none. An optional message with a header but no cases never reads as some
   either. Both work without `hide_tags`. Should a tag never be hidden in a type that has no valid value?
3. **Reordering can move a tag that firmware has fixed.** In a header of addr (a record of u8, u32, u8) and
   kind u8, kind is at 12, or at 8 with `reorder_fields`. The last ticket settled this, and `:known` avoids it.
4. **A hidden tag has to be read in its payload's byte order.** Take an optional message whose header is kind
   u16, and whose cases are 1, 2 and 511. With `hide_tags`, store case 2 in big-endian order. The variant reads
   as some in big-endian order, but as none in little-endian. So a little-endian program that wraps a big-endian
   message can lose it. README.md didn't warn of this before this review.
5. **Storing the case that was read loses an unknown kind.** With the fallback other = 0, `read_case` and then
   `write_case` turn kind 77 into 0, as the ticket asks. No call gives the number that's in a buffer's tag, so
   a logger has to decode it itself.
6. **Comparing or hashing layouts takes twice as long for each level that uses a `:known` part twice.** With 30
   such levels of a variant, `==` on two that were built apart took 21 s. Adding one of 28 levels to a large
   `Set` took 27 s. Laying out 100,000 such levels took 0.1 s. `==` on two chains of a million `:known` layouts
   runs out of stack, though 10,000 is fine. README.md only mentions the time that `==` may take.
