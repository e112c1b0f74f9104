# Reviews

## 2027-01-06, after fallbacks were added (d6c2def)
**No bug found.**

### What was tried
All of it was run from a separate program that added the package with `stet add`.
- 300,000 random types, compared with a model written in Python for this review. They had every kind of type
  and rule, `:known` parts under other rules, tags of 1 to 8 bytes, variants of 254 to 258 cases, ties, sizes
  near overflow and several faults at once. Every layout, niche, error message and path agreed.
- 355,000 reads and writes of those types' tags, in both byte orders, at the edges of each range and with tags
  hidden in 9 to 16 bytes. Every case and every byte agreed.
- 500,000 cases numbered in steps of 1, 2^16, 2^32 and 2^44, a million fields of 40 alignments, variants of
  65,536 and 65,537 cases, and 10,000 levels in both kinds of build. Each took under a second.
- README.md's three examples, which print what it says. A function for primitives that keeps state, prints,
  looks in a Map or fails with another call's `layout.Error`. A release under `must only panic explicitly`.
  Forging or editing a `Layout` from outside, which doesn't compile.

### For the owner to decide
These follow from rules that README.md or the ticket gives, so they aren't counted as bugs. But each could hurt
a user, and the first five give no warning. *Optional X* is a variant of none (an empty record) and some (X).
The worst is first.

1. **A kind that isn't listed can read as "no message".** Take an optional message whose header is kind u8,
   whose one case is ping = 1, and which has no fallback. With `hide_tags`, store some with kind 2. It reads
   back as none, and with kind 3 as no case. Both read as some without `hide_tags`, or with a fallback. Should a
   message offer its unlisted numbers only if it asks to?
2. **A placeholder loses the data around it.** With `hide_tags`, an optional record of id u32 and a variant
   with no cases always reads as none. An optional message with a header but no cases never reads as some
   either. Both work without `hide_tags`. Should a tag never be hidden in a type that has no valid value?
3. **Reordering can move a tag that firmware has fixed.** In a header of addr (a record of u8, u32, u8) and
   kind u8, kind is at 12, or at 8 with `reorder_fields`. The last ticket settled this, and `:known` avoids it.
4. **A hidden tag has to be read in its payload's byte order.** Take an optional message whose header is kind
   u16, and whose cases are 1, 2 and 511. With `hide_tags`, store case 2 in big-endian order. The variant reads
   as some in big-endian order, but as none in little-endian. So a little-endian program that wraps a big-endian
   message can lose it. README.md didn't warn of this before this review.
5. **Storing the case that was read loses an unknown kind.** With the fallback other = 0, `read_case` and then
   `write_case` turn kind 77 into 0, as the ticket asks. No call gives the number that's in a buffer's tag, so
   a logger has to decode it itself.
6. **Comparing or hashing layouts takes twice as long for each level that uses a `:known` part twice.** With 30
   such levels of a variant, `==` on two that were built apart took 21 s. Adding one of 28 levels to a large
   `Set` took 27 s. Laying out 100,000 such levels took 0.1 s. `==` on two chains of a million `:known` layouts
   runs out of stack, though 10,000 is fine. README.md only mentions the time that `==` may take.

## 2027-01-06, a second look at the same code (d424dea)
**No bug found.**

### What was tried
This review looked where the one above didn't, again from a separate program that added the package.
- Real compilers as the known answer. 5,000 random records, arrays and messages had gcc's size, alignment and
  every nested offset. 2,000 types with variants had the size and alignment of rustc's `repr(u8)` to `repr(u64)`.
- Whole values. 20,000 random types each had five values stored one over another, at an unaligned position, with
  tags and payloads written in shuffled order. Every case and every primitive read back, in both byte orders.
- A JavaScript build. It printed the same as the native one for all of those, and for 20,000 types with sizes
  and counts around 2^31, 2^32, 2^53 and 2^63.
- Changing one rule. `hide_tags` made none of 30,000 types larger. `reorder_fields` matched the best possible order
  for every record of up to five fields from two sets of seven primitives, one with a GPU's 12-byte vector.
- Tasks and threads. Each kind of type was laid out, copied, compared and hashed at 10,000 levels, and chained by
  `:known` 300,000 deep, in `tasks.map`, `tasks.isolated` and `parallel.map`. Threads that shared a message of
  100,000 cases wrapped, wrote and read it two million times in 1.6 s, with no wrong answer.
- Odd names for fields, tags, cases and fallbacks: empty, a megabyte long, with a NUL, a newline or a quote, and
  pairs that differ only in case, spacing or Unicode form. Each found its own part.
- `stet prove deps` in a user's project, and `stet release` in a clone. Both pass.

### For the owner to decide
Gaps 1 to 6 above are still open. These too follow from rules in README.md or NOTES.md, so they aren't counted
as bugs. Each was reproduced, and 7 to 11 give no warning. The worst is first. A *bool* is a byte with 2 to 255
unused, and *Entry* is an optional record of id u32 and flag bool.

7. **A fallback doesn't stop newer firmware's message from reading as "no message".** Take an optional message
   with a fallback, whose header is kind u8 and urgent bool. With `hide_tags`, kind 77 with urgent = 2 reads as
   none, though the message itself reads as its fallback. Firmware that adds kinds may well add values to other
   fields. Should a message with a fallback offer no niche?
8. **A variant isn't laid out like C's tag and union, even when the size matches.** With `min_tag_size: 4`, a
   variant of u32 and u64 has size 16 and its u32 at 4. In gcc, a u32 tag and that union have size 16 and the u32
   at 8. A `:message` matches C. Only NOTES.md says where a variant's payloads go. Should README.md warn of it?
9. **Nor is a header laid out like a C struct of its own.** With the header length u32, kind u8, a u16 payload is
   at 6 of 8 bytes. If the firmware declares that header as its own struct, gcc has it at 8 of 12. The tag can't be
   inside a nested record, so the user has to know to add a padding field.
10. **Storing the host case can leave the old case in place.** With `hide_tags`, store none in an Entry, then
    store some and write only its id. It still reads as none. Without `hide_tags` it reads as some. README.md says
    to write a valid payload, but code that worked breaks when the rule is turned on.
11. **A zeroed buffer changes its meaning with `hide_tags`.** An Entry whose bytes are all 0 reads as none without
    the rule, and as some with it. So a freshly cleared shared buffer seems to hold a value.
12. **A frame that's cut short either panics or looks whole.** Take a message of 16 bytes whose kind is at 2.
    `read_case` panics on its first 2 bytes, and gives a case on its first 3. A tool has to check the length first.
13. **A path can stand for two places.** A bad alignment in the header field x, or in the case x, gives the same
    error. A field named `a.b` prints the same path as the field b of a.

README.md's other limits behaved as it says. Locating each of 100,000 cases took 21 s. 50,000 levels of messages
were laid out, and 100,000 ran out of stack. `min_tag_size: 3` panics, and `max_size` doesn't look inside `:known`.
