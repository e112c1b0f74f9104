# Notes

## Open questions
- Should a tag be hidden in a payload that has no valid value? It is, so an optional record of a 4-byte id
  and a variant with no cases takes 4 bytes, with a tag of no bytes that always reads as the empty case.
  That suits a compiler's "never" type. But someone who uses such a variant as a placeholder, or gives
  all of a primitive's values as unused, stores one case and reads another or none, with no error. The
  spec's "each case can be told from the others" is taken to mean cases that can exist. The alternative
  is a tag of its own there, which would make that example 8 bytes.
- Should nesting have a limit? The spec gives none, so there's none, and a type that's nested too deeply
  runs out of stack, which is a panic. That takes over 50,000 levels in a native program, but under 5,000
  on a host's thread with a 1 MiB stack. The alternative is a depth in `Rules`, with an error of its own.
- Should a lookup by name have an index? It has none, so locating each of 10,000 fields takes 0.1 s in
  all, and each of 100,000 about 20 s. An index would add memory and time to every record and variant.
- "Reordering never makes a record larger" is taken to cover whole nested types too. That's why a tag
  isn't hidden when two cases have payloads, though it could sometimes save bytes.
- Should `max_size` reach inside a `:known` layout? It doesn't, so an array of no items of 100 bytes is
  refused under a limit of 16 when it's described, but accepted as a known layout. Such an item takes no
  room, so no offset or size of a stored value can pass the limit.

## Rules that must always hold
1. Every field is aligned and lies inside its parent, however deeply it's nested.
2. Writing one field never damages another that can exist at the same time, or a tag.
3. A variant with a valid payload always reads back as the case that was stored, so a hidden tag is
   never mistaken for a valid payload, and a valid payload is never mistaken for a tag.
4. Turning reordering on never makes a type larger, and never gets one refused.
5. An invalid alignment or a size that overflows is refused, and never wraps or panics.
6. A layout is of the type that was described: no field or case is lost, renamed or resized.
7. Under one set of rules, a type has the same layout wherever it appears, so its bytes can be copied.
8. A valid type that fits is accepted.

## Other rules
- A record offers the niche that has the most values, or the first that was declared if they tie. Two
  niches are never combined, and padding is never used as one.
- A part of no size is still aligned, and still counts toward its parent's alignment. An array of no
  items offers no niche, and is refused if its item is, or if its stride would overflow.
- A tag that isn't hidden is at offset 0, is aligned to its size, and numbers the cases from 0. Each
  payload is at the first offset after it that suits that payload, and not at one shared offset as in a C union.
- A variant may have no cases, and a primitive's unused range may have all of its values. Such a type
  is accepted, and offers every number that its tag or its bytes can hold as a niche.
- The caller's own failure gets no path, even if it's a `layout.Error` from another call of `of`.
- A type with several faults gets the error for the first, going through its members in declared order.
  A name is checked before its type, a count before its item, and a type's size after its parts. An
  error's path has nothing for an array.
