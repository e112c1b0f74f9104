# Notes

## Open questions
None.

## Rules that must always hold
1. Every field is aligned and lies inside its parent, however deeply it's nested.
2. Writing one field never damages another that can exist at the same time, or a tag. Storing a message's
   case or writing its payload never damages another header field, and a payload never touches the tag.
3. A variant with a valid payload always reads back as the case that was stored, so a hidden tag is
   never mistaken for a valid payload, and a valid payload is never mistaken for a tag. A message is a valid
   payload if its header's fields are valid, whether or not a case has its number. One that has a fallback
   is a valid payload whatever it holds.
4. Turning reordering on never makes a type larger, and never gets one refused.
5. An invalid alignment or a size that overflows is refused, and never wraps or panics.
6. A layout is of the type that was described: no field or case is lost, renamed or resized.
7. Under one set of rules, a type has the same layout wherever it appears, so its bytes can be copied.
8. A valid type that fits is accepted.
9. Storing a message's case writes exactly the number that it was given, and that number reads back as that
   case. No other number does, unless the case is the fallback.
10. With a fallback, every number that the tag's primitive can take reads as a case, and no other does.
11. Naming a fallback doesn't change that message's size, alignment or offsets.
12. No enclosing variant hides its tag in a message that has a fallback, however deeply it's nested, and even
    as a known layout. In any other message's tag, it uses only numbers that the user called unused.
13. The number that's read from a message's tag is exactly the one in its bytes, and stands for the same case,
    or no case, as reading the case there does.

## Other rules
- A record offers the niche that has the most values, or the first that was declared if they tie. Two
  niches are never combined, and padding is never used as one.
- A part of no size is still aligned, and still counts toward its parent's alignment. An array of no
  items offers no niche, and is refused if its item is, or if its stride would overflow.
- A variant's tag that isn't hidden is aligned to its size.
- A variant may have no cases, and a primitive's unused range may have all of its values. Such a type
  is accepted, and offers every number that its tag or its bytes can hold as a niche.
- The caller's own failure gets no path, even if it's a `layout.Error` from another call of `of`.
- A type with several faults gets the error for the first, going through its members in declared order.
  A name is checked before its type, a count before its item, and a type's size after its parts. An
  error's path has nothing for an array.
- A message's faults are looked for in this order: the header's fields, the tag, each case (its name, its
  number, its payload), the fallback, the size. So a header that overflows is only reported if nothing else
  is wrong.
- An error about a message's tag, numbers or fallback has the message's path, and its problem has the name.
  If two cases have one number, it names both. A path doesn't say whether a name is a field's or a case's.
- A message's alignment is the strictest of its fields and payloads, even those of no size. Its size reaches
  the end of the header and of the longest payload, rounded up to that alignment.
- A message with no fallback offers the niche of the header field that has the most values, or the first that
  was declared if they tie. The tag counts like any other field. Payloads offer none.
