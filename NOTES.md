# Notes

## Open questions
None.

## Rules that must always hold
1. Every field is aligned and lies inside its parent, however deeply it's nested.
2. Writing one field never damages a tag, or another field that can exist at the same time. Nor does storing
   a message's case damage the rest of its header, or writing its payload damage any of it.
3. A variant with a valid payload always reads back as the case that was stored, so a hidden tag and a valid
   payload are never mistaken for each other.
   - A message is a valid payload if its header's fields are valid, whether or not a case has its number. So in
     its tag, an enclosing variant uses only numbers that the user called unused.
   - A message that has a fallback is a valid payload whatever it holds. So no enclosing variant hides its tag
     in it, however deeply it's nested, and even as a known layout.
4. Turning reordering on never makes a type larger, and never gets one refused.
5. An invalid alignment or a size that overflows is refused, and never wraps or panics.
6. A layout is of the type that was described: no field or case is lost, renamed or resized.
7. Under one set of rules, a type has the same layout wherever it appears, so its bytes can be copied.
8. A valid type that fits is accepted.
9. Storing and reading a message's numbers always agree.
   - Storing a case writes exactly the number that it was given, and that number reads back as that case. No
     other number does, unless the case is the fallback.
   - With a fallback, every number that the tag's primitive can take reads as a case, and no other does.
   - The number that's read from the tag is exactly the one in its bytes, and stands for the same case, or no
     case, as reading the case there does.
10. A message has the same size, alignment and offsets with a fallback as without one.

## Other rules
- A record offers the niche that has the most values, or the first that was declared if they tie. Two
  niches are never combined, and padding is never used as one.
- A part of no size is still aligned, and still counts toward its parent's alignment. An array of no
  items offers no niche, and is refused if its item is, or if its stride would overflow.
- A variant's tag that isn't hidden is aligned to its size.
- A variant with no cases offers every number that its tag can hold as a niche, and a primitive whose values
  are all unused offers all of them.
- The caller's own failure gets no path, even if it's a `layout.Error` from another call of `of`.
- A type with several faults gets the error for the first, going through its members in declared order.
  A name is checked before its type, a count before its item, and a type's size after its parts. An
  error's path has nothing for an array.
- A message's faults are looked for in this order: the header's fields, the tag, each case (its name, its
  number, its payload), the fallback, the size. So a header that overflows is only reported if nothing else
  is wrong.
- An error about a message's tag, numbers or fallback has the message's path, and its problem has the name.
  If two cases have one number, it names both.
- A message's alignment is the strictest of its fields and payloads, even those of no size. Its size reaches
  the end of the header and of the longest payload, rounded up to that alignment.
- A message never offers the niche of a payload.
