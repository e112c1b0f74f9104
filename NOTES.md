# Notes

## Rules that must always hold
1. Every field is aligned and lies inside its parent, however deeply it's nested.
2. Writing one field never damages another that can exist at the same time, or a tag.
3. A variant always reads back as the case that was stored, so a hidden tag is never mistaken for a
   valid payload, and a valid payload is never mistaken for a tag.
4. Turning reordering on never makes a type larger, and never gets one refused.
5. An invalid alignment or a size that overflows is refused, and never wraps or panics.
6. A layout is of the type that was described: no field or case is lost, renamed or resized.

## Other rules
- A tag is hidden only where exactly one case's payload takes any room. Fitting other payloads around
  the tag would make a variant's size depend on the order of its fields, which breaks rule 4.
- A record offers the niche that has the most values, or the first that was declared if they tie. Two
  niches are never combined, and padding is never used as one.
- A record keeps its declared order unless reordering makes it strictly smaller.
