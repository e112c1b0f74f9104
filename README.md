# layout
Works out the size, the alignment and the field offsets of nested records, arrays and variants. You
bring the primitive types. It can reorder a record's fields to save padding, and hide a variant's tag
in values that its payload never takes.

Add it with `stet add PATH/TO/THIS/FOLDER local/layout`, and then:

```stet
import local/layout { Primitive, Rules, Type, Unused }

type Scalar = byte | pointer

fn describe(scalar: Scalar) -> Primitive {
  match scalar {
    :byte => Primitive { size: 1, alignment: 1 }
    :pointer => Primitive { size: 8, alignment: 8, unused: Unused { first: 0, last: 0 } }
  }
}

fn main() {
  node: Type<Scalar> = :record([
    ("color", :primitive(:byte)),
    ("next", :variant([("end", :record([])), ("link", :primitive(:pointer))])),
    ("name", :array(:primitive(:byte), 7)),
  ])

  plain = layout.of(node, describe)
  compact = layout.of(node, describe, Rules { reorder_fields: true, hide_tags: true })
  Console.print("{plain.size} bytes, or {compact.size}")  // 32 bytes, or 16

  if compact.locate([:field("name"), :item(2)]) is some(place) {
    Console.print("name[2] is at {place.offset}")  // name[2] is at 11
  }
}
```
demo/main.stet prints a whole layout, and writes a tag into a buffer.

## Describing a type
A `Type` is a `:primitive`, a `:record`, an `:array`, a `:variant`, or a `:known` layout that you got
earlier. Use `:known` for a named type, so that it's laid out only once, or to mix rules, as with a C
struct inside a reordered record.

Your function gives each primitive's size and alignment in bytes, and any range of unused values. The
range is of the unsigned number in all of its bytes, so give a signed type's bit patterns. The size
needn't be a multiple of the alignment. The function may fail, and its failure passes through `of`.

| Rule | Default | Meaning |
|-|-|-|
| `reorder_fields` | false | Fields are moved if that makes their record smaller. The one that needs the least padding goes next, and of those the most strictly aligned. The result isn't always the smallest possible. |
| `hide_tags` | false | If just one case's payload takes any room, and it has an unused value for each other case, the tag goes there. Nested variants use the values that are left. |
| `min_tag_size` | 0 | A tag that isn't hidden has at least this many bytes: 0, 1, 2, 4 or 8. |
| `max_size` | 2^63 - 1 | A type is refused if it or any part of it is larger, even the item of an empty array. A `:known` layout counts as one part, so only its own size is checked. |

`of` fails with an `Error` that has a path and a problem, and prints like `header.id: the alignment 3
isn't a power of two`. It also refuses a negative size or count, a range that its primitive can't hold,
a name that's used twice in one record or variant, and a size that overflows.

`of` recurses as deeply as the type is nested. A native program's stack holds 10,000 levels, and
running out is a panic, so limit the depth of untrusted types. It doesn't recurse into a `:known` layout.

## Reading a layout
A `Layout` has a `size`, an `alignment` and a `shape`, which has its parts in declared order.
`locate(path)` finds a nested part and its offset. A variant's shape holds a `Variant`:

| Member | What it gives |
|-|-|
| `cases`, `case_named(name)` | Each payload's name, offset and layout. A case is known by its position. |
| `tag` | The tag's offset and size, its numbers, and the `host` case if it's hidden. |
| `tag_value(case)` | The number to store. A host has none, since a valid payload is what marks it. |
| `case_of(number)` | The case that a number stands for, if any. |
| `write_case`, `read_case` | The same on a buffer, in either byte order. The buffer has to hold the tag. |

## What's proved
- Every part is aligned and lies inside the whole, however deeply it's nested.
- Different fields of a record, different items of an array, and anything inside them never overlap. A
  tag overlaps no payload but its host's.
- A variant that has a case's tag and a valid payload reads back as that case, so a hidden tag never
  collides with a valid payload. `write_case` stores that tag, and changes no other bytes.
- If a type is laid out with and without reordering, the reordered one is no larger. That includes the
  effect on nested arrays and hidden tags.
- A layout has the names, counts and primitives that were described, and is within `max_size`. So no
  layout has an invalid alignment, and no size wraps around.
- No index or sum in the package can panic, if each call meets its `require`.

The proofs take your word for which values are unused. Those about `of` are checked for a type whose
primitives are their own descriptions, which covers any facts that your function could give.

These are only tested: that `of` accepts the types that it should, with or without reordering; which
error it gives; that names are unique and `locate` picks the part that's named; that a type has the same
layout wherever it appears; and how much reordering saves. The tests also store and read back values of
generated types, and lay out a record with a million fields.
