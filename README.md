# layout
This Stet package works out where data sits in memory. You describe a type that's made of records, arrays,
variants and messages, and it gives you the type's size, its alignment and the offset of each part. A compiler
would use it to lay out its data types, and a device tool to arrange messages in a buffer that it shares with
firmware.

You bring the primitive types. If you ask, it reorders a record's fields to save padding, and hides a variant's
tag in values that its payload never takes. It's proved that every part is aligned, that fields don't overlap,
and that a variant with a valid payload reads back as the case that was stored. How much reordering saves, and
which error a bad type gets, are only tested. [What's proved](#whats-proved) has both lists in full.

## Laying out a type
In your program's folder, add the package with `stet add PATH/TO/THIS/FOLDER local/layout`. Then call `layout.of`
with a type, and a function that describes your primitives. To try it, save this as src/main.stet and run
`stet run src/main.stet`.

```stet
import local/layout { Primitive, Rules, Type, Unused }

type Scalar = byte | pointer

fn describe(scalar: Scalar) -> Primitive {
  match scalar {
    :byte => Primitive { size: 1, alignment: 1 }
    :pointer => Primitive { size: 8, alignment: 8, unused: Unused { first: 0, last: 0 } }
  }
}

fn main() {
  node: Type<Scalar> = :record([
    ("color", :primitive(:byte)),
    ("next", :variant([("end", :record([])), ("link", :primitive(:pointer))])),
    ("name", :array(:primitive(:byte), 7)),
  ])

  plain = layout.of(node, describe)
  compact = layout.of(node, describe, Rules { reorder_fields: true, hide_tags: true })
  Console.print("{plain.size} bytes, or {compact.size}")  // 32 bytes, or 16

  if compact.locate([:field("name"), :item(2)]) is some(place) {
    Console.print("name[2] is at {place.offset}")  // name[2] is at 11
  }
}
```

For a longer example, run `stet run demo/main.stet` in this folder. It prints whole layouts, and writes a tag
into a buffer.

## Describing a type
| A `Type` | What it is |
|-|-|
| `:primitive(name)` | One of your own primitives. |
| `:record(fields)` | Fields that exist together, each with a name and a type. |
| `:array(item, count)` | A number of items of one type. |
| `:variant(cases)` | One of several cases, each with a name and a type, which is its *payload*. A number called the *tag* says which case is stored. For a case that holds nothing, use an empty record. |
| `:message(…)`, `:message_with_fallback(…)` | A header and one of several payloads, as firmware has fixed them. See [Messages](#messages). |
| `:known(layout)` | A layout that you got earlier. Use it for a named type, so that it's laid out only once, or to mix rules, as with a C struct inside a reordered record. |

Your function gives each primitive's size and alignment in bytes, and any range of unused values. The
range is of the unsigned number in all of its bytes, so give a signed type's bit patterns. The size
needn't be a multiple of the alignment. The function may fail, and its failure passes through `of`.

## Reading a layout
`of` returns a `Layout`.

| Member | What it gives |
|-|-|
| `size`, `alignment` | The bytes that a value takes, and what its address has to be a multiple of. |
| `shape` | The kind of type, and its parts in declared order, with their offsets and their own layouts. |
| `locate(path)` | A nested part and its offset from the start, or none if there's no such part. Each step of the path is `:field(name)`, `:item(index)` or `:case(name)`. |
| `niche` | The unused values that the type offers for [hiding a tag](#hidden-tags), or none. In a valid value, the niche's `size` bytes at its `offset` never hold a number from `first` to `last`. |

## Choosing the rules
The third argument of `of` is a `Rules`, which you can leave out.

| Rule | Default | Meaning |
|-|-|-|
| `reorder_fields` | false | A record's fields are moved if that makes it smaller. The one that needs the least padding goes next, and of those the most strictly aligned. The result isn't always the smallest possible. |
| `hide_tags` | false | If just one of a variant's payloads takes any room, and it has an unused value for each other case, the tag goes there. Nested variants use the values that are left. It's never hidden if two payloads take room, since reordering could then make a type larger. |
| `min_tag_size` | 0 | A variant's tag that isn't hidden has at least this many bytes: 0, 1, 2, 4 or 8. |
| `max_size` | 2^63 - 1 | A type is refused if it or any part of it is larger, even the item of an empty array. A `:known` layout counts as one part, so only its own size is checked. |

## Variants
A variant's own tag is at offset 0, and each payload is at the first offset after it that suits that payload's
alignment. With `hide_tags`, the tag may instead be hidden in the niche of one case's payload, and the payloads
are then all at 0. That case is called the *host*. It has no number, since a valid payload is what marks it.

A variant's shape holds a `Variant`.

| Member | What it gives |
|-|-|
| `cases`, `case_named(name)` | Each payload's name, offset and layout. A case is known by its position. |
| `tag` | The tag's offset and size, the numbers that are reserved for it, and its `host` if it's hidden. |
| `tag_value(case)` | The number to store, or none for a host. |
| `case_of(number)` | The case that a number stands for, if any. |
| `write_case`, `read_case` | The same on a buffer, in either byte order. |

**Reading a case doesn't check that the buffer holds the payload,** for a variant or for a message. A buffer that's
cut short still reads as a case if it holds the tag, and the call panics if it doesn't. So check its length first.

**A variant isn't a firmware's tag and union, even when their sizes match.** With `min_tag_size: 4`, a variant of
u32 and u64 takes 16 bytes and has them at 4 and 8, where a union has both at 8. Describe a tag and union as a
[message](#messages) whose header is only the tag.

### Hidden tags
Turning `hide_tags` on changes what a buffer's bytes mean. Take an optional record of a u32 and a flag, which is a
variant of none (an empty record) and some (that record). If the flag's unused values are 2 to 255, then some is
the host, and none is stored as a flag of 2.

- **A zeroed buffer may read as a different case.** Here zeros read as none without the rule, and as some with it.
- **Storing the host writes nothing.** If you store none and then some, it still reads as none until you write a
  valid flag.
- **A hidden tag has to be read and written in its payload's byte order.** If you wrap a big-endian message in a
  variant and hide its tag, use big-endian for that variant too. Otherwise a valid message may read as another case.
- **Don't use a type that has no valid value as a placeholder.** That's a variant with no cases, or a primitive
  whose values are all unused. If a tag is hidden in one, its host is never read back, and there's no error. Use
  an empty record.

## Messages
Use a `:message` where firmware has fixed the layout: a header, one field of which is the tag, and a union
of payloads. Give it the header's fields, the tag's name, and each case's name, number and payload.

```stet
import local/layout { Primitive, Rules, Type }

fn uint(size: Int) -> Type<Int> { :primitive(size) }

fn describe(size: Int) -> Primitive { Primitive { size, alignment: size } }

fn main() {
  // This is laid out under the default rules, so it keeps its order inside a reordered type.
  write = layout.of(:record([("bank", uint(1)), ("data", uint(4)), ("mask", uint(1))]), describe)

  command: Type<Int> = :message([("length", uint(2)), ("kind", uint(1))], "kind", [
    ("ping", 1, :record([])),
    ("write", 129, :known(write)),
  ])

  placed = layout.of(command, describe, Rules { reorder_fields: true })
  if placed.locate([:case("write"), :field("data")]) is some(place) {
    Console.print("data is at {place.offset} of {placed.size}")  // data is at 8 of 16
  }

  if placed.shape is :message(message) and message.case_named("write") is some(case) {
    var buffer = List.filled(placed.size, u8(0))
    message.write_case(edit buffer, 0, case, :little_endian)
    Console.print("kind is {buffer[2]}")  // kind is 129
  }
}
```

The header's fields are placed in declared order. Every payload starts at the first offset after the last
of them that suits the most strictly aligned payload. No rule reorders the header, or hides or widens the tag.
So a plain tag and union is `:message([("kind", uint(4))], "kind", [("small", 0, uint(4)), ("large", 1, uint(8))])`.

The types of the fields and payloads do follow the rules. **To keep a payload's declared order when
reordering is on, lay it out without reordering and pass it as `:known`,** as above. Do the same for a
record or a variant in the header, since the later fields keep their order but may move up if it shrinks.
Or pass the whole message as `:known`.

The tag is a primitive of 1 to 8 bytes, described or known. Numbers may be in any order, with gaps. `of`
refuses a tag that isn't in the header (`:missing_tag`) or isn't such a primitive (`:invalid_tag`), and a
number that doesn't fit it (`:number_too_large`), is among its unused values (`:unused_number`) or belongs
to two cases (`:duplicate_number`).

A message's shape holds a `Message`. In a path, `:field` leads into its header and `:case` into a payload.

| Member | What it gives |
|-|-|
| `header`, `tag()`, `tag_position` | The header's fields, the one that is the tag, and its position among them. |
| `cases`, `numbers`, `case_named(name)` | Each case's payload, and its number. A case is known by its position. |
| `fallback` | The position of the fallback case, or none. |
| `tag_value(case)`, `case_of(number)` | A case's number, and the case that a number reads as, if any. |
| `write_case`, `read_case` | The same on a buffer, in either byte order. The buffer has to hold the tag, and nothing checks that it holds the payload. |
| `read_number` | The number that's in the tag, even if it's unused or no case has it. It takes the same arguments as `read_case`. |

### A header that's a struct of its own
**A header isn't padded at its end, so a payload may be at the wrong offset if the firmware declares its header
as a struct of its own.** With the header length u32, kind u8, a u16 payload is at 6 of 8 bytes, where such
firmware has it at 8 of 12. To match it, end the header with an empty array of that struct. The array takes no
room, but has the struct's alignment, so it adds the same padding.

```stet
import local/layout { Primitive, Type }

fn uint(size: Int) -> Type<Int> { :primitive(size) }

fn describe(size: Int) -> Primitive { Primitive { size, alignment: size } }

fn main() {
  fields: List<(Text, Type<Int>)> = [("length", uint(4)), ("kind", uint(1))]
  header = fields + [("end", :array(:record(fields), 0))]
  reading: Type<Int> = :message(header, "kind", [("level", 1, uint(2))])

  placed = layout.of(reading, describe)
  if placed.locate([:case("level")]) is some(place) {
    Console.print("level is at {place.offset} of {placed.size}")  // level is at 8 of 12
  }
}
```

### A fallback case
If newer firmware may send kinds that you haven't listed, use `:message_with_fallback`, and name one of the
cases last. A number that no case has then reads as that case.

```stet
import local/layout { Primitive, Type }

fn uint(size: Int) -> Type<Int> { :primitive(size) }

fn describe(size: Int) -> Primitive { Primitive { size, alignment: size } }

fn main() {
  report: Type<Int> = :message_with_fallback(
    [("length", uint(2)), ("kind", uint(1))],
    "kind",
    [("ping", 1, :record([])), ("other", 0, :array(uint(1), 20))],
    "other",
  )

  placed = layout.of(report, describe)
  var buffer = List.filled(placed.size, u8(0))
  buffer[2] = 77
  if placed.shape is :message(message)
      and message.read_case(buffer, 0, :little_endian) is some(case) {
    number = message.read_number(buffer, 0, :little_endian)
    Console.print("kind {number} is {message.cases[case].name}")  // kind 77 is other
  }
}
```

A number still reads as no case if it doesn't fit the tag's bytes, or is among the unused values of the tag's
primitive. `of` refuses a fallback that isn't the name of a case (`:missing_fallback`).

The fallback is otherwise an ordinary case, so `write_case` stores its own number, which is 0 above. **To
forward a message with the number that it came with, copy its bytes and don't call `write_case`.**

Naming a fallback doesn't change the message's size, alignment or offsets. But the message then offers no unused
values, from its tag or from any other field, so a type around it may grow, and may go over `max_size`. Its own
fields and payloads still follow the rules, and may hide their own tags.

### Hiding a tag in a message
To let an enclosing variant hide its tag in a message, turn `hide_tags` on, name no fallback, and give the tag's
primitive or another header field some unused values. The message offers those of the header field that has the
most, or the first declared if they tie. A number isn't unused just because no case has it.

So an optional message whose header is a plain byte needs a tag of its own. But if that byte is described as
`Primitive { size: 1, alignment: 1, unused: Unused { first: 200, last: 255 } }`, the optional is no larger than
the message, and none is stored as kind 200.

**If firmware ever sends one of those values, the message is lost with no error.** Here kind 200 reads as none,
and 201 to 255 as no case. The same goes for any other header field that hides the tag, such as a flag that gains
a third value or a variant that gains a case. If newer firmware may do that, name a fallback. No enclosing
variant then hides its tag in the message, however deeply it's nested, and even if it's `:known`.

## Errors
`of` fails with an `Error` that has a path and a problem, and prints like `header.id: the alignment 3
isn't a power of two`. It also refuses a negative size or count, a range that its primitive can't hold,
a name that's used twice in one record, header or list of cases, and a size that overflows.

**Two different places can print the same path.** A message's header field x and its case x both have the path
`x`, and a field that's named `a.b` prints like the field b of a.

## Very deep or very wide types
`of` recurses as deeply as the type is nested, and sets no limit. A native program's stack holds 10,000
levels, and running out is a panic, so **limit the depth of untrusted types.** A browser, or a thread of a
program in another language, may hold far fewer: under 5,000 with a 1 MiB stack. `of` doesn't recurse into
a `:known` layout.

Comparing two layouts with `==` may visit a `:known` part each time it appears, so the time can double with each
level that uses one twice. Hashing a layout, as a `Set` or a `Map` does, can be as slow. `==` can also run out of
stack on a very long chain of `:known` layouts: 10,000 is fine, but a million isn't.

`locate` and `case_named` search the names one by one, so locating each of 10,000 fields takes 0.1 s in
all, and each of 100,000 about 20 s. To visit every part of a very wide type, loop over its `shape` instead.

## What's proved
`stet prove` proves the rules below for every type. The lists after them say where the proofs stop, what's checked
at run time, and what's only tested, by `stet test --scripts`.

**Sizes and offsets**
- Every part is aligned and lies inside the whole, however deeply it's nested.
- Different fields of a record or a header, different items of an array, and anything inside them never overlap.
- The size of any type but a primitive is a multiple of its alignment, so values of it can be
  stored one after another. An array's items are spaced by their size, rounded up to their alignment.
- Without reordering, each field is at the first aligned offset after the one before.
- Turning reordering on never makes a type larger, and never gets one refused. That includes the effect
  on nested arrays and hidden tags.
- Each field, payload and item has the layout that its type would have by itself under the same rules.
- A layout has the names, counts, numbers, tag fields, fallbacks and primitives that you described.
- Names are unique within a record, a header or a list of cases. `locate` and `case_named` find the part that
  has exactly that name whenever there is one.

**Variants**
- A variant that holds a case's tag and a valid payload reads back as that case. So a hidden tag never
  collides with a valid payload.
- `write_case` stores a case's tag, and changes no other bytes. For the host it stores nothing, and you have
  to write a valid payload.
- `read_case` only gives a case whose tag is there, or the host if the number isn't reserved for the tag.
- A tag overlaps no payload but its host's.
- A tag is only hidden if `hide_tags` is on. One that isn't hidden comes first, numbers the cases from 0, and
  has the smallest size that the cases and `min_tag_size` allow.

**Messages**
- Under any rules, each header field is at the first aligned offset after the one before. The payloads all
  start at the first offset after the last field that suits them all, so none overlaps the header.
- `write_case` stores exactly the number that you gave the case, and changes no byte outside the tag. That
  number reads back as that case, and no other does unless the case is the fallback.
- With a fallback, a number that no case has reads as the fallback, unless it doesn't fit the tag or is one of
  its primitive's unused values. Then it reads as no case. That goes for `case_of`, and for `read_case` in
  either byte order.
- `read_number` gives exactly the number in the tag's bytes, in either byte order. It stands for the same case,
  or no case, as `read_case` gives there.
- A message that's accepted both with a fallback and without has the same size, alignment and offsets.
- A variant around a message reads back if the message's header fields are valid, and so is anything beside the
  message. It doesn't matter whether a case has its number, or what its payload holds. With a fallback, the
  header's fields needn't be valid either.
- An enclosing variant's tag shares no byte with a message that has a fallback. In any other message's tag, it
  uses only the primitive's unused values. Both hold however deeply the message is nested.

**What's refused**
- A type that has an invalid primitive, a negative count, a repeated name, or a message with a bad tag,
  number or fallback is always refused.
- Any other type is accepted if your function doesn't fail and the type fits. It fits if, in declared order, it
  and its parts are within `max_size`, and the spacing of no array's items overflows. Without reordering, a
  type that doesn't fit is always refused.
- No size wraps around, and a layout and its parts are within `max_size`. The one exception is the item of an
  empty array inside a `:known` layout, which may be larger.
- No index or sum in the package can panic, apart from the mistakes under "Checked at run time".

### Where the proofs stop
- **A hidden tag is only safe from payloads that are valid.** A payload isn't valid if it holds a value that
  you called unused, or a variant whose tag stands for no case. It may then read as another case, with no error.
  What's inside a message's payload, or a message that has a fallback, doesn't count.
- The proofs assume one byte order for a [hidden tag](#hidden-tags) and the payload that hides it.
- They don't cover the code that writes your payloads.
- They're about calls that return, so they don't rule out running out of stack or memory.
- Those about `of` hold for any sizes, alignments and unused values, and whether or not your function can fail.
  They assume that it always gives the same answer for a primitive.
- A `:known` layout keeps the order and the tags that its own rules gave it.

### Checked at run time
`tag_value` and `write_case` panic if the case doesn't exist. `read_case`, `read_number` and `write_case` panic
if the buffer doesn't hold the tag. Building `Rules` panics if `max_size` is negative or `min_tag_size` isn't one
of the five sizes, so test a number from outside first, as with `TagSize.of`.

### Only tested
- Which error a refused type gets, with its path and its message, and that your own failure passes through.
- The order that reordering chooses, and so how much it saves, and whether it rescues a type that's too
  large in declared order. That fields stay where they are if moving them saves nothing.
- Which unused values a hidden tag goes in when several ranges are equally long, and the order of its numbers.
- That a header which ends with an empty array of itself is placed like a struct of its own.
- Speed and depth: test/large.stet lays out a million fields, a million cases and 10,000 levels. It also
  lays out a message of 200,000 cases, and stores and reads back each, within 10 seconds.

The tests compare whole layouts and errors with a plain model (tests/model.tests), on random types that
have `:known` parts, invalid primitives and sizes near overflow. They also store and read back values of
generated types.
