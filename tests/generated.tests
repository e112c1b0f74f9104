// Tries generated types under every kind of rule, by using their layouts as a caller would.
import layout { ByteOrder, Layout, Primitive, Rules, Step, TagSize, Unused }
import random
import ./samples {
  Sample, command, empty, lay_out, message_of, optional, record, tag_only, uint, variant,
  variant_of, with_fallback,
}

// Several of these have very few unused values, or a size that isn't a multiple of the alignment.
table Leaf | size: Int | alignment: Int | first_unused: u64 | unused_count: u64 {
  byte     | 1         | 1              | 0                 | 0
  word     | 4         | 4              | 0                 | 0
  flag     | 1         | 1              | 2                 | 254
  percent  | 1         | 1              | 101               | 2
  handle   | 2         | 2              | 0xfffe            | 2
  pointer  | 8         | 8              | 0                 | 1
  rgb      | 3         | 4              | 0                 | 0
  vector   | 12        | 16             | 0                 | 0
  marker   | 0         | 4              | 0                 | 0
}

type Few = Int where 0 <= it <= 3

// A tag's cases are numbered down from `top`, in steps that leave gaps.
table TagLeaf | leaf: Leaf | top: u64 {
  byte        | :byte      | 255
  percent     | :percent   | 100
  handle      | :handle    | 0xfffd
  rgb         | :rgb       | 0x1_0203
  pointer     | :pointer   | 0xffff_ffff_ffff_ffff
}

data Style { reorder_fields: Bool, hide_tags: Bool, min_tag_size: TagSize }

// `among_empty` makes variants that could hide a tag much more common.
type Sketch =
  | leaf(Leaf)
  | fields(List<Sketch>)
  | items(Sketch, Few)
  | cases(Sketch, List<Sketch>)
  | among_empty(Few, Sketch, Few)
  // The fields before the tag, the tag, the fields after it, at least one case, and any fallback.
  | message(List<Sketch>, TagLeaf, List<Sketch>, Sketch, List<Sketch>, Few?)
  // A part that's laid out beforehand, under rules of its own.
  | known(Sketch, Style)

fn sample(sketch: Sketch) -> Sample { build(sketch, spell_out: false) }

// With `spell_out`, each known layout is replaced by the type that it was made from.
fn build(sketch: Sketch, spell_out: Bool) -> Sample {
  match sketch {
    :leaf(leaf) => :primitive(facts(leaf))
    :fields(fields) => record(fields.map(field => build(field, spell_out)))
    :items(item, count) => :array(build(item, spell_out), count)
    :cases(first, rest) =>
      variant([build(first, spell_out)] + rest.map(case => build(case, spell_out)))
    :among_empty(before, host, after) =>
      variant(List.filled(before, empty()) + [build(host, spell_out)] + List.filled(after, empty()))
    :message(before, drawn, after, first, rest, fallback) => {
      // Every tag has 101 numbers to give, and only the widest is sure to have more.
      tag = if rest.size < 101 { drawn } else { TagLeaf.pointer }
      fields = (before + [:leaf(tag.leaf)] + after).map(field => build(field, spell_out))
      cases = ([first] + rest).map(case => build(case, spell_out))
      message: Sample = :message(
        List.filled_by(fields.size, i => ("{i}", fields[i])),
        "{before.size}",
        List.filled_by(
          cases.size,
          i => ("{i}", tag.top - u64(i / 101 * 101 + i * 37 % 101), cases[i]),
        ),
      )

      if fallback is some(case) { with_fallback(message, "{case % cases.size}") } else { message }
    }
    :known(part, _) if spell_out => build(part, spell_out)
    :known(part, Style { reorder_fields, hide_tags, min_tag_size }) =>
      :known(lay_out(build(part, spell_out), Rules { reorder_fields, hide_tags, min_tag_size }))
  }
}

fn facts(leaf: Leaf) -> Primitive {
  unused: Unused? = if leaf.unused_count == 0 {
    none
  } else {
    Unused { first: leaf.first_unused, last: leaf.first_unused + leaf.unused_count - 1 }
  }

  Primitive { size: leaf.size, alignment: leaf.alignment, unused }
}

// One value that's being stored, with what should be found afterward at each path.
type Store {
  root: Layout,
  order: ByteOrder,
  rng: random.Rng,
  buffer: List<u8>,
  primitives: List<(List<Step>, List<u8>)> = [],
  cases: List<(List<Step>, Int)> = [],
}

fn Store.write(edit self, type: Sample, path: List<Step>) {
  place = @root.locate(path) else panic("a part is missing")
  match type {
    :known(_) => panic("it should have been spelled out")
    :primitive(primitive) => {
      expect place.offset % primitive.alignment == 0 and @root.alignment % primitive.alignment == 0
      bytes = valid_bytes(primitive, @order, edit @rng)
      for i, byte in bytes { @buffer[place.offset + i] = byte }
      @primitives.push((path, bytes))
    }
    :record(fields) => for (name, field) in fields { @write(field, path + [:field(name)]) }
    :array(item, count) => for i in 0..count { @write(item, path + [:item(i)]) }
    :variant(cases) => {
      :variant(tagged) = place.layout.shape else panic("it should be a variant")
      case = @rng.below(cases.size)
      tagged.write_case(edit @buffer, place.offset, case, @order)
      @write(cases[case].1, path + [:case(cases[case].0)])
      @cases.push((path, case))
    }
    :message(fields, tag, cases) | :message_with_fallback(fields, tag, cases, _) => {
      for (name, field) in fields {
        if name != tag { @write(field, path + [:field(name)]) }
      }

      case = @rng.below(cases.size)
      (name, number, payload) = cases[case]
      message = message_of(place.layout)
      message.write_case(edit @buffer, place.offset, case, @order)
      @write(payload, path + [:case(name)])

      var bytes = bytes_of(number, message.tag().layout.size, @order)
      if type is :message_with_fallback(_, _, _, fallback) and fallback == name {
        // Newer firmware may send any valid number that no case has.
        :primitive(kind) = fields[message.tag_position].1 else panic("a tag is a primitive")
        sent = valid_bytes(kind, @order, edit @rng)
        if cases.all(other => bytes_of(other.1, kind.size, @order) != sent) {
          for i, byte in sent { @buffer[place.offset + message.tag().offset + i] = byte }
          bytes = sent
        }
      }

      @primitives.push((path + [:field(tag)], bytes))
      @cases.push((path, case))
    }
  }
}

// Mostly gives the valid values that are next to the unused ones.
fn valid_bytes(primitive: Primitive, order: ByteOrder, edit rng: random.Rng) -> List<u8> {
  unused = primitive.unused else return List.filled_by(primitive.size, _ => u8(rng.below(256)))
  var numbers = List<u64>()
  if unused.first > 0 { numbers.extend([0, unused.first - 1]) }
  if i128(unused.last) + 1 < i128(1) << (8 * primitive.size) { numbers.push(unused.last + 1) }
  bytes_of(numbers[rng.below(numbers.size)], primitive.size, order)
}

fn bytes_of(number: u64, size: Int, order: ByteOrder) -> List<u8> {
  bytes = number.le_bytes()[..size].map(byte => byte)
  if order is :big_endian { bytes.reversed() } else { bytes }
}

test "a stored value reads back whole, whatever the buffer held before" (
  sketch: Sketch,
  reorder_fields: Bool,
  hide_tags: Bool,
  min_tag_size: TagSize,
  order: ByteOrder,
  seed: u32,
) {
  type = build(sketch, spell_out: true)
  root = lay_out(sample(sketch), Rules { reorder_fields, hide_tags, min_tag_size })
  var rng = random.new(seed)
  var buffer = List.filled_by(root.size, _ => u8(rng.below(256)))

  // Each value is written over the one before.
  for _ in 0..3 {
    var store = Store { root, order, rng, buffer }
    store.write(type, [])
    (rng, buffer) = (store.rng, store.buffer)
    for (path, bytes) in store.primitives {
      expect root.locate(path) is some(place)
        and buffer[place.offset..place.offset + bytes.size] == bytes
    }

    for (path, case) in store.cases {
      place = root.locate(path) else panic("a part is missing")
      found = if place.layout.shape is :message(message) {
        message.read_case(buffer, place.offset, order)
      } else {
        variant_of(place.layout).read_case(buffer, place.offset, order)
      }

      expect found == case
    }
  }
}

test "a type that fits in declared order fits when it's reordered" (
  sketch: Sketch,
  hide_tags: Bool,
  max_size: u8,
) {
  rules = Rules { hide_tags, max_size }
  declared = lay_out(sample(sketch), rules) catch _ { return }
  expect lay_out(sample(sketch), Rules { ..rules, reorder_fields: true }).size <= declared.size
}

test "hiding tags doesn't make a variant larger than a tag of its own would" (cases: List<Sketch>) {
  rules = Rules { hide_tags: true }
  type = variant(cases.map(case => :known(lay_out(sample(case), rules))))
  expect lay_out(type, rules).size <= lay_out(type).size
}

test "a type has the same layout wherever it appears" (
  sketches: List<Sketch>,
  reorder_fields: Bool,
  hide_tags: Bool,
) {
  rules = Rules { reorder_fields, hide_tags }
  types = sketches.map(sample)
  for i, type in types {
    alone = lay_out(type, rules)
    expect lay_out(record(types), rules).locate([:field("{i}")])?.layout == alone
    expect lay_out(variant(types), rules).locate([:case("{i}")])?.layout == alone
    expect lay_out(:array(type, 2), rules).locate([:item(1)])?.layout == alone
    expect lay_out(tag_only(uint(1), [9], type), rules).locate([:case("0")])?.layout == alone
    expect lay_out(command(flags: type), rules).locate([:field("flags")])?.layout == alone
  }
}

test "a known layout can stand in for the type that it was made from" (
  sketch: Sketch,
  style: Style,
) {
  Style { reorder_fields, hide_tags, min_tag_size } = style
  rules = Rules { reorder_fields, hide_tags, min_tag_size }
  type = sample(sketch)
  known: Sample = :known(lay_out(type, rules))
  expect lay_out(record([uint(1), optional(known)]), rules)
    == lay_out(record([uint(1), optional(type)]), rules)
}
