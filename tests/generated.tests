// Tries generated types under every kind of rule, by using their layouts as a caller would.
import layout { ByteOrder, Layout, Primitive, Rules, Step, TagSize, Unused }
import random
import ./samples { Sample, empty, lay_out, optional, record, uint, variant }

// Several of these have very few unused values, or a size that isn't a multiple of the alignment.
table Leaf | size: Int | alignment: Int | first_unused: u64 | unused_count: u64 {
  byte     | 1         | 1              | 0                 | 0
  word     | 4         | 4              | 0                 | 0
  flag     | 1         | 1              | 2                 | 254
  percent  | 1         | 1              | 101               | 2
  handle   | 2         | 2              | 0xfffe            | 2
  pointer  | 8         | 8              | 0                 | 1
  rgb      | 3         | 4              | 0                 | 0
  vector   | 12        | 16             | 0                 | 0
  marker   | 0         | 4              | 0                 | 0
}

type Few = Int where 0 <= it <= 3

data Style { reorder_fields: Bool, hide_tags: Bool, min_tag_size: TagSize }

// `among_empty` makes variants that could hide a tag much more common.
type Sketch =
  | leaf(Leaf)
  | fields(List<Sketch>)
  | items(Sketch, Few)
  | cases(Sketch, List<Sketch>)
  | among_empty(Few, Sketch, Few)
  // A part that's laid out beforehand, under rules of its own.
  | known(Sketch, Style)

fn sample(sketch: Sketch) -> Sample { build(sketch, spell_out: false) }

// With `spell_out`, each known layout is replaced by the type that it was made from.
fn build(sketch: Sketch, spell_out: Bool) -> Sample {
  match sketch {
    :leaf(leaf) => :primitive(facts(leaf))
    :fields(fields) => record(fields.map(field => build(field, spell_out)))
    :items(item, count) => :array(build(item, spell_out), count)
    :cases(first, rest) =>
      variant([build(first, spell_out)] + rest.map(case => build(case, spell_out)))
    :among_empty(before, host, after) =>
      variant(List.filled(before, empty()) + [build(host, spell_out)] + List.filled(after, empty()))
    :known(part, _) if spell_out => build(part, spell_out)
    :known(part, Style { reorder_fields, hide_tags, min_tag_size }) =>
      :known(lay_out(build(part, spell_out), Rules { reorder_fields, hide_tags, min_tag_size }))
  }
}

fn facts(leaf: Leaf) -> Primitive {
  unused: Unused? = if leaf.unused_count == 0 {
    none
  } else {
    Unused { first: leaf.first_unused, last: leaf.first_unused + leaf.unused_count - 1 }
  }

  Primitive { size: leaf.size, alignment: leaf.alignment, unused }
}

// One value that's being stored, with what should be found afterward at each path.
type Store {
  root: Layout,
  order: ByteOrder,
  rng: random.Rng,
  buffer: List<u8>,
  primitives: List<(List<Step>, List<u8>)> = [],
  cases: List<(List<Step>, Int)> = [],
}

fn Store.write(edit self, type: Sample, path: List<Step>) {
  place = @root.locate(path) else panic("a part is missing")
  match type {
    :known(_) => panic("it should have been spelled out")
    :message(_, _, _) => panic("no sketch has a message")
    :primitive(primitive) => {
      expect place.offset % primitive.alignment == 0 and @root.alignment % primitive.alignment == 0
      bytes = valid_bytes(primitive, @order, edit @rng)
      for i, byte in bytes { @buffer[place.offset + i] = byte }
      @primitives.push((path, bytes))
    }
    :record(fields) => for (name, field) in fields { @write(field, path + [:field(name)]) }
    :array(item, count) => for i in 0..count { @write(item, path + [:item(i)]) }
    :variant(cases) => {
      :variant(tagged) = place.layout.shape else panic("it should be a variant")
      case = @rng.below(cases.size)
      tagged.write_case(edit @buffer, place.offset, case, @order)
      @write(cases[case].1, path + [:case(cases[case].0)])
      @cases.push((path, case))
    }
  }
}

// Mostly gives the valid values that are next to the unused ones.
fn valid_bytes(primitive: Primitive, order: ByteOrder, edit rng: random.Rng) -> List<u8> {
  unused = primitive.unused else return List.filled_by(primitive.size, _ => u8(rng.below(256)))
  var numbers = List<u64>()
  if unused.first > 0 { numbers.extend([0, unused.first - 1]) }
  if i128(unused.last) + 1 < i128(1) << (8 * primitive.size) { numbers.push(unused.last + 1) }
  bytes = numbers[rng.below(numbers.size)].le_bytes()[..primitive.size].map(byte => byte)
  if order is :big_endian { bytes.reversed() } else { bytes }
}

test "a stored value reads back whole, whatever the buffer held before" (
  sketch: Sketch,
  reorder_fields: Bool,
  hide_tags: Bool,
  min_tag_size: TagSize,
  order: ByteOrder,
  seed: u32,
) {
  type = build(sketch, spell_out: true)
  root = lay_out(sample(sketch), Rules { reorder_fields, hide_tags, min_tag_size })
  var rng = random.new(seed)
  var buffer = List.filled_by(root.size, _ => u8(rng.below(256)))

  // Each value is written over the one before.
  for _ in 0..3 {
    var store = Store { root, order, rng, buffer }
    store.write(type, [])
    (rng, buffer) = (store.rng, store.buffer)
    for (path, bytes) in store.primitives {
      expect root.locate(path) is some(place)
        and buffer[place.offset..place.offset + bytes.size] == bytes
    }

    for (path, case) in store.cases {
      expect root.locate(path) is some(place)
        and place.layout.shape is :variant(tagged)
        and tagged.read_case(buffer, place.offset, order) == case
    }
  }
}

test "a type that fits in declared order fits when it's reordered" (
  sketch: Sketch,
  hide_tags: Bool,
  max_size: u8,
) {
  rules = Rules { hide_tags, max_size }
  declared = lay_out(sample(sketch), rules) catch _ { return }
  expect lay_out(sample(sketch), Rules { ..rules, reorder_fields: true }).size <= declared.size
}

test "hiding tags doesn't make a variant larger than a tag of its own would" (cases: List<Sketch>) {
  rules = Rules { hide_tags: true }
  type = variant(cases.map(case => :known(lay_out(sample(case), rules))))
  expect lay_out(type, rules).size <= lay_out(type).size
}

test "a type has the same layout wherever it appears" (
  sketches: List<Sketch>,
  reorder_fields: Bool,
  hide_tags: Bool,
) {
  rules = Rules { reorder_fields, hide_tags }
  types = sketches.map(sample)
  for i, type in types {
    alone = lay_out(type, rules)
    expect lay_out(record(types), rules).locate([:field("{i}")])?.layout == alone
    expect lay_out(variant(types), rules).locate([:case("{i}")])?.layout == alone
    expect lay_out(:array(type, 2), rules).locate([:item(1)])?.layout == alone
  }
}

test "a known layout can stand in for the type that it was made from" (
  sketch: Sketch,
  style: Style,
) {
  Style { reorder_fields, hide_tags, min_tag_size } = style
  rules = Rules { reorder_fields, hide_tags, min_tag_size }
  type = sample(sketch)
  known: Sample = :known(lay_out(type, rules))
  expect lay_out(record([uint(1), optional(known)]), rules)
    == lay_out(record([uint(1), optional(type)]), rules)
}
