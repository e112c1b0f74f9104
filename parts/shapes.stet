// What a layout is, and what's true of every one.
part of layout

// Where the parts of a type sit. A value has to start at a multiple of `alignment`. Copying a
// Layout is cheap, since its parts are shared.
pub type Layout {
  pub readonly size: ByteCount,
  pub readonly alignment: Alignment,
  pub readonly shape: Frozen<Shape>,
  // The values that are left for an enclosing variant to hide its tag in.
  pub readonly niche: Niche?,
}
  // A record's fields are aligned, lie inside it and don't overlap.
  claim if @shape is :record(fields) { is_sound_record(@size, @alignment, fields) }
  // The same goes for an array's items, which are as close together as their alignment allows.
  claim if @shape is :array(array) { is_sound_array(@size, @alignment, array) }
  // A variant's tag and payloads are aligned and lie inside it.
  claim if @shape is :variant(variant) { is_sound_variant(@size, @alignment, variant) }
  // So do a message's fields and payloads, and its fields don't overlap.
  claim if @shape is :message(message) { is_sound_message(@size, @alignment, message) }
  // A message's size and alignment depend only on its fields and payloads.
  claim if @shape is :message(message) { message.takes_up(@size, @alignment) }
  // Values can be stored one after another and stay aligned. Only a primitive may need a gap.
  claim @shape is :primitive or @size % @alignment == 0
  // A niche comes from a part that every value has.
  claim if @niche is some(niche) { is_sound_niche(@size, @shape, niche) }
  // A message that has a fallback offers nothing.
  claim if @shape is :message(message) and message.fallback is not none { @niche is none }
  // No two fields of a record have one name.
  claim if @shape is :record(fields) { are_distinct(fields.map(field => field.name)) }

pub type Shape =
  | primitive
  // The fields are listed in the order in which they were declared.
  | record(List<Field>)
  | array(Array)
  | variant(Variant)
  | message(Message)

// A record's or a header's field, or a case's payload. The offset is from the start of its parent.
pub data Field { name: Text, offset: ByteCount, layout: Layout }

// Item `i` is at `i * stride`.
pub data Array { item: Layout, count: Count, stride: ByteCount }

// A field that doesn't have an offset yet.
data Member { name: Text, layout: Layout }

// A record's fields, a variant's payloads, or a message's fields and then its payloads.
pub spec fn Layout.named_parts(self) -> [Field] {
  match @shape {
    :record(fields) => fields
    :variant(variant) => variant.cases
    :message(message) => message.header + message.cases
    :primitive | :array(_) => []
  }
}

// Whether a field is aligned and inside a parent that has this size and alignment.
pub spec fn Field.fits_in(self, size: Int, alignment: Int) -> Bool {
  @offset % @layout.alignment == 0
    and @layout.alignment <= alignment
    and @offset + @layout.size <= size
}

// Whether a field is at the first aligned offset that isn't before `end`.
pub spec fn Field.starts_after(self, end: Int) -> Bool {
  @offset % @layout.alignment == 0 and end <= @offset < end + @layout.alignment
}

// Whether two runs of bytes are such that one ends before the other starts.
pub spec fn are_apart(offset: Int, size: Int, other_offset: Int, other_size: Int) -> Bool {
  offset + size <= other_offset or other_offset + other_size <= offset
}

pub spec fn Field.is_apart_from(self, other: Field) -> Bool {
  are_apart(@offset, @layout.size, other.offset, other.layout.size)
}

pub spec fn is_sound_record(size: Int, alignment: Int, fields: [Field]) -> Bool {
  (every field in fields { field.fits_in(size, alignment) }) and every j in 0..fields.size {
    every i in 0..j { fields[i].is_apart_from(fields[j]) }
  }
}

pub spec fn is_sound_array(size: Int, alignment: Int, array: Array) -> Bool {
  array.stride % array.item.alignment == 0
    and array.item.alignment == alignment
    and array.item.size <= array.stride < array.item.size + alignment
    and array.count * array.stride <= size
}

pub spec fn is_sound_variant(size: Int, alignment: Int, variant: Variant) -> Bool {
  (every case in variant.cases { case.fits_in(size, alignment) })
    and variant.tag.offset + variant.tag.size <= size
    and (variant.tag.host is not none
      or (variant.tag.offset == 0 and variant.tag.size <= alignment))
}

pub spec fn is_sound_message(size: Int, alignment: Int, message: Message) -> Bool {
  is_sound_record(size, alignment, message.header)
    and every case in message.cases { case.fits_in(size, alignment) }
}

// Whether these fields are those members, in the same order.
spec fn are_placed(fields: [Field], members: [Member]) -> Bool {
  fields.size == members.size and every i, member in members {
    fields[i].name == member.name and identical(fields[i].layout, member.layout)
  }
}

pub spec fn are_distinct(names: [Text]) -> Bool {
  every j in 0..names.size {
    every i in 0..j { names[i] != names[j] }
  }
}

spec fn have_distinct_names(members: [Member]) -> Bool {
  are_distinct(members.map(member => member.name))
}
