// Gives a message's header fields and payloads their offsets.
part of layout

// A message's header fields and payloads, each in the order in which they were declared. A case is
// known by its position in `cases`.
pub type Message {
  pub readonly header: List<Field>,
  // The position in `header` of the field that is the tag.
  pub readonly tag_position: Size,
  pub readonly cases: List<Field>,
  // Each case's number.
  pub readonly numbers: List<u64>,
  // The case that a number reads as if no case has it, and the tag's primitive can take it.
  pub readonly fallback: Size?,
  // The cases again, from the lowest number up. With a Map here, a Layout couldn't be a key.
  by_number: List<NumberedCase>,
}
  // The tag is a header field that can hold a number.
  claim @tag_position < @header.size and @header[@tag_position].layout.can_be_tag()
  // Each case has a number, which the tag's primitive can take.
  claim @numbers.size == @cases.size
  claim every number in @numbers { @header[@tag_position].layout.can_take(number) }
  // No two cases have one number, and each can be found by it.
  claim are_distinct_numbers(@numbers) and is_index_of(@by_number, @numbers)
  // The fallback is one of the cases.
  claim if @fallback is some(case) { case < @cases.size }
  // The header's fields keep their order, and all the payloads start at one offset after them.
  claim are_in_declared_order(@header) and start_together(@cases, end_before(@header, @header.size))
  // No payload touches the tag, or any other header field.
  claim every case in @cases {
    every field in @header { field.offset + field.layout.size <= case.offset }
  }
  // No two fields have one name, and nor have two cases.
  claim are_distinct(@header.map(field => field.name))
  claim are_distinct(@cases.map(case => case.name))

Message is Equal

// The header field that is the tag.
pub fn Message.tag(self) -> read Field { @header[@tag_position] }

pub spec fn Layout.can_be_tag(self) -> Bool { @shape is :primitive and 1 <= @size <= 8 }

// Whether a number fits a primitive's bytes, and isn't among its unused values.
pub spec fn Layout.can_take(self, number: u64) -> Bool {
  number <= largest_number(@size)
    and not (@niche is some(unused) and unused.first <= number <= unused.last)
}

// Whether all the payloads are at the first offset, from `end` on, that suits the most strictly
// aligned of them.
pub spec fn start_together(cases: [Field], end: Int) -> Bool {
  alignment = strictest_alignment(cases.map(case => case.layout.extent()))
  every case in cases { case.offset == next_multiple(end, alignment) }
}

// Whether these are the size and the alignment that a message's fields and payloads need.
pub spec fn Message.takes_up(self, size: Int, alignment: Int) -> Bool {
  header = @header.map(field => field.layout.extent())
  cases = @cases.map(case => case.layout.extent())
  needed = message_extent(header, cases, @fallback is not none)
  size == needed.size and alignment == needed.alignment
}

// Faults are reported in the order of these steps. Returns none if the size overflows. It's
// inline to save stack, as `lay_out_members` is.
inline fn lay_out_message<P: Owned, E>(
  field_types: List<(Text, Type<P>)>,
  tag_name: Str,
  case_types: List<(Text, u64, Type<P>)>,
  fallback_name: Str?,
  describe: fn(P) -> Primitive fails E,
  rules: Rules,
) -> Layout? fails Error | E {
  spec type = message_type(field_types, tag_name, case_types, fallback_name)
  spec declared = declared_extent(type, describe, rules)

  // With its own check of `max_size`, these give `of` what it claims.
  claim if is_well_formed(type, describe) and fits_as_declared(type, describe, rules) { succeeds }
  claim if succeeds {
    if result is some(layout) {
      layout.extent().shrinks(declared, rules)
    } else {
      declared.size > Int.max_value()
    }
  }

  claim if succeeds and result is some(layout) and layout.size <= rules.max_size {
    layout.is_right_for(type, describe, rules)
  }

  claim if succeeds and result is some(layout) {
    layout.shape is :message(message)
      and message.header.size == field_types.size
      and message.cases.size == case_types.size
      and (every i, field in message.header {
        of(field_types[i].1, describe, rules) returns alone and identical(field.layout, alone)
      })
      and every i, case in message.cases {
        of(case_types[i].2, describe, rules) returns alone and identical(case.layout, alone)
      }
  }

  proof tag_is_as_described(field_types, case_types, describe)

  header = lay_out_members(field_types, describe, rules)
  tag = find_tag(header, tag_name)
  cases = lay_out_cases(case_types, header[tag].layout, describe, rules)
  fallback = find_fallback(cases, fallback_name)
  numbers = case_types.map(case => case.1)
  placed = message_layout(header, tag, cases, numbers, fallback)

  prove field_types[tag].0 == tag_name and is_tag_for(field_types[tag].1, case_types, describe)
  prove is_well_formed(type, describe)
  proof message_is_right(type, header, cases, placed, describe, rules)
  placed
}

// The type that has these parts.
spec fn message_type<P: Owned>(
  fields: List<(Text, Type<P>)>,
  tag: Str,
  cases: List<(Text, u64, Type<P>)>,
  fallback: Str?,
) -> Type<P> {
  name = fallback else return :message(fields, tag, cases)
  :message_with_fallback(fields, tag, cases, name)
}

// A message's layout is right for its type if it was put together from the right parts.
proof fn message_is_right<P: Owned, E>(
  type: Type<P>,
  header: [Member],
  cases: [Member],
  placed: Layout?,
  describe: fn(P) -> Primitive fails E,
  rules: Rules,
) {
  require type is :message(fields, tag, case_types)
      | :message_with_fallback(fields, tag, case_types, _)
    and are_laid_out(header, fields, fields.size, describe, rules)
    and are_laid_out(cases, without_numbers(case_types), case_types.size, describe, rules)
    and if placed is some(layout) {
      layout.shape is :message(message)
        and are_placed(message.header, header)
        and are_placed(message.cases, cases)
        and message.tag().name == tag
        and message.numbers == case_types.map(case => case.1)
        and is_fallback_of(type, message.fallback)
    } else {
      true
    }

  spec has_fallback = type is :message_with_fallback(_, _, _, _)
  spec declared = declared_extent(type, describe, rules)

  claim message_extent(extents(header), extents(cases), has_fallback).shrinks(declared, rules)
  claim if declared.size <= rules.max_size {
    fits_as_declared(type, describe, rules) or rules.reorder_fields
  }

  claim if placed is some(layout) { layout.is_of(type, describe) }
  claim if placed is some(layout) and layout.size <= rules.max_size {
    layout.is_within(type, rules.max_size)
  }

  if type is :message(fields, _, case_types) | :message_with_fallback(fields, _, case_types, _) {
    prove every i, case in case_types {
      cases[i].name == case.0 and cases[i].layout.is_right_for(case.2, describe, rules)
    }

    message_shrinks(
      extents(header),
      declared_extents(fields, describe, rules),
      extents(cases),
      declared_payloads(case_types, describe, rules),
      has_fallback,
      rules,
    )
  }
}

fn find_tag(header: [Member], name: Str) -> Size fails Error {
  // A user's build needs this for the caller's index, and only uses a claim that's short and
  // simple.
  claim if succeeds { result < header.size }

  claim if succeeds {
    header[result].name == name and header[result].layout.can_be_tag()
  }

  claim if have_distinct_names(header) {
    every i, field in header {
      if field.name == name and field.layout.can_be_tag() { succeeds and result == i }
    }
  }

  position = header.find_where(field => field.name == name) else fail refusal(:missing_tag(name))
  tag = header[position].layout
  if tag.shape is not :primitive or not 1 <= tag.size <= 8 { fail refusal(:invalid_tag(name)) }
  position
}

// Returns none if no fallback is named.
fn find_fallback(cases: [Member], fallback_name: Str?) -> Size? fails Error {
  name = try fallback_name
  cases.find_where(case => case.name == name) else fail refusal(:missing_fallback(name))
}

// Whether this is the position of the case that a type names as its fallback, or none if it names
// none.
pub spec fn is_fallback_of<P: Owned>(type: Type<P>, fallback: Size?) -> Bool {
  :message_with_fallback(_, _, cases, name) = type else return fallback is none
  fallback is some(case) and case < cases.size and cases[case].0 == name
}

// Returns none if the size overflows.
fn message_layout(
  fields: [Member],
  tag_position: Size,
  payloads: [Member],
  numbers: List<u64>,
  fallback: Size?,
) -> Layout? {
  proved require have_distinct_names(fields) and have_distinct_names(payloads)
  proved require tag_position < fields.size and fields[tag_position].layout.can_be_tag()
  proved require numbers.size == payloads.size and are_distinct_numbers(numbers)
  proved require every number in numbers { fields[tag_position].layout.can_take(number) }
  proved require if fallback is some(case) { case < payloads.size }

  spec parts = extents(payloads)
  spec expected = message_extent(extents(fields), parts, fallback is not none)

  claim if result is some(layout) {
    layout.shape is :message(message)
      and are_placed(message.header, fields)
      and are_placed(message.cases, payloads)
      and message.tag_position == tag_position
      and message.numbers == numbers
      and message.fallback == fallback
  }

  claim if result is some(layout) {
    layout.size == expected.size
      and layout.alignment == expected.alignment
      and value_count(layout.niche) == expected.spare
  } else {
    expected.size > Int.max_value()
  }

  proof header_is_no_larger(extents(fields), parts, fallback is not none)
  record = try record_layout(fields, Rules { reorder_fields: false })
  prove record.shape is :record(_)  // So the panic is never reached.
  :record(header) = record.shape else panic("a record's layout has fields")
  prove header.map(field => field.layout.extent()) == extents(fields)
  proof ends_as_declared(header, extents(fields), header.size)

  // A payload may start in what would be a record's end padding.
  last = header[header.size - 1]
  (longest, strictest) = room_for(payloads)
  offset = try align_up(last.offset + last.layout.size, strictest)
  alignment = max(record.alignment, strictest)
  size = try align_up(try add(offset, longest), alignment)

  cases = place_together(payloads, offset)
  prove every case in cases { case.fits_in(size, alignment) }
  prove is_sound_record(size, alignment, header)
  by_number = index_by_number(numbers)
  message = Message { header, tag_position, cases, numbers, fallback, by_number }

  // A fallback is for newer firmware, which may add values to any field.
  niche = if fallback is none { record.niche } else { none }
  Layout { size, alignment, shape: Frozen.of(Shape.message(message)), niche }
}

// The size of the longest payload, and the alignment of the most strictly aligned.
fn room_for(payloads: [Member]) -> (ByteCount, Alignment) {
  spec parts = extents(payloads)

  claim result.0 == furthest_end(parts, 0) and result.1 == strictest_alignment(parts)
  claim every payload in payloads {
    payload.layout.size <= result.0 and payload.layout.alignment <= result.1
  }

  var longest: ByteCount = 0, strictest: Alignment = 1
  for payload in payloads {
    longest = max(longest, payload.layout.size)
    strictest = max(strictest, payload.layout.alignment)
  }

  (longest, strictest)
}

fn place_together(payloads: [Member], offset: ByteCount) -> List<Field> {
  spec strictest = strictest_alignment(extents(payloads))

  proved require offset % strictest == 0
  claim are_placed(result, payloads)
    and result.map(case => case.layout.extent()) == extents(payloads)
  claim every case in result {
    case.offset == offset and offset % case.layout.alignment == 0
  }

  payloads.map(payload => Field { name: payload.name, offset, layout: payload.layout })
}
