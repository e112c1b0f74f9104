// Gives a message's header fields and payloads their offsets.
part of layout

// A message's header fields and payloads, each in the order in which they were declared. A case is
// known by its position in `cases`.
pub type Message {
  pub readonly header: List<Field>,
  // The position in `header` of the field that is the tag.
  pub readonly tag_position: Size,
  pub readonly cases: List<Field>,
  // Each case's number.
  pub readonly numbers: List<u64>,
  // The cases again, from the lowest number up. With a Map here, a Layout couldn't be a key.
  by_number: List<NumberedCase>,
}
  // The tag is a header field that can hold a number.
  claim @tag_position < @header.size and @header[@tag_position].layout.can_be_tag()
  // Each case has a number, which the tag's primitive can take.
  claim @numbers.size == @cases.size
  claim every number in @numbers { @header[@tag_position].layout.can_take(number) }
  // No two cases have one number, and each can be found by it.
  claim are_distinct_numbers(@numbers) and is_index_of(@by_number, @numbers)
  // The header's fields keep their order, and all the payloads start at one offset after them.
  claim are_in_declared_order(@header) and start_together(@cases, end_before(@header, @header.size))
  // No two fields have one name, and nor have two cases.
  claim are_distinct(@header.map(field => field.name))
  claim are_distinct(@cases.map(case => case.name))

Message is Equal

// The header field that is the tag.
pub fn Message.tag(self) -> read Field { @header[@tag_position] }

pub spec fn Layout.can_be_tag(self) -> Bool { @shape is :primitive and 1 <= @size <= 8 }

// Whether a number fits a primitive's bytes, and isn't among its unused values.
pub spec fn Layout.can_take(self, number: u64) -> Bool {
  number <= largest_number(@size)
    and not (@niche is some(unused) and unused.first <= number <= unused.last)
}

// Whether all the payloads are at the first offset, from `end` on, that suits the most strictly
// aligned of them.
pub spec fn start_together(cases: [Field], end: Int) -> Bool {
  alignment = strictest_alignment(cases.map(case => case.layout.extent()))
  every case in cases { case.offset == next_multiple(end, alignment) }
}

fn find_tag(header: [Member], name: Str) -> Size fails Error {
  position = header.find_where(field => field.name == name) else fail refusal(:missing_tag(name))
  tag = header[position].layout
  if tag.shape is not :primitive or not 1 <= tag.size <= 8 { fail refusal(:invalid_tag(name)) }
  position
}

fn lay_out_cases<P: Owned, E>(
  types: [(Text, u64, Type<P>)],
  tag: Layout,
  describe: fn(P) -> Primitive fails E,
  rules: Rules,
) -> List<Member> fails Error | E {
  var cases = List<Member>(), names = Set<Str>(), owners = Map<u64, Str>()
  for (name, number, type) in types {
    if not names.add(name) { fail refusal(:duplicate_name(name)) }
    check_number(name, number, tag)
    if owners.put(number, name) is some(earlier) {
      fail refusal(:duplicate_number(earlier, name, number))
    }

    layout = of(type, describe, rules) catch Error(error) { fail error.inside(name) }
    cases.push(Member { name, layout })
  }

  cases
}

fn check_number(case: Str, number: u64, tag: Layout) fails Error {
  if number > largest_number(tag.size) { fail refusal(:number_too_large(case, number)) }
  if tag.niche is some(unused) and unused.first <= number <= unused.last {
    fail refusal(:unused_number(case, number))
  }
}

// Returns none if the size overflows.
fn message_layout(
  fields: [Member],
  tag_position: Size,
  payloads: [Member],
  take numbers: List<u64>,
) -> Layout? {
  record = try record_layout(fields, Rules { reorder_fields: false })
  :record(header) = record.shape else panic("a record's layout has fields")

  var longest: ByteCount = 0, strictest: Alignment = 1
  for payload in payloads {
    longest = max(longest, payload.layout.size)
    strictest = max(strictest, payload.layout.alignment)
  }

  // A payload may start in what would be a record's end padding.
  last = header[header.size - 1]
  offset = try align_up(last.offset + last.layout.size, strictest)
  cases = payloads.map(payload => Field { name: payload.name, offset, layout: payload.layout })

  alignment = max(record.alignment, strictest)
  size = try align_up(try add(offset, longest), alignment)
  by_number = index_by_number(numbers)
  message = Message { header, tag_position, cases, numbers, by_number }
  niche = message.widest_niche()
  Layout { size, alignment, shape: Frozen.of(Shape.message(message)), niche }
}
