// Reads and writes a tag in a buffer. In each call, `at` is where the variant or the message
// starts, and the buffer has to reach the end of its tag.
part of layout

// Returns the case that's stored, or none if the tag doesn't stand for one. It doesn't check the
// rest of the payload.
pub fn Variant.read_case(self, buffer: [u8], at: ByteCount, order: ByteOrder) -> Int? {
  require holds_bytes(buffer, at, @tag.offset, @tag.size)

  // A damaged tag is never taken for a case. The host is only found if the number isn't reserved.
  claim if result is some(case) { @is_tagged_as(case, buffer, at, order) }
  claim if result is some(case) and @tag.host == case {
    @tag.reserved_niche().is_avoided(buffer, at, order)
  }

  start = at + @tag.offset
  number = decode_number(buffer[start..start + @tag.size], order) else return try @tag.host
  @case_of(number)
}

// Stores a case's tag, and changes no other bytes. The host of a hidden tag has nothing to store,
// since it's writing a valid payload that makes it the case.
pub fn Variant.write_case(self, edit buffer: [u8], at: ByteCount, case: Int, order: ByteOrder) {
  require 0 <= case < @cases.size, holds_bytes(buffer, at, @tag.offset, @tag.size)

  claim @is_tagged_as(case, buffer, at, order)
  claim buffer.size == old buffer.size and every i, byte in buffer {
    byte == (old buffer)[i] or (@tag.host != Size(case) and 0 <= i - at - @tag.offset < @tag.size)
  }

  number = @tag_value(case) else return
  start = at + @tag.offset
  encode_number(edit buffer[start..start + @tag.size], number, order)
}

// Returns the number that's in the tag, even if it's unused or no case has it.
pub fn Message.read_number(self, buffer: [u8], at: ByteCount, order: ByteOrder) -> u64 {
  require holds_bytes(buffer, at, @tag().offset, @tag().layout.size)

  claim number_at(buffer, at + @tag().offset, @tag().layout.size, order) is some(number)
    and result == number

  start = at + @tag().offset
  number = decode_number(buffer[start..start + @tag().layout.size], order)
  prove number is not none  // So the panic is never reached.
  number else panic("a message's tag has at most 8 bytes")
}

// Returns the case that the tag's number reads as, if any, as `case_of` does. It doesn't check the
// other fields or the payload.
pub fn Message.read_case(self, buffer: [u8], at: ByteCount, order: ByteOrder) -> Int? {
  require holds_bytes(buffer, at, @tag().offset, @tag().layout.size)

  claim result == @case_of(@read_number(buffer, at, order))
  claim if result is some(case) { @tag_reads_as(case, buffer, at, order) }
  claim every case in 0..@cases.size {
    if @tag_reads_as(case, buffer, at, order) { result == case }
  }

  // What `write_case` stored always reads back, so a fallback never takes another case's place.
  claim every case in 0..@cases.size {
    if @tag_has_own_number(case, buffer, at, order) { result == case }
  }

  // With a fallback, any valid value of the tag's primitive is some case.
  claim if @fallback is not none {
    (result is not none) == @tag().layout.is_valid_at(buffer, at + @tag().offset, order)
  }

  @case_of(@read_number(buffer, at, order))
}

// Stores a case's own number in the tag, even for the fallback, and changes no other bytes.
pub fn Message.write_case(self, edit buffer: [u8], at: ByteCount, case: Int, order: ByteOrder) {
  require 0 <= case < @cases.size, holds_bytes(buffer, at, @tag().offset, @tag().layout.size)

  claim @tag_has_own_number(case, buffer, at, order)
  claim buffer.size == old buffer.size and every i, byte in buffer {
    byte == (old buffer)[i] or 0 <= i - at - @tag().offset < @tag().layout.size
  }

  start = at + @tag().offset
  encode_number(edit buffer[start..start + @tag().layout.size], @tag_value(case), order)
}

// Whether a buffer has the `size` bytes that start at `at + offset`. This subtracts from the
// buffer's size because `at + offset + size` could overflow. The first test keeps the second's
// difference from overflowing too.
fn holds_bytes(buffer: [u8], at: ByteCount, offset: ByteCount, size: ByteCount) -> Bool {
  offset <= buffer.size - at and size <= buffer.size - at - offset
}

// The unsigned number in some of a buffer's bytes, or none if the buffer ends too soon.
pub spec fn number_at(buffer: [u8], at: Int, size: Int, order: ByteOrder) -> Int? {
  if 0 <= at <= at + size <= buffer.size { number_in(buffer[at..at + size], order) } else { none }
}

// Whether the tag has this case's number, if the case has one.
pub spec fn Variant.is_tagged_as(self, case: Int, buffer: [u8], at: Int, order: ByteOrder) -> Bool {
  0 <= case < @cases.size
    and if @tag_value(case) is some(value) {
      number_at(buffer, at + @tag.offset, @tag.size, order) is some(number) and number == value
    } else {
      true
    }
}

// Whether the tag has this case's own number, which is what `write_case` stores.
pub spec fn Message.tag_has_own_number(
  self,
  case: Int,
  buffer: [u8],
  at: Int,
  order: ByteOrder,
) -> Bool {
  0 <= case < @cases.size
    and number_at(buffer, at + @tag().offset, @tag().layout.size, order) is some(number)
    and number == @numbers[case]
}

// Whether the tag has a number that reads as this case. That's only different from
// `tag_has_own_number` for a fallback, which also takes the numbers that no case has.
pub spec fn Message.tag_reads_as(self, case: Int, buffer: [u8], at: Int, order: ByteOrder) -> Bool {
  0 <= case < @cases.size
    and number_at(buffer, at + @tag().offset, @tag().layout.size, order) is some(number)
    and @reads_as(number, case)
}
