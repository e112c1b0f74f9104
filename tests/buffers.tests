import layout { ByteOrder, Rules, Variant }
import ./samples {
  Sample, absent, bool, hiding, lay_out, optional, plain_enum, present, record, uint, variant_of,
  with_unused,
}

fn cases_of(type: Sample) -> Variant { variant_of(hiding(type)) }

test "a tag is written in the byte order that's asked for" {
  cases = cases_of(plain_enum(300))
  var buffer: List<u8> = [9, 9, 9, 9, 9, 9]
  cases.write_case(edit buffer, 0, 0x102, :little_endian)
  cases.write_case(edit buffer, 4, 0x102, :big_endian)
  expect buffer == [2, 1, 9, 9, 1, 2]
  expect cases.read_case(buffer, 0, :little_endian) == 0x102
  expect cases.read_case(buffer, 4, :big_endian) == 0x102
  expect cases.read_case(buffer, 2, :big_endian) is none
}

test "a hidden tag is written over its niche, and a payload takes it back" {
  order = each(ByteOrder.all)
  cases = cases_of(optional(record([uint(2), bool()])))
  var buffer: List<u8> = [7, 7, 1, 7]
  cases.write_case(edit buffer, 0, 1, order)
  expect buffer == [7, 7, 1, 7] and cases.read_case(buffer, 0, order) == 1
  cases.write_case(edit buffer, 0, 0, order)
  expect buffer == [7, 7, 2, 7] and cases.read_case(buffer, 0, order) == 0
  buffer[2] = 0
  expect cases.read_case(buffer, 0, order) == 1
  buffer[2] = 3
  expect cases.read_case(buffer, 0, order) is none
}

test "every byte of a wide niche counts" {
  order = each(ByteOrder.all)
  cases = cases_of(optional(with_unused(16, 0, 0)))
  var buffer = List.filled(16, u8(0xff))
  cases.write_case(edit buffer, 0, 0, order)
  expect buffer.all(byte => byte == 0) and cases.read_case(buffer, 0, order) == 0
  buffer[each(0..16)] = 1
  expect cases.read_case(buffer, 0, order) == 1
}

test "a wide tag that's damaged in any byte stands for no case" {
  order = each(ByteOrder.all)
  cases = variant_of(lay_out(plain_enum(3), Rules { min_tag_size: 8 }))
  var buffer = List.filled(11, u8(0xff))
  cases.write_case(edit buffer, 2, 1, order)
  expect cases.read_case(buffer, 2, order) == 1
  buffer[each(2..10)] = 3
  expect cases.read_case(buffer, 2, order) is none
}

expect cases_of(plain_enum(1)).read_case([], 0, :little_endian) == 0
expect cases_of(plain_enum(0)).read_case([], 0, :little_endian) is none

test "a tag that's hidden in a type with no valid value never stands for its host" {
  never_valid = each(plain_enum(0), with_unused(1, 0, 255))
  type = optional(record([uint(1), never_valid]))
  (hidden, own) = (cases_of(type), variant_of(lay_out(type)))

  // No bytes stand for the host, so writing it can't make it the case.
  var buffer = List.filled(3, u8(each(0, 1, 255)))
  hidden.write_case(edit buffer, 0, 1, :little_endian)
  expect hidden.tag.host == 1 and hidden.read_case(buffer, 0, :little_endian) != 1
  hidden.write_case(edit buffer, 0, 0, :little_endian)
  expect hidden.read_case(buffer, 0, :little_endian) == 0

  own.write_case(edit buffer, 0, 1, :little_endian)
  expect own.read_case(buffer, 0, :little_endian) == 1
}

fn entry() -> Sample { optional(:record([("id", uint(4)), ("seen", bool())])) }

test "a zeroed buffer may read as another case once the tag is hidden" {
  (placed, size, case) = each((lay_out(entry()), 12, absent), (hiding(entry()), 8, present))
  expect placed.size == size
  expect variant_of(placed).read_case(List.filled(size, u8(0)), 0, each(ByteOrder.all)) == case
}

test "storing the host leaves the old case in place, until its payload is valid" {
  order = each(ByteOrder.all)
  cases = variant_of(hiding(entry()))
  var buffer = List.filled(8, u8(0))
  cases.write_case(edit buffer, 0, absent, order)
  cases.write_case(edit buffer, 0, present, order)
  expect buffer == [0, 0, 0, 0, 2, 0, 0, 0] and cases.read_case(buffer, 0, order) == absent
  buffer[4] = 1
  expect cases.read_case(buffer, 0, order) == present
}
