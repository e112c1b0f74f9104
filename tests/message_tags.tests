import layout { ByteOrder, Rules }
import ./samples {
  alert, command, every_rule, lay_out, message_of, ping, sized, tag_only, uint, with_fallback,
  with_unused,
}

test "a case is known by its position, and found by its name or its number" {
  message = message_of(lay_out(command()))
  expect message.case_named("read") == 2 and message.case_named("kind") is none
  expect [0, 1, 2].map(case => message.tag_value(case)) == [1, 129, 16]
  expect [1, 129, 16].map(value => message.case_of(u64(value))) == [0, 1, 2]
  expect message.case_of(each(0, 2, 128, 130, 257, u64.max_value())) is none
}

test "storing a case sets its number and no other byte, and no other number reads as a case" {
  rules = each(Rules {}, every_rule)
  order = each(ByteOrder.all)
  message = message_of(lay_out(command(), rules))
  var buffer = List.filled(32, u8(7))
  message.write_case(edit buffer, 8, 1, order)
  expect buffer == List.filled_by(32, i => u8(if i == 10 { 129 } else { 7 }))
  expect message.read_case(buffer, 8, order) == 1

  buffer[10] = each(0, 2, 255)
  expect message.read_case(buffer, 8, order) is none
}

test "a number is stored in the byte order that's asked for" {
  type = samples.Sample.message([("a", uint(1)), ("kind", uint(2)), ("b", uint(1))], "kind", [
    ("x", 258, uint(1)),
  ])

  message = message_of(lay_out(type))
  var buffer = List.filled(6, u8(9))
  message.write_case(edit buffer, 0, 0, :big_endian)
  expect buffer == [9, 9, 1, 2, 9, 9] and message.read_case(buffer, 0, :little_endian) is none
  message.write_case(edit buffer, 0, 0, :little_endian)
  expect buffer == [9, 9, 2, 1, 9, 9] and message.read_case(buffer, 0, :little_endian) == 0
}

test "a tag of any size can hold its largest number and 0" {
  size = each(1..=8)
  order = each(ByteOrder.all)
  placed = lay_out(tag_only(sized(size, 1), [u64.max_value() >> (64 - 8 * size), 0]))
  expect placed.size == size

  var buffer = List.filled(size, u8(9))
  for case, byte in [255, 0] {
    message_of(placed).write_case(edit buffer, 0, case, order)
    expect buffer == List.filled(size, u8(byte))
    expect message_of(placed).read_case(buffer, 0, order) == case
  }
}

expect message_of(lay_out(tag_only(uint(1), []))).read_case([0], 0, :little_endian) is none

test "a number stands for the case that has it, in whatever order they were declared" (
  drawn: List<u8>,
) {
  numbers = Set.of(drawn).keys().map(number => u64(number))
  message = message_of(lay_out(tag_only(uint(1), numbers)))
  for value in 0..=256 {
    expect message.case_of(u64(value)) == numbers.find(u64(value))
  }
}

test "the number that arrived can be read, until the fallback's own is stored" {
  order = each(ByteOrder.all)
  message = message_of(lay_out(with_fallback(alert(), "other")))
  other = message.case_named("other") else panic("it has that case")
  var buffer = List.filled(10, u8(77))
  expect message.read_number(buffer, 8, order) == 77
    and message.read_case(buffer, 8, order) == other

  message.write_case(edit buffer, 8, other, order)
  expect message.read_number(buffer, 8, order) == 0
}

test "a number can be read even if it stands for no case" {
  order = each(ByteOrder.all)
  limited = ping(with_unused(1, 200, 255))
  (type, byte) = each((ping(), 77), (limited, 255), (with_fallback(limited, "ping"), 255))
  message = message_of(lay_out(type))
  buffer = List.filled(9, u8(byte))
  expect message.read_number(buffer, 8, order) == u64(byte)
  expect message.read_case(buffer, 8, order) is none
}

test "a number is read from all of the tag's bytes, in the order that's asked for" {
  odd = message_of(lay_out(ping(sized(3, 1))))
  expect odd.read_number([1, 2, 3], 0, :big_endian) == 66_051
  expect odd.read_number([1, 2, 3], 0, :little_endian) == 197_121

  wide = message_of(lay_out(ping(uint(8))))
  expect wide.read_number(List.filled(8, u8(255)), 0, each(ByteOrder.all)) == u64.max_value()
}

test "a number can be read from a buffer that ends at the tag" {
  message = message_of(lay_out(command()))
  expect message.read_number([1, 2, 3, 4], 1, :little_endian) == 4
}

test "a case can be read and stored in a buffer that ends before its payload" {
  placed =
    lay_out(:message([("length", uint(2)), ("kind", uint(1))], "kind", [("wake", 9, uint(8))]))
  expect placed.size == 16

  order = each(ByteOrder.all)
  expect message_of(placed).read_case([0, 0, 9], 0, order) == 0
  var buffer: List<u8> = [7, 7, 7]
  message_of(placed).write_case(edit buffer, 0, 0, order)
  expect buffer == [7, 7, 9]
}
