// A variant that's around a message mustn't lose it when newer firmware sends something new.
import layout { ByteOrder, Layout, Niche }
import ./samples {
  hiding, message_of, offsets, optional, ping, tag_only, uint, variant_of, with_unused,
}

// The positions of an optional's cases.
const absent = 0
const present = 1

// A buffer for an optional, in which some has been stored.
fn holding_some(placed: Layout) -> List<u8> {
  var buffer = List.filled(placed.size, u8(0))
  variant_of(placed).write_case(edit buffer, 0, present, :little_endian)
  buffer
}

test "an optional message reads as some, whatever kind arrives" {
  type = each(ping(), tag_only(uint(1), []))
  placed = hiding(optional(type))
  var buffer = holding_some(placed)
  for kind in 0..256 {
    buffer[offsets(placed)[present]] = u8(kind)
    expect variant_of(placed).read_case(buffer, 0, :little_endian) == present
  }

  expect hiding(type).size == 1 and hiding(type).niche is none
  expect placed.size == 2 and offsets(placed)[present] == 1
  expect variant_of(placed).tag.offset == 0 and variant_of(placed).tag.host is none
}

test "a second optional hides its tag in the first one's, and not in the message" {
  placed = hiding(optional(optional(each(ping(), tag_only(uint(1), [])))))
  expect placed.size == 2
  expect variant_of(placed).tag.offset == 0 and variant_of(placed).tag_value(absent) == 2
}

test "a tag is only hidden in the kinds that were called unused" {
  type = ping(with_unused(1, 200, 255))
  expect hiding(type).niche == Niche { offset: 0, size: 1, first: 200, last: 255 }

  placed = hiding(optional(type))
  expect placed.size == 1 and variant_of(placed).tag_value(absent) == 200

  kind: u8 = each(2, 199)
  expect variant_of(placed).read_case([kind], 0, :little_endian) == present
  expect message_of(hiding(type)).read_case([kind], 0, :little_endian) is none
}

test "a big-endian message isn't lost by an optional that's read in the other order" {
  type = tag_only(uint(2), [1, 2, 511])
  placed = hiding(optional(type))
  var buffer = holding_some(placed)
  message_of(hiding(type)).write_case(edit buffer, offsets(placed)[present], 1, :big_endian)
  expect variant_of(placed).read_case(buffer, 0, each(ByteOrder.all)) == present
  expect placed.size == 4 and offsets(placed)[present] == 2
}
