// A variant that's around a message mustn't lose it when newer firmware sends something new.
import layout { ByteOrder, Error, Layout, Niche, Rules }
import ./samples {
  Sample, absent, alert, bool, empty, hiding, lay_out, message_of, offsets, optional, ping, present,
  tag_only, uint, variant_of, with_fallback, with_unused,
}

// A buffer for an optional, in which some has been stored.
fn holding_some(placed: Layout) -> List<u8> {
  var buffer = List.filled(placed.size, u8(0))
  variant_of(placed).write_case(edit buffer, 0, present, :little_endian)
  buffer
}

test "an optional message reads as some, whatever kind arrives" {
  type = each(ping(), tag_only(uint(1), []))
  placed = hiding(optional(type))
  var buffer = holding_some(placed)
  for kind in 0..256 {
    buffer[offsets(placed)[present]] = u8(kind)
    expect variant_of(placed).read_case(buffer, 0, :little_endian) == present
  }

  expect hiding(type).size == 1 and hiding(type).niche is none
  expect placed.size == 2 and offsets(placed)[present] == 1
  expect variant_of(placed).tag.offset == 0 and variant_of(placed).tag.host is none
}

test "a second optional hides its tag in the first one's, and not in the message" {
  placed = hiding(optional(optional(each(ping(), tag_only(uint(1), [])))))
  expect placed.size == 2
  expect variant_of(placed).tag.offset == 0 and variant_of(placed).tag_value(absent) == 2
}

test "a tag is only hidden in the kinds that were called unused" {
  type = ping(with_unused(1, 200, 255))
  expect hiding(type).niche == Niche { offset: 0, size: 1, first: 200, last: 255 }

  placed = hiding(optional(type))
  expect placed.size == 1 and variant_of(placed).tag_value(absent) == 200

  kind: u8 = each(2, 199)
  expect variant_of(placed).read_case([kind], 0, :little_endian) == present
  expect message_of(hiding(type)).read_case([kind], 0, :little_endian) is none
}

test "a big-endian message isn't lost by an optional that's read in the other order" {
  type = tag_only(uint(2), [1, 2, 511])
  placed = hiding(optional(type))
  var buffer = holding_some(placed)
  message_of(hiding(type)).write_case(edit buffer, offsets(placed)[present], 1, :big_endian)
  expect variant_of(placed).read_case(buffer, 0, each(ByteOrder.all)) == present
  expect placed.size == 4 and offsets(placed)[present] == 2
}

test "a tag that's hidden in a message has to be read in the message's byte order" {
  type: Sample = :message([("kind", with_unused(2, 512, 1_023))], "kind", [("ping", 2, empty())])
  placed = hiding(optional(type))
  expect placed.size == 2
  expect variant_of(placed).read_case([0, 2], 0, :big_endian) == present
  expect variant_of(placed).read_case([0, 2], 0, :little_endian) == absent
  expect variant_of(placed).read_case([2, 1], 0, :big_endian) is none
}

fn open_alert(urgent: Sample = bool()) -> Sample { with_fallback(alert(urgent), "other") }

test "an optional message that has a fallback reads as some, whatever its header holds" {
  type = each(open_alert(), :known(lay_out(open_alert())))
  placed = hiding(optional(type))
  outer = variant_of(placed)
  start = outer.cases[present].offset
  var buffer = holding_some(placed)
  for kind in 0..256 {
    for urgent in 0..256 {
      buffer[start] = u8(kind)
      buffer[start + 1] = u8(urgent)
      expect outer.read_case(buffer, 0, :little_endian) == present
    }
  }

  expect hiding(type).size == 2 and hiding(type).niche is none
  expect placed.size == 3 and start == 1
}

test "without a fallback, a tag can be hidden in another header field" {
  placed = hiding(optional(alert()))
  expect placed.size == 2
  expect variant_of(placed).tag.offset == 1 and variant_of(placed).tag_value(absent) == 2
}

test "with a fallback, even the kinds that were called unused aren't offered" {
  type = with_fallback(ping(with_unused(1, 200, 255)), "ping")
  expect hiding(type).niche is none and hiding(optional(type)).size == 2
}

test "a message that has a fallback offers nothing through the types around it" {
  expect hiding(optional(:array(open_alert(), 2))).size == 5
  expect hiding(optional(alert(urgent: open_alert()))).size == 4
  expect hiding(optional(:variant([("only", open_alert())]))).size == 3
}

test "a tag can be hidden beside a message that has a fallback" {
  placed = hiding(optional(:record([("body", open_alert()), ("seen", bool())])))
  expect placed.size == 3
  expect variant_of(placed).tag.offset == 2 and variant_of(placed).tag_value(absent) == 2
}

test "the fields and payloads of a message that has a fallback still hide their own tags" {
  type = each(
    open_alert(urgent: optional(bool())),
    with_fallback(tag_only(uint(1), [1], optional(bool())), "0"),
  )
  expect hiding(type).size == 2 and hiding(type).niche is none
  expect hiding(optional(type)).size == 3
}

test "an optional message is refused if a tag of its own takes it over the limit" {
  type = each(ping(), open_alert())
  rules = Rules { hide_tags: true, max_size: lay_out(type).size }
  expect lay_out(optional(type), rules) fails Error { path: [], problem: :too_large }
}
