// Where an enclosing variant may hide its tag in a message. It mustn't lose the message when newer
// firmware sends something new, unless that's a value which the user called unused.
import layout { ByteOrder, Error, Layout, Niche, Rules }
import ./samples {
  Sample, absent, alert, bool, command, empty, hiding, lay_out, message_of, offsets, optional, ping,
  plain_enum, present, report, tag_only, uint, variant_of, with_fallback, with_unused,
}

fn kind_below_200() -> Sample { with_unused(1, 200, 255) }

fn open_alert(urgent: Sample = bool()) -> Sample { with_fallback(alert(urgent), "other") }

// An optional's size, its tag's offset and the number that means none.
fn none_in(type: Sample) -> (Int, Int, u64?) {
  placed = hiding(type)
  (placed.size, variant_of(placed).tag.offset, variant_of(placed).tag_value(0))
}

// A buffer for an optional, in which some has been stored.
fn holding_some(placed: Layout) -> List<u8> {
  var buffer = List.filled(placed.size, u8(0))
  variant_of(placed).write_case(edit buffer, 0, present, :little_endian)
  buffer
}

// Messages without a fallback.

test none_in {
  optional(report())                                    => (40, 0, 0)
  optional(command())                                   => (32, 0, 0)
  optional(optional(command()))                         => (32, 0, 2)
  optional(command(flags: bool()))                      => (24, 3, 2)
  optional(command(with_unused(1, 130, 255)))           => (24, 2, 130)
  optional(optional(command(with_unused(1, 130, 255)))) => (24, 2, 131)
}

expect lay_out(optional(command())).size == 32
expect lay_out(optional(command(flags: bool()))).size == 32

test "a number isn't unused just because no case has it" {
  (size, numbers) = each<(Int, List<u64>)>(
    (1, [0, 128]),
    (1, [127, 0]),
    (1, [200]),
    (1, []),
    (8, [u64.max_value(), 0]),
    (8, []),
  )
  placed = lay_out(tag_only(uint(size), numbers))
  expect placed.size == size and placed.niche is none
}

test "an optional message reads as some, whatever kind arrives" {
  type = each(ping(), tag_only(uint(1), []))
  placed = hiding(optional(type))
  var buffer = holding_some(placed)
  for kind in 0..256 {
    buffer[offsets(placed)[present]] = u8(kind)
    expect variant_of(placed).read_case(buffer, 0, :little_endian) == present
  }

  expect hiding(type).size == 1 and hiding(type).niche is none
  expect placed.size == 2 and offsets(placed)[present] == 1
  expect variant_of(placed).tag.offset == 0 and variant_of(placed).tag.host is none
}

test "a second optional hides its tag in the first one's, and not in the message" {
  placed = hiding(optional(optional(each(ping(), tag_only(uint(1), [])))))
  expect placed.size == 2
  expect variant_of(placed).tag.offset == 0 and variant_of(placed).tag_value(absent) == 2
}

test "a tag offers just its primitive's unused values, whether it's described or known" {
  tag = each(bool(), :known(lay_out(bool())))
  expect lay_out(tag_only(tag, [0])).niche == Niche { offset: 0, size: 1, first: 2, last: 255 }
}

test "a tag is only hidden in the kinds that were called unused" {
  type = each(ping(kind_below_200()), tag_only(kind_below_200(), [1, 2]))
  placed = each(lay_out(type), hiding(type))
  expect placed.niche == Niche { offset: 0, size: 1, first: 200, last: 255 }
  expect none_in(optional(type)) == (1, 0, 200)
}

test "a kind that's neither listed nor unused reads as some, though the tag is hidden" {
  type = ping(kind_below_200())
  kind: u8 = each(2, 199)
  expect variant_of(hiding(optional(type))).read_case([kind], 0, :little_endian) == present
  expect message_of(hiding(type)).read_case([kind], 0, :little_endian) is none
}

test "without a fallback, a tag can be hidden in another header field" {
  placed = hiding(optional(alert()))
  expect placed.size == 2
  expect variant_of(placed).tag.offset == 1 and variant_of(placed).tag_value(absent) == 2
}

test "the header field that has the most unused values offers them, whether or not it's the tag" {
  // The flags have 55, 56 or 57 unused values, against the tag's 56.
  (first, offset, number) = each((201, 2, 200), (200, 2, 200), (199, 3, 199))
  flagged = command(kind_below_200(), with_unused(1, u64(first), 255))
  expect none_in(optional(flagged)) == (24, offset, u64(number))
  expect none_in(optional(with_fallback(flagged, "ping"))) == (32, 0, 0)
}

test "if header fields tie, the first that was declared offers its values" {
  kind: (Text, Sample) = ("kind", with_unused(1, 0, 254))
  other: (Text, Sample) = ("other", with_unused(1, 1, 255))
  cases: List<(Text, u64, Sample)> = [("last", 255, empty())]
  expect lay_out(:message([kind, other], "kind", cases)).niche
    == Niche { offset: 0, size: 1, first: 0, last: 254 }
  expect lay_out(:message([other, kind], "kind", cases)).niche
    == Niche { offset: 0, size: 1, first: 1, last: 255 }
}

test "a field of no size that ties with the tag comes first, though they have one offset" {
  kind = with_unused(1, 255, 255)
  expect lay_out(:message([("never", plain_enum(0)), ("kind", kind)], "kind", [])).niche
    == Niche { offset: 0, size: 0, first: 0, last: 0 }
}

test "a payload offers nothing, even if the header has nothing to offer" {
  type = tag_only(uint(1), [0], bool())
  expect lay_out(type).size == 2 and lay_out(type).niche is none
  expect hiding(optional(type)).size == 3
}

test "a big-endian message isn't lost by an optional that's read in the other order" {
  type = tag_only(uint(2), [1, 2, 511])
  placed = hiding(optional(type))
  var buffer = holding_some(placed)
  message_of(hiding(type)).write_case(edit buffer, offsets(placed)[present], 1, :big_endian)
  expect variant_of(placed).read_case(buffer, 0, each(ByteOrder.all)) == present
  expect placed.size == 4 and offsets(placed)[present] == 2
}

test "a tag that's hidden in a message has to be read in the message's byte order" {
  type: Sample = :message([("kind", with_unused(2, 512, 1_023))], "kind", [("ping", 2, empty())])
  placed = hiding(optional(type))
  expect placed.size == 2
  expect variant_of(placed).read_case([0, 2], 0, :big_endian) == present
  expect variant_of(placed).read_case([0, 2], 0, :little_endian) == absent
  expect variant_of(placed).read_case([2, 1], 0, :big_endian) is none
}

test "an optional message is refused if a tag of its own takes it over the limit" {
  type = each(ping(), open_alert())
  rules = Rules { hide_tags: true, max_size: lay_out(type).size }
  expect lay_out(optional(type), rules) fails Error { path: [], problem: :too_large }
}

// Messages with a fallback.

test "an optional message that has a fallback reads as some, whatever its header holds" {
  type = each(open_alert(), :known(lay_out(open_alert())))
  placed = hiding(optional(type))
  outer = variant_of(placed)
  start = outer.cases[present].offset
  var buffer = holding_some(placed)
  for kind in 0..256 {
    for urgent in 0..256 {
      buffer[start] = u8(kind)
      buffer[start + 1] = u8(urgent)
      expect outer.read_case(buffer, 0, :little_endian) == present
    }
  }

  expect hiding(type).size == 2 and hiding(type).niche is none
  expect placed.size == 3 and start == 1
}

test "with a fallback, even the kinds that were called unused aren't offered" {
  type = each(
    with_fallback(ping(kind_below_200()), "ping"),
    with_fallback(tag_only(kind_below_200(), [1, 2]), "1"),
  )

  expect each(lay_out(type), hiding(type)).niche is none
  expect none_in(optional(type)) == (2, 0, 0)
}

test "naming a fallback gives an optional a tag of its own, even if the message is a known layout" {
  expect none_in(optional(report(kind_below_200()))) == (32, 2, 200)

  open = with_fallback(report(each(kind_below_200(), uint(1))), "other")
  expect lay_out(open).niche is none
  expect none_in(optional(each(open, :known(lay_out(open))))) == (40, 0, 0)
}

test "an enclosing variant keeps a message, even if its number is unused and reads as no case" {
  type = with_fallback(tag_only(with_unused(1, 100, 109), [1, 2]), "1")
  outer = variant_of(hiding(optional(type)))
  inner = message_of(outer.cases[1].layout)
  for byte in 0..256 {
    var buffer = List.filled(2, u8(byte))
    outer.write_case(edit buffer, 0, 1, :little_endian)
    expect outer.read_case(buffer, 0, :little_endian) == 1
    expect (inner.read_case(buffer, 1, :little_endian) is none) == (100 <= byte <= 109)
  }
}

test "a message that has a fallback offers nothing through the types around it" {
  expect hiding(optional(:array(open_alert(), 2))).size == 5
  expect hiding(optional(alert(urgent: open_alert()))).size == 4
  expect hiding(optional(:variant([("only", open_alert())]))).size == 3
}

test "a tag can be hidden beside a message that has a fallback" {
  placed = hiding(optional(:record([("body", open_alert()), ("seen", bool())])))
  expect placed.size == 3
  expect variant_of(placed).tag.offset == 2 and variant_of(placed).tag_value(absent) == 2
}

test "the fields and payloads of a message that has a fallback still hide their own tags" {
  type = each(
    open_alert(urgent: optional(bool())),
    with_fallback(tag_only(uint(1), [1], optional(bool())), "0"),
  )
  expect hiding(type).size == 2 and hiding(type).niche is none
  expect hiding(optional(type)).size == 3
}
