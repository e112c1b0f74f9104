import layout { ByteOrder, Message, Rules }
import ./samples {
  Sample, extent, lay_out, message_of, offsets, open_report, report, sized, tag_only, uint,
  with_fallback, with_unused,
}

// The positions of a report's cases.
const ping = 0
const other = 1
const write = 2

// A message whose header is only its tag, and whose last case is its fallback.
fn ending_in_fallback(tag: Sample, numbers: [u64]) -> Message {
  message_of(lay_out(with_fallback(tag_only(tag, numbers), "{numbers.size - 1}")))
}

test "a layout says which case is the fallback, and naming one moves nothing" {
  (type, fallback) = each<(Sample, Size?)>((open_report(), 1), (report(), none))
  placed = lay_out(type)
  expect extent(placed) == (32, 8) and offsets(placed) == [0, 2, 3, 8, 8, 8]
  expect placed.locate([:case("other"), :item(19)])?.offset == 27
  expect message_of(placed).fallback == fallback
}

test "layouts that differ only in their fallbacks aren't equal" {
  expect lay_out(open_report()) != lay_out(with_fallback(report(), "ping"))
}

test "a number that no case has reads as the fallback, if it fits the tag" {
  open = message_of(lay_out(open_report()))
  expect open.case_of(1) == ping and open.case_of(129) == write
  expect open.case_of(each(0, 2, 128, 255)) == other
  expect open.case_of(256) is none
}

test "without a fallback, only a case's own number reads as it" {
  closed = message_of(lay_out(report()))
  expect closed.case_of(0) == other and closed.case_of(each(2, 128, 255)) is none
}

test "storing the fallback sets its own number and no other byte" {
  order = each(ByteOrder.all)
  message = message_of(lay_out(open_report()))
  var buffer = List.filled(40, u8(77))
  expect message.read_case(buffer, 8, order) == other

  message.write_case(edit buffer, 8, other, order)
  expect buffer == List.filled_by(40, i => u8(if i == 10 { 0 } else { 77 }))
  expect message.read_case(buffer, 8, order) == other
}

test "the byte order decides whether a number is a case's own" {
  message = ending_in_fallback(uint(2), [258, 7])
  expect message.read_case([1, 2], 0, :big_endian) == 0
  expect message.read_case([1, 2], 0, :little_endian) == 1
  expect message.case_of(65_535) == 1 and message.case_of(65_536) is none
}

test "an unused value of the tag's primitive is no case, whether it's described or known" {
  tag = with_unused(1, 200, 255)
  message = ending_in_fallback(each(tag, :known(lay_out(tag))), [1, 2])
  (number, case) = each<(u8, Int?)>((0, 1), (199, 1), (200, none), (255, none))
  expect message.case_of(number) == case
  expect message.read_case([number], 0, each(ByteOrder.all)) == case
}

test "a fallback that's the only case takes all of a u64" {
  placed = lay_out(with_fallback(tag_only(uint(8), [5]), "0"))
  number: u64 = each(0, 5, u64.max_value())
  expect placed.size == 8 and message_of(placed).case_of(number) == 0
  expect message_of(placed).read_case(number.be_bytes(), 0, :big_endian) == 0
}

test "a fallback reaches the largest number of a tag of any size, and no further" {
  size = each(1..=7)
  message = ending_in_fallback(sized(size, 1), [0])
  too_large = u64(1) << (8 * size)
  expect message.case_of(too_large - 1) == 0 and message.case_of(too_large) is none
}

test "a known layout keeps its fallback" {
  placed = lay_out(:record([("id", uint(1)), ("body", :known(lay_out(open_report())))]))
  body = placed.locate([:field("body")]) else panic("it has a body")
  expect placed.size == 40 and body.offset == 8

  var buffer = List.filled(40, u8(1))
  buffer[10] = 77
  expect message_of(body.layout).read_case(buffer, body.offset, :little_endian) == other
}

test "a number reads as the case that has it, or else as the fallback unless it's unused" (
  drawn: List<u8>,
  ends: (u8, u8),
) {
  (first, last) = (u64(min(ends.0, ends.1)), u64(max(ends.0, ends.1)))
  numbers = Set.of(drawn).keys().map(number => u64(number)).filter(n => not first <= n <= last)
  for fallback in 0..numbers.size {
    type = with_fallback(tag_only(with_unused(1, first, last), numbers), "{fallback}")
    message = message_of(lay_out(type))
    for value in 0..=256 {
      is_valid = value < 256 and not first <= value <= last
      expected: Int? = if is_valid { numbers.find(u64(value)) else fallback } else { none }
      expect message.case_of(u64(value)) == expected
    }
  }
}
