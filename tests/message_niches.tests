import layout { Niche }
import ./samples {
  Sample, bool, command, empty, hiding, lay_out, optional, plain_enum, report, tag_only, uint,
  variant_of, with_fallback, with_unused,
}

const most = u64.max_value()

// An optional's size, its tag's offset and the number that means none.
fn none_in(type: Sample) -> (Int, Int, u64?) {
  placed = hiding(type)
  (placed.size, variant_of(placed).tag.offset, variant_of(placed).tag_value(0))
}

test none_in {
  optional(command())              => (24, 2, 130)
  optional(optional(command()))    => (24, 2, 131)
  optional(command(flags: bool())) => (24, 3, 2)
}

expect lay_out(optional(command())).size == 32

// The message's size, and the numbers that it offers.
fn offer(tag_size: Int, numbers: [u64]) -> (Int, (u64, u64)?) {
  placed = lay_out(tag_only(uint(tag_size), numbers))
  (placed.size, placed.niche.map(niche => (niche.first, niche.last)))
}

test "a tag offers its longest run of free numbers, or the lowest if they tie" {
  expect offer(1, [0, 128]) == (1, (1, 127))
  expect offer(1, [127, 0]) == (1, (128, 255))
  expect offer(1, [200]) == (1, (0, 199))
  expect offer(1, []) == (1, (0, 255))
  expect offer(8, [most, 0]) == (8, (1, most - 1))
  expect offer(8, []) == (8, (0, most))
}

test "a payload offers nothing, even if the tag is full" {
  full = tag_only(uint(1), List.filled_by(256, i => u64(i)), bool())
  expect lay_out(full).size == 2 and lay_out(full).niche is none
  expect hiding(optional(full)).size == 3
}

test "a tag offers numbers that no case has, whether or not its primitive could take them" {
  expect lay_out(tag_only(bool(), [0])).niche == Niche { offset: 0, size: 1, first: 1, last: 255 }
}

test "if header fields tie, the first that was declared offers its values" {
  kind: (Text, Sample) = ("kind", uint(1))
  other: (Text, Sample) = ("other", with_unused(1, 1, 255))
  cases: List<(Text, u64, Sample)> = [("last", 255, empty())]
  expect lay_out(:message([kind, other], "kind", cases)).niche
    == Niche { offset: 0, size: 1, first: 0, last: 254 }
  expect lay_out(:message([other, kind], "kind", cases)).niche
    == Niche { offset: 0, size: 1, first: 1, last: 255 }
}

test "a field of no size that ties with the tag comes first, though they have one offset" {
  cases = List.filled_by(255, i => ("{i}", u64(i), empty()))
  expect lay_out(:message([("never", plain_enum(0)), ("kind", uint(1))], "kind", cases)).niche
    == Niche { offset: 0, size: 0, first: 0, last: 0 }
}

test "a variant never hides its tag in a number that reads as a fallback" {
  open = with_fallback(report(), "other")
  expect lay_out(open).niche is none
  expect none_in(optional(each(open, :known(lay_out(open))))) == (40, 0, 0)
  expect none_in(optional(report())) == (32, 2, 2)
}

test "with a fallback, a tag offers its primitive's unused values, as any other field does" {
  kind = with_unused(1, 200, 255)
  open = with_fallback(tag_only(kind, [1, 2]), "1")
  expect lay_out(open).niche == Niche { offset: 0, size: 1, first: 200, last: 255 }
  expect none_in(optional(open)) == (1, 0, 200)

  // The flags have 55, 56 or 57 unused values, against the tag's 56.
  (first, offset, number) = each((201, 2, 200), (200, 2, 200), (199, 3, 199))
  flagged = with_fallback(command(kind, with_unused(1, u64(first), 255)), "ping")
  expect none_in(optional(flagged)) == (24, offset, u64(number))
}
