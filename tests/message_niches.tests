import layout { Niche }
import ./samples {
  Sample, bool, command, empty, hiding, lay_out, open_report, optional, plain_enum, report,
  tag_only, uint, variant_of, with_fallback, with_unused,
}

// An optional's size, its tag's offset and the number that means none.
fn none_in(type: Sample) -> (Int, Int, u64?) {
  placed = hiding(type)
  (placed.size, variant_of(placed).tag.offset, variant_of(placed).tag_value(0))
}

test none_in {
  optional(command())                                   => (32, 0, 0)
  optional(optional(command()))                         => (32, 0, 2)
  optional(command(flags: bool()))                      => (24, 3, 2)
  optional(command(with_unused(1, 130, 255)))           => (24, 2, 130)
  optional(optional(command(with_unused(1, 130, 255)))) => (24, 2, 131)
}

expect lay_out(optional(command())).size == 32
expect lay_out(optional(command(flags: bool()))).size == 32

test "a number isn't unused just because no case has it" {
  (size, numbers) = each<(Int, List<u64>)>(
    (1, [0, 128]),
    (1, [127, 0]),
    (1, [200]),
    (1, []),
    (8, [u64.max_value(), 0]),
    (8, []),
  )
  placed = lay_out(tag_only(uint(size), numbers))
  expect placed.size == size and placed.niche is none
}

test "a payload offers nothing, even if the tag is full" {
  full = tag_only(uint(1), List.filled_by(256, i => u64(i)), bool())
  expect lay_out(full).size == 2 and lay_out(full).niche is none
  expect hiding(optional(full)).size == 3
}

test "a tag offers just its primitive's unused values, whether it's described or known" {
  tag = each(bool(), :known(lay_out(bool())))
  expect lay_out(tag_only(tag, [0])).niche == Niche { offset: 0, size: 1, first: 2, last: 255 }
}

test "if header fields tie, the first that was declared offers its values" {
  kind: (Text, Sample) = ("kind", with_unused(1, 0, 254))
  other: (Text, Sample) = ("other", with_unused(1, 1, 255))
  cases: List<(Text, u64, Sample)> = [("last", 255, empty())]
  expect lay_out(:message([kind, other], "kind", cases)).niche
    == Niche { offset: 0, size: 1, first: 0, last: 254 }
  expect lay_out(:message([other, kind], "kind", cases)).niche
    == Niche { offset: 0, size: 1, first: 1, last: 255 }
}

test "a field of no size that ties with the tag comes first, though they have one offset" {
  cases = List.filled_by(255, i => ("{i}", u64(i), empty()))
  kind = with_unused(1, 255, 255)
  expect lay_out(:message([("never", plain_enum(0)), ("kind", kind)], "kind", cases)).niche
    == Niche { offset: 0, size: 0, first: 0, last: 0 }
}

test "a variant never hides its tag in a number that reads as a fallback" {
  open = open_report()
  expect lay_out(open).niche is none
  expect none_in(optional(each(open, :known(lay_out(open))))) == (40, 0, 0)
  expect none_in(optional(report())) == (40, 0, 0)
}

test "a tag offers its unused values as any other field does, unless there's a fallback" {
  kind = with_unused(1, 200, 255)
  closed = tag_only(kind, [1, 2])
  expect lay_out(closed).niche == Niche { offset: 0, size: 1, first: 200, last: 255 }
  expect none_in(optional(closed)) == (1, 0, 200)
  expect lay_out(with_fallback(closed, "1")).niche is none
  expect none_in(optional(with_fallback(closed, "1"))) == (2, 0, 0)

  // The flags have 55, 56 or 57 unused values, against the tag's 56.
  (first, offset, number) = each((201, 2, 200), (200, 2, 200), (199, 3, 199))
  flagged = command(kind, with_unused(1, u64(first), 255))
  expect none_in(optional(flagged)) == (24, offset, u64(number))
  expect none_in(optional(with_fallback(flagged, "ping"))) == (32, 0, 0)
}
