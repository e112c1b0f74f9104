// How a variant's cases are told apart.
part of layout

// A variant's payloads, in the order in which they were declared, and its tag. A case is known by
// its position in `cases`.
pub type Variant { pub readonly cases: List<Field>, pub readonly tag: Tag }
  // Every case's value fits in the tag.
  claim @cases.size - 1 <= largest_number(@tag.size)
  // The tag doesn't overlap a payload.
  claim every case in @cases {
    are_apart(case.offset, case.layout.size, @tag.offset, @tag.size)
  }

// An unsigned number of `size` bytes, at `offset` in its variant. A tag of no bytes is always 0.
pub data Tag { offset: ByteCount, size: ByteCount }

// The largest unsigned number of this many bytes, or the largest u64 if that's less.
fn largest_number(size: ByteCount) -> u64 {
  if size >= 8 { u64.max_value() } else { (u64(1) << (8 * size)) - 1 }
}

// Returns the number to store in the tag for a case.
pub fn Variant.tag_value(self, case: Int) -> u64 {
  require 0 <= case < @cases.size

  claim result <= largest_number(@tag.size) and @case_of(result) == case

  u64(case)
}

// Returns the case that a tag's number stands for, or none if it doesn't stand for one.
pub fn Variant.case_of(self, value: u64) -> Int? {
  if value < @cases.size { Int(value) } else { none }
}

// The numbers up to `last` that come after those of the cases.
fn Variant.spare_values(self, last: u64) -> Niche? {
  if @cases.size > last { return none }
  Niche { offset: @tag.offset, size: @tag.size, first: u64(@cases.size), last }
}

// Whether a niche is in the tag, and has no number that stands for a case.
pub spec fn Variant.leaves_unused(self, niche: Niche) -> Bool {
  niche.offset == @tag.offset and niche.size == @tag.size and niche.first >= @cases.size
}
