// How a variant's cases are told apart.
part of layout

// A variant's payloads, in the order in which they were declared, and its tag. A case is known by
// its position in `cases`.
pub type Variant { pub readonly cases: List<Field>, pub readonly tag: Tag }
  // The tag has a number for each case that needs one, and can hold them all.
  claim @tag.first + @tag.numbers_needed(@cases.size) - 1 <= @tag.last <= largest_number(@tag.size)
  // A hidden tag only uses values that its host's payload never takes.
  claim if @tag.host is some(host) {
    host < @cases.size and @cases[host].has_niche(@tag.reserved_niche())
  }
  // The tag doesn't overlap any other payload.
  claim every i, case in @cases {
    @tag.host == i or are_apart(case.offset, case.layout.size, @tag.offset, @tag.size)
  }
  // No two cases have one name.
  claim are_distinct(@cases.map(case => case.name))

// An unsigned number of `size` bytes, at `offset` in its variant. A tag of no bytes is always 0.
pub data Tag {
  offset: ByteCount,
  size: ByteCount,
  // The numbers that are reserved for the tag. Cases get them in order, starting from `first`.
  first: u64,
  last: u64,
  // If the tag is hidden, this is the case whose payload it's hidden in. That case has no number,
  // and is the one that's stored whenever the tag's bytes hold a number that isn't reserved.
  host: Size?,
} where first <= last

fn Tag.reserved_niche(self) -> Niche {
  Niche { offset: @offset, size: @size, first: @first, last: @last }
}

fn Tag.numbers_needed(self, case_count: Size) -> Int {
  if @host is none { case_count } else { case_count - 1 }
}

pub fn Variant.case_named(self, name: Str) -> Int? {
  claim is_position_named(result, @cases, name)

  position_named(@cases, name)
}

// Returns the number to store in the tag for a case, or none for the host of a hidden tag.
pub fn Variant.tag_value(self, case: Int) -> u64? {
  require 0 <= case < @cases.size

  claim (result is none) == (@tag.host is some(host) and host == case)
  claim if result is some(value) {
    value <= largest_number(@tag.size) and @case_of(value) == case
  }

  host = @tag.host else return @tag.first + u64(case)
  if case == host { return none }
  @tag.first + u64(if case < host { case } else { case - 1 })
}

// Returns the case that's stored when the tag's bytes hold this number, or none if no valid value
// has that number there.
pub fn Variant.case_of(self, value: u64) -> Int? {
  claim if result is some(case) { 0 <= case < @cases.size }

  if not @tag.first <= value <= @tag.last { return try @tag.host }
  if value - @tag.first >= @tag.numbers_needed(@cases.size) { return none }
  position = Int(value - @tag.first)
  if @tag.host is some(host) and position >= host { position + 1 } else { position }
}

// The tag's reserved numbers that no case has.
fn Variant.spare_numbers(self) -> Niche? {
  claim if result is some(niche) { @leaves_unused(niche) }
  claim value_count(result) == value_count(@tag.reserved_niche()) - @tag.numbers_needed(@cases.size)

  needed = @tag.numbers_needed(@cases.size)
  if needed > @tag.last - @tag.first { return none }
  Niche { ..@tag.reserved_niche(), first: @tag.first + u64(needed) }
}

// Whether a niche is in the tag, and has no number that stands for a case.
pub spec fn Variant.leaves_unused(self, niche: Niche) -> Bool {
  niche.offset == @tag.offset
    and niche.size == @tag.size
    and niche.first >= @tag.first + @tag.numbers_needed(@cases.size)
    and niche.last <= @tag.last
}

// A number stands for a case only if it's that case's own, or the case is the host and the number
// isn't reserved. `tag_value` claims the other direction.
pub proof fn numbers_stand_for_their_own_cases(variant: Variant, value: u64) {
  spec is_reserved = variant.tag.first <= value <= variant.tag.last

  claim if is_reserved and variant.case_of(value) is some(case) { variant.tag_value(case) == value }
  claim if not is_reserved { variant.case_of(value) == variant.tag.host }
}
