// Arithmetic on sizes and offsets. Whatever might overflow returns none if it does.
part of layout

// A size or an offset.
pub type ByteCount = Int where it >= 0

pub type Count = Int where it >= 0
pub type Alignment = Int where it.is_power_of_two()

// The least multiple of `alignment` that's at least `offset`, with no upper limit.
spec fn next_multiple(offset: Int, alignment: Alignment) -> Int {
  claim offset <= result < offset + alignment and result % alignment == 0

  offset.ceil_div(alignment) * alignment
}

// The number of bytes to skip at `offset` to reach a multiple of `alignment`.
fn padding(offset: ByteCount, alignment: Alignment) -> ByteCount {
  claim offset + result == next_multiple(offset, alignment)

  excess = offset % alignment
  if excess == 0 { 0 } else { alignment - excess }
}

fn add(a: ByteCount, b: ByteCount) -> ByteCount? {
  claim if result is some(sum) { sum == a + b } else { a + b > Int.max_value() }

  try a.checked_add(b)
}

fn align_up(offset: ByteCount, alignment: Alignment) -> ByteCount? {
  add(offset, padding(offset, alignment))
}
