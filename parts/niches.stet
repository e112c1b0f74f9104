// Keeps track of values that a type never takes, where a variant could hide its tag.
part of layout

// The `size` bytes at `offset`, read as an unsigned number, are never in `first..=last` while they
// are part of a valid value.
pub data Niche { offset: ByteCount, size: ByteCount, first: u64, last: u64 } where first <= last

// The niche that has the most values, among all of a record's fields.
fn widest_niche(fields: [Field]) -> Niche? {
  proved require every field in fields { field.offset + field.layout.size <= Int.max_value() }
  claim if result is some(niche) {
    any field in fields { field.has_niche(niche) }
  }

  claim every field in fields { value_count(field.layout.niche) <= value_count(result) }

  var widest: Niche? = none
  for field in fields {
    niche = field.layout.niche else continue
    widest = wider(widest, Niche { ..niche, offset: field.offset + niche.offset })
  }

  widest
}

// The niche that has more values, or the earlier if they tie.
fn wider(earlier: Niche?, later: Niche?) -> Niche? {
  a = earlier else return later
  b = later else return earlier
  if a.last - a.first >= b.last - b.first { a } else { b }
}

// The niche of the header field that has the most values, where the tag's are those that read as no
// case.
fn Message.widest_niche(self) -> Niche? {
  proved require every field in @header { field.offset + field.layout.size <= Int.max_value() }
  claim if result is some(niche) {
    (@leaves_unused(niche) and niche.last <= largest_number(niche.size))
      or any field in @header { field.has_niche(niche) }
  }

  claim value_count(result) == header_spare(
    @header.map(field => field.layout.extent()),
    @tag_position,
    @numbers,
    @fallback is not none,
  )

  // A fallback takes every number but the primitive's unused ones, so the tag is like any field.
  if @fallback is not none { return widest_niche(@header) }

  tag = @tag()
  in_tag =
    longest_free_run(@numbers, tag.layout.size).map(run => Niche { ..run, offset: tag.offset })
  earlier = widest_niche(@header[..@tag_position])
  wider(wider(earlier, in_tag), widest_niche(@header[@tag_position + 1..]))
}

// The longest run of numbers that fit in `size` bytes and aren't taken, or the lowest if they tie.
fn longest_free_run(taken: [u64], size: ByteCount) -> Niche? {
  claim never panics
  claim terminates
  claim if result is some(run) {
    run.offset == 0
      and run.size == size
      and run.last <= largest_number(size)
      and are_free(taken, run.first, run.last)
  }

  // `header_spare` calls this too, so this is what says that no other run is better.
  claim every other: Unused {
    if other.first <= other.last <= largest_number(size)
        and are_free(taken, other.first, other.last) {
      is_as_good(result, other)
    }
  }

  largest = largest_number(size)
  var longest: Niche? = none, first: u64 = 0
  sorted = taken.sorted()
  for at, number in sorted {
    invariant first <= largest and first == if at == 0 { 0 } else { sorted[at - 1] + 1 }
    invariant if longest is some(run) {
      run.offset == 0
        and run.size == size
        and run.last < first
        and are_free(taken, run.first, run.last)
    }

    invariant every other: Unused {
      if other.first <= other.last
          and other.first < first
          and are_free(taken, other.first, other.last) {
        is_as_good(longest, other)
      }
    }

    if number > largest { break }
    if number > first {
      longest = wider(longest, Niche { offset: 0, size, first, last: number - 1 })
    }

    if number == largest { return longest }
    first = number + 1
  }

  wider(longest, Niche { offset: 0, size, first, last: largest })
}

// Whether a run is longer than another, or as long and no higher.
spec fn is_as_good(run: Niche?, other: Unused) -> Bool {
  run is some(found)
    and (found.last - found.first > other.last - other.first
      or (found.last - found.first == other.last - other.first and found.first <= other.first))
}

// Whether a niche of the parent comes from this field.
pub spec fn Field.has_niche(self, niche: Niche) -> Bool {
  @layout.niche is some(inner)
    and niche.offset == @offset + inner.offset
    and (niche.size, niche.first, niche.last) == (inner.size, inner.first, inner.last)
}

pub spec fn is_sound_niche(size: Int, shape: Shape, niche: Niche) -> Bool {
  niche.offset + niche.size <= size and niche.last <= largest_number(niche.size) and match shape {
    :primitive => niche.offset == 0 and niche.size == size
    :record(fields) => any field in fields { field.has_niche(niche) }
    :array(array) => array.count > 0 and array.item.niche == niche
    :variant(variant) => variant.leaves_unused(niche)
    :message(message) => message.leaves_unused(niche)
      or any field in message.header { field.has_niche(niche) }
  }
}
