// Keeps track of values that a type never takes, where a variant could hide its tag.
part of layout

// The `size` bytes at `offset`, read as an unsigned number, are never in `first..=last` while they
// are part of a valid value.
pub data Niche { offset: ByteCount, size: ByteCount, first: u64, last: u64 } where first <= last

// The niche that has the most values, among all of a record's fields, or the first if they tie.
fn widest_niche(fields: [Field]) -> Niche? {
  proved require every field in fields { field.offset + field.layout.size <= Int.max_value() }
  claim if result is some(niche) {
    any field in fields { field.has_niche(niche) }
  }

  claim every field in fields { value_count(field.layout.niche) <= value_count(result) }

  var widest: Niche? = none
  for field in fields {
    niche = field.layout.niche else continue
    if widest is some(earlier) and earlier.last - earlier.first >= niche.last - niche.first {
      continue
    }

    widest = Niche { ..niche, offset: field.offset + niche.offset }
  }

  widest
}

// Whether a niche of the parent comes from this field.
pub spec fn Field.has_niche(self, niche: Niche) -> Bool {
  @layout.niche is some(inner)
    and niche.offset == @offset + inner.offset
    and (niche.size, niche.first, niche.last) == (inner.size, inner.first, inner.last)
}

pub spec fn is_sound_niche(size: Int, shape: Shape, niche: Niche) -> Bool {
  niche.offset + niche.size <= size and niche.last <= largest_number(niche.size) and match shape {
    :primitive => niche.offset == 0 and niche.size == size
    :record(fields) => any field in fields { field.has_niche(niche) }
    :array(array) => array.count > 0 and array.item.niche == niche
    :variant(variant) => variant.leaves_unused(niche)
    :message(message) => any field in message.header { field.has_niche(niche) }
  }
}
