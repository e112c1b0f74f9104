// Says which bytes are a valid value, and proves that one is never mistaken for another case. None
// of this is compiled.
part of layout

// Whether the buffer has a valid value at `at`. Padding may hold anything.
pub spec fn Layout.is_valid_at(self, buffer: [u8], at: Int, order: ByteOrder) -> Bool {
  match @shape {
    :primitive => if @niche is some(niche) { niche.is_avoided(buffer, at, order) } else { true }
    :record(fields) => every field in fields {
      field.layout.is_valid_at(buffer, at + field.offset, order)
    }
    :array(array) => every i in 0..array.count {
      array.item.is_valid_at(buffer, at + i * array.stride, order)
    }
    :variant(variant) => any i, case in variant.cases {
      variant.is_tagged_as(i, buffer, at, order)
        and case.layout.is_valid_at(buffer, at + case.offset, order)
    }
    // Newer firmware may send a kind that no case has, with any payload.
    :message(message) => every field in message.header {
      field.layout.is_valid_at(buffer, at + field.offset, order)
    }
  }
}

// Whether a value at `at` has none of the niche's numbers in the niche's bytes.
pub spec fn Niche.is_avoided(self, buffer: [u8], at: Int, order: ByteOrder) -> Bool {
  number_at(buffer, at + @offset, @size, order) is some(number) and not @first <= number <= @last
}

// No valid value has one of its niche's numbers.
pub proof fn niche_is_never_taken(layout: Layout, buffer: [u8], at: Int, order: ByteOrder) {
  claim if layout.is_valid_at(buffer, at, order) and layout.niche is some(niche) {
    niche.is_avoided(buffer, at, order)
  }

  match layout.shape {
    :primitive => {}
    :record(fields) => prove every field in fields {
      avoids_niche(field.layout, buffer, at + field.offset, order)
    } by {
      niche_is_never_taken(field.layout, buffer, at + field.offset, order)
    }
    :array(array) => niche_is_never_taken(array.item, buffer, at, order)
    :variant(variant) => prove every case in variant.cases {
      avoids_niche(case.layout, buffer, at + case.offset, order)
    } by {
      niche_is_never_taken(case.layout, buffer, at + case.offset, order)
    }
    :message(message) => prove every field in message.header {
      avoids_niche(field.layout, buffer, at + field.offset, order)
    } by {
      niche_is_never_taken(field.layout, buffer, at + field.offset, order)
    }
  }
}

spec fn avoids_niche(layout: Layout, buffer: [u8], at: Int, order: ByteOrder) -> Bool {
  if layout.is_valid_at(buffer, at, order) and layout.niche is some(niche) {
    niche.is_avoided(buffer, at, order)
  } else {
    true
  }
}

// A variant reads back as the case that was stored, given that case's tag, which is what
// `write_case` leaves, and any valid payload.
pub proof fn case_reads_back(
  variant: Variant,
  case: Size,
  buffer: [u8],
  at: ByteCount,
  order: ByteOrder,
) {
  require case < variant.cases.size, variant.tag.is_inside(buffer.size, at)
  require variant.is_tagged_as(case, buffer, at, order)
  require variant.cases[case].layout.is_valid_at(buffer, at + variant.cases[case].offset, order)

  claim variant.read_case(buffer, at, order) == Int(case)

  payload = variant.cases[case]
  niche_is_never_taken(payload.layout, buffer, at + payload.offset, order)
}
