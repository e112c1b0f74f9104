// Says which bytes are a valid value, and proves that one is never mistaken for another case. None
// of this is compiled.
part of layout

// Whether the buffer has a valid value at `at`. Padding may hold anything.
pub spec fn Layout.is_valid_at(self, buffer: [u8], at: Int, order: ByteOrder) -> Bool {
  match @shape {
    :primitive => if @niche is some(niche) { niche.is_avoided(buffer, at, order) } else { true }
    :record(fields) => every field in fields {
      field.layout.is_valid_at(buffer, at + field.offset, order)
    }
    :array(array) => every i in 0..array.count {
      array.item.is_valid_at(buffer, at + i * array.stride, order)
    }
    :variant(variant) => any i, case in variant.cases {
      variant.is_tagged_as(i, buffer, at, order)
        and case.layout.is_valid_at(buffer, at + case.offset, order)
    }
    // Newer firmware may send a kind that no case has, with any payload. If there's a fallback, it
    // may send anything in the other fields too.
    :message(message) => message.fallback is not none or every field in message.header {
      field.layout.is_valid_at(buffer, at + field.offset, order)
    }
  }
}

// Whether a value at `at` has none of the niche's numbers in the niche's bytes.
pub spec fn Niche.is_avoided(self, buffer: [u8], at: Int, order: ByteOrder) -> Bool {
  number_at(buffer, at + @offset, @size, order) is some(number) and not @first <= number <= @last
}

// No valid value has one of its niche's numbers.
pub proof fn niche_is_never_taken(layout: Layout, buffer: [u8], at: Int, order: ByteOrder) {
  claim if layout.is_valid_at(buffer, at, order) and layout.niche is some(niche) {
    niche.is_avoided(buffer, at, order)
  }

  match layout.shape {
    :primitive => {}
    :record(fields) => prove every field in fields {
      avoids_niche(field.layout, buffer, at + field.offset, order)
    } by {
      niche_is_never_taken(field.layout, buffer, at + field.offset, order)
    }
    :array(array) => niche_is_never_taken(array.item, buffer, at, order)
    :variant(variant) => prove every case in variant.cases {
      avoids_niche(case.layout, buffer, at + case.offset, order)
    } by {
      niche_is_never_taken(case.layout, buffer, at + case.offset, order)
    }
    :message(message) => prove every field in message.header {
      avoids_niche(field.layout, buffer, at + field.offset, order)
    } by {
      niche_is_never_taken(field.layout, buffer, at + field.offset, order)
    }
  }
}

spec fn avoids_niche(layout: Layout, buffer: [u8], at: Int, order: ByteOrder) -> Bool {
  if layout.is_valid_at(buffer, at, order) and layout.niche is some(niche) {
    niche.is_avoided(buffer, at, order)
  } else {
    true
  }
}

// A variant reads back as the case that was stored, given that case's tag, which is what
// `write_case` leaves, and any valid payload.
pub proof fn case_reads_back(
  variant: Variant,
  case: Size,
  buffer: [u8],
  at: ByteCount,
  order: ByteOrder,
) {
  require case < variant.cases.size, holds_bytes(buffer, at, variant.tag.offset, variant.tag.size)
  require variant.is_tagged_as(case, buffer, at, order)
  require variant.cases[case].layout.is_valid_at(buffer, at + variant.cases[case].offset, order)

  claim variant.read_case(buffer, at, order) == Int(case)

  payload = variant.cases[case]
  niche_is_never_taken(payload.layout, buffer, at + payload.offset, order)
}

// However deep in a payload a message is, the variant's tag shares no byte with it if it has a
// fallback. And in the message's own tag, it only uses the primitive's unused values.
pub proof fn tag_respects_messages(variant: Variant, case: Size, path: [Step]) {
  require case < variant.cases.size

  spec payload = variant.cases[case]
  spec tag = variant.tag.reserved_niche()

  claim if payload.layout.locate(path) is some(place) and place.layout.shape is :message(message) {
    start = payload.offset + place.offset
    (message.fallback is none or are_apart(tag.offset, tag.size, start, place.layout.size))
      and tag.respects(message.tag().layout, start + message.tag().offset)
  }

  niche_respects_parts(payload.layout, path)
}

// Whether a niche misses the part that's at `at`, or has only values that the part offers.
pub spec fn Niche.respects(self, part: Layout, at: Int) -> Bool {
  are_apart(@offset, @size, at, part.size)
    or (part.niche is some(offered)
      and @offset == at + offered.offset
      and @size == offered.size
      and offered.first <= @first
      and @last <= offered.last)
}

proof fn niche_respects_parts(root: Layout, path: [Step]) {
  claim if root.niche is some(niche) and root.follow(path) is some(end) {
    niche.respects(end.layout, end.offset)
  }

  if path.last() is some(step) and root.follow(path[..path.size - 1]) is some(parent) {
    niche_respects_parts(root, path[..path.size - 1])
    niche_respects_part(parent.layout, step)
  }
}

proof fn niche_respects_part(parent: Layout, step: Step) {
  claim if parent.niche is some(niche) and parent.step(step) is some(part) {
    niche.respects(part.layout, part.offset)
  }
}
