// Gives a variant's tag and payloads their offsets.
part of layout

pub type TagSize = Int where it is 0 | 1 | 2 | 4 | 8

fn tag_size_for(case_count: Size, least: TagSize) -> TagSize {
  claim result >= least and case_count - 1 <= largest_number(result)

  needed: TagSize = match case_count {
    0..=1 => 0
    2..=0x100 => 1
    0x101..=0x1_0000 => 2
    0x1_0001..=0x1_0000_0000 => 4
    else => 8
  }

  max(needed, least)
}

// Puts a tag first, and each payload at the first aligned offset after it. Returns none if the size
// overflows.
fn variant_layout(members: [Member], rules: Rules) -> Layout? {
  claim if result is some(layout) {
    layout.shape is :variant(variant) and are_placed(variant.cases, members)
  }

  tag = Tag { offset: 0, size: tag_size_for(members.size, rules.min_tag_size) }
  var cases = List<Field>(), end: ByteCount = tag.size, alignment: Alignment = max(tag.size, 1)
  for at, member in members {
    invariant are_placed(cases, members[..at]) and end >= tag.size and alignment >= tag.size
    invariant every case in cases { case.fits_in(end, alignment) and case.offset >= tag.size }

    offset = try align_up(tag.size, member.layout.alignment)
    end = max(end, try add(offset, member.layout.size))
    alignment = max(alignment, member.layout.alignment)
    cases.push(Field { name: member.name, offset, layout: member.layout })
  }

  size = try align_up(end, alignment)
  variant = Variant { cases, tag }
  niche = variant.spare_values(largest_number(tag.size))
  Layout { size, alignment, shape: Frozen.of(Shape.variant(variant)), niche }
}
