// Gives a variant's tag and payloads their offsets.
part of layout

pub type TagSize = Int where it is 0 | 1 | 2 | 4 | 8

fn tag_size_for(case_count: Size, least: TagSize) -> TagSize {
  claim result >= least and case_count - 1 <= largest_number(result)

  // No smaller size would do. `variant_extent` calls this too, so it can't catch a wasteful one.
  claim every size: TagSize {
    if least <= size < result { case_count > pow256(size) }
  }

  needed: TagSize = match case_count {
    0..=1 => 0
    2..=0x100 => 1
    0x101..=0x1_0000 => 2
    0x1_0001..=0x1_0000_0000 => 4
    else => 8
  }

  max(needed, least)
}

// A tag that has bytes of its own, at the start of the variant.
fn own_tag(case_count: Size, least: TagSize) -> Tag {
  size = tag_size_for(case_count, least)
  Tag { offset: 0, size, first: 0, last: largest_number(size), host: none }
}

// A tag that's hidden in the only payload that takes any room, if that has enough unused values.
//
// Small payloads could also be fitted around a hidden tag. But whether they fit would depend on
// where the niche is, so reordering the host's fields could make the variant larger.
fn hidden_tag(members: [Member]) -> Tag? {
  claim if result is some(tag) {
    tag.host is some(host)
      and host_among(extents(members)) == Int(host)
      and members[host].layout.niche == tag.reserved_niche()
  } else {
    host_among(extents(members)) is none
  }

  host = try members.find_where(member => member.layout.size > 0)
  if members[host + 1..].any(member => member.layout.size > 0) { return none }
  niche = try members[host].layout.niche
  if members.size - 1 > i128(niche.last - niche.first) + 1 { return none }
  Tag { offset: niche.offset, size: niche.size, first: niche.first, last: niche.last, host }
}

// Puts each payload at the first aligned offset after the tag, or at the start if the tag is
// hidden. Returns none if the size overflows.
fn variant_layout(members: [Member], rules: Rules) -> Layout? {
  proved require have_distinct_names(members)

  spec parts = extents(members)
  spec expected = variant_extent(parts, rules.hide_tags, rules.min_tag_size)

  claim if result is some(layout) {
    layout.shape is :variant(variant) and are_placed(variant.cases, members) and layout.obeys(rules)
  }

  claim if result is some(layout) {
    layout.extent() == expected
  } else {
    expected.size > Int.max_value()
  }

  hidden = if rules.hide_tags { hidden_tag(members) } else { none }
  tag = hidden else own_tag(members.size, rules.min_tag_size)
  start: ByteCount = if tag.host is none { tag.size } else { 0 }

  var cases = List<Field>(), end = start, alignment: Alignment = max(start, 1)
  for at, member in members {
    invariant are_placed(cases, members[..at]) and end == furthest_end(parts[..at], start)
    invariant alignment == max(strictest_alignment(parts[..at]), start)
    invariant every case in cases {
      case.fits_in(end, alignment) and case.offset == next_multiple(start, case.layout.alignment)
    }

    offset = try align_up(start, member.layout.alignment)
    end = max(end, try add(offset, member.layout.size))
    alignment = max(alignment, member.layout.alignment)
    cases.push(Field { name: member.name, offset, layout: member.layout })
  }

  size = try align_up(end, alignment)
  variant = Variant { cases, tag }
  niche = variant.spare_numbers()
  Layout { size, alignment, shape: Frozen.of(Shape.variant(variant)), niche }
}

// Whether the tag comes first, is as small as it may be and numbers the cases from 0, with each
// payload right after it.
pub spec fn Variant.has_own_tag(self, min_size: TagSize) -> Bool {
  @tag.offset == 0
    and @tag.size == tag_size_for(@cases.size, min_size)
    and every i, case in @cases { @tag_value(i) == u64(i) and case.starts_after(@tag.size) }
}
