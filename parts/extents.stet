// Says how large a whole type is in declared order, and proves that shrinking a part can't make the
// type around it grow. None of this is compiled.
part of layout

// All that a parent's size depends on. `spare` is the number of values in the niche.
pub spec data Extent { size: Int, alignment: Alignment, spare: Int }

pub spec fn Layout.extent(self) -> Extent {
  Extent { size: @size, alignment: @alignment, spare: value_count(@niche) }
}

pub spec fn value_count(niche: Niche?) -> Int {
  if niche is some(found) { found.last - found.first + 1 } else { 0 }
}

spec fn extents(members: [Member]) -> [Extent] { members.map(member => member.layout.extent()) }

// Reordering may lower a size, though never to 0, and changes nothing else.
pub spec fn Extent.shrinks(self, declared: Extent, rules: Rules) -> Bool {
  @alignment == declared.alignment
    and @spare == declared.spare
    and @size >= 0
    and (@size == declared.size or (rules.reorder_fields and 0 < @size < declared.size))
}

spec fn all_shrink(parts: [Extent], declared: [Extent], rules: Rules) -> Bool {
  parts.size == declared.size and every i, part in parts { part.shrinks(declared[i], rules) }
}

// The extent of a type whose records all keep their order, with no upper limit.
pub spec fn declared_extent<P: Owned, E>(
  type: Type<P>,
  describe: fn(P) -> Primitive fails E,
  rules: Rules,
) -> Extent {
  match type {
    :known(known) => known.extent()
    :primitive(name) => if describe(name) returns primitive {
      primitive_extent(primitive)
    } else {
      record_extent([])
    }
    :array(item, count) => array_extent(declared_extent(item, describe, rules), count)
    :record(types) => record_extent(declared_extents(types, describe, rules))
    :variant(types) =>
      variant_extent(declared_extents(types, describe, rules), rules.hide_tags, rules.min_tag_size)
    :message(fields, _, cases) | :message_with_fallback(fields, _, cases, _) => message_extent(
      declared_extents(fields, describe, rules),
      declared_payloads(cases, describe, rules),
      type is :message_with_fallback(_, _, _, _),
    )
  }
}

pub spec fn declared_extents<P: Owned, E>(
  types: [(Text, Type<P>)],
  describe: fn(P) -> Primitive fails E,
  rules: Rules,
) -> [Extent] {
  types.map(member => declared_extent(member.1, describe, rules))
}

pub spec fn declared_payloads<P: Owned, E>(
  cases: [(Text, u64, Type<P>)],
  describe: fn(P) -> Primitive fails E,
  rules: Rules,
) -> [Extent] {
  cases.map(case => declared_extent(case.2, describe, rules))
}

pub spec fn primitive_extent(primitive: Primitive) -> Extent {
  Extent {
    size: primitive.size,
    alignment: if primitive.alignment.is_power_of_two() { primitive.alignment } else { 1 },
    spare: if primitive.unused is some(unused) { unused.last - unused.first + 1 } else { 0 },
  }
}

pub spec fn array_extent(item: Extent, count: Int) -> Extent {
  Extent {
    size: count * next_multiple(item.size, item.alignment),
    alignment: item.alignment,
    spare: if count > 0 { item.spare } else { 0 },
  }
}

pub spec fn record_extent(fields: [Extent]) -> Extent {
  alignment = strictest_alignment(fields)
  Extent {
    size: next_multiple(declared_end(fields), alignment),
    alignment,
    spare: most_spare(fields),
  }
}

pub spec fn variant_extent(cases: [Extent], hide_tags: Bool, min_tag_size: TagSize) -> Extent {
  if hide_tags and host_among(cases) is some(host) {
    after_tag(cases, 0, cases[host].spare - (cases.size - 1))
  } else {
    tag_size = tag_size_for(Size(min(cases.size, 1 << 48)), min_tag_size)
    after_tag(cases, tag_size, pow256(tag_size) - cases.size)
  }
}

pub spec fn message_extent(header: [Extent], cases: [Extent], has_fallback: Bool) -> Extent {
  start = next_multiple(declared_end(header), strictest_alignment(cases))
  alignment: Alignment = max(strictest_alignment(header), strictest_alignment(cases))
  Extent {
    size: next_multiple(start + furthest_end(cases, 0), alignment),
    alignment,
    spare: if has_fallback { 0 } else { most_spare(header) },
  }
}

// The only case that takes any room, if it has a spare value for each of the others.
pub spec fn host_among(cases: [Extent]) -> Int? {
  host = try cases.find_where(case => case.size > 0)
  is_alone = every i in host + 1..cases.size { cases[i].size <= 0 }
  if is_alone and cases[host].spare >= max(cases.size - 1, 1) { host } else { none }
}

pub spec fn after_tag(cases: [Extent], start: TagSize, spare: Int) -> Extent {
  alignment: Alignment = max(strictest_alignment(cases), start)
  Extent { size: next_multiple(furthest_end(cases, start), alignment), alignment, spare }
}

// Where the last field ends, in declared order.
pub spec fn declared_end(fields: [Extent]) -> Int {
  last = fields.last() else return 0
  next_multiple(declared_end(fields[..fields.size - 1]), last.alignment) + last.size
}

pub spec fn furthest_end(cases: [Extent], start: Int) -> Int {
  claim result >= start
  claim every case in cases { next_multiple(start, case.alignment) + case.size <= result }

  last = cases.last() else return start
  max(
    furthest_end(cases[..cases.size - 1], start),
    next_multiple(start, last.alignment) + last.size,
  )
}

pub spec fn strictest_alignment(parts: [Extent]) -> Alignment {
  claim every part in parts { part.alignment <= result }
  claim result == 1 or any part in parts { part.alignment == result }

  last = parts.last() else return 1
  max(strictest_alignment(parts[..parts.size - 1]), last.alignment)
}

pub spec fn most_spare(fields: [Extent]) -> Int {
  claim result >= 0 and every field in fields { field.spare <= result }
  claim result == 0 or any field in fields { field.spare == result }

  last = fields.last() else return 0
  max(most_spare(fields[..fields.size - 1]), last.spare)
}

proof fn rounding_keeps_order(a: Int, b: Int, alignment: Alignment) {
  require 0 <= a <= b
  claim next_multiple(a, alignment) <= next_multiple(b, alignment)
  claim (next_multiple(a, alignment) == 0) == (a == 0)
}

proof fn ends_grow(fields: [Extent], count: Int) {
  require 0 <= count <= fields.size, every field in fields { field.size >= 0 }
  claim 0 <= declared_end(fields[..count]) <= declared_end(fields)
}

proof fn only_empty_fields_end_at_0(fields: [Extent]) {
  require every field in fields { field.size >= 0 }
  claim declared_end(fields) >= 0
  claim (declared_end(fields) == 0) == every field in fields { field.size == 0 }

  if fields.size > 0 { only_empty_fields_end_at_0(fields[..fields.size - 1]) }
}

proof fn array_shrinks(item: Extent, declared: Extent, count: Int, rules: Rules) {
  require item.shrinks(declared, rules), count >= 0
  claim array_extent(item, count).shrinks(array_extent(declared, count), rules)

  rounding_keeps_order(item.size, declared.size, item.alignment)
}

proof fn parts_shrink(parts: [Extent], declared: [Extent], start: Int, rules: Rules) {
  require all_shrink(parts, declared, rules), start >= 0
  claim strictest_alignment(parts) == strictest_alignment(declared)
    and most_spare(parts) == most_spare(declared)
  claim 0 <= declared_end(parts) <= declared_end(declared)
  claim declared_end(parts) == declared_end(declared)
    or (rules.reorder_fields and declared_end(parts) > 0)
  claim furthest_end(parts, start) <= furthest_end(declared, start)
  claim furthest_end(parts, start) == furthest_end(declared, start)
    or (rules.reorder_fields and furthest_end(parts, start) > 0)

  if parts.last() is some(last) {
    n = parts.size - 1
    parts_shrink(parts[..n], declared[..n], start, rules)
    rounding_keeps_order(declared_end(parts[..n]), declared_end(declared[..n]), last.alignment)
  }
}

proof fn record_shrinks(fields: [Extent], declared: [Extent], rules: Rules) {
  require all_shrink(fields, declared, rules)
  claim record_extent(fields).shrinks(record_extent(declared), rules)

  parts_shrink(fields, declared, 0, rules)
  rounding_keeps_order(declared_end(fields), declared_end(declared), strictest_alignment(fields))
}

proof fn after_tag_shrinks(
  cases: [Extent],
  declared: [Extent],
  start: TagSize,
  spare: Int,
  rules: Rules,
) {
  require all_shrink(cases, declared, rules)
  claim after_tag(cases, start, spare).shrinks(after_tag(declared, start, spare), rules)

  parts_shrink(cases, declared, start, rules)
  rounding_keeps_order(
    furthest_end(cases, start),
    furthest_end(declared, start),
    after_tag(cases, start, spare).alignment,
  )
}

proof fn variant_shrinks(cases: [Extent], declared: [Extent], rules: Rules) {
  require all_shrink(cases, declared, rules)
  claim variant_extent(cases, rules.hide_tags, rules.min_tag_size)
    .shrinks(variant_extent(declared, rules.hide_tags, rules.min_tag_size), rules)

  prove host_among(cases) == host_among(declared)

  if rules.hide_tags and host_among(cases) is some(host) {
    after_tag_shrinks(cases, declared, 0, cases[host].spare - (cases.size - 1), rules)
  } else {
    // Both versions have a tag of their own, and it has the same size in each.
    tag_size = tag_size_for(Size(min(cases.size, 1 << 48)), rules.min_tag_size)
    after_tag_shrinks(cases, declared, tag_size, pow256(tag_size) - cases.size, rules)
  }
}

// A message overflows whenever its header would as a record.
proof fn header_is_no_larger(header: [Extent], cases: [Extent], has_fallback: Bool) {
  require every field in header { field.size >= 0 }

  spec whole = message_extent(header, cases, has_fallback)

  claim record_extent(header).size <= whole.size

  only_empty_fields_end_at_0(header)
  divides_stricter(strictest_alignment(header), whole.alignment)
  prove whole.size % strictest_alignment(header) == 0
  rounding_keeps_order(declared_end(header), whole.size, strictest_alignment(header))
}

proof fn message_shrinks(
  header: [Extent],
  declared_header: [Extent],
  cases: [Extent],
  declared_cases: [Extent],
  has_fallback: Bool,
  rules: Rules,
) {
  require all_shrink(header, declared_header, rules), all_shrink(cases, declared_cases, rules)
  claim message_extent(header, cases, has_fallback)
    .shrinks(message_extent(declared_header, declared_cases, has_fallback), rules)

  parts_shrink(header, declared_header, 0, rules)
  parts_shrink(cases, declared_cases, 0, rules)

  // The payloads start no later, so the whole message ends no later.
  spec strictest = strictest_alignment(cases)
  rounding_keeps_order(declared_end(header), declared_end(declared_header), strictest)
  rounding_keeps_order(
    next_multiple(declared_end(header), strictest) + furthest_end(cases, 0),
    next_multiple(declared_end(declared_header), strictest) + furthest_end(declared_cases, 0),
    message_extent(header, cases, has_fallback).alignment,
  )
}
