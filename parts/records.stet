// Gives a record's fields their offsets.
part of layout

// Returns none if the size overflows.
fn record_layout(members: [Member], rules: Rules) -> Layout? {
  proved require have_distinct_names(members)

  spec in_order = record_extent(extents(members))

  claim if result is some(record) { is_record_of(record, members) and record.obeys(rules) }

  // Reordering never makes a record larger, or makes one overflow.
  claim if result is some(record) {
    record.extent().shrinks(in_order, rules)
  } else {
    in_order.size > Int.max_value()
  }

  proof only_empty_fields_end_at_0(extents(members))
  declared = place_fields(members, List.filled_by(members.size, i => Size(i)))
  if rules.reorder_fields
      and compact_order(members) is some(order)
      and place_fields(members, order) is some(compact)
      and (if declared is some(plain) { compact.size < plain.size } else { true }) {
    return compact
  }

  declared
}

// Takes the members in the given order, and puts each at the first aligned offset after the one
// before, as C does. Returns none if the size overflows.
fn place_fields(members: [Member], order: [Size]) -> Layout? {
  require order.all(i => i < members.size)
  proved require every i in 0..members.size { order.has(i) }
  proved require have_distinct_names(members)

  spec is_declared = order.size == members.size and every at, i in order { i == at }
  spec parts = extents(members)

  claim if result is some(record) {
    is_record_of(record, members)
      and record.alignment == strictest_alignment(parts)
      and value_count(record.niche) == most_spare(parts)
  }

  claim if is_declared {
    if result is some(record) {
      record.size == record_extent(parts).size
    } else {
      record_extent(parts).size > Int.max_value()
    }
  }

  claim if is_declared and result is some(record) and record.shape is :record(placed) {
    are_in_declared_order(placed)
  }

  var fields = members.map(member => Field { name: member.name, offset: 0, layout: member.layout })
  var end: ByteCount = 0, alignment: Alignment = 1
  for at, i in order {
    invariant are_placed(fields, members) and alignment <= strictest_alignment(parts)
    invariant if is_declared {
      end == declared_end(parts[..at]) and alignment == strictest_alignment(parts[..at])
    }

    invariant if is_declared {
      end == end_before(fields, at)
        and every a in 0..at { fields[a].starts_after(end_before(fields, a)) }
    }

    invariant every a in order[..at] { fields[a].fits_in(end, alignment) }
    invariant every a in order[..at] {
      every b in order[..at] { a == b or fields[a].is_apart_from(fields[b]) }
    }

    proof ends_grow(parts, min(at + 1, members.size))
    edit field = fields[i]
    field.offset = try align_up(end, field.layout.alignment)
    end = try add(field.offset, field.layout.size)
    alignment = max(alignment, field.layout.alignment)
  }

  size = try align_up(end, alignment)
  niche = widest_niche(fields)
  Layout { size, alignment, shape: Frozen.of(Shape.record(fields)), niche }
}

spec fn is_record_of(record: Layout, members: [Member]) -> Bool {
  record.shape is :record(fields) and are_placed(fields, members)
}

// Whether each field is at the first aligned offset after the one that was declared before it.
pub spec fn are_in_declared_order(fields: [Field]) -> Bool {
  every i, field in fields { field.starts_after(end_before(fields, i)) }
}

pub spec fn end_before(fields: [Field], position: Int) -> Int {
  if 0 < position <= fields.size {
    fields[position - 1].offset + fields[position - 1].layout.size
  } else {
    0
  }
}

proof fn ends_as_declared(fields: [Field], parts: [Extent], count: Int) {
  require are_in_declared_order(fields), 0 <= count <= fields.size == parts.size
  require every i, field in fields { field.layout.extent() == parts[i] }
  claim end_before(fields, count) == declared_end(parts[..count])
  claim every i in 0..count {
    fields[i].offset + fields[i].layout.size <= end_before(fields, count)
  }

  if count > 0 { ends_as_declared(fields, parts, count - 1) }
}
