// Gives a record's fields their offsets.
part of layout

// Returns none if the size overflows.
fn record_layout(members: [Member], rules: Rules) -> Layout? {
  claim if result is some(record) { is_record_of(record, members) }

  // Reordering never makes a record larger, or makes one overflow.
  claim if result is some(record) {
    record.size == declared_size(members)
      or (rules.reorder_fields and record.size < declared_size(members))
  } else {
    declared_size(members) > Int.max_value()
  }

  in_order = List.filled_by(members.size, i => Size(i))
  declared = place_fields(members, in_order)
  if rules.reorder_fields
      and compact_order(members) is some(order)
      and place_fields(members, order) is some(compact)
      and (if declared is some(plain) { compact.size < plain.size } else { true }) {
    return compact
  }

  declared
}

// Takes the members in the given order, and puts each at the first aligned offset after the one
// before, as C does. Returns none if the size overflows.
fn place_fields(members: [Member], order: [Size]) -> Layout? {
  require order.all(i => i < members.size)
  proved require every i in 0..members.size { order.has(i) }

  spec is_declared = order.size == members.size and every at, i in order { i == at }

  claim if result is some(record) { is_record_of(record, members) }
  claim if is_declared {
    if result is some(record) {
      record.size == declared_size(members)
    } else {
      declared_size(members) > Int.max_value()
    }
  }

  var fields = members.map(member => Field { name: member.name, offset: 0, layout: member.layout })
  var end: ByteCount = 0, alignment: Alignment = 1
  for at, i in order {
    invariant are_placed(fields, members)
    invariant if is_declared {
      end == declared_end(members[..at]) and alignment == strictest_alignment(members[..at])
    }

    invariant every a in order[..at] { fields[a].fits_in(end, alignment) }
    invariant every a in order[..at] {
      every b in order[..at] {
        a == b
          or are_apart(
            fields[a].offset,
            fields[a].layout.size,
            fields[b].offset,
            fields[b].layout.size,
          )
      }
    }

    prove declared_end(members[..min(at + 1, members.size)]) <= declared_end(members) by {
      ends_grow(members, min(at + 1, members.size))
    }

    edit field = fields[i]
    field.offset = try align_up(end, field.layout.alignment)
    end = try add(field.offset, field.layout.size)
    alignment = max(alignment, field.layout.alignment)
  }

  size = try align_up(end, alignment)
  niche = widest_niche(fields)
  Layout { size, alignment, shape: Frozen.of(Shape.record(fields)), niche }
}

spec fn is_record_of(record: Layout, members: [Member]) -> Bool {
  record.shape is :record(fields) and are_placed(fields, members)
}

// The size of a record whose members keep their order, with no upper limit.
spec fn declared_size(members: [Member]) -> Int {
  next_multiple(declared_end(members), strictest_alignment(members))
}

// Where the last member ends, in declared order.
spec fn declared_end(members: [Member]) -> Int {
  claim result >= 0

  last = members.last() else return 0
  next_multiple(declared_end(members[..members.size - 1]), last.layout.alignment) + last.layout.size
}

spec fn strictest_alignment(members: [Member]) -> Alignment {
  last = members.last() else return 1
  max(strictest_alignment(members[..members.size - 1]), last.layout.alignment)
}

proof fn ends_grow(members: [Member], count: Int) {
  require 0 <= count <= members.size
  claim declared_end(members[..count]) <= declared_end(members)
}
