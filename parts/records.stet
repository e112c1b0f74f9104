// Gives a record's fields their offsets.
part of layout

// Puts each field at the first aligned offset after the one before, as C does. Returns none if the
// size overflows.
fn record_layout(members: [Member]) -> Layout? {
  claim if result is some(record) {
    record.shape is :record(fields) and are_placed(fields, members)
  }

  var fields = List<Field>(), end: ByteCount = 0, alignment: Alignment = 1
  for at, member in members {
    invariant are_placed(fields, members[..at]) and is_sound_record(end, alignment, fields)

    offset = try align_up(end, member.layout.alignment)
    end = try add(offset, member.layout.size)
    alignment = max(alignment, member.layout.alignment)
    fields.push(Field { name: member.name, offset, layout: member.layout })
  }

  size = try align_up(end, alignment)
  niche = widest_niche(fields)
  Layout { size, alignment, shape: Frozen.of(Shape.record(fields)), niche }
}
