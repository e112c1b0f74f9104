// A slow, plain version of `layout.of`, written from README.md and NOTES.md. It shares no code with
// the package, and works in i128s so that it can see a size overflow.
import layout { Error, Layout, Primitive, Problem, Rules }
import ./samples { Sample }

// Everything that a caller can read from a layout. An array has one part, whose offset is that of
// its second item.
pub data Plan {
  size: i128,
  alignment: i128,
  parts: List<Part> = [],
  niche: Numbers? = none,
  tag: Numbers? = none,
  host: Int? = none,
}

pub data Part { name: Text, offset: i128, plan: Plan }
pub data Numbers { offset: i128, size: i128, first: i128, count: i128 }

pub fn plan(type: Sample, rules: Rules) -> Plan {
  whole = match type {
    :known(known) => plan_of(known)
    :primitive(primitive) => plan_primitive(primitive)
    :record(members) => plan_record(plan_members(members, rules), rules)
    :variant(members) => plan_variant(plan_members(members, rules), rules)
    :array(item, count) => {
      if count < 0 { fail refusal(:negative_count(count)) }
      plan_array(plan(item, rules), count)
    }
  }

  if whole.size > rules.max_size { fail refusal(:too_large) }
  whole
}

fn plan_primitive(primitive: Primitive) -> Plan {
  Primitive { size, alignment, unused } = primitive
  if size < 0 { fail refusal(:negative_size(size)) }
  if not List.filled_by(63, bit => 1 << bit).has(alignment) {
    fail refusal(:invalid_alignment(alignment))
  }

  range = unused else return Plan { size, alignment }
  if range.first > range.last or range.last >= numbers_in(size) {
    fail refusal(:invalid_unused(range))
  }

  Plan { size, alignment, niche: numbers(0, size, range.first, range.last) }
}

fn plan_array(item: Plan, count: Int) -> Plan {
  stride = round_up(item.size, item.alignment)
  if stride > Int.max_value() { fail refusal(:too_large) }
  Plan {
    size: stride * count,
    alignment: item.alignment,
    parts: [Part { name: "{count} items", offset: stride, plan: item }],
    niche: if count == 0 { none } else { item.niche },
  }
}

fn plan_members(members: [(Text, Sample)], rules: Rules) -> List<Part> {
  var parts = List<Part>()
  for (name, type) in members {
    if parts.any(part => part.name == name) { fail refusal(:duplicate_name(name)) }
    inner = plan(type, rules) catch error { fail Error { ..error, path: [name] + error.path } }
    parts.push(Part { name, offset: 0, plan: inner })
  }

  parts
}

fn plan_record(fields: List<Part>, rules: Rules) -> Plan {
  declared = pack(fields, reorder: false)
  reordered = pack(fields, reorder: true)
  if rules.reorder_fields and reordered.size < declared.size { reordered } else { declared }
}

fn pack(take fields: List<Part>, reorder: Bool) -> Plan {
  var waiting = List.filled_by(fields.size, i => i), end: i128 = 0
  while not waiting.is_empty() {
    if reorder {
      waiting.sort_by(i => (round_up(end, fields[i].plan.alignment), -fields[i].plan.alignment, i))
    }

    edit field = fields[waiting.remove(0)]
    field.offset = round_up(end, field.plan.alignment)
    end = field.offset + field.plan.size
  }

  niches = fields.filter_map(field => field.plan.niche.map(niche => Numbers {
    ..niche,
    offset: field.offset + niche.offset,
  }))

  Plan { ..enclose(fields, 0), niche: niches.sorted_by(niche => -niche.count).first() }
}

fn plan_variant(cases: List<Part>, rules: Rules) -> Plan {
  if rules.hide_tags and cases.count(case => case.plan.size > 0) == 1 {
    for host, case in cases {
      if case.plan.size > 0 and case.plan.niche is some(tag) and tag.count >= cases.size - 1 {
        return Plan { ..enclose(cases, 0), niche: left_after(tag, cases.size - 1), tag, host }
      }
    }
  }

  size =
    [0, 1, 2, 4].first_where(n => n >= rules.min_tag_size and numbers_in(n) >= cases.size) else 8
  tag = Numbers { offset: 0, size, first: 0, count: numbers_in(size) }
  placed = cases.map(case => Part { ..case, offset: round_up(size, case.plan.alignment) })
  Plan { ..enclose(placed, size), niche: left_after(tag, cases.size), tag }
}

// The smallest type that holds these parts, and a tag of this size at its start.
fn enclose(parts: [Part], tag_size: i128) -> Plan {
  var end = tag_size, alignment = max(tag_size, 1)
  for part in parts {
    end = max(end, part.offset + part.plan.size)
    alignment = max(alignment, part.plan.alignment)
  }

  Plan { size: round_up(end, alignment), alignment, parts: copy parts }
}

fn left_after(tag: Numbers, used: Int) -> Numbers? {
  if tag.count == used { return none }
  Numbers { ..tag, first: tag.first + used, count: tag.count - used }
}

fn round_up(size: i128, alignment: i128) -> i128 { (size + alignment - 1) / alignment * alignment }

// How many u64s fit in this many bytes.
fn numbers_in(size: Int) -> i128 { i128(1) << (8 * min(size, 8)) }

fn numbers(offset: Int, size: Int, first: u64, last: u64) -> Numbers {
  Numbers { offset, size, first, count: i128(last) - i128(first) + 1 }
}

fn refusal(take problem: Problem) -> Error { Error { path: [], problem } }

// A real layout, in the model's terms.
pub fn plan_of(real: Layout) -> Plan {
  niche = real.niche.map(niche => numbers(niche.offset, niche.size, niche.first, niche.last))
  bare = Plan { size: real.size, alignment: real.alignment, niche }
  match real.shape {
    :primitive => bare
    :record(fields) => Plan { ..bare, parts: parts_of(fields) }
    :array(array) => Plan {
      ..bare,
      parts: [
        Part { name: "{array.count} items", offset: array.stride, plan: plan_of(array.item) },
      ],
    }
    :variant(variant) => {
      tag = variant.tag
      Plan {
        ..bare,
        parts: parts_of(variant.cases),
        tag: numbers(tag.offset, tag.size, tag.first, tag.last),
        host: tag.host.map(host => Int(host)),
      }
    }
  }
}

fn parts_of(fields: [layout.Field]) -> List<Part> {
  fields.map(field => Part { name: field.name, offset: field.offset, plan: plan_of(field.layout) })
}
