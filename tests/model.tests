// A slow, plain version of `layout.of`, written from README.md and NOTES.md. It shares no code with
// the package, and works in i128s so that it can see a size overflow.
import layout { Error, Layout, Primitive, Problem, Rules }
import ./samples { Sample }

// Everything that a caller can read from a layout. An array has one part, whose offset is that of
// its second item. A message has its fields and then its payloads.
pub data Plan {
  size: i128,
  alignment: i128,
  parts: List<Part> = [],
  niche: Numbers? = none,
  tag: Numbers? = none,
  host: Int? = none,
  is_primitive: Bool = false,
  tag_position: Int? = none,
  case_numbers: List<u64> = [],
  fallback: Int? = none,
}

pub data Part { name: Text, offset: i128, plan: Plan }
pub data Numbers { offset: i128, size: i128, first: i128, count: i128 }

pub fn plan(type: Sample, rules: Rules) -> Plan {
  whole = match type {
    :known(known) => plan_of(known)
    :primitive(primitive) => plan_primitive(primitive)
    :record(members) => plan_record(plan_members(members, rules), rules)
    :variant(members) => plan_variant(plan_members(members, rules), rules)
    :message(header, tag, cases) =>
      plan_message(plan_members(header, rules), tag, cases, none, rules)
    :message_with_fallback(header, tag, cases, fallback) =>
      plan_message(plan_members(header, rules), tag, cases, fallback, rules)
    :array(item, count) => {
      if count < 0 { fail refusal(:negative_count(count)) }
      plan_array(plan(item, rules), count)
    }
  }

  if whole.size > rules.max_size { fail refusal(:too_large) }
  whole
}

fn plan_primitive(primitive: Primitive) -> Plan {
  Primitive { size, alignment, unused } = primitive
  if size < 0 { fail refusal(:negative_size(size)) }
  if not List.filled_by(63, bit => 1 << bit).has(alignment) {
    fail refusal(:invalid_alignment(alignment))
  }

  range = unused else return Plan { size, alignment, is_primitive: true }
  if range.first > range.last or range.last >= numbers_in(size) {
    fail refusal(:invalid_unused(range))
  }

  Plan { size, alignment, niche: numbers(0, size, range.first, range.last), is_primitive: true }
}

fn plan_array(item: Plan, count: Int) -> Plan {
  stride = round_up(item.size, item.alignment)
  if stride > Int.max_value() { fail refusal(:too_large) }
  Plan {
    size: stride * count,
    alignment: item.alignment,
    parts: [Part { name: "{count} items", offset: stride, plan: item }],
    niche: if count == 0 { none } else { item.niche },
  }
}

fn plan_members(members: [(Text, Sample)], rules: Rules) -> List<Part> {
  var parts = List<Part>()
  for (name, type) in members {
    if parts.any(part => part.name == name) { fail refusal(:duplicate_name(name)) }
    inner = plan(type, rules) catch error { fail Error { ..error, path: [name] + error.path } }
    parts.push(Part { name, offset: 0, plan: inner })
  }

  parts
}

fn plan_record(fields: List<Part>, rules: Rules) -> Plan {
  declared = pack(fields, reorder: false)
  reordered = pack(fields, reorder: true)
  if rules.reorder_fields and reordered.size < declared.size { reordered } else { declared }
}

fn pack(take fields: List<Part>, reorder: Bool) -> Plan {
  var waiting = List.filled_by(fields.size, i => i), end: i128 = 0
  while not waiting.is_empty() {
    if reorder {
      waiting.sort_by(i => (round_up(end, fields[i].plan.alignment), -fields[i].plan.alignment, i))
    }

    edit field = fields[waiting.remove(0)]
    field.offset = round_up(end, field.plan.alignment)
    end = field.offset + field.plan.size
  }

  Plan { ..enclose(fields, 0), niche: best_niche(fields) }
}

fn best_niche(fields: [Part]) -> Numbers? {
  niches = fields.filter_map(field => field.plan.niche.map(niche => Numbers {
    ..niche,
    offset: field.offset + niche.offset,
  }))

  niches.sorted_by(niche => -niche.count).first()
}

fn plan_variant(cases: List<Part>, rules: Rules) -> Plan {
  if rules.hide_tags and cases.count(case => case.plan.size > 0) == 1 {
    for host, case in cases {
      if case.plan.size > 0 and case.plan.niche is some(tag) and tag.count >= cases.size - 1 {
        return Plan { ..enclose(cases, 0), niche: left_after(tag, cases.size - 1), tag, host }
      }
    }
  }

  size =
    [0, 1, 2, 4].first_where(n => n >= rules.min_tag_size and numbers_in(n) >= cases.size) else 8
  tag = Numbers { offset: 0, size, first: 0, count: numbers_in(size) }
  placed = cases.map(case => Part { ..case, offset: round_up(size, case.plan.alignment) })
  Plan { ..enclose(placed, size), niche: left_after(tag, cases.size), tag }
}

fn plan_message(
  fields: List<Part>,
  tag_name: Str,
  cases: [(Text, u64, Sample)],
  fallback_name: Str?,
  rules: Rules,
) -> Plan {
  tag_position =
    fields.find_where(field => field.name == tag_name) else fail refusal(:missing_tag(tag_name))
  tag = fields[tag_position].plan
  if not tag.is_primitive or tag.size < 1 or tag.size > 8 { fail refusal(:invalid_tag(tag_name)) }

  var payloads = List<Part>()
  for i, (name, number, type) in cases {
    if cases[..i].any(case => case.0 == name) { fail refusal(:duplicate_name(name)) }
    if number >= numbers_in(Int(tag.size)) { fail refusal(:number_too_large(name, number)) }
    if tag.niche is some(unused) and 0 <= i128(number) - unused.first < unused.count {
      fail refusal(:unused_number(name, number))
    }

    if cases[..i].first_where(case => case.1 == number) is some(earlier) {
      fail refusal(:duplicate_number(earlier.0, name, number))
    }

    payloads.extend(plan_members([(name, type)], rules))
  }

  var fallback: Int? = none
  if fallback_name is some(name) {
    fallback = cases.find_where(case => case.0 == name) else fail refusal(:missing_fallback(name))
  }

  header = pack(fields, reorder: false).parts
  var start = header[header.size - 1].offset + header[header.size - 1].plan.size
  for payload in payloads { start = round_up(start, payload.plan.alignment) }

  Plan {
    ..enclose(header + payloads.map(payload => Part { ..payload, offset: start }), 0),
    niche: if fallback is none { best_niche(header) } else { none },
    tag_position,
    case_numbers: cases.map(case => case.1),
    fallback,
  }
}

// The smallest type that holds these parts, and a tag of this size at its start.
fn enclose(parts: [Part], tag_size: i128) -> Plan {
  var end = tag_size, alignment = max(tag_size, 1)
  for part in parts {
    end = max(end, part.offset + part.plan.size)
    alignment = max(alignment, part.plan.alignment)
  }

  Plan { size: round_up(end, alignment), alignment, parts: copy parts }
}

fn left_after(tag: Numbers, used: Int) -> Numbers? {
  if tag.count == used { return none }
  Numbers { ..tag, first: tag.first + used, count: tag.count - used }
}

fn round_up(size: i128, alignment: i128) -> i128 { (size + alignment - 1) / alignment * alignment }

// How many u64s fit in this many bytes.
fn numbers_in(size: Int) -> i128 { i128(1) << (8 * min(size, 8)) }

fn numbers(offset: Int, size: Int, first: u64, last: u64) -> Numbers {
  Numbers { offset, size, first, count: i128(last) - i128(first) + 1 }
}

fn refusal(take problem: Problem) -> Error { Error { path: [], problem } }

// A real layout, in the model's terms.
pub fn plan_of(real: Layout) -> Plan {
  niche = real.niche.map(niche => numbers(niche.offset, niche.size, niche.first, niche.last))
  bare = Plan { size: real.size, alignment: real.alignment, niche }
  match real.shape {
    :primitive => Plan { ..bare, is_primitive: true }
    :record(fields) => Plan { ..bare, parts: parts_of(fields) }
    :array(array) => Plan {
      ..bare,
      parts: [
        Part { name: "{array.count} items", offset: array.stride, plan: plan_of(array.item) },
      ],
    }
    :variant(variant) => {
      tag = variant.tag
      Plan {
        ..bare,
        parts: parts_of(variant.cases),
        tag: numbers(tag.offset, tag.size, tag.first, tag.last),
        host: tag.host.map(host => Int(host)),
      }
    }
    :message(message) => Plan {
      ..bare,
      parts: parts_of(message.header + message.cases),
      tag_position: message.tag_position,
      case_numbers: message.numbers,
      fallback: message.fallback.map(case => Int(case)),
    }
  }
}

fn parts_of(fields: [layout.Field]) -> List<Part> {
  fields.map(field => Part { name: field.name, offset: field.offset, plan: plan_of(field.layout) })
}
