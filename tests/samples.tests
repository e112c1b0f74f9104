// Short ways to write types and read layouts. Here a primitive is its own description.
import layout { Layout, Message, Primitive, Rules, Type, Unused, Variant }

pub type Sample = Type<Primitive>

pub const most = Int.max_value()
pub const every_rule = Rules { reorder_fields: true, hide_tags: true, min_tag_size: 4 }

pub fn sized(size: Int, alignment: Int) -> Sample { :primitive(Primitive { size, alignment }) }

pub fn uint(size: Int) -> Sample { sized(size, size) }

pub fn with_unused(size: Int, first: u64, last: u64) -> Sample {
  :primitive(Primitive { size, alignment: size, unused: Unused { first, last } })
}

pub fn bool() -> Sample { with_unused(1, 2, 255) }

pub fn pointer() -> Sample { with_unused(8, 0, 0) }

pub fn optional(type: Sample) -> Sample { variant([empty(), type]) }

// The positions of an optional's cases.
pub const absent = 0
pub const present = 1

// The fields are named by their positions.
pub fn record(types: [Sample]) -> Sample { :record(numbered(types)) }

pub fn variant(types: [Sample]) -> Sample { :variant(numbered(types)) }

// A message whose header is only its tag. The cases are named by their positions.
pub fn tag_only(tag: Sample, numbers: [u64], payload: Sample = empty()) -> Sample {
  :message([("kind", tag)], "kind", List.filled_by(numbers.size, i => ("{i}", numbers[i], payload)))
}

// A device's command, with the parts that tests change.
pub fn command(
  kind: Sample = uint(1),
  flags: Sample = uint(1),
  tag: Str = "kind",
  write: u64 = 129,
) -> Sample {
  :message([("length", uint(2)), ("kind", kind), ("flags", flags)], tag, [
    ("ping", 1, empty()),
    ("write", write, :record([("address", uint(4)), ("data", uint(8))])),
    ("read", 16, :record([("address", uint(4)), ("count", uint(2))])),
  ])
}

// A device's report, with a case for the kinds that a tool hasn't heard of.
pub fn report(kind: Sample = uint(1), write: u64 = 129) -> Sample {
  :message([("length", uint(2)), ("kind", kind), ("flags", uint(1))], "kind", [
    ("ping", 1, empty()),
    ("other", 0, :array(uint(1), 20)),
    ("write", write, :record([("address", uint(4)), ("data", uint(8))])),
  ])
}

pub fn open_report() -> Sample { with_fallback(report(), "other") }

// A message that lists one kind, and has no fallback.
pub fn ping(kind: Sample = uint(1)) -> Sample {
  :message([("kind", kind)], "kind", [("ping", 1, empty())])
}

// A message with a second header field, and a case that can be named as its fallback.
pub fn alert(urgent: Sample = bool()) -> Sample {
  :message([("kind", uint(1)), ("urgent", urgent)], "kind", [
    ("ping", 1, empty()),
    ("other", 0, empty()),
  ])
}

pub fn with_fallback(message: Sample, fallback: Str) -> Sample {
  :message(header, tag, cases) = message else panic("it isn't a message without a fallback")
  :message_with_fallback(header, tag, cases, fallback)
}

pub fn empty() -> Sample { record([]) }

pub fn plain_enum(count: Int) -> Sample { variant(List.filled(count, empty())) }

fn numbered(types: [Sample]) -> List<(Text, Sample)> {
  List.filled_by(types.size, i => ("{i}", types[i]))
}

pub fn lay_out(type: Sample, rules: Rules = Rules {}) -> Layout {
  layout.of(type, primitive => primitive, rules)
}

pub fn hiding(type: Sample) -> Layout { lay_out(type, Rules { hide_tags: true }) }

// The error that a type is refused with, as it prints, or else "accepted".
pub fn verdict(type: Sample) -> Text {
  _ = lay_out(type) catch error { return "{error}" }
  "accepted"
}

pub fn extent(of: Layout) -> (Int, Int) { (of.size, of.alignment) }

// A message's fields come before its payloads.
pub fn offsets(of: Layout) -> List<Int> {
  fields = match of.shape {
    :record(all) => all
    :message(message) => message.header + message.cases
    else => variant_of(of).cases
  }

  fields.map(field => Int(field.offset))
}

pub fn variant_of(of: Layout) -> Variant {
  :variant(found) = of.shape else panic("it isn't a variant")
  found
}

pub fn message_of(of: Layout) -> Message {
  :message(found) = of.shape else panic("it isn't a message")
  found
}
