// Short ways to write types and read layouts. Here a primitive is its own description.
import layout { Layout, Primitive, Rules, Type, Unused, Variant }

pub type Sample = Type<Primitive>

pub fn sized(size: Int, alignment: Int) -> Sample { :primitive(Primitive { size, alignment }) }

pub fn uint(size: Int) -> Sample { sized(size, size) }

pub fn with_unused(size: Int, first: u64, last: u64) -> Sample {
  :primitive(Primitive { size, alignment: size, unused: Unused { first, last } })
}

pub fn bool() -> Sample { with_unused(1, 2, 255) }

pub fn pointer() -> Sample { with_unused(8, 0, 0) }

pub fn optional(type: Sample) -> Sample { variant([empty(), type]) }

// The fields are named by their positions.
pub fn record(types: [Sample]) -> Sample { :record(numbered(types)) }

pub fn variant(types: [Sample]) -> Sample { :variant(numbered(types)) }

pub fn empty() -> Sample { record([]) }

pub fn plain_enum(count: Int) -> Sample { variant(List.filled(count, empty())) }

fn numbered(types: [Sample]) -> List<(Text, Sample)> {
  List.filled_by(types.size, i => ("{i}", types[i]))
}

pub fn lay_out(type: Sample, rules: Rules = Rules {}) -> Layout {
  layout.of(type, primitive => primitive, rules)
}

pub fn extent(of: Layout) -> (Int, Int) { (of.size, of.alignment) }

pub fn offsets(of: Layout) -> List<Int> {
  fields = if of.shape is :record(all) { all } else { variant_of(of).cases }
  fields.map(field => Int(field.offset))
}

pub fn variant_of(of: Layout) -> Variant {
  :variant(found) = of.shape else panic("it isn't a variant")
  found
}
