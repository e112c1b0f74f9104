// Short ways to write types and read layouts. Here a primitive is its own description.
import layout { Layout, Primitive, Type }

pub type Sample = Type<Primitive>

pub fn sized(size: Int, alignment: Int) -> Sample { :primitive(Primitive { size, alignment }) }

pub fn uint(size: Int) -> Sample { sized(size, size) }

// The fields are named by their positions.
pub fn record(types: [Sample]) -> Sample { :record(numbered(types)) }

fn numbered(types: [Sample]) -> List<(Text, Sample)> {
  List.filled_by(types.size, i => ("{i}", types[i]))
}

pub fn lay_out(type: Sample) -> Layout { layout.of(type, primitive => primitive) }

pub fn extent(of: Layout) -> (Int, Int) { (of.size, of.alignment) }

pub fn offsets(of: Layout) -> List<Int> {
  :record(fields) = of.shape else panic("it has no fields")
  fields.map(field => Int(field.offset))
}
