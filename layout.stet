// Works out the size, the alignment and the field offsets of nested records, arrays and variants,
// made of primitive types that the caller defines. Start with `of`.

pub module

must only panic explicitly

part parts/sizes, parts/shapes, parts/errors, parts/primitives, parts/records, parts/arrays

// A type to lay out. P is the caller's own type for naming a primitive.
pub type Type<P: Owned> =
  | primitive(P)
  // Each field has a name and a type.
  | record(List<(Text, Type<P>)>)
  // The type of the items, and how many there are.
  | array(Type<P>, Int)

// Lays out a type. `describe` gives the facts about each primitive, and may fail in its own way.
pub fn of<P: Owned, E>(type: Type<P>, describe: fn(P) -> Primitive fails E) -> Layout
    fails Error | E {
  match type {
    :primitive(name) => primitive_layout(describe(name))
    :record(fields) =>
      record_layout(lay_out_members(fields, describe)) else fail refusal(:too_large)
    :array(item, count) => {
      if count < 0 { fail refusal(:negative_count(count)) }
      array_layout(of(item, describe), count) else fail refusal(:too_large)
    }
  }
}

fn lay_out_members<P: Owned, E>(
  types: [(Text, Type<P>)],
  describe: fn(P) -> Primitive fails E,
) -> List<Member> fails Error | E {
  var members = List<Member>(), names = Set<Str>()
  for (name, type) in types {
    if not names.add(name) { fail refusal(:duplicate_name(name)) }
    layout = of(type, describe) catch Error(error) { fail error.inside(name) }
    members.push(Member { name, layout })
  }

  members
}
