// Says which types have to be accepted, and which refused. None of this is compiled.
part of layout

// Whether every primitive is valid, no count is negative and no name is repeated.
pub spec fn is_well_formed<P: Owned, E>(
  type: Type<P>,
  describe: fn(P) -> Primitive fails E,
) -> Bool {
  match type {
    :known(_) => true
    :primitive(name) => describe(name) returns primitive and primitive.is_valid()
    :array(item, count) => count >= 0 and is_well_formed(item, describe)
    :record(types) | :variant(types) => are_distinct(types.map(member => member.0))
      and every member in types { is_well_formed(member.1, describe) }
  }
}

// Whether a type and each part that it describes are within `max_size`, when every record keeps its
// order. An array's stride mustn't overflow either, even if it has no items.
pub spec fn fits_as_declared<P: Owned, E>(
  type: Type<P>,
  describe: fn(P) -> Primitive fails E,
  rules: Rules,
) -> Bool {
  declared_extent(type, describe, rules).size <= rules.max_size and match type {
    :known(_) | :primitive(_) => true
    :array(item, _) => fits_as_declared(item, describe, rules)
      and array_extent(declared_extent(item, describe, rules), 1).size <= Int.max_value()
    :record(types) | :variant(types) => every member in types {
      fits_as_declared(member.1, describe, rules)
    }
  }
}

// Whether a type's layout, and that of each part that the type describes, is within `max_size`. A
// part can only be larger than the whole if it's in an array of no items.
pub spec fn Layout.is_within<P: Owned>(self, type: Type<P>, max_size: Int) -> Bool {
  claim if result { @size <= max_size }

  @size <= max_size and match type {
    :known(_) | :primitive(_) => true
    :array(item, _) => @shape is :array(array) and array.item.is_within(item, max_size)
    :record(types) => @shape is :record(fields)
      and fields.size == types.size
      and every i, field in fields { field.layout.is_within(types[i].1, max_size) }
    :variant(types) => @shape is :variant(variant)
      and variant.cases.size == types.size
      and every i, case in variant.cases { case.layout.is_within(types[i].1, max_size) }
  }
}
