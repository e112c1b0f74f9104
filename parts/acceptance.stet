// Says which types have to be accepted, and which refused. None of this is compiled.
part of layout

// Whether every primitive is valid, no count is negative, no name is repeated, and each message has
// a tag that can tell its cases apart, and no fallback but one of them.
pub spec fn is_well_formed<P: Owned, E>(
  type: Type<P>,
  describe: fn(P) -> Primitive fails E,
) -> Bool {
  match type {
    :known(_) => true
    :primitive(name) => describe(name) returns primitive and primitive.is_valid()
    :array(item, count) => count >= 0 and is_well_formed(item, describe)
    :record(types) | :variant(types) => are_distinct(types.map(member => member.0))
      and every member in types { is_well_formed(member.1, describe) }
    :message(fields, tag, cases) | :message_with_fallback(fields, tag, cases, _) => {
      are_distinct(fields.map(field => field.0))
        and are_distinct(cases.map(case => case.0))
        and (every field in fields { is_well_formed(field.1, describe) })
        and (every case in cases { is_well_formed(case.2, describe) })
        and are_distinct_numbers(cases.map(case => case.1))
        and has_valid_fallback(type)
        and any field in fields { field.0 == tag and is_tag_for(field.1, cases, describe) }
    }
  }
}

// Whether a type names no fallback, or names one of its cases.
pub spec fn has_valid_fallback<P: Owned>(type: Type<P>) -> Bool {
  :message_with_fallback(_, _, cases, name) = type else return true
  any case in cases { case.0 == name }
}

// Whether a type is a primitive of 1 to 8 bytes that can take each case's number.
pub spec fn is_tag_for<P: Owned, E>(
  type: Type<P>,
  cases: [(Text, u64, Type<P>)],
  describe: fn(P) -> Primitive fails E,
) -> Bool {
  match type {
    :known(known) => known.can_be_tag() and every case in cases { known.can_take(case.1) }
    :primitive(name) => describe(name) returns primitive
      and 1 <= primitive.size <= 8
      and every case in cases {
        case.1 < pow256(primitive.size)
          and not (primitive.unused is some(unused) and unused.first <= case.1 <= unused.last)
      }
    :record(_) | :array(_, _) | :variant(_) => false
    :message(_, _, _) | :message_with_fallback(_, _, _, _) => false
  }
}

// The code checks the tag's layout, which comes to the same as checking its type, whichever field
// it is.
proof fn tag_is_as_described<P: Owned, E>(
  fields: [(Text, Type<P>)],
  cases: [(Text, u64, Type<P>)],
  describe: fn(P) -> Primitive fails E,
) {
  claim every field in fields {
    every tag: Layout {
      if tag.is_of(field.1, describe) {
        is_tag_for(field.1, cases, describe)
          == (tag.can_be_tag() and every case in cases { tag.can_take(case.1) })
      }
    }
  }
}

// Whether a type and each part that it describes are within `max_size`, when every record keeps its
// order. An array's stride mustn't overflow either, even if it has no items.
pub spec fn fits_as_declared<P: Owned, E>(
  type: Type<P>,
  describe: fn(P) -> Primitive fails E,
  rules: Rules,
) -> Bool {
  declared_extent(type, describe, rules).size <= rules.max_size and match type {
    :known(_) | :primitive(_) => true
    :array(item, _) => fits_as_declared(item, describe, rules)
      and array_extent(declared_extent(item, describe, rules), 1).size <= Int.max_value()
    :record(types) | :variant(types) => every member in types {
      fits_as_declared(member.1, describe, rules)
    }
    :message(fields, _, cases) | :message_with_fallback(fields, _, cases, _) => {
      (every field in fields { fits_as_declared(field.1, describe, rules) })
        and every case in cases { fits_as_declared(case.2, describe, rules) }
    }
  }
}

// Whether a type's layout, and that of each part that the type describes, is within `max_size`. A
// part can only be larger than the whole if it's in an array of no items.
pub spec fn Layout.is_within<P: Owned>(self, type: Type<P>, max_size: Int) -> Bool {
  claim if result { @size <= max_size }

  @size <= max_size and match type {
    :known(_) | :primitive(_) => true
    :array(item, _) => @shape is :array(array) and array.item.is_within(item, max_size)
    :record(types) => @shape is :record(fields)
      and fields.size == types.size
      and every i, field in fields { field.layout.is_within(types[i].1, max_size) }
    :variant(types) => @shape is :variant(variant)
      and variant.cases.size == types.size
      and every i, case in variant.cases { case.layout.is_within(types[i].1, max_size) }
    :message(fields, _, cases) | :message_with_fallback(fields, _, cases, _) => {
      @shape is :message(message)
        and message.header.size == fields.size
        and message.cases.size == cases.size
        and (every i, field in message.header { field.layout.is_within(fields[i].1, max_size) })
        and every i, case in message.cases { case.layout.is_within(cases[i].2, max_size) }
    }
  }
}
