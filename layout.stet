// Works out the size, the alignment and the field offsets of nested records, arrays, variants and
// messages, made of primitive types that the caller defines. Start with `of`.

pub module

must only panic explicitly

part parts/sizes, parts/shapes, parts/errors, parts/primitives, parts/records, parts/arrays
part parts/variants, parts/tags, parts/niches, parts/reordering, parts/places
part parts/numbers, parts/buffers, parts/values, parts/extents, parts/acceptance
part parts/members, parts/messages, parts/message_tags

// A type to lay out. P is the caller's own type for naming a primitive.
pub type Type<P: Owned> =
  | primitive(P)
  // Each field has a name and a type.
  | record(List<(Text, Type<P>)>)
  // The type of the items, and how many there are.
  | array(Type<P>, Int)
  // Each case has a name and a payload, which is an empty record if the case holds nothing.
  | variant(List<(Text, Type<P>)>)
  // The header's fields, the name of the one that is the tag, and the cases. Each case has a name,
  // the number that the tag holds for it, and a payload.
  | message(List<(Text, Type<P>)>, Text, List<(Text, u64, Type<P>)>)
  // The same, and then the name of the case that a number reads as if no case has it. No
  // enclosing variant hides its tag in such a message.
  | message_with_fallback(List<(Text, Type<P>)>, Text, List<(Text, u64, Type<P>)>, Text)
  // A type that has been laid out already, perhaps under other rules. Its layout is used as it is.
  | known(Layout)

pub data Rules {
  // Whether a record's fields may be moved, where that makes the record smaller.
  reorder_fields: Bool = false,
  // Whether a variant may hide its tag in values that its payload never takes.
  hide_tags: Bool = false,
  // A variant's own tag is never smaller than this. At 0, a variant with one case needs none.
  min_tag_size: TagSize = 0,
  // A type is refused if it or any part of it is larger than this, such as a target's address
  // space. A `:known` layout counts as one part, and the parts inside it aren't looked at.
  max_size: ByteCount = Int.max_value(),
}

// Lays out a type. `describe` gives the facts about each primitive, and may fail in its own way.
pub fn of<P: Owned, E>(
  type: Type<P>,
  describe: fn(P) -> Primitive fails E,
  rules: Rules = Rules {},
) -> Layout fails Error | E {
  claim if succeeds {
    result.is_of(type, describe) and result.is_within(type, rules.max_size)
  }

  // With reordering, the whole type is no larger than it is with every record in declared order.
  claim if succeeds {
    result.extent().shrinks(declared_extent(type, describe, rules), rules)
  }

  // A valid type that fits is accepted, and an invalid one never is. Only reordering can save a
  // type that's too large in declared order.
  spec is_valid = is_well_formed(type, describe)
  spec fits = fits_as_declared(type, describe, rules)

  claim if is_valid and fits { succeeds }
  claim if succeeds { is_valid and (fits or rules.reorder_fields) }

  claim if succeeds and type is not :known(_) { result.obeys(rules) }

  // Each part has the layout that it would have by itself, so a type has the same one wherever it
  // appears.
  claim if succeeds and type is :array(item, _) {
    result.shape is :array(array)
      and of(item, describe, rules) returns alone
      and identical(array.item, alone)
  }

  claim if succeeds and type is :record(types) | :variant(types) {
    every i, part in result.named_parts() {
      of(types[i].1, describe, rules) returns alone and identical(part.layout, alone)
    }
  }

  claim if succeeds
      and type is :message(fields, _, cases) | :message_with_fallback(fields, _, cases, _) {
    result.shape is :message(message)
      and (every i, field in message.header {
        of(fields[i].1, describe, rules) returns alone and identical(field.layout, alone)
      })
      and every i, case in message.cases {
        of(cases[i].2, describe, rules) returns alone and identical(case.layout, alone)
      }
  }

  layout: Layout? = match type {
    :known(known) => known
    :primitive(name) => primitive_layout(describe(name))
    :record(types) => {
      fields = lay_out_members(types, describe, rules)
      proof record_shrinks(extents(fields), declared_extents(types, describe, rules), rules)
      record_layout(fields, rules)
    }
    :variant(types) => {
      cases = lay_out_members(types, describe, rules)
      proof variant_shrinks(extents(cases), declared_extents(types, describe, rules), rules)
      variant_layout(cases, rules)
    }
    :message(fields, tag, cases) => lay_out_message(fields, tag, cases, none, describe, rules)
    :message_with_fallback(fields, tag, cases, fallback) =>
      lay_out_message(fields, tag, cases, fallback, describe, rules)
    :array(item_type, count) => {
      if count < 0 { fail refusal(:negative_count(count)) }
      item = of(item_type, describe, rules)
      proof array_shrinks(item.extent(), declared_extent(item_type, describe, rules), count, rules)

      // The stride, which is the size of an array of one, doesn't grow either.
      proof array_shrinks(item.extent(), declared_extent(item_type, describe, rules), 1, rules)
      array_layout(item, count)
    }
  }

  if layout is some(found) and found.size <= rules.max_size {
    found
  } else {
    fail refusal(:too_large)
  }
}

// Whether a layout's own fields or tag are where the rules ask for them. Other programs that share
// its bytes rely on this, and a layout of the right size could still break it.
pub spec fn Layout.obeys(self, rules: Rules) -> Bool {
  match @shape {
    :record(fields) => rules.reorder_fields or are_in_declared_order(fields)
    :variant(variant) => if variant.tag.host is none {
      variant.has_own_tag(rules.min_tag_size)
    } else {
      rules.hide_tags
    }
    // No rule changes where a message's own parts go.
    :primitive | :array(_) | :message(_) => true
  }
}

// Whether a layout has the same names, counts, numbers, fallbacks and primitives as a type, all the
// way down.
pub spec fn Layout.is_of<P: Owned, E>(
  self,
  type: Type<P>,
  describe: fn(P) -> Primitive fails E,
) -> Bool {
  match type {
    :known(known) => identical(self, known)
    :primitive(name) =>
      describe(name) returns primitive and primitive.is_valid() and @is_primitive(primitive)
    :array(item, count) =>
      @shape is :array(array) and array.count == count and array.item.is_of(item, describe)
    :record(types) => @shape is :record(fields)
      and fields.size == types.size
      and every i, field in fields {
        field.name == types[i].0 and field.layout.is_of(types[i].1, describe)
      }
    :variant(types) => @shape is :variant(variant)
      and variant.cases.size == types.size
      and every i, case in variant.cases {
        case.name == types[i].0 and case.layout.is_of(types[i].1, describe)
      }
    :message(fields, tag, cases) | :message_with_fallback(fields, tag, cases, _) => {
      @shape is :message(message)
        and message.header.size == fields.size
        and message.cases.size == cases.size
        and message.tag().name == tag
        and is_fallback_of(type, message.fallback)
        and (every i, field in message.header {
          field.name == fields[i].0 and field.layout.is_of(fields[i].1, describe)
        })
        and every i, case in message.cases {
          case.name == cases[i].0
            and message.numbers[i] == cases[i].1
            and case.layout.is_of(cases[i].2, describe)
        }
    }
  }
}
