// Laws about whole calls. This file is only here for its proofs, and can't be imported.
import ./layout { Layout, Primitive, Rules, Type, declared_extent, fits_as_declared }

// The claims of `of` are proved for the functions that it's given. Here each primitive is its own
// description, so they're proved for every size, alignment and range of unused values.
pub fn lay_out(type: Type<Primitive>, rules: Rules) -> Layout fails layout.Error {
  layout.of(type, itself, rules)
}

fn itself(primitive: Primitive) -> Primitive { primitive }

pub data Unknown {}

// The same, with a function that fails for a primitive that has no description.
pub fn lay_out_or_fail(type: Type<Primitive?>, rules: Rules) -> Layout
    fails layout.Error | Unknown {
  layout.of(type, if_described, rules)
}

fn if_described(primitive: Primitive?) -> Primitive fails Unknown { primitive else fail Unknown {} }

// Turning reordering on never makes a type larger, however its records and variants are nested.
pub proof fn reordering_never_grows(type: Type<Primitive>, rules: Rules) {
  spec keeping = Rules { ..rules, reorder_fields: false }
  spec moving = Rules { ..rules, reorder_fields: true }

  claim if lay_out(type, keeping) returns declared and lay_out(type, moving) returns reordered {
    reordered.size <= declared.size and reordered.alignment == declared.alignment
  }
}

// Turning reordering on never gets a type refused.
pub proof fn reordering_never_refuses(type: Type<Primitive>, rules: Rules) {
  spec keeping = Rules { ..rules, reorder_fields: false }
  spec moving = Rules { ..rules, reorder_fields: true }

  claim if lay_out(type, keeping) succeeds { lay_out(type, moving) succeeds }

  declared_order_ignores_reordering(type, keeping, moving)
}

proof fn declared_order_ignores_reordering(type: Type<Primitive>, keeping: Rules, moving: Rules) {
  require moving == Rules { ..keeping, reorder_fields: true }

  claim declared_extent(type, itself, keeping) == declared_extent(type, itself, moving)
  claim fits_as_declared(type, itself, keeping) == fits_as_declared(type, itself, moving)

  match type {
    :known(_) | :primitive(_) => {}
    :array(item, _) => declared_order_ignores_reordering(item, keeping, moving)
    :record(members) | :variant(members) => prove every member in members {
      is_same_as_declared(member.1, keeping, moving)
    } by {
      declared_order_ignores_reordering(member.1, keeping, moving)
    }
    :message(fields, _, cases) | :message_with_fallback(fields, _, cases, _) => {
      prove every field in fields { is_same_as_declared(field.1, keeping, moving) } by {
        declared_order_ignores_reordering(field.1, keeping, moving)
      }

      prove every case in cases { is_same_as_declared(case.2, keeping, moving) } by {
        declared_order_ignores_reordering(case.2, keeping, moving)
      }
    }
  }
}

spec fn is_same_as_declared(type: Type<Primitive>, keeping: Rules, moving: Rules) -> Bool {
  declared_extent(type, itself, keeping) == declared_extent(type, itself, moving)
    and fits_as_declared(type, itself, keeping) == fits_as_declared(type, itself, moving)
}

// Naming a fallback doesn't change that message's size, alignment or offsets.
pub proof fn fallback_moves_nothing(
  header: List<(Text, Type<Primitive>)>,
  tag: Text,
  cases: List<(Text, u64, Type<Primitive>)>,
  fallback: Text,
  rules: Rules,
) {
  spec plain = Type<Primitive>.message(header, tag, cases)
  spec named = Type<Primitive>.message_with_fallback(header, tag, cases, fallback)

  claim if lay_out(plain, rules) returns before and lay_out(named, rules) returns after {
    after.size == before.size
      and after.alignment == before.alignment
      and identical(after.named_parts(), before.named_parts())
  }
}
