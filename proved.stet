// Laws about whole calls. This file is only here for its proofs, and can't be imported.
import ./layout { Layout, Primitive, Rules, Type, declared_extent, fits_as_declared }

// The claims of `of` are proved for the functions that it's given. Here each primitive is its own
// description, so they're proved for every size, alignment and range of unused values.
pub fn lay_out(type: Type<Primitive>, rules: Rules) -> Layout fails layout.Error {
  layout.of(type, itself, rules)
}

fn itself(primitive: Primitive) -> Primitive { primitive }

pub data Unknown {}

// The same, with a function that fails for a primitive that has no description.
pub fn lay_out_or_fail(type: Type<Primitive?>, rules: Rules) -> Layout
    fails layout.Error | Unknown {
  layout.of(type, if_described, rules)
}

fn if_described(primitive: Primitive?) -> Primitive fails Unknown { primitive else fail Unknown {} }

// Turning reordering on never makes a type larger, however its records and variants are nested.
pub proof fn reordering_never_grows(type: Type<Primitive>, rules: Rules) {
  spec keeping = Rules { ..rules, reorder_fields: false }
  spec moving = Rules { ..rules, reorder_fields: true }

  claim if lay_out(type, keeping) returns declared and lay_out(type, moving) returns reordered {
    reordered.size <= declared.size and reordered.alignment == declared.alignment
  }
}

// Turning reordering on never gets a type refused.
pub proof fn reordering_never_refuses(type: Type<Primitive>, rules: Rules) {
  spec keeping = Rules { ..rules, reorder_fields: false }
  spec moving = Rules { ..rules, reorder_fields: true }

  claim if lay_out(type, keeping) succeeds { lay_out(type, moving) succeeds }

  declared_order_ignores_reordering(type, keeping, moving)
}

proof fn declared_order_ignores_reordering(type: Type<Primitive>, keeping: Rules, moving: Rules) {
  require moving == Rules { ..keeping, reorder_fields: true }

  claim declared_extent(type, itself, keeping) == declared_extent(type, itself, moving)
  claim fits_as_declared(type, itself, keeping) == fits_as_declared(type, itself, moving)
}
