// Laws about whole calls. This file is only here for its proofs, and can't be imported.
import ./layout { Layout, Primitive, Rules, Type }

// The claims of `of` are proved for the functions that it's given. Here each primitive is its own
// description, so they're proved for every size, alignment and range of unused values.
pub fn lay_out(type: Type<Primitive>, rules: Rules) -> Layout fails layout.Error {
  layout.of(type, itself, rules)
}

fn itself(primitive: Primitive) -> Primitive { primitive }

// Turning reordering on never makes a type larger, however its records and variants are nested.
pub proof fn reordering_never_grows(type: Type<Primitive>, rules: Rules) {
  spec keeping = Rules { ..rules, reorder_fields: false }
  spec moving = Rules { ..rules, reorder_fields: true }

  claim if lay_out(type, keeping) returns declared and lay_out(type, moving) returns reordered {
    reordered.size <= declared.size and reordered.alignment == declared.alignment
  }
}
