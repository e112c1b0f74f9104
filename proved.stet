// Laws about whole calls. This file is only here for its proofs, and can't be imported.
import ./layout { Layout, Primitive, Rules, Type }

// The claims of `of` are proved for the functions that it's given. Here each primitive is its own
// description, so they're proved for every size, alignment and range of unused values.
pub fn lay_out(type: Type<Primitive>, rules: Rules) -> Layout fails layout.Error {
  layout.of(type, itself, rules)
}

fn itself(primitive: Primitive) -> Primitive { primitive }

// Turning reordering on never makes a type larger, however its records and variants are nested.
pub proof fn reordering_never_grows(type: Type<Primitive>, rules: Rules) {
  spec keeping = Rules { ..rules, reorder_fields: false }
  spec moving = Rules { ..rules, reorder_fields: true }

  claim if lay_out(type, keeping) returns declared and lay_out(type, moving) returns reordered {
    reordered.size <= declared.size and reordered.alignment == declared.alignment
  }

  same_declared_extent(type, keeping, moving)
}

proof fn same_declared_extent(type: Type<Primitive>, a: Rules, b: Rules) {
  require a.hide_tags == b.hide_tags, a.min_tag_size == b.min_tag_size
  claim layout.declared_extent(type, itself, a) == layout.declared_extent(type, itself, b)

  match type {
    :known(_) | :primitive(_) => {}
    :array(item, _) => same_declared_extent(item, a, b)
    :record(types) | :variant(types) => {
      prove every member in types {
        layout.declared_extent(member.1, itself, a) == layout.declared_extent(member.1, itself, b)
      } by {
        same_declared_extent(member.1, a, b)
      }

      prove layout.declared_extents(types, itself, a) == layout.declared_extents(types, itself, b)
    }
  }
}
