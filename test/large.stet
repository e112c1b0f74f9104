// Lays out types that are far wider and deeper than real ones, which would take hours if the work
// grew with the square of their size.
import layout { Primitive, Rules, Type }

const rules = Rules { reorder_fields: true, hide_tags: true }
const width = 1_000_000
const depth = 5_000

fn lay_out(type: Type<Primitive>) -> layout.Layout {
  layout.of(type, primitive => primitive, rules)
}

fn sized(size: Int, alignment: Int) -> Type<Primitive> { :primitive(Primitive { size, alignment }) }

fn check(what: Str, size: Int, expected: Int) {
  if size != expected { panic("{what} takes {size} bytes, and not {expected}") }
}

fn main() {
  // Each of the small fields in the second half has to fill a gap in the first.
  members =
    List.filled_by(width, i => ("f{i}", if i < width / 2 { sized(12, 16) } else { sized(4, 4) }))
  check("a wide record", lay_out(:record(members)).size, 8 * width)
  check("a wide variant", lay_out(:variant(members)).size, 32)

  var nested = sized(1, 1)
  for _ in 0..depth { nested = :record([("inner", nested), ("flag", sized(1, 1))]) }
  check("a deep record", lay_out(nested).size, depth + 1)

  // Nothing recurses into a known layout, so this can go much deeper.
  var chain = lay_out(sized(1, 1))
  for _ in 0..width {
    chain = lay_out(:record([("inner", :known(chain)), ("flag", sized(1, 1))]))
  }

  check("a chain of known layouts", chain.size, width + 1)
  innermost =
    chain.locate(List.filled(width, layout.Step.field("inner"))) else panic("a part is missing")
  check("the innermost part", innermost.layout.size, 1)
}
