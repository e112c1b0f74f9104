// Lays out types that are far wider and deeper than real ones, which would take hours if the work
// grew with the square of their size.
import layout { Primitive, Rules, Type }

const rules = Rules { reorder_fields: true, hide_tags: true }
const width = 1_000_000
const depth = 10_000  // README.md promises this many levels.

fn lay_out(type: Type<Primitive>) -> layout.Layout {
  layout.of(type, primitive => primitive, rules)
}

fn sized(size: Int, alignment: Int) -> Type<Primitive> { :primitive(Primitive { size, alignment }) }

fn check(what: Str, size: Int, expected: Int) {
  if size != expected { panic("{what} takes {size} bytes, and not {expected}") }
}

fn nest(
  take innermost: Type<Primitive>,
  wrap: fn(take Type<Primitive>) -> Type<Primitive>,
) -> Type<Primitive> {
  var nested = innermost
  for _ in 0..depth { nested = wrap(nested) }
  nested
}

fn with_flag(take inner: Type<Primitive>) -> Type<Primitive> {
  :record([("inner", inner), ("flag", sized(1, 1))])
}

fn or_byte(take inner: Type<Primitive>) -> Type<Primitive> {
  :variant([("inner", inner), ("byte", sized(1, 1))])
}

fn as_payload(take inner: Type<Primitive>) -> Type<Primitive> {
  :message([("kind", sized(1, 1))], "kind", [("inner", 7, inner)])
}

fn as_fallback(take inner: Type<Primitive>) -> Type<Primitive> {
  :message_with_fallback([("kind", sized(1, 1))], "kind", [("inner", 7, inner)], "inner")
}

fn in_header(take inner: Type<Primitive>) -> Type<Primitive> {
  :message([("inner", inner), ("kind", sized(1, 1))], "kind", [])
}

// Lays out a message whose numbers are scattered, and stores and reads back each of its cases.
fn check_many_cases(count: Int) {
  started = Clock.monotonic()
  numbers = List.filled_by(count, i => u64(i * 7919 % 1_000_003))
  cases = List.filled_by(count, i => ("c{i}", numbers[i], Type<Primitive>.record([])))
  placed = lay_out(:message([("kind", sized(4, 4))], "kind", cases))
  check("a wide message", placed.size, 4)

  :message(message) = placed.shape else panic("it should be a message")
  var buffer = List.filled(4, u8(0))
  for case in 0..count {
    message.write_case(edit buffer, 0, case, :big_endian)
    if buffer.be32(0) != u32(numbers[case]) or message.read_case(buffer, 0, :big_endian) != case {
      panic("case {case} wasn't stored and read back")
    }
  }

  // The time is promised for up to 200,000 cases.
  if count <= 200_000 and Clock.monotonic() - started >= 10s {
    panic("{count} cases were too slow")
  }
}

// Lays out a message whose last case is its fallback, and reads each even number, which a case has,
// and each odd one, which none has.
fn check_wide_fallback() {
  cases = List.filled_by(width, i => ("c{i}", u64(2 * i), Type<Primitive>.record([])))
  placed = lay_out(:message_with_fallback([("kind", sized(4, 4))], "kind", cases, "c{width - 1}"))
  :message(message) = placed.shape else panic("it should be a message")
  for number in 0..2 * width {
    expected = if number % 2 == 0 { number / 2 } else { width - 1 }
    bytes = u32(number).be_bytes()
    if message.read_number(bytes, 0, :big_endian) != u64(number) { panic("{number} wasn't read") }
    if message.read_case(bytes, 0, :big_endian) != expected {
      panic("{number} didn't read as case {expected}")
    }
  }
}

fn check_deep_refusal() {
  _ = lay_out(nest(sized(1, 3), with_flag)) catch error {
    if error == layout.Error { path: List.filled(depth, "inner"), problem: :invalid_alignment(3) } {
      return
    }
  }

  panic("a deep fault wasn't refused with its whole path")
}

fn main() {
  // Each of the small fields in the second half has to fill a gap in the first.
  members =
    List.filled_by(width, i => ("f{i}", if i < width / 2 { sized(12, 16) } else { sized(4, 4) }))
  check("a wide record", lay_out(:record(members)).size, 8 * width)
  check("a wide variant", lay_out(:variant(members)).size, 32)
  check("a wide header", lay_out(:message(members, "f{width - 1}", [])).size, 10 * width)
  check_many_cases(200_000)
  check_many_cases(width)
  check_wide_fallback()

  check("a deep record", lay_out(nest(sized(1, 1), with_flag)).size, depth + 1)
  check("a deep variant", lay_out(nest(sized(1, 1), or_byte)).size, depth + 1)
  check("a deep array", lay_out(nest(sized(3, 4), item => :array(item, 1))).size, 4)
  check("deep payloads", lay_out(nest(sized(1, 1), as_payload)).size, depth + 1)
  check("deep fallbacks", lay_out(nest(sized(1, 1), as_fallback)).size, depth + 1)
  check("deep headers", lay_out(nest(sized(1, 1), in_header)).size, depth + 1)
  check_deep_refusal()

  // Nothing recurses into a known layout, so this can go much deeper.
  var chain = lay_out(sized(1, 1))
  for _ in 0..width {
    chain = lay_out(:record([("inner", :known(chain)), ("flag", sized(1, 1))]))
  }

  check("a chain of known layouts", chain.size, width + 1)
  innermost =
    chain.locate(List.filled(width, layout.Step.field("inner"))) else panic("a part is missing")
  check("the innermost part", innermost.layout.size, 1)
}
