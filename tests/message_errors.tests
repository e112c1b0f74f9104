import layout { Error, Primitive, Rules }
import ./samples {
  Sample, bool, command, empty, lay_out, most, open_report, record, report, sized, tag_only, uint,
  verdict, with_fallback,
}

test verdict {
  command(tag: "type")     => "the tag \"type\" isn't in the header"
  :message([], "kind", []) => "the tag \"kind\" isn't in the header"
  command(sized(16, 16))   => "the tag \"kind\" isn't a primitive of 1 to 8 bytes"
  command(write: 255)      => "accepted"
  command(write: 256)      => "the number 256 of \"write\" doesn't fit the tag"
  command(bool())          => "the number 129 of \"write\" is among the tag's unused values"
  command(write: 16)       => "\"write\" and \"read\" both have the number 16"
}

test "a tag has to be a primitive of 1 to 8 bytes, whether it's described or known" {
  kind = each(record([uint(1)]), :array(uint(1), 1), sized(16, 16), sized(9, 1), sized(0, 1))
  expect lay_out(command(each(kind, :known(lay_out(kind))))) fails Error {
    path: [],
    problem: :invalid_tag("kind"),
  }
}

expect lay_out(command(:known(lay_out(bool())))) fails Error {
  path: [],
  problem: :unused_number("write", 129),
}

test "a message has to be within max_size" {
  expect lay_out(command(), Rules { max_size: 24 }).size == 24
  expect lay_out(command(), Rules { max_size: 23 }) fails Error { path: [], problem: :too_large }
  expect lay_out(command(), Rules { max_size: 15 }) fails Error {
    path: ["write"],
    problem: :too_large,
  }
}

test "a message that overflows is refused, with its own path" {
  expect lay_out(tag_only(uint(1), [0], :array(uint(1), most - 1))).size == most

  body = each(
    tag_only(uint(1), [0], :array(uint(1), most)),
    tag_only(uint(2), [0], :array(uint(1), most - 2)),
    :message([("kind", uint(1)), ("rest", sized(most, 1))], "kind", []),
    :message([("kind", uint(1)), ("rest", sized(most - 1, 1))], "kind", [("a", 0, sized(0, 2))]),
  )

  expect lay_out(body) fails Error { path: [], problem: :too_large }
  expect lay_out(:record([("body", body)])) fails Error { path: ["body"], problem: :too_large }
}

test "faults are found in the header, the tag, each case's name, number and payload, then the size" {
  var header: List<(Text, Sample)> = [("big", sized(most, 1)), ("big", uint(3))]
  var cases: List<(Text, u64, Sample)> = [("a", 1, empty()), ("a", 1, uint(3)), ("c", 256, empty())]
  expect verdict(:message(header, "kind", cases)) == "the name \"big\" is used twice"
  header[1].0 = "type"
  expect verdict(:message(header, "kind", cases)) == "type: the alignment 3 isn't a power of two"
  header[1].1 = uint(1)
  expect verdict(:message(header, "kind", cases)) == "the tag \"kind\" isn't in the header"
  expect verdict(:message(header, "type", cases)) == "the name \"a\" is used twice"
  cases[1].0 = "b"
  expect verdict(:message(header, "type", cases)) == "\"a\" and \"b\" both have the number 1"
  cases[1].1 = 2
  expect verdict(:message(header, "type", cases)) == "b: the alignment 3 isn't a power of two"
  cases[1].2 = empty()
  expect verdict(:message(header, "type", cases)) == "the number 256 of \"c\" doesn't fit the tag"
  cases[2].1 = 3
  expect lay_out(:message(header, "type", cases)) fails Error { path: [], problem: :too_large }
}

test "a fallback has to be the name of a case" {
  name = each("unknown", "kind", "")
  body = with_fallback(report(), name)
  expect lay_out(body) fails Error { path: [], problem: :missing_fallback(given) } and given == name
  expect verdict(:record([("body", body)])) == "body: the fallback \"{name}\" isn't a case"
}

expect lay_out(with_fallback(tag_only(uint(1), []), "rest")) fails Error {
  path: [],
  problem: :missing_fallback("rest"),
}

test "a fallback is looked for after the cases' faults, and before the size" {
  expect verdict(with_fallback(report(write: 1), "unknown"))
    == "\"ping\" and \"write\" both have the number 1"
  expect verdict(with_fallback(tag_only(uint(1), [0], uint(3)), "unknown"))
    == "0: the alignment 3 isn't a power of two"

  tight = Rules { max_size: 31 }
  expect lay_out(with_fallback(report(), "unknown"), tight) fails Error {
    path: [],
    problem: :missing_fallback("unknown"),
  }

  expect lay_out(open_report(), tight) fails Error { path: [], problem: :too_large }

  overflowing = tag_only(uint(1), [0], :array(uint(1), most))
  expect verdict(with_fallback(overflowing, "unknown")) == "the fallback \"unknown\" isn't a case"
}

// Two messages with an invalid primitive named x, which is a field of one and a case of the other.
fn faulty_at_x() -> List<Sample> {
  [
    :message([("kind", uint(1)), ("x", uint(3))], "kind", []),
    :message([("kind", uint(1))], "kind", [("x", 1, uint(3))]),
  ]
}

test "a header field and a case of one name have the same path" {
  expect verdict(each(faulty_at_x())) == "x: the alignment 3 isn't a power of two"
}

// Fails for an invalid primitive, with the error from a call of `of` that has it as a field.
fn describe_by_laying_out(primitive: Primitive) -> Primitive fails Error {
  _ = lay_out(:record([("inner", :primitive(primitive))]))
  primitive
}

test "the caller's failure gets no path in a message, even if it's another call's Error" {
  expect layout.of(each(faulty_at_x()), describe_by_laying_out) fails Error {
    path: ["inner"],
    problem: :invalid_alignment(3),
  }
}
