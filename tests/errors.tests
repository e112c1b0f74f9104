import layout { Error, Primitive, Type }
import ./samples { Sample, empty, lay_out, sized, uint, verdict, with_unused }

test verdict {
  uint(3)                                   => "the alignment 3 isn't a power of two"
  sized(-2, 1)                              => "the size -2 is negative"
  with_unused(1, 2, 256)                    => "2 to 256 isn't a range that the primitive can hold"
  :array(uint(1), -1)                       => "the count -1 is negative"
  :record([("a", empty()), ("a", empty())]) => "the name \"a\" is used twice"
  :array(uint(2), 1 << 62)                  => "the size overflows, or is over the rules' max_size"
}

test "a refusal says where the fault is" {
  expect verdict(:record([("header", :record([("id", uint(3))]))]))
    == "header.id: the alignment 3 isn't a power of two"
}

test "a path has the names of fields and cases, and nothing for an array" {
  point: Sample = :record([("x", uint(2)), ("y", uint(3))])
  type: Sample = :record([("body", :variant([("ping", empty()), ("path", :array(point, 3))]))])
  expect lay_out(type) fails Error { path: ["body", "path", "y"], problem: :invalid_alignment(3) }
}

data Unknown { name: Text }

fn describe(name: Text) -> Primitive fails Unknown {
  if name != "byte" { fail Unknown { name } }
  Primitive { size: 1, alignment: 1 }
}

test "the caller's own failure passes through" {
  type: Type<Text> = :record([("a", :primitive("quad"))])
  expect layout.of(type, name => fail Unknown { name }) fails Unknown { name: "quad" }
}

test "the caller's first failure passes through every kind of type, even an empty array" {
  cases: Type<Text> = :variant([
    ("a", :primitive("byte")),
    ("b", :array(:primitive("quad"), 0)),
    ("c", :primitive("half")),
  ])

  expect layout.of(:record([("cases", cases)]), describe) fails Unknown { name: "quad" }
}
