import layout { Layout, Rules, Step }
import ./samples { command, empty, every_rule, lay_out, sized, uint }

fn nested_record() -> Layout {
  point = layout.Type.record([("x", uint(2)), ("y", uint(2))])
  body = layout.Type.variant([("ping", empty()), ("path", :array(point, 3))])
  lay_out(:record([("id", uint(4)), ("body", body)]))
}

test "a path's offsets add up through records, variants and arrays" {
  place = nested_record().locate([:field("body"), :case("path"), :item(2), :field("y")])
  expect place?.offset == 16 and place?.layout.size == 2
}

expect nested_record().locate([]) is some(whole) and whole.offset == 0 and whole.layout.size == 20

test "a path that doesn't fit the type leads nowhere" {
  paths: List<List<Step>> = [
    [:field("size")],
    [:case("id")],
    [:item(0)],
    [:field("id"), :field("id")],
    [:field("body"), :field("path")],
    [:field("body"), :case("path"), :item(3)],
    [:field("body"), :case("path"), :item(-1)],
    [:field("body"), :case("path"), :item(Int.max_value())],
  ]

  for path in paths { expect nested_record().locate(path) is none }
}

test "a part is only found by its whole name" {
  names: List<Text> = ["online", "upon", "On", "o", "on", ""]
  members = List.filled_by(names.size, i => (names[i], sized(i, 1)))
  (fields, cases) = (lay_out(:record(members)), lay_out(:variant(members)))
  for i, name in names {
    expect fields.locate([:field(name)])?.layout.size == i
    expect cases.locate([:case(name)])?.layout.size == i
  }

  other = each("onl", "n", "ON", "on ", "online2")
  expect fields.locate([:field(other)]) is none and cases.locate([:case(other)]) is none
}

test "the last item of the largest array can be found" {
  last = Int.max_value() - 1
  expect lay_out(:array(uint(1), last + 1)).locate([:item(last)])?.offset == last
}

test "a path leads into a message's header, its tag or a payload" {
  rules = each(Rules {}, every_rule)
  placed = lay_out(command(), rules)
  expect placed.locate([:field("flags")])?.offset == 3
  expect placed.locate([:field("kind")]) is some(tag) and tag.offset == 2 and tag.layout.size == 1
  expect placed.locate([:case("write"), :field("data")])?.offset == 16
  expect placed.locate([:case("read"), :field("count")])?.offset == 12
  expect placed.locate([each(Step.field("write"), :case("kind"), :item(0))]) is none
}

test "a message's field and case may share a name" {
  placed = lay_out(:message([("kind", uint(1))], "kind", [("kind", 9, uint(4))]))
  expect placed.locate([:field("kind")])?.offset == 0
    and placed.locate([:case("kind")])?.offset == 4
}
