import layout { Rules }
import ./samples {
  Sample, command, empty, every_rule, extent, lay_out, message_of, offsets, record, sized, tag_only,
  uint,
}

test "a header keeps its order and its tag under any rules, and the payloads start together" {
  placed = lay_out(command(), each(Rules {}, every_rule))
  expect extent(placed) == (24, 8) and offsets(placed) == [0, 2, 3, 8, 8, 8]

  message = message_of(placed)
  expect message.cases.map(case => case.name) == ["ping", "write", "read"]
  expect message.numbers == [1, 129, 16]
  expect message.tag().name == "kind" and message.tag().layout == lay_out(uint(1))
}

test "payloads start after the last field, at an offset that suits the most strictly aligned" {
  header: List<(Text, Sample)> = [("a", uint(1)), ("kind", uint(2)), ("b", uint(1))]
  one = lay_out(:message(header, "kind", [("x", 258, uint(1))]))
  expect offsets(one) == [0, 2, 4, 5] and one.size == 6

  two: Sample =
    :message(header, "kind", [("x", 258, uint(1)), ("y", 7, record([uint(1), uint(4), uint(1)]))])
  (rules, size) = each((Rules {}, 20), (Rules { reorder_fields: true }, 16))
  expect offsets(lay_out(two, rules)) == [0, 2, 4, 8, 8] and lay_out(two, rules).size == size
}

test "a part of no size still counts toward the alignment" {
  marker = sized(0, 8)
  payload = lay_out(:message([("kind", uint(1))], "kind", [("a", 0, uint(1)), ("b", 1, marker)]))
  expect extent(payload) == (16, 8) and offsets(payload) == [0, 8, 8]

  field = lay_out(:message([("end", marker), ("kind", uint(1))], "kind", []))
  expect extent(field) == (8, 8)
}

test "the tag keeps its primitive's size and alignment" {
  expect extent(lay_out(tag_only(sized(3, 1), [0xff_ffff]), every_rule)) == (3, 1)
  expect extent(lay_out(tag_only(sized(8, 2), []), every_rule)) == (8, 2)
  expect extent(lay_out(tag_only(sized(1, 4), [0]), every_rule)) == (4, 4)
}

expect lay_out(command(kind: :known(lay_out(uint(1))))) == lay_out(command())

test "a header field's type follows the rules, unless it's a known layout" {
  padded = record([uint(1), uint(4), uint(1)])
  (first, offset) = each((padded, 8), (Sample.known(lay_out(padded)), 12))
  type: Sample = :message([("first", first), ("kind", uint(1))], "kind", [("ping", 1, empty())])
  expect offsets(lay_out(type, every_rule)) == [0, offset, offset + 1]
}

test "a known payload keeps its declared order when reordering is on" {
  payload: Sample = :known(lay_out(record([uint(1), uint(4), uint(1)])))
  message = message_of(lay_out(tag_only(uint(1), [7], payload), every_rule))
  expect offsets(message.cases[0].layout) == [0, 4, 8]
}

test "layouts that have messages can be compared, and used as keys" {
  layouts = Set.of([command(), command(write: 130), command()].map(type => lay_out(type)))
  expect layouts.size == 2 and lay_out(command()) != lay_out(command(write: 130))
}
