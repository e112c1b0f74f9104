import layout { Error }
import ./samples { Sample, extent, lay_out, most, offsets, record, sized, uint }

test "fields in declared order are padded as C pads them" {
  padded = lay_out(record([uint(1), uint(8), uint(2)]))
  expect offsets(padded) == [0, 8, 16] and extent(padded) == (24, 8)
}

test "a nested record keeps its alignment and its padding" {
  outer = lay_out(record([uint(1), record([uint(4), uint(1)]), uint(1)]))
  expect offsets(outer) == [0, 4, 12] and extent(outer) == (16, 4)
}

test "an empty field takes no room, but is still aligned" {
  expect extent(lay_out(record([]))) == (0, 1)
  expect offsets(lay_out(record([uint(1), sized(0, 4), uint(1)]))) == [0, 4, 4]
}

test "a field can follow a primitive that's smaller than its alignment" {
  light = lay_out(record([sized(12, 16), uint(4)]))
  expect offsets(light) == [0, 12] and extent(light) == (16, 16)
}

test "an alignment has to be a power of two" {
  alignment = each(0, -1, -8, 3, 12, Int.min_value(), Int.max_value())
  expect lay_out(sized(4, alignment)) fails Error { problem: :invalid_alignment(_), .. }
}

expect extent(lay_out(sized(1, 1 << 62))) == (1, 1 << 62)
expect lay_out(sized(-1, 1)) fails Error { problem: :negative_size(-1), .. }

test "a record is refused if a field, its padding or the padding at the end overflows" {
  expect lay_out(record([sized(most - 1, 1), uint(1)])).size == most

  fields =
    each([sized(most, 1), uint(1)], [sized(most, 1), sized(0, 2)], [uint(2), sized(most - 2, 1)])
  expect lay_out(record(fields)) fails Error { problem: :too_large, .. }
}

test "a name can be used once in each record" {
  expect lay_out(:record([("a", :record([("a", uint(1))]))])).size == 1
  expect lay_out(:record([("a", uint(1)), ("a", uint(1))])) fails Error {
    problem: :duplicate_name("a"),
    ..,
  }
}

test "a repeated name is refused however far it is from its twin" {
  between = List.filled_by(each(1, 2, 2_000), i => ("f{i}", uint(1)))
  members = [("a", uint(1))] + between + [("a", uint(2))]
  type: Sample = each(:record(members), :variant(members))
  expect lay_out(type) fails Error { path: [], problem: :duplicate_name("a") }
}

test "names that are only alike aren't repeats" {
  members = ["a", "ab", "A", "a ", ""].map(name => (Text(name), uint(1)))
  expect lay_out(:record(members)).size == 5 and lay_out(:variant(members)).size == 2
}
