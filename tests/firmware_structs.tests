// Describes a firmware's structs as README.md says to, and in the ways that it warns against.
import layout { Rules }
import ./samples { Sample, extent, lay_out, offsets, uint, variant }

fn padded(header: List<(Text, Sample)>) -> List<(Text, Sample)> {
  header + [("end", :array(:record(header), 0))]
}

test "a header isn't padded, unless it ends with an empty array of itself" {
  header: List<(Text, Sample)> = [("length", uint(4)), ("kind", uint(1))]
  plain = lay_out(:message(header, "kind", [("level", 1, uint(2))]))
  expect offsets(plain) == [0, 4, 6] and plain.size == 8

  own_struct = lay_out(:message(padded(header), "kind", [("level", 1, uint(2))]))
  expect offsets(own_struct) == [0, 4, 8, 8] and own_struct.size == 12
}

type Width = Int where it is 1 | 2 | 4 | 8

test "a padded header puts a payload where it would be after a struct, under any rules" (
  before: List<Width>,
  after: List<Width>,
  payload: Width,
  reorder_fields: Bool,
  hide_tags: Bool,
) {
  widths = before + [1] + after
  header = List.filled_by(widths.size, i => ("{i}", uint(widths[i])))
  type: Sample = :message(padded(header), "{before.size}", [("only", 1, uint(payload))])
  message = lay_out(type, Rules { reorder_fields, hide_tags })
  firmware = lay_out(:record([("header", :record(header)), ("payload", uint(payload))]))
  expect extent(message) == extent(firmware)
  expect message.locate([:case("only")]) == firmware.locate([:field("payload")])
  for (name, _) in header {
    expect message.locate([:field(name)]) == firmware.locate([:field("header"), :field(name)])
  }
}

test "a tag and union is a message, though a variant has the same size" {
  rules = Rules { min_tag_size: 4 }
  apart = lay_out(variant([uint(4), uint(8)]), rules)
  expect apart.size == 16 and offsets(apart) == [4, 8]

  union: Sample =
    :message([("kind", uint(4))], "kind", [("small", 0, uint(4)), ("large", 1, uint(8))])
  together = lay_out(union, each(Rules {}, rules))
  expect together.size == 16 and offsets(together) == [0, 8, 8]
}
