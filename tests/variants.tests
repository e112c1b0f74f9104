import layout { Error, Rules, Tag }
import ./samples {
  empty, extent, lay_out, most, offsets, plain_enum, sized, uint, variant, variant_of,
}

test "payloads share the room after the tag" {
  number = lay_out(variant([uint(1), uint(8), uint(2), empty()]))
  expect offsets(number) == [1, 8, 2, 1] and extent(number) == (16, 8)
  expect variant_of(number).tag == Tag { offset: 0, size: 1, first: 0, last: 255, host: none }
}

test "a tag is as small as its cases allow" {
  (count, size) = each((0, 0), (1, 0), (2, 1), (256, 1), (257, 2), (65_536, 2), (65_537, 4))
  expect extent(lay_out(plain_enum(count))) == (size, max(size, 1))
}

expect extent(lay_out(variant([uint(4)]))) == (4, 4)

test "the rules can ask for a larger tag" {
  rules = Rules { min_tag_size: 4 }
  expect extent(lay_out(plain_enum(1), rules)) == (4, 4)
  expect offsets(lay_out(variant([uint(1), uint(8)]), rules)) == [4, 8]
  expect lay_out(plain_enum(257), Rules { min_tag_size: 1 }).size == 2
}

test "each case has a number, and other numbers stand for nothing" {
  colors = variant_of(lay_out(plain_enum(3)))
  expect colors.tag_value(0) == 0 and colors.tag_value(2) == 2
  expect colors.case_of(2) == 2 and colors.case_of(3) is none
  expect colors.case_of(u64.max_value()) is none
}

test "a case can be found by its name" {
  switch = variant_of(lay_out(:variant([("off", empty()), ("on", empty())])))
  expect switch.case_named("on") == 1 and switch.case_named("dim") is none
}

test "a case is only found by its whole name" {
  names: List<Text> = ["online", "upon", "On", "o", "on", ""]
  status = variant_of(lay_out(:variant(names.map(name => (name, empty())))))
  for i, name in names { expect status.case_named(name) == i }
  expect status.case_named(each("onl", "n", "ON", "on ", "online2")) is none
}

test "a variant is refused if its tag or its padding makes it overflow" {
  expect lay_out(variant([sized(most - 1, 1), empty()])).size == most

  cases =
    each([sized(most, 1), empty()], [sized(most - 1, 1), uint(2)], [sized(1, 1 << 62), empty()])
  expect lay_out(variant(cases)) fails Error { problem: :too_large, .. }
}

test "two cases can't have one name" {
  expect lay_out(:variant([("a", empty()), ("a", empty())])) fails Error {
    problem: :duplicate_name("a"),
    ..,
  }
}
