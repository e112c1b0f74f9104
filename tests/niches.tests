import layout { Error, Niche, Rules }
import ./samples { bool, empty, lay_out, plain_enum, pointer, record, uint, variant, with_unused }

expect lay_out(bool()).niche == Niche { offset: 0, size: 1, first: 2, last: 255 }
expect lay_out(uint(1)).niche is none

test "a record offers the niche that has the most values" {
  nested = lay_out(record([pointer(), record([uint(2), bool()]), bool()]))
  expect nested.niche == Niche { offset: 10, size: 1, first: 2, last: 255 }
}

test "an array offers its first item's niche, if it has a first item" {
  expect lay_out(:array(bool(), 3)).niche == lay_out(bool()).niche
  expect lay_out(:array(bool(), 0)).niche is none
}

test "a variant offers the numbers that its tag doesn't use" {
  expect lay_out(plain_enum(255)).niche == Niche { offset: 0, size: 1, first: 255, last: 255 }
  expect lay_out(plain_enum(256)).niche is none

  wide = lay_out(plain_enum(3), Rules { min_tag_size: 8 })
  expect wide.niche == Niche { offset: 0, size: 8, first: 3, last: u64.max_value() }
}

test "a variant doesn't offer a payload's niche, which another case could fill with anything" {
  either = lay_out(variant([with_unused(4, 0, 1 << 30), uint(4), empty()]))
  expect either.niche == Niche { offset: 0, size: 1, first: 3, last: 255 }
}

test "unused values have to be a range that the primitive can hold" {
  type = each(with_unused(1, 2, 256), with_unused(4, 0, 1 << 32), with_unused(1, 3, 2))
  expect lay_out(type) fails Error { problem: :invalid_unused(_), .. }
}
