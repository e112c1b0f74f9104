import layout { Rules, Tag }
import ./samples {
  absent, bool, empty, extent, hiding, lay_out, optional, plain_enum, pointer, record, sized, uint,
  variant, variant_of, with_unused,
}

test "an optional pointer is just a pointer, and null means none" {
  link = hiding(optional(pointer()))
  cases = variant_of(link)
  expect extent(link) == (8, 8) and link.niche is none
  expect cases.tag == Tag { offset: 0, size: 8, first: 0, last: 0, host: 1 }
  expect cases.tag_value(0) == 0 and cases.tag_value(1) is none
  expect cases.case_of(0) == 0 and cases.case_of(0x1000) == 1
}

test "a tag is only hidden if the rules allow it" { expect lay_out(optional(pointer())).size == 16 }

test "the cases on both sides of the host get numbers, in order" {
  cases = variant_of(hiding(variant([empty(), record([uint(4), bool()]), empty()])))
  expect cases.tag.offset == 4 and cases.tag.size == 1
  expect [0, 1, 2].map(case => cases.tag_value(case)) == [2, none, 3]
  expect [0, 1, 2, 3, 4].map(value => cases.case_of(u64(value))) == [1, 1, 0, 2, none]
}

test "nested variants share a niche until it runs out" {
  var type = bool()
  for depth in 0..254 {
    type = optional(type)
    nested = hiding(type)
    expect nested.size == 1 and variant_of(nested).tag_value(0) == u64(2 + depth)
  }

  expect hiding(optional(type)).size == 2
}

test "a tag can be hidden in another tag" {
  expect hiding(optional(plain_enum(255))).size == 1
  expect hiding(optional(plain_enum(256))).size == 2
}

test "min_tag_size doesn't widen a hidden tag, and a tag can be hidden in one that it widened" {
  rules = Rules { hide_tags: true, min_tag_size: 4 }
  expect lay_out(optional(bool()), rules).size == 1
  expect lay_out(optional(uint(1)), rules).size == 8

  nested = lay_out(optional(optional(uint(1))), rules)
  outer = variant_of(nested)
  expect nested.size == 8 and outer.tag_value(absent) == 2
  expect outer.tag.offset == 0 and outer.tag.size == 4
}

test "a tag isn't hidden where it has no room, or a second payload could overwrite it" {
  type = each(
    variant([empty(), uint(8)]),
    variant([empty(), pointer(), empty()]),
    variant([pointer(), uint(1)]),
    variant([uint(1), pointer()]),
    variant([:array(pointer(), 0), empty()]),
  )

  expect variant_of(hiding(type)).tag.host is none
}

test "a variant with one case passes its payload's niche on" {
  expect hiding(optional(variant([pointer()]))).size == 8
}

test "an empty payload is still aligned" {
  expect extent(hiding(variant([bool(), sized(0, 8)]))) == (8, 8)
}

test "a niche can end at the largest number, or have every number" {
  largest = u64.max_value()
  last = hiding(optional(with_unused(8, largest, largest)))
  expect variant_of(last).tag_value(0) == largest and last.niche is none

  never_valid = hiding(optional(with_unused(8, 0, largest)))
  expect never_valid.niche is some(niche) and niche.first == 1 and niche.last == largest
}
