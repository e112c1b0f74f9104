import layout { Error, Rules }
import ./samples { bool, hiding, lay_out, offsets, optional, record, sized, uint }

test "a type can be as large as max_size, and no larger" {
  rules = Rules { max_size: 16 }
  expect lay_out(:array(uint(4), 4), rules).size == 16
  expect lay_out(record([uint(1), :array(uint(4), 4)]), rules) fails Error {
    path: [],
    problem: :too_large,
  }

  expect lay_out(record([uint(1), :array(uint(4), 5)]), rules) fails Error {
    path: ["1"],
    problem: :too_large,
  }

  expect lay_out(:known(lay_out(uint(32))), rules) fails Error { problem: :too_large, .. }
}

test "max_size applies to the item of an empty array, unless that's inside a known layout" {
  rules = Rules { max_size: 16, reorder_fields: each(false, true) }
  item = sized(100, 1)
  expect lay_out(:array(item, 0), rules) fails Error { problem: :too_large, .. }
  expect lay_out(:array(:known(lay_out(item)), 0), rules) fails Error { problem: :too_large, .. }
  expect lay_out(:known(lay_out(:array(item, 0))), rules).size == 0
}

test "max_size applies to the size after reordering" {
  type = record([uint(1), uint(8), uint(1)])
  expect lay_out(type, Rules { reorder_fields: true, max_size: 16 }).size == 16
}

test "a known layout keeps its own order inside a reordered record" {
  c_struct = lay_out(record([uint(1), uint(4), uint(1)]))
  outer = lay_out(record([uint(1), :known(c_struct), uint(1)]), Rules { reorder_fields: true })
  expect offsets(outer) == [12, 0, 13]
  expect outer.shape is :record(fields) and offsets(fields[1].layout) == [0, 4, 8]
}

expect hiding(optional(:known(lay_out(bool())))).size == 1

test "known layouts are shared, so a type with 2^62 fields is quick to lay out" {
  var doubled = lay_out(uint(1))
  for _ in 0..62 {
    doubled = lay_out(record([:known(doubled), :known(doubled)]))
  }

  expect doubled.size == 1 << 62
  expect lay_out(record([:known(doubled), :known(doubled)])) fails Error { problem: :too_large, .. }
}
