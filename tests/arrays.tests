import layout { Error, Rules }
import ./samples { extent, lay_out, most, offsets, record, sized, uint }

expect extent(lay_out(:array(uint(4), 3))) == (12, 4)
expect extent(lay_out(:array(:array(record([uint(2), uint(1)]), 3), 5))) == (60, 2)
expect lay_out(:array(uint(1), -1)) fails Error { problem: :negative_count(-1), .. }

test "items are spaced so that each one is aligned" {
  vectors = lay_out(:array(sized(12, 16), 3))
  expect vectors.shape is :array(array) and array.stride == 16 and vectors.size == 48
}

test "an array of no items takes no room, but is still aligned" {
  header = lay_out(record([uint(1), :array(uint(8), 0)]))
  expect offsets(header) == [0, 8] and extent(header) == (8, 8)
}

test "an array can be as long as its size allows" {
  expect lay_out(:array(uint(1), most)).size == most
  expect lay_out(:array(:array(record([]), most), most)).size == 0
  expect lay_out(:array(uint(2), 1 << 62)) fails Error { problem: :too_large, .. }

  // This would wrap around to 0.
  expect lay_out(:array(:array(uint(1), 1 << 32), 1 << 32)) fails Error { problem: :too_large, .. }

  // The item's size fits, but its stride doesn't.
  expect lay_out(:array(sized(most, 2), 1)) fails Error { problem: :too_large, .. }
}

test "a long array is accepted under any rules" {
  rules = Rules { reorder_fields: each(false, true), hide_tags: each(false, true) }
  count = each(1_001, 1 << 32, (1 << 61) - 1)
  expect lay_out(:array(uint(4), count), rules).size == 4 * count
}

test "an array of no items is refused if its item is, or if its stride overflows" {
  expect lay_out(:array(uint(3), 0)) fails Error { problem: :invalid_alignment(3), .. }
  expect lay_out(:array(sized(most, 2), 0)) fails Error { problem: :too_large, .. }
}
