import layout { Error, Layout, Rules }
import ./samples { Sample, extent, lay_out, offsets, record, sized, uint }

fn reordered(type: Sample) -> Layout { lay_out(type, Rules { reorder_fields: true }) }

test "the most strictly aligned fields go first, and ties keep their order" {
  compact = reordered(record([uint(1), uint(8), uint(1), uint(2)]))
  expect offsets(compact) == [10, 0, 11, 8] and extent(compact) == (16, 8)
}

test "fields stay in declared order if moving them saves nothing" {
  expect offsets(reordered(record([uint(1), uint(8)]))) == [0, 8]
}

test "small fields fill the gaps after primitives that are smaller than their alignment" {
  vector = sized(12, 16)
  light = reordered(record([vector, vector, uint(4), uint(4)]))
  expect offsets(light) == [0, 16, 12, 28] and light.size == 32
}

test "declared order is kept where the heuristic would do worse" {
  // The heuristic would put the last field second, and push the second to offset 8.
  tight = reordered(record([sized(2, 4), sized(1, 4), sized(3, 1)]))
  expect offsets(tight) == [0, 4, 5] and tight.size == 8
}

test "a record that overflows in declared order may fit when it's reordered" {
  large = record([uint(1), sized(1 << 62, 1 << 61), uint(1)])
  expect lay_out(large) fails Error { problem: :too_large, .. }
  expect reordered(large).size == 3 * (1 << 61)
}

test "a record that fits in declared order isn't refused when it's reordered" {
  tight = record([sized(2, 4), sized(1, 4), sized(Int.max_value() - 8, 1)])
  expect reordered(tight).size == Int.max_value() - 3
}

type Exponent = Int where 0 <= it <= 5

test "there are no gaps if each size is a multiple of its alignment" (
  fields: List<(Exponent, u8)>,
) {
  sizes = fields.map(((exponent, count)) => Int(count) << exponent)
  compact = reordered(record(fields.map(((exponent, count)) => :array(uint(1 << exponent), count))))
  expect compact.size == sizes.sum().round_up(compact.alignment)
}
