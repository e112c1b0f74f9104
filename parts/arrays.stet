// Spaces an array's items.
part of layout

// Returns none if the size overflows.
fn array_layout(item: Layout, count: Count) -> Layout? {
  spec spacing = next_multiple(item.size, item.alignment)

  claim (result is none) == (max(count, 1) * spacing > Int.max_value())
  claim if result is some(layout) {
    layout.extent() == array_extent(item.extent(), count)
      and layout.shape is :array(array)
      and array.count == count
      and identical(array.item, item)
  }

  stride = try align_up(item.size, item.alignment)
  size = try count.checked_mul(stride)
  Layout {
    size,
    alignment: item.alignment,
    shape: Frozen.of(Shape.array(Array { item, count, stride })),
    niche: if count > 0 { item.niche } else { none },
  }
}
