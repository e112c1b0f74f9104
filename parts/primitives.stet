// The caller's primitives, which are checked here as they come in.
part of layout

// The facts about a primitive type, in bytes. The alignment has to be a power of two. The size
// needn't be a multiple of it, so a GPU's vector may have a size of 12 and an alignment of 16.
pub data Primitive { size: Int, alignment: Int }

fn primitive_layout(primitive: Primitive) -> Layout fails Error {
  claim succeeds == (primitive.size >= 0 and primitive.alignment.is_power_of_two())
  claim if succeeds {
    result.size == primitive.size and result.alignment == primitive.alignment
  }

  size = ByteCount.of(primitive.size) else fail refusal(:negative_size(primitive.size))
  alignment =
    Alignment.of(primitive.alignment) else fail refusal(:invalid_alignment(primitive.alignment))
  Layout { size, alignment, shape: Frozen.of(Shape.primitive) }
}
