// The caller's primitives, which are checked here as they come in.
part of layout

// The facts about a primitive type, in bytes. The alignment has to be a power of two. The size
// needn't be a multiple of it, so a GPU's vector may have a size of 12 and an alignment of 16.
pub data Primitive { size: Int, alignment: Int, unused: Unused? = none }

// Values that a primitive never takes, from `first` up to and including `last`, when all of its
// bytes are read as one unsigned number. A Bool's are 2 to 255, and a non-null pointer's are 0
// to 0.
pub data Unused { first: u64, last: u64 }

pub spec fn Primitive.is_valid(self) -> Bool {
  @size >= 0
    and @alignment.is_power_of_two()
    and if @unused is some(unused) {
      unused.first <= unused.last <= largest_number(@size)
    } else {
      true
    }
}

// Whether a layout says just what the caller said about a primitive.
pub spec fn Layout.is_primitive(self, primitive: Primitive) -> Bool {
  @shape is :primitive
    and @size == primitive.size
    and @alignment == primitive.alignment
    and if @niche is some(niche) {
      primitive.unused == Unused { first: niche.first, last: niche.last }
    } else {
      primitive.unused is none
    }
}

// This is inline for speed, since most calls of `of` are for a primitive.
inline fn primitive_layout(primitive: Primitive) -> Layout fails Error {
  claim succeeds == primitive.is_valid()
  claim if succeeds { result.is_primitive(primitive) }

  size = ByteCount.of(primitive.size) else fail refusal(:negative_size(primitive.size))
  alignment =
    Alignment.of(primitive.alignment) else fail refusal(:invalid_alignment(primitive.alignment))

  var niche: Niche? = none
  if primitive.unused is some(unused) {
    if not unused.first <= unused.last <= largest_number(size) {
      fail refusal(:invalid_unused(unused))
    }

    niche = Niche { offset: 0, size, first: unused.first, last: unused.last }
  }

  Layout { size, alignment, shape: Frozen.of(Shape.primitive), niche }
}
