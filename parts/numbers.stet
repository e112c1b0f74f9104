// Unsigned numbers of any size, in either byte order.
part of layout

pub type ByteOrder = little_endian | big_endian

pub spec fn number_in(bytes: [u8], order: ByteOrder) -> Int {
  match order {
    :little_endian => little_endian(bytes)
    :big_endian => big_endian(bytes)
  }
}

// The largest unsigned number of this many bytes, or the largest u64 if that's less.
fn largest_number(size: ByteCount) -> u64 {
  claim result == pow256(min(size, 8)) - 1

  if size >= 8 { u64.max_value() } else { (u64(1) << (8 * size)) - 1 }
}

// Returns none if the number is too large for a u64.
fn decode_number(bytes: [u8], order: ByteOrder) -> u64? {
  claim if result is some(number) {
    number == number_in(bytes, order)
  } else {
    number_in(bytes, order) > u64.max_value()
  }

  var number: u64 = 0
  for done in 0..bytes.size {
    invariant number == number_in(high_bytes(bytes, done, order), order)

    proof high_bytes_are_less(bytes, done + 1, order)
    number = try (try number.checked_mul(256)).checked_add(bytes[position(done, bytes.size, order)])
  }

  number
}

fn encode_number(edit bytes: [u8], number: u64, order: ByteOrder) {
  claim bytes.size == old bytes.size
  claim if number <= largest_number(bytes.size) { number_in(bytes, order) == number }

  var rest = number
  for i in reverse 0..bytes.size {
    invariant number
      == rest * pow256(bytes.size - i) + number_in(low_bytes(bytes, bytes.size - i, order), order)

    spec done = low_bytes(bytes, bytes.size - i - 1, order)
    byte = u8(rest % 256)
    bytes[position(i, bytes.size, order)] = byte
    proof little_endian_push(done, byte)
    proof big_endian_join([byte], done)
    rest /= 256
  }

  prove pow256(min(bytes.size, 8)) <= pow256(bytes.size)
}

// Where the byte is that has `rank` more significant ones before it.
fn position(rank: Size, size: Size, order: ByteOrder) -> Size {
  require rank < size

  match order {
    :little_endian => size - 1 - rank
    :big_endian => rank
  }
}

// The `count` most significant bytes.
spec fn high_bytes(bytes: [u8], count: Int, order: ByteOrder) -> [u8] {
  require 0 <= count <= bytes.size

  match order {
    :little_endian => bytes[bytes.size - count..]
    :big_endian => bytes[..count]
  }
}

// The `count` least significant bytes.
spec fn low_bytes(bytes: [u8], count: Int, order: ByteOrder) -> [u8] {
  require 0 <= count <= bytes.size

  match order {
    :little_endian => bytes[..count]
    :big_endian => bytes[bytes.size - count..]
  }
}

proof fn high_bytes_are_less(bytes: [u8], count: Int, order: ByteOrder) {
  require 0 <= count <= bytes.size
  decreases bytes.size - count
  claim number_in(high_bytes(bytes, count, order), order) <= number_in(bytes, order)

  if count < bytes.size { high_bytes_are_less(bytes, count + 1, order) }
}
