// Why comparing a digit at a time, and stopping early, is the same as comparing whole draws, and
// why no two generators have the same key.
part of noise

// Whether each bit of a stream's word says if its draw is below the level.
spec fn is_compared(below: u64, key: u64, level: u32, word: Int) -> Bool {
  every lane in 0..64 {
    has_bit(below, lane) == (leading_digits(key, word, lane, level_digits) < level)
  }
}

// The same, as far as the first `count` digits can tell, with `tied` for draws where they can't.
spec fn is_compared_to(below: u64, tied: u64, key: u64, level: u32, word: Int, count: Int) -> Bool {
  every lane in 0..64 {
    has_bit(below, lane) == (leading_digits(key, word, lane, count) < level_prefix(level, count))
      and has_bit(tied, lane)
        == (leading_digits(key, word, lane, count) == level_prefix(level, count))
  }
}

// The number that a level's first few digits make.
spec fn level_prefix(level: u32, count: Int) -> Int {
  if 0 < count <= level_digits { level >> (level_digits - count) } else { 0 }
}

proof fn prefix_grows(level: u32, count: Int) {
  require 0 <= count < level_digits
  claim level_prefix(level, count + 1)
    == 2 * level_prefix(level, count) + ((level >> (31 - count)) & 1)
}

proof fn compares_digit(below: u64, tied: u64, key: u64, level: u32, word: Int, count: Int) {
  require 0 <= count < level_digits, is_compared_to(below, tied, key, level, word, count)

  spec drawn = mix(position_of(key, word, count))
  spec digit = u64(0) -% u64((level >> (31 - count)) & 1)
  claim is_compared_to(
    below | (tied & digit & ~drawn),
    tied & ~(drawn ^ digit),
    key,
    level,
    word,
    count + 1,
  )

  prefix_grows(level, count)
}

// The rest of the digits can be skipped once no draw is tied, or once the level has only zeros
// left.
proof fn is_settled(below: u64, tied: u64, key: u64, level: u32, word: Int, count: Int) {
  require 0 <= count <= level_digits, is_compared_to(below, tied, key, level, word, count)
  require tied == 0 or count >= level_digits - level.trailing_zeros()
  claim is_compared(below, key, level, word)
  decreases level_digits - count

  if count < level_digits {
    drawn = mix(position_of(key, word, count))
    digit = u64(0) -% u64((level >> (31 - count)) & 1)
    compares_digit(below, tied, key, level, word, count)
    is_settled(below, tied & ~(drawn ^ digit), key, level, word, count + 1)
  }
}

// Multiplying by a factor that has an inverse loses nothing.
proof fn product_is_reversible(x: u64, factor: u64, inverse: u64) {
  require factor * inverse % (1 << 64) == 1
  claim (x *% factor) *% inverse == x
}

spec fn unshifted(x: u64, shift: Int) -> u64 {
  require 22 <= shift < 32

  x ^ (x >> shift) ^ (x >> (2 * shift))
}

spec fn unmixed(output: u64) -> u64 {
  first = unshifted(unshifted(output, 31) *% 0x3196_42b2_d24d_8ec3, 27)
  unshifted(first *% 0x96de_1b17_3f11_9089, 30)
}

proof fn shift_is_reversible(x: u64) {
  claim unshifted(x ^ (x >> 27), 27) == x by bits
  claim unshifted(x ^ (x >> 30), 30) == x by bits
  claim unshifted(x ^ (x >> 31), 31) == x by bits
}

proof fn mix_is_reversible(position: u64) {
  claim unmixed(mix(position)) == position

  first = (position ^ (position >> 30)) *% 0xbf58_476d_1ce4_e5b9
  second = (first ^ (first >> 27)) *% 0x94d0_49bb_1331_11eb
  shift_is_reversible(first)
  shift_is_reversible(second)
  product_is_reversible(position ^ (position >> 30), 0xbf58_476d_1ce4_e5b9, 0x96de_1b17_3f11_9089)
  product_is_reversible(first ^ (first >> 27), 0x94d0_49bb_1331_11eb, 0x3196_42b2_d24d_8ec3)
}

// A key gives its generator's number back.
proof fn key_is_reversible(seed: u64, generator: Size) {
  claim (unmixed(key_of(seed, generator)) -% mix(seed)) *% 0xf1de_83e1_9937_733d == generator + 1

  offset = (u64(generator) + 1) *% stride
  mix_is_reversible(mix(seed) +% offset)
  prove unmixed(key_of(seed, generator)) -% mix(seed) == offset
  product_is_reversible(u64(generator) + 1, stride, 0xf1de_83e1_9937_733d)
}
