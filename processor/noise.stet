// Turns numbers into streams of random-looking bits.
//
// A generator draws a 32-bit number for each bit of the stream, and the bit is one if that number
// is below the stream's level. The draws are made a binary digit at a time, from the top, for
// sixty-four bits at once. Each digit settles half of the comparisons that are still tied, so the
// lower digits are seldom drawn. A word of digits depends only on its position, and so skipping
// some, or changing the size of a block, changes no stream.
import cpu/simd512
import ./bits { Length }

pub type Fraction = F64 where 0.0 <= it <= 1.0

// A fraction, in units of 2^-32. The range has room for one itself, which is above every draw.
pub type Level = Int where 0 <= it <= full_level

const level_digits = 32
pub const full_level = 1 << level_digits

// Wide blocks are the fastest for each word, and narrow ones waste less on a short stream.
const wide_block = 32
const narrow_block = 8

// 2^64 over the golden ratio, which is the step of the SplitMix64 generator.
const stride: u64 = 0x9e37_79b9_7f4a_7c15

pub fn level_of(value: Fraction) -> Level {
  (value * F64(full_level)).round().to_int() else panic("a fraction is finite")
}

pub fn level_of_count(ones: Int, length: Length) -> Level {
  require 0 <= ones <= length
  claim if ones == 0 { result == 0 }
  claim if ones == length { result == full_level }
  claim 2 * (result * length - ones * full_level).abs() <= length  // It's the nearest level.

  Int((i128(ones) * full_level + length / 2) / length)
}

// Says where a generator's draws start. No two generators of a run have the same key.
pub fn key_of(seed: u64, generator: Size) -> u64 {
  mix(mix(seed) +% (u64(generator) + 1) *% stride)
}

pub fn generate(edit out: [u64], length: Length, key: u64, level: Level) {
  require out.size == bits.word_count(length)

  if level == 0 {
    out.fill(0)
  } else if level == full_level {
    out.fill(u64.max_value())
  } else {
    compare_draws(edit out, key, u32(level))
  }

  bits.clear_padding(edit out, length)
}

simd fn compare_draws(edit out: [u64], key: u64, level: u32) {
  simd512.enable()
  wide_end = out.size.round_down(wide_block)
  for at in 0..wide_end by wide_block {
    out[at..at + wide_block].copy_from(compare_block<wide_block>(key, level, at))
  }

  for at in wide_end..out.size by narrow_block {
    block = compare_block<narrow_block>(key, level, at)
    size = min(narrow_block, out.size - at)
    out[at..at + size].copy_from(block[..size])
  }
}

// Returns n words of a stream, starting at `first_word`.
inline fn compare_block<n>(key: u64, level: u32, first_word: Size) -> [u64; n] {
  var below = [u64(0); n], tied = [u64.max_value(); n], position = [u64(0); n]
  for k in 0..n {
    position[k] = key +% (u64(first_word) + u64(k)) *% (stride *% level_digits)
  }

  // A draw that's still tied after the level's last one can't be below it.
  for place in reverse level.trailing_zeros()..level_digits {
    level_digit = u64(0) -% u64((level >> place) & 1)
    var any_tied: u64 = 0
    for k in 0..n {
      drawn = mix(position[k])
      position[k] = position[k] +% stride
      below[k] |= tied[k] & level_digit & ~drawn
      tied[k] &= ~(drawn ^ level_digit)
      any_tied |= tied[k]
    }

    if any_tied == 0 { break }
  }

  below
}

// SplitMix64's output function.
inline fn mix(position: u64) -> u64 {
  first = (position ^ (position >> 30)) *% 0xbf58_476d_1ce4_e5b9
  second = (first ^ (first >> 27)) *% 0x94d0_49bb_1331_11eb
  second ^ (second >> 31)
}
