// Turns numbers into streams of random-looking bits.
//
// A generator draws a 32-bit number for each bit of the stream, and the bit is one if that number
// is below the stream's level. The draws are made a binary digit at a time, from the top, for
// sixty-four bits at once. Each digit settles half of the comparisons that are still tied, so the
// lower digits are seldom drawn. A word of digits depends only on its position, and so skipping
// some, or changing the size of a block, changes no stream.
part proofs/noise

import cpu/simd512
import ./bits { Length }

pub type Fraction = F64 where 0.0 <= it <= 1.0

// A fraction, in units of 2^-32. The range has room for one itself, which is above every draw.
pub type Level = Int where 0 <= it <= full_level

const level_digits = 32
pub const full_level = 1 << level_digits

// Wide blocks are the fastest for each word, and narrow ones waste less on a short stream.
const wide_block = 32
const narrow_block = 8

// 2^64 over the golden ratio, which is the step of the SplitMix64 generator.
const stride: u64 = 0x9e37_79b9_7f4a_7c15

pub fn level_of(value: Fraction) -> Level {
  claim if value == 0.0 { result == 0 }
  claim if value == 1.0 { result == full_level }

  // It's the nearest level.
  claim F64(result) == (value * 4_294_967_296.0).round()
  claim result == nearest_level(value)

  (value * F64(full_level)).round().to_int() else panic("a fraction is finite")
}

pub spec fn nearest_level(value: F64) -> Int { (value * 4_294_967_296.0).round().to_int() else 0 }

// The chance of a one in a stream that's generated from the value.
pub fn rounded(value: Fraction) -> F64 { F64(level_of(value)) / F64(full_level) }

pub fn level_of_count(ones: Int, length: Length) -> Level {
  require 0 <= ones <= length
  claim if ones == 0 { result == 0 }
  claim if ones == length { result == full_level }
  claim 2 * (result * length - ones * full_level).abs() <= length  // It's the nearest level.

  Int((i128(ones) * full_level + length / 2) / length)
}

// Says where a generator's draws start. No two generators of a run have the same key.
pub fn key_of(seed: u64, generator: Size) -> u64 {
  mix(mix(seed) +% (u64(generator) + 1) *% stride)
}

pub proof fn keys_differ(seed: u64, a: Size, b: Size) {
  require a != b
  claim key_of(seed, a) != key_of(seed, b)

  key_is_reversible(seed, a)
  key_is_reversible(seed, b)  // So equal keys would give back the same number.
}

// The number that a generator draws for bit t.
pub spec fn draw(key: u64, t: Int) -> Int {
  claim 0 <= result < full_level

  leading_digits(key, t / 64, t % 64, level_digits)
}

// The number that a draw's first few digits make. `lane` says which bit of the word it's for.
spec fn leading_digits(key: u64, word: Int, lane: Int, count: Int) -> Int {
  claim 0 <= result and if count >= 0 { result < 1 << count }

  if count <= 0 { return 0 }
  2 * leading_digits(key, word, lane, count - 1)
    + Int(has_bit(mix(position_of(key, word, count - 1)), lane))
}

// The generator's state for one digit of one word's draws.
spec fn position_of(key: u64, word: Int, digit: Int) -> u64 {
  u64((key + (level_digits * word + digit) * stride).floor_mod(1 << 64))
}

pub fn generate(edit out: [u64], length: Length, key: u64, level: Level) {
  require out.size == bits.word_count(length)
  claim bits.is_stream(out, length)
  claim every t in 0..length { bits.bit(out, t) == (draw(key, t) < level) }

  if level == 0 {
    out.fill(0)
  } else if level == full_level {
    out.fill(u64.max_value())
  } else {
    compare_draws(edit out, key, u32(level))
  }

  bits.clear_padding(edit out, length)
}

simd fn compare_draws(edit out: [u64], key: u64, level: u32) {
  claim every word in 0..out.size { is_compared(out[word], key, level, word) }

  simd512.enable()
  wide_end = out.size.round_down(wide_block)
  for at in 0..wide_end by wide_block {
    out[at..at + wide_block].copy_from(compare_block<wide_block>(key, level, at))
  }

  for at in wide_end..out.size by narrow_block {
    block = compare_block<narrow_block>(key, level, at)
    size = min(narrow_block, out.size - at)
    out[at..at + size].copy_from(block[..size])
  }
}

// Returns n words of a stream, starting at `first_word`.
inline fn compare_block<n>(key: u64, level: u32, first_word: Size) -> [u64; n] {
  claim every k in 0..n { is_compared(result[k], key, level, first_word + k) }

  var below = [u64(0); n], tied = [u64.max_value(); n], position = [u64(0); n]
  for k in 0..n {
    position[k] = key +% (u64(first_word) + u64(k)) *% (stride *% level_digits)
  }

  // A draw that's still tied after the level's last one can't be below it.
  spec var done = 0
  for place in reverse level.trailing_zeros()..level_digits {
    invariant done == level_digits - place

    // Each word has been compared as far as the digits that are done.
    invariant every k in 0..n {
      position[k] == position_of(key, first_word + k, done)
        and is_compared_to(below[k], tied[k], key, level, first_word + k, done)
    }

    level_digit = u64(0) -% u64((level >> place) & 1)
    var any_tied: u64 = 0
    for k in 0..n {
      invariant every j in 0..n {
        position[j] == position_of(key, first_word + j, done + Int(j < k))
          and is_compared_to(below[j], tied[j], key, level, first_word + j, done + Int(j < k))
      }

      invariant if any_tied == 0 {
        every j in 0..k { tied[j] == 0 }
      }

      proof compares_digit(below[k], tied[k], key, level, first_word + k, done)
      drawn = mix(position[k])
      position[k] = position[k] +% stride
      below[k] |= tied[k] & level_digit & ~drawn
      tied[k] &= ~(drawn ^ level_digit)
      any_tied |= tied[k]
    }

    spec done += 1
    if any_tied == 0 { break }
  }

  prove every k in 0..n { is_compared(below[k], key, level, first_word + k) } by {
    is_settled(below[k], tied[k], key, level, first_word + k, done)
  }

  below
}

// SplitMix64's output function.
pub inline fn mix(position: u64) -> u64 {
  first = (position ^ (position >> 30)) *% 0xbf58_476d_1ce4_e5b9
  second = (first ^ (first >> 27)) *% 0x94d0_49bb_1331_11eb
  second ^ (second >> 31)
}
