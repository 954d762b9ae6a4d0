// Operations on streams that are packed sixty-four bits to a word.
//
// Bit t of a stream is bit t % 64 of word t / 64. The bits past the end of the stream are always
// zero, so counting needs no mask.

part proofs/bits

// The number of bits in a stream.
pub type Length = Size where it >= 1

pub fn word_count(length: Length) -> Size { length.ceil_div(64) }

// Bit t of the words, or false if there's no such bit.
pub spec fn bit(words: [u64], t: Int) -> Bool {
  0 <= t < 64 * words.size and has_bit(words[t / 64], t % 64)
}

// Whether the words have just enough room for a stream, and no ones past its end.
pub spec fn is_stream(words: [u64], length: Int) -> Bool {
  words.size == (length + 63) / 64 and every t in length..64 * words.size { not bit(words, t) }
}

// Whether the words are this stream.
pub spec fn holds(words: [u64], stream: [Bool]) -> Bool {
  is_stream(words, stream.size) and every t in 0..stream.size { bit(words, t) == stream[t] }
}

// Clears the bits of the last word that are past the end of the stream.
pub fn clear_padding(edit words: [u64], length: Length) {
  require words.size == word_count(length)
  claim is_stream(words, length)
  claim every t in 0..length { bit(words, t) == bit(old words, t) }

  words[words.size - 1] &= u64.max_value() >> (64 * words.size - length)
}

pub simd fn multiply(edit out: [u64], left: [u64], right: [u64]) {
  require left.size == out.size, right.size == out.size
  claim every t in 0..64 * out.size { bit(out, t) == (bit(left, t) and bit(right, t)) }

  for i in 0..out.size { out[i] = left[i] & right[i] }
}

pub simd fn blend(edit out: [u64], when_zero: [u64], when_one: [u64], selector: [u64]) {
  require when_zero.size == out.size, when_one.size == out.size, selector.size == out.size
  claim every t in 0..64 * out.size {
    bit(out, t) == if bit(selector, t) { bit(when_one, t) } else { bit(when_zero, t) }
  }

  for i in 0..out.size {
    out[i] = (when_zero[i] & ~selector[i]) | (when_one[i] & selector[i])
  }
}

pub spec fn ones_before(words: [u64], end: Int) -> Int {
  range_list(0, end).count(t => bit(words, t))
}

pub simd fn count(words: [u64]) -> Int {
  claim result == ones_before(words, 64 * words.size)

  var ones = 0
  for i, word in words {
    proof counts_word(words, i)
    ones += word.count_ones()
  }

  ones
}

// Moves each bit later by `steps`. Those that fall off the end come round to the front.
pub fn delay(edit out: [u64], source: [u64], length: Length, steps: Size) {
  require out.size == word_count(length), source.size == out.size
  claim if is_stream(source, length) {
    is_stream(out, length)
      and every t in 0..length { bit(out, t) == bit(source, (t - steps).floor_mod(length)) }
  }

  shift = steps % length
  out[..shift / 64].fill(0)
  shift_later(edit out[shift / 64..], source, shift % 64)
  prove every t in 0..length { bit(out, t) == bit(source, t - shift) }
  clear_padding(edit out, length)

  wrapped_from = length - shift
  merge_earlier(edit out, source[wrapped_from / 64..], wrapped_from % 64)

  prove every t in 0..length {
    (t - steps).floor_mod(length) == if t < shift { t + wrapped_from } else { t - shift }
  }
}

// Fills `out` with the source, moved later by less than a word. Here and below, the carry between
// words is shifted in two steps, since a shift of 0 would otherwise need one of 64.
simd fn shift_later(edit out: [u64], source: [u64], shift: Size) {
  require 1 <= out.size <= source.size, shift < 64
  claim every t in 0..64 * out.size { bit(out, t) == bit(source, t - shift) }

  out[0] = source[0] <<% shift
  for i in 1..out.size {
    out[i] = (source[i] <<% shift) | ((source[i - 1] >> 1) >> (63 - shift))
  }
}

// Adds the source's ones to `out`, moved earlier by less than a word.
simd fn merge_earlier(edit out: [u64], source: [u64], shift: Size) {
  require source.size <= out.size, shift < 64
  claim every t in 0..64 * out.size { bit(out, t) == (bit(old out, t) or bit(source, t + shift)) }

  if source.is_empty() { return }
  last = source.size - 1
  for i in 0..last {
    out[i] |= (source[i] >> shift) | ((source[i + 1] <<% 1) <<% (63 - shift))
  }

  out[last] |= source[last] >> shift
}
