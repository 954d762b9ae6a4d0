fn generated(length: Length, key: u64, level: Level) -> List<u64> {
  var out = List.filled(bits.word_count(length), u64(0xdead_beef))
  generate(edit out, length, key, level)
  out
}

fn is_one(words: [u64], t: Size) -> Bool { (words[t / 64] >> (t % 64)) & 1 == 1 }

// The whole number that's drawn for bit t, with no digit skipped.
fn plain_draw(key: u64, t: Size) -> Int {
  var number = 0
  for digit in 0..32 {
    word = mix(key +% u64(32 * (t / 64) + digit) *% stride)
    number = 2 * number + Int((word >> (t % 64)) & 1)
  }

  number
}

// SplitMix64's first output from a state of 0.
expect mix(stride) == 0xe220_a839_7b1d_cdaf

expect level_of(0.0) == 0 and level_of(0.25) == 1 << 30 and level_of(1.0) == full_level
expect level_of_count(2, 3) == 0xaaaa_aaab and level_of_count(1 << 40, 1 << 40) == full_level

test "a bit is one exactly when its draw is below the level" {
  length = each(1, 64, 65, 512, 513, 2048, 2049, 4700)
  level = each(0, 1, 1 << 31, 3 << 29, 0x5555_5555, 0xe000_0001, full_level - 1, full_level)
  words = generated(length, 7, level)
  for t in 0..64 * words.size {
    expect is_one(words, t) == (t < length and plain_draw(7, t) < level)
  }
}

test "a tie is settled by the very last digit" (key: u64) {
  for t in [0, 2047, 2100] {
    expect not is_one(generated(2101, key, plain_draw(key, t)), t)
    expect is_one(generated(2101, key, plain_draw(key, t) + 1), t)
  }
}

// Whether a count of coin flips is within four standard deviations of its mean.
fn is_likely(ones: Int, length: Length, chance: F64) -> Bool {
  (F64(ones) - chance * F64(length)).abs() <= 4.0 * (F64(length) * chance * (1.0 - chance)).sqrt()
}

test "neighboring generators and seeds give unrelated streams of the right density" {
  length = 1 << 16
  value = each(0.01, 0.3, 0.5, 0.9)
  (seed, generator) = each((0, 1), (1, 0), (1, 1), (0, 64))
  first = generated(length, key_of(0, 0), level_of(value))
  second = generated(length, key_of(u64(seed), generator), level_of(value))
  expect is_likely(bits.count(second), length, value)

  var both = List.filled(first.size, u64(0))
  bits.multiply(edit both, first, second)
  expect is_likely(bits.count(both), length, value * value)
}

test "a stream is unrelated to its own past" {
  length = 1 << 16
  stream = generated(length, key_of(0, 0), level_of(0.3))
  var delayed = List.filled(stream.size, u64(0)), both = List.filled(stream.size, u64(0))
  bits.delay(edit delayed, stream, length, each(1, 2, 32, 64, 2048))
  bits.multiply(edit both, stream, delayed)
  expect is_likely(bits.count(both), length, 0.09)
}
