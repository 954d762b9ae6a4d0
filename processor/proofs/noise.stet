// Why comparing a digit at a time, and stopping early, is the same as comparing whole draws.
part of noise

// Whether each bit of a stream's word says if its draw is below the level.
spec fn is_compared(below: u64, key: u64, level: u32, word: Int) -> Bool {
  every lane in 0..64 {
    has_bit(below, lane) == (leading_digits(key, word, lane, level_digits) < level)
  }
}

// The same, as far as the first `count` digits can tell, with `tied` for draws where they can't.
spec fn is_compared_to(below: u64, tied: u64, key: u64, level: u32, word: Int, count: Int) -> Bool {
  every lane in 0..64 {
    has_bit(below, lane) == (leading_digits(key, word, lane, count) < level_prefix(level, count))
      and has_bit(tied, lane)
        == (leading_digits(key, word, lane, count) == level_prefix(level, count))
  }
}

// The number that a level's first few digits make.
spec fn level_prefix(level: u32, count: Int) -> Int {
  if 0 < count <= level_digits { level >> (level_digits - count) } else { 0 }
}

proof fn prefix_grows(level: u32, count: Int) {
  require 0 <= count < level_digits
  claim level_prefix(level, count + 1)
    == 2 * level_prefix(level, count) + ((level >> (31 - count)) & 1)
}

proof fn compares_digit(below: u64, tied: u64, key: u64, level: u32, word: Int, count: Int) {
  require 0 <= count < level_digits, is_compared_to(below, tied, key, level, word, count)

  spec drawn = mix(position_of(key, word, count))
  spec digit = u64(0) -% u64((level >> (31 - count)) & 1)
  claim is_compared_to(
    below | (tied & digit & ~drawn),
    tied & ~(drawn ^ digit),
    key,
    level,
    word,
    count + 1,
  )

  prefix_grows(level, count)
  prove every lane in 0..64 { has_bit(digit, lane) == ((level >> (31 - count)) & 1 == 1) }
}

// The rest of the digits can be skipped once no draw is tied, or once the level has only zeros
// left.
proof fn is_settled(below: u64, tied: u64, key: u64, level: u32, word: Int, count: Int) {
  require 0 <= count <= level_digits, is_compared_to(below, tied, key, level, word, count)
  require tied == 0 or count >= level_digits - level.trailing_zeros()
  claim is_compared(below, key, level, word)
  decreases level_digits - count

  if count < level_digits {
    drawn = mix(position_of(key, word, count))
    digit = u64(0) -% u64((level >> (31 - count)) & 1)
    compares_digit(below, tied, key, level, word, count)
    prove (below | (tied & digit & ~drawn)) == below
    is_settled(below, tied & ~(drawn ^ digit), key, level, word, count + 1)
  }
}
