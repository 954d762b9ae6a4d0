// Lemmas that relate words to the bits in them.
part of bits

proof fn counts_word(words: [u64], i: Int) {
  require 0 <= i < words.size
  claim ones_before(words, 64 * i + 64) == ones_before(words, 64 * i) + words[i].count_ones()

  word = words[i]
  prove every k in 0..65 {
    ones_before(words, 64 * i + k) == ones_before(words, 64 * i) + low_ones(word, k)
  }
}

spec fn low_ones(word: u64, end: Int) -> Int {
  if end <= 0 { 0 } else { low_ones(word, end - 1) + Int(has_bit(word, end - 1)) }
}

pub proof fn counts_stream(words: [u64], stream: [Bool]) {
  require holds(words, stream)
  claim ones_before(words, 64 * words.size) == stream.count(is_one => is_one)

  prove every end in stream.size..64 * words.size + 1 {
    ones_before(words, end) == ones_before(words, stream.size)
  }
}
