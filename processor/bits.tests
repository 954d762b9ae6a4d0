import random

fn packed(stream: [Bool]) -> List<u64> {
  var words = List.filled(stream.size.ceil_div(64), u64(0))
  for t, bit in stream {
    if bit { words[t / 64] |= u64(1) << (t % 64) }
  }

  words
}

fn coin_flips(length: Length, seed: Int) -> List<Bool> {
  var rng = random.new(seed)
  List.filled_by(length, _ => rng.chance(0.5))
}

// A register that's reused still holds an earlier stream.
fn used_register(length: Length) -> List<u64> { List.filled(word_count(length), u64.max_value()) }

test "multiply, blend and count agree with one bit at a time" {
  length = each(1, 63, 64, 65, 128, 1000, 4097)
  (a, b, selector) = (coin_flips(length, 1), coin_flips(length, 2), coin_flips(length, 3))
  expect count(packed(a)) == a.count(bit => bit)

  var product = used_register(length), mixture = used_register(length)
  multiply(edit product, packed(a), packed(b))
  expect product == packed(List.filled_by(length, t => a[t] and b[t]))
  blend(edit mixture, packed(a), packed(b), packed(selector))
  expect mixture == packed(List.filled_by(length, t => if selector[t] { b[t] } else { a[t] }))
}

test "every delay moves each bit later, and brings the last ones to the front" {
  length = each(1, 2, 63, 64, 65, 127, 128, 129, 200, 320)
  source = coin_flips(length, length)
  for steps in 0..=2 * length {
    var out = used_register(length)
    delay(edit out, packed(source), length, steps)
    expect out == packed(List.filled_by(length, t => source[(t - steps).floor_mod(length)]))
  }
}
