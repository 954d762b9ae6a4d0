// A plain processor that works on one bit at a time, and calls nothing of the package's.
import ./scripts { Call, picked }

const gamma: u64 = 0x9e37_79b9_7f4a_7c15

fn splitmix(state: u64) -> u64 {
  var z = state
  z = (z ^ (z >> 30)) *% 0xbf58_476d_1ce4_e5b9
  z = (z ^ (z >> 27)) *% 0x94d0_49bb_1331_11eb
  z ^ (z >> 31)
}

fn generated(value: F64, generator: Size, length: Size, seed: u64) -> List<Bool> {
  key = splitmix(splitmix(seed) +% u64(generator + 1) *% gamma)
  List.filled_by(length, t => {
    var draw = 0
    for digit in 0..32 {
      draw = 2 * draw + Int((splitmix(key +% u64(t / 64 * 32 + digit) *% gamma) >> (t % 64)) & 1)
    }

    F64(draw) < (value * 4_294_967_296.0).round()
  })
}

pub fn counts(calls: [Call], length: Size, seed: u64) -> List<Int> {
  var streams = List<List<Bool>>(), totals = List<Int>(), generators = 2
  for call in scripts.completed(calls) {
    match call {
      :generate(value, :own) => {
        streams.push(generated(value.fraction, generators, length, seed))
        generators += 1
      }
      :generate(value, :first_shared) => streams.push(generated(value.fraction, 0, length, seed))
      :generate(value, :second_shared) => streams.push(generated(value.fraction, 1, length, seed))
      :multiply(a, b) => {
        (left, right) = (picked(streams, a), picked(streams, b))
        streams.push(List.filled_by(length, t => left[t] and right[t]))
      }
      :blend(a, b, s) => {
        (zero, one, selector) = (picked(streams, a), picked(streams, b), picked(streams, s))
        streams.push(List.filled_by(length, t => if selector[t] { one[t] } else { zero[t] }))
      }
      :delay(a, steps) => {
        input = picked(streams, a)
        streams.push(List.filled_by(length, t => input[(t - steps).floor_mod(length)]))
      }
      :regenerate(a) => {
        ones = picked(streams, a).count(bit => bit)
        streams.push(generated(F64(ones) / F64(length), generators, length, seed))
        generators += 1
      }
      :count(a) => totals.push(picked(streams, a).count(bit => bit))
    }
  }

  totals
}

// For each stream, the generators that are behind both sides of a product in its instruction.
pub fn shared_generators(calls: [Call]) -> List<Set<Int>> {
  var behind = List<Set<Int>>(), shared = List<Set<Int>>(), generators = 2
  for call in scripts.completed(calls) {
    var clash = Set<Int>()
    match call {
      :generate(_, :own) | :regenerate(_) => {
        behind.push(Set.of([generators]))
        generators += 1
      }
      :generate(_, :first_shared) => behind.push(Set.of([0]))
      :generate(_, :second_shared) => behind.push(Set.of([1]))
      :multiply(a, b) => {
        clash = picked(behind, a).intersection(picked(behind, b))
        behind.push(picked(behind, a).union(picked(behind, b)))
      }
      :blend(a, b, s) => {
        inputs = picked(behind, a).union(picked(behind, b))
        clash = inputs.intersection(picked(behind, s))
        behind.push(inputs.union(picked(behind, s)))
      }
      :delay(a, _) => behind.push(picked(behind, a))
      :count(_) => continue
    }

    shared.push(clash)
  }

  shared
}

// What each count stands for in ordinary arithmetic.
pub fn exact_values(calls: [Call]) -> List<F64> {
  var values = List<F64>(), counted = List<F64>()
  for call in scripts.completed(calls) {
    match call {
      :generate(value, _) => values.push(value.fraction)
      :multiply(a, b) => values.push(picked(values, a) * picked(values, b))
      :blend(a, b, s) => {
        values.push(picked(values, a) + picked(values, s) * (picked(values, b) - picked(values, a)))
      }
      :delay(a, _) | :regenerate(a) => values.push(picked(values, a))
      :count(a) => counted.push(picked(values, a))
    }
  }

  counted
}
