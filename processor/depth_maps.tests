import random

// These are spread over several leaves, with some at each end of one.
const keys: List<Size> = List.filled_by(48, i => i / 4 * (leaf_width / 2) + [0, 1, 30, 63][i % 4])

test "merged maps have the depths and overlaps of plain lists, for the keys that still matter" {
  var rng = random.new(each(0..40))
  var maps = DepthMaps.new(each(0, 1000)), is_forgotten = List<Bool>()
  var made: List<(DepthMap, List<Depth>)> = [(none, keys.map(_ => u32(0)))]
  for _ in 0..300 {
    (key, its_depth) = (keys[rng.below(keys.size)], u32(1 + rng.below(4)))
    single = (maps.single(key, its_depth), keys.map(k => if k == key { its_depth } else { 0 }))
    (a, plain_a) = made[made.size - 1 - rng.below(min(made.size, 8))]
    (b, plain_b) = if rng.below(2) == 0 { single } else { made[rng.below(made.size)] }
    expect maps.have_common_key(a, b) == keys.any(k => depth(a, k) > 0 and depth(b, k) > 0)

    merged = maps.merged(a, b)
    plain = List.filled_by(keys.size, i => max(plain_a[i], plain_b[i]))
    for i, k in keys {
      expect depth(merged, k) <= plain[i]
      if is_forgotten.get(k) != true { expect depth(merged, k) == plain[i] }
    }

    made.push((merged, plain))
    for _ in 0..rng.below(5) {
      is_kept = rng.below(100) == 0
      maps.close_key(is_kept)
      is_forgotten.push(not is_kept)
    }
  }
}

test "a map whose keys are forgotten as it goes stays small" {
  var maps = DepthMaps.new(1000), map: DepthMap = none
  for key in 0..1000 {
    single = maps.single(key, 1)
    map = maps.merged(map, single)
    expect trees.are_same(map, single)
    maps.close_key(is_kept: false)
  }
}

test "large maps that meet again and again only cost what has changed" {
  size = 32_000
  var maps = DepthMaps.new(2 * size), even: DepthMap = none, odd: DepthMap = none
  for i in 0..size {
    (next_even, next_odd) = (maps.single(2 * i, 1), maps.single(2 * i + 1, 1))
    (even, odd) = (maps.merged(even, next_even), maps.merged(odd, next_odd))
    expect not maps.have_common_key(even, odd)
    expect depth(maps.merged(even, odd), i) == 1
  }

  expect maps.forest.next_serial < 30 * size
}
