import random

const key_count = 70

test "merged maps have the depths and overlaps of plain lists, for the keys that still matter" {
  var rng = random.new(each(0..40))
  var maps = DepthMaps.new(), is_forgotten = List<Bool>()
  var made: List<(MapId, List<Int>)> = [(empty, List.filled(key_count, 0))]
  for _ in 0..6 * key_count {
    (key, depth) = (rng.below(key_count), 1 + rng.below(4))
    single =
      (maps.single(key, depth), List.filled_by(key_count, k => if k == key { depth } else { 0 }))
    (a, plain_a) = made[made.size - 1 - rng.below(min(made.size, 8))]
    (b, plain_b) = if rng.below(2) == 0 { single } else { made[rng.below(made.size)] }
    expect maps.overlap(a, b)
      == plain_keys().any(k => maps.depth(a, k) > 0 and maps.depth(b, k) > 0)

    merged = maps.merged(a, b)
    plain = List.filled_by(key_count, k => max(plain_a[k], plain_b[k]))
    for k in plain_keys() {
      expect maps.depth(merged, k) <= plain[k]
      if is_forgotten.get(k) != true { expect maps.depth(merged, k) == plain[k] }
    }

    made.push((merged, plain))
    if rng.below(8) == 0 {
      is_kept = rng.below(3) == 0
      maps.close_key(is_kept)
      is_forgotten.push(not is_kept)
    }
  }
}

fn plain_keys() -> List<Size> { List.filled_by(key_count, key => key) }

test "a map whose keys are forgotten as it goes stays small" {
  var maps = DepthMaps.new(), map = empty
  for key in 0..1000 {
    single = maps.single(key, 1)
    map = maps.merged(map, single)
    expect map == single
    maps.close_key(is_kept: false)
  }
}

test "large maps that meet again and again only cost what has changed" {
  var maps = DepthMaps.new(), even = empty, odd = empty
  for i in 0..4096 {
    (next_even, next_odd) = (maps.single(2 * i, 1), maps.single(2 * i + 1, 1))
    (even, odd) = (maps.merged(even, next_even), maps.merged(odd, next_odd))
    expect not maps.overlap(even, odd)
    both = maps.merged(even, odd)
    expect maps.depth(both, i) == 1
  }

  expect maps.nodes.size < 30 * 4096 and maps.disjoint.size < 30 * 4096
}
