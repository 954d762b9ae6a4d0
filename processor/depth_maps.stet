// Maps from keys to depths, where a missing key has a depth of 0. A repair needs one for each
// stream, and a stream's is nearly the same as its inputs'. So they're trees that never change, and
// that share their branches.

// A map is known by the number of its top node.
pub type MapId = Size

pub const empty: MapId = 0

// A node's keys are all in `least..=greatest`. It's split at the highest bit in which those differ,
// so maps with the same keys have the same shape.
type Node { least: Size, greatest: Size, content: Content }
type Content = depth(Size) | halves(MapId, MapId)

pub type DepthMaps {
  nodes: List<Node> = [Node { least: 0, greatest: 0, content: :depth(0) }],

  // Keys are closed in order. For each, this is one more than the latest so far that was kept.
  kept_ends: List<Size> = [],

  // Two large maps often meet again with few changes, so the answers for branches are remembered.
  merges: Map<(MapId, MapId), MapId> = Map(),
  disjoint: Set<(MapId, MapId)> = Set(),
}

pub fn DepthMaps.new() -> DepthMaps { DepthMaps {} }

pub fn DepthMaps.depth(self, map: MapId, key: Size) -> Size {
  node = @nodes[map]
  if not node.least <= key <= node.greatest { return 0 }
  match node.content {
    :depth(depth) => depth
    :halves(low, high) => max(@depth(low, key), @depth(high, key))
  }
}

// Makes a map with one key.
pub fn DepthMaps.single(edit self, key: Size, depth: Size) -> MapId {
  @add(Node { least: key, greatest: key, content: :depth(depth) })
}

// Says whether the next key, counting from 0, still matters. If not, later merges may leave it out.
pub fn DepthMaps.close_key(edit self, is_kept: Bool) {
  @kept_ends.push(if is_kept { @kept_ends.size + 1 } else { @kept_ends.last() else 0 })
}

// Makes a map with the larger of each key's two depths.
pub fn DepthMaps.merged(edit self, a: MapId, b: MapId) -> MapId {
  if @is_spent(a) {
    return if @is_spent(b) { empty } else { b }
  }

  if @is_spent(b) or a == b { return a }

  least = min(@nodes[a].least, @nodes[b].least)
  greatest = max(@nodes[a].greatest, @nodes[b].greatest)
  if least == greatest {
    return if @depth(a, least) >= @depth(b, least) { a } else { b }
  }

  middle = middle_of(least, greatest)
  (a_low, a_high) = @halves(a, middle)
  (b_low, b_high) = @halves(b, middle)

  // Following one path down is quicker than remembering it.
  is_forked = takes_work(a_low, b_low) and takes_work(a_high, b_high)
  if is_forked and @merges.get((a, b)) is some(known) { return known }

  (low, high) = (@merged(a_low, b_low), @merged(a_high, b_high))
  both = if low == a_low and high == a_high {
    a
  } else if low == b_low and high == b_high {
    b
  } else {
    @joined(low, high)
  }

  if is_forked { @merges[(a, b)] = both }
  both
}

// Whether some key has a depth in both maps.
pub fn DepthMaps.overlap(edit self, a: MapId, b: MapId) -> Bool {
  if a == empty or b == empty { return false }

  (first, second) = (@nodes[a], @nodes[b])
  if first.greatest < second.least or second.greatest < first.least { return false }

  is_wider = first.greatest - first.least >= second.greatest - second.least
  (wide, narrow) = if is_wider { (a, b) } else { (b, a) }
  :halves(low, high) =
    @nodes[wide].content else return @depth(a, first.least) > 0 and @depth(b, first.least) > 0

  if @disjoint.has((a, b)) { return false }
  if @overlap(low, narrow) or @overlap(high, narrow) { return true }
  @disjoint.add((a, b))
  false
}

// Whether the map has no key that still matters.
fn DepthMaps.is_spent(self, map: MapId) -> Bool {
  node = @nodes[map]
  map == empty or (@kept_ends.get(node.greatest) is some(end) and end <= node.least)
}

// The parts of a map that are below the middle, and from there on.
fn DepthMaps.halves(self, map: MapId, middle: Size) -> (MapId, MapId) {
  node = @nodes[map]
  if node.least >= middle { return (empty, map) }
  if node.greatest >= middle and node.content is :halves(low, high) { return (low, high) }
  (map, empty)
}

fn DepthMaps.joined(edit self, low: MapId, high: MapId) -> MapId {
  if low == empty { return high }
  if high == empty { return low }
  least = min(@nodes[low].least, @nodes[high].least)
  greatest = max(@nodes[low].greatest, @nodes[high].greatest)
  @add(Node { least, greatest, content: :halves(low, high) })
}

fn DepthMaps.add(edit self, node: Node) -> MapId {
  @nodes.push(node)
  @nodes.size - 1
}

// The first key that has a one in the highest bit in which the two ends differ.
fn middle_of(least: Size, greatest: Size) -> Size {
  lower_bits = (least ^ greatest).bit_width() - 1
  (greatest >> lower_bits) << lower_bits
}

fn takes_work(a: MapId, b: MapId) -> Bool { a != b and a != empty and b != empty }
