// Maps from keys to depths, where a missing key has a depth of 0. A repair needs one for each
// stream. In a chain, each is nearly the same as the last, so they're trees that share branches. In
// a mesh, they differ at most keys, so each leaf packs many depths.

// A depth counts instructions, and no memory holds a program with more of them than this.
pub type Depth = u32

// An empty map is none.
pub type DepthMap = Frozen<Node>?

// A node's keys are all in `least..=greatest`. It's split at the highest bit in which those differ,
// so maps with the same keys have the same shape. Its serial shows when two maps share it.
pub type Node { serial: Size, least: Size, greatest: Size, content: Content }
  claim @content.fits(@least, @greatest)

type Content = leaf(List<Depth>) | halves(Frozen<Node>, Frozen<Node>)

const leaf_width = 128

spec fn Content.fits(self, least: Int, greatest: Int) -> Bool {
  match self {
    :leaf(depths) => depths.size == greatest - least + 1
    :halves(low, high) => {
      least <= min(low.least, high.least) and max(low.greatest, high.greatest) <= greatest
    }
  }
}

pub spec fn depth_at(map: DepthMap, key: Int) -> Int {
  if map is some(node) { node.depth_at(key) } else { 0 }
}

spec fn Node.depth_at(self, key: Int) -> Int {
  claim result >= 0
  claim result == 0 or @least <= key <= @greatest

  if not @least <= key <= @greatest { return 0 }
  match @content {
    :leaf(depths) => depths.get(key - @least) else 0
    :halves(low, high) => max(low.depth_at(key), high.depth_at(key))
  }
}

pub spec fn are_disjoint(a: DepthMap, b: DepthMap) -> Bool {
  every key: Size { depth_at(a, key) == 0 or depth_at(b, key) == 0 }
}

// allow(may-not-terminate): each call goes down a level, and a tree has at most one for each bit.
pub fn depth(map: DepthMap, key: Size) -> Depth {
  claim result == depth_at(map, key)

  node = map else return 0
  if not node.least <= key <= node.greatest { return 0 }
  match node.content {
    :leaf(depths) => depths[key - node.least]
    :halves(low, high) => max(depth(low, key), depth(high, key))
  }
}

// Makes and compares maps, and knows which keys they no longer need.
pub type DepthMaps {
  next_serial: Size = 0,

  // Keys are closed in order. For each, this is one more than the latest so far that was kept.
  kept_ends: List<Size> = [],

  // Two large maps often meet again with few changes, so the answers for their branches are
  // remembered by their serials. Each of these starts again when it has outgrown its room.
  merges: Map<(Size, Size), DepthMap> = Map(),
  disjoint: Set<(Size, Size)> = Set(),
  room: Size,

  // Every node that has been made, by its serial.
  pub readonly nodes: ProofOnly<List<Frozen<Node>>> = proof_only([]),
}
  claim @nodes.size == @next_serial
  claim every serial, node in @nodes {
    node.serial == serial and if node.content is :halves(low, high) { @owns(low) and @owns(high) }
  }

  claim every key, end in @kept_ends {
    end <= key + 1 and every earlier in 0..key { @kept_ends[earlier] <= end }
  }

  claim every pair, both in @merges {
    max(pair.0, pair.1) < @nodes.size
      and @owns(both)
      and @is_merge(both, @nodes[pair.0], @nodes[pair.1])
  }

  claim every pair in @disjoint {
    max(pair.0, pair.1) < @nodes.size and are_disjoint(@nodes[pair.0], @nodes[pair.1])
  }

// Whether the map was made here, so that its serial stands for it.
pub spec fn DepthMaps.owns(self, map: DepthMap) -> Bool {
  if map is some(node) {
    node.serial < @nodes.size and identical(@nodes[node.serial], node)
  }
}

pub spec fn DepthMaps.is_forgotten(self, key: Int) -> Bool {
  0 <= key < @kept_ends.size and @kept_ends[key] <= key
}

// Whether the map has the larger of each key's two depths, or at most that if the key is forgotten.
pub spec fn DepthMaps.is_merge(self, both: DepthMap, a: DepthMap, b: DepthMap) -> Bool {
  every key: Size {
    larger = max(depth_at(a, key), depth_at(b, key))
    depth_at(both, key) <= larger and (depth_at(both, key) == larger or @is_forgotten(key))
  }
}

// Whether this has all of the earlier one's maps, and has forgotten no more.
pub spec fn DepthMaps.extends(self, earlier: DepthMaps) -> Bool {
  @kept_ends == earlier.kept_ends
    and @nodes.size >= earlier.nodes.size
    and every serial, node in earlier.nodes { identical(@nodes[serial], node) }
}

// There's room to remember the branches of sixteen maps that have every key, and a depth for each
// instruction, which is about a map for each layer. Much more would slow a mesh down.
pub fn DepthMaps.new(key_count: Size, instruction_count: Size = 0) -> DepthMaps {
  DepthMaps { room: 16 * (key_count / leaf_width) + instruction_count / leaf_width }
}

pub fn DepthMaps.closed_count(self) -> Size { @kept_ends.size }

// Makes a map with one key.
pub fn DepthMaps.single(edit self, key: Size, its_depth: Depth) -> DepthMap {
  claim @extends(old self) and @owns(result)
  claim every k: Size {
    depth_at(result, k) == if k == key { its_depth } else { 0 }
  }

  @node(key, key, :leaf([its_depth]))
}

// Says whether the next key, counting from 0, still matters. If not, later merges may leave it out.
pub fn DepthMaps.close_key(edit self, is_kept: Bool) {
  spec closed = (old self).closed_count()
  claim identical(@nodes, old @nodes)
  claim every key: Size {
    @is_forgotten(key) == ((old self).is_forgotten(key) or (key == closed and not is_kept))
  }

  @kept_ends.push(if is_kept { @kept_ends.size + 1 } else { @kept_ends.last() else 0 })
}

// Makes a map with the larger of each key's two depths.
// allow(may-not-terminate): each call halves the range of keys.
pub fn DepthMaps.merged(edit self, first: DepthMap, second: DepthMap) -> DepthMap {
  proved require @owns(first) and @owns(second)
  claim @extends(old self) and @owns(result)
  claim @is_merge(result, first, second)

  a = @unless_spent(first) else return @unless_spent(second)
  b = @unless_spent(second) else return a
  if a.serial == b.serial { return a }

  (least, greatest) = (min(a.least, b.least), max(a.greatest, b.greatest))
  if least / leaf_width == greatest / leaf_width
      and a.content is :leaf(ours)
      and b.content is :leaf(theirs) {
    var depths = List<Depth>.filled(greatest - least + 1, 0)
    raise(edit depths, ours, from: a.least - least)
    raise(edit depths, theirs, from: b.least - least)
    if depths == ours { return a }
    if depths == theirs { return b }
    return @node(least, greatest, :leaf(depths))
  }

  middle = middle_of(least, greatest)
  (a_low, a_high) = halves(a, middle)
  (b_low, b_high) = halves(b, middle)

  // Following one path down is quicker than remembering it.
  is_forked = takes_work(a_low, b_low) and takes_work(a_high, b_high)
  if is_forked and @merges.get((a.serial, b.serial)) is some(known) { return known }

  (low, high) = (@merged(a_low, b_low), @merged(a_high, b_high))
  both: DepthMap = if are_same(low, a_low) and are_same(high, a_high) {
    a
  } else if are_same(low, b_low) and are_same(high, b_high) {
    b
  } else {
    @joined(low, high)
  }

  if @merges.size > @room { @merges.clear() }
  if is_forked { @merges[(a.serial, b.serial)] = both }
  both
}

// Whether some key has a depth in both maps.
// allow(may-not-terminate): of any two calls in a row, one goes down a level.
pub fn DepthMaps.overlap(edit self, first: DepthMap, second: DepthMap) -> Bool {
  proved require @owns(first) and @owns(second)
  claim @extends(old self)
  claim result == not are_disjoint(first, second)

  a = first else return false
  b = second else return false
  (least, greatest) = (max(a.least, b.least), min(a.greatest, b.greatest))
  if least > greatest { return false }

  is_wider = a.greatest - a.least >= b.greatest - b.least
  match (a.content, b.content) {
    (:leaf(ours), :leaf(theirs)) => {
      any key in least..=greatest { ours[key - a.least] > 0 and theirs[key - b.least] > 0 }
    }
    (:halves(low, high), other) if is_wider or other is :leaf(_) => {
      if @disjoint.has((a.serial, b.serial)) { return false }
      if @overlap(low, b) or @overlap(high, b) { return true }
      if @disjoint.size > @room { @disjoint.clear() }
      @disjoint.add((a.serial, b.serial))
      false
    }
    else => @overlap(b, a)
  }
}

// The map, or none if it has no key that still matters.
fn DepthMaps.unless_spent(self, map: DepthMap) -> DepthMap {
  node = try map
  if @kept_ends.get(node.greatest) is some(end) and end <= node.least { none } else { node }
}

fn DepthMaps.joined(edit self, first: DepthMap, second: DepthMap) -> DepthMap {
  proved require @owns(first) and @owns(second)
  claim @extends(old self) and @owns(result)
  claim every key: Size {
    depth_at(result, key) == max(depth_at(first, key), depth_at(second, key))
  }

  low = first else return second
  high = second else return low
  @node(min(low.least, high.least), max(low.greatest, high.greatest), :halves(low, high))
}

fn DepthMaps.node(edit self, least: Size, greatest: Size, take content: Content) -> DepthMap {
  proved require content.fits(least, greatest)
  proved require if content is :halves(low, high) { @owns(low) and @owns(high) }
  claim @extends(old self) and @owns(result)
  claim result is some(made)
    and made.least == least
    and made.greatest == greatest
    and identical(made.content, old content)

  made = Frozen.of(Node { serial: @next_serial, least, greatest, content })
  @next_serial += 1
  @nodes = proof_only(@nodes + [made])
  made
}

fn are_same(a: DepthMap, b: DepthMap) -> Bool { a?.serial == b?.serial }

fn takes_work(a: DepthMap, b: DepthMap) -> Bool {
  a is not none and b is not none and not are_same(a, b)
}

fn raise(edit depths: [Depth], floors: [Depth], from: Size) {
  require from + floors.size <= depths.size
  claim every i, raised in depths { raised == max((old depths)[i], floors.get(i - from) else 0) }

  for i, floor in floors { depths[from + i] = max(depths[from + i], floor) }
}

// The parts of a map that are below the middle, and from there on.
fn halves(node: Frozen<Node>, middle: Size) -> (DepthMap, DepthMap) {
  claim every key: Size {
    node.depth_at(key) == max(depth_at(result.0, key), depth_at(result.1, key))
  }

  if node.least >= middle { return (none, node) }
  if node.greatest >= middle and node.content is :halves(low, high) { return (low, high) }
  (node, none)
}

// The first key that has a one in the highest bit in which the two ends differ.
pub fn middle_of(least: Size, greatest: Size) -> Size {
  lower_bits = (least ^ greatest).bit_width() - 1
  (greatest >> lower_bits) << lower_bits
}
