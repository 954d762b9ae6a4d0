// Maps from keys to depths, where a missing key has a depth of 0. A repair needs one for each
// stream. In a chain, each is nearly the same as the last, so they're trees that share branches. In
// a mesh, they differ at most keys, so each leaf packs many depths.

// A depth counts instructions, and no memory holds a program with more of them than this.
pub type Depth = u32

// An empty map is none.
pub type DepthMap = Frozen<Node>?

// A node's keys are all in `least..=greatest`. It's split at the highest bit in which those differ,
// so maps with the same keys have the same shape. Its serial shows when two maps share it.
pub type Node { serial: Size, least: Size, greatest: Size, content: Content }
type Content = leaf(List<Depth>) | halves(Frozen<Node>, Frozen<Node>)

const leaf_width = 128

// allow(may-not-terminate): each call goes down a level, and a tree has at most one for each bit.
pub fn depth(map: DepthMap, key: Size) -> Depth {
  node = map else return 0
  if not node.least <= key <= node.greatest { return 0 }
  match node.content {
    :leaf(depths) => depths[key - node.least]
    :halves(low, high) => max(depth(low, key), depth(high, key))
  }
}

// Makes and compares maps, and knows which keys they no longer need.
pub type DepthMaps {
  next_serial: Size = 0,

  // Keys are closed in order. For each, this is one more than the latest so far that was kept.
  kept_ends: List<Size> = [],

  // Two large maps often meet again with few changes, so the answers for their branches are
  // remembered by their serials. Each of these starts again when it has outgrown its room.
  merges: Map<(Size, Size), DepthMap> = Map(),
  disjoint: Set<(Size, Size)> = Set(),
  room: Size,
}

// There's room to remember the branches of sixteen maps that have every key.
pub fn DepthMaps.new(key_count: Size) -> DepthMaps {
  DepthMaps { room: 16 * (key_count / leaf_width) }
}

pub fn DepthMaps.closed_count(self) -> Size { @kept_ends.size }

// Makes a map with one key.
pub fn DepthMaps.single(edit self, key: Size, its_depth: Depth) -> DepthMap {
  @node(key, key, :leaf([its_depth]))
}

// Says whether the next key, counting from 0, still matters. If not, later merges may leave it out.
pub fn DepthMaps.close_key(edit self, is_kept: Bool) {
  @kept_ends.push(if is_kept { @kept_ends.size + 1 } else { @kept_ends.last() else 0 })
}

// Makes a map with the larger of each key's two depths.
// allow(may-not-terminate): each call halves the range of keys.
pub fn DepthMaps.merged(edit self, first: DepthMap, second: DepthMap) -> DepthMap {
  a = @unless_spent(first) else return @unless_spent(second)
  b = @unless_spent(second) else return a
  if a.serial == b.serial { return a }

  (least, greatest) = (min(a.least, b.least), max(a.greatest, b.greatest))
  if least / leaf_width == greatest / leaf_width
      and a.content is :leaf(ours)
      and b.content is :leaf(theirs) {
    var depths = List<Depth>.filled(greatest - least + 1, 0)
    raise(edit depths[a.least - least..=a.greatest - least], ours)
    raise(edit depths[b.least - least..=b.greatest - least], theirs)
    if depths == ours { return a }
    if depths == theirs { return b }
    return @node(least, greatest, :leaf(depths))
  }

  middle = middle_of(least, greatest)
  (a_low, a_high) = halves(a, middle)
  (b_low, b_high) = halves(b, middle)

  // Following one path down is quicker than remembering it.
  is_forked = takes_work(a_low, b_low) and takes_work(a_high, b_high)
  if is_forked and @merges.get((a.serial, b.serial)) is some(known) { return known }

  (low, high) = (@merged(a_low, b_low), @merged(a_high, b_high))
  both: DepthMap = if are_same(low, a_low) and are_same(high, a_high) {
    a
  } else if are_same(low, b_low) and are_same(high, b_high) {
    b
  } else {
    @joined(low, high)
  }

  if @merges.size > @room { @merges.clear() }
  if is_forked { @merges[(a.serial, b.serial)] = both }
  both
}

// Whether some key has a depth in both maps.
// allow(may-not-terminate): of any two calls in a row, one goes down a level.
pub fn DepthMaps.overlap(edit self, first: DepthMap, second: DepthMap) -> Bool {
  a = first else return false
  b = second else return false
  (least, greatest) = (max(a.least, b.least), min(a.greatest, b.greatest))
  if least > greatest { return false }

  is_wider = a.greatest - a.least >= b.greatest - b.least
  match (a.content, b.content) {
    (:leaf(ours), :leaf(theirs)) => {
      any key in least..=greatest { ours[key - a.least] > 0 and theirs[key - b.least] > 0 }
    }
    (:halves(low, high), other) if is_wider or other is :leaf(_) => {
      if @disjoint.has((a.serial, b.serial)) { return false }
      if @overlap(low, b) or @overlap(high, b) { return true }
      if @disjoint.size > @room { @disjoint.clear() }
      @disjoint.add((a.serial, b.serial))
      false
    }
    else => @overlap(b, a)
  }
}

// The map, or none if it has no key that still matters.
fn DepthMaps.unless_spent(self, map: DepthMap) -> DepthMap {
  node = try map
  if @kept_ends.get(node.greatest) is some(end) and end <= node.least { none } else { node }
}

fn DepthMaps.joined(edit self, first: DepthMap, second: DepthMap) -> DepthMap {
  low = first else return second
  high = second else return low
  @node(min(low.least, high.least), max(low.greatest, high.greatest), :halves(low, high))
}

fn DepthMaps.node(edit self, least: Size, greatest: Size, take content: Content) -> DepthMap {
  @next_serial += 1
  Frozen.of(Node { serial: @next_serial - 1, least, greatest, content })
}

fn are_same(a: DepthMap, b: DepthMap) -> Bool { a?.serial == b?.serial }

fn takes_work(a: DepthMap, b: DepthMap) -> Bool {
  a is not none and b is not none and not are_same(a, b)
}

fn raise(edit depths: [Depth], floors: [Depth]) {
  require depths.size == floors.size

  for i, floor in floors { depths[i] = max(depths[i], floor) }
}

// The parts of a map that are below the middle, and from there on.
fn halves(node: Frozen<Node>, middle: Size) -> (DepthMap, DepthMap) {
  if node.least >= middle { return (none, node) }
  if node.greatest >= middle and node.content is :halves(low, high) { return (low, high) }
  (node, none)
}

// The first key that has a one in the highest bit in which the two ends differ.
fn middle_of(least: Size, greatest: Size) -> Size {
  lower_bits = (least ^ greatest).bit_width() - 1
  (greatest >> lower_bits) << lower_bits
}
