// Maps from keys to depths, where a missing key has a depth of 0. A repair needs one for each
// stream. In a mesh, they differ at most keys, so each leaf packs many depths. Unlike a generator
// set, a map can forget the keys that no longer matter.
import ./trees { Forest, Halves, Leaf, Tree, value_at }

// A depth counts instructions, and no memory holds a program with more of them than this.
pub type Depth = u32

pub type DepthMap = Tree<Depths>

// A leaf has a depth for every key in its node's range.
pub data Depths { list: List<Depth> }

const leaf_width = 128

pub Depths is Leaf {
  spec fn slot_of(key: Size) -> Int { key }
  spec fn fits(self, least: Int, greatest: Int) -> Bool { @list.size == greatest - least + 1 }
  spec fn value_at(self, least: Int, key: Size) -> Int { @list.get(key - least) else 0 }
}

pub spec fn depth_at(map: DepthMap, key: Size) -> Int { value_at(map, key) }

// allow(may-not-terminate): each call goes down a level, and a tree has at most one for each bit.
pub fn depth(map: DepthMap, key: Size) -> Depth {
  claim result == depth_at(map, key)

  node = map else return 0
  if not node.least <= key <= node.greatest { return 0 }
  match node.content {
    :leaf(depths) => depths.list[key - node.least]
    :halves(low, high) => max(depth(low, key), depth(high, key))
  }
}

// Makes and compares maps, and knows which keys they no longer need.
pub type DepthMaps {
  pub readonly forest: Forest<Depths>,

  // Keys are closed in order. For each, this is one more than the latest so far that was kept.
  kept_ends: List<Size> = [],

  // Branches that have no key in common are remembered by their serials, as merges are.
  disjoint: Set<(Size, Size)> = Set(),
}
  claim every key, end in @kept_ends {
    end <= key + 1 and every earlier in 0..key { @kept_ends[earlier] <= end }
  }

  claim every pair, both in @forest.merges {
    @is_near_merge(both, @forest.nodes[pair.0], @forest.nodes[pair.1])
  }

  claim every pair in @disjoint {
    max(pair.0, pair.1) < @forest.nodes.size
      and not trees.overlap(@forest.nodes[pair.0], @forest.nodes[pair.1])
  }

pub spec fn DepthMaps.is_forgotten(self, key: Int) -> Bool {
  0 <= key < @kept_ends.size and @kept_ends[key] <= key
}

// Whether the map has the larger of each key's two depths, or at most that if the key is forgotten.
pub spec fn DepthMaps.is_near_merge(self, both: DepthMap, a: DepthMap, b: DepthMap) -> Bool {
  every key: Size {
    larger = max(depth_at(a, key), depth_at(b, key))
    depth_at(both, key) <= larger and (depth_at(both, key) == larger or @is_forgotten(key))
  }
}

// Whether this has all of the earlier one's maps, and has forgotten no more.
pub spec fn DepthMaps.extends(self, earlier: DepthMaps) -> Bool {
  @kept_ends == earlier.kept_ends and @forest.extends(earlier.forest)
}

// There's room to remember the branches of sixteen maps that have every key, and a depth for each
// instruction, which is about a map for each layer. Much more would slow a mesh down.
pub fn DepthMaps.new(key_count: Size, instruction_count: Size = 0) -> DepthMaps {
  DepthMaps {
    forest: Forest.new(room: 16 * (key_count / leaf_width) + instruction_count / leaf_width),
  }
}

pub fn DepthMaps.closed_count(self) -> Size { @kept_ends.size }

// Makes a map with one key.
pub fn DepthMaps.single(edit self, key: Size, its_depth: Depth) -> DepthMap {
  claim @extends(old self) and @forest.owns(result)
  claim every k: Size {
    depth_at(result, k) == if k == key { its_depth } else { 0 }
  }

  @forest.node(key, key, :leaf(Depths { list: [its_depth] }))
}

// Says whether the next key, counting from 0, still matters. If not, later merges may leave it out.
pub fn DepthMaps.close_key(edit self, is_kept: Bool) {
  spec closed = (old self).closed_count()
  claim identical(@forest, old @forest)
  claim every key: Size {
    @is_forgotten(key) == ((old self).is_forgotten(key) or (key == closed and not is_kept))
  }

  @kept_ends.push(if is_kept { @kept_ends.size + 1 } else { @kept_ends.last() else 0 })
}

// Makes a map with the larger of each key's two depths.
// allow(may-not-terminate): each call halves the range of keys.
pub fn DepthMaps.merged(edit self, first: DepthMap, second: DepthMap) -> DepthMap {
  proved require @forest.owns(first) and @forest.owns(second)
  claim @extends(old self) and @forest.owns(result)
  claim @is_near_merge(result, first, second)

  a = @unless_spent(first) else return @unless_spent(second)
  b = @unless_spent(second) else return a
  if a.serial == b.serial { return a }

  (least, greatest) = (min(a.least, b.least), max(a.greatest, b.greatest))
  if least / leaf_width == greatest / leaf_width
      and a.content is :leaf(ours)
      and b.content is :leaf(theirs) {
    var depths = List<Depth>.filled(greatest - least + 1, 0)
    raise(edit depths, ours.list, from: a.least - least)
    raise(edit depths, theirs.list, from: b.least - least)
    if depths == ours.list { return a }
    if depths == theirs.list { return b }
    return @forest.node(least, greatest, :leaf(Depths { list: depths }))
  }

  middle = trees.middle_of(least, greatest)
  (ours, theirs) = (trees.halves(a, middle), trees.halves(b, middle))
  if @forest.known_merge(a, b, ours, theirs) is some(known) { return known }
  both = Halves { low: @merged(ours.low, theirs.low), high: @merged(ours.high, theirs.high) }
  @forest.finish_merge(a, b, ours, theirs, both)
}

// Whether some key has a depth in both maps.
// allow(may-not-terminate): of any two calls in a row, one goes down a level.
pub fn DepthMaps.have_common_key(edit self, first: DepthMap, second: DepthMap) -> Bool {
  proved require @forest.owns(first) and @forest.owns(second)
  claim @extends(old self)
  claim result == trees.overlap(first, second)

  a = first else return false
  b = second else return false
  (least, greatest) = (max(a.least, b.least), min(a.greatest, b.greatest))
  if least > greatest { return false }

  is_wider = a.greatest - a.least >= b.greatest - b.least
  match (a.content, b.content) {
    (:leaf(ours), :leaf(theirs)) => {
      any key in least..=greatest {
        ours.list[key - a.least] > 0 and theirs.list[key - b.least] > 0
      }
    }
    (:halves(low, high), other) if is_wider or other is :leaf(_) => {
      if @disjoint.has((a.serial, b.serial)) { return false }
      if @have_common_key(low, b) or @have_common_key(high, b) { return true }
      if @disjoint.size > @forest.room { @disjoint.clear() }
      @disjoint.add((a.serial, b.serial))
      false
    }
    else => @have_common_key(b, a)
  }
}

// The map, or none if it has no key that still matters.
fn DepthMaps.unless_spent(self, map: DepthMap) -> DepthMap {
  node = try map
  if @kept_ends.get(node.greatest) is some(end) and end <= node.least { none } else { node }
}

fn raise(edit depths: [Depth], floors: [Depth], from: Size) {
  require from + floors.size <= depths.size
  claim every i, raised in depths { raised == max((old depths)[i], floors.get(i - from) else 0) }

  for i, floor in floors { depths[from + i] = max(depths[from + i], floor) }
}
