// The tree that generator sets and depth maps are both made of. Each stream needs one, and it's
// often nearly the same as another stream's, so trees are never edited, and have branches in
// common.
//
// A tree gives each key a value, which is 0 for a key that it lacks. Merging two trees gives each
// key the larger of its two values.
//
// Each kind of tree has its own `merged`, which deals with the leaves and calls itself on the
// halves. There are two because a depth map looks for forgotten keys at every level, and a set
// remembers how it split its leaves. With one walk, each kind would pay for the other's work.

// How one kind of tree packs its values. A leaf has a slot for each key, or for each run of keys.
pub trait Leaf: Owned {
  spec slot_of(key: Size) -> Int

  // Whether the leaf can stand for the slots in `least..=greatest`.
  spec fits(self, least: Int, greatest: Int) -> Bool
  spec value_at(self, least: Int, key: Size) -> Int
}

// An empty tree is none.
pub type Tree<L: Leaf> = Frozen<Node<L>>?

// A node's slots are all in `least..=greatest`. It's split at the highest bit in which those
// differ, so two trees' branches line up. Its serial shows when two trees have it in common.
pub type Node<L: Leaf> {
  pub readonly serial: Size,
  pub readonly least: Size,
  pub readonly greatest: Size,
  pub readonly content: Content<L>,
}
  claim @content.fits(@least, @greatest)

pub type Content<L: Leaf> = leaf(L) | halves(Frozen<Node<L>>, Frozen<Node<L>>)

// The parts of a tree that are below some slot, and from there on.
pub data Halves<L: Leaf> { low: Tree<L>, high: Tree<L> }

pub spec fn Content.fits(self, least: Int, greatest: Int) -> Bool {
  match self {
    :leaf(leaf) => leaf.fits(least, greatest)
    :halves(low, high) => {
      least <= min(low.least, high.least) and max(low.greatest, high.greatest) <= greatest
    }
  }
}

pub spec fn value_at<L: Leaf>(tree: Tree<L>, key: Size) -> Int {
  if tree is some(node) { node.value_at(key) } else { 0 }
}

pub spec fn Node.value_at(self, key: Size) -> Int {
  claim result >= 0
  claim result == 0 or @least <= L.slot_of(key) <= @greatest

  if not @least <= L.slot_of(key) <= @greatest { return 0 }
  match @content {
    :leaf(leaf) => leaf.value_at(@least, key)
    :halves(low, high) => max(low.value_at(key), high.value_at(key))
  }
}

// Whether `both` has the larger of each key's two values.
pub spec fn is_merge<L: Leaf>(both: Tree<L>, a: Tree<L>, b: Tree<L>) -> Bool {
  every key: Size {
    value_at(both, key) == max(value_at(a, key), value_at(b, key))
  }
}

// Whether some key is in both trees.
pub spec fn overlap<L: Leaf>(a: Tree<L>, b: Tree<L>) -> Bool {
  any key: Size { value_at(a, key) > 0 and value_at(b, key) > 0 }
}

// The first slot that has a one in the highest bit in which the two ends differ.
pub fn middle_of(least: Size, greatest: Size) -> Size {
  lower_bits = (least ^ greatest).bit_width() - 1
  (greatest >> lower_bits) << lower_bits
}

// Splits a tree at the middle slot. A leaf is left whole.
pub fn halves<L: Leaf>(node: Frozen<Node<L>>, middle: Size) -> Halves<L> {
  claim is_merge(node, result.low, result.high)

  if node.least >= middle { return Halves { low: none, high: node } }
  if node.greatest >= middle and node.content is :halves(low, high) { return Halves { low, high } }
  Halves { low: node, high: none }
}

// Makes the nodes of many trees, and numbers them.
pub type Forest<L: Leaf> {
  pub readonly next_serial: Size = 0,

  // Two large trees often meet again with few changes, so the merges of their branches are
  // remembered by their serials. This starts again when it has outgrown its room.
  pub readonly merges: Map<(Size, Size), Tree<L>> = Map(),
  pub readonly room: Size,

  // Every node that has been made, by its serial.
  pub readonly nodes: ProofOnly<List<Frozen<Node<L>>>> = proof_only([]),
}
  claim @nodes.size == @next_serial
  claim every serial, node in @nodes {
    node.serial == serial and if node.content is :halves(low, high) { @owns(low) and @owns(high) }
  }

  claim every pair, both in @merges { max(pair.0, pair.1) < @nodes.size and @owns(both) }

// Whether the tree was made here, so that its serial stands for it.
pub spec fn Forest.owns(self, tree: Tree<L>) -> Bool {
  if tree is some(node) {
    node.serial < @nodes.size and identical(@nodes[node.serial], node)
  }
}

pub spec fn Forest.owns_both(self, parts: Halves<L>) -> Bool {
  @owns(parts.low) and @owns(parts.high)
}

// Whether this has all of the earlier one's trees.
pub spec fn Forest.extends(self, earlier: Forest<L>) -> Bool {
  @nodes.size >= earlier.nodes.size
    and every serial, node in earlier.nodes { identical(@nodes[serial], node) }
}

pub fn Forest.new(room: Size) -> Forest<L> { Forest { room } }

pub fn Forest.node(edit self, least: Size, greatest: Size, take content: Content<L>) -> Tree<L> {
  proved require content.fits(least, greatest)
  proved require if content is :halves(low, high) { @owns(low) and @owns(high) }
  claim @extends(old self) and @owns(result) and identical(@merges, old @merges)
  claim result is some(made)
    and made.least == least
    and made.greatest == greatest
    and identical(made.content, old content)

  made = Frozen.of(Node { serial: @next_serial, least, greatest, content })
  @next_serial += 1
  @nodes = proof_only(@nodes + [made])
  made
}

// Puts two halves together.
pub fn Forest.joined(edit self, take parts: Halves<L>) -> Tree<L> {
  proved require @owns_both(parts)
  claim @extends(old self) and @owns(result) and identical(@merges, old @merges)
  claim is_merge(result, (old parts).low, (old parts).high)

  Halves { low: first, high: second } = take parts
  low = take first else return second
  high = take second else return low
  @node(min(low.least, high.least), max(low.greatest, high.greatest), :halves(low, high))
}

// The merge of two trees that have these halves, if it's remembered.
pub inline fn Forest.known_merge(
  self,
  a: Frozen<Node<L>>,
  b: Frozen<Node<L>>,
  ours: Halves<L>,
  theirs: Halves<L>,
) -> read Tree<L>? {
  if is_forked(ours, theirs) { @merges.get((a.serial, b.serial)) } else { none }
}

// Makes the merge of two trees from the merges of their halves, and remembers it. If it's the same
// as one of the two, it is that one.
pub inline fn Forest.finish_merge(
  edit self,
  a: Frozen<Node<L>>,
  b: Frozen<Node<L>>,
  ours: Halves<L>,
  theirs: Halves<L>,
  take merged: Halves<L>,
) -> Tree<L> {
  proved require @owns(a) and @owns_both(ours) and is_merge(a, ours.low, ours.high)
  proved require @owns(b) and @owns_both(theirs) and is_merge(b, theirs.low, theirs.high)
  proved require @owns_both(merged)
  claim @extends(old self) and @owns(result)
  claim is_merge(result, (old merged).low, (old merged).high)
  claim every pair, both in @merges {
    (pair == (a.serial, b.serial) and identical(both, result))
      or ((old @merges).get(pair) is some(earlier) and identical(both, earlier))
  }

  both: Tree<L> = if merged.is_same_as(ours) {
    a
  } else if merged.is_same_as(theirs) {
    b
  } else {
    @joined(merged)
  }

  if @merges.size > @room { @merges.clear() }
  if is_forked(ours, theirs) { @merges[(a.serial, b.serial)] = both }
  both
}

// Whether a merge has work to do in both halves. Following one path down is quicker than
// remembering it.
fn is_forked<L: Leaf>(ours: Halves<L>, theirs: Halves<L>) -> Bool {
  takes_work(ours.low, theirs.low) and takes_work(ours.high, theirs.high)
}

fn takes_work<L: Leaf>(a: Tree<L>, b: Tree<L>) -> Bool {
  a is not none and b is not none and not are_same(a, b)
}

fn Halves.is_same_as(self, other: Halves<L>) -> Bool {
  are_same(@low, other.low) and are_same(@high, other.high)
}

pub fn are_same<L: Leaf>(a: Tree<L>, b: Tree<L>) -> Bool { a?.serial == b?.serial }
