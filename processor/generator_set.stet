// Sets of generators. Related streams tend to have neighboring ones, so they're packed sixty-four
// to a word. When one stream feeds a whole layer, each stream in that layer has nearly the same
// set, so the sets are trees that share branches. They're like depth maps, whose leaves would take
// thirty-two times the bits.
import ./code { GeneratorNumber }
import ./depth_maps { middle_of }

// An empty set is none.
pub type GeneratorSet = Frozen<Node>?

// A node's words are all numbered in `least..=greatest`. It's split at the highest bit in which
// those differ, so two sets' branches line up. Its serial shows when two sets share it.
pub type Node { serial: Size, least: Size, greatest: Size, content: Content }
  claim @content.fits(@least, @greatest)

// A leaf has just the words that are in use, in order, so a small set is one list however
// scattered.
type Content = leaf(List<Word>) | halves(Frozen<Node>, Frozen<Node>)

data Word { index: Size, bits: u64 }

const leaf_size = 64

spec fn Content.fits(self, least: Int, greatest: Int) -> Bool {
  match self {
    :leaf(words) => is_rising(words) and every word in words { least <= word.index <= greatest }
    :halves(low, high) => {
      least <= min(low.least, high.least) and max(low.greatest, high.greatest) <= greatest
    }
  }
}

spec fn is_rising(words: [Word]) -> Bool {
  every i, word in words {
    every earlier in 0..i { words[earlier].index < word.index }
  }
}

spec fn Word.has(self, generator: GeneratorNumber) -> Bool {
  @index == generator / 64 and has_bit(@bits, generator % 64)
}

spec fn is_among(words: [Word], generator: GeneratorNumber) -> Bool {
  any word in words { word.has(generator) }
}

pub spec fn has(set: GeneratorSet, generator: GeneratorNumber) -> Bool {
  set is some(node) and node.has(generator)
}

spec fn Node.has(self, generator: GeneratorNumber) -> Bool {
  claim if result { @least <= generator / 64 <= @greatest }

  if not @least <= generator / 64 <= @greatest { return false }
  match @content {
    :leaf(words) => is_among(words, generator)
    :halves(low, high) => low.has(generator) or high.has(generator)
  }
}

pub spec fn overlap(a: GeneratorSet, b: GeneratorSet) -> Bool {
  any g: GeneratorNumber { has(a, g) and has(b, g) }
}

pub spec fn is_union(both: GeneratorSet, a: GeneratorSet, b: GeneratorSet) -> Bool {
  every g: GeneratorNumber { has(both, g) == (has(a, g) or has(b, g)) }
}

// allow(may-not-terminate): each call goes down a level, and a tree has at most one for each bit.
pub fn contains(set: GeneratorSet, generator: GeneratorNumber) -> Bool {
  claim result == has(set, generator)

  node = set else return false
  if not node.least <= generator / 64 <= node.greatest { return false }
  match node.content {
    :leaf(words) => {
      words.any(word => word.index == generator / 64 and ((word.bits >> (generator % 64)) & 1) == 1)
    }
    :halves(low, high) => contains(low, generator) or contains(high, generator)
  }
}

// Returns one of the set's generators.
pub fn first(set: GeneratorSet) -> GeneratorNumber? {
  claim if result is some(g) { has(set, g) }

  common(set, set)
}

// Returns the first generator that's in both sets.
// allow(may-not-terminate): of any two calls in a row, one goes down a level.
pub fn common(first: GeneratorSet, second: GeneratorSet) -> GeneratorNumber? {
  claim if result is some(g) { has(first, g) and has(second, g) }
  claim if result is none {
    every g: GeneratorNumber { not (has(first, g) and has(second, g)) }
  }

  (a, b) = (try first, try second)
  if max(a.least, b.least) > min(a.greatest, b.greatest) { return none }

  is_wider = a.greatest - a.least >= b.greatest - b.least
  match (a.content, b.content) {
    (:leaf(ours), :leaf(theirs)) => first_in_both(ours, theirs)
    (:halves(low, high), other) if is_wider or other is :leaf(_) => {
      common(low, b) else common(high, b)
    }
    else => common(b, a)
  }
}

fn first_in_both(ours: [Word], theirs: [Word]) -> GeneratorNumber? {
  proved require is_rising(ours) and is_rising(theirs)
  claim if result is some(g) { is_among(ours, g) and is_among(theirs, g) }
  claim if result is none {
    every g: GeneratorNumber { not (is_among(ours, g) and is_among(theirs, g)) }
  }

  var i = 0, j = 0
  while i < ours.size and j < theirs.size {
    invariant every p, x in ours {
      every q, y in theirs {
        if (p < i or q < j) and x.index == y.index { (x.bits & y.bits) == 0 }
      }
    }

    (a, b) = (ours[i], theirs[j])
    if a.index == b.index {
      both = a.bits & b.bits
      if both != 0 { return 64 * a.index + both.trailing_zeros() }
      (i, j) = (i + 1, j + 1)
    } else if a.index < b.index {
      i += 1
    } else {
      j += 1
    }
  }

  none
}

// Makes sets.
pub type GeneratorSets {
  next_serial: Size = 0,

  // Two large sets may meet in each stream of a layer, so the unions of their branches are
  // remembered by their serials, and shared too. This starts again when it has outgrown its room.
  unions: Map<(Size, Size), GeneratorSet> = Map(),
  room: Size,

  // For the same reason, a leaf that's split again gets the same halves.
  splits: Map<Size, (GeneratorSet, GeneratorSet)> = Map(),

  // Every node that has been made, by its serial.
  pub readonly nodes: ProofOnly<List<Frozen<Node>>> = proof_only([]),
}
  claim @nodes.size == @next_serial
  claim every serial, node in @nodes {
    node.serial == serial and if node.content is :halves(low, high) { @owns(low) and @owns(high) }
  }

  claim every pair, both in @unions {
    max(pair.0, pair.1) < @nodes.size
      and @owns(both)
      and is_union(both, @nodes[pair.0], @nodes[pair.1])
  }

  claim every serial, parts in @splits {
    serial < @nodes.size
      and @owns(parts.0)
      and @owns(parts.1)
      and is_union(@nodes[serial], parts.0, parts.1)
  }

// Whether the set was made here, so that its serial stands for it.
pub spec fn GeneratorSets.owns(self, set: GeneratorSet) -> Bool {
  if set is some(node) {
    node.serial < @nodes.size and identical(@nodes[node.serial], node)
  }
}

// Whether this has all of the earlier one's sets.
pub spec fn GeneratorSets.extends(self, earlier: GeneratorSets) -> Bool {
  @nodes.size >= earlier.nodes.size
    and every serial, node in earlier.nodes { identical(@nodes[serial], node) }
}

// There's room to remember as many words as the program has instructions, four times over.
pub fn GeneratorSets.new(instruction_count: Size) -> GeneratorSets {
  GeneratorSets { room: 4 * (instruction_count / leaf_size) }
}

// Makes a set that also has the generator.
pub fn GeneratorSets.added(
  edit self,
  set: GeneratorSet,
  generator: GeneratorNumber,
) -> GeneratorSet {
  proved require @owns(set)
  claim @extends(old self) and @owns(result)
  claim every g: GeneratorNumber { has(result, g) == (has(set, g) or g == generator) }

  if contains(set, generator) { return set }
  single = @tree([Word { index: generator / 64, bits: u64(1) << (generator % 64) }])
  @union(set, single)
}

// allow(may-not-terminate): each call halves the range of words.
pub fn GeneratorSets.union(edit self, first: GeneratorSet, second: GeneratorSet) -> GeneratorSet {
  proved require @owns(first) and @owns(second)
  claim @extends(old self) and @owns(result)
  claim is_union(result, first, second)

  a = first else return second
  b = second else return a
  if a.serial == b.serial { return a }

  (least, greatest) = (min(a.least, b.least), max(a.greatest, b.greatest))
  if a.content is :leaf(ours) and b.content is :leaf(theirs) {
    words = merged(ours, theirs, span: greatest - least + 1)
    if words == ours { return a }
    if words == theirs { return b }
    return @tree(words)
  }

  middle = middle_of(least, greatest)
  (a_low, a_high) = @halves(a, middle)
  (b_low, b_high) = @halves(b, middle)

  // Following one path down is quicker than remembering it.
  is_forked = takes_work(a_low, b_low) and takes_work(a_high, b_high)
  if is_forked and @unions.get((a.serial, b.serial)) is some(known) { return known }

  (low, high) = (@union(a_low, b_low), @union(a_high, b_high))
  both: GeneratorSet = if are_same(low, a_low) and are_same(high, a_high) {
    a
  } else if are_same(low, b_low) and are_same(high, b_high) {
    b
  } else {
    @joined(low, high)
  }

  if @unions.size > @room { @unions.clear() }
  if is_forked { @unions[(a.serial, b.serial)] = both }
  both
}

// The parts of a set that are below the middle word, and from there on.
fn GeneratorSets.halves(
  edit self,
  node: Frozen<Node>,
  middle: Size,
) -> (GeneratorSet, GeneratorSet) {
  proved require @owns(node)
  claim @extends(old self) and @owns(result.0) and @owns(result.1)
  claim is_union(node, result.0, result.1)

  if node.least >= middle { return (none, node) }
  if node.greatest < middle { return (node, none) }
  match node.content {
    :halves(low, high) => (low, high)
    :leaf(words) => {
      if @splits.get(node.serial) is some(known) { return known }
      parts = @split(words, middle)
      if @splits.size > @room { @splits.clear() }
      @splits[node.serial] = parts
      parts
    }
  }
}

// allow(may-not-terminate): each call halves the range of words.
fn GeneratorSets.tree(edit self, take words: List<Word>) -> GeneratorSet {
  proved require is_rising(words)
  claim @extends(old self) and @owns(result)
  claim every g: GeneratorNumber { has(result, g) == is_among(old words, g) }

  (least, greatest) = ((try words.first()).index, (try words.last()).index)
  if words.size <= leaf_size { return @node(least, greatest, :leaf(words)) }
  (low, high) = @split(words, middle_of(least, greatest))
  @joined(low, high)
}

// allow(may-not-terminate): each call halves the range of words.
fn GeneratorSets.split(edit self, words: [Word], middle: Size) -> (GeneratorSet, GeneratorSet) {
  proved require is_rising(words)
  claim @extends(old self) and @owns(result.0) and @owns(result.1)
  claim every g: GeneratorNumber { (has(result.0, g) or has(result.1, g)) == is_among(words, g) }

  below = words.count(word => word.index < middle)
  (@tree(copy words[..below]), @tree(copy words[below..]))
}

fn GeneratorSets.joined(edit self, first: GeneratorSet, second: GeneratorSet) -> GeneratorSet {
  proved require @owns(first) and @owns(second)
  claim @extends(old self) and @owns(result)
  claim is_union(result, first, second)

  low = first else return second
  high = second else return low
  @node(min(low.least, high.least), max(low.greatest, high.greatest), :halves(low, high))
}

fn GeneratorSets.node(
  edit self,
  least: Size,
  greatest: Size,
  take content: Content,
) -> GeneratorSet {
  proved require content.fits(least, greatest)
  proved require if content is :halves(low, high) { @owns(low) and @owns(high) }
  claim @extends(old self) and @owns(result)
  claim result is some(made)
    and made.least == least
    and made.greatest == greatest
    and identical(made.content, old content)

  made = Frozen.of(Node { serial: @next_serial, least, greatest, content })
  @next_serial += 1
  @nodes = proof_only(@nodes + [made])
  made
}

fn are_same(a: GeneratorSet, b: GeneratorSet) -> Bool { a?.serial == b?.serial }

fn takes_work(a: GeneratorSet, b: GeneratorSet) -> Bool {
  a is not none and b is not none and not are_same(a, b)
}

// The span is the number of indexes that the words range over.
fn merged(ours: [Word], theirs: [Word], span: Size) -> List<Word> {
  proved require is_rising(ours) and is_rising(theirs)
  claim is_rising(result)
  claim every g: GeneratorNumber {
    is_among(result, g) == (is_among(ours, g) or is_among(theirs, g))
  }

  var words = List<Word>(), i = 0, j = 0
  words.reserve(min(ours.size + theirs.size, span))
  while i < ours.size and j < theirs.size {
    invariant every word in words {
      (i == ours.size or word.index < ours[i].index)
        and (j == theirs.size or word.index < theirs[j].index)
    }

    invariant every g: GeneratorNumber {
      is_among(words, g) == (is_among(ours[..i], g) or is_among(theirs[..j], g))
    }

    (a, b) = (ours[i], theirs[j])
    if a.index == b.index {
      words.push(Word { index: a.index, bits: a.bits | b.bits })
      (i, j) = (i + 1, j + 1)
    } else if a.index < b.index {
      words.push(a)
      i += 1
    } else {
      words.push(b)
      j += 1
    }
  }

  words.extend(ours[i..])
  words.extend(theirs[j..])
  words
}
