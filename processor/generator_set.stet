// Sets of generators. When one stream feeds a whole layer, each stream in that layer has nearly the
// same set, so the sets are trees. Related streams tend to have neighboring generators, so a leaf
// packs sixty-four to a word. A depth map's leaf would take thirty-two times the bits.
import ./code { GeneratorNumber }
import ./trees { Forest, Halves, Leaf, Node, Tree, is_merge, value_at }

// A tree whose keys are generators. Those in the set have the value 1, so a merge is a union.
pub type GeneratorSet = Tree<Words>

// A leaf has just the words that are in use, in order, so a small set is one list however
// scattered.
pub data Words { list: List<Word> }

pub data Word { index: Size, bits: u64 }

const leaf_size = 64

pub Words is Leaf {
  spec fn slot_of(key: Size) -> Int { key / 64 }

  spec fn fits(self, least: Int, greatest: Int) -> Bool {
    is_rising(@list) and every word in @list { least <= word.index <= greatest }
  }

  spec fn value_at(self, _least: Int, key: Size) -> Int { Int(is_among(@list, key)) }
}

spec fn is_rising(words: [Word]) -> Bool {
  every i, word in words {
    every earlier in 0..i { words[earlier].index < word.index }
  }
}

spec fn Word.has(self, generator: GeneratorNumber) -> Bool {
  @index == generator / 64 and has_bit(@bits, generator % 64)
}

spec fn is_among(words: [Word], generator: GeneratorNumber) -> Bool {
  any word in words { word.has(generator) }
}

pub spec fn has(set: GeneratorSet, generator: GeneratorNumber) -> Bool {
  value_at(set, generator) > 0
}

// allow(may-not-terminate): each call goes down a level, and a tree has at most one for each bit.
pub fn contains(set: GeneratorSet, generator: GeneratorNumber) -> Bool {
  claim result == has(set, generator)

  node = set else return false
  if not node.least <= generator / 64 <= node.greatest { return false }
  match node.content {
    :leaf(words) => {
      words.list.any(
        word => word.index == generator / 64 and ((word.bits >> (generator % 64)) & 1) == 1
      )
    }
    :halves(low, high) => contains(low, generator) or contains(high, generator)
  }
}

// Returns one of the set's generators.
pub fn first(set: GeneratorSet) -> GeneratorNumber? {
  claim if result is some(g) { has(set, g) }

  common(set, set)
}

// Returns the first generator that's in both sets.
// allow(may-not-terminate): of any two calls in a row, one goes down a level.
pub fn common(first: GeneratorSet, second: GeneratorSet) -> GeneratorNumber? {
  claim if result is some(g) { has(first, g) and has(second, g) }
  claim if result is none {
    every g: GeneratorNumber { not (has(first, g) and has(second, g)) }
  }

  (a, b) = (try first, try second)
  if max(a.least, b.least) > min(a.greatest, b.greatest) { return none }

  is_wider = a.greatest - a.least >= b.greatest - b.least
  match (a.content, b.content) {
    (:leaf(ours), :leaf(theirs)) => first_in_both(ours.list, theirs.list)
    (:halves(low, high), other) if is_wider or other is :leaf(_) => {
      common(low, b) else common(high, b)
    }
    else => common(b, a)
  }
}

fn first_in_both(ours: [Word], theirs: [Word]) -> GeneratorNumber? {
  proved require is_rising(ours) and is_rising(theirs)
  claim if result is some(g) { is_among(ours, g) and is_among(theirs, g) }
  claim if result is none {
    every g: GeneratorNumber { not (is_among(ours, g) and is_among(theirs, g)) }
  }

  var i = 0, j = 0
  while i < ours.size and j < theirs.size {
    invariant every p, x in ours {
      every q, y in theirs {
        if (p < i or q < j) and x.index == y.index { (x.bits & y.bits) == 0 }
      }
    }

    (a, b) = (ours[i], theirs[j])
    if a.index == b.index {
      both = a.bits & b.bits
      if both != 0 { return 64 * a.index + both.trailing_zeros() }
      (i, j) = (i + 1, j + 1)
    } else if a.index < b.index {
      i += 1
    } else {
      j += 1
    }
  }

  none
}

// Makes sets.
pub type GeneratorSets {
  pub readonly forest: Forest<Words>,

  // A leaf that's split again gets the same halves, so that their merges can be remembered too.
  splits: Map<Size, Halves<Words>> = Map(),
}
  claim every pair, both in @forest.merges {
    is_merge(both, @forest.nodes[pair.0], @forest.nodes[pair.1])
  }

  claim every serial, parts in @splits {
    serial < @forest.nodes.size
      and @forest.owns_both(parts)
      and is_merge(@forest.nodes[serial], parts.low, parts.high)
  }

// There's room to remember as many words as the program has instructions, four times over.
pub fn GeneratorSets.new(instruction_count: Size) -> GeneratorSets {
  GeneratorSets { forest: Forest.new(room: 4 * (instruction_count / leaf_size)) }
}

// Makes a set that also has the generator.
pub fn GeneratorSets.added(
  edit self,
  set: GeneratorSet,
  generator: GeneratorNumber,
) -> GeneratorSet {
  proved require @forest.owns(set)
  claim @forest.extends(old @forest) and @forest.owns(result)
  claim every g: GeneratorNumber { has(result, g) == (has(set, g) or g == generator) }

  if contains(set, generator) { return set }
  single = @tree([Word { index: generator / 64, bits: u64(1) << (generator % 64) }])
  @merged(set, single)
}

// Makes a set with the generators of both.
// allow(may-not-terminate): each call halves the range of words.
pub fn GeneratorSets.merged(edit self, first: GeneratorSet, second: GeneratorSet) -> GeneratorSet {
  proved require @forest.owns(first) and @forest.owns(second)
  claim @forest.extends(old @forest) and @forest.owns(result)
  claim is_merge(result, first, second)

  a = first else return second
  b = second else return a
  if a.serial == b.serial { return a }

  (least, greatest) = (min(a.least, b.least), max(a.greatest, b.greatest))
  if a.content is :leaf(ours) and b.content is :leaf(theirs) {
    words = merged_words(ours.list, theirs.list, span: greatest - least + 1)
    if words == ours.list { return a }
    if words == theirs.list { return b }
    return @tree(words)
  }

  middle = trees.middle_of(least, greatest)
  (ours, theirs) = (@halves(a, middle), @halves(b, middle))
  if @forest.known_merge(a, b, ours, theirs) is some(known) { return known }
  both = Halves { low: @merged(ours.low, theirs.low), high: @merged(ours.high, theirs.high) }
  @forest.finish_merge(a, b, ours, theirs, both)
}

// Splits a set at the middle word, even if that's inside a leaf.
inline fn GeneratorSets.halves(
  edit self,
  node: Frozen<Node<Words>>,
  middle: Size,
) -> Halves<Words> {
  proved require @forest.owns(node)
  claim @forest.extends(old @forest) and @forest.owns_both(result)
  claim is_merge(node, result.low, result.high)

  if node.least < middle <= node.greatest and node.content is :leaf(words) {
    if @splits.get(node.serial) is some(known) { return known }
    parts = @split(words.list, middle)
    if @splits.size > @forest.room { @splits.clear() }
    @splits[node.serial] = parts
    return parts
  }

  trees.halves(node, middle)
}

// allow(may-not-terminate): each call halves the range of words.
fn GeneratorSets.tree(edit self, take words: List<Word>) -> GeneratorSet {
  proved require is_rising(words)
  claim @forest.extends(old @forest) and @forest.owns(result)
  claim every g: GeneratorNumber { value_at(result, g) == Int(is_among(old words, g)) }

  (least, greatest) = ((try words.first()).index, (try words.last()).index)
  if words.size <= leaf_size {
    return @forest.node(least, greatest, :leaf(Words { list: words }))
  }

  parts = @split(words, trees.middle_of(least, greatest))
  @forest.joined(parts)
}

// allow(may-not-terminate): each call halves the range of words.
fn GeneratorSets.split(edit self, words: [Word], middle: Size) -> Halves<Words> {
  proved require is_rising(words)
  claim @forest.extends(old @forest) and @forest.owns_both(result)
  claim every g: GeneratorNumber {
    max(value_at(result.low, g), value_at(result.high, g)) == Int(is_among(words, g))
  }

  below = words.count(word => word.index < middle)
  Halves { low: @tree(copy words[..below]), high: @tree(copy words[below..]) }
}

// The span is the number of indexes that the words range over.
fn merged_words(ours: [Word], theirs: [Word], span: Size) -> List<Word> {
  proved require is_rising(ours) and is_rising(theirs)
  claim is_rising(result)
  claim every g: GeneratorNumber {
    is_among(result, g) == (is_among(ours, g) or is_among(theirs, g))
  }

  var words = List<Word>(), i = 0, j = 0
  words.reserve(min(ours.size + theirs.size, span))
  while i < ours.size and j < theirs.size {
    invariant every word in words {
      (i == ours.size or word.index < ours[i].index)
        and (j == theirs.size or word.index < theirs[j].index)
    }

    invariant every g: GeneratorNumber {
      is_among(words, g) == (is_among(ours[..i], g) or is_among(theirs[..j], g))
    }

    (a, b) = (ours[i], theirs[j])
    if a.index == b.index {
      words.push(Word { index: a.index, bits: a.bits | b.bits })
      (i, j) = (i + 1, j + 1)
    } else if a.index < b.index {
      words.push(a)
      i += 1
    } else {
      words.push(b)
      j += 1
    }
  }

  words.extend(ours[i..])
  words.extend(theirs[j..])
  words
}
