// Works out which streams' copies a repair might use again. Following a stream's copies is the slow
// part of a repair, and there's no need if each instruction that could use one is made from the one
// before, as when a node takes in its own last value. It then descends from every copy so far.
import ./ancestry { FlagTable }
import ./code { Instruction, Position }
import ./depth_maps { Depth, DepthMap, DepthMaps, depth_at }

// The source that a repair may replace with a copy in this instruction, which is then a use of it.
pub spec fn source_at(instructions: [Instruction], flags: FlagTable, at: Int) -> Position? {
  if flags.get(at) is some(some(_)) { instructions.get(at)?.last_factor() } else { none }
}

// Whether a stream is the other one, or is made from its bits by operands that no repair replaces.
pub spec fn carries(
  instructions: [Instruction],
  flags: FlagTable,
  stream: Int,
  other: Int,
) -> Bool {
  claim if result { 0 <= other <= stream }
  decreases stream

  if not (0 <= stream < instructions.size and instructions[stream].reads_before(stream)) {
    return false
  }

  is_sound = source_at(instructions, flags, stream) is none
  stream == other or match instructions[stream] {
    :generate(_, _, _) | :regenerate(_, _) => false
    :delay(a, _) => carries(instructions, flags, a, other)
    :multiply(a, b) => {
      carries(instructions, flags, a, other)
        or (is_sound and carries(instructions, flags, b, other))
    }
    :blend(a, b, selector) => {
      carries(instructions, flags, a, other)
        or carries(instructions, flags, b, other)
        or (is_sound and carries(instructions, flags, selector, other))
    }
  }
}

// Whether the stream carries all the earlier uses of the source that's used at `next`.
pub spec fn carries_uses_before(
  instructions: [Instruction],
  flags: FlagTable,
  stream: Int,
  next: Int,
) -> Bool {
  every use in 0..next {
    if source_at(instructions, flags, use) == source_at(instructions, flags, next) {
      carries(instructions, flags, stream, use)
    }
  }
}

// Which side of a blend a search follows. A node usually takes in its own last value on the
// same side each time, and following just that side is quick however long a weight goes unused.
type Route = when_zero | when_one | both

// A set of positions. It's a depth map, and not a generator set, because only a map can forget its
// keys. Every position in the set has the same depth.
type Marks = DepthMap

const marked: Depth = 1

// For each stream, whether two instructions might use the same copy of it.
pub fn reusable(instructions: [Instruction], flags: FlagTable) -> List<Bool> {
  proved require code.is_ordered(instructions) and flags.size == instructions.size
  claim result.size == instructions.size
  claim every at in 0..instructions.size {
    if source_at(instructions, flags, at) is some(source) and not result[source] {
      carries_uses_before(instructions, flags, at, at)
    }
  }

  (next_use, last_use) = (next_uses(instructions, flags), code.last_uses(instructions))
  var suspects = List.filled(instructions.size, true)
  for route in Route.all {
    if suspects.has(true) {
      suspects = with_gaps(instructions, flags, next_use, last_use, suspects, route)
    }
  }

  suspects
}

// For each stream, whether it's a suspect, and the route fails to join one of its uses to the next.
//
// Each use makes a mark, which streams hand on until it's looked for at the next use. That position
// is its key. It's then forgotten, so a stream in a network has only a few.
fn with_gaps(
  instructions: [Instruction],
  flags: FlagTable,
  next_use: [Position?],
  last_use: [Position],
  suspects: [Bool],
  route: Route,
) -> List<Bool> {
  proved require code.is_ordered(instructions)
  proved require flags.size == instructions.size and suspects.size == instructions.size
  proved require are_next_uses(instructions, flags, next_use)
  claim result.size == instructions.size
  claim every at in 0..instructions.size {
    if source_at(instructions, flags, at) is some(source) and suspects[source] {
      result[source] or carries_uses_before(instructions, flags, at, at)
    }
  }

  size = instructions.size

  // No set of marks has every key, so there's no need for room to remember one that does.
  var maps = DepthMaps.new(key_count: 0, instruction_count: size), marks = List<Marks>()
  var is_used = List.filled(size, false), has_gap = List.filled(size, false)
  for at, instruction in instructions {
    invariant marks.size == at and every map in marks { maps.forest.owns(map) }
    invariant every stream, map in marks {
      every key: Size {
        if depth_at(map, key) > 0 { carries_uses_before(instructions, flags, stream, key) }
      }
    }

    invariant every done in 0..at {
      if source_at(instructions, flags, done) is some(source) and suspects[source] {
        has_gap[source]
          or (is_used[source] and carries_uses_before(instructions, flags, done, done))
      }
    }

    replaced = if flags[at] is none { none } else { instruction.last_factor() }
    var carried =
      inherit(edit maps, marks, followed(instruction, route, is_sound: replaced is none))
    prove every key: Size {
      if depth_at(carried, key) > 0 { carries_uses_before(instructions, flags, at, key) }
    }

    if replaced is some(source) and suspects[source] and not has_gap[source] {
      if is_used[source] and depth_maps.depth(carried, at) == 0 {
        has_gap[source] = true
      } else if next_use[at] is some(next) {
        carried = maps.merged(carried, maps.single(next, marked))
      }

      is_used[source] = true
    }

    maps.close_key(is_kept: false)
    marks.push(if last_use[at] > at { carried } else { none })
    for operand in instruction.bit_operands() {
      if last_use[operand] == at { marks[operand] = none }
    }
  }

  has_gap
}

// The instruction's operands that are on the route, and that no repair replaces.
fn followed(instruction: Instruction, route: Route, is_sound: Bool) -> List<Position> {
  claim every operand in result {
    match instruction {
      :generate(_, _, _) | :regenerate(_, _) => false
      :delay(a, _) => operand == a
      :multiply(a, b) => operand == a or (is_sound and operand == b)
      :blend(a, b, selector) => operand == a or operand == b or (is_sound and operand == selector)
    }
  }

  var operands = instruction.bit_operands()
  if not is_sound { _ = operands.pop() }
  if instruction is :blend(_, _, _) {
    match route {
      :when_zero => _ = operands.remove(1)
      :when_one => _ = operands.remove(0)
      :both => {}
    }
  }

  operands
}

// The marks of a stream that carries the operands.
fn inherit(edit maps: DepthMaps, marks: [Marks], operands: [Position]) -> Marks {
  proved require every map in marks { maps.forest.owns(map) }
  claim maps.extends(old maps) and maps.forest.owns(result)
  claim every key: Size {
    if depth_at(result, key) > 0 {
      any operand in operands { depth_at(marks[operand], key) > 0 }
    }
  }

  var all: Marks = none
  for operand in operands { all = maps.merged(marks[operand], all) }
  all
}

// Whether each entry is a use of the same source as its own instruction, with no other between
// them.
spec fn are_next_uses(
  instructions: [Instruction],
  flags: FlagTable,
  next_use: [Position?],
) -> Bool {
  next_use.size == instructions.size and every at, entry in next_use {
    if entry is some(next) {
      source = source_at(instructions, flags, at)
      source_at(instructions, flags, next) == source
        and every between in at + 1..next { source_at(instructions, flags, between) != source }
    }
  }
}

// For each use of a source, the next one.
fn next_uses(instructions: [Instruction], flags: FlagTable) -> List<Position?> {
  proved require code.is_ordered(instructions) and flags.size == instructions.size
  claim are_next_uses(instructions, flags, result)

  var next_use = List<Position?>.filled(instructions.size, none), earliest = copy next_use
  for at, instruction in reverse instructions {
    invariant every source, entry in earliest {
      if entry is some(first) {
        source_at(instructions, flags, first) == source
          and every before in at..first { source_at(instructions, flags, before) != source }
      }
    }

    if flags[at] is not none and instruction.last_factor() is some(source) {
      next_use[at] = replace(edit earliest[source], at)
    }
  }

  next_use
}
