// Follows a repair one instruction at a time, and knows which of its copies each stream descends
// from. Streams are known by their positions in the original program.
//
// An instruction takes the earliest copy that its other operands don't descend from. So a stream
// that descends from one copy of a source descends from all the earlier ones too, and it's enough
// to know how many there are. That number is its depth.
import ./ancestry { Tracker }
import ./code { Code, GeneratorNumber, Instruction, Position }
import ./depth_maps { Depth, DepthMap, DepthMaps, depth_at }

// A regeneration that the repair has inserted, at its position in the repaired program.
pub data Fresh { position: Position, generator: GeneratorNumber }

// The copies of one source.
type Stock {
  copies: List<Fresh> = [],

  // A generator that's behind every instruction that has used one. Streams that use the same copy
  // are then related anyway, so after the deadline, there's no need to know which they are.
  witness: GeneratorNumber? = none,
}

// Which stock a copy is in, and its place there.
data Place { key: Size, rank: Size }

pub type Copies {
  // This follows the program's own generators, and the copies of sources that have no key.
  pub readonly tracker: Tracker,

  // A source has a key if several instructions might use the same copy of it. The last that has it
  // as a last factor is the key's deadline, and keys are numbered in that order.
  pub readonly keys: List<Size?>,
  pub readonly deadlines: List<Position>,
  stocks: List<Stock>,
  depths: List<DepthMap> = [],
  maps: DepthMaps,

  // Each stream's ancestors of either kind, and each generator's place if it's in a stock.
  pub readonly ancestors: ProofOnly<List<SpecSet<Int>>> = proof_only([]),
  pub readonly places: ProofOnly<List<Place?>>,
}
  claim @tracker.ancestors.size == @ancestors.size and @depths.size == @ancestors.size
  claim @stocks.size == @deadlines.size and @tracker.generators.size <= @places.size
  claim every map in @depths { @maps.forest.owns(map) }
  claim every a, key in @keys {
    if key is some(k) {
      k < @stocks.size and every b in 0..a { @keys[b] != k }
    }
  }

  // The places agree with the stocks.
  claim every g, place in @places {
    if place is some(Place { key, rank }) {
      g >= @tracker.generators.size
        and key < @stocks.size
        and rank < @stocks[key].copies.size
        and @stocks[key].copies[rank].generator == g
    }
  }

  claim every key, stock in @stocks {
    every rank, fresh in stock.copies {
      fresh.generator < @places.size and @places[fresh.generator] == Place { key, rank }
    }
  }

  // The tracker has every ancestor that isn't in a stock.
  claim every stream, all in @ancestors {
    every g: GeneratorNumber {
      (if all.has(g) { g < @places.size })
        and @tracker.ancestors[stream].has(g) == (all.has(g) and @places[g] is none)
    }
  }

  // A stream's depths say which of the others it has, until they're forgotten.
  claim every stream, all in @ancestors {
    every g, place in @places {
      if place is some(Place { key, rank }) and @tracker.is_needed(stream) {
        if rank < depth_at(@depths[stream], key) {
          all.has(g)
        } else {
          not all.has(g) or @maps.is_forgotten(key)
        }
      }
    }
  }

  claim every map in @depths {
    every key: Size { depth_at(map, key) <= (@stocks.get(key)?.copies.size else 0) }
  }

  // A key is only forgotten once it's past its deadline, and if a witness stands for its copies.
  claim every key, stock in @stocks {
    if @maps.is_forgotten(key) {
      @deadlines[key] < @depths.size and (stock.witness is not none or stock.copies.is_empty())
    }
  }

  claim every stream, all in @ancestors {
    every g, place in @places {
      if place is some(Place { key, .. }) and all.has(g) and @stocks[key].witness is some(witness) {
        @tracker.ancestors[stream].has(witness)
      }
    }
  }

// The copies of a source that later instructions may use.
pub spec fn Copies.of(self, source: Position) -> [Fresh] {
  if @keys.get(source) is some(some(key)) { @stocks[key].copies } else { [] }
}

// Whether it's not too late for an instruction at this position to ask for a copy of the source.
pub spec fn Copies.is_open(self, source: Position, at: Int) -> Bool {
  source < @keys.size and if @keys[source] is some(key) { @deadlines[key] >= at }
}

// Whether one of the streams descends from the generator.
pub spec fn Copies.is_behind(self, generator: Int, streams: [Position]) -> Bool {
  any stream in streams {
    stream < @ancestors.size and @ancestors[stream].has(generator)
  }
}

// Whether this is the earlier one with one more stream, made from those operands and that
// generator.
pub spec fn Copies.has_pushed(
  self,
  earlier: Copies,
  operands: [Position],
  generator: GeneratorNumber?,
) -> Bool {
  at = earlier.ancestors.size
  @ancestors.size == at + 1
    and (every stream in 0..at { identical(@ancestors[stream], earlier.ancestors[stream]) })
    and (every g: GeneratorNumber {
      @ancestors[at].has(g) == (generator == g or earlier.is_behind(g, operands))
    })
    and @tracker.last_use == earlier.tracker.last_use
    and @tracker.generators == earlier.tracker.generators
}

// `is_reusable` says of each stream whether two instructions might use the same copy of it.
pub fn Copies.new(program: Code, is_reusable: [Bool]) -> Copies {
  proved require is_reusable.size == program.instructions.size
  claim result.ancestors.is_empty() and result.places.size == program.generators.size
  claim identical(result.tracker, Tracker.new(program))
  claim result.keys.size == program.instructions.size
  claim every source: Position { result.of(source).is_empty() }
  claim every at, instruction in program.instructions {
    if instruction.last_factor() is some(source) {
      result.is_open(source, at) and if is_reusable[source] { result.keys[source] is not none }
    }
  }

  size = program.instructions.size
  var last_chance = List<Position?>.filled(size, none)
  for at, instruction in program.instructions {
    invariant every source, chance in last_chance {
      if chance is some(last) {
        last < at and program.instructions[last].last_factor() == source
      }
    }

    invariant every done in 0..at {
      if program.instructions[done].last_factor() is some(source) {
        last_chance[source] is some(last) and last >= done
      }
    }

    source = instruction.last_factor() else continue
    last_chance[source] = at
  }

  var keys = List<Size?>.filled(size, none), deadlines = List<Position>()
  for at, instruction in program.instructions {
    invariant every source, key in keys {
      if key is some(k) {
        k < deadlines.size
          and last_chance[source] == deadlines[k]
          and every other in 0..source { keys[other] != k }
      } else {
        not (is_reusable[source] and last_chance[source] is some(last) and last < at)
      }
    }

    source = instruction.last_factor() else continue
    if is_reusable[source] and last_chance[source] == at {
      keys[source] = deadlines.size
      deadlines.push(at)
    }
  }

  Copies {
    tracker: Tracker.new(program),
    keys,
    stocks: List.filled(deadlines.size, Stock {}),
    maps: DepthMaps.new(deadlines.size, size),
    deadlines,
    places: proof_only(program.generators.map(_ => none)),
  }
}

// Whether the source has an ancestor in common with one of the next instruction's other operands.
pub fn Copies.clashes(edit self, source: Position, others: [Position]) -> Bool {
  proved require @tracker.is_needed(source) and every other in others { @tracker.is_needed(other) }
  claim identical(self, Copies { ..old self, maps: @maps })
  claim result == any g: GeneratorNumber { @ancestors[source].has(g) and @is_behind(g, others) }

  if @tracker.common_ancestor(source, others) is not none { return true }
  for other in others {
    if @have_copy_in_common(source, other) { return true }
  }

  false
}

fn Copies.have_copy_in_common(edit self, a: Position, b: Position) -> Bool {
  proved require @tracker.is_needed(a) and @tracker.is_needed(b)
  proved require every g: GeneratorNumber { not @tracker.are_related(a, b, g) }
  claim identical(self, Copies { ..old self, maps: @maps })
  claim result == any g: GeneratorNumber { @ancestors[a].has(g) and @ancestors[b].has(g) }

  @maps.have_common_key(@depths[a], @depths[b])
}

// The earliest copy of the source that none of the next instruction's other operands descend from.
pub fn Copies.usable(self, source: Position, others: [Position]) -> Fresh? {
  proved require @is_open(source, @ancestors.size)
  proved require every other in others { @tracker.is_needed(other) }
  claim if result is some(fresh) {
    @of(source).has(fresh) and not @is_behind(fresh.generator, others)
  } else {
    every fresh in @of(source) { @is_behind(fresh.generator, others) }
  }

  key = try @keys[source]
  @stocks[key].copies.get(@depth_of(others, key))
}

fn Copies.depth_of(self, operands: [Position], key: Size) -> Depth {
  proved require key < @stocks.size and @deadlines[key] >= @ancestors.size
  proved require every operand in operands { @tracker.is_needed(operand) }
  claim result <= @stocks[key].copies.size
  claim every rank, fresh in @stocks[key].copies {
    @is_behind(fresh.generator, operands) == (rank < result)
  }

  var depth: Depth = 0
  for operand in operands { depth = max(depth, depth_maps.depth(@depths[operand], key)) }
  depth
}

// Records the next instruction's stream, given the streams and the generator that it's made from.
pub fn Copies.push(edit self, operands: [Position], generator: GeneratorNumber?) {
  proved require @tracker.can_push(operands, generator)
  proved require if generator is some(g) { g < @places.size and @places[g] is none }
  claim @has_pushed(old self, operands, generator)
  claim identical(@stocks, old @stocks) and identical(@places, old @places)

  @add_stream(operands, generator, none)
}

// Records the next instruction's stream, when it reads a copy in place of the source. That's the
// usable one, or a new one if there's none.
pub fn Copies.push_repaired(edit self, source: Position, others: [Position], fresh: Fresh) {
  spec is_new = fresh.generator == old @places.size
  proved require @is_open(source, @ancestors.size)
  proved require every other in others { @tracker.is_needed(other) }
  proved require if @usable(source, others) is some(earlier) {
    fresh == earlier
  } else {
    fresh.generator == @places.size
  }

  claim @has_pushed(old self, others, fresh.generator)
  claim @places.size == old @places.size + if is_new { 1 } else { 0 }
  claim every stream: Position {
    is_added = stream == source and is_new and @keys[source] is not none
    @of(stream) == if is_added { (old self).of(stream) + [fresh] } else { (old self).of(stream) }
  }

  if @keys[source] is some(key) {
    rank = @depth_of(others, key)
    @check_witness(key, source, others)
    if rank == @stocks[key].copies.size { @add_copy(key, fresh) }
    @add_stream(others, fresh.generator, Place { key, rank })
  } else {
    @places = proof_only(@places + [none])
    @add_stream(others, fresh.generator, none)
  }

  @drop_if_finished(source)
}

// The first instruction to use a source's copies chooses their witness, and a later one may lack
// it.
fn Copies.check_witness(edit self, key: Size, source: Position, others: [Position]) {
  proved require key < @stocks.size and @deadlines[key] >= @ancestors.size
  claim identical(self, Copies { ..old self, stocks: @stocks })
  claim every k, stock in @stocks { stock.copies == (old @stocks)[k].copies }
  claim if @stocks[key].witness is some(g) {
    any other in others { other < @ancestors.size and @tracker.ancestors[other].has(g) }
  }

  edit stock = @stocks[key]
  if stock.copies.is_empty() { stock.witness = @tracker.common_ancestor(source, others) }
  if stock.witness is some(g) and not @tracker.is_known_behind(g, others) { stock.witness = none }
}

fn Copies.add_copy(edit self, key: Size, fresh: Fresh) {
  proved require key < @stocks.size and @deadlines[key] >= @ancestors.size
  proved require fresh.generator == @places.size

  @places = proof_only(@places + [some(Place { key, rank: @stocks[key].copies.size })])
  @stocks[key].copies.push(fresh)
}

// The generator has a place if it belongs to a copy that's in a stock.
fn Copies.add_stream(edit self, operands: [Position], generator: GeneratorNumber?, place: Place?) {
  proved require @tracker.can_push(operands, if place is none { generator } else { none })
  proved require if generator is some(g) {
    g < @places.size and @places[g] == place
  } else {
    place is none
  }

  proved require if place is some(Place { key, rank }) {
    (every earlier in 0..rank { @is_behind(@stocks[key].copies[earlier].generator, operands) })
      and if @stocks[key].witness is some(g) {
        any operand in operands { @tracker.ancestors[operand].has(g) }
      }
  }

  claim @has_pushed(old self, operands, generator)
  claim identical(@stocks, old @stocks) and identical(@places, old @places)

  at = @depths.size
  is_used = @tracker.last_use[at] > at
  depths = if is_used { inherit(edit @maps, @depths, operands, place) } else { none }
  @depths.push(depths)
  @ancestors = proof_only(@ancestors + [ancestry.joined(@ancestors, operands, generator)])
  @tracker.push(operands, if place is none { generator } else { none })
  for operand in operands { @drop_if_finished(operand) }
  @close_if_due()
}

// The depths of a stream that's made from the operands, and from the copy in that place.
fn inherit(
  edit maps: DepthMaps,
  depths: [DepthMap],
  operands: [Position],
  place: Place?,
) -> DepthMap {
  proved require every map in depths { maps.forest.owns(map) }
  proved require every operand in operands { operand < depths.size }
  claim maps.extends(old maps) and maps.forest.owns(result)
  claim every key: Size {
    is_inherited(depth_at(result, key), maps, key, depths, operands, place)
  }

  var all: DepthMap = none
  if place is some(Place { key, rank }) { all = maps.single(key, Depth(rank + 1)) }
  for operand in operands { all = maps.merged(depths[operand], all) }

  all
}

// Whether this is the largest of the key's depths, or at most that if the key is forgotten.
spec fn is_inherited(
  depth: Int,
  maps: DepthMaps,
  key: Size,
  depths: [DepthMap],
  operands: [Position],
  place: Place?,
) -> Bool {
  own = if place is some(used) and used.key == key { used.rank + 1 } else { 0 }
  (depth <= own
      or any operand in operands { depth <= depth_at(depths.get(operand) else none, key) })
    and (maps.is_forgotten(key)
      or (depth >= own
        and every operand in operands { depth >= depth_at(depths.get(operand) else none, key) }))
}

// Closes the next key, if the latest instruction was its deadline.
fn Copies.close_if_due(edit self) {
  claim identical(self, Copies { ..old self, maps: @maps })

  key = @maps.closed_count()
  if @deadlines.get(key) is some(deadline) and deadline < @depths.size {
    stock = @stocks[key]
    @maps.close_key(is_kept: stock.witness is none and not stock.copies.is_empty())
  }
}

// Frees what's known about a stream if no later instruction uses it.
fn Copies.drop_if_finished(edit self, stream: Position) {
  claim identical(self, Copies { ..old self, depths: @depths, tracker: @tracker })
  claim identical(@tracker.ancestors, old @tracker.ancestors)
  claim @tracker.last_use == old @tracker.last_use
    and @tracker.generators == old @tracker.generators

  if @tracker.last_use[stream] < @depths.size { @depths[stream] = none }
  @tracker.drop_if_finished(stream)
}
