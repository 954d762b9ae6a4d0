// Follows a repair one instruction at a time, and knows which of its copies each stream descends
// from. Streams are known by their positions in the original program.
//
// An instruction takes the earliest copy that its other inputs don't descend from. So a stream that
// descends from one copy of a source descends from all the earlier ones too, and it's enough to
// know how many there are. That number is its depth.
import ./ancestry { Tracker }
import ./code { Code, GeneratorNumber, Instruction, Position }
import ./depth_maps { Depth, DepthMap, DepthMaps }

// The copies of one source, as positions in the repaired program.
type Stock {
  deadline: Position,  // The last instruction that could use one.
  copies: List<Position> = [],

  // A generator that's behind every instruction that has used one. Streams that share a copy are
  // then related anyway, so after the deadline, there's no need to know which they are.
  witness: GeneratorNumber? = none,
}

pub type Copies {
  // This follows the program's own generators, and each copy that's made too late to be shared.
  tracker: Tracker,

  // A source has a stock if several instructions could use its copies. Its key is that stock's
  // place, and they're in order of their deadlines.
  keys: List<Size?>,
  stocks: List<Stock>,
  depths: List<DepthMap> = [],
  maps: DepthMaps,
  pub readonly ancestors: ProofOnly<List<SpecSet<Int>>> = proof_only([]),
}

pub fn Copies.new(program: Code) -> Copies {
  var uses_left = List.filled(program.instructions.size, 0)
  for instruction in program.instructions {
    if replaceable(instruction) is some(source) { uses_left[source] += 1 }
  }

  is_reused = uses_left.map(uses => uses > 1)
  var keys = List<Size?>.filled(program.instructions.size, none), stocks = List<Stock>()
  for at, instruction in program.instructions {
    source = replaceable(instruction) else continue
    uses_left[source] -= 1
    if is_reused[source] and uses_left[source] == 0 {
      keys[source] = stocks.size
      stocks.push(Stock { deadline: at })
    }
  }

  Copies { tracker: Tracker.new(program), keys, maps: DepthMaps.new(stocks.size), stocks }
}

// The input that a repair would replace with a copy.
fn replaceable(instruction: Instruction) -> Position? {
  if instruction is :multiply(_, last) | :blend(_, _, last) { last } else { none }
}

// Whether the next instruction would be flagged, after the repairs so far.
pub fn Copies.needs_repair(edit self, instruction: Instruction) -> Bool {
  @tracker.shared_generator(instruction) is not none or match instruction {
    :multiply(left, right) => @share_a_copy(left, right)
    :blend(when_zero, when_one, selector) => {
      @share_a_copy(when_zero, selector) or @share_a_copy(when_one, selector)
    }
    :generate(_, _, _) | :delay(_, _) | :regenerate(_, _) => false
  }
}

fn Copies.share_a_copy(edit self, a: Position, b: Position) -> Bool {
  @maps.overlap(@depths[a], @depths[b])
}

// The earliest copy of the source that none of the next instruction's other inputs descend from.
pub fn Copies.usable(self, source: Position, others: [Position]) -> Position? {
  key = try @keys[source]
  @stocks[key].copies.get(@depth_of(others, key))
}

fn Copies.depth_of(self, inputs: [Position], key: Size) -> Depth {
  var depth: Depth = 0
  for input in inputs { depth = max(depth, depth_maps.depth(@depths[input], key)) }
  depth
}

// Records the next instruction's stream, given the streams and the generator that it's made from.
pub fn Copies.push(edit self, inputs: [Position], generator: GeneratorNumber?) {
  @finish(inputs, generator, none)
}

// Records the next instruction's stream, when it reads a copy in place of the source. That's the
// usable one, or else a new one with this generator.
pub fn Copies.push_repaired(
  edit self,
  source: Position,
  others: [Position],
  fresh: Position,
  generator: GeneratorNumber?,
) {
  if @keys[source] is some(key) and (generator is none or @stocks[key].deadline > @depths.size) {
    depth = @depth_of(others, key)
    edit stock = @stocks[key]
    if stock.copies.is_empty() { stock.witness = @tracker.shared_with(source, others) }
    if stock.witness is some(g) and not @tracker.is_known_behind(g, others) { stock.witness = none }
    if depth == stock.copies.size { stock.copies.push(fresh) }
    @finish(others, none, @maps.single(key, depth + 1))
  } else {
    @push(others, generator)
  }

  @tracker.drop_if_finished(source)
  @drop_if_finished(source)
}

fn Copies.finish(edit self, inputs: [Position], generator: GeneratorNumber?, own: DepthMap) {
  at = @depths.size
  var depths: DepthMap = none
  if @tracker.last_use[at] > at {
    depths = own
    for input in inputs { depths = @maps.merged(@depths[input], depths) }
  }

  if @stocks.get(@maps.closed_count()) is some(stock) and stock.deadline == at {
    @maps.close_key(is_kept: stock.witness is none and not stock.copies.is_empty())
  }

  @depths.push(depths)
  @tracker.push(inputs, generator)
  for input in inputs { @drop_if_finished(input) }
}

fn Copies.drop_if_finished(edit self, stream: Position) {
  if @tracker.last_use[stream] < @depths.size { @depths[stream] = none }
}
