// Writes a program by calls, and checks that what each call is given is this Builder's own.
part of coinflip

// The result of an instruction. A Builder panics if it's given another one's.
pub type Stream { pub readonly position: Position, mark: Mark }

// A source of randomness. A Builder panics if it's given another one's.
pub type Generator { pub readonly number: GeneratorNumber, mark: Mark }

// A value that can be changed after the program is built. A Builder panics if it's given another
// one's.
pub type Input { pub readonly number: InputNumber, mark: Mark }

pub Stream is Equal
pub Generator is Equal
pub Input is Equal

pub type Builder { code: Code, history: History, input_names: Set<Text> = Set() }
  claim @history.streams.size == @code.instructions.size
  claim @history.generators.size == @code.generators.size
  claim @history.inputs.size == @code.inputs.size
  claim every input in @code.inputs { @input_names.has(input.name) }

  // A Builder never forgets a stream, a generator or an input that it has made.
  claim every pub method {
    (old @history).streams.is_prefix_of(@history.streams)
      and (old @history).generators.is_prefix_of(@history.generators)
      and (old @history).inputs.is_prefix_of(@history.inputs)
  }

pub fn Builder.new() -> Builder {
  claim result.code.instructions.is_empty() and result.code.counters.is_empty()
  claim result.code.inputs.is_empty()

  Builder { code: Code.new(), history: History.new() }
}

// Adds a generator for several streams to share, as a chip does to save room.
pub fn Builder.add_generator(edit self) -> Generator {
  claim result.number == (old @code).generators.size and @has_generator(result)
  claim @code.generators == (old @code).generators + [:shared]
  claim identical(@code.instructions, (old @code).instructions)
  claim @code.counters == (old @code).counters
  claim identical(@code.inputs, (old @code).inputs)

  @new_generator(:shared)
}

const name_characters = ascii_set_where(c => c is 'a'..='z' | 'A'..='Z' | '0'..='9' | '_')

// Declares an input with its starting value. The name has to be a new one, made of one or more
// ASCII letters, digits or underscores.
pub fn Builder.add_input(edit self, name: Str, value: Fraction) -> Input {
  require not name.is_empty() and name.bytes.all(byte => name_characters.has(byte)),
    "an input's name has to be one or more ASCII letters, digits or underscores"
  claim result.number == (old @code).inputs.size and @has_input(result)
  claim identical(@code.inputs, (old @code).inputs + [NamedValue { name, value }])
  claim every earlier in (old @code).inputs { earlier.name != name }
  claim identical(@code.instructions, (old @code).instructions)
  claim @code.counters == (old @code).counters and @code.generators == (old @code).generators

  if @input_names.has(name) { panic("there's already an input with that name") }
  @input_names.add(name)
  Input { number: @code.add_input(name, value), mark: @history.add_input(name, value) }
}

// Makes a stream in which each bit is one with the chance `value`. It has a generator to itself,
// unless it's given one from `add_generator`.
pub fn Builder.generate(edit self, value: Fraction, generator: Generator? = none) -> Stream {
  spec fresh = (old @code).generators.size
  claim @has_added(old self, result, :generate(value, generator?.number else fresh, none))
  claim if generator is none { @code.generators.get(fresh) == :private }
  claim if generator is some(given) { (old self).has_generator(given) }

  @add(:generate(value, @shared_or_new(generator), none))
}

// Like `generate`, with whatever value the input is set to. Sharing an input doesn't relate two
// streams.
pub fn Builder.generate_from(edit self, input: Input, generator: Generator? = none) -> Stream {
  spec fresh = (old @code).generators.size
  claim (old self).has_input(input)
  claim @has_added(
    old self,
    result,
    :generate(@code.inputs[input.number].value, generator?.number else fresh, input.number),
  )

  claim if generator is none { @code.generators.get(fresh) == :private }
  claim if generator is some(given) { (old self).has_generator(given) }

  if not @has_input(input) { panic("that input is from another Builder") }
  value = @code.inputs[input.number].value
  @add(:generate(value, @shared_or_new(generator), input.number))
}

// ANDs two streams, which stands for left * right.
pub fn Builder.multiply(edit self, left: Stream, right: Stream) -> Stream {
  claim @has_added(old self, result, :multiply(left.position, right.position))
  claim (old self).has_stream(left) and (old self).has_stream(right)

  @add(:multiply(@position_of(left), @position_of(right)))
}

// Lets each bit of the selector choose one of two streams, which stands for
// (1 - selector) * when_zero + selector * when_one.
pub fn Builder.blend(edit self, when_zero: Stream, when_one: Stream, selector: Stream) -> Stream {
  claim @has_added(
    old self,
    result,
    :blend(when_zero.position, when_one.position, selector.position),
  )

  claim every operand in [when_zero, when_one, selector] { (old self).has_stream(operand) }

  @add(:blend(@position_of(when_zero), @position_of(when_one), @position_of(selector)))
}

// Moves each bit later by `steps`. The last bits come round to the front, so the count is the same.
pub fn Builder.delay(edit self, input: Stream, steps: Size) -> Stream {
  claim @has_added(old self, result, :delay(input.position, steps))
  claim (old self).has_stream(input)

  @add(:delay(@position_of(input), steps))
}

// Counts a stream, and makes one with that fraction of ones from a generator of its own.
pub fn Builder.regenerate(edit self, input: Stream) -> Stream {
  claim @has_added(old self, result, :regenerate(input.position, (old @code).generators.size))
  claim (old self).has_stream(input)

  // No regeneration is free.
  claim every length: Length {
    @code.cycles(length) == (old @code).cycles(length) + 2 * length
  }

  source = @position_of(input)
  @add(:regenerate(source, @new_generator(:private).number))
}

// Has each run count the stream's ones. The name is printed as it is, so it can't have an ASCII
// control character, such as a line break.
// allow(slow-guard): the name is copied anyway.
pub fn Builder.count(edit self, name: Str, stream: Stream) {
  require name.bytes.all(byte => byte > 31 and byte != 127),
    "a count's name can't have an ASCII control character"
  claim @code.counters == (old @code).counters + [Counter { name, stream: stream.position }]
  claim identical(@code.instructions, (old @code).instructions)
  claim @code.generators == (old @code).generators
  claim identical(@code.inputs, (old @code).inputs)
  claim (old self).has_stream(stream)

  @code.add_counter(name, @position_of(stream))
}

// Returns the program so far. The Builder can go on to make a longer one.
pub fn Builder.build(self) -> Program {
  claim identical(result.code, @code)

  program_of(@code, @history)
}

// Whether this is the earlier Builder with one more instruction, which makes the stream.
spec fn Builder.has_added(
  self,
  earlier: Builder,
  stream: Stream,
  instruction: Instruction,
) -> Bool {
  identical(@code.instructions, earlier.code.instructions + [instruction])
    and stream.position == earlier.code.instructions.size
    and @has_stream(stream)
    and @code.counters == earlier.code.counters
    and identical(@code.inputs, earlier.code.inputs)
    and earlier.code.generators.is_prefix_of(@code.generators)
}

fn Builder.add(edit self, instruction: Instruction) -> Stream {
  proved require @code.can_add(instruction)

  Stream { position: @code.add(instruction), mark: @history.add_stream(instruction) }
}

fn Builder.new_generator(edit self, sharing: Sharing) -> Generator {
  Generator { number: @code.add_generator(sharing), mark: @history.add_generator(sharing) }
}

fn Builder.shared_or_new(edit self, generator: Generator?) -> GeneratorNumber {
  if generator is some(shared) { @number_of(shared) } else { @new_generator(:private).number }
}

fn Builder.has_stream(self, stream: Stream) -> Bool {
  @history.streams.get(stream.position) == stream.mark
}

fn Builder.has_generator(self, generator: Generator) -> Bool {
  @history.generators.get(generator.number) == generator.mark
}

fn Builder.has_input(self, input: Input) -> Bool { @history.inputs.get(input.number) == input.mark }

fn Builder.position_of(self, stream: Stream) -> Position {
  if not @has_stream(stream) { panic("that stream is from another Builder") }
  stream.position
}

fn Builder.number_of(self, generator: Generator) -> GeneratorNumber {
  if not @has_generator(generator) { panic("that generator is from another Builder") }

  // A Flag can name such a generator.
  if @code.generators[generator.number] is :private {
    panic("that generator belongs to one stream, and can't be shared")
  }

  generator.number
}
