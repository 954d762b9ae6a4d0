// An invented processor for stochastic computing, where a number is the fraction of ones in a long
// stream of bits. Write a program by calling a Builder, and then run it.

pub module

part surveys

import ./processor/ancestry { FlagTable }
import ./processor/arithmetic
import ./processor/bits
import ./processor/blame
import ./processor/code {
  Code, Counter, GeneratorNumber, InputNumber, Instruction, Position, Sharing,
}
import ./processor/formula
import ./processor/history { History, Mark }
import ./processor/machine { Plan }
import ./processor/meaning
import ./processor/noise
import ./processor/repair
import ./processor/tally { Tally }

// A number from 0 to 1.
pub type Fraction = noise.Fraction

// The number of bits in each stream of a run, which is at least 1.
pub type Length = bits.Length

// A value for each of a program's inputs, in the order that they were declared.
pub type Setting = List<Fraction>

// The result of an instruction. A Builder panics if it's given another one's.
pub type Stream { pub readonly position: Position, mark: Mark }

// A source of randomness. A Builder panics if it's given another one's.
pub type Generator { pub readonly number: GeneratorNumber, mark: Mark }

// A value that can be changed after the program is built. A Builder panics if it's given another
// one's.
pub type Input { pub readonly number: InputNumber, mark: Mark }

pub Stream is Equal
pub Generator is Equal
pub Input is Equal

// An input's `name` and its current `value`.
pub type NamedValue = code.NamedValue

pub type Builder { code: Code, history: History, input_names: Set<Text> = Set() }
  claim @history.streams.size == @code.instructions.size
  claim @history.generators.size == @code.generators.size
  claim @history.inputs.size == @code.inputs.size
  claim every input in @code.inputs { @input_names.has(input.name) }

  // A Builder never forgets a stream, a generator or an input that it has made.
  claim every pub method {
    (old @history).streams.is_prefix_of(@history.streams)
      and (old @history).generators.is_prefix_of(@history.generators)
      and (old @history).inputs.is_prefix_of(@history.inputs)
  }

pub fn Builder.new() -> Builder {
  claim result.code.instructions.is_empty() and result.code.counters.is_empty()
  claim result.code.inputs.is_empty()

  Builder { code: Code.new(), history: History.new() }
}

// Adds a generator for several streams to share, as a chip does to save room.
pub fn Builder.add_generator(edit self) -> Generator {
  claim result.number == (old @code).generators.size and @has_generator(result)
  claim @code.generators == (old @code).generators + [:shared]
  claim identical(@code.instructions, (old @code).instructions)
  claim @code.counters == (old @code).counters
  claim identical(@code.inputs, (old @code).inputs)

  @new_generator(:shared)
}

const name_characters = ascii_set_where(c => c is 'a'..='z' | 'A'..='Z' | '0'..='9' | '_')

// Declares an input with its starting value. The name has to be a new one, made of one or more
// ASCII letters, digits or underscores.
pub fn Builder.add_input(edit self, name: Str, value: Fraction) -> Input {
  require not name.is_empty() and name.bytes.all(byte => name_characters.has(byte)),
    "an input's name has to be one or more ASCII letters, digits or underscores"
  claim result.number == (old @code).inputs.size and @has_input(result)
  claim identical(@code.inputs, (old @code).inputs + [NamedValue { name, value }])
  claim every earlier in (old @code).inputs { earlier.name != name }
  claim identical(@code.instructions, (old @code).instructions)
  claim @code.counters == (old @code).counters and @code.generators == (old @code).generators

  if @input_names.has(name) { panic("there's already an input with that name") }
  @input_names.add(name)
  Input { number: @code.add_input(name, value), mark: @history.add_input(name, value) }
}

// Makes a stream in which each bit is one with the chance `value`. It has a generator to itself,
// unless it's given one from `add_generator`.
pub fn Builder.generate(edit self, value: Fraction, generator: Generator? = none) -> Stream {
  spec fresh = (old @code).generators.size
  claim @has_added(old self, result, :generate(value, generator?.number else fresh, none))
  claim if generator is none { @code.generators.get(fresh) == :private }
  claim if generator is some(given) { (old self).has_generator(given) }

  @add(:generate(value, @shared_or_new(generator), none))
}

// Like `generate`, with whatever value the input is set to. Sharing an input doesn't relate two
// streams.
pub fn Builder.generate_from(edit self, input: Input, generator: Generator? = none) -> Stream {
  spec fresh = (old @code).generators.size
  claim (old self).has_input(input)
  claim @has_added(
    old self,
    result,
    :generate(@code.inputs[input.number].value, generator?.number else fresh, input.number),
  )

  claim if generator is none { @code.generators.get(fresh) == :private }
  claim if generator is some(given) { (old self).has_generator(given) }

  if not @has_input(input) { panic("that input is from another Builder") }
  value = @code.inputs[input.number].value
  @add(:generate(value, @shared_or_new(generator), input.number))
}

// ANDs two streams, which stands for left * right.
pub fn Builder.multiply(edit self, left: Stream, right: Stream) -> Stream {
  claim @has_added(old self, result, :multiply(left.position, right.position))
  claim (old self).has_stream(left) and (old self).has_stream(right)

  @add(:multiply(@position_of(left), @position_of(right)))
}

// Lets each bit of the selector choose one of two streams, which stands for
// (1 - selector) * when_zero + selector * when_one.
pub fn Builder.blend(edit self, when_zero: Stream, when_one: Stream, selector: Stream) -> Stream {
  claim @has_added(
    old self,
    result,
    :blend(when_zero.position, when_one.position, selector.position),
  )

  claim every operand in [when_zero, when_one, selector] { (old self).has_stream(operand) }

  @add(:blend(@position_of(when_zero), @position_of(when_one), @position_of(selector)))
}

// Moves each bit later by `steps`. The last bits come round to the front, so the count is the same.
pub fn Builder.delay(edit self, input: Stream, steps: Size) -> Stream {
  claim @has_added(old self, result, :delay(input.position, steps))
  claim (old self).has_stream(input)

  @add(:delay(@position_of(input), steps))
}

// Counts a stream, and makes one with that fraction of ones from a generator of its own.
pub fn Builder.regenerate(edit self, input: Stream) -> Stream {
  claim @has_added(old self, result, :regenerate(input.position, (old @code).generators.size))
  claim (old self).has_stream(input)

  // No regeneration is free.
  claim every length: Length {
    @code.cycles(length) == (old @code).cycles(length) + 2 * length
  }

  source = @position_of(input)
  @add(:regenerate(source, @new_generator(:private).number))
}

// Has each run count the stream's ones. The name is printed as it is, so it can't have an ASCII
// control character, such as a line break.
// allow(slow-guard): the name is copied anyway.
pub fn Builder.count(edit self, name: Str, stream: Stream) {
  require name.bytes.all(byte => byte > 31 and byte != 127),
    "a count's name can't have an ASCII control character"
  claim @code.counters == (old @code).counters + [Counter { name, stream: stream.position }]
  claim identical(@code.instructions, (old @code).instructions)
  claim @code.generators == (old @code).generators
  claim identical(@code.inputs, (old @code).inputs)
  claim (old self).has_stream(stream)

  @code.add_counter(name, @position_of(stream))
}

// Returns the program so far. The Builder can go on to make a longer one.
pub fn Builder.build(self) -> Program {
  claim identical(result.code, @code)

  program_of(@code, @history)
}

// Whether this is the earlier Builder with one more instruction, which makes the stream.
spec fn Builder.has_added(
  self,
  earlier: Builder,
  stream: Stream,
  instruction: Instruction,
) -> Bool {
  identical(@code.instructions, earlier.code.instructions + [instruction])
    and stream.position == earlier.code.instructions.size
    and @has_stream(stream)
    and @code.counters == earlier.code.counters
    and identical(@code.inputs, earlier.code.inputs)
    and earlier.code.generators.is_prefix_of(@code.generators)
}

fn Builder.add(edit self, instruction: Instruction) -> Stream {
  proved require @code.can_add(instruction)

  Stream { position: @code.add(instruction), mark: @history.add_stream(instruction) }
}

fn Builder.new_generator(edit self, sharing: Sharing) -> Generator {
  Generator { number: @code.add_generator(sharing), mark: @history.add_generator(sharing) }
}

fn Builder.shared_or_new(edit self, generator: Generator?) -> GeneratorNumber {
  if generator is some(shared) { @number_of(shared) } else { @new_generator(:private).number }
}

fn Builder.has_stream(self, stream: Stream) -> Bool {
  @history.streams.get(stream.position) == stream.mark
}

fn Builder.has_generator(self, generator: Generator) -> Bool {
  @history.generators.get(generator.number) == generator.mark
}

fn Builder.has_input(self, input: Input) -> Bool { @history.inputs.get(input.number) == input.mark }

fn Builder.position_of(self, stream: Stream) -> Position {
  if not @has_stream(stream) { panic("that stream is from another Builder") }
  stream.position
}

fn Builder.number_of(self, generator: Generator) -> GeneratorNumber {
  if not @has_generator(generator) { panic("that generator is from another Builder") }

  // A Flag can name such a generator.
  if @code.generators[generator.number] is :private {
    panic("that generator belongs to one stream, and can't be shared")
  }

  generator.number
}

// Says that the multiplication or blend that made `stream` combines two descendants of `generator`.
pub data Flag { stream: Stream, generator: Generator }

// A Flag's two numbers, as a listing has them. Unlike a Flag, it doesn't belong to one Builder.
pub data FlagLabel { position: Position, generator: GeneratorNumber }

fn Flag.label(self) -> FlagLabel {
  FlagLabel { position: @stream.position, generator: @generator.number }
}

Flag is Shown {
  fn text(self) -> Text { "{@label()}" }
}

FlagLabel is Shown {
  fn text(self) -> Text {
    "s{@position} combines two streams that descend from g{@generator}"
  }
}

// `history` lets a flag name the Builder's own Stream and Generator.
pub type Program { code: Code, plan: Plan, flag_table: FlagTable, history: History }
  claim @plan.suits(@code)
  claim ancestry.are_right_flags(@code.instructions, @flag_table)
  claim every at, entry in @flag_table {
    if entry is some(g) { at < @history.streams.size and g < @history.generators.size }
  }

fn program_of(take built: Code, take marks: History) -> Program {
  proved require marks.streams.size == built.instructions.size
    and marks.generators.size == built.generators.size
  claim identical(result.code, built)

  flag_table = ancestry.flag_table(built)
  prove every entry in flag_table {
    if entry is some(g) { g < built.generators.size }
  } by {
    if entry is some(g) and g >= built.generators.size {
      ancestry.unused_has_no_descendants(built.instructions, g)
    }
  }

  Program { plan: Plan.new(built), flag_table, code: built, history: marks }
}

// The inputs' names and current values, in the order that they were declared.
pub fn Program.inputs(self) -> List<NamedValue> {
  claim identical(result, @code.inputs)

  @code.inputs
}

// Returns a copy whose inputs have these values. The wrong number of values panics.
pub fn Program.with_setting(self, setting: [Fraction]) -> Program {
  claim result.code.inputs.size == setting.size and setting.size == @code.inputs.size
  claim every i, input in result.code.inputs {
    input.name == @code.inputs[i].name and identical(input.value, setting[i])
  }

  claim code.has_setting(result.code.instructions, @code.instructions, setting)
  claim result.code.counters == @code.counters and result.code.generators == @code.generators

  // The copy can be set again.
  claim every at, instruction in @code.instructions {
    if instruction is :generate(_, _, input) {
      result.code.instructions[at] is :generate(_, _, kept) and kept == input
    }
  }

  @check_size(setting)

  // No flag or register depends on a value, so the slow part of building isn't done again.
  set = @code.with_setting(setting)
  proof ancestry.ignores_values(@code.instructions, set.instructions)
  Program { code: set, plan: @plan, flag_table: @flag_table, history: @history }
}

// A set program behaves like one that was built with those values written in.
pub proof fn setting_is_like_writing_in(
  program: Program,
  setting: [Fraction],
  written: Program,
  length: Length,
  seed: u64,
) {
  require setting.size == program.code.inputs.size
  require code.has_setting(written.code.instructions, program.code.instructions, setting)
  require written.code.counters == program.code.counters

  spec set = program.with_setting(setting)
  claim if set.counts(length, seed) returns ours {
    if written.counts(length, seed) returns theirs { ours == theirs }
  }

  claim set.cycles(length) == written.cycles(length)
  claim every i in 0..program.code.counters.size {
    identical(set.exact_value(i), written.exact_value(i))
  }

  claim every at in 0..program.code.instructions.size {
    (set.flag_table[at] is none) == (written.flag_table[at] is none)
  }

  meaning.ignores_inputs(set.code.instructions, written.code.instructions, length, seed)
  formula.ignores_inputs(set.code.instructions, written.code.instructions)
  ancestry.ignores_values(set.code.instructions, written.code.instructions)
}

fn Program.check_size(self, setting: [Fraction]) {
  if setting.size != @code.inputs.size { panic("a setting needs one value for each input") }
}

// Lists each multiplication whose operands descend from one generator without being regenerated,
// and each blend whose selector is related in that way to one of its sides.
pub fn Program.flags(self) -> List<Flag> {
  claim never panics
  claim every at in 0..@code.instructions.size {
    every g: GeneratorNumber {
      if ancestry.clashes(@code.instructions, at, g) {
        any flag in result { flag.stream.position == at }
      }
    }
  }

  claim every flag in result { @is_true_flag(flag) }

  var flags = List<Flag>()
  for position in 0..@flag_table.size {
    if @flag_at(position) is some(flag) { flags.push(flag) }
  }

  flags
}

// Lists the flags that one count depends on, even through a regeneration, in the program's order.
// Counts are numbered from 0, in the order that they were added, and any other number panics.
pub fn Program.flags_for(self, count: Int) -> List<Flag> {
  claim 0 <= count < @code.counters.size
  claim every at in 0..@code.instructions.size {
    every g: GeneratorNumber {
      if @feeds(at, count) and ancestry.clashes(@code.instructions, at, g) {
        any flag in result { flag.stream.position == at }
      }
    }
  }

  claim every flag in result { @is_true_flag(flag) and @feeds(flag.stream.position, count) }
  claim every i in 1..result.size { result[i - 1].stream.position < result[i].stream.position }

  counter = @code.counters.get(count) else panic("the program has no count in that place")
  var flags = List<Flag>()
  for position, is_needed in blame.dependencies(@code.instructions, counter.stream) {
    if is_needed and @flag_at(position) is some(flag) { flags.push(flag) }
  }

  flags
}

// Whether one of the program's counts depends on an instruction.
spec fn Program.feeds(self, position: Int, count: Int) -> Bool {
  blame.depends(@code.instructions, @code.counters.get(count)?.stream else -1, position)
}

spec fn Program.has_flag(self, count: Int, position: Int) -> Bool {
  @feeds(position, count)
    and any g: GeneratorNumber { ancestry.clashes(@code.instructions, position, g) }
}

spec fn Program.is_true_flag(self, flag: Flag) -> Bool {
  ancestry.clashes(@code.instructions, flag.stream.position, flag.generator.number)
}

// Returns a program for the same arithmetic that has no flags, with regenerations inserted where
// they're needed. One serves all the instructions that can use it. It has the same inputs,
// and its counts have the same names and order.
pub fn Program.repaired(self) -> Program {
  claim result.flags().is_empty()
  claim repair.is_same_arithmetic(@code, result.code)
  claim identical(result.code.inputs, @code.inputs)
  claim @code.generators.is_prefix_of(result.code.generators)  // A private one stays private.
  claim repair.wastes_no_copy(result.code.instructions, @code.generators.size)

  // A copy is counted and charged once, however many instructions use it.
  spec copies = result.code.generators.size - @code.generators.size
  claim result.regeneration_count() == @regeneration_count() + copies
  claim every length: Length {
    result.cycles(length) == @cycles(length) + 2 * length * copies
  }

  claim every i, counter in @code.counters {
    identical(result.exact_value(i), @exact_value(i))
  } by {
    // The original's formula decides its value.
    formula.decides_value(@code.instructions, counter.stream, @code.generators.size)

    // So does the repaired program's, which is the same formula.
    formula.decides_value(
      result.code.instructions,
      result.code.counters[i].stream,
      @code.generators.size,
    )
  }

  if @flag_table.all(flag => flag is none) { return self }

  // It's proved to have no flags, so there are none to look for, and it never has to name a Stream.
  sound = repair.repaired(@code, @flag_table)
  flag_table = FlagTable.filled(sound.instructions.size, none)
  Program { plan: Plan.new(sound), flag_table, code: sound, history: History.new() }
}

// What ordinary arithmetic gives for one of the program's counts.
spec fn Program.exact_value(self, count: Int) -> F64 {
  formula.value(@code.instructions, @code.counters.get(count)?.stream else -1)
}

fn Program.flag_at(self, position: Position) -> Flag? {
  number = try @flag_table[position]
  Flag {
    stream: Stream { position, mark: @history.streams[position] },
    generator: Generator { number, mark: @history.generators[number] },
  }
}

// Runs the program, and returns the number of ones for each count, in the order they were added.
pub fn Program.counts(self, length: Length, seed: u64) -> List<Int> uses nothing {
  claim result.size == @code.counters.size
  claim every i, counter in @code.counters {
    result[i] == meaning.ones(@code.instructions, length, seed, counter.stream)
  }

  // Zero and one are exact.
  claim every i, counter in @code.counters {
    (if meaning.is_exactly(@code.instructions, counter.stream, false) { result[i] == 0 })
      and if meaning.is_exactly(@code.instructions, counter.stream, true) { result[i] == length }
  } by {
    meaning.is_exact(@code.instructions, length, seed, counter.stream, false)  // Zero.
    meaning.is_exact(@code.instructions, length, seed, counter.stream, true)   // One.
  }

  machine.run(@code, @plan, length, seed)
}

pub type Verdict =
  | within_noise
  | shared_randomness(Flag)  // Too far off for chance. This is the first flag that feeds the count.
  | unexplained  // Too far off with no flag to blame, as happens in under one run in a thousand.

// One count, beside what ordinary arithmetic gives.
pub data Reading {
  name: Text,
  ones: Int,
  measured: F64,
  exact: F64,

  // Chance, and the rounding of values to 2^-32, would keep `measured` between these.
  likely_low: F64,
  likely_high: F64,
  verdict: Verdict,

  // Whether two or more flags feed the count, whatever the verdict. `flags_for` lists them.
  has_several_flags: Bool = false,

  // The first flag that feeds the count, whatever the verdict. A range can be wide enough to hide
  // the harm that it does.
  earliest_flag: FlagLabel? = none,
}

pub fn Reading.error(self) -> F64 { @measured - @exact }

Reading is Shown {
  fn text(self) -> Text {
    others = if @has_several_flags { ", and other flags feed it too" } else { "" }
    remark = match @verdict {
      :within_noise if @earliest_flag is some(flag) => "within noise, but {flag}{others}"
      :within_noise => "within noise"
      :shared_randomness(flag) => "spoiled: {flag}{others}"
      :unexplained => "beyond the usual noise"
    }

    "{@name}: measured {@measured.to_fixed(4)}, exact {@exact.to_fixed(4)}, {remark}"
  }
}

// Runs the program, and compares each count with ordinary arithmetic.
pub fn Program.compare(self, length: Length, seed: u64) -> List<Reading> uses nothing {
  claim result.size == @code.counters.size
  claim every i, reading in result {
    reading.name == @code.counters[i].name and identical(reading.exact, @exact_value(i))
  }

  claim every i, reading in result {
    reading.ones == meaning.ones(@code.instructions, length, seed, @code.counters[i].stream)
  }

  claim every reading in result {
    (reading.verdict is :within_noise)
      == (reading.likely_low <= reading.measured <= reading.likely_high)
  }

  // No sound instruction is blamed.
  claim every reading in result {
    if reading.verdict is :shared_randomness(flag) { @is_true_flag(flag) }
  }

  // The blame goes to the earliest flag that feeds the count, and there's none if no flag does.
  claim every i, reading in result {
    if reading.verdict is :shared_randomness(flag) {
      @has_flag(i, flag.stream.position) and every at: Position {
        if @has_flag(i, at) { flag.stream.position <= at }
      }
    }
  }

  claim every i, reading in result {
    if reading.verdict is :unexplained {
      every at: Position { not @has_flag(i, at) }
    }
  }

  // Whatever its verdict, a reading has its count's earliest flag, and none if no flag feeds it.
  claim every i, reading in result {
    if reading.earliest_flag is some(flag) {
      ancestry.clashes(@code.instructions, flag.position, flag.generator)
        and @feeds(flag.position, i)
        and every at: Position {
          if @has_flag(i, at) { flag.position <= at }
        }
    } else {
      every at: Position { not @has_flag(i, at) }
    }
  }

  claim every i, reading in result {
    reading.has_several_flags == any a: Position {
      any b: Position { a != b and @has_flag(i, a) and @has_flag(i, b) }
    }
  }

  estimates = arithmetic.estimates(@code.instructions, @flag_table, length)
  blames = blame.blames(@code.instructions, @flag_table)
  var readings = List<Reading>()
  for i, ones in @counts(length, seed) {
    counter = @code.counters[i]
    estimate = estimates[counter.stream]
    likely = estimate.likely_range(length)
    measured = F64(ones) / F64(length)
    blamed = blames[counter.stream]
    cause = if blamed is some(found) { @flag_at(found.earliest) } else { none }
    readings.push(Reading {
      name: counter.name,
      ones,
      measured,
      exact: estimate.exact,
      likely_low: likely.low,
      likely_high: likely.high,
      verdict: verdict_of(likely.low <= measured <= likely.high, cause),
      has_several_flags: blamed?.has_others else false,
      earliest_flag: cause.map(flag => flag.label()),
    })
  }

  readings
}

fn verdict_of(is_likely: Bool, cause: Flag?) -> Verdict {
  if is_likely { return :within_noise }
  if cause is some(flag) { :shared_randomness(flag) } else { :unexplained }
}

// The time that a run takes: `length` cycles for each instruction, and twice that for a
// regeneration.
pub fn Program.cycles(self, length: Length) -> Int {
  spec regenerations = @code.instructions.count(instruction => instruction is :regenerate(_, _))
  spec others = @code.instructions.count(instruction => instruction is not :regenerate(_, _))
  claim result == 2 * length * regenerations + length * (others + @code.counters.size)

  @code.cycles(length)
}

pub fn Program.regeneration_count(self) -> Size {
  claim result == @code.instructions.count(instruction => instruction is :regenerate(_, _))

  @code.regeneration_count()
}

// The number of streams that a run holds at once. Each takes a byte of memory for every 8 bits.
pub fn Program.register_count(self) -> Size { @plan.register_count }

// The program as assembly code, with its flags marked. Streams are s0, s1 and so on by their
// positions, and generators are g0, g1 and so on by their numbers.
pub fn Program.listing(self) -> Text {
  var lines = List<Text>()
  for input in @code.inputs { lines.push("input {input.name} = {input.value}") }
  for position, instruction in @code.instructions {
    mark = if @flag_table[position] is some(generator) {
      "  ; flagged: shares g{generator}"
    } else {
      ""
    }

    lines.push("s{position} = {instruction.text(@code.inputs)}{mark}")
  }

  for counter in @code.counters { lines.push("count s{counter.stream} as {counter.name}") }
  lines.join("\n")
}
