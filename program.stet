// A program that has been built: its inputs, flags, repair, counts, costs and listing.
part of coinflip

// `history` lets a flag name the Builder's own Stream and Generator.
pub type Program { code: Code, plan: Plan, flag_table: FlagTable, history: History }
  claim @plan.suits(@code)
  claim ancestry.are_right_flags(@code.instructions, @flag_table)
  claim every at, entry in @flag_table {
    if entry is some(g) { at < @history.streams.size and g < @history.generators.size }
  }

fn program_of(take built: Code, take marks: History) -> Program {
  proved require marks.streams.size == built.instructions.size
    and marks.generators.size == built.generators.size
  claim identical(result.code, built)

  flag_table = ancestry.flag_table(built)
  prove every entry in flag_table {
    if entry is some(g) { g < built.generators.size }
  } by {
    if entry is some(g) and g >= built.generators.size {
      ancestry.unused_has_no_descendants(built.instructions, g)
    }
  }

  Program { plan: Plan.new(built), flag_table, code: built, history: marks }
}

// The inputs' names and current values, in the order that they were declared.
pub fn Program.inputs(self) -> List<NamedValue> {
  claim identical(result, @code.inputs)

  @code.inputs
}

// Returns a copy whose inputs have these values. The wrong number of values panics.
pub fn Program.with_setting(self, setting: [Fraction]) -> Program {
  claim result.code.inputs.size == setting.size and setting.size == @code.inputs.size
  claim every i, input in result.code.inputs {
    input.name == @code.inputs[i].name and identical(input.value, setting[i])
  }

  claim code.has_setting(result.code.instructions, @code.instructions, setting)
  claim result.code.counters == @code.counters and result.code.generators == @code.generators

  // The copy can be set again.
  claim every at, instruction in @code.instructions {
    if instruction is :generate(_, _, input) {
      result.code.instructions[at] is :generate(_, _, kept) and kept == input
    }
  }

  @check_size(setting)

  // No flag or register depends on a value, so the slow part of building isn't done again.
  set = @code.with_setting(setting)
  proof ancestry.ignores_values(@code.instructions, set.instructions)
  Program { code: set, plan: @plan, flag_table: @flag_table, history: @history }
}

// A set program behaves like one that was built with those values written in.
pub proof fn setting_is_like_writing_in(
  program: Program,
  setting: [Fraction],
  written: Program,
  length: Length,
  seed: u64,
) {
  require setting.size == program.code.inputs.size
  require code.has_setting(written.code.instructions, program.code.instructions, setting)
  require written.code.counters == program.code.counters

  spec set = program.with_setting(setting)
  claim if set.counts(length, seed) returns ours {
    if written.counts(length, seed) returns theirs { ours == theirs }
  }

  claim set.cycles(length) == written.cycles(length)
  claim every i in 0..program.code.counters.size {
    identical(set.exact_value(i), written.exact_value(i))
  }

  claim every at in 0..program.code.instructions.size {
    (set.flag_table[at] is none) == (written.flag_table[at] is none)
  }

  meaning.ignores_inputs(set.code.instructions, written.code.instructions, length, seed)
  formula.ignores_inputs(set.code.instructions, written.code.instructions)
  ancestry.ignores_values(set.code.instructions, written.code.instructions)
}

fn Program.check_size(self, setting: [Fraction]) {
  if setting.size != @code.inputs.size { panic("a setting needs one value for each input") }
}

// Says that the multiplication or blend that made `stream` combines two descendants of `generator`.
pub data Flag { stream: Stream, generator: Generator }

// A Flag's two numbers, as a listing has them. Unlike a Flag, it doesn't belong to one Builder.
pub data FlagLabel { position: Position, generator: GeneratorNumber }

fn Flag.label(self) -> FlagLabel {
  FlagLabel { position: @stream.position, generator: @generator.number }
}

Flag is Shown {
  fn text(self) -> Text { "{@label()}" }
}

FlagLabel is Shown {
  fn text(self) -> Text {
    "s{@position} combines two streams that descend from g{@generator}"
  }
}

// Lists each multiplication whose operands descend from one generator without being regenerated,
// and each blend whose selector is related in that way to one of its sides.
pub fn Program.flags(self) -> List<Flag> {
  claim never panics
  claim every at in 0..@code.instructions.size {
    every g: GeneratorNumber {
      if ancestry.clashes(@code.instructions, at, g) {
        any flag in result { flag.stream.position == at }
      }
    }
  }

  claim every flag in result { @is_true_flag(flag) }

  var flags = List<Flag>()
  for position in 0..@flag_table.size {
    if @flag_at(position) is some(flag) { flags.push(flag) }
  }

  flags
}

// Lists the flags that one count depends on, even through a regeneration, in the program's order.
// Counts are numbered from 0, in the order that they were added, and any other number panics.
pub fn Program.flags_for(self, count: Int) -> List<Flag> {
  claim 0 <= count < @code.counters.size
  claim every at in 0..@code.instructions.size {
    every g: GeneratorNumber {
      if @feeds(at, count) and ancestry.clashes(@code.instructions, at, g) {
        any flag in result { flag.stream.position == at }
      }
    }
  }

  claim every flag in result { @is_true_flag(flag) and @feeds(flag.stream.position, count) }
  claim every i in 1..result.size { result[i - 1].stream.position < result[i].stream.position }

  counter = @code.counters.get(count) else panic("the program has no count in that place")
  var flags = List<Flag>()
  for position, is_needed in blame.dependencies(@code.instructions, counter.stream) {
    if is_needed and @flag_at(position) is some(flag) { flags.push(flag) }
  }

  flags
}

// Whether one of the program's counts depends on an instruction.
spec fn Program.feeds(self, position: Int, count: Int) -> Bool {
  blame.depends(@code.instructions, @code.counters.get(count)?.stream else -1, position)
}

spec fn Program.is_true_flag(self, flag: Flag) -> Bool {
  ancestry.clashes(@code.instructions, flag.stream.position, flag.generator.number)
}

// Returns a program for the same arithmetic that has no flags, with regenerations inserted where
// they're needed. One serves all the instructions that can use it. It has the same inputs,
// and its counts have the same names and order.
pub fn Program.repaired(self) -> Program {
  claim result.flags().is_empty()
  claim repair.is_same_arithmetic(@code, result.code)
  claim identical(result.code.inputs, @code.inputs)
  claim @code.generators.is_prefix_of(result.code.generators)  // A private one stays private.
  claim repair.wastes_no_copy(result.code.instructions, @code.generators.size)

  // A copy is counted and charged once, however many instructions use it.
  spec copies = result.code.generators.size - @code.generators.size
  claim result.regeneration_count() == @regeneration_count() + copies
  claim every length: Length {
    result.cycles(length) == @cycles(length) + 2 * length * copies
  }

  claim every i, counter in @code.counters {
    identical(result.exact_value(i), @exact_value(i))
  } by {
    // The original's formula decides its value.
    formula.decides_value(@code.instructions, counter.stream, @code.generators.size)

    // So does the repaired program's, which is the same formula.
    formula.decides_value(
      result.code.instructions,
      result.code.counters[i].stream,
      @code.generators.size,
    )
  }

  if @flag_table.all(flag => flag is none) { return self }

  // It's proved to have no flags, so there are none to look for, and it never has to name a Stream.
  sound = repair.repaired(@code, @flag_table)
  flag_table = FlagTable.filled(sound.instructions.size, none)
  Program { plan: Plan.new(sound), flag_table, code: sound, history: History.new() }
}

// What ordinary arithmetic gives for one of the program's counts.
spec fn Program.exact_value(self, count: Int) -> F64 {
  formula.value(@code.instructions, @code.counters.get(count)?.stream else -1)
}

fn Program.flag_at(self, position: Position) -> Flag? {
  number = try @flag_table[position]
  Flag {
    stream: Stream { position, mark: @history.streams[position] },
    generator: Generator { number, mark: @history.generators[number] },
  }
}

// Runs the program, and returns the number of ones for each count, in the order they were added.
pub fn Program.counts(self, length: Length, seed: u64) -> List<Int> uses nothing {
  claim result.size == @code.counters.size
  claim every i, counter in @code.counters {
    result[i] == meaning.ones(@code.instructions, length, seed, counter.stream)
  }

  // Zero and one are exact.
  claim every i, counter in @code.counters {
    (if meaning.is_exactly(@code.instructions, counter.stream, false) { result[i] == 0 })
      and if meaning.is_exactly(@code.instructions, counter.stream, true) { result[i] == length }
  } by {
    meaning.is_exact(@code.instructions, length, seed, counter.stream, false)  // Zero.
    meaning.is_exact(@code.instructions, length, seed, counter.stream, true)   // One.
  }

  machine.run(@code, @plan, length, seed)
}

// The time that a run takes: `length` cycles for each instruction, and twice that for a
// regeneration.
pub fn Program.cycles(self, length: Length) -> Int {
  spec regenerations = @code.instructions.count(instruction => instruction is :regenerate(_, _))
  spec others = @code.instructions.count(instruction => instruction is not :regenerate(_, _))
  claim result == 2 * length * regenerations + length * (others + @code.counters.size)

  @code.cycles(length)
}

pub fn Program.regeneration_count(self) -> Size {
  claim result == @code.instructions.count(instruction => instruction is :regenerate(_, _))

  @code.regeneration_count()
}

// The number of streams that a run holds at once. Each takes a byte of memory for every 8 bits.
pub fn Program.register_count(self) -> Size { @plan.register_count }

// The program as assembly code, with its flags marked. Streams are s0, s1 and so on by their
// positions, and generators are g0, g1 and so on by their numbers.
pub fn Program.listing(self) -> Text {
  var lines = List<Text>()
  for input in @code.inputs { lines.push("input {input.name} = {input.value}") }
  for position, instruction in @code.instructions {
    mark = if @flag_table[position] is some(generator) {
      "  ; flagged: shares g{generator}"
    } else {
      ""
    }

    lines.push("s{position} = {instruction.text(@code.inputs)}{mark}")
  }

  for counter in @code.counters { lines.push("count s{counter.stream} as {counter.name}") }
  lines.join("\n")
}
