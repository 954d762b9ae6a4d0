// The processor's instruction set.
//
// An input is one of a program's named values. The streams that an instruction reads are its
// operands, and the two that a blend chooses between are its sides.
import ./bits { Length }
import ./noise { Fraction }

// Each instruction makes one stream, which later ones refer to by that instruction's position.
pub type Position = Size

// Generators are numbered from 0, in the order that they're added to a program.
pub type GeneratorNumber = Size

// So are inputs. A wider number would make every instruction larger, and this already has room for
// all the names that a Builder's Set can hold.
pub type InputNumber = u32

// One of a program's inputs, with its current value.
pub data NamedValue { name: Text, value: Fraction }

pub type Instruction =
  | generate(Fraction, GeneratorNumber, InputNumber?)  // The value is that input's, if it has one.
  | multiply(Position, Position)
  | blend(Position, Position, Position)  // The last one is the selector.
  | delay(Position, Size)
  | regenerate(Position, GeneratorNumber)

// A count instruction. These make no stream, so they're kept apart from the others.
pub data Counter { name: Text, stream: Position }

// Any number of generate instructions may draw from a shared generator.
pub type Sharing = shared | private

pub type Code {
  pub readonly instructions: List<Instruction> = [],
  pub readonly counters: List<Counter> = [],
  pub readonly generators: List<Sharing> = [],
  pub readonly inputs: List<NamedValue> = [],
}
  claim is_ordered(@instructions)
  claim every counter in @counters { counter.stream < @instructions.size }
  claim every instruction in @instructions { instruction.has_generator_in(@generators) }
  claim every instruction in @instructions { instruction.has_value_from(@inputs) }

  // No two instructions draw from one private generator.
  claim every a, first in @instructions {
    every b, second in @instructions {
      if a != b and first.generator() is some(g) and second.generator() == g {
        @generators.get(g) == :shared
      }
    }
  }

// Whether each instruction reads only the streams of earlier ones.
pub spec fn is_ordered(instructions: [Instruction]) -> Bool {
  every at, instruction in instructions { instruction.reads_before(at) }
}

pub spec fn Instruction.reads_before(self, at: Int) -> Bool {
  match self {
    :generate(_, _, _) => true
    :multiply(left, right) => left < at and right < at
    :blend(when_zero, when_one, selector) => when_zero < at and when_one < at and selector < at
    :delay(source, _) | :regenerate(source, _) => source < at
  }
}

// Whether the instruction's generator exists, and is private if this is a regeneration.
pub spec fn Instruction.has_generator_in(self, generators: [Sharing]) -> Bool {
  match self {
    :generate(_, generator, _) => generator < generators.size
    :regenerate(_, generator) => generators.get(generator) == :private
    :multiply(_, _) | :blend(_, _, _) | :delay(_, _) => true
  }
}

// Whether the instruction has its input's current value, if it generates from one.
pub spec fn Instruction.has_value_from(self, inputs: [NamedValue]) -> Bool {
  if self is :generate(value, _, some(input)) {
    input < inputs.size and identical(value, inputs[input].value)
  }
}

// Whether two programs' instructions differ only in what they generate.
pub spec fn are_wired_alike(a: [Instruction], b: [Instruction]) -> Bool {
  a.size == b.size and every at, instruction in a {
    if instruction is :generate(_, generator, _) {
      b[at] is :generate(_, other, _) and other == generator
    } else {
      identical(b[at], instruction)
    }
  }
}

// Whether the copy has the original's instructions, with the setting's values where it had inputs.
pub spec fn has_setting(
  copied: [Instruction],
  original: [Instruction],
  setting: [Fraction],
) -> Bool {
  are_wired_alike(original, copied) and every at, instruction in original {
    if instruction is :generate(fixed, _, input) and copied[at] is :generate(value, _, _) {
      if input is some(i) {
        i < setting.size and identical(value, setting[i])
      } else {
        identical(value, fixed)
      }
    }
  }
}

// Whether two programs' instructions differ only in which of their values came from inputs.
pub spec fn have_same_values(a: [Instruction], b: [Instruction]) -> Bool {
  are_wired_alike(a, b) and every at, instruction in a {
    if instruction is :generate(value, _, _) and b[at] is :generate(other, _, _) {
      identical(value, other)
    }
  }
}

pub spec fn Code.can_add(self, instruction: Instruction) -> Bool {
  instruction.reads_before(@instructions.size)
    and instruction.has_generator_in(@generators)
    and instruction.has_value_from(@inputs)
    and if instruction.generator() is some(generator) { @is_available(generator) }
}

// Whether one more instruction may draw from the generator.
pub spec fn Code.is_available(self, generator: GeneratorNumber) -> Bool {
  @generators.get(generator) == :shared
    or every instruction in @instructions { instruction.generator() != generator }
}

pub fn Instruction.text(self, inputs: [NamedValue]) -> Text {
  match self {
    :generate(value, generator, none) => "generate {value} from g{generator}"
    :generate(_, generator, some(input)) => "generate input {inputs[input].name} from g{generator}"
    :multiply(left, right) => "multiply s{left} s{right}"
    :blend(when_zero, when_one, selector) => "blend s{when_zero} s{when_one} by s{selector}"
    :delay(source, steps) => "delay s{source} by {steps}"
    :regenerate(source, generator) => "regenerate s{source} from g{generator}"
  }
}

// The streams whose bits go into this instruction's stream. A regeneration has none, since it only
// reads a count.
pub fn Instruction.bit_operands(self) -> List<Position> {
  match self {
    :generate(_, _, _) | :regenerate(_, _) => []
    :multiply(left, right) => [left, right]
    :blend(when_zero, when_one, selector) => [when_zero, when_one, selector]
    :delay(source, _) => [source]
  }
}

// The streams that this instruction reads, whether for their bits or for their count.
pub fn Instruction.operands(self) -> List<Position> {
  if self is :regenerate(source, _) { [source] } else { @bit_operands() }
}

// A multiplication's right operand or a blend's selector, which multiplies each other operand.
pub fn Instruction.last_factor(self) -> Position? {
  if self is :multiply(_, last) | :blend(_, _, last) { last } else { none }
}

// The generator that this instruction draws from.
pub fn Instruction.generator(self) -> GeneratorNumber? {
  match self {
    :generate(_, generator, _) | :regenerate(_, generator) => generator
    :multiply(_, _) | :blend(_, _, _) | :delay(_, _) => none
  }
}

// Starts a program that has these generators and inputs, and no instructions yet.
pub fn Code.new(take generators: List<Sharing> = [], take inputs: List<NamedValue> = []) -> Code {
  Code { generators, inputs }
}

pub fn Code.add(edit self, instruction: Instruction) -> Position {
  proved require @can_add(instruction)

  @instructions.push(instruction)
  @instructions.size - 1
}

pub fn Code.add_generator(edit self, sharing: Sharing) -> GeneratorNumber {
  @generators.push(sharing)
  @generators.size - 1
}

pub fn Code.add_input(edit self, name: Str, value: Fraction) -> InputNumber {
  @inputs.push(NamedValue { name, value })
  u32(@inputs.size - 1)
}

pub fn Code.add_regeneration(edit self, stream: Position) -> Position {
  proved require stream < @instructions.size

  @add(:regenerate(stream, @add_generator(:private)))
}

pub fn Code.add_counter(edit self, name: Str, stream: Position) {
  proved require stream < @instructions.size

  @counters.push(Counter { name, stream })
}

// Returns a copy whose inputs have these values.
pub fn Code.with_setting(self, setting: [Fraction]) -> Code {
  proved require setting.size == @inputs.size
  claim has_setting(result.instructions, @instructions, setting)

  Code {
    instructions: @instructions.map(instruction => instruction.with_setting(setting)),
    counters: @counters,
    generators: @generators,
    inputs: List.filled_by(setting.size, i => NamedValue { ..@inputs[i], value: setting[i] }),
  }
}

fn Instruction.with_setting(self, setting: [Fraction]) -> Instruction {
  :generate(_, generator, some(input)) = self else return self
  :generate(setting[input], generator, input)
}

pub fn Code.regeneration_count(self) -> Size {
  @instructions.count(instruction => instruction is :regenerate(_, _))
}

// Every instruction takes a cycle for each bit. A regeneration counts and then generates, so it's
// charged a second time.
pub fn Code.cycles(self, length: Length) -> Int {
  length * (@instructions.size + @counters.size + @regeneration_count())
}

// For each stream, the last instruction that reads its bits, or else the one that made it.
pub fn last_uses(instructions: [Instruction]) -> List<Position> {
  claim result.size == instructions.size
  claim every at, instruction in instructions {
    every operand in instruction.bit_operands() { operand < result.size and result[operand] >= at }
  }

  var last_use = List<Position>()
  for at, instruction in instructions {
    last_use.push(at)
    for operand in instruction.bit_operands() { last_use[operand] = at }
  }

  last_use
}
