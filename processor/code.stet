// The processor's instruction set.
import ./bits { Length }
import ./noise { Fraction }

// Each instruction makes one stream, which later ones refer to by that instruction's position.
pub type Position = Size

// Generators are numbered from 0, in the order that they're added to a program.
pub type GeneratorNumber = Size

pub type Instruction =
  | generate(Fraction, GeneratorNumber)
  | multiply(Position, Position)
  | blend(Position, Position, Position)  // The last one is the selector.
  | delay(Position, Size)
  | regenerate(Position, GeneratorNumber)

// A count instruction. These make no stream, so they're kept apart from the others.
pub data Counter { name: Text, stream: Position }

pub data Code {
  instructions: List<Instruction> = [],
  counters: List<Counter> = [],
  generator_count: Size = 0,
}

pub Instruction is Shown {
  fn text(self) -> Text {
    match self {
      :generate(value, generator) => "generate {value} from g{generator}"
      :multiply(left, right) => "multiply s{left} s{right}"
      :blend(when_zero, when_one, selector) => "blend s{when_zero} s{when_one} by s{selector}"
      :delay(input, steps) => "delay s{input} by {steps}"
      :regenerate(source, generator) => "regenerate s{source} from g{generator}"
    }
  }
}

// The streams whose bits go into this instruction's stream. A regeneration has none, since it only
// reads a count.
pub fn Instruction.inputs(self) -> List<Position> {
  match self {
    :generate(_, _) | :regenerate(_, _) => []
    :multiply(left, right) => [left, right]
    :blend(when_zero, when_one, selector) => [when_zero, when_one, selector]
    :delay(input, _) => [input]
  }
}

// The generator that this instruction draws from.
pub fn Instruction.generator(self) -> GeneratorNumber? {
  match self {
    :generate(_, generator) | :regenerate(_, generator) => generator
    :multiply(_, _) | :blend(_, _, _) | :delay(_, _) => none
  }
}

pub fn Code.add(edit self, instruction: Instruction) -> Position {
  @instructions.push(instruction)
  @instructions.size - 1
}

pub fn Code.add_generator(edit self) -> GeneratorNumber {
  @generator_count += 1
  @generator_count - 1
}

// A regeneration takes a generator that no earlier instruction has drawn from.
pub fn Code.add_regeneration(edit self, stream: Position) -> Position {
  @add(:regenerate(stream, @add_generator()))
}

pub fn Code.regeneration_count(self) -> Size {
  @instructions.count(instruction => instruction is :regenerate(_, _))
}

// Every instruction takes a cycle for each bit. A regeneration counts and then generates, so it's
// charged a second time.
pub fn Code.cycles(self, length: Length) -> Int {
  length * (@instructions.size + @counters.size + @regeneration_count())
}

// For each stream, the last instruction that has it as an input, or else the one that made it.
pub fn last_uses(instructions: [Instruction]) -> List<Position> {
  claim result.size == instructions.size
  claim every at, instruction in instructions {
    every input in instruction.inputs() { input < result.size and result[input] >= at }
  }

  var last_use = List<Position>()
  for at, instruction in instructions {
    last_use.push(at)
    for input in instruction.inputs() { last_use[input] = at }
  }

  last_use
}
