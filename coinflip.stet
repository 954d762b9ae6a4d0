// An invented processor for stochastic computing, where a number is the fraction of ones in a long
// stream of bits. Write a program by calling a Builder, and then run it.
//
// builder.stet has the Builder, and program.stet has the Program that it builds. readings.stet
// compares one run with ordinary arithmetic, and surveys.stet sums up many runs.

pub module

part builder, program, readings, surveys

import ./processor/ancestry { FlagTable }
import ./processor/arithmetic
import ./processor/bits
import ./processor/blame
import ./processor/code {
  Code, Counter, GeneratorNumber, InputNumber, Instruction, Position, Sharing,
}
import ./processor/formula
import ./processor/history { History, Mark }
import ./processor/machine { Plan }
import ./processor/meaning
import ./processor/noise
import ./processor/repair
import ./processor/tally { Tally }

// A number from 0 to 1.
pub type Fraction = noise.Fraction

// The number of bits in each stream of a run, which is at least 1.
pub type Length = bits.Length

// A value for each of a program's inputs, in the order that they were declared.
pub type Setting = List<Fraction>

// An input's `name` and its current `value`.
pub type NamedValue = code.NamedValue
