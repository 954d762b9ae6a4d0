// Turns lists of calls, which tests draw at random, into programs.
import coinflip { Builder, Fraction, Generator, Program, Stream }

pub table Value | fraction: F64 {
  zero          | 0.0
  small         | 0.1
  third         | 0.333
  half          | 0.5
  large         | 0.9
  one           | 1.0
}

// There are only two generators to share, so that streams often do.
pub type Source = own | first_shared | second_shared

// A u8 picks one of the streams so far, counting back from the latest.
pub type Call =
  | generate(Value, Source)
  | multiply(u8, u8)
  | blend(u8, u8, u8)
  | delay(u8, u16)
  | regenerate(u8)
  | count(u8)

// Every program starts with a stream, so that there's one to pick, and ends by counting its last.
pub fn completed(calls: [Call]) -> List<Call> {
  var all: List<Call> = [:generate(:third, :first_shared)]
  all.extend(calls)
  all.push(:count(0))
  all
}

pub fn picked<T: Copy>(streams: [T], pick: u8) -> T {
  streams[streams.size - 1 - Int(pick) % streams.size]
}

pub data Built { program: Program, streams: List<Stream> }

pub fn build(calls: [Call]) -> Built {
  build_with(Builder.new(), calls, (edit builder, value, generator) => {
    builder.generate(value.fraction, generator)
  })
}

// Leaves it to the caller to say what each Value is generated from.
pub fn build_with(
  take builder: Builder,
  calls: [Call],
  generate: fn(edit Builder, Value, Generator?) -> Stream,
) -> Built {
  var streams = List<Stream>(), counts = 0
  (first, second) = (builder.add_generator(), builder.add_generator())
  for call in completed(calls) {
    match call {
      :generate(value, :own) => streams.push(generate(edit builder, value, none))
      :generate(value, :first_shared) => streams.push(generate(edit builder, value, first))
      :generate(value, :second_shared) => streams.push(generate(edit builder, value, second))
      :multiply(a, b) => streams.push(builder.multiply(picked(streams, a), picked(streams, b)))
      :blend(a, b, selector) => streams.push(
        builder.blend(picked(streams, a), picked(streams, b), picked(streams, selector))
      )
      :delay(a, steps) => streams.push(builder.delay(picked(streams, a), steps))
      :regenerate(a) => streams.push(builder.regenerate(picked(streams, a)))
      :count(a) => {
        builder.count("answer {counts}", picked(streams, a))
        counts += 1
      }
    }
  }

  Built { program: builder.build(), streams }
}

// In a generated program these Values stand for inputs, and the others stay fixed.
const variables: List<Value> = [:third, :zero, :large]

pub fn with_inputs(calls: [Call]) -> Built {
  var start = Builder.new()
  inputs = variables.map(value => start.add_input(value.name, value.fraction))
  build_with(start, calls, (edit builder, value, generator) => {
    at = variables.find(value) else return builder.generate(value.fraction, generator)
    builder.generate_from(inputs[at], generator)
  })
}

pub fn written_in(calls: [Call], setting: [Fraction]) -> Program {
  build_with(Builder.new(), calls, (edit builder, value, generator) => {
    at = variables.find(value) else return builder.generate(value.fraction, generator)
    builder.generate(setting[at], generator)
  }).program
}

// What to survey a program from `with_inputs` with.
pub type Settings = List<[Fraction; 3]> where 1 <= it.size <= 3
pub type Seeds = List<u64> where 1 <= it.size <= 5
