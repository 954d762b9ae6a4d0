// A range that's too narrow blames a sound program. It has to reach 3.3 standard deviations, or a
// sound count would leave it in one run in a thousand.
import coinflip { Builder, Stream }
import ../helpers/shapes

test "the likely range allows for rare ones, and for the error that each regeneration adds" {
  var builder = Builder.new()
  stream = shapes.regenerated(edit builder, builder.generate(each(0.0005, 0.4)), each(0, 8))
  expect shapes.strays(shapes.runs(builder, stream, 512, seeds: 1000)) <= 1
}

test "the likely range allows for blends that repeat a delayed stream's bits" {
  var builder = Builder.new()
  var stream = builder.generate(0.5)
  for stage in 0..8 {
    stream = builder.blend(stream, builder.delay(stream, 1 << stage), builder.generate(0.5))
  }

  expect shapes.strays(shapes.runs(builder, stream, 1024, seeds: 1000)) <= 1
}

const length = 1 << 15

// A half that's almost the same in each of several equal parts. It's worth fewer flips, in
// whichever operand it's used.
fn repeating(edit builder: Builder, parts: Size) -> Stream {
  var y = builder.generate(0.5)
  for _ in 0..8 * (parts - 1) {
    y = builder.blend(y, builder.delay(y, length / parts), builder.generate(0.5))
  }

  y
}

fn expect_wide_enough(take builder: Builder, stream: Stream) {
  expect builder.build().flags().is_empty()
  (below, above) = shapes.reach(shapes.runs(builder, stream, length, seeds: 500))
  expect below > 3.3 and above > 3.3
}

test "a filter whose selectors repeat as its stream does has a range that's wide enough" {
  set_time_limit(120s)
  var builder = Builder.new()
  var y = repeating(edit builder, 4)
  for i in 1..=32 {
    y = builder.blend(y, builder.delay(y, 37 * i * i), repeating(edit builder, 4))
  }

  expect_wide_enough(builder, y)
}

fn half(edit builder: Builder, repeats: Bool) -> Stream {
  if repeats { repeating(edit builder, 4) } else { builder.generate(0.5) }
}

// The ways that a stage can combine the stream so far with a new one.
type Stage = new_selector | new_side | new_sides | exclusive_or

test "a chain of any kind of blend has a range that's wide enough, whichever operands repeat" {
  set_time_limit(300s)
  (stage, first_repeats, others_repeat) = (each(Stage.all), each(false, true), each(false, true))
  var builder = Builder.new()
  var y = half(edit builder, first_repeats)
  for i in 1..=if stage is :new_selector { 24 } else { 3 } {
    (other, delayed) = (half(edit builder, others_repeat), builder.delay(y, 37 * i * i))
    y = match stage {
      :new_selector => builder.blend(y, delayed, other)
      :new_side => builder.blend(delayed, other, half(edit builder, others_repeat))
      :new_sides => builder.blend(other, half(edit builder, others_repeat), delayed)
      :exclusive_or => {
        opposite = builder.blend(builder.generate(1.0), builder.generate(0.0), y)
        builder.blend(y, opposite, other)
      }
    }
  }

  expect_wide_enough(builder, y)
}
