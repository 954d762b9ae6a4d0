// A stream whose bits repeat is worth fewer flips, in whichever operand it's used. A range has to
// reach 3.3 standard deviations, or a sound count would leave it in one run in a thousand.
import coinflip { Builder, Stream }
import ./shapes

const length = 1 << 15

// A half that's almost the same in each of several equal parts.
fn repeating(edit builder: Builder, parts: Size) -> Stream {
  var y = builder.generate(0.5)
  for _ in 0..8 * (parts - 1) {
    y = builder.blend(y, builder.delay(y, length / parts), builder.generate(0.5))
  }

  y
}

fn expect_wide_enough(take builder: Builder, stream: Stream) {
  expect builder.build().flags().is_empty()
  (below, above) = shapes.reach(shapes.runs(builder, stream, length, seeds: 500))
  expect below > 3.3 and above > 3.3
}

test "a filter whose selectors repeat as its input does has a range that's wide enough" {
  set_time_limit(120s)
  var builder = Builder.new()
  var y = repeating(edit builder, 4)
  for i in 1..=32 {
    y = builder.blend(y, builder.delay(y, 37 * i * i), repeating(edit builder, 4))
  }

  expect_wide_enough(builder, y)
}
