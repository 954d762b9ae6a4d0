// Finding and repairing flags shouldn't cost much more than the program itself.
import coinflip { Builder, Stream }
import tasks

// Adds up the streams, each divided by about how many there are.
fn mean(edit builder: Builder, streams: [Stream]) -> Stream {
  if streams is [only] { return only }
  half = streams.size / 2
  (left, right) = (mean(edit builder, streams[..half]), mean(edit builder, streams[half..]))
  builder.blend(left, right, builder.generate(0.5))
}

test "a series of many powers is repaired in little memory" {
  regenerations = tasks.isolated(limits: tasks.Limits { memory: 64 << 20 }, () => {
    var builder = Builder.new()
    x = builder.generate(0.999)
    var powers: List<Stream> = [x]
    for i in 0..30_000 { powers.push(builder.multiply(powers[i], x)) }
    builder.count("series", mean(edit builder, powers))
    builder.build().repaired().regeneration_count()
  })

  expect regenerations == 30_000
}
