// Builds and repairs circuits that give each pixel of a 640 by 480 picture the picture's mean.
import coinflip { Builder, Stream }
import tasks

// allow(may-not-terminate): each call halves the streams.
fn mean(edit builder: Builder, streams: [Stream]) -> Stream {
  if streams is [only] { return only }
  half = streams.size / 2
  (left, right) = (mean(edit builder, streams[..half]), mean(edit builder, streams[half..]))
  builder.blend(left, right, builder.generate(F64(streams.size - half) / F64(streams.size)))
}

fn picture(edit builder: Builder) -> List<Stream> {
  List.filled_by(640 * 480, _ => builder.generate(0.5))
}

fn check_softening() {
  var builder = Builder.new()
  pixels = picture(edit builder)
  average = mean(edit builder, pixels)
  softened = pixels.map(pixel => builder.blend(pixel, average, builder.generate(0.25)))
  for pixel in softened {
    builder.count("pixel", builder.multiply(pixel, builder.generate(0.9)))
  }

  program = builder.build()
  if not program.flags().is_empty() { panic("softening is flagged") }
  if program.cycles(1) != 2_457_598 { panic("softening has the wrong cycles") }
}

fn check_exposure() {
  var builder = Builder.new()
  pixels = picture(edit builder)
  average = mean(edit builder, pixels)
  gain = builder.blend(builder.generate(1.0), builder.generate(0.0), average)
  exposed = pixels.map(pixel => builder.multiply(pixel, gain))
  builder.count("mean", mean(edit builder, exposed))

  program = builder.build()
  if program.flags().size != 307_200 { panic("exposure has the wrong flags") }
  repaired = program.repaired()
  if repaired.regeneration_count() != 1 or repaired.cycles(1) != 1_843_202 {
    panic("exposure has the wrong repair")
  }
}

fn main() {
  tasks.isolated(limits: tasks.Limits { cpu: :total(10s), memory: 1 << 30 }, check_softening)
  tasks.isolated(limits: tasks.Limits { cpu: :total(20s), memory: 1 << 30 }, check_exposure)
}
