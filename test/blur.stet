// Blurs a picture a hundred times, which takes over two million instructions. Checking and
// repairing them should take seconds.
import coinflip { Builder, Stream }
import tasks

const side = 64

fn average(edit builder: Builder, a: Stream, b: Stream) -> Stream {
  builder.blend(a, b, builder.generate(0.5))
}

fn pixel(picture: [Stream], x: Int, y: Int) -> Stream {
  picture[y.floor_mod(side) * side + x.floor_mod(side)]
}

fn blurred(edit builder: Builder, picture: [Stream]) -> List<Stream> {
  List.filled_by(picture.size, at => {
    (x, y) = (at % side, at / side)
    across = average(edit builder, pixel(picture, x - 1, y), pixel(picture, x + 1, y))
    down = average(edit builder, pixel(picture, x, y - 1), pixel(picture, x, y + 1))
    average(edit builder, across, down)
  })
}

fn main() {
  tasks.isolated(limits: tasks.Limits { cpu: :total(60s), memory: 2 << 30 }, () => {
    var builder = Builder.new()
    var picture = List.filled_by(side * side, _ => builder.generate(0.5))
    for _ in 0..100 { picture = blurred(edit builder, picture) }

    // The picture has spread so far that these two pixels are related.
    product = builder.multiply(pixel(picture, 0, 0), pixel(picture, 32, 32))
    program = builder.build()
    if program.flags().map(flag => flag.stream) != [product] { panic("the flags are wrong") }
    if program.repaired().regeneration_count() != 1 { panic("the repair is wrong") }
  })
}
