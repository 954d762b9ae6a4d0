// Repairs programs of up to a million instructions that reuse copies in different ways. Each should
// take seconds, where a search of the copies would take minutes.
import coinflip { Builder, Stream }
import tasks

type Shape = powers | channels | curves | taps | rivals | mesh

const steps = 100_000

fn mix(edit builder: Builder, a: Stream, b: Stream) -> Stream {
  builder.blend(a, b, builder.generate(0.5))
}

fn curve(edit builder: Builder, x: Stream) -> Stream {
  builder.blend(builder.multiply(x, x), builder.blend(x, builder.generate(1.0), x), x)
}

// Each of these has only a copy in common with the other, so none of the copies can be forgotten.
fn rivals(edit builder: Builder, pair: (Stream, Stream)) -> (Stream, Stream) {
  both = builder.multiply(pair.0, pair.1)
  (builder.multiply(pair.0, both), builder.multiply(pair.1, both))
}

// Writes the program, and returns how many regenerations its repair should have.
fn write(edit builder: Builder, shape: Shape) -> Int {
  x = builder.generate(0.9)
  match shape {
    // One stream has very many copies, and a second chain uses them all again.
    :powers => {
      for _ in 0..2 {
        var power = x
        for _ in 0..5 * steps { power = builder.multiply(power, x) }
      }

      5 * steps
    }
    :channels => {
      for _ in 0..3 * steps {
        _ = builder.multiply(builder.multiply(builder.generate(0.5), x), x)
      }

      1
    }
    :curves => {
      var y = x
      for _ in 0..2 * steps { y = curve(edit builder, y) }
      4 * steps
    }

    // Many streams have a copy that's needed again much later, and the chains keep meeting.
    :taps => {
      taps = List.filled_by(steps, i => builder.delay(x, i))
      var stages = List.filled(steps, x)
      for _ in 0..3 {
        var y = x
        for i, tap in taps {
          y = builder.multiply(y, tap)
          stages[i] = mix(edit builder, stages[i], y)
        }
      }

      steps
    }
    :rivals => {
      var ours = (x, builder.generate(0.5)), theirs = (builder.generate(0.5), builder.generate(0.5))
      var total = builder.generate(0.5)
      for _ in 0..steps {
        (ours, theirs) = (rivals(edit builder, ours), rivals(edit builder, theirs))
        total = mix(edit builder, total, builder.multiply(ours.0, theirs.0))
      }

      4 * steps - 2
    }

    // A ring is blurred with the same weights in each round. A pixel reads its two neighbors, so a
    // weight comes back to it after two rounds, and each copy serves both.
    :mesh => {
      (size, rounds) = (1000, 400)
      weights = List.filled_by(size, _ => builder.generate(0.5))
      var ring = List.filled_by(size, _ => builder.generate(0.5))
      for _ in 0..rounds {
        ring = List.filled_by(size, i => {
          builder.blend(ring[(i + size - 1) % size], ring[(i + 1) % size], weights[i])
        })
      }

      size * (rounds / 2 - 1)
    }
  }
}

fn main() {
  for shape in Shape.all {
    tasks.isolated(limits: tasks.Limits { cpu: :total(30s), memory: 768 << 20 }, () => {
      var builder = Builder.new()
      expected = write(edit builder, shape)
      found = builder.build().repaired().repaired().regeneration_count()
      if found != expected {
        panic("{shape.name} has {found} regenerations, and not {expected}")
      }
    })
  }
}
