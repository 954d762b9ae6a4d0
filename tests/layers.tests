// A stream that's made from many can feed a whole layer, at little cost in memory for each pixel.
import coinflip { Builder, Stream }
import random
import tasks
import ./helpers/shapes { mean }

const pixel_count = 32_768

// What a picture's pixels are made from. A repair inserts a copy for each square.
type Pixel = generated | own_shared_generator | square

// How a layer combines a pixel with a summary. A weight is the pixel's own, in every layer.
type Use = left | right | when_zero | when_one | selector | weighted | delayed

// Each channel has every other pixel, so neither one's generators are together.
type Summary = whole | even_channel | odd_channel

fn new_pixel(edit builder: Builder, kind: Pixel) -> Stream {
  match kind {
    :generated => builder.generate(0.5)
    :own_shared_generator => builder.generate(0.5, builder.add_generator())
    :square => {
      x = builder.generate(0.5)
      builder.multiply(x, x)
    }
  }
}

fn summarized(edit builder: Builder, pixels: [Stream], kind: Summary) -> Stream {
  match kind {
    :whole => mean(edit builder, pixels)
    :even_channel => mean(edit builder, List.filled_by(pixels.size / 2, i => pixels[2 * i]))
    :odd_channel => mean(edit builder, List.filled_by(pixels.size / 2, i => pixels[2 * i + 1]))
  }
}

fn combined(
  edit builder: Builder,
  pixel: Stream,
  summary: Stream,
  weight: Stream,
  use: Use,
) -> Stream {
  match use {
    :left => builder.multiply(summary, pixel)
    :right => builder.multiply(pixel, summary)
    :when_zero => builder.blend(summary, pixel, builder.generate(0.5))
    :when_one => builder.blend(pixel, summary, builder.generate(0.5))
    :selector => builder.blend(pixel, weight, summary)
    :weighted => builder.blend(pixel, summary, weight)
    :delayed => builder.blend(pixel, builder.delay(summary, 1), builder.generate(0.5))
  }
}

// Draws a circuit of two stages. Each takes two summaries of the picture so far, and then has a
// layer for each of them.
fn drawn_circuit(seed: Int, is_by_layers: Bool) -> Builder {
  var rng = random.new(seed), builder = Builder.new()
  kind = Pixel.all[rng.below(Pixel.all.size)]
  var pixels = List.filled_by(pixel_count, _ => new_pixel(edit builder, kind))
  weights = List.filled_by(pixel_count, _ => builder.generate(0.5))
  for _ in 0..2 {
    layers = List.filled_by(2, _ => {
      summary = summarized(edit builder, pixels, Summary.all[rng.below(Summary.all.size)])
      (summary, Use.all[rng.below(Use.all.size)])
    })

    for step in 0..2 * pixel_count {
      (layer, i) = if is_by_layers {
        (step / pixel_count, step % pixel_count)
      } else {
        (step % 2, step / 2)
      }

      (summary, use) = layers[layer]
      pixels[i] = combined(edit builder, pixels[i], summary, weights[i], use)
    }
  }

  for pixel in pixels {
    builder.count("pixel", builder.multiply(pixel, builder.generate(0.9)))
  }

  builder
}

test "layers that are fed by summaries take memory in step with their size, in either order" {
  set_time_limit(120s)
  seed = each(0..12)
  [by_layers, by_pixels] = [true, false].map(is_by_layers => {
    tasks.isolated(limits: tasks.Limits { memory: 8000 * pixel_count }, () => {
      program = drawn_circuit(seed, is_by_layers).build()
      (program.flags().size, program.repaired().flags().size)
    })
  }) else panic("there are two orders")

  expect by_layers == by_pixels and by_layers.1 == 0
}

// The pixels are squared again at the end, so the repair has to follow every pixel's copy.
test "many layers with a summary each take memory in step with their size, in either order" {
  (size, bands, is_by_layers) = (8192, each(3, 32), each(true, false))
  regenerations = tasks.isolated(limits: tasks.Limits { memory: (bands + 8) * 600 * size }, () => {
    var builder = Builder.new()
    pixels = List.filled_by(size, _ => builder.generate(0.5))
    squares = pixels.map(pixel => builder.multiply(pixel, pixel))
    summaries = List.filled_by(bands, band => {
      mean(edit builder, List.filled_by(size / bands, i => squares[i * bands + band]))
    })

    var outputs = List.filled_by(size, _ => builder.generate(0.5))
    for step in 0..bands * size {
      (band, i) = if is_by_layers {
        (step / size, step % size)
      } else {
        (step % bands, step / bands)
      }

      outputs[i] = builder.blend(outputs[i], summaries[band], builder.generate(0.5))
    }

    for pixel in pixels { builder.count("square", builder.multiply(pixel, pixel)) }
    builder.count("mean", mean(edit builder, outputs))
    builder.build().repaired().regeneration_count()
  })

  expect regenerations == size
}
