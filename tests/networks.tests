// If each node of a network takes in its own last value, no copy of its weights can be used again.
// A repair then has no need to follow them, which is what takes its time and its memory.
import coinflip { Builder, Stream }
import random
import tasks

const stages = 13
const width = 1 << stages

// How a node takes in its neighbor, with a weight that it uses in every round.
type Join = as_when_zero | as_when_one | product

// What else may happen to a node's value, with streams that nothing else uses.
type Step = nothing | delay | left | right | complement | bypass

fn joined(edit builder: Builder, join: Join, own: Stream, other: Stream, weight: Stream) -> Stream {
  match join {
    :as_when_zero => builder.blend(own, other, weight)
    :as_when_one => builder.blend(other, own, weight)
    :product => builder.multiply(builder.blend(other, own, builder.generate(0.5)), weight)
  }
}

fn stepped(edit builder: Builder, step: Step, y: Stream) -> Stream {
  match step {
    :nothing => y
    :delay => builder.delay(y, 1)
    :left => builder.multiply(y, builder.generate(0.9))
    :right => builder.multiply(builder.generate(0.9), y)
    :complement => builder.blend(builder.generate(1.0), builder.generate(0.0), y)
    :bypass => builder.blend(builder.delay(y, 1), y, builder.generate(0.5))
  }
}

// Every node needs a copy of its own in each round.
fn expect_cheap_repair(take builder: Builder, outputs: [Stream]) {
  for stream in outputs { builder.count("out", stream) }
  program = builder.build()
  limits = tasks.Limits { cpu: :total(20s), memory: 400 * program.cycles(1) }
  expect tasks.isolated(limits: limits, () => program.repaired().regeneration_count())
    == 2 * stages * width
}

test "however a node takes in its own last value, a repair takes memory in step with the network" {
  set_time_limit(120s)
  (step, seed) = (each(Step.all), each(0..2))
  var rng = random.new(2 * Int(step) + seed), builder = Builder.new()
  shared = builder.add_generator()
  var y = List.filled_by(width, _ => builder.generate(0.5, shared))

  // A node has one or two weights. Each is for a partner in a butterfly, or for one at random.
  layers = List.filled_by(1 + seed, _ => List.filled_by(width, _ => builder.generate(0.5, shared)))
  joins = List.filled_by(width, _ => Join.all[rng.below(Join.all.size)])
  is_butterfly = rng.below(2) == 0
  for round in 0..2 * stages {
    y = List.filled_by(width, i => {
      other = if is_butterfly { i ^ (1 << (round % stages)) } else { rng.below(width) }
      weight = layers[round % layers.size][i]
      stepped(edit builder, step, joined(edit builder, joins[i], y[i], y[other], weight))
    })
  }

  expect_cheap_repair(builder, y)
}

// By the time that a weight comes round again, its last use has reached every node.
test "a butterfly that has weights for each stage, applied twice, is repaired in little memory" {
  (join, step) = (each(Join.all), each(Step.nothing, Step.right))
  var builder = Builder.new()
  shared = builder.add_generator()
  var y = List.filled_by(width, _ => builder.generate(0.5, shared))
  weights = List.filled_by(stages, _ => List.filled_by(width, _ => builder.generate(0.5, shared)))
  for round in 0..2 * stages {
    stage = round % stages
    y = List.filled_by(width, i => {
      node = joined(edit builder, join, y[i], y[i ^ (1 << stage)], weights[stage][i])
      stepped(edit builder, step, node)
    })
  }

  expect_cheap_repair(builder, y)
}
