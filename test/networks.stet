// Repairs butterfly networks of up to a million instructions, which have one generator. Each node
// takes in its own last value, so no copy of its weight can be used again.
import coinflip { Builder }
import tasks

fn check_butterfly(stages: Int, is_delayed: Bool, regenerations: Int, cycles: Int) {
  var builder = Builder.new()
  (shared, width) = (builder.add_generator(), 1 << stages)
  var y = List.filled_by(width, _ => builder.generate(0.5, shared))
  weights = List.filled_by(width, _ => builder.generate(0.5, shared))
  for round in 0..2 * stages {
    y = List.filled_by(width, i => {
      blended = builder.blend(y[i], y[i ^ (1 << (round % stages))], weights[i])
      if is_delayed { builder.delay(blended, 1) } else { blended }
    })
  }

  for stream in y { builder.count("out", stream) }
  repaired = builder.build().repaired()
  if repaired.regeneration_count() != regenerations or repaired.cycles(1) != cycles {
    panic("the network that's {width} wide has the wrong repair")
  }
}

fn main() {
  limits = tasks.Limits { cpu: :total(5s), memory: 768 << 20 }
  tasks.isolated(limits: limits, () => check_butterfly(15, is_delayed: false, 983_040, 3_047_424))
  tasks.isolated(limits: limits, () => check_butterfly(14, is_delayed: true, 458_752, 1_884_160))
}
