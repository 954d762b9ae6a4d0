// Works out which flagged instructions a stream's value depends on. A regeneration ends a stream's
// descent, but it keeps any error that was already there, so this follows it back to its source.
import ./code { Instruction, Position }

// Whether a stream is the other one, or is made from its bits or its count by any chain of
// instructions.
pub spec fn depends(instructions: [Instruction], stream: Int, other: Int) -> Bool {
  claim if result { 0 <= other <= stream }
  decreases stream

  if not (0 <= stream < instructions.size and instructions[stream].reads_before(stream)) {
    return false
  }

  stream == other or match instructions[stream] {
    :generate(_, _) => false
    :multiply(a, b) => depends(instructions, a, other) or depends(instructions, b, other)
    :blend(a, b, selector) => {
      depends(instructions, a, other)
        or depends(instructions, b, other)
        or depends(instructions, selector, other)
    }
    :delay(a, _) | :regenerate(a, _) => depends(instructions, a, other)
  }
}

// For each instruction, whether the stream depends on it.
pub fn dependencies(instructions: [Instruction], stream: Position) -> List<Bool> {
  proved require code.is_ordered(instructions) and stream < instructions.size
  claim result.size == instructions.size
  claim every at, is_needed in result { is_needed == depends(instructions, stream, at) }

  var needed = List.filled(instructions.size, false)
  needed[stream] = true
  for at, instruction in reverse instructions {
    invariant needed.size == instructions.size
    invariant every done in at..needed.size { needed[done] == depends(instructions, stream, done) }

    // The rest of what the stream depends on is behind the marks that are still to be followed.
    invariant every other in 0..at {
      depends(instructions, stream, other)
        == any marked in 0..at { needed[marked] and depends(instructions, marked, other) }
    }

    if needed[at] {
      for operand in instruction.operands() { needed[operand] = true }
    }
  }

  needed
}
