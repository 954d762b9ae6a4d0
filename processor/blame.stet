// Works out which flagged instructions a stream's value depends on. A regeneration ends a stream's
// descent, but it keeps any error that was already there, so this follows it back to its source.
import ./ancestry { FlagTable }
import ./code { Instruction, Position }

// Whether a stream is the other one, or is made from its bits or its count by any chain of
// instructions.
pub spec fn depends(instructions: [Instruction], stream: Int, other: Int) -> Bool {
  claim if result { 0 <= other <= stream }
  decreases stream

  if not (0 <= stream < instructions.size and instructions[stream].reads_before(stream)) {
    return false
  }

  stream == other or match instructions[stream] {
    :generate(_, _, _) => false
    :multiply(a, b) => depends(instructions, a, other) or depends(instructions, b, other)
    :blend(a, b, selector) => {
      depends(instructions, a, other)
        or depends(instructions, b, other)
        or depends(instructions, selector, other)
    }
    :delay(a, _) | :regenerate(a, _) => depends(instructions, a, other)
  }
}

// For each instruction, whether the stream depends on it.
pub fn dependencies(instructions: [Instruction], stream: Position) -> List<Bool> {
  proved require code.is_ordered(instructions) and stream < instructions.size
  claim result.size == instructions.size
  claim every at, is_needed in result { is_needed == depends(instructions, stream, at) }

  var needed = List.filled(instructions.size, false)
  needed[stream] = true
  for at, instruction in reverse instructions {
    // The rest of what the stream depends on is behind the marks that are still to be followed.
    invariant every other in 0..at {
      depends(instructions, stream, other)
        == any marked in 0..at { needed[marked] and depends(instructions, marked, other) }
    }

    if needed[at] {
      for operand in instruction.operands() { needed[operand] = true }
    }
  }

  needed
}

// All that a reading needs to know of the flags behind its stream. Keeping a list of them for each
// stream would take quadratic time and memory.
pub data Blame { earliest: Position, has_others: Bool }

pub spec fn is_right_blame(
  instructions: [Instruction],
  flags: FlagTable,
  stream: Int,
  blame: Blame?,
) -> Bool {
  Blame { earliest, has_others } = blame
    else return every at: Position { not is_flag_behind(instructions, flags, stream, at) }

  is_flag_behind(instructions, flags, stream, earliest)
    and (every at: Position {
      if is_flag_behind(instructions, flags, stream, at) { earliest <= at }
    })
    and has_others == any at: Position {
      at != earliest and is_flag_behind(instructions, flags, stream, at)
    }
}

spec fn is_flag_behind(
  instructions: [Instruction],
  flags: FlagTable,
  stream: Int,
  at: Int,
) -> Bool {
  0 <= at < flags.size and flags[at] is not none and depends(instructions, stream, at)
}

// Returns each stream's blame, which is none if it depends on no flag.
pub fn blames(instructions: [Instruction], flags: FlagTable) -> List<Blame?> {
  proved require code.is_ordered(instructions) and flags.size == instructions.size
  claim result.size == instructions.size
  claim every stream, blame in result { is_right_blame(instructions, flags, stream, blame) }

  var all = List<Blame?>()
  for at, instruction in instructions {
    inherited = match instruction {
      :generate(_, _, _) => none
      :multiply(left, right) => joined(all[left], all[right])
      :blend(when_zero, when_one, selector) => {
        joined(joined(all[when_zero], all[when_one]), all[selector])
      }
      :delay(source, _) | :regenerate(source, _) => all[source]
    }

    all.push(joined(inherited, flags[at].map(_ => Blame { earliest: at, has_others: false })))
  }

  all
}

fn joined(a: Blame?, b: Blame?) -> Blame? {
  first = a else return b
  second = b else return a
  Blame {
    earliest: min(first.earliest, second.earliest),
    has_others: first.has_others or second.has_others or first.earliest != second.earliest,
  }
}
