import ./controller { walk }

// Each frame is what was commanded, and then what was read.
fn evidence_of(frames: [(Code, Code)]) -> Evidence {
  var evidence = Evidence.new()
  for (commanded, read) in frames { evidence.add(commanded, read) }
  evidence
}

// `reads` says what this bit reads for each of the 22 steps' commands. The other bits are healthy.
fn cause_after_walk(bit: Bit, reads: fn(Code) -> Bool) -> Cause {
  mask = u16(1) << bit
  evidence_of(walk.map(code => (code, Code(if reads(code) { code | mask } else { code & ~mask }))))
    .cause(bit)
}

test "a walking one and a walking zero tell all the wiring faults apart" {
  bit = each(0..code_bits)
  expect cause_after_walk(bit, code => not codes.is_set(code, bit)) == :wiring([:inverted])
  for other in 0..code_bits {
    if other == bit { continue }
    pair = (u16(1) << bit) | (u16(1) << other)
    expect cause_after_walk(bit, code => codes.is_set(code, other)) == :wiring([:follows(other)])
    expect cause_after_walk(bit, code => code & pair == pair) == :wiring([:shorted_to(other)])
    expect cause_after_walk(bit, code => code & pair != 0) == :wiring([:shorted_to(other)])
  }
}

test "up to three wiring faults are named in order, and more are counted" {
  expect evidence_of([(0x400, 0x401), (0x001, 0x000)]).cause(0)
    == :wiring([:inverted, :follows(10)])
  expect evidence_of([(0x402, 0x403), (0x001, 0x000)]).cause(0)
    == :wiring([:inverted, :follows(1), :follows(10)])
  expect evidence_of([(0x406, 0x407), (0x001, 0x000)]).cause(0) == :many_wiring_faults(4)
  expect evidence_of([(0x400, 0x401), (0x000, 0x000)]).cause(0)
    == :wiring([:follows(10), :shorted_to(10)])
}

test "a frame from before the first wrong one can rule out a wiring fault" {
  expect evidence_of([(0x401, 0x401), (0x001, 0x001), (0x400, 0x401), (0x000, 0x000)]).cause(0)
    == :wiring([:shorted_to(10)])
}

test "a short is the AND in every frame or the OR in every frame, and not a mix" {
  expect evidence_of([(2, 3), (1, 0), (2, 2), (3, 3)]).cause(0) == :erratic
}

test "no wiring fault fits a bit that only read one value" {
  expect evidence_of([(0x7fe, 0x7ff)]).cause(0) == :sometimes_sticks(at_one: true)
  expect evidence_of([(1, 0), (0, 0)]).cause(0) == :sometimes_sticks(at_one: false)
}

test "with no wiring fault, the cause is in the wrong readings" {
  expect evidence_of([(0, 0), (0, 1), (1, 1)]).cause(0) == :sometimes_sticks(at_one: true)
  expect evidence_of([(0, 0), (1, 0), (1, 1)]).cause(0) == :sometimes_sticks(at_one: false)
  expect evidence_of([(0, 0), (1, 0), (0, 1)]).cause(0) == :erratic
}

test "a bit that a wiring fault fits can't be put down to noise" {
  expect evidence_of([(0, 0), (0, 1), (1, 1)]).fits_none(0)
  expect not evidence_of([(0, 0), (2, 3), (1, 1)]).fits_none(0)
}

test "of the 22 steps, only one bit's one and another's zero can't both be lost" {
  for second in 0..22 {
    for first in 0..second {
      kept = walk.filter(code => code != walk[first] and code != walk[second])
      evidence = evidence_of(kept.map(code => (code, code)))
      hides_short = first < 11 <= second and second != first + 11
      expect walk.all(code => evidence.makes_up_for(code)) == not hides_short
    }
  }
}
