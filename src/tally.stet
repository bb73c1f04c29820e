// Finds stuck and faulty bits as the frames go by, with one mask for all of an element's bits in a
// frame.
import ./codes { Bit, Code, code_bits }
import ./evidence { Evidence }
import ./faults { Cause }
import ./stuck { Readback, Stuck }

// What the frames so far have said about an element, which is the index of each list. The lists are
// separate so that a frame's run of elements is updated by vectors, and `wrong` stays out of the
// cache.
pub type Tally {
  frames: List<Int> = [],
  seen_one: List<u16> = [],  // The bits that have read one in some frame.
  seen_zero: List<u16> = [],  // The bits that have read zero in some frame.
  wrong: List<[Int; code_bits]> = [],  // How often each bit has differed from its command.
  evidence: List<Evidence> = [],  // What its compared frames say about causes.
  pub readonly readbacks: ProofOnly<List<Readback>> = proof_only([]),  // All that were added.
}
  where seen_one.size == frames.size,
    seen_zero.size == frames.size,
    wrong.size == frames.size,
    evidence.size == frames.size
  claim every element: Size {
    @frames_of(element) == @readbacks.count(frame => frame.carries(element))
  }
  claim every element: Size, bit: Bit, value: Bool {
    @has_seen(element, bit, value) == @readbacks.any(frame => frame.reads(element, bit, value))
  }
  claim every element: Size, bit: Bit {
    @wrong_of(element, bit) == @readbacks.count(frame => frame.is_wrong(element, bit))
  }

pub data Finding { element: Size, bit: Bit, stuck: Stuck }

// `wrong` counts those of the element's `compared` frames in which the bit differed from its
// command.
pub data Faulty { element: Size, bit: Bit, cause: Cause, wrong: Int, compared: Int }

pub data Tolerated { element: Size, bit: Bit }

// The bits that have been wrong but aren't stuck, in order of element and then of bit.
pub data Diagnosis { faulty: List<Faulty>, tolerated: List<Tolerated> }

// The elements in which this bit only ever read one value, but isn't named stuck.
pub data Untested { bit: Bit, elements: List<Size> }

// An element past the end of the lists hasn't been in any frame.
spec fn Tally.frames_of(self, element: Int) -> Int { @frames.get(element) else 0 }

spec fn Tally.has_seen(self, element: Int, bit: Bit, value: Bool) -> Bool {
  0 <= element < @frames.size
    and codes.is_set(if value { @seen_one[element] } else { @seen_zero[element] }, bit)
}

spec fn Tally.wrong_of(self, element: Int, bit: Bit) -> Int {
  if 0 <= element < @wrong.size { @wrong[element][bit] } else { 0 }
}

pub fn Tally.new() -> Tally {
  claim result.readbacks.is_empty()

  Tally {}
}

pub fn Tally.add(edit self, readback: Readback) {
  claim @readbacks == old @readbacks + [readback]
  claim every element: Size {
    @frames_of(element) == (old self).frames_of(element) + Int(readback.carries(element))
  }

  claim every element: Size, bit: Bit, value: Bool {
    @has_seen(element, bit, value)
      == ((old self).has_seen(element, bit, value) or readback.reads(element, bit, value))
  }

  claim every element: Size, bit: Bit {
    @wrong_of(element, bit)
      == (old self).wrong_of(element, bit) + Int(readback.is_wrong(element, bit))
  }

  first = Int(readback.first_element)
  end = first + readback.read.size
  @frames.grow_to(end, 0)
  @seen_one.grow_to(end, 0)
  @seen_zero.grow_to(end, 0)
  @wrong.grow_to(end, [0; code_bits])
  @evidence.grow_to(end, Evidence.new())

  count_frame(edit @frames[first..end])
  add_masks(edit @seen_one[first..end], edit @seen_zero[first..end], readback.read)
  count_wrong_bits(edit @wrong[first..end], readback)
  add_evidence(edit @evidence[first..end], readback)
  @readbacks = proof_only(@readbacks + [readback])
}

fn count_frame(edit frames: [Int]) {
  claim every index, count in frames { count == (old frames)[index] + 1 }

  for index in 0..frames.size { frames[index] += 1 }
}

fn add_masks(edit seen_one: [u16], edit seen_zero: [u16], read: [Code]) {
  require seen_one.size == read.size, seen_zero.size == read.size
  claim every index, code in read {
    seen_one[index] == (old seen_one)[index] | code
      and seen_zero[index] == (old seen_zero)[index] | ~code
  }

  for index, code in read {
    seen_one[index] |= code
    seen_zero[index] |= ~code
  }
}

fn count_wrong_bits(edit wrong: [[Int; code_bits]], readback: Readback) {
  require wrong.size == readback.read.size
  claim every index in 0..wrong.size, bit: Bit {
    wrong[index][bit]
      == (old wrong)[index][bit] + Int(readback.is_wrong(readback.first_element + index, bit))
  }

  for index, read in readback.read {
    invariant every k in 0..wrong.size, bit: Bit {
      wrong[k][bit]
        == (old wrong)[k][bit]
          + Int(k < index and readback.is_wrong(readback.first_element + k, bit))
    }

    // A healthy element reads what it was commanded, so its bits are never counted one by one.
    if readback.commanded[index] is some(code) and code != read {
      count_bits(edit wrong[index], code ^ read)
    }
  }
}

fn count_bits(edit counts: [Int; code_bits], mask: u16) {
  claim every bit in 0..code_bits {
    counts[bit] == (old counts)[bit] + Int(codes.is_set(mask, bit))
  }

  for bit in 0..code_bits {
    if codes.is_set(mask, bit) { counts[bit] += 1 }
  }
}

fn add_evidence(edit elements: [Evidence], readback: Readback) {
  require elements.size == readback.read.size

  for index, read in readback.read {
    if readback.commanded[index] is some(code) { elements[index].add(code, read) }
  }
}

pub fn Tally.has_read(self, element: Size) -> Bool {
  claim result == @readbacks.any(frame => frame.carries(element))

  element < @frames.size and @frames[element] > 0
}

fn Tally.verdict(self, element: Size, bit: Bit) -> Stuck? {
  claim if result is some(found) { found.is_true_of(@readbacks, element, bit) }

  claim every value: Bool {
    if stuck.is_stuck_at(@readbacks, element, bit, value) {
      result is some(found) and found.at_one == value
    }
  }

  if element >= @frames.size or @wrong[element][bit] == 0 { return none }
  if codes.is_set(@seen_one[element] & @seen_zero[element], bit) { return none }
  Stuck {
    at_one: codes.is_set(@seen_one[element], bit),
    showing: @wrong[element][bit],
    frames: @frames[element],
  }
}

// Whether these are all the bits that the rule names, each with its true numbers, and no others.
pub spec fn are_stuck_bits(findings: [Finding], readbacks: [Readback]) -> Bool {
  (every finding in findings {
    finding.stuck.is_true_of(readbacks, finding.element, finding.bit)
  })
    and every element: Size, bit: Bit, value: Bool {
      if stuck.is_stuck_at(readbacks, element, bit, value) {
        any finding in findings {
          finding.element == element and finding.bit == bit and finding.stuck.at_one == value
        }
      }
    }
}

pub spec fn is_named(findings: [Finding], element: Size, bit: Bit) -> Bool {
  any finding in findings { finding.element == element and finding.bit == bit }
}

spec fn Tally.is_missing(self, findings: [Finding], element: Size, bit: Bit) -> Bool {
  @verdict(element, bit) is some(stuck) and not findings.has(Finding { element, bit, stuck })
}

spec fn Finding.is_before(self, element: Int, bit: Int) -> Bool {
  @element < element or (@element == element and @bit < bit)
}

pub fn Tally.findings(self) -> List<Finding> {
  claim every finding in result { @verdict(finding.element, finding.bit) == finding.stuck }
  claim every element: Size, bit: Bit { not @is_missing(result, element, bit) }
  claim are_stuck_bits(result, @readbacks)
  claim every element: Size, bit: Bit {
    is_named(result, element, bit)
      == (stuck.is_stuck_at(@readbacks, element, bit, false)
        or stuck.is_stuck_at(@readbacks, element, bit, true))
  }

  // They're in order of element, and then of bit, so no bit is listed twice.
  claim every j in 0..result.size, i in 0..j {
    result[i].is_before(result[j].element, result[j].bit)
  }

  claim terminates

  var findings = List<Finding>()
  for element in 0..@frames.size {
    for bit in 0..code_bits {
      invariant every earlier: Size, other: Bit {
        if earlier < element or (earlier == element and other < bit) {
          not @is_missing(findings, earlier, other)
        }
      }

      if @verdict(element, bit) is some(stuck) { findings.push(Finding { element, bit, stuck }) }
    }
  }

  findings
}

// `tolerance` is the most frames that a bit can be wrong in and still be tolerated.
pub fn Tally.diagnose(self, tolerance: u16) -> Diagnosis {
  var faulty = List<Faulty>(), tolerated = List<Tolerated>()
  for element, own in @evidence {
    for bit, wrong in @wrong[element] {
      if wrong == 0 or @verdict(element, bit) is not none { continue }
      if wrong <= tolerance and own.could_be_noise(bit) {
        tolerated.push(Tolerated { element, bit })
      } else {
        cause = own.cause(bit)
        faulty.push(Faulty { element, bit, cause, wrong, compared: own.frame_count })
      }
    }
  }

  Diagnosis { faulty, tolerated }
}

fn Tally.is_untested(self, element: Size, bit: Bit) -> Bool {
  claim result == stuck.is_untested(@readbacks, element, bit)

  @has_read(element)
    and not codes.is_set(@seen_one[element] & @seen_zero[element], bit)
    and @verdict(element, bit) is none
}

pub spec fn is_listed(untested: [Untested], element: Size, bit: Bit) -> Bool {
  any entry in untested { entry.bit == bit and entry.elements.has(element) }
}

// Returns each bit that's untested in any of these elements.
pub fn Tally.untested_among(self, candidates: [Size]) -> List<Untested> {
  claim every element: Size, bit: Bit {
    is_listed(result, element, bit)
      == (candidates.has(element) and stuck.is_untested(@readbacks, element, bit))
  }

  claim every entry in result { not entry.elements.is_empty() }
  claim every j in 0..result.size, i in 0..j { result[i].bit < result[j].bit }
  claim terminates

  var untested = List<Untested>()
  for bit in 0..code_bits {
    invariant every element: Size, other: Bit {
      is_listed(untested, element, other)
        == (other < bit and candidates.has(element) and @is_untested(element, other))
    }

    elements = candidates.filter(element => @is_untested(element, bit))
    if not elements.is_empty() { untested.push(Untested { bit, elements }) }
  }

  untested
}

// Ties the tally to the plain rule. The command makes the same calls, but adds each frame as it
// arrives and doesn't keep it.
pub fn tally_bit(readbacks: [Readback], element: Size, bit: Bit) -> Stuck? {
  claim same as stuck.check_bit

  var tally = Tally.new()
  for at, readback in readbacks {
    invariant tally.frames_of(element) == stuck.check_bit.after(at).frames
    invariant tally.has_seen(element, bit, true) == (stuck.check_bit.after(at).ones > 0)
    invariant tally.has_seen(element, bit, false)
      == (stuck.check_bit.after(at).ones < stuck.check_bit.after(at).frames)
    invariant tally.wrong_of(element, bit) == stuck.check_bit.after(at).wrong
    invariant 0 <= stuck.check_bit.after(at).ones <= stuck.check_bit.after(at).frames

    // No element's counts can overflow.
    invariant every other: Size { tally.frames_of(other) <= at }
    invariant every other: Size, other_bit: Bit { tally.wrong_of(other, other_bit) <= at }

    prove every other, count in tally.frames { count == tally.frames_of(other) and count <= at }
    prove every other, counts in tally.wrong {
      every b: Bit { counts[b] == tally.wrong_of(other, b) and counts[b] <= at }
    }

    tally.add(readback)
  }

  tally.verdict(element, bit)
}
