// Sorts the bits that have been wrong but aren't stuck into the faulty and the tolerated.
import ./codes { Bit, code_bits }
import ./readback { Readback, compared_frames, wrong_count }
import ./rules/causes { Cause }
import ./rules/faults
import ./stuck_bits
import ./tally { Tally }

// `wrong` counts those of the element's `compared` frames in which the bit differed from its
// command.
pub data Faulty { element: Size, bit: Bit, cause: Cause, wrong: Int, compared: Int }

pub data Tolerated { element: Size, bit: Bit }

// The bits that have been wrong but aren't stuck, in order of element and then of bit.
pub data Diagnosis { faulty: List<Faulty>, tolerated: List<Tolerated> }

fn could_be_noise(tally: Tally, element: Size, bit: Bit, tolerance: u16) -> Bool {
  claim result == faults.could_be_noise(tally.readbacks, element, bit, tolerance)

  0 < tally.wrong_of(element, bit) <= tolerance
    and tally.evidence[element].fits_none(bit)
    and tally.is_mostly_right(element, bit)
}

fn noise_total(tally: Tally, element: Size, tolerance: u16) -> Int {
  claim result == faults.noise_total(tally.readbacks, element, tolerance)

  var total = 0
  for bit in 0..code_bits {
    invariant total
      == range_list(0, bit).sum(done => faults.noise_in(tally.readbacks, element, done, tolerance))
    invariant 0 <= total <= bit * 65_535

    if could_be_noise(tally, element, bit, tolerance) { total += tally.wrong_of(element, bit) }
  }

  total
}

fn is_tolerated(tally: Tally, element: Size, bit: Bit, tolerance: u16) -> Bool {
  claim result == faults.is_tolerated(tally.readbacks, element, bit, tolerance)

  could_be_noise(tally, element, bit, tolerance)
    and noise_total(tally, element, tolerance) <= tolerance
}

pub spec fn Faulty.is_true_of(self, readbacks: [Readback]) -> Bool {
  @cause.is_true_of(compared_frames(readbacks, @element), @bit)
    and @wrong == wrong_count(readbacks, @element, @bit)
    and @compared == compared_frames(readbacks, @element).size
}

fn fault(tally: Tally, element: Size, bit: Bit, tolerance: u16) -> Faulty? {
  claim (result is not none) == faults.is_faulty(tally.readbacks, element, bit, tolerance)
  claim if result is some(found) {
    found.element == element and found.bit == bit and found.is_true_of(tally.readbacks)
  }

  if tally.wrong_of(element, bit) == 0 { return none }
  if stuck_bits.verdict(tally, element, bit) is not none
      or is_tolerated(tally, element, bit, tolerance) {
    return none
  }

  Faulty {
    element,
    bit,
    cause: tally.evidence[element].cause(bit),
    wrong: tally.wrong_of(element, bit),
    compared: tally.compared_of(element),
  }
}

pub spec fn Diagnosis.lists(self, element: Size, bit: Bit) -> Bool {
  any entry in @faulty { entry.element == element and entry.bit == bit }
}

pub spec fn Diagnosis.tolerates(self, element: Size, bit: Bit) -> Bool {
  any entry in @tolerated { entry.element == element and entry.bit == bit }
}

// Whether `found` has just the faulty and tolerated bits that come before this one.
spec fn has_diagnosed(
  tally: Tally,
  found: Diagnosis,
  tolerance: u16,
  element: Int,
  bit: Int,
) -> Bool {
  (every entry in found.faulty {
    (entry.element, entry.bit) < (element, bit)
      and fault(tally, entry.element, entry.bit, tolerance) == entry
  })
    and (every entry in found.tolerated {
      (entry.element, entry.bit) < (element, bit)
        and is_tolerated(tally, entry.element, entry.bit, tolerance)
    })
    and every earlier: Size, other: Bit {
      if (earlier, other) < (element, bit) {
        (if fault(tally, earlier, other, tolerance) is not none { found.lists(earlier, other) })
          and if is_tolerated(tally, earlier, other, tolerance) { found.tolerates(earlier, other) }
      }
    }
}

// `tolerance` is the most times that an element's tolerated bits can be wrong, added together.
pub fn diagnose(tally: Tally, tolerance: u16) -> Diagnosis {
  claim every element: Size, bit: Bit {
    result.lists(element, bit) == faults.is_faulty(tally.readbacks, element, bit, tolerance)
  }

  claim every element: Size, bit: Bit {
    result.tolerates(element, bit) == faults.is_tolerated(tally.readbacks, element, bit, tolerance)
  }

  claim every entry in result.faulty { entry.is_true_of(tally.readbacks) }

  // Each bit that was ever wrong is put down just once, and no other bit is.
  claim every element: Size, bit: Bit {
    Int(stuck_bits.is_named(stuck_bits.find(tally), element, bit))
        + Int(result.lists(element, bit))
        + Int(result.tolerates(element, bit))
      == Int(tally.readbacks.any(frame => frame.is_wrong(element, bit)))
  } by {
    faults.is_stuck_faulty_or_tolerated(tally.readbacks, element, bit, tolerance)
  }

  // Both lists are in order, so no bit is listed or counted twice.
  claim every j in 0..result.faulty.size, i in 0..j {
    (result.faulty[i].element, result.faulty[i].bit)
      < (result.faulty[j].element, result.faulty[j].bit)
  }

  claim every j in 0..result.tolerated.size, i in 0..j {
    (result.tolerated[i].element, result.tolerated[i].bit)
      < (result.tolerated[j].element, result.tolerated[j].bit)
  }

  claim terminates

  var found = Diagnosis { faulty: [], tolerated: [] }
  for element in 0..tally.size() {
    for bit in 0..code_bits {
      invariant has_diagnosed(tally, found, tolerance, element, bit)

      if fault(tally, element, bit, tolerance) is some(faulty) { found.faulty.push(faulty) }
      if is_tolerated(tally, element, bit, tolerance) {
        found.tolerated.push(Tolerated { element, bit })
      }
    }
  }

  found
}
