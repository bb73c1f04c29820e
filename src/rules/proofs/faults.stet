part of faults

import ../../readback { compared_in }

// A bit that was ever wrong is stuck, faulty or tolerated, and never two of those.
pub proof fn is_stuck_faulty_or_tolerated(
  readbacks: [Readback],
  element: Int,
  bit: Bit,
  tolerance: Int,
) {
  claim Int(stuck.is_stuck(readbacks, element, bit))
      + Int(is_faulty(readbacks, element, bit, tolerance))
      + Int(is_tolerated(readbacks, element, bit, tolerance))
    == Int(readbacks.any(frame => frame.is_wrong(element, bit)))

  compared_frames_were_read(readbacks, element, bit, false)
  compared_frames_were_read(readbacks, element, bit, true)
}

// If none of an element's bits is stuck or faulty, all that it got wrong is within the tolerance.
pub proof fn is_all_noise(readbacks: [Readback], element: Int, tolerance: u16) {
  claim wrong_total(readbacks, element) <= tolerance or any bit: Bit {
    stuck.is_stuck(readbacks, element, bit) or is_faulty(readbacks, element, bit, tolerance)
  }

  if every bit: Bit {
    wrong_count(readbacks, element, bit) == 0 or is_tolerated(readbacks, element, bit, tolerance)
  } {
    prove noise_total(readbacks, element, tolerance) == wrong_total(readbacks, element)
  }
}

proof fn compared_frames_were_read(readbacks: [Readback], element: Int, bit: Bit, value: Bool) {
  claim if is_mostly_right(compared_frames(readbacks, element), bit, value) {
    readbacks.any(frame => frame.reads(element, bit, value))
  }
}

spec fn asked_count(readbacks: [Readback], element: Int, bit: Bit, value: Bool) -> Int {
  readbacks.count(frame => frame.asked_for(element, bit, value))
}

spec fn wrong_count_at(readbacks: [Readback], element: Int, bit: Bit, value: Bool) -> Int {
  readbacks.count(frame => frame.is_wrong_at(element, bit, value))
}

pub proof fn compared_frames_add_up(readbacks: [Readback], element: Int, bit: Bit, value: Bool) {
  frames = compared_frames(readbacks, element)
  asked = asked_count(readbacks, element, bit, value)
  wrong = wrong_count_at(readbacks, element, bit, value)
  claim frames.count(frame => frame.asked(bit) == value) == asked
  claim frames.count(frame => frame.asked(bit) == value and frame.is_wrong(bit)) == wrong
  claim 0 <= wrong <= asked
  claim is_mostly_right(frames, bit, value) == (asked - wrong > wrong)

  counts_agree(readbacks, element, bit, value)
  right_and_wrong_add_up(frames, bit, value)
}

// The prover finds this induction by itself, but only after a long search.
proof fn counts_agree(readbacks: [Readback], element: Int, bit: Bit, value: Bool) {
  decreases readbacks.size

  frames = compared_frames(readbacks, element)
  claim frames.count(frame => frame.asked(bit) == value)
    == asked_count(readbacks, element, bit, value)
  claim frames.count(frame => frame.asked(bit) == value and frame.is_wrong(bit))
    == wrong_count_at(readbacks, element, bit, value)

  if readbacks.last() is some(last) {
    (earlier, added) = (readbacks[..readbacks.size - 1], compared_in(last, element))
    counts_agree(earlier, element, bit, value)
    prove frames == compared_frames(earlier, element) + added
    prove added.count(frame => frame.asked(bit) == value and frame.is_wrong(bit))
      == Int(last.is_wrong_at(element, bit, value))
  }
}

proof fn right_and_wrong_add_up(frames: [Compared], bit: Bit, value: Bool) {
  claim frames.count(frame => frame.asked(bit) == value and not frame.is_wrong(bit))
      + frames.count(frame => frame.asked(bit) == value and frame.is_wrong(bit))
    == frames.count(frame => frame.asked(bit) == value)
}

// The counts for 0 are what's left of the totals once those for 1 are taken away.
pub proof fn values_add_up(readbacks: [Readback], element: Int, bit: Bit) {
  claim asked_count(readbacks, element, bit, false) + asked_count(readbacks, element, bit, true)
    == compared_frames(readbacks, element).size
  claim wrong_count_at(readbacks, element, bit, false)
      + wrong_count_at(readbacks, element, bit, true)
    == wrong_count(readbacks, element, bit)

  compared_frames_add_up(readbacks, element, bit, false)
  compared_frames_add_up(readbacks, element, bit, true)
}
