part of coverage

// A bit that a later frame carries has read both ways, is stuck or is untested, and never two of
// those.
pub proof fn is_tested_stuck_or_untested(readbacks: [Readback], element: Int, bit: Bit) {
  claim Int(has_read_both(readbacks, element, bit))
      + Int(stuck.is_stuck(readbacks, element, bit))
      + Int(is_untested(readbacks, element, bit))
    == Int(readbacks.any(frame => frame.carries_later(element)))
}

pub proof fn compared_frames_read_both(readbacks: [Readback], element: Int, bit: Bit) {
  claim has_read_both(readbacks, element, bit)
    == (compared_frames(readbacks, element).any(frame => frame.got(bit))
      and compared_frames(readbacks, element).any(frame => not frame.got(bit)))
}
