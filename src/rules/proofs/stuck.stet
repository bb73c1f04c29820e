part of stuck

// A bit that has been wrong, and never read the other value, is stuck. Its wrong frames show it.
pub proof fn is_stuck_if_unmoved(readbacks: [Readback], element: Int, bit: Bit, value: Bool) {
  require not readbacks.any(frame => frame.reads(element, bit, not value))
  require readbacks.any(frame => frame.is_wrong(element, bit))
  claim is_stuck_at(readbacks, element, bit, value)
  claim readbacks.count(frame => frame.is_wrong(element, bit))
    == readbacks.count(frame => frame.asked_for(element, bit, not value))
}
