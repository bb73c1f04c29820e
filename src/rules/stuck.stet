// The rule for naming a stuck bit, in its plain form, which checks one bit of each frame.
import ../codes { Bit }
import ../readback { Readback }

part proofs/stuck

// `showing` counts the frames whose command asked for the other value, and `frames` counts all that
// carry the element after the warm-up.
pub data Stuck { at_one: Bool, showing: Int, frames: Int }

// The rule, in the words of SPEC.md. It says "every frame", so warm-up frames count here.
pub spec fn is_stuck_at(readbacks: [Readback], element: Int, bit: Bit, value: Bool) -> Bool {
  readbacks.all(frame => not frame.carries(element) or frame.reads(element, bit, value))
    and readbacks.any(frame => frame.asked_for(element, bit, not value))
}

pub spec fn is_stuck(readbacks: [Readback], element: Int, bit: Bit) -> Bool {
  is_stuck_at(readbacks, element, bit, false) or is_stuck_at(readbacks, element, bit, true)
}

// Whether the bit is stuck that way, in just those numbers of frames.
pub spec fn Stuck.is_true_of(self, readbacks: [Readback], element: Int, bit: Bit) -> Bool {
  is_stuck_at(readbacks, element, bit, @at_one)
    and @frames == readbacks.count(frame => frame.carries_later(element))
    and @showing == readbacks.count(frame => frame.asked_for(element, bit, not @at_one))
}

pub fn check_bit(readbacks: [Readback], element: Size, bit: Bit) -> Stuck? {
  claim every value: Bool {
    (result is some(stuck) and stuck.at_one == value) == is_stuck_at(readbacks, element, bit, value)
  }

  claim if result is some(stuck) {
    stuck.frames == readbacks.count(frame => frame.carries_later(element))
      and stuck.showing == readbacks.count(frame => frame.asked_for(element, bit, not stuck.at_one))
  }

  // Nobody is sent to repair an element that always read what it was commanded.
  claim if result is not none {
    readbacks.any(
      frame => frame.carries(element)
        and frame.commanded[element - frame.first_element] is some(code)
        and code != frame.read[element - frame.first_element]
    )
  }

  var frames = 0, later_frames = 0, ones = 0, wrong = 0
  for at, readback in readbacks {
    invariant 0 <= ones <= frames and 0 <= wrong
    invariant frames == readbacks[..at].count(frame => frame.carries(element))
    invariant later_frames == readbacks[..at].count(frame => frame.carries_later(element))
    invariant (ones == frames)
      == readbacks[..at].all(frame => not frame.carries(element) or frame.reads(element, bit, true))
    invariant (ones == 0) == readbacks[..at].all(
      frame => not frame.carries(element) or frame.reads(element, bit, false)
    )
    invariant if ones == frames {
      wrong == readbacks[..at].count(frame => frame.asked_for(element, bit, false))
    }

    invariant if ones == 0 {
      wrong == readbacks[..at].count(frame => frame.asked_for(element, bit, true))
    }

    if not readback.carries(element) { continue }
    index = element - readback.first_element
    is_one = codes.is_set(readback.read[index], bit)
    frames += 1
    if not readback.is_warm_up { later_frames += 1 }
    if is_one { ones += 1 }
    if readback.commanded[index] is some(code) and codes.is_set(code, bit) != is_one { wrong += 1 }
  }

  if wrong == 0 or 0 < ones < frames { return none }
  Stuck { at_one: ones == frames, showing: wrong, frames: later_frames }
}
