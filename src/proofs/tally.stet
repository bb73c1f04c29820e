part of tally

import ../rules/stuck { Stuck }
import ../stuck_bits

// Ties the tally to the plain rule. The command makes the same calls, but adds each frame as it
// arrives and doesn't keep it.
pub fn tally_bit(readbacks: [Readback], element: Size, bit: Bit) -> Stuck? {
  claim same as stuck.check_bit

  var tally = Tally.new()
  for at, readback in readbacks {
    invariant tally.readbacks == readbacks[..at]
    invariant tally.frames_of(element) == stuck.check_bit.after(at).later_frames
    invariant tally.has_seen(element, bit, true) == (stuck.check_bit.after(at).ones > 0)
    invariant tally.has_seen(element, bit, false)
      == (stuck.check_bit.after(at).ones < stuck.check_bit.after(at).frames)
    invariant tally.wrong_of(element, bit) == stuck.check_bit.after(at).wrong
    invariant 0 <= stuck.check_bit.after(at).ones <= stuck.check_bit.after(at).frames

    // No element's counts can overflow.
    invariant every other: Size { tally.frames_of(other) <= at }
    invariant every other: Size, other_bit: Bit { tally.wrong_of(other, other_bit) <= at }
    invariant every other: Size { tally.compared_of(other) <= at }
    invariant every other: Size, b: Bit { tally.asked_one_of(other, b) <= at }
    invariant every other: Size, b: Bit { tally.wrong_at_one_of(other, b) <= at }

    prove every other, count in tally.frames { count == tally.frames_of(other) and count <= at }
    prove every other, count in tally.compared { count == tally.compared_of(other) and count <= at }
    prove every other, counts in tally.wrong {
      every b: Bit { counts[b] == tally.wrong_of(other, b) and counts[b] <= at }
    }

    prove every other, counts in tally.asked_one {
      every b: Bit {
        counts[b] == tally.asked_one_of(other, b) and counts[b] <= at
      }
    }

    prove every other, counts in tally.wrong_at_one {
      every b: Bit {
        counts[b] == tally.wrong_at_one_of(other, b) and counts[b] <= at
      }
    }

    tally.add(readback)
  }

  prove tally.readbacks == readbacks
  stuck_bits.verdict(tally, element, bit)
}
