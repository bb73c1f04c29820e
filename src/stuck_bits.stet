// Names the stuck bits from the tally's masks and counts.
import ./codes { Bit, code_bits }
import ./readback { Readback }
import ./rules/stuck { Stuck }
import ./tally { Tally }

pub data StuckBit { element: Size, bit: Bit, stuck: Stuck }

// Returns none if the bit isn't stuck.
pub fn verdict(tally: Tally, element: Size, bit: Bit) -> Stuck? {
  claim if result is some(found) { found.is_true_of(tally.readbacks, element, bit) }

  claim every value: Bool {
    if stuck.is_stuck_at(tally.readbacks, element, bit, value) {
      result is some(found) and found.at_one == value
    }
  }

  // These steps keep the proof quick.
  spec frames = tally.readbacks
  prove tally.has_seen(element, bit, true) == frames.any(frame => frame.reads(element, bit, true))
  prove tally.has_seen(element, bit, false) == frames.any(frame => frame.reads(element, bit, false))
  prove (tally.wrong_of(element, bit) > 0) == frames.any(frame => frame.is_wrong(element, bit))

  showing = tally.wrong_of(element, bit)
  if showing == 0 { return none }

  // A stuck bit reads the same in every frame, even in the warm-up.
  at_one = tally.has_seen(element, bit, true)
  if at_one and tally.has_seen(element, bit, false) { return none }
  proof stuck.is_stuck_if_unmoved(tally.readbacks, element, bit, at_one)
  Stuck { at_one, showing, frames: tally.frames_of(element) }
}

// Whether these are all the bits that the rule names, each with its true numbers, and no others.
spec fn are_stuck_bits(named: [StuckBit], readbacks: [Readback]) -> Bool {
  (every entry in named { entry.stuck.is_true_of(readbacks, entry.element, entry.bit) })
    and every element: Size, bit: Bit, value: Bool {
      if stuck.is_stuck_at(readbacks, element, bit, value) {
        any entry in named {
          entry.element == element and entry.bit == bit and entry.stuck.at_one == value
        }
      }
    }
}

pub spec fn is_named(named: [StuckBit], element: Size, bit: Bit) -> Bool {
  any entry in named { entry.element == element and entry.bit == bit }
}

spec fn is_missing(tally: Tally, named: [StuckBit], element: Size, bit: Bit) -> Bool {
  verdict(tally, element, bit) is some(stuck) and not named.has(StuckBit { element, bit, stuck })
}

pub fn find(tally: Tally) -> List<StuckBit> {
  claim every entry in result { verdict(tally, entry.element, entry.bit) == entry.stuck }
  claim every element: Size, bit: Bit { not is_missing(tally, result, element, bit) }
  claim are_stuck_bits(result, tally.readbacks)
  claim every element: Size, bit: Bit {
    is_named(result, element, bit) == stuck.is_stuck(tally.readbacks, element, bit)
  }

  // They're in order of element, and then of bit, so no bit is listed twice.
  claim every j in 0..result.size, i in 0..j {
    (result[i].element, result[i].bit) < (result[j].element, result[j].bit)
  }

  claim terminates

  var named = List<StuckBit>()
  for element in 0..tally.size() {
    for bit in 0..code_bits {
      invariant every earlier: Size, other: Bit {
        if (earlier, other) < (element, bit) { not is_missing(tally, named, earlier, other) }
      }

      if verdict(tally, element, bit) is some(stuck) {
        named.push(StuckBit { element, bit, stuck })
      }
    }
  }

  named
}
