// Lists what the captures left unchecked in the elements that the log commands.
import ./codes { Bit, Code, code_bits }
import ./command_log { CommandLog }
import ./readback { compared_frames }
import ./rules/coverage
import ./stuck_bits
import ./tally { Tally }

// The elements in which this bit hasn't read both ways in compared frames, and isn't named stuck.
pub data Untested { bit: Bit, elements: List<Size> }

// None of this shows a stuck bit, so it would otherwise pass for healthy.
pub data Gaps { unread: List<Size>, could_hide_short: List<Size>, untested: List<Untested> }

pub fn Gaps.is_empty(self) -> Bool {
  @unread.is_empty() and @could_hide_short.is_empty() and @untested.is_empty()
}

// Whether the element was read back, but not in frames that make up for one with this command.
fn lacks_frames_for(tally: Tally, element: Size, command: Code) -> Bool {
  claim result
    == (tally.has_read(element)
      and not coverage.make_up_for(compared_frames(tally.readbacks, element), command))

  tally.has_read(element) and not tally.evidence[element].makes_up_for(command)
}

fn is_untested(tally: Tally, element: Size, bit: Bit) -> Bool {
  claim result == coverage.is_untested(tally.readbacks, element, bit)

  proof coverage.compared_frames_read_both(tally.readbacks, element, bit)
  tally.has_read(element)
    and not tally.evidence[element].has_read_both(bit)
    and stuck_bits.verdict(tally, element, bit) is none
}

spec fn is_listed(untested: [Untested], element: Size, bit: Bit) -> Bool {
  any entry in untested { entry.bit == bit and entry.elements.has(element) }
}

// Returns each bit that's untested in any of these elements.
fn untested_among(tally: Tally, candidates: [Size]) -> List<Untested> {
  claim every element: Size, bit: Bit {
    is_listed(result, element, bit)
      == (candidates.has(element) and coverage.is_untested(tally.readbacks, element, bit))
  }

  claim every entry in result { not entry.elements.is_empty() }
  claim every j in 0..result.size, i in 0..j { result[i].bit < result[j].bit }
  claim terminates

  var untested = List<Untested>()
  for bit in 0..code_bits {
    invariant every element: Size, other: Bit {
      is_listed(untested, element, other)
        == (other < bit and candidates.has(element) and is_untested(tally, element, other))
    }

    elements = candidates.filter(element => is_untested(tally, element, bit))
    if not elements.is_empty() { untested.push(Untested { bit, elements }) }
  }

  untested
}

pub fn find(tally: Tally, log: CommandLog, warm_up: u16) -> Gaps {
  claim every element: Size {
    result.unread.has(element)
      == (log.is_commanded(element)
        and not tally.readbacks.any(frame => frame.carries_later(element)))
  }

  claim every j in 0..result.unread.size, i in 0..j { result.unread[i] < result.unread[j] }

  claim every element: Size {
    result.could_hide_short.has(element)
      == (coverage.could_hide_short(log, warm_up, tally.readbacks, element)
        and not result.unread.has(element))
  }

  claim every j in 0..result.could_hide_short.size, i in 0..j {
    result.could_hide_short[i] < result.could_hide_short[j]
  }

  claim every element: Size, bit: Bit {
    is_listed(result.untested, element, bit)
      == (log.is_commanded(element) and coverage.is_untested(tally.readbacks, element, bit))
  }

  // Each bit is listed at most once, in order, and never with no elements.
  claim every j in 0..result.untested.size, i in 0..j {
    result.untested[i].bit < result.untested[j].bit
  }

  claim every entry in result.untested { not entry.elements.is_empty() }

  // No bit of a commanded element that was read back goes unaccounted for, or is put down twice.
  claim every element: Size, bit: Bit {
    if log.is_commanded(element) and tally.readbacks.any(frame => frame.carries_later(element)) {
      Int(coverage.has_read_both(tally.readbacks, element, bit))
          + Int(stuck_bits.is_named(stuck_bits.find(tally), element, bit))
          + Int(is_listed(result.untested, element, bit))
        == 1
    }
  }

  // With no stuck bit, there's nothing to list just when every bit has read both ways, and no short
  // could be hidden.
  claim if stuck_bits.find(tally).is_empty() {
    result.is_empty() == coverage.is_fully_tested(log, warm_up, tally.readbacks)
  }

  claim terminates

  commanded = log.elements()
  gaps = Gaps {
    unread: commanded.filter(element => not tally.has_read(element)),
    could_hide_short: log.elements_where((step, element, command) => {
      step >= warm_up and lacks_frames_for(tally, element, command)
    }),
    untested: untested_among(tally, commanded),
  }

  prove if gaps.unread.first() is some(element) {
    log.is_commanded(element) and not coverage.has_read_both(tally.readbacks, element, 0)
  }

  prove if gaps.could_hide_short.first() is some(element) {
    log.is_commanded(element) and coverage.could_hide_short(log, warm_up, tally.readbacks, element)
  }

  prove every element: Size {
    if log.is_commanded(element) and gaps.is_empty() {
      tally.has_read(element)
        and not coverage.could_hide_short(log, warm_up, tally.readbacks, element)
    }
  }

  prove every element: Size, bit: Bit {
    if log.is_commanded(element) and gaps.is_empty() and stuck_bits.find(tally).is_empty() {
      coverage.has_read_both(tally.readbacks, element, bit)
    }
  }

  prove if gaps.untested.first() is some(entry) and entry.elements.first() is some(element) {
    is_listed(gaps.untested, element, entry.bit)
      and log.is_commanded(element)
      and not coverage.has_read_both(tally.readbacks, element, entry.bit)
  }

  gaps
}
