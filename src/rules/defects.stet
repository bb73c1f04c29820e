// What can really be wrong with a bit, and what it then reads. The claims that no such bit passes
// are worded in these terms, and not in those of the rules that find it.
import ../codes { Bit, Code }
import ../command_log { CommandLog }
import ../readback { Compared, Readback, compared_frames, compared_frames_were_wrong, wrong_count }
import ./causes
import ./coverage
import ./faults

part proofs/defects

pub spec type Defect = stuck_at(Bool) | inverted | follows(Bit) | and_with(Bit) | or_with(Bit)

pub spec fn Defect.reading(self, command: Code, bit: Bit) -> Bool {
  match self {
    :stuck_at(value) => value
    :inverted => not codes.is_set(command, bit)
    :follows(other) => codes.is_set(command, other)
    :and_with(other) => codes.is_set(command, bit) and codes.is_set(command, other)
    :or_with(other) => codes.is_set(command, bit) or codes.is_set(command, other)
  }
}

// Whether the bit would read wrong at some step after the warm-up, were no frame lost.
pub spec fn Defect.would_show(self, log: CommandLog, warm_up: u16, element: u16, bit: Bit) -> Bool {
  any step: u16 {
    step >= warm_up
      and log.command(step, element) is some(command)
      and @reading(command, bit) != codes.is_set(command, bit)
  }
}

// Whether a bit with this defect gives these frames, over a link that loses frames but alters none.
pub spec fn Defect.gives(self, frames: [Compared], bit: Bit) -> Bool {
  frames.all(frame => frame.got(bit) == @reading(frame.commanded, bit))
}

// Whether a bit that's stuck at `value` gives these frames, over a link that alters at most one of
// its readings for every two frames that would show it.
pub spec fn is_stuck_behind_noise(frames: [Compared], bit: Bit, value: Bool) -> Bool {
  showing = frames.count(frame => frame.asked(bit) != value)
  altered = frames.count(frame => frame.got(bit) != value)
  showing > 0 and 2 * altered <= showing
}
