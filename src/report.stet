// The lines that the command prints.
import printf
import ./codes
import ./diagnosis { Faulty, Tolerated }
import ./gaps { Untested }
import ./rules/causes { Cause, WiringFault }
import ./stuck_bits { StuckBit }
import ./survey { FrameCounts, ReadingCounts }

pub fn stuck_lines(named: [StuckBit]) -> List<Text> {
  claim result.size == named.size + 1
  claim every index, entry in named { result[index + 1] == stuck_line(entry) }

  ["stuck bits: {named.size}"] + named.map(stuck_line)
}

fn stuck_line(entry: StuckBit) -> Text {
  StuckBit { element, bit, stuck } = entry
  evidence = "frames that show it: {stuck.showing} of {stuck.frames}"
  "element {element}: {codes.bit_name(bit)} is stuck at {Int(stuck.at_one)} ({evidence})"
}

pub fn faulty_count_line(faulty: [Faulty]) -> Text { "faulty bits: {faulty.size}" }

pub fn faulty_line(faulty: Faulty) -> Text {
  Faulty { element, bit, cause, wrong, compared } = faulty
  evidence = "wrong in {wrong} of {compared} compared frames"
  "element {element}: {codes.bit_name(bit)} {cause_text(cause)} ({evidence})"
}

fn cause_text(cause: Cause) -> Text {
  match cause {
    :wiring(fitting) => fitting.map(wiring_fault_text).join(" or ")
    :many_wiring_faults(count) => "fits {count} wiring faults"
    :sometimes_sticks(at_one) => "sometimes sticks at {Int(at_one)}"
    :erratic => "is erratic"
  }
}

fn wiring_fault_text(fault: WiringFault) -> Text {
  match fault {
    :inverted => "is inverted"
    :follows(other) => "follows {codes.bit_name(other)}"
    :shorted_to(other) => "is shorted to {codes.bit_name(other)}"
  }
}

pub fn tolerated_line(tolerated: [Tolerated]) -> Text {
  var elements = tolerated.map(entry => entry.element)
  elements.dedup()
  "tolerated bits: {tolerated.size}, in elements: {element_list(elements)}"
}

pub fn capture_line(name: Str, counts: FrameCounts) -> Text {
  FrameCounts { decoded, bad_check, malformed, cut_short } = counts
  dropped = "{bad_check} with a bad check byte, {malformed} malformed, {cut_short} cut short"
  "frames in {printf.replace_control_chars(name)}: {decoded} decoded, {dropped}"
}

pub fn readings_line(counts: ReadingCounts, has_warm_up: Bool) -> Text {
  ReadingCounts { matching, differing, not_commanded, in_warm_up } = counts
  later = "{matching} as commanded, {differing} different, {not_commanded} with no command"
  if has_warm_up { "readings: {later}, {in_warm_up} in the warm-up" } else { "readings: {later}" }
}

pub fn unread_line(elements: [Size]) -> Text {
  "elements commanded but never read back: {element_list(elements)}"
}

pub fn hidden_short_line(elements: [Size]) -> Text {
  "lost frames could hide a short in elements: {element_list(elements)}"
}

pub fn untested_lines(untested: [Untested]) -> List<Text> {
  claim result.size == untested.size
  claim every index, entry in untested { result[index] == untested_line(entry) }

  untested.map(untested_line)
}

fn untested_line(untested: Untested) -> Text {
  "{codes.bit_name(untested.bit)} is untested in elements: {element_list(untested.elements)}"
}

// The elements have to be in order. Neighbors are joined, as in "4-7, 12".
fn element_list(elements: [Size]) -> Text {
  runs_of(elements)
    .map(((first, last)) => if first == last { "{first}" } else { "{first}-{last}" })
    .join(", ")
}

// Returns the first and last element of each run of neighbors.
fn runs_of(elements: [Size]) -> List<(Size, Size)> {
  claim every element: Size {
    elements.has(element) == result.any(run => run.0 <= element <= run.1)
  }

  var runs = List<(Size, Size)>()
  for element in elements {
    invariant every run in runs { run.0 <= run.1 }

    if edit runs.last() is some(run) and run.1 + 1 == element {
      run.1 = element
    } else {
      runs.push((element, element))
    }
  }

  runs
}

expect unread_line([0, 4, 5, 6, 8, 9]) == "elements commanded but never read back: 0, 4-6, 8-9"

expect untested_line(Untested { bit: 2, elements: [4, 5, 6, 7, 12] })
  == "phase bit 2 is untested in elements: 4-7, 12"
