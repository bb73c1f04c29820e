// The lines that the command prints.
import printf
import ./codes
import ./survey { FrameCounts, ReadingCounts }
import ./tally { Finding }

pub fn finding_line(finding: Finding) -> Text {
  Finding { element, bit, stuck } = finding
  evidence = "frames that show it: {stuck.showing} of {stuck.frames}"
  "element {element}: {codes.bit_name(bit)} is stuck at {Int(stuck.at_one)} ({evidence})"
}

pub fn capture_line(name: Str, counts: FrameCounts) -> Text {
  FrameCounts { decoded, bad_check, malformed, cut_short } = counts
  dropped = "{bad_check} with a bad check byte, {malformed} malformed, {cut_short} cut short"
  "frames in {printf.replace_control_chars(name)}: {decoded} decoded, {dropped}"
}

pub fn readings_line(counts: ReadingCounts) -> Text {
  ReadingCounts { matching, differing, not_commanded } = counts
  "readings: {matching} as commanded, {differing} different, {not_commanded} with no command"
}
