// What the tests of the whole command share.
import server/scenarios { CommandResult, run_command, write_file }
import ../codes { Code }
import ../controller

pub const nothing_dropped = "0 with a bad check byte, 0 malformed, 0 cut short"

pub fn plain_bit_name(bit: Int) -> Text {
  if bit < 6 { "phase bit {bit}" } else { "attenuator bit {bit - 6}" }
}

// The lines for a list of elements in which no bit was tested, without the last line's ending.
pub fn all_untested(elements: Str) -> Text {
  List.filled_by(11, bit => "{plain_bit_name(bit)} is untested in elements: {elements}").join("\n")
}

// Runs the command on one log and one capture. It has to be called inside `with_tool`.
pub fn check(log: Str, capture: [u8], options: Str = "") -> CommandResult {
  write_file("log", log)
  write_file("cap", capture)
  run_command("{options} log cap")
}

// This has no ending.
pub fn log_line(step: Int, element: Int, code: Code) -> Text {
  setting = controller.setting_of(code)
  "{step} {element} {setting.phase} {setting.attenuator}"
}

// Commands each of the elements to the same codes, which are given by step.
pub fn log_of(elements: [Int], steps: [Code]) -> Text {
  var log = ""
  for step, code in steps {
    for element in elements { log.add("{log_line(step, element, code)}\n") }
  }

  log
}
