// All that a check has found, and the exit code that follows from it.
import ./diagnosis { Diagnosis, diagnose }
import ./gaps { Gaps }
import ./rules/faults
import ./rules/outcome
import ./rules/stuck
import ./stuck_bits { StuckBit }
import ./survey { Survey }

pub data Findings { gaps: Gaps, stuck_bits: List<StuckBit>, diagnosis: Diagnosis }

pub fn Findings.exit_code(self) -> u8 {
  if not @stuck_bits.is_empty() or not @diagnosis.faulty.is_empty() { return 1 }
  if @gaps.is_empty() { 0 } else { 3 }
}

pub fn judge(survey: Survey, tolerance: u16) -> Findings {
  spec readbacks = survey.tally.readbacks
  claim result.gaps == gaps.find(survey.tally, survey.log, survey.warm_up)
  claim result.stuck_bits == stuck_bits.find(survey.tally)
  claim result.diagnosis == diagnose(survey.tally, tolerance)
  claim if outcome.has_command(readbacks) {
    result.exit_code() == outcome.exit_code(survey.log, survey.warm_up, readbacks, tolerance)
  }

  found = Findings {
    gaps: gaps.find(survey.tally, survey.log, survey.warm_up),
    stuck_bits: stuck_bits.find(survey.tally),
    diagnosis: diagnose(survey.tally, tolerance),
  }

  prove if found.stuck_bits.first() is some(first) {
    stuck.is_stuck(readbacks, first.element, first.bit)
  }

  prove if found.diagnosis.faulty.first() is some(first) {
    faults.is_faulty(readbacks, first.element, first.bit, tolerance)
  }

  found
}
