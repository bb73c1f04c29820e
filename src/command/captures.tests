// How frames are taken from the captures, and what damage on the link does.
import server/scenarios { CommandResult, run_command, write_file }
import ../controller { code_of, frame_of, ones, walk_from, with_bad_check, zeros }
import ../formats { Format }
import ../main { with_tool }
import ./helpers { all_untested, check, log_of, nothing_dropped }

test "a long frame's spare bits and its uncommanded elements change no verdict" with scenarios {
  format = each(Format.all)
  var capture = List<u8>()
  for step, code in [zeros, ones] {
    var settings = List.filled(125, controller.setting_of(code_of(33, 0)))
    settings[4] = controller.setting_of(code)
    settings[5] = controller.setting_of(code | 4)
    payload = controller.payload(format, u16(step), 0, settings, spare: true)
    capture += controller.frame(format, payload)
  }

  stdout = """
    frames in -: 2 decoded, {nothing_dropped}
    readings: 3 as commanded, 1 different, 246 with no command
    stuck bits: 1
    element 5: phase bit 2 is stuck at 1 (frames that show it: 1 of 2)

    """
  with_tool(() => {
    expect run_command("log -", input: capture) == CommandResult { exit_code: 1, stdout }
  })
}

test "a dropped frame that another capture makes up for exits with 0" with scenarios {
  all_ones = frame_of(1, 4, [ones, ones])
  stdout = """
    frames in cap: 1 decoded, 1 with a bad check byte, 0 malformed, 0 cut short
    frames in -: 1 decoded, {nothing_dropped}
    readings: 4 as commanded, 0 different, 0 with no command
    stuck bits: 0

    """
  with_tool(() => {
    write_file("cap", frame_of(0, 4, [zeros, zeros]) + with_bad_check(all_ones))
    expect run_command("log cap -", input: all_ones) == CommandResult { stdout }
  })
}

test "a frame doesn't run on into the next capture, and nothing compared is an error"
    with scenarios {
  with_tool(() => {
    frame = frame_of(0, 4, [zeros, code_of(1, 0)])
    write_file("a", frame[..5])
    write_file("b", frame[5..] + frame_of(2, 4, [ones, zeros]))
    stdout = """
      frames in a: 0 decoded, 0 with a bad check byte, 0 malformed, 1 cut short
      frames in b: 1 decoded, {nothing_dropped}
      readings: 0 as commanded, 0 different, 2 with no command

      """
    stderr = "stuckbits: nothing was compared, since no decoded reading has a command in the log\n"
    expect run_command("log a b") == CommandResult { exit_code: 2, stdout, stderr }
  })
}

test "a malformed frame and one that's cut short don't fail an array" with scenarios {
  all_ones = frame_of(1, 4, [ones, ones])
  half_a_record = controller.frame(:bytes, [0, 1, 0, 4, 0, 0, 0])
  stdout = """
    frames in a: 1 decoded, 0 with a bad check byte, 1 malformed, 1 cut short
    frames in b: 1 decoded, {nothing_dropped}
    readings: 4 as commanded, 0 different, 0 with no command
    stuck bits: 0

    """
  with_tool(() => {
    write_file("a", concat([frame_of(0, 4, [zeros, zeros]), half_a_record, all_ones[..9]]))
    write_file("b", concat([all_ones[9..], all_ones]))
    expect run_command("log a b") == CommandResult { stdout }
  })
}

test "a record that looks like a sync word doesn't begin a frame" with scenarios {
  // That's element 6's record, with its spare bits.
  capture = controller.frame(:bytes, [0, 0, 0, 5, 0, 0, 0xeb, 0x90])
    + controller.frame(:bytes, [0, 1, 0, 5, 63, 31, 0xeb, 0x90])
  stdout = """
    frames in cap: 2 decoded, {nothing_dropped}
    readings: 2 as commanded, 0 different, 2 with no command
    stuck bits: 0

    """
  with_tool(() => {
    expect check(log_of([5], [zeros, ones]), capture) == CommandResult { stdout }
  })
}

test "a sync word in the bytes between frames can hide a good frame" with scenarios {
  sync_and_length = controller.sync_word(:bytes) + [6]
  capture = sync_and_length + frame_of(0, 5, [zeros]) + frame_of(1, 5, [ones])
  stdout = """
    frames in cap: 1 decoded, 1 with a bad check byte, 0 malformed, 0 cut short
    readings: 1 as commanded, 0 different, 0 with no command
    {all_untested("5")}
    stuck bits: 0

    """
  with_tool(() => {
    expect check(log_of([5], [zeros, ones]), capture) == CommandResult { exit_code: 3, stdout }
  })
}

test "no flipped bit on the link passes an array that has a stuck bit" with scenarios {
  format = each(Format.all)
  with_tool(() => {
    // Phase bit 2 of element 5 is stuck at 1, and only the first frame shows it.
    capture = frame_of(0, 4, [zeros, code_of(4, 0)], format)
      + frame_of(1, 4, [ones, ones], format)
      + frame_of(2, 4, [ones, code_of(4, 0)], format)
    expect run_command("log -", input: capture).exit_code == 1
    for at in 0..8 * capture.size {
      var damaged = copy capture
      damaged[at / 8] ^= u8(1) << (at % 8)
      expect run_command("log -", input: damaged).exit_code != 0
    }
  })
}

// Zeroes four bytes at each position of a healthy sweep of eight elements, and returns how many
// runs exit with each code. Each element is `stagger` steps ahead of the one before it.
fn exit_codes_after_burst(stagger: Size) -> [Int; 4] {
  steps = List.filled_by(8, element => walk_from(stagger * element))
  log = List.filled_by(8, element => log_of([element], steps[element])).join("")
  var capture = List<u8>(), counts = [0; 4]
  for step in 0..22 { capture += frame_of(step, 0, steps.map(own => own[step])) }
  for at in 0..=capture.size - 4 {
    counts[check(log, concat([capture[..at], [0, 0, 0, 0], capture[at + 4..]])).exit_code] += 1
  }

  counts
}

test "a burst seldom fails a healthy array if the 22 steps are staggered" with scenarios {
  set_time_limit(120s)
  with_tool(() => {
    expect exit_codes_after_burst(stagger: 0) == [226, 296, 0, 3]
    expect exit_codes_after_burst(stagger: 1) == [479, 1, 0, 45]
  })
}
