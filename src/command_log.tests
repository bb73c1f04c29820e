fn log_of(lines: [Str]) -> CommandLog {
  var log = CommandLog.new()
  for line in lines { log.add_line(line) }
  log
}

test "a log may have comments, blank lines and any spacing, in any order" {
  log = log_of([
    "# step element phase attenuator",
    "",
    " 3\t64  63 0 # a note",
    "3 62 1 31",
    "4 63 0 0",
  ])
  expect log.commands(3, 61, 5) == [none, 0b11111_000001, none, 0b00000_111111, none]
  expect log.commands(4, 63, 1) == [0]
  expect log.commands(5, 63, 1) == [none]
}

test "the largest numbers are accepted" {
  expect log_of(["65535 65535 63 31"]).commands(65_535, 65_535, 1) == [0x7ff]
}

test "a bad line says what's wrong with it" {
  expect log_of([each("1 2 3", "1 2 3 4 5", "1,2,3,4")]) fails :wrong_fields
  expect log_of([each("65536 0 0 0", "-1 0 0 0", "99999999999999999999 0 0 0")]) fails :bad_step
  expect log_of([each("0 65536 0 0", "0 x 0 0")]) fails :bad_element
  expect log_of([each("0 0 64 0", "0 0 5.6 0")]) fails :bad_phase
  expect log_of([each("0 0 0 32", "0 0 0 0x1")]) fails :bad_attenuator
}

test "a command may be repeated, but not contradicted" {
  expect log_of(["1 2 3 4", "1 2 3 4"]).commands(1, 2, 1) == [4 * 64 + 3]
  expect log_of(["1 2 3 4", each("1 2 3 5", "1 2 2 4")]) fails :conflict
}

test "a run's commands match a search of the lines" (
  lines: List<(Bool, u8, Code)>,
  first: u8,
  count: u8,
) {
  var log = CommandLog.new(), model = Map<(u16, Int), Code>()
  for (is_later, element, code) in lines {
    step = u16(Int(is_later))
    earlier = model.get_or_insert((step, Int(element)), code)
    line = "{step} {element} {code % 64} {code / 64}"
    if earlier == code { log.add_line(line) } else { expect log.add_line(line) fails :conflict }
  }

  for step in [u16(0), u16(1)] {
    expect log.commands(step, first, count)
      == List.filled_by(count, i => model.get((step, first + i)))
  }
}
