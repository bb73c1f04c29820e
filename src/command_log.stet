// The command log, which has a line `STEP ELEMENT PHASE ATTENUATOR` for each command.
import ./codes { Attenuator, Code, Phase }

pub table Problem | message: LogLine {
  wrong_fields    | "expected STEP ELEMENT PHASE ATTENUATOR"
  bad_step        | "the step has to be a number from 0 to 65535"
  bad_element     | "the element has to be a number from 0 to 65535"
  bad_phase       | "the phase code has to be a number from 0 to 63"
  bad_attenuator  | "the attenuator code has to be a number from 0 to 31"
  conflict        | "an earlier line gives this element other codes at the same step"
}

// A frame carries a run of elements, so keeping neighbors in one page saves a lookup for each.
const page_size = 64

type Page = [Code?; page_size]

// A page's key is its step, and its elements' number divided by page_size.
pub type CommandLog { pages: Map<(u16, u16), Page> = Map() }
  claim every key, _ in @pages { key.1 < codes.element_count / page_size }

pub fn CommandLog.new() -> CommandLog {
  claim every step: u16, element: u16 { result.command(step, element) is none }

  CommandLog {}
}

pub spec fn CommandLog.command(self, step: u16, element: u16) -> Code? {
  if @pages.get((step, element / page_size)) is some(page) {
    page[element % page_size]
  } else {
    none
  }
}

spec data Command { step: Int, element: Int, code: Int }

spec fn fields_of(line: [u8]) -> [[u8]] { line.cut('#').0.word_list() }

// The command on a line, as README.md describes it. This is none for a blank line or a bad one.
spec fn command_on(line: [u8]) -> Command? {
  fields = fields_of(line)
  if fields.size != 4 { return none }
  (step, element) = (try fields[0].parse_digits(10), try fields[1].parse_digits(10))
  (phase, attenuator) = (try fields[2].parse_digits(10), try fields[3].parse_digits(10))
  if step > 65_535 or element > 65_535 or phase > 63 or attenuator > 31 { return none }
  Command { step, element, code: phase + 64 * attenuator }
}

pub fn CommandLog.add_line(edit self, line: [u8]) {
  // A line is refused just when it's bad, or contradicts an earlier one.
  claim fails == match command_on(line) {
    some(given) => (old self).command(u16(given.step), u16(given.element)) is some(earlier)
      and earlier != given.code
    none => not fields_of(line).is_empty()
  }

  // Any other stores its own command, and changes no other.
  claim every step: u16, element: u16 {
    if succeeds
        and command_on(line) is some(given)
        and given.step == step
        and given.element == element {
      @command(step, element) is some(code) and code == given.code
    } else {
      @command(step, element) == (old self).command(step, element)
    }
  }

  claim terminates

  fields = line.cut('#').0.words().list()
  if fields.is_empty() { return }
  [step, element, phase, attenuator] = fields else fail Problem.wrong_fields
  @add(
    parse_u16(step) else fail Problem.bad_step,
    parse_u16(element) else fail Problem.bad_element,
    codes.combine(
      Phase.of(parse_u16(phase) else fail Problem.bad_phase) else fail Problem.bad_phase,
      Attenuator.of(parse_u16(attenuator) else fail Problem.bad_attenuator)
        else fail Problem.bad_attenuator,
    ),
  )
}

fn parse_u16(digits: [u8]) -> u16? { u16.of(try digits.parse_digits(10)) }

fn CommandLog.add(edit self, step: u16, element: u16, code: Code) {
  claim fails == ((old self).command(step, element) is some(earlier) and earlier != code)
  claim if succeeds { @command(step, element) == code }
  claim if fails { @command(step, element) == (old self).command(step, element) }
  claim every other_step: u16, other: u16 {
    (other_step == step and other == element)
      or @command(other_step, other) == (old self).command(other_step, other)
  }

  edit page = @pages.get_or_insert((step, element / page_size), [none; page_size])
  edit slot = page[element % page_size]
  if slot is some(earlier) and earlier != code { fail Problem.conflict }
  slot = code
}

// Returns what each of `count` elements, from `first` on, was commanded at this step.
pub fn CommandLog.commands(self, step: u16, first: u16, count: Size) -> List<Code?> {
  require first + count <= codes.element_count
  claim result.size == count
  claim every index, command in result { command == @command(step, u16(first + index)) }

  var commands = List<Code?>()
  commands.reserve(count)
  while commands.size < count {
    element = u16(first + commands.size)
    offset = Int(element) % page_size
    run = min(count - commands.size, page_size - offset)
    match @pages.get((step, element / page_size)) {
      some(page) => commands.extend(page[offset..offset + run])
      none => commands.grow_by(run, none)
    }
  }

  commands
}

pub spec fn CommandLog.has_command_where(
  self,
  element: Int,
  is_wanted: fn(u16, u16, Code) -> Bool,
) -> Bool {
  0 <= element < codes.element_count and any step: u16 {
    @command(step, u16(element)) is some(code) and is_wanted(step, u16(element), code)
  }
}

pub spec fn CommandLog.is_commanded(self, element: Int) -> Bool {
  0 <= element < codes.element_count and any step: u16 { @command(step, u16(element)) is not none }
}

// Returns the elements that are commanded at any step, in order.
pub fn CommandLog.elements(self) -> List<Size> {
  claim every element: Size { result.has(element) == @is_commanded(element) }
  claim every j in 0..result.size, i in 0..j { result[i] < result[j] }

  @elements_where((_, _, _) => true)
}

// Returns, in order, the elements that have a command for which `is_wanted(step, element, code)`.
pub fn CommandLog.elements_where(self, is_wanted: fn(u16, u16, Code) -> Bool) -> List<Size> {
  claim every element: Size {
    result.has(element) == @has_command_where(element, is_wanted)
  }

  claim every j in 0..result.size, i in 0..j { result[i] < result[j] }

  var elements = Set<Size>()
  for (step, page_number), page in @pages {
    invariant every element in elements { @has_command_where(element, is_wanted) }
    invariant every other_step: u16, element: u16 {
      if @command(other_step, element) is some(code)
          and is_wanted(other_step, element, code)
          and not _rest.has((other_step, element / page_size)) {
        elements.has(element)
      }
    }

    first = Int(page_number) * page_size
    spec before = elements
    for offset, command in page {
      invariant every element in elements { @has_command_where(element, is_wanted) }
      invariant every element in before { elements.has(element) }
      invariant every done in 0..offset {
        if page[done] is some(code) and is_wanted(step, u16(first + done), code) {
          elements.has(first + done)
        }
      }

      element = u16(first + offset)
      prove @command(step, element) == command
      if command is some(code) and is_wanted(step, element, code) { elements.add(element) }
    }
  }

  elements.keys().sorted()
}
