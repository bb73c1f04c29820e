// Finds stuck bits as the frames go by, with one mask for all of an element's bits in a frame.
import ./codes { Bit, Code, code_bits }
import ./stuck { Readback, Stuck }

// What the frames so far have said about one element.
type ElementTally {
  frames: Int = 0,
  seen_one: u16 = 0,                         // The bits that have read one in some frame.
  seen_zero: u16 = 0,                        // The bits that have read zero in some frame.
  wrong: [Int; code_bits] = [0; code_bits],  // How often each bit has differed from its command.
}

inline fn ElementTally.add(edit self, read: Code, commanded: Code?) {
  @frames += 1
  @seen_one |= read
  @seen_zero |= ~read

  // A healthy element reads what it was commanded, so this loop seldom runs.
  if commanded is some(code) and code != read {
    for bit in 0..code_bits { @wrong[bit] += Int(codes.is_set(code ^ read, bit)) }
  }
}

fn ElementTally.verdict(self, bit: Bit) -> Stuck? {
  if @wrong[bit] == 0 or codes.is_set(@seen_one & @seen_zero, bit) { return none }
  Stuck { at_one: codes.is_set(@seen_one, bit), showing: @wrong[bit], frames: @frames }
}

pub type Tally { elements: List<ElementTally> = [] }

pub data Finding { element: Size, bit: Bit, stuck: Stuck }

pub fn Tally.new() -> Tally { Tally {} }

pub fn Tally.add(edit self, readback: Readback) {
  first = Int(readback.first_element)
  @elements.grow_to(first + readback.read.size, ElementTally {})
  for index, read in readback.read {
    @elements[first + index].add(read, readback.commanded[index])
  }
}

pub fn Tally.has_read(self, element: Size) -> Bool {
  element < @elements.size and @elements[element].frames > 0
}

fn Tally.verdict(self, element: Size, bit: Bit) -> Stuck? {
  if element < @elements.size { @elements[element].verdict(bit) } else { none }
}

// Returns the stuck bits in order of element, and then of bit.
pub fn Tally.findings(self) -> List<Finding> {
  var findings = List<Finding>()
  for element in 0..@elements.size {
    for bit in 0..code_bits {
      if @verdict(element, bit) is some(stuck) { findings.push(Finding { element, bit, stuck }) }
    }
  }

  findings
}

// Ties the tally to the plain rule. The command makes the same calls, but adds each frame as it
// arrives and doesn't keep it.
pub fn tally_bit(readbacks: [Readback], element: Size, bit: Bit) -> Stuck? {
  tested claim same as stuck.check_bit

  var tally = Tally.new()
  for readback in readbacks { tally.add(readback) }
  tally.verdict(element, bit)
}
