// Finds stuck bits as the frames go by, with one mask for all of an element's bits in a frame.
import ./codes { Bit, Code, code_bits }
import ./stuck { Readback, Stuck }

// What the frames so far have said about an element, which is the index of each list. The lists are
// separate so that a frame's run of elements is updated by vectors, and `wrong` stays out of the
// cache.
pub type Tally {
  frames: List<Int> = [],
  seen_one: List<u16> = [],            // The bits that have read one in some frame.
  seen_zero: List<u16> = [],           // The bits that have read zero in some frame.
  wrong: List<[Int; code_bits]> = [],  // How often each bit has differed from its command.
} where seen_one.size == frames.size, seen_zero.size == frames.size, wrong.size == frames.size

pub data Finding { element: Size, bit: Bit, stuck: Stuck }

pub fn Tally.new() -> Tally { Tally {} }

pub fn Tally.add(edit self, readback: Readback) {
  first = Int(readback.first_element)
  end = first + readback.read.size
  @frames.grow_to(end, 0)
  @seen_one.grow_to(end, 0)
  @seen_zero.grow_to(end, 0)
  @wrong.grow_to(end, [0; code_bits])

  for edit count in @frames[first..end] { count += 1 }
  add_masks(edit @seen_one[first..end], edit @seen_zero[first..end], readback.read)
  for index, read in readback.read {
    // A healthy element reads what it was commanded, so its bits are never counted one by one.
    if readback.commanded[index] is some(code) and code != read {
      count_bits(edit @wrong[first + index], code ^ read)
    }
  }
}

fn add_masks(edit seen_one: [u16], edit seen_zero: [u16], read: [Code]) {
  require seen_one.size == read.size, seen_zero.size == read.size

  for index, code in read {
    seen_one[index] |= code
    seen_zero[index] |= ~code
  }
}

fn count_bits(edit counts: [Int; code_bits], mask: u16) {
  for bit in 0..code_bits { counts[bit] += Int(codes.is_set(mask, bit)) }
}

pub fn Tally.has_read(self, element: Size) -> Bool {
  element < @frames.size and @frames[element] > 0
}

fn Tally.verdict(self, element: Size, bit: Bit) -> Stuck? {
  if element >= @frames.size or @wrong[element][bit] == 0 { return none }
  if codes.is_set(@seen_one[element] & @seen_zero[element], bit) { return none }
  Stuck {
    at_one: codes.is_set(@seen_one[element], bit),
    showing: @wrong[element][bit],
    frames: @frames[element],
  }
}

// Returns the stuck bits in order of element, and then of bit.
pub fn Tally.findings(self) -> List<Finding> {
  var findings = List<Finding>()
  for element in 0..@frames.size {
    for bit in 0..code_bits {
      if @verdict(element, bit) is some(stuck) { findings.push(Finding { element, bit, stuck }) }
    }
  }

  findings
}

// Ties the tally to the plain rule. The command makes the same calls, but adds each frame as it
// arrives and doesn't keep it.
pub fn tally_bit(readbacks: [Readback], element: Size, bit: Bit) -> Stuck? {
  tested claim same as stuck.check_bit

  var tally = Tally.new()
  for readback in readbacks { tally.add(readback) }
  tally.verdict(element, bit)
}
