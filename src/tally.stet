// Adds up the frames as they go by, with one mask for all of an element's bits in a frame.
import ./codes { Bit, Code, code_bits }
import ./evidence { Evidence }
import ./readback { Compared, Readback, compared_frames, compared_in }
import ./rules/faults

part proofs/tally

type BitCounts = [Int; code_bits]

// What the frames so far have said about an element, which is the index of each list. The lists are
// separate so that a frame's run of elements is updated by vectors, and the counts of wrong bits
// stay out of the cache. A warm-up frame only changes `seen_one` and `seen_zero`.
pub type Tally {
  frames: List<Int> = [],  // How many frames have carried it after the warm-up.
  compared: List<Int> = [],  // How many of those frames had a command for it.
  seen_one: List<u16> = [],  // The bits that have read one in some frame.
  seen_zero: List<u16> = [],  // The bits that have read zero in some frame.
  wrong: List<BitCounts> = [],  // How often each bit has differed from its command.
  asked_one: List<BitCounts> = [],  // How often each bit has been commanded 1.
  wrong_at_one: List<BitCounts> = [],  // How often it has read 0 when commanded 1.
  pub readonly evidence: List<Evidence> = [],  // What its compared frames have shown.
  pub readonly readbacks: ProofOnly<List<Readback>> = proof_only([]),  // All that were added.
}
  where seen_one.size == frames.size,
    seen_zero.size == frames.size,
    wrong.size == frames.size,
    asked_one.size == frames.size,
    wrong_at_one.size == frames.size,
    compared.size == frames.size,
    evidence.size == frames.size
  claim every element: Size {
    @frames_of(element) == @readbacks.count(frame => frame.carries_later(element))
  }
  claim every element: Size, bit: Bit, value: Bool {
    @has_seen(element, bit, value) == @readbacks.any(frame => frame.reads(element, bit, value))
  }
  claim every element: Size, bit: Bit {
    @wrong_of(element, bit) == @readbacks.count(frame => frame.is_wrong(element, bit))
  }
  claim every element: Size, bit: Bit {
    @asked_one_of(element, bit) == @readbacks.count(frame => frame.asked_for(element, bit, true))
  }
  claim every element: Size, bit: Bit {
    @wrong_at_one_of(element, bit)
      == @readbacks.count(frame => frame.is_wrong_at(element, bit, true))
  }
  claim every element: Size {
    @evidence_of(element) == compared_frames(@readbacks, element)
  }
  claim every element: Size { @compared_of(element) == @evidence_of(element).size }

pub fn Tally.new() -> Tally {
  claim result.readbacks.is_empty()

  Tally {}
}

pub fn Tally.add(edit self, readback: Readback) {
  claim @readbacks == old @readbacks + [readback]
  claim every element: Size {
    @frames_of(element) == (old self).frames_of(element) + Int(readback.carries_later(element))
  }

  claim every element: Size, bit: Bit, value: Bool {
    @has_seen(element, bit, value)
      == ((old self).has_seen(element, bit, value) or readback.reads(element, bit, value))
  }

  claim every element: Size, bit: Bit {
    @wrong_of(element, bit)
      == (old self).wrong_of(element, bit) + Int(readback.is_wrong(element, bit))
  }

  claim every element: Size, bit: Bit {
    @asked_one_of(element, bit)
      == (old self).asked_one_of(element, bit) + Int(readback.asked_for(element, bit, true))
  }

  claim every element: Size, bit: Bit {
    @wrong_at_one_of(element, bit)
      == (old self).wrong_at_one_of(element, bit) + Int(readback.is_wrong_at(element, bit, true))
  }

  claim every element: Size {
    @evidence_of(element) == (old self).evidence_of(element) + compared_in(readback, element)
  }

  claim every element: Size {
    @compared_of(element) == (old self).compared_of(element) + compared_in(readback, element).size
  }

  first = Int(readback.first_element)
  end = first + readback.read.size
  @frames.grow_to(end, 0)
  @compared.grow_to(end, 0)
  @seen_one.grow_to(end, 0)
  @seen_zero.grow_to(end, 0)
  @wrong.grow_to(end, [0; code_bits])
  @asked_one.grow_to(end, [0; code_bits])
  @wrong_at_one.grow_to(end, [0; code_bits])
  @evidence.grow_to(end, Evidence.new())

  add_masks(edit @seen_one[first..end], edit @seen_zero[first..end], readback.read)
  if not readback.is_warm_up {
    count_frame(edit @frames[first..end])
    count_compared(edit @compared[first..end], readback.commanded)
    count_each_bit(
      edit @wrong[first..end],
      edit @asked_one[first..end],
      edit @wrong_at_one[first..end],
      readback,
    )
    add_evidence(edit @evidence[first..end], readback)
  }

  @readbacks = proof_only(@readbacks + [readback])
}

fn count_frame(edit frames: [Int]) {
  claim every index, count in frames { count == (old frames)[index] + 1 }

  for index in 0..frames.size { frames[index] += 1 }
}

fn count_compared(edit compared: [Int], commanded: [Code?]) {
  require compared.size == commanded.size
  claim every index, count in compared {
    count == (old compared)[index] + Int(commanded[index] is not none)
  }

  for index, command in commanded {
    if command is not none { compared[index] += 1 }
  }
}

fn add_masks(edit seen_one: [u16], edit seen_zero: [u16], read: [Code]) {
  require seen_one.size == read.size, seen_zero.size == read.size
  claim every index, code in read {
    seen_one[index] == (old seen_one)[index] | code
      and seen_zero[index] == (old seen_zero)[index] | ~code
  }

  for index, code in read {
    seen_one[index] |= code
    seen_zero[index] |= ~code
  }
}

// Whether `counts` is `before`, with one added for each bit that `is_counted(index, bit)`.
spec fn has_counted(
  counts: [BitCounts],
  before: [BitCounts],
  is_counted: fn(Int, Bit) -> Bool,
) -> Bool {
  counts.size == before.size and every index in 0..counts.size, bit: Bit {
    counts[index][bit] == before[index][bit] + Int(is_counted(index, bit))
  }
}

// One pass fills all three lists, since a pass for each is slower.
fn count_each_bit(
  edit wrong: [BitCounts],
  edit asked_one: [BitCounts],
  edit wrong_at_one: [BitCounts],
  readback: Readback,
) {
  require wrong.size == readback.read.size,
    asked_one.size == wrong.size,
    wrong_at_one.size == wrong.size
  spec first = Int(readback.first_element)
  claim has_counted(wrong, old wrong, (k, bit) => readback.is_wrong(first + k, bit))
  claim has_counted(asked_one, old asked_one, (k, bit) => readback.asked_for(first + k, bit, true))
  claim has_counted(
    wrong_at_one,
    old wrong_at_one,
    (k, bit) => readback.is_wrong_at(first + k, bit, true),
  )

  for index, read in readback.read {
    invariant has_counted(
      wrong,
      old wrong,
      (k, bit) => k < index and readback.is_wrong(first + k, bit),
    )
    invariant has_counted(
      asked_one,
      old asked_one,
      (k, bit) => k < index and readback.asked_for(first + k, bit, true),
    )
    invariant has_counted(
      wrong_at_one,
      old wrong_at_one,
      (k, bit) => k < index and readback.is_wrong_at(first + k, bit, true),
    )

    command = readback.commanded[index] else continue
    count_bits(edit asked_one[index], command)

    // A healthy element reads what it was commanded, so its other counts stay out of the cache.
    if command != read {
      count_bits(edit wrong[index], command ^ read)
      count_bits(edit wrong_at_one[index], command & ~read)
    }
  }
}

fn count_bits(edit counts: BitCounts, mask: u16) {
  claim every bit in 0..code_bits {
    counts[bit] == (old counts)[bit] + Int(codes.is_set(mask, bit))
  }

  // This runs for every compared reading, so it has no branch on a bit, and widens the mask to
  // match the counts' lanes.
  for bit in 0..code_bits {
    added = (Int(mask) >> bit) & 1
    counts[bit] = counts[bit].checked_add(added) else panic("a count of frames fits in 64 bits")
  }
}

fn add_evidence(edit elements: [Evidence], readback: Readback) {
  require elements.size == readback.read.size
  claim every index, own in elements {
    own.frames
      == (old elements)[index].frames + compared_in(readback, readback.first_element + index)
  }

  for index, read in readback.read {
    if readback.commanded[index] is some(code) { elements[index].add(code, read) }
  }
}

// The elements from this one on haven't been in any frame, so their counts are 0.
pub fn Tally.size(self) -> Size { @frames.size }

pub fn Tally.frames_of(self, element: Int) -> Int { @frames.get(element) else 0 }

pub fn Tally.compared_of(self, element: Int) -> Int { @compared.get(element) else 0 }

pub fn Tally.has_seen(self, element: Int, bit: Bit, value: Bool) -> Bool {
  0 <= element < @frames.size
    and codes.is_set(if value { @seen_one[element] } else { @seen_zero[element] }, bit)
}

fn count_in(counts: [BitCounts], element: Int, bit: Bit) -> Int {
  if 0 <= element < counts.size { counts[element][bit] } else { 0 }
}

pub fn Tally.wrong_of(self, element: Int, bit: Bit) -> Int { count_in(@wrong, element, bit) }

fn Tally.asked_one_of(self, element: Int, bit: Bit) -> Int { count_in(@asked_one, element, bit) }

fn Tally.wrong_at_one_of(self, element: Int, bit: Bit) -> Int {
  count_in(@wrong_at_one, element, bit)
}

spec fn Tally.evidence_of(self, element: Int) -> [Compared] {
  if 0 <= element < @evidence.size { @evidence[element].frames } else { [] }
}

pub fn Tally.has_read(self, element: Size) -> Bool {
  claim result == @readbacks.any(frame => frame.carries_later(element))

  element < @frames.size and @frames[element] > 0
}

pub fn Tally.is_mostly_right(self, element: Size, bit: Bit) -> Bool {
  require element < @size()
  spec frames = compared_frames(@readbacks, element)
  claim result
    == (faults.is_mostly_right(frames, bit, false) and faults.is_mostly_right(frames, bit, true))

  proof faults.compared_frames_add_up(@readbacks, element, bit, false)
  proof faults.compared_frames_add_up(@readbacks, element, bit, true)
  proof faults.values_add_up(@readbacks, element, bit)
  (asked_one, wrong_at_one) = (@asked_one[element][bit], @wrong_at_one[element][bit])
  asked_zero = @compared[element] - asked_one
  wrong_at_zero = @wrong[element][bit] - wrong_at_one
  asked_zero - wrong_at_zero > wrong_at_zero and asked_one - wrong_at_one > wrong_at_one
}
