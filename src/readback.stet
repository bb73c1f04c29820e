// The frames as the rules see them, in two shapes:
// - A `Readback` is a whole frame. Use it for a rule in which every frame counts, even one with no
//   command, such as the rule for a stuck bit, and for whatever adds up as the frames arrive.
// - A `Compared` is one element's codes in a frame that has a command for it. Use it for a rule
//   about one element's compared frames alone, such as whether a wiring fault fits.
// `compared_frames` turns the first into the second, and the lemmas named after it tie the two.
import ./codes { Bit, Code, code_bits }

part proofs/readback

// What one frame read back from a run of elements, beside what each was commanded. A command is
// none if the log doesn't have it, and nothing counts as asked for in the warm-up.
pub data Readback {
  first_element: u16,
  read: List<Code>,
  commanded: List<Code?>,
  is_warm_up: Bool = false,
} where read.size == commanded.size, not is_warm_up or commanded.all(command => command is none)

pub fn Readback.carries(self, element: Int) -> Bool {
  @first_element <= element < @first_element + @read.size
}

pub spec fn Readback.reads(self, element: Int, bit: Bit, value: Bool) -> Bool {
  @carries(element) and codes.is_set(@read[element - @first_element], bit) == value
}

// A later frame is one whose step is after the warm-up.
pub spec fn Readback.carries_later(self, element: Int) -> Bool {
  not @is_warm_up and @carries(element)
}

// A frame is compared for an element if it has a command for it.
pub spec fn Readback.reads_compared(self, element: Int, bit: Bit, value: Bool) -> Bool {
  @reads(element, bit, value) and @commanded[element - @first_element] is not none
}

pub spec fn Readback.asked_for(self, element: Int, bit: Bit, value: Bool) -> Bool {
  @carries(element)
    and @commanded[element - @first_element] is some(code)
    and codes.is_set(code, bit) == value
}

pub spec fn Readback.is_wrong(self, element: Int, bit: Bit) -> Bool {
  @asked_for(element, bit, @reads(element, bit, false))
}

pub spec fn Readback.is_wrong_at(self, element: Int, bit: Bit, asked: Bool) -> Bool {
  @asked_for(element, bit, asked) and @is_wrong(element, bit)
}

pub spec fn wrong_count(readbacks: [Readback], element: Int, bit: Bit) -> Int {
  readbacks.count(frame => frame.is_wrong(element, bit))
}

pub spec fn wrong_total(readbacks: [Readback], element: Int) -> Int {
  range_list(0, code_bits).sum(bit => wrong_count(readbacks, element, bit))
}

// One element's codes in a frame that has a command for it.
pub data Compared { commanded: Code, read: Code }

pub spec fn Compared.asked(self, bit: Bit) -> Bool { codes.is_set(@commanded, bit) }
pub spec fn Compared.got(self, bit: Bit) -> Bool { codes.is_set(@read, bit) }
pub spec fn Compared.is_wrong(self, bit: Bit) -> Bool { @got(bit) != @asked(bit) }

pub spec fn compared_in(frame: Readback, element: Int) -> [Compared] {
  index = element - frame.first_element
  if frame.carries(element) and frame.commanded[index] is some(commanded) {
    [Compared { commanded, read: frame.read[index] }]
  } else {
    []
  }
}

pub spec fn compared_frames(readbacks: [Readback], element: Int) -> [Compared] {
  readbacks.flat_map(frame => compared_in(frame, element))
}
