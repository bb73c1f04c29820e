// The rule for naming a stuck bit, in its plain form, which checks one bit of each frame.
import ./codes { Bit, Code }

// What one frame read back from a run of elements, beside what each was commanded. A command is
// none if the log doesn't have it.
pub data Readback { first_element: u16, read: List<Code>, commanded: List<Code?> }
  where read.size == commanded.size

// `showing` counts the frames whose command asked for the other value, and `frames` counts all that
// carry the element.
pub data Stuck { at_one: Bool, showing: Int, frames: Int }

pub fn Readback.carries(self, element: Int) -> Bool {
  @first_element <= element < @first_element + @read.size
}

pub fn check_bit(readbacks: [Readback], element: Size, bit: Bit) -> Stuck? {
  var frames = 0, ones = 0, wrong = 0
  for readback in readbacks {
    if not readback.carries(element) { continue }
    index = element - readback.first_element
    is_one = codes.is_set(readback.read[index], bit)
    frames += 1
    if is_one { ones += 1 }
    if readback.commanded[index] is some(code) and codes.is_set(code, bit) != is_one { wrong += 1 }
  }

  if wrong == 0 or 0 < ones < frames { return none }
  Stuck { at_one: ones == frames, showing: wrong, frames }
}
