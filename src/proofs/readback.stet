// What's true of an element's compared frames is true of the whole frames that they came from.
part of readback

pub proof fn compared_frames_were_wrong(readbacks: [Readback], element: Int, bit: Bit) {
  claim compared_frames(readbacks, element).any(frame => frame.is_wrong(bit))
    == readbacks.any(frame => frame.is_wrong(element, bit))
}
