// Why the spans of a piece are the frames that a plain scan finds there, in any capture.
part of framing

proof fn matches_plain_scan(piece: [u8], found: Scan) {
  require are_first_frames(piece, found.spans), leaves_no_frame(piece, found)
  claim wire.split(piece).frames == frames_of(piece, found.spans)
  claim wire.split(piece).is_cut_short == found.is_cut_short
  claim wire.can_resume(piece, found.used)

  ends_capture(piece, 0, piece, found)
  prove every capture: List<u8>, at: Size {
    if appears_at(capture, piece, at) {
      wire.split_from(capture, at)
          == wire.split_from(capture, at + found.used).after(wire.split(piece).frames)
        and if at + piece.size == capture.size { wire.split_from(capture, at) == wire.split(piece) }
    }
  } by {
    resumes(capture, at, piece, found)
    if at + piece.size == capture.size { ends_capture(capture, at, piece, found) }
  }
}

proof fn ends_capture(capture: [u8], at: Int, piece: [u8], found: Scan) {
  require appears_at(capture, piece, at), at + piece.size == capture.size
  require are_first_frames(piece, found.spans), leaves_no_frame(piece, found)
  claim wire.split_from(capture, at).frames == frames_of(piece, found.spans)
  claim wire.split_from(capture, at).is_cut_short == found.is_cut_short

  resumes(capture, at, piece, found)
  if found.is_cut_short {
    same_format(capture, at, piece, found.used)
  } else {
    prove every place in at + found.used..capture.size {
      wire.format_at(capture, place) is none
    } by {
      same_format(capture, at, piece, place - at)
    }

    skips_noise(capture, at + found.used, capture.size)
  }
}

proof fn resumes(capture: [u8], at: Int, piece: [u8], found: Scan) {
  require appears_at(capture, piece, at)
  require are_first_frames(piece, found.spans), leaves_no_frame(piece, found)
  claim wire.split_from(capture, at)
    == wire.split_from(capture, at + found.used).after(frames_of(piece, found.spans))

  passes_spans(capture, at, piece, found.spans, found.spans.size)
  skips_gap(capture, at, piece, end_before(found.spans, found.spans.size), found.used)
}

proof fn passes_spans(capture: [u8], at: Int, piece: [u8], spans: [Span], count: Int) {
  require appears_at(capture, piece, at), are_first_frames(piece, spans), 0 <= count <= spans.size
  decreases count
  claim wire.split_from(capture, at)
    == wire.split_from(capture, at + end_before(spans, count))
      .after(frames_of(piece, spans[..count]))

  if count > 0 {
    span = spans[count - 1]
    passes_spans(capture, at, piece, spans, count - 1)
    skips_gap(capture, at, piece, end_before(spans, count - 1), span.start)
    same_format(capture, at, piece, span.start)
  }
}

// A gap ends at a sync word, or well before the end of the piece, so no sync word that begins in
// it can be hidden by that end.
proof fn skips_gap(capture: [u8], at: Int, piece: [u8], from: Int, to: Int) {
  require appears_at(capture, piece, at),
    0 <= from <= to <= piece.size,
    wire.has_no_sync_word(piece, from, to)
  require from == to or to + 3 <= piece.size or wire.format_at(piece, to) is not none
  claim wire.split_from(capture, at + from) == wire.split_from(capture, at + to)

  prove every place in at + from..at + to { wire.format_at(capture, place) is none } by {
    same_format(capture, at, piece, place - at)
  }

  skips_noise(capture, at + from, at + to)
}

proof fn skips_noise(capture: [u8], from: Int, to: Int) {
  require from <= to <= capture.size, wire.has_no_sync_word(capture, from, to)
  decreases to - from
  claim wire.split_from(capture, from) == wire.split_from(capture, to)

  if from < to { skips_noise(capture, from + 1, to) }
}

proof fn same_format(capture: [u8], at: Int, piece: [u8], place: Int) {
  require appears_at(capture, piece, at), 0 <= place
  claim if wire.format_at(piece, place) is some(format) {
    wire.format_at(capture, at + place) == format
  }

  claim if wire.format_at(capture, at + place) is some(format)
      and place + wire.sync_word(format).size <= piece.size {
    wire.format_at(piece, place) == format
  }
}
