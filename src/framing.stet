// Finds the frames in a capture, with one search for the sync words of all the formats.
import extra/multi_search
import ./formats { Format }
import ./rules/wire { RawFrame }

part proofs/framing

const max_sync_size = 4
pub const max_frame_size = max_sync_size + 1 + 255 + 1

const sync_words = multi_search.compile(
  Format.all.map(format => format.sync),
  :first,
  ignore_case: false,
) else panic("no sync word is empty")

// A frame's sync word is at `start`, and its length byte is at `body`.
pub data Span { format: Format, start: Size, body: Size, end: Size }

// The bytes from `used` on may begin a frame, so they have to be scanned again with the bytes that
// follow. `is_cut_short` says that they do begin one.
pub data Scan { spans: List<Span>, used: Size, is_cut_short: Bool }

pub spec fn frames_of(bytes: [u8], spans: [Span]) -> [RawFrame] {
  spans.map(span => RawFrame { format: span.format, body: span.body_in(bytes) })
}

spec fn Span.body_in(self, bytes: [u8]) -> [u8] {
  if @body <= @end <= bytes.size { bytes[@body..@end] } else { [] }
}

// Where the search for this span, or for one after the last, begins.
spec fn end_before(spans: [Span], index: Int) -> Int {
  if 0 < index <= spans.size { spans[index - 1].end } else { 0 }
}

// Each span is a whole frame, which begins with the first sync word after the span before it.
spec fn are_first_frames(bytes: [u8], spans: [Span]) -> Bool {
  every index, span in spans {
    end_before(spans, index) <= span.start
      and wire.has_no_sync_word(bytes, end_before(spans, index), span.start)
      and wire.format_at(bytes, span.start) == span.format
      and span.body == span.start + wire.sync_word(span.format).size
      and wire.has_body_at(bytes, span.body)
      and span.end == span.body + bytes[span.body] + 2
  }
}

// No whole frame follows the spans, and what's held back covers any frame that may have begun.
spec fn leaves_no_frame(bytes: [u8], found: Scan) -> Bool {
  end = end_before(found.spans, found.spans.size)
  if found.is_cut_short {
    end <= found.used
      and wire.has_no_sync_word(bytes, end, found.used)
      and wire.format_at(bytes, found.used) is some(format)
      and not wire.has_body_at(bytes, found.used + wire.sync_word(format).size)
  } else {
    wire.has_no_sync_word(bytes, end, bytes.size) and found.used == max(end, bytes.size - 3)
  }
}

// Scans a piece of a capture, which mustn't begin inside a frame.
pub fn scan(bytes: [u8]) -> Scan {
  claim are_first_frames(bytes, result.spans) and leaves_no_frame(bytes, result)

  // A capture's frames are those that a plain scan of the whole finds, wherever its pieces end.
  claim wire.split(bytes).frames == frames_of(bytes, result.spans)
      and wire.split(bytes).is_cut_short == result.is_cut_short
      and wire.can_resume(bytes, result.used) by {
    matches_plain_scan(bytes, result)
  }

  claim every span in result.spans {
    span.start <= span.body < span.end <= result.used <= bytes.size
  }

  claim every span in result.spans { span.end == span.body + bytes[span.body] + 2 }

  // No frame begins inside another, and nor does the next piece.
  claim every i in 0..result.spans.size, j in i + 1..result.spans.size {
    result.spans[i].end <= result.spans[j].start
  }

  // Less than a frame is held back, so a long piece always gets further.
  claim bytes.size - max_frame_size < result.used <= bytes.size
  claim terminates

  var spans = List<Span>(), at: Size = 0
  while find_sync_word(bytes, at) is some(sync) {
    invariant at == end_before(spans, spans.size) and are_first_frames(bytes, spans)
    invariant every span in spans { span.start <= span.body < span.end <= at }

    if sync.end == bytes.size or sync.end + bytes[sync.end] + 2 > bytes.size {
      return Scan { spans, used: sync.start, is_cut_short: true }
    }

    // The search goes on after the frame whether or not its check byte agrees, so that it never
    // looks at a payload.
    at = sync.end + bytes[sync.end] + 2
    spans.push(Span { format: sync.format, start: sync.start, body: sync.end, end: at })
  }

  Scan { spans, used: max(at, bytes.size - (max_sync_size - 1)), is_cut_short: false }
}

data SyncWord { format: Format, start: Size, end: Size }

inline fn find_sync_word(bytes: [u8], from: Size) -> SyncWord? {
  require from <= bytes.size
  claim if result is some(sync) {
    from <= sync.start <= sync.end <= bytes.size
      and wire.has_no_sync_word(bytes, from, sync.start)
      and wire.format_at(bytes, sync.start) == sync.format
      and sync.end == sync.start + wire.sync_word(sync.format).size
  } else {
    wire.has_no_sync_word(bytes, from, bytes.size)
  }

  found = try sync_words.find(bytes, from)
  SyncWord { format: Format.all[found.index], start: found.start, end: found.end }
}
