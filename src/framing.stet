// Finds the frames in a capture, with one search for the sync words of all the formats.
import extra/multi_search
import ./formats { Format }

const max_sync_size = 4
pub const max_frame_size = max_sync_size + 1 + 255 + 1

const sync_words = multi_search.compile(
  Format.all.map(format => format.sync),
  :first,
  ignore_case: false,
) else panic("no sync word is empty")

// A frame's sync word is at `start`, and its length byte is at `body`.
pub data Span { format: Format, start: Size, body: Size, end: Size }

// The bytes from `used` on may begin a frame, so they have to be scanned again with the bytes that
// follow. `is_cut_short` says that they do begin one.
pub data Scan { spans: List<Span>, used: Size, is_cut_short: Bool }

// Scans a piece of a capture, which mustn't begin inside a frame.
pub fn scan(bytes: [u8]) -> Scan {
  claim every span in result.spans {
    span.start <= span.body < span.end <= result.used <= bytes.size
  }

  claim every span in result.spans { span.end == span.body + bytes[span.body] + 2 }

  // No frame begins inside another, and nor does the next piece.
  claim every i in 0..result.spans.size, j in i + 1..result.spans.size {
    result.spans[i].end <= result.spans[j].start
  }

  // Less than a frame is held back, so a long piece always gets further.
  claim bytes.size - max_frame_size < result.used <= bytes.size
  claim terminates

  var spans = List<Span>(), at: Size = 0
  while sync_words.find(bytes, at) is some(sync) {
    invariant every span in spans { span.start <= span.body < span.end <= at }

    if sync.end == bytes.size or sync.end + bytes[sync.end] + 2 > bytes.size {
      return Scan { spans, used: sync.start, is_cut_short: true }
    }

    // The search goes on after the frame whether or not its check byte agrees, so that it never
    // looks at a payload.
    at = sync.end + bytes[sync.end] + 2
    spans.push(Span { format: Format.all[sync.index], start: sync.start, body: sync.end, end: at })
  }

  Scan { spans, used: max(at, bytes.size - (max_sync_size - 1)), is_cut_short: false }
}
