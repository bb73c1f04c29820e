import ./controller

test "the longest sync word is as long as the scan supposes" {
  expect Format.all.map(format => format.sync.size).max() == max_sync_size
}

test "frames of every format are found among noise" {
  capture = concat([
    [0xeb],
    controller.frame(:bytes, [1]),
    controller.frame(:packed, []),
    [0, 0xfa, 0xf3],
    controller.frame(:words, [1, 2]),
  ])
  spans: List<Span> = [
    Span { format: :bytes, start: 1, body: 3, end: 6 },
    Span { format: :packed, start: 6, body: 10, end: 12 },
    Span { format: :words, start: 15, body: 18, end: 22 },
  ]

  expect scan(capture) == Scan { spans, used: 22, is_cut_short: false }
}

test "a whole frame inside a payload isn't found, even if the outer check byte disagrees" {
  var capture = controller.frame(each(Format.all), controller.frame(each(Format.all), [1, 2]))
  capture[capture.size - 1] ^= each(u8(0), u8(1))
  expect scan(capture).spans.map(span => (span.start, span.end)) == [(0, capture.size)]
}

test "nor is it found if the outer frame is cut short" {
  capture = controller.frame(each(Format.all), controller.frame(each(Format.all), [1, 2]))
  expect scan(capture[..capture.size - 1]) == Scan { spans: [], used: 0, is_cut_short: true }
}

test "a damaged length is trusted, and the scan recovers at the next frame beyond it" {
  frame = controller.frame(:bytes, [1, 2])
  var capture = concat([frame, frame, frame])
  capture[2] += 1
  expect scan(capture).spans.map(span => (span.start, span.end)) == [(0, 7), (12, 18)]
}

test "a frame whose sync word is damaged is taken for noise, so its payload is searched" {
  inner = controller.frame(each(Format.all), [1, 2])
  var capture = controller.frame(each(Format.all), inner)
  capture[0] ^= 1
  end = capture.size - 1
  expect scan(capture).spans.map(span => (span.start, span.end)) == [(end - inner.size, end)]
}

// Random bytes almost never hold a sync word, so captures are built from these.
type Piece = sync(Format) | start_of_sync(Format, u8) | short_length(u8) | byte(u8) | zeros(u8)

fn capture_of(pieces: [Piece]) -> List<u8> {
  pieces.flat_map(piece => match piece {
    :sync(format) => controller.sync_word(format)
    :start_of_sync(format, size) => copy controller.sync_word(format).first_items(size % 4)
    :short_length(length) => [length % 8]
    :byte(byte) => [byte]
    :zeros(size) => List.filled(size, u8(0))
  })
}

// Tries each sync word at each byte. Also returns whether the last frame is cut short.
fn plain_scan(capture: [u8]) -> (List<Span>, Bool) {
  var spans = List<Span>(), start = 0
  while start < capture.size {
    format = Format.all.first_where(
      format => capture[start..].starts_with(controller.sync_word(format))
    ) else {
      start += 1
      continue
    }

    body = start + controller.sync_word(format).size
    length = capture.get(body) else return (spans, true)
    end = body + 1 + length + 1
    if end > capture.size { return (spans, true) }
    spans.push(Span { format, start, body, end })
    start = end
  }

  (spans, false)
}

test "a scan in pieces finds what a plain scan of the whole does" (
  pieces: List<Piece>,
  piece_size: u8,
) {
  capture = capture_of(pieces)
  var spans = List<Span>(), is_cut_short = false, at = 0, arrived = 0
  while arrived < capture.size {
    arrived = min(arrived + piece_size + 1, capture.size)
    found = scan(capture[at..arrived])
    for span in found.spans {
      spans.push(Span { ..span, start: at + span.start, body: at + span.body, end: at + span.end })
    }

    at += found.used
    is_cut_short = found.is_cut_short
  }

  expect (spans, is_cut_short) == plain_scan(capture)
}
