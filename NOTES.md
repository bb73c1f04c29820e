# Notes

## Open questions about the spec
- **What are the real frame formats, and the command log's?** SPEC.md gives neither. The three frame
  formats and the log's lines are our own, and README.md describes them. They need checking against
  the controllers' interface document before the tool meets real captures.
- **How is a frame paired with its command?** We put a step number in each frame and on each line of
  the log. A command counts for its own step alone, so a gap in the log never blames a bit.
- **Where does a frame end when its check byte disagrees?** The damage may be in its length byte, and
  nothing can tell. We trust the declared length, since searching the dropped frame would take sync
  words in its payload for frames. So a damaged length, or a sync word in the noise between frames,
  can hide the frames in the next 256 bytes, and the search can then resume inside a payload. So can
  a capture that begins in the middle of a frame. Only the check byte stands against a false frame
  there. So one flipped bit in a length can hide several good frames, and a stuck bit that they
  show, while the report counts one bad check byte. Only a format that keeps sync words out of its
  payloads can keep rule 4 whatever the damage.
- **Should the report count the bytes between frames?** It doesn't, so a frame whose sync word is
  damaged, or whose format we don't know, leaves no trace, and its payload is searched like any
  noise. A count would show the loss, but on a link that sends filler it would never be 0.
- **Should a partial check exit with 0?** It does, once a single reading has been compared and no bit
  is stuck, even if frames were dropped or elements were never read back. An element that's only read
  back at steps where it has no command isn't listed either, and shows only in the count of readings
  with no command. The alternative is to list every commanded element that was never compared, and
  exit with 2.
- **Should the log's last line need a line ending?** It doesn't, since some editors leave that off.
  So a log that's cut short in its last number, as from `31` to `3`, is believed, and that can hide a
  stuck bit or name a healthy one.
- **Should a capture that's named twice be refused?** It's read twice, which names the same bits but
  counts its frames twice. A second `-` is an empty capture.

## Rules that must always hold
1. A bit is named stuck at one only if it reads one in every frame, and I asked for zero at least
   once. The same goes for stuck at zero, with the values swapped.
2. Every bit that meets that rule is named, with the true number of frames that show it.
3. No code is ever read from beyond its frame's declared length.
4. A sync word inside a frame's payload is never taken for a new frame.
5. A frame whose check byte disagrees is counted and dropped, and never decoded.
6. No capture, however damaged, crashes the tool or makes it hang.
7. I'm never told that the array is fine when nothing was compared.

## Other rules
- "Every frame" means every decoded frame that carries the element, in all the captures together.
- A frame shows a stuck bit if its command asked for the other value.
- A reading that has no command in the log can clear a bit, by reading the other value, but it can't
  show one.
- A frame begins once its whole sync word has arrived. A capture that ends partway through a sync
  word has no frame cut short.
- A capture's file is read up to the size that it had when it was opened, so frames that are added
  later are left out. If it shrinks meanwhile, the run exits with 2.
