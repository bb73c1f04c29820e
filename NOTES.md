# Notes

## Open questions about the spec
None.

## Rules that must always hold
1. A bit is named stuck at one only if it reads one in every frame, and I asked for zero at least
   once. The same goes for stuck at zero, with the values swapped.
2. Every bit that meets that rule is named, with the true number of frames that show it.
3. No code is ever read from beyond its frame's declared length.
4. A sync word inside a frame's payload is never taken for a new frame. That's of frames as they
   arrived, and README.md's "Limits" says what damage can do.
5. A frame whose check byte disagrees is counted and dropped, and never decoded.
6. No capture, however damaged, crashes the tool or makes it hang.
7. I'm never told that the array is fine when nothing was compared.
8. A check exits with 0 only if every bit of every element that I commanded has been read back as
   both 0 and 1 in compared frames.
9. Each bit of a commanded element that was read back after the warm-up is just one of these: seen
   both ways in its compared frames, named stuck, or listed as untested.
10. Each bit that ever differs from its command after the warm-up is just one of these: named stuck,
    listed as faulty, or counted as tolerated. No other bit is any of them.
11. A check never exits with 0 if an element's bits, added together, were wrong more often than I
    tolerate.
12. The wiring faults given or counted for a bit are just those that fit it.
13. The codes that the elements read during the warm-up never change the exit code.
14. Each reading is in just one of the counts on the readings line.
15. If frames are only lost, a stuck bit or a wiring fault that my log's steps after the warm-up would
    show never exits with 0.

## Other rules
- "Every frame" means every decoded frame that carries the element, in all the captures together.
  That includes warm-up frames.
- With `--warm-up N`, the steps numbered below N are the warm-up, wherever their frames come. Nothing
  counts as asked for in them, so their readings are never wrong and their frames are never compared.
  Both numbers in a stuck or faulty bit's line leave those frames out.
- If N is above 0, the readings line has a fourth count, which takes every warm-up reading.
- A frame shows a stuck bit if its command asked for the other value.
- A reading that has no command in the log, or is in the warm-up, can keep a bit from being named
  stuck, by reading the other value, but it can't show one.
- A bit is untested if the log commands its element at any step, a decoded frame carries that element
  after the warm-up, and the bit neither reads both 0 and 1 in the element's compared frames nor is
  named stuck. A bit can be both untested and faulty.
- A commanded element that only warm-up frames carry is listed as never read back.
- Each bit that's untested in any element gets a line, just before `stuck bits: N`, unless nothing
  was compared.
- An element that was read back, but has no compared frame, can be listed both as untested and as one
  where lost frames could hide a short. Neither is listed if nothing was compared.
- With no stuck or faulty bit, an untested bit, a short that lost frames could hide or a commanded
  element that was never read back makes the run exit with 3. A dropped frame alone doesn't.
- Only an element's compared frames, which have a command for it, count toward a bit's cause and
  toward tolerating it. So a bit that only moved in the warm-up, or in readings with no command,
  isn't stuck, but it's faulty if it was ever wrong, whatever `--tolerate` says.
- A faulty bit makes the run exit with 1, and a tolerated one doesn't affect the exit code.
- `--tolerate N` limits each element's tolerated bits, in all the captures together. A frame with two
  of them wrong counts twice. It doesn't limit how many elements have tolerated bits, and their
  readings still count as different.
- A short to one bit is one wiring fault, whether it's the AND or the OR that fits.
- A frame begins once its whole sync word has arrived. A capture that ends partway through a sync
  word has no frame cut short.
- A capture's file is read up to the size that it had when it was opened, so frames that are added
  later are left out. If it shrinks meanwhile, the run exits with 2.
