# Notes

## Open questions about the spec
None.

## Rules that must always hold
1. A bit is named stuck at one just when it reads one in every frame, and I asked for zero at least
   once. It's named with the true number of frames that show it. The same goes for stuck at zero,
   with the values swapped.
2. No code is ever read from beyond its frame's declared length.
3. A sync word inside a frame's payload is never taken for a new frame. That's of frames as they
   arrived, and README.md's "Limits" says what damage can do.
4. A frame whose check byte disagrees is counted and dropped, and never decoded.
5. No capture, however damaged, crashes the tool or makes it hang.
6. A check exits with 0 only if something was compared, every bit of every element that I commanded
   has been read back as both 0 and 1 in compared frames, and no element's bits, added together, were
   wrong more often than I tolerate.
7. If frames are only lost, a stuck bit or a wiring fault that my log's steps after the warm-up would
   show never exits with 0.
8. Each bit of a commanded element that was read back after the warm-up is just one of these: seen
   both ways in its compared frames, named stuck, or listed as untested.
9. Each bit that ever differs from its command after the warm-up is just one of these: named stuck,
   listed as faulty, or counted as tolerated. No other bit is any of them.
10. The wiring faults given or counted for a bit are just those that fit it.
11. The codes that the elements read during the warm-up never change the exit code.
12. Each reading is in just one of the counts on the readings line.

## Other rules
- "Every frame" means every decoded frame that carries the element, in all the captures together. So
  a reading with no command can keep a bit from being named stuck, by reading the other value, though
  it can't show one. A bit that only moved in such readings, or in the warm-up, is faulty if it was
  ever wrong, whatever `--tolerate` says.
- An element that was read back, but has no compared frame, can be listed both as untested and as one
  where lost frames could hide a short.
- `--tolerate` doesn't limit how many elements have tolerated bits, and their readings still count as
  different.
- A short to one bit is one wiring fault, whether it's the AND or the OR that fits.
- A frame begins once its whole sync word has arrived. A capture that ends partway through a sync
  word has no frame cut short.
- A capture's file is read up to the size that it had when it was opened, so frames that are added
  later are left out. If it shrinks meanwhile, the run exits with 2.
