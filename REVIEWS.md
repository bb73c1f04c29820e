# Reviews

## 2027-01-07, of 233ded6

**No bug found.** The gaps that could hurt a user are listed below, for the owner to decide.

### What was tried
- 3,000 generated runs, whose reports and exit codes all matched a model written from README.md. They
  mixed the three formats, stuck bits, wiring faults, damaged, malformed and unfinished frames, frames
  across a piece's end, the last step and element, `--warm-up`, `--tolerate` and standard input.
- Odd option values and file names. Logs with a byte-order mark, mixed line ends, NULs and huge numbers.
- Links, folders, slow pipes, closed streams, the same capture twice, the tool's output as its input,
  and a capture that shrinks, grows or is replaced while it's read. One that shrinks exits with 2, as
  NOTES.md says, though the message is just "it's busy".
- A log of 8 million lines, a report of 720,900 lines, 200 MB of noise, 100 MB of bare sync words and
  20,000 captures. Each took under 2 s. The log is held in memory, and one of 61 MB that commanded every
  64th element took 880 MB.

### For the owner to decide
Each of these was seen, and follows what README.md or NOTES.md says. Codes are (phase, attenuator).

1. **Exit 0 doesn't need a bit to have been compared both ways, or at all.** Readings with no command
   count toward testing it. With a log that has lost all but its first line, `0 5 0 0`, element 5 can
   read (0, 0), (63, 31) and then anything, and passes. With `--warm-up 1`, an element that's commanded
   only at step 0 passes with no reading compared, so it could have every bit inverted. The only sign
   is the count "with no command". Should only compared readings test a bit? The ticket's fifth case
   expects today's rule.
2. **Lost frames can hide a short, with exit 0 and no sign.** Short phase bit 1 to the AND of itself
   and bit 2, and run README.md's 22 steps. It's found. Now damage the sync words of steps 1 and 13.
   The report has 20 frames decoded, none dropped and no reading different, and it exits with 0.
   Should commands that were never read back be counted?
3. **`--tolerate` can pass a short.** In the same 22 steps, flip bit 1 of both of step 5's record bytes,
   which the XOR misses. With `--tolerate 3`, the short is tolerated and the run exits with 0.
4. **A warm-up that reads zeros keeps a bit from being named stuck at 1.** With `--warm-up 1`, the log
   `1 5 0 0`, `2 5 63 31`, and readings (0, 0), (4, 0), (63, 31), the report says `stuck bits: 0`, and
   lists phase bit 2 as untested and as `sometimes sticks at 1`. It exits with 1. The ticket's own
   controllers would do this to every bit that's stuck at 1. It's the open question in NOTES.md.
5. **In a capture that begins inside a frame, that frame's codes can be taken for another frame.** That
   goes for a warm-up frame too, whose codes then change the exit code. With the log and option of 4,
   put `cf fc 1d 0f 00 00 00 00 eb 90 06 00 01 00 05 04 00 06 00 4d` before two healthy frames. It's a
   packed frame of step 0 that has lost its first byte. The run blames element 5 and exits with 1. With
   that byte, or with zeros for the codes, it exits with 0. These codes were picked for the purpose.
6. **A log that's cut short in its last number blames healthy bits.** With `0 5 0 0` and then
   `1 5 63 3`, cut from `31`, a healthy element gets three faulty bits. Should a last line with no
   ending get a warning?
7. **A capture that's named twice can fail a healthy array.** With `--tolerate 1`, a capture that has
   one noisy reading exits with 0, and with 1 if it's named twice.

## 2027-01-07, a second review, of 9709bf5

**No bug found.** The code is the same as in the review above, so this one looked where that didn't.
README.md's "What's proved" wasn't gone through again.

### What was tried
- 55,413 damaged captures of README.md's 22 steps, in each format, from 8 elements that were healthy,
  had a stuck bit or had a short. Each had one bit flipped, one byte lost or doubled, four bytes zeroed,
  or its end cut off, at every position. None passed a bad array, and no single flipped bit failed a
  healthy one. The other damage sometimes got past the check byte and failed one (see 10).
- A log that comes a byte at a time, line ends on the edge of a read, Latin-1 comments and UTF-16.
  Captures that come in uneven pieces gave the same reports as their files.
- Sockets, terminals, non-blocking pipes, deleted and locked files, standard input that's partly read,
  signals, and few descriptors. Pipes that were idle for 330 s, and a reader that paused for 70 s.
- `..` through a link, names that aren't UTF-8, and a capture that's made or relinked while an earlier
  one is being read.
- A frame across the 4 GiB mark of a file, 3 GB through a pipe (24 s, and at most 32 MB of memory),
  100 MB of partial sync words or of empty frames (under 1 s each), and a log of 33 million lines in
  order of element (5 s).

### For the owner to decide
These are numbered on from the list above. Each was seen, and follows the rules in README.md or
NOTES.md. Codes are (phase, attenuator).

8. **`--tolerate` can pass a bit that's really stuck.** Take the log `0 5 0 0`, `1 5 63 31`, `2 5 0 0`,
   and readings (4, 0), (63, 31), (4, 0). With `--tolerate 1`, phase bit 2 is named stuck. Now flip
   bit 2 of both step 2's phase byte and its check byte, which gives `eb 90 06 00 02 00 05 00 00 01`.
   The bit is tolerated, and the run exits with 0. README.md says that a stuck bit is never tolerated,
   and that such damage has it "listed as faulty instead", so a user wouldn't expect this.
9. **`--tolerate` can pass an element that dies during the sweep.** In the 22 steps, let element 5 read
   (0, 0) from step 18 on. With `--tolerate 4`, the report ends `tolerated bits: 11, in elements: 5`,
   and the run exits with 0. Should so many tolerated bits in one element still count as noise?
10. **The XOR often misses a burst when neighbors are commanded alike,** since equal records cancel. In
    the 22 steps for elements 0 to 7, in the `bytes` format, zero the first two records of step 11. No
    frame is dropped, and a healthy array gets 20 faulty bits. Four zeroed bytes failed that array at
    296 of 525 positions, against 13 of 547 in `words` and none of 459 in `packed`. README.md's 22
    steps could be staggered from one element to the next.
11. **Noise between frames that holds a sync word isn't ignored,** even if every frame arrives whole.
    `eb 90` in front of element 5's 22 `bytes` frames hides them all (1 cut short, exit 2). It can also
    open a payload to the search. With the log `0 5 0 0`, `1 5 63 31`, put the good packed frame
    `1a cf fc 1d 0f 00 00 00 10 eb 90 06 00 01 00 05 04 00 06 00 86` before two healthy frames, and the
    run exits with 0. Put `eb 90 00` in front of that, and element 5 gets 10 faulty bits. These codes
    were picked for the purpose. README.md says that bytes between frames are ignored, and its "Limits"
    doesn't have this case.
12. **A log that has lost whole elements passes them unchecked.** Sort the 22 steps' log for 64 elements
    by element, and cut it after element 31. With a bit of element 40 stuck at 1, the run says
    `stuck bits: 0` and exits with 0. The only sign is `704 with no command`. Should elements that are
    read back but never commanded be listed?
13. **A live capture only gets a report if its input ends cleanly.** Ctrl-C prints nothing. A terminal
    that hangs up, or a connection that's reset, exits with 2 and just "the system reported an error",
    however many frames had come.
