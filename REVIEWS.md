# Reviews

## 2027-01-07, of 233ded6

**No bug found.** The gaps that could hurt a user are listed below, for the owner to decide.

### What was tried
- 3,000 generated runs, whose reports and exit codes all matched a model written from README.md. They
  mixed the three formats, stuck bits, wiring faults, damaged, malformed and unfinished frames, frames
  across a piece's end, the last step and element, `--warm-up`, `--tolerate` and standard input.
- Odd option values and file names. Logs with a byte-order mark, mixed line ends, NULs and huge numbers.
- Links, folders, slow pipes, closed streams, the same capture twice, the tool's output as its input,
  and a capture that shrinks, grows or is replaced while it's read. One that shrinks exits with 2, as
  NOTES.md says, though the message is just "it's busy".
- A log of 8 million lines, a report of 720,900 lines, 200 MB of noise, 100 MB of bare sync words and
  20,000 captures. Each took under 2 s. The log is held in memory, and one of 61 MB that commanded every
  64th element took 880 MB.

### For the owner to decide
Each of these was seen, and follows what README.md or NOTES.md says. Codes are (phase, attenuator).

1. **Exit 0 doesn't need a bit to have been compared both ways, or at all.** Readings with no command
   count toward testing it. With a log that has lost all but its first line, `0 5 0 0`, element 5 can
   read (0, 0), (63, 31) and then anything, and passes. With `--warm-up 1`, an element that's commanded
   only at step 0 passes with no reading compared, so it could have every bit inverted. The only sign
   is the count "with no command". Should only compared readings test a bit? The ticket's fifth case
   expects today's rule.
2. **Lost frames can hide a short, with exit 0 and no sign.** Short phase bit 1 to the AND of itself
   and bit 2, and run README.md's 22 steps. It's found. Now damage the sync words of steps 1 and 13.
   The report has 20 frames decoded, none dropped and no reading different, and it exits with 0.
   Should commands that were never read back be counted?
3. **`--tolerate` can pass a short.** In the same 22 steps, flip bit 1 of both of step 5's record bytes,
   which the XOR misses. With `--tolerate 3`, the short is tolerated and the run exits with 0.
4. **A warm-up that reads zeros keeps a bit from being named stuck at 1.** With `--warm-up 1`, the log
   `1 5 0 0`, `2 5 63 31`, and readings (0, 0), (4, 0), (63, 31), the report says `stuck bits: 0`, and
   lists phase bit 2 as untested and as `sometimes sticks at 1`. It exits with 1. The ticket's own
   controllers would do this to every bit that's stuck at 1. It's the open question in NOTES.md.
5. **In a capture that begins inside a frame, that frame's codes can be taken for another frame.** That
   goes for a warm-up frame too, whose codes then change the exit code. With the log and option of 4,
   put `cf fc 1d 0f 00 00 00 00 eb 90 06 00 01 00 05 04 00 06 00 4d` before two healthy frames. It's a
   packed frame of step 0 that has lost its first byte. The run blames element 5 and exits with 1. With
   that byte, or with zeros for the codes, it exits with 0. These codes were picked for the purpose.
6. **A log that's cut short in its last number blames healthy bits.** With `0 5 0 0` and then
   `1 5 63 3`, cut from `31`, a healthy element gets three faulty bits. Should a last line with no
   ending get a warning?
7. **A capture that's named twice can fail a healthy array.** With `--tolerate 1`, a capture that has
   one noisy reading exits with 0, and with 1 if it's named twice.
