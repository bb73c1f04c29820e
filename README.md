# Stuck Phase Bit Finder

`stuckbits` is a command for engineers who commission a phased-array antenna. You command each element
to a phase code and an attenuator code, step by step, and capture what the elements' controllers read
back. The tool compares those captures with your log of the commands. It names each bit that's stuck
or reads wrong in some other way, and it tells you what was left unchecked.

## Running it

Build the tool in the project's folder:

    stet build -o tmp/stuckbits

It's run as `tmp/stuckbits [--tolerate N] [--warm-up N] LOG CAPTURE...`. Each line of the log is
`STEP ELEMENT PHASE ATTENUATOR`, and a capture is a file, or `-` for standard input.

This example, for bash, commands elements 4 and 5 to all zeros and then to all ones. It writes the two
frames that they send back, and checks them.

    printf '%s\n' '0 4 0 0' '0 5 0 0' '1 4 63 31' '1 5 63 31' > tmp/commands
    printf '\xeb\x90\x08\x00\x00\x00\x04\x00\x00\x04\x00\x08' > tmp/capture
    printf '\xeb\x90\x08\x00\x01\x00\x04\x3f\x1f\x3f\x0f\x1d' >> tmp/capture
    tmp/stuckbits tmp/commands tmp/capture

It prints this report and exits with 1, because two of element 5's bits never moved.

    frames in tmp/capture: 2 decoded, 0 with a bad check byte, 0 malformed, 0 cut short
    readings: 2 as commanded, 2 different, 0 with no command
    stuck bits: 2
    element 5: phase bit 2 is stuck at 1 (frames that show it: 1 of 2)
    element 5: attenuator bit 4 is stuck at 0 (frames that show it: 1 of 2)

## Testing an array

**A swap or a short can't show between bits that are always commanded alike.** A log of just all
zeros and all ones, like the example's, passes an array that has one, and exits with 0. So test a real
array with these 22 steps, which walk a single one across the eleven bits, and then a single zero.

| Steps | Phase | Attenuator |
|-|-|-|
| 0 to 5 | 1, 2, 4, 8, 16, 32 | 0 |
| 6 to 10 | 0 | 1, 2, 4, 8, 16 |
| 11 to 16 | 62, 61, 59, 55, 47, 31 | 31 |
| 17 to 21 | 63 | 30, 29, 27, 23, 15 |

**Stagger the steps:** at step S, give element E the codes of step (S + E) modulo 22. Each element
still gets all 22. This command writes that log for an array whose elements are 0 to 63.

    awk -v elements=64 'BEGIN {
      for (step = 0; step < 22; step++) {
        for (element = 0; element < elements; element++) {
          row = (step + element) % 22
          code = 2 ^ (row % 11)
          if (row >= 11) code = 2047 - code
          print step, element, code % 64, int(code / 64)
        }
      }
    }' > tmp/walk

Command the array as the log says, and capture what it reads back. Then run the tool with `tmp/walk`
as the log, followed by your captures. The array has passed if the tool exits with 0.

Staggering matters because neighbors that are commanded alike send equal records. Those cancel in the
`bytes` format's XOR, so a burst that wipes out two of them gets past the check byte. With eight
elements commanded alike, four zeroed bytes failed a healthy array, with exit 1, at 296 of 525
positions. Staggered, that fell to 1. At 45 others the burst cost two frames that could hide a short,
which exits with 3, and another capture makes up for that.

## Reading the report

A *reading* is one element's codes in one frame, and bit 0 is a code's least significant. An element's
*compared frames* are the decoded frames, in all the captures together, that carry it and have a
command for it. With `--warm-up`, a sweep's first steps are left out of most of what follows (see
"Warm-up steps").

A bit is *stuck* at 1 if it reads 1 in every frame that carries its element, and at least one of those
frames was commanded 0. The frames that were commanded 0 are the ones that *show* it. Stuck at 0 is
the same, with the values swapped. So command each bit both ways, or it can't be caught.

A bit is *faulty* if it differs from its command in any compared frame, and is neither named stuck nor
tolerated (see "Faulty bits" and "A noisy link").

A bit is *untested* if it doesn't read both 0 and 1 in its element's compared frames, and isn't named
stuck. Perhaps it was never commanded the other way, or the frames or the log's lines for that were
lost. A reading with no command tests nothing, so an element that was read back but has no compared
frame has eleven untested bits. Elements that the log never commands aren't listed.

Whatever was left unchecked comes just before `stuck bits`. First come the elements that the log
commands but no decoded frame carries. Of the other elements, those in which lost frames could hide a
short come next, and then there's a line for each bit that's untested in any of them.

    elements commanded but never read back: 70-71
    lost frames could hide a short in elements: 5, 8-9
    phase bit 2 is untested in elements: 4-7, 12

Lost frames *could hide a short* in an element if the log, at a step after the warm-up, commands one
of its bits to 1 and another to 0, and none of its compared frames has those two commanded that way.
So a lost frame that others make up for still passes.

| Exit code | When |
|-|-|
| 0 | No bit is stuck or faulty, every bit of every commanded element has read both 0 and 1 in compared frames, and no lost frames could hide a short |
| 1 | A bit is stuck or faulty |
| 2 | The command line is wrong, an input can't be read, the log has a bad line, no reading could be compared with a command, or the report can't be written |
| 3 | No bit is stuck or faulty, but a bit is untested, lost frames could hide a short, or a commanded element was never read back |

A tolerated bit doesn't affect the exit code.

Captures are read a piece at a time, so their size doesn't affect the tool's memory. A check takes
about a second for 78 MB of frames from 65,536 elements.

## Faulty bits

If any bits are faulty, they're listed after the stuck ones, in the same order, each with a cause.

    faulty bits: 2
    element 7: phase bit 1 follows phase bit 2 (wrong in 28 of 64 compared frames)
    element 7: phase bit 2 follows phase bit 1 (wrong in 28 of 64 compared frames)

Only compared frames count toward a cause. The first three causes are *wiring faults*, which can fit
only a bit that has read both values in those frames. X is any of the element's ten other bits, even
a stuck one.

| Cause | When |
|-|-|
| `is inverted` | It always read the opposite of its command |
| `follows X` | It always read what X was commanded. Two swapped lines follow each other |
| `is shorted to X` | It always read the AND of its own command and X's, or always the OR |
| `fits 7 wiring faults` | More than three wiring faults fit, so they're only counted |
| `sometimes sticks at 1`, or `at 0` | No wiring fault fits, and all its wrong readings were that value |
| `is erratic` | No wiring fault fits, and it has read wrong both ways |

Up to three wiring faults are joined by `or`, in the table's order and then in order of X, phase bits
first. After the 22 steps in "Testing an array", a bit that has one of the wiring faults fits no
other.

## A noisy link

Damage that the check byte misses makes a healthy bit read wrong now and then. `--tolerate N` allows
for that. N goes from 0 to 65535, and is 0 by default. A bit that differs from its command can
only be *tolerated* if all of these hold, so a bit that's named stuck never is:

- It's wrong in N compared frames at most.
- No wiring fault fits it.
- It has read right more often than wrong when commanded 0, and also when commanded 1.

Take an element's bits that meet those three conditions, and add up their numbers of wrong frames.
If the sum is N at most, they're all tolerated. If it's above N, none of them is, and each is faulty,
with its usual cause. Stuck bits and other faulty bits don't count toward the sum.

**An element that dies late enough can still pass for noise.** If it reads (0, 0) at just the last
of the 22 steps above, ten bits are wrong once each, and `--tolerate 10` passes it. If the last steps
command few bits to 1, a smaller N does. So keep N as low as the link allows.

If any bits are tolerated, the report ends with their number and their elements.

    tolerated bits: 4, in elements: 5-6, 9

## Warm-up steps

Controllers can read back zeros or stale codes for the first few steps of a sweep. `--warm-up N`
leaves the steps numbered below N out of the comparison, wherever their frames come, in any capture.
N goes from 0 to 65535, and is 0 by default.

- Nothing counts as asked for in a warm-up step. So a warm-up reading is never wrong, can't rule out
  a wiring fault, and doesn't use up `--tolerate`. Both numbers in a stuck or faulty bit's line leave
  out warm-up frames.
- Nor does it help a bit to pass, since a warm-up frame is never a compared frame. So an element
  that's only commanded in the warm-up has eleven untested bits. A commanded element that only warm-up
  frames carry is listed as never read back instead.
- A stuck bit still has to read the same in *every* frame. So a bit that's stuck at 1 in the later
  steps, but read 0 in the warm-up, is listed as untested and as faulty, with `sometimes sticks at 1`.
  The run exits with 1 either way.

If N is above 0, the readings line has a fourth count. It takes every warm-up reading, whether or not
the log has a command for it.

    readings: 2 as commanded, 0 different, 122 with no command, 62 in the warm-up

Warm-up frames still count in their capture's line. The whole log is checked, and an element that it
commands at any step has to be tested. Begin the 22 steps above at step N, so that none is left out.

## The command log

Each line is `STEP ELEMENT PHASE ATTENUATOR`, in decimal, and `#` starts a comment. A step is one
setting of the array, and its number comes back in the frames. Steps and elements go from 0 to 65535,
phase codes to 63, and attenuator codes to 31. Lines may be in any order and may repeat, but two that
give an element different codes at the same step are an error. A line ends with LF, CR LF or CR.

## The frames

| Part | Bytes | |
|-|-|-|
| Sync word | 2 to 4 | Says what the format is |
| Length | 1 | The size of the payload |
| Payload | 4 to 255 | The step (2 bytes), the first element (2 bytes), and a record for each element from that one on, padded to a whole byte |
| Check byte | 1 | Covers the length and the payload |

| Format | Sync word | Record | Check byte |
|-|-|-|-|
| bytes | `EB 90` | `..pppppp ...aaaaa` | XOR |
| words | `FA F3 20` | `.....aaa aapppppp` | Sum, modulo 256 |
| packed | `1A CF FC 1D` | `ppppppaa aaa`, with no gap between records | CRC-8, with polynomial 0x07, starting from 0 |

Everything is most significant bit first. `p` is the phase code, `a` is the attenuator code, and `.`
is ignored, as is the padding. So are any bytes between frames, unless they hold a sync word (see
"Limits"). The formats are a table in src/formats.stet.

A frame is counted and dropped if its check byte disagrees, if the capture ends inside it (*cut
short*), or if its payload isn't a step, an element and whole records up to element 65535
(*malformed*).

## Limits

- The three frame formats and the log's form are this tool's own. Check them against your
  controllers.
- A frame is paired with its command by step. A command counts for its own step alone, so a gap in
  the log never blames a bit.
- A dropped frame's length is trusted, so one damaged length can hide several good frames. After a
  damaged length or sync word, or in a capture that begins in the middle of a frame, the search may
  resume inside what was sent as a payload. Only the check byte stands against a false frame there.
- Damage that a check byte misses, such as the same bit flipped in two bytes under XOR, is believed.
  It can make a stuck bit seem to have read both ways, so that it's listed as faulty instead. If it
  makes most of the readings that would show that bit look right, the bit can pass. So on a noisy
  link, command each bit both ways several times.
- A wiring fault has to fit every compared frame, so one such damaged reading can rule out the true
  one. The bit is then given another cause, or tolerated if it's wrong seldom enough. A short is
  wrong in just 2 of the 22 steps above, so on a noisy link, repeat them until that's more than N.
- The bytes between frames aren't counted, so a frame whose sync word is damaged shows in no count.
- Bytes between frames aren't ignored if they hold a sync word. They're taken for the start of a
  frame, whose length can hide the good frames that follow.
- A log that has lost whole elements leaves them unchecked, and the run can exit with 0. The only sign
  is the count of readings with no command.
- The log's last line needs no ending, so a log that's cut short in its last number, as from `31` to
  `3`, is believed. That can hide a stuck bit or name a healthy one.
- A capture that's named twice counts twice. A second `-` is an empty capture.
- A live capture gets a report only if its input ends cleanly. Ctrl-C stops the tool with no verdict,
  and a terminal that hangs up or a connection that's reset makes it exit with 2. To be safe, save the
  capture to a file first.

## What's proved

The compiler proves the rules below, within the bounds that "Where the proofs stop" gives. In short,
the tool finds and decodes the frames as this page describes, it finds just the bits that are stuck,
faulty, tolerated or untested, and it exits with the code that the table gives if it finishes.

These rules are about what the tool works out. The reading of the log's file and the report's text are
only tested. The rules for frames are proved against src/rules/wire.stet, a separate statement of "The
frames" above.

**Finding frames**
- Each frame begins at the first sync word after the frame before it, and ends where its length byte
  says, so nothing within that length is taken for a sync word. Every such frame is found.
- A capture's frames are the same wherever its pieces end.

**Decoding**
- A frame has a bad check byte just when that differs from its format's XOR, sum or CRC-8. Any other
  is malformed just when its payload isn't a step, an element and whole records up to element 65535.
- The rest are decoded, with their step, their first element and all of their records, and each code
  comes from the bits that the table shows. Nothing is read from beyond the declared length.
- Each frame goes in just one of its capture's four counts, and a dropped one changes nothing else.

**Comparing**
- A line of the log is refused just when it's bad or contradicts an earlier one, and then the log is
  refused too. Any other line stores its own command, if it has one, and changes no other.
- Each decoded frame of each capture is tallied once, with the commands for its own step and
  elements, or with none if that step is in the warm-up. Nothing else is tallied.
- The four counts of readings are true of those frames, and each reading is in just one of them.

**The verdict**
- The bits named stuck are just those that meet the rule in "Reading the report", with their true
  numbers of frames after the warm-up. That's the same answer as checking each bit of each frame.
- An element that always read what it was commanded is never named stuck.
- The elements listed as never read back are just those that the log commands and no decoded frame
  carries after the warm-up.
- The elements in which lost frames could hide a short are just those that the rule above lists.
- The bits listed as untested are just those of commanded elements that the rules above call
  untested. Each bit of a commanded element that was read back after the warm-up is just one of
  these: seen both ways in compared frames, named stuck, or listed as untested.
- The faulty bits and the tolerated ones are just those that the rules above say. Each bit that ever
  differs from its command after the warm-up is just one of these: named stuck, listed as faulty, or
  counted as tolerated. No other bit is any of them.
- A faulty bit has its true numbers of wrong and compared frames, and the cause that the table of
  causes gives. The wiring faults that are named or counted for it are just those that fit it.
- Each stuck, faulty or tolerated bit is found once, in order of element and then of bit.

**The exit code**

A check *finishes* if it exits with 0, 1 or 3.
- A check only finishes after it has written a line for each stuck, faulty or untested bit, any count
  of tolerated bits, and any list of elements that were never read back or could hide a short.
- A check that finishes exits with 1 just when a bit is stuck or faulty. Otherwise it exits with 0 if
  every bit of every commanded element has read both 0 and 1 in compared frames and no lost frames
  could hide a short, and with 3 if not.
- If the frames that were decoded arrived unaltered, then a stuck bit or a wiring fault that the log's
  steps after the warm-up would show never exits with 0, whichever frames were lost and whatever
  `--tolerate` says.
- A check that finishes exits with 1 if a bit is really stuck and some compared frames would show it,
  so long as damage altered at most one of that bit's readings for every two such frames.
- A check never exits with 0 if an element's bits, added together, were wrong more often than
  `--tolerate` allows.
- If no reading after the warm-up had a command, the check exits with 2, and says nothing about any
  bit, not even "stuck bits: 0".
- The codes in the decoded warm-up frames never change the exit code of a check that finishes. It
  follows from the log, the options and the later frames alone.

**Damaged input**
- No input makes the tool's own code index out of range or overflow, apart from the counts below.
- Parsing a line of the log, scanning a piece of a capture and working out the results always end, and
  each piece gets further into the capture.

## Where the proofs stop

- They're about the bytes that arrived, and not the frames that were sent. If a sync word or a length
  byte is damaged, bytes are lost, or a capture begins in the middle of a frame, then frames can be
  missed, and the search can resume inside what was sent as a payload. Its codes can then pass for a
  frame and change the verdict, even if they were sent in the warm-up.
- They suppose that a capture doesn't change while it's read.
- That the verdict rests on all the captures' frames is proved for runs whose captures are all files.
  When one is `-`, that's only tested.
- They rely on the claims of Stet's own libraries, such as the one that searches for the sync words.
- Exit 0 doesn't mean that every command was checked. A step that was never read back isn't reported
  if other frames make up for it. Nor is an element that the log doesn't command at all.

## What's checked as it runs

- That the 64-bit counts of frames, readings, bits and log lines don't overflow.

## What's only tested

- That a check finishes when its inputs are good and there's something to compare. The proofs don't
  rule out a needless exit with 2.
- That the commands used in the comparison are just those in the log's file, however its lines end,
  and which message and line number a bad line gets.
- The report's text. That covers its wording and order, that each line has the right names and
  numbers, that the counts of frames, readings and faulty bits are printed, and that no line is extra
  or repeated. A plain model checks the whole report on generated logs and captures.
- That the 22 steps tell all the wiring faults apart, by trying each fault on each bit.
- The figures for a burst on the 22 steps, staggered and not.
- That no single flipped bit on the link passes an array with a stuck bit, in a short capture of
  each format.
- The command line, including which values `--tolerate` and `--warm-up` take, and that an input which
  can't be read or a report which can't be written gives a message.
- A sweep of the largest array, with a warm-up and without, by test/large.py.
