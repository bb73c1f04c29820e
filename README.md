# Stuck Phase Bit Finder

`stuckbits` compares what a phased array's elements read back with what they were commanded, and
names each phase or attenuator bit that seems stuck.

A bit is stuck at 1 if it reads 1 in every frame that carries its element, and at least one of those
frames was commanded 0. The frames that were commanded 0 are the ones that *show* it. Stuck at 0 is
the same, with the values swapped. So command each bit both ways, or it can't be caught.

## Running it

    stet build -o tmp/stuckbits
    tmp/stuckbits LOG CAPTURE...

A capture is a file, or `-` for standard input. For example, in bash:

    printf '%s\n' '0 4 0 0' '0 5 0 0' '1 4 63 31' '1 5 63 31' > tmp/commands
    printf '\xeb\x90\x08\x00\x00\x00\x04\x00\x00\x04\x00\x08' > tmp/capture
    printf '\xeb\x90\x08\x00\x01\x00\x04\x3f\x1f\x3f\x0f\x1d' >> tmp/capture
    tmp/stuckbits tmp/commands tmp/capture

prints

    frames in tmp/capture: 2 decoded, 0 with a bad check byte, 0 malformed, 0 cut short
    readings: 2 as commanded, 2 different, 0 with no command
    stuck bits: 2
    element 5: phase bit 2 is stuck at 1 (frames that show it: 1 of 2)
    element 5: attenuator bit 4 is stuck at 0 (frames that show it: 1 of 2)

A reading is one element's codes in one frame, and bit 0 is a code's least significant. Any elements
that the log commands but no decoded frame carries are listed too.

It exits with 0 if no bit is stuck, and 1 if one is. It exits with 2 if an input can't be read, the
log has a bad line, no reading could be compared with a command, or the report can't be written.

Captures are read a piece at a time, so their size doesn't affect its memory. It takes about a third
of a second for 78 MB of frames from 65,536 elements.

## The command log

Each line is `STEP ELEMENT PHASE ATTENUATOR`, in decimal, and `#` starts a comment. A step is one
setting of the array, and its number comes back in the frames. Steps and elements go from 0 to 65535,
phase codes to 63, and attenuator codes to 31. Lines may be in any order and may repeat, but two that
give an element different codes at the same step are an error.

## The frames

| Part | Bytes | |
|-|-|-|
| Sync word | 2 to 4 | Says what the format is |
| Length | 1 | The size of the payload |
| Payload | 4 to 255 | The step (2 bytes), the first element (2 bytes), and a record for each element from that one on, padded to a whole byte |
| Check byte | 1 | Covers the length and the payload |

| Format | Sync word | Record | Check byte |
|-|-|-|-|
| bytes | `EB 90` | `..pppppp ...aaaaa` | XOR |
| words | `FA F3 20` | `.....aaa aapppppp` | Sum, modulo 256 |
| packed | `1A CF FC 1D` | `ppppppaa aaa`, with no gap between records | CRC-8, with polynomial 0x07, starting from 0 |

Everything is most significant bit first. `p` is the phase code, `a` is the attenuator code, and `.`
is ignored, as are the padding and any bytes between frames. The formats are a table in
src/formats.stet.

A frame is counted and dropped if its check byte disagrees, if the capture ends inside it (*cut
short*), or if its payload isn't a step, an element and whole records up to element 65535
(*malformed*). A dropped frame's length is still trusted, and NOTES.md says what that costs.

## What's proved

- For any series of decoded frames and their commands, the tally's masks give the same answer as
  checking each bit of each frame. That answer follows the rule above exactly, with the right numbers
  of frames, and the list of findings has those bits and no others.
- An element that always read what it was commanded is never named.
- A frame whose check byte disagrees is counted, and changes nothing else.
- Decoding is given only the frame's own bytes and never reads outside them, and every record of a
  decoded frame lies within its declared length.
- Of the frames found in a piece of a capture, each ends where its length says, and none begins
  inside another. The scan of a piece always ends, and holds back less than one frame for the next.
- A command that's stored is the one that's looked up for its step and element.
- No input makes the tool's own code index out of range or overflow, apart from its 64-bit counts,
  which are checked as it runs.

## What's only tested

- That every frame is found, including one that spans two pieces of a capture.
- The arithmetic of the check bytes, and which bits of a record are which code.
- Parsing the log, handing each decoded frame and its commands to the tally, the other counts, the
  report's text and the exit codes.
