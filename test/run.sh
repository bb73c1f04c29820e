#!/bin/sh
# Runs the built program, $PROGRAM, on a capture that's written out by hand.
set -eu

echo '1 2 0 0' > log
printf '\353\220\006\000\001\000\002\010\000\015' > capture
cat > expected <<END
frames in -: 1 decoded, 0 with a bad check byte, 0 malformed, 0 cut short
readings: 0 as commanded, 1 different, 0 with no command
phase bit 0 is untested in elements: 2
phase bit 1 is untested in elements: 2
phase bit 2 is untested in elements: 2
phase bit 4 is untested in elements: 2
phase bit 5 is untested in elements: 2
attenuator bit 0 is untested in elements: 2
attenuator bit 1 is untested in elements: 2
attenuator bit 2 is untested in elements: 2
attenuator bit 3 is untested in elements: 2
attenuator bit 4 is untested in elements: 2
stuck bits: 1
element 2: phase bit 3 is stuck at 1 (frames that show it: 1 of 1)
END

code=0
cat capture | "$PROGRAM" log - > out || code=$?
diff expected out
test "$code" = 1

# A report that can't be written is an error, and not a finding.
code=0
"$PROGRAM" log capture > /dev/full 2> err || code=$?
test "$code" = 2
test -s err
