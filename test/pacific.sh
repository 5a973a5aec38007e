#!/bin/sh
# Runs the transpacific cable, where estimates settle most histories, through the built program.
set -eu
cable=$(dirname "$0")/../examples/pacific.json

for options in "-n 200" "-n 10000 --spans 0"; do
  "$PROGRAM" "$cable" $options > fast
  "$PROGRAM" "$cable" $options --plain > plain
  grep -q '^Total capacity' fast
  diff plain fast
done

# The plain version is too slow for the full studies. These are the checksums of their reports from
# before there were estimates, when every history was followed with every repair.
test "$("$PROGRAM" "$cable" -n 100000 | cksum)" = "663722726 14263"
test "$("$PROGRAM" "$cable" -n 1000000 --spans 0 | cksum)" = "2752194439 13435"

# Cores take whichever block is next, so this is where they could disagree about the estimates.
"$PROGRAM" "$cable" -n 10000 > usual
for cores in 1 3; do
  STET_CORES=$cores "$PROGRAM" "$cable" -n 10000 > fast
  diff usual fast
done
