#!/bin/sh
# Other tests run vector code a lane at a time. Given an optimized build, this one compares the real
# vector instructions with the plain version, on a cable of a real size.
set -eu
cable=$(dirname "$0")/../examples/ocean.json

"$PROGRAM" "$cable" -n 1003 --spans 88 > fast
"$PROGRAM" "$cable" -n 1003 --spans 88 --plain > plain
grep -q '^Total capacity' fast
diff plain fast

# The report doesn't depend on the number of cores either.
for cores in 1 3; do
  STET_CORES=$cores "$PROGRAM" "$cable" -n 1003 --spans 88 > fast
  diff plain fast
done

# Nor does it in service, with every third amplifier turned up by a different amount.
repairs=$(seq 1 3 88 | awk '{ printf "%s{\"span\": %d, \"db\": 1, \"boost_db\": %.2f}", comma, $1, $1 / 15; comma = ", " }')
echo "{\"age_years\": 20.5, \"repairs\": [$repairs]}" > log.json
"$PROGRAM" "$cable" --service log.json -n 203 --spans 88 --plain > plain
grep -q '30 amplifiers turned up' plain
for cores in 1 3 4; do
  STET_CORES=$cores "$PROGRAM" "$cable" --service log.json -n 203 --spans 88 > fast
  diff plain fast
done
