#!/bin/sh
# Other tests run vector code a lane at a time. Given an optimized build, this one compares the real
# vector instructions with the plain version, on a cable of a real size.
set -eu
. "$(dirname "$0")/compare.sh"
cable=$(dirname "$0")/../examples/ocean.json

matches_plain "$cable" -n 1003 --spans 88

# In service, with every third amplifier turned up by a different amount.
repairs=$(seq 1 3 88 | awk '{ printf "%s{\"span\": %d, \"db\": 1, \"boost_db\": %.2f}", comma, $1, $1 / 15; comma = ", " }')
echo "{\"age_years\": 20.5, \"repairs\": [$repairs]}" > log.json
matches_plain "$cable" --service log.json -n 203 --spans 88
grep -q '30 amplifiers turned up' report
