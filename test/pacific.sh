#!/bin/sh
# Runs the transpacific cable, where estimates settle most histories, through the built program.
set -eu
. "$(dirname "$0")/compare.sh"
cable=$(dirname "$0")/../examples/pacific.json

matches_plain "$cable" -n 200
matches_plain "$cable" -n 10000 --spans 0

# The plain version is too slow for the full studies. These are the checksums of their reports from
# before there were estimates, when every history was followed with every repair, and before
# close counts were named.
test "$("$PROGRAM" "$cable" -n 100000 | grep -v '^Too close' | cksum)" = "663722726 14263"
test "$("$PROGRAM" "$cable" -n 1000000 --spans 0 | grep -v '^Too close' | cksum)" = "2752194439 13435"

# Cores take whichever block is next, so this is where they could disagree about the estimates.
matches_itself "$cable" -n 10000

# The estimates and the bounds allow for short spans. Every fifth span is cut to 0 to 40 km.
awk '/"km":/ && ++spans % 5 == 0 { sub(/"km": [0-9.]+/, "\"km\": " spans % 45) } 1' "$cable" > short.json
for options in "-n 200" "-n 10000 --spans 0"; do
  matches_plain short.json $options
  grep -q '^Pacific: 180 spans, 10322 km' report
done

# A share that's finer than 10,000 histories can show puts every wavelength in doubt.
sed 's/"required_percent": 99.9,/"required_percent": 99.999,/' "$cable" > fine.json
"$PROGRAM" fine.json --seed 5 --spans 0 > report
grep -q '^Total capacity: 29,450 ' report
grep -qx "Too close to call without more histories: #$(seq -s ', #' 120)" report

# In service, with a contract that's safe and one that's at risk.
cat > log.json <<'END'
{"age_years": 0.5, "repairs": [{"span": 90, "db": 2.4}],
 "sold": [{"wavelength": 1, "gbps": 200, "to_year": 25}, {"wavelength": 120, "gbps": 250, "to_year": 20}]}
END
matches_plain "$cable" --service log.json -n 67
grep -q ' safe$' report
grep -q ' AT RISK$' report
