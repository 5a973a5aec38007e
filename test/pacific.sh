#!/bin/sh
# Runs the transpacific cable, where estimates settle most histories, through the built program.
set -eu
cable=$(dirname "$0")/../examples/pacific.json

for options in "-n 200" "-n 10000 --spans 0"; do
  "$PROGRAM" "$cable" $options > fast
  "$PROGRAM" "$cable" $options --plain > plain
  grep -q '^Total capacity' fast
  diff plain fast
done

# The plain version is too slow for the full studies. These are the checksums of their reports from
# before there were estimates, when every history was followed with every repair, and before
# close counts were named.
test "$("$PROGRAM" "$cable" -n 100000 | grep -v '^Too close' | cksum)" = "663722726 14263"
test "$("$PROGRAM" "$cable" -n 1000000 --spans 0 | grep -v '^Too close' | cksum)" = "2752194439 13435"

# Cores take whichever block is next, so this is where they could disagree about the estimates.
"$PROGRAM" "$cable" -n 10000 > usual
for cores in 1 3; do
  STET_CORES=$cores "$PROGRAM" "$cable" -n 10000 > fast
  diff usual fast
done

# The estimates and the bounds allow for short spans. Every fifth span is cut to 0 to 40 km.
awk '/"km":/ && ++spans % 5 == 0 { sub(/"km": [0-9.]+/, "\"km\": " spans % 45) } 1' "$cable" > short.json
for options in "-n 200" "-n 10000 --spans 0"; do
  "$PROGRAM" short.json $options > fast
  "$PROGRAM" short.json $options --plain > plain
  grep -q '^Pacific: 180 spans, 10322 km' fast
  diff plain fast
done

# A share that's finer than 10,000 histories can show puts every wavelength in doubt.
sed 's/"required_percent": 99.9,/"required_percent": 99.999,/' "$cable" > fine.json
"$PROGRAM" fine.json --seed 5 --spans 0 > fast
grep -q '^Total capacity: 29,450 ' fast
grep -qx "Too close to call without more histories: #$(seq -s ', #' 120)" fast

# In service, with a contract that's safe and one that's at risk.
cat > log.json <<'END'
{"age_years": 0.5, "repairs": [{"span": 90, "db": 2.4}],
 "sold": [{"wavelength": 1, "gbps": 200, "to_year": 25}, {"wavelength": 120, "gbps": 250, "to_year": 20}]}
END
"$PROGRAM" "$cable" --service log.json -n 67 --plain > plain
grep -q ' safe$' plain
grep -q ' AT RISK$' plain
for cores in 1 3 4; do
  STET_CORES=$cores "$PROGRAM" "$cable" --service log.json -n 67 > fast
  diff plain fast
done
