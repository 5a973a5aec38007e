#!/bin/sh
# Runs large studies through the built program, and checks the sum and the counts in each report.
set -eu
examples=$(dirname "$0")/../examples

# Takes the number of wavelengths, the number of histories that a rate needs, and the least and the
# most that a count can be if it's too close to call.
check_report() {
  awk -v wavelengths="$1" -v quorum="$2" -v least="$3" -v most="$4" '
    function is_close(count) { return count != "-" && least <= count && count <= most }
    /Spare dB/ { in_table = 1; next }
    /^$/ { in_table = 0 }
    in_table {
      rows += 1
      if ($4 != "-") { sum += $4; if ($5 < quorum || $6 < 0) wrong += 1 }
      if ($7 != "-" && $8 >= quorum) wrong += 1
      if (is_close($5) || is_close($8)) doubtful[++doubts] = "#" $1
    }
    /^Total capacity/ { gsub(",", "", $3); total = $3 + 0 }
    /^Too close/ {
      named = split(substr($0, index($0, "#")), names, ", ")
      for (i = 1; i <= named; i++) if (names[i] != doubtful[i]) wrong += 1
    }
    END { exit !(rows == wavelengths && sum > 0 && sum == total && named == doubts && wrong == 0) }
  ' report
}

"$PROGRAM" "$examples/ocean.json" -n 100000 > report
check_report 60 99000 98938 99062

# The most wavelengths that a cable can have, with flat curves.
sed -e 's/"count": 6, .*/"count": 100000, "first_thz": 150, "spacing_ghz": 1, "symbol_rate_gbd": 1, "launch_dbm": -20/' \
  -e 's/"gain_db": .*/"gain_db": [[193, 18]],/' \
  -e 's/"limit_dbm": 10/"limit_dbm": 30/' \
  -e 's/\[\[192, 0.5\].*\]\]/[[193, 1]]/' "$examples/strait.json" > wide.json
"$PROGRAM" wide.json -n 20 > report
check_report 100000 20 19 20

# Takes the number of judged days, for a report with no contracts. Each capacity has to be the sum of
# what's for sale to that day, and no more than the one before. The last is the total.
check_terms() {
  awk -v days="$1" '
    /^Total capacity/ { gsub(",", "", $3); total = $3 + 0 }
    /^For sale:|^Capacity by term:/ { part = $1; getline; next }
    /^$/ { part = "" }
    part == "For" { ending[$3] += $2; if ($1 == last) starting[last_year] += $2; else sum += $2 }
    part == "For" { last = $1; last_year = $3 }
    part == "Capacity" {
      if ($2 != sum || $3 != sum || (rows > 0 && $2 > gbps)) wrong += 1
      rows += 1; gbps = $2; sum += starting[$1] - ending[$1]
    }
    END { exit !(rows == days && gbps == total && wrong == 0) }
  ' report
}

echo '{"age_years": 0}' > log.json
"$PROGRAM" "$examples/pacific.json" --service log.json > report
check_report 120 9990 9984 9996
check_terms 26

# The most judged days, with the most wavelengths, and a rate that lasts that long.
sed -e 's/"life_years": 25/"life_years": 100/' -e 's/"snr_db": 12.5/"snr_db": 5/' wide.json > old.json
"$PROGRAM" old.json --service log.json -n 16 > report
check_report 100000 16 16 16
check_terms 101

# The most gain that an amplifier can have, turned up all the way, at the most wavelengths.
sed -e 's/\[\[193, 18\]\]/[[193, 50]]/' wide.json > loud.json
repairs=$(seq 4 | awk '{ printf "%s{\"span\": %d, \"db\": 0, \"boost_db\": 6}", comma, $1; comma = ", " }')
echo "{\"age_years\": 20, \"repairs\": [$repairs]}" > log.json
"$PROGRAM" loud.json --service log.json -n 16 > report
grep -q '4 amplifiers turned up' report
check_report 100000 16 16 16
check_terms 6
