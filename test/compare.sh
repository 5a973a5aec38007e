# The comparisons that the scripts share. Each takes the program's arguments.

# The fast version has to print --plain's report, which is left in the file `report`.
matches_plain() {
  "$PROGRAM" "$@" --plain > report
  grep -q '^Total capacity' report
  "$PROGRAM" "$@" > other
  diff report other
  matches_on_any_cores "$@"
}

# For a study that's too large for --plain. The report mustn't depend on the number of cores.
matches_itself() {
  "$PROGRAM" "$@" > report
  matches_on_any_cores "$@"
}

# The program has to print what's in `report`.
matches_on_any_cores() {
  for cores in 1 3 4; do
    STET_CORES=$cores "$PROGRAM" "$@" > other
    diff report other
  done
}
