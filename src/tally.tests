import ./samples

test "the assured level is the one that many places from the top" (
  first: Level,
  rest: List<Level>,
) {
  levels = [first] + rest
  var spread = Spread {}
  for level in levels { spread.add(level, 1) }
  for place, level in levels.sorted().reversed() { expect spread.assured(place + 1) == level }
}

test "a rate needs its SNR and the margin" {
  expect needs_of(cable.read(samples.strait)) == [1300, 1750, 1970]
}
