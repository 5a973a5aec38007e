// Checks every number in a printed report against the textbook's.
import ./samples { strait }
import ./textbook { State, Textbook }
import /test/cables { random_cable, varied_cable }
import ./cable
import ./fast

// The program works in 32-bit floats, so its SNRs may be this far from the textbook's.
const error_db = 0.001

// What the textbook gives if every SNR is moved by the same error. The program's numbers have to be
// between those for the least error and the most. Levels are in hundredths of a decibel.
data Account {
  assured: List<Int>,
  qualified: List<List<Int>>,  // by wavelength and rate
  offers: List<Int>,           // in Gb/s, or 0
  level_sum: Int,
}

fn hundredths(db: Str) -> Int {
  (number(db) * 100.0).round().to_int() else panic("that's finite")
}

fn number(cell: Str) -> F64 {
  cell.replace(",", "").to_float() else panic("that's a number")
}

fn whole(cell: Str) -> Int {
  cell.replace(",", "").to_int() else panic("that's a whole number")
}

fn need_of(described: Cable, rate: Int) -> Int {
  hundredths("{described.rates[rate].snr_db}") + hundredths("{described.margin_db}")
}

fn quorum_of(described: Cable, histories: Int) -> Int {
  millionths = whole("{described.required_percent}".replace(".", ""))
  var quorum = 0
  while quorum * 1_000_000 < millionths * histories { quorum += 1 }
  quorum
}

// Returns the accounts for the least error and the most.
fn accounts(described: Cable, histories: [List<State>]) -> (Account, Account) {
  book = Textbook(described)
  first_day = book.snrs(textbook.when_new(described))
  last_days = histories.map(states => book.snrs(states))
  (
    account(described, first_day, last_days, -error_db),
    account(described, first_day, last_days, error_db),
  )
}

fn account(described: Cable, first_day: [F64], last_days: [List<F64>], error: F64) -> Account {
  quorum = quorum_of(described, last_days.size)
  needs = List.filled_by(described.rates.size, rate => need_of(described, rate))
  var found = Account { assured: [], qualified: [], offers: [], level_sum: 0 }
  for channel, new_db in first_day {
    levels = last_days.map(snrs => {
      db = if snrs[channel] < new_db { snrs[channel] } else { new_db }
      ((db + error) * 100.0).floor().to_int_clamped(-2000, 5000)
    })

    assured = levels.sorted()[levels.size - quorum]
    offers = List.filled_by(needs.size, rate => if needs[rate] <= assured {
      Int(described.rates[rate].gbps)
    } else {
      0
    })

    found.assured.push(assured)
    found.qualified.push(needs.map(need => levels.count(level => level >= need)))
    found.offers.push(offers.max() else panic("a cable has a rate"))
    found.level_sum += levels.sum()
  }

  found
}

// Returns the cells in each row of a table. A name may have one space in it, but not two.
fn cells_of(lines: [Str]) -> List<List<Text>> {
  lines.map(
    line => line.split_text("  ").filter(cell => not cell.is_blank()).map(cell => "{cell.trim()}")
  )
}

fn expect_textbook_report(source: Str, sample: Sample, span_count: Size) {
  described = cable.read(source)
  text = write(described, sample, fast.outcome(described, sample, span_count, none, parts: 2), none)
  parts = text.split_text("\n\n").map(part => part.lines())
  histories = List.filled_by(sample.size, n => textbook.when_old(described, sample.seed, n))
  (low, high) = accounts(described, histories)

  expect parts[0][2].ends_with("which is {quorum_of(described, sample.size).with_commas()}.")
  rows = cells_of(parts[1][1..])
  expect rows.size == described.channels.count
  for channel, row in rows { expect_wavelength(described, channel, row, low, high) }

  offers = rows.filter(row => row[3] != "-").map(row => whole(row[3]))
  expect parts[2][0].starts_with(
    "Total capacity: {offers.sum().with_commas()} Gb/s, on {offers.size} of"
  )
  expect_spans(described, histories, cells_of(parts[3][2..]), span_count, low, high)
}

fn expect_wavelength(described: Cable, channel: Int, row: [Text], low: Account, high: Account) {
  [place, thz, nm, gbps, qualified, spare, next, next_qualified, snr_db, ..] =
    row else panic("a short row")
  expect whole(place) == channel + 1
  expect (number(thz) - textbook.thz_of(described, channel)).abs() < 0.000051
  expect (
    number(nm) * 1e-9 * textbook.thz_of(described, channel) * 1e12 / 299_792_458.0 - 1.0
  ).abs() < 4e-6

  level = match snr_db {
    "lost" => -2000
    "50.00+" => 5000
    else => hundredths(snr_db)
  }

  expect low.assured[channel] <= level <= high.assured[channel]

  offered = if gbps == "-" { 0 } else { whole(gbps) }
  expect low.offers[channel] <= offered <= high.offers[channel]
  if described.rates.find_where(rate => rate.gbps == offered) is some(rate) {
    expect low.qualified[channel][rate] <= whole(qualified) <= high.qualified[channel][rate]
    expect hundredths(spare) == level - need_of(described, rate) and hundredths(spare) >= 0
  } else {
    expect [gbps, qualified, spare] == ["-", "-", "-"]
  }

  above = described.rates.map(rate => rate.gbps).filter(speed => speed > offered).min()
  if described.rates.find_where(rate => rate.gbps == above) is some(rate) {
    expect whole(next) == above
    expect low.qualified[channel][rate] <= whole(next_qualified) <= high.qualified[channel][rate]
  } else {
    expect [next, next_qualified] == ["-", "-"]
  }
}

fn expect_spans(
  described: Cable,
  histories: [List<State>],
  rows: [List<Text>],
  span_count: Size,
  low: Account,
  high: Account,
) {
  // The least and the most that each repair could cost, in Gb/s and then in levels.
  costs = List.filled_by(described.spans.size, at => {
    (repaired_low, repaired_high) = accounts(described, histories.map(states => {
      var repaired = copy states
      repaired[at].loss_db += described.seabeds[described.spans[at].seabed].repair_db.high
      repaired
    }))

    (lost(low, repaired_high), lost(high, repaired_low))
  })

  listed = rows.map(row => whole(row[0]) - 1)
  expect Set.of(listed).size == rows.size and rows.size == min(span_count, costs.size)
  for place, row in rows {
    [_, name, from_km, seabed, repair_db, lost_gbps, lost_db] = row else panic("a short row")
    at = listed[place]
    span = described.spans[at]
    expect name == span.name and seabed == span.seabed
    expect (number(from_km) - described.spans[..at].map(it => it.km).sum()).abs() <= 0.5
    expect (number(repair_db) - described.seabeds[seabed].repair_db.high).abs() <= 0.005

    (least, most) = costs[at]
    expect least.0 <= whole(lost_gbps) <= most.0
    levels_per_db = 100.0 * F64(histories.size * described.channels.count)
    expect F64(least.1) / levels_per_db - 0.00051
      < number(lost_db)
      < F64(most.1) / levels_per_db + 0.00051

    // No span that's further down the list, or left off it, is sure to be hurt more.
    for other, cost in costs { expect listed[..place].has(other) or cost.0 <= most }
  }
}

fn lost(before: Account, after: Account) -> (Int, Int) {
  (before.offers.sum() - after.offers.sum(), before.level_sum - after.level_sum)
}

test "the Strait's report is the textbook's" {
  expect_textbook_report(strait, Sample { seed: 1, size: 1000 }, span_count: 10)
}

test "so is a short cable's" (seed: Int, is_wild: Bool, more: u8, count: u8) {
  sample = Sample { seed, size: 1 + Int(more) % 30 }
  expect_textbook_report(random_cable(seed, is_wild), sample, 1 + Int(count) % 8)
}

test "so is one with any grid, curves and rates" (seed: Int, wavelengths: u8, spans: u8) {
  source = varied_cable(seed, 1 + Int(wavelengths) % 12, 1 + Int(spans) % 6)
  expect_textbook_report(source, Sample { seed, size: 20 }, span_count: 3)
}

test "so is one whose counts and list come from estimates" {
  expect_textbook_report(
    varied_cable(each(1, 2), 3, 16),
    Sample { seed: 1, size: 320 },
    span_count: 3,
  )
}
