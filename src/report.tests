// Checks every number in a printed report against the textbook's. The three parts on service are
// compared exactly, except where `error_db` would change one of their numbers.
import json
import ./printed { number }
import ./samples { strait }
import ./textbook { Logbook, State, Textbook }
import /test/cables { random_cable, random_log, varied_cable }
import ./cable
import ./fast
import ./service

// The program works in 32-bit floats, so its SNRs may be this far from the textbook's.
const error_db = 0.001

// What the textbook gives if every SNR is moved by the same error. The program's numbers have to be
// between those for the least error and the most. Levels are in hundredths of a decibel.
data Account {
  assured: List<Int>,
  qualified: List<List<Int>>,  // by wavelength and rate
  offers: List<Int>,           // in Gb/s, or 0
  level_sum: Int,
}

fn hundredths(db: Str) -> Int {
  (number(db) * 100.0).round().to_int() else panic("that's finite")
}

fn whole(cell: Str) -> Int {
  cell.replace(",", "").to_int() else panic("that's a whole number")
}

fn need_of(described: Cable, rate: Int) -> Int {
  hundredths("{described.rates[rate].snr_db}") + hundredths("{described.margin_db}")
}

fn millionths_required(described: Cable) -> Int {
  whole("{described.required_percent}".replace(".", ""))
}

fn quorum_of(described: Cable, histories: Int) -> Int {
  millionths = millionths_required(described)
  var quorum = 0
  while quorum * 1_000_000 < millionths * histories { quorum += 1 }
  quorum
}

// The rule as README.md has it, square root and all. At these sizes, a count that isn't exactly at
// the limit is much further from it than rounding could hide.
fn is_near_share(described: Cable, histories: Int, count: Int) -> Bool {
  (n, p) = (F64(histories), F64(millionths_required(described)) / 1e6)
  (F64(count) - n * p).abs() < 2.0 * (n * p * (1.0 - p)).sqrt() - 1e-10
}

// Returns the line that names these wavelengths, or no line if there are none.
fn too_close_lines(numbers: [Int]) -> List<Text> {
  if numbers.is_empty() { return [] }
  ["Too close to call without more histories: #" + numbers.map(it => "{it}").join(", #")]
}

// A history's last day, and each wavelength's worst SNR on the judged days before that.
data Ending { earlier_db: List<F64>, states: List<State> }

fn worse_of(a: [F64], b: [F64]) -> List<F64> {
  List.filled_by(a.size, channel => if b[channel] < a[channel] { b[channel] } else { a[channel] })
}

fn level_of(db: F64) -> Int { (db * 100.0).floor().to_int_clamped(-2000, 5000) }

// Returns the accounts for the least error and the most.
fn accounts(described: Cable, histories: [Ending]) -> (Account, Account) {
  book = Textbook(described)
  worst = histories.map(ending => worse_of(ending.earlier_db, book.snrs(ending.states)))
  (account(described, worst, -error_db), account(described, worst, error_db))
}

// `worst` has each history's worst SNRs.
fn account(described: Cable, worst: [List<F64>], error: F64) -> Account {
  quorum = quorum_of(described, worst.size)
  needs = List.filled_by(described.rates.size, rate => need_of(described, rate))
  var found = Account { assured: [], qualified: [], offers: [], level_sum: 0 }
  for channel in 0..described.channels.count {
    levels = worst.map(snrs => level_of(snrs[channel] + error))
    assured = levels.sorted()[levels.size - quorum]
    offers = List.filled_by(needs.size, rate => if needs[rate] <= assured {
      Int(described.rates[rate].gbps)
    } else {
      0
    })

    found.assured.push(assured)
    found.qualified.push(needs.map(need => levels.count(level => level >= need)))
    found.offers.push(offers.max() else panic("a cable has a rate"))
    found.level_sum += levels.sum()
  }

  found
}

// Returns the cells in each row of a table. A name may have one space in it, but not two.
fn cells_of(lines: [Str]) -> List<List<Text>> {
  lines.map(
    line => line.split_text("  ").filter(cell => not cell.is_blank()).map(cell => "{cell.trim()}")
  )
}

fn expect_textbook_report(source: Str, sample: Sample, span_count: Size) {
  described = cable.read(source)
  text = write(described, sample, fast.outcome(described, sample, span_count, none, parts: 2))
  earlier_db = Textbook(described).snrs(textbook.when_new(described))
  histories = List.filled_by(sample.size, n => {
    Ending { earlier_db, states: textbook.when_old(described, sample.seed, n) }
  })

  expect_tables(described, text, histories, span_count)
}

// Checks the parts that every report has.
fn expect_tables(described: Cable, text: Str, histories: [Ending], span_count: Size) {
  parts = text.split_text("\n\n").map(part => part.lines())
  (low, high) = accounts(described, histories)

  expect parts[0][2].ends_with("which is {quorum_of(described, histories.size).with_commas()}.")
  rows = cells_of(parts[1][1..])
  expect rows.size == described.channels.count
  for channel, row in rows { expect_wavelength(described, channel, row, low, high) }

  offers = rows.filter(row => row[3] != "-").map(row => whole(row[3]))
  expect parts[2][0].starts_with(
    "Total capacity: {offers.sum().with_commas()} Gb/s, on {offers.size} of"
  )

  close = rows.filter(row => [row[4], row[7]].any(count => {
    count != "-" and is_near_share(described, histories.size, whole(count))
  }))

  expect parts[2][1..].map(line => "{line}") == too_close_lines(close.map(row => whole(row[0])))

  expect_spans(described, histories, cells_of(parts[3][2..]), span_count, low, high)
}

fn expect_wavelength(described: Cable, channel: Int, row: [Text], low: Account, high: Account) {
  [place, thz, nm, gbps, qualified, spare, next, next_qualified, snr_db, ..] =
    row else panic("a short row")
  expect whole(place) == channel + 1
  expect (number(thz) - textbook.thz_of(described, channel)).abs() < 0.000051
  expect (
    number(nm) * 1e-9 * textbook.thz_of(described, channel) * 1e12 / 299_792_458.0 - 1.0
  ).abs() < 4e-6

  level = match snr_db {
    "lost" => -2000
    "50.00+" => 5000
    else => hundredths(snr_db)
  }

  expect low.assured[channel] <= level <= high.assured[channel]

  offered = if gbps == "-" { 0 } else { whole(gbps) }
  expect low.offers[channel] <= offered <= high.offers[channel]
  if described.rates.find_where(rate => rate.gbps == offered) is some(rate) {
    expect low.qualified[channel][rate] <= whole(qualified) <= high.qualified[channel][rate]
    expect hundredths(spare) == level - need_of(described, rate) and hundredths(spare) >= 0
  } else {
    expect [gbps, qualified, spare] == ["-", "-", "-"]
  }

  above = described.rates.map(rate => rate.gbps).filter(speed => speed > offered).min()
  if described.rates.find_where(rate => rate.gbps == above) is some(rate) {
    expect whole(next) == above
    expect low.qualified[channel][rate] <= whole(next_qualified) <= high.qualified[channel][rate]
  } else {
    expect [next, next_qualified] == ["-", "-"]
  }
}

fn expect_spans(
  described: Cable,
  histories: [Ending],
  rows: [List<Text>],
  span_count: Size,
  low: Account,
  high: Account,
) {
  // The least and the most that each repair could cost, in Gb/s and then in levels.
  costs = List.filled_by(described.spans.size, at => {
    (repaired_low, repaired_high) = accounts(described, histories.map(ending => {
      var repaired = copy ending
      repaired.states[at].loss_db += described.seabeds[described.spans[at].seabed].repair_db.high
      repaired
    }))

    (lost(low, repaired_high), lost(high, repaired_low))
  })

  listed = rows.map(row => whole(row[0]) - 1)
  expect Set.of(listed).size == rows.size and rows.size == min(span_count, costs.size)
  for place, row in rows {
    [_, name, from_km, seabed, repair_db, lost_gbps, lost_db] = row else panic("a short row")
    at = listed[place]
    span = described.spans[at]
    expect name == span.name and seabed == span.seabed
    expect (number(from_km) - described.spans[..at].map(it => it.km).sum()).abs() <= 0.5
    expect (number(repair_db) - described.seabeds[seabed].repair_db.high).abs() <= 0.005

    (least, most) = costs[at]
    expect least.0 <= whole(lost_gbps) <= most.0
    levels_per_db = 100.0 * F64(histories.size * described.channels.count)
    expect F64(least.1) / levels_per_db - 0.00051
      < number(lost_db)
      < F64(most.1) / levels_per_db + 0.00051

    // No span that's further down the list, or left off it, is sure to be hurt more.
    for other, cost in costs { expect listed[..place].has(other) or cost.0 <= most }
  }
}

fn lost(before: Account, after: Account) -> (Int, Int) {
  (before.offers.sum() - after.offers.sum(), before.level_sum - after.level_sum)
}

test "the Strait's report is the textbook's" {
  expect_textbook_report(strait, Sample { seed: 1, size: 1000 }, span_count: 10)
}

test "a short cable's report is the textbook's" (seed: Int, is_wild: Bool, more: u8, count: u8) {
  sample = Sample { seed, size: 1 + Int(more) % 30 }
  expect_textbook_report(random_cable(seed, is_wild), sample, 1 + Int(count) % 8)
}

test "a report is the textbook's, with any grid, curves and rates" (
  seed: Int,
  wavelengths: u8,
  spans: u8,
) {
  source = varied_cable(seed, 1 + Int(wavelengths) % 12, 1 + Int(spans) % 6)
  expect_textbook_report(source, Sample { seed, size: 20 }, span_count: 3)
}

test "a report is the textbook's when its counts and list come from estimates" {
  expect_textbook_report(
    varied_cable(each(1, 2), 3, 16),
    Sample { seed: 1, size: 320 },
    span_count: 3,
  )
}

fn expect_textbook_service(source: Str, log_source: Str, sample: Sample) {
  described = cable.read(source)
  logged = service.read(log_source, described)
  text = write(described, sample, fast.outcome(described, sample, 3, logged, parts: 2))

  (book, log) = (Textbook(described), json.decode<Logbook>(log_source))
  years = textbook.judged_years(described, log)
  var worst = List.filled(sample.size, List.filled(described.channels.count, F64.infinity()))
  var worst_to = List<List<List<F64>>>(), endings = List<Ending>()
  for year in years {
    endings = List.filled_by(sample.size, n => {
      Ending {
        earlier_db: worst[n],
        states: textbook.in_year(described, log, year, sample.seed, n),
      }
    })

    worst = endings.map(ending => worse_of(ending.earlier_db, book.snrs(ending.states)))
    worst_to.push(worst)
  }

  expect_tables(described, text, endings, span_count: 3)

  turned_up = Set.of(log.repairs.filter(splice => splice.boost_db > 0.0).map(splice => splice.span))
  expect text.lines()[3].ends_with(match turned_up.size {
    0 => " made."
    1 => " made and 1 amplifier turned up."
    else => " made and {turned_up.size} amplifiers turned up."
  })

  // The rest is compared word for word, unless an SNR is too near a need to say which side it's on.
  expected =
    [-error_db, error_db].map(error => service_rows(described, log, years, worst_to, error))
  if expected[0] != expected[1] { return }
  printed = text.split_text("\n\n").list()[4..].flat_map(part => cells_of(part.lines()))
  expect printed == expected[0]
}

// Returns the cells of the parts on service. `worst_to` has each history's worst SNRs to each year.
fn service_rows(
  described: Cable,
  log: Logbook,
  years: [F64],
  worst_to: [List<List<F64>>],
  error: F64,
) -> List<List<Text>> {
  by_year = worst_to.map(worst => account(described, worst, error))
  running = log.sold.filter(deal => deal.to_year > log.age_years)
  unsold = List
    .filled_by(described.channels.count, channel => channel)
    .filter(channel => not running.any(deal => deal.wavelength == channel + 1))

  var rows = contract_rows(described, running, years, worst_to, error)
  var sale_rows = List<List<Text>>()
  for channel in unsold {
    for gbps in described.rates.map(rate => Int(rate.gbps)).sorted().reversed() {
      last = by_year.find_last_where(found => found.offers[channel] == gbps) else continue
      sale_rows.push(["{channel + 1}", "{gbps}", "{years[last]}"])
    }
  }

  if not sale_rows.is_empty() {
    rows.push(["For sale:"])
    rows.push(["#", "Gb/s", "To year"])
    rows.append(sale_rows)
  }

  rows.push(["Capacity by term:"])
  rows.push(["To year", "Gb/s", "Unsold"])
  for day, found in by_year {
    unsold_gbps = unsold.sum(channel => found.offers[channel])
    rows.push(["{years[day]}", "{found.offers.sum()}", "{unsold_gbps}"])
  }

  rows
}

fn contract_rows(
  described: Cable,
  running: [textbook.Deal],
  years: [F64],
  worst_to: [List<List<F64>>],
  error: F64,
) -> List<List<Text>> {
  if running.is_empty() { return [] }
  quorum = quorum_of(described, worst_to[0].size)
  var rows: List<List<Text>> = [
    ["Contracts:"],
    ["#", "Gb/s", "To year", "Qualified", "Safe to", "Verdict"],
  ]
  var broken = Set<Int>(), close = List<Int>()
  for deal in running.sorted_by(deal => deal.wavelength) {
    rate = described.rates.find_where(it => it.gbps == deal.gbps) else panic("it has that rate")
    keeps = worst_to.map(worst => {
      worst.map(snrs => level_of(snrs[deal.wavelength - 1] + error) >= need_of(described, rate))
    })

    term = keeps[years.count(year => year < deal.to_year)]
    for number, is_kept in term {
      if not is_kept { broken.add(number) }
    }

    qualified = term.count(is_kept => is_kept)
    if is_near_share(described, term.size, qualified) { close.push(deal.wavelength) }
    safe_days = keeps.count(day => day.count(is_kept => is_kept) >= quorum)
    rows.push([
      "{deal.wavelength}",
      "{deal.gbps}",
      "{deal.to_year}",
      "{qualified}",
      if safe_days == 0 { "-" } else { "{years[safe_days - 1]}" },
      if qualified >= quorum { "safe" } else { "AT RISK" },
    ])
  }

  together = worst_to[0].size - broken.size
  noun = if together == 1 { "history" } else { "histories" }
  rows.push(["All contracts hold together in {together} {noun}."])
  rows + too_close_lines(close).map(line => [line])
}

test "a short cable's report in service is the textbook's" (seed: Int, is_wild: Bool, more: u8) {
  source = random_cable(seed, is_wild)
  if cable.read(source).life_years == 0.0 { return }
  log = random_log(seed, cable.read(source), most_years_left: 8.0)
  expect_textbook_service(source, log, Sample { seed, size: 1 + Int(more) % 20 })
}

test "the Strait's report is the textbook's, with any log and more or less nonlinear noise" (
  seed: Int,
  pick: u8,
) {
  source = samples.strait_with(`: 39`, ": {27 + Int(pick) % 13}")
    .replace(`"required_percent": 99`, `"required_percent": 80`)
  expect_textbook_service(source, random_log(seed, cable.read(source)), Sample { seed, size: 20 })
}

test "a report in service is the textbook's, with any grid, curves and rates" (
  seed: Int,
  wavelengths: u8,
  spans: u8,
) {
  source = varied_cable(seed, 1 + Int(wavelengths) % 8, 1 + Int(spans) % 6)
  if cable.read(source).life_years == 0.0 { return }
  log = random_log(seed, cable.read(source), most_years_left: 8.0)
  expect_textbook_service(source, log, Sample { seed, size: 10 })
}

test "a report is the textbook's when amplifiers with the most gain are turned up all the way" {
  // Some spans leave an amplifier saturated, and some leave it power to spare.
  source = samples.strait_with("[[192, 18.5], [194, 19.5], [195, 19]]", "[[193, 50]]")
    .replace(`"limit_dbm": 10`, `"limit_dbm": 40`)
    .replace(`"launch_dbm": 2`, `"launch_dbm": 30`)
    .replace(`"nonlinear_snr_db": 39`, each(`"nonlinear_snr_db": 200`, `"nonlinear_snr_db": 0`))
  losses_db = [0, 45, 42, 0]
  entries =
    List.filled_by(4, at => "\{\"span\": {at + 1}, \"db\": {losses_db[at]}, \"boost_db\": 6}")
  log = "\{\"age_years\": 23, \"repairs\": [{entries.join(", ")}]}"
  expect_textbook_service(source, log, Sample { seed: 1, size: 20 })
}
