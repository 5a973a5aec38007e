// The service log: a cable's age, the repairs that it has had, and the rates that have been sold.
import json { Json }
import ./cable { Cable, Db }

// How far an amplifier is turned up.
pub type BoostDb = Db where 0 <= it <= 6

// The file, which numbers spans and wavelengths from 1.
data Log { age_years: F64, repairs: List<Repair> = [], sold: List<Sale> = [] }
data Repair { span: Int, db: F64 where 0.0 <= it <= 100.0, boost_db: BoostDb = 0 }
data Sale { wavelength: Int, gbps: Int, to_year: F64 }

Log is Json

// A log that has been checked against its cable.
pub data Service {
  repair_count: Size,
  logged_db: List<F64>,        // the total of each span's repairs
  boosts_db: List<BoostDb>,    // and of their boosts
  days: List<F64>,             // the judged ones, in years from new. The first is today.
  contracts: List<Contract?>,  // the one that's running on each wavelength
}
  where days.size >= 2, "today and the last day are judged",
    contracts.all(sold => (sold?.judged_to else 0) < days.size),
    "a contract is judged to one of the days"

pub data Contract {
  rate: Size,  // a place in the cable's rates
  to_year: F64,
  judged_to: Size,  // the place of the first judged day that isn't before `to_year`
}

// A mistake in a service log.
pub data LogMistake { message: Text }

pub fn Service.age_years(self) -> F64 { @days[0] }

pub fn read(source: Str, described: Cable) -> Service {
  log = json.decode_strict<Log>(source, accepts_non_finite: false) catch e {
    fail LogMistake { message: e.public_message() }
  }

  if not 0.0 <= log.age_years < described.life_years {
    fail mistake("age_years", "must be at least 0, and below the life of {described.life_years}")
  }

  age_years = log.age_years.abs()  // JSON can say -0.
  days = judged_days(age_years, described.life_years)
  (logged_db, boosts_db) = totals_by_span(log.repairs, described.spans.size)
  Service {
    repair_count: log.repairs.size,
    logged_db,
    boosts_db,
    days,
    contracts: running_contracts(log.sold, described, days),
  }
}

// Returns today, each later whole year, and the last day.
fn judged_days(age_years: F64, life_years: F64) -> List<F64> {
  var days: List<F64> = [age_years], year = age_years.floor() + 1.0
  while year < life_years {
    days.push(year)
    year += 1.0
  }

  days.push(life_years)
  days
}

// The sum of one span's boosts, in hundredths of a decibel.
spec fn hundredths_logged(repairs: [Repair], span: Int) -> Int {
  repairs.sum(repair => if repair.span == span { repair.boost_db.units } else { 0 })
}

// Returns the total of each span's repairs, and of their boosts.
fn totals_by_span(repairs: [Repair], span_count: Size) -> (List<F64>, List<BoostDb>) {
  // Each amplifier is turned up by exactly the boosts that were logged for its own span.
  claim if succeeds {
    result.1.size == span_count
      and every at in 0..span_count { result.1[at].units == hundredths_logged(repairs, at + 1) }
  }

  // Repairs are refused just if one is in no span, or a span's boosts add up to more than 6 dB.
  claim succeeds == every repair in repairs {
    1 <= repair.span <= span_count and hundredths_logged(repairs, repair.span) <= 600
  }

  var losses_db = List.filled(span_count, 0.0), boosts_db = List<BoostDb>.filled(span_count, 0)
  for i, repair in repairs {
    invariant boosts_db.size == span_count and every at in 0..span_count {
      boosts_db[at].units == hundredths_logged(repairs[..i], at + 1)
    }

    if not 1 <= repair.span <= span_count {
      fail mistake("repairs[{i}].span", "must be 1 to {span_count}")
    }

    at = repair.span - 1
    losses_db[at] += repair.db
    boosts_db[at] = BoostDb.of(boosts_db[at] + repair.boost_db) else fail mistake(
      "repairs[{i}].boost_db",
      "span {repair.span}'s boosts add up to more than 6",
    )
  }

  (losses_db, boosts_db)
}

// It's judged up to and including the first day that isn't before the sale's end.
spec fn Contract.is_for(self, sale: Sale, described: Cable, days: [F64]) -> Bool {
  described.rates.get(@rate) is some(rate)
    and rate.gbps == sale.gbps
    and @to_year == sale.to_year
    and days.get(@judged_to) is some(year)
    and year >= sale.to_year
    and every earlier in days[..@judged_to] { not (earlier >= sale.to_year) }
}

spec fn Sale.fits(self, described: Cable) -> Bool {
  1 <= @wavelength <= described.channels.count
    and 0.0 <= @to_year <= described.life_years
    and any rate in described.rates { rate.gbps == @gbps }
}

spec fn Sale.clashes_with(self, other: Sale, today: F64) -> Bool {
  @wavelength == other.wavelength and @to_year > today and other.to_year > today
}

fn running_contracts(sold: [Sale], described: Cable, days: [F64]) -> List<Contract?> {
  require days.size > 0

  // No running contract is lost or changed, and there are no others.
  claim if succeeds {
    every sale in sold {
      if sale.to_year > days[0] {
        result.get(sale.wavelength - 1) is some(some(contract))
          and contract.is_for(sale, described, days)
      }
    }
  }

  claim if succeeds {
    every channel in 0..result.size {
      if result[channel] is not none {
        any sale in sold { sale.wavelength == channel + 1 and sale.to_year > days[0] }
      }
    }
  }

  // Sales are refused just if one doesn't fit the cable, or two are running on one wavelength.
  claim succeeds == every i, sale in sold {
    sale.fits(described) and every earlier in sold[..i] { not sale.clashes_with(earlier, days[0]) }
  }

  var contracts = List<Contract?>.filled(described.channels.count, none)
  for i, sale in sold {
    if not 1 <= sale.wavelength <= contracts.size {
      fail mistake("sold[{i}].wavelength", "must be 1 to {contracts.size}")
    }

    rate = described.rates.find_where(it => it.gbps == sale.gbps)
      else fail mistake("sold[{i}].gbps", "the cable has no rate of {sale.gbps}")
    to_year = sale.to_year
    if not 0.0 <= to_year <= described.life_years {
      fail mistake("sold[{i}].to_year", "must be 0 to {described.life_years}")
    }

    is_running = to_year > days[0]
    if not is_running { continue }
    if contracts[sale.wavelength - 1] is not none {
      fail mistake("sold[{i}].wavelength", "{sale.wavelength} already has a running contract")
    }

    judged_to = days.find_where(day => day >= to_year) else panic("the last day is judged")
    contracts[sale.wavelength - 1] = Contract { rate, to_year, judged_to }
  }

  contracts
}

fn mistake(field: Str, problem: Str) -> LogMistake {
  LogMistake { message: "\"{field}\": {problem}" }
}
