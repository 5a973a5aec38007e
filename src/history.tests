import ./samples { chain_of, days_of, never_repaired, strait, strait_with }

const draws = 10_000

fn to_db(factor: F32) -> F64 { 10.0 * F64(factor).log10() }

// Returns the loss that a span has gained, in each of many histories.
fn added_losses_db(source: Str, span: Int) -> List<F64> {
  built = chain_of(source)
  List.filled_by(
    draws,
    n => -to_db(draw(built, 1, n)[span].transmission) - built.stages[span].loss_db,
  )
}

fn mean(values: [F64]) -> F64 { values.sum() / F64(values.size) }

test "a new cable has the losses and limits in its file" (seed: Int, number: u32) {
  history = draw(chain_of(strait_with(`"life_years": 25`, `"life_years": 0`)), seed, number)
  expect history.map(wear => to_db(wear.transmission).to_fixed(4))
    == ["-15.0000", "-16.5000", "-18.0000", "-16.0000"]
  expect history.all(wear => wear.limit_mw == 10.0)
}

test "repairs come at the seabed's rate, with the seabed's loss" {
  // The West shore expects 0.5 × 0.09 × 25 = 1.125 repairs, of 0.5 dB on average. Each tolerance is
  // four standard errors.
  losses = added_losses_db(strait_with(`"high": 0.0002`, `"high": 0`), 0)
  expect (mean(losses) - 0.5625).abs() < 0.023
  unrepaired = F64(losses.count(db => db < 0.001)) / F64(draws)
  expect (unrepaired - (-1.125).exp()).abs() < 0.019
  expect losses.all(db => db.abs() < 0.001 or db > 0.199)
}

test "fiber ages by its length, at one rate along the whole cable" {
  source = never_repaired(strait)
  slope = added_losses_db(source, 1)
  trench = added_losses_db(source, 2)
  expect slope.all(db => -0.0001 < db < 0.5001)
  expect (mean(slope) - 0.25).abs() < 0.006
  for n in 0..draws { expect (trench[n] - 1.1 * slope[n]).abs() < 0.0001 }
}

test "each amplifier fades at a rate of its own" {
  built = chain_of(strait)
  histories = List.filled_by(draws, n => draw(built, 1, n))
  fades = histories.map(history => 10.0 - to_db(history[0].limit_mw))
  expect fades.all(db => -0.0001 < db < 0.5001)
  expect (mean(fades) - 0.25).abs() < 0.006
  expect 4800 < histories.count(history => history[0].limit_mw < history[1].limit_mw) < 5200
}

test "time never heals a span" (seed: Int, number: u32) {
  young = draw(chain_of(strait_with(`"life_years": 25`, `"life_years": 10`)), seed, number)
  for span, wear in draw(chain_of(strait), seed, number) {
    expect wear.transmission <= young[span].transmission and wear.limit_mw <= young[span].limit_mw
  }
}

test "an edit to one span leaves the other spans' histories alone" (seed: Int, number: u32) {
  edited = draw(chain_of(strait_with(`"km": 90`, `"km": 900`)), seed, number)
  expect edited[1..] == draw(chain_of(strait), seed, number)[1..]
}

test "at age 0, each judged day is the last of a new cable with that life" (
  seed: Int,
  number: u32,
) {
  days = days_of(strait, `{"age_years": 0}`)
  for year in [0, 1, 10, 25] {
    new = chain_of(strait_with(`"life_years": 25`, "\"life_years\": {year}"))
    expect draw(days[year], seed, number) == draw(new, seed, number)
  }
}

test "logged repairs add up, and replace just those before today" (seed: Int, number: u32) {
  // With no aging, all that a span loses is its repairs. The West shore expects 45 of those.
  source = strait_with(`"high": 0.0002`, `"high": 0`).replace(`_year": 0.5`, `_year": 20`)
  new = days_of(source, `{"age_years": 0}`).map(day => draw(day, seed, number)[0])
  log = `{"age_years": 10, "repairs": [{"span": 1, "db": 2}, {"span": 1, "db": 0.5}]}`
  for later, day in days_of(source, log) {
    wear = draw(day, seed, number)[0]
    since_db = to_db(new[10].transmission) - to_db(new[10 + later].transmission)
    expect (15.0 + 2.5 + since_db + to_db(wear.transmission)).abs() < 0.0001
    expect wear.limit_mw == new[10 + later].limit_mw
  }
}
