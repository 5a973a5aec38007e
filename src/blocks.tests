import random
import ./cable
import ./samples { chain_of, pacific }
import /test/cables { random_cable }

fn expect_plain_histories(built: Chain, seed: Int, number: Int) {
  block = Block.draw(built, Sample { seed, size: 1_000_000_000 }, number)
  for k in 0..width {
    drawn =
      block.wear.map(it => Wear { transmission: it.transmission[k], limit_mw: it.limit_mw[k] })
    expect drawn == history.draw(built, seed, number * width + k)
  }
}

test "each lane draws the plain version's history" (seed: Int, is_wild: Bool, number: u32) {
  expect_plain_histories(chain_of(random_cable(seed, is_wild)), seed, Int(number) % 62_500_000)
}

test "each lane draws the plain version's history on each judged day" (seed: Int, is_wild: Bool) {
  source = random_cable(seed, is_wild)
  logged = samples.service_of(source, seed) else return
  for day in chain.on_judged_days(cable.read(source), logged) {
    expect_plain_histories(day, seed, 0)
  }
}

test "each lane draws the plain version's history of a real cable" {
  built = chain_of(pacific)
  for number in 0..20 { expect_plain_histories(built, 1, number) }
}

test "a factor that's almost halfway between two floats is rounded the right way" (bits: u32) {
  low = F32.from_bits(bits % F32(1e4).bits())
  halfway = (F64(low) + F64(low.nextafter(1e5))) / 2.0
  db = 10.0 * halfway.log10()
  step = each(1e-14, 1e-11, 1e-10)
  powers = powers_of_two(k => (db + F64(k - 8) * step) * doublings_per_db)
  for_each_lane(~powers.unsure, k => {
    expect powers.values[k] == F32(chain.from_db(db + F64(k - 8) * step))
  })
}

// Returns the wait for the first span's first repair, in the first history.
fn first_wait(seed: Int) -> F64 {
  var rng = random.stream(seed, 0)
  _ = rng.next()
  var span_rng = random.new(rng.next())
  _ = span_rng.next()
  -(1.0 - span_rng.float()).ln()
}

test "a repair that comes on the cable's very last day is drawn as the plain version draws it" (
  seed: Int,
) {
  wait = first_wait(seed)
  var built = chain_of(samples.strait)
  built.stages[0].expected_repairs = wait.nextafter(each(0.0, wait, 99.0))
  expect_plain_histories(built, seed, 0)
}

test "a repair that comes today is drawn as the plain version draws it" (seed: Int) {
  var built = chain_of(samples.strait_with(`_year": 0.5`, `_year": 20`))
  year = first_wait(seed) / built.stages[0].expected_by(1.0)
  built.logged_to_year = year.nextafter(each(0.0, year, 99.0))
  expect_plain_histories(built, seed, 0)
}
