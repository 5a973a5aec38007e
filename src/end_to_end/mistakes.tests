// What the command says of a mistake in the cable file or the log.
import server/scenarios { run_command }
import ../main { expect_refusal, with_files }
import ../samples { strait, strait_log, strait_with }

test "a mistake in the cable file ends the command with 1" with scenarios {
  source = strait_with(`"km": 110`, `"km": -1`)
  expect_refusal(source, log: none, `cable.json: "spans[2].km": must be 0.0 to 1000.0`)
}

test "with a log, a mistake in the cable file still names that" with scenarios {
  source = strait_with(`"seabed": "deep"`, `"seabed": "mud"`)
  log = each(strait_log, `{"age_years": 3}`)
  expect_refusal(source, log, `cable.json: span "Slope": no seabed is named "mud"`)
}

test "the cable file is read before the log, but its names are looked up after" with scenarios {
  (from, to, mistake) = each(
    (`"km": 110`, `"km": -1`, `cable.json: "spans[2].km": must be 0.0 to 1000.0`),
    (`"seabed": "deep"`, `"seabed": "mud"`, `log.json: "age_years": is needed`),
  )
  expect_refusal(strait_with(from, to), log: `{}`, mistake)
}

test "a mistake in the log ends the command with 1, and names the log" with scenarios {
  (log, mistake) = each(
    (`{"age_years": 25}`, `"age_years": must be at least 0, and below the life of 25`),
    (`{"age_years": 10, "repairs": [{"span": 5, "db": 1}]}`, `"repairs[0].span": must be 1 to 4`),
    (
      `{"age_years": 10, "sold": [{"wavelength": 2, "gbps": 400, "to_year": 12}, `
        + `{"wavelength": 2, "gbps": 600, "to_year": 20}]}`,
      `"sold[1].wavelength": 2 already has a running contract`,
    ),
    (
      `{"age_years": 10, "repairs": [{"span": 3, "db": 2, "boost_db": -0.5}]}`,
      `"repairs[0].boost_db": must be 0 to 6`,
    ),
    (
      `{"age_years": 10, "repairs": [{"span": 3, "db": 3, "boost_db": 3}, `
        + `{"span": 2, "db": 1, "boost_db": 1}, {"span": 3, "db": 4, "boost_db": 3.01}]}`,
      `"repairs[2].boost_db": span 3's boosts add up to more than 6`,
    ),
    (`{}`, `"age_years": is needed`),
  )
  expect_refusal(strait, log, "log.json: {mistake}")
}

test "a contract can't outlast the cable, or run beside another on its wavelength" with scenarios {
  (life, sold, mistake) = each(
    (
      25.5,
      `{"wavelength": 4, "gbps": 800, "to_year": 25.51}`,
      `"sold[0].to_year": must be 0 to 25.5`,
    ),
    (
      25.0,
      `{"wavelength": 4, "gbps": 800, "to_year": 18.5}, {"wavelength": 4, "gbps": 600, "to_year": 25}`,
      `"sold[1].wavelength": 4 already has a running contract`,
    ),
  )
  source = strait_with(`"life_years": 25`, "\"life_years\": {life}")
  expect_refusal(source, "\{\"age_years\": 18.2, \"sold\": [{sold}]}", "log.json: {mistake}")
}

test "a name in a message about a mistake can't send control characters" with scenarios {
  with_files(strait_with(`"deep": {`, `"\u001b[2J": {}, "deep": {`), log: none, () => {
    refused = run_command("cable.json")
    expect refused.exit_code == 1 and refused.stderr.contains("[2J")
    expect not refused.stderr.bytes.has(27)
  })
}
