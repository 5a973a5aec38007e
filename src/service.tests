import ./samples { strait, strait_with }

const log = """
  \{"age_years": 21.5,
   "repairs": [\{"span": 3, "db": 2.5}, \{"span": 1, "db": 0.5}, \{"span": 3, "db": 100}],
   "sold": [\{"wavelength": 2, "gbps": 800, "to_year": 23},
            \{"wavelength": 2, "gbps": 400, "to_year": 21},
            \{"wavelength": 6, "gbps": 600, "to_year": 25}]}
  """

fn read_with(from: Str, to: Str) -> Service {
  expect log.contains(from)
  read(log.replace(from, to), cable.read(strait))
}

fn mistake_with(from: Str, to: Str) -> Text {
  _ = read_with(from, to) catch LogMistake(e) { return e.message }
  "none"
}

test "a log is read" {
  expect read(log, cable.read(strait)) == Service {
    repair_count: 3,
    logged_db: [0.5, 0.0, 102.5, 0.0],
    boosts_db: [0, 0, 0, 0],
    days: [21.5, 22.0, 23.0, 24.0, 25.0],
    contracts: [
      none,
      Contract { rate: 2, to_year: 23.0, judged_to: 2 },
      none,
      none,
      none,
      Contract { rate: 1, to_year: 25.0, judged_to: 4 },
    ],
  }
}

test "a log's two lists are optional, and an age of -0 is 0" {
  service = read(`{"age_years": -0.0}`, cable.read(strait))
  expect "{service.age_years()}" == "0" and service.days.size == 26
  expect service.repair_count == 0 and service.contracts.all(contract => contract is none)
}

test "the judged days are today, each later whole year and the last day, each once" {
  expect judged_days(2.0, 5.0) == [2.0, 3.0, 4.0, 5.0]
  expect judged_days(2.5, 5.5) == [2.5, 3.0, 4.0, 5.0, 5.5]
  expect judged_days(4.0, 5.0) == [4.0, 5.0]
  expect judged_days(0.25, 0.5) == [0.25, 0.5]
  expect judged_days(0.0, 100.0).size == 101
}

test "a contract ends on the day that the cable reaches its year" {
  expect read_with("21.5", "22.999").contracts[1]
    == Contract { rate: 2, to_year: 23.0, judged_to: 1 }
  expect read_with("21.5", "23").contracts[1] is none
}

test "an unknown or missing field is refused" {
  expect mistake_with(`"sold"`, `"sales"`).starts_with(`"sales": `)
  expect mistake_with(`"db": 0.5`, `"db": 0.5, "year": 1`).starts_with(`"repairs[1].year": `)
  expect mistake_with(`"age_years": 21.5,`, "") == `"age_years": is needed`
  expect mistake_with(`, "db": 0.5`, "") == `"repairs[1].db": is needed`
  expect mistake_with(`, "to_year": 21`, "") == `"sold[1].to_year": is needed`
}

test "an age has to be within the cable's life" {
  expect mistake_with("21.5", each("-0.01", "25", "1e300"))
    == `"age_years": must be at least 0, and below the life of 25`
}

test "a repair has to be in one of the spans, and 0 to 100 dB" {
  expect mistake_with(`"span": 1`, each(`"span": 0`, `"span": 5`))
    == `"repairs[1].span": must be 1 to 4`
  expect mistake_with(`"span": 1`, `"span": 4`) == "none"
  expect mistake_with("0.5", each("-0.1", "100.1")) == `"repairs[1].db": must be 0.0 to 100.0`
  expect mistake_with("0.5", "0") == "none"
}

// Returns a log with these boosts, as spans and dB, on repairs that lose nothing.
fn log_of_boosts(boosts: [(Int, Str)]) -> Text {
  repairs = boosts.map(((span, db)) => "\{\"span\": {span}, \"db\": 0, \"boost_db\": {db}}")
  "\{\"age_years\": 1, \"repairs\": [{repairs.join(", ")}]}"
}

fn read_boosts(boosts: [(Int, Str)]) -> List<BoostDb> {
  read(log_of_boosts(boosts), cable.read(strait)).boosts_db
}

test "a span's boosts add up exactly, and each span may have 6 dB" {
  // In floats, the second span's would come to just over 6.
  expect read_boosts([(2, "2.1"), (4, "6"), (2, "2.2"), (1, "0.01"), (2, "1.7"), (4, "0")])
    == [0.01, 6, 0, 6]
  expect read_boosts(List.filled(600, (1, "0.01"))) == [6, 0, 0, 0]
  expect read_boosts([(3, "3"), (2, "1"), (3, "3.01")]) fails LogMistake {
    message: `"repairs[2].boost_db": span 3's boosts add up to more than 6`,
  }
}

test "a boost is read as the cable file's decimals are" {
  expect read_boosts([(1, each("1.8", "1.80", "1.800", "18e-1", `"1.8"`))]) == [1.8, 0, 0, 0]
  expect read_boosts([(1, each("0", "-0", "-0.0"))]) == [0, 0, 0, 0]
}

test "a boost has to be 0 to 6 dB, with at most two decimal places" {
  (db, problem) = each(
    ("-0.01", "must be 0 to 6"),
    ("6.01", "must be 0 to 6"),
    ("1.805", "must have at most 2 digits after the point"),
    ("0.001", "must have at most 2 digits after the point"),
    ("1e300", "is out of range"),
    ("null", "is null"),
    ("true", "must be a number"),
    (`"much"`, "must be a number"),
  )
  expect read_boosts([(1, "1"), (2, db)]) fails LogMistake {
    message: "\"repairs[1].boost_db\": {problem}",
  }
}

test "even a contract that has ended has to fit the cable" {
  expect mistake_with(`2, "gbps": 400`, each(`0, "gbps": 400`, `7, "gbps": 400`))
    == `"sold[1].wavelength": must be 1 to 6`
  expect mistake_with("400", "500") == `"sold[1].gbps": the cable has no rate of 500`
  expect mistake_with("21}", each("-1}", "-0.01}", "25.01}", "26}", "1e300}"))
    == `"sold[1].to_year": must be 0 to 25`
  expect mistake_with("21}", each("0}", "-0.0}", "20.5}", "21.0}", "21.5}")) == "none"
}

test "a contract adds no judged day, and is judged to the first that isn't before its end" {
  (to_year, judged_to) = each((21.500001, 1), (22.0, 1), (22.000001, 2), (24.999999, 4))
  service = read_with("23}", "{to_year}}")
  expect service.days == [21.5, 22.0, 23.0, 24.0, 25.0]
  expect service.contracts[1] == Contract { rate: 2, to_year, judged_to }
}

test "a contract can run into the part year at the end of a life, but not past it" {
  described = cable.read(strait_with(`"life_years": 25`, `"life_years": 24.5`))
  expect read(log, described) fails LogMistake { message: `"sold[2].to_year": must be 0 to 24.5` }

  to_year = each(24.1, 24.5)
  expect read(log.replace("25}", "{to_year}}"), described).contracts[5]
    == Contract { rate: 1, to_year, judged_to: 4 }
}

test "a wavelength can't have two running contracts" {
  expect mistake_with("21}", "22}") == `"sold[1].wavelength": 2 already has a running contract`
}
