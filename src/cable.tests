import ./samples { strait, strait_with }

fn mistake_in(source: Str) -> Text {
  _ = read(source) catch e { return e.message }
  "none"
}

test "a cable file is read" {
  cable = read(strait)
  expect cable.spans.map(span => span.filter) == [none, none, "equalizer", none]
  expect cable.rates[2] == Rate { gbps: 800, snr_db: 19.2 }
  expect cable.channels.frequencies() == [192, 192.6, 193.2, 193.8, 194.4, 195]
}

test "a mistake is refused, with its place" {
  expect mistake_in(strait_with(`"filter":`, `"filtre":`))
    == `"spans[2].filtre": line 32: filtre isn't allowed here. Did you mean filter?`
  expect mistake_in(strait_with(`"km": 110,`, `"km": 110`))
    == `must be JSON, but has a syntax error at line 31, column 34`
  expect mistake_in(strait_with(`"km": 110`, `"km": -1`)) == `"spans[2].km": must be 0.0 to 1000.0`
  expect mistake_in(strait_with(`"km": 110`, `"km": 1e999`)) == `"spans[2].km": is out of range`
  expect mistake_in(strait_with(`: 99,`, `: 0,`))
    == `"required_percent": must be more than 0 and at most 100`
  expect mistake_in(strait_with(`"gbps": 600`, `"gbps": 400`)) == `two rates have the same gbps`
  expect mistake_in(strait_with(`"count": 6`, `"count": 98`))
    == `"channels": the last channel is above 250 THz`
  expect mistake_in(strait_with(`"symbol_rate_gbd": 95`, `"symbol_rate_gbd": 601`))
    == `"channels": the symbol rate is more than the spacing`
  expect mistake_in(strait_with(`"low": 1.5`, `"low": 3.5`))
    == `"seabeds.deep.repair_db": must have 0 <= low <= high`
  expect mistake_in(strait_with(`"high": 0.02`, `"high": 2`))
    == `"amplifiers.repeater.fade_db_per_year": must be at most 1`
  expect mistake_in(strait_with(`[194, 19.5]`, `[192, 19.5]`))
    == `"amplifiers.repeater.gain_db": must have one or more points, in rising order, from 100 to 300 THz`
  expect mistake_in(strait_with(`[194, 19.5]`, `[194, 195]`))
    == `"amplifiers.repeater.gain_db": must be 0 to 50 dB`
  expect mistake_in(strait_with(`[[193, 4.5]]`, `[]`))
    == `"amplifiers.repeater.noise_figure_db": must have one or more points, in rising order, from 100 to 300 THz`
}

test "nothing is guessed for a field that's missing, repeated or too precise" {
  expect mistake_in(strait_with(`"life_years": 25,`, "")) == `"life_years": is needed`
  expect mistake_in(strait_with(`"km": 90`, `"km": null`)) == `"spans[0].km": is null`
  expect mistake_in(strait_with(`"life_years": 25,`, `"life_years": 25, "life_years": 1,`))
    == `"life_years": appears twice`
  expect mistake_in(strait_with(`"deep": {`, `"shelf": {`)) == `"seabeds.shelf": appears twice`
  expect mistake_in(strait_with(`"count": 6`, `"count": 6.5`))
    == `"channels.count": must be a whole number`
  expect mistake_in(strait_with(`"snr_db": 17`, `"snr_db": 17.001`))
    == `"rates[1].snr_db": must have at most 2 digits after the point`
  expect mistake_in(strait_with(`"margin_db": 0.5`, `"margin_db": 0.505`))
    == `"margin_db": must have at most 2 digits after the point`
  expect mistake_in(strait_with(`: 99,`, `: 99.00001,`))
    == `"required_percent": must have at most 4 digits after the point`
}

test "a decimal in quotes is read as that number, and as strictly" {
  expect read(strait_with(`"snr_db": 17`, `"snr_db": "17"`)) == read(strait)
  expect mistake_in(strait_with(`"snr_db": 17`, `"snr_db": "17.001"`))
    == `"rates[1].snr_db": must have at most 2 digits after the point`
  expect mistake_in(strait_with(`"snr_db": 17`, `"snr_db": "17,5"`))
    == `"rates[1].snr_db": isn't valid`
  expect mistake_in(strait_with(`"km": 90`, `"km": "90"`)) == `"spans[0].km": must be a number`
}

test "a mistake in an amplifier, a filter or a seabed names it" {
  expect mistake_in(samples.pacific.replace(`"medium": {`, `"short": {`))
    == `"amplifiers.short": appears twice`
  expect mistake_in(strait_with(`{"loss_db": [[192, 0.5], [194, 2], [195, 1]]}`, "\{}"))
    == `"filters.equalizer.loss_db": is needed`
  expect mistake_in(strait_with(`"repairs_per_1000_km_year": 0.05, `, ""))
    == `"seabeds.deep.repairs_per_1000_km_year": is needed`
}

test "a curve is straight between its points, and has no value beyond them" {
  curve: Curve = [(192, 10.0), (194, 14.0), (195, 13.0)]
  expect value_at(curve, 192) == 10.0
  expect value_at(curve, 192.5) == 11.0
  expect value_at(curve, 194) == 14.0
  expect value_at(curve, 195) == 13.0
  expect value_at(curve, 191.999999) is none
  expect value_at(curve, 195.000001) is none
}

test "a curve of one point is flat" { expect value_at([(193, 4.5)], each(150, 193, 250)) == 4.5 }
