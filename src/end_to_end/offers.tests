// The heading, the rate that each wavelength is offered, and the total.
import ../cable
import ../history { Sample }
import ../main { report_of }
import ../printed { number, rows_under }
import ../samples { improving_strait, strait_with }
import /test/cables { random_cable }

test "the printed report keeps its promises" (seed: Int, is_wild: Bool, more: u8) {
  source = random_cable(seed, is_wild)
  described = cable.read(source)
  histories = 1 + Int(more) % 50
  text = report_of(source, Sample { seed, size: histories }, span_count: 3)
  enough = F64(described.required_percent.to_int(:down) * histories) / 100.0

  var total = 0
  for row in rows_under("Spare dB", text) {
    [_, _, _, gbps, qualified, spare, next, next_qualified, ..] = row else panic("a short row")
    if gbps != "-" {
      total += gbps.to_int() else panic("a rate is a number")
      expect number(qualified) >= enough and number(spare) >= 0.0
    }

    if next == "-" { expect gbps == "600" } else { expect number(next_qualified) < enough }
  }

  expect text.contains("Total capacity: {total.with_commas()} Gb/s")
}

test "a rate that only works once the amplifiers have faded isn't offered" {
  source = improving_strait()
  sample = Sample { seed: 1, size: 50 }
  aged = rows_under("Spare dB", report_of(source, sample, span_count: 0))
  new_source = source.replace(`"life_years": 25`, `"life_years": 0`)
  expect aged == rows_under("Spare dB", report_of(new_source, sample, span_count: 0))
  expect aged.all(row => row[3] != "600")
}

test "a cable that carries nothing is reported as such" {
  text = report_of(
    strait_with(`"loss_db": 18`, `"loss_db": 100`),
    Sample { seed: 1, size: 5 },
    span_count: 3,
  )
  expect rows_under("Spare dB", text)[0]
    == ["1", "192.0000", "1561.42", "-", "-", "-", "400", "0", "lost"]
  expect text.contains("Total capacity: 0 Gb/s, on 0 of 6 wavelengths")
}

test "a name can't send control characters to the terminal" {
  text = report_of(
    strait_with(`"name": "`, `"name": "\u001b[2J`),
    Sample { seed: 1, size: 5 },
    span_count: 3,
  )
  expect not text.bytes.has(27)
}
