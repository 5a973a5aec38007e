// The list of spans where another repair would hurt most.
import ../history { Sample }
import ../main { report_of }
import ../printed { rows_under }
import ../samples { strait_with }

test "spans that tie are listed in the cable's order" {
  source = strait_with(`"low": 0.2, "high": 0.8`, `"low": 0, "high": 0`)
    .replace(`"low": 1.5, "high": 3`, `"low": 0, "high": 0`)
  text = report_of(source, Sample { seed: 1, size: 20 }, span_count: 3, is_plain: each(false, true))
  expect rows_under("Gb/s lost", text).map(row => row[0]) == ["1", "2", "3"]
}
