// The text of the report.
import unicode
import ./cable { Cable, Db, Thz }
import ./history { Sample }
import ./plan { Plan, Score, Terms }
import ./risk { Hurt }
import ./snr
import ./studies { Outcome }

const light_nm_thz = 299_792.458

pub fn write(described: Cable, sample: Sample, outcome: Outcome) -> Text {
  terms = Terms(described, sample.size)
  promised = Plan(terms, outcome.qualified)

  var parts: List<Text> = [
    heading(described, sample, terms),
    wavelength_table(described, terms, promised, outcome),
    capacity(promised),
  ]
  if not outcome.worst.is_empty() { parts.push(span_table(described, sample, outcome.worst)) }

  parts.join("\n")
}

fn heading(described: Cable, sample: Sample, terms: Terms) -> Text {
  spans = described.spans.size.with_noun("span", "spans")
  km = described.spans.map(span => span.km).sum()
  wavelengths = described.channels.count.with_noun("wavelength", "wavelengths")
  histories = sample.size.with_noun("history", "histories")
  percent = terms.required_percent.text().without_trailing_zeros()

  // A table makes any control characters in the name harmless.
  title = "{described.name}: {spans}, {km.to_fixed(0)} km, {wavelengths}"
  unicode.format_table([[title]], [])
    + "{histories} to year {described.life_years}, from seed {sample.seed}\n"
    + "A rate needs its SNR plus {described.margin_db} dB in {percent}% of them, "
    + "which is {terms.quorum().with_commas()}.\n"
}

fn wavelength_table(described: Cable, terms: Terms, promised: Plan, outcome: Outcome) -> Text {
  var rows: List<List<Text>> = [
    ["#", "THz", "nm", "Gb/s", "Qualified", "Spare dB", "Next", "Qualified", "SNR dB"],
  ]
  for channel, thz in described.channels.frequencies() {
    offer = promised.offers[channel]
    assured = outcome.assured[channel]

    var row: List<Text> = ["{channel + 1}", in_thz(thz).to_fixed(4)]
    row.push((light_nm_thz / in_thz(thz)).to_fixed(2))
    row.append(score_cells(offer))
    row.push(
      if offer is some(score) {
        "{Db.units(assured) - score.rate.snr_db - described.margin_db}"
      } else {
        "-"
      }
    )
    row.append(score_cells(next_up(terms, outcome.qualified[channel], offer)))
    row.push(level_text(assured))
    row.push(bar(assured))
    rows.push(row)
  }

  unicode.format_table(rows, List.filled(rows[0].size, unicode.Align.right))
}

fn in_thz(thz: Thz) -> F64 { F64(thz.units) / 1e6 }

fn score_cells(score: Score?) -> List<Text> {
  if score is some(known) { ["{known.rate.gbps}", "{known.qualified}"] } else { ["-", "-"] }
}

// Returns the slowest rate that's faster than the offer, which shows how near a miss it was.
fn next_up(terms: Terms, counts: [Int], offer: Score?) -> Score? {
  scores = List.filled_by(counts.size, i => Score { rate: terms.rates[i], qualified: counts[i] })
  faster = scores.filter(score => score.rate.gbps > plan.gbps_of(offer))
  faster.min_by(score => score.rate.gbps)
}

fn level_text(level: Int) -> Text {
  if level == snr.lowest { return "lost" }
  "{Db.units(level)}{if level == snr.highest { "+" } else { "" }}"
}

// Draws a block for each decibel above zero, to an eighth of one.
fn bar(level: Int) -> Text {
  if level <= 0 { return "" }
  ends: [Str] = ["", "▏", "▎", "▍", "▌", "▋", "▊", "▉"]
  "█".repeat(level / 100) + ends[level % 100 * 8 / 100]
}

fn capacity(promised: Plan) -> Text {
  lit = promised.offers.count(offer => offer is not none)
  wavelengths = promised.offers.size.with_noun("wavelength", "wavelengths")
  "Total capacity: {promised.capacity_gbps.with_commas()} Gb/s, on {lit.with_commas()} of {wavelengths}\n"
}

fn span_table(described: Cable, sample: Sample, worst: [Hurt]) -> Text {
  var rows: List<List<Text>> = [
    ["#", "Span", "From km", "Seabed", "Repair dB", "Gb/s lost", "Mean dB lost"],
  ]
  level_count = F64(sample.size * described.channels.count)
  for hurt in worst {
    span = described.spans[hurt.span]
    rows.push([
      "{hurt.span + 1}",
      span.name,
      described.spans[..hurt.span].map(earlier => earlier.km).sum().to_fixed(0),
      span.seabed,
      described.seabeds[span.seabed].repair_db.high.to_fixed(2),
      "{hurt.lost_gbps}",
      (F64(hurt.lost_levels) / level_count / 100.0).round_to(3).to_fixed(3),
    ])
  }

  "Where another repair would hurt most:\n"
    + unicode.format_table(rows, [:right, :left, :right, :left, :right, :right, :right])
}
