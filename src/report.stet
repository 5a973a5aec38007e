// The text of the report.
import unicode
import ./cable { Cable, Db, Thz }
import ./close_calls
import ./history { Sample }
import ./plan { Plan, Score, Terms, next_up }
import ./risk { Cost }
import ./sales
import ./service { Service }
import ./snr
import ./studies { InService, Outcome }
import ./tally { Kept }

const light_nm_thz = 299_792.458

pub fn write(described: Cable, sample: Sample, outcome: Outcome) -> Text {
  terms = Terms(described, sample.size)
  promised = Plan(terms, outcome.qualified)

  var parts: List<Text> = [
    heading(described, sample, terms, outcome.in_service?.service),
    wavelength_table(described, terms, promised, outcome),
    capacity(promised) + too_close(close_calls.of_offers(terms, promised, outcome.qualified)),
  ]
  if not outcome.worst.is_empty() { parts.push(span_table(described, sample, outcome.worst)) }
  if outcome.in_service is some(in_service) { parts.append(service_parts(terms, in_service)) }

  parts.join("\n")
}

fn heading(described: Cable, sample: Sample, terms: Terms, service: Service?) -> Text {
  spans = described.spans.size.with_noun("span", "spans")
  km = described.spans.map(span => span.km).sum()
  wavelengths = described.channels.count.with_noun("wavelength", "wavelengths")
  histories = sample.size.with_noun("history", "histories")
  percent = terms.required_percent.text().without_trailing_zeros()

  // A table makes any control characters in the name harmless.
  title = "{described.name}: {spans}, {km.to_fixed(0)} km, {wavelengths}"
  unicode.format_table([[title]], [])
    + "{histories} to year {described.life_years}, from seed {sample.seed}\n"
    + "A rate needs its SNR plus {described.margin_db} dB in {percent}% of them, "
    + "which is {terms.quorum().with_commas()}.\n"
    + if service is some(logged) { service_line(logged) } else { "" }
}

fn service_line(service: Service) -> Text {
  repairs = service.repair_count.with_noun("repair", "repairs")
  turned_up = service.boosts_db.count(boost_db => boost_db > 0)
  amplifiers = turned_up.with_noun("amplifier", "amplifiers")
  boosts = if turned_up > 0 { " and {amplifiers} turned up" } else { "" }
  "In service at year {service.age_years()}, with {repairs} made{boosts}.\n"
}

fn wavelength_table(described: Cable, terms: Terms, promised: Plan, outcome: Outcome) -> Text {
  var rows: List<List<Text>> = [
    ["#", "THz", "nm", "Gb/s", "Qualified", "Spare dB", "Next", "Qualified", "SNR dB"],
  ]
  for channel, thz in described.channels.frequencies() {
    offer = promised.offers[channel]
    assured = outcome.assured[channel]

    var row: List<Text> = ["{channel + 1}", in_thz(thz).to_fixed(4)]
    row.push((light_nm_thz / in_thz(thz)).to_fixed(2))
    row.append(score_cells(offer))
    row.push(
      if offer is some(score) {
        "{Db.units(assured) - score.rate.snr_db - described.margin_db}"
      } else {
        "-"
      }
    )
    row.append(score_cells(next_up(terms, outcome.qualified[channel], offer)))
    row.push(level_text(assured))
    row.push(bar(assured))
    rows.push(row)
  }

  right_aligned(rows)
}

fn right_aligned(rows: [List<Text>]) -> Text {
  unicode.format_table(rows, List.filled(rows[0].size, unicode.Align.right))
}

fn in_thz(thz: Thz) -> F64 { F64(thz.units) / 1e6 }

fn score_cells(score: Score?) -> List<Text> {
  if score is some(known) { ["{known.rate.gbps}", "{known.qualified}"] } else { ["-", "-"] }
}

fn level_text(level: Int) -> Text {
  if level == snr.lowest { return "lost" }
  "{Db.units(level)}{if level == snr.highest { "+" } else { "" }}"
}

// Draws a block for each decibel above zero, to an eighth of one.
fn bar(level: Int) -> Text {
  if level <= 0 { return "" }
  ends: [Str] = ["", "▏", "▎", "▍", "▌", "▋", "▊", "▉"]
  "█".repeat(level / 100) + ends[level % 100 * 8 / 100]
}

fn capacity(promised: Plan) -> Text {
  lit = promised.offers.count(offer => offer is not none)
  wavelengths = promised.offers.size.with_noun("wavelength", "wavelengths")
  "Total capacity: {promised.capacity_gbps.with_commas()} Gb/s, on {lit.with_commas()} of {wavelengths}\n"
}

// A line that would name no wavelength is left out.
fn too_close(channels: [Int]) -> Text {
  if channels.is_empty() { return "" }
  names = channels.map(channel => "#{channel + 1}")
  "Too close to call without more histories: {names.join(", ")}\n"
}

fn span_table(described: Cable, sample: Sample, worst: [Cost]) -> Text {
  var rows: List<List<Text>> = [
    ["#", "Span", "From km", "Seabed", "Repair dB", "Gb/s lost", "Mean dB lost"],
  ]
  level_count = F64(sample.size * described.channels.count)
  for cost in worst {
    span = described.spans[cost.span]
    rows.push([
      "{cost.span + 1}",
      span.name,
      described.spans[..cost.span].map(earlier => earlier.km).sum().to_fixed(0),
      span.seabed,
      described.seabeds[span.seabed].repair_db.high.to_fixed(2),
      "{cost.lost_gbps}",
      (F64(cost.lost_levels) / level_count / 100.0).round_to(3).to_fixed(3),
    ])
  }

  "Where another repair would hurt most:\n"
    + unicode.format_table(rows, [:right, :left, :right, :left, :right, :right, :right])
}

// A part with no rows is left out.
fn service_parts(terms: Terms, in_service: InService) -> List<Text> {
  InService { service, kept } = in_service
  var parts = List<Text>()
  if contract_table(terms, service, kept) is some(text) { parts.push(text) }
  if sale_table(terms, service, kept) is some(text) { parts.push(text) }
  parts.push(term_table(terms, service, kept))
  parts
}

fn contract_table(terms: Terms, service: Service, kept: Kept) -> Text? {
  var rows: List<List<Text>> = [["#", "Gb/s", "To year", "Qualified", "Safe to", "Verdict"]]
  for channel, sold in service.contracts {
    contract = sold else continue
    standing = sales.standing(terms, kept, channel, contract)
    rows.push([
      "{channel + 1}",
      "{terms.rates[contract.rate].gbps}",
      "{contract.to_year}",
      "{standing.qualified}",
      if standing.safe_to is some(day) { "{service.days[day]}" } else { "-" },
      if standing.is_safe { "safe" } else { "AT RISK" },
    ])
  }

  if rows.size == 1 { return none }
  together = kept.every_contract.with_noun("history", "histories")
  "Contracts:\n{right_aligned(rows)}All contracts hold together in {together}.\n"
    + too_close(close_calls.of_contracts(terms, kept, service.contracts))
}

fn sale_table(terms: Terms, service: Service, kept: Kept) -> Text? {
  var rows: List<List<Text>> = [["#", "Gb/s", "To year"]]
  for channel in 0..service.contracts.size {
    for listing in sales.for_sale(terms, kept, service.contracts, channel) {
      rows.push(["{channel + 1}", "{listing.gbps}", "{service.days[listing.offered_to]}"])
    }
  }

  if rows.size == 1 { return none }
  "For sale:\n{right_aligned(rows)}"
}

fn term_table(terms: Terms, service: Service, kept: Kept) -> Text {
  var rows: List<List<Text>> = [["To year", "Gb/s", "Unsold"]]
  for day, year in service.days {
    total = sales.capacity(terms, kept.to_day[day], service.contracts)
    rows.push(["{year}", "{total.gbps}", "{total.unsold_gbps}"])
  }

  "Capacity by term:\n{right_aligned(rows)}"
}
