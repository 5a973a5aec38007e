// Finds the offers and verdicts that rest on a count so near the required share that other
// histories might well have given another answer.
import ./plan { Plan, Terms, next_up }
import ./sales
import ./service { Contract }
import ./tally { Kept }

// With n histories and a required share p, a count is close if it's less than 2√(np(1 - p)) from
// np. This squares both sides and works in millionths, so nothing is rounded.
fn is_close(terms: Terms, count: Int) -> Bool {
  claim if terms.required_percent == 100 { not result }
  claim if terms.required_percent == 99 and terms.histories == 10_000 {
    result == (9881 <= count <= 9919)
  }

  // Below 100%, a count that has exactly the share and nothing to spare is never passed as sure.
  claim if count * 1_000_000 == terms.histories * terms.required_percent.units {
    result or terms.required_percent == 100
  }

  (histories, share) = (i128(terms.histories), i128(terms.required_percent.units))
  gap = i128(count) * 1_000_000 - histories * share
  gap * gap < 4 * histories * share * (1_000_000 - share)
}

spec fn are_in_order(channels: [Int], count: Int) -> Bool {
  every i, channel in channels {
    0 <= channel < count and (i == 0 or channels[i - 1] < channel)
  }
}

// Returns the wavelengths whose count is close, for the offer or for the rate above it.
pub fn of_offers(terms: Terms, promised: Plan, qualified: [List<Int>]) -> List<Int> {
  claim are_in_order(result, promised.offers.size)
  claim every channel, offer in promised.offers {
    result.has(channel)
      == ((offer is some(score) and is_close(terms, score.qualified))
        or (next_up(terms, qualified[channel], offer) is some(next)
          and is_close(terms, next.qualified)))
  }

  var close = List<Int>()
  for channel, offer in promised.offers {
    shown = [offer, next_up(terms, qualified[channel], offer)]
    if shown.any(it => it is some(score) and is_close(terms, score.qualified)) {
      close.push(channel)
    }
  }

  close
}

// Returns the wavelengths whose running contract has a close count.
pub fn of_contracts(terms: Terms, kept: Kept, contracts: [Contract?]) -> List<Int> {
  claim are_in_order(result, contracts.size)
  claim every channel, sold in contracts {
    result.has(channel)
      == (sold is some(contract)
        and is_close(terms, kept.to_day[contract.judged_to][channel][contract.rate]))
  }

  var close = List<Int>()
  for channel, sold in contracts {
    contract = sold else continue
    standing = sales.standing(terms, kept, channel, contract)
    if is_close(terms, standing.qualified) { close.push(channel) }
  }

  close
}
