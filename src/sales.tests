import ./samples { rates }

const terms = Terms { rates, required_percent: 99, histories: 100 }

// Four days of three wavelengths: one that declines, one that holds, and one that never works.
const kept = Kept {
  to_day: [
    [[100, 99, 100], [100, 0, 100], [98, 0, 0]],
    [[100, 98, 100], [100, 0, 100], [98, 0, 0]],
    [[99, 50, 98], [100, 0, 99], [0, 0, 0]],
    [[98, 0, 0], [99, 0, 99], [0, 0, 0]],
  ],
  every_contract: 0,
}

test "a contract is safe with just the required share, and may be safe beyond its term" {
  expect standing(terms, kept, 0, Contract { rate: 0, to_year: 1.0, judged_to: 1 })
    == Standing { qualified: 100, is_safe: true, safe_to: 2 }
  expect standing(terms, kept, 0, Contract { rate: 0, to_year: 2.0, judged_to: 2 })
    == Standing { qualified: 99, is_safe: true, safe_to: 2 }
}

test "a contract that's one history short is at risk, and may not even be safe today" {
  expect standing(terms, kept, 0, Contract { rate: 1, to_year: 1.0, judged_to: 1 })
    == Standing { qualified: 98, is_safe: false, safe_to: 0 }
  expect standing(terms, kept, 2, Contract { rate: 0, to_year: 1.0, judged_to: 1 })
    == Standing { qualified: 98, is_safe: false, safe_to: none }
}

test "each offer is for sale to its last day, and a rate that's never the offer isn't" {
  contracts: List<Contract?> = [none, none, none]
  expect for_sale(terms, kept, contracts, 0)
    == [Listing { gbps: 600, offered_to: 0 }, Listing { gbps: 400, offered_to: 2 }]
  expect for_sale(terms, kept, contracts, 1) == [Listing { gbps: 400, offered_to: 3 }]
  expect for_sale(terms, kept, contracts, 2).is_empty()
}

test "a wavelength under contract adds its offers to the capacity, but is never for sale" {
  contracts: List<Contract?> = [Contract { rate: 2, to_year: 1.0, judged_to: 1 }, none, none]
  expect for_sale(terms, kept, contracts, 0).is_empty()
  totals = kept.to_day.map(qualified => capacity(terms, qualified, contracts))
  expect totals.map(total => total.gbps) == [1000, 800, 800, 400]
  expect totals.all(total => total.unsold_gbps == 400)
}
