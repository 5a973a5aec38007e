import ./samples { rates }

fn terms_of(required_percent: RequiredShare, histories: HistoryCount) -> Terms {
  Terms { rates, required_percent, histories }
}

test "a share that isn't a whole number of histories is rounded up" {
  expect terms_of(99, 1000).quorum() == 990
  expect terms_of(99, 50).quorum() == 50
  expect terms_of(99.9, 1001).quorum() == 1000
  expect terms_of(0.0001, 1).quorum() == 1
  expect terms_of(100, 1_000_000_000).quorum() == 1_000_000_000
}

test "each wavelength gets the highest rate that enough histories support" {
  plan = Plan(terms_of(99, 1000), [[1000, 990, 1000], [1000, 989, 999], [990, 0, 5], [989, 0, 0]])
  expect plan.offers.map(offer => gbps_of(offer)) == [600, 400, 400, 0]
  expect plan.offers[0] == Score { rate: rates[1], qualified: 990 }
  expect plan.offers[3] is none
  expect plan.capacity_gbps == 1400
}
