import ./workloads { rated }

fn standings(ranked: [Workload]) -> List<Standing> {
  var store = Workload {}
  for clerk in ranked {
    for purpose in Purpose.all { store.add(purpose, clerk.tally(purpose)) }
  }

  ranked.filter_map(clerk => standing(clerk, ranked, store))
}

expect compared_purposes([]).is_empty()

test "a clerk who is better at everything overtakes one who had easier customers" {
  seller = rated([(:new_phone, 9, 36), (:billing_dispute, 1, 1)])
  fixer = rated([(:new_phone, 1, 5), (:billing_dispute, 9, 18)])
  found = standings([seller, fixer])
  expect found.map(it => (it.raw.score, it.raw.place)) == [(370, 1), (230, 2)]
  expect found.filter_map(it => it.adjusted).map(it => (it.score, it.place)) == [(250, 2), (350, 1)]
}

test "equal scores share a place, and the next place is skipped" {
  found = standings([3, 5, 2, 5].map(stars => rated([(:repair, 1, stars)])))
  expect found.map(it => it.raw.place) == [3, 1, 4, 1]
  expect found.filter_map(it => it.adjusted?.place) == [3, 1, 4, 1]
}

test "clerks with no purpose in common only have raw places" {
  found = standings([rated([(:repair, 1, 3)]), rated([(:new_phone, 1, 4)])])
  expect found.map(it => it.raw.place) == [2, 1] and found.all(it => it.adjusted is none)
}
