// Makes a workload in which every visit was rated, from each purpose's count and total of stars.
pub fn rated(rows: [(Purpose, Int, Int)]) -> Workload {
  var workload = Workload {}
  for row in rows {
    (purpose, ratings, stars) = row
    workload.add(purpose, Tally { visits: ratings, ratings, stars })
  }

  workload
}

expect Workload {}.tallies.size == Purpose.all.size
expect Workload {}.raw_score() is none
expect Tally { visits: 9, ratings: 3, stars: 14 }.average() == 467
expect Tally { visits: 9, ratings: 8, stars: 33 }.average() == 413

test "averages are weighted by the store's visits, whether or not those were rated" {
  clerk = rated([(:new_phone, 1, 5), (:repair, 4, 8), (:cancellation, 5, 5)])
  var store = copy clerk
  store.add(:new_phone, Tally { visits: 11 })
  expect clerk.raw_score() == 180
  expect clerk.adjusted_score(store, [:new_phone, :repair]) == 425  // (12 × 5 + 4 × 2) / 16
}

test "a score that's exactly on a half goes up, though its averages are in thirds" {
  clerk = rated([(:new_phone, 3, 13), (:repair, 1, 4)])
  store = rated([(:new_phone, 3, 13), (:repair, 5, 20)])
  expect clerk.adjusted_score(store, [:new_phone, :repair]) == 413
}

test "a score that's only just short of a half goes down" {
  var clerk = Workload {}, store = Workload {}

  // These are ratings, stars and the store's visits, and come to 3.36499999999996.
  rows = [
    (37, 131, 348), (41, 149, 281), (43, 157, 631), (47, 154, 524), (53, 161, 679), (59, 190, 337),
  ]
  for i, row in rows {
    (ratings, stars, visits) = row
    clerk.add(Purpose.all[i], Tally { visits: ratings, ratings, stars })
    store.add(Purpose.all[i], Tally { visits })
  }

  expect clerk.adjusted_score(store, Purpose.all) == 336
}

test "there's no adjusted score without a purpose, or with one that the clerk has no rating for" {
  (clerk, store) = (rated([(:repair, 1, 4)]), rated([(:new_phone, 3, 13), (:repair, 5, 20)]))
  expect clerk.adjusted_score(store, []) is none
  expect clerk.adjusted_score(store, [:new_phone, :repair]) is none
}

test "a clerk who always gets the same stars scores just that" (counts: [(u16, u16); 6]) {
  stars = each(1..=5)
  clerk = rated(Purpose.all.map(it => {
    ratings = Int(counts[Int(it)].0) + 1
    (it, ratings, ratings * stars)
  }))

  var store = copy clerk
  for purpose in Purpose.all { store.add(purpose, Tally { visits: counts[Int(purpose)].1 }) }
  expect clerk.raw_score() == stars * 100 and clerk.effect_on_score(store, Purpose.all) == 0
  expect clerk.adjusted_score(store, Purpose.all) == stars * 100
}

data Drawn { ones: u8, fours: u8, store_visits: u16 }

test "an adjusted score is the one that exact fractions give" (rows: [Drawn; 6]) {
  check_against_fractions(rows)
}

test "so is one that took millions of draws to find" {
  rows: [(u8, u8, u16)] = [
    (175, 181, 65535), (16, 207, 65535), (174, 107, 13), (121, 201, 65535), (87, 134, 2),
    (62, 108, 5),
  ]
  check_against_fractions(rows.map(((ones, fours, store_visits)) => Drawn {
    ones,
    fours,
    store_visits,
  }))
}

fn check_against_fractions(rows: [Drawn]) {
  var clerk = Workload {}, store = Workload {}
  var numerator: i128 = 0, denominator: i128 = 1, all_visits: i128 = 0
  for i, row in rows {
    ratings = Int(row.ones) + row.fours + 1
    stars = Int(row.ones) + Int(row.fours) * 4 + 5
    visits = ratings + row.store_visits
    clerk.add(Purpose.all[i], Tally { visits: ratings, ratings, stars })
    store.add(Purpose.all[i], Tally { visits })
    numerator = numerator * ratings + denominator * stars * visits
    denominator *= ratings
    all_visits += visits
  }

  thousandths = Int(numerator * 1000 / (denominator * all_visits))
  expect clerk.adjusted_score(store, Purpose.all) == (thousandths + 5) / 10
}
