// What a clerk, or the whole store, handled in a period, and the scores that come from it.
import big
import ./purposes { Purpose }

// A number of stars, in hundredths.
pub type Score = Int

// `stars` is the total of all the ratings, each of which is from one to five.
pub data Tally { visits: Size = 0, ratings: Size = 0, stars: Size = 0 }
  where ratings <= stars <= 5 * ratings

pub fn Tally.plus(self, other: Tally) -> Tally {
  Tally {
    visits: @visits + other.visits,
    ratings: @ratings + other.ratings,
    stars: @stars + other.stars,
  }
}

pub fn Tally.average(self) -> Score? {
  if @ratings == 0 { none } else { divide_to_nearest(Int(@stars) * 100, @ratings) }
}

// Halves go up.
pub fn divide_to_nearest(amount: Int, divisor: Int) -> Int {
  require divisor > 0
  claim (2 * result - 1) * divisor <= 2 * amount < (2 * result + 1) * divisor

  (2 * amount + divisor).floor_div(2 * divisor)
}

// This has a tally for each purpose, in the order that they're declared.
pub data Workload { tallies: [Tally; 6] = [Tally {}; 6] }

pub fn Workload.tally(self, purpose: Purpose) -> Tally { @tallies[Int(purpose)] }

pub fn Workload.add(edit self, purpose: Purpose, more: Tally) {
  @tallies[Int(purpose)] = @tally(purpose).plus(more)
}

pub fn Workload.total_for(self, purposes: [Purpose]) -> Tally {
  claim result.visits == purposes.sum(purpose => Int(@tally(purpose).visits))
  claim result.ratings == purposes.sum(purpose => Int(@tally(purpose).ratings))
  claim result.stars == purposes.sum(purpose => Int(@tally(purpose).stars))

  var total = Tally {}
  for purpose in purposes { total = total.plus(@tally(purpose)) }
  total
}

pub fn Workload.total(self) -> Tally {
  claim result.ratings == all_ratings(self) and result.stars == all_stars(self)

  @total_for(Purpose.all)
}

pub fn Workload.raw_score(self) -> Score? {
  claim (result is none) == (all_ratings(self) == 0)
  claim if result is some(score) { score == plain_average(self) }

  @total().average()
}

// What this clerk would have scored with the store's mix of the compared purposes.
pub fn Workload.adjusted_score(self, store: Workload, compared: [Purpose]) -> Score? {
  claim (result is not none)
    == (compared.sum(purpose => Int(store.tally(purpose).visits)) > 0
      and every purpose in compared { @tally(purpose).ratings > 0 })

  claim if result is some(score) { score == weighted_average(self, store, compared) }

  // One clerk's panic would take down the whole period's standings. The exception is for big's
  // recursion on numbers far longer than these.
  claim never panics except ["deep recursion"]
  claim terminates

  visits = compared.sum(purpose => i128(store.tally(purpose).visits))
  if visits <= 0 or compared.any(purpose => @tally(purpose).ratings == 0) { return none }

  // The stars that the store's visits would have earned are `stars / parts`. Rounding any sooner
  // could tip the score, and six counts multiplied together can outgrow an Int.
  var stars = big.Integer.from_int(0), parts = big.Integer.from_int(1)
  for done, purpose in compared {
    invariant stars.value() == earned(self, store, compared[..done])
    invariant parts.value() == denominator(self, compared[..done])

    own = @tally(purpose)
    more = parts.mul_int(store.tally(purpose).visits).mul_int(own.stars)
    stars = stars.mul_int(own.ratings).add(more)
    parts = parts.mul_int(own.ratings)
  }

  proof weighting_keeps_bounds(self, store, compared, 100, 500)
  in_hundredths(stars, parts.mul(big.Integer.from_i128(visits)))
}

// Halves go up.
fn in_hundredths(amount: big.Integer, divisor: big.Integer) -> Score {
  proved require divisor.value() > 0 and 0 <= amount.value() <= 5 * divisor.value()
  claim result == (200 * amount.value() + divisor.value()).floor_div(2 * divisor.value())

  division = amount.mul_int(200).add(divisor).div_rem_floor(divisor.mul_int(2)) else never
  division.quotient.to_int() else never
}

// How far this clerk's own mix of the compared purposes lifted their score, or if it's negative,
// held it down. The gap between raw and adjusted won't do for this, since left-out purposes and
// customers who didn't rate move that too.
pub fn Workload.effect_on_score(self, store: Workload, compared: [Purpose]) -> Score? {
  claim (result is not none)
    == (all_visits(self, compared) > 0
      and all_visits(store, compared) > 0
      and every purpose in compared { @tally(purpose).ratings > 0 })

  claim if result is some(effect) {
    effect == weighted_average(self, self, compared) - weighted_average(self, store, compared)
  }

  // A clerk who had the same mix as the store is never told that their workload moved them.
  claim if result is some(effect) and have_same_mix(self, store, compared) { effect == 0 }

  with_own_mix = try @adjusted_score(self, compared)
  with_stores_mix = try @adjusted_score(store, compared)
  proof same_mix_gives_same_score(self, store, compared)
  with_own_mix - with_stores_mix
}

// ## What's proved about the scores

pub spec fn all_ratings(clerk: Workload) -> Int {
  Purpose.all.sum(purpose => Int(clerk.tally(purpose).ratings))
}

spec fn all_stars(clerk: Workload) -> Int {
  Purpose.all.sum(purpose => Int(clerk.tally(purpose).stars))
}

// These two averages are in hundredths of a star, with halves going up.
pub spec fn plain_average(clerk: Workload) -> Int {
  opaque

  claim result >= 0

  count = all_ratings(clerk)
  if count <= 0 { 0 } else { (200 * all_stars(clerk) + count).floor_div(2 * count) }
}

pub spec fn weighted_average(clerk: Workload, store: Workload, compared: [Purpose]) -> Int {
  opaque

  whole = all_visits(store, compared) * denominator(clerk, compared)
  if whole <= 0 { return 0 }
  (200 * earned(clerk, store, compared) + whole).floor_div(2 * whole)
}

// The stars that the store's visits would have earned at this clerk's averages are exactly
// `earned / denominator`.
spec fn earned(clerk: Workload, store: Workload, compared: [Purpose]) -> Int {
  claim result >= 0

  if compared.size == 0 { return 0 }
  (others, last) = (compared[..compared.size - 1], compared[compared.size - 1])
  earned(clerk, store, others) * clerk.tally(last).ratings
    + denominator(clerk, others) * store.tally(last).visits * clerk.tally(last).stars
}

spec fn denominator(clerk: Workload, compared: [Purpose]) -> Int {
  claim result >= 0
  claim if (every purpose in compared { clerk.tally(purpose).ratings > 0 }) { result > 0 }

  if compared.size == 0 { return 1 }
  (others, last) = (compared[..compared.size - 1], compared[compared.size - 1])
  denominator(clerk, others) * clerk.tally(last).ratings
}

spec fn all_visits(workload: Workload, purposes: [Purpose]) -> Int {
  purposes.sum(purpose => Int(workload.tally(purpose).visits))
}

// Each compared purpose is the same share of both workloads' visits.
spec fn have_same_mix(a: Workload, b: Workload, compared: [Purpose]) -> Bool {
  every purpose in compared {
    a.tally(purpose).visits * all_visits(b, compared)
      == b.tally(purpose).visits * all_visits(a, compared)
  }
}

// This compares two averages exactly, and shares no arithmetic with the code above.
spec fn does_as_well(a: Tally, b: Tally) -> Bool {
  a.ratings > 0 and b.ratings > 0 and a.stars * b.ratings >= b.stars * a.ratings
}

// This is the unfairness that the app is for. A clerk who does as well as another at every compared
// purpose gets a score, and never a lower one, however many hard visits they were given.
pub proof fn workload_never_puts_a_better_clerk_behind(
  a: Workload,
  b: Workload,
  store: Workload,
  compared: [Purpose],
) {
  require every purpose in compared { does_as_well(a.tally(purpose), b.tally(purpose)) }
  require all_visits(store, compared) > 0
  claim a.adjusted_score(store, compared) is some(score)
    and b.adjusted_score(store, compared) is some(other)
    and score >= other

  weighting_keeps_order(a, b, store, compared)
  visits = all_visits(store, compared)
  if visits > 0 {
    rounding_keeps_order(
      earned(a, store, compared),
      visits * denominator(a, compared),
      earned(b, store, compared),
      visits * denominator(b, compared),
    )
  }
}

// Whatever the store's mix, it never scores a clerk below their worst average, or above their best.
pub proof fn adjusting_stays_within_a_clerks_averages(
  clerk: Workload,
  store: Workload,
  compared: [Purpose],
  low: Score,
  high: Score,
) {
  require every purpose in compared { averages_between(clerk.tally(purpose), low, high) }
  require compared.sum(purpose => Int(store.tally(purpose).visits)) > 0
  claim low <= weighted_average(clerk, store, compared) <= high

  weighting_keeps_bounds(clerk, store, compared, low, high)
}

spec fn averages_between(tally: Tally, low: Int, high: Int) -> Bool {
  tally.ratings > 0 and low * tally.ratings <= 100 * tally.stars <= high * tally.ratings
}

proof fn weighting_keeps_bounds(
  clerk: Workload,
  store: Workload,
  compared: [Purpose],
  low: Int,
  high: Int,
) {
  require every purpose in compared { averages_between(clerk.tally(purpose), low, high) }

  spec whole = all_visits(store, compared) * denominator(clerk, compared)
  claim low * whole <= 100 * earned(clerk, store, compared) <= high * whole

  if compared.size > 0 {
    (others, last) = (compared[..compared.size - 1], compared[compared.size - 1])
    weighting_keeps_bounds(clerk, store, others, low, high)

    // Each of the two terms of `earned` is within its own share of the bounds.
    (tally, parts) = (clerk.tally(last), denominator(clerk, others))
    for_others = all_visits(store, others) * parts * tally.ratings
    weight = store.tally(last).visits * parts
    prove low * for_others
      <= 100 * earned(clerk, store, others) * tally.ratings
      <= high * for_others
    prove low * tally.ratings * weight
      <= 100 * tally.stars * weight
      <= high * tally.ratings * weight
    prove all_visits(store, compared) == all_visits(store, others) + store.tally(last).visits
    prove whole == for_others + tally.ratings * weight
  }
}

proof fn weighting_keeps_order(a: Workload, b: Workload, store: Workload, compared: [Purpose]) {
  require every purpose in compared { does_as_well(a.tally(purpose), b.tally(purpose)) }
  claim earned(a, store, compared) * denominator(b, compared)
    >= earned(b, store, compared) * denominator(a, compared)

  if compared.size > 0 {
    weighting_keeps_order(a, b, store, compared[..compared.size - 1])
  }
}

// This compares `a / b` with `c / d`, in hundredths.
proof fn rounding_keeps_order(a: Int, b: Int, c: Int, d: Int) {
  require b > 0 and d > 0 and a * d >= c * b
  claim (200 * a + b).floor_div(2 * b) >= (200 * c + d).floor_div(2 * d)

  lower = (200 * c + d).floor_div(2 * d)
  prove (2 * lower - 1) * d <= 200 * c
  prove (2 * lower - 1) * b <= 200 * a
}

proof fn same_mix_gives_same_score(clerk: Workload, store: Workload, compared: [Purpose]) {
  require all_visits(clerk, compared) > 0 and all_visits(store, compared) > 0
  require denominator(clerk, compared) > 0
  claim if have_same_mix(clerk, store, compared) {
    weighted_average(clerk, clerk, compared) == weighted_average(clerk, store, compared)
  }

  if have_same_mix(clerk, store, compared) {
    (own, all) = (all_visits(clerk, compared), all_visits(store, compared))
    (from_own, from_all) = (earned(clerk, clerk, compared), earned(clerk, store, compared))
    parts = denominator(clerk, compared)

    // The two fractions are equal, so each rounds to at least the other.
    earnings_scale(clerk, store, compared, own, all)
    rounding_keeps_order(from_own, own * parts, from_all, all * parts)
    rounding_keeps_order(from_all, all * parts, from_own, own * parts)
  }
}

proof fn earnings_scale(clerk: Workload, store: Workload, compared: [Purpose], own: Int, all: Int) {
  require every purpose in compared {
    clerk.tally(purpose).visits * all == store.tally(purpose).visits * own
  }

  claim earned(clerk, clerk, compared) * all == earned(clerk, store, compared) * own

  if compared.size > 0 {
    earnings_scale(clerk, store, compared[..compared.size - 1], own, all)
  }
}
