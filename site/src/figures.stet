// How scores, places and shares are written.
import messages
import ../../share/workloads { Score, Tally, divide_to_nearest }

pub fn score_text(score: Score?) -> Text {
  hundredths = score else return "–"
  "{hundredths / 100}.{(hundredths % 100).zero_pad(2)}"
}

pub fn percent(part: Int, whole: Int) -> Int {
  if whole > 0 { divide_to_nearest(part * 100, whole) } else { 0 }
}

pub fn place_text(place: Int) -> Text { say(:place(place)) }

// The difference between two scores.
pub view Shift(amount: Score) {
  sign = if amount > 0 { "+" } else if amount < 0 { "−" } else { "" }

  <span class.rise={amount > 0} class.fall={amount < 0}>"{sign}{score_text(amount.abs())}"</span>
}

// An average of fewer ratings than this is marked as thin.
const enough_ratings = 3

// An average, and how many ratings it's of.
pub view Average(tally: Tally) {
  if tally.ratings == 0 {
    "–"
  } else {
    mark = if tally.ratings < enough_ratings { "*" } else { "" }
    <span>
      "{score_text(tally.average())}{mark} "
      <span class="muted rating-count">"({tally.ratings})"</span>
    </span>
  }
}

pub view ThinNote() { <small class="muted">{say(:thin(enough_ratings))}</small> }

table Say           | text: Literal? {
  thin(count: Int)  | `* Fewer than {count} ratings, so one more could move it a long way.`
  place(place: Int) | `{place, selectordinal, one {#st} two {#nd} few {#rd} other {#th}}`
}

Say is translated

expect score_text(405) == "4.05" and score_text(none) == "–"
expect percent(2, 3) == 67 and percent(0, 0) == 0
