// The pieces that every screen with visits on it shows.
import messages
import ../../src/visits { ListedRemoval, ListedVisit }
import ./store_clock { store_day_and_time }

// A visit's stars, or why it has none.
pub view Outcome(visit: ListedVisit) {
  if visit.stars is some(count) {
    <span class="outcome stars" role="img" aria-label={stars_label(count)}>
      {"★".repeat(count) + "☆".repeat(5 - count)}
    </span>
  } else if visit.status is :open {
    <span class="outcome badge">{say(:waiting)}</span>
  } else if visit.status is :removed {
    <span class="outcome badge danger">{removed_label()}</span>
  } else {
    <span class="outcome muted">{say(:not_rated)}</span>
  }
}

pub fn stars_label(count: Int) -> Text { say(:stars(count)) }
pub fn removed_label() -> Text { say(:removed) }

pub fn who_and_when(removal: ListedRemoval) -> Text {
  say(:removed_by(removal.manager, store_day_and_time(removal.at)))
}

table Say                               | text: Literal? {
  stars(count: Int)                     | `{count, plural, one {# star} other {# stars}}`
  waiting                               | `Waiting`
  not_rated                             | `Not rated`
  removed                               | `Removed`
  removed_by(manager: Text, when: Text) | `By {manager} on {when}`
}

Say is translated
