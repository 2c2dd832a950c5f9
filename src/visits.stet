// Recording visits, and looking back at them.
import time { YearMonth }
import server/backend { Now, Tx, User }
import ../share/korea
import ../share/purposes { Purpose }
import ./access
import ./account
import ./codes
import ./state { State, Visit }

pub type Status = state.Status

pub data ListedVisit {
  key id: Text,
  at: Moment,
  clerk: Text,
  purpose: Purpose,
  corrected_from: Purpose?,
  status: Status,
  stars: Int?,
  comment: Text,
}

pub data VisitLog { month: YearMonth, visits: List<ListedVisit> }
pub data VisitDetails { visit: ListedVisit, code: Text?, may_remove: Bool }

fn listed(db: State, user: User, now: Moment, id: Str, visit: Visit) -> ListedVisit {
  rating = access.rating(db, user, id)
  ListedVisit {
    id,
    at: visit.at,
    clerk: account.name_of(db, visit.clerk_id),
    purpose: visit.purpose,
    corrected_from: if visit.first_purpose != visit.purpose { visit.first_purpose } else { none },
    status: db.status(id, visit, now),
    stars: rating?.stars,
    comment: rating?.comment else "",
  }
}

// The user's own visits of today, newest first.
export query today(user: User, now: Now, db: State) -> List<ListedVisit> {
  access.visits_in(db, user, korea.month(now))
    .filter(((_, visit)) => visit.clerk_id == user.id and korea.date(visit.at) == korea.date(now))
    .map(((id, visit)) => listed(db, user, now, id, visit))
}

// With no month, this is about the present one.
export query log(user: User, now: Now, db: State, month: YearMonth?) -> VisitLog {
  shown = month else korea.month(now)
  found = access.visits_in(db, user, shown)
  VisitLog { month: shown, visits: found.map(((id, visit)) => listed(db, user, now, id, visit)) }
}

export query details(user: User, now: Now, db: State, id: Text) -> VisitDetails {
  visit = access.visit(db, user, id)
  VisitDetails {
    visit: listed(db, user, now, id, visit),
    code: access.code(user, visit),
    may_remove: access.is_manager(user),
  }
}

// Returns the new visit's id.
export mutation record(edit db: State, edit tx: Tx, purpose: Purpose) -> Text {
  // The code comes from an id of its own, since managers are shown the visit's.
  (id, code) = (tx.new_id(), codes.from_id(tx.new_id()))
  visit = Visit { clerk_id: tx.user_id, at: tx.now, purpose, first_purpose: purpose, code }
  db.visits.insert(id, visit)
  id
}
