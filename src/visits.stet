// Recording visits, and looking back at them.
import time { YearMonth }
import server/backend { Now, Tx, User }
import ../share/korea
import ../share/purposes { Purpose }
import ./access
import ./account
import ./codes
import ./state { State, Visit, is_provisional }

pub type Status = state.Status

pub data ListedRemoval { manager: Text, at: Moment }

pub data ListedVisit {
  key id: Text,
  at: Moment,
  clerk: Text,
  purpose: Purpose,
  corrected_from: Purpose?,
  status: Status,
  stars: Int?,
  comment: Text,
  removal: ListedRemoval?,
}

pub data VisitLog { month: YearMonth, visits: List<ListedVisit> }
pub data VisitDetails { visit: ListedVisit, code: Text?, may_remove: Bool }

fn listed(db: State, user: User, now: Moment, id: Str, visit: Visit) -> ListedVisit {
  rating = access.rating(db, user, id)
  ListedVisit {
    id,
    at: visit.at,
    clerk: account.name_of(db, visit.clerk_id),
    purpose: visit.purpose,
    corrected_from: if visit.first_purpose != visit.purpose { visit.first_purpose } else { none },
    status: db.status(id, visit, now),
    stars: rating?.stars,
    comment: rating?.comment else "",
    removal: visit.removal.map(it => ListedRemoval {
      manager: account.name_of(db, it.manager_id),
      at: it.at,
    }),
  }
}

// The user may see this visit, and it's shown with the clerk, time, purposes, rating and removal
// that were saved. It's called open just while it can be rated, since only then is its slip drawn.
spec fn is_theirs_and_as_saved(db: State, user: User, now: Moment, shown: ListedVisit) -> Bool {
  saved = db.visits.row(shown.id) else return false
  rating = access.rating(db, user, shown.id)
  access.is_clerk_or_manager(user, saved.clerk_id)
    and shown.clerk == (db.names.row(saved.clerk_id) else "")
    and shown.at == saved.at
    and shown.purpose == saved.purpose
    and (shown.corrected_from else shown.purpose) == saved.first_purpose
    and if saved.removal is some(removal) {
      shown.status is :removed
        and shown.removal?.manager == (db.names.row(removal.manager_id) else "")
        and shown.removal?.at == removal.at
    } else {
      shown.status is not :removed
        and shown.removal is none
        and (shown.status is :rated) == (db.ratings.row(shown.id) is not none)
        and (shown.status is :open)
          == (db.ratings.row(shown.id) is none and access.is_in_time(db, saved, now))
    }
    and shown.stars == rating?.stars
    and shown.comment == (rating?.comment else "")
}

// The user's own visits of today that weren't removed, newest first.
export query today(user: User, now: Now, db: State) -> List<ListedVisit> {
  claim succeeds and every row in result { is_theirs_and_as_saved(db, user, now, row) }
  claim succeeds and every id: Text {
    result.any(row => row.id == id)
      == (db.visits.row(id) is some(saved)
        and saved.clerk_id == user.id
        and korea.date(saved.at) == korea.date(now)
        and saved.removal is none)
  }

  access.visits_in(db, user, korea.month(now))
    .filter(((_, visit)) => visit.clerk_id == user.id and korea.date(visit.at) == korea.date(now))
    .filter(((_, visit)) => visit.removal is none)
    .map(((id, visit)) => listed(db, user, now, id, visit))
}

// With no month, this is about the present one.
export query log(user: User, now: Now, db: State, month: YearMonth?) -> VisitLog {
  claim succeeds and result.month == (month else korea.month(now))
  claim succeeds and every row in result.visits { is_theirs_and_as_saved(db, user, now, row) }
  claim succeeds and every id: Text {
    result.visits.any(row => row.id == id)
      == (db.visits.row(id) is some(saved)
        and korea.month(saved.at) == result.month
        and access.is_clerk_or_manager(user, saved.clerk_id))
  }

  shown = month else korea.month(now)
  found = access.visits_in(db, user, shown)
  VisitLog { month: shown, visits: found.map(((id, visit)) => listed(db, user, now, id, visit)) }
}

export query details(user: User, now: Now, db: State, id: Text) -> VisitDetails {
  spec saved = db.visits.row(id)
  claim succeeds == (saved is some(found) and access.is_clerk_or_manager(user, found.clerk_id))
  claim if succeeds {
    result.visit.id == id and is_theirs_and_as_saved(db, user, now, result.visit)
  }

  claim if succeeds {
    if saved?.clerk_id == user.id and saved?.removal is none {
      result.code == saved?.expose_code()
    } else {
      result.code is none
    }
  }

  visit = access.visit(db, user, id)
  VisitDetails {
    visit: listed(db, user, now, id, visit),
    code: access.code(user, visit),
    may_remove: access.is_manager(user),
  }
}

// Returns the new visit's id.
export mutation record(edit db: State, edit tx: Tx, purpose: Purpose) -> Text {
  claim succeeds == is_provisional(old db, korea.month(old tx.now))
  claim if succeeds { db.visits.row(result)?.purpose == purpose }

  // A second visit would shift the store's mix.
  claim if succeeds {
    (old db.visits).row(result) is none and db.visits.differs_only_at(old db.visits, result)
  }

  access.check_provisional(db, korea.month(tx.now))  // in case the clock has been set back

  // The code comes from an id of its own, since managers are shown the visit's.
  (id, code) = (tx.new_id(), codes.from_id(tx.new_id()))
  db.visits.insert(id, Visit(tx.user_id, tx.now, purpose, code))
  id
}
