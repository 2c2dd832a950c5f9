// Recording visits, and looking back at them.
import server/backend { Now, Tx, User }
import ../share/korea
import ../share/purposes { Purpose }
import ./access
import ./state { State, Visit }

pub data ListedVisit { key id: Text, at: Moment, purpose: Purpose }

// The user's own visits of today, newest first.
export query today(user: User, now: Now, db: State) -> List<ListedVisit> {
  access.visits_in(db, user, korea.month(now))
    .filter(((_, visit)) => visit.clerk_id == user.id and korea.date(visit.at) == korea.date(now))
    .map(((id, visit)) => ListedVisit { id, at: visit.at, purpose: visit.purpose })
}

// Returns the new visit's id.
export mutation record(edit db: State, edit tx: Tx, purpose: Purpose) -> Text {
  id = tx.new_id()
  db.visits.insert(id, Visit { clerk_id: tx.user_id, at: tx.now, purpose })
  id
}
