// Putting right a visit that was recorded wrongly, which can only be done while it's open.
import calls { Seen }
import server/backend { Staff, Tx }
import ../share/purposes { Purpose }
import ./access
import ./state { State, Visit }

export mutation change_purpose(
  edit db: State,
  edit tx: Tx,
  id: Text,
  seen: Seen<Purpose>,
  purpose: Purpose,
) {
  visit = access.visit_to_change(db, tx, id)
  seen.check_unchanged(visit.purpose)
  db.visits.put(id, Visit { ..visit, purpose })
}

// A clerk can't do this, or they could remove an unhappy customer's visit before it's rated.
export mutation remove(_: Staff, edit db: State, edit tx: Tx, id: Text, seen: Seen<Purpose>) {
  seen.check_unchanged(access.visit_to_change(db, tx, id).purpose)
  db.visits.remove(id)
}
