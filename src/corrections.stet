// Putting right a visit that was recorded wrongly, which can only be done while it's open.
import calls { Seen }
import server/backend { Staff, Tx }
import ../share/purposes { Purpose }
import ./access
import ./state { Removal, State, Visit }

export mutation change_purpose(
  edit db: State,
  edit tx: Tx,
  id: Text,
  seen: Seen<Purpose>,
  purpose: Purpose,
) {
  claim succeeds == is_as_seen_and_may_change(old db, old tx, id, seen)
  claim if succeeds {
    db.visits.row(id)?.purpose == purpose and db.visits.differs_only_at(old db.visits, id)
  }

  var visit = access.visit_to_change(db, tx, id)
  seen.check_unchanged(visit.purpose)
  visit.purpose = purpose
  db.visits.put(id, visit)
}

// A clerk can't do this, or they could remove an unhappy customer's visit before it's rated.
export mutation remove(_: Staff, edit db: State, edit tx: Tx, id: Text, seen: Seen<Purpose>) {
  claim succeeds == is_as_seen_and_may_change(old db, old tx, id, seen)
  claim if succeeds {
    db.visits.row(id)?.removal == Removal { manager_id: old tx.user_id, at: old tx.now }
      and db.visits.differs_only_at(old db.visits, id)
  }

  var visit = access.visit_to_change(db, tx, id)
  seen.check_unchanged(visit.purpose)
  visit.removal = Removal { manager_id: tx.user_id, at: tx.now }
  db.visits.put(id, visit)
}

spec fn is_as_seen_and_may_change(db: State, tx: Tx, id: Str, seen: Seen<Purpose>) -> Bool {
  access.may_change_visit(db, tx, id) and db.visits.row(id)?.purpose == seen.value
}
