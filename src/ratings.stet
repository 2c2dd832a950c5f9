// What a customer does with their code. They have no account, so the code is all that's asked for.
import calls { Seen }
import server/backend { Now, Tx, User }
import server/private_rows { Private }
import ../share/purposes { Purpose }
import ./access
import ./account
import ./codes
import ./state { Rating, State, Visit }

pub type Stars = state.Stars
pub type Comment = state.Comment

// A visit as its customer sees it.
pub data Ticket { code: Text, clerk: Text, at: Moment, purpose: Purpose }

// A code that can't be used any more says nothing about its visit, since slips get thrown away.
pub type Lookup = open(Ticket) | rated | closed | unknown | signed_in

export query look_up(user: User?, now: Now, db: State, code: Text) -> Lookup by anyone {
  claim succeeds
    and (result is :open(_)) == (user is none and open_visit(db, code, now) is not none)
  claim if succeeds and result is :open(shown) {
    open_visit(db, code, now) is some((_, saved)) and describes(shown, db, saved)
  }

  // A customer is only told that a visit has been rated if it has.
  claim succeeds
    and (result is :rated)
      == (user is none
        and access.visit_with_code(db, code) is some((found_id, _))
        and db.ratings.row(found_id) is not none)

  // A removed visit has no code, so it can't be told from one that never existed.
  claim succeeds
    and (result is :unknown) == (user is none and access.visit_with_code(db, code) is none)

  if user is not none { return :signed_in }
  (id, visit) = access.visit_with_code(db, code) else return :unknown
  match db.status(id, visit, now) {
    :open => :open(ticket(db, visit, code))
    :rated => :rated
    :closed => :closed
    :removed => never
  }
}

// The customer sends back what they were shown, so a clerk can't switch the purpose just before the
// rating locks it.
export mutation rate(
  edit db: State,
  edit tx: Tx,
  seen: Seen<Ticket>,
  stars: Stars,
  comment: Comment,
) by anyone {
  spec found = open_visit(old db, seen.value.code, old tx.now)

  // The rules would all hold if every rating were refused, so this says exactly when one isn't.
  claim succeeds
    == (old tx.user_id == "" and found is some((_, saved)) and describes(seen.value, old db, saved))

  // It's saved as it was given, for a visit whose purpose is the one that the customer saw.
  claim if succeeds {
    found is some((rated_id, saved))
      and db.ratings.row(rated_id) == Private(saved.clerk_id, Rating { stars, comment })
      and db.ratings.differs_only_at(old db.ratings, rated_id)
      and db.visits.row(rated_id)?.purpose == seen.value.purpose
  }

  claim identical(db.visits, old db.visits)

  if tx.user_id != "" { fail calls.forbidden("Staff can't rate a visit.") }
  (id, visit) =
    access.visit_with_code(db, seen.value.code) else fail calls.not_found("No visit has that code.")
  match db.status(id, visit, tx.now) {
    :rated => fail calls.invalid("This visit has already been rated.")
    :closed => fail calls.invalid("It's too late to rate this visit.")
    :removed => never
    :open => seen.check_unchanged(ticket(db, visit, seen.value.code))
  }

  db.ratings.insert(id, Private(visit.clerk_id, Rating { stars, comment }))
}

fn ticket(db: State, visit: Visit, typed: Str) -> Ticket {
  clerk = account.name_of(db, visit.clerk_id)
  Ticket { code: codes.tidy(typed), clerk, at: visit.at, purpose: visit.purpose }
}

// ## What the claims mean

// The visit that has this code, with its id, if it's unrated and there's still time to rate it.
spec fn open_visit(db: State, typed: Str, now: Moment) -> (Text, Visit)? {
  (id, saved) = try access.visit_with_code(db, typed)
  if db.ratings.row(id) is none and access.is_in_time(db, saved, now) { (id, saved) } else { none }
}

spec fn describes(shown: Ticket, db: State, saved: Visit) -> Bool {
  shown.code == saved.expose_code()
    and shown.clerk == (db.names.row(saved.clerk_id) else "")
    and shown.at == saved.at
    and shown.purpose == saved.purpose
}
