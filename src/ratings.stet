// What a customer does with their code. They have no account, so the code is all that's asked for.
import calls { Seen }
import server/backend { Now, Tx, User }
import server/private_rows { Private }
import ../share/purposes { Purpose }
import ./access
import ./account
import ./state { Rating, State, Visit }

pub type Stars = state.Stars
pub type Comment = state.Comment

// A visit as its customer sees it.
pub data Ticket { code: Text, clerk: Text, at: Moment, purpose: Purpose }

// A code that can't be used any more says nothing about its visit, since slips get thrown away.
pub type Lookup = open(Ticket) | rated | closed | unknown | signed_in

export query look_up(user: User?, now: Now, db: State, code: Text) -> Lookup by anyone {
  if user is not none { return :signed_in }
  (id, visit) = access.visit_with_code(db, code) else return :unknown
  match db.status(id, visit, now) {
    :open => :open(ticket(db, visit))
    :rated => :rated
    :closed => :closed
  }
}

// The customer sends back what they were shown, so a clerk can't switch the purpose just before the
// rating locks it.
export mutation rate(
  edit db: State,
  edit tx: Tx,
  seen: Seen<Ticket>,
  stars: Stars,
  comment: Comment,
) by anyone {
  if tx.user_id != "" { fail calls.forbidden("Staff can't rate a visit.") }
  (id, visit) =
    access.visit_with_code(db, seen.value.code) else fail calls.not_found("No visit has that code.")
  match db.status(id, visit, tx.now) {
    :rated => fail calls.invalid("This visit has already been rated.")
    :closed => fail calls.invalid("It's too late to rate this visit.")
    :open => seen.check_unchanged(ticket(db, visit))
  }

  db.ratings.insert(id, Private(visit.clerk_id, Rating { stars, comment }))
}

fn ticket(db: State, visit: Visit) -> Ticket {
  clerk = account.name_of(db, visit.clerk_id)
  Ticket { code: visit.code, clerk, at: visit.at, purpose: visit.purpose }
}
