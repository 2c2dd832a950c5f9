// Proves that the replies about visits give away nothing of a colleague's rating. Nothing calls
// this code. `standings.mine` isn't here, since a clerk's place does depend on their colleagues'
// stars.
import calls { CallError }
import error
import time { YearMonth }
import server/backend { Now, User }
import server/private_rows { Private }
import ./access
import ./roles { Role }
import ./state { Rating, State }
import ./visits { ListedVisit, VisitDetails, VisitLog }

pub type Query = today | log(month: YearMonth?) | details(id: Text)

type Reply =
  | today(List<ListedVisit>)
  | log(VisitLog)
  | details(VisitDetails)
  | refused(CallError)
  | failed(error.Error)

fn reply_to(user: User, now: Now, db: State, query: Query) -> Reply {
  {
    match query {
      :today => Reply.today(visits.today(user, now, db))
      :log(month) => Reply.log(visits.log(user, now, db, month))
      :details(id) => Reply.details(visits.details(user, now, db, id))
    }
  } catch refusal {
    match refusal {
      CallError(why) => :refused(why)
      error.Error(why) => :failed(why)
    }
  }
}

// Giving a colleague's visit a rating, or a different one, changes none of a clerk's replies.
pub fn colleagues_rating_changes_no_reply(
  user: User,
  now: Now,
  edit db: State,
  query: Query,
  visit_id: Str,
  secret: Rating,
) -> ProofOnly<Bool> fails nothing {
  claim result

  rated = db.visits.get(visit_id) else return proof_only(true)
  if user.id == rated.clerk_id or user.role >= Role.manager.rank() { return proof_only(true) }

  before = reply_to(user, now, db, query)
  spec earlier = db
  db.ratings.put(visit_id, Private(rated.clerk_id, secret))

  // Only that visit's rating has changed, and no list of the clerk's has that visit.
  prove every id: Text {
    if id != visit_id {
      identical(access.rating(db, user, id), access.rating(earlier, user, id))
    }
  }

  prove every month: YearMonth {
    identical(access.visits_in(db, user, month), access.visits_in(earlier, user, month))
      and every (id, _) in access.visits_in(db, user, month) { id != visit_id }
  }

  after = reply_to(user, now, db, query)
  proof_only(identical(before, after))
}
