// Who may see and do what. Queries and mutations get their rows from these functions, and don't
// test the user themselves.
import time { YearMonth }
import server/backend { User }
import ./roles { Role }
import ./state { State, Visit }

pub fn is_manager(user: User) -> Bool { user.role >= Role.manager.rank() }

// A clerk's work is open to that clerk and to managers.
fn may_see(user: User, clerk_id: Str) -> Bool { user.id == clerk_id or is_manager(user) }

// The month's visits that the user may see, with their ids, newest first.
pub fn visits_in(db: State, user: User, month: YearMonth) -> List<(Text, Visit)> {
  all_visits = db.visits.all_with_key(it => it.month, month.first_day()).reversed().to_list()
  all_visits.filter(((_, visit)) => may_see(user, visit.clerk_id))
}
