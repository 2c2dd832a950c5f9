// What the server saves, and the rules that every change has to follow. access.stet says who may
// see what.
import time { Date }
import server/members
import server/saved_state
import server/store
import ../share/korea
import ../share/purposes { Purpose }
import ./roles { Role }

// A form shows the message that follows each `where`.
pub type UserName = Text
  where not it.is_blank() and it.char_count() <= 100, "Enter a name of up to 100 characters."

pub data Visit { clerk_id: Text, at: Moment, purpose: Purpose }

// A month is known by its first day.
pub data VisitIndexes { month: store.Index<Date> }

pub VisitIndexes is store.Indexes<Text, Visit> {
  fn add_keys(edit self, _id: Text, visit: Visit) { @month.add(korea.month(visit.at).first_day()) }
}

pub type State {
  pub names: store.Table<Text, UserName> = store.Table(),  // by user id
  pub visits: store.Table<Text, Visit, store.InMemory, VisitIndexes> = store.Table(),
}

pub State is store.Tables

pub const database = saved_state.Database<State>.new()

// Users sign in with an email address that they've shown is theirs. Their session is in a cookie.
pub const store_options: saved_state.Options = saved_state.Options {
  members: members.Options {
    token_transport: :cookie,
    names: :confirmed_emails,
    // This lets one manager remove another who has left.
    top_role: Role.manager.rank(),
  },
}

pub State is saved_state.Stored {
  keeps_members = true
  keeps_jobs = true
  staff_role = Role.manager.rank()

  // This runs after every change, and if a rule is broken, nothing is saved. It's also proved that
  // no mutation breaks one.
  fn rules(before: State, after: State, edit tx: saved_state.Tx) {
    State { names, visits } = after
    is_manager = tx.role >= Role.manager.rank()

    named_by_manager = names.all_changes(before.names, (id, _, _) => is_manager or id == tx.user_id)
    tx.guard_rule("only a manager can set someone else's name", named_by_manager)

    is_own_and_now = visits.all_changes(before.visits, (_, old_visit, new_visit) => {
      visit = new_visit else return true
      match old_visit {
        some(previous) => visit.clerk_id == previous.clerk_id and visit.at == previous.at
        none => visit.clerk_id == tx.user_id and visit.at == tx.now
      }
    })

    kept_own_and_now =
      tx.keeps_rule("a visit has the clerk who recorded it, and when", is_own_and_now)
    proved require kept_own_and_now
  }
}
