// What the server saves, and the rules that every change has to follow. access.stet says who may
// see what.
import time { Date, YearMonth }
import server/members
import server/private_rows { Private }
import server/saved_state
import server/store
import ../share/korea
import ../share/periods { Period, Quarter }
import ../share/purposes { Purpose }
import ../share/ranking { Threshold, first_threshold, ratings_for_a_quarter }
import ./roles { Role }

// A form shows the message that follows each `where`.
pub type UserName = Text
  where not it.is_blank() and it.char_count() <= 100, "Enter a name of up to 100 characters."

pub type Stars = Int where 1 <= it <= 5, "Choose from 1 to 5 stars."
pub type Comment = Text where it.char_count() <= 500, "Keep your comment to 500 characters."

pub type Reason = Text
  where not it.is_blank() and it.char_count() <= 200, "Give a reason of up to 200 characters."

pub data Rating { stars: Stars, comment: Comment }

pub data Removal { manager_id: Text, at: Moment }

// Whoever has a visit's `code` can rate it, so that's private. A visit that has a `removal` stays
// on show, and counts for nothing.
pub type Visit {
  pub clerk_id: Text,
  pub at: Moment,
  pub purpose: Purpose,
  pub first_purpose: Purpose,
  code: Text,
  pub removal: Removal? = none,
}

pub Visit is store.Row

pub fn Visit.new(clerk_id: Str, at: Moment, purpose: Purpose, code: Str) -> Visit {
  Visit { clerk_id, at, purpose, first_purpose: purpose, code }
}

// A claim in main.stet lists the functions that may call this.
pub fn Visit.expose_code(self) -> Text { @code }

// A visit is open until it's rated or removed, or until this much time has passed.
const time_to_rate = 72h

// By the 4th of the next month, all of a month's visits have closed. This is none for the
// calendar's last month.
pub fn first_day_to_make_final(month: YearMonth) -> Date? {
  (try month.plus_months(1)).first_day().with_day(4)
}

pub fn may_be_made_final(month: YearMonth, now: Moment) -> Bool {
  claim result
    == (month.months_until(korea.month(now)) > 1
      or (month.months_until(korea.month(now)) == 1 and korea.date(now).day >= 4))

  first_day_to_make_final(month) is some(day) and day <= korea.date(now)
}

// `threshold` is what the store's was then, which the month keeps.
pub type MadeFinal {
  pub readonly manager_id: Text,
  pub readonly at: Moment,
  pub readonly threshold: Threshold = first_threshold,
}

pub MadeFinal is store.Row

// A claim in main.stet lists the functions that may call this.
pub fn MadeFinal.new(manager_id: Str, at: Moment, threshold: Threshold) -> MadeFinal {
  MadeFinal { manager_id, at, threshold }
}

pub data ThresholdChange { manager_id: Text, at: Moment }

pub type Status = open | rated | closed | removed

// A month is known by its first day.
pub data VisitIndexes { month: store.Index<Date>, code: store.Index<Text> }

pub VisitIndexes is store.Indexes<Text, Visit> {
  fn add_keys(edit self, _id: Text, visit: Visit) {
    @month.add(korea.month(visit.at).first_day())
    @code.add_unique(visit.code)
  }
}

// A manager who has this many unaccepted invitations gets no more.
pub const max_invitations = 100

pub data SenderIndexes { sender: store.Index<Text> }

pub SenderIndexes is store.Indexes<Text, Text> {
  fn add_keys(edit self, _invitee_id: Text, sender_id: Text) { @sender.add(sender_id) }
}

pub type State {
  pub names: store.Table<Text, UserName> = store.Table(),  // by user id
  pub visits: store.Table<Text, Visit, store.InMemory, VisitIndexes> = store.Table(),

  // By visit id. Each is owned by its visit's clerk.
  pub ratings: store.Table<Text, Private<Rating>> = store.Table(),

  // Why a clerk isn't ranked, by the month's first day and their id.
  pub set_asides: store.Table<(Date, Text), Reason> = store.Table(),

  // Who last sent each invitation that hasn't been accepted, by the invitee's id. An invitation
  // from before senders were saved has no row.
  pub senders: store.Table<Text, Text, store.InMemory, SenderIndexes> = store.Table(),

  // By the month's first day. No figures are saved, since the rows that they come from are frozen.
  pub final_months: store.Table<Date, MadeFinal> = store.Table(),

  // The store's threshold as each quarter became final, by its first day. A quarter that was final
  // before there was a choice has no row.
  pub quarter_thresholds: store.Table<Date, Threshold> = store.Table(),

  // Only provisional months and quarters follow this.
  pub threshold: Threshold = first_threshold,
  pub last_threshold_change: ThresholdChange? = none,
}

pub State is store.Tables

pub fn State.is_final(self, month: YearMonth) -> Bool { @final_months.has(month.first_day()) }

pub fn State.is_all_final(self, period: Period) -> Bool {
  period.months().all(month => @is_final(month))
}

pub fn State.ratings_needed(self, period: Period) -> Int {
  day = period.first_month().first_day()
  if period is :month(_) { return @final_months.get(day)?.threshold else @threshold }
  if not @is_all_final(period) { return ratings_for_a_quarter(@threshold) }
  ratings_for_a_quarter(@quarter_thresholds.get(day) else first_threshold)
}

pub fn State.status(self, id: Str, visit: Visit, now: Moment) -> Status {
  if visit.removal is not none { return :removed }
  if @ratings.has(id) { return :rated }

  // A final month's visits stay closed even if the clock is set back.
  is_open = now < visit.at + time_to_rate and not @is_final(korea.month(visit.at))
  if is_open { :open } else { :closed }
}

// This reads one row for each sender, however many invitations they've sent.
fn State.sender_ids(self) -> List<Text> {
  var ids = List<Text>()
  while @senders.all_by(it => it.sender).after(ids.last() else "").limit(1).values() is [next] {
    ids.push(next)
  }

  ids
}

pub fn has_another_manager(everyone: members.Members, user_id: Str) -> Bool {
  everyone.list().items.any(member => {
    member.id != user_id
      and member.role >= Role.manager.rank()
      and not member.invited
      and not member.disabled
  })
}

pub const database = saved_state.Database<State>.new()

// Users sign in with an email address that they've shown is theirs. Their session is in a cookie.
pub const store_options: saved_state.Options = saved_state.Options {
  members: members.Options {
    token_transport: :cookie,
    names: :confirmed_emails,
    // This lets one manager remove another who has left.
    top_role: Role.manager.rank(),
  },
}

pub State is saved_state.Stored {
  keeps_members = true
  keeps_jobs = true
  staff_role = Role.manager.rank()

  // This runs after every change, and if a rule is broken, nothing is saved. Each `keeps_rule` is
  // also proved for every mutation.
  fn rules(before: State, after: State, edit tx: saved_state.Tx) {
    State {
      names,
      visits,
      ratings,
      set_asides,
      senders,
      final_months,
      quarter_thresholds,
      threshold,
      last_threshold_change,
    } = after

    is_manager = tx.role >= Role.manager.rank()

    named_by_manager = names.all_changes(before.names, (id, _, _) => is_manager or id == tx.user_id)
    tx.guard_rule("only a manager can set someone else's name", named_by_manager)

    is_senders_own = senders.all_new_values(before.senders, id => id, id => id == tx.user_id)
    kept_senders_own = tx.keeps_rule("nobody invites in someone else's name", is_senders_own)
    proved require kept_senders_own

    // This only looks at whoever gains an invitation, since some may have had more from before.
    is_within_limit = senders.all_new_values(
      before.senders,
      id => id,
      id => { senders.count_by(it => it.sender, id) <= max_invitations },
    )

    kept_within_limit = tx.keeps_rule("nobody gains an invitation over the limit", is_within_limit)
    proved require kept_within_limit

    // Disabling or demoting someone edits no table here, so this has to look at every sender.
    has_sender_in_office = after.sender_ids().all(id => {
      tx.members.get(id) is some(sender)
        and sender.role >= Role.manager.rank()
        and not sender.disabled
    })

    tx.guard_rule("an invitation's sender is still a manager", has_sender_in_office)

    is_own_and_now = visits.all_changes(before.visits, (_, old_visit, new_visit) => {
      visit = new_visit else return true
      match old_visit {
        some(previous) => visit.clerk_id == previous.clerk_id and visit.at == previous.at
        none => visit.clerk_id == tx.user_id and visit.at == tx.now
      }
    })

    kept_own_and_now =
      tx.keeps_rule("a visit has the clerk who recorded it, and when", is_own_and_now)
    proved require kept_own_and_now

    // A customer's `tx.user_id` is "", which the rule above would take for a clerk's. This is only
    // guarded, since a proof doesn't know that a signed-in user's id is never "".
    has_clerk = visits.all_new_values(before.visits, visit => visit.clerk_id, id => id != "")
    tx.guard_rule("only someone who is signed in records a visit", has_clerk)

    is_locked = visits.all_changes(before.visits, (id, old_visit, _) => {
      old_visit is none or not ratings.has(id)
    })

    kept_locked = tx.keeps_rule("a rated visit is never changed or removed", is_locked)
    proved require kept_locked

    is_own_and_open = visits.all_old_rows(before.visits, visit => {
      (is_manager or visit.clerk_id == tx.user_id) and tx.now < visit.at + time_to_rate
    })

    kept_own_and_open =
      tx.keeps_rule("only its clerk or a manager changes a visit, and in time", is_own_and_open)
    proved require kept_own_and_open

    is_kept = visits.all_changes(before.visits, (_, _, visit) => visit is not none)
    kept_visits = tx.keeps_rule("a visit is never deleted", is_kept)
    proved require kept_visits

    is_signed = visits.all_changes(before.visits, (_, old_visit, new_visit) => {
      removal = new_visit?.removal else return true
      is_manager
        and removal.manager_id == tx.user_id
        and removal.at == tx.now
        and new_visit?.purpose == old_visit?.purpose
    })

    kept_signed =
      tx.keeps_rule("only a manager removes a visit, as it is, and it says who and when", is_signed)
    proved require kept_signed

    stays_removed = visits.all_old_rows(before.visits, visit => visit.removal is none)
    kept_removed = tx.keeps_rule("a removed visit is never changed or restored", stays_removed)
    proved require kept_removed

    shows_first_purpose = visits.all_changes(before.visits, (_, old_visit, new_visit) => {
      visit = new_visit else return true
      visit.first_purpose == (old_visit?.first_purpose else visit.purpose)
    })

    kept_first_purpose = tx.keeps_rule("a visit keeps its first purpose", shows_first_purpose)
    proved require kept_first_purpose

    keeps_code = visits.all_changes(before.visits, (_, old_visit, new_visit) => {
      old_visit is none or new_visit is none or new_visit?.code == old_visit?.code
    })

    kept_code = tx.keeps_rule("a visit keeps its code", keeps_code)
    proved require kept_code

    is_final = ratings.all_old_rows(before.ratings, _ => false)
    kept_final = tx.keeps_rule("a rating is never changed or removed", is_final)
    proved require kept_final

    is_by_customer = ratings.all_changes(before.ratings, (_, _, _) => tx.user_id == "")
    kept_by_customer = tx.keeps_rule("nobody who is signed in can rate", is_by_customer)
    proved require kept_by_customer

    fits_visit = ratings.all_changes(before.ratings, (id, _, rating) => {
      visit = visits.get(id) else return false
      rating?.owner == visit.clerk_id and tx.now < visit.at + time_to_rate
    })

    kept_fits_visit = tx.keeps_rule("a rating is for its visit's clerk, and on time", fits_visit)
    proved require kept_fits_visit

    is_counted = ratings.all_changes(before.ratings, (id, _, _) => visits.get(id)?.removal is none)
    kept_counted = tx.keeps_rule("a removed visit is never rated", is_counted)
    proved require kept_counted

    set_by_manager = set_asides.all_changes(before.set_asides, (_, _, _) => is_manager)
    kept_set_asides = tx.keeps_rule("only a manager sets a clerk aside", set_by_manager)
    proved require kept_set_asides

    spares_own = set_asides.all_changes(before.set_asides, (key, _, _) => {
      key.1 != tx.user_id or not has_another_manager(tx.members, tx.user_id)
    })

    kept_own = tx.keeps_rule("only a store's only manager changes their own set-aside", spares_own)
    proved require kept_own

    is_threshold_signed = if threshold == before.threshold {
      last_threshold_change == before.last_threshold_change
    } else {
      is_manager and last_threshold_change == ThresholdChange { manager_id: tx.user_id, at: tx.now }
    }

    kept_threshold_signed = tx.keeps_rule(
      "only a manager changes the threshold, and it says who and when",
      is_threshold_signed,
    )
    proved require kept_threshold_signed

    is_signed_and_due = final_months.all_changes(before.final_months, (day, _, made_final) => {
      is_manager
        and made_final?.manager_id == tx.user_id
        and made_final?.at == tx.now
        and may_be_made_final(day.year_month(), tx.now)
    })

    kept_signed_and_due = tx.keeps_rule(
      "only a manager makes a month final, from the 4th, and it says who and when",
      is_signed_and_due,
    )
    proved require kept_signed_and_due

    keeps_threshold = final_months.all_changes(before.final_months, (day, _, made_final) => {
      quarter = Period.quarter(Quarter.of(day.year_month()))
      made_final?.threshold == before.threshold
        and after.ratings_needed(quarter) == before.ratings_needed(quarter)
    })

    kept_threshold =
      tx.keeps_rule("what becomes final keeps the threshold that it had", keeps_threshold)
    proved require kept_threshold

    spares_quarters = quarter_thresholds.all_changes(before.quarter_thresholds, (day, _, _) => {
      not before.is_all_final(:quarter(Quarter.of(day.year_month())))
    })

    kept_quarters = tx.keeps_rule("a final quarter's threshold never changes", spares_quarters)
    proved require kept_quarters

    stays_final = final_months.all_old_rows(before.final_months, _ => false)
    kept_final_months = tx.keeps_rule("a final month stays final, as it was made", stays_final)
    proved require kept_final_months

    spares_visits = visits.all_changes(before.visits, (_, _, new_visit) => {
      visit = new_visit else return true
      not after.is_final(korea.month(visit.at))
    })

    kept_final_visits = tx.keeps_rule("a final month's visits never change", spares_visits)
    proved require kept_final_visits

    spares_ratings = ratings.all_changes(before.ratings, (id, _, _) => {
      visits.get(id) is some(visit) and not after.is_final(korea.month(visit.at))
    })

    kept_final_ratings = tx.keeps_rule("a final month's ratings never change", spares_ratings)
    proved require kept_final_ratings

    spares_set_asides =
      set_asides.all_changes(before.set_asides, (key, _, _) => not final_months.has(key.0))
    kept_final_set_asides =
      tx.keeps_rule("a final month's set-asides never change", spares_set_asides)
    proved require kept_final_set_asides
  }
}
