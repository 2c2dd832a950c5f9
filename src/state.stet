// What the server saves. state_rules.stet has the rules that every change has to follow, and
// access.stet says who may see what.
import time { Date, YearMonth }
import server/members
import server/private_rows { Private }
import server/saved_state { Tx }
import server/store
import ../share/korea
import ../share/periods { Period, Quarter }
import ../share/purposes { Purpose }
import ../share/ranking { Threshold, first_threshold, ratings_for_a_quarter }
import ./roles { Role, has_another_manager, may_keep_invitations }

part state_rules

// A form shows the message that follows each `where`.
pub type UserName = Text
  where not it.is_blank() and it.char_count() <= 100, "Enter a name of up to 100 characters."

pub type Stars = Int where 1 <= it <= 5, "Choose from 1 to 5 stars."
pub type Comment = Text where it.char_count() <= 500, "Keep your comment to 500 characters."

pub type Reason = Text
  where not it.is_blank() and it.char_count() <= 200, "Give a reason of up to 200 characters."

pub data Rating { stars: Stars, comment: Comment }

pub data Removal { manager_id: Text, at: Moment }

// Whoever has a visit's `code` can rate it, so that's private. A visit that has a `removal` stays
// on show, and counts for nothing.
pub type Visit {
  pub clerk_id: Text,
  pub at: Moment,
  pub purpose: Purpose,
  pub first_purpose: Purpose,
  code: Text,
  pub removal: Removal? = none,
}

pub Visit is store.Row

pub fn Visit.new(clerk_id: Str, at: Moment, purpose: Purpose, code: Str) -> Visit {
  Visit { clerk_id, at, purpose, first_purpose: purpose, code }
}

// A claim in main.stet lists the functions that may call this.
pub fn Visit.expose_code(self) -> Text { @code }

// A visit is open until it's rated or removed, or until this much time has passed.
const time_to_rate = 72h

// By the 4th of the next month, all of a month's visits have closed. This is none for the
// calendar's last month.
pub fn first_day_to_make_final(month: YearMonth) -> Date? {
  (try month.plus_months(1)).first_day().with_day(4)
}

pub fn may_be_made_final(month: YearMonth, now: Moment) -> Bool {
  claim result
    == (month.months_until(korea.month(now)) > 1
      or (month.months_until(korea.month(now)) == 1 and korea.date(now).day >= 4))

  first_day_to_make_final(month) is some(day) and day <= korea.date(now)
}

// `threshold` is what the store's was then, which the month keeps.
pub type MadeFinal {
  pub readonly manager_id: Text,
  pub readonly at: Moment,
  pub readonly threshold: Threshold = first_threshold,
}

pub MadeFinal is store.Row

// A claim in main.stet lists the functions that may call this.
pub fn MadeFinal.new(manager_id: Str, at: Moment, threshold: Threshold) -> MadeFinal {
  MadeFinal { manager_id, at, threshold }
}

pub data ThresholdChange { manager_id: Text, at: Moment }

pub type Status = open | rated | closed | removed

// A month is known by its first day.
pub data VisitIndexes { month: store.Index<Date>, code: store.Index<Text> }

pub VisitIndexes is store.Indexes<Text, Visit> {
  fn add_keys(edit self, _id: Text, visit: Visit) {
    @month.add(korea.month(visit.at).first_day())
    @code.add_unique(visit.code)
  }
}

// A manager who has this many unaccepted invitations gets no more.
pub const max_invitations = 100

pub data SenderIndexes { sender: store.Index<Text> }

pub SenderIndexes is store.Indexes<Text, Text> {
  fn add_keys(edit self, _invitee_id: Text, sender_id: Text) { @sender.add(sender_id) }
}

pub type State {
  pub names: store.Table<Text, UserName> = store.Table(),  // by user id
  pub visits: store.Table<Text, Visit, store.InMemory, VisitIndexes> = store.Table(),

  // By visit id. Each is owned by its visit's clerk.
  pub ratings: store.Table<Text, Private<Rating>> = store.Table(),

  // Why a clerk isn't ranked, by the month's first day and their id.
  pub set_asides: store.Table<(Date, Text), Reason> = store.Table(),

  // Who last sent each invitation that hasn't been accepted, by the invitee's id. An invitation
  // from before senders were saved has no row.
  pub senders: store.Table<Text, Text, store.InMemory, SenderIndexes> = store.Table(),

  // By the month's first day. No figures are saved, since the rows that they come from are frozen.
  pub final_months: store.Table<Date, MadeFinal> = store.Table(),

  // The store's threshold as each quarter became final, by its first day. A quarter that was final
  // before there was a choice has no row.
  pub quarter_thresholds: store.Table<Date, Threshold> = store.Table(),

  // Only provisional months and quarters follow this.
  pub threshold: Threshold = first_threshold,
  pub last_threshold_change: ThresholdChange? = none,
}

pub State is store.Tables

pub fn State.is_final(self, month: YearMonth) -> Bool { @final_months.has(month.first_day()) }

// The claims use this and not `is_final`, so that a slip there can't change them too.
pub spec fn is_provisional(db: State, month: YearMonth) -> Bool {
  db.final_months.row(month.first_day()) is none
}

pub fn State.is_all_final(self, period: Period) -> Bool {
  period.months().all(month => @is_final(month))
}

pub fn State.ratings_needed(self, period: Period) -> Int {
  day = period.first_month().first_day()
  if period is :month(_) { return @final_months.get(day)?.threshold else @threshold }
  if not @is_all_final(period) { return ratings_for_a_quarter(@threshold) }
  ratings_for_a_quarter(@quarter_thresholds.get(day) else first_threshold)
}

// Every clerk's visits in the month, even removed ones, with their ids, newest first.
pub fn State.all_visits_in(self, month: YearMonth) -> List<(Text, Visit)> {
  claim every (id, listed) in result { @visits.row(id) == listed }
  claim every id: Text {
    is_in_month = @visits.row(id) is some(saved) and korea.month(saved.at) == month
    result.count(it => it.0 == id) == if is_in_month { 1 } else { 0 }
  }

  @visits.all_with_key(it => it.month, month.first_day()).reversed().to_list()
}

pub fn State.status(self, id: Str, visit: Visit, now: Moment) -> Status {
  if visit.removal is not none { return :removed }
  if @ratings.has(id) { return :rated }

  // A final month's visits stay closed even if the clock is set back.
  is_open = now < visit.at + time_to_rate and not @is_final(korea.month(visit.at))
  if is_open { :open } else { :closed }
}

pub const database = saved_state.Database<State>.new()

// Users sign in with an email address that they've shown is theirs. Their session is in a cookie.
pub const store_options: saved_state.Options = saved_state.Options {
  members: members.Options {
    token_transport: :cookie,
    names: :confirmed_emails,
    // This lets one manager remove another who has left.
    top_role: Role.manager.rank(),
  },
}

pub State is saved_state.Stored {
  keeps_members = true
  keeps_jobs = true
  staff_role = Role.manager.rank()

  // This runs after every change, and if a rule is broken, nothing is saved.
  fn rules(before: State, after: State, edit tx: Tx) {
    // A new field won't compile until it's listed here, so that nobody forgets to give it rules.
    State {
      names: _,
      senders: _,
      visits: _,
      ratings: _,
      set_asides: _,
      threshold: _,
      last_threshold_change: _,
      final_months: _,
      quarter_thresholds: _,
    } = after

    check_people(before, after, edit tx)
    check_visits(before, after, edit tx)
    check_removals(before, after, edit tx)
    check_ratings(before, after, edit tx)
    check_set_asides(before, after, edit tx)
    check_threshold(before, after, edit tx)
    check_final_months(before, after, edit tx)

    // A function only passes its helpers' `proved require` lines on to its callers, which here are
    // the mutations, if it has one of its own.
    proved require true
  }
}
