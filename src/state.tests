// These tests break each rule in `State.rules` on purpose. The mutations never do, so nothing else
// would notice if a rule were weakened or removed.
import system

const opening = Moment.epoch()

fn repair_by(clerk_id: Str, code: Str = "NEW") -> Visit {
  Visit { clerk_id, at: opening, purpose: :repair, first_purpose: :repair, code }
}

fn done_by(manager_id: Str) -> Removal { Removal { manager_id, at: opening } }

fn stars_for(clerk_id: Str, stars: Stars) -> Private<Rating> {
  Private(clerk_id, Rating { stars, comment: "" })
}

fn sample_state() -> State {
  var sample = State {}
  for id in ["open", "rated"] { sample.visits.insert(id, repair_by("ann", code: id)) }
  sample.visits.insert("removed", Visit {
    ..repair_by("ann", code: "removed"),
    removal: done_by("boss"),
  })

  sample.ratings.insert("rated", stars_for("ann", 2))
  sample
}

// Returns whether the rules let someone make this edit to the sample. Only "boss" is a manager.
fn is_allowed(
  user_id: Str,
  now: Moment = opening,
  before: State = sample_state(),
  make_edit: fn(edit State),
) -> Bool {
  role = if user_id == "boss" { Role.manager } else { Role.clerk }
  var after = copy before, tx = saved_state.fake_tx(user_id, now, role.rank())
  make_edit(edit after)
  saved_state.run_rules(before, after, edit tx)
  tx.broken_rule is none
}

fn State.change_visit(edit self, id: Str, change: fn(edit Visit)) {
  expect @visits.update(id, change)
}

fn State.mark(edit self, id: Str, removal: Removal?) {
  @change_visit(id, visit => { visit.removal = removal })
}

// Returns a change by a manager, and the id of the store's one account. Unless told otherwise,
// that's another manager, who has accepted their invitation.
fn with_one_account(
  role: Role = :manager,
  has_accepted: Bool = true,
  caller_id: Str = "boss",
) -> (Tx, Text) {
  var tx = saved_state.fake_tx(caller_id, opening, Role.manager.rank())
  password = if has_accepted { chosen_password() } else { members.no_password() }
  added = members.add_account(edit tx, "bo@example.com", password, database)
  members.set_role(edit tx, added.id, role.rank(), members.allowed_by_app(), database)
  (tx, copy added.id)
}

fn chosen_password() -> members.PasswordHash {
  with Fs, Disk, FileInfo, FileControl = system.FakeDisk.new() {
    with saved_state.Store = database.open(store_options) {
      members.hash_password("a-password", database)
    }
  }
}

// ## People and their invitations

fn invited_by(sender_id: Str, count: Int = 1) -> State {
  var sample = State {}
  for number in 0..count { sample.senders.insert("invitee {number}", sender_id) }
  sample
}

test "only a manager can set someone else's name" {
  expect is_allowed(each("ann", "boss"), db => db.names.put("ann", "Ann"))
  expect not is_allowed("bo", db => db.names.put("ann", "Ann"))
}

test "nobody invites in someone else's name" {
  var (tx, id) = with_one_account()
  saved_state.run_rules(State {}, invited_by(id), edit tx)
  expect tx.broken_rule is not none
}

test "nobody gains an invitation over the limit, and those who had more can keep them" {
  (_, id) = with_one_account()
  (had, has, is_kept) = each((99, 100, true), (100, 101, false), (102, 102, true), (102, 101, true))
  var (tx, same_id) = with_one_account(caller_id: id)
  saved_state.run_rules(invited_by(id, had), invited_by(id, has), edit tx)
  expect same_id == id and (tx.broken_rule is none) == is_kept
}

test "an invitation's sender is still a manager" {
  var (tx, id) = with_one_account(has_accepted: each(true, false))
  saved_state.run_rules(invited_by(id), invited_by(id), edit tx)
  expect tx.broken_rule is none

  permission = members.allowed_by_app()
  match each("disabled", "demoted", "removed") {
    "disabled" => members.disable(edit tx, id, permission, database)
    "demoted" => members.set_role(edit tx, id, Role.clerk.rank(), permission, database)
    else => members.remove_account(edit tx, id, permission, database)
  }

  saved_state.run_rules(invited_by(id), invited_by(id), edit tx)
  expect tx.broken_rule is not none
}

test "the rule about senders looks at each of them once" {
  var sample = State {}
  for i, sender_id in ["bo", "ann", "bo", "anna", "ann"] { sample.senders.insert("{i}", sender_id) }
  expect sample.sender_ids() == ["ann", "anna", "bo"] and State {}.sender_ids().is_empty()
}

// ## Recording and correcting visits

fn make_cancellation(edit db: State) {
  db.change_visit("open", visit => { visit.purpose = :cancellation })
}

test "a visit has the clerk who recorded it, and when" {
  expect is_allowed("bo", db => db.visits.put("new", repair_by("bo")))
  expect not is_allowed(each("ann", "boss"), db => db.visits.put("new", repair_by("bo")))
  expect not is_allowed("bo", now: opening + 1h, db => db.visits.put("new", repair_by("bo")))
  expect not is_allowed("bo", db => db.change_visit("open", visit => { visit.clerk_id = "bo" }))
  expect not is_allowed("ann", db => db.change_visit("open", visit => { visit.at = opening + 1h }))
}

test "only someone who is signed in records a visit" {
  expect not is_allowed("", db => db.visits.put("new", repair_by("")))
}

test "a visit keeps its first purpose" {
  disguised = Visit { ..repair_by("ann"), first_purpose: :new_phone }
  expect not is_allowed("ann", db => db.visits.put(each("open", "new"), disguised))
}

test "a visit keeps its code" {
  expect not is_allowed(each("ann", "boss"), db => db.visits.put("open", repair_by("ann")))
}

test "only its clerk or a manager changes a visit, and in time" {
  expect is_allowed(each("ann", "boss"), make_cancellation)
  expect not is_allowed(each("bo", ""), make_cancellation)
  expect not is_allowed("boss", now: opening + 72h, make_cancellation)
}

test "a rated visit is never changed or removed" {
  user_id = each("ann", "boss", "")
  expect not is_allowed(user_id, db => db.change_visit("rated", visit => {
    visit.purpose = :cancellation
  }))

  expect not is_allowed(user_id, db => db.visits.remove("rated"))
  expect not is_allowed(user_id, db => db.mark("rated", done_by(user_id)))
}

// ## Removing visits

test "a visit is never deleted" {
  expect not is_allowed(each("ann", "boss", ""), db => db.visits.remove(each("open", "removed")))
}

test "only a manager removes a visit, as it is, and it says who and when" {
  expect is_allowed("boss", db => db.mark("open", done_by("boss")))
  expect not is_allowed("ann", db => db.mark("open", done_by(each("ann", "boss"))))
  expect not is_allowed("boss", db => db.mark("open", done_by("ann")))
  expect not is_allowed("boss", now: opening + 1h, db => db.mark("open", done_by("boss")))
  expect not is_allowed("boss", db => {
    make_cancellation(edit db)
    db.mark("open", done_by("boss"))
  })
}

test "a removed visit is never changed or restored" {
  user_id = each("ann", "boss", "")
  expect not is_allowed(user_id, db => db.mark("removed", none))
  expect not is_allowed(user_id, db => db.change_visit("removed", visit => {
    visit.purpose = :cancellation
  }))

  expect not is_allowed("boss", now: opening + 1h, db => {
    db.mark("removed", Removal { manager_id: "boss", at: opening + 1h })
  })
}

test "a removed visit is never rated" {
  expect not is_allowed("", db => db.ratings.put("removed", stars_for("ann", 5)))
}

// ## Ratings

test "a rating is never changed or removed" {
  user_id = each("ann", "boss", "")
  expect not is_allowed(user_id, db => db.ratings.put("rated", stars_for("ann", 5)))
  expect not is_allowed(user_id, db => db.ratings.remove("rated"))
}

test "nobody who is signed in can rate" {
  expect is_allowed("", db => db.ratings.put("open", stars_for("ann", 5)))
  expect not is_allowed(each("ann", "boss"), db => db.ratings.put("open", stars_for("ann", 5)))
}

test "a rating is for its visit's clerk, and on time" {
  expect not is_allowed("", db => db.ratings.put("open", stars_for("bo", 5)))
  expect not is_allowed("", db => db.ratings.put("missing", stars_for("ann", 5)))
  expect not is_allowed("", now: opening + 72h, db => db.ratings.put("open", stars_for("ann", 5)))
}

// ## Setting aside

// With no reason, nobody is set aside.
fn set_aside_for(clerk_id: Str, reason: Str) -> State {
  var sample = State {}
  if Reason.of(reason) is some(given) {
    sample.set_asides.put((time.date(opening), clerk_id), given)
  }

  sample
}

test "only a manager sets a clerk aside" {
  key: (Date, Text) = (time.date(opening), "ann")
  expect is_allowed("boss", db => db.set_asides.put(key, "Ill"))
  expect not is_allowed("ann", db => db.set_asides.put(key, "Ill"))
}

test "only a store's only manager changes their own set-aside" {
  (role, has_accepted, is_disabled) = (each(Role.all), each(true, false), each(true, false))
  var (tx, id) = with_one_account(role: role, has_accepted: has_accepted)
  if is_disabled {
    members.disable(edit tx, id, members.allowed_by_app(), database)
  }

  whose = each("boss", "ann")
  (was, becomes) = each(("", "Ill"), ("Ill", ""), ("Ill", "Away"))
  saved_state.run_rules(set_aside_for(whose, was), set_aside_for(whose, becomes), edit tx)
  expect (tx.broken_rule is not none)
    == (whose == "boss" and role is :manager and has_accepted and not is_disabled)
}

// ## The threshold

const first_month = Date { year: 1970, month: 1, day: 1 }
const first_quarter = Period.quarter(Quarter { year: 1970, number: 1 })
const in_april = opening + 24h * 100

fn State.set_threshold(edit self, threshold: Threshold, manager_id: Str, at: Moment = opening) {
  @threshold = threshold
  @last_threshold_change = ThresholdChange { manager_id, at }
}

// These months were made final before there was a choice, and the threshold is now 15.
fn with_final_months(numbers: [Int]) -> State {
  var sample = State { threshold: 15 }
  for number in numbers {
    sample.final_months.put(
      Date { ..first_month, month: number },
      MadeFinal { manager_id: "boss", at: in_april },
    )
  }

  sample
}

test "only a manager changes the threshold, and it says who and when" {
  expect is_allowed("boss", db => db.set_threshold(15, "boss"))
  for user_id in ["ann", ""] {
    expect not is_allowed(user_id, db => db.set_threshold(15, each(user_id, "boss")))
  }

  expect not is_allowed("boss", db => db.set_threshold(15, "ann"))
  expect not is_allowed("boss", db => db.set_threshold(15, "boss", opening + 1h))
  expect not is_allowed("boss", db => { db.threshold = 15 })
  expect not is_allowed("boss", db => db.set_threshold(10, "boss"))
}

test "what becomes final keeps the threshold that it had" {
  for_month: Threshold = each(10, 15)
  for_quarter: Threshold? = each(none, some(10), some(15))
  is_kept = is_allowed("boss", now: in_april, before: with_final_months([2, 3]), db => {
    db.final_months.put(first_month, MadeFinal {
      manager_id: "boss",
      at: in_april,
      threshold: for_month,
    })

    if for_quarter is some(saved) { db.quarter_thresholds.put(first_month, saved) }
  })

  expect is_kept == (for_month == 15 and for_quarter == 15)
}

test "a final quarter's threshold never changes" {
  var before = with_final_months([1, 2, 3])
  expect not is_allowed("boss", before: before, db => db.quarter_thresholds.put(first_month, 15))
  before.quarter_thresholds.put(first_month, 7)
  expect not is_allowed("boss", before: before, db => db.quarter_thresholds.put(first_month, 15))
  expect not is_allowed("boss", before: before, db => db.quarter_thresholds.remove(first_month))
}

test "what was final before there was a choice takes 10 ratings, or 30" {
  expect with_final_months([1]).ratings_needed(:month(first_month.year_month())) == 10
  expect with_final_months([1, 3]).ratings_needed(first_quarter) == 45
  expect with_final_months([1, 2, 3]).ratings_needed(first_quarter) == 30
}

// ## Final months

// This is 00:00 on 4 February in Korea.
const the_fourth = opening + 24h * 34 - 9h

fn State.make_final(edit self, manager_id: Str, at: Moment) {
  @final_months.put(first_month, MadeFinal { manager_id, at })
}

fn final_sample() -> State {
  var sample = sample_state()
  sample.set_asides.insert((first_month, "bo"), "Ill")
  sample.make_final("boss", the_fourth)
  sample
}

test "only a manager makes a month final, from the 4th, and it says who and when" {
  expect is_allowed("boss", now: the_fourth, db => db.make_final("boss", the_fourth))
  expect not is_allowed(
    "ann",
    now: the_fourth,
    db => db.make_final(each("ann", "boss"), the_fourth),
  )
  expect not is_allowed("boss", now: the_fourth, db => db.make_final("ann", the_fourth))
  expect not is_allowed("boss", now: the_fourth + 1h, db => db.make_final("boss", the_fourth))
  expect not is_allowed(
    "boss",
    now: the_fourth - 1ms,
    db => db.make_final("boss", the_fourth - 1ms),
  )
}

test "a month can be made final just as its last possible visit closes" {
  month = YearMonth { year: each(2027, 2028), month: each(1..=12) }
  next_begins = (month.last_day().plus_days(1) else never).start_of_day() - 9h
  last = Visit { ..repair_by("ann"), at: next_begins - 1ms }
  expect korea.month(last.at) == month
  for now in [next_begins + 72h - 2ms, next_begins + 72h, next_begins + 24h * 31] {
    expect may_be_made_final(month, now) == (State {}.status("last", last, now) is :closed)
  }
}

test "a final month stays final, as it was made" {
  (later, before) = (the_fourth + 1h, final_sample())
  expect not is_allowed("boss", now: later, before: before, db => db.make_final("boss", later))
  expect not is_allowed(
    "boss",
    now: later,
    before: before,
    db => db.final_months.remove(first_month),
  )
}

// The clock has been set back, so no other rule refuses these.
test "a final month's visits and ratings never change" {
  before = final_sample()
  expect not is_allowed("bo", before: before, db => db.visits.put("new", repair_by("bo")))
  expect not is_allowed("ann", before: before, make_cancellation)
  expect not is_allowed("boss", before: before, db => db.mark("open", done_by("boss")))
  expect not is_allowed("", before: before, db => db.ratings.put("open", stars_for("ann", 5)))
}

test "a final month's set-asides never change" {
  (before, february) = (final_sample(), Date { ..first_month, month: 2 })
  expect is_allowed("boss", before: before, db => db.set_asides.put((february, "ann"), "Away"))
  expect not is_allowed("boss", before: before, db => db.set_asides.remove((first_month, "bo")))
  expect not is_allowed("boss", before: before, db => {
    db.set_asides.put((first_month, each("ann", "bo")), "Away")
  })
}
