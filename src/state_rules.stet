// The sections of `State.rules`. Each rule is checked on every change, and a `keeps_rule` is also
// proved for every mutation. state.tests breaks them in the same order.
part of state

// This doesn't call `roles.is_manager`, so that a slip there can't change the rules too.
fn is_by_manager(tx: Tx) -> Bool { tx.role >= Role.manager.rank() }

// ## People and their invitations

fn check_people(before: State, after: State, edit tx: Tx) {
  tx.guard_rule(
    "only a manager can set someone else's name",
    after.names.all_changes(before.names, (id, _, _) => is_by_manager(tx) or id == tx.user_id),
  )

  sender_is_the_caller = tx.keeps_rule(
    "nobody invites in someone else's name",
    after.senders.all_new_values(before.senders, id => id, id => id == tx.user_id),
  )
  proved require sender_is_the_caller

  // This only looks at whoever gains an invitation, since some may have had more from before.
  invitations_are_within_limit = tx.keeps_rule(
    "nobody gains an invitation over the limit",
    after.senders.all_new_values(
      before.senders,
      id => id,
      id => after.senders.count_by(it => it.sender, id) <= max_invitations,
    ),
  )
  proved require invitations_are_within_limit

  // Disabling or demoting someone edits no table here, so this has to look at every sender.
  tx.guard_rule("an invitation's sender is still a manager", after.sender_ids().all(id => {
    tx.members.get(id) is some(sender) and may_keep_invitations(sender)
  }))
}

// This reads one row for each sender, however many invitations they've sent.
fn State.sender_ids(self) -> List<Text> {
  var ids = List<Text>()
  while @senders.all_by(it => it.sender).after(ids.last() else "").limit(1).values() is [next] {
    ids.push(next)
  }

  ids
}

// ## Recording and correcting visits

fn check_visits(before: State, after: State, edit tx: Tx) {
  visit_keeps_clerk_and_time = tx.keeps_rule(
    "a visit has the clerk who recorded it, and when",
    after.visits.all_changes(before.visits, (_, old_visit, new_visit) => {
      visit = new_visit else return true
      match old_visit {
        some(previous) => visit.clerk_id == previous.clerk_id and visit.at == previous.at
        none => visit.clerk_id == tx.user_id and visit.at == tx.now
      }
    }),
  )
  proved require visit_keeps_clerk_and_time

  // A customer's `tx.user_id` is "", which the rule above would take for a clerk's. This is only
  // guarded, since a proof doesn't know that a signed-in user's id is never "".
  tx.guard_rule(
    "only someone who is signed in records a visit",
    after.visits.all_new_values(before.visits, visit => visit.clerk_id, id => id != ""),
  )

  visit_keeps_first_purpose = tx.keeps_rule(
    "a visit keeps its first purpose",
    after.visits.all_changes(before.visits, (_, old_visit, new_visit) => {
      visit = new_visit else return true
      visit.first_purpose == (old_visit?.first_purpose else visit.purpose)
    }),
  )
  proved require visit_keeps_first_purpose

  visit_keeps_code = tx.keeps_rule(
    "a visit keeps its code",
    after.visits.all_changes(before.visits, (_, old_visit, new_visit) => {
      old_visit is none or new_visit is none or new_visit?.code == old_visit?.code
    }),
  )
  proved require visit_keeps_code

  change_is_allowed_and_in_time = tx.keeps_rule(
    "only its clerk or a manager changes a visit, and in time",
    after.visits.all_old_rows(before.visits, visit => {
      (is_by_manager(tx) or visit.clerk_id == tx.user_id) and tx.now < visit.at + time_to_rate
    }),
  )
  proved require change_is_allowed_and_in_time

  rated_visit_never_changes = tx.keeps_rule(
    "a rated visit is never changed or removed",
    after.visits.all_changes(before.visits, (id, old_visit, _) => {
      old_visit is none or not after.ratings.has(id)
    }),
  )
  proved require rated_visit_never_changes
}

// ## Removing visits

fn check_removals(before: State, after: State, edit tx: Tx) {
  visit_is_never_deleted = tx.keeps_rule(
    "a visit is never deleted",
    after.visits.all_changes(before.visits, (_, _, visit) => visit is not none),
  )
  proved require visit_is_never_deleted

  removal_names_its_manager = tx.keeps_rule(
    "only a manager removes a visit, as it is, and it says who and when",
    after.visits.all_changes(before.visits, (_, old_visit, new_visit) => {
      removal = new_visit?.removal else return true
      is_by_manager(tx)
        and removal.manager_id == tx.user_id
        and removal.at == tx.now
        and new_visit?.purpose == old_visit?.purpose
    }),
  )
  proved require removal_names_its_manager

  removed_visit_never_changes = tx.keeps_rule(
    "a removed visit is never changed or restored",
    after.visits.all_old_rows(before.visits, visit => visit.removal is none),
  )
  proved require removed_visit_never_changes

  removed_visit_is_never_rated = tx.keeps_rule(
    "a removed visit is never rated",
    after.ratings.all_changes(before.ratings, (id, _, _) => after.visits.get(id)?.removal is none),
  )
  proved require removed_visit_is_never_rated
}

// ## Ratings

fn check_ratings(before: State, after: State, edit tx: Tx) {
  rating_never_changes = tx.keeps_rule(
    "a rating is never changed or removed",
    after.ratings.all_old_rows(before.ratings, _ => false),
  )
  proved require rating_never_changes

  rating_is_by_a_customer = tx.keeps_rule(
    "nobody who is signed in can rate",
    after.ratings.all_changes(before.ratings, (_, _, _) => tx.user_id == ""),
  )
  proved require rating_is_by_a_customer

  rating_fits_its_visit = tx.keeps_rule(
    "a rating is for its visit's clerk, and on time",
    after.ratings.all_changes(before.ratings, (id, _, rating) => {
      visit = after.visits.get(id) else return false
      rating?.owner == visit.clerk_id and tx.now < visit.at + time_to_rate
    }),
  )
  proved require rating_fits_its_visit
}

// ## Setting aside

fn check_set_asides(before: State, after: State, edit tx: Tx) {
  set_aside_is_by_a_manager = tx.keeps_rule(
    "only a manager sets a clerk aside",
    after.set_asides.all_changes(before.set_asides, (_, _, _) => is_by_manager(tx)),
  )
  proved require set_aside_is_by_a_manager

  own_set_aside_is_left_to_others = tx.keeps_rule(
    "only a store's only manager changes their own set-aside",
    after.set_asides.all_changes(before.set_asides, (key, _, _) => {
      key.1 != tx.user_id or not has_another_manager(tx.members, tx.user_id)
    }),
  )
  proved require own_set_aside_is_left_to_others
}

// ## The threshold

fn check_threshold(before: State, after: State, edit tx: Tx) {
  threshold_names_its_manager = tx.keeps_rule(
    "only a manager changes the threshold, and it says who and when",
    if after.threshold == before.threshold {
      after.last_threshold_change == before.last_threshold_change
    } else {
      is_by_manager(tx)
        and after.last_threshold_change == ThresholdChange { manager_id: tx.user_id, at: tx.now }
    },
  )
  proved require threshold_names_its_manager

  threshold_is_kept_on_becoming_final = tx.keeps_rule(
    "what becomes final keeps the threshold that it had",
    after.final_months.all_changes(before.final_months, (day, _, made_final) => {
      quarter = Period.quarter(Quarter.of(day.year_month()))
      made_final?.threshold == before.threshold
        and after.ratings_needed(quarter) == before.ratings_needed(quarter)
    }),
  )
  proved require threshold_is_kept_on_becoming_final

  final_quarter_keeps_threshold = tx.keeps_rule(
    "a final quarter's threshold never changes",
    after.quarter_thresholds.all_changes(before.quarter_thresholds, (day, _, _) => {
      not before.is_all_final(:quarter(Quarter.of(day.year_month())))
    }),
  )
  proved require final_quarter_keeps_threshold
}

// ## Final months

fn check_final_months(before: State, after: State, edit tx: Tx) {
  final_month_is_due_and_names_its_manager = tx.keeps_rule(
    "only a manager makes a month final, from the 4th, and it says who and when",
    after.final_months.all_changes(before.final_months, (day, _, made_final) => {
      is_by_manager(tx)
        and made_final?.manager_id == tx.user_id
        and made_final?.at == tx.now
        and may_be_made_final(day.year_month(), tx.now)
    }),
  )
  proved require final_month_is_due_and_names_its_manager

  final_month_stays_final = tx.keeps_rule(
    "a final month stays final, as it was made",
    after.final_months.all_old_rows(before.final_months, _ => false),
  )
  proved require final_month_stays_final

  final_month_keeps_visits = tx.keeps_rule(
    "a final month's visits never change",
    after.visits.all_changes(before.visits, (_, _, new_visit) => {
      visit = new_visit else return true
      not after.is_final(korea.month(visit.at))
    }),
  )
  proved require final_month_keeps_visits

  final_month_keeps_ratings = tx.keeps_rule(
    "a final month's ratings never change",
    after.ratings.all_changes(before.ratings, (id, _, _) => {
      after.visits.get(id) is some(visit) and not after.is_final(korea.month(visit.at))
    }),
  )
  proved require final_month_keeps_ratings

  final_month_keeps_set_asides = tx.keeps_rule(
    "a final month's set-asides never change",
    after.set_asides.all_changes(before.set_asides, (key, _, _) => {
      not after.final_months.has(key.0)
    }),
  )
  proved require final_month_keeps_set_asides
}
