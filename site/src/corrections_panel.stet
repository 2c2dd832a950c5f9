// Changing a visit's purpose or removing it, or why that can no longer be done.
import calls { Seen }
import icons { Icon }
import messages
import router
import widgets/dialog
import ../../share/purposes { Purpose }
import ../../src/corrections
import ../../src/visits { ListedVisit }
import ./purpose_labels { PurposeLabel, purpose_name }

pub view CorrectionsPanel(visit: ListedVisit, may_remove: Bool) {
  action change_to(purpose: Purpose) {
    skip if running

    // The screen follows other people's changes behind the question, so this is taken first.
    (id, present) = (visit.id, visit.purpose)
    if purpose == present { return }
    is_sure = await dialog.confirm(
      say(:sure_to_change(purpose_name(present), purpose_name(purpose))),
      accept: say(:change),
      decline: say(:keep),
    )

    if is_sure {
      // allow(unchecked-edit): the question has named this purpose
      await Server.corrections.change_purpose(id, Seen.of(present), purpose)
    }
  }

  <div class="stack screen-only">
    // A question goes if its button does, so the buttons stay until it's been answered.
    if visit.status is :open or change_to.running {
      <hgroup><h2>{say(:wrong_purpose)}</h2><p>{say(:until_rated)}</p></hgroup>
      <PurposeButtons present={visit.purpose} on.choose={change_to(value)}/>
      if may_remove {
        <RemoveButton visit={visit}/>
      } else {
        <p class="muted">{say(:ask_manager)}</p>
      }
    } else {
      <h2 class="row"><Icon name={icons.lock}/>{say(:locked)}</h2>
      <p class="muted">{why_locked(visit)}</p>
    }
    if visit.corrected_from is some(first) { <p>{first_recorded_as(first)}</p> }
  </div>
}

fn why_locked(visit: ListedVisit) -> Text {
  if visit.status is :removed { return say(:locked_by_removal) }
  say(if visit.status is :rated { :locked_by_rating } else { :locked_by_time })
}

pub fn first_recorded_as(purpose: Purpose) -> Text { say(:first_recorded(purpose_name(purpose))) }

view PurposeButtons(present: Purpose, on.choose: Purpose) {
  <div class="choices">
    for purpose in Purpose.all {
      <button aria-pressed={purpose == present} on.click={on.choose(purpose)}>
        <PurposeLabel purpose={purpose}/>
      </button>
    }
  </div>
}

view RemoveButton(visit: ListedVisit) {
  live decision = calls.deciding_on(visit.purpose)

  action remove() {
    skip if running

    is_sure = await dialog.confirm(
      say(:sure),
      detail: say(:consequence),
      accept: say(:remove),
      is_destructive: true,
    )
    if not is_sure { return }
    await Server.corrections.remove(visit.id, @decision.seen)
    router.replace("/counter")
  }

  <div>
    <button class="ghost" on.click={remove()}>
      <Icon name={icons.trash}/>{say(:remove_visit)}
    </button>
  </div>
}

table Say                                   | text: Literal? {
  wrong_purpose                             | `Wrong purpose?`
  until_rated                               | `You can change it until the customer rates the visit.`
  sure_to_change(present: Text, next: Text) | `Change the purpose from {present} to {next}?`
  change                                    | `Change it`
  keep                                      | `Keep it`
  ask_manager                               | `If there was no such visit, ask a manager to remove it.`
  locked                                    | `The purpose is locked`
  locked_by_rating                          | `Once the customer has rated a visit, nobody can change its purpose.`
  locked_by_removal                         | `Once a visit has been removed, nobody can change or restore it.`
  locked_by_time                            | `After three days, nobody can change a visit's purpose.`
  first_recorded(purpose: Text)             | `First recorded as: {purpose}`
  remove_visit                              | `Remove this visit`
  sure                                      | `Remove this visit?`
  consequence                               | `Its code will stop working, and it won't count toward the store's mix. It will stay in the log, marked as removed by you.`
  remove                                    | `Remove`
}

Say is translated
