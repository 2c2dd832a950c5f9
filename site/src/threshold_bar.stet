// Says how many ratings it takes to be ranked, and lets a manager change that.
import calls
import messages
import widgets/dialog { Dialog }
import ../../share/ranking { ratings_for_a_quarter }
import ../../src/threshold { Setting }
import ./field { Field }
import ./store_clock { store_long_day_and_time }

// A manager's screen passes `setting` for a period that still follows it.
pub view ThresholdBar(needed: Int, setting: Setting? = none) {
  var is_changing = false

  <div class="row threshold">
    <span>{say(:takes(needed))}</span>
    if setting is some(it) {
      if last_change(it) is some(text) { <span class="muted">{text}</span> }
      <button class="small screen-only" on.click={@is_changing = true}>{say(:change)}</button>
    }
  </div>
  if @is_changing and setting is some(it) {
    <ChangeDialog setting={it} on.close={@is_changing = false}/>
  }
}

view ChangeDialog(setting: Setting, on.close) {
  live threshold = setting.choice.threshold

  // This view shows the number, so only a change since it opened stops a save.
  live decision = calls.deciding_on(setting.choice)

  <Dialog class="threshold-dialog" aria-label={say(:heading)} on.close={on.close()}>
    <form
      on.submit={
        await Server.threshold.change(@decision.seen, form)
        on.close()
      }
    >
      <h2>{say(:heading)}</h2>
      <div role="status">
        <p>{say(:at_present(@threshold, ratings_for_a_quarter(@threshold)))}</p>
        if last_change(setting) is some(text) { <p class="muted">{text}</p> }
      </div>
      <Field
        label={say(:label)}
        name="typed"
        value="{@threshold}"
        inputmode="numeric"
        autocomplete="off"
        autofocus
      />
      <p class="muted">{say(:reach)}</p>
      <footer>
        <button type="button" on.click={on.close()}>{say(:cancel)}</button>
        <button class="primary">{say(:save)}</button>
      </footer>
    </form>
  </Dialog>
}

fn last_change(setting: Setting) -> Text? {
  (manager, at) = (try setting.changed_by, try setting.choice.changed_at)
  say(:changed_by(manager, store_long_day_and_time(at)))
}

table Say                                  | text: Literal? {
  takes(needed: Int)                       | `It takes {needed} ratings to be ranked.`
  changed_by(manager: Text, when: Text)    | `Last changed by {manager} on {when}`
  change                                   | `Change the number`
  heading                                  | `Ratings needed to be ranked`
  at_present(monthly: Int, quarterly: Int) | `It now takes {monthly} for a month, and {quarterly} for a quarter.`
  label                                    | `Ratings for a month, from 5 to 100`
  reach                                    | `A quarter takes three times as many. Every provisional month and quarter follows at once, even a past one. Final ones keep their number.`
  cancel                                   | `Cancel`
  save                                     | `Save`
}

Say is translated
