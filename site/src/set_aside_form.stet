// Where a manager sets a clerk aside for a provisional month, or ranks them again.
import calls
import messages
import time { YearMonth }
import ../../src/set_asides
import ../../src/standings { ClerkResults }
import ./set_aside_reason { set_aside_reason }

pub view SetAsideForm(clerk: ClerkResults, month: YearMonth, may_change: Bool) {
  <section class="screen-only">
    <hgroup><h2>{say(:heading)}</h2><p>{say(:hint)}</p></hgroup>
    if not may_change {
      <p>{say(:not_your_own)}</p>
    } else if set_aside_reason(clerk, :month(month)) is some(reason) {
      <UndoButton clerk_id={clerk.id} month={month} reason={reason}/>
    } else {
      <form class="row" on.submit={await Server.set_asides.add(clerk.id, month, form)}>
        <div>
          <input name="reason" aria-label={say(:reason)} placeholder={say(:reason)} required/>
        </div>
        <button>{say(:set_aside)}</button>
      </form>
    }
  </section>
}

view UndoButton(clerk_id: Text, month: YearMonth, reason: Text) {
  live decision = calls.deciding_on(reason)

  <div>
    <button on.click={await Server.set_asides.undo(clerk_id, month, @decision.seen)}>
      {say(:undo)}
    </button>
  </div>
}

table Say      | text: Literal? {
  heading      | `Setting aside`
  hint         | `A clerk who is set aside isn't ranked this month, so purposes that they lack can still be compared. Their visits stay in the store's mix.`
  not_your_own | `Another manager has to set you aside, or undo that.`
  reason       | `A reason, which they'll see`
  set_aside    | `Set aside`
  undo         | `Stop setting aside`
}

Say is translated
