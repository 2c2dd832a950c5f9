// Names each month that a quarter leaves out of a clerk's figures, and says why.
import messages
import ../../share/periods { Period }
import ../../src/standings { ClerkResults }
import ./period_picker { month_name }

pub view UncountedMonths(period: Period, clerks: List<ClerkResults>) {
  if period is :quarter(_) and clerks.any(clerk => not clerk.set_asides.is_empty()) {
    <div class="alert uncounted">
      <ul>
        for clerk in clerks {
          for it in clerk.set_asides {
            <li>{say(:uncounted(clerk.name, month_name(it.month), it.reason))}</li>
          }
        }
      </ul>
    </div>
  }
}

table Say | text: Literal? {
  uncounted(name: Text, month: Text, reason: Text) | `{month} isn't counted for {name}, who was set aside: {reason}`
}

Say is translated
