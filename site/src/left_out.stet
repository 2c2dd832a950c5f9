// Names each purpose that the adjusted scores leave out, and says why.
import locale
import messages
import ../../share/purposes { Purpose }
import ../../share/ranking
import ../../src/standings { ClerkResults, Yardstick }
import ./figures { percent }
import ./purpose_labels { PurposeLabel }

// A manager's screen passes `ranked`, and so also says who lacks ratings.
pub view LeftOut(yardstick: Yardstick, ranked: List<ClerkResults> = []) {
  live omitted = ranking.left_out(yardstick.compared)
  live covered =
    percent(yardstick.mix.total_for(yardstick.compared).visits, yardstick.mix.total().visits)

  <div class="left-out" class.has-gaps={not @omitted.is_empty()}>
    <p>
      if @omitted.is_empty() {
        {say(:all_compared)}
      } else if yardstick.compared.is_empty() {
        {say(:none_compared)}
      } else {
        {say(:some_compared(yardstick.compared.size, Purpose.all.size, @covered))}
      }
    </p>
    <ul>
      for purpose in @omitted {
        <li>
          <strong><PurposeLabel purpose={purpose}/></strong> " "
          <span>{reason(purpose, yardstick, ranked)}</span>
        </li>
      }
    </ul>
  </div>
}

fn reason(purpose: Purpose, yardstick: Yardstick, ranked: [ClerkResults]) -> Text {
  if yardstick.mix.tally(purpose).visits == 0 { return say(:no_visits) }
  lacking = ranked.filter(clerk => clerk.workload.tally(purpose).ratings == 0)
  if lacking.is_empty() { return say(:someone_lacks) }
  say(:they_lack(locale.list(lacking.map(clerk => clerk.name))))
}

table Say                                         | text: Literal? {
  all_compared                                    | `Every ranked clerk has ratings for every purpose, so none was left out.`
  none_compared                                   | `The ranked clerks have no rated purpose in common, so there are no adjusted scores. Left out:`
  some_compared(count: Int, all: Int, share: Int) | `Compared on {count} of {all} purposes, covering {share}% of the store's visits. Left out:`
  no_visits                                       | `Nobody came in for this.`
  someone_lacks                                   | `Not every ranked clerk has a rating for it.`
  they_lack(names: Text)                          | `No ratings for {names}.`
}

Say is translated
