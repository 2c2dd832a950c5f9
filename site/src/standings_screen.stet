// The manager's view of a period: raw and adjusted standings together, and what they rest on.
import messages
import time { YearMonth }
import ../../share/periods { Quarter }
import ../../src/standings { ClerkResults, Yardstick }
import ./averages_table { AveragesTable }
import ./figures { score_text }
import ./finality_bar { FinalityBar }
import ./layout { Shell }
import ./left_out { LeftOut }
import ./mix_bar { MixBar, adjusted_mix, raw_mix }
import ./period_links { period_in_address, results_link }
import ./period_picker { PeriodPicker }
import ./purpose_labels { Legend }
import ./set_aside_reason { set_aside_reason }
import ./slope_chart { SlopeChart, in_raw_order }
import ./standings_table { StandingsTable }
import ./threshold_bar { ThresholdBar }
import ./uncounted_months { UncountedMonths }

view Standings(month: YearMonth? = none, quarter: Quarter? = none) at "/standings" in Shell {
  live overview = await Server.standings.everyone(period_in_address(month, quarter))
  live report = @overview.report
  live yardstick = @report.yardstick
  live ranked = @report.clerks.filter(clerk => clerk.standing is not none)
  live unranked = @report.clerks.filter(clerk => clerk.standing is none)

  <title>{say(:title)}</title>
  <header>
    <hgroup><h1>{say(:title)}</h1><p>{say(:subtitle)}</p></hgroup>
    <PeriodPicker period={@yardstick.period}/>
  </header>
  <FinalityBar period={@yardstick.period} finality={@overview.finality} offer={@overview.offer}/>
  <ThresholdBar
    needed={@yardstick.ratings_needed}
    setting={if @overview.finality is :provisional(_) { @overview.setting } else { none }}
  />
  <UncountedMonths period={@yardstick.period} clerks={@report.clerks}/>
  if @ranked.is_empty() {
    <p class="empty">{why_empty(@yardstick)}</p>
  } else {
    <Comparison ranked={@ranked} yardstick={@yardstick}/>
  }
  if not @unranked.is_empty() {
    <section>
      <h2>{say(:not_ranked)}</h2>
      <ul class="list unranked">
        for clerk in @unranked { <UnrankedRow clerk={clerk} yardstick={@yardstick}/> }
      </ul>
    </section>
  }
}

view Comparison(ranked: List<ClerkResults>, yardstick: Yardstick) {
  <LeftOut yardstick={yardstick} ranked={ranked}/>
  if not yardstick.compared.is_empty() {
    <div class="columns" style.--column-width="26rem">
      <section><h2>{say(:who_moves)}</h2><SlopeChart ranked={ranked}/></section>
      <section><h2>{say(:mixes)}</h2><Mixes ranked={ranked} yardstick={yardstick}/></section>
    </div>
  }
  <section>
    <h2>{say(:scores)}</h2><StandingsTable ranked={ranked} period={yardstick.period}/>
  </section>
  <section>
    <h2>{say(:averages)}</h2><AveragesTable ranked={ranked} compared={yardstick.compared}/>
  </section>
}

view Mixes(ranked: List<ClerkResults>, yardstick: Yardstick) {
  <dl class="mixes">
    for clerk in in_raw_order(ranked) {
      <dt>{clerk.name}</dt>
      <dd><MixBar parts={raw_mix(clerk.workload)}/></dd>
    }
    <dt class="common">{say(:store_mix)}</dt>
    <dd class="common"><MixBar parts={adjusted_mix(yardstick)}/></dd>
  </dl>
  <Legend/>
}

view UnrankedRow(clerk: ClerkResults, yardstick: Yardstick) {
  <li>
    <div>
      <a href={results_link(clerk.id, yardstick.period)}>{clerk.name}</a>
      <small>{why_unranked(clerk, yardstick)}</small>
    </div>
    <span class="muted">{say(:raw(score_text(clerk.workload.raw_score())))}</span>
  </li>
}

fn why_empty(yardstick: Yardstick) -> Text {
  (period, needed) = (yardstick.period, yardstick.ratings_needed)
  say(if period is :month(_) { :nobody_ranked(needed) } else { :nobody_in_quarter(needed) })
}

fn why_unranked(clerk: ClerkResults, yardstick: Yardstick) -> Text {
  if set_aside_reason(clerk, yardstick.period) is some(reason) { return say(:set_aside(reason)) }
  say(:too_few(clerk.workload.total().ratings, yardstick.ratings_needed))
}

table Say                          | text: Literal? {
  title                            | `Standings`
  subtitle                         | `As customers rated them, and as though every clerk had served the same customers.`
  nobody_ranked(needed: Int)       | `Nobody is ranked for this month. It takes {needed} ratings to be ranked.`
  nobody_in_quarter(needed: Int)   | `Nobody is ranked for this quarter. It takes {needed} ratings to be ranked.`
  who_moves                        | `Who moves`
  mixes                            | `Who rated each clerk, and the mix they're adjusted to`
  store_mix                        | `Store's mix`
  scores                           | `Scores`
  averages                         | `Averages by purpose, and how many ratings they're of`
  not_ranked                       | `Not ranked`
  too_few(count: Int, needed: Int) | `Has {count} of the {needed} ratings needed`
  set_aside(reason: Text)          | `Set aside: {reason}`
  raw(score: Text)                 | `Raw score {score}`
}

Say is translated
