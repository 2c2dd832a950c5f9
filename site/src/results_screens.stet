// One clerk's month or quarter: their scores, and how far their workload moved them.
import messages
import time { YearMonth }
import ../../share/periods { Quarter }
import ../../share/purposes { Purpose }
import ../../share/ranking { Placing }
import ../../src/set_asides
import ../../src/standings { ClerkResults, Results, Yardstick }
import ./figures { Shift, place_text, score_text }
import ./finality_bar { FinalityBar }
import ./layout { Shell }
import ./left_out { LeftOut }
import ./mix_bar { MixBar, adjusted_mix, raw_mix }
import ./period_links { period_in_address }
import ./period_picker { PeriodPicker }
import ./purpose_labels { Legend }
import ./purpose_table { PurposeTable }
import ./set_aside_form { SetAsideForm }
import ./set_aside_reason { set_aside_reason }
import ./threshold_bar { ThresholdBar }
import ./uncounted_months { UncountedMonths }

view MyResults(month: YearMonth? = none, quarter: Quarter? = none) at "/results" in Shell {
  live results = await Server.standings.mine(period_in_address(month, quarter))

  <ResultsView title={say(:mine)} results={@results}/>
}

view TheirResults(
  id: Text,
  month: YearMonth? = none,
  quarter: Quarter? = none,
) at "/standings/{id}" in Shell {
  live results = await Server.standings.of_clerk(id, period_in_address(month, quarter))
  live may_set_aside = await Server.set_asides.may_change(id)

  <ResultsView title={@results.clerk.name} results={@results}/>
  if @results.yardstick.period is :month(shown) and @results.finality is :provisional(_) {
    <SetAsideForm key="{shown}" clerk={@results.clerk} month={shown} may_change={@may_set_aside}/>
  }
}

view ResultsView(title: Str, results: Results) {
  live clerk = results.clerk
  live yardstick = results.yardstick
  live total = @clerk.workload.total()

  <title>{title}</title>
  <header>
    <hgroup><h1>{title}</h1><p>{say(:rated(@total.ratings, @total.visits))}</p></hgroup>
    <PeriodPicker period={@yardstick.period}/>
  </header>
  <FinalityBar period={@yardstick.period} finality={results.finality}/>
  <ThresholdBar needed={@yardstick.ratings_needed}/>
  <UncountedMonths period={@yardstick.period} clerks={[@clerk]}/>
  <p class="verdict">{verdict(@clerk, @yardstick)}</p>
  <Scores clerk={@clerk} ranked_count={@yardstick.ranked_count}/>
  if @clerk.standing is some(standing) {
    <LeftOut yardstick={@yardstick}/>
    if standing.adjusted is some(adjusted) {
      <div class="columns">
        <Mixes clerk={@clerk} yardstick={@yardstick}/>
        <Steps results={results} raw={standing.raw.score} adjusted={adjusted.score}/>
      </div>
    }
  }
  if @total.visits > 0 {
    <section>
      <h2>{say(:by_purpose)}</h2>
      <PurposeTable
        workload={@clerk.workload}
        yardstick={@yardstick}
        is_ranked={@clerk.standing is not none}
      />
    </section>
  }
}

fn verdict(clerk: ClerkResults, yardstick: Yardstick) -> Text {
  if set_aside_reason(clerk, yardstick.period) is some(reason) { return say(:set_aside(reason)) }
  is_month = yardstick.period is :month(_)
  if clerk.standing is none {
    (count, needed) = (clerk.workload.total().ratings, yardstick.ratings_needed)
    return say(if is_month { :needs_more(needed - count) } else { :too_few(count, needed) })
  }

  effect = clerk.workload.effect_on_score(yardstick.mix, yardstick.compared)
    else return say(if is_month { :not_adjusted } else { :quarter_not_adjusted })

  if effect == 0 { return say(:no_difference) }
  say(if effect < 0 { :harder(score_text(-effect)) } else { :easier(score_text(effect)) })
}

view Scores(clerk: ClerkResults, ranked_count: Int) {
  <dl class="stats">
    <div>
      <dt>{say(:raw)}</dt>
      <dd>{score_text(clerk.workload.raw_score())}</dd>
      if clerk.standing is some(standing) { <dd>{place_among(standing.raw, ranked_count)}</dd> }
    </div>
    if clerk.standing is some(standing) and standing.adjusted is some(adjusted) {
      <div>
        <dt>{say(:adjustment)}</dt>
        <dd><Shift amount={adjusted.score - standing.raw.score}/></dd>
        <dd>{places_moved(standing.raw.place - adjusted.place)}</dd>
      </div>
      <div>
        <dt>{say(:adjusted)}</dt>
        <dd>{score_text(adjusted.score)}</dd>
        <dd>{place_among(adjusted, ranked_count)}</dd>
      </div>
    }
  </dl>
}

fn place_among(placing: Placing, count: Int) -> Text {
  say(:place(place_text(placing.place), count))
}

fn places_moved(gained: Int) -> Text {
  say(if gained > 0 { :up(gained) } else if gained < 0 { :down(-gained) } else { :same_place })
}

view Mixes(clerk: ClerkResults, yardstick: Yardstick) {
  <section class="wide">
    <h2>{say(:mixes)}</h2>
    <div class="mix raw">
      <p>{say(:own_mix(clerk.name))}</p><MixBar parts={raw_mix(clerk.workload)}/>
    </div>
    <div class="mix adjusted">
      <p>{say(:store_mix)}</p><MixBar parts={adjusted_mix(yardstick)}/>
    </div>
    <Legend/>
  </section>
}

// The steps are differences between rounded scores, so they always add up.
view Steps(results: Results, raw: Int, adjusted: Int) {
  live compared = results.yardstick.compared

  workload = results.clerk.workload
  on_compared = workload.total_for(@compared).average() else return
  effect = workload.effect_on_score(results.yardstick.mix, @compared) else return
  with_own_mix = adjusted + effect

  <section>
    <h2>{say(:steps)}</h2>
    <ul class="list steps">
      <li><div>{say(:raw)}</div><b>{score_text(raw)}</b></li>
      if @compared.size < Purpose.all.size {
        <li><div>{say(:leaving_out)}</div><b><Shift amount={on_compared - raw}/></b></li>
      }
      <li><div>{say(:unrated)}</div><b><Shift amount={with_own_mix - on_compared}/></b></li>
      <li><div>{say(:reweighting)}</div><b><Shift amount={-effect}/></b></li>
      <li><div>{say(:adjusted)}</div><b>{score_text(adjusted)}</b></li>
    </ul>
  </section>
}

table Say                          | text: Literal? {
  mine                             | `My results`
  rated(ratings: Int, visits: Int) | `{visits, plural, one {# visit} other {# visits}}, {ratings} rated`
  needs_more(count: Int)           | `Not ranked. That takes {count, plural, one {# more rating} other {# more ratings}} in this month.`
  too_few(count: Int, needed: Int) | `Not ranked. This quarter has {count} of the {needed} ratings needed.`
  set_aside(reason: Text)          | `Set aside for this month: {reason}`
  not_adjusted                     | `This month's workloads can't be compared.`
  quarter_not_adjusted             | `This quarter's workloads can't be compared.`
  no_difference                    | `On the compared purposes, this workload made no difference.`
  harder(gap: Text)                | `On the compared purposes, this workload held the score down by {gap} stars.`
  easier(gap: Text)                | `On the compared purposes, this workload lifted the score by {gap} stars.`
  raw                              | `Raw score`
  adjustment                       | `Adjustment`
  adjusted                         | `Adjusted score`
  place(place: Text, count: Int)   | `{place} of {count}`
  up(count: Int)                   | `Up {count, plural, one {# place} other {# places}}`
  down(count: Int)                 | `Down {count, plural, one {# place} other {# places}}`
  same_place                       | `Same place`
  mixes                            | `Two mixes of customers`
  own_mix(name: Text)              | `Raw: those who rated {name}`
  store_mix                        | `Adjusted: the whole store's, for the compared purposes`
  steps                            | `From raw to adjusted`
  leaving_out                      | `Dropping the left-out purposes`
  unrated                          | `Allowing for unrated visits`
  reweighting                      | `Switching to the store's mix`
  by_purpose                       | `By purpose`
}

Say is translated
