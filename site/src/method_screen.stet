// How the scores are worked out, with a made-up store to play with. It uses the real arithmetic.
import messages
import ../../share/ranking { ratings_for_a_quarter }
import ../../share/workloads { Tally, Workload }
import ../../src/standings { ClerkResults }
import ../../src/threshold
import ./layout { Shell }
import ./mix_bar { MixBar, raw_mix }
import ./purpose_labels { Legend }
import ./slope_chart { SlopeChart }

view Method() at "/how-it-works" in Shell {
  live threshold = await Server.threshold.present()

  <title>{say(:title)}</title>
  <header><hgroup><h1>{say(:title)}</h1><p>{say(:why)}</p></hgroup></header>
  <div class="columns" style.--column-width="26rem">
    <section>
      <h2>{say(:steps)}</h2>
      <ol>
        <li>{say(:step_ranked(@threshold))}</li>
        <li>{say(:step_average)}</li>
        <li>{say(:step_compare)}</li>
        <li>{say(:step_combine)}</li>
      </ol>
      <p>{say(:managers_choose)}</p>
      <p class="muted">{say(:caution)}</p>
    </section>
    <Example/>
  </div>
  <div class="columns" style.--column-width="26rem">
    <section>
      <h2>{say(:quarters)}</h2>
      <ul>
        <li>{say(:quarter_pooled)}</li>
        <li>{say(:quarter_ranked(ratings_for_a_quarter(@threshold)))}</li>
        <li>{say(:quarter_set_aside)}</li>
      </ul>
    </section>
    <section>
      <h2>{say(:finals)}</h2>
      <ul>
        <li>{say(:final_when)}</li>
        <li>{say(:final_for_good)}</li>
        <li>{say(:final_quarter)}</li>
        <li>{say(:final_number)}</li>
      </ul>
    </section>
  </div>
}

view Example() {
  var disputes = 80
  live clerks = example_clerks(@disputes)

  <section class="example">
    <h2>{say(:try_it)}</h2>
    <div class="stack">
      <p>{say(:story)}</p>
      <label>
        {say(:share(@disputes))}
        <input type="range" min="10" max="90" step="10" value={edit @disputes}/>
      </label>
      for clerk in @clerks {
        <div>{clerk.name}<MixBar parts={raw_mix(clerk.workload)}/></div>
      }
      <Legend shown={[:new_phone, :billing_dispute]}/>
      <SlopeChart ranked={@clerks}/>
    </div>
  </section>
}

fn example_clerks(disputes: Int) -> List<ClerkResults> {
  var mix = Workload {}
  mix.add(:new_phone, Tally { visits: 100 })
  mix.add(:billing_dispute, Tally { visits: 100 })
  named = [
    (say(:better_clerk), hundred_visits(disputes, phone_tenths: 48, dispute_tenths: 30)),
    (say(:other_clerk), hundred_visits(100 - disputes, phone_tenths: 45, dispute_tenths: 25)),
  ]
  ranked = named.map(it => it.1)
  named.map(((name, workload)) => ClerkResults {
    id: name,
    name,
    workload,
    set_asides: [],
    standing: ranking.standing(workload, ranked, mix),
  })
}

// The averages are given in tenths of a star. A hundred ratings meet any threshold.
fn hundred_visits(disputes: Int, phone_tenths: Int, dispute_tenths: Int) -> Workload {
  var workload = Workload {}
  workload.add(:new_phone, averaging(100 - disputes, phone_tenths))
  workload.add(:billing_dispute, averaging(disputes, dispute_tenths))
  workload
}

fn averaging(count: Int, tenths: Int) -> Tally {
  Tally { visits: count, ratings: count, stars: count * tenths / 10 }
}

table Say                     | text: Literal? {
  title                       | `How it works`
  why                         | `People who buy a phone give more stars than people who dispute a bill, whoever serves them. The adjusted score allows for that.`
  steps                       | `Each month`
  step_ranked(needed: Int)    | `Every clerk with at least {needed} ratings is ranked, unless a manager has set them aside.`
  step_average                | `Each clerk's ratings are averaged, purpose by purpose.`
  step_compare                | `A purpose is compared only if every ranked clerk has a rating for it. The others are left out, and named.`
  step_combine                | `The averages are combined using the whole store's visits as weights, rated or not. Everyone gets the same weights.`
  managers_choose             | `Managers choose how many ratings it takes, from 5 to 100. A quarter takes three times as many.`
  caution                     | `The adjustment only knows each visit's purpose. It can't tell a mild dispute from a bitter one, and with few ratings, a small gap between two clerks may be luck.`
  quarters                    | `Each quarter`
  quarter_pooled              | `Quarters begin in January, April, July and October. The three months' visits are pooled and worked out in the same way, so a purpose that no month can compare may still count. Monthly scores are never averaged.`
  quarter_ranked(needed: Int) | `It takes {needed} ratings to be ranked.`
  quarter_set_aside           | `Setting aside is by the month. That month is in none of the clerk's own figures for the quarter, but its visits stay in the store's mix. Their other months count, and can rank them.`
  finals                      | `Provisional and final`
  final_when                  | `A month is provisional until a manager makes it final, from its standings. They can from the 4th of the next month, Korea's time, when all of its visits have closed.`
  final_for_good              | `Its scores, places and set-asides then never change, and nobody can undo it.`
  final_quarter               | `A quarter is final once all three of its months are.`
  final_number                | `A final month or quarter keeps the number of ratings that it took as it became final.`
  try_it                      | `Try it on a made-up store`
  story                       | `Seoyeon averages 4.8 on new phones and 3.0 on disputes. Minjun is behind on both, with 4.5 and 2.5. Each serves 100 customers.`
  share(count: Int)           | `Seoyeon takes {count} of the 100 disputes`
  better_clerk                | `Seoyeon`
  other_clerk                 | `Minjun`
}

Say is translated
