// Says how many ratings it takes to be ranked.
import messages

pub view ThresholdBar(needed: Int) {
  <div class="row threshold"><span>{say(:takes(needed))}</span></div>
}

table Say | text: Literal? {
  takes(needed: Int) | `It takes {needed} ratings to be ranked.`
}

Say is translated
