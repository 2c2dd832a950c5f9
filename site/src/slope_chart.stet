// The raw order and the adjusted order, with a line that follows each clerk from one to the other.
import messages
import ../../share/ranking { Placing }
import ../../src/standings { ClerkResults }
import ./figures { score_text }

data Line { key id: Text, name: Text, raw: Placing, adjusted: Placing }

fn line_for(clerk: ClerkResults) -> Line? {
  standing = try clerk.standing
  Line { id: clerk.id, name: clerk.name, raw: standing.raw, adjusted: try standing.adjusted }
}

fn Line.direction(self) -> Literal {
  if @adjusted.place == @raw.place { return "level" }
  if @adjusted.place < @raw.place { "rise" } else { "fall" }
}

// Clerks who tie go by their adjusted places, so that their lines don't cross.
pub fn in_raw_order(ranked: [ClerkResults]) -> List<ClerkResults> {
  ranked.sorted_by(it => (it.standing?.raw.place else 0, it.standing?.adjusted?.place else 0))
}

pub view SlopeChart(ranked: List<ClerkResults>) {
  live by_raw = in_raw_order(ranked).filter_map(line_for)
  live by_adjusted = @by_raw.sorted_by(line => line.adjusted.place)

  <div class="slopes">
    <h3>{say(:raw)}</h3>
    <h3 class="adjusted-heading">{say(:adjusted)}</h3>
    <ol class="raw-order">
      for line in @by_raw { <Entry line={line} placing={line.raw}/> }
    </ol>
    // Each row of the lists is two units high.
    <svg viewBox="0 0 2 {@by_raw.size * 2}" preserveAspectRatio="none" aria-hidden="true">
      for row, line in @by_raw {
        from = row * 2 + 1
        to = (@by_adjusted.find(line) else continue) * 2 + 1
        <path class={line.direction()} d="M0 {from}C1 {from} 1 {to} 2 {to}"/>
      }
    </svg>
    <ol class="adjusted-order">
      for line in @by_adjusted { <Entry line={line} placing={line.adjusted}/> }
    </ol>
  </div>
}

view Entry(line: Line, placing: Placing) {
  <li>
    <b class="place {line.direction()}">{placing.place}</b>
    <span>" {line.name} "</span>
    <b>{score_text(placing.score)}</b>
  </li>
}

table Say  | text: Literal? {
  raw      | `Raw`
  adjusted | `Adjusted`
}

Say is translated
