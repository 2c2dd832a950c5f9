// A bar that's divided among the purposes, in proportion to a count for each.
import ../../share/purposes { Purpose }
import ../../share/workloads { Workload }
import ../../src/standings { Yardstick }
import ./figures { percent }
import ./purpose_labels { purpose_name }

pub data Part { key purpose: Purpose, count: Int }

// The weights behind a clerk's raw score.
pub fn raw_mix(workload: Workload) -> List<Part> {
  Purpose.all.map(purpose => Part { purpose, count: workload.tally(purpose).ratings })
}

// The weights behind everyone's adjusted score.
pub fn adjusted_mix(yardstick: Yardstick) -> List<Part> {
  yardstick.compared.map(purpose => Part { purpose, count: yardstick.mix.tally(purpose).visits })
}

pub view MixBar(parts: List<Part>) {
  live whole = parts.sum(part => part.count)

  <div class="mix-bar">
    for part in parts if part.count > 0 {
      share = percent(part.count, @whole)
      label = "{purpose_name(part.purpose)} {share}%"
      <div
        class="for-{part.purpose.name}"
        style.flex-grow={part.count}
        role="img"
        aria-label={label}
        data-tip={label}
      >
        <span>"{share}%"</span>
      </div>
    }
  </div>
}
