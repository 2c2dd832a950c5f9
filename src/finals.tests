import calls { Edit }
import tasks
import server/scenarios { anonymous, kill, move_clock, start, wait }
import ./account { signed_in }
import ./corrections
import ./main { play }
import ./people
import ./quarters {
  february, first_quarter, hire_everyone, id, january, march, report_for, summary, wait_until,
  with_e_set_aside, work_a_quarter,
}
import ./ratings { giving, serve }
import ./set_asides
import ./standings { work }
import ./visits

with scenarios

const is_final = "This month is final, so it can't be changed."
const too_soon = "A month can't be made final until the 4th of the next month."

// Returns the call that confirms the month as it now stands.
fn confirming(month: YearMonth) -> calls.ExportCall<()> {
  shown = signed_in("manager").send(Server.standings.everyone(:month(month)))
  Server.finals.make_final(month, Seen.of(shown.offer?.outcome else panic("it isn't offered")))
}

fn setting_aside(name: Str, month: YearMonth, reason: Str = "Ill") -> calls.ExportCall<()> {
  Server.set_asides.add(id(name), month, reason)
}

fn undoing(name: Str, month: YearMonth, reason: Str = "Ill") -> calls.ExportCall<()> {
  Server.set_asides.undo(id(name), month, Seen.of(Text(reason)))
}

// A manager and a clerk have to be told the same.
fn finality_of(period: Period) -> Finality {
  shown = signed_in("B").send(Server.standings.everyone(period)).finality
  expect signed_in("B").send(Server.standings.of_clerk(id("C"), period)).finality == shown
  expect signed_in("C").send(Server.standings.mine(period)).finality == shown
  shown
}

test "a manager can make a month final from the 4th of the next, and a clerk never can" {
  play(() => {
    hire_everyone()
    wait_until("03-31T23:59")
    (_, shown) = serve(signed_in("C"), :repair)
    wait_until("04-03T23:58")
    (a, c, before_rating) = (signed_in("A"), signed_in("C"), confirming(march))
    expect a.send(before_rating) fails e and e.message == too_soon
    anonymous().send(giving(shown, 4))

    wait_until("04-04T00:00")
    expect c.send(confirming(march)) fails e and e.kind is :forbidden
    expect a.send(before_rating) fails e and e.code == "changed_elsewhere"
    a.send(confirming(march))
    expect finality_of(:month(march)) is :final_month("A", _)
      and summary(:month(march)) == ["C 1/1"]
    for number in [4, 5] {
      expect a.send(confirming(YearMonth { ..march, month: number })) fails e
        and e.message == too_soon
    }

    last = YearMonth { year: 9999, month: 12 }
    nothing = Seen.of(Outcome { figures: [], set_asides: [] })
    expect a.send(Server.standings.everyone(:month(last))).offer is none
    expect a.send(Server.finals.make_final(last, nothing)) fails e and e.message == too_soon
  })
}

test "a final month keeps its set-asides, and who made it final" {
  play(() => {
    work_a_quarter(has_e: true)
    wait_until("04-05T10:00")
    (a, b, again) = (signed_in("A"), signed_in("B"), confirming(january))
    a.send(confirming(january))
    made = finality_of(:month(january))
    expect made is :final_month("A", at) and "{at}".starts_with("2028-04-05T01:00")

    for manager in [a, b] {
      for change in [undoing("E", january, "Training"), setting_aside("C", january)] {
        expect manager.send(change) fails e and e.message == is_final
      }

      manager.send(setting_aside("C", february))
      manager.send(undoing("C", february))
    }

    wait(1h)
    b.send(again)
    expect finality_of(:month(january)) == made
  })
}

test "a quarter is final once its months are, and then only its names change" {
  play(() => {
    work_a_quarter(has_e: true)
    wait_until("04-05T10:00")
    (a, b) = (signed_in("A"), signed_in("B"))
    a.send(confirming(january))
    expect finality_of(first_quarter) == :provisional([february, march])
    b.send(confirming(march))
    expect finality_of(first_quarter) == :provisional([february])
    b.send(confirming(february))
    expect finality_of(first_quarter) is :final_quarter
      and summary(first_quarter) == with_e_set_aside

    periods: List<Period> = [first_quarter, :month(january), :month(february), :month(march)]
    var expected = periods.map(it => (report_for(it), finality_of(it)))
    for name in ["A", "D"] { _ = b.send(Server.people.set_disabled(id(name), true)) }
    _ = b.send(Server.people.rename(id("C"), Edit.of("C", "Cy")))
    for name in ["C", "E"] { work(signed_in(name), :repair, "15-") }
    kill()
    start([])
    for edit it in expected { it.0.clerks[0].name = "Cy" }
    expect periods.map(it => (report_for(it), finality_of(it))) == expected
  })
}

test "a confirmation is refused after any change to the month's set-asides" {
  play(() => {
    work_a_quarter(has_e: true)
    wait_until("04-05T10:00")
    (a, b, asked) = (signed_in("A"), signed_in("B"), confirming(january))

    // B had no visits, and a new reason moves no score.
    for changes in [
      [setting_aside("B", january)][..],
      [undoing("B", january), undoing("E", january, "Training")][..],
      [setting_aside("E", january, "Away")][..],
    ] {
      for change in changes { b.send(change) }
      expect a.send(asked) fails e and e.code == "changed_elsewhere"
    }

    expect finality_of(:month(january)) == :provisional([january])
  })
}

test "a confirmation isn't refused after a renaming, or a change to another month" {
  play(() => {
    work_a_quarter(has_e: true)
    wait_until("04-05T10:00")
    (a, b, asked) = (signed_in("A"), signed_in("B"), confirming(january))
    _ = b.send(Server.people.rename(id("C"), Edit.of("C", "Zoe")))
    b.send(setting_aside("D", february))
    work(signed_in("D"), :repair, "3")
    a.send(asked)
    _ = b.send(Server.people.rename(id("A"), Edit.of("A", "Ann")))
    expect finality_of(:month(january)) is :final_month("Ann", _)
  })
}

test "of two confirmations and a setting aside at once, only what was confirmed becomes final" {
  play(() => {
    (_, c_id) = people.invited("C")
    (a, b) = (signed_in("manager"), people.invited("B", :manager).0)
    month = YearMonth { year: 2027, month: 1 }
    asked = confirming(month)
    replies = simulate(only: [], () => tasks.map_index(3, i => match i {
      0 => a.post_call(asked)
      1 => b.post_call(asked)
      else => b.post_call(Server.set_asides.add(c_id, month, "Ill"))
    }))

    results = a.send(Server.standings.of_clerk(c_id, :month(month)))
    was_made_final = results.finality is :final_month(_, _)
    expect replies.map(it => it.status() == 200)
      == [was_made_final, was_made_final, not was_made_final]
    expect results.clerk.set_asides.is_empty() == was_made_final
  })
}

test "setting the clock back doesn't reopen a final month" {
  play(() => {
    hire_everyone()
    wait_until("03-31T23:00")
    (visit_id, shown) = serve(signed_in("C"), :repair)
    wait_until("04-04T00:00")
    signed_in("A").send(confirming(march))
    move_clock(-72h - 30m)
    (a, c, seen) = (signed_in("A"), signed_in("C"), Seen.of(shown.purpose))
    expect anonymous().send(Server.ratings.look_up(shown.code)) is :closed
    expect anonymous().send(giving(shown, 1)) fails e and e.kind is :invalid
    for change in [
      Server.corrections.change_purpose(visit_id, seen, :new_phone),
      Server.corrections.remove(visit_id, seen),
    ] {
      expect a.send(change) fails e and e.kind is :invalid
    }

    expect c.send(Server.visits.record(:repair)) fails e and e.message == is_final
    expect summary(:month(march)) == ["C 0/1"]
  })
}
