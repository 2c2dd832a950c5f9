// What the scenes have in common. A helper that only one .tests file needs stays in that file, and
// `play`, which runs a scene, is in main.tests.
import calls { Seen }
import test_tabs { BrowserTab, css }
import time { YearMonth }
import server/scenarios {
  Checkpoint, TestClient, anonymous, as_user, becomes_true, checkpoint, last_as_reply, wait,
}
import ../share/periods { Period, Quarter }
import ../share/purposes { Purpose }
import ./account
import ./finals
import ./people
import ./ratings { Ticket }
import ./reset
import ./roles { Role }
import ./set_asides
import ./standings { Report }
import ./threshold
import ./visits

// ## The calendar

// A scene opens at 18:00 in Korea on the 1st of `opening_month`, when `past_month` can already be
// made final.
pub const opening_month = YearMonth { year: 2027, month: 3 }
pub const past_month = YearMonth { year: 2027, month: 1 }

// These are in 2028, which is the first whole year that a scene has.
pub const january = YearMonth { year: 2028, month: 1 }
pub const february = YearMonth { year: 2028, month: 2 }
pub const march = YearMonth { year: 2028, month: 3 }
pub const first_quarter = Period.quarter(Quarter { year: 2028, number: 1 })

// Waits until a day and a time in Korea, such as "04-03T23:58".
pub fn wait_until(day_and_time: Str) {
  wait((time.parse("2028-{day_and_time}:00+09:00") else panic("not a time")) - Clock.now())
}

// ## Staff

pub fn address_of(name: Str) -> Text { "{name.lower_ascii().replace(" ", ".")}@example.com" }

// Returns the code in the newest mail to them, which starts with a link that ends in it.
pub fn mailed_code(name: Str, since: Checkpoint) -> Text {
  to_them: Text = "MAIL {address_of(name)}"
  expect becomes_true(20s, () => not since.outgoing_calls(to_them).is_empty())
  line = copy last_as_reply(since.outgoing_calls(to_them)).body.lines()[0]
  Text(line.cut('#').1 else line)
}

// The settings in `play` add a manager, who is `signed_in("manager")`.
pub fn signed_in(name: Str) -> TestClient {
  signing_in = Server.account.sign_in(address_of(name), "a-password")
  as_user(name).with_login(anonymous().post_call(signing_in))
}

pub fn sign_in_by_form(tab: BrowserTab, name: Str, password: Str) {
  tab.type("Email", address_of(name))
  tab.type("Password", password)
  tab.click("Sign in")
}

// Returns the code in the link that's mailed.
pub fn send_invitation(sender: TestClient, name: Str, role: Role = :clerk) -> Text {
  since = checkpoint()
  sender.send(Server.people.invite(name, address_of(name), role))
  mailed_code(name, since)
}

// Returns false if the link is refused.
pub fn joins_by(code: Str) -> Bool {
  anonymous().send(Server.reset.set_password(code, "a-password")) catch refusal {
    expect refusal.code == "bad-link"
    return false
  }

  true
}

// Returns someone whom the manager has invited, and their account's id.
pub fn invited(name: Str, role: Role = :clerk) -> (TestClient, Text) {
  expect joins_by(send_invitation(signed_in("manager"), name, role: role))
  (signed_in(name), id_of(name))
}

pub fn hired(name: Str) -> TestClient { invited(name).0 }

pub fn id_of(name: Str) -> Text {
  everyone = signed_in("manager").send(Server.people.list())
  copy (everyone.first_where(it => it.email == address_of(name)) else panic("not listed")).id
}

// A and B are managers, and C, D and E are clerks.
pub fn hire_everyone() {
  for name in ["A", "B"] { _ = invited(name, :manager) }
  for name in ["C", "D", "E"] { _ = invited(name) }
}

// ## What people do

// Records a visit, and returns its id and what its customer sees.
pub fn serve(clerk: TestClient, purpose: Purpose) -> (Text, Ticket) {
  id = clerk.send(Server.visits.record(purpose))
  code = clerk.send(Server.visits.details(id)).code else panic("a clerk sees their own code")
  :open(shown) = anonymous().send(Server.ratings.look_up(code)) else panic("a new visit is open")
  (id, shown)
}

pub fn giving(shown: Ticket, stars: Int, comment: Str = "") -> calls.ExportCall<()> {
  Server.ratings.rate(Seen.of(shown), stars, comment)
}

// Records a visit for each character, which is its number of stars, or "-" if it isn't rated.
pub fn work(clerk: TestClient, purpose: Purpose, stars: Str) {
  for digit in stars.bytes {
    (_, shown) = serve(clerk, purpose)
    if digit.to_digit(10) is some(count) { anonymous().send(giving(shown, count)) }
  }
}

pub fn setting_aside(clerk_id: Str, month: YearMonth, reason: Str = "Ill") -> calls.ExportCall<()> {
  Server.set_asides.add(clerk_id, month, reason)
}

pub fn undoing(clerk_id: Str, month: YearMonth, reason: Str = "Ill") -> calls.ExportCall<()> {
  Server.set_asides.undo(clerk_id, month, Seen.of(Text(reason)))
}

// Returns the call that confirms the month as it now stands.
pub fn confirming(month: YearMonth) -> calls.ExportCall<()> {
  shown = signed_in("manager").send(Server.standings.everyone(:month(month)))
  Server.finals.make_final(month, Seen.of(shown.offer?.outcome else panic("it isn't offered")))
}

pub fn threshold_setting() -> threshold.Setting {
  signed_in("manager").send(Server.standings.everyone(none)).setting
}

// Returns the call of a manager who has just looked.
pub fn changing_to(typed: Str) -> calls.ExportCall<()> {
  Server.threshold.change(Seen.of(threshold_setting().choice), typed)
}

pub fn change_to(threshold: Int) { signed_in("A").send(changing_to("{threshold}")) }

// ## What they're shown

// With no period, this is about the present month.
pub fn report_for(period: Period? = none, asked_by: Str = "manager") -> Report {
  signed_in(asked_by).send(Server.standings.everyone(period)).report
}

// Gives each clerk's ratings and visits, and then any raw and adjusted score and place, as in
// "Ann 10/13 400 #1 350 #2". Scores are in hundredths.
pub fn summary(period: Period? = none, asked_by: Str = "manager") -> List<Text> {
  report_for(period, asked_by: asked_by).clerks.map(clerk => {
    total = clerk.workload.total()
    var line: Text = "{clerk.name} {total.ratings}/{total.visits}"
    for placing in [clerk.standing?.raw, clerk.standing?.adjusted] {
      if placing is some(it) { line.add(" {it.score} #{it.place}") }
    }

    line
  })
}

// Returns each row of a table, with a bar between its cells.
pub fn table_rows(tab: BrowserTab, selector: Str) -> List<Text> {
  cells = tab.texts(css("{selector} tbody td"))
  cells.chunks(tab.count(css("{selector} thead th"))).map(row => row.join(" | "))
}

// ## Stores that have been worked out by hand

// Ann mostly sells phones, and Bo mostly takes disputes. Bo is better at both, and has the lower
// raw score. Only Bo has a rating for a cancellation, and Cy has too few ratings to be ranked.
//
//            New phone    Billing dispute   Raw            Adjusted
//   Ann      36/8 = 4.5   4/2 = 2           40/10 = 4.00   0.6 × 4.5 + 0.4 × 2 = 3.50
//   Bo       15/3 = 5     21/7 = 3          38/12 = 3.17   0.6 × 5 + 0.4 × 3 = 4.20
//   Store    15 visits    10 visits, with 3 cancellations and 2 repairs
pub fn uneven_month() -> (TestClient, TestClient, TestClient) {
  (ann, bo, cy) = (hired("Ann"), hired("Bo"), hired("Cy"))
  work(ann, :new_phone, "55554444--")
  work(ann, :billing_dispute, "13")
  work(ann, :cancellation, "-")
  work(bo, :new_phone, "555")
  work(bo, :billing_dispute, "1233345-")
  work(bo, :cancellation, "11")
  work(cy, :new_phone, "3-")
  work(cy, :repair, "44")
  (ann, bo, cy)
}

pub const uneven_standings: List<Text> = [
  "Ann 10/13 400 #1 350 #2",
  "Bo 12/13 317 #2 420 #1",
  "Cy 3/4",
]

// C has 24 new phones at 5 and 6 billing disputes at 2, D has 6 and 24 at 4, and E 15 phones at 5.
pub fn work_a_busy_january() {
  hire_everyone()
  wait_until("01-10T12:00")
  work(signed_in("C"), :new_phone, "5".repeat(24))
  work(signed_in("C"), :billing_dispute, "2".repeat(6))
  work(signed_in("D"), :new_phone, "4".repeat(6))
  work(signed_in("D"), :billing_dispute, "4".repeat(24))
  work(signed_in("E"), :new_phone, "5".repeat(15))
}

// No month compares billing disputes, and the quarter does. It ends on 10 March.
//
//        January                      February             March
//   C    12 phones at 5               12 phones at 4       6 disputes at 2
//   D    6 phones at 5, 6 disputes 2  18 disputes at 3
//   E    20 phones at 1               15 phones at 4       15 disputes at 4
pub fn work_a_quarter(has_e: Bool, last_of_cs: Str = "2") {
  hire_everyone()
  wait_until("01-10T12:00")
  work(signed_in("C"), :new_phone, "5".repeat(12))
  work(signed_in("D"), :new_phone, "5".repeat(6))
  work(signed_in("D"), :billing_dispute, "2".repeat(6))
  if has_e { work(signed_in("E"), :new_phone, "1".repeat(20)) }
  wait_until("02-10T12:00")
  work(signed_in("C"), :new_phone, "4".repeat(12))
  work(signed_in("D"), :billing_dispute, "3".repeat(18))
  if has_e { work(signed_in("E"), :new_phone, "4".repeat(15)) }
  wait_until("03-10T12:00")
  work(signed_in("C"), :billing_dispute, "22222{last_of_cs}")
  if has_e {
    work(signed_in("E"), :billing_dispute, "4".repeat(15))
    signed_in("A").send(setting_aside(id_of("E"), january, "Training"))
  }
}

pub const with_e_set_aside: List<Text> = [
  "C 30/30 400 #1 348 #3",
  "D 30/30 320 #3 408 #1",
  "E 30/30 400 #1 400 #2",
]
