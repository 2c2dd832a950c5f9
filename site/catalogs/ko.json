{
  "deps/extra/data_table/data_table.Say.table_ascending: {column}, ascending": "{column}, 오름차순",
  "deps/extra/data_table/data_table.Say.table_blank: (blank)": "(비어 있음)",
  "deps/extra/data_table/data_table.Say.table_clear_filters: Clear filters": "필터 지우기",
  "deps/extra/data_table/data_table.Say.table_clear_selection: Clear selection": "선택 해제",
  "deps/extra/data_table/data_table.Say.table_columns: Columns": "열",
  "deps/extra/data_table/data_table.Say.table_descending: {column}, descending": "{column}, 내림차순",
  "deps/extra/data_table/data_table.Say.table_filter: Filter by {column}": "{column} 필터",
  "deps/extra/data_table/data_table.Say.table_filter_in_use: Filter by {column} ({count, number})": "{column} 필터 ({count, number})",
  "deps/extra/data_table/data_table.Say.table_loading: Loading…": "불러오는 중…",
  "deps/extra/data_table/data_table.Say.table_no: No": "아니요",
  "deps/extra/data_table/data_table.Say.table_no_matches: No results": "결과가 없습니다",
  "deps/extra/data_table/data_table.Say.table_no_matches_hint: Try other words, or fewer filters.": "다른 검색어를 쓰거나 필터를 줄여 보세요.",
  "deps/extra/data_table/data_table.Say.table_no_rows: Nothing here yet": "아직 없습니다",
  "deps/extra/data_table/data_table.Say.table_number: {n, number}": "{n, number}",
  "deps/extra/data_table/data_table.Say.table_page_size: Rows per page": "페이지당 행 수",
  "deps/extra/data_table/data_table.Say.table_reset: Reset": "초기화",
  "deps/extra/data_table/data_table.Say.table_resize: Resize {column}": "{column} 너비 조절",
  "deps/extra/data_table/data_table.Say.table_search: Search": "검색",
  "deps/extra/data_table/data_table.Say.table_select_all: Select all {total, number}": "{total, number}개 모두 선택",
  "deps/extra/data_table/data_table.Say.table_select_page: Select all rows shown": "표시된 행 모두 선택",
  "deps/extra/data_table/data_table.Say.table_select_row: Select {row}": "{row} 선택",
  "deps/extra/data_table/data_table.Say.table_selected: {count, number} of {total, number} selected": "{total, number}개 중 {count, number}개 선택됨",
  "deps/extra/data_table/data_table.Say.table_showing: {first, number}–{last, number} of {total, number}": "{total, number}건 중 {first, number}–{last, number}",
  "deps/extra/data_table/data_table.Say.table_sort: Sort by": "정렬",
  "deps/extra/data_table/data_table.Say.table_sort_rank: {column}, sort {rank, number}": "{column}, 정렬 {rank, number}순위",
  "deps/extra/data_table/data_table.Say.table_unsorted: Default order": "기본 순서",
  "deps/extra/data_table/data_table.Say.table_yes: Yes": "예",
  "deps/extra/data_table/pagination.Say.pagination_next: Next page": "다음 페이지",
  "deps/extra/data_table/pagination.Say.pagination_number: {page, number}": "{page, number}",
  "deps/extra/data_table/pagination.Say.pagination_page: Page {page, number}": "{page, number}페이지",
  "deps/extra/data_table/pagination.Say.pagination_pages: Pages": "페이지",
  "deps/extra/data_table/pagination.Say.pagination_previous: Previous page": "이전 페이지",
  "document: Same Customers": "같은 손님",
  "site/src/account_screen.Say.change: Change password": "비밀번호 변경",
  "site/src/account_screen.Say.changed: Your password has been changed.": "비밀번호가 변경되었습니다.",
  "site/src/account_screen.Say.new_password: New password": "새 비밀번호",
  "site/src/account_screen.Say.old_password: Current password": "현재 비밀번호",
  "site/src/account_screen.Say.sign_out: Sign out": "로그아웃",
  "site/src/account_screen.Say.title: Your account": "내 계정",
  "site/src/app.Say.for_customers: Here as a customer? Rate your visit": "고객이신가요? 방문을 평가해 주세요",
  "site/src/app.Say.go_home: Go to the first screen": "첫 화면으로",
  "site/src/averages_table.Say.clerk: Clerk": "직원",
  "site/src/averages_table.Say.label: Averages by purpose": "목적별 평균",
  "site/src/averages_table.Say.left_out: {purpose} (left out)": "{purpose} (제외)",
  "site/src/corrections_panel.Say.ask_manager: If there was no such visit, ask a manager to remove it.": "실제로 없었던 방문이라면 점장에게 삭제를 요청하세요.",
  "site/src/corrections_panel.Say.change: Change it": "바꾸기",
  "site/src/corrections_panel.Say.consequence: Its code will stop working, and it won't count toward the store's mix. It will stay in the log, marked as removed by you.": "평가 코드를 더 이상 쓸 수 없고, 매장의 방문 구성에서도 빠집니다. 방문 목록에는 삭제한 사람의 이름과 함께 남습니다.",
  "site/src/corrections_panel.Say.first_recorded: First recorded as: {purpose}": "처음 기록: {purpose}",
  "site/src/corrections_panel.Say.keep: Keep it": "그대로 두기",
  "site/src/corrections_panel.Say.locked: The purpose is locked": "방문 목적이 확정되었습니다",
  "site/src/corrections_panel.Say.locked_by_rating: Once the customer has rated a visit, nobody can change its purpose.": "고객이 평가한 뒤에는 누구도 방문 목적을 바꿀 수 없습니다.",
  "site/src/corrections_panel.Say.locked_by_removal: Once a visit has been removed, nobody can change or restore it.": "삭제된 방문은 누구도 바꾸거나 되돌릴 수 없습니다.",
  "site/src/corrections_panel.Say.locked_by_time: After three days, nobody can change a visit's purpose.": "3일이 지나면 누구도 방문 목적을 바꿀 수 없습니다.",
  "site/src/corrections_panel.Say.remove: Remove": "삭제",
  "site/src/corrections_panel.Say.remove_visit: Remove this visit": "이 방문 삭제",
  "site/src/corrections_panel.Say.sure: Remove this visit?": "이 방문을 삭제할까요?",
  "site/src/corrections_panel.Say.sure_to_change: Change the purpose from {present} to {next}?": "방문 목적을 ‘{present}’에서 ‘{next}’(으)로 바꿀까요?",
  "site/src/corrections_panel.Say.until_rated: You can change it until the customer rates the visit.": "고객이 평가하기 전까지 바꿀 수 있습니다.",
  "site/src/corrections_panel.Say.wrong_purpose: Wrong purpose?": "방문 목적이 잘못되었나요?",
  "site/src/counter_screen.Say.heading: What brings this customer in?": "어떤 일로 오신 고객인가요?",
  "site/src/counter_screen.Say.hint: Tap a purpose to record the visit and get the customer's rating code.": "목적을 누르면 방문이 기록되고 고객용 평가 코드가 나옵니다.",
  "site/src/counter_screen.Say.none_today: No customers yet today.": "오늘은 아직 방문한 고객이 없습니다.",
  "site/src/counter_screen.Say.title: Counter": "창구",
  "site/src/counter_screen.Say.today: {count, plural, =0 {Today} one {# visit today} other {# visits today}}": "오늘 방문 {count}건",
  "site/src/email_field.Say.malformed: That isn't a valid email address.": "올바른 이메일 주소가 아닙니다.",
  "site/src/figures.Say.place: {place, selectordinal, one {#st} two {#nd} few {#rd} other {#th}}": "{place}위",
  "site/src/figures.Say.thin: * Fewer than {count} ratings, so one more could move it a long way.": "* 평가가 {count}건 미만이어서 한 건만 늘어도 크게 달라질 수 있습니다.",
  "site/src/finality_bar.Say.accept: Make final": "확정하기",
  "site/src/finality_bar.Say.consequence: Its scores, places and set-asides will never change again. Nobody can undo this.": "이 달의 점수, 순위, 순위 제외는 더 이상 바뀌지 않습니다. 누구도 되돌릴 수 없습니다.",
  "site/src/finality_bar.Say.final: Final": "확정",
  "site/src/finality_bar.Say.made_by: Made final by {manager} on {when}": "{when}에 {manager} 님이 확정",
  "site/src/finality_bar.Say.make_final: Make this month final": "이 달 확정하기",
  "site/src/finality_bar.Say.not_before: It can be made final from {day}.": "{day}부터 확정할 수 있습니다.",
  "site/src/finality_bar.Say.provisional: Provisional": "잠정",
  "site/src/finality_bar.Say.still_open: Not final yet: {months}": "아직 확정되지 않은 달: {months}",
  "site/src/finality_bar.Say.sure: Make {month} final?": "{month} 순위를 확정할까요?",
  "site/src/finality_bar.Say.with_quarter: {quarter} becomes final too, since this is its last remaining month. It takes {needed} ratings to be ranked for the quarter. Neither the month's nor the quarter's scores, places and set-asides will ever change again. Nobody can undo this.": "분기에서 마지막으로 남은 달이므로 {quarter}도 함께 확정됩니다. 분기 순위에 들려면 평가 {needed}건이 필요합니다. 이 달과 분기의 점수, 순위, 순위 제외는 더 이상 바뀌지 않습니다. 누구도 되돌릴 수 없습니다.",
  "site/src/layout.Say.account: Your account": "내 계정",
  "site/src/layout.Say.app_name: Same Customers": "같은 손님",
  "site/src/layout.Say.counter: Counter": "창구",
  "site/src/layout.Say.method: How it works": "계산 방법",
  "site/src/layout.Say.people: People": "직원",
  "site/src/layout.Say.results: My results": "내 결과",
  "site/src/layout.Say.standings: Standings": "순위",
  "site/src/layout.Say.visits: Visits": "방문",
  "site/src/left_out.Say.all_compared: Every ranked clerk has ratings for every purpose, so none was left out.": "순위에 든 모든 직원이 모든 목적에서 평가를 받아, 제외된 목적이 없습니다.",
  "site/src/left_out.Say.no_visits: Nobody came in for this.": "이 목적의 방문이 없었습니다.",
  "site/src/left_out.Say.none_compared: The ranked clerks have no rated purpose in common, so there are no adjusted scores. Left out:": "순위에 든 직원 모두가 평가받은 목적이 없어 보정 점수를 낼 수 없습니다. 제외된 목적:",
  "site/src/left_out.Say.some_compared: Compared on {count} of {all} purposes, covering {share}% of the store's visits. Left out:": "목적 {all}개 중 {count}개로 비교했습니다(매장 방문의 {share}%). 제외된 목적:",
  "site/src/left_out.Say.someone_lacks: Not every ranked clerk has a rating for it.": "순위에 든 직원 중 이 목적의 평가가 없는 사람이 있습니다.",
  "site/src/left_out.Say.they_lack: No ratings for {names}.": "평가가 없는 직원: {names}",
  "site/src/log_screen.Say.comment: Comment": "의견",
  "site/src/log_screen.Say.empty: No visits were recorded in this month.": "이 달에는 기록된 방문이 없습니다.",
  "site/src/log_screen.Say.everyones: Every visit that the store recorded, and what the customer said.": "매장에서 기록한 모든 방문과 고객의 의견입니다.",
  "site/src/log_screen.Say.no_rating: No rating": "평가 없음",
  "site/src/log_screen.Say.purpose: Purpose": "목적",
  "site/src/log_screen.Say.rating: Rating": "평가",
  "site/src/log_screen.Say.title: Visits": "방문",
  "site/src/log_screen.Say.when: When": "일시",
  "site/src/log_screen.Say.yours: The visits that you recorded, and what your customers said.": "내가 기록한 방문과 고객의 의견입니다.",
  "site/src/method_screen.Say.better_clerk: Seoyeon": "서연",
  "site/src/method_screen.Say.caution: The adjustment only knows each visit's purpose. It can't tell a mild dispute from a bitter one, and with few ratings, a small gap between two clerks may be luck.": "보정에는 방문 목적만 반영됩니다. 가벼운 이의와 심한 항의는 구별하지 못하며, 평가가 적을 때의 작은 점수 차이는 우연일 수 있습니다.",
  "site/src/method_screen.Say.final_for_good: Its scores, places and set-asides then never change, and nobody can undo it.": "확정된 달의 점수, 순위, 순위 제외는 바뀌지 않으며, 누구도 되돌릴 수 없습니다.",
  "site/src/method_screen.Say.final_number: A final month or quarter keeps the number of ratings that it took as it became final.": "확정된 달과 분기에는 확정될 때의 필요 평가 건수가 그대로 적용됩니다.",
  "site/src/method_screen.Say.final_quarter: A quarter is final once all three of its months are.": "석 달이 모두 확정되면 분기도 확정됩니다.",
  "site/src/method_screen.Say.final_when: A month is provisional until a manager makes it final, from its standings. They can from the 4th of the next month, Korea's time, when all of its visits have closed.": "점장이 순위 화면에서 확정하기 전까지 그 달은 잠정입니다. 모든 방문의 평가가 마감되는 다음 달 4일(한국 시간)부터 확정할 수 있습니다.",
  "site/src/method_screen.Say.finals: Provisional and final": "잠정과 확정",
  "site/src/method_screen.Say.managers_choose: Managers choose how many ratings it takes, from 5 to 100. A quarter takes three times as many.": "필요한 평가 건수는 점장이 5건에서 100건 사이로 정합니다. 분기에는 그 세 배가 필요합니다.",
  "site/src/method_screen.Say.other_clerk: Minjun": "민준",
  "site/src/method_screen.Say.quarter_pooled: Quarters begin in January, April, July and October. The three months' visits are pooled and worked out in the same way, so a purpose that no month can compare may still count. Monthly scores are never averaged.": "분기는 1월, 4월, 7월, 10월에 시작합니다. 석 달의 방문을 한데 모아 같은 방법으로 계산하므로, 어느 달에도 비교하지 못한 목적이 반영될 수 있습니다. 월별 점수의 평균이 아닙니다.",
  "site/src/method_screen.Say.quarter_ranked: It takes {needed} ratings to be ranked.": "순위에 들려면 평가 {needed}건이 필요합니다.",
  "site/src/method_screen.Say.quarter_set_aside: Setting aside is by the month. That month is in none of the clerk's own figures for the quarter, but its visits stay in the store's mix. Their other months count, and can rank them.": "순위 제외는 달마다 합니다. 제외된 달은 그 직원의 분기 수치에 전혀 반영되지 않지만, 방문 건수는 매장의 방문 구성에 남습니다. 나머지 달은 반영되며, 그것만으로 순위에 들 수 있습니다.",
  "site/src/method_screen.Say.quarters: Each quarter": "분기는 이렇게 계산합니다",
  "site/src/method_screen.Say.share: Seoyeon takes {count} of the 100 disputes": "요금 이의 100건 중 {count}건을 서연이 맡으면",
  "site/src/method_screen.Say.step_average: Each clerk's ratings are averaged, purpose by purpose.": "직원마다 방문 목적별로 평균 별점을 구합니다.",
  "site/src/method_screen.Say.step_combine: The averages are combined using the whole store's visits as weights, rated or not. Everyone gets the same weights.": "평가 여부와 관계없이 매장 전체의 방문 건수를 가중치로 삼아 평균을 합칩니다. 가중치는 모두에게 같습니다.",
  "site/src/method_screen.Say.step_compare: A purpose is compared only if every ranked clerk has a rating for it. The others are left out, and named.": "순위에 든 모든 직원이 평가를 받은 목적만 비교합니다. 나머지는 제외하고 화면에 밝힙니다.",
  "site/src/method_screen.Say.step_ranked: Every clerk with at least {needed} ratings is ranked, unless a manager has set them aside.": "평가를 {needed}건 이상 받은 직원은 점장이 제외하지 않는 한 순위에 듭니다.",
  "site/src/method_screen.Say.steps: Each month": "매달 이렇게 계산합니다",
  "site/src/method_screen.Say.story: Seoyeon averages 4.8 on new phones and 3.0 on disputes. Minjun is behind on both, with 4.5 and 2.5. Each serves 100 customers.": "서연의 평균은 휴대폰 구매 4.8점, 요금 이의 3.0점입니다. 민준은 4.5점과 2.5점으로 둘 다 낮습니다. 두 사람은 각각 100명을 응대합니다.",
  "site/src/method_screen.Say.title: How it works": "계산 방법",
  "site/src/method_screen.Say.try_it: Try it on a made-up store": "가상의 매장에서 해 보기",
  "site/src/method_screen.Say.why: People who buy a phone give more stars than people who dispute a bill, whoever serves them. The adjusted score allows for that.": "누가 응대하든, 휴대폰을 사는 고객은 요금에 이의를 제기하는 고객보다 별점을 후하게 줍니다. 보정 점수는 이 차이를 감안합니다.",
  "site/src/people_screen.Say.cancel: Cancel": "취소",
  "site/src/people_screen.Say.change: Change {email}": "{email} 관리",
  "site/src/people_screen.Say.disable: Disable": "계정 정지",
  "site/src/people_screen.Say.disabled: Disabled": "정지됨",
  "site/src/people_screen.Say.enable: Enable": "정지 해제",
  "site/src/people_screen.Say.invite: Invite": "초대",
  "site/src/people_screen.Say.invite_hint: They'll get an email with a link to choose a password.": "비밀번호를 정하는 링크가 이메일로 발송됩니다.",
  "site/src/people_screen.Say.invite_someone: Invite someone": "직원 초대",
  "site/src/people_screen.Say.invited: Invited": "초대됨",
  "site/src/people_screen.Say.make_clerk: Make clerk": "직원으로 변경",
  "site/src/people_screen.Say.make_manager: Make manager": "점장으로 변경",
  "site/src/people_screen.Say.manager: Manager": "점장",
  "site/src/people_screen.Say.manager_warning: A manager sees everyone's ratings, and can demote or disable any other manager, including you.": "점장은 모든 직원의 평가를 볼 수 있고, 나를 포함한 다른 점장의 역할을 바꾸거나 계정을 정지할 수 있습니다.",
  "site/src/people_screen.Say.new_name: The name that customers see": "고객에게 보이는 이름",
  "site/src/people_screen.Say.rename: Rename": "이름 변경",
  "site/src/people_screen.Say.save: Save": "저장",
  "site/src/people_screen.Say.their_email: Their email": "이메일",
  "site/src/people_screen.Say.their_name: Their name": "이름",
  "site/src/people_screen.Say.their_role: Their role": "역할",
  "site/src/people_screen.Say.title: People": "직원",
  "site/src/people_screen.Say.withdraw: Withdraw invitation": "초대 취소",
  "site/src/people_screen.Say.withdrawn: These invitations were withdrawn, since they may have come from someone who is no longer a manager. Invite again anyone who should still join.": "이제 점장이 아닌 사람이 보냈을 수 있어 다음 초대를 취소했습니다. 함께 일할 사람은 다시 초대해 주세요.",
  "site/src/period_picker.Say.earlier: Previous month": "이전 달",
  "site/src/period_picker.Say.earlier_quarter: Previous quarter": "이전 분기",
  "site/src/period_picker.Say.later: Next month": "다음 달",
  "site/src/period_picker.Say.later_quarter: Next quarter": "다음 분기",
  "site/src/period_picker.Say.month: Month": "월",
  "site/src/period_picker.Say.quarter: Quarter": "분기",
  "site/src/period_picker.Say.quarter_of: Q{number} {year}": "{year}년 {number}분기",
  "site/src/period_picker.Say.span: Month or quarter": "월 또는 분기",
  "site/src/purpose_labels.Say.billing_dispute: Billing dispute": "요금 이의",
  "site/src/purpose_labels.Say.cancellation: Cancellation": "해지",
  "site/src/purpose_labels.Say.new_phone: New phone": "휴대폰 구매",
  "site/src/purpose_labels.Say.plan_change: Plan change": "요금제 변경",
  "site/src/purpose_labels.Say.repair: Repair": "수리",
  "site/src/purpose_labels.Say.setup_help: Setup help": "설정 도움",
  "site/src/purpose_table.Say.adjusted_weight: Weight in adjusted": "보정 점수 비중",
  "site/src/purpose_table.Say.average: Average (ratings)": "평균 (평가 수)",
  "site/src/purpose_table.Say.label: Results by purpose": "목적별 결과",
  "site/src/purpose_table.Say.left_out: Left out": "제외",
  "site/src/purpose_table.Say.raw_weight: Weight in raw": "원점수 비중",
  "site/src/rate_screens.Say.another: Enter another code": "다른 코드 입력",
  "site/src/rate_screens.Say.check_purpose: If that isn't why you came, tell your clerk before you rate.": "방문하신 목적과 다르다면 평가하기 전에 직원에게 말씀해 주세요.",
  "site/src/rate_screens.Say.closed: A visit can be rated for three days.": "방문 후 3일 동안 평가할 수 있습니다.",
  "site/src/rate_screens.Say.code: The code on your slip": "안내지에 적힌 코드",
  "site/src/rate_screens.Say.comment: Anything to add? (optional)": "남기실 말씀이 있나요? (선택)",
  "site/src/rate_screens.Say.expired: This code has expired": "만료된 코드입니다",
  "site/src/rate_screens.Say.for_customers: This page is for customers": "고객용 화면입니다",
  "site/src/rate_screens.Say.go_on: Continue": "계속",
  "site/src/rate_screens.Say.question: How did {clerk} do?": "{clerk} 직원의 응대는 어떠셨나요?",
  "site/src/rate_screens.Say.rated: This visit has been rated.": "평가가 완료된 방문입니다.",
  "site/src/rate_screens.Say.send: Send rating": "평가 보내기",
  "site/src/rate_screens.Say.signed_in: You're signed in as staff. Ask the customer to use their own phone, or a device that nobody is signed in on.": "직원 계정으로 로그인되어 있습니다. 고객의 휴대폰이나 아무도 로그인하지 않은 기기를 이용하도록 안내해 주세요.",
  "site/src/rate_screens.Say.thanks: Thank you": "감사합니다",
  "site/src/rate_screens.Say.title: Rate your visit": "방문 평가",
  "site/src/rate_screens.Say.unknown: No visit has the code {code}. Check it and try again.": "{code} 코드에 해당하는 방문이 없습니다. 확인 후 다시 입력해 주세요.",
  "site/src/rate_screens.Say.who_sees: Your clerk and their manager will see this. It can't be changed once it's sent.": "담당 직원과 점장이 이 평가를 봅니다. 보낸 뒤에는 바꿀 수 없습니다.",
  "site/src/rate_screens.Say.your_rating: Your rating": "별점",
  "site/src/reset_screens.Say.back: Back": "뒤로",
  "site/src/reset_screens.Say.choose: Choose a password": "비밀번호 정하기",
  "site/src/reset_screens.Say.email: Email": "이메일",
  "site/src/reset_screens.Say.forgot: Forgot your password?": "비밀번호를 잊으셨나요?",
  "site/src/reset_screens.Say.is_set: Your password has been set.": "비밀번호가 설정되었습니다.",
  "site/src/reset_screens.Say.new_link: Get a new link": "새 링크 받기",
  "site/src/reset_screens.Say.password: Password": "비밀번호",
  "site/src/reset_screens.Say.send: Send a link": "링크 보내기",
  "site/src/reset_screens.Say.sent: If that address has an account, a link is on its way. We send at most one every ten minutes. If your invitation has expired, ask to be invited again.": "계정이 있는 주소라면 링크를 보내 드립니다. 링크는 10분에 한 번만 보냅니다. 초대가 만료되었다면 다시 초대를 요청하세요.",
  "site/src/reset_screens.Say.set_password: Set password": "비밀번호 설정",
  "site/src/reset_screens.Say.sign_in: Sign in with it": "새 비밀번호로 로그인",
  "site/src/results_screens.Say.adjusted: Adjusted score": "보정 점수",
  "site/src/results_screens.Say.adjustment: Adjustment": "보정 폭",
  "site/src/results_screens.Say.by_purpose: By purpose": "목적별",
  "site/src/results_screens.Say.down: Down {count, plural, one {# place} other {# places}}": "{count}계단 하락",
  "site/src/results_screens.Say.easier: On the compared purposes, this workload lifted the score by {gap} stars.": "비교한 목적에서는 업무 구성 때문에 점수가 {gap}점 높게 나왔습니다.",
  "site/src/results_screens.Say.harder: On the compared purposes, this workload held the score down by {gap} stars.": "비교한 목적에서는 업무 구성 때문에 점수가 {gap}점 낮게 나왔습니다.",
  "site/src/results_screens.Say.leaving_out: Dropping the left-out purposes": "제외된 목적을 빼면",
  "site/src/results_screens.Say.mine: My results": "내 결과",
  "site/src/results_screens.Say.mixes: Two mixes of customers": "두 가지 고객 구성",
  "site/src/results_screens.Say.needs_more: Not ranked. That takes {count, plural, one {# more rating} other {# more ratings}} in this month.": "순위에 들려면 이 달에 평가가 {count}건 더 필요합니다.",
  "site/src/results_screens.Say.no_difference: On the compared purposes, this workload made no difference.": "비교한 목적에서는 업무 구성이 점수에 영향을 주지 않았습니다.",
  "site/src/results_screens.Say.not_adjusted: This month's workloads can't be compared.": "이 달은 업무 구성을 비교할 수 없습니다.",
  "site/src/results_screens.Say.own_mix: Raw: those who rated {name}": "보정 전: {name} 님을 평가한 고객",
  "site/src/results_screens.Say.place: {place} of {count}": "{count}명 중 {place}",
  "site/src/results_screens.Say.quarter_not_adjusted: This quarter's workloads can't be compared.": "이 분기는 업무 구성을 비교할 수 없습니다.",
  "site/src/results_screens.Say.rated: {visits, plural, one {# visit} other {# visits}}, {ratings} rated": "방문 {visits}건, 평가 {ratings}건",
  "site/src/results_screens.Say.raw: Raw score": "원점수",
  "site/src/results_screens.Say.reweighting: Switching to the store's mix": "매장 전체 구성으로 바꾸면",
  "site/src/results_screens.Say.same_place: Same place": "순위 변동 없음",
  "site/src/results_screens.Say.set_aside: Set aside for this month: {reason}": "이 달 순위에서 제외됨: {reason}",
  "site/src/results_screens.Say.steps: From raw to adjusted": "원점수에서 보정 점수까지",
  "site/src/results_screens.Say.store_mix: Adjusted: the whole store's, for the compared purposes": "보정 후: 매장 전체 고객 (비교한 목적만)",
  "site/src/results_screens.Say.too_few: Not ranked. This quarter has {count} of the {needed} ratings needed.": "순위에 들지 않았습니다. 이 분기의 평가는 필요한 {needed}건 중 {count}건입니다.",
  "site/src/results_screens.Say.unrated: Allowing for unrated visits": "평가 없는 방문까지 반영하면",
  "site/src/results_screens.Say.up: Up {count, plural, one {# place} other {# places}}": "{count}계단 상승",
  "site/src/set_aside_form.Say.heading: Setting aside": "순위 제외",
  "site/src/set_aside_form.Say.hint: A clerk who is set aside isn't ranked this month, so purposes that they lack can still be compared. Their visits stay in the store's mix.": "제외된 직원은 이 달의 순위에 들지 않으므로, 그 직원에게 평가가 없는 목적도 비교할 수 있습니다. 방문 건수는 매장의 방문 구성에 그대로 남습니다.",
  "site/src/set_aside_form.Say.not_your_own: Another manager has to set you aside, or undo that.": "본인의 순위 제외와 그 해제는 다른 점장이 해야 합니다.",
  "site/src/set_aside_form.Say.reason: A reason, which they'll see": "사유 (본인에게 표시됩니다)",
  "site/src/set_aside_form.Say.set_aside: Set aside": "순위에서 제외",
  "site/src/set_aside_form.Say.undo: Stop setting aside": "순위 제외 해제",
  "site/src/sign_in.Say.again: Sign in again": "다시 로그인",
  "site/src/sign_in.Say.as_visitor: Continue as a visitor": "로그인하지 않고 계속",
  "site/src/sign_in.Say.ended: Your session has ended.": "로그인이 만료되었습니다.",
  "site/src/sign_in.Say.heading: Staff sign-in": "직원 로그인",
  "site/src/sign_in.Say.pitch: Service ratings, as though every clerk had served the same customers.": "모든 직원이 같은 손님을 맞았다고 보고 다시 계산한 서비스 평가입니다.",
  "site/src/sign_in.Say.sign_in: Sign in": "로그인",
  "site/src/slope_chart.Say.adjusted: Adjusted": "보정 후",
  "site/src/slope_chart.Say.raw: Raw": "보정 전",
  "site/src/standings_screen.Say.averages: Averages by purpose, and how many ratings they're of": "목적별 평균과 평가 수",
  "site/src/standings_screen.Say.mixes: Who rated each clerk, and the mix they're adjusted to": "직원별 평가 고객 구성과 보정 기준",
  "site/src/standings_screen.Say.nobody_in_quarter: Nobody is ranked for this quarter. It takes {needed} ratings to be ranked.": "이 분기에는 순위에 든 직원이 없습니다. 순위에 들려면 평가 {needed}건이 필요합니다.",
  "site/src/standings_screen.Say.nobody_ranked: Nobody is ranked for this month. It takes {needed} ratings to be ranked.": "이 달에는 순위에 든 직원이 없습니다. 순위에 들려면 평가 {needed}건이 필요합니다.",
  "site/src/standings_screen.Say.not_ranked: Not ranked": "순위에 들지 않은 직원",
  "site/src/standings_screen.Say.raw: Raw score {score}": "원점수 {score}",
  "site/src/standings_screen.Say.scores: Scores": "점수",
  "site/src/standings_screen.Say.set_aside: Set aside: {reason}": "순위 제외: {reason}",
  "site/src/standings_screen.Say.store_mix: Store's mix": "매장 전체",
  "site/src/standings_screen.Say.subtitle: As customers rated them, and as though every clerk had served the same customers.": "고객이 준 그대로의 점수와, 모든 직원이 같은 손님을 맞았을 때의 점수입니다.",
  "site/src/standings_screen.Say.title: Standings": "순위",
  "site/src/standings_screen.Say.too_few: Has {count} of the {needed} ratings needed": "필요한 평가 {needed}건 중 {count}건",
  "site/src/standings_screen.Say.who_moves: Who moves": "순위 변동",
  "site/src/standings_table.Say.adjusted: Adjusted score": "보정 점수",
  "site/src/standings_table.Say.label: Raw and adjusted standings": "원점수 순위와 보정 순위",
  "site/src/standings_table.Say.percent_rated: Visits rated": "평가율",
  "site/src/standings_table.Say.place: Adjusted place": "보정 순위",
  "site/src/standings_table.Say.ratings: Ratings": "평가 수",
  "site/src/standings_table.Say.raw: Raw score": "원점수",
  "site/src/standings_table.Say.raw_place: Raw place": "원점수 순위",
  "site/src/standings_table.Say.shift: Adjustment": "보정 폭",
  "site/src/store_clock.Say.long: {day}, {time}": "{day} {time}",
  "site/src/threshold_bar.Say.at_present: It now takes {monthly} for a month, and {quarterly} for a quarter.": "지금은 한 달에 {monthly}건, 분기에 {quarterly}건이 필요합니다.",
  "site/src/threshold_bar.Say.cancel: Cancel": "취소",
  "site/src/threshold_bar.Say.change: Change the number": "기준 바꾸기",
  "site/src/threshold_bar.Say.changed_by: Last changed by {manager} on {when}": "{when}에 {manager} 님이 마지막으로 변경",
  "site/src/threshold_bar.Say.heading: Ratings needed to be ranked": "순위에 필요한 평가 건수",
  "site/src/threshold_bar.Say.label: Ratings for a month, from 5 to 100": "한 달에 필요한 평가 건수 (5~100)",
  "site/src/threshold_bar.Say.reach: A quarter takes three times as many. Every provisional month and quarter follows at once, even a past one. Final ones keep their number.": "분기에는 그 세 배가 필요합니다. 잠정인 달과 분기에는 지난 기간까지 모두 바로 적용됩니다. 확정된 달과 분기의 기준은 바뀌지 않습니다.",
  "site/src/threshold_bar.Say.save: Save": "저장",
  "site/src/threshold_bar.Say.takes: It takes {needed} ratings to be ranked.": "순위에 들려면 평가 {needed}건이 필요합니다.",
  "site/src/uncounted_months.Say.uncounted: {month} isn't counted for {name}, who was set aside: {reason}": "{name} 님의 {month} 실적은 순위에서 제외되어 반영하지 않았습니다: {reason}",
  "site/src/visit_parts.Say.not_rated: Not rated": "평가 없음",
  "site/src/visit_parts.Say.removed: Removed": "삭제됨",
  "site/src/visit_parts.Say.removed_by: By {manager} on {when}": "{when}에 {manager} 님이 삭제",
  "site/src/visit_parts.Say.stars: {count, plural, one {# star} other {# stars}}": "별 {count}개",
  "site/src/visit_parts.Say.waiting: Waiting": "평가 대기",
  "site/src/visit_screen.Say.closed: The customer didn't rate this visit within three days.": "고객이 3일 안에 평가하지 않았습니다.",
  "site/src/visit_screen.Say.how_was_it: How was your visit?": "오늘 방문은 어떠셨나요?",
  "site/src/visit_screen.Say.instructions: Within three days, scan this, or go to {address} and enter:": "3일 안에 QR 코드를 스캔하거나 {address} 에서 아래 코드를 입력해 주세요.",
  "site/src/visit_screen.Say.next_customer: Next customer": "다음 고객",
  "site/src/visit_screen.Say.not_counted: This visit can't be rated, and doesn't count toward any score or the store's mix.": "이 방문은 평가할 수 없으며, 점수와 매장의 방문 구성에 반영되지 않습니다.",
  "site/src/visit_screen.Say.not_your_code: The customer hasn't rated this visit yet. Only its clerk can see the code.": "고객이 아직 평가하지 않았습니다. 코드는 담당 직원만 볼 수 있습니다.",
  "site/src/visit_screen.Say.print: Print a slip": "안내지 인쇄",
  "site/src/visit_screen.Say.qr_code: QR code for rating this visit": "방문 평가용 QR 코드",
  "site/src/visit_screen.Say.rated: The customer's rating": "고객의 평가",
  "text: (what you haven't saved will be lost)": "(저장하지 않은 내용은 사라집니다)",
  "text: A change made by the previous account may or may not have been saved.": "이전 계정의 변경 내용이 저장되었는지 알 수 없습니다.",
  "text: A change wasn't kept, because its item has been closed, replaced or removed.": "항목이 닫히거나 바뀌거나 삭제되어 변경 내용을 저장하지 못했습니다.",
  "text: A month can't be made final until the 4th of the next month.": "다음 달 4일부터 확정할 수 있습니다.",
  "text: A password has to be 1 to 4,096 bytes.": "비밀번호는 1~4,096바이트여야 합니다.",
  "text: A service that this site needs isn't available. Please try again.": "필요한 서비스를 지금 이용할 수 없습니다. 다시 시도해 주세요.",
  "text: Another manager has to set you aside, or undo that.": "본인의 순위 제외와 그 해제는 다른 점장이 해야 합니다.",
  "text: Cancel": "취소",
  "text: Choose from 1 to 5 stars.": "별 1개에서 5개 사이로 선택해 주세요.",
  "text: Choose one of the options.": "항목 중 하나를 선택해 주세요.",
  "text: Dismiss": "닫기",
  "text: Done": "완료",
  "text: Enter a name of up to 100 characters.": "이름을 100자 이내로 입력해 주세요.",
  "text: Enter a whole number from 5 to 100.": "5에서 100 사이의 정수를 입력해 주세요.",
  "text: Enter a whole number.": "정수를 입력해 주세요.",
  "text: Enter the code that your clerk gave you.": "직원에게 받은 코드를 입력해 주세요.",
  "text: Give a reason of up to 200 characters.": "사유를 200자 이내로 입력해 주세요.",
  "text: It will keep trying.": "계속 시도합니다.",
  "text: It's too late to rate this visit.": "평가 기간이 지났습니다.",
  "text: Keep mine": "내 입력 유지",
  "text: Keep your comment to 500 characters.": "의견은 500자 이내로 입력해 주세요.",
  "text: No visit has that code.": "이 코드에 해당하는 방문이 없습니다.",
  "text: OK": "확인",
  "text: Only a manager can see the standings.": "순위는 점장만 볼 수 있습니다.",
  "text: Part of it may have been done, so please check.": "일부만 처리되었을 수 있으니 확인해 주세요.",
  "text: Part of this form may not have loaded. Continue anyway?": "양식 일부를 불러오지 못했을 수 있습니다. 계속할까요?",
  "text: Please sign in.": "로그인해 주세요.",
  "text: Reload": "새로고침",
  "text: Sign in again first.": "먼저 다시 로그인해 주세요.",
  "text: Signing out. Please keep this page open while your changes are sent.": "로그아웃 중입니다. 변경 내용을 보내는 동안 화면을 닫지 마세요.",
  "text: Some changes haven't been saved. Sign out anyway?": "저장되지 않은 변경 내용이 있습니다. 그래도 로그아웃할까요?",
  "text: Some of what you typed was missed while the form was busy. Please check the form before you send it.": "처리 중에 입력한 내용 일부가 빠졌습니다. 보내기 전에 확인해 주세요.",
  "text: Something wasn't saved, because you were being signed in or out. Please try again.": "로그인 또는 로그아웃 중이어서 저장하지 못한 내용이 있습니다. 다시 시도해 주세요.",
  "text: Something went wrong.": "문제가 발생했습니다.",
  "text: Staff can't rate a visit.": "직원은 방문을 평가할 수 없습니다.",
  "text: That account has been disabled.": "정지된 계정입니다.",
  "text: That account may be in use, so it can't be withdrawn.": "이미 사용 중인 계정일 수 있어 초대를 취소할 수 없습니다.",
  "text: That account needs a code to sign in, and this page can't take one.": "로그인에 인증 코드가 필요한 계정이지만, 이 화면에서는 입력할 수 없습니다.",
  "text: That changed just as you pressed it, so nothing was done. Please check it and press again.": "누르는 순간 내용이 바뀌어 처리하지 않았습니다. 확인 후 다시 눌러 주세요.",
  "text: That could be two numbers. Write {whole} or {decimal}.": "두 가지로 읽히는 숫자입니다. {whole} 또는 {decimal} 형식으로 써 주세요.",
  "text: That didn't get through, and wasn't saved. Please try again.": "전송에 실패하여 저장하지 못했습니다. 다시 시도해 주세요.",
  "text: That didn't go through, because this has changed since you saw it. Please check it and try again.": "그사이 내용이 바뀌어 처리하지 못했습니다. 확인 후 다시 시도해 주세요.",
  "text: That email address already has an account. If it's yours, sign in.": "이미 계정이 있는 이메일 주소입니다. 본인의 주소라면 로그인해 주세요.",
  "text: That isn't a valid email address.": "올바른 이메일 주소가 아닙니다.",
  "text: That isn't a valid name or email address.": "올바른 이름이나 이메일 주소가 아닙니다.",
  "text: That isn't your current password.": "현재 비밀번호가 맞지 않습니다.",
  "text: That isn't your password.": "비밀번호가 맞지 않습니다.",
  "text: That name or email address already has an account.": "이미 계정이 있는 이름이나 이메일 주소입니다.",
  "text: That name or email address already has an account. If it's yours, sign in.": "이미 계정이 있는 이름이나 이메일 주소입니다. 본인이라면 로그인해 주세요.",
  "text: That password is too common.": "너무 흔한 비밀번호입니다.",
  "text: That visit isn't here. It may have been removed.": "방문을 찾을 수 없습니다. 삭제되었을 수 있습니다.",
  "text: That was saved, but the server's reply was lost. Please reload the page.": "저장했지만 서버의 응답을 받지 못했습니다. 새로고침해 주세요.",
  "text: That was saved, but this page couldn't be brought up to date. {reason}": "저장했지만 화면을 갱신하지 못했습니다. {reason}",
  "text: That was saved, but this page is out of date. Please reload it.": "저장했지만 오래된 화면입니다. 새로고침해 주세요.",
  "text: That was the same as your earlier try, so it's been saved only once.": "앞선 시도와 같은 내용이어서 한 번만 저장했습니다.",
  "text: That wasn't saved, because the server can't be reached. Please try again.": "서버에 연결할 수 없어 저장하지 못했습니다. 다시 시도해 주세요.",
  "text: That wasn't saved, because this has changed since you opened it. Please check it and try again.": "화면을 연 뒤에 내용이 바뀌어 저장하지 못했습니다. 확인 후 다시 시도해 주세요.",
  "text: The change that this page was checking on was saved after all.": "확인 중이던 변경 내용이 저장되었습니다.",
  "text: The customer has rated this visit, so it can't be changed.": "고객이 이미 평가한 방문이어서 바꿀 수 없습니다.",
  "text: The form was busy, so it didn't take what you typed: “{text}”": "처리 중이어서 입력한 내용이 반영되지 않았습니다: “{text}”",
  "text: The form was busy, so your last press didn't count.": "처리 중이어서 마지막으로 누른 것은 반영되지 않았습니다.",
  "text: The password is too long. It can be at most {count} bytes.": "비밀번호가 너무 깁니다. 최대 {count}바이트입니다.",
  "text: The password is too long. It can have at most {count} characters.": "비밀번호가 너무 깁니다. 최대 {count}자입니다.",
  "text: The password is too short. It needs at least {count} characters.": "비밀번호가 너무 짧습니다. {count}자 이상이어야 합니다.",
  "text: The server can't be reached. Please try again.": "서버에 연결할 수 없습니다. 다시 시도해 주세요.",
  "text: The server didn't answer. Please try again.": "서버가 응답하지 않았습니다. 다시 시도해 주세요.",
  "text: The server isn't answering, so your change may not have been saved. This page will keep checking.": "서버가 응답하지 않아 저장되지 않았을 수 있습니다. 계속 확인합니다.",
  "text: The server refused that.": "서버가 요청을 거부했습니다.",
  "text: The server refused to sign you out, so you may still be signed in.": "서버가 로그아웃을 거부하여 아직 로그인 상태일 수 있습니다.",
  "text: There have been too many attempts. Try again later.": "시도 횟수가 너무 많습니다. 잠시 후 다시 시도해 주세요.",
  "text: There have been too many tries. Please wait a while, and try again.": "시도 횟수가 너무 많습니다. 잠시 후 다시 시도해 주세요.",
  "text: There's no such clerk.": "해당 직원이 없습니다.",
  "text: There's nothing at this address.": "없는 주소입니다.",
  "text: There's nothing here.": "대상을 찾을 수 없습니다.",
  "text: This browser is too old for this page, so parts of it may not work.": "브라우저가 오래되어 일부 기능이 작동하지 않을 수 있습니다.",
  "text: This changed to “{text}” while you were editing.": "수정하는 동안 내용이 바뀌었습니다: “{text}”",
  "text: This changed while you were editing.": "수정하는 동안 내용이 바뀌었습니다.",
  "text: This clerk has already been set aside.": "이미 순위에서 제외된 직원입니다.",
  "text: This form hasn't finished loading. Please try again.": "양식을 아직 불러오는 중입니다. 다시 시도해 주세요.",
  "text: This is required.": "필수 항목입니다.",
  "text: This isn't valid.": "올바르지 않은 값입니다.",
  "text: This link has been used or has expired.": "이미 사용했거나 만료된 링크입니다.",
  "text: This may or may not have been saved. Please check.": "저장되었는지 알 수 없습니다. 확인해 주세요.",
  "text: This month is final, so it can't be changed.": "이 달은 확정되어 바꿀 수 없습니다.",
  "text: This page changed as it loaded, so nothing was done. Please try again.": "불러오는 중에 화면이 바뀌어 처리하지 않았습니다. 다시 시도해 주세요.",
  "text: This page changed before you could answer “{text}”": "“{text}”에 답하기 전에 화면이 바뀌었습니다.",
  "text: This page couldn't be brought up to date. It will keep trying.": "화면을 갱신하지 못했습니다. 계속 시도합니다.",
  "text: This page did not load fully.": "화면을 다 불러오지 못했습니다.",
  "text: This page has changed, and your text may not have been saved. You had typed: “{text}”": "화면이 바뀌어 입력한 내용이 저장되지 않았을 수 있습니다. 입력한 내용: “{text}”",
  "text: This page is out of date. Please reload it.": "오래된 화면입니다. 새로고침해 주세요.",
  "text: This site can't send email yet.": "아직 이메일을 보낼 수 없습니다.",
  "text: This site has no room to save that. Please try again later.": "저장 공간이 부족합니다. 나중에 다시 시도해 주세요.",
  "text: This visit has already been rated.": "이미 평가가 끝난 방문입니다.",
  "text: This visit has been removed, so it can't be changed.": "삭제된 방문이어서 바꿀 수 없습니다.",
  "text: This visit is over three days old, so it can't be changed.": "3일이 지난 방문이어서 바꿀 수 없습니다.",
  "text: Those details don't match an account.": "이메일 또는 비밀번호가 맞지 않습니다.",
  "text: Use theirs": "바뀐 내용 사용",
  "text: Waiting for the server. Please keep this page open.": "서버의 응답을 기다리고 있습니다. 화면을 닫지 마세요.",
  "text: What you had typed here has been put back.": "입력하던 내용을 복원했습니다.",
  "text: You can have at most {limit} invitations that haven't been accepted.": "아직 수락되지 않은 초대는 최대 {limit}건까지만 둘 수 있습니다.",
  "text: You don't have enough storage left for that.": "남은 저장 공간이 부족합니다.",
  "text: You don't have permission to do that.": "이 작업을 할 권한이 없습니다.",
  "text: You sign in with your organization's account, so you can't add another way to sign in.": "조직 계정으로 로그인하고 있어 다른 로그인 방법을 추가할 수 없습니다.",
  "text: You're signed in now. Please try again.": "로그인되었습니다. 다시 시도해 주세요.",
  "text: You're signed out on this device. Waiting for the server.": "이 기기에서 로그아웃되었습니다. 서버의 응답을 기다리고 있습니다.",
  "text: Your earlier try may have been saved, so this one wasn't sent. Please check, and try again if you still need to.": "앞선 시도가 저장되었을 수 있어 이번에는 보내지 않았습니다. 확인 후 필요하면 다시 시도해 주세요.",
  "text: Your earlier try was saved, so this one wasn't sent. Please check.": "앞선 시도가 저장되어 이번에는 보내지 않았습니다. 확인해 주세요.",
  "text: Your last change may not have been saved before you left. Please check.": "나가기 전의 마지막 변경이 저장되지 않았을 수 있습니다. 확인해 주세요.",
  "text: Your last change wasn't saved before you left.": "나가기 전의 마지막 변경이 저장되지 않았습니다.",
  "text: the request is too large": "입력한 내용이 너무 깁니다.",
  "text: {reason} An earlier try may have been saved, so please check.": "{reason} 앞선 시도가 저장되었을 수 있으니 확인해 주세요."
}
