fn quarter(text: Str) -> Period { :quarter(Quarter.read(text) else never) }

expect quarter("2027-Q4").months().map(it => "{it}") == ["2027-10", "2027-11", "2027-12"]
expect quarter("2027-Q4").plus(1) == quarter("2028-Q1")
expect quarter("2028-Q1").plus(-1) == quarter("2027-Q4")
expect quarter("0000-Q1").plus(-1) is none and quarter("9999-Q4").plus(1) is none

test "a month is one of its own quarter's" {
  month = YearMonth { year: each(0, 2027, 9999), month: each(1..=12) }
  expect Period.quarter(Quarter.of(month)).months().has(month)
}

test "a quarter is read back as it's written" (written: Quarter) {
  expect Quarter.read("{written}") == written
}

test "nothing else is read as a quarter" {
  expect Quarter.read(each("", "2027-03", "2027-Q", "2027-Q0", "2027-Q5", "10000-Q1")) is none
}
