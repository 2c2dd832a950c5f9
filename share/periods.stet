// The stretches of time that standings are worked out for.
import time { YearMonth }

pub type QuarterNumber = Int where 1 <= it <= 4

// It's written as 2027-Q1.
pub data Quarter { year: time.Year, number: QuarterNumber }

pub Quarter is Shown {
  fn text(self) -> Text { "{@year.zero_pad(4)}-Q{@number}" }
}

pub Quarter is FromText {
  fn read(text: Str) -> Quarter? {
    (year, some(number)) = text.cut_text("-Q") else return none
    Quarter {
      year: try time.Year.of(try year.parse_digits(10)),
      number: try QuarterNumber.of(try number.parse_digits(10)),
    }
  }
}

pub fn Quarter.of(month: YearMonth) -> Quarter {
  Quarter { year: month.year, number: (month.month + 2) / 3 }
}

pub type Period = month(YearMonth) | quarter(Quarter)

// Its months, in order.
pub fn Period.months(self) -> List<YearMonth> {
  claim every month: YearMonth {
    result.count_of(month) == if @has(month) { 1 } else { 0 }
  }

  match self {
    :month(month) => [month]
    :quarter(Quarter { year, number }) => [
      YearMonth { year, month: number * 3 - 2 },
      YearMonth { year, month: number * 3 - 1 },
      YearMonth { year, month: number * 3 },
    ]
  }
}

pub fn Period.first_month(self) -> YearMonth { @months()[0] }
pub fn Period.last_month(self) -> YearMonth { @months().last() else never }

// The period of the same kind that's this many later.
pub fn Period.plus(self, count: Int) -> Period? {
  match self {
    :month(month) => :month(try month.plus_months(count))
    :quarter(_) => :quarter(Quarter.of(try @first_month().plus_months(count * 3)))
  }
}

// Quarters begin in January, April, July and October.
pub spec fn Period.has(self, month: YearMonth) -> Bool {
  match self {
    :month(own) => month == own
    :quarter(quarter) => month.year == quarter.year and match quarter.number {
      1 => 1 <= month.month <= 3
      2 => 4 <= month.month <= 6
      3 => 7 <= month.month <= 9
      else => 10 <= month.month <= 12
    }
  }
}
