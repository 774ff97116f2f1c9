// Which run a date gives.
import time { Date }
import ./puzzle { RunNumber }

// Two digits each of the year, the month and the day.
pub fn run_for(date: Date) -> RunNumber {
  claim result / 10_000 == date.year % 100
  claim result / 100 % 100 == date.month and result % 100 == date.day

  date.year % 100 * 10_000 + date.month * 100 + date.day
}

// Nobody is given a run that they've had on another day, for a hundred years.
pub proof fn days_differ(first: Date, second: Date) {
  claim if first != second and first.year <= second.year < first.year + 100 {
    run_for(first) != run_for(second)
  }
}

expect run_for(Date { year: 2027, month: 3, day: 1 }) == 270301
expect run_for(Date { year: 2099, month: 12, day: 31 }) == 991231
expect run_for(Date { year: 2100, month: 1, day: 1 }) == 101
