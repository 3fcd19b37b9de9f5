// Short ways to write a database in a test. A time is a number of hours into February 2027.
import ./catalog { Entry, FullRow, IncrementRow, LogRow }
import ./database { Database }

pub fn hour(count: Int) -> Moment { Moment.from_seconds(1_801_440_000) + 1h * count }

pub fn full(file: Str, at: Int, position: Int, size: Int = 1000) -> FullRow {
  FullRow { file, size, time: hour(at), position }
}

pub fn increment(file: Str, parent: Str, at: Int, position: Int, size: Int = 100) -> IncrementRow {
  IncrementRow { file, size, time: hour(at), position, parent }
}

pub fn segment(file: Str, at: Int, start: Int, end: Int, size: Int = 10) -> LogRow {
  LogRow { file, size, time: hour(at), start, end }
}

pub fn entry(full: [FullRow] = [], incremental: [IncrementRow] = [], log: [LogRow] = []) -> Entry {
  Entry { customer: "acme", name: "orders", full, incremental, log }
}

pub fn checked(of: Entry) -> Database { of.to_database(now: hour(600)) }
