// Short ways to write a database in a test. A time is a number of hours into December 2026.
import ./catalog { Entry, FullRow, IncrementRow, LogRow }
import ./database { Database }
import ./inventory { Inventory }
import ./rewinds { Rewind }
import ./timeline { Period }

pub fn hour(count: Int) -> Moment { Moment.from_seconds(1_796_083_200) + 1h * count }

// The hour at which this day begins.
pub fn december(day: Int) -> Int { (day - 1) * 24 }

// The hour that a test's clock starts at, which is 2027-03-01T09:00:00Z.
pub const clock_start = 2169

pub fn full(file: Str, at: Int, position: Int, size: Int = 1000) -> FullRow {
  FullRow { file, size, time: hour(at), position }
}

pub fn increment(file: Str, parent: Str, at: Int, position: Int, size: Int = 100) -> IncrementRow {
  IncrementRow { file, size, time: hour(at), position, parent }
}

pub fn segment(file: Str, at: Int, start: Int, end: Int, size: Int = 10) -> LogRow {
  LogRow { file, size, time: hour(at), start, end }
}

pub fn rewind(at: Int, to: Int, position: Int) -> Rewind {
  Rewind { time: hour(at), to: hour(to), position }
}

pub fn entry(full: [FullRow] = [], incremental: [IncrementRow] = [], log: [LogRow] = []) -> Entry {
  Entry { customer: "acme", name: "orders", full, incremental, log }
}

pub fn checked(of: Entry) -> Database { of.to_database(now: hour(600)) }

pub fn hours(first: Int, last: Int) -> Period { Period { first: hour(first), last: hour(last) } }

// The moments strictly between two hours.
pub fn between(after: Int, before: Int) -> Period {
  Period { first: hour(after) + 1us, last: hour(before) - 1us }
}

// Storage that holds all of a database's files but the `lost` ones.
pub fn storage(of: Database, lost: [Str] = []) -> Inventory {
  var stored = Inventory()
  for file in of.files() {
    if not lost.has(file.name) { stored.record(file.name, file.size) }
  }

  stored
}

// A full backup at hour 0, increments at hours 2 and 4, and a segment of ten positions each hour.
pub fn six_hours() -> Entry {
  entry(
    [full("f0", 0, 0)],
    [increment("i2", "f0", 2, 20), increment("i4", "i2", 4, 40)],
    List.filled_by(6, i => segment("l{i + 1}", i + 1, i * 10, i * 10 + 10)),
  )
}

// It was created at hour 0, so those six hours keep its promise.
pub fn orders() -> Entry { Entry { ..six_hours(), created: hour(0) } }

// A full backup, an increment and three segments, which restore 1 to 9 December.
pub fn eight_days() -> Entry {
  entry(
    [full("f1", december(1), 0, size: 900)],
    [increment("i1", "f1", december(5), 20, size: 50)],
    [
      segment("l1", december(3), 0, 10),
      segment("l2", december(5), 10, 20),
      segment("l3", december(9), 20, 30),
    ],
  )
}

// On 6 December it returns to the 4th, which is halfway through l2, and so undoes i1 and l3.
pub fn rewound_once() -> Entry {
  rows = entry(
    [full("f1", december(1), 0, size: 900)],
    [increment("i1", "f1", december(5), 20, size: 5)],
    [
      segment("l1", december(3), 0, 10),
      segment("l2", december(5), 10, 20),
      segment("l3", december(6), 20, 30),
      segment("m1", december(7), 15, 25),
      segment("m2", december(9), 25, 40),
    ],
  )
  Entry { ..rows, rewinds: [rewind(december(6), december(4), 15)] }
}

// A full backup on 1 December, and an unbroken run of segments that each take `step`.
pub fn long_log(count: Int, step: Duration) -> Entry {
  log = List.filled_by(count, i => LogRow {
    ..segment("acme/orders/l{i}", 0, i, i + 1),
    time: hour(december(1)) + step * (i + 1),
  })

  entry([full("acme/orders/f1", december(1), 0, size: 900)], log: log)
}
