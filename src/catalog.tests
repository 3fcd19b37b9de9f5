import ./fixtures { checked, entry, full, hour, increment, rewind, segment }

fn refusal(source: Str) -> Text {
  _ = parse(source) catch e { return e.reason }
  "accepted"
}

fn with_rows(rows: Str) -> Text {
  `{"databases": [{"customer": "a", "name": "b", ` + rows + "}]}"
}

fn flaw(of: Entry) -> Text {
  _ = checked(of) catch e { return e.reason }
  "sound"
}

test "every kind of row is read" {
  source = """
    \{"databases": [\{
      "customer": "acme", "name": "orders",
      "full": [\{"file": "f", "size": 1000, "time": "2026-12-01T01:00:00Z", "position": 5}],
      "incremental": [
        \{"file": "i", "size": 100, "time": "2026-12-01T03:00:00+01:00", "position": 7, "parent": "f"}
      ],
      "log": [\{"file": "l", "size": 10, "time": "2026-12-01T03:00:00Z", "start": 5, "end": 9}]
    }]}
    """
  expect parse(source)
    == [entry([full("f", 1, 5)], [increment("i", "f", 2, 7)], [segment("l", 3, 5, 9)])]
}

test "entries are sorted, and none may be listed twice" {
  first = `{"customer": "a", "name": "z"}`
  second = `{"customer": "b", "name": "y"}`
  expect parse("\{\"databases\": [{second}, {first}]}").map(each => each.title()) == ["a/z", "b/y"]
  expect refusal("\{\"databases\": [{first}, {second}, {first}]}") == "a/z is listed twice"
}

test "a malformed row is refused, with its place" {
  common = `"file": "f", "time": "2026-12-01T01:00:00Z"`
  (list, fields) = each(
    ("full", `"size": -1, "position": 0`),
    ("full", `"size": 1, "position": -1`),
    ("full", `"size": 1, "position": 0, "parent": "g"`),
    ("incremental", `"size": 1, "position": 0`),
    ("log", `"size": 1, "start": 2, "end": 1`),
  )
  expect refusal(with_rows("\"{list}\": [\{{common}, {fields}}]"))
    .contains("databases[0].{list}[0]")
}

test "backups are put in order, and linked to their parents" {
  increments = [increment("i2", "i1", 3, 9), increment("i1", "f", 2, 7), increment("j", "x", 4, 9)]
  backups = checked(entry([full("f", 1, 5)], increments)).backups
  expect backups.map(backup => backup.file.name) == ["f", "i1", "i2", "j"]
  expect backups.map(backup => backup.parent) == [:nothing, :backup(0), :backup(1), :unlisted("x")]
}

test "an entry that contradicts itself is unsound" {
  expect flaw(entry([full("f", 1, 5)], log: [segment("l", 2, 0, 4)]))
    == "the log goes back from position 5 at 2026-12-01T01:00:00Z"
      + " to position 4 at 2026-12-01T02:00:00Z"
  expect flaw(entry([full("f", 1, 5)], log: [segment("f", 2, 5, 6)])) == "f is listed twice"
  expect flaw(entry([], [increment("i", "i", 1, 5)])) == "i isn't newer than its parent, i"
  expect flaw(entry([], [increment("i", "j", 1, 5), increment("j", "i", 2, 5)]))
    == "i isn't newer than its parent, j"
  expect flaw(entry([full("f", 1, 5, size: Int.max_value()), full("g", 2, 5, size: 1)]))
    == "its files add up to 8 EiB or more"
}

test "nothing may be dated in the future" {
  late = entry(log: [segment("l", 601, 0, 4)])
  expect flaw(late) == "2026-12-26T01:00:00Z is in the future"
  expect flaw(Entry { ..entry(), created: hour(601) }) == "2026-12-26T01:00:00Z is in the future"
  expect late.to_database(now: hour(601) - 1m).segments.size == 1
}

test "a malformed rewind is refused, with its place" {
  fields = each(
    `"to": "2026-12-01T00:00:00Z"`,
    `"position": 0`,
    `"to": "yesterday", "position": 0`,
    `"to": "2026-12-01T00:00:00Z", "position": -1`,
    `"to": "2026-12-01T00:00:00Z", "position": 0, "file": "f"`,
  )
  expect refusal(with_rows(`"rewinds": [{"time": "2026-12-01T01:00:00Z", ` + fields + "}]"))
    .contains("databases[0].rewinds[0]")
}

test "a flaw that's about a rewind gives its time" {
  rows = entry([full("f", 1, 10), full("g", 3, 20), full("h", 5, 15)])
  (listed, reason): (List<Rewind>, Text) = each(
    ([rewind(4, 2, 15)], "sound"),
    ([rewind(4, 5, 15)], "the rewind at 04:00:00Z returns to a later moment, 05:00:00Z"),
    ([rewind(601, 2, 15)], "the rewind at 2026-12-26T01:00:00Z is in the future"),
    ([rewind(4, 2, 15), rewind(4, 1, 10)], "there are two rewinds at 04:00:00Z"),
    (
      [rewind(4, 2, 9)],
      "the log goes back from position 10 at 01:00:00Z"
        + " to position 9 at 02:00:00Z (according to the rewind at 04:00:00Z)",
    ),
    (
      [rewind(4, 2, 21)],
      "the log goes back from position 21 at 02:00:00Z (according to the rewind at 04:00:00Z)"
        + " to position 20 at 03:00:00Z",
    ),
    (
      [rewind(4, 2, 16)],
      "the log goes back from position 16 after the rewind at 04:00:00Z to position 15 at 05:00:00Z",
    ),
  )
  expect flaw(Entry { ..rows, rewinds: listed }).replace("2026-12-01T", "") == reason
}

test "a rewind may be a minute ahead of the clock, as a file may" {
  late = Entry { ..entry(), rewinds: [rewind(601, 0, 0)] }
  expect late.to_database(now: hour(601) - 1m).rewinds.all.size == 1
  expect late.to_database(now: hour(601) - 1m - 1us) fails _
}

test "the other flaws are judged across eras" {
  once = Entry { ..entry([full("f", 5, 0)]), rewinds: [rewind(4, 0, 0)] }
  expect flaw(Entry { ..once, log: [segment("f", 2, 0, 6)] }) == "f is listed twice"
  expect flaw(Entry { ..once, incremental: [increment("i", "f", 2, 6)] })
    == "i isn't newer than its parent, f"
}
