import ./fixtures { checked, entry, full, hour, increment, segment }

fn refusal(source: Str) -> Text {
  _ = parse(source) catch e { return e.reason }
  "accepted"
}

fn with_rows(rows: Str) -> Text {
  `{"databases": [{"customer": "a", "name": "b", ` + rows + "}]}"
}

fn flaw(of: Entry) -> Text {
  _ = checked(of) catch e { return e.reason }
  "sound"
}

test "every kind of row is read" {
  source = """
    \{"databases": [\{
      "customer": "acme", "name": "orders",
      "full": [\{"file": "f", "size": 1000, "time": "2027-02-01T01:00:00Z", "position": 5}],
      "incremental": [
        \{"file": "i", "size": 100, "time": "2027-02-01T03:00:00+01:00", "position": 7, "parent": "f"}
      ],
      "log": [\{"file": "l", "size": 10, "time": "2027-02-01T03:00:00Z", "start": 5, "end": 9}]
    }]}
    """
  expect parse(source)
    == [entry([full("f", 1, 5)], [increment("i", "f", 2, 7)], [segment("l", 3, 5, 9)])]
}

test "entries are sorted, and none may be listed twice" {
  first = `{"customer": "a", "name": "z"}`
  second = `{"customer": "b", "name": "y"}`
  expect parse("\{\"databases\": [{second}, {first}]}").map(each => each.title()) == ["a/z", "b/y"]
  expect refusal("\{\"databases\": [{first}, {second}, {first}]}") == "a/z is listed twice"
}

test "a malformed row is refused, with its place" {
  common = `"file": "f", "time": "2027-02-01T01:00:00Z"`
  (list, fields) = each(
    ("full", `"size": -1, "position": 0`),
    ("full", `"size": 1, "position": -1`),
    ("full", `"size": 1, "position": 0, "parent": "g"`),
    ("incremental", `"size": 1, "position": 0`),
    ("log", `"size": 1, "start": 2, "end": 1`),
  )
  expect refusal(with_rows("\"{list}\": [\{{common}, {fields}}]"))
    .contains("databases[0].{list}[0]")
}

test "backups are put in order, and linked to their parents" {
  increments = [increment("i2", "i1", 3, 9), increment("i1", "f", 2, 7), increment("j", "x", 4, 9)]
  backups = checked(entry([full("f", 1, 5)], increments)).backups
  expect backups.map(backup => backup.file.name) == ["f", "i1", "i2", "j"]
  expect backups.map(backup => backup.parent) == [:nothing, :backup(0), :backup(1), :unlisted("x")]
}

test "an entry that contradicts itself is unsound" {
  expect flaw(entry([full("f", 1, 5)], log: [segment("l", 2, 0, 4)]))
    == "the log goes back from position 5 at 2027-02-01T01:00:00Z"
      + " to position 4 at 2027-02-01T02:00:00Z"
  expect flaw(entry([full("f", 1, 5)], log: [segment("f", 2, 5, 6)])) == "f is listed twice"
  expect flaw(entry([], [increment("i", "i", 1, 5)])) == "i isn't newer than its parent, i"
  expect flaw(entry([], [increment("i", "j", 1, 5), increment("j", "i", 2, 5)]))
    == "i isn't newer than its parent, j"
  expect flaw(entry([full("f", 1, 5, size: Int.max_value()), full("g", 2, 5, size: 1)]))
    == "its files add up to 8 EiB or more"
}

test "nothing may be dated in the future" {
  late = entry(log: [segment("l", 601, 0, 4)])
  expect flaw(late) == "2027-02-26T01:00:00Z is in the future"
  expect flaw(Entry { ..entry(), created: hour(601) }) == "2027-02-26T01:00:00Z is in the future"
  expect late.to_database(now: hour(601) - 1m).segments.size == 1
}
