import ./fixtures { hour, rewind }

fn mark(at: Int, position: Int) -> Mark { Mark { time: hour(at), position } }

test "rewinds may come in any order, and each one's time falls in the era that it ends" {
  sorted = Rewinds.of([rewind(7, 6, 30), rewind(6, 4, 15)])
  moments = [hour(0), hour(6), hour(6) + 1us, hour(7), hour(7) + 1us]
  expect moments.map(moment => sorted.era_at(moment)) == [0, 0, 1, 1, 2]
}

test "a rewind may return to its own time but no later, and no two share a time" {
  expect Rewinds.of([rewind(6, 6, 0)]).all.size == 1
  expect Rewinds.of([rewind(6, 7, 0)]) fails :goes_ahead(_)
  expect Rewinds.of([rewind(6, 1, 0), rewind(9, 1, 0), rewind(6, 2, 5)]) fails :same_time(_)
}

test "a rewind's position has to lie between those of the files around its target" {
  position = each(9, 10, 20, 21)
  once = Rewinds.of([rewind(6, 4, position)])
  marks: List<Mark> = [mark(3, 10), mark(5, 20), mark(6, 30), mark(7, 25)]
  if 10 <= position <= 20 { once.check_log(marks) } else { expect once.check_log(marks) fails _ }
}

test "a rewind's position can't clash with a file that ties with its target" {
  Rewinds.of([rewind(6, 5, each(15, 25))]).check_log([mark(5, 20)])
}

test "nothing in an era may be before the position that it begins at" {
  once = Rewinds.of([rewind(6, 4, 15)])
  once.check_log([mark(7, 15)])
  expect once.check_log([mark(7, 14)]) fails _
  expect Rewinds.of([rewind(6, 4, 15), rewind(8, 7, 14)]).check_log([]) fails _
}

test "two rewinds into one era have to agree with each other" {
  Rewinds.of([rewind(6, 4, 15), rewind(8, 3, 14)]).check_log([])
  expect Rewinds.of([rewind(6, 4, 15), rewind(8, 3, 16)]).check_log([]) fails _
}
