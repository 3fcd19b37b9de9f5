type Small = Int where 0 <= it <= 12

test "a set agrees with the ranges that it was made from" (
  pairs: List<(Small, Small)>,
  start: Small,
  end: Small,
) {
  ranges = pairs.map(((first, size)) => Range { start: first, end: first + size / 3 })
  var absent = List<Int>()
  for position in start..20 {
    if not ranges.any(range => range.start <= position < range.end) { absent.push(position) }
  }

  set = PositionSet.of(ranges)
  expect set.first_hole(start) == absent[0]

  var in_holes = List<Int>()
  for hole in set.holes(Range { start, end }) {
    expect hole.start < hole.end and not in_holes.has(hole.start - 1)
    for position in hole.start..hole.end { in_holes.push(position) }
  }

  expect in_holes == absent.filter(position => position < end)
}
