// Why the search in shortest_path.stet finds the cheapest run.
part of shortest_path

spec fn are_ranked(best: [Size], all: [Route]) -> Bool {
  (every index in best { index < all.size }) and every later in 0..best.size {
    every earlier in 0..later {
      all[best[earlier]].last.end <= all[best[later]].last.end
        and all[best[earlier]].cost < all[best[later]].cost
    }
  }
}

// One of the best routes goes as far as this one, for no more.
spec fn is_matched(route: Route, best: [Size], all: [Route]) -> Bool {
  any index in best {
    index < all.size and all[index].last.end >= route.last.end and all[index].cost <= route.cost
  }
}

spec fn are_best(best: [Size], all: [Route]) -> Bool {
  are_ranked(best, all) and every route in all { is_matched(route, best, all) }
}

// The route at `index` begins at the origin, or carries on from an earlier one.
spec fn is_built(all: [Route], index: Int, origin: Int) -> Bool {
  if not 0 <= index < all.size { return false }

  route = all[index]
  previous = route.previous else return route.last.start <= origin and route.cost == route.last.cost
  previous < index
    and origin < route.last.start <= all[previous].last.end
    and route.cost == all[previous].cost + route.last.cost
}

spec fn are_built(all: [Route], available: [Piece], origin: Int) -> Bool {
  every index, route in all { is_built(all, index, origin) and available.has(route.last) }
}

spec fn reaches(all: [Route], goal: Int, budget: Int) -> Bool {
  any route in all { route.last.end >= goal and route.cost <= budget }
}

// No route would be improved by adding this piece.
spec fn is_tried(piece: Piece, all: [Route], origin: Int) -> Bool {
  (if piece.start <= origin { reaches(all, piece.end, piece.cost) }) and every route in all {
    if route.last.end >= piece.start { reaches(all, piece.end, route.cost + piece.cost) }
  }
}

// Once every piece has been tried, the routes match any run, a piece at a time.
proof fn no_run_is_cheaper(all: [Route], available: [Piece], origin: Int, goal: Int, run: [Piece]) {
  require every piece in available { is_tried(piece, all, origin) }
  require leads(run, available, origin, goal)
  claim reaches(all, goal, total(run))
  decreases run.size

  last = run[run.size - 1]
  if run.size > 1 {
    no_run_is_cheaper(all, available, origin, last.start, run[..run.size - 1])
  }
}
