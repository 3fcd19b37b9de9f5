// Finds the cheapest way to cover a stretch of numbers with pieces that may overlap.
part proofs/shortest_path

pub type Cost = Int where it >= 0

// Leads from anywhere at or after `start` to `end`. `id` is for the caller.
pub data Piece { id: Size, start: Int, end: Int, cost: Cost }

pub spec data Run { pieces: List<Piece> }

// The run is made of available pieces, and leads from `origin` to `goal` with no break.
pub spec fn leads(run: [Piece], available: [Piece], origin: Int, goal: Int) -> Bool {
  run.size > 0
    and run[0].start <= origin
    and run[run.size - 1].end >= goal
    and (every i in 1..run.size { run[i].start <= run[i - 1].end })
    and every piece in run { available.has(piece) }
}

pub spec fn total(run: [Piece]) -> Int { run.sum(piece => piece.cost) }

// A run of pieces from the origin: the route at index `previous`, if there is one, and then `last`.
data Route { last: Piece, previous: Size?, cost: Cost }

type Routes {
  all: List<Route> = [],

  // The indexes of the routes that no other beats. Each goes further than the one before, and costs
  // more.
  best: List<Size> = [],
}
  claim are_best(@best, @all)

// Returns the index of the cheapest route that gets at least as far as `goal`.
fn Routes.cheapest_to(self, goal: Int) -> Size? {
  claim if result is some(index) { index < @all.size and @all[index].last.end >= goal }
  claim every route in @all {
    if route.last.end >= goal { result is some(index) and @all[index].cost <= route.cost }
  }

  @best.get(@best.partition_point(index => @all[index].last.end < goal))
}

fn Routes.add(edit self, route: Route) {
  proved require every other in @all { other.last.end <= route.last.end }
  claim @all == old @all + [route]

  while @best.last() is some(index) and @all[index].cost >= route.cost {
    invariant are_ranked(@best, @all)

    _ = @best.pop()
  }

  @best.push(@all.size)
  @all.push(route)
}

// Adds the cheapest route that ends with this piece, unless the piece is out of reach or no help.
fn Routes.extend(edit self, piece: Piece, origin: Int) {
  proved require every route in @all { route.last.end <= piece.end }
  claim @all == old @all
    or (@all.size == (old @all).size + 1
      and @all[..@all.size - 1] == old @all
      and @all[@all.size - 1].last == piece
      and is_built(@all, @all.size - 1, origin))
  claim is_tried(piece, @all, origin)
  claim every other: Piece {
    if other.end <= piece.end and is_tried(other, old @all, origin) {
      is_tried(other, @all, origin)
    }
  }

  if piece.start <= origin {
    return @add(Route { last: piece, previous: none, cost: piece.cost })
  }

  previous = @cheapest_to(piece.start) else return
  if @all[previous].last.end < piece.end {
    @add(Route { last: piece, previous, cost: @all[previous].cost + piece.cost })
  }
}

fn Routes.pieces_of(
  self,
  route: Size,
  available: ProofOnly<List<Piece>>,
  origin: ProofOnly<Int>,
) -> List<Piece> {
  proved require route < @all.size and are_built(@all, available, origin)
  claim leads(result, available, origin, @all[route].last.end) and total(result) == @all[route].cost
  claim every i in 1..result.size { result[i].start > origin }

  var pieces: List<Piece> = [@all[route].last], index = route
  while @all[index].previous is some(previous) {
    invariant index < @all.size
      and pieces.size > 0
      and pieces[0] == @all[route].last
      and pieces[pieces.size - 1] == @all[index].last
    invariant every piece in pieces { available.has(piece) }
    invariant every i in 1..pieces.size { origin < pieces[i - 1].start <= pieces[i].end }
    invariant total(pieces) + @all[index].cost - @all[index].last.cost == @all[route].cost

    pieces.push(@all[previous].last)
    index = previous
  }

  pieces.reversed()
}

// Returns the cheapest run of pieces that leads from `origin` to `goal`, or none if no run does.
// Only its first piece starts at or before the origin.
pub fn cheapest(take pieces: List<Piece>, origin: Int, goal: Int) -> List<Piece>? {
  claim if result is some(run) {
    leads(run, old pieces, origin, goal) and every i in 1..run.size { run[i].start > origin }
  }

  claim every other: Run {
    if leads(other.pieces, old pieces, origin, goal) {
      result is some(run) and total(run) <= total(other.pieces)
    }
  }

  pieces.sort_by(piece => piece.end)
  var routes = Routes {}
  for done, piece in pieces {
    // A piece needs only one try, since every later route already gets at least as far as it does.
    invariant every earlier in 0..done { is_tried(pieces[earlier], routes.all, origin) }

    routes.extend(piece, origin)
  }

  prove every other: Run {
    if leads(other.pieces, old pieces, origin, goal) {
      reaches(routes.all, goal, total(other.pieces))
    }
  } by {
    no_run_is_cheaper(routes.all, pieces, origin, goal, other.pieces)
  }

  routes.pieces_of(try routes.cheapest_to(goal), proof_only(pieces), proof_only(origin))
}
