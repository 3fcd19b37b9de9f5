// Finds the cheapest way to cover a stretch of numbers with pieces that may overlap.

pub type Cost = Int where it >= 0

// Leads from anywhere at or after `start` to `end`. `id` is for the caller.
pub data Piece { id: Size, start: Int, end: Int, cost: Cost }

// A run of pieces from the origin: the route at index `previous`, if there is one, and then `last`.
data Route { last: Piece, previous: Size?, cost: Cost }

type Routes {
  all: List<Route> = [],

  // The indexes of the routes that no other beats. Each goes further than the one before, and costs
  // more.
  best: List<Size> = [],
}

// Returns the index of the cheapest route that gets at least as far as `goal`.
fn Routes.cheapest_to(self, goal: Int) -> Size? {
  @best.get(@best.partition_point(index => @all[index].last.end < goal))
}

// The route has to go at least as far as every other.
fn Routes.add(edit self, route: Route) {
  while @best.last() is some(index) and @all[index].cost >= route.cost { _ = @best.pop() }
  @best.push(@all.size)
  @all.push(route)
}

// Adds the cheapest route that ends with this piece, unless the piece is out of reach or no help.
fn Routes.extend(edit self, piece: Piece, origin: Int) {
  if piece.start <= origin {
    return @add(Route { last: piece, previous: none, cost: piece.cost })
  }

  previous = @cheapest_to(piece.start) else return
  if @all[previous].last.end < piece.end {
    @add(Route { last: piece, previous, cost: @all[previous].cost + piece.cost })
  }
}

fn Routes.pieces_of(self, route: Size) -> List<Piece> {
  var pieces: List<Piece> = [@all[route].last], index = route
  while @all[index].previous is some(previous) {
    pieces.push(@all[previous].last)
    index = previous
  }

  pieces.reversed()
}

// Returns the cheapest run of pieces that leads from `origin` to `goal`, or none if no run does.
// Only its first piece starts at or before the origin.
pub fn cheapest(take pieces: List<Piece>, origin: Int, goal: Int) -> List<Piece>? {
  pieces.sort_by(piece => piece.end)
  var routes = Routes {}
  for piece in pieces { routes.extend(piece, origin) }
  routes.pieces_of(try routes.cheapest_to(goal))
}
