// Where a passage may break, and where it's best to. A break is the number of words before it.
import ./passage { Passage, WordLimit }

// In order, from 0 to the passage's end.
pub fn allowed_breaks(passage: Passage, limit: WordLimit) -> List<Size> {
  var breaks: List<Size> = [0], start = 0
  for end in 1..passage.words.size + 1 {
    if not passage.has_sentence_end(end) { continue }
    if end - start > limit {
      for inside in start + 1..end { breaks.push(inside) }
    }

    breaks.push(end)
    start = end
  }

  breaks
}

// Those that give the fewest balloons, then the most even ones, and then come earliest.
pub fn preferred_breaks(passage: Passage, limit: WordLimit) -> List<Size> {
  breaks = allowed_breaks(passage, limit)
  routes = best_routes(breaks, limit)
  var chosen: List<Size> = [0], at = 0
  while at < breaks.size - 1 {
    at = routes[at].next
    chosen.push(breaks[at])
  }

  chosen
}

// The best way from a break to the passage's end: which break to take next, and the sum of the
// balloons' squared word counts.
data Route { next: Size, squares: i128 }

// The breaks in `first..end`. A layer's all take the same number of balloons to reach the end.
data Layer { first: Size, end: Size }

// Works back from the end, a layer at a time.
fn best_routes(breaks: [Size], limit: WordLimit) -> List<Route> {
  var routes = List.filled_by(breaks.size, at => Route { next: at + 1, squares: 0 })
  var later = Layer { first: breaks.size - 1, end: breaks.size }
  while later.first > 0 {
    var first = later.first - 1
    while first > 0 and breaks[later.first] - breaks[first - 1] <= limit { first -= 1 }
    layer = Layer { first, end: later.first }
    route_layer(edit routes, layer, later, breaks, limit)
    later = layer
  }

  routes
}

// The best routes never cross, so two that are known bound the choices of those between them.
// Halving the stride then avoids trying every pair, which would be slow under a large limit.
fn route_layer(edit routes: [Route], layer: Layer, later: Layer, breaks: [Size], limit: WordLimit) {
  var stride = 1
  while 2 * stride <= layer.end - layer.first { stride *= 2 }
  while stride > 0 {
    for at in layer.first + stride - 1..layer.end by 2 * stride {
      choices = Layer {
        first: if at - stride >= layer.first { routes[at - stride].next } else { later.first },
        end: if at + stride < layer.end { routes[at + stride].next + 1 } else { later.end },
      }

      if best_route(at, choices, routes, breaks, limit) is some(route) { routes[at] = route }
    }

    stride /= 2
  }
}

fn best_route(
  from: Size,
  choices: Layer,
  routes: [Route],
  breaks: [Size],
  limit: WordLimit,
) -> Route? {
  var best: Route? = none
  for next in choices.first..choices.end {
    count = breaks[next] - breaks[from]
    if count > limit { break }
    squares = i128(count) * i128(count) + routes[next].squares
    if best is some(earlier) and earlier.squares <= squares { continue }
    best = Route { next, squares }
  }

  best
}
