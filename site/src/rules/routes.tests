const place_count = 6

type PlaceNumber = Int where 0 <= it < place_count
type Cost = Int where 1 <= it <= 50

// Tries every path that takes no more than this many links.
fn cheapest(links: [Link], from: Int, to: Int, steps: Int) -> Int {
  if from == to { return 0 }
  if steps == 0 { return unreachable }

  var best = unreachable
  for link in links {
    if link.from == from {
      best = min(best, link.cost + cheapest(links, link.to, to, steps - 1))
    }

    if link.to == from {
      best = min(best, link.cost + cheapest(links, link.from, to, steps - 1))
    }
  }

  best
}

test "a route is the cheapest there is, and following it costs just that" (
  drawn: [(PlaceNumber, PlaceNumber, Cost); 7],
  from: PlaceNumber,
  to: PlaceNumber,
) {
  links = drawn.map(((a, b, cost)) => Link { from: a, to: b, cost })
  routes = Routes(place_count, links)
  expect routes.cost(from, to) == cheapest(links, from, to, place_count - 1)
  if routes.cost(from, to) == unreachable { return }

  var here: Size = from, paid = 0
  while here != to {
    link = links[routes.first_link(here, to)]
    expect here == link.from or here == link.to
    here = if here == link.from { link.to } else { link.from }
    paid += link.cost
  }

  expect paid == routes.cost(from, to)
}
