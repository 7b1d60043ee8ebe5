// The cheapest way between every two places, whether the cost is in meters or in seconds.

// A link can be taken in either direction.
pub data Link { from: Size, to: Size, cost: Size }

pub const unreachable = 1_000_000_000

// Each list is a square table, with a row for each place to start from.
pub type Routes { pub readonly size: Size, costs: List<Int>, first_links: List<Size> }
  claim @costs.size == @size * @size
  claim every cost in @costs { cost >= 0 }

// This is the Floyd-Warshall algorithm, which is quick enough for some sixty places.
pub fn Routes.new(size: Size, links: [Link]) -> Routes {
  claim result.size == size

  var costs = List.filled(size * size, unreachable)
  var first_links = List<Size>.filled(size * size, 0)
  for place in 0..size { costs[place * size + place] = 0 }
  for index, link in links {
    for cell in [link.from * size + link.to, link.to * size + link.from] {
      if link.cost < costs[cell] { (costs[cell], first_links[cell]) = (link.cost, index) }
    }
  }

  for via in 0..size {
    for from in 0..size {
      for to in 0..size {
        cost = costs[from * size + via] + costs[via * size + to]
        if cost < costs[from * size + to] {
          costs[from * size + to] = cost
          first_links[from * size + to] = first_links[from * size + via]
        }
      }
    }
  }

  Routes { size, costs, first_links }
}

pub fn Routes.cost(self, from: Size, to: Size) -> Int { @costs[from * @size + to] }

// Which link to set out on. The two places have to be different, and connected.
pub fn Routes.first_link(self, from: Size, to: Size) -> Size { @first_links[from * @size + to] }
