// Tests two route searches without knowing any right route. The first has a common bug.
import metamorphic { Amount, Measured, Ratio, Relation }
import random { Rng }

// A road goes one way. Every trip is from town 0 to the last town.
data Road { from: Size, to: Size, km: Int }
data Network { towns: Int, roads: List<Road> } where towns >= 2
type Route = km(Int) | no_route

Road is Shown {
  fn text(self) -> Text { "{@from}>{@to}:{@km}km" }
}

// Having no route is worse than any route, so closing the last road counts as raising the result.
Route is Measured {
  fn amount(self) -> Amount {
    if self is :km(km) { Amount.of(km) } else { :infinity }
  }
}

// Dijkstra's search. A hasty one keeps the first way that it finds to each town, even if a shorter
// way turns up later.
fn search(network: Network, is_hasty: Bool) -> Route {
  var open = Map.of_pairs([(0, 0)]), settled = Set<Int>()
  while open.entry_list().min_by(entry => entry.value) is some(nearest) {
    if nearest.key == network.towns - 1 { return :km(nearest.value) }
    _ = open.swap_remove(nearest.key)
    settled.add(nearest.key)
    for road in network.roads {
      if road.from != nearest.key or settled.has(road.to) { continue }
      km = nearest.value + road.km
      edit best = open.get_or_insert(road.to, km)
      if not is_hasty { best = min(best, km) }
    }
  }

  :no_route
}

fn shuffle_roads(edit network: Network, edit rng: Rng) { rng.shuffle(edit network.roads) }

fn build_road(edit network: Network, edit rng: Rng) {
  from = rng.below(network.towns)
  to = (from + rng.between(1, network.towns - 1)) % network.towns
  network.roads.push(Road { from, to, km: rng.between(1, 50) })
}

fn close_road(edit network: Network, edit rng: Rng) {
  if not network.roads.is_empty() { _ = network.roads.remove(rng.below(network.roads.size)) }
}

fn stretch_roads(edit network: Network, factor: Int) {
  for edit road in network.roads { road.km *= factor }
}

fn drop_loops(edit network: Network) { network.roads.retain(road => road.from != road.to) }

fn network_of(towns: Int, roads: [(Size, Size, Int)]) -> Network {
  Network { towns, roads: roads.map(((from, to, km)) => Road { from, to, km }) }
}

fn main() {
  relations = [
    Relation.random("shuffle the roads", :keeps, shuffle_roads),
    Relation.random("build a road", :lowers, build_road),
    Relation.random("close a road", :raises, close_road),
    Relation("double every length", :scales(Ratio(2)), stretch_roads(_, 2)),
    Relation("drop roads that loop", :keeps, drop_loops),
  ]

  line = network_of(3, [(0, 1, 4), (1, 2, 5)])
  hasty = metamorphic.check(relations, [line], network => search(network, is_hasty: true))
  Console.print("== The hasty search\n{hasty}\n")

  // The second input gives the last relation something to change.
  inputs = [line, network_of(4, [(0, 1, 2), (1, 1, 3), (1, 3, 9), (0, 2, 6), (2, 3, 1)])]
  mended = metamorphic.check(relations, inputs, network => search(network, is_hasty: false))
  Console.print("== The mended search\n{mended}")
}
