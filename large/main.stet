// Runs the package on large inputs. Each case has to give the right report within 10 s.
import metamorphic { Ratio, Relation, check }

data Trip { roads: Frozen<List<List<Int>>>, town: Int, toll: Int }

fn cost(trip: Trip) -> Int { trip.roads[trip.town].sum() + trip.toll }
fn pay(edit trip: Trip, cents: Int) { trip.toll += cents }

fn trips_on_a_shared_map() -> Text {
  roads = Frozen.of(List.filled_by(1_000_000, town => List.filled(4, town)))
  trips = List.filled_by(100, town => Trip { roads, town, toll: 0 })
  relations = List.filled_by(5, at => Relation("pay", :adds(Ratio(at + 1)), pay(_, at + 1)))
  check(relations, trips, cost).text_with(_ => "", _ => "")
}

data Journey { maps: Set<Frozen<List<Text>>>, toll: Int }

fn pay_a_cent(edit journey: Journey) { journey.toll += 1 }

fn journeys_with_a_shared_key() -> Text {
  maps = Set.of([Frozen.of(List.filled_by(1_000_000, town => "{town}"))])
  journeys = List.filled_by(5000, toll => Journey { maps, toll })
  check([Relation("pay", :raises, pay_a_cent)], journeys, journey => journey.toll)
    .text_with(_ => "", _ => "")
}

data WrongReport { name: Text, report: Text }
data TooSlow { name: Text, took: Duration }

fn run_case(name: Str, expected: Str, run: fn() -> Text) {
  start = Clock.monotonic()
  report = run()
  took = Clock.monotonic() - start
  Console.print("{name}: {took}")
  if not report.contains(expected) { fail WrongReport { name, report } }
  if took > 10s { fail TooSlow { name, took } }
}

fn main() {
  run_case("a shared map", "PASSED: 15,500 chains passed.", trips_on_a_shared_map)
  run_case("a shared key", "PASSED: 15,000 chains passed.", journeys_with_a_shared_key)
}
