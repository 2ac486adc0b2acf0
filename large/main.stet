// Runs the package on large inputs. Each case has to give the right report within 10 s.
import metamorphic { Compared, Cutter, Options, Ratio, Relation, Tolerance, check }
import random { Rng }

data Trip { roads: Frozen<List<List<Int>>>, town: Int, toll: Int }

fn cost(trip: Trip) -> Int { trip.roads[trip.town].sum() + trip.toll }
fn pay(edit trip: Trip, cents: Int) { trip.toll += cents }

fn trips_on_a_shared_map() -> Text {
  roads = Frozen.of(List.filled_by(1_000_000, town => List.filled(4, town)))
  trips = List.filled_by(100, town => Trip { roads, town, toll: 0 })
  relations = List.filled_by(5, at => Relation("pay", :adds(Ratio(at + 1)), pay(_, at + 1)))
  check(relations, trips, cost).text_with(_ => "", _ => "")
}

data Journey<Maps: Owned> { maps: Maps, toll: Int }

fn pay_a_cent<Maps: Owned>(edit journey: Journey<Maps>) { journey.toll += 1 }
fn town_names() -> Frozen<List<Text>> { Frozen.of(List.filled_by(1_000_000, town => "{town}")) }

fn journeys_sharing<Maps: Owned + Copy + Compared>(maps: Maps, options: Options) -> Text {
  journeys = List.filled_by(5000, toll => Journey<Maps> { maps, toll })
  relations = [Relation<Journey<Maps>>("pay", :raises, pay_a_cent)]
  check(relations, journeys, journey => journey.toll, options).text_with(_ => "", _ => "")
}

fn shared_key_of_a_set() -> Text { journeys_sharing(Set.of([town_names()]), Options {}) }

fn shared_key_of_a_map() -> Text {
  journeys_sharing(Map.of_pairs([(town_names(), 0)]), Options { max_steps: 1 })
}

fn one_to(last: Size) -> List<Int> { List.filled_by(last, at => at + 1) }
fn reverse_all(edit items: List<Int>) { items.reverse() }
fn count_items(items: List<Int>) -> Int { items.size }

fn remove_last(edit items: List<Int>, start: Int, end: Int) {
  if end == items.size and end - start == 1 { items.remove_range(start, end) }
}

fn history_of_moves() -> Text {
  check(
    [Relation("reverse", :keeps, reverse_all)],
    [one_to(20_000)],
    items => items.first() else 0,
    Options { max_steps: 1 },
    [Cutter("items", count_items, remove_last)],
  ).text_with(_ => "", _ => "")
}

type Teams = [List<Int>; 2]

fn reverse_first(edit teams: Teams) { teams[0].reverse() }
fn count_team(teams: Teams, team: Int) -> Int { teams[team].size }

fn remove_evenly(edit teams: Teams, start: Int, end: Int, team: Int) {
  if teams[team].size - (end - start) < teams[1 - team].size - 1 { return }
  teams[team].remove_range(start, end)
}

fn even_teams() -> Text {
  check(
    [Relation("reverse", :keeps, reverse_first)],
    [[one_to(10_000), one_to(10_000)]],
    teams => teams[0].first() else 0,
    Options { max_steps: 1, max_shrink_calls: 100_000 },
    [
      Cutter("a", count_team(_, 0), remove_evenly(_, _, _, 0)),
      Cutter("b", count_team(_, 1), remove_evenly(_, _, _, 1)),
    ],
  ).text_with(_ => "", _ => "")
}

fn append(edit items: List<Int>, item: Int) { items.push(item) }
fn shuffle(edit items: List<Int>, edit rng: Rng) { rng.shuffle(edit items) }

fn drift() -> Text {
  relations = List.filled_by(3, at => Relation("append {at + 1}", :keeps, append(_, at + 1)))
    + [Relation.random("shuffle", :keeps, shuffle)]
  options = Options { tolerance: Tolerance { absolute: 3.0 }, random_chains: 1000 }
  report = check(relations, [one_to(20_000)], items => items.size, options)
  text = report.text_with(_ => "", _ => "")
  "{text.lines()[0]} {report.failures.size} kept. {text.lines().last() else ""}"
}

data WrongReport { name: Text, report: Text }
data TooSlow { name: Text, took: Duration }

fn run_case(name: Str, expected: Str, run: fn() -> Text) {
  start = Clock.monotonic()
  report = run()
  took = Clock.monotonic() - start
  Console.print("{name}: {took}")
  if not report.contains(expected) { fail WrongReport { name, report } }
  if took > 10s { fail TooSlow { name, took } }
}

fn main() {
  run_case("a shared map", "PASSED: 15,500 chains passed.", trips_on_a_shared_map)
  run_case("a Set's shared key", "PASSED: 15,000 chains passed.", shared_key_of_a_set)
  run_case("a Map's shared key", "PASSED: 5,000 chains passed.", shared_key_of_a_map)
  run_case("a history", "shrunk: items 20,000 to 15,000, stopped at the limit\n", history_of_moves)
  run_case("even teams", "shrunk: a 10,000 to 2, b 10,000 to 1\n", even_teams)
  run_case(
    "a drift",
    "FAILED: 8,378 chains passed, 11,706 failed. 100 kept. Not shown: 7,992 more failures.",
    drift,
  )
}
