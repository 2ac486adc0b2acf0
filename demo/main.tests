import metamorphic { Cutter, Failure, Options, Report }
import system { FakeLog, FakeStdout }

test "the hasty search is caught, and the mended one passes" {
  var stdout = FakeStdout.new()
  with Console = edit stdout, Log = FakeLog.new() { main() }
  (hasty, mended) = stdout.out.utf8_lossy().cut_text("== The mended search\n")
  expect hasty.contains("FAILED") and hasty.contains("step: build a road (lowers)")
  expect hasty.contains("Never applied:\n  drop roads that loop")
  expect (try mended).starts_with("PASSED")
}

fn count_roads(network: Network) -> Int { network.roads.size }

fn remove_roads(edit network: Network, start: Int, end: Int) {
  network.roads.remove_range(start, end)
}

fn drawn_network(edit rng: Rng) -> Network {
  var network = Network { towns: 200, roads: [] }
  for _ in 0..2000 { build_road(edit network, edit rng) }
  network
}

test "the hasty search's failures on 2,000 roads shrink, and the rest of the report stays" {
  // With seed 12 both relations fail. With 21, few shuffles do, so many good cuts are unlucky.
  (seed, failure_count) = each((0, 1), (12, 2), (21, 1))
  var rng = random.new(seed)
  networks = List.filled_by(20, _ => drawn_network(edit rng))
  relations = [
    Relation.random("shuffle the roads", :keeps, shuffle_roads),
    Relation.random("build a road", :lowers, build_road),
  ]

  options = Options { max_steps: 3, seed }
  cutters = [Cutter("roads", count_roads, remove_roads)]
  uncut = metamorphic.check(relations, networks, all => search(all, is_hasty: true), options)
  report =
    metamorphic.check(relations, networks, all => search(all, is_hasty: true), options, cutters)

  expect report.failures.size == failure_count
  for failure in report.failures {
    shrunk = try failure.shrunk
    expect shrunk.before.input.roads.size < 100
    expect shrunk.before.output == search(shrunk.before.input, is_hasty: true)
    expect shrunk.after.output == search(shrunk.after.input, is_hasty: true)
    expect shrunk.before.output != shrunk.after.output
  }

  failures = report.failures.map(failure => Failure { ..failure, shrunk: none })
  expect Report { ..report, failures } == uncut
}
