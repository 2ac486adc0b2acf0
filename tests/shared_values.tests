// Inputs that share a Frozen value.
import metamorphic { ChainCounts, Compared, Options, Ratio, Relation, Tally, check }

type Part = bolt(Int) | pair(Int, Frozen<Part>, Frozen<Part>)

// This is small in memory, but reading all of it takes 2 to the power of `levels` steps.
fn part_of(levels: Size) -> Frozen<Part> {
  var part = Frozen.of(Part.bolt(1))
  for level in 0..levels { part = Frozen.of(Part.pair(level + 2, part, part)) }
  part
}

data Order { part: Frozen<Part>, count: Int }

fn double_count(edit order: Order) { order.count *= 2 }

fn weight(order: Order) -> Int {
  match order.part {
    :bolt(grams) | :pair(grams, _, _) => order.count * grams
  }
}

test "a part that's shared 32 levels deep is checked at once" {
  relations = [Relation("double", :scales(Ratio(2)), double_count)]
  report = check(relations, [Order { part: part_of(32), count: 1 }], weight)
  expect report.text_with(_ => "", _ => "") == "PASSED: 3 chains passed."
}
