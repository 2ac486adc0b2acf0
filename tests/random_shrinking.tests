// Shrinking a failure whose steps make random choices.
import metamorphic { Options, Relation, Tolerance, check }
import random { Rng }
import ./helpers { Refused, append, items, one_step, one_to, only_shrunk, reversal, sample }

fn append_drawn(edit numbers: List<Int>, edit rng: Rng, most: Int) {
  numbers.push(rng.between(1, most))
}

fn appending(most: Int) -> Relation<List<Int>> {
  Relation.random("append", :keeps, append_drawn(_, _, most))
}

fn has_repeat(numbers: List<Int>) -> Int {
  if Set.of(numbers).size < numbers.size { 1 } else { 0 }
}

test "a drawn repeat shrinks to the number that's repeated" {
  options = Options { max_steps: 1, seed: each(0..20) }
  shrunk = only_shrunk(check([appending(2000)], [one_to(2000)], has_repeat, options, [items()]))
  number = shrunk.before.input[0]
  expect shrunk.before == sample([number], 0) and shrunk.after == sample([number, number], 1)
}

// Two draws from this many are never the same by chance.
const many = 1_000_000_000_000_000

// On a list whose size is from `shortest` to `longest`, half of the draws change nothing.
fn append_or_miss(edit numbers: List<Int>, edit rng: Rng, shortest: Int, longest: Int) {
  is_miss = rng.below(2) == 0
  number = rng.between(1, many)
  if not (is_miss and shortest <= numbers.size <= longest) { numbers.push(number) }
}

test "each step repeats the draw that it took, and not a miss, a lead-up or another chain's" {
  // Only two steps together move the output far enough, and only after a lead-up of one.
  report = check(
    [reversal(), Relation.random("append", :keeps, append_or_miss(_, _, 10, 99))],
    [one_to(40)],
    numbers => if numbers.size == 40 { 41 } else { numbers.size },
    Options { tolerance: Tolerance { absolute: 0.5 }, seed: each(0..20) },
    [items()],
  )

  failure = report.failures[0]
  expect failure.lead_up.size == 1 and failure.steps.size == 2
  expect only_shrunk(report).after.input == failure.after.input.last_items(2)
}

test "an example that replaces an earlier one brings its own choices" {
  report = check(
    [appending(many)],
    [one_to(40), one_to(20)],
    numbers => if numbers.size == 40 { 41 } else { numbers.size },
    cutters: [items()],
  )

  expect report.failures[0].input_index == 1
  expect only_shrunk(report).after.input == report.failures[0].after.input.last_items(1)
}

test "a repeated draw that changes nothing is drawn again, and the new draw is kept" {
  var seen = List<List<Int>>()
  relations = [Relation.random("append", :keeps, append_or_miss(_, _, 1, 1))]
  _ = check(
    relations,
    [one_to(2)],
    numbers => {
      seen.push(numbers)
      numbers.size
    },
    Options { max_steps: 1, seed: each(0..20) },
    [items()],
  )

  expect seen.map(numbers => numbers.size) == [2, 3, 1, 2, 0, 1] and seen[5][0] == seen[3][1]
}

test "a cut gets up to 20 fresh tries, and the next cut repeats the one that was kept" {
  lucky_try = each(0, 1, 20, 21)
  var drawn = List<Int>(), drawn_next = List<Int>()
  report = check(
    [appending(many)],
    [one_to(2)],
    numbers => {
      match numbers[..] {
        [2, number] => drawn.push(number)
        [number] if number > 2 => drawn_next.push(number)
        else => {}
      }

      is_lucky = numbers[..] is [2, _] and drawn.size == lucky_try + 1
      if numbers.size == 3 or is_lucky { 1 } else { 0 }
    },
    one_step,
    [items()],
  )

  expect drawn[0] == report.failures[0].after.input[2]
  expect drawn.size == min(lucky_try, 20) + 1 and Set.of(drawn).size == drawn.size
  if lucky_try <= 20 {
    expect only_shrunk(report).after.input == [2, drawn[lucky_try]]
    expect drawn_next.size == 21 and drawn_next[0] == drawn[lucky_try]
    expect not drawn_next[1..].any(number => drawn.has(number))
  } else {
    expect only_shrunk(report).after == report.failures[0].after
  }
}

test "a try in which the function fails or is undefined is followed by a fresh one" {
  is_failure = each(true, false)
  var tries = 0
  report = check(
    [appending(many)],
    [one_to(1)],
    numbers => {
      if numbers.size != 1 or numbers[0] == 1 { return F64(numbers.size) }
      tries += 1
      if tries == 5 { return 1.0 }
      if is_failure { fail Refused {} }
      0.0 / 0.0
    },
    one_step,
    [items()],
  )

  expect tries == 5 and only_shrunk(report).after.output == 1.0
}

test "a cut gets fresh tries just if one of the failure's own steps is random" {
  // The two steps that fail are given by whether each is random.
  steps: List<Bool> = [each(true, false), each(true, false)]
  var tries = 0
  report = check(
    [appending(many), Relation("zero", :keeps, append(_, 0))],
    [[-1]],
    numbers => {
      if numbers.first() != -1 {
        if numbers.size == 2 { tries += 1 }
        return 0
      }

      if numbers[1..].map(number => number > 0) == steps { 2 } else { min(numbers.size - 1, 1) }
    },
    Options { max_steps: 2, tolerance: Tolerance { absolute: 0.5 } },
    [items()],
  )

  expect report.failures.size == 1 and tries == if steps.has(true) { 21 } else { 1 }
}

// Returns every input that the function is given. The last relation fails on a repeat, and a
// reversal fails unless it's `is_blind` to the order.
fn inputs_seen(seed: Int, is_blind: Bool) -> List<List<Int>> {
  var seen = List<List<Int>>()
  _ = check(
    [reversal(), appending(30)],
    [one_to(30)],
    numbers => {
      seen.push(numbers)
      if has_repeat(numbers) == 1 or (not is_blind and numbers == one_to(30).reversed()) {
        1
      } else {
        0
      }
    },
    Options { max_steps: 1, seed },
    [items()],
  )

  seen
}

test "the seed decides the fresh choices, whatever other failures there are" {
  seed = each(0..5)
  seen = inputs_seen(seed, is_blind: true)
  expect inputs_seen(seed, is_blind: true) == seen
  expect inputs_seen(seed + 1, is_blind: true).last_items(20) != seen.last_items(20)

  with_another = inputs_seen(seed, is_blind: false)
  expect with_another.size > seen.size and with_another.last_items(seen.size - 3) == seen[3..]
}
