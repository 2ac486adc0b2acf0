// The order in which shrinking asks for its cuts.
import metamorphic { Cutter, Options, Relation, check }
import ./helpers { Teams, count_items, count_team, items, one_step, one_to, only_shrunk, reversal }
import ./helpers { reverse_first_team }

fn first_or_zero(numbers: List<Int>) -> Int { numbers.first() else 0 }

fn remove_from_team(edit teams: Teams, start: Int, end: Int, team: Int) {
  teams[team].remove_range(start, end)
}

test "of two ways with as many runs to try, the first given goes first" {
  a = Cutter("a", count_team(_, 0), remove_from_team(_, _, _, 0))
  b = Cutter("b", count_team(_, 1), remove_from_team(_, _, _, 1))
  (cutters, line) = each(
    ([a, b], "shrunk: a 4 to 2, b 4 to 4, stopped at the limit"),
    ([b, a], "shrunk: b 4 to 2, a 4 to 4, stopped at the limit"),
  )

  report = check(
    [Relation("reverse", :keeps, reverse_first_team)],
    [[one_to(4), one_to(4)]],
    teams => first_or_zero(teams[0]),
    Options { ..one_step, max_shrink_calls: 2 },
    cutters,
  )

  expect report.text_with(_ => "", _ => "").contains("\n  {line}\n")
}

fn remove_last_alone(edit numbers: List<Int>, start: Int, end: Int) {
  if end - start == numbers.size and numbers.size >= 2 { panic("asked to remove every item") }
  if start == numbers.size - 1 { numbers.remove_range(start, end) }
}

test "a way is never asked to remove all of two or more pieces" {
  cutters = [Cutter("items", count_items, remove_last_alone)]
  report = check([reversal()], [one_to(10)], first_or_zero, one_step, cutters)
  expect "{report}".contains("\n  shrunk: items 10 to 2\n")
  expect only_shrunk(report).before.input == [1, 2]
}

fn remove_end_slowly_at_first(edit numbers: List<Int>, start: Int, end: Int) {
  if end < numbers.size or (numbers.size > 990 and end - start > 1) { return }
  numbers.remove_range(start, end)
}

test "a way that got down to single pieces speeds up again when it can" {
  cutters = [Cutter("items", count_items, remove_end_slowly_at_first)]
  options = Options { ..one_step, max_shrink_calls: 200 }
  report = check([reversal()], [one_to(1000)], first_or_zero, options, cutters)
  expect "{report}".contains("\n  shrunk: items 1,000 to 2\n")
  expect not only_shrunk(report).is_stopped_at_limit
}

test "long runs come first, and no cut of an example is tried twice" {
  var tried = List<List<Int>>()
  _ = check(
    [reversal()],
    [one_to(6)],
    numbers => {
      if numbers.is_sorted() { tried.push(numbers) }
      if numbers.size < 3 { 0 } else { numbers[0] }
    },
    one_step,
    [items()],
  )

  expect tried == [one_to(6), [4, 5, 6], [6], [4], [5, 6], [4, 6], [4, 5]]
}
