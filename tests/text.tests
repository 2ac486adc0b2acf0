import metamorphic { Amount, ChainCounts, Effect, NotPassed, Options, Ratio, Relation, Report }
import metamorphic { Tally, Tolerance, check, check_by }
import ./helpers { add }

fn triple(edit number: Int) { number *= 3 }

test "a failure shows both inputs, both outputs and the steps between them" {
  relations = [Relation("add 1", :keeps, add(_, 1)), Relation("add 0", :raises, add(_, 0))]
  options = Options { max_steps: 3, tolerance: Tolerance { absolute: 0.5 } }
  report = check(relations, [-10, 4], number => max(number, 5), options)
  expect "{report}" == """
    FAILED: 5 chains passed, 1 failed.

    The output should be exactly what it was. This failed 1 time.
      from:   inputs[1], then add 1
      input:  5
      output: 5
        step: add 1 (keeps)
        step: add 1 (keeps)
      input:  7
      output: 7

    Never applied:
      add 0
    """
}

fn write(edit word: Text, letter: Text) { word.add(letter) }

// With a tolerance of 1, a step of 2 goes unnoticed, but two in a row don't.
table score(word: Str) -> Int {
  ">ab"   => 0
  ">abca" => 4
  ">cbaa" => 9
  else    => 2
}

test "every failure is shown, with its lead-up and its steps in the order they were taken" {
  relations = [
    Relation("write a", :keeps, write(_, "a")),
    Relation("write b", :lowers, write(_, "b")),
    Relation("write nothing", :raises, write(_, "")),
    Relation("write c", :scales(Ratio(1)), write(_, "c")),
    Relation("write no more", :keeps, write(_, "")),
  ]

  options = Options { max_steps: 4, tolerance: Tolerance { absolute: 1.0 } }
  report = check(relations, [">"], word => score(word), options)
  expect "{report}" == """
    FAILED: 118 chains passed, 2 failed.

    The output should be exactly what it was. This failed 1 time.
      from:   inputs[0], then write c, then write b, then write a
      input:  >cba
      output: 2
        step: write a (keeps)
      input:  >cbaa
      output: 9

    The output should be exactly what it was. This failed 1 time.
      from:   inputs[0], then write a, then write b
      input:  >ab
      output: 0
        step: write c (scales by 1)
        step: write a (keeps)
      input:  >abca
      output: 4

    Never applied:
      write nothing
      write no more
    """
}

test "the summary counts the chains that showed nothing" {
  relations = [Relation("add 1", :raises, add(_, 1)), Relation("take 1", :lowers, add(_, -1))]
  expect "{check(relations, [0], number => number, Options { max_steps: 2 })}"
    == "PASSED: 4 chains passed, 2 made no claim."

  level = [Relation("add 1", :keeps, add(_, 1)), Relation("take 1", :keeps, add(_, -1))]
  expect "{check(level, [0], _ => 9, Options { max_steps: 2 })}"
    == "PASSED: 4 chains passed, 2 came back to the start."
}

test "the summary gives each count under its own name" {
  chains = ChainCounts { passed: 1, failed: 2_000, unclaimed: 30_000, circular: 400_000 }
  report = Report<Int, Int> { failures: [], tallies: [], chains }
  expect "{report}".ends_with(
    ": 1 chain passed, 2,000 failed, 30,000 made no claim, 400,000 came back to the start."
  )

  ones = ChainCounts { failed: 1, unclaimed: 1, circular: 1 }
  expect "{Report { ..report, chains: ones }}".ends_with(
    ": 0 chains passed, 1 failed, 1 made no claim, 1 came back to the start."
  )
}

test "a long report shows every failure that's kept, and every name that never applied" {
  failing = List.filled_by(120, at => Relation("fails {at}", :keeps, add(_, at + 1)))
  idle = List.filled_by(120, at => Relation("idle {at}", :keeps, add(_, 0)))
  options = Options { max_steps: 1, max_failures: 120 }
  lines = "{check(failing + idle, [0], number => number, options)}".lines().map(line => Text(line))
  expect lines.filter(line => line.contains("step: "))
    == failing.map(each => "    step: {each.name} (keeps)")
  expect lines.last_items(121) == ["Never applied:"] + idle.map(each => "  {each.name}")
}

type Count = Int where 0 <= it <= 2

test "the report names just the relations that had a step skipped, whatever else it says" (
  counts: [[Count; 4]; 4],
) {
  tallies = List.filled_by(each(4, 400), at => {
    [passed, failed, unchanged, unclear] = counts[at % 4]
    Tally { name: "relation {at}", passed, failed, unchanged, unclear }
  })

  run = check(
    [Relation("add 1", each(Effect.keeps, Effect.raises), add(_, 1))],
    [0],
    number => number,
  )
  text = "{Report { ..run, tallies }}"
  (_, names) = text.cut_text("Steps of these were skipped:")
  expect (names else "")
    == tallies.filter(tally => tally.unclear != 0).map(tally => "\n  {tally.name}").join("")
}

test "each effect has its own words" {
  effects: List<Effect> = [:keeps, :raises, :lowers, :scales(Ratio(-6, 4))]
  expect effects.map(effect => "{effect}") == ["keeps", "raises", "lowers", "scales by -3/2"]
  added: List<Effect> = [:adds(Ratio(10)), :adds(Ratio(-2, 4)), :adds(Ratio(0))]
  expect added.map(effect => "{effect}") == ["adds 10", "adds -1/2", "adds 0"]
}

test "the user can say how to show what can't be printed" {
  relations = [Relation("triple", :scales(Ratio(3)), triple)]
  report = check_by(
    relations,
    [2],
    number => if number < 5 { some(number) } else { none },
    output => {
      if output is some(number) { Amount.of(number) } else { :undefined }
    },
  )

  text =
    report.text_with(input => "#{input}", output => if output is some(n) { "{n}" } else { "-" })
  expect text.contains("exactly 3 times what it was. This failed 3 times.")
  expect text.ends_with(
    "#2\n  output: 2\n    step: triple (scales by 3)\n  input:  #6\n  output: -"
  )
}

test "only a run that passed gets through require_pass" {
  relations = [Relation("triple", :raises, triple)]
  expect check(relations, [1], number => number).require_pass() succeeds
  expect check(relations, [-1], number => number).require_pass() fails NotPassed {
    verdict: :failed,
    ..,
  }

  check(relations, [0], number => number).require_pass() catch problem {
    expect problem.verdict == :incomplete
    expect "{problem}" == "INCOMPLETE: 0 chains passed.\n\nNever applied:\n  triple"
    return
  }

  panic("an incomplete run got through")
}
