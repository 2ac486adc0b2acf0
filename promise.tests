import ./amount { Amount, Slack, Tolerance }

fn times(top: Int, bottom: Int = 1) -> Effect { :scales(Ratio(top, bottom)) }
fn adds(top: Int, bottom: Int = 1) -> Effect { :adds(Ratio(top, bottom)) }

fn derived(effects: [Effect]) -> Text {
  if Promise.of(effects) is some(promise) { "{promise}" } else { "no claim" }
}

test derived {
  []                                   => "exactly what it was"
  [:keeps, :keeps]                     => "exactly what it was"
  [:raises, :keeps, :raises]           => "at least what it was"
  [:keeps, :lowers]                    => "at most what it was"
  [times(2), times(3, 4)]              => "exactly 3/2 times what it was"
  [times(3), times(1, 3)]              => "exactly what it was"
  [:lowers, times(2)]                  => "at most 2 times what it was"
  [times(-1), :raises]                 => "at least -1 times what it was"
  [:raises, times(-1)]                 => "at most -1 times what it was"
  [:raises, times(0)]                  => "exactly 0 times what it was"
  [:raises, times(-1), :raises]        => "no claim"
  [:raises, :lowers]                   => "no claim"
  [:lowers, :keeps, times(2), :raises] => "no claim"
  [:raises, times(-1), :lowers]        => "no claim"
  [:raises, :lowers, times(0)]         => "no claim"
  [adds(5), adds(-2)]                  => "exactly what it was, plus 3"
  [adds(5), :lowers]                   => "at most what it was, plus 5"
  [adds(-5), :raises]                  => "at least what it was, minus 5"
  [:raises, adds(-1, 2)]               => "at least what it was, minus 1/2"
  [adds(1, 3), adds(1, 3), adds(1, 3)] => "exactly what it was, plus 1"
  [adds(5), adds(-5)]                  => "exactly what it was"
  [adds(0)]                            => "exactly what it was"
  [times(2), adds(5)]                  => "exactly 2 times what it was, plus 5"
  [adds(5), times(2)]                  => "exactly 2 times what it was, plus 10"
  [:raises, adds(5), times(-1, 2)]     => "at most -1/2 times what it was, minus 5/2"
  [adds(5), times(0), adds(3)]         => "exactly 0 times what it was, plus 3"
  [:raises, adds(5), :lowers]          => "no claim"
}

test "factors multiply past the range of an Int" {
  expect derived(List.filled(3, times(1_000_000_000_000)))
    == "exactly 1000000000000000000000000000000000000 times what it was"
}

test "amounts add up past the range of an Int" {
  expect derived(List.filled(2, adds(Int.min_value())))
    == "exactly what it was, minus 18446744073709551616"
}

fn is_allowed(effect: Effect, before: F64, after: F64, absolute: F64) -> Bool {
  slack = Slack(Tolerance { absolute })
  promise = Promise.of([effect]) else panic("one step always makes a promise")
  promise.allows(slack.around(Amount.of(before)), slack.around(Amount.of(after)))
}

test is_allowed {
  :keeps, 5.0, 5.0, 0.0                           => true
  :keeps, 5.0, 6.0, 0.0                           => false
  :keeps, 5.0, 4.0, 0.0                           => false
  :keeps, 5.0, 6.0, 0.5                           => true
  :keeps, 5.0, 6.25, 0.5                          => false
  :raises, 5.0, 5.0, 0.0                          => true
  :raises, 5.0, 4.0, 0.0                          => false
  :lowers, 5.0, 5.0, 0.0                          => true
  :lowers, 5.0, 6.0, 0.0                          => false
  :lowers, F64.infinity(), 6.0, 0.0               => true
  :lowers, 6.0, F64.infinity(), 1e300             => false
  :keeps, 0.0 / 0.0, 0.0 / 0.0, 1.0               => false
  times(10), 1.0, 15.5, 0.5                       => true
  times(10), 1.0, 15.75, 0.5                      => false
  times(-10), 1.0, -4.5, 0.5                      => true
  times(-10), 1.0, -4.25, 0.5                     => false
  times(2), F64.infinity(), F64.infinity(), 0.0   => true
  adds(10), 5.0, 15.0, 0.0                        => true
  adds(10), 5.0, 5.0, 0.0                         => false
  adds(10), 5.0, 16.0, 0.5                        => true
  adds(10), 5.0, 16.25, 0.5                       => false
  adds(10), 5.0, 14.0, 0.5                        => true
  adds(10), 5.0, 13.75, 0.5                       => false
  adds(-1, 2), 0.0, -0.5, 0.0                     => true
  adds(1), 1e300, 1e300, 0.0                      => false
  adds(10), -F64.infinity(), -F64.infinity(), 0.0 => true
  adds(10), 5.0, F64.infinity(), 1e300            => false
}
