// Finds where a chain breaks, as it grows one step at a time.
import ./amount { Span }
import ./model { is_broken, makes_claim, no_claim_spreads }
import ./promise { Effect, Promise }

// What was found among the parts of a chain that end with its newest step.
internal type Finding = held | no_claim | broken(Break)

// The failing part begins at the step with the index `start`.
internal data Break { start: Size, promise: Promise }

// Returns the shortest failing part that ends with the last step and starts at `earliest` or later.
// If there's none, says whether the longest such part made a claim. Step i led from the output in
// spans[i] to the one in spans[i + 1].
fn judge_newest(effects: [Effect], spans: [Span], earliest: Size) -> Finding {
  require spans.size == effects.size + 1, earliest < effects.size

  spec last = spans[effects.size]

  claim if result is :broken(found) {
    earliest <= found.start < effects.size
      and is_broken(effects[found.start..], spans[found.start], last)
      and found.promise.describes(effects[found.start..])
  }

  claim every start in earliest..effects.size {
    if is_broken(effects[start..], spans[start], last) {
      result is :broken(found) and found.start >= start
    }
  }

  claim if result is :held { makes_claim(effects[earliest..]) }
  claim if result is :no_claim { not makes_claim(effects[earliest..]) }

  var promise = Promise.of_no_steps()
  for start in reverse earliest..effects.size {
    invariant promise.describes(effects[start..])
    invariant every later in start..effects.size {
      not is_broken(effects[later..], spans[later], last)
    }

    prove every sooner in earliest..=start {
      if makes_claim(effects[sooner..]) { makes_claim(effects[start..]) }
    } by {
      no_claim_spreads(effects[sooner..], start - sooner)
    }

    promise = promise.preceded_by(effects[start]) else return :no_claim
    if not promise.allows(spans[start], spans[effects.size]) {
      return :broken(Break { start, promise })
    }
  }

  :held
}

// The effects and outputs along a chain. Each list but `effects` also has an item for the start.
internal type Trail {
  internal readonly effects: List<Effect>,
  internal readonly spans: List<Span>,
  // A part that starts before this index, and ends at a later step, has a failing part inside it.
  // It isn't judged, since it would only repeat that failure with more steps around it.
  clean_from: List<Size>,
}
  claim @spans.size == @effects.size + 1 and @clean_from.size == @spans.size
  claim every end, from in @clean_from { from <= end and is_clean(@effects, @spans, from, end) }
  claim every end, from in @clean_from { from == 0 or not is_clean(@effects, @spans, 0, end) }

// Whether there's no failing part among the steps `from..to`.
spec fn is_clean(effects: [Effect], spans: [Span], from: Int, to: Int) -> Bool {
  0 <= from and to <= effects.size and to < spans.size and every end in from..=to {
    every start in from..end { not is_broken(effects[start..end], spans[start], spans[end]) }
  }
}

internal fn Trail.new(take first: Span) -> Trail {
  claim not result.has_failed()
  claim result.effects.size == 0 and identical(result.spans, [old first])

  Trail { effects: [], spans: [first], clean_from: [0] }
}

// Adds a step, and judges each part that ends with it and has no shorter failing part inside.
internal fn Trail.push(edit self, take effect: Effect, take output: Span) -> Finding {
  spec size = (old @effects).size + 1  // This counts the new step.

  claim identical(@effects, old @effects + [old effect])
    and identical(@spans, old @spans + [old output])

  // The part that's found fails, but not without its first step or without its last.
  claim if result is :broken(found) {
    found.start < size
      and is_broken(@effects[found.start..], @spans[found.start], @spans[size])
      and is_clean(@effects, @spans, found.start + 1, size)
      and is_clean(@effects, @spans, found.start, size - 1)
      and found.promise.describes(@effects[found.start..])
  }

  // A step that fails by itself is always the part that's found, even after earlier failures.
  claim (result is :broken(found) and found.start == size - 1)
    == is_broken(@effects[size - 1..], @spans[size - 1], @spans[size])

  claim if not @has_failed() { (result is :held) == makes_claim(@effects) }

  claim @has_failed() == ((old self).has_failed() or result is :broken(_))

  earliest = @clean_from[@effects.size]
  @effects.push(effect)
  @spans.push(output)
  finding = judge_newest(@effects, @spans, earliest)
  @clean_from.push(if finding is :broken(found) { found.start + 1 } else { earliest })
  finding
}

// Goes back to how it was after this many steps.
internal fn Trail.rewind(edit self, steps: Size) {
  spec kept = min(steps, (old @effects).size)

  claim identical(@effects, (old @effects)[..kept]) and identical(@spans, (old @spans)[..=kept])

  @effects.truncate(steps)
  @spans.truncate(steps + 1)
  @clean_from.truncate(steps + 1)
}

internal fn Trail.has_failed(self) -> Bool {
  claim result == not is_clean(@effects, @spans, 0, @effects.size)

  @clean_from[@effects.size] > 0
}
