// Takes a set of spans away from other spans, by keeping the gaps between them.
import ./span { max_position, Position, Span }

pub type Gaps { gaps: List<Span>, pub readonly covered: ProofOnly<List<Span>> }
  claim are_apart(@gaps)
  claim every position in 0..max_position {
    any_holds(@gaps, position) == not any_holds(@covered, position)
  }

spec fn any_holds(spans: [Span], position: Int) -> Bool {
  any at in 0..spans.size { spans[at].holds(position) }
}

// The spans are in order, and no two of them even touch.
spec fn are_apart(spans: [Span]) -> Bool {
  every later in 0..spans.size {
    every earlier in 0..later { spans[earlier].end < spans[later].start }
  }
}

pub fn Gaps.new(covered: [Span]) -> Gaps {
  require every at in 1..covered.size { covered[at - 1].start <= covered[at].start }
  claim result.covered == covered

  var gaps = List<Span>(), reached: Position = 0
  for at, next in covered {
    invariant are_apart(gaps) and every gap in gaps { gap.end < reached }
    invariant every done in covered[..at] { done.end <= reached }
    invariant every position in 0..reached {
      any_holds(gaps, position) == not any_holds(covered, position)
    }

    if reached < next.start { gaps.push(Span { start: reached, end: next.start }) }
    reached = max(reached, next.end)
  }

  if reached < max_position { gaps.push(Span { start: reached, end: max_position }) }
  Gaps { gaps, covered: proof_only(covered) }
}

// Returns what's left of `target`.
pub fn Gaps.within(self, target: Span) -> List<Span> {
  // **Subtraction.** A position is left exactly when it's in the target and nothing covers it.
  claim every position: Int {
    any_holds(result, position) == (target.holds(position) and not any_holds(@covered, position))
  }

  // No position is reported twice, and no piece is cut where it needn't be.
  claim are_apart(result)

  first = @gaps.partition_point(gap => gap.end <= target.start)
  end = @gaps.partition_point(gap => gap.start < target.end)
  @gaps[first..end].map(gap => gap.clip_to(target))
}
