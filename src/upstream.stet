// Finds the nearest spans upstream of a gene. That's toward lower positions for a gene on the plus
// strand, and toward higher ones for a gene on the minus strand.
import ./span { Span }

pub type Direction = plus | minus

// `by_end` and `by_start` hold the spans' indexes, in the order that a gene on the plus strand and
// one on the minus strand would see them approach.
pub type UpstreamIndex { pub readonly spans: List<Span>, by_end: List<Int>, by_start: List<Int> }
  claim is_ranking(@by_end, @spans, :plus) and is_ranking(@by_start, @spans, :minus)

spec fn is_ranking(ranking: [Int], spans: [Span], direction: Direction) -> Bool {
  (every at in ranking { 0 <= at < spans.size })
    and (every at in 0..spans.size { ranking.has(at) })
    and every later in 0..ranking.size {
      every earlier in 0..later { precedes(spans, direction, ranking[earlier], ranking[later]) }
    }
}

// Spans that tie stay in the order of their indexes, so no index precedes itself.
spec fn precedes(spans: [Span], direction: Direction, one: Int, other: Int) -> Bool {
  exit(spans[one], direction) < exit(spans[other], direction)
    or (exit(spans[one], direction) == exit(spans[other], direction) and one < other)
}

// Where a walk in this direction enters a span, and where it leaves. Both grow as the walk goes on.
fn entry(span: Span, direction: Direction) -> Int {
  match direction {
    :plus => span.start
    :minus => -span.end
  }
}

fn exit(span: Span, direction: Direction) -> Int {
  match direction {
    :plus => span.end
    :minus => -span.start
  }
}

// The number of positions between a gene and a span upstream of it. It's negative for any span that
// isn't upstream.
pub fn distance(gene: Span, direction: Direction, other: Span) -> Int {
  claim if direction is :plus { result == gene.start - other.end }
  claim if direction is :minus { result == other.start - gene.end }

  // Nothing that overlaps a gene is upstream of it.
  claim if gene.overlaps(other) { result < 0 }

  entry(gene, direction) - exit(other, direction)
}

pub fn UpstreamIndex.new(take spans: List<Span>) -> UpstreamIndex {
  claim result.spans == old spans

  by_end = rank(spans, :plus)
  by_start = rank(spans, :minus)
  UpstreamIndex { spans, by_end, by_start }
}

fn rank(spans: [Span], direction: Direction) -> List<Int> {
  claim is_ranking(result, spans, direction)

  var ranking: List<Int> = List.filled_by(spans.size, at => at)
  ranking.sort_by_int(at => exit(spans[at], direction))
  ranking
}

spec fn is_nearest(spans: [Span], at: Int, gene: Span, direction: Direction) -> Bool {
  0 <= at < spans.size and distance(gene, direction, spans[at]) >= 0 and every other in spans {
    not 0 <= distance(gene, direction, other) < distance(gene, direction, spans[at])
  }
}

// Returns the indexes of the nearest span and of all that tie with it.
pub fn UpstreamIndex.nearest(self, gene: Span, direction: Direction) -> List<Int> {
  // **Upstream.** A span is found exactly when it's upstream, and nothing upstream is nearer.
  claim every at: Int { result.has(at) == is_nearest(@spans, at, gene, direction) }

  // A tie is reported once, and ties come in the order of the spans.
  claim result.strictly_sorted((one, other) => one < other)

  ranking = if direction is :plus { @by_end[..] } else { @by_start[..] }
  end = ranking.partition_point(at => exit(@spans[at], direction) <= entry(gene, direction))
  if end == 0 { return [] }
  nearest_exit = exit(@spans[ranking[end - 1]], direction)
  first = ranking.partition_point(at => exit(@spans[at], direction) < nearest_exit)
  copy ranking[first..end]
}
