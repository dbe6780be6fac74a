// Finds the spans that overlap a given one, with a tree that passes over the rest in large groups.
import ./span { Position, Span }

const max_leaf_size = 8

pub type OverlapIndex { pub readonly spans: List<Span>, root: Node }
  claim bounds(@root, @spans, 0, @spans.size)

// A node stands for a run of the spans, all of which lie between its `start` and its `end`.
data Node { start: Position, end: Position, below: Below }

type Below = leaf | halves(Node, Node)

spec fn bounds(node: Node, spans: [Span], low: Int, high: Int) -> Bool {
  0 <= low <= high <= spans.size
    and (every at in low..high { node.start <= spans[at].start and spans[at].end <= node.end })
    and match node.below {
      :leaf => true
      :halves(left, right) =>
        bounds(left, spans, low, (low + high) / 2) and bounds(right, spans, (low + high) / 2, high)
    }
}

// The answers are right for spans in any order, but they're only quick for spans in order of start.
pub fn OverlapIndex.new(take spans: List<Span>) -> OverlapIndex {
  claim result.spans == old spans

  root = build(spans, 0, spans.size)
  OverlapIndex { spans, root }
}

fn build(spans: [Span], low: Size, high: Size) -> Node {
  require low <= high <= spans.size
  claim bounds(result, spans, low, high)
  claim terminates
  decreases high - low

  if high - low <= max_leaf_size {
    var start: Position = span.max_position, end: Position = 0
    for at in low..high {
      start = min(start, spans[at].start)
      end = max(end, spans[at].end)
    }

    return Node { start, end, below: :leaf }
  }

  middle = (low + high) / 2
  left = build(spans, low, middle)
  right = build(spans, middle, high)
  Node {
    start: min(left.start, right.start),
    end: max(left.end, right.end),
    below: :halves(left, right),
  }
}

// Returns the indexes of the spans that overlap `target`.
pub fn OverlapIndex.overlapping(self, target: Span) -> List<Int> {
  // Every span that overlaps is found once, in order, and no other is.
  claim result == range_list(0, @spans.size).filter(at => @spans[at].overlaps(target))

  var found = List<Int>()
  search(@root, @spans, 0, @spans.size, target, edit found)
  found
}

fn search(node: Node, spans: [Span], low: Size, high: Size, target: Span, edit found: List<Int>) {
  proved require bounds(node, spans, low, high)
  claim found == old found + range_list(low, high).filter(at => spans[at].overlaps(target))

  if node.end <= target.start or target.end <= node.start { return }
  match node.below {
    :leaf => for at in low..high {
      if spans[at].overlaps(target) { found.push(at) }
    }
    :halves(left, right) => {
      middle = (low + high) / 2
      prove range_list(low, high) == range_list(low, middle) + range_list(middle, high)
      search(left, spans, low, middle, target, edit found)
      search(right, spans, middle, high, target, edit found)
    }
  }
}
