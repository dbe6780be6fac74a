// Works out what an alignment does with every position of one chromosome.
import ./alignment { Block, Route }
import ./span { max_position, Position, Span }

pub type Fate = mapped(Route) | ambiguous | lost

// A stretch of the old version whose positions all have the same fate.
pub data Piece { span: Span, fate: Fate }

// The pieces make up the whole chromosome, so translating a feature is just cutting out its part.
pub type Chart { pieces: List<Piece>, pub readonly blocks: ProofOnly<List<Block>> }
  claim tile(@pieces, 0, max_position) and are_right(@pieces, @blocks)

// ## What a translation has to be

pub spec fn has_fate(blocks: [Block], position: Int, fate: Fate) -> Bool {
  match fate {
    :lost => every block in blocks { not block.span.holds(position) }
    :mapped(route) => (any block in blocks { block.span.holds(position) })
      and every block in blocks { not block.span.holds(position) or block.route == route }
    :ambiguous => any one in blocks {
      any other in blocks {
        one.span.holds(position) and other.span.holds(position) and one.route != other.route
      }
    }
  }
}

pub spec fn are_right(pieces: [Piece], blocks: [Block]) -> Bool {
  every piece in pieces {
    every position in piece.span.start..piece.span.end { has_fate(blocks, position, piece.fate) }
  }
}

// The pieces run from `start` to `end` with no gap and no overlap, and are only cut where the fate
// changes.
pub spec fn tile(pieces: [Piece], start: Int, end: Int) -> Bool {
  if pieces.size == 0 { return start == end }
  pieces[0].span.start == start
    and pieces[pieces.size - 1].span.end == end
    and every at in 1..pieces.size {
      pieces[at - 1].span.end == pieces[at].span.start and pieces[at - 1].fate != pieces[at].fate
    }
}

// ## Making a chart

// Of the blocks that have begun, `leader` is the index of one that reaches furthest, and `rival` of
// one that reaches furthest by some other route. These two decide every position until the next
// block begins.
data Front { leader: Size? = none, rival: Size? = none }

spec fn is_front(front: Front, blocks: [Block], begun: Int) -> Bool {
  leader = front.leader else return begun == 0 and front.rival is none
  leader < begun <= blocks.size
    and (front.rival is not some(rival)
      or rival < begun and blocks[rival].route != blocks[leader].route)
    and every at in 0..begun {
      blocks[at].span.end <= blocks[leader].span.end
        and (blocks[at].route == blocks[leader].route
          or front.rival is some(furthest) and blocks[at].span.end <= blocks[furthest].span.end)
    }
}

fn Front.join(edit self, blocks: [Block], next: Size) {
  proved require next < blocks.size and is_front(self, blocks, next)
  claim is_front(self, blocks, next + 1)

  block = blocks[next]
  leader = @leader else {
    @leader = next
    return
  }

  agrees = block.route == blocks[leader].route
  if block.span.end > blocks[leader].span.end {
    @leader = next
    if not agrees { @rival = leader }
  } else if not agrees {
    if @rival is some(rival) and blocks[rival].span.end >= block.span.end { return }
    @rival = next
  }
}

pub fn Chart.new(blocks: [Block]) -> Chart {
  require every at in 1..blocks.size { blocks[at - 1].span.start <= blocks[at].span.start }
  claim result.blocks == blocks

  var pieces = List<Piece>(), front = Front {}
  for at, block in blocks {
    // The chart is finished up to the latest block's start, since no later block can affect that.
    invariant tile(pieces, 0, if at == 0 { 0 } else { blocks[at - 1].span.start })

    // What's charted so far is right, and the front stands for every block that has begun.
    invariant are_right(pieces, blocks) and is_front(front, blocks, at)

    advance(edit pieces, blocks, front, at, block.span.start)
    front.join(blocks, at)
  }

  advance(edit pieces, blocks, front, blocks.size, max_position)
  Chart { pieces, blocks: proof_only(blocks) }
}

// Adds the pieces as far as `until`, before which no more blocks begin.
fn advance(edit pieces: List<Piece>, blocks: [Block], front: Front, begun: Size, until: Position) {
  proved require begun <= blocks.size and is_front(front, blocks, begun)
  proved require tile(pieces, 0, end_of(pieces)) and are_right(pieces, blocks)
  proved require end_of(pieces) <= until
  proved require every at in 0..begun { blocks[at].span.start <= end_of(pieces) }
  proved require every at in begun..blocks.size { until <= blocks[at].span.start }
  claim tile(pieces, 0, until) and are_right(pieces, blocks)

  if front.rival is some(rival) {
    extend(edit pieces, blocks, min(blocks[rival].span.end, until), :ambiguous)
  }

  if front.leader is some(leader) {
    extend(edit pieces, blocks, min(blocks[leader].span.end, until), :mapped(blocks[leader].route))
  }

  extend(edit pieces, blocks, until, :lost)
}

// Gives a fate to the positions before `end` that don't have one yet.
fn extend(edit pieces: List<Piece>, blocks: [Block], end: Position, fate: Fate) {
  proved require tile(pieces, 0, end_of(pieces)) and are_right(pieces, blocks)
  proved require every position in end_of(pieces)..end { has_fate(blocks, position, fate) }
  claim tile(pieces, 0, max(end, end_of(old pieces))) and are_right(pieces, blocks)

  start = end_of(pieces)
  if end <= start { return }
  if pieces.last() is some(last) and last.fate == fate {
    pieces[pieces.size - 1].span = Span { start: last.span.start, end }
  } else {
    pieces.push(Piece { span: Span { start, end }, fate })
  }
}

fn end_of(pieces: [Piece]) -> Position { pieces.last()?.span.end else 0 }

// ## Reading a chart

pub fn Chart.translate(self, feature: Span) -> List<Piece> {
  // **Accounting.** Every position is in exactly one piece, which says truly what became of it.
  claim tile(result, feature.start, feature.end) and are_right(result, @blocks)

  // A feature neither gains nor loses any length.
  claim result.sum(piece => piece.span.end - piece.span.start) == feature.size()

  proof in_order(@pieces, 0, max_position)
  first = @pieces.partition_point(piece => piece.span.end <= feature.start)
  end = @pieces.partition_point(piece => piece.span.start < feature.end)
  pieces = @pieces[first..end].map(piece => Piece { ..piece, span: piece.span.clip_to(feature) })
  proof adds_up(pieces, feature.start, feature.end)
  pieces
}

proof fn in_order(pieces: [Piece], start: Int, end: Int) {
  require tile(pieces, start, end)
  claim every later in 0..pieces.size {
    every earlier in 0..later { pieces[earlier].span.end <= pieces[later].span.start }
  }
}

pub proof fn adds_up(pieces: [Piece], start: Int, end: Int) {
  require tile(pieces, start, end)
  claim pieces.sum(piece => piece.span.end - piece.span.start) == end - start

  if pieces.last() is some(last) { adds_up(pieces[..pieces.size - 1], start, last.span.start) }
}
