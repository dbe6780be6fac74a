// Works out the blocks that a UCSC chain file describes, one line at a time.
import ./alignment { Block }
import ./names { Label }
import ./refusal { Refusal, RowProblem }
import ./span { Position, Span }

// The stretch that a chain covers in one version, on a chromosome of this size.
pub data Side { chromosome: Label, size: Position, start: Position, end: Position }

// In a reversed chain, the target's positions count from the far end of its chromosome.
pub data Header { source: Side, target: Side, is_reversed: Bool }

// A block, and the positions that are skipped after it on each side.
pub data Step { length: Position, gap: Position = 0, new_gap: Position = 0 }

pub type Line = header(Header) | step(Step) | last(length: Position)

// ## What a chain describes

// Where the block after these steps begins, on each side.
spec fn Header.after(self, steps: [Step]) -> (Int, Int) {
  (
    @source.start + steps.sum(step => step.length + step.gap),
    @target.start + steps.sum(step => step.length + step.new_gap),
  )
}

spec fn Header.describes(self, earlier: [Step], length: Int, found: Block?) -> Bool {
  block = found else return length == 0
  (start, new_start) = @after(earlier)
  block.chromosome == @source.chromosome
    and block.span.start == start
    and block.span.end == start + length
    and block.route.chromosome == @target.chromosome
    and block.route.is_reversed == @is_reversed
    and every offset in 0..length {
      block.route.send(start + offset)
        == if @is_reversed { @target.size - 1 - (new_start + offset) } else { new_start + offset }
    }
}

spec fn Header.is_within_sizes(self) -> Bool {
  @source.end <= @source.size and @target.end <= @target.size
}

// A chain may stop short of its ends until its last line, but never pass them.
spec fn Header.allows(self, steps: [Step], is_finished: Bool) -> Bool {
  (end, new_end) = @after(steps)
  if is_finished {
    end == @source.end and new_end == @target.end
  } else {
    end <= @source.end and new_end <= @target.end
  }
}

// ## One chain

// `at` and `new_at` are where its next block begins.
type Chain {
  header: Header,
  line_number: Int,
  at: Position,
  new_at: Position,
  steps: ProofOnly<List<Step>> = proof_only([]),  // all since its header
}
  claim @header.is_within_sizes()
  claim @at == @header.after(@steps).0 and @new_at == @header.after(@steps).1

fn Chain.new(header: Header, line_number: Int) -> Chain {
  Header { source, target, .. } = header
  if source.end > source.size or target.end > target.size {
    fail Refusal.bad_row(line_number, :past_size)
  }

  Chain { header, line_number, at: source.start, new_at: target.start }
}

// What's wrong with a chain as a whole is reported at its header.
fn Chain.refusal(self, problem: RowProblem) -> Refusal { :bad_row(@line_number, problem) }

fn Chain.advance(edit self, step: Step) -> Block? {
  next = @at + step.length + step.gap
  new_next = @new_at + step.length + step.new_gap
  if next > @header.source.end or new_next > @header.target.end { fail @refusal(:wrong_total) }

  block = if step.length > 0 { @next_block(step.length) } else { none }
  @at = next
  @new_at = new_next
  @steps = proof_only(@steps + [step])
  block
}

fn Chain.next_block(self, length: Position) -> Block {
  Header { source, target, is_reversed } = @header
  span = Span { start: @at, end: @at + length }
  new_start = if is_reversed { target.size - (@new_at + length) } else { @new_at }
  new_span = Span { start: new_start, end: new_start + length }
  route = alignment.route_between(span, target.chromosome, new_span, is_reversed)
  Block { chromosome: source.chromosome, span, route }
}

fn Chain.has_reached_ends(self) -> Bool {
  @at == @header.source.end and @new_at == @header.target.end
}

// ## A whole file

// The blocks that it gives only stand if every line is accepted, and then `require_finished`
// passes.
pub type Reader { open: Chain? = none }

pub fn Reader.new() -> Reader {
  claim result.open is none

  Reader {}
}

spec fn step_in(line: Line) -> Step? {
  match line {
    :header(_) => none
    :step(step) => step
    :last(length) => Step { length, gap: 0, new_gap: 0 }
  }
}

// Returns the line's block, if it has one.
pub fn Reader.accept(edit self, line_number: Int, line: Line) -> Block? {
  // A header begins a chain, unless it passes a size or the one before it is unfinished.
  claim if line is :header(header) {
    succeeds == (old @open is none and header.is_within_sizes())
      and if succeeds {
        result is none and @open is some(begun) and begun.header == header and begun.steps.size == 0
      }
  }

  // Any other line has to belong to a chain, and a chain has to add up.
  claim if step_in(line) is some(next) {
    succeeds == (old @open is some(was) and was.header.allows(was.steps + [next], line is :last(_)))
  }

  // **Chains.** A line gives the block that it describes, after all that came before it.
  claim if succeeds and step_in(line) is some(next) and old @open is some(was) {
    was.header.describes(was.steps, next.length, result)
      and if line is :last(_) {
        @open is none
      } else {
        @open is some(now) and now.header == was.header and now.steps == was.steps + [next]
      }
  }

  // No position is taken from beyond its chromosome, or sent off either end of its new one.
  claim if succeeds and result is some(given) and old @open is some(was) {
    every position in given.span.start..given.span.end {
      position < was.header.source.size and 0 <= given.route.send(position) < was.header.target.size
    }
  }

  step = match line {
    :header(header) => {
      @require_finished()
      @open = Chain(header, line_number)
      return none
    }
    :step(inner) => inner
    :last(length) => Step { length }
  }

  edit chain = @open else fail Refusal.bad_row(line_number, :chain_header)
  block = chain.advance(step)
  if line is :last(_) {
    if not chain.has_reached_ends() { fail chain.refusal(:wrong_total) }
    @open = none
  }

  block
}

pub fn Reader.require_finished(self) {
  claim succeeds == (@open is none)

  if @open is some(chain) { fail chain.refusal(:unfinished) }
}
