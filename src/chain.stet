// Works out the blocks that a UCSC chain file describes, one line at a time.
import ./alignment { Block }
import ./names { Label }
import ./refusal { Refusal, RowProblem }
import ./span { Position, Span }

// The stretch that a chain covers in one version, on a chromosome of this size.
pub data Side { chromosome: Label, size: Position, start: Position, end: Position }

// In a reversed chain, the target's positions count from the far end of its chromosome.
pub data Header { source: Side, target: Side, is_reversed: Bool }

// A block, and the positions that are skipped after it on each side.
pub data Step { length: Position, gap: Position = 0, new_gap: Position = 0 }

pub type Line = header(Header) | step(Step) | last(length: Position)

// ## One chain

// `at` and `new_at` are where its next block begins.
type Chain { header: Header, line_number: Int, at: Position, new_at: Position }

fn Chain.new(header: Header, line_number: Int) -> Chain {
  Header { source, target, .. } = header
  if source.end > source.size or target.end > target.size {
    fail Refusal.bad_row(line_number, :past_size)
  }

  Chain { header, line_number, at: source.start, new_at: target.start }
}

// What's wrong with a chain as a whole is reported at its header.
fn Chain.refusal(self, problem: RowProblem) -> Refusal { :bad_row(@line_number, problem) }

fn Chain.advance(edit self, step: Step) -> Block? {
  next = @at + step.length + step.gap
  new_next = @new_at + step.length + step.new_gap
  if next > @header.source.end or new_next > @header.target.end { fail @refusal(:wrong_total) }

  block = if step.length > 0 { @next_block(step.length) } else { none }
  @at = next
  @new_at = new_next
  block
}

fn Chain.next_block(self, length: Position) -> Block {
  Header { source, target, is_reversed } = @header
  span = Span { start: @at, end: @at + length }
  new_start = if is_reversed { target.size - (@new_at + length) } else { @new_at }
  new_span = Span { start: new_start, end: new_start + length }
  route = alignment.route_between(span, target.chromosome, new_span, is_reversed)
  Block { chromosome: source.chromosome, span, route }
}

fn Chain.has_reached_ends(self) -> Bool {
  @at == @header.source.end and @new_at == @header.target.end
}

// ## A whole file

// The blocks that it gives only stand if every line is accepted, and then `require_finished`
// passes.
pub type Reader { open: Chain? = none }

pub fn Reader.new() -> Reader { Reader {} }

// Returns the line's block, if it has one.
pub fn Reader.accept(edit self, line_number: Int, line: Line) -> Block? {
  step = match line {
    :header(header) => {
      @require_finished()
      @open = Chain(header, line_number)
      return none
    }
    :step(inner) => inner
    :last(length) => Step { length }
  }

  edit chain = @open else fail Refusal.bad_row(line_number, :chain_header)
  block = chain.advance(step)
  if line is :last(_) {
    if not chain.has_reached_ends() { fail chain.refusal(:wrong_total) }
    @open = none
  }

  block
}

pub fn Reader.require_finished(self) {
  if @open is some(chain) { fail chain.refusal(:unfinished) }
}
