// Reads the rows that clients load, and writes the rows that they fetch.
import ./alignment { Block }
import ./chain { Header, Side, Step }
import ./chart { Piece }
import ./lift { Counts, Verdict }
import ./names { Label }
import ./query { Row }
import ./refusal { RowProblem }
import ./span { Position, Span }
import ./track { Feature, Strand }

// ## Reading

pub fn parse_feature(line: [u8]) -> Feature {
  fields = fields_of(line)

  // No column is empty, so any extra field is a second word in one, and would shift the rest.
  column_count = line.trim_end().split('\t').count()
  if column_count > 1 and fields.size > column_count { fail RowProblem.spaced_column }

  match fields {
    [chromosome, start, end] => feature(chromosome, start, end, ".", ".")
    [chromosome, start, end, name] => feature(chromosome, start, end, name, ".")
    [chromosome, start, end, name, strand] => feature(chromosome, start, end, name, strand)
    else => fail RowProblem.feature_fields
  }
}

fn feature(chromosome: [u8], start: [u8], end: [u8], name: [u8], strand: [u8]) -> Feature {
  Feature {
    chromosome: parse_label(chromosome),
    span: parse_span(start, end),
    name: parse_label(name),
    strand: parse_strand(strand),
  }
}

pub fn parse_block(line: [u8]) -> Block {
  [chromosome, start, end, new_chromosome, new_start, new_end, direction] =
    fields_of(line) else fail RowProblem.block_fields
  span = parse_span(start, end)
  target = parse_span(new_start, new_end)
  if span.size() != target.size() { fail RowProblem.unequal_sizes }
  if direction != "+" and direction != "-" { fail RowProblem.direction }
  route = alignment.route_between(span, parse_label(new_chromosome), target, direction == "-")
  Block { chromosome: parse_label(chromosome), span, route }
}

pub fn parse_chain_line(line: [u8]) -> chain.Line {
  fields = fields_of(line)
  match fields {
    [first, ..] if first == "chain" => :header(parse_header(fields[1..]))
    [length] => :last(parse_position(length))
    [length, gap, new_gap] => :step(Step {
      length: parse_position(length),
      gap: parse_position(gap),
      new_gap: parse_position(new_gap),
    })
    else => fail RowProblem.chain_step
  }
}

// The fields are a score, five for each side, and perhaps an ID.
fn parse_header(fields: [[u8]]) -> Header {
  if fields.size is not 11..=12 { fail RowProblem.chain_header }
  (source, is_source_reversed) = parse_side(fields[1..6])
  (target, is_reversed) = parse_side(fields[6..11])
  if is_source_reversed { fail RowProblem.chain_strand }
  Header { source, target, is_reversed }
}

// Also returns whether its strand is `-`.
fn parse_side(fields: [[u8]]) -> (Side, Bool) {
  [chromosome, size, strand, start, end] = fields else fail RowProblem.chain_header
  if strand != "+" and strand != "-" { fail RowProblem.chain_strand }
  side = Side {
    chromosome: parse_label(chromosome),
    size: parse_position(size),
    start: parse_position(start),
    end: parse_position(end),
  }

  (side, strand == "-")
}

// An empty column between tabs has no word, so the next one would be read in its place.
fn fields_of(line: [u8]) -> List<[u8]> {
  if line.trim_end().split('\t').any(column => column.trim().is_empty()) {
    fail RowProblem.empty_column
  }

  line.words().list()
}

fn parse_label(word: [u8]) -> Label {
  text = word.utf8() else fail RowProblem.label
  Label.of(text) else fail RowProblem.label
}

fn parse_position(word: [u8]) -> Position {
  number = word.parse_digits(10) else fail RowProblem.position
  Position.of(number) else fail RowProblem.position
}

fn parse_span(start_word: [u8], end_word: [u8]) -> Span {
  start = parse_position(start_word)
  end = parse_position(end_word)
  if end <= start { fail RowProblem.empty }
  Span { start, end }
}

fn parse_strand(word: [u8]) -> Strand {
  Strand.all.first_where(strand => strand.symbol.bytes == word) else fail RowProblem.strand
}

// ## Writing

pub fn format_row(row: Row) -> Text {
  feature = format_feature(row.feature)
  match row.finding {
    :itself => feature
    :overlap(other, common) => "{feature} {format_feature(other)} {common.size()}"
    :remainder(span) => "{feature} {format_span(span)}"
    :upstream(other, distance) => "{feature} nearest {format_feature(other)} {distance}"
    :nothing_upstream => "{feature} none"
    :no_direction => "{feature} unstranded"
    :piece(piece, number, count) => {
      "{feature} {number}/{count} {format_span(piece.span)} {format_fate(row.feature, piece)}"
    }
    :judged(outcome) => {
      "{feature} {format_counts(outcome.counts)} {format_verdict(row.feature, outcome.verdict)}"
    }
  }
}

fn format_fate(feature: Feature, piece: Piece) -> Text {
  match piece.fate {
    :mapped(route) => "mapped {format_moved(route.carry(feature, piece.span), route.is_reversed)}"
    :ambiguous => "ambiguous"
    :lost => "lost"
  }
}

fn format_counts(counts: Counts) -> Text {
  "{counts.kept} {counts.stray} {counts.ambiguous} {counts.lost}"
}

fn format_verdict(feature: Feature, verdict: Verdict) -> Text {
  match verdict {
    :lifted(group, stretch) =>
      "lifted {format_moved(group.carry(feature, stretch), group.is_reversed)}"
    :rejected(reason) => reason.name
  }
}

fn format_moved(moved: Feature, is_reversed: Bool) -> Text {
  direction = if is_reversed { "reversed" } else { "forward" }
  "{format_feature(moved)} {direction}"
}

fn format_feature(feature: Feature) -> Text {
  "{feature.chromosome} {format_span(feature.span)} {feature.name} {feature.strand.symbol}"
}

fn format_span(span: Span) -> Text { "{span.start} {span.end}" }
